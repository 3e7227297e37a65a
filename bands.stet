// A *band* is some slices in a row, which no row was moved into or out of. So it has its own part
// of the output, and in most matrices it reads only a small part of the input.
import ./transpose { Run, lanes }

pub data Span { start: Size, end: Size }

pub inline fn Span.size(self) -> Size { @end - @start }

pub spec fn Span.covers(self, part: Span) -> Bool {
  part.start == part.end or @start <= part.start <= part.end <= @end
}

// A column, counted from the first one that its band reads.
pub trait Offset: Plain {
  // How many columns it can tell apart.
  const count: Int

  index(self) -> Size uses nothing
}

pub u16 is Offset {
  count = 1 << 16
  inline fn index(self) -> Size { self }
}

pub u32 is Offset {
  count = 1 << 32
  inline fn index(self) -> Size { self }
}

// A product takes about as long as reading the matrix does, so offsets have 16 bits where they can.
// Padding has an offset of 0.
pub type Offsets = near(Table<u16>) | far(Table<u32>)

// The rule is tested once, as a band is packed, so that a product needn't test each offset.
pub data Table<I: Offset> { column_count: Size, items: List<[I; lanes]> }
  where every at in 0..items.size {
    every lane in 0..lanes { items[at][lane].index() < column_count }
  }

const near_columns = 1 << 16

// A mesh with several unknowns at each node has rows whose columns come in *blocks* of neighbors.
// Only the first column of a block is stored, and one load reads the input for all of it.
pub table Block | size: Size {
  six           | 6
  four          | 4
  three         | 3
  two           | 2
  one           | 1
}

// A slice has the steps in `start..end` of its band. It has an item of the band's offsets for each
// block, from `first_offset` on. A row's last block may be short.
pub data Shape { start: Size, end: Size, first_offset: Size, block: Block }

inline fn Shape.block_count(self) -> Size {
  claim if @start <= @end { result == @blocks() }

  (@end - @start).ceil_div(@block.size)
}

pub data Band {
  // The band's part of `Layout.sliced_rows`.
  places: Span,
  // The part of the input that it reads.
  columns: Span,
  slices: List<Shape>,
  offsets: Offsets,
}

// `rows` says where the entries of the row at each of the places are in `columns`.
pub fn Band.new(places: Span, rows: [Run], columns: [u32], column_count: Size) -> Band {
  proved require are_inside(rows, columns) and rows.sum(row => row.size) <= 1 << 48
  proved require column_count <= 1 << 32 and every column in columns { column < column_count }
  claim result.places == places and result.holds(rows, columns, column_count)
  claim never panics

  slices = shapes_for(rows, columns, column_count)
  var span = columns_read(rows, columns)
  if slices.any(shape => shape.block != :one) { span.end = min(span.end + lanes - 1, column_count) }
  prove every slice, shape in slices { loads_fit(span, shape.block, rows_in(rows, slice), columns) }

  offsets: Offsets = if span.size() <= near_columns {
    :near(pack_offsets(slices, rows, columns, span, u16(0), offset => u16(offset)))
  } else {
    :far(pack_offsets(slices, rows, columns, span, u32(0), offset => offset))
  }

  Band { places, columns: span, slices, offsets }
}

fn shapes_for(rows: [Run], columns: [u32], column_count: Size) -> List<Shape> {
  proved require are_inside(rows, columns) and rows.sum(row => row.size) <= 1 << 48
  claim are_shapes_for(result, rows)
  claim every slice, shape in result {
    suits(shape.block, rows_in(rows, slice), columns, column_count)
  }

  claim never panics

  var slices = List<Shape>(), start: Size = 0, first_offset: Size = 0
  slices.reserve_exact(rows.size.ceil_div(lanes))
  for slice in 0..rows.size.ceil_div(lanes) {
    invariant slices.size == slice and are_end_to_end(slices, start, first_offset)
    invariant first_offset <= start <= rows[..min(8 * slice, rows.size)].sum(row => row.size)
    invariant every done, shape in slices {
      shape.width() == widest(rows_in(rows, done))
        and suits(shape.block, rows_in(rows, done), columns, column_count)
    }

    own_rows = rows.chunk_up_to(slice, lanes)
    var width: Size = 0
    for row in own_rows { width = max(width, row.size) }
    prove width == widest(rows_in(rows, slice))
    block = largest_block(own_rows, width, columns, column_count)
    shape = Shape { start, end: start + width, first_offset, block }
    slices.push(shape)
    (start, first_offset) = (shape.end, first_offset + shape.block_count())
  }

  slices
}

fn largest_block(rows: [Run], width: Size, columns: [u32], column_count: Size) -> Block {
  proved require are_inside(rows, columns)
  claim suits(result, rows, columns, column_count)
  claim never panics

  for block in Block.all {
    if block.size <= width and rows.all(row => has_blocks(row, block, columns, column_count)) {
      return block
    }
  }

  :one
}

pub fn Band.step_count(self) -> Size { @slices.last()?.end else 0 }

// Visits the position and the column of the first `length` entries in one lane of a slice.
pub inline fn Band.each_column(self, shape: Shape, lane: Size, length: Size, visit: fn(Int, Size)) {
  match @offsets {
    :near(offsets) => offsets.each_column(@columns.start, shape, lane, length, visit)
    :far(offsets) => offsets.each_column(@columns.start, shape, lane, length, visit)
  }
}

inline fn Table.each_column(
  self,
  first_column: Size,
  shape: Shape,
  lane: Size,
  length: Size,
  visit: fn(Int, Size),
) {
  size = shape.block.size
  var item = shape.first_offset, within: Size = 0
  for k in 0..length {
    invariant item == shape.first_offset + k / size and within == k % size

    visit(k, first_column + @items[item][lane].index() + within)
    (item, within) = if within + 1 == size { (item + 1, 0) } else { (item, within + 1) }
  }
}

// A block's load is a whole vector, so that has to be inside the input.
fn has_blocks(row: Run, block: Block, columns: [u32], column_count: Size) -> Bool {
  proved require row.start + row.size <= columns.size
  claim if result and block != :one {
    is_in_blocks(row, row.size, block.size, columns, column_count)
  }

  claim never panics

  if block == :one { return true }

  own = columns[row.start..row.start + row.size]
  for number in 0..row.size.ceil_div(block.size) {
    invariant is_in_blocks(
      row,
      min(number * block.size, row.size),
      block.size,
      columns,
      column_count,
    )

    neighbors = own.chunk_up_to(number, block.size)
    first = Int(neighbors[0])
    if first + lanes > column_count { return false }
    for k, column in neighbors {
      invariant is_in_blocks(row, number * block.size + k, block.size, columns, column_count)

      if column != first + k { return false }
    }
  }

  true
}

simd fn columns_read(rows: [Run], columns: [u32]) -> Span {
  proved require are_inside(rows, columns)
  claim result.start <= result.end and reads_within(rows, columns, result)
  claim result.end == 0 or columns.any(column => column + 1 == result.end)
  claim result.start < 1 << 32 and result.end <= 1 << 32
  claim never panics

  var low = u32.max_value(), high = u32(0)
  for done, row in rows {
    invariant every earlier in rows[..done] {
      every at in earlier.start..earlier.start + earlier.size { low <= columns[at] <= high }
    }

    invariant (low == u32.max_value() and high == 0) or columns.has(high)

    for column in columns[row.start..row.start + row.size] {
      (low, high) = (min(low, column), max(high, column))
    }
  }

  if low > high { Span { start: 0, end: 0 } } else { Span { start: low, end: Int(high) + 1 } }
}

fn pack_offsets<I: Offset>(
  slices: [Shape],
  rows: [Run],
  columns: [u32],
  span: Span,
  zero: I,
  narrow: fn(u32) -> I,
) -> Table<I> {
  proved require are_inside(rows, columns) and are_shapes_for(slices, rows)
  proved require span.start <= span.end and span.start < 1 << 32 and zero.index() == 0
  proved require span.end - span.start <= I.count
  proved require every slice, shape in slices {
    loads_fit(span, shape.block, rows_in(rows, slice), columns)
  }

  claim result.column_count == span.end - span.start
  claim every slice, shape in slices {
    has_slice(result.items, shape, span, rows_in(rows, slice), columns)
  }

  claim never panics

  count = if slices.last() is some(last) { last.first_offset + last.block_count() } else { 0 }
  var offsets = List.filled(count, [zero; lanes])
  for slice, shape in slices {
    spec filled = if slice == 0 { 0 } else { slices[slice - 1].end_offset() }

    invariant offsets.size == count
    invariant every at in 0..count {
      every lane in 0..8 {
        if at < filled {
          offsets[at][lane].index() < span.end - span.start
        } else {
          offsets[at][lane].index() == 0
        }
      }
    }

    invariant every done in 0..slice {
      has_slice(offsets, slices[done], span, rows_in(rows, done), columns)
    }

    edit blocks = offsets[shape.first_offset..shape.first_offset + shape.block_count()]
    pack_slice(shape, rows.chunk_up_to(slice, lanes), columns, span, narrow, edit blocks)
  }

  // allow(slow-guard): one test here saves one for each entry of every product.
  Table { column_count: span.size(), items: offsets }
}

// `blocks` starts as all padding.
inline fn pack_slice<I: Offset>(
  shape: Shape,
  rows: [Run],
  columns: [u32],
  span: Span,
  narrow: fn(u32) -> I,
  edit blocks: [[I; lanes]],
) {
  proved require rows.size <= 8 and shape.width() == widest(rows)
  proved require blocks.size == shape.blocks() and loads_fit(span, shape.block, rows, columns)
  proved require span.start < 1 << 32 and span.end - span.start <= I.count
  proved require every firsts in blocks {
    every lane in 0..8 { firsts[lane].index() == 0 }
  }

  claim can_load(blocks, shape.block, span.end - span.start)
  claim every lane, row in rows { has_row(blocks, shape.block.size, lane, span, row, columns) }
  claim never panics

  size = shape.block.size
  prove can_load(blocks, shape.block, span.end - span.start) by {
    span_has_room(span, shape.block, rows, columns)
  }

  for lane, row in rows {
    invariant can_load(blocks, shape.block, span.end - span.start)
    invariant every done in 0..lane {
      has_firsts(blocks, size, done, rows[done].size, span, rows[done], columns)
    }

    for k in 0..row.size.ceil_div(size) {
      invariant can_load(blocks, shape.block, span.end - span.start)
      invariant every done in 0..lane {
        has_firsts(blocks, size, done, rows[done].size, span, rows[done], columns)
      }

      invariant has_firsts(blocks, size, lane, min(k * size, row.size), span, row, columns)

      blocks[k][lane] = narrow(columns[row.start + k * size] - u32(span.start))
    }
  }
}

// The band has the columns of these rows, and reads no others but those in its span.
pub spec fn Band.holds(self, rows: [Run], columns: [u32], column_count: Int) -> Bool {
  opaque

  @columns.start <= @columns.end <= column_count
    and are_shapes_for(@slices, rows)
    and match @offsets {
      :near(table) => table.holds(@slices, @columns, rows, columns)
      :far(table) => table.holds(@slices, @columns, rows, columns)
    }
}

pub spec fn Band.can_load(self, shape: Shape) -> Bool {
  match @offsets {
    :near(table) => table.can_load(shape, @columns)
    :far(table) => table.can_load(shape, @columns)
  }
}

pub spec fn Table.can_load(self, shape: Shape, span: Span) -> Bool {
  @column_count == span.end - span.start
    and shape.first_offset <= shape.end_offset() <= @items.size
    and can_load(@blocks_of(shape), shape.block, @column_count)
}

pub spec fn Band.has_row(self, shape: Shape, lane: Int, row: Run, columns: [u32]) -> Bool {
  match @offsets {
    :near(table) => has_row(table.blocks_of(shape), shape.block.size, lane, @columns, row, columns)
    :far(table) => has_row(table.blocks_of(shape), shape.block.size, lane, @columns, row, columns)
  }
}

pub spec fn Table.blocks_of(self, shape: Shape) -> [[I; lanes]] {
  if shape.first_offset <= shape.end_offset() <= @items.size {
    @items[shape.first_offset..shape.end_offset()]
  } else {
    []
  }
}

pub spec fn Table.holds(self, slices: [Shape], span: Span, rows: [Run], columns: [u32]) -> Bool {
  @column_count == span.end - span.start and every slice, shape in slices {
    has_slice(@items, shape, span, rows_in(rows, slice), columns)
  }
}

pub spec fn has_slice<I: Offset>(
  items: [[I; lanes]],
  shape: Shape,
  span: Span,
  rows: [Run],
  columns: [u32],
) -> Bool {
  if shape.width() < 0 or shape.end_offset() > items.size { return false }

  blocks = items[shape.first_offset..shape.end_offset()]
  can_load(blocks, shape.block, span.end - span.start)
    and every lane, row in rows { has_row(blocks, shape.block.size, lane, span, row, columns) }
}

// Each load is inside an input of this size, even one that's for padding.
pub spec fn can_load<I: Offset>(blocks: [[I; lanes]], block: Block, input_size: Int) -> Bool {
  every firsts in blocks {
    every lane in 0..8 { firsts[lane].index() + block.load_size() <= input_size }
  }
}

pub spec fn Block.load_size(self) -> Int {
  if self == :one { 1 } else { 8 }
}

pub spec fn has_row<I: Offset>(
  blocks: [[I; lanes]],
  size: Int,
  lane: Int,
  span: Span,
  row: Run,
  columns: [u32],
) -> Bool {
  row.start + row.size <= columns.size and every k in 0..row.size {
    span.start + offset_at(blocks, size, lane, k) == columns[row.start + k]
  }
}

// The offset that a lane reads at step k of a slice, whose blocks have this size.
pub spec fn offset_at<I: Offset>(blocks: [[I; lanes]], size: Int, lane: Int, k: Int) -> Int {
  if size < 1 or k < 0 or k / size >= blocks.size or not 0 <= lane < 8 { return -1 }
  blocks[k / size][lane].index() + k % size
}

// The lane has the first column of each block that starts among the row's first `count` entries.
spec fn has_firsts<I: Offset>(
  blocks: [[I; lanes]],
  size: Int,
  lane: Int,
  count: Int,
  span: Span,
  row: Run,
  columns: [u32],
) -> Bool {
  size >= 1
    and 0 <= lane < 8
    and row.start + count <= columns.size
    and every number, firsts in blocks {
      if number * size < count {
        span.start + firsts[lane].index() == columns[row.start + number * size]
      }
    }
}

// There's a slice for each eight rows, as wide as the longest of them.
pub spec fn are_shapes_for(slices: [Shape], rows: [Run]) -> Bool {
  slices.size == (rows.size + 7) / 8
    and are_end_to_end(
      slices,
      steps_in(slices),
      if slices.last() is some(last) { last.end_offset() } else { 0 },
    )
    and every slice, shape in slices { shape.width() == widest(rows_in(rows, slice)) }
}

pub spec fn steps_in(slices: [Shape]) -> Int { slices.last()?.end else 0 }

pub spec fn are_end_to_end(slices: [Shape], step_count: Int, offset_count: Int) -> Bool {
  step_count == steps_in(slices)
    and offset_count == (if slices.last() is some(last) { last.end_offset() } else { 0 })
    and offset_count <= step_count <= 1 << 48
    and every at, shape in slices {
      shape.start == (if at == 0 { 0 } else { slices[at - 1].end })
        and shape.first_offset == (if at == 0 { 0 } else { slices[at - 1].end_offset() })
        and shape.start <= shape.end <= step_count
        and shape.first_offset <= shape.end_offset() <= offset_count
        and every earlier in 0..at {
          slices[earlier].end <= shape.start and slices[earlier].end_offset() <= shape.first_offset
        }
    }
}

pub spec fn Shape.width(self) -> Int { @end - @start }

pub spec fn Shape.blocks(self) -> Int {
  opaque

  claim if @width() >= 0 {
    0 <= result <= @width() and (result - 1) * @block.size < @width() <= result * @block.size
  }

  (@width() + @block.size - 1) / @block.size
}

pub spec fn Shape.end_offset(self) -> Int { @first_offset + @blocks() }

pub spec fn rows_in(rows: [Run], slice: Int) -> [Run] {
  if 0 <= 8 * slice <= rows.size { rows[8 * slice..min(8 * slice + 8, rows.size)] } else { [] }
}

// A lane that has no row is all padding.
pub spec fn run_in(rows: [Run], lane: Int) -> Run { rows.get(lane) else Run { start: 0, size: 0 } }

pub spec fn widest(rows: [Run]) -> Int {
  claim every row in rows { row.size <= result }
  claim result == 0 or any row in rows { row.size == result }
  claim 0 <= result <= rows.sum(row => row.size)

  last = rows.last() else return 0
  max(widest(rows[..rows.size - 1]), last.size)
}

pub spec fn are_inside(rows: [Run], columns: [u32]) -> Bool {
  every row in rows { row.start + row.size <= columns.size }
}

spec fn reads_within(rows: [Run], columns: [u32], span: Span) -> Bool {
  every row in rows {
    row.start + row.size <= columns.size
      and every at in row.start..row.start + row.size { span.start <= columns[at] < span.end }
  }
}

spec fn loads_fit(span: Span, block: Block, rows: [Run], columns: [u32]) -> Bool {
  reads_within(rows, columns, span) and suits(block, rows, columns, span.end)
}

// The rows come in such blocks, and no block's load passes column `end`.
spec fn suits(block: Block, rows: [Run], columns: [u32], end: Int) -> Bool {
  block == :one or every row in rows { is_in_blocks(row, row.size, block.size, columns, end) }
}

// That's so of the row's first `count` entries.
spec fn is_in_blocks(row: Run, count: Int, size: Int, columns: [u32], end: Int) -> Bool {
  size >= 1 and row.start + count <= columns.size and every k in 0..count {
    first = columns[row.start + k - k % size]
    columns[row.start + k] == first + k % size and first + 8 <= end
  }
}

// Padding loads from the start of the span. That's safe, since some row's first load is.
proof fn span_has_room(span: Span, block: Block, rows: [Run], columns: [u32]) {
  require loads_fit(span, block, rows, columns)
  claim if widest(rows) > 0 { span.start + block.load_size() <= span.end }

  if rows.first_where(row => row.size > 0) is some(row) {
    prove span.start <= columns[row.start] and columns[row.start] + block.load_size() <= span.end
  }
}
