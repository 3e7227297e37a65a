// A *band* is some slices in a row, which no row was moved into or out of. So it has its own part
// of the output, and in most matrices it reads only a small part of the input.
part proofs/bands

import ./transpose { Run, lanes }

pub data Span { start: Size, end: Size }

pub inline fn Span.size(self) -> Size { @end - @start }

pub spec fn Span.covers(self, part: Span) -> Bool {
  part.start == part.end or @start <= part.start <= part.end <= @end
}

// A column, counted from the first one that its band reads.
pub trait Offset: Plain {
  // How many columns it can tell apart.
  const count: Int

  index(self) -> Size uses nothing
}

pub u16 is Offset {
  count = 1 << 16
  inline fn index(self) -> Size { self }
}

pub u32 is Offset {
  count = 1 << 32
  inline fn index(self) -> Size { self }
}

// A product takes about as long as reading the matrix does, so offsets have 16 bits where they can.
// Padding has an offset of 0.
pub type Offsets = near(Table<u16>) | far(Table<u32>)

// The rule is tested once, as a band is packed, so that a product needn't test each offset.
pub data Table<I: Offset> { column_count: Size, items: List<[I; lanes]> }
  where every at in 0..items.size {
    every lane in 0..lanes { items[at][lane].index() < column_count }
  }

const near_columns = 1 << 16

// A mesh with several unknowns at each node has rows whose columns come in *blocks* of neighbors.
// Only the first column of a block is stored, and one load reads the input for all of it.
pub table Block | size: Size {
  six           | 6
  four          | 4
  three         | 3
  two           | 2
  one           | 1
}

// A slice has the steps in `start..end` of its band. It has an item of the band's offsets for each
// block, from `first_offset` on. A row's last block may be short.
pub data Shape { start: Size, end: Size, first_offset: Size, block: Block }

inline fn Shape.block_count(self) -> Size {
  claim if @start <= @end { result == @blocks() }

  (@end - @start).ceil_div(@block.size)
}

pub data Band {
  // The band's part of `Layout.sliced_rows`.
  places: Span,
  // The part of the input that it reads.
  columns: Span,
  slices: List<Shape>,
  offsets: Offsets,
}

// `rows` says where the entries of the row at each of the places are in `columns`.
internal fn Band.new(places: Span, rows: [Run], columns: [u32], column_count: Size) -> Band {
  proved require are_inside(rows, columns) and rows.sum(row => row.size) <= 1 << 48
  proved require column_count <= 1 << 32 and every column in columns { column < column_count }
  claim result.places == places and result.holds(rows, columns, column_count)
  claim never panics

  slices = shapes_for(rows, columns, column_count)
  var span = columns_read(rows, columns)
  if slices.any(shape => shape.block != :one) { span.end = min(span.end + lanes - 1, column_count) }

  offsets: Offsets = if span.size() <= near_columns {
    :near(pack_offsets(slices, rows, columns, span, u16(0), offset => u16(offset)))
  } else {
    :far(pack_offsets(slices, rows, columns, span, u32(0), offset => offset))
  }

  Band { places, columns: span, slices, offsets }
}

pub fn Band.empty() -> Band {
  nothing = Span { start: 0, end: 0 }
  Band {
    places: nothing,
    columns: nothing,
    slices: [],
    offsets: :near(Table { column_count: 0, items: [] }),
  }
}

fn shapes_for(rows: [Run], columns: [u32], column_count: Size) -> List<Shape> {
  proved require are_inside(rows, columns) and rows.sum(row => row.size) <= 1 << 48
  claim are_shapes_for(result, rows)
  claim every slice, shape in result {
    suits(shape.block, rows_in(rows, slice), columns, column_count)
  }

  claim never panics

  var slices = List<Shape>(), start: Size = 0, first_offset: Size = 0
  slices.reserve_exact(rows.size.ceil_div(lanes))
  for slice in 0..rows.size.ceil_div(lanes) {
    invariant slices.size == slice and are_end_to_end(slices, start, first_offset)
    invariant first_offset <= start <= rows[..min(8 * slice, rows.size)].sum(row => row.size)
    invariant every done, shape in slices {
      shape.width() == widest(rows_in(rows, done))
        and suits(shape.block, rows_in(rows, done), columns, column_count)
    }

    own_rows = rows.chunk_up_to(slice, lanes)
    var width: Size = 0
    for row in own_rows { width = max(width, row.size) }
    prove width == widest(rows_in(rows, slice))
    block = largest_block(own_rows, width, columns, column_count)
    shape = Shape { start, end: start + width, first_offset, block }
    slices.push(shape)
    (start, first_offset) = (shape.end, first_offset + shape.block_count())
  }

  slices
}

fn largest_block(rows: [Run], width: Size, columns: [u32], column_count: Size) -> Block {
  proved require are_inside(rows, columns)
  claim suits(result, rows, columns, column_count)
  claim never panics

  for block in Block.all {
    if block.size <= width and rows.all(row => has_blocks(row, block, columns, column_count)) {
      return block
    }
  }

  :one
}

pub fn Band.step_count(self) -> Size { @slices.last()?.end else 0 }

// Visits the position and the column of the first `length` entries in one lane of a slice.
pub inline fn Band.each_column(self, shape: Shape, lane: Size, length: Size, visit: fn(Int, Size)) {
  match @offsets {
    :near(offsets) => offsets.each_column(@columns.start, shape, lane, length, visit)
    :far(offsets) => offsets.each_column(@columns.start, shape, lane, length, visit)
  }
}

inline fn Table.each_column(
  self,
  first_column: Size,
  shape: Shape,
  lane: Size,
  length: Size,
  visit: fn(Int, Size),
) {
  size = shape.block.size
  var item = shape.first_offset, within: Size = 0
  for k in 0..length {
    invariant item == shape.first_offset + k / size and within == k % size

    visit(k, first_column + @items[item][lane].index() + within)
    (item, within) = if within + 1 == size { (item + 1, 0) } else { (item, within + 1) }
  }
}

// A block's load is a whole vector, so that has to be inside the input.
fn has_blocks(row: Run, block: Block, columns: [u32], column_count: Size) -> Bool {
  proved require row.start + row.size <= columns.size
  claim if result and block != :one {
    is_in_blocks(row, row.size, block.size, columns, column_count)
  }

  claim never panics

  if block == :one { return true }

  own = columns[row.start..row.start + row.size]
  for number in 0..row.size.ceil_div(block.size) {
    invariant is_in_blocks(
      row,
      min(number * block.size, row.size),
      block.size,
      columns,
      column_count,
    )

    neighbors = own.chunk_up_to(number, block.size)
    first = Int(neighbors[0])
    if first + lanes > column_count { return false }
    for k, column in neighbors {
      invariant is_in_blocks(row, number * block.size + k, block.size, columns, column_count)

      if column != first + k { return false }
    }
  }

  true
}

simd fn columns_read(rows: [Run], columns: [u32]) -> Span {
  proved require are_inside(rows, columns)
  claim result.start <= result.end and reads_within(rows, columns, result)
  claim result.end == 0 or columns.any(column => column + 1 == result.end)
  claim result.start < 1 << 32 and result.end <= 1 << 32
  claim never panics

  var low = u32.max_value(), high = u32(0)
  for row in rows {
    invariant (low == u32.max_value() and high == 0) or columns.has(high)

    for column in columns[row.start..row.start + row.size] {
      (low, high) = (min(low, column), max(high, column))
    }
  }

  if low > high { Span { start: 0, end: 0 } } else { Span { start: low, end: Int(high) + 1 } }
}

fn pack_offsets<I: Offset>(
  slices: [Shape],
  rows: [Run],
  columns: [u32],
  span: Span,
  zero: I,
  narrow: fn(u32) -> I,
) -> Table<I> {
  proved require are_inside(rows, columns) and are_shapes_for(slices, rows)
  proved require span.start <= span.end and span.start < 1 << 32 and zero.index() == 0
  proved require span.end - span.start <= I.count
  proved require every slice, shape in slices {
    loads_fit(span, shape.block, rows_in(rows, slice), columns)
  }

  claim result.column_count == span.end - span.start
  claim every slice, shape in slices {
    has_slice(result.items, shape, span, rows_in(rows, slice), columns)
  }

  claim never panics

  count = if slices.last() is some(last) { last.first_offset + last.block_count() } else { 0 }
  var offsets = List.filled(count, [zero; lanes])
  for slice, shape in slices {
    spec filled = if slice == 0 { 0 } else { slices[slice - 1].end_offset() }

    invariant offsets.size == count
    invariant every at in 0..count {
      every lane in 0..8 {
        if at < filled {
          offsets[at][lane].index() < span.end - span.start
        } else {
          offsets[at][lane].index() == 0
        }
      }
    }

    invariant every done in 0..slice {
      has_slice(offsets, slices[done], span, rows_in(rows, done), columns)
    }

    edit blocks = offsets[shape.first_offset..shape.first_offset + shape.block_count()]
    pack_slice(shape, rows.chunk_up_to(slice, lanes), columns, span, narrow, edit blocks)
  }

  // allow(slow-guard): one test here saves one for each entry of every product.
  Table { column_count: span.size(), items: offsets }
}

// `blocks` starts as all padding.
inline fn pack_slice<I: Offset>(
  shape: Shape,
  rows: [Run],
  columns: [u32],
  span: Span,
  narrow: fn(u32) -> I,
  edit blocks: [[I; lanes]],
) {
  proved require rows.size <= 8 and shape.width() == widest(rows)
  proved require blocks.size == shape.blocks() and loads_fit(span, shape.block, rows, columns)
  proved require span.start < 1 << 32 and span.end - span.start <= I.count
  proved require every firsts in blocks {
    every lane in 0..8 { firsts[lane].index() == 0 }
  }

  claim can_load(blocks, shape.block, span.end - span.start)
  claim every lane, row in rows { has_row(blocks, shape.block.size, lane, span, row, columns) }
  claim never panics

  size = shape.block.size
  for lane, row in rows {
    invariant can_load(blocks, shape.block, span.end - span.start)
    invariant every done in 0..lane {
      has_firsts(blocks, size, done, rows[done].size, span, rows[done], columns)
    }

    for k in 0..row.size.ceil_div(size) {
      blocks[k][lane] = narrow(columns[row.start + k * size] - u32(span.start))
    }
  }
}
