// A *band* is some slices in a row, which no row was moved into or out of. So it has its own part
// of the output, and in most matrices it reads only a small part of the input.
import ./transpose { Run, lanes }

pub data Span { start: Size, end: Size }

pub inline fn Span.size(self) -> Size { @end - @start }

// A column, counted from the first one that its band reads.
pub trait Offset: Plain { index(self) -> Size uses nothing }

pub u16 is Offset {
  inline fn index(self) -> Size { self }
}

pub u32 is Offset {
  inline fn index(self) -> Size { self }
}

// A product takes about as long as reading the matrix does, so offsets have 16 bits where they can.
// Padding has an offset of 0.
pub type Offsets = near(Table<u16>) | far(Table<u32>)

// The rule is tested once, as a band is packed, so that a product needn't test each offset.
pub data Table<I: Offset> { column_count: Size, items: List<[I; lanes]> }
  where every at in 0..items.size {
    every lane in 0..lanes { items[at][lane].index() < column_count }
  }

const near_columns = 1 << 16

// A mesh with several unknowns at each node has rows whose columns come in *blocks* of neighbors.
// Only the first column of a block is stored, and one load reads the input for all of it.
pub table Block | size: Size {
  six           | 6
  four          | 4
  three         | 3
  two           | 2
  one           | 1
}

// A slice has the steps in `start..end` of its band. It has an item of the band's offsets for each
// block, from `first_offset` on. A row's last block may be short.
pub data Shape { start: Size, end: Size, first_offset: Size, block: Block }

inline fn Shape.block_count(self) -> Size { (@end - @start).ceil_div(@block.size) }

pub data Band {
  // The band's part of `Layout.sliced_rows`.
  places: Span,
  // The part of the input that it reads.
  columns: Span,
  slices: List<Shape>,
  offsets: Offsets,
}

// `rows` says where the entries of the row at each of the places are in `columns`.
pub fn Band.new(places: Span, rows: [Run], columns: [u32], column_count: Size) -> Band {
  var slices = List<Shape>(), start: Size = 0, first_offset: Size = 0
  slices.reserve_exact(rows.size.ceil_div(lanes))
  for slice in rows.chunks(lanes) {
    var width: Size = 0
    for row in slice { width = max(width, row.size) }
    block = Block.all.first_where(block => {
      block.size <= width and slice.all(row => has_blocks(row, block, columns, column_count))
    })

    shape = Shape { start, end: start + width, first_offset, block: block else :one }
    slices.push(shape)
    (start, first_offset) = (shape.end, first_offset + shape.block_count())
  }

  var span = columns_read(rows, columns)
  if slices.any(shape => shape.block != :one) { span.end = min(span.end + lanes - 1, column_count) }
  offsets: Offsets = if span.size() <= near_columns {
    :near(pack_offsets(slices, rows, columns, span, u16(0), offset => u16(offset)))
  } else {
    :far(pack_offsets(slices, rows, columns, span, u32(0), offset => offset))
  }

  Band { places, columns: span, slices, offsets }
}

pub fn Band.step_count(self) -> Size { @slices.last()?.end else 0 }

// Visits the step and the column of the first `length` entries in one lane of a slice.
pub inline fn Band.each_column(
  self,
  shape: Shape,
  lane: Size,
  length: Size,
  visit: fn(Size, Size),
) {
  match @offsets {
    :near(offsets) => offsets.each_column(@columns.start, shape, lane, length, visit)
    :far(offsets) => offsets.each_column(@columns.start, shape, lane, length, visit)
  }
}

inline fn Table.each_column(
  self,
  first_column: Size,
  shape: Shape,
  lane: Size,
  length: Size,
  visit: fn(Size, Size),
) {
  size = shape.block.size
  var item = shape.first_offset, within: Size = 0
  for step in shape.start..shape.start + length {
    visit(step, first_column + @items[item][lane].index() + within)
    (item, within) = if within + 1 == size { (item + 1, 0) } else { (item, within + 1) }
  }
}

// A block's load is a whole vector, so that has to be inside the input.
fn has_blocks(row: Run, block: Block, columns: [u32], column_count: Size) -> Bool {
  if block == :one { return true }

  for neighbors in columns[row.start..row.start + row.size].chunks(block.size) {
    first = Int(neighbors[0])
    if first + lanes > column_count { return false }
    for k, column in neighbors {
      if column != first + k { return false }
    }
  }

  true
}

simd fn columns_read(rows: [Run], columns: [u32]) -> Span {
  var low = u32.max_value(), high = u32(0)
  for row in rows {
    for column in columns[row.start..row.start + row.size] {
      (low, high) = (min(low, column), max(high, column))
    }
  }

  if low > high { Span { start: 0, end: 0 } } else { Span { start: low, end: Int(high) + 1 } }
}

fn pack_offsets<I: Offset>(
  slices: [Shape],
  rows: [Run],
  columns: [u32],
  span: Span,
  zero: I,
  narrow: fn(u32) -> I,
) -> Table<I> {
  var offsets = List.filled(slices.sum(shape => Int(shape.block_count())), [zero; lanes])
  for slice, shape in slices {
    edit blocks = offsets[shape.first_offset..]
    size = shape.block.size
    for lane, row in rows.chunk_up_to(slice, lanes) {
      for k in 0..row.size.ceil_div(size) {
        blocks[k][lane] = narrow(columns[row.start + k * size] - u32(span.start))
      }
    }
  }

  // allow(slow-guard): one test here saves one for each entry of every product.
  Table { column_count: span.size(), items: offsets }
}
