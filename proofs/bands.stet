// Says what a band holds, for the claims in bands.stet and in the modules that read a band.
part of bands

// The band has the columns of these rows, and reads no others but those in its span.
pub spec fn Band.holds(self, rows: [Run], columns: [u32], column_count: Int) -> Bool {
  opaque

  @columns.start <= @columns.end <= column_count
    and are_shapes_for(@slices, rows)
    and match @offsets {
      :near(table) => table.holds(@slices, @columns, rows, columns)
      :far(table) => table.holds(@slices, @columns, rows, columns)
    }
}

pub spec fn Band.can_load(self, shape: Shape) -> Bool {
  match @offsets {
    :near(table) => table.can_load(shape, @columns)
    :far(table) => table.can_load(shape, @columns)
  }
}

pub spec fn Table.can_load(self, shape: Shape, span: Span) -> Bool {
  @column_count == span.end - span.start
    and shape.first_offset <= shape.end_offset() <= @items.size
    and can_load(@blocks_of(shape), shape.block, @column_count)
}

pub spec fn Band.has_row(self, shape: Shape, lane: Int, row: Run, columns: [u32]) -> Bool {
  match @offsets {
    :near(table) => has_row(table.blocks_of(shape), shape.block.size, lane, @columns, row, columns)
    :far(table) => has_row(table.blocks_of(shape), shape.block.size, lane, @columns, row, columns)
  }
}

pub spec fn Table.blocks_of(self, shape: Shape) -> [[I; lanes]] {
  if shape.first_offset <= shape.end_offset() <= @items.size {
    @items[shape.first_offset..shape.end_offset()]
  } else {
    []
  }
}

pub spec fn Table.holds(self, slices: [Shape], span: Span, rows: [Run], columns: [u32]) -> Bool {
  @column_count == span.end - span.start and every slice, shape in slices {
    has_slice(@items, shape, span, rows_in(rows, slice), columns)
  }
}

pub spec fn has_slice<I: Offset>(
  items: [[I; lanes]],
  shape: Shape,
  span: Span,
  rows: [Run],
  columns: [u32],
) -> Bool {
  if shape.width() < 0 or shape.end_offset() > items.size { return false }

  blocks = items[shape.first_offset..shape.end_offset()]
  can_load(blocks, shape.block, span.end - span.start)
    and every lane, row in rows { has_row(blocks, shape.block.size, lane, span, row, columns) }
}

// Each load is inside an input of this size, even one that's for padding.
pub spec fn can_load<I: Offset>(blocks: [[I; lanes]], block: Block, input_size: Int) -> Bool {
  every firsts in blocks {
    every lane in 0..8 { firsts[lane].index() + block.load_size() <= input_size }
  }
}

pub spec fn Block.load_size(self) -> Int {
  if self == :one { 1 } else { 8 }
}

pub spec fn has_row<I: Offset>(
  blocks: [[I; lanes]],
  size: Int,
  lane: Int,
  span: Span,
  row: Run,
  columns: [u32],
) -> Bool {
  row.start + row.size <= columns.size and every k in 0..row.size {
    span.start + offset_at(blocks, size, lane, k) == columns[row.start + k]
  }
}

// The offset that a lane reads at step k of a slice, whose blocks have this size.
pub spec fn offset_at<I: Offset>(blocks: [[I; lanes]], size: Int, lane: Int, k: Int) -> Int {
  if size < 1 or k < 0 or k / size >= blocks.size or not 0 <= lane < 8 { return -1 }
  blocks[k / size][lane].index() + k % size
}

// The lane has the first column of each block that starts among the row's first `count` entries.
spec fn has_firsts<I: Offset>(
  blocks: [[I; lanes]],
  size: Int,
  lane: Int,
  count: Int,
  span: Span,
  row: Run,
  columns: [u32],
) -> Bool {
  size >= 1
    and 0 <= lane < 8
    and row.start + count <= columns.size
    and every number, firsts in blocks {
      if number * size < count {
        span.start + firsts[lane].index() == columns[row.start + number * size]
      }
    }
}

// There's a slice for each eight rows, as wide as the longest of them.
pub spec fn are_shapes_for(slices: [Shape], rows: [Run]) -> Bool {
  slices.size == (rows.size + 7) / 8
    and are_end_to_end(
      slices,
      steps_in(slices),
      if slices.last() is some(last) { last.end_offset() } else { 0 },
    )
    and every slice, shape in slices { shape.width() == widest(rows_in(rows, slice)) }
}

pub spec fn steps_in(slices: [Shape]) -> Int { slices.last()?.end else 0 }

pub spec fn are_end_to_end(slices: [Shape], step_count: Int, offset_count: Int) -> Bool {
  step_count == steps_in(slices)
    and offset_count == (if slices.last() is some(last) { last.end_offset() } else { 0 })
    and offset_count <= step_count <= 1 << 48
    and every at, shape in slices {
      shape.start == (if at == 0 { 0 } else { slices[at - 1].end })
        and shape.first_offset == (if at == 0 { 0 } else { slices[at - 1].end_offset() })
        and shape.start <= shape.end <= step_count
        and shape.first_offset <= shape.end_offset() <= offset_count
        and every earlier in 0..at {
          slices[earlier].end <= shape.start and slices[earlier].end_offset() <= shape.first_offset
        }
    }
}

pub spec fn Shape.width(self) -> Int { @end - @start }

pub spec fn Shape.blocks(self) -> Int {
  opaque

  claim if @width() >= 0 {
    0 <= result <= @width() and (result - 1) * @block.size < @width() <= result * @block.size
  }

  (@width() + @block.size - 1) / @block.size
}

pub spec fn Shape.end_offset(self) -> Int { @first_offset + @blocks() }

pub spec fn rows_in(rows: [Run], slice: Int) -> [Run] {
  if 0 <= 8 * slice <= rows.size { rows[8 * slice..min(8 * slice + 8, rows.size)] } else { [] }
}

// A lane that has no row is all padding.
pub spec fn run_in(rows: [Run], lane: Int) -> Run { rows.get(lane) else Run { start: 0, size: 0 } }

pub spec fn widest(rows: [Run]) -> Int {
  claim every row in rows { row.size <= result }
  claim result == 0 or any row in rows { row.size == result }
  claim 0 <= result <= rows.sum(row => row.size)

  last = rows.last() else return 0
  max(widest(rows[..rows.size - 1]), last.size)
}

pub spec fn are_inside(rows: [Run], columns: [u32]) -> Bool {
  every row in rows { row.start + row.size <= columns.size }
}

spec fn reads_within(rows: [Run], columns: [u32], span: Span) -> Bool {
  every row in rows {
    row.start + row.size <= columns.size
      and every at in row.start..row.start + row.size { span.start <= columns[at] < span.end }
  }
}

spec fn loads_fit(span: Span, block: Block, rows: [Run], columns: [u32]) -> Bool {
  reads_within(rows, columns, span) and suits(block, rows, columns, span.end)
}

// The rows come in such blocks, and no block's load passes column `end`.
spec fn suits(block: Block, rows: [Run], columns: [u32], end: Int) -> Bool {
  block == :one or every row in rows { is_in_blocks(row, row.size, block.size, columns, end) }
}

// That's so of the row's first `count` entries.
spec fn is_in_blocks(row: Run, count: Int, size: Int, columns: [u32], end: Int) -> Bool {
  size >= 1 and row.start + count <= columns.size and every k in 0..count {
    first = columns[row.start + k - k % size]
    columns[row.start + k] == first + k % size and first + 8 <= end
  }
}
