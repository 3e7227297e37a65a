// Says where each entry of a matrix is kept. It doesn't depend on the entries' values.
//
// A *slice* is eight rows, each in its own *lane*. It's stored as a list of *steps*, where step k
// has entry k of every row. A row that's shorter than the slice's longest is padded. A very long
// row would make that costly, so it's kept whole, outside the slices.
import ./ordering { Row }
import ./transpose { Run, interleave_runs, lanes }

// A slice has the steps in `start..end`. The first `full` of them have no padding. A lane that has
// no row has a length of 0.
pub data Shape { start: Size, end: Size, full: Size, lengths: [Int; lanes] }

// A long row has the items in `start..end` of `Packed.long`.
pub data LongRow { row: Size, start: Size, end: Size }

// A column or a value for each entry, in the place that a layout gives it.
pub data Packed<T: Plain> { steps: List<[T; lanes]>, long: List<T> }

pub type Layout {
  pub readonly column_count: Size,
  // Where each row's entries start in the caller's arrays.
  row_starts: List<Int>,
  pub readonly longest_row: Size,
  // The row in each lane of each slice. The last slice may have lanes with no row.
  pub readonly sliced_rows: List<Size>,
  pub readonly farthest_move: Size,
  pub readonly slices: List<Shape>,
  pub readonly long_rows: List<LongRow>,
  // Padding has column 0, which any matrix with an entry has, so it's safe to load. But that number
  // mustn't be used: if it's infinite, multiplying it by the padding's 0 makes a NaN.
  pub readonly columns: Packed<u32>,
}

// The arrays must have passed `csr.check`. Rows of more than `longest_sliced` entries stay
// separate.
pub fn Layout.new(
  column_count: Size,
  row_starts: [Int],
  columns: [u32],
  max_move: Size,
  longest_sliced: Size,
) -> Layout {
  claim result.farthest_move <= max_move
  claim result.column_count == column_count and result.row_starts == row_starts

  var short_rows = List<Size>(), unsorted = List<Row>()
  var long_rows = List<LongRow>(), long_size: Size = 0, longest_row: Size = 0
  for row in 0..row_starts.size - 1 {
    length = entries_of(row_starts, row).size
    longest_row = max(longest_row, length)
    if length > longest_sliced {
      long_rows.push(LongRow { row, start: long_size, end: long_size + length })
      long_size += length
    } else {
      unsorted.push(Row { place: short_rows.size, length })
      short_rows.push(row)
    }
  }

  order = ordering.arrange(unsorted, max_move)
  var layout = Layout {
    column_count,
    row_starts,
    longest_row,
    sliced_rows: order.map(row => short_rows[row.place]),
    farthest_move: ordering.farthest_move(order, 0),
    slices: shapes(order),
    long_rows,
    columns: Packed { steps: [], long: [] },
  }

  layout.columns = layout.pack(columns, u32(0))
  layout
}

// A row that's more than eight times the mean could fill a slice of ordinary rows by itself. Empty
// rows aren't counted, or a matrix that was mostly those would have nothing left to slice.
pub fn default_longest_sliced(row_starts: [Int]) -> Size {
  var filled_rows = 0
  for row in 0..row_starts.size - 1 { filled_rows += Int(entries_of(row_starts, row).size > 0) }
  if filled_rows == 0 { 0 } else { lanes * row_starts[row_starts.size - 1] / filled_rows }
}

pub fn Layout.row_count(self) -> Size { @row_starts.size - 1 }

pub fn Layout.entry_count(self) -> Size { @row_starts[@row_count()] }

pub fn Layout.padding(self) -> Size {
  lanes * @columns.steps.size + @columns.long.size - @entry_count()
}

// The rows of one slice, by lane.
pub inline fn Layout.rows_in(self, slice: Size) -> [Size] { @sliced_rows.chunk_up_to(slice, lanes) }

// Lays out `items`, which has one item for each entry, in the caller's order.
pub fn Layout.pack<T: Plain>(self, items: [T], filler: T) -> Packed<T> {
  var packed = Packed {
    steps: List.filled(@slices.last()?.end else 0, [filler; lanes]),
    long: List.filled(@long_rows.last()?.end else 0, filler),
  }

  @repack(items, filler, edit packed)
  packed
}

// Like `pack`, but overwrites what an earlier call of it returned.
pub fn Layout.repack<T: Plain>(self, items: [T], filler: T, edit packed: Packed<T>) {
  for slice, shape in @slices {
    var runs = [Run { start: 0, size: 0 }; lanes]
    for lane, row in @rows_in(slice) { runs[lane] = entries_of(@row_starts, row) }
    interleave_runs(items, runs, filler, edit packed.steps[shape.start..shape.end])
  }

  for long in @long_rows {
    run = entries_of(@row_starts, long.row)
    packed.long[long.start..long.end].copy_from(items[run.start..run.start + run.size])
  }
}

fn shapes(order: [Row]) -> List<Shape> {
  var slices = List<Shape>(), start: Size = 0
  for rows in order.chunks(lanes) {
    var lengths = [0; lanes]
    for lane, row in rows { lengths[lane] = row.length }

    var full = lengths[0], width = 0
    for length in lengths { (full, width) = (min(full, length), max(width, length)) }
    slices.push(Shape { start, end: start + width, full, lengths })
    start += width
  }

  slices
}

fn entries_of(row_starts: [Int], row: Size) -> Run {
  Run { start: row_starts[row], size: row_starts[row + 1] - row_starts[row] }
}
