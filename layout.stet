// Says where each entry of a matrix is kept. It doesn't depend on the entries' values.
//
// A *slice* is eight rows, each in its own *lane*. It's stored as a list of *steps*, where step k
// has entry k of every row. A row that's shorter than the slice's longest is padded.
import ./ordering { Row }
import ./transpose { Run, interleave_runs, lanes }

// A slice has the steps in `start..end`.
pub data StepRange { start: Size, end: Size }

pub type Layout {
  pub readonly column_count: Size,
  // Where each row's entries start in the caller's arrays.
  row_starts: List<Int>,
  // The row in each lane of each slice. The last slice may have lanes with no row.
  pub readonly sliced_rows: List<Size>,
  pub readonly farthest_move: Size,
  pub readonly slices: List<StepRange>,
  // Padding has the column `column_count`, so it never reads a number of the input. If it read
  // one, and that was infinite, multiplying by the padding's 0 would make a NaN.
  pub readonly step_columns: List<[u32; lanes]>,
}

// The arrays must have passed `csr.check`.
pub fn Layout.new(column_count: Size, row_starts: [Int], columns: [u32], max_move: Size) -> Layout {
  unsorted = List.filled_by(row_starts.size - 1, place => {
    Row { place, length: entries_of(row_starts, place).size }
  })

  order = ordering.arrange(unsorted, max_move)
  var slices = List<StepRange>(), step_count: Size = 0
  for rows in order.chunks(lanes) {
    var width: Size = 0
    for row in rows { width = max(width, row.length) }
    slices.push(StepRange { start: step_count, end: step_count + width })
    step_count += width
  }

  var layout = Layout {
    column_count,
    row_starts,
    sliced_rows: order.map(row => row.place),
    farthest_move: ordering.farthest_move(order, 0),
    slices,
    step_columns: [],
  }

  var step_columns = List.filled(step_count, [u32(0); lanes])
  layout.pack_slices(columns, u32(column_count), edit step_columns)
  layout.step_columns = step_columns
  layout
}

pub fn Layout.row_count(self) -> Size { @row_starts.size - 1 }

pub fn Layout.entry_count(self) -> Size { @row_starts[@row_count()] }

pub fn Layout.padding(self) -> Size { lanes * @step_columns.size - @entry_count() }

// The rows of one slice, by lane.
pub inline fn Layout.rows_in(self, slice: Size) -> [Size] { @sliced_rows.chunk_up_to(slice, lanes) }

// Copies `items`, which has one item for each entry in the caller's order, to the slices' steps.
pub fn Layout.pack_slices<T: Plain>(self, items: [T], filler: T, edit steps: [[T; lanes]]) {
  for slice, range in @slices {
    var runs = [Run { start: 0, size: 0 }; lanes]
    for lane, row in @rows_in(slice) { runs[lane] = entries_of(@row_starts, row) }
    interleave_runs(items, runs, filler, edit steps[range.start..range.end])
  }
}

fn entries_of(row_starts: [Int], row: Size) -> Run {
  Run { start: row_starts[row], size: row_starts[row + 1] - row_starts[row] }
}
