// Says where each entry of a matrix is kept. It doesn't depend on the entries' values.
//
// A *slice* is eight rows, each in its own *lane*. It's stored as a list of *steps*, where step k
// has entry k of every row. A row that's shorter than the slice's longest is padded. A very long
// row would make that costly, so it's kept whole, outside the slices.
part proofs/layout

import parallel
import ./bands { Band, Shape, Span }
import ./csr { has_rows, length_of }
import ./ordering { Row }
import ./split { LongRow, Split }
import ./transpose { Run, lanes }
import ./window { Route }

pub type Layout {
  pub readonly column_count: Size,
  // Where each row's entries start in the caller's arrays.
  row_starts: List<Int>,
  pub readonly longest_row: Size,
  // The row in each lane of each slice. The last slice may have lanes with no row.
  pub readonly sliced_rows: List<Size>,
  pub readonly farthest_move: Size,
  pub readonly bands: List<Band>,
  // Band k's rows are all in `row_bounds[k]..row_bounds[k + 1]`, which may have long rows too.
  pub readonly row_bounds: List<Int>,
  pub readonly long_rows: List<LongRow>,
  pub readonly long_columns: List<u32>,
  pub readonly route: Route,
}

// A band this large is worth handing to a core, and its values still fit in that core's cache.
pub const usual_band_steps = 4096

// A sweep's visit to a long row costs about as much as this many entries do.
const entries_per_visit = 16

// The arrays must have passed `csr.check`. Rows of more than `longest_sliced` entries stay
// separate. A band ends as soon as it can once it has `band_steps` steps.
pub fn Layout.new(
  column_count: Size,
  row_starts: [Int],
  columns: [u32],
  max_move: Size,
  longest_sliced: Size,
  band_steps: Size,
) -> Layout {
  proved require csr.is_well_formed(column_count, row_starts, columns) and has_rows(row_starts)
  claim result.farthest_move <= max_move
  claim result.column_count == column_count and result.row_starts == row_starts

  Split { short_rows, unsorted, long_rows, long_size, longest_row } =
    take Split.new(row_starts, longest_sliced)
  order = ordering.arrange(unsorted, max_move)
  proof each_place_once(order, unsorted)
  sliced_rows: List<Size> = order.map(row => short_rows[row.place])
  proof lengths_add_up(order, sliced_rows, row_starts)
  bands =
    pack_bands(cut_into_bands(order, band_steps), sliced_rows, row_starts, columns, column_count)

  var row_bounds: List<Int> = bands.map(band => short_rows[band.places.start])
  row_bounds.push(row_starts.size - 1)

  var long_columns = List<u32>()
  long_columns.reserve_exact(long_size)
  for long in long_rows {
    long_columns.extend(columns[row_starts[long.row]..row_starts[long.row + 1]])
  }

  // A sweep needs the columns in order, and visits every long row at each band, which mustn't cost
  // more than the product.
  can_sweep = long_rows.size <= columns.size / (entries_per_visit * max(bands.size, 1))
    and long_rows.all(long => long_columns[long.start..long.end].is_sorted())
  route = Route.new(bands, column_count, long_size > 0, can_sweep)
  Layout {
    column_count,
    row_starts,
    longest_row,
    sliced_rows,
    farthest_move: ordering.farthest_move(order, 0),
    bands,
    row_bounds,
    long_rows,
    long_columns,
    route,
  }
}

fn pack_bands(
  cuts: [Span],
  sliced_rows: [Size],
  row_starts: [Int],
  columns: [u32],
  column_count: Size,
) -> List<Band> {
  proved require csr.is_well_formed(column_count, row_starts, columns) and has_rows(row_starts)
  proved require every row in sliced_rows { row < row_starts.size - 1 }
  proved require sliced_rows.sum(row => length_of(row_starts, row)) <= 1 << 48
  proved require every places in cuts { places.start <= places.end <= sliced_rows.size }
  claim result.size == cuts.size
  claim every at, band in result {
    band.places == cuts[at]
      and band.holds(runs_in(cuts[at], sliced_rows, row_starts), columns, column_count)
  }

  claim never panics

  parallel.map(cuts, places => pack_band(places, sliced_rows, row_starts, columns, column_count))
}

fn pack_band(
  places: Span,
  sliced_rows: [Size],
  row_starts: [Int],
  columns: [u32],
  column_count: Size,
) -> Band {
  proved require csr.is_well_formed(column_count, row_starts, columns) and has_rows(row_starts)
  proved require every row in sliced_rows { row < row_starts.size - 1 }
  proved require sliced_rows.sum(row => length_of(row_starts, row)) <= 1 << 48
  proved require places.start <= places.end <= sliced_rows.size
  claim result.places == places
    and result.holds(runs_in(places, sliced_rows, row_starts), columns, column_count)
  claim never panics

  rows = sliced_rows[places.start..places.end].map(row => entries_of(row_starts, row))
  prove rows == runs_in(places, sliced_rows, row_starts)
  prove rows.sum(row => row.size)
    == sliced_rows[places.start..places.end].sum(row => length_of(row_starts, row))
  Band.new(places, rows, columns, column_count)
}

// Returns the places of each band.
fn cut_into_bands(order: [Row], band_steps: Size) -> List<Span> {
  proved require has_each_place_once(order) and order.sum(row => row.length) <= 1 << 48
  claim are_cuts(result, order, order.size)
  claim never panics

  var bands = List<Span>(), start: Size = 0, steps = 0, reach = 0
  for slice in 0..order.size.ceil_div(lanes) {
    spec done = min(8 * slice, order.size)

    invariant are_cuts(bands, order, start) and start <= done
    invariant if done == order.size { start == done } else { start % 8 == 0 }
    invariant 0 <= reach <= order.size and every place in 0..done { order[place].place < reach }
    invariant 0 <= steps <= slice + order[..done].sum(row => row.length)

    at = lanes * slice
    end = min(at + lanes, order.size)
    var width = 1
    for lane, row in order[at..end] {
      invariant 1 <= width <= 1 + order[at..at + lane].sum(each => each.length)
      invariant 0 <= reach <= order.size
        and every place in 0..at + lane { order[place].place < reach }

      (width, reach) = (max(width, row.length), max(reach, row.place + 1))
    }

    steps += width

    // If no row so far came from a later place, then none has gone to one either.
    if reach == end and (steps >= band_steps or end == order.size) {
      proof none_comes_back(order, end)
      bands.push(Span { start, end })
      (start, steps) = (end, 0)
    }
  }

  bands
}

pub fn Layout.row_count(self) -> Size { @row_starts.size - 1 }

pub fn Layout.entry_count(self) -> Size { @row_starts[@row_count()] }

pub fn Layout.padding(self) -> Size {
  lanes * @bands.sum(band => Int(band.step_count())) + @long_columns.size - @entry_count()
}

// The rows of one of a band's slices, by lane.
pub inline fn Layout.rows_in(self, band: Band, slice: Size) -> [Size] {
  from self

  @sliced_rows[band.places.start..band.places.end].chunk_up_to(slice, lanes)
}

pub inline fn Layout.is_padded(self, row: Size, shape: Shape) -> Bool {
  @entries_of(row).size < shape.end - shape.start
}

// Where a row's entries are in the caller's arrays.
pub inline fn Layout.entries_of(self, row: Size) -> Run { entries_of(@row_starts, row) }

// A band's rows, with any long rows that are among them.
pub fn Layout.rows_of_band(self, band_number: Size) -> Span {
  Span { start: @row_bounds[band_number], end: @row_bounds[band_number + 1] }
}

// Where the entries of those rows are in the caller's arrays.
pub fn Layout.entries_of_band(self, band_number: Size) -> Span {
  rows = @rows_of_band(band_number)
  Span { start: @row_starts[rows.start], end: @row_starts[rows.end] }
}

fn entries_of(row_starts: [Int], row: Size) -> Run {
  Run { start: row_starts[row], size: row_starts[row + 1] - row_starts[row] }
}

pub spec fn run_of(row_starts: [Int], row: Int) -> Run {
  start = Size.of(row_starts.get(row) else 0) else 0
  Run { start, size: Size.of(length_of(row_starts, row)) else 0 }
}

// Where the entries of the rows at these places are in the caller's arrays.
pub spec fn runs_in(places: Span, sliced_rows: [Size], row_starts: [Int]) -> [Run] {
  if not places.start <= places.end <= sliced_rows.size { return [] }
  sliced_rows[places.start..places.end].map(row => run_of(row_starts, row))
}

spec fn has_each_place_once(order: [Row]) -> Bool {
  order.all_distinct(row => row.place)
    and (every row in order { row.place < order.size })
    and (every place in 0..order.size {
      any row in order { row.place == place }
    })
}

// The bands run from place 0 to `end`, each from the start of a slice, and no row leaves its band.
spec fn are_cuts(cuts: [Span], order: [Row], end: Int) -> Bool {
  end == (cuts.last()?.end else 0) and is_uncrossed(order, end) and every at, places in cuts {
    places.start == (if at == 0 { 0 } else { cuts[at - 1].end })
      and places.start % 8 == 0
      and places.start < places.end <= end
      and is_uncrossed(order, places.start)
      and every earlier in 0..at { cuts[earlier].end <= places.start }
  }
}

spec fn is_uncrossed(order: [Row], cut: Int) -> Bool {
  every at, row in order { (at < cut) == (row.place < cut) }
}
