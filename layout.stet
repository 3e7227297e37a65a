// Says where each entry of a matrix is kept. It doesn't depend on the entries' values.
//
// A *slice* is eight rows, each in its own *lane*. It's stored as a list of *steps*, where step k
// has entry k of every row. A row that's shorter than the slice's longest is padded. A very long
// row would make that costly, so it's kept whole, outside the slices.
part proofs/layout

import ./bands {
  Band, Offset, Shape, Span, Table, are_shapes_for, has_row, rows_in, run_in, steps_in, widest,
}
import ./csr { has_rows, is_rising, length_of }
import ./ordering { Row }
import ./specs/candidates { is_candidate, is_unbeaten, moves_at_most, longest, wasted }
import ./split {
  LongRow, Split, are_end_to_end, are_in_order, is_unsorted, lists_long_rows, lists_short_rows,
}
import ./transpose { Run, lanes }
import ./window { Route }

pub type Layout {
  pub readonly column_count: Size,
  // Where each row's entries start in the caller's arrays.
  pub readonly row_starts: List<Int>,
  // The columns that the caller gave, which only proofs can read.
  pub readonly columns: ProofOnly<List<u32>>,
  pub readonly longest_row: Size,
  // The row in each lane of each slice. The last slice may have lanes with no row.
  pub readonly sliced_rows: List<Size>,
  pub readonly farthest_move: Size,
  pub readonly bands: List<Band>,
  // Band k's rows are all in `row_bounds[k]..row_bounds[k + 1]`, which may have long rows too.
  pub readonly row_bounds: List<Int>,
  pub readonly long_rows: List<LongRow>,
  pub readonly long_columns: List<u32>,
  pub readonly route: Route,
}
  claim csr.is_well_formed(@column_count, @row_starts, @columns) and has_rows(@row_starts)
  claim every row in 0..@row_starts.size - 1 { length_of(@row_starts, row) <= @longest_row }
  claim has_each_row_once(@sliced_rows + @long_rows.map(long => long.row), @row_starts.size - 1)
  claim are_row_bounds(@row_bounds, @bands, @sliced_rows, @row_starts.size - 1)
  claim every band in @bands {
    band.holds(runs_in(band.places, @sliced_rows, @row_starts), @columns, @column_count)
  }
  claim are_end_to_end(@long_rows, @row_starts, @long_columns.size)
  claim every long in @long_rows { has_long_row(@long_columns, long, @row_starts, @columns) }
  claim 0 <= 8 * steps_in_all(@bands) + @long_columns.size - @columns.size <= 1 << 52
  claim @route.serves(@bands, @column_count, @long_columns.size > 0)
  claim not @route.sweeps_long_rows or every long in @long_rows { is_in_order(@long_columns, long) }

// A band this large is worth handing to a core, and its values still fit in that core's cache.
pub const usual_band_steps = 4096

// A sweep's visit to a long row costs about as much as this many entries do.
const entries_per_visit = 16

// The arrays must have passed `csr.check`. Rows of more than `longest_sliced` entries stay
// separate. A band ends as soon as it can once it has `band_steps` steps.
internal fn Layout.new(
  column_count: Size,
  row_starts: [Int],
  columns: [u32],
  max_move: Size,
  longest_sliced: Size,
  band_steps: Size,
) -> Layout {
  proved require csr.is_well_formed(column_count, row_starts, columns) and has_rows(row_starts)
  claim result.column_count == column_count and result.row_starts == row_starts
  claim result.columns == columns and result.farthest_move <= max_move
  claim lists_long_rows(
    result.long_rows.map(long => long.row),
    row_starts,
    row_starts.size - 1,
    longest_sliced,
  )
  claim has_each_row_once(
    result.sliced_rows + result.long_rows.map(long => long.row),
    row_starts.size - 1,
  )
  claim is_best(
    result.sliced_rows,
    result.unused_places(),
    result.farthest_move,
    row_starts,
    longest_sliced,
    max_move,
  )
  claim never panics except ["deep recursion"]

  Split { short_rows, unsorted, long_rows, long_size, longest_row } =
    take Split.new(row_starts, longest_sliced)
  order = ordering.arrange(unsorted, max_move)
  farthest_move = ordering.farthest_move(order, 0)
  proof each_place_once(order, unsorted)
  sliced_rows: List<Size> = order.map(row => short_rows[row.place])
  proof lengths_add_up(order, sliced_rows, row_starts)
  proof each_row_once(
    order,
    short_rows,
    sliced_rows,
    long_rows.map(long => long.row),
    row_starts,
    longest_sliced,
  )
  proof best_has_witnesses(
    short_rows, unsorted, order, sliced_rows, farthest_move, row_starts, longest_sliced, max_move,
  )

  cuts = cut_into_bands(order, band_steps)
  bands = lay_out_bands(cuts, sliced_rows, row_starts, columns, column_count)
  proof bands_have_the_padding(
    bands, cuts, order, sliced_rows, row_starts, columns, column_count, bands.size,
  )
  proof candidates.padding_is_bounded(order)

  var row_bounds: List<Int> = bands.map(band => short_rows[band.places.start])
  row_bounds.push(row_starts.size - 1)
  proof bounds_divide_the_rows(
    row_bounds,
    bands,
    cuts,
    order,
    short_rows,
    sliced_rows,
    row_starts.size - 1,
  )

  long_columns = columns_of(long_rows, long_size, row_starts, columns)

  // A sweep needs the columns in order, and visits every long row at each band, which mustn't cost
  // more than the product.
  can_sweep = long_rows.size <= columns.size / (entries_per_visit * max(bands.size, 1))
    and long_rows.all(long => long_columns[long.start..long.end].is_sorted())
  route = Route.new(bands, column_count, long_size > 0, can_sweep)
  Layout {
    column_count,
    row_starts,
    columns: proof_only(columns),
    longest_row,
    sliced_rows,
    farthest_move,
    bands,
    row_bounds,
    long_rows,
    long_columns,
    route,
  }
}

fn lay_out_bands(
  cuts: [Span],
  sliced_rows: [Size],
  row_starts: [Int],
  columns: [u32],
  column_count: Size,
) -> List<Band> {
  proved require csr.is_well_formed(column_count, row_starts, columns) and has_rows(row_starts)
  proved require every row in sliced_rows { row < row_starts.size - 1 }
  proved require sliced_rows.sum(row => length_of(row_starts, row)) <= 1 << 48
  proved require every places in cuts { places.start <= places.end <= sliced_rows.size }
  claim result.size == cuts.size
  claim every at, band in result {
    band.places == cuts[at]
      and band.holds(runs_in(cuts[at], sliced_rows, row_starts), columns, column_count)
  }

  claim never panics

  // With `parallel.map` here, an importer that relies on these claims can't prove them again.
  var bands = List.filled(cuts.size, Band.empty())
  bands.parallel_each((at, edit band) => {
    band = lay_out_band(cuts[at], sliced_rows, row_starts, columns, column_count)
  })

  bands
}

fn lay_out_band(
  places: Span,
  sliced_rows: [Size],
  row_starts: [Int],
  columns: [u32],
  column_count: Size,
) -> Band {
  proved require csr.is_well_formed(column_count, row_starts, columns) and has_rows(row_starts)
  proved require every row in sliced_rows { row < row_starts.size - 1 }
  proved require sliced_rows.sum(row => length_of(row_starts, row)) <= 1 << 48
  proved require places.start <= places.end <= sliced_rows.size
  claim result.places == places
    and result.holds(runs_in(places, sliced_rows, row_starts), columns, column_count)
  claim never panics

  rows = sliced_rows[places.start..places.end].map(row => entries_of(row_starts, row))
  prove rows == runs_in(places, sliced_rows, row_starts)
  prove rows.sum(row => row.size)
    == sliced_rows[places.start..places.end].sum(row => length_of(row_starts, row))
  Band.new(places, rows, columns, column_count)
}

fn columns_of(long_rows: [LongRow], size: Size, row_starts: [Int], columns: [u32]) -> List<u32> {
  proved require are_end_to_end(long_rows, row_starts, size) and has_rows(row_starts)
  proved require is_rising(row_starts, columns.size) and size <= 1 << 48
  proved require every long in long_rows { long.row < row_starts.size - 1 }
  claim result.size == size
  claim every long in long_rows { has_long_row(result, long, row_starts, columns) }
  claim never panics

  var long_columns = List<u32>()
  long_columns.reserve_exact(size)
  for at, long in long_rows {
    invariant long_columns.size == if at == 0 { 0 } else { long_rows[at - 1].end }

    long_columns.extend(columns[row_starts[long.row]..row_starts[long.row + 1]])
  }

  long_columns
}

// Returns the places of each band.
fn cut_into_bands(order: [Row], band_steps: Size) -> List<Span> {
  proved require has_each_place_once(order) and order.sum(row => row.length) <= 1 << 48
  claim are_cuts(result, order, order.size)
  claim never panics

  var bands = List<Span>(), start: Size = 0, steps = 0, reach = 0
  for slice in 0..order.size.ceil_div(lanes) {
    spec done = min(8 * slice, order.size)

    invariant are_cuts(bands, order, start) and start <= done
    invariant if done == order.size { start == done } else { start % 8 == 0 }
    invariant 0 <= steps <= slice + order[..done].sum(row => row.length)

    at = lanes * slice
    end = min(at + lanes, order.size)
    var width = 1
    for lane, row in order[at..end] {
      invariant 1 <= width <= 1 + order[at..at + lane].sum(each => each.length)
      invariant 0 <= reach <= order.size
        and every place in 0..at + lane { order[place].place < reach }

      (width, reach) = (max(width, row.length), max(reach, row.place + 1))
    }

    steps += width

    // If no row so far came from a later place, then none has gone to one either.
    if reach == end and (steps >= band_steps or end == order.size) {
      proof none_comes_back(order, end)
      bands.push(Span { start, end })
      (start, steps) = (end, 0)
    }
  }

  bands
}

pub fn Layout.row_count(self) -> Size { @row_starts.size - 1 }

pub fn Layout.entry_count(self) -> Size { @row_starts[@row_count()] }

pub fn Layout.padding(self) -> Size {
  claim result == @unused_places()
  claim never panics

  var step_count = 0
  for at, band in @bands {
    invariant 0 <= step_count == steps_in_all(@bands[..at])

    step_count += band.step_count()
  }

  lanes * step_count + @long_columns.size - @entry_count()
}

// The rows of one of a band's slices, by lane.
pub inline fn Layout.rows_in(self, band: Band, slice: Size) -> [Size] {
  from self

  @sliced_rows[band.places.start..band.places.end].chunk_up_to(slice, lanes)
}

pub inline fn Layout.is_padded(self, row: Size, shape: Shape) -> Bool {
  @entries_of(row).size < shape.end - shape.start
}

// Where a row's entries are in the caller's arrays.
pub inline fn Layout.entries_of(self, row: Size) -> Run { entries_of(@row_starts, row) }

// A band's rows, with any long rows that are among them.
pub fn Layout.rows_of_band(self, band_number: Size) -> Span {
  Span { start: @row_bounds[band_number], end: @row_bounds[band_number + 1] }
}

// Where the entries of those rows are in the caller's arrays.
pub fn Layout.entries_of_band(self, band_number: Size) -> Span {
  rows = @rows_of_band(band_number)
  Span { start: @row_starts[rows.start], end: @row_starts[rows.end] }
}

// Whether a band has no long rows among its own.
pub fn Layout.is_all_sliced(self, band_number: Size) -> Bool {
  @bands[band_number].places.size() == @rows_of_band(band_number).size()
}

// The band that a row is in, or that a long row is among. The first rows are in none if they're
// long.
internal fn Layout.band_of(self, row: Size) -> Size? {
  proved require row < @row_starts.size - 1
  claim if result is some(number) { number < @bands.size }
  claim every number in 0..@bands.size { @is_in_band(number, row) == (result == number) }
  claim never panics

  Size.of(@row_bounds.partition_point(bound => bound <= row) - 1)
}

// Returns each row's position in `sliced_rows + long_rows`.
pub fn Layout.places(self) -> List<Size> {
  claim @are_places(result)
  claim never panics

  var places = List<Size>.filled(@row_count(), 0)
  for place, row in @sliced_rows {
    invariant every done in 0..place { @is_place(@sliced_rows[done], places[@sliced_rows[done]]) }

    places[row] = place
  }

  for at, long in @long_rows {
    invariant every row in @sliced_rows { @is_place(row, places[row]) }
    invariant every done in 0..at {
      @is_place(@long_rows[done].row, places[@long_rows[done].row])
    }

    places[long.row] = @sliced_rows.size + at
  }

  prove every row, place in places { @is_place(row, place) } by { @row_is_kept(row) }
  places
}

fn entries_of(row_starts: [Int], row: Size) -> Run {
  Run { start: row_starts[row], size: row_starts[row + 1] - row_starts[row] }
}

// The places that the stored steps have, less the entries that are in them.
pub spec fn Layout.unused_places(self) -> Int {
  8 * steps_in_all(@bands) - (@columns.size - @long_columns.size)
}

spec fn steps_in_all(bands: [Band]) -> Int { bands.sum(band => steps_in(band.slices)) }

pub spec fn has_each_row_once(rows: [Int], count: Int) -> Bool {
  opaque

  rows.all_distinct(row => row)
    and (every row in rows { 0 <= row < count })
    and (every row in 0..count { rows.has(row) })
}

// `sliced_rows` has the rows that aren't long, in the order of a candidate that moves none more
// than `max_move` places. It has this much padding, and no other such candidate has less.
pub spec fn is_best(
  sliced_rows: [Size],
  padding: Int,
  farthest_move: Int,
  row_starts: [Int],
  longest_sliced: Int,
  max_move: Int,
) -> Bool {
  opaque

  any short_rows: [Size] {
    any unsorted: [Row] {
      any order: [Row] {
        is_order_of(sliced_rows, order, unsorted, short_rows, row_starts, longest_sliced)
          and is_least_padded(order, unsorted, padding, farthest_move, max_move)
      }
    }
  }
}

// `unsorted` stands for `short_rows`, which are all that aren't long, and `order` for
// `sliced_rows`.
spec fn is_order_of(
  sliced_rows: [Size],
  order: [Row],
  unsorted: [Row],
  short_rows: [Size],
  row_starts: [Int],
  longest_sliced: Int,
) -> Bool {
  lists_short_rows(short_rows, row_starts, row_starts.size - 1, longest_sliced)
    and is_unsorted(unsorted, short_rows, row_starts)
    and is_taken_from(sliced_rows, order, short_rows)
}

spec fn is_taken_from(sliced_rows: [Size], order: [Row], short_rows: [Size]) -> Bool {
  order.size == sliced_rows.size and every at, row in order {
    row.place < short_rows.size and sliced_rows[at] == short_rows[row.place]
  }
}

spec fn is_least_padded(
  order: [Row],
  unsorted: [Row],
  padding: Int,
  farthest_move: Int,
  max_move: Int,
) -> Bool {
  is_candidate(order, unsorted)
    and moves_at_most(order, 0, max_move)
    and moves_at_most(order, 0, farthest_move)
    and (farthest_move == 0 or not moves_at_most(order, 0, farthest_move - 1))
    and padding == wasted(order)
    and is_unbeaten(padding, unsorted, 0, max_move)
}

pub spec fn run_of(row_starts: [Int], row: Int) -> Run {
  start = Size.of(row_starts.get(row) else 0) else 0
  Run { start, size: Size.of(length_of(row_starts, row)) else 0 }
}
