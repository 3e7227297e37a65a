// The terms for Layout's claims, the lemmas that give other modules those facts, and their proofs.
part of layout

pub spec fn Layout.runs_of(self, band: Band) -> [Run] {
  runs_in(band.places, @sliced_rows, @row_starts)
}

pub spec fn Layout.is_in_band(self, number: Int, row: Int) -> Bool {
  0 <= number < @row_bounds.size - 1 and @row_bounds[number] <= row < @row_bounds[number + 1]
}

// The row is at this position in `sliced_rows + long_rows`.
pub spec fn Layout.is_place(self, row: Int, place: Int) -> Bool {
  if 0 <= place < @sliced_rows.size { return @sliced_rows[place] == row }
  @long_rows.get(place - @sliced_rows.size) is some(long) and long.row == row
}

pub spec fn Layout.are_places(self, places: [Size]) -> Bool {
  places.size == @row_starts.size - 1 and every row, place in places { @is_place(row, place) }
}

// The number of rows between a band's bounds.
pub spec fn Layout.band_size(self, number: Int) -> Int {
  if 0 <= number < @row_bounds.size - 1 { @row_bounds[number + 1] - @row_bounds[number] } else { 0 }
}

// One of a band's slices has this shape and these rows, and the band's rows start at `first_row`.
pub spec fn Layout.is_slice(
  self,
  number: Int,
  slice: Int,
  shape: Shape,
  rows: [Size],
  first_row: Int,
) -> Bool {
  if not @has_slice_at(number, slice) or number >= @row_bounds.size { return false }

  band = @bands[number]
  start = band.places.start + 8 * slice
  shape == band.slices[slice]
    and first_row == @row_bounds[number]
    and rows.size == min(8, band.places.end - start)
    and band.places.end <= @sliced_rows.size
    and rows == @sliced_rows[start..start + rows.size]
}

pub spec fn Layout.has_slice_at(self, number: Int, slice: Int) -> Bool {
  0 <= number < @bands.size and 0 <= slice < @bands[number].slices.size
}

pub spec fn Layout.has_row_at(self, number: Int, slice: Int, lane: Int) -> Bool {
  @has_slice_at(number, slice)
    and 0 <= lane < 8
    and @bands[number].places.start + 8 * slice + lane
      < min(@bands[number].places.end, @sliced_rows.size)
}

// The entries of the row in one lane of a band's slice.
pub spec fn Layout.run_at(self, number: Int, slice: Int, lane: Int) -> Run {
  if not @has_row_at(number, slice, lane) { return Run { start: 0, size: 0 } }
  run_of(@row_starts, @sliced_rows[@bands[number].places.start + 8 * slice + lane])
}

// `table` has the offsets of one of the bands.
pub spec fn Layout.has_table<I: Offset>(self, number: Int, table: Table<I>) -> Bool {
  opaque

  claim if result {
    0 <= number < @bands.size
      and table.column_count == @bands[number].columns.end - @bands[number].columns.start
  }

  band = @bands.get(number) else return false
  table.holds(band.slices, band.columns, @runs_of(band), @columns)
}

pub proof fn Layout.table_has_row<I: Offset>(
  self,
  number: Int,
  slice: Int,
  lane: Int,
  table: Table<I>,
) {
  spec band = @bands[number]
  spec shape = band.slices[slice]
  spec row = @run_at(number, slice, lane)

  require @has_row_at(number, slice, lane) and @has_table(number, table)

  claim row.size <= shape.width() and shape.first_offset <= shape.end_offset() <= table.items.size
  claim has_row(table.blocks_of(shape), shape.block.size, lane, band.columns, row, @columns)

  @lane_is_sound(number, slice, lane)
}

pub proof fn Layout.row_is_in_span(self, number: Int, slice: Int, lane: Int) {
  spec span = @bands[number].columns
  spec row = @run_at(number, slice, lane)

  require @has_row_at(number, slice, lane)

  claim row.start + row.size <= @columns.size
  claim every k in 0..row.size { span.start <= @columns[row.start + k] < span.end }

  @lane_is_sound(number, slice, lane)
}

pub proof fn Layout.rows_differ(self) {
  claim @sliced_rows.all_distinct(row => row)
  claim every row in @sliced_rows { row < @row_starts.size - 1 }
}

pub proof fn Layout.long_rows_differ(self) {
  claim @long_rows.all_distinct(long => long.row)
  claim every long in @long_rows {
    long.row < @row_starts.size - 1 and not @sliced_rows.has(long.row)
  }
}

pub proof fn Layout.place_is_unique(self, row: Int, place: Int) {
  require @is_place(row, place)
  claim every at, other in @sliced_rows { other != row or at == place }
  claim every at, long in @long_rows { long.row != row or @sliced_rows.size + at == place }
}

// Of a band's lanes, only the one at its row's place has an entry.
pub proof fn Layout.only_lane_with(self, number: Int, row: Int, place: Int, entry: Int) {
  spec band = @bands[number]

  require 0 <= number < @bands.size
  require @is_place(row, place) and csr.is_in_row(@row_starts, row, entry)

  claim every at, run in @runs_of(band) {
    (run.start <= entry < run.start + run.size) == (band.places.start + at == place)
  }

  @place_is_unique(row, place)
}

pub proof fn Layout.slice_is_sound(self, number: Int, slice: Int) {
  spec band = @bands[number]
  spec shape = band.slices[slice]

  require @has_slice_at(number, slice)

  claim band.columns.start <= band.columns.end <= @column_count
  claim band.places.start + 8 * slice < band.places.end <= @sliced_rows.size
  claim shape.start <= shape.end <= steps_in(band.slices)
  claim band.can_load(shape)

  unfold band.holds(@runs_of(band), @columns, @column_count)
}

pub proof fn Layout.lane_is_sound(self, number: Int, slice: Int, lane: Int) {
  spec band = @bands[number]
  spec shape = band.slices[slice]
  spec row = @run_at(number, slice, lane)

  require @has_row_at(number, slice, lane)

  claim band.places.end <= @sliced_rows.size
  claim @sliced_rows[band.places.start + 8 * slice + lane] < @row_starts.size - 1
  claim row == run_in(rows_in(@runs_of(band), slice), lane) and row.size <= shape.width()
  claim band.can_load(shape) and band.has_row(shape, lane, row, @columns)

  @band_is_sound(number)
  @slice_is_sound(number, slice)
}

pub proof fn Layout.bounds_rise(self) {
  claim @row_bounds.size == @bands.size + 1 and is_rising(@row_bounds, @row_starts.size - 1)
  claim @row_bounds[@bands.size] == @row_starts.size - 1
  claim every row in @sliced_rows { @row_bounds[0] <= row }
}

pub proof fn Layout.row_is_kept(self, row: Int) {
  require 0 <= row < @row_starts.size - 1
  claim @sliced_rows.has(row) or any long in @long_rows { long.row == row }
}

pub proof fn Layout.band_is_sound(self, number: Int) {
  spec band = @bands[number]

  require 0 <= number < @bands.size

  claim @row_bounds.size == @bands.size + 1
  claim 0 <= @row_bounds[number] <= @row_bounds[number + 1] < @row_starts.size
  claim band.places.start <= band.places.end <= @sliced_rows.size
  claim every place, row in @sliced_rows {
    (band.places.start <= place < band.places.end)
      == (@row_bounds[number] <= row < @row_bounds[number + 1])
  }

  claim are_shapes_for(band.slices, @runs_of(band))
  claim band.columns.start <= band.columns.end <= @column_count
}

// A band that has as many places as rows has each of those rows in a slice.
pub proof fn Layout.band_has_every_row(self, number: Int) {
  spec band = @bands[number]

  require 0 <= number < @bands.size and band.places.end - band.places.start == @band_size(number)

  claim number + 1 < @row_bounds.size
    and every row in @row_bounds[number]..@row_bounds[number + 1] {
      @runs_of(band).has(run_of(@row_starts, row))
    }

  @band_is_sound(number)
  pigeonhole_in_range(
    @sliced_rows[band.places.start..band.places.end],
    row => row,
    @row_bounds[number],
    @row_bounds[number + 1],
  )
}

// Each band has just the sliced rows that are between its two bounds, and none is outside them all.
pub spec fn are_row_bounds(
  bounds: [Int],
  bands: [Band],
  sliced_rows: [Size],
  row_count: Int,
) -> Bool {
  opaque

  bounds.size == bands.size + 1
    and is_rising(bounds, row_count)
    and bounds[bands.size] == row_count
    and divides(sliced_rows, 0, bounds[0])
    and every at, band in bands {
      band.places.start <= band.places.end <= sliced_rows.size
        and band.places.start % 8 == 0
        and divides(sliced_rows, band.places.start, bounds[at])
        and divides(sliced_rows, band.places.end, bounds[at + 1])
    }
}

// The rows before this place are just those that are below `bound`.
pub spec fn divides(sliced_rows: [Size], place: Int, bound: Int) -> Bool {
  every at, row in sliced_rows { (at < place) == (row < bound) }
}

pub spec fn has_long_row(
  long_columns: [u32],
  long: LongRow,
  row_starts: [Int],
  columns: [u32],
) -> Bool {
  run = run_of(row_starts, long.row)
  long.row < row_starts.size - 1
    and long.start + run.size == long.end <= long_columns.size
    and run.start + run.size <= columns.size
    and every k in 0..run.size { long_columns[long.start + k] == columns[run.start + k] }
}

pub spec fn is_in_order(long_columns: [u32], long: LongRow) -> Bool {
  long.end <= long_columns.size
    and every at in long.start + 1..long.end { long_columns[at - 1] <= long_columns[at] }
}

// Where the entries of the rows at these places are in the caller's arrays.
pub spec fn runs_in(places: Span, sliced_rows: [Size], row_starts: [Int]) -> [Run] {
  if not places.start <= places.end <= sliced_rows.size { return [] }
  sliced_rows[places.start..places.end].map(row => run_of(row_starts, row))
}

spec fn has_each_place_once(order: [Row]) -> Bool {
  order.all_distinct(row => row.place)
    and (every row in order { row.place < order.size })
    and (every place in 0..order.size {
      any row in order { row.place == place }
    })
}

// The bands run from place 0 to `end`, each from the start of a slice, and no row leaves its band.
spec fn are_cuts(cuts: [Span], order: [Row], end: Int) -> Bool {
  end == (cuts.last()?.end else 0) and is_uncrossed(order, end) and every at, places in cuts {
    places.start == (if at == 0 { 0 } else { cuts[at - 1].end })
      and places.start % 8 == 0
      and places.start < places.end <= end
      and is_uncrossed(order, places.start)
      and every earlier in 0..at { cuts[earlier].end <= places.start }
  }
}

spec fn is_uncrossed(order: [Row], cut: Int) -> Bool {
  every at, row in order { (at < cut) == (row.place < cut) }
}

proof fn each_place_once(order: [Row], unsorted: [Row]) {
  require is_permutation(order, unsorted)
  require every place, row in unsorted { row.place == place }
  claim order.size == unsorted.size and has_each_place_once(order)
  claim every row in order { row == unsorted[row.place] }
  claim order.sum(row => row.length) == unsorted.sum(row => row.length)
}

proof fn lengths_add_up(order: [Row], sliced_rows: [Size], row_starts: [Int]) {
  require order.size == sliced_rows.size
  require every at, row in order { row.length == length_of(row_starts, sliced_rows[at]) }
  claim sliced_rows.sum(row => length_of(row_starts, row)) == order.sum(row => row.length)
}

// If the rows before a cut all came from before it, they fill those places.
proof fn none_comes_back(order: [Row], cut: Int) {
  require has_each_place_once(order) and 0 <= cut <= order.size
  require every at in 0..cut { order[at].place < cut }
  claim is_uncrossed(order, cut)

  pigeonhole_in_range(order[..cut], row => row.place, 0, cut)
}

proof fn each_row_once(
  order: [Row],
  short_rows: [Size],
  sliced_rows: [Size],
  long_rows: [Size],
  row_starts: [Int],
  longest_sliced: Int,
) {
  require has_each_place_once(order) and order.size == short_rows.size
  require is_taken_from(sliced_rows, order, short_rows)
  require lists_short_rows(short_rows, row_starts, row_starts.size - 1, longest_sliced)
  require lists_long_rows(long_rows, row_starts, row_starts.size - 1, longest_sliced)
  claim has_each_row_once(sliced_rows + long_rows, row_starts.size - 1)
}

proof fn best_has_witnesses(
  short_rows: [Size],
  unsorted: [Row],
  order: [Row],
  sliced_rows: [Size],
  farthest_move: Int,
  row_starts: [Int],
  longest_sliced: Int,
  max_move: Int,
) {
  require short_rows.size <= 1 << 48 and order.size == short_rows.size
  require is_order_of(sliced_rows, order, unsorted, short_rows, row_starts, longest_sliced)
  require is_least_padded(order, unsorted, wasted(order), farthest_move, max_move)
  claim is_best(sliced_rows, wasted(order), farthest_move, row_starts, longest_sliced, max_move)
}

// The places in the steps of an order's slices.
spec fn room_for(order: [Row]) -> Int { wasted(order) + order.sum(row => row.length) }

proof fn widest_is_longest(runs: [Run], rows: [Row]) {
  require runs.size == rows.size and every at, run in runs { run.size == rows[at].length }
  claim widest(runs) == longest(rows)
  decreases runs.size

  if runs.size > 0 {
    widest_is_longest(runs[..runs.size - 1], rows[..runs.size - 1])
  }
}

// That's so of the first `count` slices.
proof fn slices_have_the_padding(slices: [Shape], runs: [Run], rows: [Row], count: Int) {
  require runs.size == rows.size and every at, run in runs { run.size == rows[at].length }
  require are_shapes_for(slices, runs) and 0 <= count <= slices.size
  claim 8 * steps_in(slices[..count]) == room_for(rows[..min(8 * count, rows.size)])
  decreases count

  if count > 0 {
    (start, end) = (8 * (count - 1), min(8 * count, rows.size))
    slices_have_the_padding(slices, runs, rows, count - 1)
    widest_is_longest(runs[start..end], rows[start..end])
    room_adds_up(rows, start, end)
    prove room_for(rows[start..end]) == 8 * longest(rows[start..end])
    prove slices[count - 1].width() == longest(rows[start..end])
  }
}

proof fn room_adds_up(order: [Row], start: Int, end: Int) {
  require 0 <= start <= end <= order.size and start % 8 == 0
  claim room_for(order[..end]) == room_for(order[..start]) + room_for(order[start..end])

  candidates.padding_adds_up(order[..end], start)
}

// That's so of the first `count` bands.
proof fn bands_have_the_padding(
  bands: [Band],
  cuts: [Span],
  order: [Row],
  sliced_rows: [Size],
  row_starts: [Int],
  columns: [u32],
  column_count: Int,
  count: Int,
) {
  require are_cuts(cuts, order, order.size) and 0 <= count <= bands.size == cuts.size
  require order.size == sliced_rows.size
  require every at, row in order { row.length == length_of(row_starts, sliced_rows[at]) }
  require every at, band in bands {
    band.holds(runs_in(cuts[at], sliced_rows, row_starts), columns, column_count)
  }

  claim 8 * steps_in_all(bands[..count])
    == room_for(order[..if count == 0 { 0 } else { cuts[count - 1].end }])
  decreases count

  if count > 0 {
    (band, places) = (bands[count - 1], cuts[count - 1])
    runs = runs_in(places, sliced_rows, row_starts)
    bands_have_the_padding(
      bands,
      cuts,
      order,
      sliced_rows,
      row_starts,
      columns,
      column_count,
      count - 1,
    )
    slices_have_the_padding(band.slices, runs, order[places.start..places.end], band.slices.size)
    room_adds_up(order, places.start, places.end)
  }
}

proof fn bounds_divide_the_rows(
  bounds: [Int],
  bands: [Band],
  cuts: [Span],
  order: [Row],
  short_rows: [Size],
  sliced_rows: [Size],
  row_count: Int,
) {
  require are_cuts(cuts, order, order.size) and order.size == short_rows.size
  require is_taken_from(sliced_rows, order, short_rows) and are_in_order(short_rows, row_count)
  require bounds.size - 1 == bands.size == cuts.size and bounds[bands.size] == row_count >= 0
  require every at, band in bands {
    band.places == cuts[at] and bounds[at] == short_rows[cuts[at].start]
  }

  claim are_row_bounds(bounds, bands, sliced_rows, row_count)
}
