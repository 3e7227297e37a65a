// A matrix's values, in the places that its layout gives them. Padding has a value of 0.
//
// Integers also have bounds on their magnitudes. After `refresh` or `tighten`, each is exactly the
// largest magnitude that it covers. `set` may leave an overall bound higher than that.
part proofs/values

import ./bands { Band, Shape, are_shapes_for, rows_in, run_in, steps_in }
import ./csr { is_in_row }
import ./entry { Entry, differs_only_at }
import ./layout { Layout, run_of }
import ./magnitudes {
  Bounds, Magnitude, is_within, largest_in_steps, largest_magnitude, largest_small, magnitude,
  may_move,
}
import ./peaks { Peaks }
import ./split { LongRow }
import ./transpose { Run, interleave_runs, item_or, lanes }

// A band of small integers takes half the room, and so half the time to read.
pub type Steps<T: Entry> = whole(List<[T; lanes]>) | small(List<[i32; lanes]>)

pub data BandValues<T: Entry> {
  steps: Steps<T>,
  // The parts are the slices. Only integers that are kept whole have bounds for those. The overall
  // bound also covers any long rows that are among the band's own.
  bounds: Bounds = Bounds {},
}

pub data Values<T: Entry> {
  bands: List<BandValues<T>>,
  long: List<T>,
  // The parts are the long rows. Only integers have bounds for those.
  bounds: Bounds,
  // The values as the caller gave them, which only proofs can read.
  given: ProofOnly<List<T>>,
}

// `given` has a value for each entry, in the caller's order.
internal fn Values.new(layout: Layout, given: [T]) -> Values<T> {
  proved require given.size == layout.columns.size
  claim result.holds(layout) and identical(result.given, given)
  claim never panics

  var values = Values<T> {
    bands: List.filled(layout.bands.size, BandValues { steps: :whole([]) }),
    long: List.filled(layout.long_columns.size, 0),
    bounds: Bounds {
      by_part: List.filled(if T.is_integer { layout.long_rows.size } else { 0 }, 0),
    },
    given: proof_only([]),
  }

  values.refresh(layout, given)
  values
}

internal fn Values.refresh(edit self, layout: Layout, given: [T]) {
  proved require given.size == layout.columns.size and @can_take(layout)
  claim @holds(layout) and identical(@given, given)
  claim never panics

  @bands.parallel_each((at, edit band) => band.refresh(layout, at, given))
  prove every at, band in @bands { band.holds(layout, at, given) }
  copy_long_rows(layout, given, edit @long)
  @bounds.by_part.parallel_each((at, edit largest) => {
    entries = layout.entries_of(layout.long_rows[at].row)
    largest = largest_magnitude(given[entries.start..entries.start + entries.size])
  })

  @bounds.overall = largest_of(layout, @bands, @bounds.by_part, proof_only(given))
  @given = proof_only(given)
}

// Stores one entry of `given`, whose others must be as they were. `place` is its row's, as
// `Layout.places` gives it.
internal fn Values.set(
  edit self,
  layout: Layout,
  row: Size,
  place: Size,
  entry: Size,
  peaks: Peaks,
  given: [T],
) {
  proved require not T.is_integer or peaks.covers(given)
  proved require @holds(layout) and differs_only_at(given, @given, entry)
  proved require layout.is_place(row, place) and is_in_row(layout.row_starts, row, entry)
  claim @holds(layout) and identical(@given, given)
  claim never panics

  proof layout.place_is_unique(row, place)
  prove every at, band in @bands {
    layout.is_in_band(at, row) or band.holds(layout, at, given)
  } by {
    if not layout.is_in_band(at, row) { band.ignores_row(layout, at, row, entry, @given, given) }
  }

  value = given[entry]
  if place >= layout.sliced_rows.size {
    at = place - layout.sliced_rows.size
    replaced =
      replace(edit @long[layout.long_rows[at].start + entry - layout.row_starts[row]], value)
    if T.is_integer and may_move(@bounds.by_part[at], replaced, value) {
      @bounds.by_part[at] = largest_in_rows(layout, [row], peaks, given)
    }
  }

  if layout.band_of(row) is some(at) {
    @bands[at].set(layout, at, row, place, entry, peaks, given, @given)
  }

  @bounds.overall = max(@bounds.overall, magnitude(value))
  @given = proof_only(given)
}

// After `set` in these rows, which are in order, this leaves the values just as a refresh would. A
// bound that stayed too high would keep a band's values whole, and products on the slow check.
internal fn Values.tighten(edit self, layout: Layout, rows: [Size], peaks: Peaks, given: [T]) {
  proved require @holds(layout) and identical(@given, given) and peaks.covers(given)
  proved require T.is_integer and every row in rows { row < layout.row_starts.size - 1 }
  claim @holds(layout) and identical(@given, given)
  claim never panics

  var latest: Size? = none
  for row in rows {
    invariant @holds(layout)

    if layout.band_of(row) is some(at) and latest != at {
      @bands[at].tighten(layout, at, peaks, given)
      latest = at
    }
  }

  @bounds.overall = peaks.largest_in(given, 0, given.size)
}

fn copy_long_rows<T: Entry>(layout: Layout, given: [T], edit long_values: [T]) {
  proved require given.size == layout.columns.size and long_values.size == layout.long_columns.size
  claim every long in layout.long_rows {
    has_long_values(long_values, long, layout.row_starts, given)
  }

  claim never panics

  for long in layout.long_rows {
    entries = layout.entries_of(long.row)
    long_values[long.start..long.end].copy_from(given[entries.start..entries.start + entries.size])
  }
}

fn largest_of<T: Entry>(
  layout: Layout,
  bands: [BandValues<T>],
  long_row_bounds: [Magnitude],
  given: ProofOnly<List<T>>,
) -> Magnitude {
  proved require given.size == layout.columns.size and bands.size == layout.bands.size
  proved require every at, band in bands { band.holds(layout, at, given) }
  proved require are_long_row_bounds(long_row_bounds, layout, given)
  claim every row in 0..layout.row_starts.size - 1 {
    is_row_bound(result, run_of(layout.row_starts, row), given)
  }

  claim never panics

  var largest: Magnitude = long_row_bounds.max() else 0
  proof layout.bounds_rise()
  prove every row in 0..layout.row_bounds[0] {
    is_row_bound(largest, run_of(layout.row_starts, row), given)
  } by {
    layout.row_is_kept(row)
  }

  for at, band in bands {
    invariant every row in 0..layout.row_bounds[at] {
      is_row_bound(largest, run_of(layout.row_starts, row), given)
    }

    proof unfold band.holds(layout, at, given)
    largest = max(largest, band.bounds.overall)
  }

  largest
}

fn BandValues.refresh(edit self, layout: Layout, band_number: Size, given: [T]) {
  proved require @can_take(layout, band_number, given)
  claim @holds(layout, band_number, given)
  claim never panics

  // A band of large integers usually stays one. Packing those measures them, so they needn't be
  // read first.
  if T.is_integer and @bounds.overall > largest_small and layout.is_all_sliced(band_number) {
    @pack_whole(layout, band_number, given)
    @bounds.overall = @bounds.by_part.max() else 0
    proof @slices_bound_it(layout, band_number, given)
    if @bounds.overall > largest_small { return }
  }

  entries = layout.entries_of_band(band_number)
  @bounds.overall = largest_magnitude(given[entries.start..entries.end])
  @pack(layout, band_number, given)
}

fn BandValues.set(
  edit self,
  layout: Layout,
  band_number: Size,
  row: Size,
  place: Size,
  entry: Size,
  peaks: Peaks,
  given: [T],
  before: ProofOnly<List<T>>,
) {
  proved require not T.is_integer or peaks.covers(given)
  proved require given.size == layout.columns.size and differs_only_at(given, before, entry)
  proved require @holds(layout, band_number, before) and layout.is_in_band(band_number, row)
  proved require layout.is_place(row, place) and is_in_row(layout.row_starts, row, entry)
  claim @holds(layout, band_number, given)
  claim never panics

  proof unfold @holds(layout, band_number, before)
  proof layout.band_is_sound(band_number)
  proof layout.only_lane_with(band_number, row, place, entry)
  value = given[entry]
  @bounds.overall = max(@bounds.overall, magnitude(value))

  // A long row counts toward that bound, but isn't in the steps.
  if place >= layout.sliced_rows.size { return }

  band = layout.bands[band_number]
  (slice, lane) = ((place - band.places.start) / lanes, (place - band.places.start) % lanes)
  step = band.slices[slice].start + entry - layout.row_starts[row]
  if @steps is :small(_) and magnitude(value) > largest_small {
    return @pack(layout, band_number, given)
  }

  spec earlier = @steps
  match edit @steps {
    :whole(steps) => {
      replaced = replace(edit steps[step][lane], value)
      if T.is_integer and may_move(@bounds.by_part[slice], replaced, value) {
        @bounds.by_part[slice] = largest_in_rows(layout, layout.rows_in(band, slice), peaks, given)
      }
    }
    :small(steps) => steps[step][lane] = as_small(value)
  }

  proof one_lane_changes(
    earlier,
    @steps,
    band.slices,
    layout.runs_of(band),
    slice,
    lane,
    step,
    entry,
    before,
    given,
  )
}

fn largest_in_rows<T: Entry>(layout: Layout, rows: [Size], peaks: Peaks, given: [T]) -> Magnitude {
  proved require given.size == layout.columns.size and peaks.covers(given)
  proved require every row in rows { row < layout.row_starts.size - 1 }
  claim every row in rows { is_row_bound(result, run_of(layout.row_starts, row), given) }
  claim never panics

  var largest: Magnitude = 0
  for row in rows {
    entries = layout.entries_of(row)
    own = peaks.largest_in(given, entries.start, entries.start + entries.size)
    largest = max(largest, own)
  }

  largest
}

fn BandValues.tighten(edit self, layout: Layout, band_number: Size, peaks: Peaks, given: [T]) {
  proved require given.size == layout.columns.size and @holds(layout, band_number, given)
  proved require T.is_integer and peaks.covers(given)
  claim @holds(layout, band_number, given)
  claim never panics

  entries = layout.entries_of_band(band_number)
  @bounds.overall = peaks.largest_in(given, entries.start, entries.end)
  if (@bounds.overall <= largest_small) != (@steps is :small(_)) {
    @pack(layout, band_number, given)
  }
}

// Stores all of the band's values, as small integers if its bound allows.
fn BandValues.pack(edit self, layout: Layout, band_number: Size, given: [T]) {
  proved require @can_take(layout, band_number, given)
  proved require is_band_bound(@bounds.overall, layout, band_number, given)
  claim @holds(layout, band_number, given)
  claim never panics

  if T.is_integer and @bounds.overall <= largest_small {
    @pack_small(layout, band_number, given)
  } else {
    @pack_whole(layout, band_number, given)
  }
}

simd fn BandValues.pack_small(edit self, layout: Layout, band_number: Size, given: [T]) {
  proved require @can_take(layout, band_number, given) and T.is_integer
  proved require is_band_bound(@bounds.overall, layout, band_number, given)
    and @bounds.overall <= largest_small
  claim @holds(layout, band_number, given)
  claim never panics

  proof layout.band_is_sound(band_number)
  band = layout.bands[band_number]
  if @steps is :whole(_) { @steps = :small([]) }
  @bounds.by_part = []
  if edit @steps is :small(steps) {
    if steps.is_empty() { steps = List.filled(band.step_count(), [0; lanes]) }
    next_band = layout.entries_of_band(band_number).end
    for slice in 0..band.slices.size {
      // `are_packed` says this too, but an importer's `never panics` needs it by itself.
      invariant steps.size == steps_in(band.slices)

      // The earlier slices are stored.
      invariant are_packed(steps, as_small, layout, band, slice, given)

      interleave_slice(layout, band, slice, given, as_small, next_band, edit steps)
    }
  }
}

// This also finds the bound for each slice of integers, while that's still in the cache. It neither
// needs the overall bound nor changes it.
simd fn BandValues.pack_whole(edit self, layout: Layout, band_number: Size, given: [T]) {
  spec all_runs = layout.runs_of(layout.bands[band_number])

  proved require @can_take(layout, band_number, given)
  claim @has_slices(layout, band_number, given) and @steps is :whole(_)
  claim @bounds.overall == old @bounds.overall
  claim never panics

  proof layout.band_is_sound(band_number)
  band = layout.bands[band_number]
  if @steps is :small(_) { @steps = :whole([]) }
  bound_count = if T.is_integer { band.slices.size } else { 0 }
  if @bounds.by_part.size != bound_count { @bounds.by_part = List.filled(bound_count, 0) }
  if edit @steps is :whole(steps) {
    if steps.is_empty() { steps = List.filled(band.step_count(), [0; lanes]) }
    next_band = layout.entries_of_band(band_number).end
    for slice, shape in band.slices {
      // `are_packed` says this too, but an importer's `never panics` needs it by itself.
      invariant steps.size == steps_in(band.slices)

      // The earlier slices are stored, and have their bounds.
      invariant are_packed(steps, as_whole, layout, band, slice, given)
      invariant every done, bound in @bounds.by_part {
        done >= slice or is_slice_bound(bound, rows_in(all_runs, done), given)
      }

      interleave_slice(layout, band, slice, given, as_whole, next_band, edit steps)
      if T.is_integer {
        @bounds.by_part[slice] = largest_in_steps(steps[shape.start..shape.end])
        proof steps_bound_it(steps, layout, band_number, slice, given, @bounds.by_part[slice])
      }
    }
  }
}

inline fn as_whole<T: Entry>(value: T) -> T { value }

// It's proved that the value is small, so the `wrap` changes nothing.
inline fn as_small<T: Entry>(value: T) -> i32 {
  if T.is_integer { i32.wrap(value.as_integer()) } else { 0 }
}

// Puts one slice's values in the band's steps, each as `stored` gives it. `next_band` is where the
// next band's values start in `given`, so that those can be prefetched.
inline fn interleave_slice<T: Entry, W: Addable>(
  layout: Layout,
  band: Band,
  slice: Size,
  given: [T],
  stored: fn(T) -> W,
  next_band: Size,
  edit steps: [[W; lanes]],
) {
  spec own_runs = rows_in(layout.runs_of(band), slice)

  proved require given.size == layout.columns.size and next_band <= given.size
  proved require band.places.start <= band.places.end <= layout.sliced_rows.size
  proved require are_shapes_for(band.slices, layout.runs_of(band)) and slice < band.slices.size
  proved require are_packed(steps, stored, layout, band, slice, given)
  claim are_packed(steps, stored, layout, band, slice + 1, given)
  claim never panics

  shape = band.slices[slice]
  var runs = [Run { start: 0, size: 0 }; lanes]
  for lane, row in layout.rows_in(band, slice) {
    invariant every each in 0..8 {
      runs[each] == if each < lane { run_in(own_runs, each) } else { Run { start: 0, size: 0 } }
    }

    runs[lane] = layout.entries_of(row)
  }

  prove every lane in 0..8 { runs[lane] == run_in(own_runs, lane) }
  needed_later = next_band + lanes * shape.start
  interleave_runs(given, runs, 0, stored, needed_later, edit steps[shape.start..shape.end])
}

// Visits the position, the value and the column of each entry of the row in one lane of a slice, in
// order. It's for work that has to leave out the padding.
pub inline fn Values.each_entry(
  self,
  layout: Layout,
  band_number: Size,
  slice: Size,
  lane: Size,
  visit: fn(Int, T, Size),
) {
  band = layout.bands[band_number]
  shape = band.slices[slice]
  length = layout.entries_of(layout.rows_in(band, slice)[lane]).size
  match @bands[band_number].steps {
    :whole(steps) => band.each_column(
      shape,
      lane,
      length,
      (k, column) => visit(k, steps[shape.start + k][lane], column),
    )
    :small(steps) => band.each_column(
      shape,
      lane,
      length,
      (k, column) => visit(k, T.from_small(steps[shape.start + k][lane]), column),
    )
  }
}

// Each of the caller's values is in the place that the layout gives it, and is within its bounds.
pub spec fn Values.holds(self, layout: Layout) -> Bool {
  @can_take(layout)
    and @given.size == layout.columns.size
    and (every at, band in @bands { band.holds(layout, at, @given) })
    and (every long in layout.long_rows { has_long_values(@long, long, layout.row_starts, @given) })
    and are_long_row_bounds(@bounds.by_part, layout, @given)
    and every row in 0..layout.row_starts.size - 1 {
      is_row_bound(@bounds.overall, run_of(layout.row_starts, row), @given)
    }
}
