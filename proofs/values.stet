// Says where each value is stored, for the claims in values.stet and in the modules that read them.
part of values

pub spec fn Values.can_take(self, layout: Layout) -> Bool {
  @bands.size == layout.bands.size
    and @long.size == layout.long_columns.size
    and @bounds.by_part.size == (if T.is_integer { layout.long_rows.size } else { 0 })
    and every at, band in @bands { band.steps.can_take(layout.bands[at]) }
}

spec fn BandValues.can_take(self, layout: Layout, band_number: Int, given: [T]) -> Bool {
  given.size == layout.columns.size
    and 0 <= band_number < layout.bands.size
    and @steps.can_take(layout.bands[band_number])
}

pub spec fn Steps.can_take(self, band: Band) -> Bool {
  @count() == 0 or @count() == steps_in(band.slices)
}

pub spec fn BandValues.holds(self, layout: Layout, band_number: Int, given: [T]) -> Bool {
  opaque

  claim if result {
    0 <= band_number < layout.bands.size
      and @steps.count() == steps_in(layout.bands[band_number].slices)
  }

  claim if result { T.is_integer or @steps is :whole(_) }

  @has_slices(layout, band_number, given)
    and is_band_bound(@bounds.overall, layout, band_number, given)
}

// All is right but the overall bound.
spec fn BandValues.has_slices(self, layout: Layout, band_number: Int, given: [T]) -> Bool {
  band = layout.bands.get(band_number) else return false
  @steps.count() == steps_in(band.slices)
    and (T.is_integer or @steps is :whole(_))
    and (every slice, shape in band.slices {
      @steps.has_slice(shape, rows_in(layout.runs_of(band), slice), given)
    })
    and @bounds.by_part.size
      == (if T.is_integer and @steps is :whole(_) { band.slices.size } else { 0 })
    and every slice, bound in @bounds.by_part {
      is_slice_bound(bound, rows_in(layout.runs_of(band), slice), given)
    }
}

spec fn is_slice_bound<T: Entry>(bound: Int, rows: [Run], given: [T]) -> Bool {
  every row in rows { is_row_bound(bound, row, given) }
}

spec fn is_band_bound<T: Entry>(bound: Int, layout: Layout, band_number: Int, given: [T]) -> Bool {
  0 <= band_number < layout.row_bounds.size - 1
    and every row in layout.row_bounds[band_number]..layout.row_bounds[band_number + 1] {
      is_row_bound(bound, run_of(layout.row_starts, row), given)
    }
}

spec fn are_long_row_bounds<T: Entry>(bounds: [Magnitude], layout: Layout, given: [T]) -> Bool {
  if not T.is_integer { return bounds.size == 0 }

  bounds.size == layout.long_rows.size and every at, long in layout.long_rows {
    is_row_bound(bounds[at], run_of(layout.row_starts, long.row), given)
  }
}

pub spec fn Steps.count(self) -> Int {
  match self {
    :whole(steps) => steps.size
    :small(steps) => steps.size
  }
}

// The number that a stored one stands for.
pub spec fn Steps.value(self, step: Int, lane: Int) -> T {
  if not (0 <= step < @count() and 0 <= lane < 8) { return 0 }

  match self {
    :whole(steps) => steps[step][lane]
    :small(steps) => if T.is_integer { T.from_small(steps[step][lane]) } else { 0 }
  }
}

// Each lane has its row's values, and then zeros.
pub spec fn Steps.has_slice(self, shape: Shape, rows: [Run], given: [T]) -> Bool {
  shape.end <= @count() and every step in shape.start..shape.end {
    every lane in 0..8 {
      identical(@value(step, lane), item_or(given, run_in(rows, lane), step - shape.start, 0))
    }
  }
}

// The steps have the band's first `count` slices.
spec fn are_packed<T: Entry, W: Addable>(
  steps: [[W; lanes]],
  stored: fn(T) -> W,
  layout: Layout,
  band: Band,
  count: Int,
  given: [T],
) -> Bool {
  steps.size == steps_in(band.slices) and every slice, shape in band.slices {
    slice >= count or is_packed(steps, stored, shape, rows_in(layout.runs_of(band), slice), given)
  }
}

spec fn is_packed<T: Entry, W: Addable>(
  steps: [[W; lanes]],
  stored: fn(T) -> W,
  shape: Shape,
  rows: [Run],
  given: [T],
) -> Bool {
  shape.end <= steps.size and every step in shape.start..shape.end {
    every lane in 0..8 {
      identical(
        steps[step][lane],
        stored(item_or(given, run_in(rows, lane), step - shape.start, 0)),
      )
    }
  }
}

pub spec fn has_long_values<T: Entry>(
  long_values: [T],
  long: LongRow,
  row_starts: [Int],
  given: [T],
) -> Bool {
  run = run_of(row_starts, long.row)
  long.start + run.size == long.end <= long_values.size
    and run.start + run.size <= given.size
    and every at in run.start..run.start + run.size {
      identical(long_values[long.start + at - run.start], given[at])
    }
}

pub spec fn is_row_bound<T: Entry>(bound: Int, row: Run, given: [T]) -> Bool {
  row.start + row.size <= given.size
    and (not T.is_integer
      or every at in row.start..row.start + row.size { -bound <= given[at].as_integer() <= bound })
}

// The lane has its row's values, and then zeros.
pub proof fn Values.lane_is_sound(self, layout: Layout, band_number: Int, slice: Int, lane: Int) {
  spec shape = layout.bands[band_number].slices[slice]
  spec steps = @bands[band_number].steps

  require @holds(layout) and layout.has_row_at(band_number, slice, lane)

  claim shape.end <= steps.count() and (T.is_integer or steps is :whole(_))
  claim every step in shape.start..shape.end {
    identical(
      steps.value(step, lane),
      item_or(@given, layout.run_at(band_number, slice, lane), step - shape.start, 0),
    )
  }

  layout.lane_is_sound(band_number, slice, lane)
  unfold @bands[band_number].holds(layout, band_number, @given)
}

pub proof fn Values.band_is_bounded(self, layout: Layout, band_number: Int) {
  require @holds(layout) and 0 <= band_number < layout.bands.size
  claim is_band_bound(@bands[band_number].bounds.overall, layout, band_number, @given)
  claim @bands[band_number].bounds.by_part.size == 0
    or @bands[band_number].bounds.by_part.size == layout.bands[band_number].slices.size
}

// The slice's width and its bound hold for each of its rows.
pub proof fn Values.slice_is_bounded(self, layout: Layout, band_number: Int, slice: Size) {
  spec band = layout.bands[band_number]
  spec first = band.places.start + 8 * slice

  require @holds(layout) and layout.has_slice_at(band_number, slice)

  claim every place, row in layout.sliced_rows {
    if first <= place < min(first + 8, band.places.end) {
      run = run_of(layout.row_starts, row)
      run.size <= band.slices[slice].width()
        and is_row_bound(@bands[band_number].bounds.for_part(slice), run, @given)
    }
  } by {
    layout.band_is_sound(band_number)
  }
}

// A bound for a slice's steps is one for its rows.
proof fn steps_bound_it<T: Entry>(
  steps: [[T; lanes]],
  layout: Layout,
  band_number: Int,
  slice: Int,
  given: [T],
  bound: Int,
) {
  spec shape = layout.bands[band_number].slices[slice]
  spec runs = rows_in(layout.runs_of(layout.bands[band_number]), slice)

  require given.size == layout.columns.size and layout.has_slice_at(band_number, slice)
  require shape.start <= shape.end and is_packed(steps, as_whole, shape, runs, given)
  require every step in steps[shape.start..shape.end] {
    every lane in 0..8 { is_within(step[lane], bound) }
  }

  claim is_slice_bound(bound, runs, given)

  prove every lane, run in runs { is_row_bound(bound, run, given) } by {
    layout.lane_is_sound(band_number, slice, lane)
    prove every at in run.start..run.start + run.size { is_within(given[at], bound) } by {
      prove identical(steps[shape.start..shape.end][at - run.start][lane], given[at])
    }
  }
}

// If a band has no long rows, a bound for all of its slices is one for the band.
proof fn BandValues.slices_bound_it(self, layout: Layout, band_number: Int, given: [T]) {
  spec band = layout.bands[band_number]

  require @has_slices(layout, band_number, given) and T.is_integer and @steps is :whole(_)
  require band.places.end - band.places.start == layout.band_size(band_number)
  require every own in @bounds.by_part { own <= @bounds.overall }

  claim is_band_bound(@bounds.overall, layout, band_number, given)

  layout.band_has_every_row(band_number)
  prove every at, run in layout.runs_of(band) { is_row_bound(@bounds.overall, run, given) } by {
    prove rows_in(layout.runs_of(band), at / 8)[at % 8] == run
  }
}

// A change to an entry in another band's row leaves this band right.
proof fn BandValues.ignores_row(
  self,
  layout: Layout,
  band_number: Int,
  row: Int,
  entry: Int,
  before: [T],
  given: [T],
) {
  require @holds(layout, band_number, before) and not layout.is_in_band(band_number, row)
  require differs_only_at(given, before, entry) and is_in_row(layout.row_starts, row, entry)
  claim @holds(layout, band_number, given)

  layout.band_is_sound(band_number)
  unfold @holds(layout, band_number, before)
  prove every run in layout.runs_of(layout.bands[band_number]) {
    not run.start <= entry < run.start + run.size
  }
}

// If an entry is in just one lane, then storing it there keeps all of the slices right.
proof fn one_lane_changes<T: Entry>(
  earlier: Steps<T>,
  steps: Steps<T>,
  slices: [Shape],
  runs: [Run],
  slice: Int,
  lane: Int,
  step: Int,
  entry: Int,
  before: [T],
  given: [T],
) {
  require are_shapes_for(slices, runs) and 0 <= slice < slices.size and 0 <= lane < 8
  require differs_only_at(given, before, entry) and 0 <= entry < given.size
  require 8 * slice + lane < runs.size and every at, run in runs {
    (run.start <= entry < run.start + run.size) == (at == 8 * slice + lane)
  }

  require step == slices[slice].start + entry - runs[8 * slice + lane].start
  require every at, shape in slices { earlier.has_slice(shape, rows_in(runs, at), before) }
  require steps.count() == earlier.count() and identical(steps.value(step, lane), given[entry])
  require every k in 0..steps.count() {
    every each in 0..8 {
      (k == step and each == lane) or identical(steps.value(k, each), earlier.value(k, each))
    }
  }

  claim every at, shape in slices { steps.has_slice(shape, rows_in(runs, at), given) }

  prove rows_in(runs, slice)[lane] == runs[8 * slice + lane]
  prove slices[slice].start <= step < slices[slice].end
  prove every at, shape in slices { (shape.start <= step < shape.end) == (at == slice) }
}
