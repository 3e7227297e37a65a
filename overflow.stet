// Finds the rows of an integer product that don't fit in an Int.
//
// The inner loops wrap, which gives the exact answer whenever that fits, whatever the partial sums
// do. So a product is checked before it's computed. A quick bound usually clears the whole matrix.
// If not, it's tried on each band, slice and long row, with their own largest entries, and only the
// rows that it still doesn't clear are added up without wrapping.
part proofs/overflow

import ./bands { Band, Span }
import ./entry { Entry }
import ./layout { Layout, run_of }
import ./magnitudes { Magnitude, is_bound, is_within, largest_magnitude, magnitude }
import ./specs/row_sums { exact_sum, fits, load_for }
import ./split { LongRow }
import ./starts { Mode }
import ./transpose { Run }
import ./values { Values, is_row_bound }

// A product that's being checked. `largest_input` is the input's largest magnitude, and `held` is
// what the output holds.
data Check<T: Entry> {
  layout: read Layout,
  values: read Values<T>,
  input: [T],
  largest_input: Magnitude,
  mode: Mode,
  held: [T],
}

// Returns the lowest row whose result doesn't fit, once it's added onto its start.
internal fn first_row<T: Entry>(
  layout: Layout,
  values: Values<T>,
  input: [T],
  largest_input: Magnitude,
  mode: Mode,
  held: [T],
) -> Size? {
  proved require values.holds(layout) and input.size == layout.column_count
  proved require is_bound(largest_input, input)
  proved require mode == :overwrite or held.size == layout.row_starts.size - 1
  claim if result is some(row) {
    is_first_overflow(row, layout, values.given, input, mode, held)
  } else {
    all_fit(layout, values.given, input, mode, held)
  }

  claim never panics

  if not T.is_integer { return none }

  check = Check { layout, values, input, largest_input, mode, held }
  largest_start = check.largest_start(Span { start: 0, end: layout.row_count() })
  if largest_start <= check.safe_start(values.bounds.overall, layout.longest_row) { return none }

  var first: Size? = none
  proof layout.bounds_rise()
  for at in 0..layout.bands.size {
    // `first` is the lowest of the earlier bands' rows that don't fit.
    invariant check.is_an_overflow(first)
    invariant every row in layout.sliced_rows {
      row >= layout.row_bounds[at] or check.is_noted(first, row)
    }

    first = check.first_in_band(at, first)
  }

  for at, long in layout.long_rows {
    invariant check.is_an_overflow(first)
    invariant every row in layout.sliced_rows { check.is_noted(first, row) }
    invariant every done in 0..at { check.is_noted(first, layout.long_rows[done].row) }

    start = mode.start_in(held, long.row)
    safe = check.safe_start(values.bounds.by_part[at], long.end - long.start)
    if magnitude(start) > safe and not long_row_fits(layout, values, long, input, start) {
      first = min(first else long.row, long.row)
    }
  }

  prove every row in 0..layout.row_starts.size - 1 { check.is_noted(first, row) } by {
    layout.row_is_kept(row)
  }

  first
}

// Returns the lowest of `so_far` and the band's rows that don't fit.
fn Check.first_in_band(self, band_number: Size, so_far: Size?) -> Size? {
  proved require @is_ready() and band_number < @layout.bands.size and @is_an_overflow(so_far)
  claim @is_an_overflow(result) and is_no_later(result, so_far)
  claim every row in @layout.sliced_rows {
    if @layout.is_in_band(band_number, row) { @is_noted(result, row) }
  }

  claim never panics

  proof @layout.band_is_sound(band_number)
  proof @values.band_is_bounded(@layout, band_number)
  band = @layout.bands[band_number]
  bounds = @values.bands[band_number].bounds
  largest_start = @largest_start(@layout.rows_of_band(band_number))
  if largest_start <= @safe_start(bounds.overall, @layout.longest_row) { return so_far }

  var first = so_far
  for slice, shape in band.slices {
    // `first` also takes account of the earlier slices' rows.
    invariant @is_an_overflow(first) and is_no_later(first, so_far)
    invariant @are_noted(first, band, 8 * slice)

    proof @values.slice_is_bounded(@layout, band_number, slice)
    safe = @safe_start(bounds.for_part(slice), shape.end - shape.start)
    if largest_start <= safe { continue }

    for lane, row in @layout.rows_in(band, slice) {
      invariant @is_an_overflow(first) and is_no_later(first, so_far)
      invariant @are_noted(first, band, 8 * slice + lane)

      start = @mode.start_in(@held, row)
      if magnitude(start) <= safe { continue }
      if not sliced_row_fits(@layout, @values, band_number, slice, lane, @input, start) {
        first = min(first else row, row)
      }
    }
  }

  first
}

// The quick bound. A row of at most `length` entries, none larger than `largest_value`, fits if its
// start's magnitude is at most the result. That's negative if even 0 isn't a safe start.
inline fn Check.safe_start(self, largest_value: Magnitude, length: Size) -> i128 {
  proved require @is_ready()
  claim @all_fit_within(largest_value, length, result)
  claim never panics

  // These are u64s, so they take one multiplication, which matters since it's done for each slice.
  largest_term = Int.of(i128(largest_value) * @largest_input) else return -1
  safe = Int.max_value() - i128(length) * largest_term
  proof @quick_bound_is_safe(largest_value, length, safe)
  safe
}

inline fn Check.largest_start(self, rows: Span) -> Magnitude {
  proved require @is_ready() and rows.start <= rows.end < @layout.row_starts.size
  claim every row in rows.start..rows.end { is_within(@mode.start_of(@held, row), result) }
  claim never panics

  if @mode == :add { largest_magnitude(@held[rows.start..rows.end]) } else { 0 }
}

inline fn sliced_row_fits<T: Entry>(
  layout: Layout,
  values: Values<T>,
  band_number: Size,
  slice: Size,
  lane: Size,
  input: [T],
  start: T,
) -> Bool {
  spec row = layout.run_at(band_number, slice, lane)

  proved require values.holds(layout) and input.size == layout.column_count and T.is_integer
  proved require layout.has_row_at(band_number, slice, lane)
  claim result == fits(row, layout.columns, values.given, input, start)
  claim never panics

  proof layout.lane_is_sound(band_number, slice, lane)
  proof values.lane_is_sound(layout, band_number, slice, lane)
  var sum = ExactSum { wrapped: start.as_integer() }
  values.each_entry(layout, band_number, slice, lane, (k, value, column) => {
    invariant sum.value()
      == start.as_integer() + exact_sum(row, k, layout.columns, values.given, input)

    sum.add_product(value.as_integer(), input[column].as_integer())
  })

  sum.fits()
}

inline fn long_row_fits<T: Entry>(
  layout: Layout,
  values: Values<T>,
  long: LongRow,
  input: [T],
  start: T,
) -> Bool {
  spec row = run_of(layout.row_starts, long.row)

  proved require values.holds(layout) and input.size == layout.column_count and T.is_integer
  proved require layout.long_rows.has(long)
  claim result == fits(row, layout.columns, values.given, input, start)
  claim never panics

  var sum = ExactSum { wrapped: start.as_integer() }
  for k in long.start..long.end {
    invariant sum.value()
      == start.as_integer() + exact_sum(row, k - long.start, layout.columns, values.given, input)

    sum.add_product(values.long[k].as_integer(), input[layout.long_columns[k]].as_integer())
  }

  sum.fits()
}

// The number `wraps * 2^64 + wrapped`. A plain i128 could overflow after two products.
type ExactSum { wraps: i128 = 0, wrapped: Int }

spec fn ExactSum.value(self) -> Int { @wraps * (1 << 64) + @wrapped }

fn ExactSum.add_product(edit self, a: Int, b: Int) {
  proved require -(1 << 180) <= @value() <= 1 << 180
  claim @value() == (old self).value() + a * b
  claim never panics

  total = i128(a) * b + @wrapped
  @wrapped = Int.wrap(total)
  @wraps += (total - @wrapped) >> 64
}

fn ExactSum.fits(self) -> Bool {
  claim result == (Int.min_value() <= @value() <= Int.max_value())

  @wraps == 0
}

pub spec fn row_fits<T: Entry>(
  layout: Layout,
  given: [T],
  input: [T],
  mode: Mode,
  held: [T],
  row: Int,
) -> Bool {
  fits(run_of(layout.row_starts, row), layout.columns, given, input, mode.start_of(held, row))
}

pub spec fn all_fit<T: Entry>(
  layout: Layout,
  given: [T],
  input: [T],
  mode: Mode,
  held: [T],
) -> Bool {
  every row in 0..layout.row_starts.size - 1 { row_fits(layout, given, input, mode, held, row) }
}

pub spec fn is_first_overflow<T: Entry>(
  row: Int,
  layout: Layout,
  given: [T],
  input: [T],
  mode: Mode,
  held: [T],
) -> Bool {
  0 <= row < layout.row_starts.size - 1
    and not row_fits(layout, given, input, mode, held, row)
    and every lower in 0..row { row_fits(layout, given, input, mode, held, lower) }
}
