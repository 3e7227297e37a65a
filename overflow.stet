// Finds the rows of an integer product that don't fit in an Int.
//
// The inner loops wrap, which gives the exact answer whenever that fits, whatever the partial sums
// do. So a product is checked before it's computed. A quick bound usually clears the whole matrix.
// If not, it's tried on each band, slice and long row, with their own largest entries, and only the
// rows that it still doesn't clear are added up without wrapping.
part proofs/overflow

import ./entry { Entry }
import ./layout { Layout, run_of }
import ./magnitudes { Magnitude, is_bound, is_within, largest_magnitude, magnitude }
import ./split { LongRow }
import ./starts { start_in, start_of }
import ./sums { exact_sum, fits, load_for }
import ./transpose { Run }
import ./values { Values, is_row_bound }

// Returns the lowest row whose result doesn't fit, once it's added onto its start. `largest_input`
// is the input's largest magnitude.
internal fn first_row<T: Entry>(
  layout: Layout,
  values: Values<T>,
  input: [T],
  largest_input: Magnitude,
  starts: [T],
) -> Size? {
  proved require values.holds(layout) and input.size == layout.column_count
  proved require is_bound(largest_input, input)
  proved require starts.size == 0 or starts.size == layout.row_starts.size - 1
  claim if result is some(row) {
    is_first_overflow(row, layout, values.given, input, starts)
  } else {
    all_fit(layout, values.given, input, starts)
  }

  claim never panics

  if not T.is_integer { return none }

  safe = largest_safe_start(values.bounds.overall, layout.longest_row, largest_input)
  prove every row in 0..layout.row_starts.size - 1 {
    is_safe(safe, layout, values.given, input, starts, row)
  } by {
    quick_bound_is_safe(
      layout, values.given, input, starts, row, values.bounds.overall, layout.longest_row,
      largest_input, safe,
    )
  }

  if largest_magnitude(starts) <= safe { return none }

  var first: Size? = none
  proof layout.bounds_rise()
  for at in 0..layout.bands.size {
    invariant is_an_overflow(first, layout, values.given, input, starts)
    invariant every row in layout.sliced_rows {
      row >= layout.row_bounds[at] or is_noted(first, row, layout, values.given, input, starts)
    }

    first = first_in_band(layout, values, at, input, largest_input, starts, first)
  }

  for at, long in layout.long_rows {
    invariant is_an_overflow(first, layout, values.given, input, starts)
    invariant every row in layout.sliced_rows {
      is_noted(first, row, layout, values.given, input, starts)
    }

    invariant every done in 0..at {
      is_noted(first, layout.long_rows[done].row, layout, values.given, input, starts)
    }

    start = start_in(starts, long.row)
    own_safe = largest_safe_start(values.bounds.by_part[at], long.end - long.start, largest_input)
    proof quick_bound_is_safe(
      layout,
      values.given,
      input,
      starts,
      long.row,
      values.bounds.by_part[at],
      long.end - long.start,
      largest_input,
      own_safe,
    )
    if magnitude(start) > own_safe and not long_row_fits(layout, values, long, input, start) {
      first = min(first else long.row, long.row)
    }
  }

  prove every row in 0..layout.row_starts.size - 1 {
    is_noted(first, row, layout, values.given, input, starts)
  } by {
    layout.row_is_kept(row)
  }

  first
}

// The quick bound. A row of at most `length` entries fits if its start's magnitude is at most the
// result. That's negative if even 0 isn't a safe start.
inline fn largest_safe_start(
  largest_value: Magnitude,
  length: Size,
  largest_input: Magnitude,
) -> i128 {
  claim leaves_room(result, largest_value, length, largest_input)
  claim never panics

  // These are u64s, so they take one multiplication, which matters since it's done for each slice.
  largest_term = Int.of(i128(largest_value) * largest_input) else return -1
  Int.max_value() - i128(length) * largest_term
}

// Returns the lowest of `so_far` and the band's rows that don't fit.
fn first_in_band<T: Entry>(
  layout: Layout,
  values: Values<T>,
  band_number: Size,
  input: [T],
  largest_input: Magnitude,
  starts: [T],
  so_far: Size?,
) -> Size? {
  proved require values.holds(layout) and input.size == layout.column_count and T.is_integer
  proved require band_number < layout.bands.size
    and is_an_overflow(so_far, layout, values.given, input, starts)
  proved require starts.size == 0 or starts.size == layout.row_starts.size - 1
  proved require is_bound(largest_input, input)
  claim is_an_overflow(result, layout, values.given, input, starts) and is_no_later(result, so_far)
  claim every row in layout.sliced_rows {
    if layout.is_in_band(band_number, row) {
      is_noted(result, row, layout, values.given, input, starts)
    }
  }

  claim never panics

  proof layout.band_is_sound(band_number)
  proof values.band_is_bounded(layout, band_number)
  band = layout.bands[band_number]
  own = values.bands[band_number]
  rows = layout.rows_of_band(band_number)
  largest_start = if starts.is_empty() {
    0
  } else {
    largest_magnitude(starts[rows.start..rows.end])
  }

  safe_in_band = largest_safe_start(own.bounds.overall, layout.longest_row, largest_input)
  prove every row in rows.start..rows.end {
    is_safe(safe_in_band, layout, values.given, input, starts, row)
  } by {
    quick_bound_is_safe(
      layout, values.given, input, starts, row, own.bounds.overall, layout.longest_row,
      largest_input, safe_in_band,
    )
  }

  if largest_start <= safe_in_band { return so_far }

  var first = so_far
  for slice, shape in band.slices {
    invariant is_an_overflow(first, layout, values.given, input, starts)
      and is_no_later(first, so_far)
    invariant every place in band.places.start..min(
      band.places.start + 8 * slice,
      band.places.end,
    ) {
      is_noted(first, layout.sliced_rows[place], layout, values.given, input, starts)
    }

    largest_value = own.bounds.for_part(slice)
    safe = largest_safe_start(largest_value, shape.end - shape.start, largest_input)
    prove every place in band.places.start + 8 * slice
        ..min(band.places.start + 8 * slice + 8, band.places.end) {
      is_safe(safe, layout, values.given, input, starts, layout.sliced_rows[place])
    } by {
      layout.lane_is_sound(band_number, slice, place - band.places.start - 8 * slice)
      quick_bound_is_safe(
        layout,
        values.given,
        input,
        starts,
        layout.sliced_rows[place],
        largest_value,
        shape.width(),
        largest_input,
        safe,
      )
    }

    if largest_start <= safe { continue }

    for lane, row in layout.rows_in(band, slice) {
      invariant is_an_overflow(first, layout, values.given, input, starts)
        and is_no_later(first, so_far)
      invariant every place in band.places.start..band.places.start + 8 * slice + lane {
        is_noted(first, layout.sliced_rows[place], layout, values.given, input, starts)
      }

      start = start_in(starts, row)
      if magnitude(start) <= safe { continue }
      if not sliced_row_fits(layout, values, band_number, slice, lane, input, start) {
        first = min(first else row, row)
      }
    }
  }

  first
}

inline fn sliced_row_fits<T: Entry>(
  layout: Layout,
  values: Values<T>,
  band_number: Size,
  slice: Size,
  lane: Size,
  input: [T],
  start: T,
) -> Bool {
  spec row = layout.run_at(band_number, slice, lane)

  proved require values.holds(layout) and input.size == layout.column_count and T.is_integer
  proved require layout.has_row_at(band_number, slice, lane)
  claim result == fits(row, layout.columns, values.given, input, start)
  claim never panics

  proof layout.lane_is_sound(band_number, slice, lane)
  proof values.lane_is_sound(layout, band_number, slice, lane)
  var sum = ExactSum { wrapped: start.as_integer() }
  values.each_entry(layout, band_number, slice, lane, (k, value, column) => {
    invariant sum.value()
      == start.as_integer() + exact_sum(row, k, layout.columns, values.given, input)

    sum.add_product(value.as_integer(), input[column].as_integer())
  })

  sum.fits()
}

inline fn long_row_fits<T: Entry>(
  layout: Layout,
  values: Values<T>,
  long: LongRow,
  input: [T],
  start: T,
) -> Bool {
  spec row = run_of(layout.row_starts, long.row)

  proved require values.holds(layout) and input.size == layout.column_count and T.is_integer
  proved require layout.long_rows.has(long)
  claim result == fits(row, layout.columns, values.given, input, start)
  claim never panics

  var sum = ExactSum { wrapped: start.as_integer() }
  for k in long.start..long.end {
    invariant sum.value()
      == start.as_integer() + exact_sum(row, k - long.start, layout.columns, values.given, input)

    sum.add_product(values.long[k].as_integer(), input[layout.long_columns[k]].as_integer())
  }

  sum.fits()
}

// The number `wraps * 2^64 + wrapped`. A plain i128 could overflow after two products.
type ExactSum { wraps: i128 = 0, wrapped: Int }

spec fn ExactSum.value(self) -> Int { @wraps * (1 << 64) + @wrapped }

fn ExactSum.add_product(edit self, a: Int, b: Int) {
  proved require -(1 << 180) <= @value() <= 1 << 180
  claim @value() == (old self).value() + a * b
  claim never panics

  total = i128(a) * b + @wrapped
  @wrapped = Int.wrap(total)
  @wraps += (total - @wrapped) >> 64
}

fn ExactSum.fits(self) -> Bool {
  claim result == (Int.min_value() <= @value() <= Int.max_value())

  @wraps == 0
}

pub spec fn row_fits<T: Entry>(
  layout: Layout,
  given: [T],
  input: [T],
  starts: [T],
  row: Int,
) -> Bool {
  fits(run_of(layout.row_starts, row), layout.columns, given, input, start_of(starts, row))
}

pub spec fn all_fit<T: Entry>(layout: Layout, given: [T], input: [T], starts: [T]) -> Bool {
  every row in 0..layout.row_starts.size - 1 { row_fits(layout, given, input, starts, row) }
}

pub spec fn is_first_overflow<T: Entry>(
  row: Int,
  layout: Layout,
  given: [T],
  input: [T],
  starts: [T],
) -> Bool {
  0 <= row < layout.row_starts.size - 1
    and not row_fits(layout, given, input, starts, row)
    and every lower in 0..row { row_fits(layout, given, input, starts, lower) }
}
