// The terms and lemmas that overflow.stet's proofs need.
part of overflow

spec fn Check.is_ready(self) -> Bool {
  T.is_integer
    and @values.holds(@layout)
    and @input.size == @layout.column_count
    and is_bound(@largest_input, @input)
    and (@mode == :overwrite or @held.size == @layout.row_starts.size - 1)
}

spec fn Check.fits(self, row: Int) -> Bool {
  row_fits(@layout, @values.given, @input, @mode, @held, row)
}

spec fn Check.is_an_overflow(self, first: Size?) -> Bool {
  if first is some(row) { row < @layout.row_starts.size - 1 and not @fits(row) } else { true }
}

// The row fits, or `first` is no later than it.
spec fn Check.is_noted(self, first: Size?, row: Int) -> Bool {
  @fits(row) or (first is some(lowest) and lowest <= row)
}

// That's so of the rows in the band's first `count` places.
spec fn Check.are_noted(self, first: Size?, band: Band, count: Int) -> Bool {
  every place, row in @layout.sliced_rows {
    if band.places.start <= place < min(band.places.start + count, band.places.end) {
      @is_noted(first, row)
    }
  }
}

spec fn is_no_later(first: Size?, other: Size?) -> Bool {
  if other is some(row) { first is some(lowest) and lowest <= row } else { true }
}

// Each row that's within these limits fits.
spec fn Check.all_fit_within(self, largest_value: Int, length: Int, largest_start: Int) -> Bool {
  every row in 0..@layout.row_starts.size - 1 {
    run = run_of(@layout.row_starts, row)
    if is_row_bound(largest_value, run, @values.given)
        and run.size <= length
        and is_within(@mode.start_of(@held, row), largest_start) {
      @fits(row)
    }
  }
}

proof fn Check.quick_bound_is_safe(self, largest_value: Int, length: Int, largest_start: Int) {
  require T.is_integer and is_bound(@largest_input, @input) and 0 <= largest_value
  require length * (largest_value * @largest_input) + largest_start <= Int.max_value()
  claim @all_fit_within(largest_value, length, largest_start)

  prove every row in 0..@layout.row_starts.size - 1 {
    run = run_of(@layout.row_starts, row)
    if is_row_bound(largest_value, run, @values.given) and run.size <= length {
      exact_sum(run, run.size, @layout.columns, @values.given, @input).abs()
        <= length * (largest_value * @largest_input)
    }
  } by {
    run = run_of(@layout.row_starts, row)
    if is_row_bound(largest_value, run, @values.given) {
      sum_is_bounded(
        run, run.size, @layout.columns, @values.given, @input, largest_value, @largest_input,
      )
    }
  }
}

proof fn sum_is_bounded<T: Entry>(
  row: Run,
  count: Int,
  columns: [u32],
  given: [T],
  input: [T],
  largest_value: Int,
  largest_input: Int,
) {
  require 0 <= largest_value
    and is_row_bound(largest_value, row, given)
    and is_bound(largest_input, input)
  require 0 <= count <= row.size
  claim exact_sum(row, count, columns, given, input).abs()
    <= count * (largest_value * largest_input)
  decreases count

  if count > 0 and T.is_integer {
    sum_is_bounded(row, count - 1, columns, given, input, largest_value, largest_input)
    product_is_bounded(
      given[row.start + count - 1].as_integer(),
      load_for(row, count - 1, columns, input).as_integer(),
      largest_value,
      largest_input,
    )
  }
}

proof fn product_is_bounded(a: Int, b: Int, a_bound: Int, b_bound: Int) {
  require -a_bound <= a <= a_bound and -b_bound <= b <= b_bound
  claim -(a_bound * b_bound) <= a * b <= a_bound * b_bound
}
