// The terms and lemmas that overflow.stet's proofs need.
part of overflow

spec fn is_an_overflow<T: Entry>(
  first: Size?,
  layout: Layout,
  given: [T],
  input: [T],
  starts: [T],
) -> Bool {
  if first is some(row) {
    row < layout.row_starts.size - 1 and not row_fits(layout, given, input, starts, row)
  } else {
    true
  }
}

// The row fits, or `first` is no later than it.
spec fn is_noted<T: Entry>(
  first: Size?,
  row: Int,
  layout: Layout,
  given: [T],
  input: [T],
  starts: [T],
) -> Bool {
  row_fits(layout, given, input, starts, row) or (first is some(lowest) and lowest <= row)
}

spec fn is_no_later(first: Size?, other: Size?) -> Bool {
  if other is some(row) { first is some(lowest) and lowest <= row } else { true }
}

spec fn is_within<T: Entry>(start: T, bound: Int) -> Bool {
  not T.is_integer or -bound <= start.as_integer() <= bound
}

// Each row fits whose start's magnitude is at most `safe`.
spec fn is_safe<T: Entry>(safe: Int, layout: Layout, given: [T], input: [T], starts: [T]) -> Bool {
  every row in 0..layout.row_starts.size - 1 {
    not is_within(start_of(starts, row), safe) or row_fits(layout, given, input, starts, row)
  }
}

proof fn safe_starts_fit<T: Entry>(
  layout: Layout,
  values: Values<T>,
  input: [T],
  largest_input: Int,
  starts: [T],
  safe: Int,
) {
  require values.holds(layout) and is_bound(largest_input, input)
  require safe == -1
    or safe + values.largest * layout.longest_row * largest_input == Int.max_value()
  claim is_safe(safe, layout, values.given, input, starts)

  prove every row in 0..layout.row_starts.size - 1 {
    not is_within(start_of(starts, row), safe) or row_fits(layout, values.given, input, starts, row)
  } by {
    if is_within(start_of(starts, row), safe) {
      quick_bound_is_safe(
        run_of(layout.row_starts, row),
        layout.columns,
        values.given,
        input,
        values.largest,
        largest_input,
        layout.longest_row,
        start_of(starts, row),
      )
    }
  }
}

proof fn quick_bound_is_safe<T: Entry>(
  row: Run,
  columns: [u32],
  given: [T],
  input: [T],
  largest_value: Int,
  largest_input: Int,
  longest_row: Int,
  start: T,
) {
  spec gain = largest_value * longest_row

  require 0 <= largest_value
    and is_row_bound(largest_value, row, given)
    and is_bound(largest_input, input)
  require row.size <= longest_row
  require not T.is_integer or start.as_integer().abs() + gain * largest_input <= Int.max_value()

  claim fits(row, columns, given, input, start)

  if T.is_integer {
    sum_is_bounded(row, row.size, columns, given, input, largest_value, largest_input)
    prove row.size * (largest_value * largest_input) <= gain * largest_input
  }
}

proof fn sum_is_bounded<T: Entry>(
  row: Run,
  count: Int,
  columns: [u32],
  given: [T],
  input: [T],
  largest_value: Int,
  largest_input: Int,
) {
  require 0 <= largest_value
    and is_row_bound(largest_value, row, given)
    and is_bound(largest_input, input)
  require 0 <= count <= row.size
  claim exact_sum(row, count, columns, given, input).abs()
    <= count * (largest_value * largest_input)
  decreases count

  if count > 0 and T.is_integer {
    sum_is_bounded(row, count - 1, columns, given, input, largest_value, largest_input)
    product_is_bounded(
      given[row.start + count - 1].as_integer(),
      load_for(row, count - 1, columns, input).as_integer(),
      largest_value,
      largest_input,
    )
  }
}

proof fn product_is_bounded(a: Int, b: Int, a_bound: Int, b_bound: Int) {
  require -a_bound <= a <= a_bound and -b_bound <= b <= b_bound
  claim -(a_bound * b_bound) <= a * b <= a_bound * b_bound
}
