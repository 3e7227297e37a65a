// The terms and lemmas that overflow.stet's proofs need.
part of overflow

spec fn is_an_overflow<T: Entry>(
  first: Size?,
  layout: Layout,
  given: [T],
  input: [T],
  starts: [T],
) -> Bool {
  if first is some(row) {
    row < layout.row_starts.size - 1 and not row_fits(layout, given, input, starts, row)
  } else {
    true
  }
}

// The row fits, or `first` is no later than it.
spec fn is_noted<T: Entry>(
  first: Size?,
  row: Int,
  layout: Layout,
  given: [T],
  input: [T],
  starts: [T],
) -> Bool {
  row_fits(layout, given, input, starts, row) or (first is some(lowest) and lowest <= row)
}

spec fn is_no_later(first: Size?, other: Size?) -> Bool {
  if other is some(row) { first is some(lowest) and lowest <= row } else { true }
}

// The row fits, if its start's magnitude is at most `safe`.
spec fn is_safe<T: Entry>(
  safe: Int,
  layout: Layout,
  given: [T],
  input: [T],
  starts: [T],
  row: Int,
) -> Bool {
  not is_within(start_of(starts, row), safe) or row_fits(layout, given, input, starts, row)
}

// `safe` leaves room for this many terms, whose values and inputs are at most this large.
spec fn leaves_room(safe: Int, largest_value: Int, length: Int, largest_input: Int) -> Bool {
  opaque

  safe < 0 or safe + length * (largest_value * largest_input) == Int.max_value()
}

proof fn quick_bound_is_safe<T: Entry>(
  layout: Layout,
  given: [T],
  input: [T],
  starts: [T],
  row: Int,
  largest_value: Int,
  length: Int,
  largest_input: Int,
  safe: Int,
) {
  spec run = run_of(layout.row_starts, row)

  require 0 <= largest_value and is_row_bound(largest_value, run, given) and run.size <= length
  require is_bound(largest_input, input) and leaves_room(safe, largest_value, length, largest_input)

  claim is_safe(safe, layout, given, input, starts, row)

  if T.is_integer and is_within(start_of(starts, row), safe) {
    sum_is_bounded(run, run.size, layout.columns, given, input, largest_value, largest_input)
  }
}

proof fn sum_is_bounded<T: Entry>(
  row: Run,
  count: Int,
  columns: [u32],
  given: [T],
  input: [T],
  largest_value: Int,
  largest_input: Int,
) {
  require 0 <= largest_value
    and is_row_bound(largest_value, row, given)
    and is_bound(largest_input, input)
  require 0 <= count <= row.size
  claim exact_sum(row, count, columns, given, input).abs()
    <= count * (largest_value * largest_input)
  decreases count

  if count > 0 and T.is_integer {
    sum_is_bounded(row, count - 1, columns, given, input, largest_value, largest_input)
    product_is_bounded(
      given[row.start + count - 1].as_integer(),
      load_for(row, count - 1, columns, input).as_integer(),
      largest_value,
      largest_input,
    )
  }
}

proof fn product_is_bounded(a: Int, b: Int, a_bound: Int, b_bound: Int) {
  require -a_bound <= a <= a_bound and -b_bound <= b <= b_bound
  claim -(a_bound * b_bound) <= a * b <= a_bound * b_bound
}
