// Says what a row of a product has to be, for the proofs. None of this is ever run. Each sum is of
// the first `count` entries of a row, which is a run of the caller's `columns` and `given` values.
import ../entry { Entry }
import ../layout { Layout, run_of }
import ../transpose { Run, item_or }

// The number in the input that a row's entry k is multiplied by.
pub spec fn load_for<T: Entry>(row: Run, k: Int, columns: [u32], input: [T]) -> T {
  column = columns.get(row.start + k) else return 0
  if column < input.size { input[column] } else { 0 }
}

// What a plain loop gives: it adds each value times its load onto `start`, in order.
pub spec fn plain_sum<T: Entry>(
  row: Run,
  count: Int,
  columns: [u32],
  given: [T],
  input: [T],
  start: T,
) -> T {
  decreases max(count, 0)

  if count <= 0 { return start }

  so_far = plain_sum(row, count - 1, columns, given, input, start)
  so_far.plus_product(item_or(given, row, count - 1, 0), load_for(row, count - 1, columns, input))
}

// The same for all of one of a matrix's rows.
pub spec fn row_sum<T: Entry>(layout: Layout, given: [T], input: [T], row: Int, start: T) -> T {
  opaque

  run = run_of(layout.row_starts, row)
  plain_sum(run, run.size, layout.columns, given, input, start)
}

// The true sum of an integer row, however large it is.
pub spec fn exact_sum<T: Entry>(
  row: Run,
  count: Int,
  columns: [u32],
  given: [T],
  input: [T],
) -> Int {
  claim -(max(count, 0) << 126) <= result <= max(count, 0) << 126
  decreases max(count, 0)

  if count <= 0 or not T.is_integer { return 0 }

  value = item_or(given, row, count - 1, 0).as_integer()
  exact_sum(row, count - 1, columns, given, input)
    + value * load_for(row, count - 1, columns, input).as_integer()
}

// A float row always fits.
pub spec fn fits<T: Entry>(row: Run, columns: [u32], given: [T], input: [T], start: T) -> Bool {
  opaque

  if not T.is_integer { return true }

  total = start.as_integer() + exact_sum(row, row.size, columns, given, input)
  Int.min_value() <= total <= Int.max_value()
}
