// The lemmas that tie the package's own sums to those in proved.stet.
part of proved

proof fn same_arrays_same_sums<T: Entry>(a: Matrix<T>, b: Matrix<T>, given: Csr<T>, input: [T]) {
  require given.describes(a) and given.describes(b)
  claim every row in 0..given.row_count() {
    identical(a.row_sum(input, row), b.row_sum(input, row))
      and a.row_fits(input, row) == b.row_fits(input, row)
  }
}

proof fn sums_are_plain<T: Entry + Float>(
  matrix: Matrix<T>,
  given: Csr<T>,
  input: [T],
  mode: Mode,
  held: [T],
) {
  require given.describes(matrix)
  claim every row in 0..given.row_count() {
    matrix.result_fits(row, input, mode, held)
      and identical(
        matrix.result_for(row, input, mode, held),
        float_row(given, input, mode.start_of(held, row), row),
      )
  } by {
    run = run_of(given.row_starts, row)
    sum_is_plain(given, input, run, run.size, mode.start_of(held, row))
  }
}

proof fn sum_is_plain<T: Entry + Float>(given: Csr<T>, input: [T], row: Run, count: Int, start: T) {
  require 0 <= count <= row.size and row.start + row.size <= given.columns.size == given.values.size
  claim identical(
    plain_sum(row, count, given.columns, given.values, input, start),
    float_sum(given, input, start, row.start, row.start + count),
  )
  decreases count

  if count > 0 { sum_is_plain(given, input, row, count - 1, start) }
}

proof fn sums_are_true(
  matrix: Matrix<Int>,
  given: Csr<Int>,
  input: [Int],
  mode: Mode,
  held: [Int],
) {
  require given.describes(matrix) and every number in held { is_int(number) }
  claim every row in 0..given.row_count() {
    exact = mode.start_of(held, row) + true_row(given, input, row)
    matrix.result_fits(row, input, mode, held) == is_int(exact)
      and (not is_int(exact) or matrix.result_for(row, input, mode, held) == exact)
  } by {
    run = run_of(given.row_starts, row)
    sum_is_true(given, input, run, run.size, mode.start_of(held, row))
  }
}

// Wrapping at each step only changes a sum by a multiple of 2^64.
proof fn sum_is_true(given: Csr<Int>, input: [Int], row: Run, count: Int, start: Int) {
  spec sum = true_sum(given, input, row.start, row.start + count)

  require 0 <= count <= row.size and row.start + row.size <= given.columns.size == given.values.size

  claim exact_sum(row, count, given.columns, given.values, input) == sum
  claim (plain_sum(row, count, given.columns, given.values, input, start) - start - sum) % (1 << 64)
    == 0

  decreases count

  if count > 0 { sum_is_true(given, input, row, count - 1, start) }
}

proof fn same_loads_same_sum(given: Csr<F64>, input: [F64], other: [F64], start: Int, end: Int) {
  require every at in start..end { identical(given.load(at, input), given.load(at, other)) }
  claim identical(float_sum(given, input, 0, start, end), float_sum(given, other, 0, start, end))
  decreases max(end - start, 0)

  if start < end { same_loads_same_sum(given, input, other, start, end - 1) }
}

// The same contributions can only merge to the same arrays. This is so of the first `count` rows.
proof fn merged_rows_match<T: Entry>(
  given: Contributions<T>,
  starts: [Int],
  columns: [u32],
  sums: [T],
  other_starts: [Int],
  other_columns: [u32],
  other_sums: [T],
  count: Int,
) {
  require 0 <= count < starts.size == other_starts.size and starts[0] == other_starts[0] == 0
  require is_summed(given.positions, given.values, starts, columns, sums)
  require is_summed(given.positions, given.values, other_starts, other_columns, other_sums)
  claim every row in 0..count + 1 { starts[row] == other_starts[row] }
  claim starts[count] <= min(columns.size, other_columns.size) and every entry in 0..starts[count] {
    columns[entry] == other_columns[entry] and identical(sums[entry], other_sums[entry])
  }

  decreases count

  if count > 0 {
    row = count - 1
    merged_rows_match(given, starts, columns, sums, other_starts, other_columns, other_sums, row)
    own = columns[starts[row]..starts[count]]
    other = other_columns[other_starts[row]..other_starts[count]]
    rows_match(given.positions, row, own, other)
  }
}

proof fn rows_match(positions: Positions, row: Int, own: [u32], other: [u32]) {
  require is_row(positions, row, own) and is_row(positions, row, other)
  claim own == other

  // Each lists the row's columns once, in rising order.
  same_members_sorted(own, other, (a, b) => a < b)
}

proof fn is_the_merged_one<T: Entry>(
  assembled: AssembledMatrix<T>,
  given: Contributions<T>,
  merged: Csr<T>,
) {
  require given.describe(assembled) and given.merge_to(merged)
  claim assembled.row_starts() == merged.row_starts and assembled.columns() == merged.columns
  claim identical(assembled.sums(), merged.values) and merged.describes(assembled.matrix())

  assembled.has_the_sums()
  merged_rows_match(
    given,
    assembled.row_starts(),
    assembled.columns(),
    assembled.sums(),
    merged.row_starts,
    merged.columns,
    merged.values,
    given.row_count,
  )
}

proof fn same_contributions_same_sums<T: Entry>(
  a: AssembledMatrix<T>,
  b: AssembledMatrix<T>,
  given: Contributions<T>,
  input: [T],
) {
  require given.describe(a) and given.describe(b)
  claim every row in 0..given.row_count {
    identical(a.matrix().row_sum(input, row), b.matrix().row_sum(input, row))
      and a.matrix().row_fits(input, row) == b.matrix().row_fits(input, row)
  }

  a.has_the_sums()
  b.has_the_sums()
  merged_rows_match(
    given,
    a.row_starts(),
    a.columns(),
    a.sums(),
    b.row_starts(),
    b.columns(),
    b.sums(),
    given.row_count,
  )
}
