// The lemmas that tie the package's own sums to those in proved.stet.
part of proved

proof fn same_arrays_same_sums<T: Entry>(a: Matrix<T>, b: Matrix<T>, given: Csr<T>, input: [T]) {
  require given.describes(a) and given.describes(b)
  claim every row in 0..given.row_count() {
    identical(a.row_sum(input, row), b.row_sum(input, row))
      and a.row_fits(input, row) == b.row_fits(input, row)
  }
}

proof fn sums_are_plain<T: Entry + Float>(matrix: Matrix<T>, given: Csr<T>, input: [T]) {
  require given.describes(matrix)
  claim every row in 0..given.row_count() {
    matrix.row_fits(input, row)
      and identical(
        matrix.row_sum(input, row),
        float_sum(given, input, given.start(row), given.start(row + 1)),
      )
  } by {
    run = run_of(given.row_starts, row)
    sum_is_plain(given, input, run, run.size)
  }
}

proof fn sum_is_plain<T: Entry + Float>(given: Csr<T>, input: [T], row: Run, count: Int) {
  require 0 <= count <= row.size and row.start + row.size <= given.columns.size == given.values.size
  claim identical(
    plain_sum(row, count, given.columns, given.values, input),
    float_sum(given, input, row.start, row.start + count),
  )
  decreases count

  if count > 0 { sum_is_plain(given, input, row, count - 1) }
}

proof fn sums_are_true(matrix: Matrix<Int>, given: Csr<Int>, input: [Int]) {
  require given.describes(matrix)
  claim every row in 0..given.row_count() {
    matrix.row_fits(input, row) == is_int(true_row(given, input, row))
      and (not matrix.row_fits(input, row)
        or matrix.row_sum(input, row) == true_row(given, input, row))
  } by {
    run = run_of(given.row_starts, row)
    sum_is_true(given, input, run, run.size)
  }
}

// Wrapping at each step only changes a sum by a multiple of 2^64.
proof fn sum_is_true(given: Csr<Int>, input: [Int], row: Run, count: Int) {
  spec sum = true_sum(given, input, row.start, row.start + count)

  require 0 <= count <= row.size and row.start + row.size <= given.columns.size == given.values.size

  claim exact_sum(row, count, given.columns, given.values, input) == sum
  claim (plain_sum(row, count, given.columns, given.values, input) - sum) % (1 << 64) == 0

  decreases count

  if count > 0 { sum_is_true(given, input, row, count - 1) }
}

proof fn same_loads_same_sum(given: Csr<F64>, input: [F64], other: [F64], start: Int, end: Int) {
  require every at in start..end { identical(given.load(at, input), given.load(at, other)) }
  claim identical(float_sum(given, input, start, end), float_sum(given, other, start, end))
  decreases max(end - start, 0)

  if start < end { same_loads_same_sum(given, input, other, start, end - 1) }
}
