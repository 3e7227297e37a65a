// States the rules of NOTES.md in a caller's words, about the calls that a caller makes. This file
// is only here for its proofs. Generic code is proved just for the kinds of entry that something
// uses, so it uses every call with all three.
part proved_adding, proved_assembly, proofs/proved

import ./contributions { Positions, are_inside, is_shape }
import ./csr { is_well_formed }
import ./entry { Entry }
import ./layout { run_of }
import ./sliced { AssembledMatrix, Matrix, Options, Overflow, WrongSize }
import ./specs/position_sums { all_fit, changed, is_row, is_sum_at, is_summed }
import ./specs/row_sums { exact_sum, plain_sum }
import ./starts { Mode }
import ./transpose { Run }

// A plain sparse matrix. Its sums use nothing of the package's.
pub data Csr<T: Entry> {
  column_count: Int,
  row_starts: List<Int>,
  columns: List<u32>,
  values: List<T>,
}

spec fn Csr.row_count(self) -> Int { @row_starts.size - 1 }

spec fn Csr.is_valid(self) -> Bool {
  is_well_formed(@column_count, @row_starts, @columns) and @values.size == @columns.size
}

spec fn Csr.describes(self, matrix: Matrix<T>) -> Bool {
  matrix.is_csr(@column_count, @row_starts, @columns, @values)
}

spec fn Csr.start(self, row: Int) -> Int { @row_starts.get(row) else 0 }

spec fn Csr.value(self, at: Int) -> T { @values.get(at) else 0 }

spec fn Csr.load(self, at: Int, input: [T]) -> T { input.get(@columns.get(at) else 0) else 0 }

// The sum of the entries in `start..end`, in arithmetic that has no limits.
spec fn true_sum(given: Csr<Int>, input: [Int], start: Int, end: Int) -> Int {
  range_list(start, end).sum(at => given.value(at) * given.load(at, input))
}

// The same for floats, which are added onto `number` in order, and rounded after each operation.
spec fn float_sum<T: Entry + Float>(
  given: Csr<T>,
  input: [T],
  number: T,
  start: Int,
  end: Int,
) -> T {
  decreases max(end - start, 0)

  if end <= start { return number }
  float_sum(given, input, number, start, end - 1)
    + given.value(end - 1) * given.load(end - 1, input)
}

spec fn float_row<T: Entry + Float>(given: Csr<T>, input: [T], number: T, row: Int) -> T {
  float_sum(given, input, number, given.start(row), given.start(row + 1))
}

spec fn true_row(given: Csr<Int>, input: [Int], row: Int) -> Int {
  true_sum(given, input, given.start(row), given.start(row + 1))
}

spec fn is_int(number: Int) -> Bool { -(1 << 63) <= number < 1 << 63 }

spec fn is_exact_product(output: [Int], given: Csr<Int>, input: [Int]) -> Bool {
  output.size == given.row_count()
    and every row, number in output { number == true_row(given, input, row) }
}

spec fn is_float_product<T: Entry + Float>(output: [T], given: Csr<T>, input: [T]) -> Bool {
  output.size == given.row_count()
    and every row, number in output { identical(number, float_row(given, input, 0, row)) }
}

// Rules 1 and 3: an integer product is exact and in the caller's order, or the first row that
// doesn't fit is named.
pub fn int_product(given: Csr<Int>, options: Options, call: Call, input: [Int]) -> List<Int> {
  claim succeeds
    == (given.is_valid()
      and input.size == given.column_count
      and every row in 0..given.row_count() { is_int(true_row(given, input, row)) })
  claim if succeeds { is_exact_product(result, given, input) }
  claim if fails Overflow { row, .. } {
    not is_int(true_row(given, input, row))
      and every lower in 0..row { is_int(true_row(given, input, lower)) }
  }

  matrix = given.pack(options)
  proof sums_are_true(matrix, given, input, :overwrite, [])
  product(matrix, call, input)
}

// Rules 2 and 3: a float product has a plain loop's bits, whatever the numbers and the options are.
pub fn f64_product(given: Csr<F64>, options: Options, call: Call, input: [F64]) -> List<F64> {
  claim succeeds == (given.is_valid() and input.size == given.column_count)
  claim if succeeds { is_float_product(result, given, input) }

  matrix = given.pack(options)
  proof sums_are_plain(matrix, given, input, :overwrite, [])
  product(matrix, call, input)
}

pub fn f32_product(given: Csr<F32>, options: Options, call: Call, input: [F32]) -> List<F32> {
  claim succeeds == (given.is_valid() and input.size == given.column_count)
  claim if succeeds { is_float_product(result, given, input) }

  matrix = given.pack(options)
  proof sums_are_plain(matrix, given, input, :overwrite, [])
  product(matrix, call, input)
}

// The harm that padding could do: a row's result is never changed by a load that the row doesn't
// use, not even an infinity or a NaN.
pub fn other_loads_are_ignored(
  matrix: Matrix<F64>,
  given: Csr<F64>,
  call: Call,
  row: Size,
  input: [F64],
  other: [F64],
) -> ProofOnly<Bool> {
  proved require given.describes(matrix) and row < given.row_count()
  proved require every at in given.start(row)..given.start(row + 1) {
    identical(given.load(at, input), given.load(at, other))
  }

  claim succeeds == (input.size == given.column_count and other.size == given.column_count)
  claim if succeeds { result }

  proof sums_are_plain(matrix, given, input, :overwrite, [])
  proof sums_are_plain(matrix, given, other, :overwrite, [])
  proof same_loads_same_sum(given, input, other, given.start(row), given.start(row + 1))
  first = product(matrix, call, input)
  second = product(matrix, call, other)
  proof_only(identical(first[row], second[row]))
}

// Rule 6: a refreshed matrix answers as a new one does, even if that has other options.
fn refresh_is_like_new<T: Entry>(
  edit matrix: Matrix<T>,
  before: Csr<T>,
  take values: List<T>,
  options: Options,
  call: Call,
  input: [T],
) -> ProofOnly<Bool> {
  proved require before.describes(matrix)
  claim succeeds == (values.size == before.values.size)
  claim if succeeds { result }

  matrix.refresh(values)
  after = Csr { ..before, values }
  new = after.pack(options)
  refreshed_answer = answer(matrix, call, input)
  new_answer = answer(new, call, input)
  proof same_arrays_same_sums(matrix, new, after, input)
  proof_only(identical(refreshed_answer, new_answer))
}

pub fn int_refresh(
  edit matrix: Matrix<Int>,
  before: Csr<Int>,
  values: [Int],
  options: Options,
  call: Call,
  input: [Int],
) -> ProofOnly<Bool> {
  proved require before.describes(matrix)

  refresh_is_like_new(edit matrix, before, values, options, call, input)
}

pub fn f64_refresh(
  edit matrix: Matrix<F64>,
  before: Csr<F64>,
  values: [F64],
  options: Options,
  call: Call,
  input: [F64],
) -> ProofOnly<Bool> {
  proved require before.describes(matrix)

  refresh_is_like_new(edit matrix, before, values, options, call, input)
}

pub fn f32_refresh(
  edit matrix: Matrix<F32>,
  before: Csr<F32>,
  values: [F32],
  options: Options,
  call: Call,
  input: [F32],
) -> ProofOnly<Bool> {
  proved require before.describes(matrix)

  refresh_is_like_new(edit matrix, before, values, options, call, input)
}

fn Csr.pack(self, options: Options) -> Matrix<T> {
  claim succeeds == @is_valid()
  claim if succeeds { @describes(result) }

  Matrix.from_csr(@column_count, @row_starts, @columns, @values, options)
}

pub type Call = multiply | multiply_into | multiply_many | multiply_many_into

fn product<T: Entry>(matrix: Matrix<T>, call: Call, input: [T]) -> List<T>
    fails WrongSize | Overflow {
  claim succeeds == matrix.can_multiply(input, matrix.row_count())
  claim if succeeds { matrix.is_product(input, result) }
  claim if fails Overflow { row, .. } { matrix.overflows_first_at(row, input) }

  inputs = List.filled(1, copy input)
  var outputs = List.filled(1, List<T>.filled(matrix.row_count(), 0))
  match call {
    :multiply => outputs[0] = matrix.multiply(input)
    :multiply_into => matrix.multiply_into(input, edit outputs[0])
    :multiply_many => outputs = matrix.multiply_many(inputs)
    :multiply_many_into => matrix.multiply_many_into(inputs, edit outputs)
  }

  outputs[0]
}

type Answer<T: Entry> = product(List<T>) | overflow(Size) | wrong_size

spec fn is_answer<T: Entry>(given: Answer<T>, matrix: Matrix<T>, input: [T]) -> Bool {
  match given {
    :product(output) =>
      matrix.can_multiply(input, matrix.row_count()) and matrix.is_product(input, output)
    :overflow(row) => matrix.overflows_first_at(row, input)
    :wrong_size => input.size != matrix.column_count()
  }
}

fn answer<T: Entry>(matrix: Matrix<T>, call: Call, input: [T]) -> Answer<T> {
  claim is_answer(result, matrix, input)

  Answer<T>.product(product(matrix, call, input)) catch e {
    match e {
      Overflow(overflow) => :overflow(overflow.row)
      WrongSize(_) => :wrong_size
    }
  }
}
