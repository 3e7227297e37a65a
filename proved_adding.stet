// States the rules of NOTES.md about adding a product onto an output, which `held` some numbers.
part of proved

spec fn true_total(given: Csr<Int>, input: [Int], held: [Int], row: Int) -> Int {
  (held.get(row) else 0) + true_row(given, input, row)
}

spec fn is_float_total<T: Entry + Float>(
  output: [T],
  given: Csr<T>,
  input: [T],
  held: [T],
) -> Bool {
  output.size == held.size
    and every row, number in output { identical(number, float_row(given, input, held[row], row)) }
}

spec fn Csr.has_sizes(self, input: [T], held: [T]) -> Bool {
  input.size == @column_count and held.size == @row_count()
}

// Rules 1 and 3: each integer total is exact, or the first that doesn't fit is named.
pub fn int_total(given: Csr<Int>, options: Options, input: [Int], held: [Int]) -> List<Int> {
  claim succeeds
    == (given.is_valid()
      and given.has_sizes(input, held)
      and every row in 0..given.row_count() { is_int(true_total(given, input, held, row)) })
  claim if succeeds {
    result.size == held.size
      and every row, number in result { number == true_total(given, input, held, row) }
  }

  claim if fails Overflow { row, .. } {
    not is_int(true_total(given, input, held, row))
      and every lower in 0..row { is_int(true_total(given, input, held, lower)) }
  }

  matrix = given.pack(options)
  proof sums_are_true(matrix, given, input, :add, held)
  total(matrix, input, held)
}

// Rules 2 and 3: a float total has a plain loop's bits. So a row with no entries keeps its number,
// even if that's -0.
pub fn f64_total(given: Csr<F64>, options: Options, input: [F64], held: [F64]) -> List<F64> {
  claim succeeds == (given.is_valid() and given.has_sizes(input, held))
  claim if succeeds { is_float_total(result, given, input, held) }

  matrix = given.pack(options)
  proof sums_are_plain(matrix, given, input, :add, held)
  total(matrix, input, held)
}

pub fn f32_total(given: Csr<F32>, options: Options, input: [F32], held: [F32]) -> List<F32> {
  claim succeeds == (given.is_valid() and given.has_sizes(input, held))
  claim if succeeds { is_float_total(result, given, input, held) }

  matrix = given.pack(options)
  proof sums_are_plain(matrix, given, input, :add, held)
  total(matrix, input, held)
}

fn total<T: Entry>(matrix: Matrix<T>, input: [T], held: [T]) -> List<T> fails WrongSize | Overflow {
  var output = copy held
  matrix.add_product_onto(input, edit output)
  output
}

// Rule 11: adding onto zeros gives the ordinary product, and succeeds whenever that does.
fn zeros_give_the_product<T: Entry>(matrix: Matrix<T>, call: Call, input: [T]) -> ProofOnly<Bool> {
  claim succeeds == matrix.can_multiply(input, matrix.row_count())
  claim if succeeds { result }

  ordinary = product(matrix, call, input)
  added = total(matrix, input, List<T>.filled(matrix.row_count(), 0))
  proof_only(identical(added, ordinary))
}

// Rule 12: one call for many succeeds just if each call for one would, and gives what they give.
fn many_are_like_one<T: Entry>(
  matrix: Matrix<T>,
  inputs: [List<T>],
  held: [List<T>],
  at: Size,
) -> ProofOnly<Bool> {
  proved require at < inputs.size == held.size
  claim succeeds == (every other, input in inputs { matrix.can_add(input, held[other]) })
  claim if succeeds { result }

  var outputs = copy held
  matrix.add_products_onto(inputs, edit outputs)
  alone = total(matrix, inputs[at], held[at])
  proof_only(identical(outputs[at], alone))
}

// Both of an assembled matrix's calls add what its packed matrix does.
fn assembled_adds_like_packed<T: Entry>(
  assembled: AssembledMatrix<T>,
  inputs: [List<T>],
  held: [List<T>],
  at: Size,
) -> ProofOnly<Bool> {
  proved require at < inputs.size == held.size
  claim succeeds
    == (every other, input in inputs { assembled.matrix().can_add(input, held[other]) })
  claim if succeeds { result }
  claim never panics
  claim terminates

  var outputs = copy held, alone = copy held[at]
  assembled.add_products_onto(inputs, edit outputs)
  assembled.add_product_onto(inputs[at], edit alone)
  proof_only(
    assembled.matrix().is_total(inputs[at], held[at], alone) and identical(outputs[at], alone)
  )
}

pub fn int_adding(
  matrix: Matrix<Int>,
  assembled: AssembledMatrix<Int>,
  call: Call,
  inputs: [List<Int>],
  held: [List<Int>],
  at: Size,
) {
  proved require at < inputs.size == held.size

  _ = zeros_give_the_product(matrix, call, inputs[at])
  _ = many_are_like_one(matrix, inputs, held, at)
  _ = assembled_adds_like_packed(assembled, inputs, held, at)
}

pub fn f64_adding(
  matrix: Matrix<F64>,
  assembled: AssembledMatrix<F64>,
  call: Call,
  inputs: [List<F64>],
  held: [List<F64>],
  at: Size,
) {
  proved require at < inputs.size == held.size

  _ = zeros_give_the_product(matrix, call, inputs[at])
  _ = many_are_like_one(matrix, inputs, held, at)
  _ = assembled_adds_like_packed(assembled, inputs, held, at)
}

pub fn f32_adding(
  matrix: Matrix<F32>,
  assembled: AssembledMatrix<F32>,
  call: Call,
  inputs: [List<F32>],
  held: [List<F32>],
  at: Size,
) {
  proved require at < inputs.size == held.size

  _ = zeros_give_the_product(matrix, call, inputs[at])
  _ = many_are_like_one(matrix, inputs, held, at)
  _ = assembled_adds_like_packed(assembled, inputs, held, at)
}
