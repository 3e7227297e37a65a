// Tests the calls that overwrite many outputs.
import sim
import ./generators { any_banded_matrix, any_f32, any_float, any_matrix }
import ./helpers { any_bands, any_options, any_packing, expect_exact }
import ./plain { bits, exact_product }
import ./sliced { Matrix, Options }

test "many products, of a matrix with no rows or no columns" {
  no_rows = Matrix<Int>.from_csr(1, [0], [], [])
  expect no_rows.multiply_many([[1], [2]]) == [[], []]
  no_columns = Matrix<Int>.from_csr(0, [0, 0], [], [])
  expect no_columns.multiply_many([[], []]) == [[0], [0]]
}

test "each output belongs to its own input, however the inputs are shared out" {
  matrix = Matrix<Int>.from_csr(2, [0, 2, 3], [0, 1, 1], [1, 1000, -1])
  count = each(0, 1, 9, 128, 129, 300)
  inputs: List<List<Int>> = List.filled_by(count, at => [at, 2 * at].list())
  expect matrix.multiply_many(inputs) == List.filled_by(count, at => [2001 * at, -2 * at].list())
}

test "many float products each have the same bits as a plain matrix's" (seed: u8) {
  given = any_matrix(seed, any_float)
  inputs = List.filled_by(Sim.below(19), _ => List.filled_by(given.column_count, _ => any_float()))
  var outputs = List.filled(inputs.size, List.filled(given.row_count(), 99.0))
  any_packing().pack(given).multiply_many_into(inputs, edit outputs)
  for at, input in inputs { expect bits(outputs[at]) == bits(given.product(input)) }
}

test "many F32 products each have the same bits as a plain matrix's" (seed: u8) {
  given = any_matrix(seed, any_f32)
  inputs = List.filled_by(Sim.below(35), _ => List.filled_by(given.column_count, _ => any_f32()))
  outputs = any_packing().pack(given).multiply_many(inputs)
  for at, input in inputs { expect bits(outputs[at]) == bits(given.product(input)) }
}

test "many products of a banded matrix have the same bits as a plain matrix's" (size: u8) {
  given = any_banded_matrix(size, any_float)
  inputs =
    List.filled_by(2 + Sim.below(3), _ => List.filled_by(given.column_count, _ => any_float()))
  var outputs = List.filled(inputs.size, List.filled(given.row_count(), 99.0))
  matrix = any_bands(Options { ..any_options(), longest_sliced: sim.one_of([20, 20, 20, 3, 99]) })
    .pack(given)
  matrix.multiply_many_into(inputs, edit outputs)
  for at, input in inputs { expect bits(outputs[at]) == bits(given.product(input)) }
}

test "many integer products are each exact" (seed: u8) {
  // These products need more bits than a float has.
  given = any_matrix(seed, () => Sim.below(1 << 28) - (1 << 27))
  inputs = List.filled_by(Sim.below(11), _ => {
    List.filled_by(given.column_count, _ => Sim.below(1 << 29))
  })

  outputs = any_packing().pack(given).multiply_many(inputs)
  expect outputs.size == inputs.size
  for at, input in inputs { expect_exact(outputs[at], exact_product(given, input)) }
}

test "with many inputs, padding is still harmless when all of them are infinite" {
  infinity = F64.infinity()
  matrix = Matrix<F64>.from_csr(2, [0, 2, 3, 3], [0, 1, 1], [1.0, 1.0, -2.0])
  outputs = matrix.multiply_many(List.filled(each(3, 8, 19), List.filled(2, infinity)))
  expect outputs.all(output => output == [infinity, -infinity, 0.0])
}
