// Tests that a product is a plain matrix's, whatever the shape and the numbers are.
import sim
import ./generators {
  any_backward_matrix, any_f32, any_float, any_input, any_matrix, any_signed, any_wide_matrix,
}
import ./helpers { any_packing }
import ./plain { Bits, Plain, bits, exact_product }
import ./sliced { Matrix }

test "a matrix may have no rows or no columns" {
  expect Matrix<F64>.from_csr(2, [0], [], []).multiply([1.0, 2.0]).is_empty()
  expect Matrix<F64>.from_csr(0, [0, 0, 0], [], []).multiply([]) == [0.0, 0.0]
}

test "F64 products have the same bits as a plain matrix's" (seed: u8) {
  given = any_matrix(seed, any_float)
  input = List.filled_by(given.column_count, _ => any_float())
  var output = List.filled(given.row_count(), 99.0)
  matrix = any_packing().pack(given)
  matrix.multiply_into(input, edit output)
  expect bits(output) == bits(given.product(input))
  expect bits(matrix.multiply(input)) == bits(output)
}

test "F32 products have the same bits as a plain matrix's" (seed: u8) {
  given = any_matrix(seed, any_f32)
  input = List.filled_by(given.column_count, _ => any_f32())
  product = any_packing().pack(given).multiply(input)
  expect bits(product) == bits(given.product(input))
}

test "padding doesn't turn an infinity into a NaN, or spread it to another row" {
  infinity = F64.infinity()
  matrix = Matrix<F64>.from_csr(3, [0, 3, 4, 5, 5], [0, 1, 2, 1, 2], [1.0, 1.0, 1.0, 2.0, 3.0])
  expect matrix.multiply([infinity, 5.0, infinity]) == [infinity, 10.0, infinity, 0.0]
}

test "a 0 that the caller stored isn't padding" {
  expect Matrix<F64>.from_csr(1, [0, 1], [0], [0.0]).multiply([F64.infinity()])[0].is_nan()
}

test "a row may span more columns than 16 bits can count" {
  last = each(65_533, 65_540, 65_541, 65_542)
  columns: List<u32> = [u32(last - 1), u32(last), 6, 7]

  // With spare columns at the end, these are blocks of two.
  column_count = last + each(1, 9)
  matrix = Matrix<Int>.from_csr(column_count, [0, 3, 4], columns, [1, -2, 1_000_000, 2])
  input = List.filled_by(column_count, column => column)
  expected: List<Int> = [6_000_000 - last - 1, 14]
  expect matrix.multiply(input) == expected
  expect matrix.multiply_many(List.filled(3, input)) == List.filled(3, expected)
}

test "integers on either side of 32 bits are exact, as values and as inputs" {
  edge = 1 << 31
  value = each(edge - 1, edge, -edge + 1, -edge, -edge - 1)
  load = each(edge - 1, edge, -edge + 1, -edge, -edge - 1)

  // A list's last few items are scanned apart from the rest.
  column = each(0, 8)
  matrix = Matrix<Int>.from_csr(9, [0, 1], [u32(column)], [value])
  var input = List.filled(9, 1)
  input[column] = load
  expect matrix.multiply(input) == [value * load]
  expect matrix.multiply_many([List.filled(9, 1), input]) == [[value], [value * load]]
}

// Takes the first input by each call for one product, and all of them by the call for many.
fn expect_by_every_call<T: Entry>(
  matrix: Matrix<T>,
  inputs: [List<T>],
  is_right: fn([T], [T]) -> Bool,
) {
  var output = List<T>.filled(matrix.row_count(), 0)
  matrix.multiply_into(inputs[0], edit output)
  expect is_right(inputs[0], output)
  expect is_right(inputs[0], matrix.multiply(inputs[0]))
  for at, product in matrix.multiply_many(inputs) { expect is_right(inputs[at], product) }
}

// The unused columns hold NaNs, which only padding can meet.
fn expect_plain_floats<T: Entry + Float + Bits>(given: Plain<T>, narrow: fn(F64) -> T) {
  unused = narrow(F64.infinity() - F64.infinity())
  inputs = List.filled_by(2, _ => any_input(given, unused, () => narrow(any_float())))
  expect_by_every_call(any_packing().pack(given), inputs, (input, output) => {
    bits(output) == bits(given.product(input))
  })
}

// Values and inputs each may or may not fit in 32 bits, but no product overflows.
fn expect_exact_integers(pattern: Plain<Int>) {
  (value_bits, load_bits) = sim.one_of([(20, 20), (35, 15), (15, 35)])
  given = Plain { ..pattern, values: pattern.values.map(_ => any_signed(value_bits)) }
  inputs = List.filled_by(2, _ => any_input(given, 1, () => any_signed(load_bits)))
  expect_by_every_call(any_packing().pack(given), inputs, (input, output) => {
    output.map(number => some(number)) == exact_product(given, input)
  })
}

test "products are plain where a band spans more than 65,536 columns" (seed: u8) {
  match seed % 3 {
    0 => expect_plain_floats(any_wide_matrix(seed, any_float), x => x)
    1 => expect_plain_floats(any_wide_matrix(seed, any_f32), x => F32(x))
    else => expect_exact_integers(any_wide_matrix(seed, () => 0))
  }
}

test "products are plain where the columns run against the order of the rows" (size: u8) {
  match size % 3 {
    0 => expect_plain_floats(any_backward_matrix(size, any_float), x => x)
    1 => expect_plain_floats(any_backward_matrix(size, any_f32), x => F32(x))
    else => expect_exact_integers(any_backward_matrix(size, () => 0))
  }
}
