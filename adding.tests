// Tests adding products onto outputs, one at a time and many at once.
import sim
import tasks
import ./entry { Entry }
import ./generators { any_matrix, any_shape, any_signed, float_or_zero }
import ./helpers { added, any_packing, one_row, two_by_three }
import ./plain { Bits, Plain, bits }
import ./sliced { Matrix, Options }

fn expect_added_twice<T: Entry>(number: fn(Int) -> T) {
  (matrix, input) = (two_by_three(number), [1, 10, 100].map(number))
  var output = [5, -7].map(number)
  matrix.add_product_onto(input, edit output)
  expect output == [109, 13].map(number)
  matrix.add_product_onto(input, edit output)
  expect output == [213, 33].map(number)
  matrix.multiply_into(input, edit output)
  expect output == [104, 20].map(number)
}

test "a product can be added twice, and then still overwrite" {
  expect_added_twice(n => n)
  expect_added_twice(n => F64(n))
  expect_added_twice(n => F32(n))
}

test "entries are added onto the output's number one at a time" {
  is_batch = each(false, true)
  longest = each(0, 9)
  expect added(one_row<F64>([1.0; 2], longest), [1.0; 2], [1e16], is_batch) == [1e16]
  expect added(one_row<F32>([1.0; 2], longest), [1.0; 2], [16777216.0], is_batch) == [16777216.0]
  expect added(one_row<Int>([1; 2], longest), [1; 2], [16777216], is_batch) == [16777218]
}

fn expect_uneven_rows<T: Entry>(options: Options, is_batch: Bool, number: fn(Int) -> T) {
  var row_starts: List<Int> = [0], columns = List<u32>()
  for row in 0..20 {
    for column in 0..row % 5 { columns.push(u32(column)) }
    row_starts.push(columns.size)
  }

  matrix = Matrix.from_csr(4, row_starts, columns, columns.map(_ => number(1)), options)
  held = List.filled_by(20, row => number(10_000 * (row + 1)))
  expect added(matrix, [1, 10, 100, 1000].map(number), held, is_batch)
    == List.filled_by(20, row => number(10_000 * (row + 1) + [0, 1, 11, 111, 1111][row % 5]))
}

test "uneven rows are each added onto their own number" {
  is_batch = each(false, true)
  options = each(Options {}, Options { max_move: 0 }, Options { longest_sliced: 3 })
  expect_uneven_rows(options, is_batch, n => n)
  expect_uneven_rows(options, is_batch, n => F64(n))
  expect_uneven_rows(options, is_batch, n => F32(n))
}

test "padding neither takes the sign from an output's -0, nor loses its number to an infinity" {
  is_batch = each(false, true)

  // Row 1 is empty, and padding reads column 0.
  matrix = Matrix<F64>.from_csr(2, [0, 2, 2, 3, 4], [0, 1, 1, 1], [1.0, 1.0, -1.0, 1.0])
  load = each(0.0, 1.0, -1.0, F64.infinity())
  expect bits(added(matrix, [load, 0.0], [-0.0; 4], is_batch)) == bits([load, -0.0, -0.0, 0.0])
  expect added(matrix, [load, 2.0], [5.0, 6.0, 7.0, 8.0], is_batch) == [load + 7.0, 6.0, 5.0, 10.0]
}

fn expect_added_floats<T: Entry + Float + Bits>(seed: u8, narrow: fn(F64) -> T) {
  zeros = sim.one_of([0, 4, 7, 8])
  given = any_matrix(seed, () => narrow(float_or_zero(zeros, -0.0)))
  matrix = any_packing().pack(given)
  input = List.filled_by(given.column_count, _ => narrow(float_or_zero(zeros, 0.0)))
  held = List.filled_by(given.row_count(), _ => narrow(float_or_zero(zeros, -0.0)))
  expect bits(added(matrix, input, held)) == bits(given.product_onto(input, held))
  expect bits(added(matrix, input, held.map(_ => narrow(0.0)))) == bits(matrix.multiply(input))
}

test "added floats have a plain loop's bits, and onto 0 they're the ordinary product" (seed: u8) {
  expect_added_floats(seed, x => x)
  expect_added_floats(seed, x => F32(x))
}

fn expect_many_added<T: Entry>(count: Int, number: fn(Int) -> T) {
  inputs = List.filled_by(count, k => [k, 1, 2].map(number))
  var outputs = List.filled_by(count, k => [100, k].map(number))
  two_by_three(number).add_products_onto(inputs, edit outputs)
  expect outputs == List.filled_by(count, k => [102 + 4 * k, k + 2].map(number))
}

test "each product goes onto its own output, however the inputs are shared out" {
  count = each(0, 1, 17, 35, 300)
  expect_many_added(count, n => n)
  expect_many_added(count, n => F64(n))
  expect_many_added(count, n => F32(n))
}

// The tests above compare single products with a plain matrix's.
fn expect_many_like_one<T: Entry + Bits>(given: Plain<T>, load: fn() -> T, start: fn() -> T) {
  matrix = any_packing().pack(given)
  count = Sim.below(sim.one_of([5, 5, 20]))
  inputs = List.filled_by(count, _ => List.filled_by(given.column_count, _ => load()))
  held = inputs.map(_ => List.filled_by(given.row_count(), _ => start()))
  var outputs = copy held, from_zero = inputs.map(_ => List<T>.filled(given.row_count(), 0))
  matrix.add_products_onto(inputs, edit outputs)
  matrix.add_products_onto(inputs, edit from_zero)
  for at, product in matrix.multiply_many(inputs) {
    expect bits(outputs[at]) == bits(added(matrix, inputs[at], held[at]))
    expect bits(from_zero[at]) == bits(product)
  }
}

test "adding many products is like adding each, and onto 0 it's like overwriting" (seed: u8) {
  (zeros, bit_count) = (sim.one_of([0, 4, 7, 8]), sim.one_of([15, 25, 35]))
  match seed % 3 {
    0 => expect_many_like_one(
      any_shape(seed, () => float_or_zero(zeros, -0.0)),
      () => float_or_zero(zeros, 0.0),
      () => float_or_zero(zeros, -0.0),
    )
    1 => expect_many_like_one(
      any_shape(seed, () => F32(float_or_zero(zeros, -0.0))),
      () => F32(float_or_zero(zeros, 0.0)),
      () => F32(float_or_zero(zeros, -0.0)),
    )
    else => expect_many_like_one(
      any_shape(seed, () => any_signed(bit_count)),
      () => any_signed(50 - bit_count),
      () => any_signed(62),
    )
  }
}

test "adding many products takes no second set of outputs" {
  (size, count) = (1024, 16)
  (row_starts, columns) = (List.filled_by(size + 1, at => at), List.filled_by(size, at => u32(at)))
  matrix = Matrix.pack(size, row_starts, columns, List.filled(size, 2), Options {}, 0)
  inputs = List.filled(count, List.filled(size, 3))

  // There's room for the outputs, and half as much again.
  are_added = tasks.isolated(tasks.Limits { memory: 12 * size * count }, () => {
    var outputs = List.filled(count, List.filled(size, 1))
    matrix.add_products_onto(inputs, edit outputs)
    outputs.all(output => output.all(number => number == 7))
  })

  expect are_added
}
