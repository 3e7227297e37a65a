// Tests that integer products and totals are exact up to the limits of an Int, and refused beyond.
import sim
import ./generators { any_int, any_matrix, any_shape }
import ./helpers { added, any_packing, expect_exact_or_refused, one_row }
import ./plain { exact_product, exact_product_onto }
import ./sliced { Matrix, Overflow }

fn dot(values: [Int], input: [Int], longest_sliced: Size) -> Int {
  one_row(values, longest_sliced).multiply(input)[0]
}

test "integers are exact right up to both ends of their range" {
  (low, high, longest) = (Int.min_value(), Int.max_value(), each(0, 9))
  expect dot([high - 1, 1], [1, 1], longest) == high
  expect dot([high, 1], [1, 1], longest) fails Overflow { input: 0, row: 0 }
  expect dot([low + 1, -1], [1, 1], longest) == low
  expect dot([low, -1], [1, 1], longest) fails Overflow { input: 0, row: 0 }
  expect dot([-1], [low], longest) fails Overflow { input: 0, row: 0 }
  expect dot([1 << 31, 1 << 31], [1 << 31, 1 << 31], longest) fails Overflow { input: 0, row: 0 }
}

test "only the final sum has to fit, even if the partial ones pass 128 bits" {
  (low, high, longest) = (Int.min_value(), Int.max_value(), each(0, 9))
  expect dot(
    [low, low, low, high, high, high, 3, 7],
    [low, low, low, low, low, low, low, 1],
    longest,
  ) == 7

  // This is 2^128, which is 0 in both 64 and 128 bits.
  expect dot([low; 4], [low; 4], longest) fails Overflow { input: 0, row: 0 }
}

test "overflow is judged by the refreshed values" {
  var matrix = Matrix<Int>.from_csr(1, [0, 1], [0], [1])
  matrix.refresh([1 << 62])
  expect matrix.multiply([2]) fails Overflow { input: 0, row: 0 }
  matrix.refresh([3])
  expect matrix.multiply([2]) == [6]
}

test "one large integer is noticed, in whichever part of a long input it is" {
  column = each(0, 8191, 8192, 19_999)
  matrix = Matrix<Int>.from_csr(20_000, [0, 1], [u32(column)], [2])
  var input = List.filled(20_000, 1)
  input[column] = 1 << 40
  expect matrix.multiply(input) == [1 << 41]
  input[column] = 1 << 62
  expect matrix.multiply(input) fails Overflow { input: 0, row: 0 }
}

test "an integer product is exact, or names the first row that doesn't fit" (seed: u8) {
  rarity = sim.one_of([3, 30, 300, 1_000_000])
  given = any_matrix(seed, () => any_int(rarity))
  input = List.filled_by(given.column_count, _ => any_int(rarity))
  matrix = any_packing().pack(given)
  expect_exact_or_refused(
    exact_product(given, input),
    List.filled(given.row_count(), 99),
    (edit output) => { matrix.multiply_into(input, edit output) },
  )
}

test "an integer total has to fit, and the product by itself needn't" {
  is_batch = each(false, true)
  (low, high) = (Int.min_value(), Int.max_value())
  matrix = one_row<Int>([1, 1], each(0, 9))
  expect added(matrix, [1, 1], [high - 2], is_batch) == [high]
  expect added(matrix, [1, 1], [high - 1], is_batch) fails Overflow { input: 0, row: 0 }
  expect added(matrix, [-1, -1], [low + 2], is_batch) == [low]
  expect added(matrix, [-1, -1], [low + 1], is_batch) fails Overflow { input: 0, row: 0 }
  expect added(matrix, [1, -1], [high], is_batch) == [high]
  expect added(matrix, [0, 0], [low], is_batch) == [low]
  expect added(matrix, [high, high], [low], is_batch) == [high - 1]
}

test "an added integer product is exact, or names the first total that doesn't fit" (seed: u8) {
  (rarity, held_rarity) = (sim.one_of([3, 30, 300, 1_000_000]), sim.one_of([2, 20, 1_000_000]))
  given = any_matrix(seed, () => any_int(rarity))
  matrix = any_packing().pack(given)
  input = List.filled_by(given.column_count, _ => any_int(rarity))
  held = List.filled_by(given.row_count(), _ => any_int(held_rarity))
  expect_exact_or_refused(exact_product_onto(given, input, held), held, (edit output) => {
    matrix.add_product_onto(input, edit output)
  })
}

test "with a few huge entries, each total is exact or the lowest misfit is named" (seed: u8) {
  var given = any_shape(seed, () => Sim.below(7) - 3)
  stiffness = sim.one_of([(1 << 31) - 1, 1_000_000_000_000, 1 << 62])
  for _ in 0..min(given.values.size, 1 + Sim.below(3)) {
    given.values[Sim.below(given.values.size)] = sim.one_of([stiffness, -stiffness])
  }

  // A support's term just fits, or just doesn't. One row may start at a limit.
  edge = Int.max_value() / stiffness
  input = List.filled_by(given.column_count, _ => sim.one_of([0, edge / 2, edge, -edge, edge + 1]))
  odd_row = Sim.below(2 * given.row_count() + 1)
  held = List.filled_by(given.row_count(), row => any_int(if row == odd_row { 1 } else { 1000 }))
  (matrix, is_batch) = (any_packing().pack(given), Sim.below(2) == 0)
  expect_exact_or_refused(exact_product_onto(given, input, held), held, (edit output) => {
    output = added(matrix, input, held, is_batch)
  })
}
