// Tests a matrix's layout and its stored values. Its products are tested in products.tests,
// batches.tests, adding.tests, overflow.tests and refusals.tests.
import sim
import ./generators { any_float, any_matrix, with_lengths }
import ./helpers {
  any_bands, any_options, any_packing, are_the_same, expect_exact, expect_exact_or_refused,
  expect_stored_alike, two_by_three,
}
import ./plain { Plain, bits, exact_product }

test "a small matrix" {
  matrix = two_by_three(n => F64(n))
  expect (matrix.row_count(), matrix.column_count(), matrix.entry_count()) == (2, 3, 3)
  expect matrix.multiply([1.0, 10.0, 100.0]) == [104.0, 20.0]
}

test "a matrix reports the layout that it has, which is within the limit" (seed: u8) {
  given = any_matrix(seed, any_float)
  options = any_options()
  matrix = any_bands(options).pack(given)
  order = matrix.sliced_rows()
  expect (order + matrix.long_rows()).sorted()
    == List.filled_by(given.row_count(), row => Size(row))

  unsorted = order.sorted()
  moves = List.filled_by(order.size, at => (unsorted.count(row => row < order[at]) - at).abs())
  expect matrix.farthest_move() == (moves.max() else 0)
  expect matrix.farthest_move() <= options.max_move

  widths = order.chunks(8).map(slice => slice.map(row => given.length(row)).max() else 0)
  expect matrix.padding() == 8 * widths.sum() - order.sum(row => given.length(row))
}

test "a higher limit buys less padding" {
  given = with_lengths(List.filled_by(32, row => [4, 3, 2, 1][row % 4]), 5, any_float)
  paddings = [0, 15, 31].map(limit => any_bands(Options { max_move: limit }).pack(given).padding())
  expect paddings == [48, 16, 0]
}

test "a row is long if it has more entries than the caller's limit" {
  given = with_lengths([3, 4, 0, 9], 5, any_float)
  matrix = any_bands(Options { longest_sliced: 3 }).pack(given)
  expect matrix.long_rows() == [1, 3] and matrix.sliced_rows() == [0, 2]
  expect matrix.padding() == 8 * 3 - 3
}

test "by default, a row is long if it's over eight times the mean of those with entries" {
  // Sixteen rows have entries, so with 15 in the last, the mean is 30 / 16.
  (last, expected) = each((15, 0), (16, 1))
  given = with_lengths(List.filled(50, 0) + List.filled(15, 1) + [last], 5, any_float)
  expect any_bands(Options {}).pack(given).long_rows().size == expected
}

test "a window slides over a long matrix, and starts afresh for each batch" {
  // Row r reads columns r and r + 1, but for row 50, which reads every third one.
  var given = Plain<Int> { column_count: 201, row_starts: [0], columns: [], values: [] }
  for row in 0..200 {
    given.columns.extend(
      if row == 50 {
        List.filled_by(67, k => u32(3 * k))
      } else {
        List.filled_by(2, k => u32(row + k))
      }
    )
    given.row_starts.push(given.columns.size)
  }

  given.values = List.filled_by(given.columns.size, at => at % 7 - 3)
  matrix = Matrix.pack(201, given.row_starts, given.columns, given.values, Options {}, 0)
  expect matrix.long_rows() == [50] and matrix.layout.route.stops.all(stop => stop.size() <= 32)

  // With this many, a part has two batches.
  inputs = List.filled_by(130, at => List.filled_by(201, column => at * column % 11))
  outputs = matrix.multiply_many(inputs)
  for at in [0, 7, 8, 15, 129] { expect_exact(outputs[at], exact_product(given, inputs[at])) }
}

test "a refreshed matrix has the new values' products, and the old layout" (seed: u8) {
  given = any_matrix(seed, any_float)
  var matrix = any_packing().pack(given)
  layout = copy matrix.layout
  for _ in 0..2 {
    changed = Plain { ..given, values: given.values.map(_ => any_float()) }
    matrix.refresh(changed.values)
    input = List.filled_by(given.column_count, _ => any_float())
    expect bits(matrix.multiply(input)) == bits(changed.product(input))
    expect are_the_same(matrix.layout, layout)
  }
}

test "a refresh can take integers from small to large, and back" (seed: u8) {
  given = any_matrix(seed, () => Sim.below(9))
  var matrix = any_packing().pack(given)
  for rarity in [20, 1_000_000, 2, 20, 100] {
    values =
      given.values.map(_ => (Sim.below(9) - 4) * if Sim.below(rarity) == 0 { 1 << 40 } else { 1 })
    matrix.refresh(values)
    expect_stored_alike(matrix.values, Values.new(matrix.layout, values))
    scale = sim.one_of([1, 1 << 10])
    inputs = List.filled_by(3, _ => List.filled_by(given.column_count, _ => scale * Sim.below(9)))
    expected = inputs.map(input => exact_product(Plain { ..given, values }, input))
    expect_exact(matrix.multiply(inputs[0]), expected[0])
    outputs = matrix.multiply_many(inputs)
    expect outputs.size == inputs.size
    for at, output in outputs { expect_exact(output, expected[at]) }
  }
}

test "setting one entry gives the new values' products, however large it is" (seed: u8) {
  var given = any_matrix(seed, () => Sim.below(9)), matrix = any_packing().pack(given)
  places = matrix.layout.places()
  for _ in 0..min(given.values.size, 4) {
    entry = Sim.below(given.values.size)
    row = given.row_starts.partition_point(start => start <= entry) - 1
    given.values[entry] = sim.one_of([-5, (1 << 31) - 1, 1 << 31, Int.min_value()])
    matrix.set(row, places[row], entry, Peaks.new(given.values), given.values)
    input = List.filled_by(given.column_count, _ => Sim.below(3))
    expect_exact_or_refused(exact_product(given, input), [], (edit output) => {
      output = matrix.multiply(input)
    })
  }
}
