import sim
import tasks
import ./generators {
  any_backward_matrix, any_banded_matrix, any_f32, any_float, any_input, any_int, any_matrix,
  any_shape, any_signed, any_wide_matrix, float_or_zero, with_lengths,
}
import ./helpers {
  added, any_bands, any_options, any_packing, are_the_same, expect_exact, expect_exact_or_refused,
  expect_stored_alike, one_row, refusal, two_by_three,
}
import ./plain { Bits, Plain, bits, exact_product, exact_product_onto }

test "a small matrix" {
  matrix = two_by_three(n => F64(n))
  expect (matrix.row_count(), matrix.column_count(), matrix.entry_count()) == (2, 3, 3)
  expect matrix.multiply([1.0, 10.0, 100.0]) == [104.0, 20.0]
}

test "a matrix may have no rows or no columns" {
  expect Matrix<F64>.from_csr(2, [0], [], []).multiply([1.0, 2.0]).is_empty()
  expect Matrix<F64>.from_csr(0, [0, 0, 0], [], []).multiply([]) == [0.0, 0.0]
}

test "F64 products have the same bits as a plain matrix's" (seed: u8) {
  given = any_matrix(seed, any_float)
  input = List.filled_by(given.column_count, _ => any_float())
  var output = List.filled(given.row_count(), 99.0)
  matrix = any_packing().pack(given)
  matrix.multiply_into(input, edit output)
  expect bits(output) == bits(given.product(input))
  expect bits(matrix.multiply(input)) == bits(output)
}

test "F32 products have the same bits as a plain matrix's" (seed: u8) {
  given = any_matrix(seed, any_f32)
  input = List.filled_by(given.column_count, _ => any_f32())
  product = any_packing().pack(given).multiply(input)
  expect bits(product) == bits(given.product(input))
}

test "padding doesn't turn an infinity into a NaN, or spread it to another row" {
  infinity = F64.infinity()
  matrix = Matrix<F64>.from_csr(3, [0, 3, 4, 5, 5], [0, 1, 2, 1, 2], [1.0, 1.0, 1.0, 2.0, 3.0])
  expect matrix.multiply([infinity, 5.0, infinity]) == [infinity, 10.0, infinity, 0.0]
}

test "a 0 that the caller stored isn't padding" {
  expect Matrix<F64>.from_csr(1, [0, 1], [0], [0.0]).multiply([F64.infinity()])[0].is_nan()
}

test "arrays that aren't a matrix are refused" {
  expect Matrix<F64>.from_csr(1, [0, 1], [1], [1.0]) fails :bad_column(0)
  expect Matrix<F64>.from_csr(1, [0, 1], [0], []) fails WrongSize { argument: :values, .. }
}

test "of several mistakes in packing, the first is named" {
  expect refusal(() => Matrix<Int>.from_csr(3, [0, 2, 1, 2], [0, 9], [1]))
    == "row_starts[2] is wrong: they go from 0 to the number of entries, and never fall"
  expect refusal(() => Matrix<Int>.from_csr(3, [0, 1, 1, 2], [0, 9], [1]))
    == "columns[1] is outside the matrix"
  expect refusal(() => Matrix<Int>.from_csr(3, [0, 1, 1, 2], [0, 2], [1]))
    == "the list of values has a size of 1, and should have 2"
}

test "a vector of the wrong size is refused, and the output is left alone" {
  var output: List<F64> = [7.0, 7.0]
  expect two_by_three(n => F64(n)).multiply_into([1.0; 4], edit output) fails WrongSize {
    argument: :input(0),
    expected: 3,
    found: 4,
  }

  expect two_by_three(n => F64(n)).multiply_into([1.0; 3], edit output[..1]) fails WrongSize {
    argument: :output(0),
    expected: 2,
    found: 1,
  }

  expect output == [7.0, 7.0]
}

test "a matrix reports the layout that it has, which is within the limit" (seed: u8) {
  given = any_matrix(seed, any_float)
  options = any_options()
  matrix = any_bands(options).pack(given)
  order = matrix.sliced_rows()
  expect (order + matrix.long_rows()).sorted()
    == List.filled_by(given.row_count(), row => Size(row))

  unsorted = order.sorted()
  moves = List.filled_by(order.size, at => (unsorted.count(row => row < order[at]) - at).abs())
  expect matrix.farthest_move() == (moves.max() else 0)
  expect matrix.farthest_move() <= options.max_move

  widths = order.chunks(8).map(slice => slice.map(row => given.length(row)).max() else 0)
  expect matrix.padding() == 8 * widths.sum() - order.sum(row => given.length(row))
}

test "a higher limit buys less padding" {
  given = with_lengths(List.filled_by(32, row => [4, 3, 2, 1][row % 4]), 5, any_float)
  paddings = [0, 15, 31].map(limit => any_bands(Options { max_move: limit }).pack(given).padding())
  expect paddings == [48, 16, 0]
}

test "a row is long if it has more entries than the caller's limit" {
  given = with_lengths([3, 4, 0, 9], 5, any_float)
  matrix = any_bands(Options { longest_sliced: 3 }).pack(given)
  expect matrix.long_rows() == [1, 3] and matrix.sliced_rows() == [0, 2]
  expect matrix.padding() == 8 * 3 - 3
}

test "by default, a row is long if it's over eight times the mean of those with entries" {
  // Sixteen rows have entries, so with 15 in the last, the mean is 30 / 16.
  (last, expected) = each((15, 0), (16, 1))
  given = with_lengths(List.filled(50, 0) + List.filled(15, 1) + [last], 5, any_float)
  expect any_bands(Options {}).pack(given).long_rows().size == expected
}

test "a refreshed matrix has the new values' products, and the old layout" (seed: u8) {
  given = any_matrix(seed, any_float)
  var matrix = any_packing().pack(given)
  layout = copy matrix.layout
  for _ in 0..2 {
    changed = Plain { ..given, values: given.values.map(_ => any_float()) }
    matrix.refresh(changed.values)
    input = List.filled_by(given.column_count, _ => any_float())
    expect bits(matrix.multiply(input)) == bits(changed.product(input))
    expect are_the_same(matrix.layout, layout)
  }
}

test "a refresh with the wrong number of values changes nothing" {
  var matrix = two_by_three(n => F64(n))
  expect matrix.refresh(List.filled(each(0, 2, 4), 9.0)) fails WrongSize { expected: 3, .. }
  expect matrix.multiply([1.0, 10.0, 100.0]) == [104.0, 20.0]
}

test "an integer product is exact, or names the first row that doesn't fit" (seed: u8) {
  rarity = sim.one_of([3, 30, 300, 1_000_000])
  given = any_matrix(seed, () => any_int(rarity))
  input = List.filled_by(given.column_count, _ => any_int(rarity))
  matrix = any_packing().pack(given)
  expect_exact_or_refused(
    exact_product(given, input),
    List.filled(given.row_count(), 99),
    (edit output) => { matrix.multiply_into(input, edit output) },
  )
}

fn dot(values: [Int], input: [Int], longest_sliced: Size) -> Int {
  one_row(values, longest_sliced).multiply(input)[0]
}

test "integers are exact right up to both ends of their range" {
  (low, high, longest) = (Int.min_value(), Int.max_value(), each(0, 9))
  expect dot([high - 1, 1], [1, 1], longest) == high
  expect dot([high, 1], [1, 1], longest) fails Overflow { input: 0, row: 0 }
  expect dot([low + 1, -1], [1, 1], longest) == low
  expect dot([low, -1], [1, 1], longest) fails Overflow { input: 0, row: 0 }
  expect dot([-1], [low], longest) fails Overflow { input: 0, row: 0 }
  expect dot([1 << 31, 1 << 31], [1 << 31, 1 << 31], longest) fails Overflow { input: 0, row: 0 }
}

test "only the final sum has to fit, even if the partial ones pass 128 bits" {
  (low, high, longest) = (Int.min_value(), Int.max_value(), each(0, 9))
  expect dot(
    [low, low, low, high, high, high, 3, 7],
    [low, low, low, low, low, low, low, 1],
    longest,
  ) == 7

  // This is 2^128, which is 0 in both 64 and 128 bits.
  expect dot([low; 4], [low; 4], longest) fails Overflow { input: 0, row: 0 }
}

test "overflow is judged by the refreshed values" {
  var matrix = Matrix<Int>.from_csr(1, [0, 1], [0], [1])
  matrix.refresh([1 << 62])
  expect matrix.multiply([2]) fails Overflow { input: 0, row: 0 }
  matrix.refresh([3])
  expect matrix.multiply([2]) == [6]
}

test "many float products each have the same bits as a plain matrix's" (seed: u8) {
  given = any_matrix(seed, any_float)
  inputs = List.filled_by(Sim.below(19), _ => List.filled_by(given.column_count, _ => any_float()))
  var outputs = List.filled(inputs.size, List.filled(given.row_count(), 99.0))
  any_packing().pack(given).multiply_many_into(inputs, edit outputs)
  for at, input in inputs { expect bits(outputs[at]) == bits(given.product(input)) }
}

test "many integer products are each exact" (seed: u8) {
  // These products need more bits than a float has.
  given = any_matrix(seed, () => Sim.below(1 << 28) - (1 << 27))
  inputs = List.filled_by(Sim.below(11), _ => {
    List.filled_by(given.column_count, _ => Sim.below(1 << 29))
  })

  outputs = any_packing().pack(given).multiply_many(inputs)
  expect outputs.size == inputs.size
  for at, input in inputs { expect_exact(outputs[at], exact_product(given, input)) }
}

test "with many inputs, padding is still harmless when all of them are infinite" {
  infinity = F64.infinity()
  matrix = Matrix<F64>.from_csr(2, [0, 2, 3, 3], [0, 1, 1], [1.0, 1.0, -2.0])
  outputs = matrix.multiply_many(List.filled(each(3, 8, 19), List.filled(2, infinity)))
  expect outputs.all(output => output == [infinity, -infinity, 0.0])
}

test "one bad vector among many is named, and no output changes" {
  matrix = Matrix<Int>.from_csr(1, [0, 1, 2], [0, 0], [1, 2])
  var inputs = List.filled(12, List.filled(1, 5)), outputs = List.filled(12, List.filled(2, 99))
  expect matrix.multiply_many_into(inputs[..11], edit outputs) fails WrongSize {
    argument: :outputs,
    expected: 11,
    found: 12,
  }

  inputs[11] = [1 << 62]
  expect matrix.multiply_many_into(inputs, edit outputs) fails Overflow { input: 11, row: 1 }
  inputs[10] = []
  expect matrix.multiply_many_into(inputs, edit outputs) fails WrongSize {
    argument: :input(10),
    expected: 1,
    found: 0,
  }

  outputs[9].push(99)
  expect matrix.multiply_many_into(inputs, edit outputs) fails WrongSize {
    argument: :output(9),
    expected: 2,
    found: 3,
  }

  expect outputs.all(output => output.all(number => number == 99))
}

expect "{WrongSize { argument: :input(3), expected: 5, found: 4 }}"
  == "input 3 has a size of 4, and should have 5"

expect "{Overflow { input: 2, row: 7 }}" == "row 7 of product 2 doesn't fit in 64 bits"

test "each output belongs to its own input, however the inputs are shared out" {
  matrix = Matrix<Int>.from_csr(2, [0, 2, 3], [0, 1, 1], [1, 1000, -1])
  count = each(0, 1, 9, 128, 129, 300)
  inputs: List<List<Int>> = List.filled_by(count, at => [at, 2 * at].list())
  expect matrix.multiply_many(inputs) == List.filled_by(count, at => [2001 * at, -2 * at].list())
}

test "many products, of a matrix with no rows or no columns" {
  no_rows = Matrix<Int>.from_csr(1, [0], [], [])
  expect no_rows.multiply_many([[1], [2]]) == [[], []]
  no_columns = Matrix<Int>.from_csr(0, [0, 0], [], [])
  expect no_columns.multiply_many([[], []]) == [[0], [0]]
}

test "a row may span more columns than 16 bits can count" {
  last = each(65_533, 65_540, 65_541, 65_542)
  columns: List<u32> = [u32(last - 1), u32(last), 6, 7]

  // With spare columns at the end, these are blocks of two.
  column_count = last + each(1, 9)
  matrix = Matrix<Int>.from_csr(column_count, [0, 3, 4], columns, [1, -2, 1_000_000, 2])
  input = List.filled_by(column_count, column => column)
  expected: List<Int> = [6_000_000 - last - 1, 14]
  expect matrix.multiply(input) == expected
  expect matrix.multiply_many(List.filled(3, input)) == List.filled(3, expected)
}

test "integers on either side of 32 bits are exact, as values and as inputs" {
  edge = 1 << 31
  value = each(edge - 1, edge, -edge + 1, -edge, -edge - 1)
  load = each(edge - 1, edge, -edge + 1, -edge, -edge - 1)

  // A list's last few items are scanned apart from the rest.
  column = each(0, 8)
  matrix = Matrix<Int>.from_csr(9, [0, 1], [u32(column)], [value])
  var input = List.filled(9, 1)
  input[column] = load
  expect matrix.multiply(input) == [value * load]
  expect matrix.multiply_many([List.filled(9, 1), input]) == [[value], [value * load]]
}

test "a refresh can take integers from small to large, and back" (seed: u8) {
  given = any_matrix(seed, () => Sim.below(9))
  var matrix = any_packing().pack(given)
  for rarity in [20, 1_000_000, 2, 20, 100] {
    values =
      given.values.map(_ => (Sim.below(9) - 4) * if Sim.below(rarity) == 0 { 1 << 40 } else { 1 })
    matrix.refresh(values)
    expect_stored_alike(matrix.values, Values.new(matrix.layout, values))
    scale = sim.one_of([1, 1 << 10])
    inputs = List.filled_by(3, _ => List.filled_by(given.column_count, _ => scale * Sim.below(9)))
    expected = inputs.map(input => exact_product(Plain { ..given, values }, input))
    expect_exact(matrix.multiply(inputs[0]), expected[0])
    outputs = matrix.multiply_many(inputs)
    expect outputs.size == inputs.size
    for at, output in outputs { expect_exact(output, expected[at]) }
  }
}

test "many products of a banded matrix have the same bits as a plain matrix's" (size: u8) {
  given = any_banded_matrix(size, any_float)
  inputs =
    List.filled_by(2 + Sim.below(3), _ => List.filled_by(given.column_count, _ => any_float()))
  var outputs = List.filled(inputs.size, List.filled(given.row_count(), 99.0))
  matrix = any_bands(Options { ..any_options(), longest_sliced: sim.one_of([20, 20, 20, 3, 99]) })
    .pack(given)
  matrix.multiply_many_into(inputs, edit outputs)
  for at, input in inputs { expect bits(outputs[at]) == bits(given.product(input)) }
}

test "many F32 products each have the same bits as a plain matrix's" (seed: u8) {
  given = any_matrix(seed, any_f32)
  inputs = List.filled_by(Sim.below(35), _ => List.filled_by(given.column_count, _ => any_f32()))
  outputs = any_packing().pack(given).multiply_many(inputs)
  for at, input in inputs { expect bits(outputs[at]) == bits(given.product(input)) }
}

test "a window slides over a long matrix, and starts afresh for each batch" {
  // Row r reads columns r and r + 1, but for row 50, which reads every third one.
  var given = Plain<Int> { column_count: 201, row_starts: [0], columns: [], values: [] }
  for row in 0..200 {
    given.columns.extend(
      if row == 50 {
        List.filled_by(67, k => u32(3 * k))
      } else {
        List.filled_by(2, k => u32(row + k))
      }
    )
    given.row_starts.push(given.columns.size)
  }

  given.values = List.filled_by(given.columns.size, at => at % 7 - 3)
  matrix = Matrix.pack(201, given.row_starts, given.columns, given.values, Options {}, 0)
  expect matrix.long_rows() == [50] and matrix.layout.route.stops.all(stop => stop.size() <= 32)

  // With this many, a part has two batches.
  inputs = List.filled_by(130, at => List.filled_by(201, column => at * column % 11))
  outputs = matrix.multiply_many(inputs)
  for at in [0, 7, 8, 15, 129] { expect_exact(outputs[at], exact_product(given, inputs[at])) }
}

test "one large integer is noticed, in whichever part of a long input it is" {
  column = each(0, 8191, 8192, 19_999)
  matrix = Matrix<Int>.from_csr(20_000, [0, 1], [u32(column)], [2])
  var input = List.filled(20_000, 1)
  input[column] = 1 << 40
  expect matrix.multiply(input) == [1 << 41]
  input[column] = 1 << 62
  expect matrix.multiply(input) fails Overflow { input: 0, row: 0 }
}

// Takes the first input by each call for one product, and all of them by the call for many.
fn expect_by_every_call<T: Entry>(
  matrix: Matrix<T>,
  inputs: [List<T>],
  is_right: fn([T], [T]) -> Bool,
) {
  var output = List<T>.filled(matrix.row_count(), 0)
  matrix.multiply_into(inputs[0], edit output)
  expect is_right(inputs[0], output)
  expect is_right(inputs[0], matrix.multiply(inputs[0]))
  for at, product in matrix.multiply_many(inputs) { expect is_right(inputs[at], product) }
}

// The unused columns hold NaNs, which only padding can meet.
fn expect_plain_floats<T: Entry + Float + Bits>(given: Plain<T>, narrow: fn(F64) -> T) {
  unused = narrow(F64.infinity() - F64.infinity())
  inputs = List.filled_by(2, _ => any_input(given, unused, () => narrow(any_float())))
  expect_by_every_call(any_packing().pack(given), inputs, (input, output) => {
    bits(output) == bits(given.product(input))
  })
}

// Values and inputs each may or may not fit in 32 bits, but no product overflows.
fn expect_exact_integers(pattern: Plain<Int>) {
  (value_bits, load_bits) = sim.one_of([(20, 20), (35, 15), (15, 35)])
  given = Plain { ..pattern, values: pattern.values.map(_ => any_signed(value_bits)) }
  inputs = List.filled_by(2, _ => any_input(given, 1, () => any_signed(load_bits)))
  expect_by_every_call(any_packing().pack(given), inputs, (input, output) => {
    output.map(number => some(number)) == exact_product(given, input)
  })
}

test "products are plain where a band spans more than 65,536 columns" (seed: u8) {
  match seed % 3 {
    0 => expect_plain_floats(any_wide_matrix(seed, any_float), x => x)
    1 => expect_plain_floats(any_wide_matrix(seed, any_f32), x => F32(x))
    else => expect_exact_integers(any_wide_matrix(seed, () => 0))
  }
}

test "products are plain where the columns run against the order of the rows" (size: u8) {
  match size % 3 {
    0 => expect_plain_floats(any_backward_matrix(size, any_float), x => x)
    1 => expect_plain_floats(any_backward_matrix(size, any_f32), x => F32(x))
    else => expect_exact_integers(any_backward_matrix(size, () => 0))
  }
}

test "inputs that are passed the wrong way round are refused without filling memory" {
  size = 2000
  matrix = Matrix<F64>.from_csr(size, List.filled(size + 1, 0), [], [])

  // Three patterns, as a list for each column. Their products would take 32 MB.
  inputs = List.filled(size, List.filled(3, 1.0))
  limits = tasks.Limits { memory: 1 << 20 }
  expect tasks.isolated(limits, () => matrix.multiply_many(inputs)) fails WrongSize {
    argument: :input(0),
    expected: 2000,
    found: 3,
  }
}

type Mistake = short_list | long_list | too_large
type Refusable = from_csr | multiply | multiply_many | multiply_many_into

// The calls that aren't here are `multiply_into`, which never allocates, and `refresh`, which would
// need a copy of the matrix inside the limit.
test "a refused call takes less memory than one product would" (call: Refusable, mistake: Mistake) {
  // The one entry is in the last row.
  row_count = 2048
  row_starts = List.filled(row_count, 0) + [1]
  matrix = Matrix<Int>.from_csr(1, row_starts, [0], [2])
  wrong: List<Int> = match mistake {
    :short_list => []
    :long_list => [1, 1]
    :too_large => [1 << 62]
  }

  var inputs = List.filled(1 + Sim.below(20), List.filled(1, 1))
  inputs[Sim.below(inputs.size)] = wrong
  is_refused = tasks.isolated(tasks.Limits { memory: 8 * row_count - 1 }, () => {
    {
      match call {
        :from_csr if mistake == :too_large => _ = Matrix<Int>.from_csr(1, row_starts, [1], [2])
        :from_csr => _ = Matrix<Int>.from_csr(1, row_starts, [0], wrong)
        :multiply => _ = matrix.multiply(wrong)
        :multiply_many => _ = matrix.multiply_many(inputs)
        :multiply_many_into => {
          var outputs = inputs.map(_ => List<Int>())
          matrix.multiply_many_into(inputs, edit outputs)
        }
      }

      false
    } catch _ {
      true
    }
  })

  expect is_refused
}

test "setting one entry gives the new values' products, however large it is" (seed: u8) {
  var given = any_matrix(seed, () => Sim.below(9)), matrix = any_packing().pack(given)
  places = matrix.layout.places()
  for _ in 0..min(given.values.size, 4) {
    entry = Sim.below(given.values.size)
    row = given.row_starts.partition_point(start => start <= entry) - 1
    given.values[entry] = sim.one_of([-5, (1 << 31) - 1, 1 << 31, Int.min_value()])
    matrix.set(row, places[row], entry, Peaks.new(given.values), given.values)
    input = List.filled_by(given.column_count, _ => Sim.below(3))
    expect_exact_or_refused(exact_product(given, input), [], (edit output) => {
      output = matrix.multiply(input)
    })
  }
}

fn expect_added_twice<T: Entry>(number: fn(Int) -> T) {
  (matrix, input) = (two_by_three(number), [1, 10, 100].map(number))
  var output = [5, -7].map(number)
  matrix.add_product_onto(input, edit output)
  expect output == [109, 13].map(number)
  matrix.add_product_onto(input, edit output)
  expect output == [213, 33].map(number)
  matrix.multiply_into(input, edit output)
  expect output == [104, 20].map(number)
}

test "a product can be added twice, and then still overwrite" {
  expect_added_twice(n => n)
  expect_added_twice(n => F64(n))
  expect_added_twice(n => F32(n))
}

test "entries are added onto the output's number one at a time" {
  is_batch = each(false, true)
  longest = each(0, 9)
  expect added(one_row<F64>([1.0; 2], longest), [1.0; 2], [1e16], is_batch) == [1e16]
  expect added(one_row<F32>([1.0; 2], longest), [1.0; 2], [16777216.0], is_batch) == [16777216.0]
  expect added(one_row<Int>([1; 2], longest), [1; 2], [16777216], is_batch) == [16777218]
}

fn expect_uneven_rows<T: Entry>(options: Options, is_batch: Bool, number: fn(Int) -> T) {
  var row_starts: List<Int> = [0], columns = List<u32>()
  for row in 0..20 {
    for column in 0..row % 5 { columns.push(u32(column)) }
    row_starts.push(columns.size)
  }

  matrix = Matrix.from_csr(4, row_starts, columns, columns.map(_ => number(1)), options)
  held = List.filled_by(20, row => number(10_000 * (row + 1)))
  expect added(matrix, [1, 10, 100, 1000].map(number), held, is_batch)
    == List.filled_by(20, row => number(10_000 * (row + 1) + [0, 1, 11, 111, 1111][row % 5]))
}

test "uneven rows are each added onto their own number" {
  is_batch = each(false, true)
  options = each(Options {}, Options { max_move: 0 }, Options { longest_sliced: 3 })
  expect_uneven_rows(options, is_batch, n => n)
  expect_uneven_rows(options, is_batch, n => F64(n))
  expect_uneven_rows(options, is_batch, n => F32(n))
}

fn expect_wrong_output<T: Entry>(number: fn(Int) -> T) {
  var output = [5, -7, 9].map(number)
  expect two_by_three(number)
    .add_product_onto([1, 10, 100].map(number), edit output) fails WrongSize {
      argument: :output(0),
      expected: 2,
      found: 3,
    }

  expect output == [5, -7, 9].map(number)
}

test "nothing is added onto an output of the wrong size" {
  expect_wrong_output(n => n)
  expect_wrong_output(n => F64(n))
  expect_wrong_output(n => F32(n))
}

test "padding neither takes the sign from an output's -0, nor loses its number to an infinity" {
  is_batch = each(false, true)

  // Row 1 is empty, and padding reads column 0.
  matrix = Matrix<F64>.from_csr(2, [0, 2, 2, 3, 4], [0, 1, 1, 1], [1.0, 1.0, -1.0, 1.0])
  load = each(0.0, 1.0, -1.0, F64.infinity())
  expect bits(added(matrix, [load, 0.0], [-0.0; 4], is_batch)) == bits([load, -0.0, -0.0, 0.0])
  expect added(matrix, [load, 2.0], [5.0, 6.0, 7.0, 8.0], is_batch) == [load + 7.0, 6.0, 5.0, 10.0]
}

fn expect_added_floats<T: Entry + Float + Bits>(seed: u8, narrow: fn(F64) -> T) {
  zeros = sim.one_of([0, 4, 7, 8])
  given = any_matrix(seed, () => narrow(float_or_zero(zeros, -0.0)))
  matrix = any_packing().pack(given)
  input = List.filled_by(given.column_count, _ => narrow(float_or_zero(zeros, 0.0)))
  held = List.filled_by(given.row_count(), _ => narrow(float_or_zero(zeros, -0.0)))
  expect bits(added(matrix, input, held)) == bits(given.product_onto(input, held))
  expect bits(added(matrix, input, held.map(_ => narrow(0.0)))) == bits(matrix.multiply(input))
}

test "added floats have a plain loop's bits, and onto 0 they're the ordinary product" (seed: u8) {
  expect_added_floats(seed, x => x)
  expect_added_floats(seed, x => F32(x))
}

test "an added integer product is exact, or names the first total that doesn't fit" (seed: u8) {
  (rarity, held_rarity) = (sim.one_of([3, 30, 300, 1_000_000]), sim.one_of([2, 20, 1_000_000]))
  given = any_matrix(seed, () => any_int(rarity))
  matrix = any_packing().pack(given)
  input = List.filled_by(given.column_count, _ => any_int(rarity))
  held = List.filled_by(given.row_count(), _ => any_int(held_rarity))
  expect_exact_or_refused(exact_product_onto(given, input, held), held, (edit output) => {
    matrix.add_product_onto(input, edit output)
  })
}

test "an integer total has to fit, and the product by itself needn't" {
  is_batch = each(false, true)
  (low, high) = (Int.min_value(), Int.max_value())
  matrix = one_row<Int>([1, 1], each(0, 9))
  expect added(matrix, [1, 1], [high - 2], is_batch) == [high]
  expect added(matrix, [1, 1], [high - 1], is_batch) fails Overflow { input: 0, row: 0 }
  expect added(matrix, [-1, -1], [low + 2], is_batch) == [low]
  expect added(matrix, [-1, -1], [low + 1], is_batch) fails Overflow { input: 0, row: 0 }
  expect added(matrix, [1, -1], [high], is_batch) == [high]
  expect added(matrix, [0, 0], [low], is_batch) == [low]
  expect added(matrix, [high, high], [low], is_batch) == [high - 1]
}

fn expect_many_added<T: Entry>(count: Int, number: fn(Int) -> T) {
  inputs = List.filled_by(count, k => [k, 1, 2].map(number))
  var outputs = List.filled_by(count, k => [100, k].map(number))
  two_by_three(number).add_products_onto(inputs, edit outputs)
  expect outputs == List.filled_by(count, k => [102 + 4 * k, k + 2].map(number))
}

test "each product goes onto its own output, however the inputs are shared out" {
  count = each(0, 1, 17, 35, 300)
  expect_many_added(count, n => n)
  expect_many_added(count, n => F64(n))
  expect_many_added(count, n => F32(n))
}

fn expect_wrong_lists<T: Entry>(number: fn(Int) -> T) {
  (matrix, input) = (two_by_three(number), [1, 10, 100].map(number))
  held = [[5, -7].map(number), [6, 8].map(number), [5, -7, 9].map(number)]
  var outputs = copy held
  expect matrix.add_products_onto([input, input], edit outputs[..1]) fails WrongSize {
    argument: :outputs,
    expected: 2,
    found: 1,
  }

  expect matrix.add_products_onto([input, [1, 10].map(number)], edit outputs[..2]) fails WrongSize {
    argument: :input(1),
    expected: 3,
    found: 2,
  }

  expect matrix.add_products_onto([input, input, input], edit outputs) fails WrongSize {
    argument: :output(2),
    expected: 2,
    found: 3,
  }

  expect outputs == held
}

test "if one size among many is wrong, no product is added" {
  expect_wrong_lists(n => n)
  expect_wrong_lists(n => F64(n))
  expect_wrong_lists(n => F32(n))
}

test "if one total among many doesn't fit, the first is named, and no product is added" {
  var held = List.filled(20, List.filled(2, 5))
  (held[11][1], held[19][0]) = (Int.max_value() - 1, Int.max_value())
  var outputs = copy held
  expect two_by_three(n => n)
    .add_products_onto(List.filled(20, List.filled(3, 1)), edit outputs) fails Overflow {
      input: 11,
      row: 1,
    }

  expect outputs == held
}

fn many_onto_zeros(inputs: [List<Int>], output_sizes: [Int], is_added: Bool) {
  matrix = Matrix<Int>.from_csr(1, [0, 1], [0], [2])
  var outputs = output_sizes.map(size => List.filled(size, 0))
  if is_added {
    matrix.add_products_onto(inputs, edit outputs)
  } else {
    matrix.multiply_many_into(inputs, edit outputs)
  }
}

test "among many, the count of outputs is named first, and then the first position's mistake" {
  is_added = each(false, true)
  expect many_onto_zeros([[1 << 62], [1, 2]], [1, 1], is_added) fails Overflow { input: 0, row: 0 }
  expect many_onto_zeros([[1, 2], [1 << 62]], [1, 1], is_added) fails WrongSize {
    argument: :input(0),
    expected: 1,
    found: 2,
  }

  expect many_onto_zeros([[1, 2]], [2, 2], is_added) fails WrongSize { argument: :outputs, .. }
  expect many_onto_zeros([[1, 2]], [2], is_added) fails WrongSize { argument: :input(0), .. }
  expect many_onto_zeros([[1 << 62]], [0], is_added) fails WrongSize { argument: :output(0), .. }
}

// The tests above compare single products with a plain matrix's.
fn expect_many_like_one<T: Entry + Bits>(given: Plain<T>, load: fn() -> T, start: fn() -> T) {
  matrix = any_packing().pack(given)
  count = Sim.below(sim.one_of([5, 5, 20]))
  inputs = List.filled_by(count, _ => List.filled_by(given.column_count, _ => load()))
  held = inputs.map(_ => List.filled_by(given.row_count(), _ => start()))
  var outputs = copy held, from_zero = inputs.map(_ => List<T>.filled(given.row_count(), 0))
  matrix.add_products_onto(inputs, edit outputs)
  matrix.add_products_onto(inputs, edit from_zero)
  for at, product in matrix.multiply_many(inputs) {
    expect bits(outputs[at]) == bits(added(matrix, inputs[at], held[at]))
    expect bits(from_zero[at]) == bits(product)
  }
}

test "adding many products is like adding each, and onto 0 it's like overwriting" (seed: u8) {
  (zeros, bit_count) = (sim.one_of([0, 4, 7, 8]), sim.one_of([15, 25, 35]))
  match seed % 3 {
    0 => expect_many_like_one(
      any_shape(seed, () => float_or_zero(zeros, -0.0)),
      () => float_or_zero(zeros, 0.0),
      () => float_or_zero(zeros, -0.0),
    )
    1 => expect_many_like_one(
      any_shape(seed, () => F32(float_or_zero(zeros, -0.0))),
      () => F32(float_or_zero(zeros, 0.0)),
      () => F32(float_or_zero(zeros, -0.0)),
    )
    else => expect_many_like_one(
      any_shape(seed, () => any_signed(bit_count)),
      () => any_signed(50 - bit_count),
      () => any_signed(62),
    )
  }
}

test "adding many products takes no second set of outputs" {
  (size, count) = (1024, 16)
  (row_starts, columns) = (List.filled_by(size + 1, at => at), List.filled_by(size, at => u32(at)))
  matrix = Matrix.pack(size, row_starts, columns, List.filled(size, 2), Options {}, 0)
  inputs = List.filled(count, List.filled(size, 3))

  // There's room for the outputs, and half as much again.
  are_added = tasks.isolated(tasks.Limits { memory: 12 * size * count }, () => {
    var outputs = List.filled(count, List.filled(size, 1))
    matrix.add_products_onto(inputs, edit outputs)
    outputs.all(output => output.all(number => number == 7))
  })

  expect are_added
}

test "with a few huge entries, each total is exact or the lowest misfit is named" (seed: u8) {
  var given = any_shape(seed, () => Sim.below(7) - 3)
  stiffness = sim.one_of([(1 << 31) - 1, 1_000_000_000_000, 1 << 62])
  for _ in 0..min(given.values.size, 1 + Sim.below(3)) {
    given.values[Sim.below(given.values.size)] = sim.one_of([stiffness, -stiffness])
  }

  // A support's term just fits, or just doesn't. One row may start at a limit.
  edge = Int.max_value() / stiffness
  input = List.filled_by(given.column_count, _ => sim.one_of([0, edge / 2, edge, -edge, edge + 1]))
  odd_row = Sim.below(2 * given.row_count() + 1)
  held = List.filled_by(given.row_count(), row => any_int(if row == odd_row { 1 } else { 1000 }))
  (matrix, is_batch) = (any_packing().pack(given), Sim.below(2) == 0)
  expect_exact_or_refused(exact_product_onto(given, input, held), held, (edit output) => {
    output = added(matrix, input, held, is_batch)
  })
}
