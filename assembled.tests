import sim
import ./generators { any_contributions, any_f32, any_float, any_int }
import ./helpers { Packing, any_packing, are_the_same, assembled, expect_stored_alike, refusal }
import ./plain { Bits, Contributions, Plain, bits, first_misfit, float_sum, true_sum }

fn listed<T: Entry>(
  row_count: Int,
  column_count: Int,
  triples: [(u32, u32, T)],
) -> Contributions<T> {
  Contributions {
    row_count,
    column_count,
    rows: triples.map(one => one.0),
    columns: triples.map(one => one.1),
    values: triples.map(one => one.2),
  }
}

fn two_springs<T: Entry>(number: fn(Int) -> T) -> Contributions<T> {
  Contributions {
    row_count: 3,
    column_count: 3,
    rows: [1, 1, 2, 2, 0, 0, 1, 1],
    columns: [1, 2, 1, 2, 0, 1, 0, 1],
    values: [3, -3, -3, 3, 2, -2, -2, 2].map(number),
  }
}

fn symmetric(column_count: Int) -> Contributions<Int> {
  given = listed<Int>(3, column_count, [(0, 0, 4), (0, 1, 1), (1, 0, 2), (2, 1, 5)])
  Contributions { ..given, is_symmetric: true }
}

// Assembling.

fn expect_two_springs<T: Entry>(number: fn(Int) -> T) {
  var matrix = assembled(two_springs(number))
  expect (matrix.contribution_count(), matrix.entry_count(), matrix.padding()) == (8, 7, 17)
  expect matrix.multiply([1, 10, 100].map(number)) == [-18, -252, 270].map(number)
  expect matrix.refresh([0; 7].map(number)) fails WrongSize { expected: 8, found: 7, .. }
  expect matrix.multiply([1, 10, 100].map(number)) == [-18, -252, 270].map(number)
  matrix.refresh([1, -1, -1, 1, 4, -4, -4, 4].map(number))
  expect matrix.multiply([1, 10, 100].map(number)) == [-36, -54, 90].map(number)
}

test "two springs, in each kind of entry" {
  expect_two_springs(n => n)
  expect_two_springs(n => F64(n))
  expect_two_springs(n => F32(n))
}

test "a row's length counts entries, and not contributions" {
  expect assembled(two_springs(n => n), Options { longest_sliced: 3 }).long_rows().is_empty()
  var matrix = assembled(two_springs(n => n), Options { longest_sliced: 2 })
  expect matrix.long_rows() == [1] and matrix.padding() == 12

  // The last value for 7 wins.
  matrix.change([7, 3, 7], [9, 4, 12])
  expect matrix.multiply([1, 10, 100]) == [-18, -152, 370]
  expect matrix.long_rows() == [1] and matrix.sliced_rows() == [0, 2] and matrix.padding() == 12
}

test "contributions are added in order of number, and entries in order of column" {
  matrix = assembled(listed<F64>(2, 3, [
    (0, 2, 1.0),
    (0, 0, 1e16),
    (0, 1, -1e16),
    (1, 0, 1.0),
    (1, 0, 1e16),
    (1, 0, -1e16),
  ]))
  expect matrix.entry_count() == 4 and matrix.multiply([1.0; 3]) == [1.0, 0.0]
}

test "contributions that cancel still make an entry" {
  var matrix = assembled(listed<F64>(2, 2, [(0, 1, 5.0), (0, 1, -5.0), (1, 0, 2.0)]))
  product = matrix.multiply([1.0, F64.infinity()])
  expect matrix.entry_count() == 2 and product[0].is_nan() and product[1] == 2.0
  matrix.change([1], [-4.0])
  expect matrix.multiply([1.0, 10.0]) == [10.0, 2.0]
}

test "a repeated position is two entries if it's packed, and one if it's assembled" {
  infinity = F64.infinity()
  apart = Matrix<F64>.from_csr(1, [0, 2], [0, 0], [2.0, -1.0])
  expect apart.entry_count() == 2 and apart.multiply([infinity])[0].is_nan()
  merged = assembled(listed<F64>(1, 1, [(0, 0, 2.0), (0, 0, -1.0)]))
  expect merged.entry_count() == 1 and merged.multiply([infinity]) == [infinity]
}

test "a lone -0 is assembled as 0, and packed as -0" {
  var output: List<F64> = [-0.0]
  Matrix<F64>.from_csr(1, [0, 1], [0], [-0.0]).add_product_onto([1.0], edit output)
  expect bits(output) == bits([-0.0])
  assembled(listed<F64>(1, 1, [(0, 0, -0.0)])).add_product_onto([1.0], edit output)
  expect bits(output) == bits([0.0])
}

test "a symmetric matrix mirrors the contributions of both triangles, and is square" {
  matrix = assembled(symmetric(3))
  expect (matrix.contribution_count(), matrix.entry_count()) == (4, 5)
  expect matrix.multiply([1, 10, 100]) == [34, 503, 50]
  expect assembled(symmetric(4)) fails :not_square(3, 4)
}

test "a matrix may have no contributions, no rows, or 2^32 columns" {
  expect assembled(listed<Int>(3, 2, [])).multiply([1, 1]) == [0, 0, 0]
  expect assembled(listed<Int>(0, 0, [])).multiply([]).is_empty()
  expect assembled(listed<Int>(1, 1 << 32, [(0, 0xffff_ffff, 1), (0, 0, 1)])).entry_count() == 2
}

// Products.

test "an assembled matrix offers every product" {
  matrix = assembled(two_springs(n => n))
  inputs: List<List<Int>> = [[1, 10, 100], [1, 0, 0]]
  var outputs = List.filled(2, List.filled(3, 99))
  matrix.multiply_many_into(inputs, edit outputs)
  expect outputs == [[-18, -252, 270], [2, -2, 0]] and matrix.multiply_many(inputs) == outputs
  matrix.multiply_into(inputs[0], edit outputs[1])
  expect outputs[1] == outputs[0]
}

fn expect_hull_and_mooring<T: Entry>(number: fn(Int) -> T) {
  (hull, input) = (assembled(two_springs(number)), [1, 10, 100].map(number))
  var mooring = assembled(listed<T>(3, 3, [(2, 2, number(7))])), force = [-1, -2, -3].map(number)
  hull.add_product_onto(input, edit force)
  expect force == [-19, -254, 267].map(number)
  mooring.change([0], [number(4)])
  mooring.add_product_onto(input, edit force)
  expect force == [-19, -254, 667].map(number)

  var forces = List.filled(2, [-1, -2, -3].map(number))
  for part in [hull, mooring] { part.add_products_onto([input, input], edit forces) }
  expect forces == [force, force]
}

test "a hull's and a mooring's products add onto one force" {
  expect_hull_and_mooring(n => n)
  expect_hull_and_mooring(n => F64(n))
  expect_hull_and_mooring(n => F32(n))
}

test "an assembled matrix's total may be the highest Int, and no more" {
  (springs, high) = (assembled(two_springs(n => n)), Int.max_value())
  var output: List<Int> = [0, 0, high - 270]
  springs.add_product_onto([1, 10, 100], edit output)
  expect output == [-18, -252, high]
  output = [0, 0, high - 269]
  expect springs.add_product_onto([1, 10, 100], edit output) fails Overflow { input: 0, row: 2 }
  expect output == [0, 0, high - 269]
}

// Changes.

test "changes don't make an entry drift" {
  var matrix = assembled(listed<F64>(1, 1, [(0, 0, 0.1), (0, 0, 0.2)]))
  expect matrix.multiply([1.0]) == [0.30000000000000004]
  for value in [1e30, F64.infinity(), 0.1] { matrix.change([0], [value]) }
  expect matrix.multiply([1.0]) == [0.30000000000000004]
}

test "a change reaches the mirror position, and products are judged by its values" {
  var matrix = assembled(symmetric(3))
  matrix.change([3], [1 << 40])
  expect matrix.multiply([1, 10, 100]) == [34, 109951162777603, 10995116277760]
  expect matrix.multiply([0, 0, 1 << 23]) fails Overflow { input: 0, row: 1 }
}

test "a copy is its own matrix" {
  springs = assembled(two_springs(n => n))
  var stiffer = copy springs
  stiffer.change([0], [1_000_000_000_000])
  expect stiffer.multiply([1, 10, 100]) == [-18, 9_999_999_999_718, 270]
  expect springs.multiply([1, 10, 100]) == [-18, -252, 270]
}

test "a large integer that's changed back no longer slows the products" {
  var matrix = assembled(two_springs(n => n), Options { longest_sliced: each(0, 2, 3) })
  number = each(0..8)
  matrix.change([number], [1 << 60])
  matrix.change([number], [two_springs(n => n).values[number]])
  expect matrix.packed.values.bounds.overall == 5
  expect matrix.packed.values.bands.all(band => band.steps is :small(_))
}

// Refusals.

test "contributions that aren't a matrix are refused" {
  expect assembled(listed<Int>(2, 2, [(0, 0, 1), (0, 2, 1), (2, 0, 1)])) fails :outside(1)
  expect assembled(listed<Int>(-1, 2, [])) fails :bad_row_count(-1)
  expect assembled(listed<Int>(2, -1, [])) fails :bad_column_count(-1)
  given = two_springs(n => n)
  expect assembled(Contributions { ..given, columns: [0] }) fails :uneven_lists(8, 1)
  expect assembled(Contributions { ..given, values: [0] }) fails WrongSize {
    argument: :values,
    expected: 8,
    found: 1,
  }

  // It's refused before any room is made for these rows.
  expect assembled(listed<Int>(1 << 32, 1, [(0, 1, 1)])) fails :outside(0)
}

test "of several mistakes in assembling or changing, the first is named" {
  high = Int.max_value()
  expect refusal(() => assembled(listed<Int>(-1, -1, [])))
    == "a matrix has 0 to 4294967296 rows, and not -1"
  oblong = Contributions { ..listed<Int>(2, 3, [(0, 0, 1)]), values: [], is_symmetric: true }
  expect refusal(() => assembled(oblong)) == "a symmetric matrix is square, and not 2 by 3"

  given = listed<Int>(1, 1, [(0, 0, high), (0, 0, 1), (1, 0, 1)])
  expect refusal(() => assembled(Contributions { ..given, values: [high, 1] }))
    == "the list of values has a size of 2, and should have 3"
  expect refusal(() => assembled(given)) == "contribution 2 is outside the matrix"

  var springs = assembled(two_springs(n => n))
  expect refusal(() => springs.change([0, 8], [high, 0]))
    == "numbers[1] is 8, and no contribution has that number"
}

test "a change that's refused or empty changes nothing" {
  var matrix = assembled(two_springs(n => n))
  expect matrix.change([0, 8], [0, 0]) fails UnknownNumber { place: 1, number: 8 }
  expect matrix.change([0, 1], [0]) fails WrongSize { argument: :values, expected: 2, found: 1 }
  expect matrix.change([0, 0], [9, Int.max_value()]) fails EntryOverflow { row: 1, column: 1 }
  matrix.change([], [])
  expect matrix.multiply([1, 10, 100]) == [-18, -252, 270]

  // This adds up number 0 again, so it would show a refused value that had been kept.
  matrix.change([7], [2])
  expect matrix.multiply([1, 10, 100]) == [-18, -252, 270]
}

test "an assembled matrix refuses many products, and leaves the outputs alone" {
  (springs, is_added) = (assembled(two_springs(n => n)), each(false, true))
  (second, text) = each(
    ([0, 0, 1 << 62].list(), "row 1 of product 1 doesn't fit in 64 bits"),
    ([1, 10].list(), "input 1 has a size of 2, and should have 3"),
  )
  inputs: List<List<Int>> = [[1, 10, 100], second]
  var outputs = List.filled(2, List.filled(3, 7))
  expect refusal(() => {
    if is_added {
      springs.add_products_onto(inputs, edit outputs)
    } else {
      springs.multiply_many_into(inputs, edit outputs)
    }
  }) == text

  expect outputs == [[7, 7, 7], [7, 7, 7]]
}

test "a mirrored entry that doesn't fit is named by its lower row" {
  given = listed<Int>(3, 3, [(2, 1, Int.max_value()), (2, 1, 1)])
  expect assembled(Contributions { ..given, is_symmetric: true }) fails EntryOverflow {
    row: 1,
    column: 2,
  }
}

test "only an integer entry's final sum has to fit" {
  high = Int.max_value()
  triples: List<(u32, u32, Int)> = [(0, 0, 1), (1, 1, high), (1, 1, 1), (1, 1, -1)]
  var matrix = assembled(listed(2, 2, triples))
  expect matrix.multiply([1, 1]) == [1, high]
  expect matrix.change([0, 3], [5, 0]) fails EntryOverflow { row: 1, column: 1 }
  expect matrix.refresh([5, high, 1, 0]) fails EntryOverflow { row: 1, column: 1 }
  expect matrix.multiply([1, 1]) == [1, high]
  matrix.change([3, 2], [0, 0])
  expect matrix.multiply([1, 1]) == [1, high]
  expect assembled(listed(2, 2, triples[..3])) fails EntryOverflow { row: 1, column: 1 }
}

test "an integer entry may be the lowest Int, but can't wrap round to fit" {
  low = Int.min_value()
  expect assembled(listed<Int>(1, 1, [(0, 0, low + 1), (0, 0, -1)])).multiply([1]) == [low]
  expect assembled(listed<Int>(1, 1, [(0, 0, low), (0, 0, each(-1, low))])) fails EntryOverflow {
    row: 0,
    column: 0,
  }
}

expect "{EntryOverflow { row: 2, column: 7 }}"
  == "the entry at row 2, column 7 doesn't fit in 64 bits"

// Generated contributions, against the plain model.

// The two also have to store their values alike, so that their products are equally fast.
fn expect_as_packed<T: Entry + Bits>(
  matrix: AssembledMatrix<T>,
  summed: Plain<T>,
  packing: Packing,
  load: fn() -> T,
) {
  new = packing.pack(summed)
  expect are_the_same(matrix.packed.layout, new.layout)
  expect (matrix.row_count(), matrix.column_count(), matrix.entry_count())
    == (summed.row_count(), summed.column_count, summed.values.size)
  expect (matrix.padding(), matrix.farthest_move()) == (new.padding(), new.farthest_move())
  expect matrix.sliced_rows() == new.sliced_rows() and matrix.long_rows() == new.long_rows()

  expect_stored_alike(matrix.packed.values, new.values)

  input = List.filled_by(summed.column_count, _ => load())
  expect answer(() => matrix.multiply(input)) == answer(() => new.multiply(input))
  expect answer(() => matrix.multiply_many([input])[0]) == answer(() => new.multiply(input))
}

type Answer = product(List<u64>) | overflow(Size)

fn answer<T: Bits>(call: fn() -> List<T> fails WrongSize | Overflow) -> Answer {
  product = call() catch Overflow(e) { return :overflow(e.row) }
  :product(bits(product))
}

fn int_sum(values: [Int]) -> Int { true_sum(values) else panic("the entry doesn't fit") }

fn misfit_in<E>(call: fn() fails E | EntryOverflow) -> (Int, Int)? {
  call() catch EntryOverflow(e) { return (e.row, e.column) }
  none
}

test "an assembled matrix of floats is the one that's packed from its sums" (seed: u8) {
  packing = any_packing()
  if Sim.below(2) == 0 {
    given = any_contributions(seed, any_float)
    expect_as_packed(packing.assemble(given), given.summed(float_sum), packing, any_float)
  } else {
    given = any_contributions(seed, any_f32)
    expect_as_packed(packing.assemble(given), given.summed(float_sum), packing, any_f32)
  }
}

test "integer entries are true sums, or the first that doesn't fit is named" (seed: u8) {
  (packing, rarity) = (any_packing(), sim.one_of([3, 30, 300]))
  given = any_contributions(seed, () => any_int(rarity))
  if first_misfit(given) is some(first) {
    expect misfit_in(() => { _ = packing.assemble(given) }) == first
  } else {
    expect_as_packed(packing.assemble(given), given.summed(int_sum), packing, () => Sim.below(2))
  }
}

// Takes a few random steps in both the matrix and a plain list of contributions.
fn expect_to_follow<T: Entry + Bits>(
  take given: Contributions<T>,
  value: fn() -> T,
  load: fn() -> T,
  sum: fn([T]) -> T,
  misfit: fn(Contributions<T>) -> (Int, Int)?,
) {
  packing = any_packing()
  var matrix = packing.assemble(given)

  // Most changes are to these few, so that they repeat a number, and undo each other.
  count = given.values.size
  favorites = List.filled_by(min(count, 6), _ => Sim.below(count))
  for _ in 0..5 {
    var next = copy given
    if Sim.below(5) == 0 {
      next.values = given.values.map(_ => value())
      expect misfit_in(() => matrix.refresh(next.values)) == misfit(next)
    } else {
      numbers = if count > 0 and Sim.below(4) == 0 {
        List.filled_by(Sim.below(count), _ => Sim.below(count))
      } else {
        favorites.map(_ => sim.one_of(favorites))
      }

      values = numbers.map(_ => value())
      for at, number in numbers { next.values[number] = values[at] }
      expect misfit_in(() => matrix.change(numbers, values)) == misfit(next)
    }

    if misfit(next) is none { given = next }
    expect_as_packed(matrix, given.summed(sum), packing, load)
  }
}

test "after any steps, a matrix of floats is as if newly assembled" (seed: u8) {
  if Sim.below(2) == 0 {
    expect_to_follow(any_contributions(seed, any_float), any_float, any_float, float_sum, _ => none)
  } else {
    expect_to_follow(any_contributions(seed, any_f32), any_f32, any_f32, float_sum, _ => none)
  }
}

test "after any steps, some refused, a matrix of integers is as if newly assembled" (seed: u8) {
  rarity = sim.one_of([2, 10, 100])
  given = any_contributions(seed, () => Sim.below(7) - 3)
  expect_to_follow(given, () => any_int(rarity), () => Sim.below(2), int_sum, first_misfit)
}
