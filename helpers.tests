// What the tests of both types of matrix share.
import sim
import ./contributions { Groups, Positions }
import ./entry { Entry }
import ./layout { Layout, usual_band_steps }
import ./plain { Contributions, Plain }
import ./sliced { AssembledMatrix, Matrix, Options, Overflow, WrongSize }
import ./values { Values }

// 4 0 1
// 0 2 0
pub fn two_by_three<T: Entry>(number: fn(Int) -> T) -> Matrix<T> {
  Matrix.from_csr(3, [0, 2, 3], [0, 2, 1], [4, 1, 2].map(number))
}

// The row is kept separate if it's longer than `longest_sliced`.
pub fn one_row<T: Entry>(values: [T], longest_sliced: Size) -> Matrix<T> {
  columns = List.filled_by(values.size, column => u32(column))
  Matrix.from_csr(values.size, [0, values.size], columns, values, Options { longest_sliced })
}

pub fn assembled<T: Entry>(
  given: Contributions<T>,
  options: Options = Options {},
) -> AssembledMatrix<T> {
  Contributions { row_count, column_count, rows, columns, values, is_symmetric } = given
  AssembledMatrix.from_contributions(
    row_count, column_count, rows, columns, values, options, is_symmetric,
  )
}

pub fn any_options() -> Options {
  Options {
    max_move: sim.one_of([0, 7, 15, 30, 1 << 56]),
    longest_sliced: if Sim.below(2) == 0 { none } else { sim.one_of([0, 2, 9, 100]) },
  }
}

// The options, and the size of a band.
pub data Packing { options: Options, band_steps: Size }

// The bands are of any size, down to a single slice.
pub fn any_bands(options: Options) -> Packing {
  Packing { options, band_steps: sim.one_of([0, 10, 40, usual_band_steps]) }
}

pub fn any_packing() -> Packing { any_bands(any_options()) }

pub fn Packing.pack<T: Entry>(self, given: Plain<T>) -> Matrix<T> {
  Plain { column_count, row_starts, columns, values } = given
  if @band_steps == usual_band_steps {
    return Matrix.from_csr(column_count, row_starts, columns, values, @options)
  }

  Matrix.pack(column_count, row_starts, columns, values, @options, @band_steps)
}

pub fn Packing.assemble<T: Entry>(self, given: Contributions<T>) -> AssembledMatrix<T> {
  if @band_steps == usual_band_steps { return assembled(given, @options) }

  Contributions { rows, columns, is_symmetric, .. } = given
  groups = Groups.new(given.row_count, Positions { rows, columns, is_symmetric })
  AssembledMatrix.pack(given.column_count, groups, given.values, @options, @band_steps)
}

// A batch has loops of its own, and takes at least two inputs.
pub fn added<T: Entry>(
  matrix: Matrix<T>,
  input: [T],
  held: [T],
  is_batch: Bool = false,
) -> List<T> {
  var outputs = List.filled(2, copy held)
  if is_batch {
    matrix.add_products_onto(List.filled(2, copy input), edit outputs)
  } else {
    matrix.add_product_onto(input, edit outputs[1])
  }

  outputs[1]
}

// The text that a call fails with.
pub fn refusal<R, E: Shown>(call: fn() -> R fails E) -> Text {
  _ = call() catch e { return "{e}" }
  "no failure"
}

pub fn expect_exact(output: [Int], expected: [Int?]) {
  expect output.map(number => some(number)) == expected
}

// The call is given an output that has what's `held`. It has to leave the exact answer there, or
// else name the first row that doesn't fit, and change nothing.
pub fn expect_exact_or_refused(
  expected: [Int?],
  held: [Int],
  call: fn(edit List<Int>) fails WrongSize | Overflow,
) {
  var output = copy held
  call(edit output) catch Overflow(e) {
    expect e.input == 0 and expected.find(none) == e.row and output == held
    return
  }

  expect_exact(output, expected)
}

// A Layout has no `==`, since one of its fields is only for proofs. This compares all the others.
pub fn are_the_same(a: Layout, b: Layout) -> Bool {
  (a.column_count, a.longest_row, a.farthest_move)
      == (b.column_count, b.longest_row, b.farthest_move)
    and a.row_starts == b.row_starts
    and a.sliced_rows == b.sliced_rows
    and a.bands == b.bands
    and a.row_bounds == b.row_bounds
    and a.long_rows == b.long_rows
    and a.long_columns == b.long_columns
    and a.route == b.route
}

// A bound that's too high would slow the products.
pub fn expect_stored_alike<T: Entry>(values: Values<T>, new: Values<T>) {
  expect values.bounds == new.bounds
  expect values.bands.map(band => (band.bounds, band.steps is :small(_)))
    == new.bands.map(band => (band.bounds, band.steps is :small(_)))
}
