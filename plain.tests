// A plain sparse matrix and a plain list of contributions, for the tests to compare with. They call
// nothing of the package's.
import big { Integer }

pub data Plain<T> { column_count: Int, row_starts: List<Int>, columns: List<u32>, values: List<T> }

pub fn Plain.row_count(self) -> Int { @row_starts.size - 1 }

pub fn Plain.length(self, row: Int) -> Int { @row_starts[row + 1] - @row_starts[row] }

pub fn Plain.product<T: Float>(self, input: [T]) -> List<T> {
  @product_onto(input, List<T>.filled(@row_count(), 0))
}

pub fn Plain.product_onto<T: Float>(self, input: [T], held: [T]) -> List<T> {
  List.filled_by(@row_count(), row => {
    var sum = held[row]
    for at in @row_starts[row]..@row_starts[row + 1] { sum += @values[at] * input[@columns[at]] }
    sum
  })
}

// The exact result of each row, or none where that isn't an Int.
pub fn exact_product(given: Plain<Int>, input: [Int]) -> List<Int?> {
  exact_product_onto(given, input, List.filled(given.row_count(), 0))
}

pub fn exact_product_onto(given: Plain<Int>, input: [Int], held: [Int]) -> List<Int?> {
  List.filled_by(given.row_count(), row => {
    var sum = Integer.from_int(held[row])
    for at in given.row_starts[row]..given.row_starts[row + 1] {
      load = Integer.from_int(input[given.columns[at]])
      sum = sum.add(Integer.from_int(given.values[at]).mul(load))
    }

    sum.to_int()
  })
}

// Contribution n is `values[n]`, at `rows[n]` and `columns[n]`.
pub data Contributions<T> {
  row_count: Int,
  column_count: Int,
  rows: List<u32>,
  columns: List<u32>,
  values: List<T>,
  is_symmetric: Bool = false,
}

// Each position that has contributions, by row and then by column, with their values in order.
pub fn Contributions.by_position<T: Owned + Copy>(self) -> List<((Int, Int), List<T>)> {
  var found = Map<(Int, Int), List<T>>()
  for number, value in @values {
    (row, column) = (Int(@rows[number]), Int(@columns[number]))
    found.get_or_insert((row, column), []).push(value)
    if @is_symmetric and row != column { found.get_or_insert((column, row), []).push(value) }
  }

  found.map((position, values) => (position, copy values)).sorted_by(each => each.0)
}

// The matrix that has the `sum` of the values at each position.
pub fn Contributions.summed<T: Owned + Copy>(self, sum: fn([T]) -> T) -> Plain<T> {
  entries = @by_position()
  Plain {
    column_count: @column_count,
    row_starts: List.filled_by(
      @row_count + 1,
      row => entries.partition_point(entry => entry.0.0 < row),
    ),
    columns: entries.map(entry => u32(entry.0.1)),
    values: entries.map(entry => sum(entry.1)),
  }
}

// It starts from 0, as an entry's sum does, so a lone -0 becomes 0.
pub fn float_sum<T: Float>(values: [T]) -> T {
  var sum: T = 0
  for value in values { sum += value }
  sum
}

// The true sum, or none if that isn't an Int.
pub fn true_sum(values: [Int]) -> Int? {
  var sum = Integer.from_int(0)
  for value in values { sum = sum.add(Integer.from_int(value)) }
  sum.to_int()
}

// The lowest row and column whose true sum isn't an Int.
pub fn first_misfit(given: Contributions<Int>) -> (Int, Int)? {
  given.by_position().first_where(entry => true_sum(entry.1) is none).map(entry => entry.0)
}

// Unlike `==`, comparing these tells 0 from -0, and counts a NaN as equal to a NaN.
pub fn bits<T: Bits>(numbers: [T]) -> List<u64> { numbers.map(number => number.all_bits()) }

pub trait Bits { all_bits(self) -> u64 }

pub F64 is Bits {
  fn all_bits(self) -> u64 { @bits() }
}

pub F32 is Bits {
  fn all_bits(self) -> u64 { @bits() }
}

pub Int is Bits {
  fn all_bits(self) -> u64 { u64.wrap(self) }
}
