// Checks a matrix's contributions, and groups those at one position into an entry. None of this
// depends on their values.
import parallel

// Rows and columns are stored in 32 bits.
const max_count = 1 << 32

// Why some contributions aren't a matrix. `not_square` holds the counts of rows and of columns,
// `uneven_lists` the sizes of the lists of those, and `outside` the number of the first
// contribution that's outside the matrix.
pub type BadContributions =
  | bad_row_count(Int)
  | bad_column_count(Int)
  | not_square(Size, Size)
  | uneven_lists(Size, Size)
  | outside(Size)

BadContributions is Shown {
  fn text(self) -> Text {
    match self {
      :bad_row_count(count) => "a matrix has 0 to {max_count} rows, and not {count}"
      :bad_column_count(count) => "a matrix has 0 to {max_count} columns, and not {count}"
      :not_square(rows, columns) => "a symmetric matrix is square, and not {rows} by {columns}"
      :uneven_lists(rows, columns) =>
        "the list of columns has a size of {columns}, and the list of rows has {rows}"
      :outside(number) => "contribution {number} is outside the matrix"
    }
  }
}

pub fn check_shape(
  row_count: Int,
  column_count: Int,
  rows: [u32],
  columns: [u32],
  is_symmetric: Bool,
) fails BadContributions {
  if row_count < 0 or row_count > max_count { fail :bad_row_count(row_count) }
  if column_count < 0 or column_count > max_count { fail :bad_column_count(column_count) }
  if is_symmetric and row_count != column_count { fail :not_square(row_count, column_count) }
  if rows.size != columns.size { fail :uneven_lists(rows.size, columns.size) }
}

// The lists must have passed `check_shape`.
internal fn check_inside(row_count: Int, column_count: Int, rows: [u32], columns: [u32])
    fails BadContributions {
  for number, row in rows {
    if row >= row_count or columns[number] >= column_count { fail :outside(number) }
  }
}

// No contribution has this number, which is the first such in the caller's list, and is at `place`.
pub data UnknownNumber { place: Size, number: Int }

UnknownNumber is Shown {
  fn text(self) -> Text {
    "numbers[{@place}] is {@number}, and no contribution has that number"
  }
}

pub fn check_numbers(count: Size, numbers: [Int]) fails UnknownNumber {
  if numbers.find_where(number => number < 0 or number >= count) is some(place) {
    fail UnknownNumber { place, number: numbers[place] }
  }
}

// Where each contribution is, by its number.
pub data Positions { rows: List<u32>, columns: List<u32>, is_symmetric: Bool }

// Whether a contribution also counts with its row and its column swapped.
inline fn Positions.is_mirrored(self, number: Size) -> Bool {
  @is_symmetric and @rows[number] != @columns[number]
}

// The contribution must count in this row.
inline fn Positions.column_in(self, row: Size, number: Size) -> u32 {
  if @is_symmetric and @rows[number] != row { @rows[number] } else { @columns[number] }
}

pub type Groups {
  pub readonly positions: Positions,
  // The entries, as compressed sparse rows. Each row's columns rise.
  pub readonly row_starts: List<Int>,
  pub readonly columns: List<u32>,
  // Entry e has the contributions in `numbers[starts[e]..starts[e + 1]]`, in order of number.
  pub readonly starts: List<Int>,
  pub readonly numbers: List<Size>,
}

// The positions must have passed `check_inside`.
internal fn Groups.new(row_count: Size, take positions: Positions) -> Groups {
  bounds = positions.row_bounds(row_count)
  var numbers = positions.numbers_by_row(bounds)

  // The sort is stable, so the contributions at one position stay in order of number.
  parallel.parts(edit numbers, bounds, (row, edit own) => {
    own.sort_by_int(number => positions.column_in(row, number))
  })

  var row_starts: List<Int> = [0], columns = List<u32>(), starts = List<Int>()
  for row in 0..row_count {
    for at in bounds[row]..bounds[row + 1] {
      column = positions.column_in(row, numbers[at])
      if at == bounds[row] or column != columns[columns.size - 1] {
        columns.push(column)
        starts.push(at)
      }
    }

    row_starts.push(columns.size)
  }

  starts.push(numbers.size)
  Groups { positions, row_starts, columns, starts, numbers }
}

// Returns where each row starts and ends in a list of the contributions that's sorted by row. One
// that's mirrored is in that list twice.
fn Positions.row_bounds(self, row_count: Size) -> List<Int> {
  var bounds = List.filled(row_count + 1, 0)
  for number, row in @rows {
    bounds[Int(row) + 1] += 1
    if @is_mirrored(number) { bounds[Int(@columns[number]) + 1] += 1 }
  }

  for row in 0..row_count { bounds[row + 1] += bounds[row] }
  bounds
}

// Returns that list. Each row's contributions are in order of number.
fn Positions.numbers_by_row(self, bounds: [Int]) -> List<Size> {
  var numbers = List<Size>.filled(bounds[bounds.size - 1], 0), next = copy bounds
  for number, row in @rows {
    numbers[next[row]] = number
    next[row] += 1
    if @is_mirrored(number) {
      numbers[next[@columns[number]]] = number
      next[@columns[number]] += 1
    }
  }

  numbers
}

pub inline fn Groups.numbers_of(self, entry: Size) -> [Size] {
  from self

  @numbers[@starts[entry]..@starts[entry + 1]]
}

// An entry, and the row that it's in.
pub data Spot { row: Size, entry: Size }

// Returns the entries that these contributions are in, once each, by row and then by column. The
// numbers must have passed `check_numbers`.
internal fn Groups.touched_by(self, numbers: [Int]) -> List<Spot> {
  var spots = List<Spot>()
  for number in numbers {
    (row, column) = (@positions.rows[number], @positions.columns[number])
    spots.push(@spot_at(row, column))
    if @positions.is_mirrored(number) { spots.push(@spot_at(column, row)) }
  }

  spots.sort_by_int(spot => spot.entry)
  spots.dedup()
  spots
}

// There must be an entry at this position.
fn Groups.spot_at(self, row: Size, column: Size) -> Spot {
  own = @columns[@row_starts[row]..@row_starts[row + 1]]
  Spot { row, entry: @row_starts[row] + own.partition_point(other => other < column) }
}
