// Checks a matrix's contributions, and groups those at one position into an entry. None of this
// depends on their values.
part proofs/contributions

import parallel
import ./csr { has_rows, is_in_row, is_rising }
import ./specs/position_sums { is_row, is_used }

// Rows and columns are stored in 32 bits.
const max_count = 1 << 32

// Why some contributions aren't a matrix. `not_square` holds the counts of rows and of columns,
// `uneven_lists` the sizes of the lists of those, and `outside` the number of the first
// contribution that's outside the matrix.
pub type BadContributions =
  | bad_row_count(Int)
  | bad_column_count(Int)
  | not_square(Size, Size)
  | uneven_lists(Size, Size)
  | outside(Size)

BadContributions is Shown {
  fn text(self) -> Text {
    match self {
      :bad_row_count(count) => "a matrix has 0 to {max_count} rows, and not {count}"
      :bad_column_count(count) => "a matrix has 0 to {max_count} columns, and not {count}"
      :not_square(rows, columns) => "a symmetric matrix is square, and not {rows} by {columns}"
      :uneven_lists(rows, columns) =>
        "the list of columns has a size of {columns}, and the list of rows has {rows}"
      :outside(number) => "contribution {number} is outside the matrix"
    }
  }
}

pub fn check_shape(
  row_count: Int,
  column_count: Int,
  rows: [u32],
  columns: [u32],
  is_symmetric: Bool,
) fails BadContributions {
  claim succeeds == is_shape(row_count, column_count, rows, columns, is_symmetric)
  claim if fails BadContributions(fault) {
    fault.is_true_of(row_count, column_count, rows, columns, is_symmetric)
  }

  claim never panics

  if row_count < 0 or row_count > max_count { fail :bad_row_count(row_count) }
  if column_count < 0 or column_count > max_count { fail :bad_column_count(column_count) }
  if is_symmetric and row_count != column_count { fail :not_square(row_count, column_count) }
  if rows.size != columns.size { fail :uneven_lists(rows.size, columns.size) }
}

// The lists must have passed `check_shape`.
internal fn check_inside(row_count: Int, column_count: Int, rows: [u32], columns: [u32])
    fails BadContributions {
  proved require rows.size == columns.size
  claim succeeds == are_inside(row_count, column_count, rows, columns, rows.size)
  claim if fails BadContributions(fault) {
    fault is :outside(_) and fault.is_true_of(row_count, column_count, rows, columns, false)
  }

  claim never panics

  for number, row in rows {
    if row >= row_count or columns[number] >= column_count { fail :outside(number) }
  }
}

// No contribution has this number, which is the first such in the caller's list, and is at `place`.
pub data UnknownNumber { place: Size, number: Int }

UnknownNumber is Shown {
  fn text(self) -> Text {
    "numbers[{@place}] is {@number}, and no contribution has that number"
  }
}

pub fn check_numbers(count: Size, numbers: [Int]) fails UnknownNumber {
  claim succeeds == (every number in numbers { 0 <= number < count })
  claim if fails UnknownNumber(unknown) { unknown.is_true_of(count, numbers) }
  claim never panics

  if numbers.find_where(number => number < 0 or number >= count) is some(place) {
    fail UnknownNumber { place, number: numbers[place] }
  }
}

// Where each contribution is, by its number.
pub data Positions { rows: List<u32>, columns: List<u32>, is_symmetric: Bool }

// Whether a contribution also counts with its row and its column swapped.
inline fn Positions.is_mirrored(self, number: Size) -> Bool {
  @is_symmetric and @rows[number] != @columns[number]
}

// The contribution must count in this row.
inline fn Positions.column_in(self, row: Size, number: Size) -> u32 {
  if @is_symmetric and @rows[number] != row { @rows[number] } else { @columns[number] }
}

pub type Groups {
  pub readonly positions: Positions,
  // The entries, as compressed sparse rows. Each row's columns rise.
  pub readonly row_starts: List<Int>,
  pub readonly columns: List<u32>,
  // Entry e has the contributions in `numbers[starts[e]..starts[e + 1]]`, in order of number.
  pub readonly starts: List<Int>,
  pub readonly numbers: List<Size>,
}
  claim @positions.fit_rows(@row_starts.size - 1)
  claim has_rows(@row_starts) and @row_starts[@row_starts.size - 1] == @columns.size
  claim @starts.size == @columns.size + 1 and is_rising(@starts, @numbers.size)
  claim every number in @numbers { number < @positions.rows.size }
  claim every row in 0..@row_starts.size - 1 {
    @positions.has_row(row, @row_starts[row], @row_starts[row + 1], @columns, @starts, @numbers)
  }

// The positions must have passed `check_inside`.
internal fn Groups.new(row_count: Size, take positions: Positions) -> Groups {
  proved require positions.fit_rows(row_count)
  claim result.positions == old positions and result.row_starts.size == row_count + 1
  claim never panics

  bounds = positions.row_bounds(row_count)
  var numbers = positions.numbers_by_row(bounds)
  parallel.parts(edit numbers, bounds, (row, edit own) => {
    invariant numbers.size == bounds[row_count]
    invariant every done in 0..row {
      positions.is_sorted_row(numbers[bounds[done]..bounds[done + 1]], done)
    }

    invariant every later in row..row_count {
      numbers[bounds[later]..bounds[later + 1]] == positions.numbers_in(later, positions.rows.size)
    }

    positions.sort_row(row, edit own)
  })

  var row_starts: List<Int> = [0], columns = List<u32>(), starts: List<Int> = [0]
  for row in 0..row_count {
    invariant row_starts.size == row + 1 and row_starts[0] == 0 and row_starts[row] == columns.size
    invariant is_rising(row_starts, columns.size)
    invariant starts.size == columns.size + 1 and starts[columns.size] == bounds[row]
    invariant is_rising(starts, bounds[row])
    invariant every done in 0..row {
      positions.has_row(done, row_starts[done], row_starts[done + 1], columns, starts, numbers)
    }

    positions.add_entries(row, numbers, bounds[row + 1], edit columns, edit starts)
    row_starts.push(columns.size)
  }

  Groups { positions, row_starts, columns, starts, numbers }
}

// Returns where each row starts and ends in a list of the contributions that's sorted by row. One
// that's mirrored is in that list twice.
fn Positions.row_bounds(self, row_count: Size) -> List<Int> {
  proved require @fit_rows(row_count)
  claim @are_row_bounds(result, row_count)
  claim never panics

  var bounds = List.filled(row_count + 1, 0)
  for number, row in @rows {
    invariant bounds.size == row_count + 1 and bounds[0] == 0 and bounds.sum() <= 2 * number
    invariant every each in 0..row_count { bounds[each + 1] == @numbers_in(each, number).size }

    bounds[Int(row) + 1] += 1
    if @is_mirrored(number) { bounds[Int(@columns[number]) + 1] += 1 }
  }

  spec counts = bounds
  for row in 0..row_count {
    invariant bounds.size == row_count + 1 and bounds[row] == counts[..row + 1].sum()
    invariant @are_row_bounds(bounds[..row + 1], row)
    invariant every later in row + 1..row_count + 1 { bounds[later] == counts[later] }

    bounds[row + 1] += bounds[row]
  }

  bounds
}

// Returns that list. Each row's contributions are in order of number.
fn Positions.numbers_by_row(self, bounds: [Int]) -> List<Size> {
  spec row_count = bounds.size - 1

  proved require @fit_rows(row_count) and @are_row_bounds(bounds, row_count)
  claim result.size == bounds[row_count] and every number in result { number < @rows.size }
  claim every row in 0..row_count {
    result[bounds[row]..bounds[row + 1]] == @numbers_in(row, @rows.size)
  }

  claim never panics

  var numbers = List<Size>.filled(bounds[bounds.size - 1], 0), next = copy bounds
  for number, row in @rows {
    invariant every each in 0..row_count {
      next[each] == bounds[each] + @numbers_in(each, number).size and next[each] <= bounds[each + 1]
    }

    invariant every each in 0..row_count {
      every at in bounds[each]..next[each] {
        numbers[at] == @numbers_in(each, number)[at - bounds[each]]
      }
    }

    proof @later_numbers_add(row, number + 1, @rows.size)
    proof @later_numbers_add(@columns[number], number + 1, @rows.size)
    numbers[next[row]] = number
    next[row] += 1
    if @is_mirrored(number) {
      numbers[next[@columns[number]]] = number
      next[@columns[number]] += 1
    }
  }

  numbers
}

// The sort is stable, so the contributions at one position stay in order of number.
fn Positions.sort_row(self, row: Size, edit numbers: [Size]) {
  proved require @rows.size == @columns.size and numbers == @numbers_in(row, @rows.size)
  claim @is_sorted_row(numbers, row)
  claim never panics

  numbers.sort_by_int(number => @column_in(row, number))
}

// Adds an entry for each column of a sorted row. Its numbers go from the last of `starts` to `end`.
fn Positions.add_entries(
  self,
  row: Size,
  numbers: [Size],
  end: Size,
  edit columns: List<u32>,
  edit starts: List<Int>,
) {
  spec first = old columns.size

  proved require @rows.size == @columns.size and end <= numbers.size
  proved require starts.size == columns.size + 1 and is_rising(starts, end)
  proved require @is_sorted_row(numbers[starts[columns.size]..end], row)
  claim (old columns).is_prefix_of(columns) and (old starts).is_prefix_of(starts)
  claim starts.size == columns.size + 1 and starts[columns.size] == end and is_rising(starts, end)
  claim @has_row(row, first, columns.size, columns, starts, numbers)
  claim never panics

  row_start = starts[columns.size]
  var at = row_start
  while at < end {
    // Each entry so far has all of one position's contributions.
    invariant @has_entries(row, first, columns.size, columns, starts, numbers)
    invariant starts.size == columns.size + 1 and starts[columns.size] == at
    invariant every done in row_start..at {
      any entry in first..columns.size { columns[entry] == @column_of(row, numbers[done]) }
    }

    invariant at == end
      or (@is_cut(numbers, row, row_start, at)
        and every entry in first..columns.size { columns[entry] < @column_of(row, numbers[at]) })

    spec start = at
    column = @column_in(row, numbers[at])
    at += 1
    while at < end and @column_in(row, numbers[at]) == column { at += 1 }

    proof @run_is_a_group(numbers, row, row_start, start, at, end)
    columns.push(column)
    starts.push(at)
  }
}

pub inline fn Groups.numbers_of(self, entry: Size) -> [Size] {
  from self

  @numbers[@starts[entry]..@starts[entry + 1]]
}

// An entry, and the row that it's in.
pub data Spot { row: Size, entry: Size }

// Returns the entries that these contributions are in, once each, by row and then by column. The
// numbers must have passed `check_numbers`.
internal fn Groups.touched_by(self, numbers: [Int]) -> List<Spot> {
  proved require every number in numbers { 0 <= number < @positions.rows.size }
  claim @are_touched(result, numbers)
  claim never panics

  var spots = List<Spot>()
  for number in numbers {
    (row, column) = (@positions.rows[number], @positions.columns[number])
    spots.push(@spot_in(row, number))
    if @positions.is_mirrored(number) { spots.push(@spot_in(column, number)) }
  }

  proof @spots_are_all(spots, numbers)
  spots.sort_by_int(spot => spot.entry)
  spots.dedup()
  spots
}

// Finds the entry of this row that a contribution is in.
fn Groups.spot_in(self, row: Size, number: Size) -> Spot {
  proved require @positions.counts_in(number, row)
  claim result.row == row and is_in_row(@row_starts, row, result.entry)
  claim @columns[result.entry] == @positions.column_of(row, number)
  claim never panics

  column = @positions.column_in(row, number)
  own = @columns[@row_starts[row]..@row_starts[row + 1]]
  Spot { row, entry: @row_starts[row] + own.partition_point(other => other < column) }
}

pub spec fn is_shape(
  row_count: Int,
  column_count: Int,
  rows: [u32],
  columns: [u32],
  is_symmetric: Bool,
) -> Bool {
  0 <= row_count <= 1 << 32
    and 0 <= column_count <= 1 << 32
    and (not is_symmetric or row_count == column_count)
    and rows.size == columns.size
}

// The first `count` contributions are inside the matrix.
pub spec fn are_inside(
  row_count: Int,
  column_count: Int,
  rows: [u32],
  columns: [u32],
  count: Int,
) -> Bool {
  count <= rows.size == columns.size
    and every number in 0..count { rows[number] < row_count and columns[number] < column_count }
}

// What it names is wrong, and no earlier contribution is outside.
pub spec fn BadContributions.is_true_of(
  self,
  row_count: Int,
  column_count: Int,
  rows: [u32],
  columns: [u32],
  is_symmetric: Bool,
) -> Bool {
  match self {
    :bad_row_count(count) => count == row_count and not 0 <= count <= 1 << 32
    :bad_column_count(count) => count == column_count and not 0 <= count <= 1 << 32
    :not_square(high, wide) =>
      is_symmetric and high == row_count and wide == column_count and high != wide
    :uneven_lists(one, other) => one == rows.size and other == columns.size and one != other
    :outside(number) => number < rows.size
      and are_inside(row_count, column_count, rows, columns, number)
      and (rows[number] >= row_count or columns[number] >= column_count)
  }
}

pub spec fn UnknownNumber.is_true_of(self, count: Int, numbers: [Int]) -> Bool {
  @place < numbers.size
    and @number == numbers[@place]
    and not 0 <= @number < count
    and every earlier in 0..@place { 0 <= numbers[earlier] < count }
}

// The contribution is at this position, or its mirror is.
pub spec fn Positions.is_at(self, number: Int, row: Int, column: Int) -> Bool {
  0 <= number < min(@rows.size, @columns.size)
    and ((@rows[number] == row and @columns[number] == column)
      or (@is_symmetric and @rows[number] == column and @columns[number] == row))
}
