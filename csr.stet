// Checks a matrix that comes in as compressed sparse rows (CSR).

// Columns are stored in 32 bits.
pub const max_columns = 1 << 32

// Why some arrays aren't a matrix. `bad_row_start` and `bad_column` hold the position of the first
// wrong item in `row_starts` or `columns`. A new case would stop a caller's `match` from compiling,
// so add a new failure instead.
pub type Malformed = bad_column_count(Int) | bad_row_start(Size) | bad_column(Size)

Malformed is Shown {
  fn text(self) -> Text {
    match self {
      :bad_column_count(count) => "a matrix has 0 to {max_columns} columns, and not {count}"
      :bad_row_start(at) =>
        "row_starts[{at}] is wrong: they go from 0 to the number of entries, and never fall"
      :bad_column(at) => "columns[{at}] is outside the matrix"
    }
  }
}

pub fn check(column_count: Int, row_starts: [Int], columns: [u32]) fails Malformed {
  claim succeeds == is_well_formed(column_count, row_starts, columns)
  claim if succeeds { has_rows(row_starts) }
  claim if fails Malformed(fault) { fault.is_true_of(column_count, row_starts, columns) }
  claim never panics

  if column_count < 0 or column_count > max_columns { fail :bad_column_count(column_count) }
  if row_starts.first() != 0 { fail :bad_row_start(0) }
  for at in 1..row_starts.size {
    if row_starts[at] < row_starts[at - 1] or row_starts[at] > columns.size {
      fail :bad_row_start(at)
    }
  }

  if row_starts.last() != columns.size { fail :bad_row_start(row_starts.size - 1) }
  if columns.find_where(column => column >= column_count) is some(at) { fail :bad_column(at) }
}

pub spec fn is_well_formed(column_count: Int, row_starts: [Int], columns: [u32]) -> Bool {
  0 <= column_count <= 1 << 32
    and row_starts.size > 0
    and row_starts[0] == 0
    and row_starts[row_starts.size - 1] == columns.size
    and (every at in 1..row_starts.size { row_starts[at - 1] <= row_starts[at] <= columns.size })
    and (every column in columns { column < column_count })
}

// What it names is wrong, and nothing before that in the same list is.
pub spec fn Malformed.is_true_of(
  self,
  column_count: Int,
  row_starts: [Int],
  columns: [u32],
) -> Bool {
  match self {
    :bad_column_count(count) => count == column_count and not 0 <= count <= 1 << 32
    :bad_row_start(at) => at < max(row_starts.size, 1)
      and not is_good_start(row_starts, at, columns.size)
      and every earlier in 0..at { is_good_start(row_starts, earlier, columns.size) }
    :bad_column(at) => at < columns.size
      and columns[at] >= column_count
      and every earlier in 0..at { columns[earlier] < column_count }
  }
}

spec fn is_good_start(row_starts: [Int], at: Int, entry_count: Int) -> Bool {
  start = row_starts.get(at) else return false
  (if at == 0 { start == 0 } else { row_starts[at - 1] <= start <= entry_count })
    and (at < row_starts.size - 1 or start == entry_count)
}

// What the rest of the package needs of `row_starts`. No list has more than 2^48 items.
pub spec fn has_rows(row_starts: [Int]) -> Bool {
  row_starts.size > 0 and row_starts[0] == 0 and is_rising(row_starts, 1 << 48)
}

pub spec fn is_rising(bounds: [Int], limit: Int) -> Bool {
  every at in 0..bounds.size {
    0 <= bounds[at] <= limit and every earlier in 0..at { bounds[earlier] <= bounds[at] }
  }
}

pub spec fn length_of(row_starts: [Int], row: Int) -> Int {
  if 0 <= row < row_starts.size - 1 { row_starts[row + 1] - row_starts[row] } else { 0 }
}

pub spec fn is_in_row(row_starts: [Int], row: Int, entry: Int) -> Bool {
  0 <= row < row_starts.size - 1 and row_starts[row] <= entry < row_starts[row + 1]
}
