// Draws awkward numbers, matrices and contributions for the tests.
import sim
import ./plain { Contributions, Plain }

// Mostly numbers whose sums round differently in another order, and now and then a special one.
pub fn any_float() -> F64 {
  if Sim.below(24) > 0 { return F64(Sim.below(2001) - 1000) / 7.0 }
  infinity = F64.infinity()
  sim.one_of([0.0, -0.0, infinity, -infinity, infinity - infinity, F64.max_value(), 5e-324])
}

pub fn any_f32() -> F32 { F32(any_float()) }

// A sum only stays -0 if all of its terms are, so some runs need mostly zeros.
pub fn float_or_zero(zeros_in_8: Int, zero: F64) -> F64 {
  if Sim.below(8) < zeros_in_8 { zero } else { any_float() }
}

// A small number, or one time in `rarity`, a number near some limit.
pub fn any_int(rarity: Int) -> Int {
  if Sim.below(rarity) > 0 { return Sim.below(7) - 3 }
  sim.one_of([Int.min_value(), Int.max_value(), 1 << 62, -(1 << 61), (1 << 53) + 1, 1 << 32])
}

pub fn any_signed(bit_count: Int) -> Int {
  (Sim.below(2047) - 1023) * ((1 << (bit_count - 10)) - 1)
}

// Rows of the given lengths, whose columns are in no order and may repeat.
pub fn with_lengths<T: Owned>(lengths: [Int], column_count: Int, value: fn() -> T) -> Plain<T> {
  var row_starts: List<Int> = [0], columns = List<u32>()
  for length in lengths {
    for _ in 0..length { columns.push(u32(Sim.below(column_count))) }
    row_starts.push(columns.size)
  }

  values = List.filled_by(columns.size, _ => value())
  Plain { column_count, row_starts, columns, values }
}

// Rows whose columns come in blocks of neighbors. A row's last block may be short, and now and then
// a column is out of line.
fn with_blocks<T: Owned>(
  lengths: [Int],
  column_count: Int,
  block: Int,
  value: fn() -> T,
) -> Plain<T> {
  var given = with_lengths(lengths, column_count - block + 1, value)
  for row in 0..lengths.size {
    edit columns = given.columns[given.row_starts[row]..given.row_starts[row + 1]]
    for k in 0..columns.size {
      if Sim.below(200) > 0 { columns[k] = columns[k - k % block] + u32(k % block) }
    }
  }

  Plain { ..given, column_count }
}

// Up to 49 rows. Most are short, some are empty, and a few are much longer than the rest.
pub fn any_matrix<T: Owned>(seed: u8, value: fn() -> T) -> Plain<T> {
  usual = sim.one_of([2, 4, 12])
  lengths = List.filled_by(seed % 50, _ => Sim.below(if Sim.below(16) == 0 { 70 } else { usual }))
  if Sim.below(2) == 0 { return with_lengths(lengths, 1 + Sim.below(20), value) }

  // The spare columns keep blocks away from the end of the input, or let them come near it.
  block = 2 + Sim.below(7)
  given = with_blocks(lengths, block + Sim.below(30), block, value)
  Plain { ..given, column_count: given.column_count + sim.one_of([0, 1, 3, 7, 7, 7]) }
}

// Up to 255 rows that stay near the diagonal, apart from a few long ones. Some stretches are empty.
// The columns are in order, except now and then in one row.
pub fn any_banded_matrix<T: Owned>(size: u8, value: fn() -> T) -> Plain<T> {
  (reach, block, slope) = (sim.one_of([1, 6, 30]), sim.one_of([1, 1, 3, 6]), sim.one_of([1, 1, 4]))
  column_count = slope * size + reach + block + Sim.below(40)
  (odd_row, empty_stretch) = (Sim.below(4 * Int(size) + 1), Sim.below(16))
  var row_starts: List<Int> = [0], columns = List<u32>()
  for row in 0..size {
    var own = List<u32>()
    if row == odd_row or Sim.below(80) == 0 {
      for _ in 0..60 { own.push(u32(Sim.below(column_count))) }
      if row != odd_row { own.sort() }
    } else if row / 24 != empty_stretch {
      for _ in 0..Sim.below(4) {
        first = slope * row + Sim.below(reach)
        for k in 0..block { own.push(u32(first + k)) }
      }
    }

    columns.append(own)
    row_starts.push(columns.size)
  }

  values = List.filled_by(columns.size, _ => value())
  Plain { column_count, row_starts, columns, values }
}

// A banded matrix whose stretches of rows are in reverse or in no order, so that a later row may
// read earlier columns.
pub fn any_backward_matrix<T: Owned>(size: u8, value: fn() -> T) -> Plain<T> {
  banded = any_banded_matrix(size, value)
  var rows = List.filled_by(banded.row_count(), row => row)
  if Sim.below(2) == 0 {
    rows.reverse()
  } else {
    stretch_keys = List.filled_by(rows.size, _ => Sim.below(100))
    rows.sort_by(row => stretch_keys[row / 16])
  }

  var row_starts: List<Int> = [0], columns = List<u32>()
  for row in rows {
    columns.extend(banded.columns[banded.row_starts[row]..banded.row_starts[row + 1]])
    row_starts.push(columns.size)
  }

  Plain { ..banded, row_starts, columns }
}

pub fn any_shape<T: Owned>(seed: u8, value: fn() -> T) -> Plain<T> {
  match Sim.below(3) {
    0 => any_matrix(seed, value)
    1 => any_banded_matrix(seed, value)
    else => any_backward_matrix(seed, value)
  }
}

// A matrix of any other kind, with unused columns put in its middle. A band that reaches across
// them spans just under or just over 65,536 columns, or many more.
pub fn any_wide_matrix<T: Owned>(seed: u8, value: fn() -> T) -> Plain<T> {
  narrow = any_shape(seed, value)
  cut = Sim.below(narrow.column_count)
  gap = if Sim.below(2) == 0 { 65_536 - Sim.below(30) } else { 70_000 }
  Plain {
    ..narrow,
    column_count: narrow.column_count + gap,
    columns: narrow.columns.map(column => if column < cut { column } else { column + u32(gap) }),
  }
}

// An input that has `unused` in each column that no row reads.
pub fn any_input<T: Owned + Copy>(given: Plain<T>, unused: T, load: fn() -> T) -> List<T> {
  var input = List.filled(given.column_count, unused)
  for column in given.columns { input[column] = load() }
  input
}

// The positions of any matrix, some of them several times, and in no order. A third of the
// matrices are symmetric.
pub fn any_contributions<T: Owned>(seed: u8, value: fn() -> T) -> Contributions<T> {
  pattern = any_matrix(seed, () => 0)
  var positions = List<(u32, u32)>()
  for row in 0..pattern.row_count() {
    for column in pattern.columns[pattern.row_starts[row]..pattern.row_starts[row + 1]] {
      for _ in 0..sim.one_of([1, 1, 1, 2, 4]) {
        positions.insert(Sim.below(positions.size + 1), (u32(row), column))
      }
    }
  }

  (is_symmetric, side) = (Sim.below(3) == 0, max(pattern.row_count(), pattern.column_count))
  Contributions {
    row_count: if is_symmetric { side } else { pattern.row_count() },
    column_count: if is_symmetric { side } else { pattern.column_count },
    is_symmetric,
    rows: positions.map(position => position.0),
    columns: positions.map(position => position.1),
    values: positions.map(_ => value()),
  }
}
