// A matrix that's assembled from (row, column, value) contributions. It's a packed matrix of their
// sums, together with what it takes to add those up again.
part of sliced

pub type BadContributions = contributions.BadContributions
pub type UnknownNumber = contributions.UnknownNumber
pub type EntryOverflow = totals.EntryOverflow

// T is F64, F32 or Int.
pub type AssembledMatrix<T: Entry> {
  groups: Groups,
  totals: Totals<T>,
  packed: Matrix<T>,
  // Where each row is stored, so that a change needn't search for it.
  places: List<Size>,
}

// Contribution n adds `values[n]` at row `rows[n]` and column `columns[n]`. They may come in any
// order. Those at one position make one entry, and are added in order of number. If the matrix
// is symmetric, each one that's off the diagonal also counts at its mirror position.
pub fn AssembledMatrix.from_contributions(
  row_count: Int,
  column_count: Int,
  rows: [u32],
  columns: [u32],
  values: [T],
  options: Options = Options {},
  is_symmetric: Bool = false,
) -> AssembledMatrix<T> fails BadContributions | WrongSize | EntryOverflow {
  contributions.check_shape(row_count, column_count, rows, columns, is_symmetric)
  check_size(:values, rows.size, values.size)
  contributions.check_inside(row_count, column_count, rows, columns)

  groups = Groups.new(row_count, Positions { rows, columns, is_symmetric })
  AssembledMatrix.pack(column_count, groups, values, options, usual_band_steps)
}

// Tests pass a small `band_steps`, as they do for a Matrix.
inline fn AssembledMatrix.pack(
  column_count: Size,
  take groups: Groups,
  values: [T],
  options: Options,
  band_steps: Size,
) -> AssembledMatrix<T> fails EntryOverflow {
  summed = Totals.new(groups, values)
  packed =
    Matrix.pack(column_count, groups.row_starts, groups.columns, summed.sums, options, band_steps)
  AssembledMatrix { groups, totals: summed, places: packed.layout.places(), packed }
}

// Replaces the value of every contribution, in order of number, and keeps the layout.
pub fn AssembledMatrix.refresh(edit self, values: [T]) fails WrongSize | EntryOverflow {
  check_size(:values, @contribution_count(), values.size)
  @totals.refresh(@groups, values)
  @packed.refresh(@totals.sums)
}

// Gives contribution `numbers[k]` the value `values[k]`, and keeps the layout. If a number repeats,
// its last value wins. The time depends on the entries that it touches, and not on the others.
pub fn AssembledMatrix.change(edit self, numbers: [Int], values: [T])
    fails WrongSize | UnknownNumber | EntryOverflow {
  check_size(:values, numbers.size, values.size)
  contributions.check_numbers(@contribution_count(), numbers)

  touched = @groups.touched_by(numbers)
  @totals.replace(@groups, numbers, values, touched)
  for spot in touched {
    @totals.add_up(@groups, spot.entry)
    @packed.set(spot.row, @places[spot.row], spot.entry, @totals.sums)
  }

  if T.is_integer {
    @packed.tighten(touched.map(spot => spot.row), @totals.peaks, @totals.sums)
  }
}

// A contribution counts once, even if it's mirrored.
pub fn AssembledMatrix.contribution_count(self) -> Size { @totals.values.size }

// The rest of the calls are those of a Matrix.

pub fn AssembledMatrix.row_count(self) -> Size { @packed.row_count() }

pub fn AssembledMatrix.column_count(self) -> Size { @packed.column_count() }

pub fn AssembledMatrix.entry_count(self) -> Size { @packed.entry_count() }

pub fn AssembledMatrix.padding(self) -> Size { @packed.padding() }

pub fn AssembledMatrix.farthest_move(self) -> Size { @packed.farthest_move() }

pub fn AssembledMatrix.sliced_rows(self) -> [Size] { @packed.sliced_rows() }

pub fn AssembledMatrix.long_rows(self) -> List<Size> { @packed.long_rows() }

pub fn AssembledMatrix.multiply(self, input: [T]) -> List<T> fails WrongSize | Overflow {
  @packed.multiply(input)
}

pub fn AssembledMatrix.multiply_into(self, input: [T], edit output: [T])
    fails WrongSize | Overflow {
  claim never allocates

  @packed.multiply_into(input, edit output)
}

pub fn AssembledMatrix.multiply_many(self, inputs: [List<T>]) -> List<List<T>>
    fails WrongSize | Overflow {
  @packed.multiply_many(inputs)
}

pub fn AssembledMatrix.multiply_many_into(self, inputs: [List<T>], edit outputs: [List<T>])
    fails WrongSize | Overflow {
  @packed.multiply_many_into(inputs, edit outputs)
}
