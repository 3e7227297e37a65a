// A matrix that's assembled from (row, column, value) contributions. It's a packed matrix of their
// sums, together with what it takes to add those up again.
part of sliced

pub type BadContributions = contributions.BadContributions
pub type UnknownNumber = contributions.UnknownNumber
pub type EntryOverflow = entry_sums.EntryOverflow

// T is F64, F32 or Int.
pub type AssembledMatrix<T: Entry> {
  groups: Groups,
  entry_sums: EntrySums<T>,
  packed: Matrix<T>,
  // Where each row is stored, so that a change needn't search for it.
  places: List<Size>,
}
  claim @entry_sums.holds(@groups) and @packed.layout.are_places(@places)
  claim @packed.is_csr(
    @packed.layout.column_count, @groups.row_starts, @groups.columns, @entry_sums.sums,
  )

// Contribution n adds `values[n]` at row `rows[n]` and column `columns[n]`. They may come in any
// order. Those at one position make one entry, and are added in order of number. If the matrix
// is symmetric, each one that's off the diagonal also counts at its mirror position.
pub fn AssembledMatrix.from_contributions(
  row_count: Int,
  column_count: Int,
  rows: [u32],
  columns: [u32],
  values: [T],
  options: Options = Options {},
  is_symmetric: Bool = false,
) -> AssembledMatrix<T> fails BadContributions | WrongSize | EntryOverflow {
  spec positions = Positions { rows, columns, is_symmetric }

  claim succeeds
    == (is_shape(row_count, column_count, rows, columns, is_symmetric)
      and values.size == rows.size
      and are_inside(row_count, column_count, rows, columns, rows.size)
      and all_fit(positions, values))
  claim if fails BadContributions(fault) {
    fault.is_true_of(row_count, column_count, rows, columns, is_symmetric)
  }

  claim if fails WrongSize(wrong) { wrong.is_about(:values, rows.size, values.size) }
  claim if fails EntryOverflow { row, column } { is_first_misfit(positions, values, row, column) }
  claim if succeeds {
    result.is_of(row_count, column_count, positions, values)
      and result.contribution_count() == values.size
  }

  claim if succeeds {
    identical(
      result.packed,
      Matrix.from_csr(
        column_count, result.groups.row_starts, result.groups.columns, result.entry_sums.sums,
        options,
      ),
    )
  }

  claim never panics except ["deep recursion"]
  claim terminates

  contributions.check_shape(row_count, column_count, rows, columns, is_symmetric)
  check_size(:values, rows.size, values.size)
  contributions.check_inside(row_count, column_count, rows, columns)

  groups = Groups.new(row_count, Positions { rows, columns, is_symmetric })
  proof groups.columns_are_inside(column_count)
  AssembledMatrix.pack(column_count, groups, values, options, usual_band_steps)
}

// Tests pass a small `band_steps`, as they do for a Matrix.
internal inline fn AssembledMatrix.pack(
  column_count: Size,
  take groups: Groups,
  values: [T],
  options: Options,
  band_steps: Size,
) -> AssembledMatrix<T> fails EntryOverflow {
  proved require values.size == groups.positions.rows.size
  proved require csr.is_well_formed(column_count, groups.row_starts, groups.columns)

  added = EntrySums.new(groups, values)
  packed =
    Matrix.pack(column_count, groups.row_starts, groups.columns, added.sums, options, band_steps)
  AssembledMatrix { groups, entry_sums: added, places: packed.layout.places(), packed }
}

// Replaces the value of every contribution, in order of number, and keeps the layout.
pub fn AssembledMatrix.refresh(edit self, values: [T]) fails WrongSize | EntryOverflow {
  claim succeeds
    == (values.size == (old self).contribution_count() and all_fit(@positions(), values))
  claim if fails WrongSize(wrong) { wrong.is_about(:values, @contribution_count(), values.size) }
  claim if fails EntryOverflow { row, column } {
    is_first_misfit(@positions(), values, row, column)
  }

  claim if succeeds { identical(@values(), values) }
  claim @keeps_layout_of(old self)
  claim if fails { identical(self, old self) }
  claim never panics
  claim terminates

  check_size(:values, @contribution_count(), values.size)
  @entry_sums.refresh(@groups, values)
  @packed.refresh(@entry_sums.sums)
}

// Gives contribution `numbers[k]` the value `values[k]`, and keeps the layout. If a number repeats,
// its last value wins. The time depends on the entries that it touches, and not on the others.
pub fn AssembledMatrix.change(edit self, numbers: [Int], values: [T])
    fails WrongSize | UnknownNumber | EntryOverflow {
  spec after = changed((old self).values(), numbers, values, numbers.size)

  claim succeeds
    == (values.size == numbers.size
      and (every number in numbers { 0 <= number < (old self).contribution_count() })
      and all_fit(@positions(), after))
  claim if fails WrongSize(wrong) { wrong.is_about(:values, numbers.size, values.size) }
  claim if fails UnknownNumber(unknown) { unknown.is_true_of(@contribution_count(), numbers) }
  claim if fails EntryOverflow { row, column } { is_first_misfit(@positions(), after, row, column) }
  claim if succeeds { identical(@values(), after) }
  claim @keeps_layout_of(old self)
  claim if fails { identical(self, old self) }
  claim never panics
  claim terminates

  check_size(:values, numbers.size, values.size)
  contributions.check_numbers(@contribution_count(), numbers)

  touched = @groups.touched_by(numbers)
  @entry_sums.replace(@groups, numbers, values, touched)
  for at, spot in touched {
    invariant @entry_sums.holds_except(@groups, touched[at..])
      and identical(@entry_sums.values, after)

    @entry_sums.add_up(@groups, spot.entry)
    @packed.set(spot.row, @places[spot.row], spot.entry, @entry_sums.peaks, @entry_sums.sums)
  }

  if T.is_integer {
    @packed.tighten(touched.map(spot => spot.row), @entry_sums.peaks, @entry_sums.sums)
  }
}

// A contribution counts once, even if it's mirrored.
pub fn AssembledMatrix.contribution_count(self) -> Size { @entry_sums.values.size }

// The rest of the calls are those of a Matrix.

pub fn AssembledMatrix.row_count(self) -> Size { @packed.row_count() }

pub fn AssembledMatrix.column_count(self) -> Size { @packed.column_count() }

pub fn AssembledMatrix.entry_count(self) -> Size { @packed.entry_count() }

pub fn AssembledMatrix.padding(self) -> Size { @packed.padding() }

pub fn AssembledMatrix.farthest_move(self) -> Size { @packed.farthest_move() }

pub fn AssembledMatrix.sliced_rows(self) -> [Size] { @packed.sliced_rows() }

pub fn AssembledMatrix.long_rows(self) -> List<Size> { @packed.long_rows() }

pub fn AssembledMatrix.multiply(self, input: [T]) -> List<T> fails WrongSize | Overflow {
  @packed.multiply(input)
}

pub fn AssembledMatrix.multiply_into(self, input: [T], edit output: [T])
    fails WrongSize | Overflow {
  claim never allocates

  @packed.multiply_into(input, edit output)
}

pub fn AssembledMatrix.add_product_onto(self, input: [T], edit output: [T])
    fails WrongSize | Overflow {
  claim never allocates

  @packed.add_product_onto(input, edit output)
}

pub fn AssembledMatrix.multiply_many(self, inputs: [List<T>]) -> List<List<T>>
    fails WrongSize | Overflow {
  @packed.multiply_many(inputs)
}

pub fn AssembledMatrix.multiply_many_into(self, inputs: [List<T>], edit outputs: [List<T>])
    fails WrongSize | Overflow {
  @packed.multiply_many_into(inputs, edit outputs)
}

pub fn AssembledMatrix.add_products_onto(self, inputs: [List<T>], edit outputs: [List<T>])
    fails WrongSize | Overflow {
  @packed.add_products_onto(inputs, edit outputs)
}

internal spec fn AssembledMatrix.positions(self) -> Positions { @groups.positions }

// The contributions' current values.
pub spec fn AssembledMatrix.values(self) -> [T] { @entry_sums.values }

// The packed matrix that takes the products, and reports the layout.
pub spec fn AssembledMatrix.matrix(self) -> Matrix<T> { @packed }

internal spec fn AssembledMatrix.is_of(
  self,
  row_count: Int,
  column_count: Int,
  positions: Positions,
  values: [T],
) -> Bool {
  @packed.layout.row_starts.size - 1 == row_count
    and @packed.layout.column_count == column_count
    and @positions() == positions
    and identical(@values(), values)
}

pub spec fn AssembledMatrix.keeps_layout_of(self, before: AssembledMatrix<T>) -> Bool {
  identical(@packed.layout, before.packed.layout) and identical(@groups, before.groups)
}

// Whatever calls it has had, its packed matrix is that of these arrays, which are the current
// values' sums.
internal spec fn AssembledMatrix.row_starts(self) -> [Int] { @groups.row_starts }

internal spec fn AssembledMatrix.columns(self) -> [u32] { @groups.columns }

internal spec fn AssembledMatrix.sums(self) -> [T] { @entry_sums.sums }

internal proof fn AssembledMatrix.has_the_sums(self) {
  claim @packed.is_csr(@column_count(), @row_starts(), @columns(), @sums())
  claim is_summed(@positions(), @values(), @row_starts(), @columns(), @sums())
  claim all_fit(@positions(), @values())

  @entry_sums.are_summed(@groups)
}
