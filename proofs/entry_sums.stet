// The terms for the claims of EntrySums, and the lemmas that tie a group's sums to those in
// specs/position_sums.stet.
part of entry_sums

// What `sum_of` gives for the first `count` numbers.
spec fn group_sum<T: Entry>(numbers: [Size], values: [T], count: Int) -> T {
  decreases max(count, 0)

  if not 0 < count <= numbers.size { return 0 }
  group_sum(numbers, values, count - 1).plus_value(values.get(numbers[count - 1]) else 0)
}

spec fn true_group_sum<T: Entry>(numbers: [Size], values: [T], count: Int) -> Int {
  claim -(max(count, 0) << 63) <= result <= max(count, 0) << 63
  decreases max(count, 0)

  if not 0 < count <= numbers.size or not T.is_integer { return 0 }

  value: T = values.get(numbers[count - 1]) else 0
  true_group_sum(numbers, values, count - 1) + value.as_integer()
}

spec fn entry_fits<T: Entry>(groups: Groups, values: [T], entry: Int) -> Bool {
  opaque

  -(1 << 63) <= true_group_sum(groups.group(entry), values, groups.group(entry).size) < 1 << 63
}

spec fn entry_sum<T: Entry>(groups: Groups, values: [T], entry: Int) -> T {
  opaque

  group_sum(groups.group(entry), values, groups.group(entry).size)
}

spec fn fit_below<T: Entry>(groups: Groups, values: [T], end: Int) -> Bool {
  every entry in 0..end { entry_fits(groups, values, entry) }
}

spec fn is_misfit<T: Entry>(groups: Groups, values: [T], spot: Spot) -> Bool {
  is_in_row(groups.row_starts, spot.row, spot.entry) and not entry_fits(groups, values, spot.entry)
}

pub spec fn EntrySums.can_take(self, groups: Groups) -> Bool {
  @values.size == groups.positions.rows.size and @sums.size == groups.columns.size
}

pub spec fn EntrySums.has_peaks(self) -> Bool { not T.is_integer or @peaks.covers(@sums) }

pub spec fn EntrySums.is_added_up(self, groups: Groups, entry: Int) -> Bool {
  0 <= entry < @sums.size and identical(@sums[entry], entry_sum(groups, @values, entry))
}

// Each entry fits, and has its sum.
pub spec fn EntrySums.holds(self, groups: Groups) -> Bool { @holds_except(groups, []) }

pub spec fn EntrySums.holds_except(self, groups: Groups, stale: [Spot]) -> Bool {
  @can_take(groups)
    and @has_peaks()
    and fit_below(groups, @values, @sums.size)
    and every entry in 0..@sums.size {
      @is_added_up(groups, entry) or any spot in stale { spot.entry == entry }
    }
}

// The first `taken` of a position's numbers are those that are below `count`.
proof fn sums_agree<T: Entry>(
  positions: Positions,
  numbers: [Size],
  values: [T],
  row: Int,
  column: Int,
  taken: Int,
  count: Int,
) {
  require positions.is_group(numbers, row, column) and 0 <= taken <= numbers.size and 0 <= count
  require every at, number in numbers { (at < taken) == (number < count) }
  claim identical(group_sum(numbers, values, taken), sum_at(positions, values, row, column, count))
  claim true_group_sum(numbers, values, taken) == true_sum_at(positions, values, row, column, count)
  decreases count

  if count > 0 {
    earlier = if positions.is_at(count - 1, row, column) { taken - 1 } else { taken }
    sums_agree(positions, numbers, values, row, column, earlier, count - 1)
  }
}

// Wrapping at each step only changes a sum by a multiple of 2^64.
proof fn group_sum_is_true<T: Entry>(numbers: [Size], values: [T], count: Int) {
  require 0 <= count <= numbers.size
  claim if T.is_integer {
    (group_sum(numbers, values, count).as_integer() - true_group_sum(numbers, values, count))
        % (1 << 64)
      == 0
  }

  decreases count

  if count > 0 { group_sum_is_true(numbers, values, count - 1) }
}

proof fn entry_agrees<T: Entry>(groups: Groups, values: [T], row: Int, entry: Int) {
  spec numbers = groups.group(entry)
  spec column = groups.columns[entry]

  require values.size == groups.positions.rows.size and is_in_row(groups.row_starts, row, entry)

  claim entry_fits(groups, values, entry) == fits_at(groups.positions, values, row, column)
  claim if entry_fits(groups, values, entry) {
    is_sum_at(entry_sum(groups, values, entry), groups.positions, values, row, column)
  }

  sums_agree(groups.positions, numbers, values, row, column, numbers.size, values.size)
  group_sum_is_true(numbers, values, numbers.size)
}

// A position fits, unless it has an entry that doesn't.
proof fn position_fits<T: Entry>(groups: Groups, values: [T], row: Int, column: Int) {
  require values.size == groups.positions.rows.size
  claim fits_at(groups.positions, values, row, column) or any entry in 0..groups.columns.size {
    is_in_row(groups.row_starts, row, entry)
      and groups.columns[entry] == column
      and not entry_fits(groups, values, entry)
  }

  if is_used(groups.positions, row, column) {
    groups.position_has_entry(row, column)
    prove every entry in 0..groups.columns.size {
      if is_in_row(groups.row_starts, row, entry) {
        entry_fits(groups, values, entry)
          == fits_at(groups.positions, values, row, groups.columns[entry])
      }
    } by {
      entry_agrees(groups, values, row, entry)
    }
  }
}

proof fn all_positions_fit<T: Entry>(groups: Groups, values: [T]) {
  require values.size == groups.positions.rows.size
    and fit_below(groups, values, groups.columns.size)
  claim all_fit(groups.positions, values)

  prove every row in 0..1 << 32 {
    every column in 0..1 << 32 { fits_at(groups.positions, values, row, column) }
  } by {
    position_fits(groups, values, row, column)
  }
}

proof fn misfit_is_first<T: Entry>(groups: Groups, values: [T], spot: Spot) {
  spec column = groups.columns[spot.entry]

  require values.size == groups.positions.rows.size
  require is_misfit(groups, values, spot) and fit_below(groups, values, spot.entry)

  claim is_first_misfit(groups.positions, values, spot.row, column)
  claim not all_fit(groups.positions, values)

  entry_agrees(groups, values, spot.row, spot.entry)
  prove every lower in 0..spot.row {
    every each in 0..1 << 32 { fits_at(groups.positions, values, lower, each) }
  } by {
    position_fits(groups, values, lower, each)
  }
}

proof fn quick_bound_is_safe<T: Entry>(groups: Groups, values: [T], largest: Int) {
  require values.size == groups.positions.rows.size and is_bound(largest, values)
  require not T.is_integer or largest * values.size <= Int.max_value()
  claim every entry in 0..groups.columns.size { entry_fits(groups, values, entry) } by {
    row = groups.row_of(entry)
    entry_agrees(groups, values, row, entry)
    sum_is_bounded(groups.positions, values, row, groups.columns[entry], values.size, largest)
  }
}

proof fn sum_is_bounded<T: Entry>(
  positions: Positions,
  values: [T],
  row: Int,
  column: Int,
  count: Int,
  largest: Int,
) {
  require is_bound(largest, values) and 0 <= count <= values.size
  claim true_sum_at(positions, values, row, column, count).abs() <= largest * count
  decreases count

  if count > 0 {
    sum_is_bounded(positions, values, row, column, count - 1, largest)
  }
}

// A change leaves the sums of the entries that it doesn't touch.
proof fn others_stay<T: Entry>(
  groups: Groups,
  touched: [Spot],
  numbers: [Int],
  before: [T],
  after: [T],
) {
  require groups.are_touched(touched, numbers)
    and before.size == after.size == groups.positions.rows.size
  require every number in 0..before.size {
    numbers.has(number) or identical(after[number], before[number])
  }

  claim every entry in 0..groups.columns.size {
    (any spot in touched { spot.entry == entry })
      or (entry_fits(groups, after, entry) == entry_fits(groups, before, entry)
        and identical(entry_sum(groups, after, entry), entry_sum(groups, before, entry)))
  }
}

// Writing back what the numbers had before restores them, even if some repeat.
proof fn is_undone<T: Entry>(all: [T], after: [T], numbers: [Int], before: [T], count: Int) {
  require all.size == after.size and 0 <= count <= numbers.size == before.size
  require every at, number in numbers {
    0 <= number < all.size and identical(before[at], all[number])
  }

  claim every at in 0..count {
    identical(changed(after, numbers, before, count)[numbers[at]], all[numbers[at]])
  }

  decreases count

  if count > 0 { is_undone(all, after, numbers, before, count - 1) }
}

pub proof fn EntrySums.are_summed(self, groups: Groups) {
  require @holds(groups)
  claim is_summed(groups.positions, @values, groups.row_starts, groups.columns, @sums)
  claim all_fit(groups.positions, @values)

  all_positions_fit(groups, @values)
  prove every row in 0..groups.row_starts.size - 1 {
    every entry in groups.row_starts[row]..groups.row_starts[row + 1] {
      is_sum_at(@sums[entry], groups.positions, @values, row, groups.columns[entry])
    }
  } by {
    entry_agrees(groups, @values, row, entry)
  }

  prove every row in 0..groups.row_starts.size - 1 {
    is_row(
      groups.positions,
      row,
      groups.columns[groups.row_starts[row]..groups.row_starts[row + 1]],
    )
  } by {
    groups.row_is_sound(row)
  }
}
