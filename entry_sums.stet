// Keeps the contributions' values, and each entry's sum of them.
//
// The sums wrap, which gives the true sum of an integer entry whenever that fits. So an entry is
// checked before it's added up.
part proofs/entry_sums

import parallel
import ./contributions { Groups, Positions, Spot }
import ./csr { is_in_row }
import ./entry { Entry, differs_only_at }
import ./magnitudes { is_bound, largest_on_all_cores }
import ./peaks { Peaks }
import ./specs/position_sums {
  all_fit, changed, fits_at, is_first_misfit, is_row, is_sum_at, is_summed, is_used, sum_at,
  true_sum_at,
}

// The sum of an integer entry's contributions doesn't fit in an Int. This is the lowest row that
// has such an entry, and the lowest such column in it.
pub data EntryOverflow { row: Size, column: Size }

EntryOverflow is Shown {
  fn text(self) -> Text {
    "the entry at row {@row}, column {@column} doesn't fit in 64 bits"
  }
}

// There's a value for each contribution, and a sum for each entry. Only integers have peaks.
pub data EntrySums<T: Entry> { values: List<T>, sums: List<T>, peaks: Peaks }

internal fn EntrySums.new(groups: Groups, values: [T]) -> EntrySums<T> fails EntryOverflow {
  proved require values.size == groups.positions.rows.size
  claim succeeds == all_fit(groups.positions, values)
  claim if fails EntryOverflow { row, column } {
    is_first_misfit(groups.positions, values, row, column)
  }

  claim if succeeds { result.holds(groups) and identical(result.values, values) }
  claim never panics

  var added = EntrySums<T> {
    values: List.filled(values.size, 0),
    sums: List.filled(groups.columns.size, 0),
    peaks: Peaks.new<T>([]),
  }

  added.refresh(groups, values)
  added
}

internal fn EntrySums.refresh(edit self, groups: Groups, values: [T]) fails EntryOverflow {
  proved require @can_take(groups) and values.size == @values.size
  claim succeeds == all_fit(groups.positions, values)
  claim if fails EntryOverflow { row, column } {
    is_first_misfit(groups.positions, values, row, column)
  }

  claim if succeeds { @holds(groups) and identical(@values, values) }
  claim if fails { identical(self, old self) }
  claim never panics

  if first_misfit(groups, values) is some(spot) {
    proof misfit_is_first(groups, values, spot)
    fail EntryOverflow { row: spot.row, column: groups.columns[spot.entry] }
  }

  proof all_positions_fit(groups, values)
  @values.parallel_each((number, edit value) => { value = values[number] })
  @sums.parallel_each((entry, edit sum) => { sum = sum_of(groups.numbers_of(entry), values) })
  if T.is_integer { @peaks = Peaks.new(@sums) }
}

// Replaces these contributions' values, unless an entry that they touch wouldn't fit. The caller
// then has to `add_up` each of `touched`.
internal fn EntrySums.replace(
  edit self,
  groups: Groups,
  numbers: [Int],
  values: [T],
  touched: [Spot],
) fails EntryOverflow {
  spec after = changed(old @values, numbers, values, numbers.size)

  proved require @holds(groups) and groups.are_touched(touched, numbers)
  proved require numbers.size == values.size
    and every number in numbers { 0 <= number < @values.size }
  claim succeeds == all_fit(groups.positions, after)
  claim if fails EntryOverflow { row, column } {
    is_first_misfit(groups.positions, after, row, column)
  }

  claim if succeeds { identical(@values, after) and @holds_except(groups, touched) }
  claim identical(@sums, old @sums)
  claim if fails { identical(self, old self) }
  claim never panics

  proof others_stay(groups, touched, numbers, @values, after)
  before = numbers.map(number => @values[number])
  write(edit @values, numbers, values)
  if touched.first_where(spot => not fits(groups, @values, spot.entry)) is some(spot) {
    proof misfit_is_first(groups, after, spot)
    proof is_undone(old @values, after, numbers, before, numbers.size)
    write(edit @values, numbers, before)
    fail EntryOverflow { row: spot.row, column: groups.columns[spot.entry] }
  }
}

fn write<T: Entry>(edit all: [T], numbers: [Int], values: [T]) {
  proved require numbers.size == values.size and every number in numbers { 0 <= number < all.size }
  claim identical(all, changed(old all, numbers, values, numbers.size))
  claim never panics

  for at, number in numbers { all[number] = values[at] }
}

// Adds up all of the entry's contributions again. Adding just a difference would round otherwise,
// and could never undo an infinity.
internal fn EntrySums.add_up(edit self, groups: Groups, entry: Size) {
  proved require @can_take(groups) and @has_peaks() and entry < @sums.size
  claim identical(@values, old @values) and differs_only_at(@sums, old @sums, entry)
  claim @is_added_up(groups, entry) and @has_peaks()
  claim never panics

  @sums[entry] = sum_of(groups.numbers_of(entry), @values)
  if T.is_integer { @peaks.update(@sums, entry) }
}

inline fn sum_of<T: Entry>(numbers: [Size], values: [T]) -> T {
  proved require every number in numbers { number < values.size }
  claim identical(result, group_sum(numbers, values, numbers.size))
  claim never panics

  var sum: T = 0
  for number in numbers { sum = sum.add_value(values[number]) }
  sum
}

// Returns the first entry whose sum doesn't fit.
fn first_misfit<T: Entry>(groups: Groups, values: [T]) -> Spot? {
  proved require values.size == groups.positions.rows.size
  claim fit_below(groups, values, result?.entry else groups.columns.size)
  claim if result is some(spot) { is_misfit(groups, values, spot) }
  claim never panics

  // This quick bound clears all floats, and most integers.
  largest = largest_on_all_cores(values)
  if i128(largest) * values.size <= Int.max_value() {
    proof quick_bound_is_safe(groups, values, largest)
    return none
  }

  firsts = parallel.filled_by(groups.row_starts.size - 1, row => first_in_row(groups, values, row))
  for row, first in firsts {
    invariant fit_below(groups, values, groups.row_starts[row])

    if first is some(entry) { return Spot { row, entry } }
  }

  none
}

fn first_in_row<T: Entry>(groups: Groups, values: [T], row: Size) -> Size? {
  proved require values.size == groups.positions.rows.size and row < groups.row_starts.size - 1
  claim every entry in groups.row_starts[row]..(result else groups.row_starts[row + 1]) {
    entry_fits(groups, values, entry)
  }

  claim if result is some(entry) { is_misfit(groups, values, Spot { row, entry }) }
  claim never panics

  for entry in groups.row_starts[row]..groups.row_starts[row + 1] {
    if not fits(groups, values, entry) { return entry }
  }

  none
}

inline fn fits<T: Entry>(groups: Groups, values: [T], entry: Size) -> Bool {
  proved require values.size == groups.positions.rows.size and entry < groups.columns.size
  claim result == entry_fits(groups, values, entry)
  claim never panics

  if not T.is_integer { return true }

  var sum: i128 = 0
  for number in groups.numbers_of(entry) { sum += values[number].as_integer() }
  Int.min_value() <= sum <= Int.max_value()
}
