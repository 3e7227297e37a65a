// Keeps the contributions' values, and each entry's sum of them.
//
// The sums wrap, which gives the true sum of an integer entry whenever that fits. So an entry is
// checked before it's added up.
import parallel
import ./contributions { Groups, Spot }
import ./entry { Entry, largest_on_all_cores }
import ./peaks { Peaks }

// The sum of an integer entry's contributions doesn't fit in an Int. This is the lowest row that
// has such an entry, and the lowest such column in it.
pub data EntryOverflow { row: Size, column: Size }

EntryOverflow is Shown {
  fn text(self) -> Text {
    "the entry at row {@row}, column {@column} doesn't fit in 64 bits"
  }
}

// There's a value for each contribution, and a sum for each entry. Only integers have peaks.
pub data Totals<T: Entry> { values: List<T>, sums: List<T>, peaks: Peaks }

internal fn Totals.new(groups: Groups, values: [T]) -> Totals<T> fails EntryOverflow {
  var totals = Totals<T> {
    values: List.filled(values.size, 0),
    sums: List.filled(groups.columns.size, 0),
    peaks: Peaks.new<T>([]),
  }

  totals.refresh(groups, values)
  totals
}

internal fn Totals.refresh(edit self, groups: Groups, values: [T]) fails EntryOverflow {
  check_all_fit(groups, values)
  @values.parallel_each((number, edit value) => { value = values[number] })
  @sums.parallel_each((entry, edit sum) => { sum = sum_of(groups.numbers_of(entry), values) })
  if T.is_integer { @peaks = Peaks.new(@sums) }
}

// Replaces these contributions' values, unless an entry that they touch wouldn't fit. The caller
// then has to `add_up` each of `touched`.
internal fn Totals.replace(edit self, groups: Groups, numbers: [Int], values: [T], touched: [Spot])
    fails EntryOverflow {
  before = numbers.map(number => @values[number])
  write(edit @values, numbers, values)
  if touched.first_where(spot => not fits(groups.numbers_of(spot.entry), @values)) is some(spot) {
    write(edit @values, numbers, before)
    fail EntryOverflow { row: spot.row, column: groups.columns[spot.entry] }
  }
}

fn write<T: Entry>(edit all: [T], numbers: [Int], values: [T]) {
  for at, number in numbers { all[number] = values[at] }
}

// Adds up all of the entry's contributions again. Adding just a difference would round otherwise,
// and could never undo an infinity.
internal fn Totals.add_up(edit self, groups: Groups, entry: Size) {
  @sums[entry] = sum_of(groups.numbers_of(entry), @values)
  if T.is_integer { @peaks.update(@sums, entry) }
}

inline fn sum_of<T: Entry>(numbers: [Size], values: [T]) -> T {
  var sum: T = 0
  for number in numbers { sum = sum.add_value(values[number]) }
  sum
}

fn check_all_fit<T: Entry>(groups: Groups, values: [T]) fails EntryOverflow {
  // This quick bound clears all floats, and most integers.
  if largest_on_all_cores(values) * values.size <= Int.max_value() { return }

  parallel.each_index(groups.row_starts.size - 1, row => {
    for entry in groups.row_starts[row]..groups.row_starts[row + 1] {
      if not fits(groups.numbers_of(entry), values) {
        fail EntryOverflow { row, column: groups.columns[entry] }
      }
    }
  })
}

inline fn fits<T: Entry>(numbers: [Size], values: [T]) -> Bool {
  if not T.is_integer { return true }

  var sum: i128 = 0
  for number in numbers { sum += values[number].as_integer() }
  Int.min_value() <= sum <= Int.max_value()
}
