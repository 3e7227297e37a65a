// Sets the very long rows aside, and lists the rest for ordering.stet to arrange.
import ./csr { has_rows, length_of }
import ./ordering { Row }
import ./transpose { lanes }

// A long row has the items in `start..end` of `Layout.long_columns`, and of `Values.long`.
pub data LongRow { row: Size, start: Size, end: Size }

// `unsorted` has the place and the length of each of `short_rows`.
pub data Split {
  short_rows: List<Size>,
  unsorted: List<Row>,
  long_rows: List<LongRow>,
  long_size: Size,
  longest_row: Size,
}

// Rows of more than `longest_sliced` entries are long.
internal fn Split.new(row_starts: [Int], longest_sliced: Size) -> Split {
  spec count = row_starts.size - 1

  proved require has_rows(row_starts)
  claim lists_short_rows(result.short_rows, row_starts, count, longest_sliced)
  claim is_unsorted(result.unsorted, result.short_rows, row_starts)
  claim lists_long_rows(result.long_rows.map(long => long.row), row_starts, count, longest_sliced)
  claim are_end_to_end(result.long_rows, row_starts, result.long_size)
  claim result.unsorted.sum(row => row.length) + result.long_size == row_starts[count]
  claim every row in 0..count { length_of(row_starts, row) <= result.longest_row }
  claim never panics

  var short_rows = List<Size>(), unsorted = List<Row>()
  short_rows.reserve_exact(row_starts.size - 1)
  unsorted.reserve_exact(row_starts.size - 1)
  var long_rows = List<LongRow>(), long_size: Size = 0, longest_row: Size = 0
  for row in 0..row_starts.size - 1 {
    invariant lists_long_rows(long_rows.map(long => long.row), row_starts, row, longest_sliced)
    invariant unsorted.sum(short => short.length) + long_size == row_starts[row]

    length: Size = row_starts[row + 1] - row_starts[row]
    longest_row = max(longest_row, length)
    if length > longest_sliced {
      long_rows.push(LongRow { row, start: long_size, end: long_size + length })
      long_size += length
    } else {
      unsorted.push(Row { place: short_rows.size, length })
      short_rows.push(row)
    }
  }

  Split { short_rows, unsorted, long_rows, long_size, longest_row }
}

// A row that's more than eight times the mean could fill a slice of ordinary rows by itself. Empty
// rows aren't counted, or a matrix that was mostly those would have nothing left to slice.
internal fn default_longest_sliced(row_starts: [Int]) -> Size {
  proved require has_rows(row_starts)
  claim result == eight_means(row_starts)
  claim never panics

  var filled_rows = 0
  for row in 0..row_starts.size - 1 { filled_rows += Int(row_starts[row + 1] > row_starts[row]) }

  if filled_rows == 0 { 0 } else { lanes * row_starts[row_starts.size - 1] / filled_rows }
}

pub spec fn eight_means(row_starts: [Int]) -> Int {
  filled_rows = range_list(0, row_starts.size - 1).count(row => length_of(row_starts, row) > 0)
  if filled_rows == 0 { 0 } else { 8 * (row_starts.last() else 0) / filled_rows }
}

// Of the first `count` rows, these are all that have at most `limit` entries, in order.
pub spec fn lists_short_rows(rows: [Int], row_starts: [Int], count: Int, limit: Int) -> Bool {
  are_in_order(rows, count)
    and (every row in rows { length_of(row_starts, row) <= limit })
    and (every row in 0..count { length_of(row_starts, row) > limit or rows.has(row) })
}

// Of the first `count` rows, these are all that have more than `limit` entries, in order.
pub spec fn lists_long_rows(rows: [Int], row_starts: [Int], count: Int, limit: Int) -> Bool {
  are_in_order(rows, count)
    and (every row in rows { length_of(row_starts, row) > limit })
    and (every row in 0..count { length_of(row_starts, row) <= limit or rows.has(row) })
}

pub spec fn are_in_order(rows: [Int], count: Int) -> Bool {
  every at in 0..rows.size {
    0 <= rows[at] < count and every earlier in 0..at { rows[earlier] < rows[at] }
  }
}

pub spec fn is_unsorted(unsorted: [Row], short_rows: [Int], row_starts: [Int]) -> Bool {
  unsorted.size == short_rows.size and every place in 0..unsorted.size {
    unsorted[place].place == place
      and unsorted[place].length == length_of(row_starts, short_rows[place])
  }
}

// Each long row has room for its entries, straight after the one before, and they take `size` in
// all.
pub spec fn are_end_to_end(long_rows: [LongRow], row_starts: [Int], size: Int) -> Bool {
  size == (long_rows.last()?.end else 0) and every at in 0..long_rows.size {
    long = long_rows[at]
    long.start == (if at == 0 { 0 } else { long_rows[at - 1].end })
      and long.start <= long.end <= size
      and long.end - long.start == length_of(row_starts, long.row)
      and every earlier in 0..at { long_rows[earlier].end <= long.start }
  }
}
