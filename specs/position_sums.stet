// Says what an assembled matrix's entries have to be, for the proofs. None of this is ever run, and
// it knows nothing of how contributions are grouped: each sum looks at all of the first `count`.
import ../contributions { Positions }
import ../entry { Entry }

// What a plain loop gives: it starts at 0, and adds each value at this position, in order.
pub spec fn sum_at<T: Entry>(
  positions: Positions,
  values: [T],
  row: Int,
  column: Int,
  count: Int,
) -> T {
  decreases max(count, 0)

  if count <= 0 { return 0 }

  so_far = sum_at(positions, values, row, column, count - 1)
  if positions.is_at(count - 1, row, column) {
    so_far.plus_value(values.get(count - 1) else 0)
  } else {
    so_far
  }
}

// The true sum of the integers at this position, however large it is.
pub spec fn true_sum_at<T: Entry>(
  positions: Positions,
  values: [T],
  row: Int,
  column: Int,
  count: Int,
) -> Int {
  decreases max(count, 0)

  if count <= 0 or not T.is_integer { return 0 }

  so_far = true_sum_at(positions, values, row, column, count - 1)
  value: T = values.get(count - 1) else 0
  if positions.is_at(count - 1, row, column) { so_far + value.as_integer() } else { so_far }
}

// A float entry always fits.
pub spec fn fits_at<T: Entry>(positions: Positions, values: [T], row: Int, column: Int) -> Bool {
  opaque

  -(1 << 63) <= true_sum_at(positions, values, row, column, values.size) < 1 << 63
}

pub spec fn all_fit<T: Entry>(positions: Positions, values: [T]) -> Bool {
  every row in 0..1 << 32 {
    every column in 0..1 << 32 { fits_at(positions, values, row, column) }
  }
}

pub spec fn is_first_misfit<T: Entry>(
  positions: Positions,
  values: [T],
  row: Int,
  column: Int,
) -> Bool {
  0 <= row < 1 << 32
    and 0 <= column < 1 << 32
    and not fits_at(positions, values, row, column)
    and (every lower in 0..row {
      every each in 0..1 << 32 { fits_at(positions, values, lower, each) }
    })
    and every lower in 0..column { fits_at(positions, values, row, lower) }
}

pub spec fn is_sum_at<T: Entry>(
  sum: T,
  positions: Positions,
  values: [T],
  row: Int,
  column: Int,
) -> Bool {
  opaque

  if T.is_integer {
    sum.as_integer() == true_sum_at(positions, values, row, column, values.size)
  } else {
    identical(sum, sum_at(positions, values, row, column, values.size))
  }
}

pub spec fn is_used(positions: Positions, row: Int, column: Int) -> Bool {
  opaque

  any number in 0..positions.rows.size { positions.is_at(number, row, column) }
}

// These compressed sparse rows have one entry for each position that has contributions, in rising
// column order, and its value is their sum.
pub spec fn is_summed<T: Entry>(
  positions: Positions,
  values: [T],
  row_starts: [Int],
  columns: [u32],
  sums: [T],
) -> Bool {
  sums.size == columns.size and every row in 0..row_starts.size - 1 {
    (first, last) = (row_starts[row], row_starts[row + 1])
    0 <= first <= last <= columns.size
      and is_row(positions, row, columns[first..last])
      and every entry in first..last {
        is_sum_at(sums[entry], positions, values, row, columns[entry])
      }
  }
}

pub spec fn is_row(positions: Positions, row: Int, columns: [u32]) -> Bool {
  opaque

  (every at in 0..columns.size {
    every earlier in 0..at { columns[earlier] < columns[at] }
  })
    and (every column in columns { is_used(positions, row, column) })
    and every column in 0..1 << 32 {
      not is_used(positions, row, column) or any own in columns { own == column }
    }
}

// `all` after the first `count` changes, made one at a time.
pub spec fn changed<T: Entry>(all: [T], numbers: [Int], values: [T], count: Int) -> [T] {
  claim result.size == all.size
  claim every number in 0..all.size {
    numbers.has(number) or identical(result[number], all[number])
  }

  decreases max(count, 0)

  if not 0 < count <= min(numbers.size, values.size) { return all }

  so_far = changed(all, numbers, values, count - 1)
  number = numbers[count - 1]
  if 0 <= number < all.size { so_far.with_item_at(number, values[count - 1]) } else { so_far }
}
