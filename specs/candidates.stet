// Says what ordering.stet has to choose, for its proofs. None of this is ever run.
import ../ordering { Row }

// `order` comes from cutting `rows` into windows, and sorting each.
pub spec fn is_candidate(order: [Row], rows: [Row]) -> Bool {
  if order.size != rows.size { return false }
  if rows.size <= 8 { return order == rows }

  half = half_window(rows.size, 8)
  is_sorting(order, rows)
    or (is_candidate(order[..half], rows[..half]) and is_candidate(order[half..], rows[half..]))
}

// Doubles `from` for as long as that leaves it less than `size`.
pub spec fn half_window(size: Int, from: Int) -> Int {
  claim if 8 <= from < size and from % 8 == 0 { from <= result < size and result % 8 == 0 }
  decreases max(size - from, 0)

  if from < 8 or 2 * from >= size { from } else { half_window(size, 2 * from) }
}

pub spec fn is_sorting(order: [Row], rows: [Row]) -> Bool {
  is_permutation(order, rows) and is_longest_first(order)
}

pub spec fn is_longest_first(order: [Row]) -> Bool { order.sorted((a, b) => goes_before(a, b)) }

pub spec fn goes_before(a: Row, b: Row) -> Bool {
  a.length > b.length or (a.length == b.length and a.place < b.place)
}

// With these rows standing at `start` and after, none has moved more than `limit` places.
pub spec fn moves_at_most(order: [Row], start: Int, limit: Int) -> Bool {
  every at in 0..order.size { -limit <= start + at - order[at].place <= limit }
}

// A slice has room for eight rows as long as its longest, and the rest of that is padding.
pub spec fn wasted(order: [Row]) -> Int {
  if order.size == 0 { return 0 }

  slice = order[..min(order.size, 8)]
  8 * longest(slice) - slice.sum(row => row.length) + wasted(order[slice.size..])
}

pub spec fn longest(rows: [Row]) -> Int {
  last = rows.last() else return 0
  max(longest(rows[..rows.size - 1]), last.length)
}

// No candidate within the limit has less padding than `amount`.
pub spec fn is_unbeaten(amount: Int, rows: [Row], start: Int, limit: Int) -> Bool {
  every other: [Row] {
    if is_candidate(other, rows) and moves_at_most(other, start, limit) { amount <= wasted(other) }
  }
}

// A candidate either sorts the whole window, or is a candidate for each half.
pub proof fn whole_or_halves(
  amount: Int,
  rows: [Row],
  sorted: [Row],
  left: [Row],
  right: [Row],
  start: Int,
  limit: Int,
) {
  require rows.size > 8 and left.size == half_window(rows.size, 8) and is_sorting(sorted, rows)
  require is_unbeaten(wasted(left), rows[..left.size], start, limit)
  require is_unbeaten(wasted(right), rows[left.size..], start + left.size, limit)
  require amount <= wasted(left) + wasted(right)
  require amount <= wasted(sorted) or not moves_at_most(sorted, start, limit)
  claim is_unbeaten(amount, rows, start, limit)

  half = left.size
  prove every other: [Row] {
    if is_candidate(other, rows) and moves_at_most(other, start, limit) { amount <= wasted(other) }
  } by {
    if is_candidate(other, rows) and moves_at_most(other, start, limit) {
      if is_sorting(other, rows) {
        // Ties go by place, so a window can be sorted in only one way.
        sortings_agree(other, sorted, rows)
      } else {
        padding_adds_up(other, half)
      }
    }
  }
}

pub proof fn padding_adds_up(order: [Row], cut: Int) {
  require 0 <= cut <= order.size and cut % 8 == 0
  claim wasted(order) == wasted(order[..cut]) + wasted(order[cut..])

  if cut > 0 { padding_adds_up(order[8..], cut - 8) }
}

proof fn sortings_agree(a: [Row], b: [Row], rows: [Row]) {
  require is_sorting(a, rows) and is_sorting(b, rows)
  claim a == b
}

pub proof fn padding_is_bounded(order: [Row]) {
  claim 0 <= wasted(order) <= 7 * order.sum(row => row.length)
  decreases order.size

  if order.size > 0 {
    slice = order[..min(order.size, 8)]
    longest_is_bounded(slice)
    padding_is_bounded(order[slice.size..])
  }
}

proof fn longest_is_bounded(rows: [Row]) {
  claim 0 <= longest(rows) <= rows.sum(row => row.length) <= rows.size * longest(rows)
}
