// Chooses the order in which rows go into slices.
//
// A *candidate* cuts the rows into windows, and sorts each window longest row first. A window is
// the whole matrix, or a half of a window, down to a single slice, which isn't worth sorting. There
// are exponentially many candidates, but no slice crosses from one half to the other. So the best
// for a window is either to sort it, or to take the best for each half.
import ./specs/candidates {
  goes_before, half_window, is_candidate, is_longest_first, is_sorting, is_unbeaten, moves_at_most,
  longest, wasted,
}
import ./transpose { lanes }

// `place` is the row's position before any sorting.
pub data Row { place: Size, length: Size }

// What's known about one window. `sorted` is for the window around it to merge.
data Choice { best: List<Row>, sorted: List<Row> }

// Returns the candidate with the least padding, among those that move no row more than `max_move`
// places. A window is only sorted if that saves padding.
internal fn arrange(rows: [Row], max_move: Size) -> List<Row> {
  proved require moves_at_most(rows, 0, 0) and rows.sum(row => row.length) <= 1 << 48
  claim is_candidate(result, rows) and moves_at_most(result, 0, max_move)
  claim is_unbeaten(wasted(result), rows, 0, max_move)
  claim is_permutation(result, rows)
  claim never panics except ["deep recursion"]

  choose(rows, 0, max_move).best
}

// The number of lanes that hold no entry, over all the steps of all the slices.
internal fn padding(rows: [Row]) -> Int {
  proved require rows.sum(row => row.length) <= 1 << 48
  claim result == wasted(rows)
  claim never panics

  var total = 0, at: Size = 0
  while at < rows.size {
    invariant at <= rows.size and total + wasted(rows[at..]) == wasted(rows)

    proof candidates.padding_is_bounded(rows)
    end = min(at + lanes, rows.size)
    proof candidates.padding_is_bounded(rows[end..])
    total += slice_padding(rows[at..end])
    at = end
  }

  total
}

fn slice_padding(slice: [Row]) -> Int {
  proved require slice.sum(row => row.length) <= 1 << 48
  claim result == 8 * longest(slice) - slice.sum(row => row.length)
  claim never panics

  var width = 0, entries = 0
  for row in slice {
    (width, entries) = (max(width, row.length), entries + row.length)
  }

  lanes * width - entries
}

// How far the row that moved most has gone, for rows that now stand at `start` and after.
internal fn farthest_move(rows: [Row], start: Size) -> Size {
  proved require start + rows.size <= 1 << 56
  claim moves_at_most(rows, start, result)
  claim result == 0 or not moves_at_most(rows, start, result - 1)
  claim never panics

  var farthest: Size = 0
  for at, row in rows { farthest = max(farthest, (start + at - row.place).abs()) }
  farthest
}

// Chooses for the window whose first row is at `start`.
// allow(deep-input): each call halves the window, so it goes at most 53 deep.
fn choose(rows: [Row], start: Size, max_move: Size) -> Choice {
  proved require moves_at_most(rows, start, 0) and rows.sum(row => row.length) <= 1 << 48
  proved require start + rows.size <= 1 << 56
  claim is_sorting(result.sorted, rows)
  claim is_candidate(result.best, rows) and moves_at_most(result.best, start, max_move)
  claim is_unbeaten(wasted(result.best), rows, start, max_move)
  claim is_permutation(result.best, rows)
  claim terminates
  claim never panics except ["deep recursion"]
  decreases rows.size

  if rows.size <= lanes {
    return Choice { best: rows, sorted: rows.sorted_by(row => -row.length) }
  }

  half = first_half(rows.size)
  left = choose(rows[..half], start, max_move)
  right = choose(rows[half..], start + half, max_move)
  spec left_best = left.best
  spec right_best = right.best
  apart = left.best + right.best
  sorted = merge(left.sorted, right.sorted)
  prove apart.sum(row => row.length) == rows.sum(row => row.length)
  should_sort = farthest_move(sorted, start) <= max_move and padding(sorted) < padding(apart)
  spec least = wasted(if should_sort { sorted } else { apart })
  prove wasted(apart) == wasted(left_best) + wasted(right_best) by {
    candidates.padding_adds_up(apart, half)
  }

  proof candidates.whole_or_halves(least, rows, sorted, left_best, right_best, start, max_move)
  Choice { best: if should_sort { sorted } else { apart }, sorted }
}

// The largest of 8, 16, 32, … that's less than `size`.
fn first_half(size: Size) -> Size {
  require size > lanes
  claim result == half_window(size, 8)

  // A caller's `must terminate` can only use a claim that's as simple as this.
  claim 0 < result < size

  var half: Size = lanes
  while half < size - half { half *= 2 }

  half
}

// Merges two lists that are sorted longest first. Rows of one length keep their order.
fn merge(left: [Row], right: [Row]) -> List<Row> {
  proved require is_longest_first(left) and is_longest_first(right)
  proved require every a in left {
    every b in right { a.place < b.place }
  }

  claim is_sorting(result, left + right)

  var merged = List<Row>(), i: Size = 0, j: Size = 0
  merged.reserve(left.size + right.size)
  while i < left.size and j < right.size {
    invariant is_sorting(merged, left[..i] + right[..j])
    invariant every done in merged {
      (i == left.size or not goes_before(left[i], done))
        and (j == right.size or not goes_before(right[j], done))
    }

    if left[i].length >= right[j].length {
      merged.push(left[i])
      i += 1
    } else {
      merged.push(right[j])
      j += 1
    }
  }

  merged.extend(left[i..])
  merged.extend(right[j..])
  merged
}
