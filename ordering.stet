// Chooses the order in which rows go into slices.
//
// A *candidate* cuts the rows into windows, and sorts each window longest row first. A window is
// the whole matrix, or a half of a window, down to a single slice, which isn't worth sorting. There
// are exponentially many candidates, but no slice crosses from one half to the other. So the best
// for a window is either to sort it, or to take the best for each half.
import ./transpose { lanes }

// `place` is the row's position before any sorting.
pub data Row { place: Size, length: Size }

// What's known about one window. `sorted` is for the window around it to merge.
data Choice { best: List<Row>, sorted: List<Row> }

// Returns the candidate with the least padding, among those that move no row more than `max_move`
// places. A window is only sorted if that saves padding. Each row's `place` must be its index.
pub fn arrange(rows: [Row], max_move: Size) -> List<Row> { choose(rows, 0, max_move).best }

// The number of lanes that hold no entry, over all the steps of all the slices.
pub fn padding(rows: [Row]) -> Int {
  var total = 0
  for slice in rows.chunks(lanes) {
    var width = 0, entries = 0
    for row in slice {
      (width, entries) = (max(width, row.length), entries + row.length)
    }

    total += lanes * width - entries
  }

  total
}

// How far the row that moved most has gone, for rows that now stand at `start` and after.
pub fn farthest_move(rows: [Row], start: Size) -> Size {
  var farthest: Size = 0
  for at, row in rows { farthest = max(farthest, (start + at - row.place).abs()) }
  farthest
}

// Chooses for the window whose first row is at `start`.
fn choose(rows: [Row], start: Size, max_move: Size) -> Choice {
  if rows.size <= lanes {
    return Choice { best: rows, sorted: rows.sorted_by(row => -row.length) }
  }

  half = first_half(rows.size)
  left = choose(rows[..half], start, max_move)
  right = choose(rows[half..], start + half, max_move)
  apart = left.best + right.best
  sorted = merge(left.sorted, right.sorted)
  should_sort = farthest_move(sorted, start) <= max_move and padding(sorted) < padding(apart)
  Choice { best: if should_sort { sorted } else { apart }, sorted }
}

// The largest of 8, 16, 32, … that's less than `size`.
fn first_half(size: Size) -> Size {
  require size > lanes

  var half: Size = lanes
  while half < size - half { half *= 2 }
  half
}

// Merges two lists that are sorted longest first. Rows of one length keep their order.
fn merge(left: [Row], right: [Row]) -> List<Row> {
  var merged = List<Row>(), i: Size = 0, j: Size = 0
  merged.reserve(left.size + right.size)
  while i < left.size and j < right.size {
    if left[i].length >= right[j].length {
      merged.push(left[i])
      i += 1
    } else {
      merged.push(right[j])
      j += 1
    }
  }

  merged.extend(left[i..])
  merged.extend(right[j..])
  merged
}
