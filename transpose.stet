// Interleaves eight runs of numbers, so that one vector holds an item from each.

pub const lanes = 8

// A large matrix is read from a distant cache or from memory, and the processor doesn't fetch far
// enough ahead by itself. So the loops ask for the step that's this far on.
pub const steps_ahead = 128

// The part of a list that goes in one lane.
pub data Run { start: Size, size: Size }

// Sets `steps[k][lane]` to item k of that lane's run, or to `filler` past the end of the run, as
// `convert` gives it. Meanwhile it prefetches as much of `source` again, from `needed_later` on.
internal simd fn interleave_runs<T: Plain, W: Plain>(
  source: [T],
  runs: [Run; lanes],
  filler: T,
  convert: fn(T) -> W,
  needed_later: Size,
  edit steps: [[W; lanes]],
) {
  proved require every run in runs { run.start + run.size <= source.size }
  claim every k, step in steps {
    every lane in 0..8 {
      identical(step[lane], convert(item_or(source, runs[lane], k, filler)))
    }
  }

  claim never panics

  for at in 0..steps.size by lanes {
    invariant every k in 0..min(at, steps.size) {
      every lane in 0..8 {
        identical(steps[k][lane], convert(item_or(source, runs[lane], k, filler)))
      }
    }

    for k in 0..lanes {
      source.prefetch(needed_later + lanes * (at + k))
      steps.prefetch(at + k + steps_ahead)
    }

    var tile = [[filler; lanes]; lanes]
    for lane in 0..lanes { tile[lane] = load_or_fill(source, runs[lane], at, filler) }

    turned = transposed(tile)
    edit rest = steps[at..]
    for k in 0..lanes {
      if k < rest.size {
        for lane in 0..lanes { rest[k][lane] = convert(turned[k][lane]) }
      }
    }
  }
}

// Sets `steps[k][lane]` to `lists[lane][start + k]`. Lanes that have no list repeat the last one.
internal simd fn interleave<T: Addable, width>(
  lists: [List<T>],
  start: Size,
  edit steps: [[T; width]],
) {
  require 1 <= lists.size <= width and width % lanes == 0
  proved require every list in lists { start + steps.size <= list.size }
  claim every k, step in steps { is_interleaved(step, lists, start + k) }
  claim never panics

  last = lists.size - 1
  tile_count = steps.size / lanes
  whole = lanes * tile_count
  for number in 0..tile_count {
    invariant every k in 0..8 * number { is_interleaved(steps[k], lists, start + k) }

    at = lanes * number
    edit target = steps[at..at + lanes]
    for group in 0..width / lanes {
      // Without this, the proof takes a long search.
      invariant every k, step in target {
        every lane, list in lists {
          lane >= 8 * group or identical(step[lane], list[start + at + k])
        }
      }

      var tile: [[T; lanes]; lanes] = [[0; lanes]; lanes]
      for lane in 0..lanes {
        items = lists[min(lanes * group + lane, last)][start + at..start + at + lanes]
        for k in 0..lanes { tile[lane][k] = items[k] }
      }

      turned = transposed(tile)
      for k in 0..lanes {
        for lane in 0..lanes { target[k][lanes * group + lane] = turned[k][lane] }
      }
    }
  }

  for k in whole..steps.size {
    for lane in 0..width { steps[k][lane] = lists[min(lane, last)][start + k] }
  }
}

// Sets `lists[lane][start + k]` to `steps[k][lane]`, for the lanes that have a list.
internal simd fn deinterleave<T: Addable, width>(
  steps: [[T; width]],
  start: Size,
  edit lists: [List<T>],
) {
  require lists.size <= width and width % lanes == 0
  proved require every list in lists { start + steps.size <= list.size }
  claim every lane, list in lists {
    is_copied(list, (old lists)[lane], steps, lane, start, steps.size)
  }

  claim never panics

  // A store that crosses two cache lines is slow, so the vectors start at a multiple of their size.
  first = min(start.round_up(lanes) - start, steps.size)
  tile_count = (steps.size - first) / lanes
  whole = first + lanes * tile_count
  for k in 0..first {
    invariant every lane, list in lists {
      is_copied(list, (old lists)[lane], steps, lane, start, k)
    }

    for lane, edit list in lists { list[start + k] = steps[k][lane] }
  }

  for number in 0..tile_count {
    at = first + lanes * number
    source = steps[at..at + lanes]
    for group in 0..width / lanes {
      var tile: [[T; lanes]; lanes] = [[0; lanes]; lanes]
      for k in 0..lanes {
        for lane in 0..lanes { tile[k][lane] = source[k][lanes * group + lane] }
      }

      turned = transposed(tile)
      for lane in 0..lanes {
        invariant every other, list in lists {
          is_copied(
            list,
            (old lists)[other],
            steps,
            other,
            start,
            if other < 8 * group + lane { at + 8 } else { at },
          )
        }

        if lanes * group + lane < lists.size {
          edit target = lists[lanes * group + lane][start + at..start + at + lanes]
          for k in 0..lanes { target[k] = turned[lane][k] }
        }
      }
    }
  }

  for k in whole..steps.size {
    for lane, edit list in lists { list[start + k] = steps[k][lane] }
  }
}

// Returns the eight items from position `at` of a run, with `filler` for those that it lacks.
inline fn load_or_fill<T: Plain>(source: [T], run: Run, at: Size, filler: T) -> [T; lanes] {
  proved require run.start + run.size <= source.size
  claim every k in 0..8 { identical(result[k], item_or(source, run, at + k, filler)) }
  claim never panics

  var items = [filler; lanes]
  start = run.start + at
  left = run.size - at
  if start + lanes <= source.size {
    // Reading past the run and then masking takes no branch that depends on its size.
    for k in 0..lanes { items[k] = source[start + k] }
    for k in 0..lanes {
      items[k] = if k < left { items[k] } else { filler }
    }
  } else {
    items = load_near_end(source, start, left, filler)
  }

  items
}

fn load_near_end<T: Plain>(source: [T], start: Int, count: Int, filler: T) -> [T; lanes] {
  var items = [filler; lanes]
  for k in 0..min(count, lanes) { items[k] = source[start + k] }
  items
}

// The compiler turns this into vector shuffles.
pub inline fn transposed<T: Plain>(tile: [[T; lanes]; lanes]) -> [[T; lanes]; lanes] {
  claim every i in 0..8 {
    every j in 0..8 { identical(result[i][j], tile[j][i]) }
  }

  var turned = tile
  for i in 0..lanes {
    for j in 0..lanes { turned[i][j] = tile[j][i] }
  }

  turned
}

pub spec fn item_or<T: Plain>(source: [T], run: Run, k: Int, filler: T) -> T {
  if 0 <= k < run.size and run.start + k < source.size { source[run.start + k] } else { filler }
}

// Each lane that has a list has that list's item at this position.
pub spec fn is_interleaved<T: Addable, width>(step: [T; width], lists: [List<T>], at: Int) -> Bool {
  lists.size <= width
    and every lane, list in lists { 0 <= at < list.size and identical(step[lane], list[at]) }
}

// `list` is `before`, but has one lane of the first `count` steps from `start` on.
pub spec fn is_copied<T: Addable, width>(
  list: [T],
  before: [T],
  steps: [[T; width]],
  lane: Int,
  start: Int,
  count: Int,
) -> Bool {
  list.size == before.size
    and 0 <= lane < width
    and count <= steps.size
    and every at, item in list {
      identical(
        item,
        if start <= at < start + count { steps[at - start][lane] } else { before[at] },
      )
    }
}
