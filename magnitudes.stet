// Measures integers, to choose how they're stored and to rule out overflow. Floats never overflow,
// so they all count as 0.
import parallel
import ./entry { Entry }
import ./transpose { lanes, steps_ahead }

// The absolute value of an Int.
pub type Magnitude = u64 where it <= 1 << 63

// An integer is *small* if its magnitude is at most this, so that it fits in an i32.
pub const largest_small: Magnitude = (1 << 31) - 1

// No integer in a matrix or a band has a larger magnitude than `overall`, and none in its part k
// has a larger one than `by_part[k]`. The parts keep a huge integer from slowing the check of the
// others. A bound that's higher than it need be is still right, and only costs speed.
pub data Bounds { overall: Magnitude = 0, by_part: List<Magnitude> = [] }

// If the parts have no bounds of their own, the overall one serves for each.
pub inline fn Bounds.for_part(self, part: Size) -> Magnitude {
  if @by_part.is_empty() { @overall } else { @by_part[part] }
}

// Whether the largest magnitude among some integers may be different, once one has been replaced.
pub inline fn may_move<T: Entry>(largest: Magnitude, replaced: T, value: T) -> Bool {
  magnitude(value) > largest or magnitude(value) < largest == magnitude(replaced)
}

pub inline fn magnitude<T: Entry>(number: T) -> Magnitude {
  if not T.is_integer { return 0 }

  // The lowest Int wraps to itself, and then to its magnitude.
  value = number.as_integer()
  u64.wrap(max(value, 0 -% value))
}

pub simd fn largest_magnitude<T: Entry>(items: [T]) -> Magnitude {
  claim is_bound(result, items)
  claim never panics

  if not T.is_integer { return 0 }

  var lows = [0; 8], highs = [0; 8]
  for at in 0..items.size / 8 {
    invariant every i in 0..8 * at { lows[i % 8] <= items[i].as_integer() <= highs[i % 8] }

    items.prefetch(8 * (at + steps_ahead))
    eight = items.chunk(at, 8)
    for k in 0..8 {
      lows[k] = min(lows[k], eight[k].as_integer())
      highs[k] = max(highs[k], eight[k].as_integer())
    }
  }

  var low = 0, high = 0
  for k in 0..8 { (low, high) = (min(low, lows[k]), max(high, highs[k])) }
  for item in items.last_items(items.size % 8) {
    (low, high) = (min(low, item.as_integer()), max(high, item.as_integer()))
  }

  max(magnitude(low), magnitude(high))
}

// The same for a slice's steps.
pub inline fn largest_in_steps<T: Entry>(steps: [[T; lanes]]) -> Magnitude {
  claim every step in steps {
    every lane in 0..8 { is_within(step[lane], result) }
  }

  claim never panics

  var by_lane = [u64(0); lanes]
  for at, step in steps {
    invariant every lane in 0..8 { by_lane[lane] <= 1 << 63 }
    invariant every done in 0..at {
      every lane in 0..8 { is_within(steps[done][lane], by_lane[lane]) }
    }

    for lane in 0..lanes { by_lane[lane] = max(by_lane[lane], magnitude(step[lane])) }
  }

  var largest = u64(0)
  for lane in 0..lanes { largest = max(largest, by_lane[lane]) }
  largest
}

pub fn largest_on_all_cores<T: Entry>(items: [T]) -> Magnitude {
  claim is_bound(result, items)
  claim never panics

  part_size = 8192
  if not T.is_integer or items.size <= part_size { return largest_magnitude(items) }

  parallel.map(items.chunks(part_size).list(), part => largest_magnitude(part)).max() else 0
}

pub spec fn is_within<T: Entry>(number: T, bound: Int) -> Bool {
  not T.is_integer or -bound <= number.as_integer() <= bound
}

// No integer among the items has a larger magnitude than `bound`.
pub spec fn is_bound<T: Entry>(bound: Int, items: [T]) -> Bool {
  0 <= bound <= 1 << 63
    and if T.is_integer {
      every item in items { -bound <= item.as_integer() <= bound }
    } else {
      true
    }
}

pub spec fn is_all_small<T: Entry>(items: [T]) -> Bool {
  T.is_integer and is_bound((1 << 31) - 1, items)
}
