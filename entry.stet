// The kinds of number that a matrix can hold.
import parallel
import ./transpose { lanes, steps_ahead }

// Only this package can add a kind, because padding relies on `sum.add_product(0, x)` being `sum`
// or a NaN. For floats that's so of every sum but -0, and a sum is only -0 if it started as -0.
// padding.stet proves that of each kind.
pub trait Entry: Addable {
  const is_integer: Bool
  const byte_count: Int

  // Returns `self + a * b`. An integer wraps, so overflow.stet has to clear the product first.
  add_product(self, a: Self, b: Self) -> Self uses nothing

  // What a plain loop does for each entry, for the proofs. Unlike code, it's known to return.
  spec plus_product(self, a: Self, b: Self) -> Self

  // Returns `self + value`, and the same for the proofs. An integer wraps, so totals.stet has to
  // check the sum first.
  add_value(self, value: Self) -> Self uses nothing
  spec plus_value(self, value: Self) -> Self

  is_minus_zero(self) -> Bool uses nothing

  // These two are only called for integers.
  as_integer(self) -> Int uses nothing
  from_small(small: i32) -> Self uses nothing
}

pub Int is Entry {
  is_integer = true
  byte_count = 8
  inline fn add_product(self, a: Int, b: Int) -> Int { self +% a *% b }
  spec fn plus_product(self, a: Int, b: Int) -> Int { self +% a *% b }
  inline fn add_value(self, value: Int) -> Int { self +% value }
  spec fn plus_value(self, value: Int) -> Int { self +% value }
  inline fn is_minus_zero(self) -> Bool { false }
  inline fn as_integer(self) -> Int { self }
  inline fn from_small(small: i32) -> Int { small }
}

// These round twice, as a plain loop does. A fused multiply-add would change the last bits.
pub F64 is Entry {
  is_integer = false
  byte_count = 8
  inline fn add_product(self, a: F64, b: F64) -> F64 { self + a * b }
  spec fn plus_product(self, a: F64, b: F64) -> F64 { self + a * b }
  inline fn add_value(self, value: F64) -> F64 { self + value }
  spec fn plus_value(self, value: F64) -> F64 { self + value }
  inline fn is_minus_zero(self) -> Bool { @bits() == 1 << 63 }
  inline fn as_integer(self) -> Int { panic("a float isn't an integer") }
  inline fn from_small(_small: i32) -> F64 { panic("floats are kept whole") }
}

pub F32 is Entry {
  is_integer = false
  byte_count = 4
  inline fn add_product(self, a: F32, b: F32) -> F32 { self + a * b }
  spec fn plus_product(self, a: F32, b: F32) -> F32 { self + a * b }
  inline fn add_value(self, value: F32) -> F32 { self + value }
  spec fn plus_value(self, value: F32) -> F32 { self + value }
  inline fn is_minus_zero(self) -> Bool { @bits() == 1 << 31 }
  inline fn as_integer(self) -> Int { panic("a float isn't an integer") }
  inline fn from_small(_small: i32) -> F32 { panic("floats are kept whole") }
}

// An integer is *small* if its magnitude is at most this, so that it fits in an i32.
pub const largest_small: i128 = (1 << 31) - 1

// The magnitude of an Int, in half the room of an i128.
pub type Magnitude = u64 where it <= 1 << 63

pub spec fn is_within<T: Entry>(number: T, bound: Int) -> Bool {
  not T.is_integer or -bound <= number.as_integer() <= bound
}

// No integer among the items has a larger magnitude than `bound`.
pub spec fn is_bound<T: Entry>(bound: Int, items: [T]) -> Bool {
  0 <= bound <= 1 << 63
    and if T.is_integer {
      every item in items { -bound <= item.as_integer() <= bound }
    } else {
      true
    }
}

pub spec fn is_all_small<T: Entry>(items: [T]) -> Bool {
  T.is_integer and is_bound((1 << 31) - 1, items)
}

pub spec fn differs_only_at<T: Entry>(items: [T], before: [T], changed: Int) -> Bool {
  items.size == before.size
    and every at in 0..items.size { at == changed or identical(items[at], before[at]) }
}

// Returns 0 for floats, which never overflow.
pub inline fn magnitude<T: Entry>(number: T) -> i128 {
  if T.is_integer { i128(number.as_integer()).abs() } else { 0 }
}

pub simd fn largest_magnitude<T: Entry>(items: [T]) -> i128 {
  claim is_bound(result, items)
  claim never panics

  if not T.is_integer { return 0 }

  var lows = [0; 8], highs = [0; 8]
  for at in 0..items.size / 8 {
    invariant every i in 0..8 * at { lows[i % 8] <= items[i].as_integer() <= highs[i % 8] }

    items.prefetch(8 * (at + steps_ahead))
    eight = items.chunk(at, 8)
    for k in 0..8 {
      lows[k] = min(lows[k], eight[k].as_integer())
      highs[k] = max(highs[k], eight[k].as_integer())
    }
  }

  var low = 0, high = 0
  for k in 0..8 { (low, high) = (min(low, lows[k]), max(high, highs[k])) }
  for item in items.last_items(items.size % 8) {
    (low, high) = (min(low, item.as_integer()), max(high, item.as_integer()))
  }

  max(-i128(low), i128(high))
}

// The same for a slice's steps, whose items stand for the numbers that `restored` gives.
pub inline fn largest_in_steps<T: Entry, W: Plain>(
  steps: [[W; lanes]],
  restored: fn(W) -> T,
) -> Magnitude {
  claim every step in steps {
    every lane in 0..8 { is_within(restored(step[lane]), result) }
  }

  claim never panics

  if not T.is_integer { return 0 }

  var by_lane = [u64(0); lanes]
  for at, step in steps {
    invariant every lane in 0..8 { by_lane[lane] <= 1 << 63 }
    invariant every done in 0..at {
      every lane in 0..8 { is_within(restored(steps[done][lane]), by_lane[lane]) }
    }

    for lane in 0..lanes {
      // The lowest Int wraps to itself, and then to its magnitude.
      value = restored(step[lane]).as_integer()
      by_lane[lane] = max(by_lane[lane], u64.wrap(max(value, 0 -% value)))
    }
  }

  var largest = u64(0)
  for lane in 0..lanes { largest = max(largest, by_lane[lane]) }
  largest
}

pub fn largest_on_all_cores<T: Entry>(items: [T]) -> i128 {
  claim is_bound(result, items)
  claim never panics

  part_size = 8192
  if not T.is_integer or items.size <= part_size { return largest_magnitude(items) }

  parallel.map(items.chunks(part_size).list(), part => largest_magnitude(part)).max() else 0
}

// The ways to add `value * input` to a sum. Two small integers are the quickest to multiply.
pub inline fn add_whole<T: Entry>(sum: T, value: T, input: T) -> T { sum.add_product(value, input) }

pub inline fn add_small<T: Entry>(sum: T, value: i32, input: T) -> T {
  sum.add_product(T.from_small(value), input)
}

// The input must be small too, so the `wrap` changes nothing.
pub inline fn add_both_small<T: Entry>(sum: T, value: i32, input: T) -> T {
  add_small(sum, value, T.from_small(i32.wrap(input.as_integer())))
}
