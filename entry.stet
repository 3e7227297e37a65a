// The kinds of number that a matrix can hold, and the ways to add a product onto one.

// Only this package can add a kind, because padding relies on `sum.add_product(0, x)` being `sum`
// or a NaN. For floats that's so of every sum but -0, and a sum is only -0 if it started as -0.
// proofs/padded_sums.stet proves that of each kind.
pub trait Entry: Addable {
  const is_integer: Bool
  const byte_count: Int

  // Returns `self + a * b`. An integer wraps, so overflow.stet has to clear the product first.
  add_product(self, a: Self, b: Self) -> Self uses nothing

  // What a plain loop does for each entry, for the proofs. Unlike code, it's known to return.
  spec plus_product(self, a: Self, b: Self) -> Self

  // Returns `self + value`, and the same for the proofs. An integer wraps, so entry_sums.stet has
  // to check the sum first.
  add_value(self, value: Self) -> Self uses nothing
  spec plus_value(self, value: Self) -> Self

  is_minus_zero(self) -> Bool uses nothing

  // These two are only called for integers.
  as_integer(self) -> Int uses nothing
  from_small(small: i32) -> Self uses nothing
}

pub Int is Entry {
  is_integer = true
  byte_count = 8
  inline fn add_product(self, a: Int, b: Int) -> Int { self +% a *% b }
  spec fn plus_product(self, a: Int, b: Int) -> Int { self +% a *% b }
  inline fn add_value(self, value: Int) -> Int { self +% value }
  spec fn plus_value(self, value: Int) -> Int { self +% value }
  inline fn is_minus_zero(self) -> Bool { false }
  inline fn as_integer(self) -> Int { self }
  inline fn from_small(small: i32) -> Int { small }
}

// These round twice, as a plain loop does. A fused multiply-add would change the last bits.
pub F64 is Entry {
  is_integer = false
  byte_count = 8
  inline fn add_product(self, a: F64, b: F64) -> F64 { self + a * b }
  spec fn plus_product(self, a: F64, b: F64) -> F64 { self + a * b }
  inline fn add_value(self, value: F64) -> F64 { self + value }
  spec fn plus_value(self, value: F64) -> F64 { self + value }
  inline fn is_minus_zero(self) -> Bool { @bits() == 1 << 63 }
  inline fn as_integer(self) -> Int { panic("a float isn't an integer") }
  inline fn from_small(_small: i32) -> F64 { panic("floats are kept whole") }
}

pub F32 is Entry {
  is_integer = false
  byte_count = 4
  inline fn add_product(self, a: F32, b: F32) -> F32 { self + a * b }
  spec fn plus_product(self, a: F32, b: F32) -> F32 { self + a * b }
  inline fn add_value(self, value: F32) -> F32 { self + value }
  spec fn plus_value(self, value: F32) -> F32 { self + value }
  inline fn is_minus_zero(self) -> Bool { @bits() == 1 << 31 }
  inline fn as_integer(self) -> Int { panic("a float isn't an integer") }
  inline fn from_small(_small: i32) -> F32 { panic("floats are kept whole") }
}

pub spec fn differs_only_at<T: Entry>(items: [T], before: [T], changed: Int) -> Bool {
  items.size == before.size
    and every at in 0..items.size { at == changed or identical(items[at], before[at]) }
}

// The ways to add `value * input` to a sum. Two small integers are the quickest to multiply.
pub inline fn add_whole<T: Entry>(sum: T, value: T, input: T) -> T { sum.add_product(value, input) }

pub inline fn add_small<T: Entry>(sum: T, value: i32, input: T) -> T {
  sum.add_product(T.from_small(value), input)
}

// The input must be small too, so the `wrap` changes nothing.
pub inline fn add_both_small<T: Entry>(sum: T, value: i32, input: T) -> T {
  add_small(sum, value, T.from_small(i32.wrap(input.as_integer())))
}
