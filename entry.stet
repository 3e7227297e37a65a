// The kinds of number that a matrix can hold.

// Only this package can add a kind, because padding relies on `sum.add_product(0, 0)` being `sum`.
// For floats that's so of every sum but -0, and a sum that starts at +0 never becomes -0.
pub trait Entry: Addable {
  // Returns `self + a * b`. An integer wraps, so overflow.stet has to clear the product first.
  add_product(self, a: Self, b: Self) -> Self uses nothing

  // Returns none for a float.
  as_integer(self) -> Int? uses nothing
}

pub Int is Entry {
  inline fn add_product(self, a: Int, b: Int) -> Int { self +% a *% b }
  inline fn as_integer(self) -> Int? { self }
}

// These round twice, as a plain loop does. A fused multiply-add would change the last bits.
pub F64 is Entry {
  inline fn add_product(self, a: F64, b: F64) -> F64 { self + a * b }
  inline fn as_integer(self) -> Int? { none }
}

pub F32 is Entry {
  inline fn add_product(self, a: F32, b: F32) -> F32 { self + a * b }
  inline fn as_integer(self) -> Int? { none }
}
