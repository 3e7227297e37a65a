// The kinds of number that a matrix can hold.

// Only this package can add a kind, because padding relies on `sum.add_product(0, 0)` being `sum`.
// For floats that's so of every sum but -0, and a sum that starts at +0 never becomes -0.
pub trait Entry: Addable {
  // Returns `self + a * b`.
  add_product(self, a: Self, b: Self) -> Self uses nothing
}

// These round twice, as a plain loop does. A fused multiply-add would change the last bits.
pub F64 is Entry {
  inline fn add_product(self, a: F64, b: F64) -> F64 { self + a * b }
}

pub F32 is Entry {
  inline fn add_product(self, a: F32, b: F32) -> F32 { self + a * b }
}
