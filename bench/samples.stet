// What the programs in bench/ and checks/ need of each kind of entry.
import random { Rng }
import ../entry { Entry }

pub trait Sample: Entry {
  // An ordinary value or load.
  draw(edit rng: Rng) -> Self uses nothing

  // Returns `self + value * load`. It's for the plain loop, so it uses none of the package's code.
  plain_step(self, value: Self, load: Self) -> Self uses nothing

  all_bits(self) -> u64 uses nothing
}

pub F64 is Sample {
  fn draw(edit rng: Rng) -> F64 { rng.float() - 0.5 }
  inline fn plain_step(self, value: F64, load: F64) -> F64 { self + value * load }
  fn all_bits(self) -> u64 { @bits() }
}

pub F32 is Sample {
  fn draw(edit rng: Rng) -> F32 { F32(rng.float() - 0.5) }
  inline fn plain_step(self, value: F32, load: F32) -> F32 { self + value * load }
  fn all_bits(self) -> u64 { @bits() }
}

pub Int is Sample {
  fn draw(edit rng: Rng) -> Int { rng.below(1_999_999) - 999_999 }
  inline fn plain_step(self, value: Int, load: Int) -> Int { self + value * load }
  fn all_bits(self) -> u64 { u64.wrap(self) }
}

pub fn draw_list<T: Sample>(size: Int, edit rng: Rng) -> List<T> {
  List.filled_by(size, _ => T.draw(edit rng))
}

// Unlike `==`, this tells 0 from -0, and counts a NaN as equal to a NaN.
pub fn have_same_bits<T: Sample>(a: [T], b: [T]) -> Bool {
  a.size == b.size and a.size.all_below(at => a[at].all_bits() == b[at].all_bits())
}
