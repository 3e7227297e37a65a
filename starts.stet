// Says what a row's sum starts from. Overwriting an output is adding onto one that holds zeros, so
// the two share their code and their proofs, and a Mode is all that tells them apart.
import ./entry { Entry }

// What a product does to its output.
pub type Mode = overwrite | add

// The start of a row for which the output holds `held`.
pub inline fn Mode.start<T: Entry>(self, held: T) -> T {
  if self == :add { held } else { 0 }
}

// The same, given all that the output holds. Overwriting never reads that, so such a product can be
// checked before it has an output.
pub inline fn Mode.start_in<T: Entry>(self, held: [T], row: Size) -> T {
  if self == :add { held[row] } else { 0 }
}

// What one of many outputs holds, if it will be read.
pub inline fn Mode.held_in<T: Entry>(self, outputs: [List<T>], at: Size) -> [T] {
  if self == :add { outputs[at][..] } else { [] }
}

// These two are for the proofs, which need an answer for every position.
pub spec fn Mode.start_of<T: Entry>(self, held: [T], row: Int) -> T {
  if self == :add and 0 <= row < held.size { held[row] } else { 0 }
}

pub spec fn held_of<T: Entry>(outputs: [List<T>], at: Int) -> [T] {
  if 0 <= at < outputs.size { outputs[at] } else { [] }
}
