// Says what a row's sum starts from: 0, or the number that the output holds for that row.
import ./entry { Entry }

// What a product does to its output.
pub type Mode = overwrite | add

// The start of a row for which the output holds `held`.
pub inline fn Mode.start<T: Entry>(self, held: T) -> T {
  if self == :add { held } else { 0 }
}

// A list of `starts` has a number for each row. It's empty if they all start from 0, so that a
// product can be checked before it has an output.
pub inline fn start_in<T: Entry>(starts: [T], row: Size) -> T {
  if starts.is_empty() { 0 } else { starts[row] }
}

// The starts for one of many products. `all` has a list for each, or is empty in the same way.
pub inline fn starts_at<T: Entry>(all: [List<T>], at: Size) -> [T] {
  if all.is_empty() { [] } else { all[at][..] }
}

// The same three for the proofs, which need an answer for every position.
pub spec fn Mode.start_of<T: Entry>(self, before: [T], row: Int) -> T {
  if self == :add { start_of(before, row) } else { 0 }
}

pub spec fn start_of<T: Entry>(starts: [T], row: Int) -> T {
  if 0 <= row < starts.size { starts[row] } else { 0 }
}

pub spec fn starts_of<T: Entry>(all: [List<T>], at: Int) -> [T] {
  if 0 <= at < all.size { all[at] } else { [] }
}
