import sim

fn order_for(lengths: [Int], max_move: Size) -> List<Int> {
  rows = List.filled_by(lengths.size, place => Row { place, length: lengths[place] })
  arrange(rows, max_move).map(row => row.place)
}

// The model lists every candidate for a window of `size` places, some of which may be past the end.
fn candidates(lengths: [Int], start: Int, size: Int) -> List<List<Int>> {
  places = List.filled_by((lengths.size - start).clamp(0, size), i => start + i)
  if size == 8 or places.is_empty() { return [places] }

  var all: List<List<Int>> = [places.sorted_by(place => (-lengths[place], place))]
  for left in candidates(lengths, start, size / 2) {
    for right in candidates(lengths, start + size / 2, size / 2) { all.push(left + right) }
  }

  all
}

fn model_padding(lengths: [Int], order: [Int]) -> Int {
  widths = order.chunks(8).map(slice => slice.map(place => lengths[place]).max() else 0)
  8 * widths.sum() - lengths.sum()
}

fn model_move(order: [Int]) -> Int {
  List.filled_by(order.size, at => (order[at] - at).abs()).max() else 0
}

test "the order is an allowed candidate, and no other has less padding" (seed: u8) {
  spread = sim.one_of([2, 5, 40])
  lengths = List.filled_by(seed % 81, _ => Sim.below(spread))
  max_move = Sim.below(lengths.size + 1)
  allowed = candidates(lengths, 0, 128).filter(order => model_move(order) <= max_move)

  chosen = order_for(lengths, max_move)
  expect allowed.has(chosen)
  expect model_padding(lengths, chosen) == allowed.map(order => model_padding(lengths, order)).min()
}

test "no window is sorted if its halves can do as well by themselves" (seed: u8) {
  spread = sim.one_of([2, 3, 5])
  lengths = List.filled_by(seed % 81, _ => Sim.below(spread))
  max_move = Sim.below(lengths.size + 1)
  allowed = candidates(lengths, 0, 128).filter(order => model_move(order) <= max_move)

  // The model lists a sorted window before any candidate that keeps its halves apart.
  least = allowed.map(order => model_padding(lengths, order)).min()
  expect order_for(lengths, max_move)
    == allowed.last_where(order => model_padding(lengths, order) == least)
}

test "a move of exactly the limit is allowed" {
  // Sorting takes the row at place 8 to place 1.
  lengths = [5, 1, 1, 1, 1, 1, 1, 1, 5]
  expect order_for(lengths, 7) == [0, 8, 1, 2, 3, 4, 5, 6, 7]
  expect order_for(lengths, 6) == [0, 1, 2, 3, 4, 5, 6, 7, 8]
}

test "rows stay where they are if sorting would save nothing" {
  lengths = List.filled_by(64, place => place)
  expect order_for(lengths, 1000) == lengths
}

test "a part that can't be sorted within the limit doesn't hold back another" {
  near = [5, 1, 1, 1, 1, 1, 1, 1, 5, 1, 1, 1, 1, 1, 1, 1]
  far = [5, 1, 1, 1, 1, 1, 1, 1, 1, 1, 1, 1, 1, 1, 1, 5]
  order = order_for(near[..] + far, 7)
  expect order[..2] == [0, 8] and order[16..].is_sorted()
}
