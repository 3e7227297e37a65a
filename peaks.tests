import sim

fn plain_largest(items: [Int]) -> i128 { items.map(item => i128(item).abs()).max() else 0 }

test "the largest magnitude in any part is exact, as items grow and shrink" (size: u8) {
  var items = List.filled_by(1 + 4 * Int(size), _ => Sim.below(2001) - 1000)
  var peaks = Peaks.new(items)
  favorites = List.filled_by(3, _ => Sim.below(items.size))
  for _ in 0..12 {
    at = sim.one_of(favorites)
    items[at] = sim.one_of([0, 0, 5000, -7000, Int.max_value(), Int.min_value()])
    peaks.update(items, at)
    start = Sim.below(items.size + 1)
    end = start + Sim.below(items.size - start + 1)
    expect i128(peaks.largest_in(items, start, end)) == plain_largest(items[start..end])
    expect i128(peaks.largest_in(items, 0, items.size)) == plain_largest(items)
  }
}

test "every run of whole blocks has its own largest, whatever the shape of the tree" {
  (count, sign) = (each(0..12), each(1, -1))
  items = List.filled_by(count * block_size, at => 5000 + sign * at)
  peaks = Peaks.new(items)
  for start in 0..=items.size by block_size {
    for end in start..=items.size by block_size {
      expect i128(peaks.largest_in(items, start, end)) == plain_largest(items[start..end])
    }
  }
}
