// The lemmas that layout.stet's claims need.
part of layout

proof fn each_place_once(order: [Row], unsorted: [Row]) {
  require is_permutation(order, unsorted)
  require every place, row in unsorted { row.place == place }
  claim order.size == unsorted.size and has_each_place_once(order)
  claim every row in order { row == unsorted[row.place] }
  claim order.sum(row => row.length) == unsorted.sum(row => row.length)

  permutation_size(order, unsorted)
  permutation_has_same_items(order, unsorted)
  permutation_distinct(order, unsorted, row => row.place)
  permutation_sum(order, unsorted, row => row.length)
  prove every place in 0..order.size {
    any row in order { row.place == place }
  } by {
    prove any row in order { identical(row, unsorted[place]) }
  }
}

proof fn lengths_add_up(order: [Row], sliced_rows: [Size], row_starts: [Int]) {
  require order.size == sliced_rows.size
  require every at, row in order { row.length == length_of(row_starts, sliced_rows[at]) }
  claim sliced_rows.sum(row => length_of(row_starts, row)) == order.sum(row => row.length)
}

// If the rows before a cut all came from before it, they fill those places.
proof fn none_comes_back(order: [Row], cut: Int) {
  require has_each_place_once(order) and 0 <= cut <= order.size
  require every at in 0..cut { order[at].place < cut }
  claim is_uncrossed(order, cut)

  pigeonhole_in_range(order[..cut], row => row.place, 0, cut)
  prove every at in cut..order.size { order[at].place >= cut } by {
    if order[at].place < cut {
      prove any row in order[..cut] { row.place == order[at].place }
    }
  }
}
