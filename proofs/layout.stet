// The lemmas that layout.stet's claims need.
part of layout

proof fn each_place_once(order: [Row], unsorted: [Row]) {
  require is_permutation(order, unsorted)
  require every place, row in unsorted { row.place == place }
  claim order.size == unsorted.size and has_each_place_once(order)
  claim every row in order { row == unsorted[row.place] }
  claim order.sum(row => row.length) == unsorted.sum(row => row.length)

  permutation_size(order, unsorted)
  permutation_has_same_items(order, unsorted)
  permutation_distinct(order, unsorted, row => row.place)
  permutation_sum(order, unsorted, row => row.length)
  prove every place in 0..order.size {
    any row in order { row.place == place }
  } by {
    prove any row in order { identical(row, unsorted[place]) }
  }
}

proof fn lengths_add_up(order: [Row], sliced_rows: [Size], row_starts: [Int]) {
  require order.size == sliced_rows.size
  require every at, row in order { row.length == length_of(row_starts, sliced_rows[at]) }
  claim sliced_rows.sum(row => length_of(row_starts, row)) == order.sum(row => row.length)
}

// If the rows before a cut all came from before it, they fill those places.
proof fn none_comes_back(order: [Row], cut: Int) {
  require has_each_place_once(order) and 0 <= cut <= order.size
  require every at in 0..cut { order[at].place < cut }
  claim is_uncrossed(order, cut)

  pigeonhole_in_range(order[..cut], row => row.place, 0, cut)
  prove every at in cut..order.size { order[at].place >= cut } by {
    if order[at].place < cut {
      prove any row in order[..cut] { row.place == order[at].place }
    }
  }
}

proof fn each_row_once(
  order: [Row],
  short_rows: [Size],
  sliced_rows: [Size],
  long_rows: [Size],
  row_starts: [Int],
  longest_sliced: Int,
) {
  require has_each_place_once(order) and order.size == short_rows.size
  require is_taken_from(sliced_rows, order, short_rows)
  require lists_short_rows(short_rows, row_starts, row_starts.size - 1, longest_sliced)
  require lists_long_rows(long_rows, row_starts, row_starts.size - 1, longest_sliced)
  claim has_each_row_once(sliced_rows + long_rows, row_starts.size - 1)

  all = sliced_rows + long_rows
  prove sliced_rows.all_distinct(row => row)
  prove every place in 0..short_rows.size { sliced_rows.has(short_rows[place]) } by {
    prove any row in order { row.place == place }
  }

  prove every row in sliced_rows { length_of(row_starts, row) <= longest_sliced }
  prove all.all_distinct(row => row)
  prove every row in 0..row_starts.size - 1 { all.has(row) }
}

proof fn best_has_witnesses(
  short_rows: [Size],
  unsorted: [Row],
  order: [Row],
  sliced_rows: [Size],
  farthest_move: Int,
  row_starts: [Int],
  longest_sliced: Int,
  max_move: Int,
) {
  require short_rows.size <= 1 << 48 and order.size == short_rows.size
  require is_order_of(sliced_rows, order, unsorted, short_rows, row_starts, longest_sliced)
  require is_least_padded(order, unsorted, wasted(order), farthest_move, max_move)
  claim is_best(sliced_rows, wasted(order), farthest_move, row_starts, longest_sliced, max_move)

  unfold is_best(sliced_rows, wasted(order), farthest_move, row_starts, longest_sliced, max_move)
}

// The places in the steps of an order's slices.
spec fn room_for(order: [Row]) -> Int { wasted(order) + order.sum(row => row.length) }

proof fn widest_is_longest(runs: [Run], rows: [Row]) {
  require runs.size == rows.size and every at, run in runs { run.size == rows[at].length }
  claim widest(runs) == longest(rows)
  decreases runs.size

  if runs.size > 0 {
    widest_is_longest(runs[..runs.size - 1], rows[..runs.size - 1])
  }
}

// That's so of the first `count` slices.
proof fn slices_have_the_padding(slices: [Shape], runs: [Run], rows: [Row], count: Int) {
  require runs.size == rows.size and every at, run in runs { run.size == rows[at].length }
  require are_shapes_for(slices, runs) and 0 <= count <= slices.size
  claim 8 * steps_in(slices[..count]) == room_for(rows[..min(8 * count, rows.size)])
  decreases count

  if count > 0 {
    (start, end) = (8 * (count - 1), min(8 * count, rows.size))
    slices_have_the_padding(slices, runs, rows, count - 1)
    widest_is_longest(runs[start..end], rows[start..end])
    room_adds_up(rows, start, end)
    prove room_for(rows[start..end]) == 8 * longest(rows[start..end])
    prove slices[count - 1].width() == longest(rows[start..end])
  }
}

proof fn room_adds_up(order: [Row], start: Int, end: Int) {
  require 0 <= start <= end <= order.size and start % 8 == 0
  claim room_for(order[..end]) == room_for(order[..start]) + room_for(order[start..end])

  candidates.padding_adds_up(order[..end], start)
}

// That's so of the first `count` bands.
proof fn bands_have_the_padding(
  bands: [Band],
  cuts: [Span],
  order: [Row],
  sliced_rows: [Size],
  row_starts: [Int],
  columns: [u32],
  column_count: Int,
  count: Int,
) {
  require are_cuts(cuts, order, order.size) and 0 <= count <= bands.size == cuts.size
  require order.size == sliced_rows.size
  require every at, row in order { row.length == length_of(row_starts, sliced_rows[at]) }
  require every at, band in bands {
    band.holds(runs_in(cuts[at], sliced_rows, row_starts), columns, column_count)
  }

  claim 8 * step_total(bands[..count])
    == room_for(order[..if count == 0 { 0 } else { cuts[count - 1].end }])
  decreases count

  if count > 0 {
    (band, places) = (bands[count - 1], cuts[count - 1])
    runs = runs_in(places, sliced_rows, row_starts)
    bands_have_the_padding(
      bands,
      cuts,
      order,
      sliced_rows,
      row_starts,
      columns,
      column_count,
      count - 1,
    )
    unfold band.holds(runs, columns, column_count)
    slices_have_the_padding(band.slices, runs, order[places.start..places.end], band.slices.size)
    prove 8 * steps_in(band.slices) == room_for(order[places.start..places.end])
    room_adds_up(order, places.start, places.end)
  }
}

proof fn bounds_divide_the_rows(
  bounds: [Int],
  bands: [Band],
  cuts: [Span],
  order: [Row],
  short_rows: [Size],
  sliced_rows: [Size],
  row_count: Int,
) {
  require are_cuts(cuts, order, order.size) and order.size == short_rows.size
  require is_taken_from(sliced_rows, order, short_rows) and are_in_order(short_rows, row_count)
  require bounds.size - 1 == bands.size == cuts.size and bounds[bands.size] == row_count >= 0
  require every at, band in bands {
    band.places == cuts[at] and bounds[at] == short_rows[cuts[at].start]
  }

  claim are_row_bounds(bounds, bands, sliced_rows, row_count)

  prove every at, places in cuts { divides(sliced_rows, places.start, bounds[at]) }
  prove every at, places in cuts { divides(sliced_rows, places.end, bounds[at + 1]) } by {
    cases at + 1 == cuts.size
  }

  prove is_rising(bounds, row_count)

  unfold are_row_bounds(bounds, bands, sliced_rows, row_count)
}

proof fn steps_only_grow(bands: [Band], at: Int) {
  require 0 <= at < bands.size
  claim step_total(bands[..at]) + steps_in(bands[at].slices)
    == step_total(bands[..at + 1])
    <= step_total(bands)
}
