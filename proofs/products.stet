// Says how much of a product is done, for the claims in products.stet and batches.stet.
// `before` is what the output, or the part of it, held at first.
part of products

// The output has the rows of the first `count` bands.
pub spec fn has_bands<T: Entry>(
  output: [T],
  layout: Layout,
  given: [T],
  input: [T],
  mode: Mode,
  before: [T],
  count: Int,
) -> Bool {
  output.size == layout.row_starts.size - 1
    and 0 <= count < layout.row_bounds.size
    and every row in layout.sliced_rows {
      row >= layout.row_bounds[count]
        or (row < output.size
          and identical(
            output[row],
            row_sum(layout, given, input, row, mode.start_of(before, row)),
          ))
    }
}

// The later bands' rows are untouched, and so are the long rows from number `first_long` on.
spec fn keeps_the_rest<T: Entry>(
  output: [T],
  layout: Layout,
  before: [T],
  first_band: Int,
  first_long: Int,
) -> Bool {
  output.size == before.size
    and 0 <= first_band < layout.row_bounds.size
    and (every row, number in output {
      row < layout.row_bounds[first_band] or identical(number, before[row])
    })
    and every at, long in layout.long_rows {
      at < first_long or (long.row < output.size and identical(output[long.row], before[long.row]))
    }
}

// The output has every band's rows, and the first `count` long rows.
pub spec fn has_long_rows<T: Entry>(
  output: [T],
  layout: Layout,
  given: [T],
  input: [T],
  mode: Mode,
  before: [T],
  count: Int,
) -> Bool {
  has_bands(output, layout, given, input, mode, before, layout.bands.size)
    and every at, long in layout.long_rows {
      at >= count
        or (long.row < output.size
          and identical(
            output[long.row],
            row_sum(layout, given, input, long.row, mode.start_of(before, long.row)),
          ))
    }
}

// A band's own part of the output has all of its rows, and the long rows among them are untouched.
pub spec fn has_band<T: Entry>(
  part: [T],
  layout: Layout,
  given: [T],
  input: [T],
  mode: Mode,
  before: [T],
  band_number: Int,
) -> Bool {
  keeps_long_rows(part, layout, before, band_number) and every row in layout.sliced_rows {
    if layout.is_in_band(band_number, row) {
      at = row - layout.row_bounds[band_number]
      identical(part[at], row_sum(layout, given, input, row, mode.start_of(before, at)))
    }
  }
}

spec fn keeps_long_rows<T: Entry>(
  part: [T],
  layout: Layout,
  before: [T],
  band_number: Int,
) -> Bool {
  part.size == before.size == layout.band_size(band_number) and every long in layout.long_rows {
    if layout.is_in_band(band_number, long.row) {
      at = long.row - layout.row_bounds[band_number]
      identical(part[at], before[at])
    }
  }
}

// It has the rows of the band's first `count` slices, and the others are untouched.
pub spec fn has_slices<T: Entry>(
  part: [T],
  layout: Layout,
  given: [T],
  input: [T],
  mode: Mode,
  before: [T],
  band_number: Int,
  count: Int,
) -> Bool {
  opaque

  claim if result { part.size == before.size == layout.band_size(band_number) }
  claim if count == 0 and identical(part, before) and 0 <= band_number < layout.bands.size {
    result == (part.size == layout.band_size(band_number))
  }

  band = layout.bands.get(band_number) else return false
  keeps_long_rows(part, layout, before, band_number) and every place, row in layout.sliced_rows {
    if layout.is_in_band(band_number, row) {
      at = row - layout.row_bounds[band_number]
      if band.places.start <= place < band.places.start + 8 * count {
        identical(part[at], row_sum(layout, given, input, row, mode.start_of(before, at)))
      } else {
        identical(part[at], before[at])
      }
    }
  }
}

pub spec fn is_plain_or_spoiled<T: Entry>(
  sum: T,
  layout: Layout,
  given: [T],
  input: [T],
  row: Int,
  shape: Shape,
  start: T,
) -> Bool {
  identical(sum, row_sum(layout, given, input, row, start))
    or (run_of(layout.row_starts, row).size < shape.width() and looks_spoiled(sum, start))
}

spec fn are_lane_sums<T: Entry, W: Plain, I: Offset>(
  sums: [T; lanes],
  columns: [[I; lanes]],
  size: Int,
  weights: [[W; lanes]],
  add: fn(T, W, T) -> T,
  input: [T],
  count: Int,
  starts: [T; lanes],
) -> Bool {
  every lane in 0..8 {
    identical(sums[lane], lane_sum(columns, size, weights, add, input, lane, count, starts[lane]))
  }
}

pub proof fn has_every_row<T: Entry>(
  output: [T],
  layout: Layout,
  given: [T],
  input: [T],
  mode: Mode,
  before: [T],
) {
  require has_long_rows(output, layout, given, input, mode, before, layout.long_rows.size)
  claim is_plain_product(output, layout, given, input, mode, before)
}
