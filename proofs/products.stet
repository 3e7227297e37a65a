// Says how much of a product is done, for the claims in products.stet and batches.stet.
part of products

// The output has the rows of the first `count` bands.
pub spec fn has_bands<T: Entry>(
  output: [T],
  layout: Layout,
  given: [T],
  input: [T],
  count: Int,
) -> Bool {
  output.size == layout.row_starts.size - 1
    and 0 <= count < layout.row_bounds.size
    and every row in layout.sliced_rows {
      row >= layout.row_bounds[count]
        or (row < output.size and identical(output[row], row_sum(layout, given, input, row)))
    }
}

// The output has every band's rows, and the first `count` long rows.
pub spec fn has_long_rows<T: Entry>(
  output: [T],
  layout: Layout,
  given: [T],
  input: [T],
  count: Int,
) -> Bool {
  has_bands(output, layout, given, input, layout.bands.size)
    and every at, long in layout.long_rows {
      at >= count
        or (long.row < output.size
          and identical(output[long.row], row_sum(layout, given, input, long.row)))
    }
}

// A band's own part of the output has all of its rows.
pub spec fn has_band<T: Entry>(
  part: [T],
  layout: Layout,
  given: [T],
  input: [T],
  band_number: Int,
) -> Bool {
  part.size == layout.band_size(band_number) and every row in layout.sliced_rows {
    not layout.is_in_band(band_number, row)
      or identical(part[row - layout.row_bounds[band_number]], row_sum(layout, given, input, row))
  }
}

// It has the rows of the band's first `count` slices.
pub spec fn has_slices<T: Entry>(
  part: [T],
  layout: Layout,
  given: [T],
  input: [T],
  band_number: Int,
  count: Int,
) -> Bool {
  opaque

  claim if result { part.size == layout.band_size(band_number) }
  claim if count == 0 and 0 <= band_number < layout.bands.size {
    result == (part.size == layout.band_size(band_number))
  }

  band = layout.bands.get(band_number) else return false
  part.size == layout.band_size(band_number) and every place, row in layout.sliced_rows {
    if band.places.start <= place < band.places.start + 8 * count
        and layout.is_in_band(band_number, row) {
      identical(part[row - layout.row_bounds[band_number]], row_sum(layout, given, input, row))
    }
  }
}

pub spec fn is_plain_or_nan<T: Entry>(
  sum: T,
  layout: Layout,
  given: [T],
  input: [T],
  row: Int,
  shape: Shape,
) -> Bool {
  identical(sum, row_sum(layout, given, input, row))
    or (run_of(layout.row_starts, row).size < shape.width() and is_nan(sum))
}

spec fn are_lane_sums<T: Entry, W: Plain, I: Offset>(
  sums: [T; lanes],
  columns: [[I; lanes]],
  size: Int,
  weights: [[W; lanes]],
  add: fn(T, W, T) -> T,
  input: [T],
  count: Int,
) -> Bool {
  every lane in 0..8 {
    identical(sums[lane], lane_sum(columns, size, weights, add, input, lane, count))
  }
}

pub proof fn has_every_row<T: Entry>(output: [T], layout: Layout, given: [T], input: [T]) {
  require has_long_rows(output, layout, given, input, layout.long_rows.size)
  claim is_plain_product(output, layout, given, input)
}
