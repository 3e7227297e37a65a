// Multiplies by one vector. Each row adds up its entries in the caller's order, starting from 0, so
// that floats round exactly as they do in a plain loop.
//
// The loops don't mask the padding. Its value is 0, so it adds nothing to a sum, unless it meets an
// input that's infinite or a NaN. Then the sum is a NaN, so a slice that has a NaN adds up its
// padded rows again, without their padding.
import parallel
import ./bands { Offset, Table }
import ./entry { Entry, add_both_small, add_small, add_whole }
import ./layout { Layout }
import ./split { LongRow }
import ./transpose { lanes, steps_ahead, transposed }
import ./values { Values }

// What a slice needs besides its steps is prefetched this many slices ahead.
const slices_ahead = 32

// Prefetches the step that's `steps_ahead` after this one. Asking by way of one number takes one
// instruction, and asking for a whole step would take two.
pub inline fn prefetch_after<W>(step: [W]) { step.prefetch(lanes * steps_ahead) }

// `is_small` says that the input is all small integers. This stays on the caller's core, because a
// parallel loop may allocate.
pub fn multiply_one<T: Entry>(
  layout: Layout,
  values: Values<T>,
  input: [T],
  is_small: Bool,
  edit output: [T],
) {
  for at in 0..layout.bands.size {
    edit part = output[layout.row_bounds[at]..layout.row_bounds[at + 1]]
    multiply_part(layout, values, at, input, is_small, edit part)
  }

  for long in layout.long_rows { output[long.row] = long_sum(layout, values, long, input) }
}

pub fn multiply_one_on_all_cores<T: Entry>(
  layout: Layout,
  values: Values<T>,
  input: [T],
  is_small: Bool,
  edit output: [T],
) {
  if layout.bands.size + layout.long_rows.size <= 1 {
    return multiply_one(layout, values, input, is_small, edit output)
  }

  // allow(slow-guard): there is only one bound to test for each band.
  parallel.parts(edit output, layout.row_bounds, (at, edit part) => {
    multiply_part(layout, values, at, input, is_small, edit part)
  })

  sums = parallel.map(layout.long_rows, long => long_sum(layout, values, long, input))
  for at, long in layout.long_rows { output[long.row] = sums[at] }
}

// A long row reads all over the input, so its loop asks for what it will need this many entries on.
pub const entries_ahead = 128

fn long_sum<T: Entry>(layout: Layout, values: Values<T>, long: LongRow, input: [T]) -> T {
  columns = layout.long_columns[long.start..long.end]
  weights = values.long[long.start..long.end]
  var sum: T = 0
  for k in 0..columns.size {
    columns.prefetch(k + 4 * entries_ahead)
    weights.prefetch(k + 4 * entries_ahead)
    if k + entries_ahead < columns.size { input.prefetch(columns[k + entries_ahead]) }
    sum = sum.add_product(weights[k], input[columns[k]])
  }

  sum
}

// `output` is the band's own part.
fn multiply_part<T: Entry>(
  layout: Layout,
  values: Values<T>,
  band_number: Size,
  input: [T],
  is_small: Bool,
  edit output: [T],
) {
  match values.bands[band_number].steps {
    :whole(steps) =>
      multiply_steps(layout, values, band_number, steps, add_whole, input, edit output)
    :small(_) if not T.is_integer => panic("floats are kept whole")
    :small(steps) if is_small =>
      multiply_steps(layout, values, band_number, steps, add_both_small, input, edit output)
    :small(steps) =>
      multiply_steps(layout, values, band_number, steps, add_small, input, edit output)
  }
}

fn multiply_steps<T: Entry, W: Plain>(
  layout: Layout,
  values: Values<T>,
  band_number: Size,
  steps: [[W; lanes]],
  add: fn(T, W, T) -> T,
  input: [T],
  edit output: [T],
) {
  match layout.bands[band_number].offsets {
    :near(offsets) =>
      multiply_band(layout, values, band_number, offsets, steps, add, input, edit output)
    :far(offsets) =>
      multiply_band(layout, values, band_number, offsets, steps, add, input, edit output)
  }
}

// Multiplies by one vector, with a row in each lane.
simd fn multiply_band<T: Entry, W: Plain, I: Offset>(
  layout: Layout,
  values: Values<T>,
  band_number: Size,
  offsets: Table<I>,
  steps: [[W; lanes]],
  add: fn(T, W, T) -> T,
  input: [T],
  edit output: [T],
) {
  band = layout.bands[band_number]
  nearby = input[band.columns.start..][..offsets.column_count]
  first_row = layout.rows_of_band(band_number).start
  all_rows = layout.sliced_rows[band.places.start..band.places.end]
  for slice, shape in band.slices {
    input.prefetch(band.columns.end + lanes * slice)
    output.prefetch(lanes * (slice + slices_ahead))
    all_rows.prefetch(lanes * (slice + slices_ahead))
    band.slices.prefetch(slice + slices_ahead)

    columns = offsets.items[shape.first_offset..]
    weights = steps[shape.start..shape.end]
    sums = match shape.block {
      :six => block_sums<T, W, I, 6>(columns, weights, add, nearby)
      :four => block_sums<T, W, I, 4>(columns, weights, add, nearby)
      :three => block_sums<T, W, I, 3>(columns, weights, add, nearby)
      :two => block_sums<T, W, I, 2>(columns, weights, add, nearby)
      :one if T.byte_count == 4 =>
        scattered_sums<T, W, I, 8>(columns[..weights.size], weights, add, nearby)
      :one => scattered_sums<T, W, I, 4>(columns[..weights.size], weights, add, nearby)
    }

    rows = all_rows.chunk_up_to(slice, lanes)
    if rows.size == lanes {
      for lane in 0..lanes { output[rows[lane] - first_row] = sums[lane] }
    } else {
      for lane in 0..lanes {
        if lane < rows.size { output[rows[lane] - first_row] = sums[lane] }
      }
    }

    if has_nan(sums) {
      for lane, row in rows {
        if not layout.is_padded(row, shape) { continue }
        output[row - first_row] =
          sum_without_padding(layout, values, band_number, slice, lane, input)
      }
    }
  }
}

fn sum_without_padding<T: Entry>(
  layout: Layout,
  values: Values<T>,
  band_number: Size,
  slice: Size,
  lane: Size,
  input: [T],
) -> T {
  var sum: T = 0
  values.each_entry(layout, band_number, slice, lane, (_k, value, column) => {
    sum = sum.add_product(value, input[column])
  })

  sum
}

pub inline fn has_nan<T: Entry, size>(numbers: [T; size]) -> Bool {
  var found: u32 = 0
  for i in 0..size {
    found |= if numbers[i] != numbers[i] { u32(1) << i } else { 0 }
  }

  found != 0
}

// Each `group` of lanes is a vector of 32 bytes, which is the cheapest size to fill an item at a
// time.
inline fn scattered_sums<T: Entry, W: Plain, I: Offset, group>(
  columns: [[I; lanes]],
  weights: [[W; lanes]],
  add: fn(T, W, T) -> T,
  input: [T],
) -> [T; lanes] {
  var groups: [[T; group]; lanes / group] = [[0; group]; lanes / group]
  for pair in 0..weights.size / 2 {
    column_pair = columns.chunk(pair, 2)
    weight_pair = weights.chunk(pair, 2)
    column_pair.prefetch(steps_ahead)
    for k in 0..2 {
      if k == 0 or T.byte_count == 8 { prefetch_after(weight_pair[k]) }
      add_scattered(edit groups, column_pair[k], weight_pair[k], add, input)
    }
  }

  if weights.size % 2 == 1 {
    last = weights.size - 1
    prefetch_after(weights[last])
    add_scattered(edit groups, columns[last], weights[last], add, input)
  }

  var sums: [T; lanes] = [0; lanes]
  for g in 0..lanes / group {
    for i in 0..group { sums[group * g + i] = groups[g][i] }
  }

  sums
}

inline fn add_scattered<T: Entry, W: Plain, I: Offset, group>(
  edit groups: [[T; group]; lanes / group],
  columns: [I; lanes],
  weights: [W; lanes],
  add: fn(T, W, T) -> T,
  input: [T],
) {
  for g in 0..lanes / group {
    var loads: [T; group] = [0; group]
    for i in 0..group { loads[i] = input[columns[group * g + i].index()] }
    for i in 0..group {
      groups[g][i] = add(groups[g][i], weights[group * g + i], loads[i])
    }
  }
}

inline fn block_sums<T: Entry, W: Plain, I: Offset, size>(
  columns: [[I; lanes]],
  weights: [[W; lanes]],
  add: fn(T, W, T) -> T,
  input: [T],
) -> [T; lanes] {
  var sums: [T; lanes] = [0; lanes]
  whole = weights.size / size
  for block, firsts in columns[..whole] {
    columns.prefetch(block + steps_ahead)
    steps = weights.chunk(block, size)
    loads = load_blocks(firsts, input)
    for k in 0..size {
      prefetch_after(steps[k])
      add_step(edit sums, steps[k], add, loads[k])
    }
  }

  rest = weights[whole * size..]
  if not rest.is_empty() {
    loads = load_blocks(columns[whole], input)
    for k in 0..size - 1 {
      if k < rest.size {
        prefetch_after(rest[k])
        add_step(edit sums, rest[k], add, loads[k])
      }
    }
  }

  sums
}

// Item k of the result has each lane's input for the column that's k after its first.
inline fn load_blocks<T: Entry, I: Offset>(firsts: [I; lanes], input: [T]) -> [[T; lanes]; lanes] {
  var tile: [[T; lanes]; lanes] = [[0; lanes]; lanes]
  for lane in 0..lanes {
    first = firsts[lane].index()
    items = input[first..first + lanes]
    for k in 0..lanes { tile[lane][k] = items[k] }
  }

  transposed(tile)
}

inline fn add_step<T: Entry, W: Plain>(
  edit sums: [T; lanes],
  weights: [W; lanes],
  add: fn(T, W, T) -> T,
  loads: [T; lanes],
) {
  for lane in 0..lanes { sums[lane] = add(sums[lane], weights[lane], loads[lane]) }
}
