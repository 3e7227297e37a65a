// Multiplies by one vector. Each row adds its entries onto its start in the caller's order, so that
// floats round exactly as they do in a plain loop.
//
// The loops don't mask the padding. Its value is 0, so it can only *spoil* a sum in two ways. It
// makes a NaN if it meets an input that's infinite or a NaN, and it may turn a sum that started as
// -0 into 0. So a slice that shows either sign adds up its padded rows again, without their
// padding. proofs/padded_sums.stet proves that this gives the plain sum.
part proofs/products

import parallel
import ./bands { Block, Offset, Shape, Table }
import ./entry { Entry, add_both_small, add_small, add_whole }
import ./layout { Layout, run_of }
import ./magnitudes { is_all_small }
import ./proofs/padded_sums {
  adds_values, can_read, each_way_adds_values, is_nan, is_sign_in_doubt, lane_is_plain_or_spoiled,
  lane_sum, looks_spoiled, table_can_be_read,
}
import ./specs/row_sums { plain_sum, row_sum }
import ./split { LongRow }
import ./starts { Mode }
import ./transpose { lanes, steps_ahead, transposed }
import ./values { Values }

// What a slice needs besides its steps is prefetched this many slices ahead.
const slices_ahead = 32

// Prefetches the step that's `steps_ahead` after this one. Asking by way of one number takes one
// instruction, and asking for a whole step would take two.
pub inline fn prefetch_after<W>(step: [W]) { step.prefetch(lanes * steps_ahead) }

// `is_small` says that the input is all small integers. This stays on the caller's core, because a
// parallel loop may allocate.
internal fn multiply_one<T: Entry>(
  layout: Layout,
  values: Values<T>,
  input: [T],
  is_small: Bool,
  mode: Mode,
  edit output: [T],
) {
  proved require values.holds(layout) and input.size == layout.column_count
  proved require output.size == layout.row_starts.size - 1 and (not is_small or is_all_small(input))
  claim is_plain_product(output, layout, values.given, input, mode, old output)
  claim never panics

  proof layout.bounds_rise()
  proof layout.long_rows_differ()
  for at in 0..layout.bands.size {
    invariant has_bands(output, layout, values.given, input, mode, old output, at)
    invariant keeps_the_rest(output, layout, old output, at, 0)

    edit part = output[layout.row_bounds[at]..layout.row_bounds[at + 1]]
    multiply_values(layout, values, at, input, is_small, mode, edit part)
  }

  for at, long in layout.long_rows {
    invariant has_long_rows(output, layout, values.given, input, mode, old output, at)
    invariant keeps_the_rest(output, layout, old output, layout.bands.size, at)

    output[long.row] = long_sum(layout, values, long, input, mode.start(output[long.row]))
  }

  proof has_every_row(output, layout, values.given, input, mode, old output)
}

internal fn multiply_one_on_all_cores<T: Entry>(
  layout: Layout,
  values: Values<T>,
  input: [T],
  is_small: Bool,
  mode: Mode,
  edit output: [T],
) {
  proved require values.holds(layout) and input.size == layout.column_count
  proved require output.size == layout.row_starts.size - 1 and (not is_small or is_all_small(input))
  claim is_plain_product(output, layout, values.given, input, mode, old output)
  claim never panics

  proof layout.bounds_rise()
  proof layout.long_rows_differ()
  if layout.bands.size + layout.long_rows.size <= 1 {
    return multiply_one(layout, values, input, is_small, mode, edit output)
  }

  // allow(slow-guard): there is only one bound to test for each band.
  parallel.parts(edit output, layout.row_bounds, (at, edit part) => {
    invariant has_bands(output, layout, values.given, input, mode, old output, at)
    invariant keeps_the_rest(output, layout, old output, at, 0)

    multiply_values(layout, values, at, input, is_small, mode, edit part)
  })

  sums = parallel.filled_by(layout.long_rows.size, at => {
    long = layout.long_rows[at]
    long_sum(layout, values, long, input, mode.start(output[long.row]))
  })

  prove every at, long in layout.long_rows {
    identical(
      sums[at],
      row_sum(layout, values.given, input, long.row, mode.start_of(old output, long.row)),
    )
  }

  for at, long in layout.long_rows {
    invariant has_long_rows(output, layout, values.given, input, mode, old output, at)

    output[long.row] = sums[at]
  }

  proof has_every_row(output, layout, values.given, input, mode, old output)
}

// A long row reads all over the input, so its loop asks for what it will need this many entries on.
pub const entries_ahead = 128

fn long_sum<T: Entry>(layout: Layout, values: Values<T>, long: LongRow, input: [T], start: T) -> T {
  proved require values.holds(layout)
    and input.size == layout.column_count
    and layout.long_rows.has(long)
  claim identical(result, row_sum(layout, values.given, input, long.row, start))
  claim never panics

  columns = layout.long_columns[long.start..long.end]
  weights = values.long[long.start..long.end]
  var sum = start
  for k in 0..columns.size {
    invariant identical(
      sum,
      plain_sum(run_of(layout.row_starts, long.row), k, layout.columns, values.given, input, start),
    )

    columns.prefetch(k + 4 * entries_ahead)
    weights.prefetch(k + 4 * entries_ahead)
    if k + entries_ahead < columns.size { input.prefetch(columns[k + entries_ahead]) }
    sum = sum.add_product(weights[k], input[columns[k]])
  }

  sum
}

// `output` is the band's own part.
fn multiply_values<T: Entry>(
  layout: Layout,
  values: Values<T>,
  band_number: Size,
  input: [T],
  is_small: Bool,
  mode: Mode,
  edit output: [T],
) {
  proved require values.holds(layout) and input.size == layout.column_count
  proved require band_number < layout.bands.size and output.size == layout.band_size(band_number)
  proved require not is_small or is_all_small(input)
  claim has_band(output, layout, values.given, input, mode, old output, band_number)
  claim never panics

  // Whichever way is chosen, it adds the same as a plain loop.
  proof each_way_adds_values(values.bands[band_number].steps, input)
  match values.bands[band_number].steps {
    :whole(steps) =>
      multiply_steps(layout, values, band_number, steps, add_whole, input, mode, edit output)
    :small(steps) => {
      if not T.is_integer {
        panic("floats are kept whole")
      } else if is_small {
        multiply_steps(layout, values, band_number, steps, add_both_small, input, mode, edit output)
      } else {
        multiply_steps(layout, values, band_number, steps, add_small, input, mode, edit output)
      }
    }
  }
}

fn multiply_steps<T: Entry, W: Plain>(
  layout: Layout,
  values: Values<T>,
  band_number: Size,
  steps: [[W; lanes]],
  add: fn(T, W, T) -> T,
  input: [T],
  mode: Mode,
  edit output: [T],
) {
  proved require values.holds(layout) and input.size == layout.column_count
  proved require band_number < layout.bands.size and output.size == layout.band_size(band_number)
  proved require adds_values(add, steps, values.bands[band_number].steps, input)
  claim has_band(output, layout, values.given, input, mode, old output, band_number)
  claim never panics

  match layout.bands[band_number].offsets {
    :near(offsets) =>
      multiply_band(layout, values, band_number, offsets, steps, add, input, mode, edit output)
    :far(offsets) =>
      multiply_band(layout, values, band_number, offsets, steps, add, input, mode, edit output)
  }
}

// Each mode has its own copy of the loop, since testing it at each slice would slow short rows.
simd fn multiply_band<T: Entry, W: Plain, I: Offset>(
  layout: Layout,
  values: Values<T>,
  band_number: Size,
  offsets: Table<I>,
  steps: [[W; lanes]],
  add: fn(T, W, T) -> T,
  input: [T],
  mode: Mode,
  edit output: [T],
) {
  proved require values.holds(layout) and input.size == layout.column_count
  proved require band_number < layout.bands.size and output.size == layout.band_size(band_number)
  proved require adds_values(add, steps, values.bands[band_number].steps, input)
  proved require layout.has_table(band_number, offsets)
  claim has_band(output, layout, values.given, input, mode, old output, band_number)
  claim never panics

  match mode {
    :overwrite => multiply_slices(
      layout,
      values,
      band_number,
      offsets,
      steps,
      add,
      input,
      :overwrite,
      edit output,
    )
    :add =>
      multiply_slices(layout, values, band_number, offsets, steps, add, input, :add, edit output)
  }
}

// Multiplies by one vector, with a row in each lane.
inline fn multiply_slices<T: Entry, W: Plain, I: Offset>(
  layout: Layout,
  values: Values<T>,
  band_number: Size,
  offsets: Table<I>,
  steps: [[W; lanes]],
  add: fn(T, W, T) -> T,
  input: [T],
  mode: Mode,
  edit output: [T],
) {
  proved require values.holds(layout) and input.size == layout.column_count
  proved require band_number < layout.bands.size and output.size == layout.band_size(band_number)
  proved require adds_values(add, steps, values.bands[band_number].steps, input)
  proved require layout.has_table(band_number, offsets)
  claim has_band(output, layout, values.given, input, mode, old output, band_number)
  claim never panics

  proof layout.band_is_sound(band_number)
  band = layout.bands[band_number]
  nearby = input[band.columns.start..][..offsets.column_count]
  first_row = layout.rows_of_band(band_number).start
  all_rows = layout.sliced_rows[band.places.start..band.places.end]
  for slice, shape in band.slices {
    // The rows of the earlier slices have their plain sums.
    invariant has_slices(output, layout, values.given, input, mode, old output, band_number, slice)

    if mode == :add and shape.start == shape.end {
      proof padded_sums.empty_slice_adds_nothing(layout, values.given, band_number, slice)
      continue
    }

    proof table_can_be_read(layout, band_number, slice, offsets)
    input.prefetch(band.columns.end + lanes * slice)
    output.prefetch(lanes * (slice + slices_ahead))
    all_rows.prefetch(lanes * (slice + slices_ahead))
    band.slices.prefetch(slice + slices_ahead)

    columns = offsets.items[shape.first_offset..]
    weights = steps[shape.start..shape.end]
    rows = all_rows.chunk_up_to(slice, lanes)
    starts: [T; lanes] = if mode == :add { gather(output, rows, first_row) } else { [0; lanes] }
    sums = slice_sums(shape.block, columns, weights, add, nearby, starts)
    prove every lane, row in rows {
      is_plain_or_spoiled(sums[lane], layout, values.given, input, row, shape, starts[lane])
    } by {
      lane_is_plain_or_spoiled(
        layout,
        values,
        band_number,
        slice,
        lane,
        offsets,
        steps,
        add,
        input,
        nearby,
        starts[lane],
      )
    }

    store_slice(
      layout,
      values,
      band_number,
      slice,
      shape,
      rows,
      first_row,
      starts,
      sums,
      input,
      mode,
      proof_only(old output),
      edit output,
    )
  }
}

inline fn slice_sums<T: Entry, W: Plain, I: Offset>(
  block: Block,
  columns: [[I; lanes]],
  weights: [[W; lanes]],
  add: fn(T, W, T) -> T,
  input: [T],
  starts: [T; lanes],
) -> [T; lanes] {
  proved require can_read(columns, block.size, weights.size, input.size)
  claim are_lane_sums(result, columns, block.size, weights, add, input, weights.size, starts)
  claim never panics

  if weights.is_empty() { return starts }

  match block {
    :six => block_sums<T, W, I, 6>(columns, weights, add, input, starts)
    :four => block_sums<T, W, I, 4>(columns, weights, add, input, starts)
    :three => block_sums<T, W, I, 3>(columns, weights, add, input, starts)
    :two => block_sums<T, W, I, 2>(columns, weights, add, input, starts)
    :one if T.byte_count == 4 => scattered_sums<T, W, I, 8>(columns, weights, add, input, starts)
    :one => scattered_sums<T, W, I, 4>(columns, weights, add, input, starts)
  }
}

// Stores the sums of a slice's rows, and adds up again any that padding may have spoiled.
inline fn store_slice<T: Entry>(
  layout: Layout,
  values: Values<T>,
  band_number: Size,
  slice: Size,
  shape: Shape,
  rows: [Size],
  first_row: Size,
  starts: [T; lanes],
  sums: [T; lanes],
  input: [T],
  mode: Mode,
  before: ProofOnly<List<T>>,
  edit output: [T],
) {
  proved require values.holds(layout) and input.size == layout.column_count
  proved require layout.is_slice(band_number, slice, shape, rows, first_row)
  proved require has_slices(output, layout, values.given, input, mode, before, band_number, slice)
  proved require every lane, row in rows {
    identical(starts[lane], mode.start_of(before, row - first_row))
  }

  proved require every lane, row in rows {
    is_plain_or_spoiled(sums[lane], layout, values.given, input, row, shape, starts[lane])
  }

  claim has_slices(output, layout, values.given, input, mode, before, band_number, slice + 1)
  claim never panics

  proof layout.band_is_sound(band_number)
  proof layout.rows_differ()

  // Without this, the proof takes a long search, which each importer has to repeat.
  proof layout.long_rows_differ()
  if not has_nan(sums) and not (mode == :add and may_have_lost_sign(starts, sums)) {
    return scatter(sums, rows, first_row, edit output)
  }

  for lane, row in rows {
    invariant output.size == (old output).size and every at, number in output {
      (any done in 0..lane { rows[done] - first_row == at }) or identical(number, (old output)[at])
    }

    invariant every done in 0..lane {
      identical(
        output[rows[done] - first_row],
        row_sum(layout, values.given, input, rows[done], starts[done]),
      )
    }

    edit number = output[row - first_row]
    number = if layout.is_padded(row, shape) {
      sum_without_padding(layout, values, band_number, slice, lane, input, mode.start(number))
    } else {
      sums[lane]
    }
  }
}

// A lane that has no row gets 0. Eight rows that were left in order take just one load.
inline fn gather<T: Entry>(output: [T], rows: [Size], first_row: Size) -> [T; lanes] {
  proved require rows.size <= 8 and every row in rows { 0 <= row - first_row < output.size }
  claim every lane, row in rows { identical(result[lane], output[row - first_row]) }
  claim never panics

  var numbers: [T; lanes] = [0; lanes]
  if rows.size == lanes and are_neighbors(rows) {
    own = output[rows[0] - first_row..][..lanes]
    for lane in 0..lanes { numbers[lane] = own[lane] }
  } else if rows.size == lanes {
    for lane in 0..lanes { numbers[lane] = output[rows[lane] - first_row] }
  } else {
    for lane in 0..lanes {
      if lane < rows.size { numbers[lane] = output[rows[lane] - first_row] }
    }
  }

  numbers
}

inline fn are_neighbors(rows: [Size]) -> Bool {
  proved require rows.size == 8
  claim if result {
    every lane in 0..8 { rows[lane] == rows[0] + lane }
  }

  claim never panics

  if rows[lanes - 1] != rows[0] + lanes - 1 { return false }

  var strays: u32 = 0
  for lane in 0..lanes {
    strays |= if rows[lane] != rows[0] + lane { u32(1) << lane } else { 0 }
  }

  strays == 0
}

inline fn scatter<T: Entry>(sums: [T; lanes], rows: [Size], first_row: Size, edit output: [T]) {
  proved require rows.size <= 8 and rows.all_distinct(row => row)
  proved require every row in rows { 0 <= row - first_row < output.size }
  claim every lane, row in rows { identical(output[row - first_row], sums[lane]) }
  claim every at, number in output {
    (any row in rows { row - first_row == at }) or identical(number, (old output)[at])
  }

  claim never panics

  if rows.size == lanes {
    for lane in 0..lanes { output[rows[lane] - first_row] = sums[lane] }
  } else {
    for lane in 0..lanes {
      if lane < rows.size { output[rows[lane] - first_row] = sums[lane] }
    }
  }
}

fn sum_without_padding<T: Entry>(
  layout: Layout,
  values: Values<T>,
  band_number: Size,
  slice: Size,
  lane: Size,
  input: [T],
  start: T,
) -> T {
  spec row = layout.run_at(band_number, slice, lane)

  proved require values.holds(layout) and input.size == layout.column_count
  proved require layout.has_row_at(band_number, slice, lane)
  claim identical(result, plain_sum(row, row.size, layout.columns, values.given, input, start))
  claim never panics

  proof layout.lane_is_sound(band_number, slice, lane)
  proof values.lane_is_sound(layout, band_number, slice, lane)
  var sum = start
  values.each_entry(layout, band_number, slice, lane, (k, value, column) => {
    invariant identical(sum, plain_sum(row, k, layout.columns, values.given, input, start))

    sum = sum.add_product(value, input[column])
  })

  sum
}

pub inline fn has_nan<T: Entry, size>(numbers: [T; size]) -> Bool {
  claim result == any number in numbers { is_nan(number) }
  claim never panics

  var found: u32 = 0
  for i in 0..size {
    found |= if numbers[i] != numbers[i] { u32(1) << i } else { 0 }
  }

  found != 0
}

// Whether some sum started as -0, and is still a zero.
pub inline fn may_have_lost_sign<T: Entry, size>(starts: [T; size], sums: [T; size]) -> Bool {
  claim result == any i in 0..size { is_sign_in_doubt(sums[i], starts[i]) }
  claim never panics

  var found: u32 = 0
  for i in 0..size {
    found |= if starts[i].is_minus_zero() and sums[i] == 0 { u32(1) << i } else { 0 }
  }

  found != 0
}

// Each `group` of lanes is a vector of 32 bytes, which is the cheapest size to fill an item at a
// time.
inline fn scattered_sums<T: Entry, W: Plain, I: Offset, group>(
  columns: [[I; lanes]],
  weights: [[W; lanes]],
  add: fn(T, W, T) -> T,
  input: [T],
  starts: [T; lanes],
) -> [T; lanes] {
  proved require can_read(columns, 1, weights.size, input.size)
  claim are_lane_sums(result, columns, 1, weights, add, input, weights.size, starts)
  claim never panics

  own_columns = columns[..weights.size]
  var groups: [[T; group]; lanes / group] = [[0; group]; lanes / group]
  for g in 0..lanes / group {
    for i in 0..group { groups[g][i] = starts[group * g + i] }
  }

  for pair in 0..weights.size / 2 {
    column_pair = own_columns.chunk(pair, 2)
    weight_pair = weights.chunk(pair, 2)
    column_pair.prefetch(steps_ahead)
    for k in 0..2 {
      invariant every lane in 0..8 {
        identical(
          groups[lane / group][lane % group],
          lane_sum(columns, 1, weights, add, input, lane, 2 * pair + k, starts[lane]),
        )
      }

      if k == 0 or T.byte_count == 8 { prefetch_after(weight_pair[k]) }
      add_scattered(edit groups, column_pair[k], weight_pair[k], add, input)
    }
  }

  if weights.size % 2 == 1 {
    last = weights.size - 1
    prefetch_after(weights[last])
    add_scattered(edit groups, own_columns[last], weights[last], add, input)
  }

  var sums: [T; lanes] = [0; lanes]
  for g in 0..lanes / group {
    for i in 0..group { sums[group * g + i] = groups[g][i] }
  }

  sums
}

inline fn add_scattered<T: Entry, W: Plain, I: Offset, group>(
  edit groups: [[T; group]; lanes / group],
  columns: [I; lanes],
  weights: [W; lanes],
  add: fn(T, W, T) -> T,
  input: [T],
) {
  proved require every column in columns { column.index() < input.size }
  claim every lane in 0..8 {
    identical(
      groups[lane / group][lane % group],
      add((old groups)[lane / group][lane % group], weights[lane], input[columns[lane].index()]),
    )
  }

  claim never panics

  for g in 0..lanes / group {
    var loads: [T; group] = [0; group]
    for i in 0..group { loads[i] = input[columns[group * g + i].index()] }
    for i in 0..group {
      groups[g][i] = add(groups[g][i], weights[group * g + i], loads[i])
    }
  }
}

inline fn block_sums<T: Entry, W: Plain, I: Offset, size>(
  columns: [[I; lanes]],
  weights: [[W; lanes]],
  add: fn(T, W, T) -> T,
  input: [T],
  starts: [T; lanes],
) -> [T; lanes] {
  proved require can_read(columns, size, weights.size, input.size)
  claim are_lane_sums(result, columns, size, weights, add, input, weights.size, starts)
  claim never panics

  var sums = starts
  whole = weights.size / size
  for block, firsts in columns[..whole] {
    columns.prefetch(block + steps_ahead)
    steps = weights.chunk(block, size)
    loads = load_blocks(firsts, input)
    for k in 0..size {
      invariant are_lane_sums(sums, columns, size, weights, add, input, block * size + k, starts)

      prefetch_after(steps[k])
      add_step(edit sums, steps[k], add, loads[k])
    }
  }

  rest = weights[whole * size..]
  if not rest.is_empty() {
    loads = load_blocks(columns[whole], input)
    for k in 0..size - 1 {
      invariant are_lane_sums(
        sums,
        columns,
        size,
        weights,
        add,
        input,
        whole * size + min(k, rest.size),
        starts,
      )

      if k < rest.size {
        prefetch_after(rest[k])
        add_step(edit sums, rest[k], add, loads[k])
      }
    }
  }

  sums
}

// Item k of the result has each lane's input for the column that's k after its first.
inline fn load_blocks<T: Entry, I: Offset>(firsts: [I; lanes], input: [T]) -> [[T; lanes]; lanes] {
  proved require every first in firsts { first.index() + 8 <= input.size }
  claim every k in 0..8 {
    every lane in 0..8 { identical(result[k][lane], input[firsts[lane].index() + k]) }
  }

  claim never panics

  var tile: [[T; lanes]; lanes] = [[0; lanes]; lanes]
  for lane in 0..lanes {
    first = firsts[lane].index()
    items = input[first..first + lanes]
    for k in 0..lanes { tile[lane][k] = items[k] }
  }

  transposed(tile)
}

inline fn add_step<T: Entry, W: Plain>(
  edit sums: [T; lanes],
  weights: [W; lanes],
  add: fn(T, W, T) -> T,
  loads: [T; lanes],
) {
  claim every lane in 0..8 {
    identical(sums[lane], add((old sums)[lane], weights[lane], loads[lane]))
  }

  for lane in 0..lanes { sums[lane] = add(sums[lane], weights[lane], loads[lane]) }
}

// Each row has the sum that a plain loop gives it. `before` is what the output held.
pub spec fn is_plain_product<T: Entry>(
  output: [T],
  layout: Layout,
  given: [T],
  input: [T],
  mode: Mode,
  before: [T],
) -> Bool {
  output.size == layout.row_starts.size - 1 and every row, number in output {
    identical(number, row_sum(layout, given, input, row, mode.start_of(before, row)))
  }
}
