// Says what the inner loops add up, padding and all, and proves that it's the plain sum or looks
// spoiled. None of this is ever run.
import ../bands { Offset, Table, offset_at }
import ../entry { Entry, add_both_small, add_small, add_whole }
import ../layout { Layout, run_of }
import ../magnitudes { is_all_small }
import ../specs/row_sums { load_for, plain_sum, row_sum }
import ../transpose { Run, item_or, lanes }
import ../values { Steps, Values }

// One lane's sum after `count` steps of a slice, whose blocks have this size.
pub spec fn lane_sum<T: Entry, W: Plain, I: Offset>(
  blocks: [[I; lanes]],
  size: Int,
  weights: [[W; lanes]],
  add: fn(T, W, T) -> T,
  input: [T],
  lane: Int,
  count: Int,
  start: T,
) -> T {
  decreases max(count, 0)

  if not (0 < count <= weights.size and 0 <= lane < 8) { return start }

  load: T = input.get(offset_at(blocks, size, lane, count - 1)) else 0
  add(
    lane_sum(blocks, size, weights, add, input, lane, count - 1, start),
    weights[count - 1][lane],
    load,
  )
}

// Each block of `step_count` steps has its offsets, and its load is inside an input of this size.
pub spec fn can_read<I: Offset>(
  blocks: [[I; lanes]],
  size: Int,
  step_count: Int,
  input_size: Int,
) -> Bool {
  step_count <= blocks.size * size and every number, firsts in blocks {
    number * size >= step_count or every lane in 0..8 {
      firsts[lane].index() + (if size == 1 { 1 } else { 8 }) <= input_size
    }
  }
}

// With any load from this input, `add` adds the load times the value that a weight stands for.
pub spec fn adds_values<T: Entry, W: Plain>(
  add: fn(T, W, T) -> T,
  weights: [[W; lanes]],
  steps: Steps<T>,
  input: [T],
) -> Bool {
  opaque

  claim if result { weights.size == steps.count() }

  weights.size == steps.count() and every step in 0..weights.size {
    every lane in 0..8 {
      every load in input {
        every sum: T {
          identical(
            add(sum, weights[step][lane], load),
            sum.add_product(steps.value(step, lane), load),
          )
        }
      }
    }
  }
}

// Cutting a small input to 32 bits changes nothing.
pub proof fn each_way_adds_values<T: Entry>(steps: Steps<T>, input: [T]) {
  claim can_add(steps, input)
}

pub spec fn can_add<T: Entry>(steps: Steps<T>, input: [T]) -> Bool {
  match steps {
    :whole(weights) => adds_values(add_whole, weights, steps, input)
    :small(weights) => not T.is_integer
      or (adds_values(add_small, weights, steps, input)
        and (not is_all_small(input) or adds_values(add_both_small, weights, steps, input)))
  }
}

pub spec fn is_nan<T: Entry>(number: T) -> Bool { number != number }

pub spec fn looks_spoiled<T: Entry>(sum: T, start: T) -> Bool {
  is_nan(sum) or is_sign_in_doubt(sum, start)
}

pub spec fn is_sign_in_doubt<T: Entry>(sum: T, start: T) -> Bool {
  is_minus_zero(start) and sum == 0
}

// `nearby` starts with the numbers that `input` has from column `start` on.
pub spec fn is_part_of<T: Entry>(nearby: [T], input: [T], start: Int) -> Bool {
  0 <= start
    and start + nearby.size <= input.size
    and every at, load in nearby { identical(load, input[start + at]) }
}

// A lane that has a row ends with that row's plain sum, or else it's padded and looks spoiled.
pub proof fn lane_is_plain_or_spoiled<T: Entry, W: Plain, I: Offset>(
  layout: Layout,
  values: Values<T>,
  band_number: Int,
  slice: Int,
  lane: Int,
  table: Table<I>,
  steps: [[W; lanes]],
  add: fn(T, W, T) -> T,
  input: [T],
  nearby: [T],
  start: T,
) {
  spec band = layout.bands[band_number]
  spec shape = band.slices[slice]
  spec row = layout.sliced_rows[band.places.start + 8 * slice + lane]
  spec sum = lane_sum(
    table.items[shape.first_offset..],
    shape.block.size,
    steps[shape.start..shape.end],
    add,
    nearby,
    lane,
    shape.width(),
    start,
  )

  require values.holds(layout) and layout.has_row_at(band_number, slice, lane)
  require layout.has_table(band_number, table)
    and adds_values(add, steps, values.bands[band_number].steps, input)
  require nearby.size == table.column_count and is_part_of(nearby, input, band.columns.start)
  require shape.first_offset <= table.items.size and shape.start <= shape.end <= steps.size

  claim identical(sum, row_sum(layout, values.given, input, row, start))
    or (run_of(layout.row_starts, row).size < shape.width() and looks_spoiled(sum, start))

  run = layout.run_at(band_number, slice, lane)
  (blocks, size, weights) =
    (table.items[shape.first_offset..], shape.block.size, steps[shape.start..shape.end])
  table_can_be_read(layout, band_number, slice, table)
  layout.table_has_row(band_number, slice, lane, table)
  values.lane_is_sound(layout, band_number, slice, lane)
  prove every k in 0..weights.size { 0 <= offset_at(blocks, size, lane, k) < nearby.size } by {
    offset_is_inside(blocks, size, weights.size, nearby.size, lane, k)
  }

  prove every k in 0..weights.size {
    adds_value(
      add,
      weights[k][lane],
      item_or(values.given, run, k, 0),
      nearby[offset_at(blocks, size, lane, k)],
    )
  } by {
    prove identical(
      nearby[offset_at(blocks, size, lane, k)],
      input[band.columns.start + offset_at(blocks, size, lane, k)],
    )
  }

  padding_adds_nothing(
    blocks, size, weights, add, nearby, lane, weights.size, run, layout.columns, values.given,
    input, start,
  )
}

pub proof fn empty_slice_adds_nothing<T: Entry>(
  layout: Layout,
  given: [T],
  band_number: Int,
  slice: Int,
) {
  spec band = layout.bands[band_number]
  spec first = band.places.start + 8 * slice

  require layout.has_slice_at(band_number, slice) and band.slices[slice].width() == 0

  claim every place, row in layout.sliced_rows {
    if first <= place < min(first + 8, band.places.end) {
      every input: [T] {
        every start: T { identical(row_sum(layout, given, input, row, start), start) }
      }
    }
  } by {
    if first <= place < min(first + 8, band.places.end) {
      layout.lane_is_sound(band_number, slice, place - first)
    }
  }
}

pub proof fn table_can_be_read<I: Offset>(
  layout: Layout,
  band_number: Int,
  slice: Int,
  table: Table<I>,
) {
  spec shape = layout.bands[band_number].slices[slice]

  require layout.has_slice_at(band_number, slice) and layout.has_table(band_number, table)

  claim shape.first_offset <= table.items.size
  claim can_read(
    table.items[shape.first_offset..],
    shape.block.size,
    shape.width(),
    table.column_count,
  )

  layout.slice_is_sound(band_number, slice)
  unfold layout.has_table(band_number, table)
}

proof fn offset_is_inside<I: Offset>(
  blocks: [[I; lanes]],
  size: Int,
  step_count: Int,
  input_size: Int,
  lane: Int,
  k: Int,
) {
  require can_read(blocks, size, step_count, input_size)
    and 1 <= size <= 8
    and 0 <= lane < 8
    and 0 <= k < step_count
  claim 0 <= offset_at(blocks, size, lane, k) < input_size
}

spec fn adds_value<T: Entry, W: Plain>(
  add: fn(T, W, T) -> T,
  weight: W,
  value: T,
  load: T,
) -> Bool {
  every sum: T {
    identical(add(sum, weight, load), sum.add_product(value, load))
  }
}

proof fn padding_adds_nothing<T: Entry, W: Plain, I: Offset>(
  blocks: [[I; lanes]],
  size: Int,
  weights: [[W; lanes]],
  add: fn(T, W, T) -> T,
  nearby: [T],
  lane: Int,
  count: Int,
  row: Run,
  columns: [u32],
  given: [T],
  input: [T],
  start: T,
) {
  spec sum = lane_sum(blocks, size, weights, add, nearby, lane, count, start)

  require 0 <= count <= weights.size and row.size <= weights.size and 0 <= lane < 8
  require every k in 0..weights.size {
    offset = offset_at(blocks, size, lane, k)
    0 <= offset < nearby.size
      and adds_value(add, weights[k][lane], item_or(given, row, k, 0), nearby[offset])
      and (k >= row.size or identical(nearby[offset], load_for(row, k, columns, input)))
  }

  claim identical(sum, plain_sum(row, min(count, row.size), columns, given, input, start))
    or (count > row.size and looks_spoiled(sum, start))

  decreases count

  if count > 0 {
    padding_adds_nothing(
      blocks,
      size,
      weights,
      add,
      nearby,
      lane,
      count - 1,
      row,
      columns,
      given,
      input,
      start,
    )
    before = lane_sum(blocks, size, weights, add, nearby, lane, count - 1, start)
    load = nearby[offset_at(blocks, size, lane, count - 1)]
    prove identical(sum, before.add_product(item_or(given, row, count - 1, 0), load))
    if count > row.size {
      no_sum_becomes_minus_zero(row, row.size, columns, given, input, start)

      // This step is padding, so its value is 0.
      zero_adds_nothing(before, load)
    }
  }
}

// Only -0 is changed by adding 0.
spec fn is_minus_zero<T: Entry>(number: T) -> Bool {
  zero: T = 0
  number == zero and not identical(number, zero)
}

proof fn zero_adds_nothing<T: Entry>(sum: T, load: T) {
  claim if is_nan(sum) { is_nan(sum.add_product(0, load)) }
  claim is_minus_zero(sum)
    or identical(sum.add_product(0, load), sum)
    or is_nan(sum.add_product(0, load))
}

proof fn no_sum_becomes_minus_zero<T: Entry>(
  row: Run,
  count: Int,
  columns: [u32],
  given: [T],
  input: [T],
  start: T,
) {
  claim is_minus_zero(start)
    or not is_minus_zero(plain_sum(row, count, columns, given, input, start))
  decreases max(count, 0)

  if count > 0 {
    no_sum_becomes_minus_zero(row, count - 1, columns, given, input, start)
  }
}
