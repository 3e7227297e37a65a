// Multiplies by many vectors, a batch at a time. That reads the matrix once for the whole batch,
// and finds all of its numbers for a column in one load. products.stet's notes on rounding and on
// padding hold here too.
part proofs/batches

import ./bands { Block, Offset, Shape, Span, Table }
import ./entry { Entry, add_both_small, add_small, add_whole }
import ./layout { Layout, run_of }
import ./magnitudes { is_all_small }
import ./products {
  entries_ahead, has_bands, has_every_row, has_long_rows, has_nan, is_plain_or_spoiled,
  is_plain_product, may_have_lost_sign, multiply_one_on_all_cores, prefetch_after,
}
import ./proofs/padded_sums {
  adds_values, can_read, is_nan, is_sign_in_doubt, lane_is_plain_or_spoiled, lane_sum,
  table_can_be_read,
}
import ./specs/row_sums { plain_sum, row_sum }
import ./split { LongRow }
import ./starts { Mode, held_of }
import ./transpose { deinterleave, interleave, lanes, steps_ahead }
import ./values { Values }
import ./window { Window, are_loads, end_before }

// Enough parts to keep the cores evenly busy, and few enough that each reuses its scratch lists.
const most_parts = 16

// `are_small` says that the inputs are all small integers.
internal fn multiply_many<T: Entry>(
  layout: Layout,
  values: Values<T>,
  inputs: [List<T>],
  are_small: Bool,
  mode: Mode,
  edit outputs: [List<T>],
) {
  require inputs.size == outputs.size
  proved require values.holds(layout) and are_ready(layout, inputs, are_small, outputs)
  claim are_plain_products(outputs, layout, values.given, inputs, mode, old outputs)
  claim never panics

  // A batch fills the widest vector that a processor may have.
  if T.byte_count == 4 {
    share_out<T, 16>(layout, values, inputs, are_small, mode, edit outputs)
  } else {
    share_out<T, 8>(layout, values, inputs, are_small, mode, edit outputs)
  }
}

fn share_out<T: Entry, width>(
  layout: Layout,
  values: Values<T>,
  inputs: [List<T>],
  are_small: Bool,
  mode: Mode,
  edit outputs: [List<T>],
) {
  proved require values.holds(layout) and are_ready(layout, inputs, are_small, outputs)
  claim are_plain_products(outputs, layout, values.given, inputs, mode, old outputs)
  claim never panics

  part_size = width * max(inputs.size.ceil_div(width * most_parts), 1)
  outputs.parallel_chunks(part_size, (start, edit part) => {
    multiply_batches<T, width>(
      layout,
      values,
      inputs[start..start + part.size],
      are_small,
      mode,
      edit part,
    )
  })
}

fn multiply_batches<T: Entry, width>(
  layout: Layout,
  values: Values<T>,
  inputs: [List<T>],
  are_small: Bool,
  mode: Mode,
  edit outputs: [List<T>],
) {
  proved require values.holds(layout) and are_ready(layout, inputs, are_small, outputs)
  claim are_plain_products(outputs, layout, values.given, inputs, mode, old outputs)
  claim never panics

  if outputs.size == 1 {
    return multiply_one_on_all_cores(layout, values, inputs[0], are_small, mode, edit outputs[0])
  }

  var scratch = Scratch<T, width>.new(layout)
  for start in 0..outputs.size by width {
    end = min(start + width, outputs.size)
    batch = Batch {
      layout,
      values,
      inputs: inputs[start..end],
      are_small,
      mode,
      before: proof_only(outputs[start..end]),
    }

    batch.multiply(edit scratch, edit outputs[start..end])
  }
}

data Batch<T: Entry> {
  layout: read Layout,
  values: read Values<T>,
  inputs: [List<T>],
  are_small: Bool,
  mode: Mode,
  // What the outputs held at first.
  before: ProofOnly<List<List<T>>>,
}

// A long row's sums, for the first `done` of its entries.
data Progress<T: Entry, width> { done: Size, sums: [T; width] }

// `results` has the sums for the rows of one band. If they're added onto the outputs, it has each
// row's starts until then.
data Scratch<T: Entry, width> {
  window: Window<T, width>,
  results: List<[T; width]>,
  long_rows: List<Progress<T, width>>,
}

fn Scratch.new<T: Entry, width>(layout: Layout) -> Scratch<T, width> {
  claim result.has_room_for(layout)
  claim never panics

  var most_rows: Size = 0
  for at in 0..layout.bands.size { most_rows = max(most_rows, layout.rows_of_band(at).size()) }
  Scratch {
    window: Window.new(layout.route),
    results: List.filled(most_rows, [0; width]),
    long_rows: [],
  }
}

fn Batch.multiply<T: Entry, width>(self, edit scratch: Scratch<T, width>, edit outputs: [List<T>]) {
  proved require @is_ready(width) and are_ready(@layout, @inputs, @are_small, outputs)
  proved require scratch.has_room_for(@layout) and identical(outputs, @before)
  claim are_plain_products(outputs, @layout, @values.given, @inputs, @mode, @before)
    and scratch.has_room_for(@layout)
  claim never panics

  scratch.window.rewind()
  scratch.long_rows.clear()
  scratch.long_rows.grow_to(@layout.long_rows.size, Progress { done: 0, sums: [0; width] })

  // This has to come before the bands, since storing one writes over the long rows among its own.
  if @mode == :add { @load_long_rows(outputs, edit scratch.long_rows) }
  for at in 0..@layout.bands.size {
    // The window and the long rows are where the last stop left them, and the earlier bands are
    // done.
    invariant @is_before(at, scratch.window, scratch.long_rows) and @has_bands(outputs, at)

    // Storing those hasn't touched the later rows' starts.
    invariant @keeps_starts(outputs, @layout.row_bounds[at])

    @move_to(at, edit scratch.window, edit scratch.long_rows)
    @store_band(at, scratch.window, edit scratch.results, edit outputs)
  }

  @move_to(@layout.bands.size, edit scratch.window, edit scratch.long_rows)
  @store_long_rows(scratch.long_rows, edit outputs)
}

// Moves the window to a stop. The last stop finishes the long rows.
fn Batch.move_to<T: Entry, width>(
  self,
  stop: Size,
  edit window: Window<T, width>,
  edit long_rows: [Progress<T, width>],
) {
  proved require @is_ready(width) and stop <= @layout.bands.size
  proved require window.has_room_for(@layout.route) and @is_before(stop, window, long_rows)
  claim window.has_room_for(@layout.route) and window.holds(@inputs)
  claim if stop < @layout.bands.size {
    @is_before(stop + 1, window, long_rows) and window.held.covers(@layout.bands[stop].columns)
  } else {
    @have_reached(long_rows, @layout.column_count)
  }

  claim never panics

  window.move_to(@layout.route.stops[stop], @inputs)
  if stop == @layout.bands.size or @layout.route.sweeps_long_rows {
    @sweep_long_rows(window, edit long_rows)
  }
}

fn Batch.store_band<T: Entry, width>(
  self,
  band_number: Size,
  window: Window<T, width>,
  edit scratch: [[T; width]],
  edit outputs: [List<T>],
) {
  proved require @is_ready(width) and band_number < @layout.bands.size
  proved require window.holds(@inputs) and window.held.covers(@layout.bands[band_number].columns)
  proved require @layout.band_size(band_number) <= scratch.size and @has_bands(outputs, band_number)
  proved require @keeps_starts(outputs, @layout.row_bounds[band_number])
  claim @has_bands(outputs, band_number + 1)
  claim @keeps_starts(outputs, @layout.row_bounds[band_number + 1])
  claim never panics

  proof @layout.band_is_sound(band_number)
  rows = @layout.rows_of_band(band_number)
  edit results = scratch[..rows.size()]
  loads = window.part(@layout.bands[band_number].columns)
  if @mode == :add { interleave(outputs, rows.start, edit results) }
  @multiply_values(band_number, loads, outputs, edit results)
  deinterleave(results, rows.start, edit outputs)
}

fn Batch.load_long_rows<T: Entry, width>(
  self,
  outputs: [List<T>],
  edit long_rows: [Progress<T, width>],
) {
  proved require @is_ready(width) and are_ready(@layout, @inputs, @are_small, outputs)
  proved require @mode == :add and @keeps_starts(outputs, 0)
  proved require long_rows.size == @layout.long_rows.size
  claim every at, progress in long_rows {
    progress.done == (old long_rows)[at].done
      and @are_starts(progress.sums, @layout.long_rows[at].row)
  }

  claim never panics

  for at, edit progress in long_rows {
    for lane, output in outputs { progress.sums[lane] = output[@layout.long_rows[at].row] }
  }
}

fn Batch.store_long_rows<T: Entry, width>(
  self,
  long_rows: [Progress<T, width>],
  edit outputs: [List<T>],
) {
  proved require @is_ready(width) and @has_bands(outputs, @layout.bands.size)
  proved require @have_reached(long_rows, @layout.column_count)
  claim are_plain_products(outputs, @layout, @values.given, @inputs, @mode, @before)
  claim never panics

  prove every at, long in @layout.long_rows { @are_row_sums(long_rows[at].sums, long.row) } by {
    @finished_row_is_plain(long_rows[at], long)
  }

  for at, long in @layout.long_rows {
    invariant every lane, input in @inputs {
      has_long_rows(outputs[lane], @layout, @values.given, input, @mode, held_of(@before, lane), at)
    }

    for lane, edit output in outputs { output[long.row] = long_rows[at].sums[lane] }
  }

  prove every lane, input in @inputs {
    is_plain_product(outputs[lane], @layout, @values.given, input, @mode, held_of(@before, lane))
  } by {
    has_every_row(outputs[lane], @layout, @values.given, input, @mode, held_of(@before, lane))
  }
}

fn Batch.multiply_values<T: Entry, width>(
  self,
  band_number: Size,
  loads: [[T; width]],
  outputs: [List<T>],
  edit results: [[T; width]],
) {
  proved require @can_multiply(band_number, loads, results)
  proved require @has_slices(results, band_number, 0)
  claim @has_slices(results, band_number, @layout.bands[band_number].slices.size)
  claim never panics

  match @values.bands[band_number].steps {
    :whole(steps) => @multiply_steps(band_number, steps, add_whole, loads, outputs, edit results)
    :small(steps) => {
      if not T.is_integer {
        panic("floats are kept whole")
      } else if @are_small {
        @multiply_steps(band_number, steps, add_both_small, loads, outputs, edit results)
      } else {
        @multiply_steps(band_number, steps, add_small, loads, outputs, edit results)
      }
    }
  }
}

fn Batch.multiply_steps<T: Entry, W: Plain, width>(
  self,
  band_number: Size,
  steps: [[W; lanes]],
  add: fn(T, W, T) -> T,
  loads: [[T; width]],
  outputs: [List<T>],
  edit results: [[T; width]],
) {
  proved require @can_multiply(band_number, loads, results)
  proved require every input in @inputs {
    adds_values(add, steps, @values.bands[band_number].steps, input)
  }

  proved require @has_slices(results, band_number, 0)
  claim @has_slices(results, band_number, @layout.bands[band_number].slices.size)
  claim never panics

  match @layout.bands[band_number].offsets {
    :near(offsets) => @multiply_band(band_number, offsets, steps, add, loads, outputs, edit results)
    :far(offsets) => @multiply_band(band_number, offsets, steps, add, loads, outputs, edit results)
  }
}

// As for one vector, each mode has its own copy of the loop.
simd fn Batch.multiply_band<T: Entry, W: Plain, I: Offset, width>(
  self,
  band_number: Size,
  offsets: Table<I>,
  steps: [[W; lanes]],
  add: fn(T, W, T) -> T,
  loads: [[T; width]],
  outputs: [List<T>],
  edit results: [[T; width]],
) {
  proved require @can_multiply(band_number, loads, results)
  proved require every input in @inputs {
    adds_values(add, steps, @values.bands[band_number].steps, input)
  }

  proved require @layout.has_table(band_number, offsets)
  proved require @has_slices(results, band_number, 0)
  claim @has_slices(results, band_number, @layout.bands[band_number].slices.size)
  claim never panics

  match @mode {
    :overwrite =>
      @multiply_slices(band_number, offsets, steps, add, loads, :overwrite, outputs, edit results)
    :add => @multiply_slices(band_number, offsets, steps, add, loads, :add, outputs, edit results)
  }
}

// Here a vector holds one row's sums for the whole batch, and a slice's rows advance together in
// eight vectors, so that no addition waits for the one before. `outputs` is only prefetched.
inline fn Batch.multiply_slices<T: Entry, W: Plain, I: Offset, width>(
  self,
  band_number: Size,
  offsets: Table<I>,
  steps: [[W; lanes]],
  add: fn(T, W, T) -> T,
  loads: [[T; width]],
  mode: Mode,
  outputs: [List<T>],
  edit results: [[T; width]],
) {
  proved require @can_multiply(band_number, loads, results) and mode == @mode
  proved require every input in @inputs {
    adds_values(add, steps, @values.bands[band_number].steps, input)
  }

  proved require @layout.has_table(band_number, offsets)
  proved require @has_slices(results, band_number, 0)
  claim @has_slices(results, band_number, @layout.bands[band_number].slices.size)
  claim never panics

  proof @layout.band_is_sound(band_number)
  proof unfold @layout.route.serves(
    @layout.bands,
    @layout.column_count,
    @layout.long_columns.size > 0,
  )
  band = @layout.bands[band_number]
  nearby = loads[..offsets.column_count]
  first_row = @layout.rows_of_band(band_number).start
  next_column = @layout.route.stops[band_number].end

  // Adding has just read this band's part of the outputs, and will read the next band's.
  next_row = if mode == :add { first_row + results.size } else { first_row }
  for slice, shape in band.slices {
    // The rows of the earlier slices have their plain sums.
    invariant @has_slices(results, band_number, slice)

    proof @layout.slice_is_sound(band_number, slice)
    proof table_can_be_read(@layout, band_number, slice, offsets)

    // The transposes before and after a band would otherwise spend their time waiting for memory.
    if lanes * slice % width == 0 {
      for input in @inputs { input.prefetch(next_column + lanes * slice) }
      for output in outputs { output.prefetch(next_row + lanes * slice) }
    }

    if mode == :add and shape.start == shape.end {
      proof padded_sums.empty_slice_adds_nothing(@layout, @values.given, band_number, slice)
      continue
    }

    columns = offsets.items[shape.first_offset..]
    weights = steps[shape.start..shape.end]
    rows = @layout.rows_in(band, slice)
    var sums: [[T; width]; lanes] = [[0; width]; lanes]
    if mode == :add { gather(results, rows, first_row, edit sums) }
    spec starts = sums
    add_slice(edit sums, shape.block, columns, weights, add, nearby)
    prove every lane, row in rows { @are_plain_or_spoiled(sums[lane], row, shape) } by {
      prove every i, input in @inputs {
        is_plain_or_spoiled(
          sums[lane][i],
          @layout,
          @values.given,
          input,
          row,
          shape,
          starts[lane][i],
        )
      } by {
        lane_is_plain_or_spoiled(
          @layout,
          @values,
          band_number,
          slice,
          lane,
          offsets,
          steps,
          add,
          input,
          lane_of(nearby, i),
          starts[lane][i],
        )
      }
    }

    @store_slice(band_number, slice, shape, rows, first_row, sums, loads, mode, edit results)
  }
}

inline fn add_slice<T: Entry, W: Plain, I: Offset, width>(
  edit sums: [[T; width]; lanes],
  block: Block,
  columns: [[I; lanes]],
  weights: [[W; lanes]],
  add: fn(T, W, T) -> T,
  loads: [[T; width]],
) {
  proved require can_read(columns, block.size, weights.size, loads.size)
  claim every lane in 0..8 {
    are_lane_sums(
      sums[lane],
      columns,
      block.size,
      weights,
      add,
      loads,
      lane,
      weights.size,
      (old sums)[lane],
    )
  }

  claim never panics

  match block {
    :six => add_blocks<T, W, I, width, 6>(edit sums, columns, weights, add, loads)
    :four => add_blocks<T, W, I, width, 4>(edit sums, columns, weights, add, loads)
    :three => add_blocks<T, W, I, width, 3>(edit sums, columns, weights, add, loads)
    :two => add_blocks<T, W, I, width, 2>(edit sums, columns, weights, add, loads)
    :one => add_blocks<T, W, I, width, 1>(edit sums, columns, weights, add, loads)
  }
}

// Stores the sums of a slice's rows, and adds up again any that padding may have spoiled.
inline fn Batch.store_slice<T: Entry, width>(
  self,
  band_number: Size,
  slice: Size,
  shape: Shape,
  rows: [Size],
  first_row: Size,
  sums: [[T; width]; lanes],
  loads: [[T; width]],
  mode: Mode,
  edit results: [[T; width]],
) {
  proved require @can_multiply(band_number, loads, results) and mode == @mode
  proved require @layout.is_slice(band_number, slice, shape, rows, first_row)
  proved require @has_slices(results, band_number, slice)
  proved require every lane, row in rows { @are_plain_or_spoiled(sums[lane], row, shape) }
  claim @has_slices(results, band_number, slice + 1)
  claim never panics

  proof @layout.band_is_sound(band_number)
  proof @layout.rows_differ()
  if not any_has_nan(sums)
      and not (mode == :add and any_may_have_lost_sign(sums, rows, first_row, results)) {
    return scatter(sums, rows, first_row, edit results)
  }

  for lane, row in rows {
    invariant results.size == (old results).size and every at, numbers in results {
      (any done in 0..lane { rows[done] - first_row == at })
        or identical(numbers, (old results)[at])
    }

    invariant every done in 0..lane { @are_row_sums(results[rows[done] - first_row], rows[done]) }

    edit numbers = results[row - first_row]
    if @layout.is_padded(row, shape) {
      starts: [T; width] = if mode == :add { numbers } else { [0; width] }
      numbers = @sums_without_padding(band_number, slice, lane, loads, starts)
    } else {
      numbers = sums[lane]
    }
  }
}

inline fn gather<T: Entry, width>(
  results: [[T; width]],
  rows: [Size],
  first_row: Size,
  edit sums: [[T; width]; lanes],
) {
  proved require rows.size <= 8 and every row in rows { 0 <= row - first_row < results.size }
  claim every lane, row in rows { identical(sums[lane], results[row - first_row]) }
  claim never panics

  for lane in 0..lanes {
    if lane < rows.size { sums[lane] = results[rows[lane] - first_row] }
  }
}

inline fn scatter<T: Entry, width>(
  sums: [[T; width]; lanes],
  rows: [Size],
  first_row: Size,
  edit results: [[T; width]],
) {
  proved require rows.size <= 8 and rows.all_distinct(row => row)
  proved require every row in rows { 0 <= row - first_row < results.size }
  claim every lane, row in rows { identical(results[row - first_row], sums[lane]) }
  claim every at, numbers in results {
    (any row in rows { row - first_row == at }) or identical(numbers, (old results)[at])
  }

  claim never panics

  for lane in 0..lanes {
    if lane < rows.size { results[rows[lane] - first_row] = sums[lane] }
  }
}

inline fn Batch.sums_without_padding<T: Entry, width>(
  self,
  band_number: Size,
  slice: Size,
  lane: Size,
  loads: [[T; width]],
  starts: [T; width],
) -> [T; width] {
  spec row = @layout.sliced_rows[@layout.bands[band_number].places.start + 8 * slice + lane]

  proved require @is_ready(width) and @layout.has_row_at(band_number, slice, lane)
  proved require are_loads(loads, @inputs, @layout.bands[band_number].columns)
  proved require @are_starts(starts, row)
  claim @are_row_sums(result, row)
  claim never panics

  proof @layout.lane_is_sound(band_number, slice, lane)
  proof @layout.row_is_in_span(band_number, slice, lane)
  proof @values.lane_is_sound(@layout, band_number, slice, lane)
  first_column = @layout.bands[band_number].columns.start
  var sums = starts
  @values.each_entry(@layout, band_number, slice, lane, (k, value, column) => {
    invariant @are_plain_sums(sums, row, k)

    add_scaled(edit sums, value, add_whole, loads[column - first_column])
  })

  sums
}

inline fn any_has_nan<T: Entry, width>(sums: [[T; width]; lanes]) -> Bool {
  claim result or every lane in 0..8 {
    every i in 0..width { not is_nan(sums[lane][i]) }
  }

  claim never panics

  if T.is_integer { return false }

  // A NaN spreads when the lanes are added. So may infinities that cancel, which only costs time.
  var combined = copy sums[0]
  for lane in 1..lanes {
    invariant every done in 0..lane {
      every i in 0..width { is_nan(combined[i]) or not is_nan(sums[done][i]) }
    }

    for i in 0..width { combined[i] += sums[lane][i] }
  }

  has_nan(combined)
}

// `results` still has the rows' starts.
inline fn any_may_have_lost_sign<T: Entry, width>(
  sums: [[T; width]; lanes],
  rows: [Size],
  first_row: Size,
  results: [[T; width]],
) -> Bool {
  proved require rows.size <= 8 and every row in rows { 0 <= row - first_row < results.size }
  claim result or every lane, row in rows {
    every i in 0..width {
      not is_sign_in_doubt(sums[lane][i], results[row - first_row][i])
    }
  }

  claim never panics

  var found = false
  for lane in 0..lanes {
    if lane < rows.size {
      found |= may_have_lost_sign(results[rows[lane] - first_row], sums[lane])
    }
  }

  found
}

inline fn add_blocks<T: Entry, W: Plain, I: Offset, width, size>(
  edit sums: [[T; width]; lanes],
  columns: [[I; lanes]],
  weights: [[W; lanes]],
  add: fn(T, W, T) -> T,
  loads: [[T; width]],
) {
  proved require can_read(columns, size, weights.size, loads.size)
  claim every other in 0..8 {
    are_lane_sums(
      sums[other],
      columns,
      size,
      weights,
      add,
      loads,
      other,
      weights.size,
      (old sums)[other],
    )
  }

  claim never panics

  whole = weights.size / size
  for block, firsts in columns[..whole] {
    columns.prefetch(block + steps_ahead)
    steps = weights.chunk(block, size)
    for k in 0..size { prefetch_after(steps[k]) }
    for lane in 0..lanes {
      invariant every other in 0..8 {
        are_lane_sums(
          sums[other],
          columns,
          size,
          weights,
          add,
          loads,
          other,
          block * size + if other < lane { size } else { 0 },
          (old sums)[other],
        )
      }

      first = firsts[lane].index()
      if size == 1 {
        add_scaled(edit sums[lane], steps[0][lane], add, loads[first])
      } else {
        neighbors = loads[first..first + size]
        for k in 0..size {
          invariant every other in 0..8 {
            are_lane_sums(
              sums[other],
              columns,
              size,
              weights,
              add,
              loads,
              other,
              block * size + if other < lane { size } else if other == lane { k } else { 0 },
              (old sums)[other],
            )
          }

          add_scaled(edit sums[lane], steps[k][lane], add, neighbors[k])
        }
      }
    }
  }

  for k, step in weights[whole * size..] {
    prefetch_after(step)
    for lane in 0..lanes {
      invariant every other in 0..8 {
        are_lane_sums(
          sums[other],
          columns,
          size,
          weights,
          add,
          loads,
          other,
          whole * size + k + if other < lane { 1 } else { 0 },
          (old sums)[other],
        )
      }

      add_scaled(edit sums[lane], step[lane], add, loads[columns[whole][lane].index() + k])
    }
  }
}

// Takes each long row on, as far as its first column that's beyond the window.
simd fn Batch.sweep_long_rows<T: Entry, width>(
  self,
  window: Window<T, width>,
  edit rows: [Progress<T, width>],
) {
  proved require @is_ready(width)
    and window.holds(@inputs)
    and @have_reached(rows, window.held.start)
  proved require @layout.route.sweeps_long_rows
    or @layout.long_columns.size == 0
    or window.held.end == @layout.column_count
  claim @have_reached(rows, window.held.end)
  claim never panics

  held = window.held
  loads = window.part(held)
  for at, edit progress in rows {
    progress = @sweep(@layout.long_rows[at], progress, held, loads)
  }
}

inline fn Batch.sweep<T: Entry, width>(
  self,
  long: LongRow,
  progress: Progress<T, width>,
  held: Span,
  loads: [[T; width]],
) -> Progress<T, width> {
  spec row = run_of(@layout.row_starts, long.row)

  proved require @is_ready(width) and @layout.long_rows.has(long)
  proved require are_loads(loads, @inputs, held) and @has_reached(progress, long, held.start)
  proved require @layout.route.sweeps_long_rows
    or @layout.long_columns.size == 0
    or held.end == @layout.column_count
  claim @has_reached(result, long, held.end)
  claim never panics

  columns = @layout.long_columns[long.start..long.end]
  weights = @values.long[long.start..long.end]
  prove every at, column in columns { column == @layout.columns[row.start + at] }
  var sums = copy progress.sums, k = progress.done
  while k < columns.size and columns[k] < held.end {
    invariant progress.done <= k <= columns.size and @are_plain_sums(sums, long.row, k)

    columns.prefetch(k + entries_ahead)
    weights.prefetch(k + entries_ahead)
    add_scaled(edit sums, weights[k], add_whole, loads[Int(columns[k]) - held.start])
    k += 1
  }

  prove every at in long.start + k..long.end { held.end <= @layout.long_columns[at] }
  Progress { done: k, sums }
}

inline fn add_scaled<T: Entry, W: Plain, width>(
  edit sums: [T; width],
  weight: W,
  add: fn(T, W, T) -> T,
  loads: [T; width],
) {
  claim every i in 0..width { identical(sums[i], add((old sums)[i], weight, loads[i])) }

  for i in 0..width { sums[i] = add(sums[i], weight, loads[i]) }
}

spec fn are_ready<T: Entry>(
  layout: Layout,
  inputs: [List<T>],
  are_small: Bool,
  outputs: [List<T>],
) -> Bool {
  inputs.size == outputs.size
    and (every input in inputs {
      input.size == layout.column_count and (not are_small or is_all_small(input))
    })
    and (every output in outputs { output.size == layout.row_starts.size - 1 })
}

pub spec fn are_plain_products<T: Entry>(
  outputs: [List<T>],
  layout: Layout,
  given: [T],
  inputs: [List<T>],
  mode: Mode,
  before: [List<T>],
) -> Bool {
  outputs.size == inputs.size and every at, output in outputs {
    is_plain_product(output, layout, given, inputs[at], mode, held_of(before, at))
  }
}
