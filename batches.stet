// Multiplies by many vectors, a batch at a time. That reads the matrix once for the whole batch,
// and finds all of its numbers for a column in one load. products.stet's notes on rounding and on
// padding hold here too.
import ./bands { Offset, Table }
import ./entry { Entry, add_both_small, add_small, add_whole, is_all_small }
import ./layout { Layout }
import ./products { entries_ahead, has_nan, multiply_one_on_all_cores, prefetch_after }
import ./transpose { deinterleave, lanes, steps_ahead }
import ./values { Values }
import ./window { Window }

// Enough parts to keep the cores evenly busy, and few enough that each reuses its scratch lists.
const most_parts = 16

// `are_small` says that the inputs are all small integers.
pub fn multiply_many<T: Entry>(
  layout: Layout,
  values: Values<T>,
  inputs: [List<T>],
  are_small: Bool,
  edit outputs: [List<T>],
) {
  require inputs.size == outputs.size
  proved require values.holds(layout) and are_ready(layout, inputs, are_small, outputs)

  // A batch fills the widest vector that a processor may have.
  if T.byte_count == 4 {
    share_out<T, 16>(layout, values, inputs, are_small, edit outputs)
  } else {
    share_out<T, 8>(layout, values, inputs, are_small, edit outputs)
  }
}

fn share_out<T: Entry, width>(
  layout: Layout,
  values: Values<T>,
  inputs: [List<T>],
  are_small: Bool,
  edit outputs: [List<T>],
) {
  proved require values.holds(layout) and are_ready(layout, inputs, are_small, outputs)

  part_size = width * max(inputs.size.ceil_div(width * most_parts), 1)
  outputs.parallel_chunks(part_size, (start, edit part) => {
    if part.size == 1 {
      multiply_one_on_all_cores(layout, values, inputs[start], are_small, edit part[0])
    } else {
      var scratch = Scratch<T, width>.new(layout)
      for at in 0..part.size by width {
        end = min(at + width, part.size)
        batch = Batch { layout, values, inputs: inputs[start + at..start + end], are_small }
        batch.multiply(edit scratch, edit part[at..end])
      }
    }
  })
}

data Batch<T: Entry> {
  layout: read Layout,
  values: read Values<T>,
  inputs: [List<T>],
  are_small: Bool,
}

// A long row's sums, for the first `done` of its entries.
data Progress<T: Entry, width> { done: Size, sums: [T; width] }

// `results` has the sums for the rows of one band.
data Scratch<T: Entry, width> {
  window: Window<T, width>,
  results: List<[T; width]>,
  long_rows: List<Progress<T, width>>,
}

fn Scratch.new<T: Entry, width>(layout: Layout) -> Scratch<T, width> {
  var most_rows: Size = 0
  for at in 0..layout.bands.size { most_rows = max(most_rows, layout.rows_of_band(at).size()) }
  Scratch {
    window: Window.new(layout.route),
    results: List.filled(most_rows, [0; width]),
    long_rows: [],
  }
}

fn Batch.multiply<T: Entry, width>(self, edit scratch: Scratch<T, width>, edit outputs: [List<T>]) {
  scratch.window.rewind()
  scratch.long_rows.clear()
  scratch.long_rows.grow_to(@layout.long_rows.size, Progress { done: 0, sums: [0; width] })
  for at, stop in @layout.route.stops {
    scratch.window.move_to(stop, @inputs)
    is_last = at == @layout.bands.size
    if is_last or @layout.route.sweeps_long_rows {
      @sweep_long_rows(scratch.window, edit scratch.long_rows)
    }

    if is_last { break }

    rows = @layout.rows_of_band(at)
    edit results = scratch.results[..rows.size()]
    loads = scratch.window.part(@layout.bands[at].columns)
    match @values.bands[at].steps {
      :whole(steps) => @multiply_steps(at, steps, add_whole, loads, outputs, edit results)
      :small(_) if not T.is_integer => panic("floats are kept whole")
      :small(steps) if @are_small =>
        @multiply_steps(at, steps, add_both_small, loads, outputs, edit results)
      :small(steps) => @multiply_steps(at, steps, add_small, loads, outputs, edit results)
    }

    deinterleave(results, rows.start, edit outputs)
  }

  for at, long in @layout.long_rows {
    for lane, edit output in outputs { output[long.row] = scratch.long_rows[at].sums[lane] }
  }
}

fn Batch.multiply_steps<T: Entry, W: Plain, width>(
  self,
  band_number: Size,
  steps: [[W; lanes]],
  add: fn(T, W, T) -> T,
  loads: [[T; width]],
  outputs: [List<T>],
  edit results: [[T; width]],
) {
  match @layout.bands[band_number].offsets {
    :near(offsets) => @multiply_band(band_number, offsets, steps, add, loads, outputs, edit results)
    :far(offsets) => @multiply_band(band_number, offsets, steps, add, loads, outputs, edit results)
  }
}

// Here a vector holds one row's sums for the whole batch, and a slice's rows advance together in
// eight vectors, so that no addition waits for the one before. `outputs` is only prefetched.
simd fn Batch.multiply_band<T: Entry, W: Plain, I: Offset, width>(
  self,
  band_number: Size,
  offsets: Table<I>,
  steps: [[W; lanes]],
  add: fn(T, W, T) -> T,
  loads: [[T; width]],
  outputs: [List<T>],
  edit results: [[T; width]],
) {
  band = @layout.bands[band_number]
  nearby = loads[..offsets.column_count]
  first_row = @layout.rows_of_band(band_number).start
  next_column = @layout.route.stops[band_number].end
  for slice, shape in band.slices {
    // The transposes before and after a band would otherwise spend their time waiting for memory.
    if lanes * slice % width == 0 {
      for input in @inputs { input.prefetch(next_column + lanes * slice) }
      for output in outputs { output.prefetch(first_row + lanes * slice) }
    }

    columns = offsets.items[shape.first_offset..]
    weights = steps[shape.start..shape.end]
    var sums: [[T; width]; lanes] = [[0; width]; lanes]
    match shape.block {
      :six => add_blocks<T, W, I, width, 6>(edit sums, columns, weights, add, nearby)
      :four => add_blocks<T, W, I, width, 4>(edit sums, columns, weights, add, nearby)
      :three => add_blocks<T, W, I, width, 3>(edit sums, columns, weights, add, nearby)
      :two => add_blocks<T, W, I, width, 2>(edit sums, columns, weights, add, nearby)
      :one => add_blocks<T, W, I, width, 1>(edit sums, columns, weights, add, nearby)
    }

    rows = @layout.rows_in(band, slice)
    for lane in 0..lanes {
      if lane < rows.size { results[rows[lane] - first_row] = sums[lane] }
    }

    if any_has_nan(sums) {
      for lane, row in rows {
        if not @layout.is_padded(row, shape) { continue }
        var again: [T; width] = [0; width]
        @values.each_entry(@layout, band_number, slice, lane, (_k, value, column) => {
          add_scaled(edit again, value, add_whole, loads[column - band.columns.start])
        })

        results[row - first_row] = again
      }
    }
  }
}

inline fn any_has_nan<T: Entry, width>(sums: [[T; width]; lanes]) -> Bool {
  if T.is_integer { return false }

  // A NaN spreads to the total. So may infinities that cancel, which only costs time.
  var totals = copy sums[0]
  for lane in 1..lanes {
    for i in 0..width { totals[i] += sums[lane][i] }
  }

  has_nan(totals)
}

inline fn add_blocks<T: Entry, W: Plain, I: Offset, width, size>(
  edit sums: [[T; width]; lanes],
  columns: [[I; lanes]],
  weights: [[W; lanes]],
  add: fn(T, W, T) -> T,
  loads: [[T; width]],
) {
  whole = weights.size / size
  for block, firsts in columns[..whole] {
    columns.prefetch(block + steps_ahead)
    steps = weights.chunk(block, size)
    for k in 0..size { prefetch_after(steps[k]) }
    for lane in 0..lanes {
      first = firsts[lane].index()
      if size == 1 {
        add_scaled(edit sums[lane], steps[0][lane], add, loads[first])
      } else {
        neighbors = loads[first..first + size]
        for k in 0..size {
          add_scaled(edit sums[lane], steps[k][lane], add, neighbors[k])
        }
      }
    }
  }

  for k, step in weights[whole * size..] {
    prefetch_after(step)
    for lane in 0..lanes {
      add_scaled(edit sums[lane], step[lane], add, loads[columns[whole][lane].index() + k])
    }
  }
}

// Takes each long row on, as far as its first column that's beyond the window.
simd fn Batch.sweep_long_rows<T: Entry, width>(
  self,
  window: Window<T, width>,
  edit rows: [Progress<T, width>],
) {
  held = window.held
  loads = window.part(held)
  for at, edit progress in rows {
    long = @layout.long_rows[at]
    columns = @layout.long_columns[long.start..long.end]
    weights = @values.long[long.start..long.end]
    var sums = copy progress.sums, k = progress.done
    while k < columns.size and columns[k] < held.end {
      columns.prefetch(k + entries_ahead)
      weights.prefetch(k + entries_ahead)
      add_scaled(edit sums, weights[k], add_whole, loads[Int(columns[k]) - held.start])
      k += 1
    }

    progress = Progress { done: k, sums }
  }
}

inline fn add_scaled<T: Entry, W: Plain, width>(
  edit sums: [T; width],
  weight: W,
  add: fn(T, W, T) -> T,
  loads: [T; width],
) {
  for i in 0..width { sums[i] = add(sums[i], weight, loads[i]) }
}

spec fn are_ready<T: Entry>(
  layout: Layout,
  inputs: [List<T>],
  are_small: Bool,
  outputs: [List<T>],
) -> Bool {
  inputs.size == outputs.size
    and (every input in inputs {
      input.size == layout.column_count and (not are_small or is_all_small(input))
    })
    and (every output in outputs { output.size == layout.row_starts.size - 1 })
}
