// Says how far each stage of a batch has got, for the claims in batches.stet.
part of batches

spec fn Scratch.has_room_for<T: Entry, width>(self, layout: Layout) -> Bool {
  @window.has_room_for(layout.route)
    and every at in 0..layout.bands.size { layout.band_size(at) <= @results.size }
}

spec fn Batch.is_ready(self, width: Int) -> Bool {
  @values.holds(@layout) and 1 <= @inputs.size <= width and every input in @inputs {
    input.size == @layout.column_count and (not @are_small or is_all_small(input))
  }
}

spec fn Batch.can_multiply<T: Entry, width>(
  self,
  band_number: Int,
  loads: [[T; width]],
  results: [[T; width]],
) -> Bool {
  @is_ready(width)
    and 0 <= band_number < @layout.bands.size
    and are_loads(loads, @inputs, @layout.bands[band_number].columns)
    and results.size == @layout.band_size(band_number)
}

spec fn Batch.start(self, i: Int, row: Int) -> T { @mode.start_of(held_of(@before, i), row) }

spec fn Batch.are_starts<T: Entry, width>(self, sums: [T; width], row: Int) -> Bool {
  @inputs.size <= width and every i in 0..@inputs.size { identical(sums[i], @start(i, row)) }
}

// The outputs still have any starts that are needed, from this row on.
spec fn Batch.keeps_starts(self, outputs: [List<T>], first_row: Int) -> Bool {
  @mode == :overwrite or every lane, output in outputs {
    every row, number in output { row < first_row or identical(number, @start(lane, row)) }
  }
}

spec fn Batch.has_bands(self, outputs: [List<T>], count: Int) -> Bool {
  outputs.size == @inputs.size and every lane, output in outputs {
    has_bands(output, @layout, @values.given, @inputs[lane], @mode, held_of(@before, lane), count)
  }
}

// The results have the rows of the band's first `count` slices, and any starts that the
// others need.
spec fn Batch.has_slices<T: Entry, width>(
  self,
  results: [[T; width]],
  band_number: Int,
  count: Int,
) -> Bool {
  band = @layout.bands.get(band_number) else return false
  results.size == @layout.band_size(band_number) and every place, row in @layout.sliced_rows {
    if @layout.is_in_band(band_number, row) {
      numbers = results[row - @layout.row_bounds[band_number]]
      if band.places.start <= place < band.places.start + 8 * count {
        @are_row_sums(numbers, row)
      } else {
        @mode == :overwrite or @are_starts(numbers, row)
      }
    }
  }
}

spec fn Batch.are_row_sums<T: Entry, width>(self, sums: [T; width], row: Int) -> Bool {
  @inputs.size <= width and every i, input in @inputs {
    identical(sums[i], row_sum(@layout, @values.given, input, row, @start(i, row)))
  }
}

spec fn Batch.are_plain_sums<T: Entry, width>(
  self,
  sums: [T; width],
  row: Int,
  count: Int,
) -> Bool {
  @inputs.size <= width and every i, input in @inputs {
    identical(
      sums[i],
      plain_sum(
        run_of(@layout.row_starts, row),
        count,
        @layout.columns,
        @values.given,
        input,
        @start(i, row),
      ),
    )
  }
}

spec fn Batch.are_plain_or_spoiled<T: Entry, width>(
  self,
  sums: [T; width],
  row: Int,
  shape: Shape,
) -> Bool {
  @inputs.size <= width and every i, input in @inputs {
    is_plain_or_spoiled(sums[i], @layout, @values.given, input, row, shape, @start(i, row))
  }
}

// The window and the long rows are as the stop before this one left them.
spec fn Batch.is_before<T: Entry, width>(
  self,
  stop: Int,
  window: Window<T, width>,
  long_rows: [Progress<T, width>],
) -> Bool {
  stops = @layout.route.stops
  0 <= stop < stops.size
    and window.holds(@inputs)
    and window.held.start <= stops[stop].start
    and window.held.end == end_before(stops, stop)
    and @have_reached(long_rows, if @layout.route.sweeps_long_rows { window.held.end } else { 0 })
}

spec fn Batch.have_reached<T: Entry, width>(
  self,
  long_rows: [Progress<T, width>],
  column: Int,
) -> Bool {
  long_rows.size == @layout.long_rows.size
    and every at, long in @layout.long_rows { @has_reached(long_rows[at], long, column) }
}

// The sums are right so far, and no entry that's left is before this column.
spec fn Batch.has_reached<T: Entry, width>(
  self,
  progress: Progress<T, width>,
  long: LongRow,
  column: Int,
) -> Bool {
  long.start + progress.done <= long.end <= @layout.long_columns.size
    and @are_plain_sums(progress.sums, long.row, progress.done)
    and every at in long.start + progress.done..long.end { column <= @layout.long_columns[at] }
}

proof fn Batch.finished_row_is_plain<T: Entry, width>(
  self,
  progress: Progress<T, width>,
  long: LongRow,
) {
  require @layout.long_rows.has(long) and @has_reached(progress, long, @layout.column_count)
  claim @are_row_sums(progress.sums, long.row)
}

// One input's part of some interleaved loads.
spec fn lane_of<T: Entry, width>(loads: [[T; width]], i: Int) -> [T] {
  opaque

  require 0 <= i < width
  claim result.size == loads.size and every at, load in result { identical(load, loads[at][i]) }

  loads.map(load => load[i])
}

spec fn are_lane_sums<T: Entry, W: Plain, I: Offset, width>(
  sums: [T; width],
  columns: [[I; lanes]],
  size: Int,
  weights: [[W; lanes]],
  add: fn(T, W, T) -> T,
  loads: [[T; width]],
  lane: Int,
  count: Int,
  starts: [T; width],
) -> Bool {
  opaque

  every i in 0..width {
    identical(
      sums[i],
      lane_sum(columns, size, weights, add, lane_of(loads, i), lane, count, starts[i]),
    )
  }
}
