// The inner loops. Each row adds up its entries in the caller's order, starting from 0, so that
// floats round exactly as they do in a plain loop.
//
// They don't mask the padding. Its value is 0, so it adds nothing to a sum, unless it meets an
// input that's infinite or a NaN. Then the sum is a NaN, so any row that comes to a NaN is added up
// again without its padding.
import ./bands { Band, Offset }
import ./entry { Entry }
import ./layout { Layout }
import ./transpose { deinterleave, interleave, lanes }
import ./values { Values }

// A large matrix is read from a distant cache or from memory, and the processor doesn't fetch far
// enough ahead by itself. So the loops ask for the step that's this far on.
const steps_ahead = 128

pub fn multiply_one<T: Entry>(layout: Layout, values: Values<T>, input: [T], edit output: [T]) {
  for at, band in layout.bands {
    match band.offsets {
      :near(offsets) => multiply_band(layout, values, at, offsets, input, edit output)
      :far(offsets) => multiply_band(layout, values, at, offsets, input, edit output)
    }
  }

  for long in layout.long_rows {
    columns = layout.long_columns[long.start..long.end]
    weights = values.long[long.start..long.end]
    var sum: T = 0
    for k in 0..columns.size { sum = sum.add_product(weights[k], input[columns[k]]) }
    output[long.row] = sum
  }
}

// Multiplies by one vector, with a row in each lane.
simd fn multiply_band<T: Entry, I: Offset>(
  layout: Layout,
  values: Values<T>,
  band_number: Size,
  offsets: [[I; lanes]],
  input: [T],
  edit output: [T],
) {
  band = layout.bands[band_number]
  nearby = input[band.columns.start..band.columns.end]
  for slice, shape in band.slices {
    columns = offsets[shape.start..shape.end]
    weights = values.bands[band_number][shape.start..shape.end]
    var sums: [T; lanes] = [0; lanes]
    for k in 0..columns.size {
      columns.prefetch(k + steps_ahead)
      weights.prefetch(k + steps_ahead)
      var loads: [T; lanes] = [0; lanes]
      for lane in 0..lanes { loads[lane] = nearby[columns[k][lane].index()] }
      for lane in 0..lanes {
        sums[lane] = sums[lane].add_product(weights[k][lane], loads[lane])
      }
    }

    for lane, row in layout.rows_in(band, slice) {
      var sum = sums[lane]
      if sum != sum {
        sum = 0
        values.each_entry(layout, band_number, slice, lane, (value, column) => {
          sum = sum.add_product(value, input[column])
        })
      }

      output[row] = sum
    }
  }
}

// Enough parts to keep the cores evenly busy, and few enough that each reuses its scratch lists.
const most_parts = 16

// Multiplies by many vectors, which are shared among the cores.
pub fn multiply_many<T: Entry>(
  layout: Layout,
  values: Values<T>,
  inputs: [List<T>],
  edit outputs: [List<T>],
) {
  require inputs.size == outputs.size

  part_size = lanes * max(inputs.size.ceil_div(lanes * most_parts), 1)
  outputs.parallel_chunks(part_size, (start, edit part) => {
    if part.size == 1 {
      multiply_one(layout, values, inputs[start], edit part[0])
    } else {
      multiply_in_batches(layout, values, inputs[start..start + part.size], edit part)
    }
  })
}

// Takes the inputs eight at a time. That reads the matrix once for all eight, and finds their
// numbers for a column in one load.
fn multiply_in_batches<T: Entry>(
  layout: Layout,
  values: Values<T>,
  inputs: [List<T>],
  edit outputs: [List<T>],
) {
  var loads = List<[T; lanes]>.filled(layout.column_count, [0; lanes])
  var results = List<[T; lanes]>.filled(layout.row_count(), [0; lanes])
  for start in 0..inputs.size by lanes {
    end = min(start + lanes, inputs.size)
    interleave(inputs[start..end], edit loads)
    for at, band in layout.bands {
      match band.offsets {
        :near(offsets) => multiply_batch(layout, values, at, offsets, loads, edit results)
        :far(offsets) => multiply_batch(layout, values, at, offsets, loads, edit results)
      }
    }

    multiply_long_rows(layout, values, loads, edit results)
    deinterleave(results, edit outputs[start..end])
  }
}

// Here a vector holds one row's sums for eight inputs, and a slice's rows advance together in
// eight vectors, so that no addition waits for the one before.
simd fn multiply_batch<T: Entry, I: Offset>(
  layout: Layout,
  values: Values<T>,
  band_number: Size,
  offsets: [[I; lanes]],
  loads: [[T; lanes]],
  edit results: [[T; lanes]],
) {
  band = layout.bands[band_number]
  nearby = loads[band.columns.start..band.columns.end]
  for slice, shape in band.slices {
    columns = offsets[shape.start..shape.end]
    weights = values.bands[band_number][shape.start..shape.end]
    var sums: [[T; lanes]; lanes] = [[0; lanes]; lanes]
    for k in 0..columns.size {
      columns.prefetch(k + steps_ahead)
      weights.prefetch(k + steps_ahead)
      for lane in 0..lanes {
        add_scaled(edit sums[lane], weights[k][lane], nearby[columns[k][lane].index()])
      }
    }

    rows = layout.rows_in(band, slice)
    for lane in 0..lanes {
      if lane < rows.size { results[rows[lane]] = sums[lane] }
    }

    for lane, row in rows {
      if results[row] != results[row] {
        results[row] = [0; lanes]
        values.each_entry(layout, band_number, slice, lane, (value, column) => {
          add_scaled(edit results[row], value, loads[column])
        })
      }
    }
  }
}

simd fn multiply_long_rows<T: Entry>(
  layout: Layout,
  values: Values<T>,
  loads: [[T; lanes]],
  edit results: [[T; lanes]],
) {
  for long in layout.long_rows {
    columns = layout.long_columns[long.start..long.end]
    weights = values.long[long.start..long.end]
    var sums: [T; lanes] = [0; lanes]
    for k in 0..columns.size { add_scaled(edit sums, weights[k], loads[columns[k]]) }
    results[long.row] = sums
  }
}

inline fn add_scaled<T: Entry>(edit sums: [T; lanes], weight: T, loads: [T; lanes]) {
  for i in 0..lanes { sums[i] = sums[i].add_product(weight, loads[i]) }
}
