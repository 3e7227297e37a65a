// The inner loops. Each row adds up its entries in the caller's order, starting from 0, so that
// floats round exactly as they do in a plain loop.
import ./entry { Entry }
import ./layout { Layout, Packed }
import ./transpose { deinterleave, interleave, lanes }

// A large matrix is read from a distant cache or from memory, and the processor doesn't fetch far
// enough ahead by itself. So the loops ask for the step that's this far on.
const steps_ahead = 128

// Multiplies by one vector, with a row in each lane.
pub simd fn multiply_one<T: Entry>(
  layout: Layout,
  values: Packed<T>,
  input: [T],
  edit output: [T],
) {
  for slice, shape in layout.slices {
    columns = layout.columns.steps[shape.start..shape.end]
    weights = values.steps[shape.start..shape.end]
    var sums: [T; lanes] = [0; lanes]
    var lengths = shape.lengths
    for k in 0..columns.size {
      columns.prefetch(k + steps_ahead)
      weights.prefetch(k + steps_ahead)

      // Padding is masked after the load, since a branch at each row's end would be mispredicted.
      var loads: [T; lanes] = [0; lanes]
      for lane in 0..lanes { loads[lane] = input[columns[k][lane]] }
      for lane in 0..lanes {
        loads[lane] = if k < lengths[lane] { loads[lane] } else { 0 }
      }

      for lane in 0..lanes {
        sums[lane] = sums[lane].add_product(weights[k][lane], loads[lane])
      }
    }

    for lane, row in layout.rows_in(slice) { output[row] = sums[lane] }
  }

  for long in layout.long_rows {
    columns = layout.columns.long[long.start..long.end]
    weights = values.long[long.start..long.end]
    var sum: T = 0
    for k in 0..columns.size { sum = sum.add_product(weights[k], input[columns[k]]) }
    output[long.row] = sum
  }
}

// Enough parts to keep the cores evenly busy, and few enough that each reuses its scratch lists.
const most_parts = 16

// Multiplies by many vectors, which are shared among the cores.
pub fn multiply_many<T: Entry>(
  layout: Layout,
  values: Packed<T>,
  inputs: [List<T>],
  edit outputs: [List<T>],
) {
  require inputs.size == outputs.size

  part_size = lanes * max(inputs.size.ceil_div(lanes * most_parts), 1)
  outputs.parallel_chunks(part_size, (start, edit part) => {
    if part.size == 1 {
      multiply_one(layout, values, inputs[start], edit part[0])
    } else {
      multiply_in_batches(layout, values, inputs[start..start + part.size], edit part)
    }
  })
}

// Takes the inputs eight at a time. That reads the matrix once for all eight, and finds their
// numbers for a column in one load.
fn multiply_in_batches<T: Entry>(
  layout: Layout,
  values: Packed<T>,
  inputs: [List<T>],
  edit outputs: [List<T>],
) {
  // Padding reads the extra item at the end, which stays 0.
  var loads = List<[T; lanes]>.filled(layout.column_count + 1, [0; lanes])
  var results = List<[T; lanes]>.filled(layout.row_count(), [0; lanes])
  for start in 0..inputs.size by lanes {
    end = min(start + lanes, inputs.size)
    interleave(inputs[start..end], edit loads[..layout.column_count])
    multiply_batch(layout, values, loads, edit results)
    deinterleave(results, edit outputs[start..end])
  }
}

// Here a vector holds one row's sums for eight inputs, and a slice's rows advance together in
// eight vectors, so that no addition waits for the one before.
simd fn multiply_batch<T: Entry>(
  layout: Layout,
  values: Packed<T>,
  loads: [[T; lanes]],
  edit results: [[T; lanes]],
) {
  for slice, shape in layout.slices {
    columns = layout.columns.steps[shape.start..shape.end]
    weights = values.steps[shape.start..shape.end]
    var sums: [[T; lanes]; lanes] = [[0; lanes]; lanes]
    for k in 0..shape.full {
      columns.prefetch(k + steps_ahead)
      weights.prefetch(k + steps_ahead)
      for lane in 0..lanes {
        add_scaled(edit sums[lane], weights[k][lane], loads[columns[k][lane]])
      }
    }

    for k in shape.full..columns.size {
      for lane in 0..lanes {
        column = if k < shape.lengths[lane] { Int(columns[k][lane]) } else { layout.column_count }
        add_scaled(edit sums[lane], weights[k][lane], loads[column])
      }
    }

    rows = layout.rows_in(slice)
    for lane in 0..lanes {
      if lane < rows.size { results[rows[lane]] = sums[lane] }
    }
  }

  for long in layout.long_rows {
    columns = layout.columns.long[long.start..long.end]
    weights = values.long[long.start..long.end]
    var sums: [T; lanes] = [0; lanes]
    for k in 0..columns.size { add_scaled(edit sums, weights[k], loads[columns[k]]) }
    results[long.row] = sums
  }
}

inline fn add_scaled<T: Entry>(edit sums: [T; lanes], weight: T, loads: [T; lanes]) {
  for i in 0..lanes { sums[i] = sums[i].add_product(weight, loads[i]) }
}
