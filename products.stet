// The inner loops. Each row adds up its entries in the caller's order, starting from 0, so that
// floats round exactly as they do in a plain loop.
import ./entry { Entry }
import ./layout { Layout, Packed }
import ./transpose { lanes }

// Multiplies by one vector, with a row in each lane.
pub simd fn multiply_one<T: Entry>(
  layout: Layout,
  values: Packed<T>,
  input: [T],
  edit output: [T],
) {
  for slice, range in layout.slices {
    columns = layout.columns.steps[range.start..range.end]
    weights = values.steps[range.start..range.end]
    var sums: [T; lanes] = [0; lanes]
    for k in 0..columns.size {
      // Only padding has a column outside the input.
      var loads: [T; lanes] = [0; lanes]
      for lane in 0..lanes { loads[lane] = input.get(columns[k][lane]) else 0 }
      for lane in 0..lanes {
        sums[lane] = sums[lane].add_product(weights[k][lane], loads[lane])
      }
    }

    for lane, row in layout.rows_in(slice) { output[row] = sums[lane] }
  }

  for long in layout.long_rows {
    columns = layout.columns.long[long.start..long.end]
    weights = values.long[long.start..long.end]
    var sum: T = 0
    for k in 0..columns.size { sum = sum.add_product(weights[k], input[columns[k]]) }
    output[long.row] = sum
  }
}
