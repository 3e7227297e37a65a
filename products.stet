// The inner loops. Each row adds up its entries in the caller's order, starting from 0, so that
// floats round exactly as they do in a plain loop.
import ./entry { Entry }
import ./layout { Layout }
import ./transpose { lanes }

// A matrix's values, in the places that its layout gives them. Padding has the value 0.
pub data Values<T: Entry> { steps: List<[T; lanes]> }

// Multiplies by one vector, with a row in each lane.
pub simd fn multiply_one<T: Entry>(
  layout: Layout,
  values: Values<T>,
  input: [T],
  edit output: [T],
) {
  for slice, range in layout.slices {
    columns = layout.step_columns[range.start..range.end]
    weights = values.steps[range.start..range.end]
    var sums: [T; lanes] = [0; lanes]
    for k in 0..columns.size {
      // Only padding has a column outside the input.
      var loads: [T; lanes] = [0; lanes]
      for lane in 0..lanes { loads[lane] = input.get(columns[k][lane]) else 0 }
      for lane in 0..lanes {
        sums[lane] = sums[lane].add_product(weights[k][lane], loads[lane])
      }
    }

    for lane, row in layout.rows_in(slice) { output[row] = sums[lane] }
  }
}
