// Finds the rows of an integer product that don't fit in an Int.
//
// The inner loops wrap, which gives the exact answer whenever that fits, whatever the partial sums
// do. So a product is checked before it's computed. A quick bound clears nearly every input, and
// the rest have each row added up without wrapping.
import ./entry { Entry }
import ./layout { Layout }
import ./values { Values }

// Returns the lowest row whose result doesn't fit. `largest_input` is the input's largest
// magnitude.
pub fn first_row<T: Entry>(
  layout: Layout,
  values: Values<T>,
  input: [T],
  largest_input: i128,
) -> Size? {
  // No row's result is larger in magnitude than this times `largest_input`.
  gain = values.largest * layout.longest_row
  if not T.is_integer or gain == 0 or largest_input <= Int.max_value() / gain { return none }

  var first: Size? = none
  for at, band in layout.bands {
    for slice in 0..band.slices.size {
      for lane, row in layout.rows_in(band, slice) {
        var sum = ExactSum {}
        values.each_entry(layout, at, slice, lane, (value, column) => {
          sum.add_product(value.as_integer(), input[column].as_integer())
        })

        if not sum.fits() { first = min(first else row, row) }
      }
    }
  }

  for long in layout.long_rows {
    var sum = ExactSum {}
    for k in long.start..long.end {
      sum.add_product(values.long[k].as_integer(), input[layout.long_columns[k]].as_integer())
    }

    if not sum.fits() { first = min(first else long.row, long.row) }
  }

  first
}

const int_count: i128 = 1 << 64

// The number `wraps * 2^64 + wrapped`. A plain i128 could overflow after two products.
type ExactSum { wraps: i128 = 0, wrapped: Int = 0 }

spec fn ExactSum.value(self) -> Int { @wraps * (1 << 64) + @wrapped }

fn ExactSum.add_product(edit self, a: Int, b: Int) {
  claim @value() == (old self).value() + a * b

  total = i128(a) * b + @wrapped
  @wrapped = Int.wrap(total)
  @wraps += (total - @wrapped) / int_count
}

fn ExactSum.fits(self) -> Bool {
  claim result == (Int.min_value() <= @value() <= Int.max_value())

  @wraps == 0
}
