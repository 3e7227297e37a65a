// Finds the rows of an integer product that don't fit in an Int.
//
// The inner loops wrap, which gives the exact answer whenever that fits, whatever the partial sums
// do. So a product is checked before it's computed. A quick bound clears nearly every input, and
// the rest have each row added up without wrapping.
import ./entry { Entry }
import ./layout { Layout }
import ./values { Values }

// No row's result is larger in magnitude than this times the input's largest number. It's 0 for
// floats, which are never refused.
pub fn gain<T: Entry>(layout: Layout, values: [T]) -> i128 {
  largest_magnitude(values) * layout.longest_row
}

// Returns the lowest row whose result doesn't fit.
pub fn first_row<T: Entry>(layout: Layout, values: Values<T>, gain: i128, input: [T]) -> Size? {
  if gain == 0 or largest_magnitude(input) <= Int.max_value() / gain { return none }

  var first: Size? = none
  for at, band in layout.bands {
    for slice in 0..band.slices.size {
      for lane, row in layout.rows_in(band, slice) {
        var sum = ExactSum {}
        values.each_entry(layout, at, slice, lane, (value, column) => {
          sum.add_entries(value, input[column])
        })

        if not sum.fits() { first = min(first else row, row) }
      }
    }
  }

  for long in layout.long_rows {
    var sum = ExactSum {}
    for k in long.start..long.end {
      sum.add_entries(values.long[k], input[layout.long_columns[k]])
    }

    if not sum.fits() { first = min(first else long.row, long.row) }
  }

  first
}

simd fn largest_magnitude<T: Entry>(items: [T]) -> i128 {
  var low = 0, high = 0
  for item in items {
    if item.as_integer() is some(n) { (low, high) = (min(low, n), max(high, n)) }
  }

  max(-i128(low), i128(high))
}

const int_count: i128 = 1 << 64

// The number `wraps * 2^64 + wrapped`. A plain i128 could overflow after two products.
type ExactSum { wraps: i128 = 0, wrapped: Int = 0 }

spec fn ExactSum.value(self) -> Int { @wraps * (1 << 64) + @wrapped }

fn ExactSum.add_entries<T: Entry>(edit self, a: T, b: T) {
  if a.as_integer() is some(x) and b.as_integer() is some(y) { @add_product(x, y) }
}

fn ExactSum.add_product(edit self, a: Int, b: Int) {
  claim @value() == (old self).value() + a * b

  total = i128(a) * b + @wrapped
  @wrapped = Int.wrap(total)
  @wraps += (total - @wrapped) / int_count
}

fn ExactSum.fits(self) -> Bool {
  claim result == (Int.min_value() <= @value() <= Int.max_value())

  @wraps == 0
}
