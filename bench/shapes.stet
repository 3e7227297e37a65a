// Compares the built code with a plain loop on matrices of every shape that has a loop of its own,
// and exits with 1 if a product differs. Its argument is the number of matrices of each kind.
import random { Rng }
import ../entry { Entry }
import ../sliced { Matrix, Options }

data Pattern { column_count: Int, row_starts: List<Int>, columns: List<u32> }

fn one_of<T: Copy>(choices: [T], edit rng: Rng) -> T { choices[rng.below(choices.size)] }

// Rows near a diagonal, which may run backward, with their columns in blocks. Some rows are empty,
// and a few are long and reach everywhere. The larger matrices have several bands.
fn any_pattern(edit rng: Rng) -> Pattern {
  row_count = rng.below(one_of([20, 300, 9000], edit rng))
  column_count = 8 + rng.below(one_of([20, 9000, 200_000], edit rng))
  block = one_of([1, 2, 3, 4, 6], edit rng)
  most_blocks = one_of([2, 5, 12], edit rng)
  reach = min(one_of([10, 500, 200_000], edit rng), column_count - block + 1)
  (is_backward, are_long_rows_sorted) = (rng.chance(0.2), rng.chance(0.7))
  var pattern = Pattern { column_count, row_starts: [0], columns: [] }
  for row in 0..row_count {
    if rng.below(200) == 0 {
      var own = List.filled_by(600, _ => u32(rng.below(column_count)))
      if are_long_rows_sorted { own.sort() }
      pattern.columns.append(own)
    } else {
      along = if is_backward { row_count - row } else { row }
      nearest = (column_count - block + 1 - reach) * along / row_count
      var first = 0
      for k in 0..rng.below(most_blocks * block) {
        if k % block == 0 { first = nearest + rng.below(reach) }
        pattern.columns.push(u32(first + k % block))
      }
    }

    pattern.row_starts.push(pattern.columns.size)
  }

  pattern
}

fn any_options(edit rng: Rng) -> Options {
  Options {
    max_move: one_of([0, 15, 256, 1 << 56], edit rng),
    longest_sliced: if rng.chance(0.7) { none } else { one_of([0, 9, 1000], edit rng) },
  }
}

// Special numbers are common, rare or absent.
fn any_floats(count: Int, edit rng: Rng) -> List<F64> {
  infinity = F64.infinity()
  specials = [0.0, -0.0, infinity, -infinity, infinity - infinity, 1e300, 1e-40, 5e-324]
  rarity = one_of([2, 50, 1 << 40], edit rng)
  List.filled_by(count, _ => {
    if rng.below(rarity) == 0 { one_of(specials, edit rng) } else { rng.float() - 0.5 }
  })
}

fn any_ints(count: Int, bit_count: Int, edit rng: Rng) -> List<Int> {
  List.filled_by(count, _ => rng.below(2 << bit_count) - (1 << bit_count))
}

fn Pattern.product<T: Entry>(
  self,
  values: [T],
  input: [T],
  starts: [T],
  plain_step: fn(T, T, T) -> T,
) -> List<T> {
  List.filled_by(starts.size, row => {
    var sum = starts[row]
    for at in @row_starts[row]..@row_starts[row + 1] {
      sum = plain_step(sum, values[at], input[@columns[at]])
    }

    sum
  })
}

// `plain_step` is `sum + value * load`, and `bits` tells apart the numbers that `==` doesn't.
fn agrees<T: Entry>(
  edit rng: Rng,
  any_values: fn(Int, edit Rng) -> List<T>,
  any_input: fn(Int, edit Rng) -> List<T>,
  plain_step: fn(T, T, T) -> T,
  bits: fn(T) -> u64,
) -> Bool {
  pattern = any_pattern(edit rng)
  Pattern { column_count, row_starts, columns } = pattern
  var values = any_values(columns.size, edit rng)
  var matrix = Matrix.from_csr(column_count, row_starts, columns, values, any_options(edit rng))
  if rng.chance(0.5) {
    values = any_values(columns.size, edit rng)
    matrix.refresh(values)
  }

  input_count = 1 + rng.below(if column_count < 1000 { 300 } else { 20 })
  inputs = List.filled_by(input_count, _ => any_input(column_count, edit rng))
  zeros = List<T>.filled(matrix.row_count(), 0)
  expected = inputs.map(input => pattern.product(values, input, zeros, plain_step).map(bits))
  var held = inputs.map(_ => any_input(matrix.row_count(), edit rng))
  totals = List.filled_by(input_count, at => {
    pattern.product(values, inputs[at], held[at], plain_step).map(bits)
  })

  var output = copy held[0], total = copy held[0]
  matrix.multiply_into(inputs[0], edit output)
  matrix.add_product_onto(inputs[0], edit total)
  matrix.add_products_onto(inputs, edit held)
  output.map(bits) == expected[0]
    and matrix.multiply(inputs[0]).map(bits) == expected[0]
    and matrix.multiply_many(inputs).map(product => product.map(bits)) == expected
    and total.map(bits) == totals[0]
    and held.map(sums => sums.map(bits)) == totals
}

fn all_kinds_agree(seed: Int) -> Bool {
  var rng = random.new(seed)

  // Values and inputs each may or may not fit in 32 bits, but no product overflows.
  (value_bits, load_bits) = one_of([(31, 20), (20, 31), (35, 15), (15, 35)], edit rng)
  agrees<F64>(edit rng, any_floats, any_floats, (sum, a, b) => sum + a * b, F64.bits)
    and agrees<F32>(
      edit rng,
      (count, edit own) => any_floats(count, edit own).map(x => F32(x)),
      (count, edit own) => any_floats(count, edit own).map(x => F32(x)),
      (sum, a, b) => sum + a * b,
      x => x.bits(),
    )
    and agrees<Int>(
      edit rng,
      (count, edit own) => any_ints(count, value_bits, edit own),
      (count, edit own) => any_ints(count, load_bits, edit own),
      (sum, a, b) => sum + a * b,
      x => u64.wrap(x),
    )
}

fn main() -> u8 {
  if Env.args() is [argument] and argument.to_int() is some(count) {
    for seed in 0..count {
      if not all_kinds_agree(seed) {
        Log.line("a product differs from the plain loop's, with seed {seed}")
        return 1
      }
    }

    return 0
  }

  Log.line("usage: shapes COUNT")
  2
}
