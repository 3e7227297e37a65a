// Compares the built code with a plain loop on matrices of every shape that has a loop of its own,
// and exits with 1 if a product differs. Its argument is the number of matrices of each kind.
import random { Rng }
import ../bench/harness { check, read_arguments }
import ../bench/meshes { Mesh }
import ../bench/samples { Sample, have_same_bits }
import ../sliced { Options }

fn one_of<T: Copy>(choices: [T], edit rng: Rng) -> T { choices[rng.below(choices.size)] }

// Rows near a diagonal, which may run backward, with their columns in blocks. Some rows are empty,
// and a few are long and reach everywhere. The larger matrices have several bands.
fn any_mesh(edit rng: Rng) -> Mesh {
  row_count = rng.below(one_of([20, 300, 9000], edit rng))
  column_count = 8 + rng.below(one_of([20, 9000, 200_000], edit rng))
  block = one_of([1, 2, 3, 4, 6], edit rng)
  most_blocks = one_of([2, 5, 12], edit rng)
  reach = min(one_of([10, 500, 200_000], edit rng), column_count - block + 1)
  (is_backward, are_long_rows_sorted) = (rng.chance(0.2), rng.chance(0.7))
  var mesh = Mesh { column_count }
  for row in 0..row_count {
    if rng.below(200) == 0 {
      var own = List.filled_by(600, _ => u32(rng.below(column_count)))
      if are_long_rows_sorted { own.sort() }
      mesh.columns.append(own)
    } else {
      along = if is_backward { row_count - row } else { row }
      nearest = (column_count - block + 1 - reach) * along / row_count
      var first = 0
      for k in 0..rng.below(most_blocks * block) {
        if k % block == 0 { first = nearest + rng.below(reach) }
        mesh.columns.push(u32(first + k % block))
      }
    }

    mesh.end_row()
  }

  mesh
}

fn any_options(edit rng: Rng) -> Options {
  Options {
    max_move: one_of([0, 15, 256, 1 << 56], edit rng),
    longest_sliced: if rng.chance(0.7) { none } else { one_of([0, 9, 1000], edit rng) },
  }
}

// Special numbers are common, rare or absent.
fn any_floats(count: Int, edit rng: Rng) -> List<F64> {
  infinity = F64.infinity()
  specials = [0.0, -0.0, infinity, -infinity, infinity - infinity, 1e300, 1e-40, 5e-324]
  rarity = one_of([2, 50, 1 << 40], edit rng)
  List.filled_by(count, _ => {
    if rng.below(rarity) == 0 { one_of(specials, edit rng) } else { rng.float() - 0.5 }
  })
}

fn any_f32s(count: Int, edit rng: Rng) -> List<F32> { any_floats(count, edit rng).map(x => F32(x)) }

fn any_ints(count: Int, bit_count: Int, edit rng: Rng) -> List<Int> {
  List.filled_by(count, _ => rng.below(2 << bit_count) - (1 << bit_count))
}

fn agrees<T: Sample>(
  edit rng: Rng,
  any_values: fn(Int, edit Rng) -> List<T>,
  any_input: fn(Int, edit Rng) -> List<T>,
) -> Bool {
  mesh = any_mesh(edit rng)
  var values = any_values(mesh.columns.size, edit rng)
  var matrix = mesh.pack(values, any_options(edit rng))
  if rng.chance(0.5) {
    values = any_values(mesh.columns.size, edit rng)
    matrix.refresh(values)
  }

  input_count = 1 + rng.below(if mesh.column_count < 1000 { 300 } else { 20 })
  inputs = List.filled_by(input_count, _ => any_input(mesh.column_count, edit rng))
  products = inputs.map(input => mesh.plain_product(values, input))
  var held = inputs.map(_ => any_input(mesh.row_count(), edit rng))
  totals = List.filled_by(input_count, at => mesh.plain_total(values, inputs[at], held[at]))

  var output = copy held[0], total = copy held[0]
  matrix.multiply_into(inputs[0], edit output)
  matrix.add_product_onto(inputs[0], edit total)
  matrix.add_products_onto(inputs, edit held)
  have_same_bits(output, products[0])
    and have_same_bits(matrix.multiply(inputs[0]), products[0])
    and all_have_same_bits(matrix.multiply_many(inputs), products)
    and have_same_bits(total, totals[0])
    and all_have_same_bits(held, totals)
}

fn all_have_same_bits<T: Sample>(a: [List<T>], b: [List<T>]) -> Bool {
  a.size == b.size and a.size.all_below(at => have_same_bits(a[at], b[at]))
}

fn all_kinds_agree(seed: Int) -> Bool {
  var rng = random.new(seed)

  // Values and inputs each may or may not fit in 32 bits, but no product overflows.
  (value_bits, load_bits) = one_of([(31, 20), (20, 31), (35, 15), (15, 35)], edit rng)
  agrees<F64>(edit rng, any_floats, any_floats)
    and agrees<F32>(edit rng, any_f32s, any_f32s)
    and agrees<Int>(
      edit rng,
      (count, edit own) => any_ints(count, value_bits, edit own),
      (count, edit own) => any_ints(count, load_bits, edit own),
    )
}

fn main() -> u8 {
  arguments = read_arguments("shapes COUNT", [0]) else return 2
  for seed in 0..arguments.counts[0] {
    check("the plain loop's products, with seed {seed}", all_kinds_agree(seed))
  }

  0
}
