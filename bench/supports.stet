// Times integer products of matrices that have a few huge entries, as stiff supports do. It exits
// with 1 if an answer is wrong, or if a call takes more than about twice its time without them.
import random
import ../sliced { AssembledMatrix, Matrix, Options, Overflow }
import ./meshes { Mesh }

const stiffness = 1_000_000_000_000
const middle = 50_400
const pattern_count = 100

type Call =
  | multiply
  | multiply_into
  | add_product_onto
  | multiply_many
  | multiply_many_into
  | add_products_onto

type Either = packed(Matrix<Int>) | assembled(AssembledMatrix<Int>)

fn Either.run(self, call: Call, inputs: [List<Int>], edit outputs: List<List<Int>>) {
  match self {
    :packed(matrix) => match call {
      :multiply => outputs[0] = matrix.multiply(inputs[0])
      :multiply_into => matrix.multiply_into(inputs[0], edit outputs[0])
      :add_product_onto => matrix.add_product_onto(inputs[0], edit outputs[0])
      :multiply_many => outputs = matrix.multiply_many(inputs)
      :multiply_many_into => matrix.multiply_many_into(inputs, edit outputs)
      :add_products_onto => matrix.add_products_onto(inputs, edit outputs)
    }
    :assembled(matrix) => match call {
      :multiply => outputs[0] = matrix.multiply(inputs[0])
      :multiply_into => matrix.multiply_into(inputs[0], edit outputs[0])
      :add_product_onto => matrix.add_product_onto(inputs[0], edit outputs[0])
      :multiply_many => outputs = matrix.multiply_many(inputs)
      :multiply_many_into => matrix.multiply_many_into(inputs, edit outputs)
      :add_products_onto => matrix.add_products_onto(inputs, edit outputs)
    }
  }
}

fn pack(mesh: Mesh, values: [Int], options: Options = Options {}) -> Matrix<Int> {
  Matrix.from_csr(mesh.column_count, mesh.row_starts, mesh.columns, values, options)
}

// There's one contribution for each entry.
fn assemble(mesh: Mesh, values: [Int], options: Options = Options {}) -> AssembledMatrix<Int> {
  var rows = List<u32>()
  for row in 0..mesh.column_count { rows.grow_to(mesh.row_starts[row + 1], u32(row)) }
  AssembledMatrix.from_contributions(
    mesh.column_count, mesh.column_count, rows, mesh.columns, values, options,
  )
}

fn with_supports(mesh: Mesh, rows: [Int]) -> List<Int> {
  var values = List.filled(mesh.columns.size, 3)
  for row in rows { values[mesh.row_starts[row]] = stiffness }
  values
}

data Missed { what: Text }

fn check(what: Str, is_right: Bool) {
  if not is_right { fail Missed { what } }
}

// The best times so far for one call, in milliseconds.
data Times { plain: F64 = F64.infinity(), stiff: F64 = F64.infinity() }

fn Either.time(self, call: Call, inputs: [List<Int>], edit outputs: List<List<Int>>) -> F64 {
  if call == :add_product_onto { outputs[0].fill(1) }
  if call == :add_products_onto {
    for edit output in outputs { output.fill(1) }
  }

  start = Clock.monotonic()
  @run(call, inputs, edit outputs)
  (Clock.monotonic() - start).float_seconds() * 1000.0
}

// Prints each call's times, and checks that `stiff` takes at most `limit` times as long as `plain`.
// Since the machine may be busy, a call that doesn't is tried again for a while.
fn check_speed(name: Str, plain: Either, stiff: Either, input: [Int], limit: F64 = 2.0) {
  inputs = List.filled(pattern_count, copy input)
  var outputs = copy inputs
  Console.print(name)
  for call in Call.all {
    var best = Times {}, rounds = 0
    deadline = Clock.monotonic() + 20s
    while rounds < 2 or (best.stiff > limit * best.plain and Clock.monotonic() < deadline) {
      for _ in 0..3 {
        best.plain = min(best.plain, plain.time(call, inputs, edit outputs))
      }

      for _ in 0..3 {
        best.stiff = min(best.stiff, stiff.time(call, inputs, edit outputs))
      }

      rounds += 1
    }

    cells = [best.plain, best.stiff, best.stiff / best.plain]
    print_row("  {call.name}", cells.map(cell => cell.to_fixed(2)))
    check("the speed with {name}", best.stiff <= limit * best.plain)
  }
}

fn print_row(name: Str, cells: [Text]) {
  Console.print(name.pad_end(20) + cells.map(cell => cell.pad_start(10)).join(""))
}

fn check_supports(band: Mesh, rows: [Int]) {
  (matrix, input) = (pack(band, with_supports(band, rows)), List.filled(band.column_count, 999_999))
  plain = pack(band, with_supports(band, []))
  check("the product with no support", plain.multiply(input)[middle] == 29_999_970)
  check(
    "the product with supports",
    matrix.multiply(input)[middle..middle + 2] == [999_999_000_026_999_973, 32_999_967],
  )
  check_speed(rows.size.with_noun("support", "supports"), :packed(plain), :packed(matrix), input)
}

fn refused_row<E>(work: fn() fails E | Overflow) -> Size? {
  work() catch Overflow(overflow) { return overflow.row }
  none
}

fn check_edge_of_fitting(band: Mesh) {
  matrix = pack(band, with_supports(band, [middle]))
  (fitting, too_large) =
    (List.filled(band.column_count, 9_223_372), List.filled(band.column_count, 9_223_373))
  check("the largest product", matrix.multiply(fitting)[middle] == 9_223_372_000_249_031_044)
  check("too large a product", refused_row(() => { _ = matrix.multiply(too_large) }) == middle)

  var output = List.filled(band.column_count, 36_605_744_763)
  matrix.add_product_onto(fitting, edit output)
  check("the largest total", output[middle] == Int.max_value())

  output.fill(36_605_744_764)
  row = refused_row(() => matrix.add_product_onto(fitting, edit output))
  check("too large a total", row == middle and output.all(number => number == 36_605_744_764))

  output.fill(0)
  output[7] = Int.max_value()
  check("the lowest row", refused_row(() => matrix.add_product_onto(too_large, edit output)) == 7)
}

fn check_coming_and_going(band: Mesh) {
  (before, input) =
    (assemble(band, with_supports(band, [])), List.filled(band.column_count, 9_223_373))
  var matrix = copy before
  matrix.change([band.row_starts[middle]], [stiffness])
  check("a support that came", refused_row(() => { _ = matrix.multiply(input) }) == middle)
  matrix.change([band.row_starts[middle]], [3])
  check("a support that went", matrix.multiply(input)[middle] == 276_701_190)
  check_speed("a support that came and went", :assembled(before), :assembled(matrix), input)
}

// How a matrix gets its supports.
type Way = packed | refreshed | assembled | assembled_and_refreshed | changed

fn Way.make(self, mesh: Mesh, options: Options, before: [Int], after: [Int]) -> Either {
  if self is :packed | :refreshed {
    var matrix = pack(mesh, if self == :packed { after } else { before }, options)
    if self == :refreshed { matrix.refresh(after) }
    return :packed(matrix)
  }

  var matrix = assemble(mesh, if self == :assembled { after } else { before }, options)
  if self == :assembled_and_refreshed { matrix.refresh(after) }
  if self == :changed {
    for number, value in after {
      if value != before[number] { matrix.change([number], [value]) }
    }
  }

  :assembled(matrix)
}

// Forty supports of either sign are anywhere in any mesh, with any options. The other entries may
// need more than 32 bits too. If the matrix is one band, a support doubles the room that all of its
// values take, so the limit is a little over twice.
fn check_drawn_supports(seed: Int) {
  var rng = random.new(seed)
  (shape, mesh) = match seed % 3 {
    0 => ("band", meshes.band())
    1 => ("shell", meshes.shell(10_000, edit rng))
    else => ("irregular", meshes.irregular(60_000, edit rng))
  }

  (largest, support, load) = [
    (3, stiffness, 999_999),
    (999, 2_000_000_000, 9_999_999),
    (999_999, 1 << 56, 100),
    (1 << 34, 1 << 52, 1000),
  ][rng.below(4)]
  before = List.filled_by(mesh.columns.size, _ => rng.below(2 * largest + 1) - largest)
  var after = copy before
  for part in 0..40 {
    row = part * (mesh.column_count / 40) + rng.below(mesh.column_count / 40)
    (start, end) = (mesh.row_starts[row], mesh.row_starts[row + 1])
    after[start + rng.below(end - start)] = if rng.chance(0.5) { support } else { -support }
  }

  (packing, options) = [
    ("default options", Options {}),
    ("unsorted", Options { max_move: 0 }),
    ("one band", Options { max_move: 1 << 40 }),
    ("many long rows", Options { longest_sliced: 25 }),
  ][seed % 4]
  way = Way.all[seed % 5]
  check_speed(
    "supports of {support} among entries of up to {largest}: {shape}, {packing}, {way.name}",
    way.make(mesh, options, before, before),
    way.make(mesh, options, before, after),
    List.filled_by(mesh.column_count, _ => rng.below(2 * load + 1) - load),
    limit: 2.5,
  )
}

// These are allowed to be slow, so they're only timed.
fn time_slow_cases(band: Mesh) {
  plain = Either.packed(pack(band, with_supports(band, [])))
  stiff =
    Either.packed(pack(band, with_supports(band, List.filled_by(band.column_count, row => row))))
  var input = List.filled(band.column_count, 999_999)
  stiff.print_times("a support in every row", input)
  input[middle] = 1_000_000_000_000_000_000
  plain.print_times("one huge number in each input", input)
}

fn Either.print_times(self, name: Str, input: [Int]) {
  inputs = List.filled(pattern_count, copy input)
  var outputs = copy inputs
  Console.print(name)
  for call in Call.all {
    var best = F64.infinity()
    for _ in 0..3 { best = min(best, @time(call, inputs, edit outputs)) }
    print_row("  {call.name}", ["", best.to_fixed(2)])
  }
}

fn main() {
  print_row("ms", ["without", "with", "ratio"])
  band = meshes.band()
  check_edge_of_fitting(band)
  check_coming_and_going(band)
  check_supports(band, [middle])
  check_supports(band, List.filled_by(40, k => 2520 * k))
  for seed in 0..12 { check_drawn_supports(seed) }
  time_slow_cases(band)
}
