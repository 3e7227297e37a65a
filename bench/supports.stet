// Times integer products of matrices that have a few huge entries, as stiff supports do. It exits
// with 1 if a call takes more than about twice its time without them. The times that it prints are
// for one product. checks/supports.stet checks the answers.
import random
import ../sliced { AssembledMatrix, Matrix, Options }
import ./harness { Times, check, print_numbers, print_row }
import ./meshes { Mesh, middle, stiffness }

const pattern_count = 100

type Call =
  | multiply
  | multiply_into
  | add_product_onto
  | multiply_many
  | multiply_many_into
  | add_products_onto

// The best of this call's times, for one product.
fn Call.best_for_one(self, times: Times) -> F64 {
  is_for_one = self is :multiply | :multiply_into | :add_product_onto
  times.best() / F64(if is_for_one { 1 } else { pattern_count })
}

type Either = packed(Matrix<Int>) | assembled(AssembledMatrix<Int>)

fn Either.run(self, call: Call, inputs: [List<Int>], edit outputs: List<List<Int>>) {
  match self {
    :packed(matrix) => match call {
      :multiply => outputs[0] = matrix.multiply(inputs[0])
      :multiply_into => matrix.multiply_into(inputs[0], edit outputs[0])
      :add_product_onto => matrix.add_product_onto(inputs[0], edit outputs[0])
      :multiply_many => outputs = matrix.multiply_many(inputs)
      :multiply_many_into => matrix.multiply_many_into(inputs, edit outputs)
      :add_products_onto => matrix.add_products_onto(inputs, edit outputs)
    }
    :assembled(matrix) => match call {
      :multiply => outputs[0] = matrix.multiply(inputs[0])
      :multiply_into => matrix.multiply_into(inputs[0], edit outputs[0])
      :add_product_onto => matrix.add_product_onto(inputs[0], edit outputs[0])
      :multiply_many => outputs = matrix.multiply_many(inputs)
      :multiply_many_into => matrix.multiply_many_into(inputs, edit outputs)
      :add_products_onto => matrix.add_products_onto(inputs, edit outputs)
    }
  }
}

// Times three more calls.
fn Either.time(
  self,
  call: Call,
  inputs: [List<Int>],
  edit outputs: List<List<Int>>,
  edit times: Times,
) {
  for _ in 0..3 {
    if call == :add_product_onto { outputs[0].fill(1) }
    if call == :add_products_onto {
      for edit output in outputs { output.fill(1) }
    }

    times.measure(() => @run(call, inputs, edit outputs))
  }
}

// Prints each call's times, and checks that `stiff` takes at most `limit` times as long as `plain`.
// Since the machine may be busy, a call that doesn't is tried again for a while.
fn check_speed(name: Str, plain: Either, stiff: Either, input: [Int], limit: F64 = 2.0) {
  inputs = List.filled(pattern_count, copy input)
  var outputs = copy inputs
  Console.print(name)
  for call in Call.all {
    var without = Times.new(), including = Times.new(), rounds = 0
    deadline = Clock.monotonic() + 20s
    while rounds < 2
        or (including.best() > limit * without.best() and Clock.monotonic() < deadline) {
      plain.time(call, inputs, edit outputs, edit without)
      stiff.time(call, inputs, edit outputs, edit including)
      rounds += 1
    }

    ratio = including.best() / without.best()
    print_numbers("  {call.name}", [
      call.best_for_one(without),
      call.best_for_one(including),
      ratio,
    ])
    check("the speed with {name}", ratio <= limit)
  }
}

fn time_supports(band: Mesh, rows: [Int]) {
  check_speed(
    rows.size.with_noun("support", "supports"),
    :packed(band.pack(band.with_supports([]))),
    :packed(band.pack(band.with_supports(rows))),
    List.filled(band.column_count, 999_999),
  )
}

fn time_coming_and_going(band: Mesh) {
  before = band.assemble(band.with_supports([]))
  var after = copy before
  for value in [stiffness, 3] { after.change([band.row_starts[middle]], [value]) }
  input = List.filled(band.column_count, 9_223_373)
  check_speed("a support that came and went", :assembled(before), :assembled(after), input)
}

// How a matrix gets its supports.
type Way = packed | refreshed | assembled | assembled_and_refreshed | changed

fn Way.make(self, mesh: Mesh, options: Options, before: [Int], after: [Int]) -> Either {
  if self is :packed | :refreshed {
    var matrix = mesh.pack(if self == :packed { after } else { before }, options)
    if self == :refreshed { matrix.refresh(after) }
    return :packed(matrix)
  }

  var matrix = mesh.assemble(if self == :assembled { after } else { before }, options)
  if self == :assembled_and_refreshed { matrix.refresh(after) }
  if self == :changed {
    for number, value in after {
      if value != before[number] { matrix.change([number], [value]) }
    }
  }

  :assembled(matrix)
}

// Forty supports of either sign are anywhere in any mesh, with any options. The other entries may
// need more than 32 bits too. If the matrix is one band, a support doubles the room that all of its
// values take, so the limit is a little over twice.
fn time_drawn_supports(seed: Int) {
  var rng = random.new(seed)
  (shape, mesh) = match seed % 3 {
    0 => ("band", meshes.band())
    1 => ("shell", meshes.shell(10_000, edit rng))
    else => ("irregular", meshes.irregular(60_000, edit rng))
  }

  (largest, support, load) = [
    (3, stiffness, 999_999),
    (999, 2_000_000_000, 9_999_999),
    (999_999, 1 << 56, 100),
    (1 << 34, 1 << 52, 1000),
  ][rng.below(4)]
  before = List.filled_by(mesh.columns.size, _ => rng.below(2 * largest + 1) - largest)
  var after = copy before
  for part in 0..40 {
    row = part * (mesh.column_count / 40) + rng.below(mesh.column_count / 40)
    (start, end) = (mesh.row_starts[row], mesh.row_starts[row + 1])
    after[start + rng.below(end - start)] = if rng.chance(0.5) { support } else { -support }
  }

  (packing, options) = [
    ("default options", Options {}),
    ("unsorted", Options { max_move: 0 }),
    ("one band", Options { max_move: 1 << 40 }),
    ("many long rows", Options { longest_sliced: 25 }),
  ][seed % 4]
  way = Way.all[seed % 5]
  check_speed(
    "supports of {support} among entries of up to {largest}: {shape}, {packing}, {way.name}",
    way.make(mesh, options, before, before),
    way.make(mesh, options, before, after),
    List.filled_by(mesh.column_count, _ => rng.below(2 * load + 1) - load),
    limit: 2.5,
  )
}

// These are allowed to be slow, so they're only timed.
fn time_slow_cases(band: Mesh) {
  plain = Either.packed(band.pack(band.with_supports([])))
  stiff =
    Either.packed(band.pack(band.with_supports(List.filled_by(band.column_count, row => row))))
  var input = List.filled(band.column_count, 999_999)
  stiff.print_times("a support in every row", input)
  input[middle] = 1_000_000_000_000_000_000
  plain.print_times("one huge number in each input", input)
}

fn Either.print_times(self, name: Str, input: [Int]) {
  inputs = List.filled(pattern_count, copy input)
  var outputs = copy inputs
  Console.print(name)
  for call in Call.all {
    var times = Times.new()
    @time(call, inputs, edit outputs, edit times)
    print_row("  {call.name}", ["", call.best_for_one(times).to_fixed(3)])
  }
}

fn main() {
  print_row("best ms for one", ["without", "with", "ratio"])
  band = meshes.band()
  time_coming_and_going(band)
  time_supports(band, [middle])
  time_supports(band, List.filled_by(40, k => 2520 * k))
  for seed in 0..12 { time_drawn_supports(seed) }
  time_slow_cases(band)
}
