// Times a study of a floating bridge, for two meshes and each kind of entry, and exits with 1 if a
// product differs from a plain loop's. Its arguments are the numbers of rows and of load patterns,
// and then any words that a case must have to be run, such as `shell` or `F32`.
import random { Rng }
import ../sliced { Matrix }
import ./harness { Times, check, print_numbers, print_row, read_arguments }
import ./meshes { Mesh, Shape }
import ./samples { Sample, draw_list, have_same_bits }

// The values are refreshed after this many patterns.
const patterns_per_refresh = 100

// The numbers of patterns in the calls for many, which repeat.
const call_sizes = [25, 75, 100, 200, 40, 60]
const largest_call = 200

// A matrix that takes turns to have each of two sets of values.
type Study<T: Sample> {
  mesh: read Mesh,
  values: [List<T>],
  matrix: Matrix<T>,
  refresh_count: Int = 0,
  patterns_since: Int = 0,
  refreshes: Times = Times.new(),
}

fn Study.refresh_after(edit self, patterns: Int) {
  @patterns_since += patterns
  if @patterns_since < patterns_per_refresh { return }

  (@refresh_count, @patterns_since) = (@refresh_count + 1, 0)
  @refreshes.measure(() => @matrix.refresh(@values[@refresh_count % 2]))
}

fn Study.check_product(self, input: [T], output: [T]) {
  expected = @mesh.plain_product(@values[@refresh_count % 2], input)
  check("the plain loop's product", have_same_bits(output, expected))
}

fn run<T: Sample>(name: Str, mesh: Mesh, patterns: Int, huge: T, edit rng: Rng) {
  values = List.filled_by(2, _ => draw_list<T>(mesh.columns.size, edit rng))
  inputs =
    List.filled_by(min(patterns, largest_call), _ => draw_list<T>(mesh.column_count, edit rng))
  var outputs = copy inputs, packing = Times.new()
  var study = Study { mesh, values, matrix: packing.measure(() => mesh.pack(values[0])) }

  // Single products are timed by both calls. A few are checked, outside the timings.
  var into = Times.new(), new = Times.new()
  for pattern in 0..2 * patterns {
    input = inputs[pattern % inputs.size]
    if pattern < patterns {
      into.measure(() => study.matrix.multiply_into(input, edit outputs[0]))
    } else {
      new.measure(() => { outputs[0] = study.matrix.multiply(input) })
    }

    if pattern % 100 == 0 { study.check_product(input, outputs[0]) }
    study.refresh_after(1)
  }

  var many = Times.new(), left = patterns, calls = 0
  while left > 0 {
    count = min(call_sizes[calls % call_sizes.size], left)
    many.measure(() => study.matrix.multiply_many_into(inputs[..count], edit outputs[..count]))
    for at in [0, count / 2, count - 1] { study.check_product(inputs[at], outputs[at]) }
    study.refresh_after(count)
    (left, calls) = (left - count, calls + 1)
  }

  // Huge inputs take other paths, which are checked but not timed.
  if inputs.size >= 2 {
    var odd_inputs = copy inputs[..2]
    for column in 0..mesh.column_count by 13 { odd_inputs[1][column] = huge }
    study.matrix.multiply_many_into(odd_inputs, edit outputs[..2])
    study.check_product(odd_inputs[1], outputs[1])
    study.check_product(odd_inputs[1], study.matrix.multiply(odd_inputs[1]))
  }

  a_refresh = study.refreshes.total() / F64(max(study.refresh_count, 1))
  a_product = [into, new, many].map(times => times.total() / F64(max(patterns, 1)))
  print_numbers(name, [packing.total(), a_refresh].list() + a_product)
}

fn main() -> u8 {
  arguments = read_arguments("study ROWS PATTERNS [WORD...]", [0, 0]) else return 2
  (rows, patterns) = (arguments.counts[0], arguments.counts[1])
  print_row("mean ms for one", ["from_csr", "refresh", "multiply_into", "multiply", "many_into"])
  for shape in Shape.all {
    var rng = random.new(1)
    mesh = shape.mesh(rows, edit rng)
    for (name, kind) in arguments.cases(shape.name) {
      match kind {
        :f64 => run(name, mesh, patterns, F64.infinity(), edit rng)
        :f32 => run(name, mesh, patterns, F32.infinity(), edit rng)
        :int => run<Int>(name, mesh, patterns, 1 << 33, edit rng)
      }
    }
  }

  0
}
