// Times the package against a plain loop, on a matrix shaped like a long bridge's, and exits with 1
// if any product differs. Its arguments are the numbers of rows and of load patterns.
import random
import ../sliced { Options }
import ./harness { Times, check, print_numbers, print_row, read_arguments }
import ./meshes
import ./samples { draw_list }

// This also keeps the first touch of each page out of the timings.
fn fill(edit outputs: [List<F64>], number: F64) {
  for edit output in outputs { output.fill(number) }
}

fn run(size: Int, patterns: Int) {
  var rng = random.new(1)
  mesh = meshes.bridge(size, edit rng)
  values = draw_list<F64>(mesh.columns.size, edit rng)
  inputs = List.filled_by(patterns, _ => draw_list<F64>(size, edit rng))
  var expected = copy inputs, outputs = copy inputs
  Console.print("{size} rows, {values.size} entries and {patterns} load patterns")

  fill(edit expected, 0.0)
  plain = Times.of(1, () => {
    for at, input in inputs { mesh.add_plainly(values, input, edit expected[at]) }
  })

  Console.print("A plain loop takes {plain.total().to_fixed(1)} ms.")
  print_row("ms", ["from_csr", "refresh", "multiply_into", "many_into"])
  for max_move in [0, 32, 256, size] {
    var packing = Times.new()
    var matrix = packing.measure(() => mesh.pack(values, Options { max_move }))
    refreshing = Times.of(1, () => matrix.refresh(values))

    fill(edit outputs, 1.0)
    singly = Times.of(1, () => {
      for at, input in inputs { matrix.multiply_into(input, edit outputs[at]) }
    })

    check("the plain loop's products, one at a time", outputs == expected)

    fill(edit outputs, 1.0)
    together = Times.of(1, () => matrix.multiply_many_into(inputs, edit outputs))
    check("the plain loop's products, all at once", outputs == expected)

    print_numbers("max_move {max_move}", [packing, refreshing, singly, together].map(Times.total))
    Console.print("  padding {matrix.padding()}, farthest move {matrix.farthest_move()}")
  }
}

fn main() -> u8 {
  arguments = read_arguments("bench ROWS PATTERNS", [0, 0]) else return 2
  run(arguments.counts[0], arguments.counts[1])
  0
}
