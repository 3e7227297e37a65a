// Times adding products onto outputs, against overwriting a second set and adding that by hand. It
// exits with 1 if an added product differs from a plain loop's. Its arguments are the numbers of
// rows and of load patterns, and then any words that a case must have to be run, such as `F32`.
import random { Rng }
import ./harness { Times, check, print_numbers, print_row, read_arguments }
import ./meshes { Mesh, Shape }
import ./samples { Sample, draw_list }

fn add_by_hand<T: Sample>(product: [T], edit output: [T]) {
  for row, edit number in output { number = number.add_value(product[row]) }
}

fn run<T: Sample>(name: Str, mesh: Mesh, patterns: Int, edit rng: Rng) {
  values = draw_list<T>(mesh.columns.size, edit rng)
  matrix = mesh.pack(values)
  inputs = List.filled_by(patterns, _ => draw_list<T>(mesh.column_count, edit rng))
  var outputs = inputs.reversed(), spare = copy outputs

  matrix.add_product_onto(inputs[0], edit outputs[0])
  matrix.add_products_onto(inputs[1..], edit outputs[1..])
  for at in [0, patterns / 2, patterns - 1] {
    check("the plain loop's total", outputs[at] == mesh.plain_total(values, inputs[at], spare[at]))
  }

  singly = [
    Times.of(51, () => matrix.multiply_into(inputs[0], edit spare[0])),
    Times.of(51, () => {
      matrix.multiply_into(inputs[0], edit spare[0])
      add_by_hand(spare[0], edit outputs[0])
    }),
    Times.of(51, () => matrix.add_product_onto(inputs[0], edit outputs[0])),
  ]
  together = [
    Times.of(7, () => matrix.multiply_many_into(inputs, edit spare)),
    Times.of(7, () => {
      matrix.multiply_many_into(inputs, edit spare)
      outputs.parallel_each((at, edit output) => add_by_hand(spare[at], edit output))
    }),
    Times.of(7, () => matrix.add_products_onto(inputs, edit outputs)),
  ]
  print_numbers(name, singly.map(Times.best) + together.map(times => times.best() / F64(patterns)))
}

fn main() -> u8 {
  arguments = read_arguments("adding ROWS PATTERNS [WORD...]", [0, 1]) else return 2
  (rows, patterns) = (arguments.counts[0], arguments.counts[1])
  print_row("best ms for one", [
    "one into", "one by hand", "one onto", "many into", "many by hand", "many onto",
  ])
  for shape in Shape.all {
    var rng = random.new(1)
    mesh = shape.mesh(rows, edit rng)
    for (name, kind) in arguments.cases(shape.name) {
      match kind {
        :f64 => run<F64>(name, mesh, patterns, edit rng)
        :f32 => run<F32>(name, mesh, patterns, edit rng)
        :int => run<Int>(name, mesh, patterns, edit rng)
      }
    }
  }

  0
}
