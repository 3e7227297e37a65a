// Times adding products onto outputs, against overwriting a second set and adding that by hand. It
// exits with 1 if an added product differs from a plain loop's. Its arguments are the numbers of
// rows and of load patterns, and then any words that a case must have to be run, such as `F32`.
import random
import ../entry { Entry }
import ../sliced { Matrix }
import ./meshes { Mesh }

fn fastest<E>(tries: Int, work: fn() fails E) -> Duration fails E {
  times = List.filled_by(tries, _ => {
    start = Clock.monotonic()
    work()
    Clock.monotonic() - start
  })

  times.sorted()[0]
}

fn add_by_hand<T: Entry>(product: [T], edit output: [T]) {
  for row, edit number in output { number = number.add_value(product[row]) }
}

fn plain_total<T: Entry>(mesh: Mesh, values: [T], input: [T], held: [T]) -> List<T> {
  List.filled_by(mesh.size, row => {
    var sum = held[row]
    for at in mesh.row_starts[row]..mesh.row_starts[row + 1] {
      sum = sum.add_product(values[at], input[mesh.columns[at]])
    }

    sum
  })
}

fn run<T: Entry>(name: Str, mesh: Mesh, patterns: Int, number: fn() -> T) -> Bool {
  values = List.filled_by(mesh.columns.size, _ => number())
  matrix = Matrix.from_csr(mesh.size, mesh.row_starts, mesh.columns, values)
  inputs = List.filled_by(patterns, _ => List.filled_by(mesh.size, _ => number()))
  var outputs = inputs.reversed(), spare = copy outputs

  matrix.add_product_onto(inputs[0], edit outputs[0])
  matrix.add_products_onto(inputs[1..], edit outputs[1..])
  all_agree = [0, patterns / 2, patterns - 1].all(at => {
    outputs[at] == plain_total(mesh, values, inputs[at], spare[at])
  })

  spent = [
    fastest(51, () => matrix.multiply_into(inputs[0], edit spare[0])),
    fastest(51, () => {
      matrix.multiply_into(inputs[0], edit spare[0])
      add_by_hand(spare[0], edit outputs[0])
    }),
    fastest(51, () => matrix.add_product_onto(inputs[0], edit outputs[0])),
    fastest(7, () => matrix.multiply_many_into(inputs, edit spare)),
    fastest(7, () => {
      matrix.multiply_many_into(inputs, edit spare)
      outputs.parallel_each((at, edit output) => add_by_hand(spare[at], edit output))
    }),
    fastest(7, () => matrix.add_products_onto(inputs, edit outputs)),
  ]
  print_row(name, spent.map(time => (time.float_seconds() * 1000.0).to_fixed(2)))
  all_agree
}

fn print_row(name: Str, cells: [Text]) {
  Console.print(name.pad_end(14) + cells.map(cell => cell.pad_start(14)).join(""))
}

fn run_all(rows: Int, patterns: Int, words: [Text]) -> Bool {
  print_row("ms", ["one into", "one by hand", "one onto", "many into", "many by hand", "many onto"])
  var all_agree = true
  for shape in ["shell", "irregular"] {
    var rng = random.new(1)
    mesh = if shape == "shell" {
      meshes.shell(rows / 6, edit rng)
    } else {
      meshes.irregular(rows, edit rng)
    }

    for kind in ["F64", "F32", "Int"] {
      name = "{shape} {kind}"
      if not words.all(word => name.contains(word)) { continue }
      all_agree &= match kind {
        "F64" => run(name, mesh, patterns, () => rng.float() - 0.5)
        "F32" => run(name, mesh, patterns, () => F32(rng.float() - 0.5))
        else => run(name, mesh, patterns, () => rng.below(1_999_999) - 999_999)
      }
    }
  }

  all_agree
}

fn main() -> u8 {
  args = Env.args().map(arg => "{arg}")
  if args is [rows, patterns, ..]
      and rows.to_int() is some(size)
      and patterns.to_int() is some(count)
      and size >= 0
      and count >= 1 {
    if run_all(size, count, args[2..]) { return 0 }
    Log.line("an added product differs from the plain loop's")
    return 1
  }

  Log.line("usage: adding ROWS PATTERNS [WORD...]")
  2
}
