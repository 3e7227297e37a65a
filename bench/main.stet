// Times the package against a plain loop, on a matrix shaped like a long bridge's, and exits with 1
// if any product differs. Its arguments are the numbers of rows and of load patterns.
import random
import sliced { Matrix, Options }

data Csr { row_starts: List<Int>, columns: List<u32>, values: List<F64> }

// Most rows tie a point of the deck to 10 to 59 neighbors. One in 5,000 is a mooring, which reaches
// along the whole bridge.
fn bridge(size: Int, edit rng: random.Rng) -> Csr {
  var csr = Csr { row_starts: [0], columns: [], values: [] }
  for row in 0..size {
    (length, gap) = if row % 5000 == 2500 { (size / 10, 10) } else { (10 + rng.below(50), 5) }
    for k in 0..length {
      csr.columns.push(u32((row + k * gap + rng.below(gap)) % size))
      csr.values.push(rng.float() - 0.5)
    }

    csr.row_starts.push(csr.columns.size)
  }

  csr
}

fn plain_multiply(csr: Csr, input: [F64], edit output: [F64]) {
  for row in 0..output.size {
    columns = csr.columns[csr.row_starts[row]..csr.row_starts[row + 1]]
    values = csr.values[csr.row_starts[row]..csr.row_starts[row + 1]]
    var sum = 0.0
    for k in 0..columns.size { sum += values[k] * input[columns[k]] }
    output[row] = sum
  }
}

fn report(name: Str, start: MonotonicTime) {
  ms = (Clock.monotonic() - start).float_seconds() * 1000.0
  Console.print("{name.pad_end(22)}{ms.to_fixed(1).pad_start(9)} ms")
}

// This also keeps the first touch of each page out of the timings.
fn spoil(edit outputs: [List<F64>]) {
  for edit output in outputs { output.fill(1.0) }
}

fn run(size: Int, patterns: Int) -> Bool {
  var rng = random.new(1)
  csr = bridge(size, edit rng)
  inputs = List.filled_by(patterns, _ => List.filled_by(size, _ => rng.float()))
  var expected = copy inputs, outputs = copy inputs, all_agree = true
  Console.print("{size} rows, {csr.values.size} entries and {patterns} load patterns")

  var start = Clock.monotonic()
  for at, input in inputs { plain_multiply(csr, input, edit expected[at]) }
  report("plain loop", start)

  for max_move in [0, 32, 256, size] {
    Console.print("\nmax_move {max_move}")
    start = Clock.monotonic()
    var matrix =
      Matrix<F64>.from_csr(size, csr.row_starts, csr.columns, csr.values, Options { max_move })
    report("from_csr", start)

    start = Clock.monotonic()
    matrix.refresh(csr.values)
    report("refresh", start)

    spoil(edit outputs)
    start = Clock.monotonic()
    for at, input in inputs { matrix.multiply_into(input, edit outputs[at]) }
    report("multiply_into", start)
    all_agree = all_agree and outputs == expected

    spoil(edit outputs)
    start = Clock.monotonic()
    matrix.multiply_many_into(inputs, edit outputs)
    report("multiply_many_into", start)
    all_agree = all_agree and outputs == expected
    Console.print("padding {matrix.padding()}, farthest move {matrix.farthest_move()}")
  }

  all_agree
}

fn main() -> u8 {
  if Env.args() is [rows, patterns]
      and rows.to_int() is some(size)
      and patterns.to_int() is some(count)
      and size >= 0
      and count >= 0 {
    if run(size, count) { return 0 }
    Log.line("a product differs from the plain loop's")
    return 1
  }

  Log.line("usage: bench ROWS PATTERNS")
  2
}
