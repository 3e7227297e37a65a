// Times a study of a floating bridge, for two meshes and each kind of entry, and exits with 1 if a
// product differs from a plain loop's. Its arguments are the numbers of rows and of load patterns,
// and then any words that a case must have to be run, such as `shell` or `F32`.
import random
import sliced { Malformed, Matrix, Options, Overflow, WrongSize }
import ./meshes { Mesh }

// The values are refreshed after this many patterns.
const patterns_per_refresh = 100

// The numbers of patterns in the calls for many, which repeat.
const call_sizes = [25, 75, 100, 200, 40, 60]
const largest_call = 200

// Follows which of the two sets of values the matrix has.
type Refreshes { count: Int = 0, patterns_since: Int = 0, time: Duration = 0s }

fn Refreshes.after<E>(edit self, patterns: Int, refresh: fn(Int) fails E) fails E {
  @patterns_since += patterns
  if @patterns_since < patterns_per_refresh { return }

  (@count, @patterns_since) = (@count + 1, 0)
  start = Clock.monotonic()
  refresh(@count % 2)
  @time += Clock.monotonic() - start
}

fn agrees<T: Number>(
  mesh: Mesh,
  values: [T],
  input: [T],
  output: [T],
  times: fn(T, T) -> T,
) -> Bool {
  mesh.size.all_below(row => {
    var sum: T = 0
    for at in mesh.row_starts[row]..mesh.row_starts[row + 1] {
      sum += times(values[at], input[mesh.columns[at]])
    }

    sum == output[row] or (sum != sum and output[row] != output[row])
  })
}

// Code outside the package can't be generic over its kinds of entry, so this is given the calls.
fn run<T: Number, M>(
  name: Str,
  mesh: Mesh,
  patterns: Int,
  number: fn() -> T,
  huge: T,
  times: fn(T, T) -> T,
  from_csr: fn(Int, [Int], [u32], [T], Options) -> M fails Malformed | WrongSize,
  refresh: fn(edit M, [T]) fails WrongSize,
  multiply: fn(M, [T]) -> List<T> fails WrongSize | Overflow,
  multiply_into: fn(M, [T], edit [T]) fails WrongSize | Overflow,
  multiply_many_into: fn(M, [List<T>], edit [List<T>]) fails WrongSize | Overflow,
) -> Bool {
  values = List.filled_by(2, _ => List.filled_by(mesh.columns.size, _ => number()))
  inputs =
    List.filled_by(min(patterns, largest_call), _ => { List.filled_by(mesh.size, _ => number()) })

  var outputs = copy inputs, refreshes = Refreshes {}, all_agree = true
  var start = Clock.monotonic()
  var matrix = from_csr(mesh.size, mesh.row_starts, mesh.columns, values[0], Options {})
  pack_time = Clock.monotonic() - start

  // Single products are timed by both calls. A few are checked, outside the timings.
  var into_time = 0s, new_time = 0s
  for pattern in 0..2 * patterns {
    input = inputs[pattern % inputs.size]
    start = Clock.monotonic()
    if pattern < patterns {
      multiply_into(matrix, input, edit outputs[0])
      into_time += Clock.monotonic() - start
    } else {
      outputs[0] = multiply(matrix, input)
      new_time += Clock.monotonic() - start
    }

    if pattern % 100 == 0 {
      all_agree &= agrees(mesh, values[refreshes.count % 2], input, outputs[0], times)
    }

    refreshes.after(1, which => refresh(edit matrix, values[which]))
  }

  var many_time = 0s, left = patterns, calls = 0
  while left > 0 {
    count = min(call_sizes[calls % call_sizes.size], left)
    start = Clock.monotonic()
    multiply_many_into(matrix, inputs[..count], edit outputs[..count])
    many_time += Clock.monotonic() - start
    for at in [0, count / 2, count - 1] {
      all_agree &= agrees(mesh, values[refreshes.count % 2], inputs[at], outputs[at], times)
    }

    refreshes.after(count, which => refresh(edit matrix, values[which]))
    (left, calls) = (left - count, calls + 1)
  }

  // Huge inputs take other paths, which are checked but not timed.
  if inputs.size >= 2 {
    var odd_inputs = copy inputs[..2]
    for column in 0..mesh.size by 13 { odd_inputs[1][column] = huge }
    multiply_many_into(matrix, odd_inputs, edit outputs[..2])
    for output in [outputs[1], multiply(matrix, odd_inputs[1])] {
      all_agree &= agrees(mesh, values[refreshes.count % 2], odd_inputs[1], output, times)
    }
  }

  spent = [pack_time, refreshes.time / max(refreshes.count, 1), into_time, new_time, many_time]
  print_row(name, spent.map(time => (time.float_seconds() * 1000.0).to_fixed(1)))
  all_agree
}

fn print_row(name: Str, cells: [Text]) {
  Console.print(name.pad_end(14) + cells.map(cell => cell.pad_start(15)).join(""))
}

fn run_all(rows: Int, patterns: Int, words: [Text]) -> Bool {
  print_row("ms", ["from_csr", "a refresh", "multiply_into", "multiply", "many_into"])
  var all_agree = true
  for shape in ["shell", "irregular"] {
    var rng = random.new(1)
    mesh = if shape == "shell" {
      meshes.shell(rows / 6, edit rng)
    } else {
      meshes.irregular(rows, edit rng)
    }

    for kind in ["F64", "F32", "Int"] {
      name = "{shape} {kind}"
      if not words.all(word => name.contains(word)) { continue }
      all_agree &= match kind {
        "F64" => run(
          name,
          mesh,
          patterns,
          () => rng.float() - 0.5,
          F64.infinity(),
          (a, b) => a * b,
          Matrix<F64>.from_csr,
          Matrix.refresh,
          Matrix.multiply,
          Matrix.multiply_into,
          Matrix.multiply_many_into,
        )
        "F32" => run(
          name,
          mesh,
          patterns,
          () => F32(rng.float() - 0.5),
          F32.infinity(),
          (a, b) => a * b,
          Matrix<F32>.from_csr,
          Matrix.refresh,
          Matrix.multiply,
          Matrix.multiply_into,
          Matrix.multiply_many_into,
        )
        else => run(
          name,
          mesh,
          patterns,
          () => rng.below(1_999_999) - 999_999,
          1 << 33,
          (a, b) => a * b,
          Matrix<Int>.from_csr,
          Matrix.refresh,
          Matrix.multiply,
          Matrix.multiply_into,
          Matrix.multiply_many_into,
        )
      }
    }
  }

  all_agree
}

fn main() -> u8 {
  args = Env.args().map(arg => "{arg}")
  if args is [rows, patterns, ..]
      and rows.to_int() is some(size)
      and patterns.to_int() is some(count)
      and size >= 0
      and count >= 0 {
    if run_all(size, count, args[2..]) { return 0 }
    Log.line("a product differs from the plain loop's")
    return 1
  }

  Log.line("usage: study ROWS PATTERNS [WORD...]")
  2
}
