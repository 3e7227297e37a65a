// Times assembling and changing a shell mesh, for each kind of entry, and exits with 1 if a product
// differs from that of a matrix whose contributions are sorted and merged by hand. Its arguments
// are the number of rings of nodes, and then any words that a case must have to be run, such as
// `symmetric` or `F32`. 420 rings make 100,800 rows.
import random { Rng }
import ../sliced { AssembledMatrix, Matrix }
import ./harness { Times, check, print_numbers, print_row, read_arguments }
import ./samples { Sample, draw_list }

const nodes_around = 40
const change_count = 201

type Listing = whole | symmetric | shuffled

// Element e has the contributions whose numbers are in `numbers.chunk(e, element_size)`.
data Tube {
  size: Int,
  rows: List<u32>,
  columns: List<u32>,
  is_symmetric: Bool,
  element_size: Int,
  numbers: List<Int>?,
}

// A tube of four-node plates, with six unknowns at each node. If it's symmetric, each plate gives
// just one of its triangles.
fn tube(rings: Int, listing: Listing, edit rng: Rng) -> Tube {
  var rows = List<u32>(), columns = List<u32>()
  for first in 0..(rings - 1) * nodes_around {
    second = first - first % nodes_around + (first + 1) % nodes_around
    nodes = [first, second, second + nodes_around, first + nodes_around]
    for i in 0..24 {
      for j in (if listing == :symmetric { i } else { 0 })..24 {
        rows.push(u32(6 * nodes[i / 6] + i % 6))
        columns.push(u32(6 * nodes[j / 6] + j % 6))
      }
    }
  }

  var numbers: List<Int>? = none
  if listing == :shuffled {
    var order = List.filled_by(rows.size, number => number)
    rng.shuffle(edit order)
    (old_rows, old_columns) = (copy rows, copy columns)
    for at, number in order {
      (rows[number], columns[number]) = (old_rows[at], old_columns[at])
    }

    numbers = order
  }

  Tube {
    size: 6 * rings * nodes_around,
    rows,
    columns,
    is_symmetric: listing == :symmetric,
    element_size: if listing == :symmetric { 300 } else { 576 },
    numbers,
  }
}

fn Tube.any_element(self, edit rng: Rng) -> List<Int> {
  start = @element_size * rng.below(@rows.size / @element_size)
  List.filled_by(@element_size, k => if @numbers is some(all) { all[start + k] } else { start + k })
}

fn Tube.merged_by_hand<T: Sample>(self, values: [T]) -> Matrix<T> {
  var terms = List<(Int, T)>()
  for number, value in values {
    (row, column) = (Int(@rows[number]), Int(@columns[number]))
    terms.push((row * @size + column, value))
    if @is_symmetric and row != column { terms.push((column * @size + row, value)) }
  }

  terms.sort_by_int(term => term.0)
  var row_starts = List.filled(@size + 1, 0), columns = List<u32>(), sums = List<T>()
  for at, (position, value) in terms {
    if at > 0 and position == terms[at - 1].0 {
      sums[sums.size - 1] += value
    } else {
      columns.push(u32(position % @size))
      sums.push(value)
      row_starts[position / @size + 1] = sums.size
    }
  }

  Matrix.from_csr(@size, row_starts, columns, sums)
}

// Between the ordinary changes, an element is given `huge` values, and then its own again.
fn run<T: Sample>(name: Str, mesh: Tube, huge: T, edit rng: Rng) {
  var values = draw_list<T>(mesh.rows.size, edit rng), assembling = Times.new()
  input = draw_list<T>(mesh.size, edit rng)
  var matrix = assembling.measure(
    () => AssembledMatrix.from_contributions(
      mesh.size,
      mesh.size,
      mesh.rows,
      mesh.columns,
      values,
      is_symmetric: mesh.is_symmetric,
    )
  )

  values.reverse()
  refreshes = Times.of(5, () => matrix.refresh(values))
  var changes = Times.new(), huge_changes = Times.new(), products = Times.new()
  var product = List<T>()
  for _ in 0..change_count {
    element = mesh.any_element(edit rng)
    huge_values = element.map(_ => huge)
    huge_changes.measure(() => matrix.change(element, huge_values))
    matrix.change(element, element.map(at => values[at]))

    other = mesh.any_element(edit rng)
    new_values = draw_list<T>(other.size, edit rng)
    for k, at in other { values[at] = new_values[k] }
    changes.measure(() => matrix.change(other, new_values))
    products.measure(() => { product = matrix.multiply(input) })
  }

  print_numbers(name, [assembling, refreshes, changes, huge_changes, products].map(Times.median))
  by_hand = mesh.merged_by_hand(values)
  check(
    "the product of the matrix that was merged by hand",
    product == by_hand.multiply(input) and matrix.multiply_many([input])[0] == product,
  )
  check(
    "the layout of the matrix that was merged by hand",
    matrix.sliced_rows() == by_hand.sliced_rows()
      and (matrix.entry_count(), matrix.padding()) == (by_hand.entry_count(), by_hand.padding()),
  )
}

fn main() -> u8 {
  arguments = read_arguments("assembly RINGS [WORD...]", [2]) else return 2
  print_row("median ms", ["assembling", "a refresh", "a change", "a huge one", "multiply"])
  for listing in Listing.all {
    var rng = random.new(1)
    mesh = tube(arguments.counts[0], listing, edit rng)
    for (name, kind) in arguments.cases(listing.name) {
      match kind {
        :f64 => run(name, mesh, F64.infinity(), edit rng)
        :f32 => run(name, mesh, F32.infinity(), edit rng)
        :int => run<Int>(name, mesh, 1 << 60, edit rng)
      }
    }
  }

  0
}
