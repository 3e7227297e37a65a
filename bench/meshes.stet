// The benchmarks' stiffness matrices, without their values, and a plain loop to compare with.
import random { Rng }
import ../sliced { AssembledMatrix, Matrix, Options }
import ./samples { Sample }

pub data Mesh { column_count: Int, row_starts: List<Int> = [0], columns: List<u32> = [] }

pub fn Mesh.row_count(self) -> Int { @row_starts.size - 1 }

// Makes a row of the columns that were added since the last one.
pub fn Mesh.end_row(edit self) { @row_starts.push(@columns.size) }

pub fn Mesh.pack<T: Sample>(self, values: [T], options: Options = Options {}) -> Matrix<T> {
  Matrix.from_csr(@column_count, @row_starts, @columns, values, options)
}

// There's one contribution for each entry.
pub fn Mesh.assemble<T: Sample>(
  self,
  values: [T],
  options: Options = Options {},
) -> AssembledMatrix<T> {
  var rows = List<u32>()
  for row in 0..@row_count() { rows.grow_to(@row_starts[row + 1], u32(row)) }
  AssembledMatrix.from_contributions(@row_count(), @column_count, rows, @columns, values, options)
}

// Adds the product onto `output` by a plain loop.
pub fn Mesh.add_plainly<T: Sample>(self, values: [T], input: [T], edit output: [T]) {
  for row, edit number in output {
    columns = @columns[@row_starts[row]..@row_starts[row + 1]]
    weights = values[@row_starts[row]..@row_starts[row + 1]]
    var sum = number
    for k in 0..columns.size { sum = sum.plain_step(weights[k], input[columns[k]]) }
    number = sum
  }
}

pub fn Mesh.plain_total<T: Sample>(self, values: [T], input: [T], held: [T]) -> List<T> {
  var output = copy held
  @add_plainly(values, input, edit output)
  output
}

pub fn Mesh.plain_product<T: Sample>(self, values: [T], input: [T]) -> List<T> {
  @plain_total(values, input, List<T>.filled(@row_count(), 0))
}

// The two meshes of the study.
pub type Shape = shell | irregular

pub fn Shape.mesh(self, rows: Int, edit rng: Rng) -> Mesh {
  match self {
    :shell => shell(rows / 6, edit rng)
    :irregular => irregular(rows, edit rng)
  }
}

// Each node has six unknowns, and is tied to 9 to 13 nodes within 50 of it. A few unknowns are held
// fixed, which leaves their rows one entry. A few are moored, and reach along the whole bridge.
pub fn shell(nodes: Int, edit rng: Rng) -> Mesh {
  var mesh = Mesh { column_count: 6 * nodes }
  for node in 0..nodes {
    count = 9 + min(rng.below(5), rng.below(5))
    neighbors = distinct(count, max(node - 50, 0), min(node + 51, nodes), edit rng)
    for row in 6 * node..6 * node + 6 {
      if rng.below(300) == 0 {
        mesh.columns.push(u32(row))
      } else {
        tied = if row % 2801 == 1400 { distinct(500, 0, nodes, edit rng) } else { copy neighbors }
        for other in tied {
          for unknown in 0..6 { mesh.columns.push(u32(6 * other + unknown)) }
        }
      }

      mesh.end_row()
    }
  }

  mesh
}

// Each row has 10 to 60 entries within 300 columns of the diagonal, but for one in 5,000.
pub fn irregular(size: Int, edit rng: Rng) -> Mesh {
  var mesh = Mesh { column_count: size }
  for row in 0..size {
    (count, reach) = if row % 5000 == 2500 { (3000, size) } else { (10 + rng.below(51), 300) }
    for column in distinct(count, max(row - reach, 0), min(row + reach + 1, size), edit rng) {
      mesh.columns.push(u32(column))
    }

    mesh.end_row()
  }

  mesh
}

// Most rows tie a point of the deck to 10 to 59 neighbors. One in 5,000 is a mooring, which reaches
// along the whole bridge.
pub fn bridge(size: Int, edit rng: Rng) -> Mesh {
  var mesh = Mesh { column_count: size }
  for row in 0..size {
    (length, gap) = if row % 5000 == 2500 { (size / 10, 10) } else { (10 + rng.below(50), 5) }
    for k in 0..length {
      mesh.columns.push(u32((row + k * gap + rng.below(gap)) % size))
    }

    mesh.end_row()
  }

  mesh
}

// Row r has 10 + r % 30 neighboring columns, which start at r unless they'd pass the last one.
pub fn band() -> Mesh {
  size = 100_800
  var mesh = Mesh { column_count: size }
  for row in 0..size {
    count = 10 + row % 30
    for k in 0..count { mesh.columns.push(u32(min(row, size - count) + k)) }
    mesh.end_row()
  }

  mesh
}

// The value of a stiff support, and the band's middle row.
pub const stiffness = 1_000_000_000_000
pub const middle = 50_400

// Values of 3, but for a support at the start of each of these rows.
pub fn Mesh.with_supports(self, rows: [Int]) -> List<Int> {
  var values = List.filled(@columns.size, 3)
  for row in rows { values[@row_starts[row]] = stiffness }
  values
}

// Returns `count` different numbers in `low..high`, in order, or all of them if there are fewer.
fn distinct(count: Int, low: Int, high: Int, edit rng: Rng) -> List<Int> {
  var chosen = List<Int>()
  while chosen.size < min(count, high - low) {
    for _ in chosen.size..min(count, high - low) { chosen.push(low + rng.below(high - low)) }
    chosen.sort()
    chosen.dedup()
  }

  chosen
}
