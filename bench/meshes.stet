// The benchmarks' stiffness matrices, without their values.
import random

pub data Mesh { size: Int, row_starts: List<Int>, columns: List<u32> }

// Each node has six unknowns, and is tied to 9 to 13 nodes within 50 of it. A few unknowns are held
// fixed, which leaves their rows one entry. A few are moored, and reach along the whole bridge.
pub fn shell(nodes: Int, edit rng: random.Rng) -> Mesh {
  var mesh = Mesh { size: 6 * nodes, row_starts: [0], columns: [] }
  for node in 0..nodes {
    count = 9 + min(rng.below(5), rng.below(5))
    neighbors = distinct(count, max(node - 50, 0), min(node + 51, nodes), edit rng)
    for row in 6 * node..6 * node + 6 {
      if rng.below(300) == 0 {
        mesh.columns.push(u32(row))
      } else {
        tied = if row % 2801 == 1400 { distinct(500, 0, nodes, edit rng) } else { copy neighbors }
        for other in tied {
          for unknown in 0..6 { mesh.columns.push(u32(6 * other + unknown)) }
        }
      }

      mesh.row_starts.push(mesh.columns.size)
    }
  }

  mesh
}

// Each row has 10 to 60 entries within 300 columns of the diagonal, but for one in 5,000.
pub fn irregular(size: Int, edit rng: random.Rng) -> Mesh {
  var mesh = Mesh { size, row_starts: [0], columns: [] }
  for row in 0..size {
    (count, reach) = if row % 5000 == 2500 { (3000, size) } else { (10 + rng.below(51), 300) }
    for column in distinct(count, max(row - reach, 0), min(row + reach + 1, size), edit rng) {
      mesh.columns.push(u32(column))
    }

    mesh.row_starts.push(mesh.columns.size)
  }

  mesh
}

// Row r has 10 + r % 30 neighboring columns, which start at r unless they'd pass the last one.
pub fn band() -> Mesh {
  var mesh = Mesh { size: 100_800, row_starts: [0], columns: [] }
  for row in 0..mesh.size {
    count = 10 + row % 30
    for k in 0..count { mesh.columns.push(u32(min(row, mesh.size - count) + k)) }
    mesh.row_starts.push(mesh.columns.size)
  }

  mesh
}

// Returns `count` different numbers in `low..high`, in order, or all of them if there are fewer.
fn distinct(count: Int, low: Int, high: Int, edit rng: random.Rng) -> List<Int> {
  var chosen = List<Int>()
  while chosen.size < min(count, high - low) {
    for _ in chosen.size..min(count, high - low) { chosen.push(low + rng.below(high - low)) }
    chosen.sort()
    chosen.dedup()
  }

  chosen
}
