// A floating bridge, as a chain of pontoons. Each is held up by the water and tied to its
// neighbors, and every fourth is braced to the next ones out. Multiplying the stiffness matrix by
// how far each pontoon has sunk gives the load on each.
import sliced { Matrix, Options }

const pontoons = 32

data Csr { row_starts: List<Int>, columns: List<u32>, values: List<F64> }

fn stiffness(buoyancy: F64) -> Csr {
  var csr = Csr { row_starts: [0], columns: [], values: [] }
  for row in 0..pontoons {
    var diagonal = buoyancy
    for column in 0..pontoons {
      gap = (row - column).abs()
      if gap == 1 or (gap == 4 and row % 4 == 0) {
        csr.columns.push(u32(column))
        csr.values.push(-2.0)
        diagonal += 2.0
      }
    }

    csr.columns.push(u32(row))
    csr.values.push(diagonal)
    csr.row_starts.push(csr.columns.size)
  }

  csr
}

fn main() {
  csr = stiffness(10.0)
  for max_move in [0, 16, 32] {
    trial = Matrix.from_csr(pontoons, csr.row_starts, csr.columns, csr.values, Options { max_move })
    Console.print("max_move {max_move}: padding {trial.padding()}, moved {trial.farthest_move()}")
  }

  // A truck crosses the bridge, and pushes down one pontoon at a time.
  patterns = List.filled_by(pontoons, truck => {
    List.filled_by(pontoons, at => if at == truck { 1.0 } else { 0.0 })
  })

  var matrix = Matrix.from_csr(pontoons, csr.row_starts, csr.columns, csr.values)
  loads = matrix.multiply_many(patterns)
  Console.print("loads near pontoon 4: {loads[4][..9]}")

  // The same bridge in denser water has new values in the same places.
  matrix.refresh(stiffness(10.25).values)
  Console.print("in salt water: {matrix.multiply(patterns[4])[..9]}")
}
