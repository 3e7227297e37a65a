// Checks the built code's integer products of a large banded matrix that has a few huge entries,
// and exits with 1 if one is wrong. bench/supports.stet times them.
import ../bench/harness { check }
import ../bench/meshes { Mesh, middle, stiffness }
import ../sliced { Overflow }

fn check_supports(band: Mesh, rows: [Int]) {
  (matrix, input) = (band.pack(band.with_supports(rows)), List.filled(band.column_count, 999_999))
  plain = band.pack(band.with_supports([]))
  check("the product with no support", plain.multiply(input)[middle] == 29_999_970)
  check(
    "the product with supports",
    matrix.multiply(input)[middle..middle + 2] == [999_999_000_026_999_973, 32_999_967],
  )
}

fn refused_row<E>(work: fn() fails E | Overflow) -> Size? {
  work() catch Overflow(overflow) { return overflow.row }
  none
}

fn check_edge_of_fitting(band: Mesh) {
  matrix = band.pack(band.with_supports([middle]))
  (fitting, too_large) =
    (List.filled(band.column_count, 9_223_372), List.filled(band.column_count, 9_223_373))
  check("the largest product", matrix.multiply(fitting)[middle] == 9_223_372_000_249_031_044)
  check("too large a product", refused_row(() => { _ = matrix.multiply(too_large) }) == middle)

  var output = List.filled(band.column_count, 36_605_744_763)
  matrix.add_product_onto(fitting, edit output)
  check("the largest total", output[middle] == Int.max_value())

  output.fill(36_605_744_764)
  row = refused_row(() => matrix.add_product_onto(fitting, edit output))
  check("too large a total", row == middle and output.all(number => number == 36_605_744_764))

  output.fill(0)
  output[7] = Int.max_value()
  check("the lowest row", refused_row(() => matrix.add_product_onto(too_large, edit output)) == 7)
}

fn check_coming_and_going(band: Mesh) {
  var matrix = band.assemble(band.with_supports([]))
  input = List.filled(band.column_count, 9_223_373)
  matrix.change([band.row_starts[middle]], [stiffness])
  check("a support that came", refused_row(() => { _ = matrix.multiply(input) }) == middle)
  matrix.change([band.row_starts[middle]], [3])
  check("a support that went", matrix.multiply(input)[middle] == 276_701_190)
}

fn main() {
  band = meshes.band()
  check_supports(band, [middle])
  check_supports(band, List.filled_by(40, k => 2520 * k))
  check_edge_of_fitting(band)
  check_coming_and_going(band)
}
