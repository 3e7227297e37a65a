#!/bin/sh
# Releases programs whose own claims or `must` lines have the package proved again, for their calls.
# That takes minutes, so the gate leaves it out. Run it from the package's folder.
set -e
package=$(pwd)
folder=$(mktemp -d)
trap 'rm -rf "$folder"' EXIT
stet new "$folder/app" tool empty
cd "$folder/app"
stet add "$package" local/sliced

failures=0

# Releases the program on standard input, which is named by $1 and has to print $2.
expect_release() {
  cat > src/main.stet
  if stet release > released.txt 2>&1 && test "$(out/main)" = "$2"; then
    echo "passed: $1"
  else
    echo "FAILED: $1"
    tail -n 1 released.txt
    failures=$((failures + 1))
  fi
}

larger='fn larger(a: Int, b: Int) -> Int {
  claim result >= a

  max(a, b)
}'

expect_release "an unrelated claim" "2
[[6]]" <<STET
import local/sliced { Matrix }

$larger

fn main() {
  Console.print("{larger(1, 2)}")
  Console.print("{Matrix<Int>.from_csr(1, [0, 1], [0], [2]).multiply_many([[3]])}")
}
STET

expect_release "an unrelated claim, with an assembled matrix" "2
[[7]]" <<STET
import local/sliced { AssembledMatrix }

$larger

fn main() {
  Console.print("{larger(1, 2)}")
  var ys: List<List<Int>> = [[1]]
  AssembledMatrix<Int>.from_contributions(1, 1, [0], [0], [2]).add_products_onto([[3]], edit ys)
  Console.print("{ys}")
}
STET

expect_borrowed_claim() {
  expect_release "a claim that's borrowed from $1" "$2" <<STET
import local/sliced { Matrix }

fn forces(m: Matrix<Int>, xs: [List<Int>], edit ys: [List<Int>]) {
  claim if fails { identical(ys, old ys) }

  m.$1(xs, edit ys)
}

fn main() {
  var ys: List<List<Int>> = [[1]]
  forces(Matrix<Int>.from_csr(1, [0, 1], [0], [2]), [[3]], edit ys)
  Console.print("{ys}")
}
STET
}

expect_borrowed_claim multiply_many_into "[[6]]"
expect_borrowed_claim add_products_onto "[[7]]"

expect_release "what README.md offers in place of must not panic" "[[6]]" <<'STET'
must only panic explicitly

import local/sliced { Matrix }

fn forces(values: [Int], xs: [List<Int>]) -> List<List<Int>> {
  claim never panics except ["deep recursion"]

  Matrix<Int>.from_csr(1, [0, 1], [0], values).multiply_many(xs)
}

fn main() { Console.print("{forces([2], [[3]])}") }
STET

test $failures = 0
