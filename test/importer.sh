#!/bin/sh
# A program that only calls the package mustn't have to prove the package's claims, which takes
# minutes. It would if a `pub` function had a `proved require`, so those are all `internal`.
set -e
package=$(pwd)
folder=$(mktemp -d)
trap 'rm -rf "$folder"' EXIT
expect_no_proofs() {
  stet prove > proved.txt 2>&1
  cat proved.txt
  if grep -q '^Proved' proved.txt; then exit 1; fi
}

stet new "$folder/app" tool empty
cd "$folder/app"
stet add "$package" local/sliced
cat > src/main.stet <<'STET'
import local/sliced { Matrix }

fn main() {
  var matrix = Matrix<F64>.from_csr(3, [0, 2, 3], [0, 2, 1], [4.0, 1.0, 2.0])
  Console.print("{matrix.multiply([1.0, 10.0, 100.0])}")
  matrix.refresh([5.0, 1.0, 3.0])
  Console.print("{matrix.multiply_many([[1.0, 0.0, 0.0], [0.0, 1.0, 1.0]])}")
}
STET
test "$(stet run)" = "[104, 20]
[[5, 0], [1, 3]]"
expect_no_proofs

# This is the README's example of assembling and changing.
sed -n '/^import local.sliced { AssembledMatrix }$/,/^}$/p' "$package/README.md" > src/main.stet
test "$(stet run)" = "[-18, -252, 270]
[-18, -432, 450]"
expect_no_proofs

# And this is its example of adding.
sed -n '/^import local.sliced { Matrix }$/,/^}$/p' "$package/README.md" > src/main.stet
test "$(stet run)" = "[109, 13]"
expect_no_proofs

# A program that demands proof that it ends is released, however it makes its matrix.
expect_to_end() {
  cat > src/main.stet <<STET
must terminate

import local/sliced { $1 }

fn main() { Console.print("{$1<F64>.$2.multiply([3.0])}") }
STET
  stet release
  test "$(out/main)" = "[6]"
}

expect_to_end Matrix "from_csr(1, [0, 1], [0], [2.0])"
expect_to_end AssembledMatrix "from_contributions(1, 1, [0, 0], [0, 0], [1.0, 1.0])"
