#!/bin/sh
# A program that only calls the package mustn't have to prove the package's claims, which takes
# minutes. It would if a `pub` function had a `proved require`, so those are all `internal`.
set -e
package=$(pwd)
folder=$(mktemp -d)
trap 'rm -rf "$folder"' EXIT
expect_no_proofs() {
  stet prove > proved.txt 2>&1
  cat proved.txt
  if grep -q '^Proved' proved.txt; then exit 1; fi
}

stet new "$folder/app" tool empty
cd "$folder/app"
stet add "$package" local/sliced

# Each of the README's examples has to print what the comments after its `print` calls say.
awk '/^```$/ { file = "" } file { print > file } /^```stet$/ { file = "../example" ++count }' \
  "$package/README.md"
test "$(ls ../example* | wc -l)" -ge 3
for example in ../example*; do
  cp "$example" src/main.stet
  test "$(stet run)" = "$(sed -n 's|.*Console.print(.*)  // ||p' "$example")"
  expect_no_proofs
done

# A program that demands proof that it ends is released, however it makes its matrix.
expect_to_end() {
  cat > src/main.stet <<STET
must terminate

import local/sliced { $1 }

fn main() { Console.print("{$1<F64>.$2.multiply([3.0])}") }
STET
  stet release
  test "$(out/main)" = "[6]"
}

expect_to_end Matrix "from_csr(1, [0, 1], [0], [2.0])"
expect_to_end AssembledMatrix "from_contributions(1, 1, [0, 0], [0, 0], [1.0, 1.0])"
