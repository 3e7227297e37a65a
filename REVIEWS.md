# Reviews

## 2027-01-07, at b04d2e8
I found one bug. I saw no wrong product, lost output or panic.

### Bug: a caller's claim about many integer products no longer proves
In a new project, run `stet add DIR local/sliced`, and put this in src/main.stet:

```stet
import local/sliced { Matrix }

fn forces(m: Matrix<Int>, xs: [List<Int>], edit ys: [List<Int>]) {
  claim if fails { identical(ys, old ys) }

  m.multiply_many_into(xs, edit ys)
}

fn main() {
  var ys: List<List<Int>> = [[1]]
  forces(Matrix<Int>.from_csr(1, [0, 1], [0], [2]), [[3]], edit ys)
  Console.print("{ys}")
}
```

- **The right answer** is that `stet prove --thorough` passes. The claim is word for word one of `multiply_many_into`'s, README.md says that a caller's claims may rely on the package's, and the ticket says that what's proved today stays proved. It does pass with the package at d842d03, just before that ticket.
- **What it did:** it printed "2 claims aren't proved (deps/local.sliced/batches.stet:37, deps/local.sliced/sliced.stet:401)", and `stet release` refused to build the program. So a caller who upgrades can't ship without dropping the claim. `stet run` prints the right answer, `[[6]]`.
- **How far it goes:** with `Int`, claims that rely on `multiply_many` or `add_products_onto` fail in the same way. These pass: `add_product_onto` with `Int` or `F64`, `add_products_onto` with `F64` or `F32`, and `multiply_many_into` with `F64`. So does `stet prove deps`, which proves the package by itself.

### For the owner to decide
1. **Adding is slower than by hand in more than README.md's two cases,** though the ticket says that it shouldn't be slower. These are medians of 15 alternating runs, in milliseconds, on four cores. The matrix is banded, with 100,800 rows of 10 to 39 entries. README.md names only the first two rows' cases.

   | Case (F64 unless it says) | One, by hand | One, added | 500, by hand | 500, added |
   |-|-:|-:|-:|-:|
   | Outputs of -0 that stay zero | 0.84 | 2.56 | 47 | 69 |
   | Outputs full of NaNs | 0.85 | 2.57 | 43 | 68 |
   | 2% of the outputs' numbers are NaNs | 0.85 | 1.40 | 46 | 61 |
   | Outputs full of infinities of both signs | 0.86 | 0.88 | 42 | 69 |
   | Half of the rows are long (`longest_sliced: 25`) | 1.57 | 1.64 | 64 | 73 |
   | Int, with `max_move: 1 << 40` | 0.94 | 1.04 | 68 | 85 |
   | Ordinary numbers and default options | 0.84 | 0.86 | 40 | 38 |

2. **With a few dozen inputs, scratch space can be as large as a second set of outputs.** Adding 32 products onto 26 MB of outputs took 1 MB more on that matrix, 25 MB when it was closed into a ring, and 50 MB with `max_move: 1 << 40`. With 500 products it took about the same. NOTES.md settles the ring, but not a large `max_move`, whose cost README.md now mentions.
3. **An entry whose only contribution is -0 is assembled as 0,** and adding now shows that. With the input [1] and the output [-0], a 1 by 1 matrix that's assembled from -0 leaves 0, and one that's packed from -0 leaves -0. That's right if an entry's sum starts from 0, as the claims say, but NOTES.md doesn't say what it starts from.

### What I tried
- From an importing program, 2,500 assembled integer matrices of up to 12,000 rows, against a model in Python's unbounded integers. That was 13,000 changes and refreshes and 40,000 products, added or overwritten, about half of which were refused. It had values and outputs at the edges of 2^31 and 2^63, symmetry, repeated numbers, long first and last rows, and up to 129 inputs. Outputs, failures' texts, long rows and least padding all agreed.
- bench/shapes.stet with 1,000 new seeds, with and without AVX-512. It covers infinities, NaNs and -0.
- No rows, no columns, 2^32 columns, empty lists, an input and an output that are parts of one list, adding inside a caller's parallel loop, two mistakes in one call, and changing a copy of a matrix.
- The times of assembling, refreshing, changing and adding on 17 shapes, with each kind of entry. They included a ring, an arrow, a mooring, wide and tall matrices, only long rows, and five million contributions at one position. No call took more than about 0.2 s.
- Releasing a program that only calls the package, which works, and proving programs whose claims rely on it, which found the bug.

## 2027-01-07, at 7263057
I found no new bug, but the one above is still open, and it reaches more callers than that review or README.md says. I saw no wrong product, lost output or panic.

### Bug: any claim at all stops the release of a program that takes many integer products
The claim needn't have anything to do with the package. In a new project, run `stet add DIR local/sliced`, and put this in src/main.stet:

```stet
import local/sliced { Matrix }

fn larger(a: Int, b: Int) -> Int {
  claim result >= a

  max(a, b)
}

fn main() {
  Console.print("{larger(1, 2)}")
  Console.print("{Matrix<Int>.from_csr(1, [0, 1], [0], [2]).multiply_many([[3]])}")
}
```

- **The right answer** is that `stet release` builds it. README.md says that the package's claims are only proved again, and only fail, if one of the caller's relies on them, and this one doesn't. It's released with the package at d842d03, and the ticket says that what's proved today stays proved.
- **What it did:** it printed "release: FAILED: the claim at deps/local.sliced/batches.stet:37 isn't proved". `stet prove --thorough` fails there too. Without the `claim` line it's released, and `stet run` prints the right answers.
- **How far it goes:** an assembled matrix's `add_products_onto` with `Int` fails in the same way. With that claim, one program that makes every product, refresh and change passes, for both types of matrix and all three kinds of entry, if it leaves out the calls for many `Int` products. test/importer.sh has no caller with a claim.

### For the owner to decide
1. **An unrelated claim makes a caller prove the package again.** With `F64`, the program above passes, but a fresh `stet prove` proves 172 claims and takes about 95 seconds, where with no claim it takes under one. README.md only warns callers whose claims rely on the package's.
2. **A caller that says `must terminate` or `must not panic` can't be released,** even if it only packs a 1 by 1 matrix and multiplies once. The first is refused for the recursion at ordering.stet:93. The second is refused for that too, and because `from_csr` and `multiply` each "may panic" in over 50 places. Both were so at d842d03. README.md says that these calls always end and never panic, and doesn't mention either line. A caller's own `claim never panics` around a product does prove.
3. **An overflow in an earlier input hides a later one's wrong size.** On the 1 by 1 `Int` matrix [1], take the inputs [1] and [1, 2], and the outputs [2^63 - 1] and [0]. Adding fails with `Overflow`, and overwriting with `WrongSize`. Both are true, but the ticket says that wrong sizes are refused alike, and NOTES.md's order of mistakes leaves out a product's overflow.
4. **One huge integer entry slows every row.** On a banded matrix of 100,800 rows, whose entries are 3 and whose inputs are below 10^6, 100 added products took 16 ms. With a single entry of 10^12, such as a penalty for a fixed support, they took 780 ms. README.md gives the cause, and says about 20 times a single product, but for many it's nearly 50 times.

### What I tried
- About 13,000 assembled `F64` and `F32` matrices of up to 90,000 rows, against plain loops, bit for bit, through all six calls for products. They had symmetry, blocks, shuffled and heavily repeated positions, refreshes, changes and refused changes, infinities, NaNs, subnormals and -0, and up to 273 inputs. I spread them over plain, `--no-avx512`, `--min` and `--dev` builds, and `STET_CORES` of 1, 3 and 64.
- 2,000 packed `Int` matrices with unsorted and repeated columns, and huge terms that cancel, against Python's integers. The package was wrapped as a Python library, and four threads with small stacks used each matrix at once.
- Malformed arrays, and matching on the failures from an importing program. A wrapper can't export `Malformed` to Python, since it's from a private module, so it has to catch it.
- A caller's claims about `from_csr`, `multiply`, assembling, refreshing and changing, which prove, and `stet release` of the package itself, which passes.
- A caller's `stet run` and `stet test` at 100,800 rows, and times for 2 to 500 `Int` inputs and up to ten million rows. Nothing but item 4 was out of proportion.
- I didn't run the code on ARM, or as JavaScript or Wasm. The last two do build.
