# Reviews

## 2027-01-07, at b04d2e8
I found one bug. I saw no wrong product, lost output or panic.

### Bug: a caller's claim about many integer products no longer proves
In a new project, run `stet add DIR local/sliced`, and put this in src/main.stet:

```stet
import local/sliced { Matrix }

fn forces(m: Matrix<Int>, xs: [List<Int>], edit ys: [List<Int>]) {
  claim if fails { identical(ys, old ys) }

  m.multiply_many_into(xs, edit ys)
}

fn main() {
  var ys: List<List<Int>> = [[1]]
  forces(Matrix<Int>.from_csr(1, [0, 1], [0], [2]), [[3]], edit ys)
  Console.print("{ys}")
}
```

- **The right answer** is that `stet prove --thorough` passes. The claim is word for word one of `multiply_many_into`'s, README.md says that a caller's claims may rely on the package's, and the ticket says that what's proved today stays proved. It does pass with the package at d842d03, just before that ticket.
- **What it did:** it printed "2 claims aren't proved (deps/local.sliced/batches.stet:37, deps/local.sliced/sliced.stet:401)", and `stet release` refused to build the program. So a caller who upgrades can't ship without dropping the claim. `stet run` prints the right answer, `[[6]]`.
- **How far it goes:** with `Int`, claims that rely on `multiply_many` or `add_products_onto` fail in the same way. These pass: `add_product_onto` with `Int` or `F64`, `add_products_onto` with `F64` or `F32`, and `multiply_many_into` with `F64`. So does `stet prove deps`, which proves the package by itself.

### For the owner to decide
1. **Adding is slower than by hand in more than README.md's two cases,** though the ticket says that it shouldn't be slower. These are medians of 15 alternating runs, in milliseconds, on four cores. The matrix is banded, with 100,800 rows of 10 to 39 entries. README.md names only the first two rows' cases.

   | Case (F64 unless it says) | One, by hand | One, added | 500, by hand | 500, added |
   |-|-:|-:|-:|-:|
   | Outputs of -0 that stay zero | 0.84 | 2.56 | 47 | 69 |
   | Outputs full of NaNs | 0.85 | 2.57 | 43 | 68 |
   | 2% of the outputs' numbers are NaNs | 0.85 | 1.40 | 46 | 61 |
   | Outputs full of infinities of both signs | 0.86 | 0.88 | 42 | 69 |
   | Half of the rows are long (`longest_sliced: 25`) | 1.57 | 1.64 | 64 | 73 |
   | Int, with `max_move: 1 << 40` | 0.94 | 1.04 | 68 | 85 |
   | Ordinary numbers and default options | 0.84 | 0.86 | 40 | 38 |

2. **With a few dozen inputs, scratch space can be as large as a second set of outputs.** Adding 32 products onto 26 MB of outputs took 1 MB more on that matrix, 25 MB when it was closed into a ring, and 50 MB with `max_move: 1 << 40`. With 500 products it took about the same. NOTES.md settles the ring, but not a large `max_move`, whose cost README.md now mentions.
3. **An entry whose only contribution is -0 is assembled as 0,** and adding now shows that. With the input [1] and the output [-0], a 1 by 1 matrix that's assembled from -0 leaves 0, and one that's packed from -0 leaves -0. That's right if an entry's sum starts from 0, as the claims say, but NOTES.md doesn't say what it starts from.

### What I tried
- From an importing program, 2,500 assembled integer matrices of up to 12,000 rows, against a model in Python's unbounded integers. That was 13,000 changes and refreshes and 40,000 products, added or overwritten, about half of which were refused. It had values and outputs at the edges of 2^31 and 2^63, symmetry, repeated numbers, long first and last rows, and up to 129 inputs. Outputs, failures' texts, long rows and least padding all agreed.
- bench/shapes.stet with 1,000 new seeds, with and without AVX-512. It covers infinities, NaNs and -0.
- No rows, no columns, 2^32 columns, empty lists, an input and an output that are parts of one list, adding inside a caller's parallel loop, two mistakes in one call, and changing a copy of a matrix.
- The times of assembling, refreshing, changing and adding on 17 shapes, with each kind of entry. They included a ring, an arrow, a mooring, wide and tall matrices, only long rows, and five million contributions at one position. No call took more than about 0.2 s.
- Releasing a program that only calls the package, which works, and proving programs whose claims rely on it, which found the bug.
