# sliced
A sparse matrix that you pack once, and then multiply by many vectors, such as a bridge's stiffness matrix by thousands of load patterns. It sorts nearby rows by length, groups them into slices of eight, and interleaves each slice's entries, so that SIMD advances the rows together. Very long rows stay separate. Products come back in your own row order. Entries are `F64`, `F32` or `Int`.

Add it with `stet add DIR local/sliced`, where DIR is this folder.

```stet
import local/sliced { Matrix, Options }

fn main() {
  // 4 0 1
  // 0 2 0
  var matrix = Matrix<F64>.from_csr(
    column_count: 3,
    row_starts: [0, 2, 3],
    columns: [0, 2, 1],
    values: [4.0, 1.0, 2.0],
    options: Options { max_move: 64 },
  )

  Console.print("{matrix.multiply([1.0, 10.0, 100.0])}")  // [104, 20]

  matrix.refresh([5.0, 1.0, 3.0])
  Console.print("{matrix.multiply_many([[1.0, 0.0, 0.0], [0.0, 1.0, 1.0]])}")  // [[5, 0], [1, 3]]
}
```
demo/main.stet is a longer example. Build it with `stet build demo/main.stet -o tmp/demo`.

| Call | What it does |
|-|-|
| `Matrix.from_csr(…)` | Packs compressed sparse rows: row r has the entries in `row_starts[r]..row_starts[r + 1]`. A row's columns may be unsorted or repeated. There can be up to 2^32 columns. |
| `multiply(input)`, `multiply_into(input, edit output)` | One product. The first uses all cores. The second allocates nothing, which keeps it to one core, so on a large matrix it takes about three times as long. |
| `multiply_many(inputs)`, `multiply_many_into(inputs, edit outputs)` | Many products, 8 at a time (16 for F32) and on all cores. Use these when you can. |
| `refresh(values)` | Replaces the values, in the order that `from_csr` took them, and keeps the layout. It uses all cores. |
| `row_count()`, `column_count()`, `entry_count()` | The matrix's sizes. |
| `padding()`, `farthest_move()`, `sliced_rows()`, `long_rows()` | The layout that was chosen. |

A call fails with `Malformed` if the arrays aren't a matrix, `WrongSize` if a list has the wrong size, or `Overflow` if a row of an integer product doesn't fit in an Int. Only a row's final sum has to fit. The check for that is quick, unless the largest value, the largest input and the longest row's length multiply to 2^63 or more. Then it adds up every row exactly, which takes about 20 times as long as a single product.

Each row is added up in the order that you gave, so floats have the same bits as a plain loop's. A 0 that you store is a real entry, and times an infinity it makes a NaN. Padding never does.

## Choosing the layout
A slice is as wide as its longest row, and its other rows are padded. Sorting saves padding, but it brings together rows that read distant parts of the input, which costs cache misses.

- `Options.max_move` (256 by default) is the most places that a row may move. A *candidate* cuts the rows into windows of 8, 16, 32, … rows, each starting at a multiple of its size, and sorts each window that's larger than a slice. The windows needn't be of one size. You get the least padding of any candidate within your limit, and a window is only sorted if that saves some.
- `Options.longest_sliced` is the longest row that goes in a slice. By default it's eight times the mean length of the rows that have entries. Longer rows are set aside first, have no padding, and don't count as places.

## Speed
`stet build bench/study.stet -o tmp/study && tmp/study 100000 2000` runs a study of a floating bridge, on two matrices of 100,000 rows. The shell has 6.2 million entries, with six unknowns at each node, and the irregular mesh has 3.6 million. These are seconds for 2,000 load patterns, on four cores with AVX-512. The machine was shared, and runs differed by up to half.

| Matrix | `multiply_into` | `multiply` | `multiply_many_into`, 25 to 200 a call | One `refresh` |
|-|-:|-:|-:|-:|
| Shell, F64 | 9.2 | 2.3 | 0.70 | 4 ms |
| Shell, F32 | 4.5 | 1.5 | 0.45 | 2 ms |
| Shell, Int | 5.4 | 2.0 | 0.70 | 4 ms |
| Irregular, F64 | 6.6 | 2.2 | 0.55 | 2 ms |
| Irregular, F32 | 5.0 | 1.7 | 0.30 | 2 ms |
| Irregular, Int | 5.9 | 2.0 | 0.48 | 2 ms |

Packing takes 20 to 40 ms. With F64s, the whole study adds 63 MB to the caller's own memory for the shell, and 47 MB for the irregular mesh. bench/main.stet compares values of `max_move` with each other, and with a plain loop.

A single product takes about as long as reading the matrix does, so the package stores as little as it can. These all help, and none changes a result:
- **Columns near the diagonal.** Neighboring slices form *bands*, and a band that spans at most 65,536 columns stores each in 16 bits.
- **Columns in blocks.** If a slice's rows have their columns in runs of 2, 3, 4 or 6 neighbors, only the first of each run is stored.
- **Integers below 2^31 in magnitude.** Such values take half the room, and such inputs multiply faster.
- **Long rows whose columns are in order.** For many products, each busy core then needs scratch space only for the columns near its band, which is under 1 MB in the study. At worst it needs the size of a batch of inputs and outputs.
- **A moderate `max_move`.** No row moves between bands, and bands are what the cores share in a single product or a refresh. A limit that lets the whole matrix be sorted leaves those to one core.

An input that's full of infinities or NaNs takes about three times as long, because a padded row that meets one is added up again.

## What's proved
- The order chosen for the sliced rows is a candidate, has each of them once, and moves none further than `max_move`. No candidate within that limit has less padding. Setting the long rows aside, and building the slices in that order, are only tested.
- `from_csr` refuses exactly the arrays that aren't a matrix, and `refresh` exactly the lists whose size isn't `entry_count()`.
- A refresh leaves the layout as it was. A refused call leaves the matrix and your outputs as they were.
- The overflow check's running sum is exact, and it knows when that fits in an Int. The quick bound, and which entries it adds up, are only tested.
- `multiply_into` allocates nothing.

The proofs are checked for matrices of Int and F64, and cover calls that return. Many indexes are checked at run time.

## What's only tested
The products themselves, including the transposes, the bands and their shortened columns and values, and that padding never affects a result. Generated matrices are compared with a plain one: bit for bit for floats, with infinities, NaNs and -0, and against big integers for Ints. test/real-size.sh also compares products of all three kinds in the built vector code, on all cores, with and without AVX-512.
