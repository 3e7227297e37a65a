# sliced
A sparse matrix that you pack once, and then multiply by many vectors, such as a bridge's stiffness matrix by thousands of load patterns. It sorts nearby rows by length, groups them into slices of eight, and interleaves each slice's entries, so that SIMD advances the rows together. Very long rows stay separate. Products come back in your own row order. Entries are `F64`, `F32` or `Int`. You give it compressed rows, or have it [assemble](#assembling-from-contributions) the elements' contributions.

Add it with `stet add DIR local/sliced`, where DIR is this folder.

```stet
import local/sliced { Matrix, Options }

fn main() {
  // 4 0 1
  // 0 2 0
  var matrix = Matrix<F64>.from_csr(
    column_count: 3,
    row_starts: [0, 2, 3],
    columns: [0, 2, 1],
    values: [4.0, 1.0, 2.0],
    options: Options { max_move: 64 },
  )

  Console.print("{matrix.multiply([1.0, 10.0, 100.0])}")  // [104, 20]

  matrix.refresh([5.0, 1.0, 3.0])
  Console.print("{matrix.multiply_many([[1.0, 0.0, 0.0], [0.0, 1.0, 1.0]])}")  // [[5, 0], [1, 3]]
}
```
demo/main.stet is a longer example. Build it with `stet build demo/main.stet -o tmp/demo`.

| Call | What it does |
|-|-|
| `Matrix.from_csr(…)` | Packs compressed sparse rows: row r has the entries in `row_starts[r]..row_starts[r + 1]`. A row's columns may be unsorted or repeated. There can be up to 2^32 columns. |
| `multiply(input)`, `multiply_into(input, edit output)` | One product. The first uses all cores. The second allocates nothing, which keeps it to one core, so on a large matrix it takes about three times as long. |
| `multiply_many(inputs)`, `multiply_many_into(inputs, edit outputs)` | Many products, in batches of 8 (16 for F32), which the cores share. Use these when you have more inputs than one batch. A batch stays on one core, and takes as long when it's partly empty, so for just a few, calling `multiply` for each is faster. |
| `add_product_onto(input, edit output)`, `add_products_onto(inputs, edit outputs)` | Like `multiply_into` and `multiply_many_into`, but they [add onto](#adding-onto-an-output) what the outputs hold. |
| `refresh(values)` | Replaces the values, in the order that `from_csr` took them, and keeps the layout. It uses all cores. |
| `row_count()`, `column_count()`, `entry_count()` | The matrix's sizes. |
| `padding()`, `farthest_move()`, `sliced_rows()`, `long_rows()` | The layout that was chosen. |

A call fails with `Malformed` if the arrays aren't a matrix, `WrongSize` if a list has the wrong size, or `Overflow` if a row of an integer product doesn't fit in an Int. Only a row's final sum has to fit. The check for that is quick, even with a few [huge entries](#huge-integers).

Each row is added up in the order that you gave, so floats have the same bits as a plain loop's. A 0 that you store is a real entry, and times an infinity it makes a NaN. Padding never does.

## Adding onto an output
A force is often a sum, such as a weight plus a hull's product plus a mooring's. Both types of matrix can add a product onto an output, so you needn't keep a second set.

```stet
import local/sliced { Matrix }

fn main() {
  matrix = Matrix<F64>.from_csr(3, [0, 2, 3], [0, 2, 1], [4.0, 1.0, 2.0])
  var force: List<F64> = [5.0, -7.0]
  matrix.add_product_onto([1.0, 10.0, 100.0], edit force)
  Console.print("{force}")  // [109, 13]
}
```

- Each row's sum starts from the output's number, and the row's entries are added onto that one at a time, in the usual order. So floats may round differently than if you added a finished product by hand. A row with no entries keeps its number, even if that's -0.
- `add_product_onto` allocates nothing, which keeps it to one core. `add_products_onto` adds each product onto the output at the same position. It shares batches among the cores, with the same scratch space as `multiply_many_into`.
- With integers, it's each row's *total* that has to fit, which is the output's number plus the row's true sum. Otherwise the call fails with `Overflow`. The product by itself needn't fit. A row whose number is too near the limit for the quick check is added up exactly.
- Wrong sizes are refused as they are when you overwrite. A refused call adds nothing to any output.

## Assembling from contributions
An `AssembledMatrix` is made from (row, column, value) contributions, which may come in any order, and are numbered from 0. You can then change a few of them, without adding up the rest again.

```stet
import local/sliced { AssembledMatrix }

fn main() {
  // Two springs in a chain. Contributions 0 to 3 join unknowns 1 and 2, and the rest join 0 and 1.
  var matrix = AssembledMatrix<F64>.from_contributions(
    row_count: 3,
    column_count: 3,
    rows: [1, 1, 2, 2, 0, 0, 1, 1],
    columns: [1, 2, 1, 2, 0, 1, 0, 1],
    values: [3.0, -3.0, -3.0, 3.0, 2.0, -2.0, -2.0, 2.0],
  )

  Console.print("{matrix.multiply([1.0, 10.0, 100.0])}")  // [-18, -252, 270]

  // The first spring gets stiffer.
  matrix.change(numbers: [0, 1, 2, 3], values: [5.0, -5.0, -5.0, 5.0])
  Console.print("{matrix.multiply([1.0, 10.0, 100.0])}")  // [-18, -432, 450]
}
```

| Call | What it does |
|-|-|
| `AssembledMatrix.from_contributions(…)` | Makes one entry of the contributions at each position, even if they're zero or cancel, and packs the entries in rising column order. It takes the same `options` as `from_csr`. With `is_symmetric: true`, each contribution off the diagonal also counts at its mirror position, whichever triangle it's in, so give each pair only once. |
| `change(numbers, values)` | Replaces the values of those contributions, and keeps the layout. If a number repeats, its last value wins. |
| `refresh(values)` | Replaces every contribution's value, in order of number, and keeps the layout. It uses all cores. |
| `contribution_count()` | The number of contributions. A mirrored one counts once. |
| The products, sizes and layout | As for a `Matrix`. A row's length and `entry_count()` count entries. |

An entry's floats are added one at a time, in order of number. A change adds up each entry that it touches from the start, so nothing drifts. An integer entry is the true sum, and only the final sum has to fit, once the whole call is done.

| Failure | When |
|-|-|
| `BadContributions` | A count isn't from 0 to 2^32 (`bad_row_count`, `bad_column_count`), a symmetric matrix is `not_square`, `rows` and `columns` are `uneven_lists`, or a contribution is `outside` the matrix. It names the first that's outside. |
| `WrongSize` | `values` has the wrong size. |
| `UnknownNumber` | No contribution has one of a change's numbers. It gives the first one's `place` in your list. |
| `EntryOverflow` | An integer entry doesn't fit in an Int. It names the lowest `row` that has one, and then the lowest `column`. |

## Choosing the layout
A slice is as wide as its longest row, and its other rows are padded. Sorting saves padding, but it brings together rows that read distant parts of the input, which costs cache misses.

- `Options.max_move` (256 by default) is the most places that a row may move. A *candidate* cuts the rows into windows of 8, 16, 32, … rows, each starting at a multiple of its size, and sorts each window that's larger than a slice. The windows needn't be of one size. You get the least padding of any candidate within your limit, and a window is only sorted if that saves some.
- `Options.longest_sliced` is the longest row that goes in a slice. By default it's eight times the mean length of the rows that have entries. Longer rows are set aside first, have no padding, and don't count as places.

## Speed
`stet build bench/study.stet -o tmp/study && tmp/study 100000 2000` runs a study of a floating bridge, on two matrices of 100,000 rows. The shell has 6.2 million entries, with six unknowns at each node, and the irregular mesh has 3.6 million. These are seconds for 2,000 load patterns, on four cores with AVX-512. The machine was shared, and runs differed by up to half.

| Matrix | `multiply_into` | `multiply` | `multiply_many_into`, 25 to 200 a call | One `refresh` |
|-|-:|-:|-:|-:|
| Shell, F64 | 9.2 | 2.3 | 0.70 | 4 ms |
| Shell, F32 | 4.5 | 1.5 | 0.45 | 2 ms |
| Shell, Int | 5.4 | 2.0 | 0.70 | 4 ms |
| Irregular, F64 | 6.6 | 2.2 | 0.55 | 2 ms |
| Irregular, F32 | 5.0 | 1.7 | 0.30 | 2 ms |
| Irregular, Int | 5.9 | 2.0 | 0.48 | 2 ms |

Packing takes 20 to 40 ms. With F64s, the whole study adds 63 MB to the caller's own memory for the shell, and 47 MB for the irregular mesh. bench/main.stet compares values of `max_move` with each other, and with a plain loop.

A single product takes about as long as reading the matrix does, so the package stores as little as it can. These all help, and none changes a result:
- **Columns near the diagonal.** Neighboring slices form *bands*, and a band that spans at most 65,536 columns stores each in 16 bits.
- **Columns in blocks.** If a slice's rows have their columns in runs of 2, 3, 4 or 6 neighbors, only the first of each run is stored.
- **Integers below 2^31 in magnitude.** Such values take half the room, and such inputs multiply faster.
- **Columns that advance with the rows, and a few long rows whose columns are in order.** For many products, each busy core then needs scratch space only for the columns near its band, which is under 1 MB in the study. It needs more for a late row that reads an early column, as in a ring, or for a wide stretch of columns that no slice reads. At worst that's about the size of a full batch of inputs and outputs, even if you pass only two.
- **A moderate `max_move`.** No row moves between bands, and bands are what the cores share in a single product or a refresh. A limit that lets the whole matrix be sorted leaves those to one core.

An input that's full of infinities or NaNs takes about three times as long, because a padded row that meets one is added up again.

### Adding
`stet build bench/adding.stet -o tmp/adding && tmp/adding 100800 500` compares adding with overwriting a second set of outputs and adding that by hand, with no check for overflow. For many products, the adding by hand uses all cores. These are the best times, in milliseconds.

| Matrix | One, by hand | `add_product_onto` | 500, by hand | `add_products_onto` |
|-|-:|-:|-:|-:|
| Shell, F64 | 1.86 | 1.81 | 84 | 75 |
| Shell, F32 | 0.99 | 1.01 | 40 | 35 |
| Shell, Int | 1.31 | 1.33 | 87 | 78 |
| Irregular, F64 | 1.33 | 1.35 | 67 | 59 |
| Irregular, F32 | 1.11 | 1.13 | 34 | 30 |
| Irregular, Int | 1.22 | 1.22 | 67 | 62 |

If nearly all rows are empty, as a mooring's are, adding one product is several times as fast as doing it by hand. In these cases adding can be the slower way:
- **Rows of only a few entries.** One product, or many of integers, can take up to about 15% longer.
- **Many long rows, or a huge `max_move`.** Many products can take 15% to 25% longer.
- **Outputs that hold -0, NaNs or infinities.** Padding could lose the sign of a -0 whose sum stays zero, so those rows are added up again, which takes up to about four times as long. So are the rows of a slice that has a NaN, or in a call for many, infinities of both signs. Outputs of 0 don't cost that.

### Huge integers
An integer product is checked for overflow before it's computed. A quick bound clears a slice of eight rows, or a long row, if its largest entry, its length and the input's largest number multiply to less than 2^63. Any other is first added up exactly, on one core for each input, at about 3 ns an entry. So a stiff support slows only its own slice or long row, whether it was packed, assembled, refreshed or changed in. Its band's values also take twice the room.

`stet build bench/supports.stet -o tmp/supports && tmp/supports` times a banded matrix of 100,800 rows and 2.5 million entries of 3, with inputs of 999999 and supports of 10^12. These are the best times, in milliseconds.

| Case | `multiply` | `multiply_into` | `add_product_onto` | `multiply_many_into`, 100 | `add_products_onto`, 100 |
|-|-:|-:|-:|-:|-:|
| No support | 0.17 | 0.46 | 0.50 | 6.8 | 9.0 |
| One support | 0.18 | 0.46 | 0.52 | 6.7 | 9.5 |
| 40 supports | 0.23 | 0.56 | 0.61 | 8.1 | 11 |
| A support in every row | 7 | 7 | 7 | 170 | 175 |
| No support, and one 10^18 in each input | 9 | 9 | 9 | 220 | 225 |

Without AVX-512, or with a `max_move` that leaves the matrix one band, 40 supports can take about twice as long as none. Products are 15 to 50 times as slow if the bound clears few rows, as in the table's last two lines:
- **Huge entries in most slices,** or in long rows that have most of the entries.
- **A huge number anywhere in an input,** since it counts for every row. In a band whose entries are all below 2^31, the band's largest entry also counts for each of its slices. That only matters once an input times a row's length passes 2^32.

### Assembling and changing
`stet build bench/assembly.stet -o tmp/assembly && tmp/assembly 420` assembles a shell mesh of 100,800 rows, whose 9.7 million contributions make 5.4 million entries. These are from the same machine, with the default options. The memory is what the matrix adds to the caller's own lists, at its peak, and it keeps nearly all of that.

| Entries | Assembling | `refresh` | `change` of one element (576 contributions) | One `multiply` | Memory |
|-|-:|-:|-:|-:|-:|
| F64 | 190 ms | 14 ms | 0.04 ms | 0.6 ms | 390 MB |
| F32 | 150 ms | 10 ms | 0.04 ms | 0.4 ms | 320 MB |
| Int | 180 ms | 16 ms | 0.11 ms | 0.5 ms | 380 MB |

Those contributions come element by element. If they're shuffled, assembling takes about twice as long, a refresh about 40 ms, and a change about 0.15 ms.

A change's time depends on the contributions of the entries that it touches, and not on the matrix's size. It leaves the values stored as a refresh would, so later products are as fast. Two things cost more:
- **Changing a large share.** A change stays on one core, and finds each entry by itself. For more than about 2% of the contributions, `refresh` is faster, and for all of them it's about 50 times as fast.
- **An integer entry that crosses 2^31 in magnitude.** If it's the first in its band to go above, or the last to come back, the band is packed again. That usually takes about 0.1 ms, but a `max_move` that leaves the matrix one band makes it as slow as a packed matrix's refresh.

## What's proved
All of this is proved for `F64`, `F32` and `Int`, with any matrix and any options, and whichever call you use for a product. The claims are on the calls in sliced.stet, and proved.stet restates those about products against a plain matrix whose sums share no code with the package.

- **Integers are exact.** Each row of a product is its true sum. A call fails with `Overflow` only if some row's true sum doesn't fit in an Int, and names the lowest such row of the first such input. So you never get a wrapped number.
- **Floats are a plain loop's,** bit for bit, with infinities and -0. Where a plain loop gives a NaN, so does the package. So padding never changes a result.
- **Products are in your row order.** Between them, `sliced_rows()` and `long_rows()` have each row once, and the long rows are just those over the limit.
- **The layout is the best candidate.** `sliced_rows()` is in a candidate's order, and `farthest_move()` is its farthest move, which is at most `max_move`. `padding()` is both that order's padding and what the stored slices have, and no candidate within the limit has less.
- **A refreshed matrix answers as a new one does** that's built from the same values, and its layout is as it was.
- **Only bad calls are refused.** `from_csr` refuses exactly the arrays that aren't a matrix, `refresh` exactly the lists whose size isn't `entry_count()`, and a product exactly the wrong sizes and the overflows. A refused call leaves the matrix and your outputs as they were.
- **A failure tells the truth.** A `WrongSize` names a list whose size is wrong, and gives the size that it has and the one that it should have. A `Malformed` names a wrong column count, or the first wrong item in `row_starts` or in `columns`.
- **No call can stop your program,** whatever you pass it: packing, refreshing and multiplying always end, and never panic. The compiler still keeps many run-time checks of indexes, but none of them can fail.

For an assembled matrix, the claims are in assembled.stet and proved_assembly.stet. specs/position_sums.stet says what the entries have to be, by plain loops over all of the contributions.

- **The entries are the sums.** There's one for each position that has contributions, in rising column order. A float entry starts from 0 and adds its contributions in order of number, so a lone -0 becomes 0. An integer entry is the true sum. That stays so after any refreshes and changes.
- **It has the layout and the products of a matrix that's packed from those sums.** It holds just such a matrix, and passes each product on to it. Passing it on is [only partly proved](#where-the-proofs-stop).
- **After any refreshes and changes, it answers as a new one does** that's assembled from the current values, and its layout is as it was. The current values are those that you gave, and the last for a repeated number.
- **Only bad calls are refused,** which are those in the table of failures, and a refused call changes nothing. The failure is true, and names the first contribution that's outside, the first unknown number, or the lowest entry that doesn't fit.
- **Assembling, refreshing and changing always end, and never panic.**

For adding onto an output, the claims are in sliced.stet and proved_adding.stet. They cover both calls of a `Matrix`. An assembled matrix is proved to give the same totals.

- **Each total is right.** A float has the bits of a plain loop that starts from the output's number, so padding never changes it, and an empty row keeps its number. An integer is the true total.
- **Adding onto zeros gives the ordinary product.**
- **One call for many gives what a call for each does,** and succeeds just when all of those would.
- **Only bad calls are refused,** which are those with a wrong size or an integer total that doesn't fit. The failure is true, an `Overflow` names the lowest such row of the first such input, and no output changes.
- **Adding always ends, and never panics.**

The compiler also checks that `multiply_into` and `add_product_onto` allocate nothing, for both types of matrix.

### Where the proofs stop
- An assembled matrix's `multiply` calls are proved for one input at a time, with an output of zeros. That they keep several inputs in order, and overwrite whatever the outputs held, is only tested.
- When an assembled matrix refuses a product, it passes on its packed matrix's failure. No claim of its own says that your outputs are unchanged, that a `WrongSize` is true, or that an `Overflow` from adding names the right row.
- The proofs don't tell one NaN from another.
- They don't cover running out of memory, or out of stack in `from_csr` or `from_contributions`, whose recursion goes at most 53 calls deep.
- They're about the source. They trust the compiler's vector code, Stet's standard library, and that a parallel loop gives a plain loop's results.
- They say nothing of speed or of the memory that's used.

### Your own claims
A program that only calls the package has nothing to prove.
- **Any claim of yours may have the package proved again,** even an unrelated one. That can take minutes the first time. Your claims can repeat the package's, and rely on them.
- **A program that says `must terminate` is released,** whichever calls it makes.
- **One that says `must not panic` may be refused.** Instead, write `claim never panics` on your own function that makes the calls, or `claim never panics except ["deep recursion"]` if it packs or assembles a matrix. `must only panic explicitly` covers the rest of your own code.

## What's only tested
- That a window is only sorted if that saves padding, and that a slice gets the largest blocks that it can.
- Which mistake is named if a call has several, and the text of each failure.
- That a product or `from_csr` is refused before it takes memory for its answer.
- That adding many products takes no second set of outputs. It does take [scratch space](#speed), which for a ring or a very large `max_move` can be a batch of inputs and outputs for each core.
- That a change leaves integers stored as a refresh would, and that changing one element of the mesh takes less time than one product.
- That up to 40 supports make no call more than about twice as slow, which test/supports.sh times.
- That callers with claims or `must terminate` are released. slow/callers.sh has a few of those, and slow/every-call.sh tries each product, refresh and change, with both types of matrix and all three kinds of entry. They take minutes, so `stet test --scripts` leaves them out. Run them after you change a claim, or code that one is about.
- The built code. test/real-size.sh compares overwritten and added products of all three kinds with a plain loop's, on all cores, and test/no-avx512.sh runs it again without AVX-512. It uses the benchmarks' meshes, and generated matrices of many shapes. It also compares assembled and changed matrices with ones that are merged by hand.

The tests also compare generated matrices with a plain one, including those that are banded, that have bands of more than 65,536 columns, or whose columns run against the order of the rows. They run random refreshes and changes against a plain list of contributions.
