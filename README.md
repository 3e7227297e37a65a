# sliced
This package multiplies one sparse matrix, which is a large table that's mostly zeros, by many vectors. It was written for engineers who multiply a floating bridge's stiffness matrix by thousands of load patterns. You pack the matrix once, and you can then take any number of products, or replace its values without packing it again. Its entries can be `F64`, `F32` or `Int`.

Packing sorts nearby rows by length, groups them into *slices* of eight, and interleaves each slice's entries, so that SIMD instructions advance the rows together. The shorter rows of a slice are filled out with *padding*, and very long rows stay separate. None of that shows in a product, which comes back in your own row order.

It's proved that an integer product is exact unless it's refused for not fitting in 64 bits, that float products have the same bits as a plain loop's, and that no allowed candidate for the layout has less padding. Speed, memory and the built machine code are only tested. [What's proved](#whats-proved) and [What's only tested](#whats-only-tested) give the details.

## Packing and multiplying
Add the package to your project with `stet add DIR local/sliced`, where DIR is this folder. Then put this in src/main.stet, and run it with `stet run`. The comment after each `print` shows what it prints.

```stet
import local/sliced { Matrix }

fn main() {
  // 4 0 1
  // 0 2 0
  var matrix = Matrix<F64>.from_csr(
    column_count: 3,
    row_starts: [0, 2, 3],
    columns: [0, 2, 1],
    values: [4.0, 1.0, 2.0],
  )

  // A load pattern has a number for each column, and its product has one for each row.
  patterns: List<List<F64>> = [[1.0, 10.0, 100.0], [1.0, 0.0, 0.0], [0.0, 1.0, 1.0]]
  Console.print("{matrix.multiply_many(patterns)}")  // [[104, 20], [4, 0], [1, 2]]

  // These values replace the old ones, in the same places.
  matrix.refresh([5.0, 1.0, 3.0])
  Console.print("{matrix.multiply(patterns[0])}")  // [105, 30]
}
```

`from_csr` takes *compressed sparse rows*. `values` lists the entries row by row, `columns` gives the column of each, and row r has those in `row_starts[r]..row_starts[r + 1]`. If you have the elements' contributions instead, the package can [assemble](#assembling-from-contributions) the matrix for you.

demo/main.stet is a longer example. In this folder, you can run it with `stet run demo/main.stet`.

| Call | What it does |
|-|-|
| `Matrix.from_csr(…)` | It packs a matrix of up to 2^32 columns. A row's columns may be unsorted or repeated. You can also pass [options](#choosing-the-layout), as in `options: Options { max_move: 64 }`. |
| `multiply(input)`, `multiply_into(input, edit output)` | These take one product. The first uses all cores. The second allocates nothing, which keeps it to one core, so on a large matrix it takes about three times as long. |
| `multiply_many(inputs)`, `multiply_many_into(inputs, edit outputs)` | These take many products, in batches of 8 (16 for F32), which the cores share. Use them when you have more inputs than one batch. A batch stays on one core, and takes as long when it's partly empty, so for just a few, calling `multiply` for each is faster. |
| `add_product_onto(input, edit output)`, `add_products_onto(inputs, edit outputs)` | These are like `multiply_into` and `multiply_many_into`, but they [add onto](#adding-onto-an-output) what the outputs hold. |
| `refresh(values)` | It replaces the values, in the order that `from_csr` took them, and keeps the layout. It uses all cores. |
| `row_count()`, `column_count()`, `entry_count()` | These give the matrix's sizes. |
| `padding()`, `farthest_move()`, `sliced_rows()`, `long_rows()` | These describe the layout that was chosen. |

A call fails with `Malformed` if the arrays aren't a matrix, `WrongSize` if a list has the wrong size, or `Overflow` if a row of an integer product doesn't fit in an Int. Only a row's final sum has to fit. The check for that is quick, even with a few [huge entries](#huge-integers).

Each row is added up in the order that you gave, so floats have the same bits as a plain loop's. A 0 that you store is a real entry, and times an infinity it makes a NaN. Padding never does.

## Adding onto an output
A force is often a sum, such as a weight plus a hull's product plus a mooring's. Both types of matrix can add a product onto an output, so you needn't keep a second set.

```stet
import local/sliced { Matrix }

fn main() {
  matrix = Matrix<F64>.from_csr(3, [0, 2, 3], [0, 2, 1], [4.0, 1.0, 2.0])
  var force: List<F64> = [5.0, -7.0]
  matrix.add_product_onto([1.0, 10.0, 100.0], edit force)
  Console.print("{force}")  // [109, 13]
}
```

- Each row's sum starts from the output's number, and the row's entries are added onto that one at a time, in the usual order. So floats may round differently than if you added a finished product by hand. A row with no entries keeps its number, even if that's -0.
- `add_product_onto` allocates nothing, which keeps it to one core. `add_products_onto` adds each product onto the output at the same position. It shares batches among the cores, with the same scratch space as `multiply_many_into`.
- With integers, it's each row's *total* that has to fit, which is the output's number plus the row's true sum. Otherwise the call fails with `Overflow`. The product by itself needn't fit. A row whose number is too near the limit for the quick check is added up exactly.
- Wrong sizes are refused as they are when you overwrite. A refused call adds nothing to any output.

## Assembling from contributions
An `AssembledMatrix` is made from (row, column, value) contributions, which may come in any order, and are numbered from 0. You can then change a few of them, without adding up the rest again.

```stet
import local/sliced { AssembledMatrix }

fn main() {
  // Two springs in a chain. Contributions 0 to 3 join unknowns 1 and 2, and the rest join 0 and 1.
  var matrix = AssembledMatrix<F64>.from_contributions(
    row_count: 3,
    column_count: 3,
    rows: [1, 1, 2, 2, 0, 0, 1, 1],
    columns: [1, 2, 1, 2, 0, 1, 0, 1],
    values: [3.0, -3.0, -3.0, 3.0, 2.0, -2.0, -2.0, 2.0],
  )

  Console.print("{matrix.multiply([1.0, 10.0, 100.0])}")  // [-18, -252, 270]

  // The first spring gets stiffer.
  matrix.change(numbers: [0, 1, 2, 3], values: [5.0, -5.0, -5.0, 5.0])
  Console.print("{matrix.multiply([1.0, 10.0, 100.0])}")  // [-18, -432, 450]
}
```

| Call | What it does |
|-|-|
| `AssembledMatrix.from_contributions(…)` | It makes one entry of the contributions at each position, even if they're zero or cancel, and packs the entries in rising column order. It takes the same `options` as `from_csr`. With `is_symmetric: true`, each contribution off the diagonal also counts at its mirror position, whichever triangle it's in, so give each pair only once. |
| `change(numbers, values)` | It replaces the values of those contributions, and keeps the layout. If a number repeats, its last value wins. |
| `refresh(values)` | It replaces every contribution's value, in order of number, and keeps the layout. It uses all cores. |
| `contribution_count()` | It counts the contributions. A mirrored one counts once. |
| The products, sizes and layout | These are the same as a `Matrix`'s. A row's length and `entry_count()` count entries. |

An entry's floats start from 0, and are added one at a time, in order of number. A change adds up each entry that it touches from the start, so nothing drifts. An integer entry is the true sum, and only the final sum has to fit, once the whole call is done.

| Failure | When |
|-|-|
| `BadContributions` | A count isn't from 0 to 2^32 (`bad_row_count`, `bad_column_count`), a symmetric matrix is `not_square`, `rows` and `columns` are `uneven_lists`, or a contribution is `outside` the matrix. It names the first that's outside. |
| `WrongSize` | `values` has the wrong size. |
| `UnknownNumber` | No contribution has one of a change's numbers. It gives the first one's `place` in your list. |
| `EntryOverflow` | An integer entry doesn't fit in an Int. It names the lowest `row` that has one, and then the lowest `column`. |

## Choosing the layout
A slice is as wide as its longest row, and its other rows are padded. Sorting saves padding, but it brings together rows that read distant parts of the input, which costs cache misses.

- `Options.max_move` (256 by default) is the most places that a row may move. A *candidate* cuts the rows into windows of 8, 16, 32, … rows, each starting at a multiple of its size, and sorts each window that's larger than a slice, longest row first. The windows needn't be of one size. You get the least padding of any candidate within your limit, and a window is only sorted if that saves some. An order that isn't a candidate may have less.
- `Options.longest_sliced` is the longest row that goes in a slice. By default it's eight times the mean length of the rows that have entries. Longer rows are set aside first, have no padding, and don't count as places.

## What's proved
All of this is proved for `F64`, `F32` and `Int`, with any matrix and any options, and whichever call you use for a product. The claims are on the calls in sliced.stet, and proved.stet restates those about products against a plain matrix whose sums share no code with the package.

- **Integers are exact.** Each row of a product is its true sum. A call fails with `Overflow` only if some row's true sum doesn't fit in an Int, and names the lowest such row of the first such input. So you never get a wrapped number.
- **Floats are a plain loop's,** bit for bit, with infinities and -0. Where a plain loop gives a NaN, so does the package. So padding never changes a result.
- **Products are in your row order.** Between them, `sliced_rows()` and `long_rows()` have each row once, and the long rows are just those over the limit.
- **The layout is the best candidate.** `sliced_rows()` is in a candidate's order, and `farthest_move()` is its farthest move, which is at most `max_move`. `padding()` is both that order's padding and what the stored slices have, and no candidate within the limit has less.
- **A refreshed matrix answers as a new one does** that's built from the same values, and its layout is as it was.
- **Only bad calls are refused.** `from_csr` refuses exactly the arrays that aren't a matrix, `refresh` exactly the lists whose size isn't `entry_count()`, and a product exactly the wrong sizes and the overflows. A refused call leaves the matrix and your outputs as they were.
- **A failure tells the truth.** A `WrongSize` names a list whose size is wrong, and gives the size that it has and the one that it should have. A `Malformed` names a wrong column count, or the first wrong item in `row_starts` or in `columns`.
- **No call can stop your program,** whatever you pass it: packing, refreshing and multiplying always end, and never panic. The compiler still keeps many run-time checks of indexes, but none of them can fail.

For an assembled matrix, the claims are in assembled.stet and proved_assembly.stet. specs/position_sums.stet says what the entries have to be, by plain loops over all of the contributions.

- **The entries are the sums.** There's one for each position that has contributions, in rising column order. A float entry starts from 0 and adds its contributions in order of number, so a lone -0 becomes 0. An integer entry is the true sum. That stays so after any refreshes and changes.
- **It has the layout and the products of a matrix that's packed from those sums.** It holds just such a matrix, and passes each product on to it. Passing it on is [only partly proved](#where-the-proofs-stop).
- **After any refreshes and changes, it answers as a new one does** that's assembled from the current values, and its layout is as it was. The current values are those that you gave, and the last for a repeated number.
- **Only bad calls are refused,** which are those in the table of failures, and a refused call changes nothing. The failure is true, and names the first contribution that's outside, the first unknown number, or the lowest entry that doesn't fit.
- **Assembling, refreshing and changing always end, and never panic.**

For adding onto an output, the claims are in sliced.stet and proved_adding.stet. They cover both calls of a `Matrix`. An assembled matrix is proved to give the same totals.

- **Each total is right.** A float has the bits of a plain loop that starts from the output's number, so padding never changes it, and an empty row keeps its number. An integer is the true total.
- **Adding onto zeros gives the ordinary product.**
- **One call for many gives what a call for each does,** and succeeds just when all of those would.
- **Only bad calls are refused,** which are those with a wrong size or an integer total that doesn't fit. The failure is true, an `Overflow` names the lowest such row of the first such input, and no output changes.
- **Adding always ends, and never panics.**

The compiler also checks that `multiply_into` and `add_product_onto` allocate nothing, for both types of matrix.

### Where the proofs stop
- An assembled matrix's `multiply` calls are proved for one input at a time, with an output of zeros. That they keep several inputs in order, and overwrite whatever the outputs held, is only tested.
- When an assembled matrix refuses a product, it passes on its packed matrix's failure. No claim of its own says that your outputs are unchanged, that a `WrongSize` is true, or that an `Overflow` from adding names the right row.
- The proofs don't tell one NaN from another.
- They don't cover running out of memory, or out of stack in `from_csr` or `from_contributions`, whose recursion goes at most 53 calls deep.
- They're about the source. They trust the compiler's vector code, Stet's standard library, and that a parallel loop gives a plain loop's results.
- They say nothing of speed or of the memory that's used.

### Your own claims
A program that only calls the package has nothing to prove.
- **Any claim of yours may have the package proved again,** even an unrelated one. That can take minutes the first time. Your claims can repeat the package's, and rely on them.
- **A program that says `must terminate` is released,** whichever calls it makes.
- **One that says `must not panic` may be refused.** Instead, write `claim never panics` on your own function that makes the calls, or `claim never panics except ["deep recursion"]` if it packs or assembles a matrix. `must only panic explicitly` covers the rest of your own code.

## What's only tested
- A window is only sorted if that saves padding, and a slice gets the largest [blocks](#what-makes-a-product-fast) that it can.
- Each failure has the right text, and a call with several mistakes names the one that NOTES.md says.
- A product or `from_csr` is refused before it takes memory for its answer.
- Adding many products takes no second set of outputs. It does take [scratch space](#what-makes-a-product-fast), which for a ring or a very large `max_move` can be a batch of inputs and outputs for each core.
- A change leaves integers stored as a refresh would, and changing one element of a large mesh takes less time than one product.
- Up to 40 [stiff supports](#huge-integers) make no call more than about twice as slow. test/supports.sh times that.
- Callers with claims or `must terminate` are released. slow/callers.sh has a few of those, and slow/every-call.sh tries each product, refresh and change, with both types of matrix and all three kinds of entry. They take minutes, so `stet test --scripts` leaves them out. Run them after you change a claim, or code that one is about.
- The built code gives the right answers. test/real-size.sh compares overwritten and added products of all three kinds with a plain loop's, on all cores, and test/no-avx512.sh runs it again without AVX-512. It uses the benchmarks' meshes, and generated matrices of many shapes. It also compares assembled and changed matrices with ones that are merged by hand.
- The examples on this page print what they say. test/importer.sh runs each of them.

The tests also compare generated matrices with a plain one, including those that are banded, that have bands of more than 65,536 columns, or whose columns run against the order of the rows. They run random refreshes and changes against a plain list of contributions.

## Speed
Every time in these tables is in milliseconds, on four cores with AVX-512. A product's time is always for one load pattern, so a call for many is divided by the number that it took. The machine was shared, and runs differed by up to half, or more where that's said.

`stet build bench/study.stet -o tmp/study && tmp/study 100800 2000` runs a study of a floating bridge, with 2,000 load patterns and two matrices of 100,800 rows. The shell has about 6.2 million entries, with six unknowns at each node, and the irregular mesh has about 3.6 million. These are the mean times.

| Matrix | `multiply_into` | `multiply` | `multiply_many_into`, 25 to 200 a call | `refresh` |
|-|-:|-:|-:|-:|
| Shell, F64 | 2.4 | 0.66 | 0.22 | 2.5 |
| Shell, F32 | 1.2 | 0.41 | 0.11 | 1.4 |
| Shell, Int | 1.4 | 0.49 | 0.19 | 2.1 |
| Irregular, F64 | 1.5 | 0.54 | 0.16 | 1.4 |
| Irregular, F32 | 1.2 | 0.42 | 0.08 | 0.8 |
| Irregular, Int | 1.4 | 0.48 | 0.14 | 1.3 |

The shell's F64 `multiply_into` varies most, and has taken from under 2 ms to over 6 ms. That matrix is the largest, so the likely cause is how much of it stays in a cache that the machine's other users share.

Packing takes 15 to 40 ms. With F64s, the whole study adds 63 MB to the caller's own memory for the shell, and 47 MB for the irregular mesh. bench/main.stet compares values of `max_move` with each other, and with a plain loop.

### What makes a product fast
A single product takes about as long as reading the matrix does, so the package stores as little as it can. These all help, and none changes a result:
- **Keep the columns near the diagonal.** Neighboring slices form *bands*, and a band that spans at most 65,536 columns stores each in 16 bits.
- **Keep the columns in blocks.** If a slice's rows have their columns in runs of 2, 3, 4 or 6 neighbors, only the first of each run is stored.
- **Keep integers below 2^31 in magnitude.** Such values take half the room, and such inputs multiply faster.
- **Have the columns advance with the rows, and have only a few long rows, whose columns are in order.** For many products, each busy core then needs scratch space only for the columns near its band, which is under 1 MB in the study. It needs more for a late row that reads an early column, as in a ring, or for a wide stretch of columns that no slice reads. At worst that's about the size of a full batch of inputs and outputs, even if you pass only two.
- **Choose a moderate `max_move`.** No row moves between bands, and bands are what the cores share in a single product or a refresh. A limit that lets the whole matrix be sorted leaves those to one core.

An input that's full of infinities or NaNs takes about three times as long, because a padded row that meets one is added up again.

### Adding
`stet build bench/adding.stet -o tmp/adding && tmp/adding 100800 500` compares adding with overwriting a second set of outputs and adding that by hand, with no check for overflow. For many products, the adding by hand uses all cores.

These are the study's matrices. The two programs were run in turn, five times each, and both tables give the median run. But this one gives the best time of several tries, and not the mean, so its numbers are a little lower. Its calls for many are lower still, since they take 500 patterns, which leaves the cores fewer partly empty batches.

| Matrix | `multiply_into` | Then added by hand | `add_product_onto` | `multiply_many_into` | Then added by hand | `add_products_onto` |
|-|-:|-:|-:|-:|-:|-:|
| Shell, F64 | 2.15 | 2.16 | 2.07 | 0.144 | 0.178 | 0.151 |
| Shell, F32 | 1.13 | 1.15 | 1.13 | 0.072 | 0.081 | 0.073 |
| Shell, Int | 1.26 | 1.31 | 1.33 | 0.140 | 0.167 | 0.163 |
| Irregular, F64 | 1.44 | 1.50 | 1.47 | 0.117 | 0.143 | 0.118 |
| Irregular, F32 | 1.15 | 1.17 | 1.19 | 0.055 | 0.072 | 0.061 |
| Irregular, Int | 1.27 | 1.34 | 1.31 | 0.109 | 0.141 | 0.132 |

If nearly all rows are empty, as a mooring's are, adding one product is several times as fast as doing it by hand. In these cases adding can be the slower way:
- If the rows have only a few entries, one product, or many of integers, can take up to about 15% longer.
- With many long rows, or a huge `max_move`, many products can take 15% to 25% longer.
- Padding could lose the sign of an output's -0 whose sum stays zero, so those rows are added up again, which takes up to about four times as long. So are the rows of a slice whose outputs hold a NaN, or in a call for many, infinities of both signs. Outputs of 0 don't cost that.

### Huge integers
An integer product is checked for overflow before it's computed. A quick bound clears a slice of eight rows, or a long row, if its largest entry, its length and the input's largest number multiply to less than 2^63. Any other is first added up exactly, on one core for each input, at about 3 ns an entry. So a *stiff support*, which is a huge entry that holds an unknown in place, slows only its own slice or long row, whether it was packed, assembled, refreshed or changed in. Its band's values also take twice the room.

`stet build bench/supports.stet -o tmp/supports && tmp/supports` times a banded matrix of 100,800 rows and 2.5 million entries of 3, with inputs of 999999 and supports of 10^12. These are the best times. They're for another matrix and from another day, so compare them only with each other.

| Case | `multiply` | `multiply_into` | `add_product_onto` | `multiply_many_into`, 100 a call | `add_products_onto`, 100 a call |
|-|-:|-:|-:|-:|-:|
| No support | 0.17 | 0.46 | 0.50 | 0.068 | 0.090 |
| One support | 0.18 | 0.46 | 0.52 | 0.067 | 0.095 |
| 40 supports | 0.23 | 0.56 | 0.61 | 0.081 | 0.11 |
| A support in every row | 7 | 7 | 7 | 1.7 | 1.75 |
| No support, and one 10^18 in each input | 9 | 9 | 9 | 2.2 | 2.25 |

Without AVX-512, or with a `max_move` that leaves the matrix one band, 40 supports can take about twice as long as none. Products are 15 to 50 times as slow if the bound clears few rows, as in the table's last two lines. That happens in two cases:
- Most slices have a huge entry, or so do long rows that have most of the entries.
- An input has a huge number anywhere, since that counts for every row. In a band whose entries are all below 2^31, the band's largest entry also counts for each of its slices. That only matters once an input times a row's length passes 2^32.

### Assembling and changing
`stet build bench/assembly.stet -o tmp/assembly && tmp/assembly 420` assembles a shell mesh of 100,800 rows, whose 9.7 million contributions make 5.4 million entries. These are the median times, with the default options. This too is another matrix, timed on another day. The memory is what the matrix adds to the caller's own lists, at its peak, and it keeps nearly all of that.

| Entries | Assembling | `refresh` | `change` of one element (576 contributions) | `multiply` | Memory |
|-|-:|-:|-:|-:|-:|
| F64 | 190 | 14 | 0.04 | 0.6 | 390 MB |
| F32 | 150 | 10 | 0.04 | 0.4 | 320 MB |
| Int | 180 | 16 | 0.11 | 0.5 | 380 MB |

Those contributions come element by element. If they're shuffled, assembling takes about twice as long, a refresh about 40 ms, and a change about 0.15 ms.

A change's time depends on the contributions of the entries that it touches, and not on the matrix's size. It leaves the values stored as a refresh would, so later products are as fast. Two things cost more:
- **Changing a large share is slow.** A change stays on one core, and finds each entry by itself. For more than about 2% of the contributions, `refresh` is faster, and for all of them it's about 50 times as fast.
- **An integer entry may cross 2^31 in magnitude.** If it's the first in its band to go above, or the last to come back, the band is packed again. That usually takes about 0.1 ms, but a `max_move` that leaves the matrix one band makes it as slow as a packed matrix's refresh.
