// A sparse matrix that's packed once, and then multiplied by many vectors.
//
//     matrix = Matrix<F64>.from_csr(3, [0, 2, 3], [0, 2, 1], [4.0, 1.0, 2.0])
//     product = matrix.multiply([1.0, 10.0, 100.0])  // [104.0, 20.0]
//
// assembled.stet has the matrix that's made from contributions.

pub module

part assembled

import parallel
import ./batches
import ./contributions { Groups, Positions, are_inside, is_shape }
import ./csr
import ./entry { Entry, differs_only_at }
import ./entry_sums { EntrySums }
import ./layout { Layout, has_each_row_once, is_best, usual_band_steps }
import ./magnitudes {
  Magnitude, is_all_small, largest_magnitude, largest_on_all_cores, largest_small,
}
import ./overflow
import ./peaks { Peaks }
import ./products
import ./specs/position_sums { all_fit, changed, is_first_misfit, is_summed }
import ./specs/row_sums
import ./split { default_longest_sliced, eight_means, lists_long_rows }
import ./starts { Mode, held_of }
import ./values { Values }

pub type Malformed = csr.Malformed

pub data Options {
  // No row is moved more than this many places. A higher limit can save padding, but rows that are
  // far apart usually read different parts of the input, so the cache helps less. 0 keeps the
  // order.
  max_move: Size = 256,
  // Rows with more entries than this stay out of the slices, and aren't counted as places. By
  // default it's eight times the mean length of the rows that have entries.
  longest_sliced: Size? = none,
}

// `input` and `output` hold the vector's position in a call for many, and 0 in a call for one. A
// new case would stop a caller's `match` from compiling, so add a new failure instead.
pub type Argument = values | input(Size) | output(Size) | outputs

// A list that was passed in doesn't have the size that the matrix calls for.
pub data WrongSize { argument: Argument, expected: Size, found: Size }

WrongSize is Shown {
  fn text(self) -> Text {
    name = match @argument {
      :values => "the list of values"
      :input(at) => "input {at}"
      :output(at) => "output {at}"
      :outputs => "the list of outputs"
    }

    "{name} has a size of {@found}, and should have {@expected}"
  }
}

// A row of an integer product doesn't fit in an Int, counting any number that it's added onto. This
// is the lowest such row, for the first input that has one.
pub data Overflow { input: Size, row: Size }

Overflow is Shown {
  fn text(self) -> Text { "row {@row} of product {@input} doesn't fit in 64 bits" }
}

// T is F64, F32 or Int.
pub type Matrix<T: Entry> { layout: Layout, values: Values<T> }
  claim @values.holds(@layout)

// Packs a matrix that's given as compressed sparse rows. Row r has the entries in
// `row_starts[r]..row_starts[r + 1]` of `columns` and `values`. A row's columns may be in any
// order, and may repeat.
pub fn Matrix.from_csr(
  column_count: Int,
  row_starts: [Int],
  columns: [u32],
  values: [T],
  options: Options = Options {},
) -> Matrix<T> fails Malformed | WrongSize {
  spec row_count = row_starts.size - 1
  spec longest_sliced = if options.longest_sliced is some(limit) {
    Int(limit)
  } else {
    eight_means(row_starts)
  }

  claim succeeds
    == (csr.is_well_formed(column_count, row_starts, columns) and values.size == columns.size)
  claim if fails Malformed(fault) { fault.is_true_of(column_count, row_starts, columns) }
  claim if fails WrongSize(wrong) { wrong.is_about(:values, columns.size, values.size) }
  claim if succeeds { result.farthest_move() <= options.max_move }
  claim if succeeds {
    has_each_row_once(result.sliced_rows() + result.long_rows(), row_count)
  }

  claim if succeeds {
    lists_long_rows(result.long_rows(), row_starts, row_count, longest_sliced)
  }

  claim if succeeds {
    is_best(
      result.sliced_rows(),
      result.padding(),
      result.farthest_move(),
      row_starts,
      longest_sliced,
      options.max_move,
    )
  }

  claim if succeeds {
    result.is_csr(column_count, row_starts, columns, values)
      and result.row_count() == row_count
      and result.column_count() == column_count
      and result.entry_count() == values.size
  }

  // Choosing the order halves the rows at each level of its recursion, so it goes at most 53 deep.
  claim never panics except ["deep recursion"]
  claim terminates

  csr.check(column_count, row_starts, columns)
  check_size(:values, columns.size, values.size)

  Matrix.pack(column_count, row_starts, columns, values, options, usual_band_steps)
}

// Tests pass a small `band_steps`, so that a small matrix has many bands.
internal inline fn Matrix.pack(
  column_count: Size,
  row_starts: [Int],
  columns: [u32],
  values: [T],
  options: Options,
  band_steps: Size,
) -> Matrix<T> {
  proved require csr.is_well_formed(column_count, row_starts, columns) and csr.has_rows(row_starts)
  proved require values.size == columns.size

  longest_sliced = options.longest_sliced else default_longest_sliced(row_starts)
  layout =
    Layout.new(column_count, row_starts, columns, options.max_move, longest_sliced, band_steps)
  Matrix { values: Values.new(layout, values), layout }
}

// Replaces every value, and keeps the layout. `values` is in the order that `from_csr` was given.
pub fn Matrix.refresh(edit self, values: [T]) fails WrongSize {
  claim succeeds == (values.size == (old self).entry_count())
  claim if fails WrongSize(wrong) { wrong.is_about(:values, @entry_count(), values.size) }
  claim if succeeds { identical(@values.given, values) }
  claim identical(@layout, old @layout)
  claim if fails { identical(self, old self) }
  claim never panics
  claim terminates

  check_size(:values, @entry_count(), values.size)
  @values.refresh(@layout, values)
}

// Like a refresh in which only one entry differs. `place` is its row's in `Layout.places`.
fn Matrix.set(edit self, row: Size, place: Size, entry: Size, peaks: Peaks, values: [T]) {
  proved require not T.is_integer or peaks.covers(values)
  proved require differs_only_at(values, @values.given, entry)
  proved require @layout.is_place(row, place) and csr.is_in_row(@layout.row_starts, row, entry)
  claim identical(@values.given, values) and identical(@layout, old @layout)
  claim never panics

  @values.set(@layout, row, place, entry, peaks, values)
}

// Gives back the speed that `set` in these rows may have cost a matrix of integers.
fn Matrix.tighten(edit self, rows: [Size], peaks: Peaks, values: [T]) {
  proved require T.is_integer and identical(@values.given, values) and peaks.covers(values)
  proved require every row in rows { row < @layout.row_starts.size - 1 }
  claim identical(@values.given, values) and identical(@layout, old @layout)
  claim never panics

  @values.tighten(@layout, rows, peaks, values)
}

pub fn Matrix.row_count(self) -> Size {
  claim never panics

  @layout.row_count()
}

pub fn Matrix.column_count(self) -> Size { @layout.column_count }

pub fn Matrix.entry_count(self) -> Size {
  claim never panics

  @layout.entry_count()
}

// The number of places in the slices that hold no entry.
pub fn Matrix.padding(self) -> Size {
  claim never panics

  @layout.padding()
}

// The most places that any row was moved, which is at most `Options.max_move`.
pub fn Matrix.farthest_move(self) -> Size { @layout.farthest_move }

// The rows in the order that they're stored. Each eight make a slice.
pub fn Matrix.sliced_rows(self) -> [Size] { @layout.sliced_rows }

// The rows that were too long for a slice, in their original order.
pub fn Matrix.long_rows(self) -> List<Size> {
  claim never panics

  @layout.long_rows.map(long => long.row)
}

// Returns the matrix times `input`, with a number for each row, in the original order. It uses
// several cores.
pub fn Matrix.multiply(self, input: [T]) -> List<T> fails WrongSize | Overflow {
  claim succeeds == @can_multiply(input, @row_count())
  claim if fails Overflow { input: named, row } { named == 0 and @overflows_first_at(row, input) }
  claim if fails WrongSize(wrong) { @is_wrong_size(wrong, 0, input, @row_count()) }
  claim if succeeds { @is_product(input, result) }
  claim never panics
  claim terminates

  is_small = @check_product(0, input, @row_count(), :overwrite, [], largest_on_all_cores)
  var output = List<T>.filled(@row_count(), 0)
  products.multiply_one_on_all_cores(@layout, @values, input, is_small, :overwrite, edit output)
  output
}

// Like `multiply`, but overwrites `output` and allocates nothing, which keeps it to one core. A
// failure leaves `output` as it was.
pub fn Matrix.multiply_into(self, input: [T], edit output: [T]) fails WrongSize | Overflow {
  claim succeeds == @can_multiply(input, output.size)
  claim if fails Overflow { input: named, row } { named == 0 and @overflows_first_at(row, input) }
  claim if fails WrongSize(wrong) { @is_wrong_size(wrong, 0, input, output.size) }
  claim if succeeds { @is_product(input, output) }
  claim if fails { identical(output, old output) }
  claim never panics
  claim terminates
  claim never allocates

  is_small = @check_product(0, input, output.size, :overwrite, [], largest_magnitude)
  products.multiply_one(@layout, @values, input, is_small, :overwrite, edit output)
}

// Like `multiply_into`, but each row's sum starts from the number that `output` holds for it. With
// integers, only that total has to fit.
pub fn Matrix.add_product_onto(self, input: [T], edit output: [T]) fails WrongSize | Overflow {
  claim succeeds == @can_add(input, old output)
  claim if fails Overflow { input: named, row } {
    named == 0 and @total_overflows_first_at(row, input, old output)
  }

  claim if fails WrongSize(wrong) { @is_wrong_size(wrong, 0, input, output.size) }
  claim if succeeds { @is_total(input, old output, output) }
  claim if fails { identical(output, old output) }
  claim never panics
  claim terminates
  claim never allocates

  is_small = @check_product(0, input, output.size, :add, output, largest_magnitude)
  products.multiply_one(@layout, @values, input, is_small, :add, edit output)
}

// Returns the product with each input. It takes them 8 or 16 at a time, and uses several cores.
pub fn Matrix.multiply_many(self, inputs: [List<T>]) -> List<List<T>> fails WrongSize | Overflow {
  claim succeeds == (every input in inputs { @can_multiply(input, @row_count()) })
  claim if fails Overflow { input: named, row } { @is_first_to_overflow(named, row, inputs) }
  claim if fails WrongSize(wrong) {
    any at, input in inputs { @is_wrong_size(wrong, at, input, @row_count()) }
  }

  claim if succeeds { @are_products(inputs, result) }
  claim never panics
  claim terminates

  // The check comes first, since wrong inputs may call for more outputs than memory can hold.
  are_small = @check_products(inputs, List.filled(inputs.size, @row_count()), :overwrite, [])
  var outputs = parallel.filled_by(inputs.size, _ => List<T>.filled(@row_count(), 0))
  batches.multiply_many(@layout, @values, inputs, are_small, :overwrite, edit outputs)
  outputs
}

// Like `multiply_many`, but overwrites `outputs`. A failure leaves all of them as they were.
pub fn Matrix.multiply_many_into(self, inputs: [List<T>], edit outputs: [List<T>])
    fails WrongSize | Overflow {
  claim succeeds
    == (inputs.size == outputs.size
      and every at, input in inputs { @can_multiply(input, (old outputs)[at].size) })
  claim if fails Overflow { input: named, row } { @is_first_to_overflow(named, row, inputs) }
  claim if fails WrongSize(wrong) {
    if inputs.size != outputs.size {
      wrong.is_about(:outputs, inputs.size, outputs.size)
    } else {
      any at, input in inputs { @is_wrong_size(wrong, at, input, outputs[at].size) }
    }
  }

  claim if succeeds { @are_products(inputs, outputs) }
  claim if fails { identical(outputs, old outputs) }
  claim never panics
  claim terminates

  check_size(:outputs, inputs.size, outputs.size)
  are_small = @check_products(inputs, outputs.map(output => output.size), :overwrite, [])
  batches.multiply_many(@layout, @values, inputs, are_small, :overwrite, edit outputs)
}

// Like `multiply_many_into`, but adds each product onto the output at its position, as
// `add_product_onto` does.
pub fn Matrix.add_products_onto(self, inputs: [List<T>], edit outputs: [List<T>])
    fails WrongSize | Overflow {
  claim succeeds
    == (inputs.size == outputs.size
      and every at, input in inputs { @can_add(input, (old outputs)[at]) })
  claim if fails Overflow { input: named, row } {
    @is_first_total_to_overflow(named, row, inputs, old outputs)
  }

  claim if fails WrongSize(wrong) {
    if inputs.size != outputs.size {
      wrong.is_about(:outputs, inputs.size, outputs.size)
    } else {
      any at, input in inputs { @is_wrong_size(wrong, at, input, outputs[at].size) }
    }
  }

  claim if succeeds {
    every at, input in inputs { @is_total(input, (old outputs)[at], outputs[at]) }
  }

  claim if fails { identical(outputs, old outputs) }
  claim never panics
  claim terminates

  check_size(:outputs, inputs.size, outputs.size)
  are_small = @check_products(inputs, outputs.map(output => output.size), :add, outputs)
  batches.multiply_many(@layout, @values, inputs, are_small, :add, edit outputs)
}

// Returns whether the inputs are all small integers. Only integers have to be read to be checked,
// so only they are worth sharing among the cores.
fn Matrix.check_products(
  self,
  inputs: [List<T>],
  output_sizes: [Size],
  mode: Mode,
  held: [List<T>],
) -> Bool fails WrongSize | Overflow {
  proved require inputs.size == output_sizes.size
  proved require mode == :overwrite
    or (held.size == inputs.size and every at, own in held { own.size == output_sizes[at] })
  claim succeeds
    == (every at, input in inputs { @can_take(input, output_sizes[at], mode, held_of(held, at)) })

  claim if fails Overflow { input: named, row } {
    @is_first_overflow_among(named, row, inputs, mode, held)
  }

  claim if fails WrongSize(wrong) {
    any at, input in inputs { @is_wrong_size(wrong, at, input, output_sizes[at]) }
  }

  claim if succeeds and result {
    every input in inputs { is_all_small(input) }
  }

  claim never panics

  if not T.is_integer {
    for at, input in inputs {
      _ = @check_product(
        at,
        input,
        output_sizes[at],
        mode,
        mode.held_in(held, at),
        largest_magnitude,
      )
    }

    return false
  }

  parallel
    .filled_by(
      inputs.size,
      at => @check_product(
        at,
        inputs[at],
        output_sizes[at],
        mode,
        mode.held_in(held, at),
        largest_magnitude,
      ),
    )
    .all(is_small => is_small)
}

// Returns whether the input is all small integers. `held` is what the output holds, which only
// adding reads.
fn Matrix.check_product(
  self,
  at: Size,
  input: [T],
  output_size: Size,
  mode: Mode,
  held: [T],
  largest_of: fn([T]) -> Magnitude,
) -> Bool fails WrongSize | Overflow {
  // This can't be a `proved require`. An importer proves the closure in `check_products` without
  // that function's facts, and so couldn't meet it. `never panics` still shows that it holds.
  require mode == :overwrite or held.size == output_size
  claim succeeds == @can_take(input, output_size, mode, held)
  claim if fails Overflow { input: named, row } {
    named == at and @is_first_overflow(row, input, mode, held)
  }

  claim if fails WrongSize(wrong) { @is_wrong_size(wrong, at, input, output_size) }
  claim if succeeds and result { is_all_small(input) }
  claim never panics

  check_size(:input(at), @column_count(), input.size)
  check_size(:output(at), @row_count(), output_size)
  largest = largest_of(input)
  if overflow.first_row(@layout, @values, input, largest, mode, held) is some(row) {
    fail Overflow { input: at, row }
  }

  T.is_integer and largest <= largest_small
}

fn check_size(argument: Argument, expected: Size, found: Size) fails WrongSize {
  if found != expected { fail WrongSize { argument, expected, found } }
}

// The matrix is the one that these arrays give.
pub spec fn Matrix.is_csr(
  self,
  column_count: Int,
  row_starts: [Int],
  columns: [u32],
  values: [T],
) -> Bool {
  @layout.column_count == column_count
    and @layout.row_starts == row_starts
    and @layout.columns == columns
    and identical(@values.given, values)
}

pub spec fn Matrix.has_sizes(self, input: [T], output_size: Int) -> Bool {
  input.size == @layout.column_count and output_size == @layout.row_starts.size - 1
}

// It names this list, and gives these two sizes, which differ.
pub spec fn WrongSize.is_about(self, argument: Argument, expected: Int, found: Int) -> Bool {
  @argument == argument and @expected == expected and @found == found and found != expected
}

// `wrong` is true of the input or the output at this position.
pub spec fn Matrix.is_wrong_size(
  self,
  wrong: WrongSize,
  at: Size,
  input: [T],
  output_size: Int,
) -> Bool {
  wrong.is_about(:input(at), @layout.column_count, input.size)
    or wrong.is_about(:output(at), @layout.row_starts.size - 1, output_size)
}

pub spec fn Matrix.are_products(self, inputs: [List<T>], outputs: [List<T>]) -> Bool {
  outputs.size == inputs.size and every at, input in inputs { @is_product(input, outputs[at]) }
}

// The rest of the terms come in pairs. The first of each is for a product that overwrites, whose
// sums start from 0. The second is for one that's added. A row's *total* is its sum when that
// starts from the number that the output `held` for it.

// What a plain loop over the matrix's arrays gives for one row. Integers wrap here.
pub spec fn Matrix.row_sum(self, input: [T], row: Int) -> T {
  @result_for(row, input, :overwrite, [])
}

pub spec fn Matrix.row_total(self, input: [T], held: [T], row: Int) -> T {
  @result_for(row, input, :add, held)
}

internal spec fn Matrix.result_for(self, row: Int, input: [T], mode: Mode, held: [T]) -> T {
  row_sums.row_sum(@layout, @values.given, input, row, mode.start_of(held, row))
}

// The row's true result fits in an Int, or it's a row of floats.
pub spec fn Matrix.row_fits(self, input: [T], row: Int) -> Bool {
  @result_fits(row, input, :overwrite, [])
}

pub spec fn Matrix.total_fits(self, input: [T], held: [T], row: Int) -> Bool {
  @result_fits(row, input, :add, held)
}

internal spec fn Matrix.result_fits(self, row: Int, input: [T], mode: Mode, held: [T]) -> Bool {
  overflow.row_fits(@layout, @values.given, input, mode, held, row)
}

// The sizes are right, and every row fits.
pub spec fn Matrix.can_multiply(self, input: [T], output_size: Int) -> Bool {
  @can_take(input, output_size, :overwrite, [])
}

pub spec fn Matrix.can_add(self, input: [T], held: [T]) -> Bool {
  @can_take(input, held.size, :add, held)
}

spec fn Matrix.can_take(self, input: [T], output_size: Int, mode: Mode, held: [T]) -> Bool {
  @has_sizes(input, output_size) and overflow.all_fit(@layout, @values.given, input, mode, held)
}

// Each row of `output` is what a plain loop over the matrix's arrays gives.
pub spec fn Matrix.is_product(self, input: [T], output: [T]) -> Bool {
  products.is_plain_product(output, @layout, @values.given, input, :overwrite, [])
}

pub spec fn Matrix.is_total(self, input: [T], held: [T], output: [T]) -> Bool {
  products.is_plain_product(output, @layout, @values.given, input, :add, held)
}

// This is the lowest row that doesn't fit.
pub spec fn Matrix.overflows_first_at(self, row: Int, input: [T]) -> Bool {
  @is_first_overflow(row, input, :overwrite, [])
}

pub spec fn Matrix.total_overflows_first_at(self, row: Int, input: [T], held: [T]) -> Bool {
  @is_first_overflow(row, input, :add, held)
}

spec fn Matrix.is_first_overflow(self, row: Int, input: [T], mode: Mode, held: [T]) -> Bool {
  input.size == @layout.column_count
    and overflow.is_first_overflow(row, @layout, @values.given, input, mode, held)
}

// That's so for the input at this position, and every row fits for the earlier ones.
pub spec fn Matrix.is_first_to_overflow(self, at: Int, row: Int, inputs: [List<T>]) -> Bool {
  @is_first_overflow_among(at, row, inputs, :overwrite, [])
}

pub spec fn Matrix.is_first_total_to_overflow(
  self,
  at: Int,
  row: Int,
  inputs: [List<T>],
  held: [List<T>],
) -> Bool {
  @is_first_overflow_among(at, row, inputs, :add, held)
}

spec fn Matrix.is_first_overflow_among(
  self,
  at: Int,
  row: Int,
  inputs: [List<T>],
  mode: Mode,
  held: [List<T>],
) -> Bool {
  0 <= at < inputs.size
    and @is_first_overflow(row, inputs[at], mode, held_of(held, at))
    and every earlier in 0..at {
      overflow.all_fit(@layout, @values.given, inputs[earlier], mode, held_of(held, earlier))
    }
}
