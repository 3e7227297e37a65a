// States the rules of NOTES.md about assembled matrices, as proved.stet does for packed ones.
part of proved

pub data Contributions<T: Entry> {
  row_count: Int,
  column_count: Int,
  positions: Positions,
  values: List<T>,
}

spec fn Contributions.are_valid(self) -> Bool {
  Positions { rows, columns, is_symmetric } = @positions
  is_shape(@row_count, @column_count, rows, columns, is_symmetric)
    and @values.size == rows.size
    and are_inside(@row_count, @column_count, rows, columns, rows.size)
    and all_fit(@positions, @values)
}

spec fn Contributions.describe(self, matrix: AssembledMatrix<T>) -> Bool {
  matrix.is_of(@row_count, @column_count, @positions, @values)
}

// `merged` is what sorting and merging the contributions by hand gives.
spec fn Contributions.merge_to(self, merged: Csr<T>) -> Bool {
  merged.is_valid()
    and merged.row_count() == @row_count
    and merged.column_count == @column_count
    and is_summed(@positions, @values, merged.row_starts, merged.columns, merged.values)
}

fn Contributions.assemble(self, options: Options) -> AssembledMatrix<T> {
  Positions { rows, columns, is_symmetric } = @positions
  AssembledMatrix.from_contributions(
    @row_count, @column_count, rows, columns, @values, options, is_symmetric,
  )
}

// Rule 9: an assembled matrix has the layout and the answers of one that's packed from its sums.
fn assembled_is_like_packed<T: Entry>(
  given: Contributions<T>,
  merged: Csr<T>,
  options: Options,
  call: Call,
  input: [T],
) -> ProofOnly<Bool> {
  proved require given.merge_to(merged)
  claim succeeds == given.are_valid()
  claim if succeeds { result }

  assembled = given.assemble(options)
  packed =
    Matrix.from_csr(merged.column_count, merged.row_starts, merged.columns, merged.values, options)
  proof is_the_merged_one(assembled, given, merged)
  assembled_answer = answer_of(assembled, call, input)
  packed_answer = answer(packed, call, input)
  proof_only(
    identical(assembled_answer, packed_answer)
      and assembled.sliced_rows() == packed.sliced_rows()
      and assembled.long_rows() == packed.long_rows()
      and assembled.padding() == packed.padding()
      and assembled.farthest_move() == packed.farthest_move()
      and assembled.row_count() == packed.row_count()
      and assembled.column_count() == packed.column_count()
      and assembled.entry_count() == packed.entry_count()
  )
}

pub type Edit<T: Entry> = refresh(List<T>) | change(List<Int>, List<T>)

// `after` has the matrix's contributions, with the values that this edit asks for.
spec fn Edit.leads_to(self, after: Contributions<T>, matrix: AssembledMatrix<T>) -> Bool {
  matrix.is_of(after.row_count, after.column_count, after.positions, matrix.values())
    and match self {
      :refresh(values) => identical(after.values, values)
      :change(numbers, values) => numbers.size == values.size
        and (every number in numbers { 0 <= number < after.values.size })
        and identical(after.values, changed(matrix.values(), numbers, values, numbers.size))
    }
}

// Rule 6: a matrix that has had any calls before, and now one more, answers as one does that's
// newly assembled from the current values, even with other options.
fn edited_is_like_new<T: Entry>(
  edit matrix: AssembledMatrix<T>,
  step: Edit<T>,
  after: Contributions<T>,
  options: Options,
  call: Call,
  input: [T],
) -> ProofOnly<Bool> {
  proved require step.leads_to(after, matrix)
  claim if after.are_valid() { succeeds }
  claim if succeeds { result }

  match step {
    :refresh(values) => matrix.refresh(values)
    :change(numbers, values) => matrix.change(numbers, values)
  }

  new = after.assemble(options)
  proof same_contributions_same_sums(matrix, new, after, input)
  edited_answer = answer_of(matrix, call, input)
  new_answer = answer_of(new, call, input)
  proof_only(identical(edited_answer, new_answer))
}

fn answer_of<T: Entry>(assembled: AssembledMatrix<T>, call: Call, input: [T]) -> Answer<T> {
  claim is_answer(result, assembled.matrix(), input)
  claim never panics
  claim terminates

  inputs = List.filled(1, copy input)
  var outputs = List.filled(1, List<T>.filled(assembled.row_count(), 0))
  {
    match call {
      :multiply => outputs[0] = assembled.multiply(input)
      :multiply_into => assembled.multiply_into(input, edit outputs[0])
      :multiply_many => outputs = assembled.multiply_many(inputs)
      :multiply_many_into => assembled.multiply_many_into(inputs, edit outputs)
    }
  } catch e {
    return match e {
      Overflow(overflow) => :overflow(overflow.row)
      WrongSize(_) => :wrong_size
    }
  }

  :product(outputs[0])
}

pub fn int_assembly(
  given: Contributions<Int>,
  merged: Csr<Int>,
  options: Options,
  call: Call,
  input: [Int],
) -> ProofOnly<Bool> {
  proved require given.merge_to(merged)

  assembled_is_like_packed(given, merged, options, call, input)
}

pub fn int_edit(
  edit matrix: AssembledMatrix<Int>,
  step: Edit<Int>,
  after: Contributions<Int>,
  options: Options,
  call: Call,
  input: [Int],
) -> ProofOnly<Bool> {
  proved require step.leads_to(after, matrix)

  edited_is_like_new(edit matrix, step, after, options, call, input)
}

pub fn f64_assembly(
  given: Contributions<F64>,
  merged: Csr<F64>,
  options: Options,
  call: Call,
  input: [F64],
) -> ProofOnly<Bool> {
  proved require given.merge_to(merged)

  assembled_is_like_packed(given, merged, options, call, input)
}

pub fn f64_edit(
  edit matrix: AssembledMatrix<F64>,
  step: Edit<F64>,
  after: Contributions<F64>,
  options: Options,
  call: Call,
  input: [F64],
) -> ProofOnly<Bool> {
  proved require step.leads_to(after, matrix)

  edited_is_like_new(edit matrix, step, after, options, call, input)
}

pub fn f32_assembly(
  given: Contributions<F32>,
  merged: Csr<F32>,
  options: Options,
  call: Call,
  input: [F32],
) -> ProofOnly<Bool> {
  proved require given.merge_to(merged)

  assembled_is_like_packed(given, merged, options, call, input)
}

pub fn f32_edit(
  edit matrix: AssembledMatrix<F32>,
  step: Edit<F32>,
  after: Contributions<F32>,
  options: Options,
  call: Call,
  input: [F32],
) -> ProofOnly<Bool> {
  proved require step.leads_to(after, matrix)

  edited_is_like_new(edit matrix, step, after, options, call, input)
}
