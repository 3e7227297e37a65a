// This file is only here for its proofs. Generic code is proved for the kinds of entry that
// something uses, so this uses every call with each kind.
import ./entry { Entry }
import ./sliced { Matrix, Options }

pub fn f64_calls(row_starts: [Int], columns: [u32], lists: [List<F64>], options: Options) {
  every_call(row_starts, columns, lists, options)
}

pub fn f32_calls(row_starts: [Int], columns: [u32], lists: [List<F32>], options: Options) {
  every_call(row_starts, columns, lists, options)
}

pub fn int_calls(row_starts: [Int], columns: [u32], lists: [List<Int>], options: Options) {
  every_call(row_starts, columns, lists, options)
}

fn every_call<T: Entry>(row_starts: [Int], columns: [u32], lists: [List<T>], options: Options) {
  [values, input, ..] = lists else return
  var matrix = Matrix<T>.from_csr(input.size, row_starts, columns, values, options)
  matrix.refresh(values)
  var output = matrix.multiply(input)
  matrix.multiply_into(input, edit output)
  _ = matrix.multiply_many(lists)
}
