// Tests which mistake a refused call names, that it changes nothing, and that it takes little
// memory.
import sim
import tasks
import ./entry { Entry }
import ./helpers { refusal, two_by_three }
import ./sliced { Matrix, Overflow, WrongSize }

test "arrays that aren't a matrix are refused" {
  expect Matrix<F64>.from_csr(1, [0, 1], [1], [1.0]) fails :bad_column(0)
  expect Matrix<F64>.from_csr(1, [0, 1], [0], []) fails WrongSize { argument: :values, .. }
}

test "of several mistakes in packing, the first is named" {
  expect refusal(() => Matrix<Int>.from_csr(3, [0, 2, 1, 2], [0, 9], [1]))
    == "row_starts[2] is wrong: they go from 0 to the number of entries, and never fall"
  expect refusal(() => Matrix<Int>.from_csr(3, [0, 1, 1, 2], [0, 9], [1]))
    == "columns[1] is outside the matrix"
  expect refusal(() => Matrix<Int>.from_csr(3, [0, 1, 1, 2], [0, 2], [1]))
    == "the list of values has a size of 1, and should have 2"
}

test "a refresh with the wrong number of values changes nothing" {
  var matrix = two_by_three(n => F64(n))
  expect matrix.refresh(List.filled(each(0, 2, 4), 9.0)) fails WrongSize { expected: 3, .. }
  expect matrix.multiply([1.0, 10.0, 100.0]) == [104.0, 20.0]
}

test "a vector of the wrong size is refused, and the output is left alone" {
  var output: List<F64> = [7.0, 7.0]
  expect two_by_three(n => F64(n)).multiply_into([1.0; 4], edit output) fails WrongSize {
    argument: :input(0),
    expected: 3,
    found: 4,
  }

  expect two_by_three(n => F64(n)).multiply_into([1.0; 3], edit output[..1]) fails WrongSize {
    argument: :output(0),
    expected: 2,
    found: 1,
  }

  expect output == [7.0, 7.0]
}

fn expect_wrong_output<T: Entry>(number: fn(Int) -> T) {
  var output = [5, -7, 9].map(number)
  expect two_by_three(number)
    .add_product_onto([1, 10, 100].map(number), edit output) fails WrongSize {
      argument: :output(0),
      expected: 2,
      found: 3,
    }

  expect output == [5, -7, 9].map(number)
}

test "nothing is added onto an output of the wrong size" {
  expect_wrong_output(n => n)
  expect_wrong_output(n => F64(n))
  expect_wrong_output(n => F32(n))
}

test "one bad vector among many is named, and no output changes" {
  matrix = Matrix<Int>.from_csr(1, [0, 1, 2], [0, 0], [1, 2])
  var inputs = List.filled(12, List.filled(1, 5)), outputs = List.filled(12, List.filled(2, 99))
  expect matrix.multiply_many_into(inputs[..11], edit outputs) fails WrongSize {
    argument: :outputs,
    expected: 11,
    found: 12,
  }

  inputs[11] = [1 << 62]
  expect matrix.multiply_many_into(inputs, edit outputs) fails Overflow { input: 11, row: 1 }
  inputs[10] = []
  expect matrix.multiply_many_into(inputs, edit outputs) fails WrongSize {
    argument: :input(10),
    expected: 1,
    found: 0,
  }

  outputs[9].push(99)
  expect matrix.multiply_many_into(inputs, edit outputs) fails WrongSize {
    argument: :output(9),
    expected: 2,
    found: 3,
  }

  expect outputs.all(output => output.all(number => number == 99))
}

fn expect_wrong_lists<T: Entry>(number: fn(Int) -> T) {
  (matrix, input) = (two_by_three(number), [1, 10, 100].map(number))
  held = [[5, -7].map(number), [6, 8].map(number), [5, -7, 9].map(number)]
  var outputs = copy held
  expect matrix.add_products_onto([input, input], edit outputs[..1]) fails WrongSize {
    argument: :outputs,
    expected: 2,
    found: 1,
  }

  expect matrix.add_products_onto([input, [1, 10].map(number)], edit outputs[..2]) fails WrongSize {
    argument: :input(1),
    expected: 3,
    found: 2,
  }

  expect matrix.add_products_onto([input, input, input], edit outputs) fails WrongSize {
    argument: :output(2),
    expected: 2,
    found: 3,
  }

  expect outputs == held
}

test "if one size among many is wrong, no product is added" {
  expect_wrong_lists(n => n)
  expect_wrong_lists(n => F64(n))
  expect_wrong_lists(n => F32(n))
}

test "if one total among many doesn't fit, the first is named, and no product is added" {
  var held = List.filled(20, List.filled(2, 5))
  (held[11][1], held[19][0]) = (Int.max_value() - 1, Int.max_value())
  var outputs = copy held
  expect two_by_three(n => n)
    .add_products_onto(List.filled(20, List.filled(3, 1)), edit outputs) fails Overflow {
      input: 11,
      row: 1,
    }

  expect outputs == held
}

fn many_onto_zeros(inputs: [List<Int>], output_sizes: [Int], is_added: Bool) {
  matrix = Matrix<Int>.from_csr(1, [0, 1], [0], [2])
  var outputs = output_sizes.map(size => List.filled(size, 0))
  if is_added {
    matrix.add_products_onto(inputs, edit outputs)
  } else {
    matrix.multiply_many_into(inputs, edit outputs)
  }
}

test "among many, the count of outputs is named first, and then the first position's mistake" {
  is_added = each(false, true)
  expect many_onto_zeros([[1 << 62], [1, 2]], [1, 1], is_added) fails Overflow { input: 0, row: 0 }
  expect many_onto_zeros([[1, 2], [1 << 62]], [1, 1], is_added) fails WrongSize {
    argument: :input(0),
    expected: 1,
    found: 2,
  }

  expect many_onto_zeros([[1, 2]], [2, 2], is_added) fails WrongSize { argument: :outputs, .. }
  expect many_onto_zeros([[1, 2]], [2], is_added) fails WrongSize { argument: :input(0), .. }
  expect many_onto_zeros([[1 << 62]], [0], is_added) fails WrongSize { argument: :output(0), .. }
}

expect "{WrongSize { argument: :input(3), expected: 5, found: 4 }}"
  == "input 3 has a size of 4, and should have 5"

expect "{Overflow { input: 2, row: 7 }}" == "row 7 of product 2 doesn't fit in 64 bits"

test "inputs that are passed the wrong way round are refused without filling memory" {
  size = 2000
  matrix = Matrix<F64>.from_csr(size, List.filled(size + 1, 0), [], [])

  // Three patterns, as a list for each column. Their products would take 32 MB.
  inputs = List.filled(size, List.filled(3, 1.0))
  limits = tasks.Limits { memory: 1 << 20 }
  expect tasks.isolated(limits, () => matrix.multiply_many(inputs)) fails WrongSize {
    argument: :input(0),
    expected: 2000,
    found: 3,
  }
}

type Mistake = short_list | long_list | too_large
type Refusable = from_csr | multiply | multiply_many | multiply_many_into

// The calls that aren't here are `multiply_into`, which never allocates, and `refresh`, which would
// need a copy of the matrix inside the limit.
test "a refused call takes less memory than one product would" (call: Refusable, mistake: Mistake) {
  // The one entry is in the last row.
  row_count = 2048
  row_starts = List.filled(row_count, 0) + [1]
  matrix = Matrix<Int>.from_csr(1, row_starts, [0], [2])
  wrong: List<Int> = match mistake {
    :short_list => []
    :long_list => [1, 1]
    :too_large => [1 << 62]
  }

  var inputs = List.filled(1 + Sim.below(20), List.filled(1, 1))
  inputs[Sim.below(inputs.size)] = wrong
  is_refused = tasks.isolated(tasks.Limits { memory: 8 * row_count - 1 }, () => {
    {
      match call {
        :from_csr if mistake == :too_large => _ = Matrix<Int>.from_csr(1, row_starts, [1], [2])
        :from_csr => _ = Matrix<Int>.from_csr(1, row_starts, [0], wrong)
        :multiply => _ = matrix.multiply(wrong)
        :multiply_many => _ = matrix.multiply_many(inputs)
        :multiply_many_into => {
          var outputs = inputs.map(_ => List<Int>())
          matrix.multiply_many_into(inputs, edit outputs)
        }
      }

      false
    } catch _ {
      true
    }
  })

  expect is_refused
}
