test "contributions are grouped by row, then by column, then by number" {
  groups = Groups.new(4, Positions {
    rows: [2, 0, 2, 0, 2, 3],
    columns: [5, 1, 0, 1, 5, 5],
    is_symmetric: false,
  })

  expect groups.row_starts == [0, 1, 1, 3, 4] and groups.columns == [1, 0, 5, 5]
  expect List.filled_by(4, entry => copy groups.numbers_of(entry)) == [[1, 3], [2], [0, 4], [5]]
}

test "each entry has just the contributions at its position" (pairs: List<(u8, u8)>, size: u8) {
  count = 1 + size % 6
  rows = pairs.map(pair => u32(pair.0 % count))
  columns = pairs.map(pair => u32(pair.1 % count))
  is_symmetric = each(false, true)
  groups = Groups.new(count, Positions { rows, columns, is_symmetric })
  var entry = 0
  for row in 0..count {
    expect groups.row_starts[row] == entry
    for column in 0..count {
      numbers = List.filled_by(pairs.size, number => Size(number)).filter(number => {
        (rows[number] == row and columns[number] == column)
          or (is_symmetric and rows[number] == column and columns[number] == row)
      })

      if numbers.is_empty() { continue }
      expect groups.columns[entry] == column and groups.numbers_of(entry) == numbers
      entry += 1
    }
  }

  expect groups.row_starts[count..] == [entry] and groups.columns.size == entry
}

test "the counts go from 0 to 2^32" {
  check_shape(0, 0, [], [], false)
  check_shape(1 << 32, 1 << 32, [0xffff_ffff], [0xffff_ffff], false)
  check_inside(1 << 32, 1 << 32, [0xffff_ffff], [0xffff_ffff])
}

expect check_shape(-1, 0, [], [], false) fails :bad_row_count(-1)
expect check_shape(4_294_967_297, 0, [], [], false) fails :bad_row_count(4_294_967_297)
expect check_shape(0, -1, [], [], false) fails :bad_column_count(-1)
expect check_shape(0, 4_294_967_297, [], [], false) fails :bad_column_count(4_294_967_297)
expect check_shape(3, 4, [], [], true) fails :not_square(3, 4)
expect check_shape(2, 2, [0, 1], [0], false) fails :uneven_lists(2, 1)
expect check_inside(2, 3, [1, 2, 0], [2, 0, 3]) fails :outside(1)
expect check_inside(2, 3, [1, 0, 2], [2, 3, 0]) fails :outside(1)
expect "{BadContributions.not_square(3, 4)}" == "a symmetric matrix is square, and not 3 by 4"
expect "{BadContributions.outside(1)}" == "contribution 1 is outside the matrix"

expect "{BadContributions.uneven_lists(2, 1)}"
  == "the list of columns has a size of 1, and the list of rows has 2"

test "an entry is touched once, however many of its numbers are listed" {
  positions = Positions { rows: [2, 0, 1, 1], columns: [1, 0, 2, 1], is_symmetric: true }
  expect Groups.new(3, positions).touched_by([2, 1, 0, 2]).map(spot => (spot.row, spot.entry))
    == [(0, 0), (1, 2), (2, 3)]
}

expect check_numbers(3, [0, 2, 3, -1]) fails UnknownNumber { place: 2, number: 3 }
expect check_numbers(3, [-1, 3]) fails UnknownNumber { place: 0, number: -1 }

expect "{UnknownNumber { place: 1, number: 8 }}"
  == "numbers[1] is 8, and no contribution has that number"
