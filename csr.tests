test "empty rows, unsorted columns and repeated columns are accepted" {
  check(3, [0, 0, 3, 3], [2, 0, 2])
  check(0, [0], [])
  check(max_columns, [0, 1], [0xffff_ffff])
}

expect check(-1, [0], []) fails :bad_column_count(-1)
expect check(4_294_967_297, [0], []) fails :bad_column_count(4_294_967_297)
expect check(3, [], []) fails :bad_row_start(0)
expect check(3, [1, 1], [0]) fails :bad_row_start(0)
expect check(3, [0, 2, 1, 2], [0, 1]) fails :bad_row_start(2)
expect check(3, [0, 9, 2], [0, 1]) fails :bad_row_start(1)
expect check(3, [0, 1], [0, 1]) fails :bad_row_start(1)
expect check(3, [0, 2], [2, 3]) fails :bad_column(1)
expect "{Malformed.bad_column(1)}" == "columns[1] is outside the matrix"
