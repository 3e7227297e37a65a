fn band_of(rows: [List<u32>], column_count: Size) -> Band {
  var runs = List<Run>(), columns = List<u32>()
  for row in rows {
    runs.push(Run { start: columns.size, size: row.size })
    columns.extend(row)
  }

  Band.new(Span { start: 0, end: rows.size }, runs, columns, column_count)
}

fn block_for(rows: [List<u32>], column_count: Size) -> Size {
  band_of(rows, column_count).slices[0].block.size
}

test "a slice gets the largest blocks that all of its rows have" {
  expect block_for([[0, 1, 2, 3, 4, 5, 20, 21], [9], []], 99) == 6
  expect block_for([[0, 1, 2, 3, 4, 5], [0, 1, 2, 7, 8, 9]], 99) == 3
  expect block_for([[0, 1, 2, 3, 9, 10]], 99) == 4
  expect block_for([[0, 1, 2, 3, 4, 5], [0, 1, 7, 8]], 99) == 2
  expect block_for([[0, 1, 2, 3, 4, 5], [1, 0]], 99) == 1
}

test "there are no blocks where a vector's load would pass the end of the input" {
  expect block_for([[2, 3]], 10) == 2
  expect block_for([[3, 4]], 10) == 1
}

test "columns don't count as neighbors by wrapping around" {
  expect block_for([[0xffff_ffff, 0]], 1 << 32) == 1
}
