// The terms for the claims of Groups, and the lemmas that give other modules those facts.
part of contributions

// Each contribution, and each mirror of one, is in one of these rows.
pub spec fn Positions.fit_rows(self, row_count: Int) -> Bool {
  @rows.size == @columns.size and 0 <= row_count <= 1 << 32 and every number, row in @rows {
    row < row_count and (not @is_symmetric or @columns[number] < row_count)
  }
}

spec fn Positions.counts_in(self, number: Int, row: Int) -> Bool {
  0 <= number < min(@rows.size, @columns.size)
    and (@rows[number] == row or (@is_symmetric and @columns[number] == row))
}

spec fn Positions.column_of(self, row: Int, number: Int) -> Int {
  if not 0 <= number < min(@rows.size, @columns.size) { return 0 }
  if @is_symmetric and @rows[number] != row { @rows[number] } else { @columns[number] }
}

// Those of the first `count` contributions that count in a row.
spec fn Positions.numbers_in(self, row: Int, count: Size) -> [Size] {
  claim result.size <= count
  claim every number in result { number < count and @counts_in(number, row) }
  claim every number in 0..count { not @counts_in(number, row) or result.has(number) }
  claim every at in 0..result.size {
    every earlier in 0..at { result[earlier] < result[at] }
  }

  decreases count

  if count == 0 { return [] }

  last: Size = count - 1
  if @counts_in(last, row) { @numbers_in(row, last) + [last] } else { @numbers_in(row, last) }
}

proof fn Positions.later_numbers_add(self, row: Int, count: Size, more: Size) {
  require count <= more
  claim @numbers_in(row, count).size <= @numbers_in(row, more).size
  decreases more

  if count < more { @later_numbers_add(row, count, more - 1) }
}

spec fn Positions.are_row_bounds(self, bounds: [Int], row_count: Int) -> Bool {
  bounds.size == row_count + 1
    and row_count >= 0
    and bounds[0] == 0
    and is_rising(bounds, 2 * @rows.size)
    and every row in 0..row_count {
      bounds[row + 1] == bounds[row] + @numbers_in(row, @rows.size).size
    }
}

// These are the row's contributions, by column and then by number.
spec fn Positions.is_sorted_row(self, numbers: [Size], row: Int) -> Bool {
  opaque

  (every number in numbers { @counts_in(number, row) })
    and (every number in 0..@rows.size { not @counts_in(number, row) or numbers.has(number) })
    and every at in 0..numbers.size {
      every earlier in 0..at {
        @column_of(row, numbers[earlier]) < @column_of(row, numbers[at])
          or (@column_of(row, numbers[earlier]) == @column_of(row, numbers[at])
            and numbers[earlier] < numbers[at])
      }
    }
}

// These are all of the contributions at a position, in order of number, and there is one.
pub spec fn Positions.is_group(self, numbers: [Size], row: Int, column: Int) -> Bool {
  opaque

  numbers.size > 0
    and (every number in numbers { @is_at(number, row, column) })
    and (every number in 0..@rows.size { not @is_at(number, row, column) or numbers.has(number) })
    and every at in 0..numbers.size {
      every earlier in 0..at { numbers[earlier] < numbers[at] }
    }
}

spec fn group_in(numbers: [Size], starts: [Int], entry: Int) -> [Size] {
  if not 0 <= entry < starts.size - 1 { return [] }
  if not 0 <= starts[entry] <= starts[entry + 1] <= numbers.size { return [] }
  numbers[starts[entry]..starts[entry + 1]]
}

// The contributions that an entry has.
pub spec fn Groups.group(self, entry: Int) -> [Size] { group_in(@numbers, @starts, entry) }

// The entries in `first..last` are groups of the row, and their columns rise.
spec fn Positions.has_entries(
  self,
  row: Int,
  first: Int,
  last: Int,
  columns: [u32],
  starts: [Int],
  numbers: [Size],
) -> Bool {
  0 <= first <= last <= columns.size and every entry in first..last {
    @is_group(group_in(numbers, starts, entry), row, columns[entry])
      and every earlier in first..entry { columns[earlier] < columns[entry] }
  }
}

// They're also all of the row's groups.
spec fn Positions.has_row(
  self,
  row: Int,
  first: Int,
  last: Int,
  columns: [u32],
  starts: [Int],
  numbers: [Size],
) -> Bool {
  @has_entries(row, first, last, columns, starts, numbers) and every number in 0..@rows.size {
    not @counts_in(number, row)
      or any entry in first..last { columns[entry] == @column_of(row, number) }
  }
}

// A new column starts here, in a row that starts at `row_start`.
spec fn Positions.is_cut(self, numbers: [Size], row: Int, row_start: Int, at: Int) -> Bool {
  at == row_start
    or (0 < at < numbers.size and @column_of(row, numbers[at - 1]) < @column_of(row, numbers[at]))
}

// A whole run of one column in a sorted row is that position's group.
proof fn Positions.run_is_a_group(
  self,
  numbers: [Size],
  row: Int,
  row_start: Int,
  start: Int,
  end: Int,
  row_end: Int,
) {
  spec column = @column_of(row, numbers[start])

  require 0 <= row_start <= start < end <= row_end <= numbers.size
  require @is_sorted_row(numbers[row_start..row_end], row)
    and @is_cut(numbers, row, row_start, start)
  require @column_of(row, numbers[end - 1]) == column
  require end == row_end or @column_of(row, numbers[end]) != column

  claim @is_group(numbers[start..end], row, column)
  claim every at in start..end { @column_of(row, numbers[at]) == column }
  claim end == row_end or column < @column_of(row, numbers[end])
}

// There's a spot for each entry that has one of these contributions.
spec fn Groups.has_spots_for(self, spots: [Spot], numbers: [Int]) -> Bool {
  every number in numbers {
    every row in 0..@row_starts.size - 1 {
      not @positions.counts_in(number, row) or any spot in spots {
        spot.row == row
          and spot.entry < @columns.size
          and @columns[spot.entry] == @positions.column_of(row, number)
      }
    }
  }
}

// The spots are in order, and no entry that isn't among them has one of these contributions.
pub spec fn Groups.are_touched(self, spots: [Spot], numbers: [Int]) -> Bool {
  (every spot in spots { is_in_row(@row_starts, spot.row, spot.entry) })
    and (every at in 0..spots.size {
      every earlier in 0..at { spots[earlier].entry <= spots[at].entry }
    })
    and every entry in 0..@columns.size {
      (any spot in spots { spot.entry == entry })
        or every number in @group(entry) { not numbers.has(number) }
    }
}

// Returns the row that an entry is in.
pub spec fn Groups.row_of(self, entry: Int) -> Int {
  opaque

  claim if 0 <= entry < @columns.size { is_in_row(@row_starts, result, entry) }

  (@row_starts.find_where(start => start > entry) else 0) - 1
}

pub proof fn Groups.entry_is_sound(self, row: Int, entry: Int) {
  require is_in_row(@row_starts, row, entry)
  claim entry < @columns.size and @positions.is_group(@group(entry), row, @columns[entry])
  claim every other in @row_starts[row]..@row_starts[row + 1] {
    (other < entry) == (@columns[other] < @columns[entry])
      and (other == entry) == (@columns[other] == @columns[entry])
  }
}

proof fn Groups.spots_are_all(self, spots: [Spot], numbers: [Int]) {
  require every spot in spots { is_in_row(@row_starts, spot.row, spot.entry) }
  require @has_spots_for(spots, numbers)
  claim every entry in 0..@columns.size {
    (any spot in spots { spot.entry == entry })
      or every number in @group(entry) { not numbers.has(number) }
  } by {
    row = @row_of(entry)
    @entry_is_sound(row, entry)
  }
}

pub proof fn Groups.position_has_entry(self, row: Int, column: Int) {
  require is_used(@positions, row, column)
  claim 0 <= row < @row_starts.size - 1
  claim any entry in @row_starts[row]..@row_starts[row + 1] { @columns[entry] == column }
}

proof fn Groups.entry_is_used(self, row: Int, entry: Int) {
  require is_in_row(@row_starts, row, entry)
  claim is_used(@positions, row, @columns[entry])
}

pub proof fn Groups.row_is_sound(self, row: Int) {
  spec own = @columns[@row_starts[row]..@row_starts[row + 1]]

  require 0 <= row < @row_starts.size - 1

  claim is_row(@positions, row, own)

  prove every at, column in own { is_used(@positions, row, column) } by {
    @entry_is_used(row, @row_starts[row] + at)
  }
}

pub proof fn Groups.columns_are_inside(self, column_count: Int) {
  require every number, column in @positions.columns {
    column < column_count
      and (not @positions.is_symmetric or @positions.rows[number] < column_count)
  }

  claim every entry, column in @columns { column < column_count } by {
    @entry_is_used(@row_of(entry), entry)
  }
}
