// A *band* is some slices in a row, which no row was moved into or out of. So it has its own part
// of the output, and in most matrices it reads only a small part of the input.
import ./transpose { Run, lanes }

pub data Span { start: Size, end: Size }

pub inline fn Span.size(self) -> Size { @end - @start }

// A column, counted from the first one that its band reads.
pub trait Offset: Plain { index(self) -> Size uses nothing }

pub u16 is Offset {
  inline fn index(self) -> Size { self }
}

pub u32 is Offset {
  inline fn index(self) -> Size { self }
}

// A product takes about as long as reading the matrix does, so offsets have 16 bits where they can.
// Padding has an offset of 0.
pub type Offsets = near(List<[u16; lanes]>) | far(List<[u32; lanes]>)

const near_columns = 1 << 16

// A slice has the steps in `start..end` of its band.
pub data Shape { start: Size, end: Size }

pub data Band {
  // The band's part of `Layout.sliced_rows`.
  places: Span,
  // The part of the input that it reads.
  columns: Span,
  slices: List<Shape>,
  offsets: Offsets,
}

// `rows` says where the entries of the row at each of the places are in `columns`.
pub fn Band.new(places: Span, rows: [Run], columns: [u32]) -> Band {
  var slices = List<Shape>(), start: Size = 0
  for slice in rows.chunks(lanes) {
    var width: Size = 0
    for row in slice { width = max(width, row.size) }
    slices.push(Shape { start, end: start + width })
    start += width
  }

  span = columns_read(rows, columns)
  offsets: Offsets = if span.size() <= near_columns {
    :near(pack_offsets(slices, rows, columns, span.start, u16(0), offset => u16(offset)))
  } else {
    :far(pack_offsets(slices, rows, columns, span.start, u32(0), offset => offset))
  }

  Band { places, columns: span, slices, offsets }
}

pub fn Band.step_count(self) -> Size { @slices.last()?.end else 0 }

// The column of entry k of the row in one lane of a slice.
pub inline fn Band.column(self, shape: Shape, lane: Size, k: Size) -> Size {
  @columns.start + match @offsets {
    :near(offsets) => offsets[shape.start + k][lane].index()
    :far(offsets) => offsets[shape.start + k][lane].index()
  }
}

simd fn columns_read(rows: [Run], columns: [u32]) -> Span {
  var low = u32.max_value(), high = u32(0)
  for row in rows {
    for column in columns[row.start..row.start + row.size] {
      (low, high) = (min(low, column), max(high, column))
    }
  }

  if low > high { Span { start: 0, end: 0 } } else { Span { start: low, end: Int(high) + 1 } }
}

fn pack_offsets<I: Offset>(
  slices: [Shape],
  rows: [Run],
  columns: [u32],
  first_column: Size,
  zero: I,
  narrow: fn(u32) -> I,
) -> List<[I; lanes]> {
  var offsets = List.filled(slices.last()?.end else 0, [zero; lanes])
  for slice, shape in slices {
    edit steps = offsets[shape.start..shape.end]
    for lane, row in rows.chunk_up_to(slice, lanes) {
      for k, column in columns[row.start..row.start + row.size] {
        steps[k][lane] = narrow(column - u32(first_column))
      }
    }
  }

  offsets
}
