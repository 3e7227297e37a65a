// A matrix's values, in the places that its layout gives them. Padding has a value of 0.
import ./entry { Entry, largest_magnitude, largest_small }
import ./layout { Layout }
import ./transpose { Run, interleave_runs, lanes }

// A band of small integers takes half the room, and so half the time to read.
pub type Steps<T: Entry> = whole(List<[T; lanes]>) | small(List<[i32; lanes]>)

// Each `largest` is the largest magnitude among some integers, and 0 for floats.
pub data BandValues<T: Entry> { steps: Steps<T>, largest: i128 }

pub data Values<T: Entry> { bands: List<BandValues<T>>, long: List<T>, largest: i128 }

// `given` has a value for each entry, in the caller's order.
pub fn Values.new(layout: Layout, given: [T]) -> Values<T> {
  var values = Values<T> {
    bands: List.filled(layout.bands.size, BandValues { steps: :whole([]), largest: 0 }),
    long: List.filled(layout.long_columns.size, 0),
    largest: 0,
  }

  values.refresh(layout, given)
  values
}

pub fn Values.refresh(edit self, layout: Layout, given: [T]) {
  @bands.parallel_each((at, edit band) => band.refresh(layout, at, given))
  for long in layout.long_rows {
    entries = layout.entries_of(long.row)
    @long[long.start..long.end].copy_from(given[entries.start..entries.start + entries.size])
  }

  @largest = largest_magnitude(@long)
  for band in @bands { @largest = max(@largest, band.largest) }
}

fn BandValues.refresh(edit self, layout: Layout, band_number: Size, given: [T]) {
  entries = layout.entries_of_band(band_number)
  @largest = largest_magnitude(given[entries.start..entries.end])
  is_small = T.is_integer and @largest <= largest_small
  if is_small != (@steps is :small(_)) {
    @steps = if is_small { :small([]) } else { :whole([]) }
  }

  match edit @steps {
    :whole(steps) => pack_band(layout, band_number, given, value => value, edit steps)
    :small(steps) => {
      if T.is_integer {
        pack_band(layout, band_number, given, value => i32(value.as_integer()), edit steps)
      }
    }
  }
}

fn pack_band<T: Entry, W: Addable>(
  layout: Layout,
  band_number: Size,
  given: [T],
  stored: fn(T) -> W,
  edit steps: List<[W; lanes]>,
) {
  band = layout.bands[band_number]
  if steps.is_empty() { steps = List.filled(band.step_count(), [0; lanes]) }
  next_band = layout.entries_of_band(band_number).end
  for slice, shape in band.slices {
    var runs = [Run { start: 0, size: 0 }; lanes]
    for lane, row in layout.rows_in(band, slice) { runs[lane] = layout.entries_of(row) }
    interleave_runs(
      given,
      runs,
      0,
      stored,
      next_band + lanes * shape.start,
      edit steps[shape.start..shape.end],
    )
  }
}

// Visits the value and the column of each entry of the row in one lane of a slice, in order. It's
// for work that has to leave out the padding.
pub inline fn Values.each_entry(
  self,
  layout: Layout,
  band_number: Size,
  slice: Size,
  lane: Size,
  visit: fn(T, Size),
) {
  band = layout.bands[band_number]
  shape = band.slices[slice]
  length = layout.entries_of(layout.rows_in(band, slice)[lane]).size
  match @bands[band_number].steps {
    :whole(steps) =>
      band.each_column(shape, lane, length, (step, column) => visit(steps[step][lane], column))
    :small(steps) => band.each_column(
      shape,
      lane,
      length,
      (step, column) => visit(T.from_small(steps[step][lane]), column),
    )
  }
}
