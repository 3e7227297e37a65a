// A matrix's values, in the places that its layout gives them. Padding has a value of 0.
import ./bands { Band }
import ./entry { Entry }
import ./layout { Layout }
import ./transpose { Run, interleave_runs, lanes }

pub data Values<T: Entry> { bands: List<List<[T; lanes]>>, long: List<T> }

// `given` has a value for each entry, in the caller's order.
pub fn Values.new(layout: Layout, given: [T]) -> Values<T> {
  var values = Values<T> {
    bands: List.filled(layout.bands.size, []),
    long: List.filled(layout.long_columns.size, 0),
  }

  values.refresh(layout, given)
  values
}

pub fn Values.refresh(edit self, layout: Layout, given: [T]) {
  @bands.parallel_each((at, edit steps) => pack_band(layout, layout.bands[at], given, edit steps))
  for long in layout.long_rows {
    entries = layout.entries_of(long.row)
    @long[long.start..long.end].copy_from(given[entries.start..entries.start + entries.size])
  }
}

fn pack_band<T: Entry>(layout: Layout, band: Band, given: [T], edit steps: List<[T; lanes]>) {
  if steps.is_empty() { steps = List.filled(band.step_count(), [0; lanes]) }
  for slice, shape in band.slices {
    var runs = [Run { start: 0, size: 0 }; lanes]
    for lane, row in layout.rows_in(band, slice) { runs[lane] = layout.entries_of(row) }
    interleave_runs(given, runs, 0, edit steps[shape.start..shape.end])
  }
}

// Visits the value and the column of each entry of the row in one lane of a slice, in order. It's
// for work that has to leave out the padding.
pub inline fn Values.each_entry(
  self,
  layout: Layout,
  band_number: Size,
  slice: Size,
  lane: Size,
  visit: fn(T, Size),
) {
  band = layout.bands[band_number]
  shape = band.slices[slice]
  steps = @bands[band_number][shape.start..shape.end]
  for k in 0..layout.entries_of(layout.rows_in(band, slice)[lane]).size {
    visit(steps[k][lane], band.column(shape, lane, k))
  }
}
