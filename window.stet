// Holds a batch of inputs, interleaved, for just the columns that are needed soon. It slides along
// as the bands go by, so in most matrices it's small enough to stay in a core's cache.
import ./bands { Band, Span }
import ./transpose { interleave, is_interleaved }

// Which columns a window has at each stop. There's a stop for each band, and a last one for what's
// left of the long rows. Neither end of the window ever moves back.
pub data Route {
  stops: List<Span>,
  // Whether the long rows are added up bit by bit, as their columns pass through the window. If
  // not, it keeps every column until the last stop.
  sweeps_long_rows: Bool,
}

// Stops end at a multiple of this, so that the transposes work on whole vectors.
const stride = 16

internal fn Route.new(
  bands: [Band],
  column_count: Size,
  has_long_rows: Bool,
  sweeps_long_rows: Bool,
) -> Route {
  proved require column_count <= 1 << 32
  proved require every band in bands { band.columns.start <= band.columns.end <= column_count }
  claim result.serves(bands, column_count, has_long_rows)
  claim result.sweeps_long_rows == sweeps_long_rows
  claim never panics

  var stops = List<Span>(), end: Size = 0
  for at, band in bands {
    invariant stops.size == at and end == end_before(stops, at) and end <= column_count
    invariant leave_no_gap(stops, end)
    invariant every done in 0..at { stops[done].covers(bands[done].columns) }

    previous_end = end
    end = max(end, min(band.columns.end.round_up(stride), column_count))
    start = if band.columns.size() > 0 {
      min(band.columns.start, previous_end)
    } else {
      previous_end
    }

    stops.push(Span { start, end })
  }

  stops.push(Span {
    start: if sweeps_long_rows { end } else { 0 },
    end: if has_long_rows { column_count } else { end },
  })

  spec first_draft = stops
  for at in reverse 1..stops.size {
    invariant every k, stop in stops {
      stop.end == first_draft[k].end and stop.start <= first_draft[k].start
    }

    // The window's start never moves back.
    invariant every k in at..stops.size { stops[k - 1].start <= stops[k].start }

    stops[at - 1].start = min(stops[at - 1].start, stops[at].start)
  }

  Route { stops, sweeps_long_rows }
}

// Each band's columns are in its stop, and every column is in some stop if a long row may need it.
pub spec fn Route.serves(self, bands: [Band], column_count: Int, has_long_rows: Bool) -> Bool {
  opaque

  @stops.size == bands.size + 1
    and leave_no_gap(@stops, column_count)
    and (every at in 1..@stops.size { @stops[at - 1].start <= @stops[at].start })
    and (every at, band in bands { @stops[at].covers(band.columns) })
    and (not has_long_rows or @stops[bands.size].end == column_count)
    and (@sweeps_long_rows or every stop in @stops { stop.start == 0 })
}

pub spec fn leave_no_gap(stops: [Span], limit: Int) -> Bool {
  every at, stop in stops {
    stop.start <= end_before(stops, at) <= stop.end <= limit
      and every earlier in 0..at { stops[earlier].end <= stop.end }
  }
}

pub spec fn end_before(stops: [Span], at: Int) -> Int {
  if 0 < at <= stops.size { stops[at - 1].end } else { 0 }
}

// `items` begins with the numbers for the columns in `held`.
pub type Window<T: Addable, width> { items: List<[T; width]>, pub readonly held: Span }

// With room for twice the widest stop, a column is seldom moved.
internal fn Window.new<T: Addable, width>(route: Route) -> Window<T, width> {
  proved require leave_no_gap(route.stops, 1 << 32)
  claim result.has_room_for(route)
  claim never panics

  var widest: Size = 0, end: Size = 0
  for stop in route.stops { (widest, end) = (max(widest, stop.size()), stop.end) }
  Window { items: List.filled(min(2 * widest, end), [0; width]), held: Span { start: 0, end: 0 } }
}

pub fn Window.rewind<T: Addable, width>(edit self) {
  claim @held == Span { start: 0, end: 0 } and @room() == (old self).room()

  @held = Span { start: 0, end: 0 }
}

internal fn Window.move_to<T: Addable, width>(edit self, stop: Span, inputs: [List<T>]) {
  proved require @holds(inputs) and 1 <= inputs.size <= width
  proved require @held.start <= stop.start <= @held.end <= stop.end
    and stop.end - stop.start <= @room()
  proved require every input in inputs { stop.end <= input.size }
  claim @holds(inputs) and @room() == (old self).room()
  claim @held.start <= stop.start and @held.end == stop.end
  claim never panics

  if stop.end - @held.start > @items.size {
    @items.copy_items(stop.start - @held.start, 0, @held.end - stop.start)
    @held.start = stop.start
  }

  interleave(inputs, @held.end, edit @items[@held.end - @held.start..stop.end - @held.start])
  @held.end = stop.end
}

internal inline fn Window.part<T: Addable, width>(self, columns: Span) -> [[T; width]] {
  proved require @held.covers(columns) and @held.end - @held.start <= @room()
  claim identical(result, @items_for(columns))
  claim never panics

  if columns.size() == 0 { return @items[..0] }
  @items[columns.start - @held.start..columns.end - @held.start]
}

pub spec fn Window.room<T: Addable, width>(self) -> Int { @items.size }

pub spec fn Window.has_room_for<T: Addable, width>(self, route: Route) -> Bool {
  every stop in route.stops { stop.end - stop.start <= @room() }
}

// It has these inputs' numbers for the columns in `held`.
pub spec fn Window.holds<T: Addable, width>(self, inputs: [List<T>]) -> Bool {
  @held.start <= @held.end <= @held.start + @items.size and every column in @held.start..@held.end {
    is_interleaved(@items[column - @held.start], inputs, column)
  }
}

pub spec fn Window.items_for<T: Addable, width>(self, columns: Span) -> [[T; width]] {
  if not @held.start <= columns.start <= columns.end <= @held.start + @items.size { return [] }
  @items[columns.start - @held.start..columns.end - @held.start]
}

// `loads` has the inputs' numbers for these columns.
pub spec fn are_loads<T: Addable, width>(
  loads: [[T; width]],
  inputs: [List<T>],
  columns: Span,
) -> Bool {
  loads.size == columns.end - columns.start
    and every at, load in loads { is_interleaved(load, inputs, columns.start + at) }
}
