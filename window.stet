// Holds a batch of inputs, interleaved, for just the columns that are needed soon. It slides along
// as the bands go by, so in most matrices it's small enough to stay in a core's cache.
import ./bands { Band, Span }
import ./transpose { interleave }

// Which columns a window has at each stop. There's a stop for each band, and a last one for what's
// left of the long rows. Neither end of the window ever moves back.
pub data Route {
  stops: List<Span>,
  // Whether the long rows are added up bit by bit, as their columns pass through the window. If
  // not, it keeps every column until the last stop.
  sweeps_long_rows: Bool,
}

// Stops end at a multiple of this, so that the transposes work on whole vectors.
const stride = 16

pub fn Route.new(
  bands: [Band],
  column_count: Size,
  has_long_rows: Bool,
  sweeps_long_rows: Bool,
) -> Route {
  var stops = List<Span>(), end: Size = 0
  for band in bands {
    previous_end = end
    end = max(end, min(band.columns.end.round_up(stride), column_count))
    start = if band.columns.size() > 0 {
      min(band.columns.start, previous_end)
    } else {
      previous_end
    }

    stops.push(Span { start, end })
  }

  stops.push(Span {
    start: if sweeps_long_rows { end } else { 0 },
    end: if has_long_rows { column_count } else { end },
  })

  for at in reverse 1..stops.size {
    stops[at - 1].start = min(stops[at - 1].start, stops[at].start)
  }

  Route { stops, sweeps_long_rows }
}

// `items` begins with the numbers for the columns in `held`.
pub type Window<T: Addable, width> { items: List<[T; width]>, pub readonly held: Span }

// With room for twice the widest stop, a column is seldom moved.
pub fn Window.new<T: Addable, width>(route: Route) -> Window<T, width> {
  var widest: Size = 0, end: Size = 0
  for stop in route.stops { (widest, end) = (max(widest, stop.size()), stop.end) }
  Window { items: List.filled(min(2 * widest, end), [0; width]), held: Span { start: 0, end: 0 } }
}

pub fn Window.rewind<T: Addable, width>(edit self) { @held = Span { start: 0, end: 0 } }

pub fn Window.move_to<T: Addable, width>(edit self, stop: Span, inputs: [List<T>]) {
  if stop.end - @held.start > @items.size {
    @items.copy_items(stop.start - @held.start, 0, @held.end - stop.start)
    @held.start = stop.start
  }

  interleave(inputs, @held.end, edit @items[@held.end - @held.start..stop.end - @held.start])
  @held.end = stop.end
}

pub inline fn Window.part<T: Addable, width>(self, columns: Span) -> [[T; width]] {
  if columns.size() == 0 { return @items[..0] }
  @items[columns.start - @held.start..columns.end - @held.start]
}
