// What the programs in bench/ and checks/ share: their arguments, timings, tables and failures.

// The numbers that a program is given, and then any words that a case must have to be run.
pub data Arguments { counts: List<Int>, words: List<Text> }

// There has to be a number for each of `least`, and no lower than it. Otherwise this logs the
// usage.
pub fn read_arguments(usage: LogLine, least: [Int]) -> Arguments? {
  args = Env.args().map(arg => "{arg}")
  counts = args.first_items(least.size).filter_map(arg => arg.to_int())
  if counts.size < least.size or not least.size.all_below(at => counts[at] >= least[at]) {
    Log.line("usage: {usage}")
    return none
  }

  Arguments { counts, words: args[least.size..] }
}

pub table Kind | label: Str {
  f64          | "F64"
  f32          | "F32"
  int          | "Int"
}

// The kinds of entry to run on this shape of matrix, each with its case's name.
pub fn Arguments.cases(self, shape: Str) -> List<(Text, Kind)> {
  Kind.all
    .map(kind => ("{shape} {kind.label}", kind))
    .filter(((name, _)) => @words.all(word => name.contains(word)))
}

// The times that some calls took.
pub type Times { all: List<Duration> }

pub fn Times.new() -> Times { Times { all: [] } }

pub fn Times.of<E>(tries: Int, call: fn() fails E) -> Times fails E {
  var times = Times.new()
  for _ in 0..tries { times.measure(call) }
  times
}

pub fn Times.measure<R, E>(edit self, call: fn() -> R fails E) -> R fails E {
  start = Clock.monotonic()
  answer = call()
  @all.push(Clock.monotonic() - start)
  answer
}

// These are in milliseconds. The best and the median need at least one call.
pub fn Times.best(self) -> F64 { in_ms(@all.sorted()[0]) }

pub fn Times.median(self) -> F64 { in_ms(@all.sorted()[@all.size / 2]) }

pub fn Times.total(self) -> F64 {
  var total = 0s
  for time in @all { total += time }
  in_ms(total)
}

fn in_ms(time: Duration) -> F64 { time.float_seconds() * 1000.0 }

pub fn print_row(name: Str, cells: [Text]) {
  Console.print(name.pad_end(20) + cells.map(cell => cell.pad_start(15)).join(""))
}

pub fn print_numbers(name: Str, numbers: [F64]) {
  print_row(name, numbers.map(number => number.to_fixed(3)))
}

// A program that fails with this exits with 1.
pub data Missed { what: Text }

pub fn check(what: Str, is_right: Bool) {
  if not is_right { fail Missed { what } }
}
