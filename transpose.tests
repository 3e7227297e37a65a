import sim

test "each lane gets its own run, and then the filler" (size: u8) {
  source = List.filled_by(size % 40, i => i)
  var runs = [Run { start: 0, size: 0 }; lanes]
  for edit run in runs {
    start = Sim.below(source.size + 1)
    run = Run { start, size: Sim.below(source.size - start + 1) }
  }

  var steps = List.filled(source.size, [99; lanes])
  interleave_runs(source, runs, -1, edit steps)
  for k, step in steps {
    for lane, run in runs {
      expect step[lane] == if k < run.size { run.start + k } else { -1 }
    }
  }
}
