import sim

test "each lane gets its own run, and then the filler" (size: u8) {
  source = List.filled_by(size % 40, i => i)
  var runs = [Run { start: 0, size: 0 }; lanes]
  for edit run in runs {
    start = Sim.below(source.size + 1)
    run = Run { start, size: Sim.below(source.size - start + 1) }
  }

  var steps = List.filled(source.size, [i32(99); lanes])
  interleave_runs(source, runs, -1, item => i32(item), edit steps)
  for k, step in steps {
    for lane, run in runs {
      expect step[lane] == if k < run.size { run.start + k } else { -1 }
    }
  }
}

test "lists are interleaved, and come back as they were" {
  (count, size) = (each(1..=8), each(0, 7, 8, 19))
  lists = List.filled_by(count, lane => List.filled_by(size, k => 100 * lane + k))
  var steps = List.filled(size, [-1; lanes])
  interleave(lists, edit steps)
  for k, step in steps {
    for lane in 0..count { expect step[lane] == 100 * lane + k }
  }

  var back = List.filled(count, List.filled(size, -1))
  deinterleave(steps, edit back)
  expect back == lists
}
