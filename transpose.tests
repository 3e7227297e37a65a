import sim

test "each lane gets its own run, and then the filler" (size: u8) {
  source = List.filled_by(size % 40, i => i)
  var runs = [Run { start: 0, size: 0 }; lanes]
  for edit run in runs {
    start = Sim.below(source.size + 1)
    run = Run { start, size: Sim.below(source.size - start + 1) }
  }

  var steps = List.filled(source.size, [i32(99); lanes])
  interleave_runs(source, runs, -1, item => i32(item), 0, edit steps)
  for k, step in steps {
    for lane, run in runs {
      expect step[lane] == if k < run.size { run.start + k } else { -1 }
    }
  }
}

fn expect_round_trip<width>(count: Int, start: Size, size: Size) {
  lists = List.filled_by(count, lane => List.filled_by(start + size, k => 100 * lane + k))
  var steps = List.filled(size, [-1; width])
  interleave(lists, start, edit steps)
  for k, step in steps {
    for lane in 0..count { expect step[lane] == 100 * lane + start + k }
  }

  var back = List.filled(count, List.filled(start + size, -1))
  deinterleave(steps, start, edit back)
  expect back == lists.map(list => List.filled(start, -1) + list[start..])
}

test "lists are interleaved, and come back as they were" {
  (count, start, size) = (each(1..=16), each(0, 3), each(0, 7, 8, 19))
  if count <= 8 { expect_round_trip<8>(count, start, size) }
  expect_round_trip<16>(count, start, size)
}
