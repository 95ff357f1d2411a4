import sim

const twice_a_day = Rule { per_day: 2, minutes: 30, min_gap_minutes: 90 }

expect Times.evenly_spaced(Rule { ..twice_a_day, per_day: 3 }).starts == [0, 480, 960]

test "a shift wraps around midnight in both directions" {
  var times = Times.evenly_spaced(twice_a_day)
  times.shift_all(-10)
  expect times.starts == [1430, 710]
  times.shift_all(20)
  expect times.starts == [10, 730]
}

test "a defrost may come exactly a gap before tomorrow's first, and no closer" {
  var times = Times.evenly_spaced(twice_a_day)
  expect not times.shift_one(1, 601)
  expect times.starts == [0, 720]
  expect times.shift_one(1, 600)
  expect times.starts == [0, 1320]
}

test "defrosts that fill the day can only move together" {
  var times = Times.evenly_spaced(Rule { per_day: 4, minutes: 60, min_gap_minutes: 300 })
  expect not times.shift_one(each(0..4), each(-1, 1))
  times.shift_all(1)
  expect times.starts == [1, 361, 721, 1081]
}

test "after any moves, three days in a row have every defrost and every gap" (
  rule: Rule,
  moves: List<(Bool, i16)>,
) {
  var times = Times.evenly_spaced(rule)
  for (is_all, steps) in moves {
    if is_all {
      times.shift_all(steps)
    } else {
      _ = times.shift_one(Sim.below(rule.per_day), steps)
    }
  }

  calendar = [0, 1440, 2880].flat_map(day => times.starts.map(start => day + start)).sorted()
  expect calendar.size == 3 * rule.per_day
  expect calendar.all(start => start % rule.step == 0)
  for i in 1..calendar.size {
    expect calendar[i] - (calendar[i - 1] + rule.minutes) >= rule.min_gap_minutes
  }
}

test "each start is moved back to a step by itself" {
  rule = Rule { per_day: 7, minutes: 25, min_gap_minutes: 120, step: 15 }
  expect Times.evenly_spaced(rule, 137).starts == [135, 330, 540, 750, 945, 1155, 1365]
}

test "a move is a number of steps, and a gap may end between two" {
  var times = Times.evenly_spaced(Rule { ..twice_a_day, minutes: 31, step: 15 })
  expect not times.shift_one(1, 40)
  expect times.shift_one(1, 39)
  times.shift_all(-1)
  expect times.starts == [1425, 1290]
  expect times.covers(15) and not times.covers(16)
}

test "the longest gap that fits on the steps is kept, wherever the first defrost is" {
  step = Step(each(1, 2, 3, 4, 5, 6, 10, 12, 15, 20, 30, 60))
  for per_day in 1..=24 {
    spacing = 1440 / step / per_day * step
    rule = Rule { per_day, minutes: 1, min_gap_minutes: spacing - 1, step }
    for first in 0..1440 by 37 {
      starts = Times.evenly_spaced(rule, first).starts.sorted()
      for at, start in starts {
        next = starts.get(at + 1) else starts[0] + 1440
        expect start % step == 0 and next - start >= spacing
      }
    }
  }
}
