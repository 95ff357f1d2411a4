import sim

const twice_a_day = Rule { per_day: 2, minutes: 30, min_gap_minutes: 90 }

expect Times.evenly_spaced(Rule { ..twice_a_day, per_day: 3 }).starts == [0, 480, 960]

test "a shift wraps around midnight in both directions" {
  var times = Times.evenly_spaced(twice_a_day)
  times.shift_all(-10)
  expect times.starts == [1430, 710]
  times.shift_all(20)
  expect times.starts == [10, 730]
}

test "a defrost may come exactly a gap before tomorrow's first, and no closer" {
  var times = Times.evenly_spaced(twice_a_day)
  expect not times.shift_one(1, 601)
  expect times.starts == [0, 720]
  expect times.shift_one(1, 600)
  expect times.starts == [0, 1320]
}

test "defrosts that fill the day can only move together" {
  var times = Times.evenly_spaced(Rule { per_day: 4, minutes: 60, min_gap_minutes: 300 })
  expect not times.shift_one(each(0..4), each(-1, 1))
  times.shift_all(1)
  expect times.starts == [1, 361, 721, 1081]
}

test "after any moves, three days in a row have every defrost and every gap" (
  rule: Rule,
  moves: List<(Bool, i16)>,
) {
  var times = Times.evenly_spaced(rule)
  for (is_all, minutes) in moves {
    if is_all {
      times.shift_all(minutes)
    } else {
      _ = times.shift_one(Sim.below(rule.per_day), minutes)
    }
  }

  calendar = [0, 1440, 2880].flat_map(day => times.starts.map(start => day + start)).sorted()
  expect calendar.size == 3 * rule.per_day
  for i in 1..calendar.size {
    expect calendar[i] - (calendar[i - 1] + rule.minutes) >= rule.min_gap_minutes
  }
}
