import random
import ./defrosts { Rule }
import ./samples { all_together, any_store, plant_of, small_market }
import ./store { Store }

fn any_timetable(store: Store, edit rng: random.Rng) -> Timetable {
  var timetable = all_together(store)
  for edit times in timetable {
    times.shift_all(rng.below(minutes_per_day))
    _ = times.shift_one(rng.below(times.starts.size), rng.between(-200, 200))
  }

  timetable
}

fn expect_same_as_plain(store: Store, timetables: [Timetable]) {
  plant = plant_of(store)
  expect simulate_weeks(plant, timetables) == plain_outcomes(plant, timetables)
}

test "every lane matches the plain simulation, in generated stores" (seed: u64) {
  set_time_limit(120s)
  var rng = random.new(seed)
  store = any_store(edit rng)
  count = rng.between(1, lane_count)
  expect_same_as_plain(store, List.filled_by(count, _ => any_timetable(store, edit rng)))
}

test "a full batch matches, where the timetables differ in their minutes over" {
  var rng = random.new(1), store = Store { ..small_market(3), compressor_kw: 11.0 }
  timetables = List.filled_by(lane_count, _ => any_timetable(store, edit rng))
  expect_same_as_plain(store, timetables)

  outcomes = simulate_weeks(plant_of(store), timetables)
  expect Set.of(outcomes.map(outcome => outcome.minutes_over)).size > lane_count / 2
}

test "defrosts that start, end or run across midnight match" {
  var store = small_market(1)
  store.cases[0].food_limit_c = 2.5
  store.cases[0].defrosts = Rule { per_day: 1, minutes: each(1, 35, 1440), min_gap_minutes: 0 }
  timetables = [-36, -35, -34, -1, 0, 1].map(shift => {
    var timetable = all_together(store)
    timetable[0].shift_all(shift)
    timetable
  })

  expect_same_as_plain(store, timetables)
}

test "an empty batch has no outcomes" {
  expect simulate_weeks(plant_of(small_market(1)), []).is_empty()
}
