import random
import ./defrosts { Rule }
import /test/samples { all_together, any_store, any_timetable, plant_of, small_market }
import ./store { Store }

fn expect_same_as_plain(store: Store, timetables: [Timetable], weeks: WeekCount = 1) {
  plant = plant_of(store)
  expect simulate_weeks(plant, timetables, weeks) == plain_outcomes(plant, timetables, weeks)
}

test "every lane matches the plain simulation, in generated stores" (seed: u64) {
  set_time_limit(120s)
  var rng = random.new(seed)
  store = any_store(edit rng)
  count = rng.between(1, lane_count)
  expect_same_as_plain(store, List.filled_by(count, _ => any_timetable(store, edit rng)))
}

test "the lanes match over several weeks too" (seed: u64, weeks: WeekCount) {
  set_time_limit(120s)
  var rng = random.new(seed)
  store = any_store(edit rng)
  expect_same_as_plain(store, List.filled_by(2, _ => any_timetable(store, edit rng)), weeks)
}

test "a full batch matches, where the timetables differ in their minutes over" {
  var rng = random.new(1), store = Store { ..small_market(3), compressor_kw: 11.0 }
  timetables = List.filled_by(lane_count, _ => any_timetable(store, edit rng))
  expect_same_as_plain(store, timetables)

  outcomes = simulate_weeks(plant_of(store), timetables, 1)
  expect Set.of(outcomes.map(outcome => outcome.minutes_over)).size > lane_count / 2
}

test "defrosts that start, end or run across midnight match" {
  var store = small_market(1)
  store.cases[0].food_limit_c = 2.5
  store.cases[0].defrosts = Rule { per_day: 1, minutes: each(1, 35, 1440), min_gap_minutes: 0 }
  timetables = [-36, -35, -34, -1, 0, 1].map(shift => {
    var timetable = all_together(store)
    timetable[0].shift_all(shift)
    timetable
  })

  expect_same_as_plain(store, timetables)
}

test "a store matches however its cases fall into groups of rows" {
  var rng = random.new(2), store = small_market(each(5, 8))
  expect_same_as_plain(store, [any_timetable(store, edit rng)])
}

test "a store that opens and closes within a quarter hour matches" {
  var store = small_market(1)
  store.cases[0].food_limit_c = 2.5
  store.opening_hours.sunday = "09:59-16:01"
  store.opening_hours.tuesday = "12:03-12:09"
  expect_same_as_plain(store, [all_together(store)])
}

test "a coil that frost blocks matches, however fast that happens" {
  var store = small_market(1)
  store.cases[0].blocking_frost_kg = each(0.001, 0.02, 0.49, 0.5)
  expect apart.suits(plant_of(store)) == (store.cases[0].blocking_frost_kg >= 0.5)
  expect_same_as_plain(store, [all_together(store)])
}

test "even a plant that no store file can give matches" {
  store = small_market(1)
  var plant = plant_of(store)
  plant.units[0].limit_c = 0.0
  odd = each(F32.infinity(), F32.nan(), -1.0)
  match each(0..3) {
    0 => plant.units[0].dry_share = odd
    1 => plant.units[0].frosting = odd
    else => plant.units[0].heater = odd
  }

  timetables = [all_together(store)]
  expect simulate_weeks(plant, timetables, 1) == plain_outcomes(plant, timetables, 1)
}

test "an empty batch has no outcomes" {
  expect simulate_weeks(plant_of(small_market(1)), [], 1).is_empty()
}
