import /test/samples {
  all_together, any_store, any_timetable, heaterless_freezer, on_steps, plain_outcome, plain_total,
  plant_of, plants_of, small_market, total_of, with_any_conditions,
}

test "the outcome is the plain one of twelve weeks, and no worse than the start's" (seed: u64) {
  set_time_limit(120s)
  var rng = random.new(seed)
  store = any_store(edit rng)
  (plant, start) = (plant_of(store), any_timetable(store, edit rng))
  found = best_in_twelve_weeks([plant], store.defrost_rules(), start, 1, seed)
  expect found.outcome == plain_outcome(plant, found.timetable(), 12)

  before = plain_outcome(plant, start, 12)
  expect (found.outcome.minutes_over.sum(), found.outcome.peak_kj)
    <= (before.minutes_over.sum(), before.peak_kj)
}

test "each condition's outcome is its own, and they're ranked all together" (seed: u64) {
  set_time_limit(120s)
  var rng = random.new(seed)
  store = with_any_conditions(any_store(edit rng), 1, edit rng)
  (plants, start) = (plants_of(store), any_timetable(store, edit rng))
  found = best_in_twelve_weeks(plants, store.defrost_rules(), start, 1, seed)
  outcomes = plants.map(plant => plain_outcome(plant, found.timetable(), 12))
  expect found.by_condition.map(run => run.outcome) == outcomes
  expect found.outcome == total_of(outcomes)

  before = plain_total(plants, start, 12)
  expect (found.outcome.minutes_over.sum(), found.outcome.peak_kj)
    <= (before.minutes_over.sum(), before.peak_kj)
}

test "if none lasts, the fewest minutes over in twelve weeks come first" {
  store = heaterless_freezer(40.0)
  (plant, start) = (plant_of(store), all_together(store))
  found = best_in_twelve_weeks([plant], store.defrost_rules(), start, 2, 1)
  expect 0 < found.outcome.minutes_over[0] < plain_outcome(plant, start, 12).minutes_over[0]
}

test "the search goes on looking among timetables that are on the steps" {
  store = on_steps(heaterless_freezer(40.0), 15)
  (plant, start) = (plant_of(store), all_together(store))
  found = best_in_twelve_weeks([plant], store.defrost_rules(), start, 2, 1)
  expect found.timetable() != start and found.timetable()[0].starts.all(time => time % 15 == 0)
  expect found.outcome == plain_outcome(plant, found.timetable(), 12)
}

test "a staggered timetable that lasts isn't passed over" {
  var store = small_market(1)
  store.cases[0].food_limit_c = 5.11
  var start = all_together(store)
  _ = start[0].shift_one(2, 140)
  (plant, rules) = (plant_of(store), store.defrost_rules())
  expect plain_outcome(plant, start, 12).minutes_over[0] > 0

  found = best_in_twelve_weeks([plant], rules, start, 0, 1)
  expect found.timetable() == search.staggered(rules) and found.outcome.minutes_over == [0]
}
