import random
import sim
import tasks
import ./store { Condition }
import ./week { OpeningHours }
import /test/samples {
  any_step, any_store, on_steps, plain_total, plant_of, plants_of, small_market,
  with_any_conditions,
}

fn advice_for(store: Store, rounds: Size) -> Advice { advise(store, plants_of(store), rounds, 1) }

test "a timetable is recommended once one keeps the food cold" {
  store = small_market(1)
  expect not advice_for(store, 0).is_recommended
  expect advice_for(store, 5).is_recommended
}

test "a best timetable that fails in a later week gives way to one that lasts" {
  store = small_market(2)
  plant = plant_of(store)
  best = search.best_in_first_week([plant], store.defrost_rules(), 2, 1)
  expect best.outcome.minutes_over == [0, 0]
    and not judged([plant], best.timetable()).is_recommended
  expect advice_for(store, 2).is_recommended
}

test "a best timetable that only fails later in the last condition gives way to one that lasts" {
  var store = small_market(2)
  store.temperature_c = 17.0
  store.conditions = [Condition { name: "Warm", temperature_c: 21.0 }]
  plants = plants_of(store)
  best = search.best_in_first_week(plants, store.defrost_rules(), 2, 1)
  lasts = judged(plants, best.timetable()).summaries
    .map(summary => summary.cases.all(case => case.minutes_over == 0))
  expect best.outcome.minutes_over == [0, 0] and lasts == [true, false]
  expect advice_for(store, 2).is_recommended
}

test "the search looks for a timetable that suits a condition, and doesn't only check one" {
  var store = small_market(1)
  store.temperature_c = 17.0
  for_usual = advice_for(store, 5)
  store.conditions = [Condition { name: "Warm", temperature_c: 21.0 }]
  expect for_usual.is_recommended
    and not judged(plants_of(store), for_usual.timetable).is_recommended
  expect advice_for(store, 5).is_recommended
}

test "a staggered timetable that's only as good doesn't replace the search's" {
  // Sealed, the case never warms, so every timetable has no minutes over and no peak.
  var store = small_market(1)
  store.opening_hours = OpeningHours {
    monday: "closed",
    tuesday: "closed",
    wednesday: "closed",
    thursday: "closed",
    friday: "closed",
    saturday: "closed",
    sunday: "closed",
  }

  (store.cases[0].closed_gain_percent, store.cases[0].heater_kw) = (0.0, 0.0)
  (searched, by_hand) = (advice_for(store, 1), advice_for(store, 0))
  expect searched.summaries == by_hand.summaries and searched.timetable != by_hand.timetable
}

test "one case that can't be kept cold stops the recommendation" {
  var store = small_market(2)
  store.cases[0].food_limit_c = 15.0
  store.cases[1].food_limit_c = 2.0
  advice = advice_for(store, 1)
  expect not advice.is_recommended
  expect advice.summaries[0].cases[0].minutes_over == 0
    and advice.summaries[0].cases[1].minutes_over > 0
}

test "a wrong count from the lanes is never passed on" {
  sim.allow_panics(1)
  store = small_market(1)
  plant = plant_of(store)
  var best = search.best_in_first_week([plant], store.defrost_rules(), 0, 1)
  summary = plain.simulate(plant, best.timetable(), 1)
  check_lanes(best.outcome, summary)
  best.outcome.minutes_over = [0]
  expect tasks.isolated(() => check_lanes(best.outcome, summary)) fails tasks.StopReport { .. }
}

test "food whose temperature isn't a number never passes for cold" {
  sim.allow_panics(1)
  store = small_market(1)
  var plant = plant_of(store)
  plant.units[0].food_c_per_kj = F32.nan()
  best = search.best_in_first_week([plant], store.defrost_rules(), 0, 1)
  expect best.outcome.minutes_over == [0]
  expect tasks.isolated(
    () => judged([plant], best.timetable()).is_recommended
  ) fails tasks.StopReport { .. }
}

test "a wrong count from the lanes, and food that isn't a number, are caught in every condition" {
  sim.allow_panics(2)
  var store = small_market(1)
  store.conditions = [Condition { name: "As ever" }]
  var plants = plants_of(store)
  var best = search.best_in_first_week(plants, store.defrost_rules(), 0, 1)
  summaries = summaries_of(plants, best.timetable(), 1)
  check_all_lanes(best, summaries)
  best.by_condition[1].outcome.minutes_over = [0]
  expect tasks.isolated(() => check_all_lanes(best, summaries)) fails tasks.StopReport { .. }

  plants[1].units[0].food_c_per_kj = F32.nan()
  timetable = best.timetable()
  expect tasks.isolated(() => judged(plants, timetable).is_recommended) fails tasks.StopReport {
    ..,
  }
}

test "a generated store is recommended a timetable just when its food stays cold" (seed: u64) {
  set_time_limit(120s)
  var rng = random.new(seed)
  store = any_store(edit rng)
  advice = advice_for(store, 1)
  is_cold = List.filled_by(store.cases.size, i => {
    advice.summaries[0].cases[i].warmest_c <= F32(store.cases[i].food_limit_c)
  })

  expect advice.is_recommended == not is_cold.has(false)
}

test "a round never gives a worse twelve weeks than no rounds do" (seed: u64) {
  set_time_limit(120s)
  var rng = random.new(seed), drawn = any_store(edit rng)
  drawn = with_any_conditions(drawn, rng.below(2), edit rng)

  // With room to spare for the food, the peak decides.
  if rng.chance(0.5) {
    for edit case in drawn.cases { case.food_limit_c = 60.0 }
  }

  store = on_steps(drawn, any_step(drawn, edit rng))
  searched = plain_total(plants_of(store), advice_for(store, 1).timetable, 12)
  by_hand = plain_total(plants_of(store), advice_for(store, 0).timetable, 12)
  expect (searched.minutes_over.sum(), searched.peak_kj)
    <= (by_hand.minutes_over.sum(), by_hand.peak_kj)
}
