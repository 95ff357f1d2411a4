import random
import sim
import tasks
import /test/samples { any_store, plant_of, plants_of, small_market }

fn advice_for(store: Store, rounds: Size) -> Advice { advise(store, plants_of(store), rounds, 1) }

test "a timetable is recommended once one keeps the food cold" {
  store = small_market(1)
  expect not advice_for(store, 0).is_recommended
  expect advice_for(store, 5).is_recommended
}

test "a best timetable that fails in a later week gives way to one that lasts" {
  store = small_market(2)
  plant = plant_of(store)
  best = search.best_candidate([plant], store.defrost_rules(), 2, 1)
  expect best.outcome.minutes_over == [0, 0]
    and not judged([plant], best.timetable()).is_recommended
  expect advice_for(store, 2).is_recommended
}

test "one case that can't be kept cold stops the recommendation" {
  var store = small_market(2)
  store.cases[0].food_limit_c = 15.0
  store.cases[1].food_limit_c = 2.0
  advice = advice_for(store, 1)
  expect not advice.is_recommended
  expect advice.summaries[0].cases[0].minutes_over == 0
    and advice.summaries[0].cases[1].minutes_over > 0
}

test "a wrong count from the lanes is never passed on" {
  sim.allow_panics(1)
  store = small_market(1)
  plant = plant_of(store)
  var best = search.best_candidate([plant], store.defrost_rules(), 0, 1)
  summary = plain.simulate(plant, best.timetable(), 1)
  check_lanes(best.outcome, summary)
  best.outcome.minutes_over = [0]
  expect tasks.isolated(() => check_lanes(best.outcome, summary)) fails tasks.StopReport { .. }
}

test "food whose temperature isn't a number never passes for cold" {
  sim.allow_panics(1)
  store = small_market(1)
  var plant = plant_of(store)
  plant.units[0].food_c_per_kj = F32.nan()
  best = search.best_candidate([plant], store.defrost_rules(), 0, 1)
  expect best.outcome.minutes_over == [0]
  expect tasks.isolated(
    () => judged([plant], best.timetable()).is_recommended
  ) fails tasks.StopReport { .. }
}

test "a generated store is recommended a timetable just when its food stays cold" (seed: u64) {
  set_time_limit(120s)
  var rng = random.new(seed)
  store = any_store(edit rng)
  advice = advice_for(store, 1)
  is_cold = List.filled_by(store.cases.size, i => {
    advice.summaries[0].cases[i].warmest_c <= F32(store.cases[i].food_limit_c)
  })

  expect advice.is_recommended == not is_cold.has(false)
}
