import ./lanes
import ./outcome { Outcome }
import /test/samples {
  any_step, any_store, on_steps, plain_total, plant_of, plants_of, small_market, supermarket,
  with_any_conditions,
}
import ./store { Store }

fn best_after(rounds: Size, store: Store, seed: u64 = 1) -> OverallRun {
  best_in_first_week(plants_of(store), store.defrost_rules(), rounds, seed)
}

fn with_outcome(minutes_over: List<Int>, peak_kj: F32) -> OverallRun {
  OverallRun.of([ConditionRun { timetable: [], outcome: Outcome { minutes_over, peak_kj } }])
}

test "one minute of warm food outweighs any saving in power" {
  safe = with_outcome([0, 0], 1e9)
  safe_and_flat = with_outcome([0, 0], 1e8)
  warm = with_outcome([0, 1], 1.0)
  warmer = with_outcome([1, 1], 0.0)
  expect best_few([warmer, warmer, warm, warmer, safe, safe_and_flat])
    == [safe_and_flat, safe, warm, warmer]
}

test "the first timetable has the cases take turns" {
  rule = Rule { per_day: 2, minutes: 30, min_gap_minutes: 60 }
  expect staggered([rule, rule, rule]).map(times => times.starts)
    == [[0, 720], [240, 960], [480, 1200]]
}

test "on steps, each staggered start is moved back to the step at or before it" (seed: u64) {
  var rng = random.new(seed)
  store = any_store(edit rng)
  step = any_step(store, edit rng)
  moved = staggered(on_steps(store, step).defrost_rules())
  for index, times in staggered(store.defrost_rules()) {
    for at, start in times.starts { expect moved[index].starts[at] == start / step * step }
  }
}

test "a defrost is moved even if a step is longer than the shortest reach" {
  var rng = random.new(1)
  var times = Times.evenly_spaced(Rule { per_day: 1, minutes: 30, min_gap_minutes: 0, step: 60 })
  for _ in 0..100 {
    before = times.starts[0]
    vary(edit times, edit rng)
    expect times.starts[0] != before and times.starts[0] % 60 == 0
  }
}

test "rounds lower the peak, and the outcome is that of the timetable" {
  var store = small_market(3)
  for edit case in store.cases { case.food_limit_c = 15.0 }
  best = best_after(3, store)
  expect best.outcome.peak_kj < best_after(0, store).outcome.peak_kj
  expect lanes.simulate_weeks(plant_of(store), [best.timetable()], 1) == [best.outcome]
}

test "rounds cool food that the first timetable leaves too warm" {
  var store = small_market(1)
  store.cases[0].food_limit_c = 5.0
  expect best_after(0, store).outcome.minutes_over[0] > 0
  expect best_after(5, store).outcome.minutes_over == [0]
}

test "a seed repeats its search, and another takes a different path" {
  store = small_market(1)
  expect best_after(1, store, 7) == best_after(1, store, 7)
  expect best_after(1, store, 7).timetable() != best_after(1, store, 8).timetable()
}

// The outcome is that of all conditions together.
data PlainRun { timetable: Timetable, outcome: Outcome }

// The search as it would be with no thought for speed: it simulates every child in full, plainly.
fn plain_best(rounds: Size, store: Store, seed: u64) -> PlainRun {
  plants = plants_of(store)
  var rng = random.new(seed)
  var survivors: List<PlainRun> = [plain_run(plants, staggered(store.defrost_rules()))]
  for _ in 0..rounds {
    var children = List<PlainRun>()
    for _ in 0..4 {
      parent = survivors[rng.below(survivors.size)]
      for _ in 0..16 {
        children.push(plain_run(plants, plain_varied(parent, edit rng)))
      }
    }

    survivors =
      (children + survivors).sorted_by(run => (run.outcome.minutes_over.sum(), run.outcome.peak_kj))
    survivors.truncate(4)
  }

  survivors[0]
}

fn plain_run(plants: [Plant], timetable: Timetable) -> PlainRun {
  PlainRun { timetable, outcome: plain_total(plants, timetable) }
}

fn plain_varied(parent: PlainRun, edit rng: Rng) -> Timetable {
  var timetable = copy parent.timetable
  for index, minutes in parent.outcome.minutes_over {
    if minutes > 0 and rng.chance(0.3) { vary(edit timetable[index], edit rng) }
  }

  loop {
    vary(edit timetable[rng.below(timetable.size)], edit rng)
    if rng.chance(0.6) { return timetable }
  }
}

fn expect_same_as_plain(rounds: Size, store: Store, seed: u64) {
  (found, expected) = (best_after(rounds, store, seed), plain_best(rounds, store, seed))
  expect found.timetable() == expected.timetable and found.outcome == expected.outcome
}

test "the search finds what a plain one does, in generated stores" (seed: u64) {
  set_time_limit(120s)
  var rng = random.new(seed)
  expect_same_as_plain(2, any_store(edit rng), seed)
}

test "the search finds what a plain one does, in a store that's large enough for its shortcuts" {
  set_time_limit(120s)
  var rng = random.new(1), store = supermarket(24, 0.95, edit rng)
  for edit case in store.cases { case.food_limit_c += 1.0 }
  expect_same_as_plain(3, store, 1)
}

test "the search finds what a plain one does, in generated conditions" (seed: u64) {
  set_time_limit(120s)
  var rng = random.new(seed)
  expect_same_as_plain(2, with_any_conditions(any_store(edit rng), 1, edit rng), seed)
}

test "the search finds what a plain one does, with shortcuts in several conditions" {
  set_time_limit(120s)
  var rng = random.new(1), store = supermarket(16, 0.95, edit rng)
  for edit case in store.cases { case.food_limit_c += 1.0 }
  expect_same_as_plain(3, with_any_conditions(store, 2, edit rng), 1)
}

// With long steps, many cases start together, and a move may give a case the times that it had.
test "the search finds what a plain one does, with shortcuts on steps" {
  set_time_limit(120s)
  var rng = random.new(1), store = supermarket(16, 0.95, edit rng)
  for edit case in store.cases { case.food_limit_c += 1.0 }
  expect_same_as_plain(3, on_steps(with_any_conditions(store, 1, edit rng), each(15, 60)), 1)
}
