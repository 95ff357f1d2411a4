import random
import ./defrosts { Change, Timetable }
import /test/samples {
  all_together, any_store, any_supermarket, any_timetable, plain_outcome, plant_of, small_market,
  supermarket,
}
import ./store { Store }

fn parent_of(layout: Layout, timetable: Timetable) -> ConditionRun {
  trial = spread.simulate_first_week(
    layout,
    spread.masks_of(layout, timetable),
    Bar {},
    proof_only(timetable),
  ) else panic("there's no bar")
  ConditionRun { timetable, outcome: trial.outcome, record: trial.record }
}

fn moved(parent: ConditionRun, case: Size, minutes: Int) -> Change {
  var times = copy parent.timetable[case]
  times.shift_all(minutes)
  Change { case, times }
}

fn any_child(parents: [ConditionRun], edit rng: random.Rng) -> Child {
  parent = rng.below(parents.size)
  all_cases = List.filled_by(parents[parent].timetable.size, case => case)
  cases = rng.sample(all_cases, rng.between(1, min(all_cases.size, 4)))
  Child { parent, changes: cases.map(case => moved(parents[parent], case, rng.between(-30, 30))) }
}

// Patches several generations, four children at a time, and returns how many were finished.
fn expect_same_as_plain(store: Store, generations: Size, edit rng: random.Rng) -> Int {
  layout = Layout.of(plant_of(store))
  if not layout.can_run_apart { return 0 }

  var parents = List.filled_by(2, _ => parent_of(layout, any_timetable(store, edit rng)))
  var finished = 0
  for _ in 0..generations {
    children = List.filled_by(4, _ => any_child(parents, edit rng))
    timetables = children.map(child => child.timetable(parents))
    expected = timetables.map(timetable => plain_outcome(layout.plant, timetable))

    // The first child ties with the bar, and the others fall on either side.
    bar = Bar.set_by(expected[0])
    for index, verdict in simulate_first_week(layout, parents, children, bar) {
      outcome = expected[index]
      match verdict {
        :missed => expect bar.is_missed_by(outcome.minutes_over.sum(), outcome.peak_kj)
        :coupled => {}
        :finished(trial) => {
          expect trial.outcome == outcome
          parents[index % 2] = ConditionRun {
            timetable: timetables[index],
            outcome,
            record: trial.record,
          }

          finished += 1
        }
      }
    }
  }

  finished
}

test "verdicts match the plain simulation, in generated stores" (seed: u64) {
  set_time_limit(120s)
  var rng = random.new(seed)
  _ = expect_same_as_plain(any_store(edit rng), 2, edit rng)
}

test "verdicts match the plain simulation, in generated supermarkets" (seed: u64) {
  set_time_limit(120s)
  var rng = random.new(seed)
  var store = any_supermarket(rng.between(10, 40), 0.8 + 0.2 * rng.float(), edit rng)
  if rng.chance(0.5) {
    for edit case in store.cases { case.food_limit_c = 60.0 }
  }

  _ = expect_same_as_plain(store, 2, edit rng)
}

test "a patched record serves for the next generation, in a store that's short as it starts up" {
  set_time_limit(120s)
  var rng = random.new(1), store = supermarket(60, 0.82, edit rng)
  store.opening_hours.monday = "07:10-21:50"
  layout = Layout.of(plant_of(store))
  expect parent_of(layout, any_timetable(store, edit rng)).record?.short_minutes.has(1) == true
  expect expect_same_as_plain(store, 6, edit rng) >= 6
}

test "a child is coupled if it changes a shortage, or has one that its parent didn't" {
  // Both cases start up at minute 1, unless they're defrosting, and ask for 10.5 kW together.
  store = Store { ..small_market(2), compressor_kw: 10.45 }
  layout = Layout.of(plant_of(store))
  var timetable = all_together(store)
  timetable[0].shift_all(100)
  shift = each(-100, 100)
  if shift < 0 { timetable[1].shift_all(100) }

  parent = parent_of(layout, timetable)
  child = Child { parent: 0, changes: [moved(parent, 1, shift)] }
  expect is_promising(parent, child) == (shift > 0)
  expect simulate_first_week(layout, [parent], [child], Bar {})[0] is :coupled
}

test "a child that peaks too high is dropped" {
  store = small_market(2)
  layout = Layout.of(plant_of(store))
  parent = parent_of(layout, all_together(store))
  child = Child { parent: 0, changes: [moved(parent, 1, 5)] }
  expect simulate_first_week(layout, [parent], [child], Bar { minutes_over: 0, peak_kj: 1000.0 })[0]
    is :missed
}
