import random
import ./defrosts { Timetable }
import /test/samples {
  all_together, any_store, any_supermarket, any_timetable, plain_outcome, plant_of, small_market,
  supermarket,
}
import ./store { Store }

fn week_of(layout: Layout, timetable: Timetable, bar: Bar) -> Trial? {
  simulate_first_week(layout, masks_of(layout, timetable), bar, proof_only(timetable))
}

// The bar is the timetable's own outcome, which is the hardest that it has to pass.
fn expect_same_as_plain(store: Store, timetable: Timetable) {
  layout = Layout.of(plant_of(store))
  expected = plain_outcome(layout.plant, timetable)
  expect week_of(layout, timetable, Bar.set_by(expected))?.outcome == expected
}

test "a week matches the plain one, in generated stores" (seed: u64) {
  set_time_limit(120s)
  var rng = random.new(seed)
  store = any_store(edit rng)
  expect_same_as_plain(store, any_timetable(store, edit rng))
}

test "a week matches the plain one, in generated supermarkets" (seed: u64) {
  set_time_limit(120s)
  var rng = random.new(seed)
  store = any_supermarket(rng.between(5, 70), 0.5 + 0.6 * rng.float(), edit rng)
  expect_same_as_plain(store, any_timetable(store, edit rng))
}

test "a week matches when many periods tie for the peak" {
  var store = Store { ..small_market(1), humidity_percent: 0.0 }
  store.cases[0].cooling_kw = 0.5
  expect_same_as_plain(store, all_together(store))
}

test "estimates are within their slack, and are exact above capacity" {
  var rng = random.new(1)
  store = supermarket(120, 0.62, edit rng)
  (layout, timetable) = (Layout.of(plant_of(store)), any_timetable(store, edit rng))
  record = week_of(layout, timetable, Bar {})?.record else panic("there's no bar")
  masks = masks_of(layout, timetable)

  var run = Run.from(layout.units.map(units => CaseRow.at_start(units))), inexact = 0, short = 0
  for period, estimates in record.demand {
    for minute, demand in run.advance_together(
      layout,
      layout.units,
      masks,
      period,
      proof_only(layout.seating(timetable)),
    ) {
      is_short = max(demand, estimates[minute]) > layout.plant.capacity
      expect estimates[minute].is_near(demand, if is_short { 0.0 } else { record.slack })
      (inexact, short) = (inexact + Int(estimates[minute] != demand), short + Int(is_short))
    }
  }

  expect inexact > 1000 and short > 10
}

test "a week that misses the bar is given up, for its food or for its peak" {
  var store = small_market(2)
  store.cases[0].food_limit_c = each(2.0, 15.0)
  store.cases[1].food_limit_c = 15.0
  layout = Layout.of(plant_of(store))
  peak_kj = if store.cases[0].food_limit_c == 2.0 { F32.max_value() } else { 1000.0 }
  expect week_of(layout, all_together(store), Bar { minutes_over: 0, peak_kj }) is none
}

test "a high peak doesn't stop a week whose food does better than the bar" {
  store = small_market(2)
  layout = Layout.of(plant_of(store))
  expected = plain_outcome(layout.plant, all_together(store))
  bar = Bar { minutes_over: expected.minutes_over.sum() + 1, peak_kj: 0.0 }
  expect week_of(layout, all_together(store), bar)?.outcome == expected
}

test "a week matches, and isn't given up for its estimates, in a plant whose sums have no bound" {
  var store = small_market(2)
  store.cases[0].blocking_frost_kg = 0.001
  expect Layout.of(plant_of(store)).slack() == F32.infinity()
  expect_same_as_plain(store, all_together(store))
}
