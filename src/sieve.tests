import random
import ./defrosts { Change }
import /test/samples { any_supermarket, any_timetable, plain_outcome, plant_of, supermarket }
import ./store { Store }
import ./trials

// Checks that the sieve's count is exact, by a bar on each side of it. Returns the minutes that the
// compressors were short, for the parent and then for each child.
fn expect_same_as_plain(store: Store, child_count: Size, edit rng: random.Rng) -> List<Int> {
  layout = Layout.of(plant_of(store))
  timetable = any_timetable(store, edit rng)
  var parents = [ConditionRun { timetable, outcome: plain_outcome(layout.plant, timetable) }]
  trials.prepare(edit parents, layout, :sieves)

  var minutes_short = List.filled(1, parents[0].outcome.minutes_short)
  for _ in 0..child_count {
    other = any_timetable(store, edit rng)
    changes = List.filled_by(other.size, case => Change { case, times: other[case] })
    child = Child { parent: 0, changes: rng.sample(changes, rng.between(1, 10)) }
    expected = plain_outcome(layout.plant, child.timetable(parents))
    minutes_over = expected.minutes_over.sum()
    expect minutes_over_of(layout, parents, child, Bar { minutes_over: minutes_over - 1 }) is none
    expect minutes_over_of(layout, parents, child, Bar { minutes_over }) == minutes_over
    minutes_short.push(expected.minutes_short)
  }

  minutes_short
}

// Every case is over its limit for part of the time, so that any slip shows in the count.
fn too_warm(take store: Store) -> Store {
  for edit case in store.cases { case.food_limit_c = case.setpoint_c + 2.0 }
  store
}

test "the minutes over are the plain simulation's, in generated supermarkets" (seed: u64) {
  set_time_limit(120s)
  var rng = random.new(seed)
  var store = too_warm(any_supermarket(rng.between(17, 64), 0.7 + 0.25 * rng.float(), edit rng))
  if rng.chance(0.5) { store.opening_hours.friday = "06:55-23:05" }
  _ = expect_same_as_plain(store, 1, edit rng)
}

test "a child that's short later in the week is counted exactly, whatever its parent did" {
  set_time_limit(120s)
  var rng = random.new(3)
  (compressor_share, is_parent_short) = each((0.78, false), (0.76, true))
  minutes_short =
    expect_same_as_plain(too_warm(supermarket(64, compressor_share, edit rng)), 4, edit rng)
  expect (minutes_short[0] > 0) == is_parent_short
  expect minutes_short.any(minutes => minutes != minutes_short[0])
}

test "the cooling that's kept for a parent is a little under what its cases asked" {
  var rng = random.new(1)
  store = supermarket(20, 0.7, edit rng)
  layout = Layout.of(plant_of(store))
  timetable = any_timetable(store, edit rng)
  record = trials.in_full(layout, timetable).record else panic("no record")
  cooling = cooling_in(layout, record, proof_only(timetable))
  for period, demands in record.demand {
    for minute, demand in demands {
      var least = F32(0)
      for row in cooling {
        for lane, bits in row[period].least_bits {
          if (row[period].running[minute] >> lane) & 1 == 1 {
            least += F32.from_bits(u32(bits) << 16)
          }
        }
      }

      expect 0.8 * demand <= least <= demand + record.slack
    }
  }
}
