// These check the physics against figures that can be worked out by hand.
import random
import sim
import ./defrosts { Rule }
import /test/samples { all_together, any_store, heaterless_freezer, plant_of, small_market }
import ./store { Case, Store }

fn week_of(store: Store) -> Summary { simulate(plant_of(store), all_together(store), 1) }

fn run_minute_of(
  plant: Plant,
  timetable: [Times],
  minute: WeekMinute,
  edit states: [State],
) -> F32 {
  run_minute(
    plant,
    defrosting_at(timetable, minute % minutes_per_day),
    minute,
    edit states,
    proof_only(Model { plant, timetable }),
    proof_only(minute),
  )
}

test "a defrost lasts its length, even across midnight" {
  var times = Times.evenly_spaced(Rule { per_day: 1, minutes: 30, min_gap_minutes: 0 })
  times.shift_all(-10)
  minutes = List.filled_by(minutes_per_day, minute => DayMinute(minute))
  expect minutes.count(minute => is_defrosting(times, minute)) == 30
  expect is_defrosting(times, 1430) and is_defrosting(times, 19)
}

test "in dry air, the cooling equals the heat that leaks in" {
  store = Store { ..small_market(1), humidity_percent: 0.0 }
  var plant = plant_of(store), times = all_together(store)
  plant.is_open.fill(true)
  plant.units[0].heater = 0.0

  var states = [State { air_c: 2.0, food_c: 2.0 }], cooled_kj = 0.0, leaked_kj = 0.0
  for minute in 0..minutes_per_day {
    leaked_kj += 0.130 * 60.0 * (21.0 - F64(states[0].air_c))
    cooled_kj += F64(run_minute_of(plant, times, minute, edit states))
  }

  stored_kj = 160.0 * (F64(states[0].air_c) - 2.0) + 1000.0 * (F64(states[0].food_c) - 2.0)
  expect cooled_kj > 200_000.0 and (leaked_kj - cooled_kj).is_near(stored_kj, 1.0)
}

test "a heater melts frost at 334 kJ a kilogram before it warms the air" {
  store = small_market(1)
  plant = plant_of(store)
  var states = [State { air_c: -20.0, food_c: -20.0, frost: 334.0 }]
  for minute in 0..3 {
    expect run_minute_of(plant, all_together(store), minute, edit states) == 0.0
  }

  expect states[0].frost == 334.0 - 3.0 * 90.0
  _ = run_minute_of(plant, all_together(store), 3, edit states)
  expect states[0].frost == 0.0
}

test "the thermostat holds its state between its two temperatures" {
  store = small_market(1)
  (air_c, was_calling, is_calling) = each(
    (F32(3.1), false, true),
    (F32(2.0), false, false),
    (F32(2.0), true, true),
    (F32(0.9), true, false),
  )

  var states = [State { air_c, food_c: air_c, is_calling: was_calling }]
  demand = run_minute_of(plant_of(store), all_together(store), 100, edit states)
  expect demand == if is_calling { 360.0 } else { 0.0 }
}

test "without compressors, food reaches the store's temperature and is over all week" {
  var store = Store { ..small_market(1), compressor_kw: 0.001 }
  store.cases[0].heater_kw = 0.0
  seen = week_of(store)
  expect seen.cases[0].minutes_over == minutes_per_week
  expect seen.cases[0].warmest_c.is_near(21.0, 0.02)

  // The case asks for its whole 6 kW whenever it isn't in one of its four defrosts.
  expect average_kw(seen.peak_kj).is_near(6.0, 0.01)
  expect seen.minutes_short == 7 * (minutes_per_day - 4 * 35)
}

test "food is warmest after a defrost in opening hours, and only above its limit counts" {
  var store = small_market(1)
  case = week_of(store).cases[0]
  expect case.warmest_at % minutes_per_day is 755..=815 | 1115..=1175

  store.cases[0].food_limit_c = F64(case.warmest_c)
  expect week_of(store).cases[0].minutes_over == 0
  store.cases[0].food_limit_c -= 0.001
  expect week_of(store).cases[0].minutes_over > 0
}

test "frost that the defrosts can't shed chokes the coil and warms the food" {
  var store = Store { ..small_market(1), humidity_percent: 90.0 }
  expect week_of(small_market(1)).cases[0].is_clear_on_sunday
  store.cases[0].defrosts = samples.too_little_defrosting
  case = week_of(store).cases[0]
  expect not case.is_clear_on_sunday and case.warmest_c > 15.0
}

test "in damp air, a coil frosts just when its setpoint is 8 °C or lower" (seed: u64) {
  var rng = random.new(seed)
  var store = Store { ..any_store(edit rng), temperature_c: 30.0, humidity_percent: 90.0 }
  for edit case in store.cases {
    case.setpoint_c = rng.choice([8.0, 8.000000001, 16.0 * rng.float()]) else panic("it has three")
  }

  (plant, timetable) = (plant_of(store), all_together(store))
  var states = plant.units.map(_ => State { air_c: 25.0, food_c: 25.0 })
  var has_run = List.filled(states.size, false), has_frosted = List.filled(states.size, false)
  for minute in 0..minutes_per_day {
    _ = run_minute_of(plant, timetable, minute, edit states)
    for index, state in states {
      if state.is_calling and not is_defrosting(timetable[index], minute) { has_run[index] = true }
      if state.frost != 0.0 { has_frosted[index] = true }
    }
  }

  for index, case in store.cases {
    expect has_frosted[index] == (has_run[index] and case.setpoint_c <= 8.0)
  }
}

test "a coil that was only clear earlier in the week isn't clear on Sunday" {
  var store = small_market(1)
  store.cases[0].closed_gain_percent = 0.0
  store.cases[0].defrosts = Rule { per_day: 1, minutes: 1, min_gap_minutes: 0 }
  var plant = plant_of(store)
  plant.is_open.fill(false)
  expect simulate(plant, all_together(store), 1).cases[0].is_clear_on_sunday

  // No frost forms until the store opens, for Saturday afternoon.
  plant.is_open[sunday - 720..sunday].fill(true)
  expect not simulate(plant, all_together(store), 1).cases[0].is_clear_on_sunday
}

test "only the last Sunday's frost is looked at" {
  var store = small_market(1)
  store.cases[0].defrosts = Rule { per_day: 1, minutes: 1, min_gap_minutes: 0 }
  var plant = plant_of(store)
  plant.is_open.fill(false)
  plant.units[0].gains[0] = 0.0

  // The coil sheds nothing, and the case warms so slowly that it first runs after week 1.
  plant.units[0].heater = 0.0
  plant.units[0].frost_contact = 0.0
  plant.units[0].cut_in_c = 20.0
  plant.units[0].cut_out_c = -20.0
  plant.is_open[sunday - 60..sunday].fill(true)
  expect simulate(plant, all_together(store), 1).cases[0].is_clear_on_sunday
  expect not simulate(plant, all_together(store), 12).cases[0].is_clear_on_sunday
}

test "a setpoint that was only reached in earlier weeks doesn't count" {
  store = heaterless_freezer(40.0)
  expect week_of(store).cases[0].reaches_setpoint
  expect not simulate(plant_of(store), all_together(store), 12).cases[0].reaches_setpoint
}

test "a tie for the warmest moment or the peak goes to the earliest" {
  var store = Store { ..small_market(1), humidity_percent: 0.0, compressor_kw: 0.001 }
  store.cases[0].heater_kw = 0.0

  // The case asks for 6 kW in every quarter hour that has no defrost. Its first ends at 00:35.
  weeks = each(1, 12)
  expect simulate(plant_of(store), all_together(store), weeks).peak_at == 45

  // Sealed, it has settled at one temperature before Monday.
  var plant = plant_of(store)
  plant.units[0].gains = [0.0, 0.0]
  expect simulate(plant, all_together(store), weeks).cases[0].warmest_at == 0
}

fn any_extreme() -> store.Positive { sim.one_of([0.001, 1.0, 1_000_000.0]) }

// A NaN is above no limit, so food at such a temperature would pass for safe.
test "the most extreme stores that are accepted stay finite for twelve weeks" (rule: Rule) {
  set_time_limit(120s)
  market = small_market(1)
  var case = Case {
    ..market.cases[0],
    setpoint_c: sim.one_of([-60.0, 0.0, 59.999]),
    differential_c: any_extreme(),
    case_kj_per_c: any_extreme(),
    air_exchange_m3_per_h: any_extreme(),
    blocking_frost_kg: any_extreme(),
    heater_kw: any_extreme(),
    food_lag_minutes: sim.one_of([1.0, 480.0]),
    defrosts: rule,
  }

  // These three can't be large beside the case's heat capacity, or the store would be refused.
  case.case_kj_per_c = max(case.case_kj_per_c, 0.01)
  case.cooling_kw = max(min(any_extreme(), case.case_kj_per_c / 25.0), 0.001)
  case.heat_gain_w_per_c = min(any_extreme(), case.case_kj_per_c)
  case.food_kj_per_c = min(any_extreme(), case.case_kj_per_c / 10.0)

  extreme = Store { ..market, temperature_c: 60.0, compressor_kw: any_extreme(), cases: [case] }
  plant = plant_of(extreme)
  timetable = all_together(extreme)
  var states = [State { air_c: plant.units[0].cut_in_c, food_c: plant.units[0].cut_out_c }]
  for minute in 0..12 * minutes_per_week {
    _ = run_minute_of(plant, timetable, minute % minutes_per_week, edit states)
  }

  expect states[0].air_c.is_finite() and states[0].food_c.is_finite() and states[0].frost >= 0.0
}
