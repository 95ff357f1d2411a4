// Stores for the modules' tests and for the scripts.
import random
import /src/defrosts { Rule, Step, Times, Timetable }
import /src/outcome { Outcome }
import /src/plain
import /src/plant { Plant, plants_for }
import /src/store { Case, Condition, Store }
import /src/week { ChangedHours, DayHours, OpeningHours, WeekCount, minutes_per_day, time_text }

pub const market_json: [u8] = embed "../examples/market.json"
const seasons_json: [u8] = embed "../examples/seasons.json"

// One defrost of five minutes a day sheds less frost than a case gathers, so its coil ices up.
pub const too_little_defrosting = Rule { per_day: 1, minutes: 5, min_gap_minutes: 0 }

pub fn market() -> Store {
  store.read(market_json) catch e { panic("{e.message}") }
}

// The market with half a degree more for its food, in four conditions.
pub fn seasons() -> Store {
  store.read(seasons_json) catch e { panic("{e.message}") }
}

// The market with only its first few cases, which is quicker to simulate.
pub fn small_market(case_count: Size) -> Store {
  whole = market()
  Store { ..whole, cases: copy whole.cases[..case_count] }
}

// It never sheds its frost, so the less that it takes to block the coil, the sooner it thaws.
pub fn heaterless_freezer(blocking_frost_kg: store.Positive) -> Store {
  alone(Case {
    name: "Freezer",
    setpoint_c: -25.0,
    food_limit_c: -18.0,
    cooling_kw: 3.0,
    heat_gain_w_per_c: 15.0,
    air_exchange_m3_per_h: 8.0,
    case_kj_per_c: 150.0,
    food_kj_per_c: 800.0,
    food_lag_minutes: 120.0,
    blocking_frost_kg,
    defrosts: Rule { per_day: 2, minutes: 20, min_gap_minutes: 300 },
  })
}

// It has too little cooling, but its food is so heavy that it takes weeks to warm.
pub fn cold_room() -> Store {
  alone(Case {
    name: "Cold room",
    setpoint_c: 0.0,
    food_limit_c: 5.0,
    cooling_kw: 1.5,
    heat_gain_w_per_c: 100.0,
    air_exchange_m3_per_h: 0.0,
    case_kj_per_c: 500.0,
    food_kj_per_c: 100_000.0,
    food_lag_minutes: 480.0,
    blocking_frost_kg: 20.0,
    defrosts: Rule { per_day: 2, minutes: 20, min_gap_minutes: 300 },
  })
}

fn alone(case: Case) -> Store { Store { ..market(), compressor_kw: 10.0, cases: [case] } }

pub fn plant_of(store: Store) -> Plant {
  Plant.of(store) catch e { panic("{e.message}") }
}

pub fn plants_of(store: Store) -> List<Plant> {
  plants_for(store) catch e { panic("{e.message}") }
}

pub fn on_steps(store: Store, step: Step) -> Store {
  store.on_steps(step) catch e { panic("{e.message}") }
}

// A step that all the store's defrosts fit on. It's only one minute if they fit on no other.
pub fn any_step(store: Store, edit rng: random.Rng) -> Step {
  longer: List<Step> = [2, 3, 4, 5, 6, 10, 12, 15, 20, 30, 60]
  fitting = longer.filter(step => store.cases.all(case => case.defrosts.on_steps(step) is not none))
  rng.choice(fitting) else 1
}

// Each leaves some of the store's values alone, and may be easier or harder than it.
pub fn with_any_conditions(store: Store, count: Size, edit rng: random.Rng) -> Store {
  var conditions = List<Condition>()
  for index in 0..count {
    var condition = Condition { name: "Season-{index}" }
    if rng.chance(0.6) {
      condition.temperature_c = store.temperature_c - 2.0 + 4.0 * rng.float()
    }

    if rng.chance(0.6) { condition.humidity_percent = 30.0 + 35.0 * rng.float() }
    if rng.chance(0.4) {
      condition.compressor_kw = store.compressor_kw * (0.8 + 0.4 * rng.float())
    }

    if rng.chance(0.4) {
      condition.opening_hours = ChangedHours {
        saturday: any_day(edit rng),
        sunday: any_day(edit rng),
      }
    }

    conditions.push(condition)
  }

  Store { ..store, conditions }
}

// Every case starts its first defrost at midnight.
pub fn all_together(store: Store) -> Timetable {
  store.cases.map(case => Times.evenly_spaced(case.defrosts))
}

// The market, but often with other hours, other air, or freezers for some of its kinds of case.
fn any_market(edit rng: random.Rng) -> Store {
  var whole = market()
  if rng.chance(0.7) { whole.opening_hours = any_hours(edit rng) }

  temperature_c = if rng.chance(0.7) { 10.0 + 25.0 * rng.float() } else { whole.temperature_c }
  for edit case in whole.cases {
    colder_c = if rng.chance(0.25) { 18.0 + 10.0 * rng.float() } else { 0.0 }

    // A case is insulated for its place, so it still has about the load that its coil was made for.
    insulation =
      (temperature_c - case.setpoint_c + colder_c) / (whole.temperature_c - case.setpoint_c)
    case.heat_gain_w_per_c /= insulation
    case.air_exchange_m3_per_h /= insulation * insulation
    case.setpoint_c -= colder_c
    case.food_limit_c -= colder_c
  }

  Store { ..whole, temperature_c }
}

fn any_hours(edit rng: random.Rng) -> OpeningHours {
  OpeningHours {
    monday: any_day(edit rng),
    tuesday: any_day(edit rng),
    wednesday: any_day(edit rng),
    thursday: any_day(edit rng),
    friday: any_day(edit rng),
    saturday: any_day(edit rng),
    sunday: any_day(edit rng),
  }
}

// The hours may begin or end within a quarter hour, and may run past midnight.
fn any_day(edit rng: random.Rng) -> DayHours {
  if rng.chance(0.1) { return "closed" }
  if rng.chance(0.1) { return "00:00-24:00" }

  step = if rng.chance(0.5) { 60 } else { 1 }
  opens = step * rng.below(minutes_per_day / step)
  closes = (opens + step * rng.between(1, minutes_per_day / step - 1)) % minutes_per_day

  // allow(slow-guard): it reads eleven characters, in a test.
  "{time_text(opens)}-{time_text(closes)}"
}

// A store of one to four cases, which may be far too warm, damp or short of compressors.
pub fn any_store(edit rng: random.Rng) -> Store {
  whole = any_market(edit rng)
  var cases = rng.sample(whole.cases, rng.between(1, 4))
  for edit case in cases {
    case.food_limit_c = case.setpoint_c + 6.0 * rng.float()
    case.differential_c = 0.1 + 3.0 * rng.float()
    case.heater_kw = 3.0 * max(rng.float() - 0.3, 0.0)
    case.blocking_frost_kg = 0.01 + 20.0 * rng.float().powi(2)

    per_day = rng.between(1, 8)
    room = 1440 / per_day
    minutes = rng.between(1, if rng.chance(0.1) { room } else { 45 })
    case.defrosts = Rule { per_day, minutes, min_gap_minutes: rng.between(0, room - minutes) }
  }

  if rng.chance(0.2) { cases[cases.size - 1] = Case { ..cases[0], name: "Twin" } }

  Store {
    ..whole,
    humidity_percent: 100.0 * rng.float(),
    compressor_kw: cases.sum(case => case.cooling_kw) * (0.3 + rng.float()),
    cases,
  }
}

// Cases of the market's kinds in many sizes, with compressors for a share of all their cooling.
pub fn supermarket(case_count: Size, compressor_share: F64, edit rng: random.Rng) -> Store {
  in_sizes(market(), List.filled_by(case_count, _ => 0.5 + rng.float()), compressor_share)
}

// The same, from any market. Half of them have at most three sizes, and so cases that are exactly
// alike, whose demands tie and whose roundings all go the same way.
pub fn any_supermarket(case_count: Size, compressor_share: F64, edit rng: random.Rng) -> Store {
  size_count = if rng.chance(0.5) { rng.between(1, 3) } else { case_count }
  on_sale = List.filled_by(size_count, _ => 0.5 + rng.float())
  sizes = List.filled_by(case_count, index => on_sale[index % size_count])
  in_sizes(any_market(edit rng), sizes, compressor_share)
}

fn in_sizes(whole: Store, sizes: [F64], compressor_share: F64) -> Store {
  var cases = List<Case>()
  for index, size in sizes {
    kind = whole.cases[index % whole.cases.size]
    cases.push(Case {
      ..kind,
      name: "{kind.name} {index}",
      food_limit_c: kind.food_limit_c + 0.5,
      cooling_kw: kind.cooling_kw * size,
      heat_gain_w_per_c: kind.heat_gain_w_per_c * size,
      air_exchange_m3_per_h: kind.air_exchange_m3_per_h * size,
      case_kj_per_c: kind.case_kj_per_c * size,
      food_kj_per_c: kind.food_kj_per_c * size,
      blocking_frost_kg: kind.blocking_frost_kg * size,
      heater_kw: kind.heater_kw * size,
    })
  }

  Store { ..whole, compressor_kw: cases.sum(case => case.cooling_kw) * compressor_share, cases }
}

pub fn any_timetable(store: Store, edit rng: random.Rng) -> Timetable {
  var timetable = all_together(store)
  for edit times in timetable {
    times.shift_all(rng.below(minutes_per_day))
    _ = times.shift_one(rng.below(times.starts.size), rng.between(-200, 200))
  }

  timetable
}

pub fn plain_outcome(plant: Plant, timetable: Timetable, weeks: WeekCount = 1) -> Outcome {
  seen = plain.simulate(plant, timetable, weeks)
  Outcome {
    minutes_over: seen.cases.map(case => case.minutes_over),
    peak_kj: seen.peak_kj,
    minutes_short: seen.minutes_short,
  }
}

// The same, of all conditions together.
pub fn plain_total(plants: [Plant], timetable: Timetable, weeks: WeekCount = 1) -> Outcome {
  total_of(plants.map(plant => plain_outcome(plant, timetable, weeks)))
}

pub fn total_of(outcomes: [Outcome]) -> Outcome {
  Outcome {
    minutes_over: List.filled_by(outcomes[0].minutes_over.size, case => {
      outcomes.sum(outcome => outcome.minutes_over[case])
    }),
    peak_kj: outcomes.map(outcome => outcome.peak_kj).max() else panic("there's no condition"),
    minutes_short: outcomes.sum(outcome => outcome.minutes_short),
  }
}
