// Stores that several modules' tests use.
import random
import ./defrosts { Rule, Times, Timetable }
import ./outcome { Outcome }
import ./plain
import ./plant { Plant }
import ./store { Case, Store }
import ./week { minutes_per_day }

pub const market_json: [u8] = embed "../examples/market.json"

pub fn market() -> Store {
  store.read(market_json) catch e { panic("{e.message}") }
}

// The market with only its first few cases, which is quicker to simulate.
pub fn small_market(case_count: Size) -> Store {
  whole = market()
  Store { ..whole, cases: copy whole.cases[..case_count] }
}

pub fn plant_of(store: Store) -> Plant {
  Plant.of(store) catch e { panic("{e.message}") }
}

// Every case starts its first defrost at midnight.
pub fn all_together(store: Store) -> Timetable {
  store.cases.map(case => Times.evenly_spaced(case.defrosts))
}

// A store of one to four cases, which may be far too warm, damp or short of compressors.
pub fn any_store(edit rng: random.Rng) -> Store {
  whole = market()
  var cases = rng.sample(whole.cases, rng.between(1, 4))
  for edit case in cases {
    case.food_limit_c = case.setpoint_c + 6.0 * rng.float()
    case.differential_c = 0.1 + 3.0 * rng.float()
    case.heater_kw = 3.0 * max(rng.float() - 0.3, 0.0)
    case.blocking_frost_kg = 0.01 + 20.0 * rng.float().powi(2)

    per_day = rng.between(1, 8)
    room = 1440 / per_day
    minutes = rng.between(1, if rng.chance(0.1) { room } else { 45 })
    case.defrosts = Rule { per_day, minutes, min_gap_minutes: rng.between(0, room - minutes) }
  }

  Store {
    ..whole,
    humidity_percent: 100.0 * rng.float(),
    compressor_kw: cases.sum(case => case.cooling_kw) * (0.3 + rng.float()),
    cases,
  }
}

// Cases of the market's kinds in many sizes, with compressors for a share of all their cooling.
pub fn supermarket(case_count: Size, compressor_share: F64, edit rng: random.Rng) -> Store {
  whole = market()
  var cases = List<Case>()
  for index in 0..case_count {
    (kind, size) = (whole.cases[index % whole.cases.size], 0.5 + rng.float())
    cases.push(Case {
      ..kind,
      name: "{kind.name} {index}",
      food_limit_c: kind.food_limit_c + 0.5,
      cooling_kw: kind.cooling_kw * size,
      heat_gain_w_per_c: kind.heat_gain_w_per_c * size,
      air_exchange_m3_per_h: kind.air_exchange_m3_per_h * size,
      case_kj_per_c: kind.case_kj_per_c * size,
      food_kj_per_c: kind.food_kj_per_c * size,
      blocking_frost_kg: kind.blocking_frost_kg * size,
      heater_kw: kind.heater_kw * size,
    })
  }

  Store { ..whole, compressor_kw: cases.sum(case => case.cooling_kw) * compressor_share, cases }
}

pub fn any_timetable(store: Store, edit rng: random.Rng) -> Timetable {
  var timetable = all_together(store)
  for edit times in timetable {
    times.shift_all(rng.below(minutes_per_day))
    _ = times.shift_one(rng.below(times.starts.size), rng.between(-200, 200))
  }

  timetable
}

pub fn plain_outcome(plant: Plant, timetable: Timetable) -> Outcome {
  seen = plain.simulate_week(plant, timetable)
  Outcome {
    minutes_over: seen.cases.map(case => case.minutes_over),
    peak_kj: seen.peak_kj,
    minutes_short: seen.minutes_short,
  }
}
