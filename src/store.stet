// What the engineer supplies, in the units of the store file. The ranges are far wider than any
// real case needs, and keep the simulation's 32-bit floats finite.
import json { Json }
import unicode
import ./defrosts
import ./week { ChangedHours, OpeningHours }

pub type Celsius = F64 where -60.0 <= it <= 60.0, "must be -60 to 60"
pub type Percent = F64 where 0.0 <= it <= 100.0, "must be 0 to 100"
pub type Amount = F64 where 0.0 <= it <= 1_000_000.0, "must be 0 to 1000000"
pub type Positive = F64 where 0.001 <= it <= 1_000_000.0, "must be 0.001 to 1000000"

// Slower food would still remember its starting temperature after the day of settling in.
pub type Lag = F64 where 1.0 <= it <= 480.0, "must be 1 to 480"

// Names that differ only by white space at either end are the same, but each is kept as written.
pub type Name = Text where not it.is_blank(), "can't be blank"

pub data Case {
  name: Name,
  setpoint_c: Celsius,             // The thermostat cuts out here,
  differential_c: Positive = 2.0,  // and cuts in when the air is this much warmer.
  food_limit_c: Celsius,
  cooling_kw: Positive,                  // with a clean coil
  heat_gain_w_per_c: Positive,           // for each degree that the store is warmer than the case
  air_exchange_m3_per_h: Amount,         // brings moisture. Its warmth is part of the heat gain.
  closed_gain_percent: Percent = 100.0,  // what's left of both under night blinds
  case_kj_per_c: Positive,               // the heat capacity of the air, shelves and coil
  food_kj_per_c: Positive,
  food_lag_minutes: Lag,        // the time constant with which the food follows the air
  blocking_frost_kg: Positive,  // the frost that would stop all cooling
  heater_kw: Amount = 0.0,      // With none, only the case's air melts the frost.
  defrosts: defrosts.Rule,
}

pub type Cases = List<Case> where it.size > 0, "needs at least one case"

// A season or a mishap that the timetable has to hold in. What it leaves out is the store's own.
pub data Condition {
  name: Name,
  temperature_c: Celsius? = none,
  humidity_percent: Percent? = none,
  compressor_kw: Positive? = none,
  opening_hours: ChangedHours = ChangedHours {},
}

pub type Conditions = List<Condition> where it.size <= 12, "can't have more than 12"

const usual_name = "Usual"

pub data Store {
  temperature_c: Celsius,
  humidity_percent: Percent,
  compressor_kw: Positive,  // the cooling that the compressors can supply to all cases together
  opening_hours: OpeningHours,
  cases: Cases,
  conditions: Conditions = [],
}

pub Case is Json
pub Condition is Json { null_is_none = false }
pub Store is Json

pub data Invalid { message: Text }

pub fn read(source: [u8]) -> Store {
  // No case gains less heat than its incoming air alone would bring, to twelve digits.
  claim if succeeds {
    every case in result.cases {
      case.heat_gain_w_per_c >= 0.333333333333 * case.air_exchange_m3_per_h
    }
  }

  store = json.decode_strict<Store>(source) catch e { fail Invalid { message: message_for(e) } }
  check_condition_names(store.conditions)
  check_cases(store)
  store
}

// A case's field is an easy thing to try in a condition, so there an unknown field is always named.
fn message_for(e: json.Error) -> Text {
  if e.path.starts_with("conditions[") { e.public_message() } else { "{e}" }
}

fn check_condition_names(conditions: [Condition]) {
  var names = Set<Text>()
  for condition in conditions {
    add_new_name(edit names, condition.name, "conditions")
    if names.has(usual_name) {
      fail Invalid { message: "no condition can be named {usual_name}, which is the store's own" }
    }
  }
}

// Only the first mistake is reported, so each case is checked in full before the next.
fn check_cases(store: Store) {
  conditions = store.all_conditions()
  var names = Set<Text>()
  for case in store.cases {
    add_new_name(edit names, case.name, "cases")
    check_gain(case)
    for condition in conditions { check_setpoint(case, store, condition) }
  }
}

fn add_new_name(edit names: Set<Text>, written: Str, plural: Str) {
  name = unicode.trim(written)
  if names.has(name) { fail Invalid { message: "two {plural} are named {name}" } }
  names.add(name)
}

// A cubic meter of air an hour brings about a third of a watt for each degree. Exactly a third has
// to pass, though as floats three times 0.7 is less than 2.1.
fn check_gain(case: Case) {
  if 3.0 * case.heat_gain_w_per_c < case.air_exchange_m3_per_h * (1.0 - 1e-15) {
    fail Invalid {
      message: "{case.name}: heat_gain_w_per_c must be at least a third of air_exchange_m3_per_h, "
        + "since it includes that air's warmth",
    }
  }
}

fn check_setpoint(case: Case, store: Store, condition: Condition) {
  if case.setpoint_c >= store.temperature_under(condition) {
    fail Invalid {
      message: "{case.name}: setpoint_c must be below the store's temperature_c"
        + store.in_words(condition),
    }
  }
}

// The same store, with controllers that only take start times on these steps.
pub fn Store.on_steps(self, step: defrosts.Step) -> Store {
  claim fails == any case in @cases { case.defrosts.on_steps(step) is none }
  claim if succeeds {
    identical(Store { ..result, cases: @cases }, self)
      and result.cases.size == @cases.size
      and every i, case in result.cases {
        case.defrosts.is_on_steps(@cases[i].defrosts, step)
          and identical(Case { ..case, defrosts: @cases[i].defrosts }, @cases[i])
      }
  }

  cases = @cases.map(case => {
    rule = case.defrosts.on_steps(step) else fail Invalid {
      message: "{case.name}: its defrosts and their gaps don't fit in a day with --step {step}",
    }

    Case { ..case, defrosts: rule }
  })

  Store { ..self, cases }
}

// The conditions that are judged. The first changes nothing, and so has the store's own values.
pub fn Store.all_conditions(self) -> List<Condition> {
  var all: List<Condition> = [Condition { name: usual_name }]
  all.extend(@conditions)
  all
}

// The store that has just this condition's values.
pub fn Store.under(self, condition: Condition) -> Store {
  Store {
    temperature_c: @temperature_under(condition),
    humidity_percent: condition.humidity_percent else @humidity_percent,
    compressor_kw: condition.compressor_kw else @compressor_kw,
    opening_hours: @opening_hours.changed(condition.opening_hours),
    cases: @cases,
  }
}

// Unlike `under`, this doesn't copy the cases.
fn Store.temperature_under(self, condition: Condition) -> Celsius {
  condition.temperature_c else @temperature_c
}

// Such as " in Summer". A store that names no conditions never hears of them.
pub fn Store.in_words(self, condition: Condition) -> Text {
  if @conditions.is_empty() { "" } else { " in {condition.name}" }
}

pub fn Store.defrost_rules(self) -> List<defrosts.Rule> { @cases.map(case => case.defrosts) }
