// What the engineer supplies, in the units of the store file. The ranges are far wider than any
// real case needs, and keep the simulation's 32-bit floats finite.
import json { Json }
import ./defrosts
import ./week { OpeningHours }

pub type Celsius = F64 where -60.0 <= it <= 60.0, "must be -60 to 60"
pub type Percent = F64 where 0.0 <= it <= 100.0, "must be 0 to 100"
pub type Amount = F64 where 0.0 <= it <= 1_000_000.0, "must be 0 to 1000000"
pub type Positive = F64 where 0.001 <= it <= 1_000_000.0, "must be 0.001 to 1000000"

// Slower food would still remember its starting temperature after the day of settling in.
pub type Lag = F64 where 1.0 <= it <= 480.0, "must be 1 to 480"

pub type Name = Text where not it.is_blank(), "can't be blank"

pub data Case {
  name: Name,
  setpoint_c: Celsius,             // The thermostat cuts out here,
  differential_c: Positive = 2.0,  // and cuts in when the air is this much warmer.
  food_limit_c: Celsius,
  cooling_kw: Positive,                  // with a clean coil
  heat_gain_w_per_c: Positive,           // for each degree that the store is warmer than the case
  air_exchange_m3_per_h: Amount,         // store air that gets in, and brings its moisture
  closed_gain_percent: Percent = 100.0,  // what's left of both under night blinds
  case_kj_per_c: Positive,               // the heat capacity of the air, shelves and coil
  food_kj_per_c: Positive,
  food_lag_minutes: Lag,        // the time constant with which the food follows the air
  blocking_frost_kg: Positive,  // the frost that would stop all cooling
  heater_kw: Amount = 0.0,      // With none, only the case's air melts the frost.
  defrosts: defrosts.Rule,
}

pub type Cases = List<Case> where it.size > 0, "needs at least one case"

pub data Store {
  temperature_c: Celsius,
  humidity_percent: Percent,
  compressor_kw: Positive,  // the cooling that the compressors can supply to all cases together
  opening_hours: OpeningHours,
  cases: Cases,
}

pub Case is Json
pub Store is Json

pub data Invalid { message: Text }

pub fn read(source: [u8]) -> Store {
  store = json.decode_strict<Store>(source) catch e { fail Invalid { message: "{e}" } }
  var names = Set<Text>()
  for case in store.cases {
    if names.has(case.name) { fail Invalid { message: "two cases are named {case.name}" } }
    names.add(case.name)
    if case.setpoint_c >= store.temperature_c {
      fail Invalid { message: "{case.name}: setpoint_c must be below the store's temperature_c" }
    }
  }

  store
}

pub fn Store.defrost_rules(self) -> List<defrosts.Rule> { @cases.map(case => case.defrosts) }
