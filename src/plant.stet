// The store as the simulations need it: 32-bit floats, with heat in kJ and time in minutes. Frost
// is measured by the heat that would melt it.
import ./store { Case, Invalid, Store }
import ./week { minutes_per_week }

const melting_kj_per_kg = 334.0
const vapor_to_ice_kj_per_kg = 2834.0

// A running coil is this much colder than the case's setpoint.
const coil_drop_c = 8.0

pub data Unit {
  cut_out_c: F32,
  cut_in_c: F32,
  limit_c: F32,
  // kJ a minute for each degree from the store to the case's air, when closed and when open. The
  // vector loop is a tenth faster with an index than with an `if`.
  gains: [F32; 2],
  food_contact: F32,   // the same, from the air to the food
  frost_contact: F32,  // the same, from the air to melting frost
  air_c_per_kj: F32,
  food_c_per_kj: F32,
  cooling: F32,    // kJ a minute, with a clean coil
  choking: F32,    // the cooling that's lost for each kJ of frost
  dry_share: F32,  // the share of the cooling that chills the air. The rest goes on its moisture.
  frosting: F32,   // the frost that each kJ of cooling leaves
  heater: F32,     // kJ a minute
}

pub data Plant {
  store_c: F32,
  capacity: F32,  // kJ a minute
  is_open: [Bool; minutes_per_week],
  units: List<Unit>,
}

// The plant has the store's cases in their order, each with its own limit, thermostat, coil and
// heater, and with no frosting if it's set above 8 °C. The figures that take more working out are
// only tested.
pub spec fn Plant.stands_for(self, store: Store) -> Bool {
  @store_c == F32(store.temperature_c)
    and @capacity == F32(store.compressor_kw * 60.0)
    and @units.size == store.cases.size
    and every i in 0..store.cases.size { @units[i].stands_for(store.cases[i]) }
}

pub spec fn Unit.stands_for(self, case: Case) -> Bool {
  @limit_c == F32(case.food_limit_c)
    and @cut_out_c == F32(case.setpoint_c)
    and @cut_in_c == F32(case.setpoint_c + case.differential_c)
    and @cooling == F32(case.cooling_kw * 60.0)
    and @heater == F32(case.heater_kw * 60.0)
    and if case.setpoint_c > 8.0 { @is_frost_free() }
}

// The bounds keep out a NaN, which even a frosting of zero would pass on.
pub spec fn Unit.is_frost_free(self) -> Bool {
  opaque

  @frosting == 0.0
    and @cooling.is_finite()
    and @choking.is_finite()
    and @heater >= 0.0
    and 0.0 < @frost_contact < F32.infinity()
}

pub fn Plant.of(store: Store) -> Plant {
  claim if succeeds { result.stands_for(store) }
  claim if succeeds { result.is_open == store.opening_hours.by_minute() }

  Plant {
    store_c: F32(store.temperature_c),
    capacity: F32(store.compressor_kw * 60.0),
    is_open: store.opening_hours.by_minute(),
    units: store.cases.map(case => unit_of(store, case)),
  }
}

// One plant for each condition, in their order.
pub fn plants_for(store: Store) -> List<Plant> {
  claim if succeeds { stand_for(result, store) }

  store.all_conditions().map(condition => Plant.of(store.under(condition)))
}

// The store's own values come first, and then each of the conditions that it names.
pub spec fn stand_for(plants: [Plant], store: Store) -> Bool {
  plants.size == store.conditions.size + 1 and every c in 0..plants.size {
    alone = if c == 0 { store } else { store.under(store.conditions[c - 1]) }
    plants[c].stands_for(alone) and plants[c].is_open == alone.opening_hours.by_minute()
  }
}

fn unit_of(store: Store, case: Case) -> Unit {
  claim if succeeds { result.stands_for(case) }

  gain = case.heat_gain_w_per_c * 60.0 / 1000.0
  cooling = case.cooling_kw * 60.0
  food_contact = case.food_kj_per_c / case.food_lag_minutes
  frost_contact = cooling / coil_drop_c

  // With less heat capacity, one step could carry the air past the temperature that it's heading
  // for, and the simulation would oscillate or diverge.
  least_kj_per_c = gain + food_contact + frost_contact
  if case.case_kj_per_c < least_kj_per_c {
    needed = least_kj_per_c.ceil()
    fail Invalid {
      message: "{case.name}: case_kj_per_c must be at least {needed} for steps of one minute",
    }
  }

  // On a coil above freezing, the moisture takes its share of the cooling and then drains away.
  wet_share = wet_share_of(store, case)
  frozen_share = if case.setpoint_c > coil_drop_c { 0.0 } else { wet_share }
  Unit {
    cut_out_c: F32(case.setpoint_c),
    cut_in_c: F32(case.setpoint_c + case.differential_c),
    limit_c: F32(case.food_limit_c),
    gains: [F32(gain * case.closed_gain_percent / 100.0), F32(gain)],
    food_contact: F32(food_contact),
    frost_contact: F32(frost_contact),
    air_c_per_kj: F32(1.0 / case.case_kj_per_c),
    food_c_per_kj: F32(1.0 / case.food_kj_per_c),
    cooling: F32(cooling),
    choking: F32(cooling / (case.blocking_frost_kg * melting_kj_per_kg)),
    dry_share: F32(1.0 - wet_share),
    frosting: F32(frozen_share * melting_kj_per_kg / vapor_to_ice_kj_per_kg),
    heater: F32(case.heater_kw * 60.0),
  }
}

// The share of a case's load, at its setpoint, that comes from the store's moisture. Night blinds
// cut heat and moisture alike, so it's the same at all hours.
fn wet_share_of(store: Store, case: Case) -> F64 {
  in_store = saturated_kg_per_m3(store.temperature_c) * store.humidity_percent / 100.0
  at_coil = saturated_kg_per_m3(case.setpoint_c - coil_drop_c)
  frost_kg_per_s = max(in_store - at_coil, 0.0) * case.air_exchange_m3_per_h / 3600.0
  wet_kw = frost_kg_per_s * vapor_to_ice_kj_per_kg
  dry_kw = case.heat_gain_w_per_c / 1000.0 * (store.temperature_c - case.setpoint_c)
  if wet_kw == 0.0 { 0.0 } else { wet_kw / (wet_kw + dry_kw) }
}

// The most water that air can hold, by the Magnus formula and the gas law.
fn saturated_kg_per_m3(celsius: F64) -> F64 {
  pascals = 610.94 * (17.625 * celsius / (celsius + 243.04)).exp()
  pascals / (461.5 * (celsius + 273.15))
}
