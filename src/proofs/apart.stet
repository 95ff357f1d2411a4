part of apart

pub spec fn is_suitable(plant: Plant) -> Bool {
  plant.capacity > 0.0 and every unit in plant.units { is_suitable_unit(unit) }
}

spec fn is_suitable_unit(unit: Unit) -> Bool { is_ordinary(unit) and never_blocks(unit) }

// Holds all week, for each case of a suitable plant and for each spare one.
pub spec fn is_sound(unit: Unit, heat: Heat) -> Bool {
  opaque

  is_idle(unit, heat)
    or (is_suitable_unit(unit) and is_amount(heat.frost) and heat.frost <= most_frost(unit))
}

spec fn is_idle(unit: Unit, heat: Heat) -> Bool {
  identical(unit, unit_at([], 0))
    and identical(heat.frost, F32(0))
    and heat.switch_c == 0.0
    and (heat.air_c == 0.0 or heat.air_c.is_nan())
    and (heat.food_c == 0.0 or heat.food_c.is_nan())
}

pub proof fn sound_case(unit: Unit, heat: Heat, is_defrosting: Bool) {
  require is_sound(unit, heat)
  claim can_skip_tests(unit, heat)
  claim heat.asked(unit, is_defrosting) <= unit.cooling

  unfold is_sound(unit, heat)
  if not is_idle(unit, heat) {
    prove 0.0 <= heat.frost * unit.choking <= most_frost(unit) * unit.choking
  }
}

pub proof fn stays_sound(
  unit: Unit,
  heat: Heat,
  store_c: F32,
  is_open: Bool,
  is_defrosting: Bool,
  share: F32,
) {
  require is_sound(unit, heat), 0.0 <= share <= 1.0

  spec next = heat.next(unit, store_c, is_open, is_defrosting, share)
  claim is_sound(unit, next)

  unfold is_sound(unit, heat)
  unfold is_sound(unit, next)
  unfold heat.next(unit, store_c, is_open, is_defrosting, share)
  spec melting = unit.heater + unit.frost_contact * if heat.air_c > 0.0 { heat.air_c } else { 0.0 }
  spec melted = if heat.frost < melting { heat.frost } else { melting }
  no_negative_zero(heat.frost, melted)
  no_negative_zero(heat.frost, heat.asked(unit, false) * share * unit.frosting)
  prove not identical(next.frost, F32(-0.0))
  if is_idle(unit, heat) {
    prove melted == 0.0 and heat.asked(unit, false) * share * unit.frosting == 0.0
    prove next.frost == 0.0
    is_an_amount(next.frost)
    prove is_idle(unit, next)
  } else if is_defrosting {
    prove melting >= 0.0
    prove 0.0 <= melted <= heat.frost
    prove 0.0 <= next.frost <= heat.frost
    is_an_amount(next.frost)
  } else {
    sound_case(unit, heat, false)
    spec most = most_frost(unit)
    spec possible = unit.cooling - heat.frost * unit.choking
    spec cooling = heat.asked(unit, false) * share
    prove 0.0 <= cooling <= possible
    prove 0.0 <= cooling * unit.frosting <= possible * unit.frosting
    if heat.frost < most {
      prove heat.frost <= just_below(most)
      frost_stops(unit.cooling, unit.choking, unit.frosting, heat.frost, just_below(most), most)
    } else {
      prove identical(heat.frost, most)
    }

    prove next.frost <= heat.frost + possible * unit.frosting <= most
    prove next.frost >= 0.0
    is_an_amount(next.frost)
  }
}

proof fn no_negative_zero(a: F32, b: F32) {
  claim if is_amount(a) {
    not identical(a + b, F32(-0.0)) and not identical(a - b, F32(-0.0))
  }
}

proof fn is_an_amount(kj: F32) {
  require kj >= 0.0, not identical(kj, F32(-0.0))
  claim is_amount(kj)
}

proof fn frost_stops(cooling: F32, choking: F32, frosting: F32, frost: F32, below: F32, most: F32) {
  require 0.01 <= cooling <= 1e12, 1e-12 <= choking <= 1e12, 0.0 <= frosting <= 1.0
  require 0.0 <= frost <= below, 0.01 <= below <= most <= 1e25
  require frosting * choking <= 0.0625, most * choking <= cooling
  require F64(below)
      + (F64(cooling) * 1.0000002 - F64(below) * F64(choking)) * F64(frosting) * 1.000001
    < F64(most) * 0.999999999

  spec gained = (cooling - frost * choking) * frosting
  claim frost + gained <= most

  spec left = F64(cooling) * 1.0000002 - F64(frost) * F64(choking)
  prove frost * choking <= most * choking
  prove 0.0 <= F64(cooling - frost * choking) <= left
  prove F64(gained) <= left * F64(frosting) * 1.000001 + 1e-40
  prove F64(frost) + F64(gained) < F64(most)
}

// Frost never blocks a coil, so no case asks for less than nothing, or for more than a clean coil.
pub proof fn always_sound(model: Model, case: Int, time: Int) {
  require is_suitable(model.plant)
  decreases max(time, 0)
  claim is_sound(model.unit(case), model.state(case, time).heat)

  if time <= 0 {
    unfold model.state(case, time)
    unfold is_sound(model.unit(case), model.state(case, time).heat)
  } else {
    always_sound(model, case, time - 1)
    model.steps(case, time - 1)
    spec setting = setting_at(model.plant, time - 1)
    stays_sound(
      model.unit(case),
      model.state(case, time - 1).heat,
      setting.store_c,
      setting.is_open,
      model.is_defrosting(case, time - 1),
      model.share(time - 1),
    )
  }
}
