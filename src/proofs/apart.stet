part of apart

pub spec fn is_suitable(plant: Plant) -> Bool {
  plant.capacity > 0.0
    and plant.store_c.abs() <= 1e12
    and every unit in plant.units { is_suitable_unit(unit) }
}

spec fn is_suitable_unit(unit: Unit) -> Bool { is_ordinary(unit) and never_blocks(unit) }

// Holds all week, for each case of a suitable plant and for each spare one.
pub spec fn is_sound(unit: Unit, heat: Heat) -> Bool {
  opaque

  is_idle(unit, heat)
    or (is_suitable_unit(unit) and is_amount(heat.frost) and heat.frost <= most_frost(unit))
}

spec fn is_idle(unit: Unit, heat: Heat) -> Bool {
  identical(unit, unit_at([], 0))
    and identical(heat.frost, F32(0))
    and heat.switch_c == 0.0
    and (heat.air_c == 0.0 or heat.air_c.is_nan())
    and (heat.food_c == 0.0 or heat.food_c.is_nan())
}

pub proof fn sound_case(unit: Unit, heat: Heat, is_defrosting: Bool) {
  require is_sound(unit, heat)
  claim can_skip_tests(unit, heat)
  claim heat.asked(unit, is_defrosting) <= unit.cooling

  unfold is_sound(unit, heat)
  if not is_idle(unit, heat) {
    prove 0.0 <= heat.frost * unit.choking <= most_frost(unit) * unit.choking
  }
}

pub proof fn stays_sound(
  unit: Unit,
  heat: Heat,
  store_c: F32,
  is_open: Bool,
  is_defrosting: Bool,
  share: F32,
) {
  require is_sound(unit, heat), 0.0 <= share <= 1.0

  spec next = heat.next(unit, store_c, is_open, is_defrosting, share)
  claim is_sound(unit, next)

  unfold is_sound(unit, heat)
  unfold is_sound(unit, next)
  unfold heat.next(unit, store_c, is_open, is_defrosting, share)
  spec melting = unit.heater + unit.frost_contact * if heat.air_c > 0.0 { heat.air_c } else { 0.0 }
  spec melted = if heat.frost < melting { heat.frost } else { melting }
  no_negative_zero(heat.frost, melted)
  no_negative_zero(heat.frost, heat.asked(unit, false) * share * unit.frosting)
  prove not identical(next.frost, F32(-0.0))
  if is_idle(unit, heat) {
    prove melted == 0.0 and heat.asked(unit, false) * share * unit.frosting == 0.0
    prove next.frost == 0.0
    is_an_amount(next.frost)
    prove is_idle(unit, next)
  } else if is_defrosting {
    prove melting >= 0.0
    prove 0.0 <= melted <= heat.frost
    prove 0.0 <= next.frost <= heat.frost
    is_an_amount(next.frost)
  } else {
    sound_case(unit, heat, false)
    spec most = most_frost(unit)
    spec possible = unit.cooling - heat.frost * unit.choking
    spec cooling = heat.asked(unit, false) * share
    prove 0.0 <= cooling <= possible
    prove 0.0 <= cooling * unit.frosting <= possible * unit.frosting
    if heat.frost < most {
      prove heat.frost <= just_below(most)
      frost_stops(unit.cooling, unit.choking, unit.frosting, heat.frost, just_below(most), most)
    } else {
      prove identical(heat.frost, most)
    }

    prove next.frost <= heat.frost + possible * unit.frosting <= most
    prove next.frost >= 0.0
    is_an_amount(next.frost)
  }
}

pub proof fn no_negative_zero(a: F32, b: F32) {
  claim if is_amount(a) {
    not identical(a + b, F32(-0.0)) and not identical(a - b, F32(-0.0))
  }
}

pub proof fn is_an_amount(kj: F32) {
  require kj >= 0.0, not identical(kj, F32(-0.0))
  claim is_amount(kj)
}

proof fn frost_stops(cooling: F32, choking: F32, frosting: F32, frost: F32, below: F32, most: F32) {
  require 0.01 <= cooling <= 1e12, 1e-12 <= choking <= 1e12, 0.0 <= frosting <= 1.0
  require 0.0 <= frost <= below, 0.01 <= below <= most <= 1e25
  require frosting * choking <= 0.0625, most * choking <= cooling
  require F64(below)
      + (F64(cooling) * 1.0000002 - F64(below) * F64(choking)) * F64(frosting) * 1.000001
    < F64(most) * 0.999999999

  spec gained = (cooling - frost * choking) * frosting
  claim frost + gained <= most

  spec left = F64(cooling) * 1.0000002 - F64(frost) * F64(choking)
  prove frost * choking <= most * choking
  prove 0.0 <= F64(cooling - frost * choking) <= left
  prove F64(gained) <= left * F64(frosting) * 1.000001 + 1e-40
  prove F64(frost) + F64(gained) < F64(most)
}

// Frost never blocks a coil, so no case asks for less than nothing, or for more than a clean coil.
pub proof fn always_sound(model: Model, case: Int, time: Int) {
  require is_suitable(model.plant)
  decreases max(time, 0)
  claim is_sound(model.unit(case), model.state(case, time).heat)

  if time <= 0 {
    unfold model.state(case, time)
    unfold is_sound(model.unit(case), model.state(case, time).heat)
  } else {
    always_sound(model, case, time - 1)
    model.steps(case, time - 1)
    spec setting = setting_at(model.plant, time - 1)
    stays_sound(
      model.unit(case),
      model.state(case, time - 1).heat,
      setting.store_c,
      setting.is_open,
      model.is_defrosting(case, time - 1),
      model.share(time - 1),
    )
  }
}

// A spare lane is the same in every week, and at every time.
pub proof fn spare_case_never_changes(model: Model, time: Int) {
  require is_suitable(model.plant)
  decreases max(time, 0)

  spec zero = F32(0)
  claim identical(model.state(-1, time), CaseState {
    heat: Heat { air_c: zero, food_c: zero, frost: zero, switch_c: zero },
    minutes_over: 0,
  })

  model.spare_case_is_idle(-1, time)
  if time <= 0 {
    unfold model.state(-1, time)
  } else {
    spec (heat, setting, share) =
      (model.state(-1, time - 1).heat, setting_at(model.plant, time - 1), model.share(time - 1))
    spare_case_never_changes(model, time - 1)
    model.steps(-1, time - 1)
    prove 0.0 <= share <= 1.0
    unfold heat.next(model.unit(-1), setting.store_c, setting.is_open, false, share)
    spec leak = zero * (setting.store_c - zero) - zero * (zero - zero)
    spec to_air = leak - zero * share * zero
    prove to_air * zero == 0.0 and zero * share * zero == 0.0
    no_negative_zero(zero, to_air * zero)
    no_negative_zero(zero, zero * share * zero)
    is_an_amount(zero + to_air * zero)
    is_an_amount(zero + zero * share * zero)
  }
}

// One lane through a period, as it goes if it gets all the cooling that it asks.
pub spec data Solo {
  unit: Unit,
  setting: Setting,
  masks: PeriodMasks,
  start: CaseState,
  lane: Lane,
}

pub spec fn Solo.of<U: Units>(
  units: U,
  setting: Setting,
  masks: PeriodMasks,
  start: CaseRow,
  lane: Lane,
) -> Solo {
  Solo { unit: units.in_lane(lane), setting, masks, start: start.lane(lane), lane }
}

pub spec fn Solo.is_defrosting(self, minute: Int) -> Bool {
  0 <= minute < demand_period and has_lane(@masks[minute], @lane)
}

pub spec fn Solo.state(self, minute: Int) -> CaseState {
  opaque

  if minute <= 0 { return @start }
  @state(minute - 1).next(@unit, @setting, @is_defrosting(minute - 1), 1.0)
}

pub spec fn Solo.asked(self, minute: Int) -> F32 {
  @state(minute).heat.asked(@unit, @is_defrosting(minute))
}

pub spec fn Solo.is_sound(self) -> Bool { is_sound(@unit, @start.heat) }

proof fn Solo.steps(self, minute: Int) {
  require minute >= 0, @is_sound()
  decreases minute
  claim is_sound(@unit, @state(minute).heat) and can_skip_tests(@unit, @state(minute).heat)
  claim identical(
    @state(minute + 1),
    @state(minute).next(@unit, @setting, @is_defrosting(minute), 1.0),
  )

  if minute > 0 {
    @steps(minute - 1)
    stays_sound(
      @unit,
      @state(minute - 1).heat,
      @setting.store_c,
      @setting.is_open,
      @is_defrosting(minute - 1),
      1.0,
    )
  }

  sound_case(@unit, @state(minute).heat, false)
}

// What a lane of the first few rows asks in a minute, added to `sum` in the rows' order.
pub spec fn solo_sum<U: Units>(
  units: [U],
  setting: Setting,
  masks: [PeriodMasks],
  before: [CaseRow],
  lane: Lane,
  minute: Int,
  sum: F32,
  count: Int,
) -> F32 {
  opaque

  require count <= units.size, count <= masks.size, count <= before.size
  decreases max(count, 0)
  claim if is_amount(sum) { is_amount(result) }
  claim if count <= 0 { identical(result, sum) }

  if count <= 0 { return sum }

  row = count - 1
  solo_sum(units, setting, masks, before, lane, minute, sum, row)
    + Solo.of(units[row], setting, masks[row], before[row], lane).asked(minute)
}

pub spec fn is_sound_row<U: Units>(units: U, row: CaseRow) -> Bool {
  every k in 0..lane_count { is_sound(units.in_lane(k), row.lane(k).heat) }
}

pub spec fn are_sound<U: Units>(units: [U], rows: [CaseRow]) -> Bool {
  units.size == rows.size and every r in 0..units.size { is_sound_row(units[r], rows[r]) }
}

pub spec fn is_solo_row<U: Units>(
  units: U,
  setting: Setting,
  masks: PeriodMasks,
  start: CaseRow,
  row: CaseRow,
  minute: Int,
) -> Bool {
  every k in 0..lane_count {
    solo = Solo.of(units, setting, masks, start, k)
    if solo.is_sound() { identical(row.lane(k), solo.state(minute)) }
  }
}

pub spec fn have_run<U: Units>(
  units: [U],
  setting: Setting,
  masks: [PeriodMasks],
  before: [CaseRow],
  after: [CaseRow],
  count: Int,
  minutes: Int,
) -> Bool {
  count <= min(min(units.size, masks.size), min(before.size, after.size)) and every r in 0..count {
    is_solo_row(units[r], setting, masks[r], before[r], after[r], minutes)
  }
}

pub spec fn have_asked<U: Units>(
  units: [U],
  setting: Setting,
  masks: [PeriodMasks],
  before: [CaseRow],
  count: Int,
  at_first: [Row],
  demand: [Row],
) -> Bool {
  at_first.size == demand.size and every minute in 0..demand.size {
    have_asked_in(minute, units, setting, masks, before, count, at_first[minute], demand[minute])
  }
}

pub spec fn have_asked_in<U: Units>(
  minute: Int,
  units: [U],
  setting: Setting,
  masks: [PeriodMasks],
  before: [CaseRow],
  count: Int,
  at_first: Row,
  sum: Row,
) -> Bool {
  count <= min(units.size, min(masks.size, before.size)) and every k in 0..lane_count {
    if are_sound(units, before) and is_amount(at_first[k]) {
      identical(sum[k], solo_sum(units, setting, masks, before, k, minute, at_first[k], count))
    }
  }
}

proof fn row_adds_up<U: Units>(
  minute: Int,
  units: [U],
  setting: Setting,
  masks: [PeriodMasks],
  before: [CaseRow],
  row: Int,
  at_first: Row,
  so_far: Row,
  sum: Row,
) {
  require 0 <= row < units.size, masks.size == units.size, before.size == units.size
  require have_asked_in(minute, units, setting, masks, before, row, at_first, so_far)
  require every k in 0..lane_count {
    solo = Solo.of(units[row], setting, masks[row], before[row], k)
    if solo.is_sound() and is_amount(so_far[k]) {
      identical(sum[k], so_far[k] + solo.asked(minute))
    }
  }

  claim have_asked_in(minute, units, setting, masks, before, row + 1, at_first, sum)
}

pub spec fn has_run_apart<U: Units>(
  units: [U],
  setting: Setting,
  masks: [PeriodMasks],
  before: [CaseRow],
  after: [CaseRow],
  at_first: [Row],
  demand: [Row],
) -> Bool {
  have_run(units, setting, masks, before, after, units.size, demand.size)
    and have_asked(units, setting, masks, before, units.size, at_first, demand)
}

proof fn groups_add_up<U: Units>(
  units: [U],
  setting: Setting,
  masks: [PeriodMasks],
  before: [CaseRow],
  from: Int,
  to: Int,
  at_first: [Row],
  so_far: [Row],
  demand: [Row],
) {
  require 0 <= from <= to <= units.size, masks.size == units.size, before.size == units.size
  require have_asked(units, setting, masks, before, from, at_first, so_far)
  require have_asked(
    units[from..to],
    setting,
    masks[from..to],
    before[from..to],
    to - from,
    so_far,
    demand,
  )
  claim have_asked(units, setting, masks, before, to, at_first, demand)

  prove every minute in 0..demand.size {
    every k in 0..lane_count {
      if are_sound(units, before) and is_amount(at_first[minute][k]) {
        identical(
          demand[minute][k],
          solo_sum(units, setting, masks, before, k, minute, at_first[minute][k], to),
        )
      }
    }
  } by {
    sum_goes_on(units, setting, masks, before, k, minute, at_first[minute][k], from, to, to - from)
  }
}

proof fn sum_goes_on<U: Units>(
  units: [U],
  setting: Setting,
  masks: [PeriodMasks],
  before: [CaseRow],
  lane: Lane,
  minute: Int,
  sum: F32,
  from: Int,
  to: Int,
  count: Int,
) {
  require 0 <= from <= from + count <= to <= units.size,
    masks.size == units.size,
    before.size == units.size
  decreases count

  spec so_far = solo_sum(units, setting, masks, before, lane, minute, sum, from)
  spec in_parts = solo_sum(
    units[from..to],
    setting,
    masks[from..to],
    before[from..to],
    lane,
    minute,
    so_far,
    count,
  )
  claim identical(
    solo_sum(units, setting, masks, before, lane, minute, sum, from + count),
    in_parts,
  )

  if count > 0 {
    sum_goes_on(units, setting, masks, before, lane, minute, sum, from, to, count - 1)
  }
}

// The lane starts the period as this case of the model does, and has its defrosts and surroundings.
pub spec fn Solo.starts_as(self, model: Model, case: Int, period: Int) -> Bool {
  time = period * demand_period
  period >= 0
    and identical(@unit, model.unit(case))
    and identical(@start.heat, model.state(case, time).heat)
    and (every minute in 0..demand_period {
      @is_defrosting(minute) == model.is_defrosting(case, time + minute)
    })
    and stays_the_same(model.plant, period)
    and identical(@setting.store_c, model.plant.store_c)
    and @setting.is_open == setting_at(model.plant, time).is_open
}

// It then goes as the model does, for as long as the compressors keep up.
pub proof fn Solo.goes_as(self, model: Model, case: Int, period: Int, minute: Int) {
  spec time = period * demand_period

  require @starts_as(model, case, period), 0 <= minute <= demand_period
  require model.keeps_up(time, time + minute)
  decreases minute

  claim identical(@state(minute).heat, model.state(case, time + minute).heat)
  claim if @setting.is_counted == (period >= periods_per_day)
      and @start.minutes_over == model.state(case, time).minutes_over {
    @state(minute).minutes_over == model.state(case, time + minute).minutes_over
  }

  claim if minute < demand_period { identical(@asked(minute), model.asked(case, time + minute)) }

  if minute > 0 { @goes_as(model, case, period, minute - 1) }
}

// What `step_apart` needs, in each lane, to take a row through one more minute.
proof fn solos_step<U: Units>(
  units: U,
  setting: Setting,
  masks: PeriodMasks,
  start: CaseRow,
  row: CaseRow,
  minute: Int,
) {
  require 0 <= minute < demand_period, is_solo_row(units, setting, masks, start, row, minute)
  claim every k in 0..lane_count {
    solo = Solo.of(units, setting, masks, start, k)
    if solo.is_sound() {
      can_skip_tests(solo.unit, row.lane(k).heat)
        and identical(
          solo.state(minute + 1),
          row.lane(k).next(solo.unit, setting, has_lane(masks[minute], k), 1.0),
        )
        and identical(0.0 + solo.asked(minute), solo.asked(minute))
    }
  } by {
    Solo.of(units, setting, masks, start, k).steps(minute)
    amounts_add_up(0.0, Solo.of(units, setting, masks, start, k).asked(minute))
  }
}

spec fn are_differences(
  units: UnitRow,
  setting: Setting,
  old_masks: PeriodMasks,
  new_masks: PeriodMasks,
  before: [CaseRow; 2],
  extra: [Row],
  minutes: Int,
) -> Bool {
  minutes <= extra.size and every minute in 0..minutes {
    every k in 0..lane_count {
      first = Solo.of(units, Setting { ..setting, is_counted: false }, old_masks, before[0], k)
      second = Solo.of(units, Setting { ..setting, is_counted: true }, new_masks, before[1], k)
      if first.is_sound() and second.is_sound() {
        identical(extra[minute][k], second.asked(minute) - first.asked(minute))
      }
    }
  }
}

pub spec fn has_run_pair(
  units: UnitRow,
  setting: Setting,
  old_masks: PeriodMasks,
  new_masks: PeriodMasks,
  before: [CaseRow; 2],
  after: [CaseRow; 2],
  extra: [Row],
) -> Bool {
  are_differences(units, setting, old_masks, new_masks, before, extra, extra.size)
    and is_solo_row(
      units,
      Setting { ..setting, is_counted: false },
      old_masks,
      before[0],
      after[0],
      extra.size,
    )
    and every k in 0..lane_count {
      second = Solo.of(units, Setting { ..setting, is_counted: true }, new_masks, before[1], k)
      if second.is_sound() {
        identical(after[1].lane(k).heat, second.state(extra.size).heat)
          and after[1].minutes_over[k]
            == if setting.is_counted { second.state(extra.size).minutes_over } else { 0 }
      }
    }
}
