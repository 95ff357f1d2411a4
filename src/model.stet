// The weeks as the proofs see it: each case's state, as a function of the minute. The plain
// simulation and all the fast ones are proved to follow it, and so agree. None of it ever runs.
//
// Time counts from the start of the uncounted Sunday.
import ./defrosts { Times }
import ./outcome { Bar, Outcome }
import ./plant { Plant, Unit, stand_for }
import ./rows { Setting }
import ./store { Store }
import ./week { judged_weeks, minutes_per_day, minutes_per_week }

// This is as far as the search's shortcuts go.
pub const first_week_end = minutes_per_day + minutes_per_week

pub spec fn end_of(weeks: Int) -> Int { minutes_per_day + weeks * minutes_per_week }

// The thermostat calls for cooling if the air is above `switch_c`.
pub spec data Heat { air_c: F32, food_c: F32, frost: F32, switch_c: F32 }

pub spec data CaseState { heat: Heat, minutes_over: u32 }

// Unlike a NaN or a negative zero, such a number is exactly the same once zero is added to it.
pub spec fn is_amount(kj: F32) -> Bool { kj > 0.0 or identical(kj, F32(0)) }

pub spec fn CaseState.at_start(unit: Unit) -> CaseState {
  food_c = (unit.cut_out_c + unit.cut_in_c) * 0.5
  CaseState {
    heat: Heat { air_c: unit.cut_in_c, food_c, frost: 0.0, switch_c: unit.cut_in_c },
    minutes_over: 0,
  }
}

pub spec fn Heat.asked(self, unit: Unit, is_defrosting: Bool) -> F32 {
  possible = unit.cooling - @frost * unit.choking
  if @air_c > @switch_c and not is_defrosting and possible > 0.0 { possible } else { 0.0 }
}

pub spec fn Heat.next(
  self,
  unit: Unit,
  store_c: F32,
  is_open: Bool,
  is_defrosting: Bool,
  share: F32,
) -> Heat {
  opaque

  to_food = unit.food_contact * (@air_c - @food_c)
  leak = unit.gains[Int(is_open)] * (store_c - @air_c) - to_food
  melting = unit.heater + unit.frost_contact * if @air_c > 0.0 { @air_c } else { 0.0 }
  melted = if @frost < melting { @frost } else { melting }
  cooling = @asked(unit, false) * share
  to_air = if is_defrosting {
    leak + (unit.heater - melted)
  } else {
    leak - cooling * unit.dry_share
  }

  Heat {
    air_c: @air_c + to_air * unit.air_c_per_kj,
    food_c: @food_c + to_food * unit.food_c_per_kj,
    frost: if is_defrosting { @frost - melted } else { @frost + cooling * unit.frosting },
    switch_c: if @air_c > @switch_c { unit.cut_out_c } else { unit.cut_in_c },
  }
}

pub spec fn CaseState.next(
  self,
  unit: Unit,
  setting: Setting,
  is_defrosting: Bool,
  share: F32,
) -> CaseState {
  heat = @heat.next(unit, setting.store_c, setting.is_open, is_defrosting, share)
  is_over = setting.is_counted and heat.food_c > unit.limit_c
  CaseState { heat, minutes_over: @minutes_over +% u32(is_over) }
}

pub spec fn share_of(demand: F32, capacity: F32) -> F32 {
  if demand > capacity { capacity / demand } else { 1.0 }
}

pub spec fn setting_at(plant: Plant, time: Int) -> Setting {
  Setting {
    store_c: plant.store_c,
    is_open: plant.is_open[(time - minutes_per_day).floor_mod(minutes_per_week)],
    is_counted: time >= minutes_per_day,
  }
}

// Past the last case there are spare ones, of all zeros, as there are in a row's spare lanes.
pub spec fn unit_at(units: [Unit], case: Int) -> Unit {
  if 0 <= case < units.size { return units[case] }

  Unit {
    cut_out_c: 0.0,
    cut_in_c: 0.0,
    limit_c: 0.0,
    gains: [0.0, 0.0],
    food_contact: 0.0,
    frost_contact: 0.0,
    air_c_per_kj: 0.0,
    food_c_per_kj: 0.0,
    cooling: 0.0,
    choking: 0.0,
    dry_share: 0.0,
    frosting: 0.0,
    heater: 0.0,
  }
}

pub spec data Model { plant: Plant, timetable: List<Times> }

pub spec fn Model.size(self) -> Int { @plant.units.size }

pub spec fn Model.unit(self, case: Int) -> Unit { unit_at(@plant.units, case) }

pub spec fn Model.is_defrosting(self, case: Int, time: Int) -> Bool {
  0 <= case < @timetable.size and @timetable[case].is_on_at(time.floor_mod(minutes_per_day))
}

// A case's state as a minute begins.
pub spec fn Model.state(self, case: Int, time: Int) -> CaseState {
  opaque

  decreases (max(time, 0), 0)
  claim result.minutes_over <= max(time - minutes_per_day, 0)

  if time <= 0 { return CaseState.at_start(@unit(case)) }

  share = share_of(@demand_of_first(@size(), time - 1), @plant.capacity)
  @state(case, time - 1)
    .next(@unit(case), setting_at(@plant, time - 1), @is_defrosting(case, time - 1), share)
}

// The order of these additions decides how they're rounded.
pub spec fn Model.demand_of_first(self, count: Int, time: Int) -> F32 {
  opaque

  decreases (max(time, 0), max(count, 0) + 1)
  claim is_amount(result)
  claim if count <= 0 { identical(result, F32(0)) }

  if count <= 0 { return 0.0 }

  case = count - 1
  @demand_of_first(case, time)
    + @state(case, time).heat.asked(@unit(case), @is_defrosting(case, time))
}

pub spec fn Model.asked(self, case: Int, time: Int) -> F32 {
  @state(case, time).heat.asked(@unit(case), @is_defrosting(case, time))
}

pub spec fn Model.demand(self, time: Int) -> F32 { @demand_of_first(@size(), time) }

pub spec fn Model.share(self, time: Int) -> F32 { share_of(@demand(time), @plant.capacity) }

pub spec fn Model.is_short(self, time: Int) -> Bool { @demand(time) > @plant.capacity }

pub spec fn Model.keeps_up(self, from: Int, to: Int) -> Bool {
  every time in from..to { not @is_short(time) }
}

// The demand of some minutes in a row, added up.
pub spec fn Model.kj(self, from: Int, to: Int) -> F32 {
  opaque

  decreases max(to - from, 0)
  claim is_amount(result)
  claim if to <= from { identical(result, F32(0)) }

  if to <= from { 0.0 } else { @kj(from, to - 1) + @demand(to - 1) }
}

// The highest of the counted quarter hours among the first few.
pub spec fn Model.peak_kj(self, periods: Int) -> F32 {
  opaque

  claim is_amount(result)

  if periods <= minutes_per_day / 15 { return 0.0 }

  (last_kj, earlier_kj) = (@kj(15 * (periods - 1), 15 * periods), @peak_kj(periods - 1))
  if last_kj > earlier_kj { last_kj } else { earlier_kj }
}

pub spec fn Model.minutes_short(self, time: Int) -> Int {
  opaque

  if time <= minutes_per_day { 0 } else { @minutes_short(time - 1) + Int(@is_short(time - 1)) }
}

pub spec fn Model.minutes_over_of_first(self, count: Int, time: Int) -> Int {
  opaque

  claim 0 <= result <= max(count, 0) * minutes_per_week or (result >= 0 and time > first_week_end)
  claim if count <= 0 { result == 0 }

  if count <= 0 {
    0
  } else {
    @minutes_over_of_first(count - 1, time) + @state(count - 1, time).minutes_over
  }
}

// In all cases together.
pub spec fn Model.minutes_over(self, time: Int) -> Int { @minutes_over_of_first(@size(), time) }

// A bar only applies to the first week.
pub spec fn Model.misses(self, bar: Bar) -> Bool {
  minutes_over = @minutes_over(first_week_end)
  minutes_over > bar.minutes_over
    or (minutes_over == bar.minutes_over and @peak_kj(first_week_end / 15) > bar.peak_kj)
}

pub spec fn Model.has_first_week_outcome(self, outcome: Outcome) -> Bool {
  @has_outcome_at(first_week_end, outcome)
}

pub spec fn Model.has_outcome_at(self, time: Int, outcome: Outcome) -> Bool {
  outcome.minutes_over.size == @size()
    and (every case in 0..@size() {
      outcome.minutes_over[case] == @state(case, time).minutes_over
    })
    and identical(outcome.peak_kj, @peak_kj(time / 15))
    and outcome.minutes_short == @minutes_short(time)
}

pub proof fn Model.steps(self, case: Int, time: Int) {
  require time >= 0
  claim identical(
    @state(case, time + 1),
    @state(case, time)
      .next(@unit(case), setting_at(@plant, time), @is_defrosting(case, time), @share(time)),
  )
}

// The count never wraps.
pub proof fn Model.counts(self, case: Int, time: Int) {
  require 0 <= time < end_of(judged_weeks)

  spec is_over =
    time >= minutes_per_day and @state(case, time + 1).heat.food_c > @unit(case).limit_c
  claim @state(case, time + 1).minutes_over == @state(case, time).minutes_over + Int(is_over)
}

// A case that asks for nothing can be left out of the sum.
pub proof fn Model.adds_demand(self, case: Int, time: Int) {
  require case >= 0

  spec (before, after) = (@demand_of_first(case, time), @demand_of_first(case + 1, time))
  claim identical(after, before + @asked(case, time))
  claim identical(before + 0.0, before)
}

pub proof fn Model.no_more_short(self, from: Int, to: Int) {
  require from <= to, @keeps_up(from, to)
  decreases to - from
  claim @minutes_short(to) == @minutes_short(from)

  if from < to { @no_more_short(from, to - 1) }
}

pub proof fn amounts_add_up(a: F32, b: F32) {
  require is_amount(a), is_amount(b)
  claim is_amount(a + b), identical(a + 0.0, a), identical(0.0 + b, b)
}

pub proof fn Model.spare_case_is_idle(self, case: Int, time: Int) {
  require not (0 <= case < @size())
  decreases max(time, 0)

  spec heat = @state(case, time).heat
  claim heat.switch_c == 0.0,
    heat.air_c == 0.0 or heat.air_c.is_nan(),
    heat.food_c == 0.0 or heat.food_c.is_nan()
  claim identical(@asked(case, time), F32(0)), @state(case, time).minutes_over == 0

  if time <= 0 {
    unfold @state(case, time)
  } else {
    @spare_case_is_idle(case, time - 1)
    @steps(case, time - 1)
    unfold @state(case, time - 1).heat.next(
      @unit(case),
      @plant.store_c,
      setting_at(@plant, time - 1).is_open,
      @is_defrosting(case, time - 1),
      @share(time - 1),
    )
  }
}

// A coil that runs above freezing has no frost at any minute, in any condition, whatever the
// timetable. This states a rule, so no proof needs to call it.
pub proof fn warm_coils_never_frost(store: Store, plants: [Plant], timetable: [Times]) {
  require stand_for(plants, store)
  claim every c in 0..plants.size {
    every i in 0..store.cases.size {
      every time in 0..end_of(judged_weeks) + 1 {
        if store.cases[i].setpoint_c > 8.0 {
          Model { plant: plants[c], timetable }.state(i, time).heat.frost == 0.0
        }
      }
    }
  } by {
    warm_coil_is_frost_free(store, plants, c, i)
    Model { plant: plants[c], timetable }.never_frosts(i, time)
  }
}

proof fn warm_coil_is_frost_free(store: Store, plants: [Plant], condition: Int, case: Int) {
  require stand_for(plants, store), 0 <= condition < plants.size, 0 <= case < store.cases.size
  require store.cases[case].setpoint_c > 8.0
  claim unit_at(plants[condition].units, case).is_frost_free(), plants[condition].capacity > 0.0
}

proof fn Model.never_frosts(self, case: Int, time: Int) {
  require @unit(case).is_frost_free(), @plant.capacity > 0.0
  decreases max(time, 0)
  claim @state(case, time).heat.frost == 0.0

  if time > 0 {
    @never_frosts(case, time - 1)
    @state(case, time - 1).heat.stays_clear(
      @unit(case),
      setting_at(@plant, time - 1),
      @is_defrosting(case, time - 1),
      @share(time - 1),
    )
  }
}

proof fn Heat.stays_clear(self, unit: Unit, setting: Setting, is_defrosting: Bool, share: F32) {
  require unit.is_frost_free(), @frost == 0.0, 0.0 <= share <= 1.0
  claim @next(unit, setting.store_c, setting.is_open, is_defrosting, share).frost == 0.0

  unfold unit.is_frost_free()
  unfold @next(unit, setting.store_c, setting.is_open, is_defrosting, share)
  prove unit.heater + unit.frost_contact * (if @air_c > 0.0 { @air_c } else { 0.0 }) >= 0.0
  prove @asked(unit, false).is_finite()
  prove (@asked(unit, false) * share).is_finite()
  prove @asked(unit, false) * share * unit.frosting == 0.0
}

pub proof fn Model.minutes_over_only_grow(self, time: Int) {
  require 0 <= time <= first_week_end
  decreases first_week_end - time
  claim @minutes_over(time) <= @minutes_over(first_week_end)

  if time < first_week_end { @minutes_over_only_grow(time + 1) }
}

pub proof fn Model.peak_is_highest(self, period: Int, periods: Int) {
  require minutes_per_day / 15 <= period < periods
  decreases periods
  claim @kj(15 * period, 15 * period + 15) <= @peak_kj(periods)

  if period < periods - 1 { @peak_is_highest(period, periods - 1) }
}

pub proof fn Model.adds_up_minutes(self, minutes_over: [Int], count: Int, time: Int) {
  require 0 <= count <= minutes_over.size
  require every case in 0..minutes_over.size {
    minutes_over[case] == @state(case, time).minutes_over
  }

  decreases count
  claim minutes_over[..count].sum() == @minutes_over_of_first(count, time)

  if count > 0 { @adds_up_minutes(minutes_over, count - 1, time) }
}
