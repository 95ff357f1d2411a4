// The physics in SIMD lanes. A row is a vector with one case in each lane. It does the plain
// simulation's arithmetic in the same order, so the two agree to the last bit.
part proofs/rows

import masks as bit_masks
import ./model { CaseState, Heat, is_amount, setting_at, share_of, unit_at }
import ./plain { demand_period }
import ./plant { Plant, Unit }
import ./vectors { Lane, LaneMask, Row, has_lane, lane_count, larger, smaller }
import ./week { judged_weeks, minutes_per_day, minutes_per_week }

// Time goes by in demand periods, and starts with the Sunday before, which isn't counted.
pub const periods_per_day = minutes_per_day / demand_period
pub const period_count = 8 * periods_per_day

pub type Period = Int where 0 <= it < period_count

// Only batches go on past the first week.
pub type BatchPeriod = Int where 0 <= it < (1 + 7 * judged_weeks) * periods_per_day

// The lanes that defrost in each minute of a period. The spare item fills up a vector.
pub type PeriodMasks = [LaneMask; demand_period + 1]

// The coefficients of the cases in a row.
pub trait Units {
  in_lane(self, lane: Lane) -> Unit
  gain(self, lane: Lane, is_open: Bool) -> F32
}

// The same case in every lane.
pub Unit is Units {
  inline fn in_lane(self, _lane: Lane) -> Unit { self }
  inline fn gain(self, _lane: Lane, is_open: Bool) -> F32 { @gains[Int(is_open)] }
}

// Another case in each lane, with the fields of a Unit.
pub type UnitRow {
  cut_out_c: Row,
  cut_in_c: Row,
  limit_c: Row,
  gains: [Row; 2],
  food_contact: Row,
  frost_contact: Row,
  air_c_per_kj: Row,
  food_c_per_kj: Row,
  cooling: Row,
  choking: Row,
  dry_share: Row,
  frosting: Row,
  heater: Row,
}

// A spare lane gets a case of all zeros, which never asks for cooling or goes over its limit.
pub fn UnitRow.of(units: [Unit]) -> UnitRow {
  require units.size <= lane_count
  claim every k in 0..lane_count { identical(result.in_lane(k), unit_at(units, k)) }

  UnitRow {
    cut_out_c: column(units, unit => unit.cut_out_c),
    cut_in_c: column(units, unit => unit.cut_in_c),
    limit_c: column(units, unit => unit.limit_c),
    gains: [column(units, unit => unit.gains[0]), column(units, unit => unit.gains[1])],
    food_contact: column(units, unit => unit.food_contact),
    frost_contact: column(units, unit => unit.frost_contact),
    air_c_per_kj: column(units, unit => unit.air_c_per_kj),
    food_c_per_kj: column(units, unit => unit.food_c_per_kj),
    cooling: column(units, unit => unit.cooling),
    choking: column(units, unit => unit.choking),
    dry_share: column(units, unit => unit.dry_share),
    frosting: column(units, unit => unit.frosting),
    heater: column(units, unit => unit.heater),
  }
}

fn column(units: [Unit], field: fn(Unit) -> F32) -> Row {
  require units.size <= lane_count

  var row = [F32(0); lane_count]
  for lane, unit in units { row[lane] = field(unit) }
  row
}

pub UnitRow is Units {
  inline fn in_lane(self, lane: Lane) -> Unit {
    Unit {
      cut_out_c: @cut_out_c[lane],
      cut_in_c: @cut_in_c[lane],
      limit_c: @limit_c[lane],
      gains: [@gains[0][lane], @gains[1][lane]],
      food_contact: @food_contact[lane],
      frost_contact: @frost_contact[lane],
      air_c_per_kj: @air_c_per_kj[lane],
      food_c_per_kj: @food_c_per_kj[lane],
      cooling: @cooling[lane],
      choking: @choking[lane],
      dry_share: @dry_share[lane],
      frosting: @frosting[lane],
      heater: @heater[lane],
    }
  }

  inline fn gain(self, lane: Lane, is_open: Bool) -> F32 { @gains[Int(is_open)][lane] }
}

pub data CaseRow {
  air_c: Row,
  food_c: Row,
  frost: Row = [0.0; lane_count],
  switch_c: Row,  // The thermostat calls for cooling if the air is above this.
  minutes_over: [u32; lane_count] = [0; lane_count],
}

pub spec fn CaseRow.lane(self, lane: Lane) -> CaseState {
  CaseState {
    heat: Heat {
      air_c: @air_c[lane],
      food_c: @food_c[lane],
      frost: @frost[lane],
      switch_c: @switch_c[lane],
    },
    minutes_over: @minutes_over[lane],
  }
}

pub fn CaseRow.at_start<U: Units>(units: U) -> CaseRow {
  claim every k in 0..lane_count {
    identical(result.lane(k), CaseState.at_start(units.in_lane(k)))
  }

  var cut_in_c = [F32(0); lane_count], food_c = [F32(0); lane_count]
  for k in 0..lane_count {
    unit = units.in_lane(k)
    (cut_in_c[k], food_c[k]) = (unit.cut_in_c, (unit.cut_out_c + unit.cut_in_c) * 0.5)
  }

  CaseRow { air_c: cut_in_c, food_c, switch_c: cut_in_c }
}

// A copy that's made part by part. The compiler would edit a plain copy in place, in memory.
pub inline fn CaseRow.in_registers(self) -> CaseRow {
  CaseRow {
    air_c: @air_c,
    food_c: @food_c,
    frost: @frost,
    switch_c: @switch_c,
    minutes_over: @minutes_over,
  }
}

pub fn CaseRow.copy_lane(edit self, lane: Lane, from: CaseRow, from_lane: Lane) {
  claim every k in 0..lane_count {
    identical(@lane(k), if k == lane { from.lane(from_lane) } else { (old self).lane(k) })
  }

  @air_c[lane] = from.air_c[from_lane]
  @food_c[lane] = from.food_c[from_lane]
  @frost[lane] = from.frost[from_lane]
  @switch_c[lane] = from.switch_c[from_lane]
  @minutes_over[lane] = from.minutes_over[from_lane]
}

// The lanes that would go on differently. Their minutes over so far don't matter to that.
pub inline fn CaseRow.lanes_unlike(self, other: CaseRow) -> LaneMask {
  claim every k in 0..lane_count {
    has_lane(result, k) or identical(@lane(k).heat, other.lane(k).heat)
  }

  bit_masks.bitmask_x16(k => {
    (@air_c[k].bits() != other.air_c[k].bits())
      | (@food_c[k].bits() != other.food_c[k].bits())
      | (@frost[k].bits() != other.frost[k].bits())
      | (@switch_c[k].bits() != other.switch_c[k].bits())
  })
}

// What's around the cases in a minute.
pub data Setting { store_c: F32, is_open: Bool, is_counted: Bool }

pub inline fn Setting.of(plant: Plant, period: BatchPeriod, minute: Int) -> Setting {
  claim if 0 <= minute < demand_period {
    identical(result, setting_at(plant, period * demand_period + minute))
  }

  Setting {
    store_c: plant.store_c,
    is_open: plant.is_open[week_minute(period) + minute],
    is_counted: period >= periods_per_day,
  }
}

// Says whether the store neither opens nor closes within the period.
pub inline fn is_steady(plant: Plant, period: BatchPeriod) -> Bool {
  claim if result { stays_the_same(plant, period) }

  minutes = plant.is_open[week_minute(period)..][..demand_period]
  not minutes.has(not minutes[0])
}

pub spec fn stays_the_same(plant: Plant, period: Int) -> Bool {
  every minute in 0..demand_period {
    identical(
      setting_at(plant, period * demand_period + minute),
      setting_at(plant, period * demand_period),
    )
  }
}

inline fn week_minute(period: BatchPeriod) -> Int {
  ((period - periods_per_day) * demand_period).floor_mod(minutes_per_week)
}

// Adds the cooling that each lane wants in the coming minute to `sum`.
pub inline fn CaseRow.add_asked<U: Units>(self, units: U, defrosting: LaneMask, edit sum: Row) {
  claim every k in 0..lane_count {
    if is_amount((old sum)[k]) {
      identical(
        sum[k],
        (old sum)[k] + @lane(k).heat.asked(units.in_lane(k), has_lane(defrosting, k)),
      )
    }
  }

  for k in 0..lane_count {
    unit = units.in_lane(k)
    possible = larger(unit.cooling - @frost[k] * unit.choking, 0.0)
    is_cooling = @air_c[k] > @switch_c[k] and not has_lane(defrosting, k)
    sum[k] = if is_cooling { sum[k] + possible } else { sum[k] }
  }
}

// The part of what it asked that each lane gets, given its store's whole demand.
pub inline fn shares(demand: Row, capacity: F32) -> Row {
  claim every k in 0..lane_count { identical(result[k], share_of(demand[k], capacity)) }

  var share = [F32(0); lane_count]
  for k in 0..lane_count {
    share[k] = if demand[k] > capacity { capacity / demand[k] } else { 1.0 }
  }

  share
}

// Runs a minute in which each lane gets its share of what it asked.
pub inline fn CaseRow.step_with_share<U: Units>(
  edit self,
  units: U,
  setting: Setting,
  defrosting: LaneMask,
  share: Row,
) {
  claim every k in 0..lane_count {
    identical(
      @lane(k),
      (old self).lane(k).next(units.in_lane(k), setting, has_lane(defrosting, k), share[k]),
    )
  }

  var supplied = [F32(0); lane_count]
  @step(units, setting, defrosting, true, share, edit supplied)
}

// Runs a minute in which each lane gets all that it asked, and adds that to `demand`. It's only for
// a plant that `apart.suits`.
pub inline fn CaseRow.step_apart<U: Units>(
  edit self,
  units: U,
  setting: Setting,
  defrosting: LaneMask,
  edit demand: Row,
) {
  claim every k in 0..lane_count {
    (unit, was, is_defrosting) = (units.in_lane(k), (old self).lane(k), has_lane(defrosting, k))
    if can_skip_tests(unit, was.heat) {
      identical(@lane(k), was.next(unit, setting, is_defrosting, 1.0))
        and if is_amount((old demand)[k]) {
          identical(demand[k], (old demand)[k] + was.heat.asked(unit, is_defrosting))
        }
    }
  }

  @step(units, setting, defrosting, false, [1.0; lane_count], edit demand)
}

// The coil's cooling isn't below zero, and cooling by zero would change nothing.
pub spec fn can_skip_tests(unit: Unit, heat: Heat) -> Bool {
  is_amount(unit.cooling - heat.frost * unit.choking)
    and is_amount(heat.frost)
    and is_amount(unit.dry_share)
    and unit.dry_share <= 1.0
    and 0.0 <= unit.frosting <= 1.0
}

inline fn CaseRow.step<U: Units>(
  edit self,
  units: U,
  setting: Setting,
  defrosting: LaneMask,
  is_shared: Bool,
  share: Row,
  edit supplied: Row,
) {
  spec was = old self
  claim every k in 0..lane_count {
    has_stepped(
      units.in_lane(k),
      setting,
      has_lane(defrosting, k),
      is_shared,
      share[k],
      was.lane(k),
      @lane(k),
      (old supplied)[k],
      supplied[k],
    )
  }

  for k in 0..lane_count {
    invariant every i in 0..k {
      has_stepped(
        units.in_lane(i),
        setting,
        has_lane(defrosting, i),
        is_shared,
        share[i],
        was.lane(i),
        @lane(i),
        (old supplied)[i],
        supplied[i],
      )
    }

    invariant every i in k..lane_count {
      identical(@lane(i), was.lane(i)) and identical(supplied[i], (old supplied)[i])
    }

    unit = units.in_lane(k)
    var air_c = @air_c[k], food_c = @food_c[k], frost = @frost[k]
    is_calling = air_c > @switch_c[k]
    is_defrosting = has_lane(defrosting, k)
    @switch_c[k] = if is_calling { unit.cut_out_c } else { unit.cut_in_c }

    // Apart, an idle coil is skipped. Otherwise it cools by 0, as it does in the plain simulation.
    possible = unit.cooling - frost * unit.choking
    asked = if is_calling { larger(possible, 0.0) } else { 0.0 }
    cooling = if is_shared { asked * share[k] } else { possible }
    is_cooling = (is_shared or is_calling) and not is_defrosting

    melted = smaller(frost, unit.heater + unit.frost_contact * larger(air_c, 0.0))
    to_food = unit.food_contact * (air_c - food_c)
    var to_air = units.gain(k, setting.is_open) * (setting.store_c - air_c) - to_food

    // Each of these choices is free, as it becomes a mask on the addition.
    supplied[k] = if is_cooling { supplied[k] + cooling } else { supplied[k] }
    frost = if is_cooling { frost + cooling * unit.frosting } else { frost }
    to_air = if is_cooling { to_air - cooling * unit.dry_share } else { to_air }
    frost = if is_defrosting { frost - melted } else { frost }
    to_air = if is_defrosting { to_air + (unit.heater - melted) } else { to_air }

    air_c += to_air * unit.air_c_per_kj
    food_c += to_food * unit.food_c_per_kj
    (@air_c[k], @food_c[k], @frost[k]) = (air_c, food_c, frost)

    // This can't wrap, since it counts at most the minutes of 12 weeks. A guard would cost time.
    @minutes_over[k] +%= u32(setting.is_counted) & u32(food_c > unit.limit_c)

    spec heat = was.lane(k).heat
    spec next = heat.next(
      unit,
      setting.store_c,
      setting.is_open,
      is_defrosting,
      if is_shared { share[k] } else { 1.0 },
    )
    spec applies = is_shared or can_skip_tests(unit, heat)
    spec leak = unit.gains[Int(setting.is_open)] * (setting.store_c - heat.air_c) - to_food
    proof if can_skip_tests(unit, heat) {
      skipping_changes_nothing(unit, heat, leak, (old supplied)[k])
    }

    prove if applies { identical(frost, next.frost) }
    prove if not is_shared and applies and is_amount((old supplied)[k]) {
      identical(supplied[k], (old supplied)[k] + heat.asked(unit, is_defrosting))
    }
  }
}
