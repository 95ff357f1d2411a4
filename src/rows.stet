// The physics in SIMD lanes. A row is a vector with one case in each lane. It does the plain
// simulation's arithmetic in the same order, so the two agree to the last bit.
import masks as bit_masks
import cpu/simd512
import ./defrosts { Times }
import ./plain { demand_period }
import ./plant { Plant, Unit }
import ./week { minutes_per_day, minutes_per_week }

pub const lane_count = 16

// Time goes by in demand periods, and starts with the Sunday before, which isn't counted.
pub const periods_per_day = minutes_per_day / demand_period
pub const period_count = 8 * periods_per_day

pub type Period = Int where 0 <= it < period_count
pub type Lane = Int where 0 <= it < lane_count
pub type LaneMask = u16  // Bit k is for lane k.
pub type Row = [F32; lane_count]

// The lanes that defrost in each minute of a period. The spare item fills up a vector.
pub type PeriodMasks = [LaneMask; demand_period + 1]

// A row for each minute of a period.
pub type PeriodRows = [Row; demand_period]

// The coefficients of the cases in a row.
pub trait Units {
  in_lane(self, lane: Lane) -> Unit
  gain(self, lane: Lane, is_open: Bool) -> F32
}

// The same case in every lane.
pub Unit is Units {
  inline fn in_lane(self, _lane: Lane) -> Unit { self }
  inline fn gain(self, _lane: Lane, is_open: Bool) -> F32 { @gains[Int(is_open)] }
}

// Another case in each lane, with the fields of a Unit.
pub type UnitRow {
  cut_out_c: Row,
  cut_in_c: Row,
  limit_c: Row,
  gains: [Row; 2],
  food_contact: Row,
  frost_contact: Row,
  air_c_per_kj: Row,
  food_c_per_kj: Row,
  cooling: Row,
  choking: Row,
  dry_share: Row,
  frosting: Row,
  heater: Row,
}

// A spare lane gets a case of all zeros, which never asks for cooling or goes over its limit.
pub fn UnitRow.of(units: [Unit]) -> UnitRow {
  require units.size <= lane_count

  UnitRow {
    cut_out_c: column(units, unit => unit.cut_out_c),
    cut_in_c: column(units, unit => unit.cut_in_c),
    limit_c: column(units, unit => unit.limit_c),
    gains: [column(units, unit => unit.gains[0]), column(units, unit => unit.gains[1])],
    food_contact: column(units, unit => unit.food_contact),
    frost_contact: column(units, unit => unit.frost_contact),
    air_c_per_kj: column(units, unit => unit.air_c_per_kj),
    food_c_per_kj: column(units, unit => unit.food_c_per_kj),
    cooling: column(units, unit => unit.cooling),
    choking: column(units, unit => unit.choking),
    dry_share: column(units, unit => unit.dry_share),
    frosting: column(units, unit => unit.frosting),
    heater: column(units, unit => unit.heater),
  }
}

fn column(units: [Unit], field: fn(Unit) -> F32) -> Row {
  require units.size <= lane_count

  var row = [F32(0); lane_count]
  for lane, unit in units { row[lane] = field(unit) }
  row
}

pub UnitRow is Units {
  inline fn in_lane(self, lane: Lane) -> Unit {
    Unit {
      cut_out_c: @cut_out_c[lane],
      cut_in_c: @cut_in_c[lane],
      limit_c: @limit_c[lane],
      gains: [@gains[0][lane], @gains[1][lane]],
      food_contact: @food_contact[lane],
      frost_contact: @frost_contact[lane],
      air_c_per_kj: @air_c_per_kj[lane],
      food_c_per_kj: @food_c_per_kj[lane],
      cooling: @cooling[lane],
      choking: @choking[lane],
      dry_share: @dry_share[lane],
      frosting: @frosting[lane],
      heater: @heater[lane],
    }
  }

  inline fn gain(self, lane: Lane, is_open: Bool) -> F32 { @gains[Int(is_open)][lane] }
}

pub data CaseRow {
  air_c: Row,
  food_c: Row,
  frost: Row = [0.0; lane_count],
  switch_c: Row,  // The thermostat calls for cooling if the air is above this.
  minutes_over: [u32; lane_count] = [0; lane_count],
}

pub fn CaseRow.at_start<U: Units>(units: U) -> CaseRow {
  var cut_in_c = [F32(0); lane_count], food_c = [F32(0); lane_count]
  for k in 0..lane_count {
    unit = units.in_lane(k)
    (cut_in_c[k], food_c[k]) = (unit.cut_in_c, (unit.cut_out_c + unit.cut_in_c) * 0.5)
  }

  CaseRow { air_c: cut_in_c, food_c, switch_c: cut_in_c }
}

// A copy that's made part by part. The compiler would edit a plain copy in place, in memory.
pub inline fn CaseRow.in_registers(self) -> CaseRow {
  CaseRow {
    air_c: @air_c,
    food_c: @food_c,
    frost: @frost,
    switch_c: @switch_c,
    minutes_over: @minutes_over,
  }
}

pub fn CaseRow.copy_lane(edit self, lane: Lane, from: CaseRow, from_lane: Lane) {
  @air_c[lane] = from.air_c[from_lane]
  @food_c[lane] = from.food_c[from_lane]
  @frost[lane] = from.frost[from_lane]
  @switch_c[lane] = from.switch_c[from_lane]
  @minutes_over[lane] = from.minutes_over[from_lane]
}

// The lanes that would go on differently. Their minutes over so far don't matter to that.
pub inline fn CaseRow.lanes_unlike(self, other: CaseRow) -> LaneMask {
  bit_masks.bitmask_x16(k => {
    (@air_c[k] != other.air_c[k])
      | (@food_c[k] != other.food_c[k])
      | (@frost[k] != other.frost[k])
      | (@switch_c[k] != other.switch_c[k])
  })
}

// What's around the cases in a minute.
pub data Setting { store_c: F32, is_open: Bool, is_counted: Bool }

pub inline fn Setting.of(plant: Plant, period: Period, minute: Int) -> Setting {
  Setting {
    store_c: plant.store_c,
    is_open: plant.is_open[week_minute(period) + minute],
    is_counted: period >= periods_per_day,
  }
}

inline fn week_minute(period: Period) -> Int {
  ((period - periods_per_day) * demand_period).floor_mod(minutes_per_week)
}

// When each row's lanes defrost.
pub type Masks { row_count: Size, by_period: List<PeriodMasks> }

pub fn Masks.new(row_count: Size) -> Masks {
  Masks { row_count, by_period: List.filled(periods_per_day * row_count, [0; demand_period + 1]) }
}

// Adds a case's defrosts to a lane, or takes them out if it has them.
pub simd fn Masks.toggle(edit self, row: Size, lane: Lane, times: Times) {
  bit = LaneMask(1) << lane

  // The loop takes as many passes wherever a defrost starts, so that its end is predicted.
  most_periods = (times.rule.minutes - 1).ceil_div(demand_period) + 1
  for start in times.starts {
    var period = start / demand_period, from = i16(start % demand_period)
    for _ in 0..most_periods {
      to = from + i16(times.rule.minutes)
      edit masks = @by_period[period * @row_count + row]
      for k in 0..demand_period + 1 {
        masks[k] ^= if (from <= i16(k)) & (i16(k) < to) { bit } else { 0 }
      }

      from -= demand_period
      period = if period + 1 < periods_per_day { period + 1 } else { 0 }
    }
  }
}

// Has an item for each row.
pub inline fn Masks.during(self, period: Period) -> [PeriodMasks] {
  @by_period[period % periods_per_day * @row_count..][..@row_count]
}

// Adds the cooling that each lane wants in the coming minute to `sum`.
pub inline fn CaseRow.add_asked<U: Units>(self, units: U, defrosting: LaneMask, edit sum: Row) {
  for k in 0..lane_count {
    unit = units.in_lane(k)
    possible = larger(unit.cooling - @frost[k] * unit.choking, 0.0)
    is_cooling = @air_c[k] > @switch_c[k] and not has_lane(defrosting, k)
    sum[k] = if is_cooling { sum[k] + possible } else { sum[k] }
  }
}

// The part of what it asked that each lane gets, given its store's whole demand.
pub inline fn shares(demand: Row, capacity: F32) -> Row {
  var share = [F32(0); lane_count]
  for k in 0..lane_count {
    share[k] = if demand[k] > capacity { capacity / demand[k] } else { 1.0 }
  }

  share
}

// Runs a minute in which each lane gets its share of what it asked.
pub inline fn CaseRow.step_with_share<U: Units>(
  edit self,
  units: U,
  setting: Setting,
  defrosting: LaneMask,
  share: Row,
) {
  var supplied = [F32(0); lane_count]
  @step(
    units,
    setting,
    defrosting,
    (k, possible) => larger(possible, 0.0) * share[k],
    edit supplied,
  )
}

// `supply` says what a running coil gets, given what its frost allows. That's added to `supplied`.
inline fn CaseRow.step<U: Units>(
  edit self,
  units: U,
  setting: Setting,
  defrosting: LaneMask,
  supply: fn(Lane, F32) -> F32,
  edit supplied: Row,
) {
  for k in 0..lane_count {
    unit = units.in_lane(k)
    var air_c = @air_c[k], food_c = @food_c[k], frost = @frost[k]
    is_calling = air_c > @switch_c[k]
    is_defrosting = has_lane(defrosting, k)
    is_cooling = is_calling and not is_defrosting
    @switch_c[k] = if is_calling { unit.cut_out_c } else { unit.cut_in_c }

    cooling = supply(k, unit.cooling - frost * unit.choking)
    melted = smaller(frost, unit.heater + unit.frost_contact * larger(air_c, 0.0))
    to_food = unit.food_contact * (air_c - food_c)
    var to_air = units.gain(k, setting.is_open) * (setting.store_c - air_c) - to_food

    // Each of these choices is free, as it becomes a mask on the addition.
    supplied[k] = if is_cooling { supplied[k] + cooling } else { supplied[k] }
    frost = if is_cooling { frost + cooling * unit.frosting } else { frost }
    to_air = if is_cooling { to_air - cooling * unit.dry_share } else { to_air }
    frost = if is_defrosting { frost - melted } else { frost }
    to_air = if is_defrosting { to_air + (unit.heater - melted) } else { to_air }

    air_c += to_air * unit.air_c_per_kj
    food_c += to_food * unit.food_c_per_kj
    (@air_c[k], @food_c[k], @frost[k]) = (air_c, food_c, frost)

    // This can't wrap, since it counts at most the minutes of a week. A guard would cost time.
    if setting.is_counted { @minutes_over[k] +%= u32(food_c > unit.limit_c) }
  }
}

// Says whether `run_apart` gives the right answers for this plant, which it does for any real one.
// It doesn't test for cooling below zero. That takes frost beyond what blocks the coil, and if a
// minute's frost takes at most a sixteenth of the cooling that's left, not even rounding gets
// there.
pub fn chokes_slowly(plant: Plant) -> Bool {
  plant.units.all(unit => unit.frosting * unit.choking <= 0.0625)
}

// Says whether the store neither opens nor closes within the period.
pub inline fn is_steady(plant: Plant, period: Period) -> Bool {
  minutes = plant.is_open[week_minute(period)..][..demand_period]
  not minutes.has(not minutes[0])
}

// Runs a steady period on the guess that the compressors keep up. The cases then don't affect each
// other, so a few rows at a time can stay in registers. `demand` has each lane's sum added, over
// the rows, in their order. `before` is left as it was, in case the guess turns out wrong.
pub simd fn run_apart<U: Units>(
  units: [U],
  setting: Setting,
  masks: [PeriodMasks],
  before: [CaseRow],
  edit after: [CaseRow],
  edit demand: [Row],
) {
  require masks.size == units.size, before.size == units.size, after.size == units.size
  require demand.size <= demand_period

  simd512.enable()
  if setting.is_counted {
    run_in_groups(
      units,
      Setting { ..setting, is_counted: true },
      masks,
      before,
      edit after,
      edit demand,
    )
  } else {
    run_in_groups(
      units,
      Setting { ..setting, is_counted: false },
      masks,
      before,
      edit after,
      edit demand,
    )
  }
}

// It takes three rows to hide each step's wait for the last, and four don't fit in the registers.
inline fn run_in_groups<U: Units>(
  units: [U],
  setting: Setting,
  masks: [PeriodMasks],
  before: [CaseRow],
  edit after: [CaseRow],
  edit demand: [Row],
) {
  require masks.size == units.size, before.size == units.size, after.size == units.size
  require demand.size <= demand_period

  var at: Size = 0
  while at < units.size {
    left = units.size - at
    if left == 3 or left > 4 {
      run_group<3, U>(
        units[at..][..3],
        setting,
        masks[at..][..3],
        before[at..][..3],
        edit after[at..][..3],
        edit demand,
      )
      at += 3
    } else if left > 1 {
      run_group<2, U>(
        units[at..][..2],
        setting,
        masks[at..][..2],
        before[at..][..2],
        edit after[at..][..2],
        edit demand,
      )
      at += 2
    } else {
      run_group<1, U>(
        units[at..][..1],
        setting,
        masks[at..][..1],
        before[at..][..1],
        edit after[at..][..1],
        edit demand,
      )
      at += 1
    }
  }
}

inline fn run_group<n, U: Units>(
  units: [U],
  setting: Setting,
  masks: [PeriodMasks],
  before: [CaseRow],
  edit after: [CaseRow],
  edit demand: [Row],
) {
  require units.size == n, masks.size == n, before.size == n, after.size == n
  require demand.size <= demand_period

  var group = [before[0].in_registers(); n]
  for row in 1..n { group[row] = before[row] }

  // With a constant bound this would be unrolled, into far too much code.
  for minute in 0..demand.size {
    var sum = demand[minute]
    for row in 0..n {
      // For most of the day no lane defrosts. With a mask of 0, the compiler drops that work.
      defrosting = masks[row][minute]
      if defrosting == 0 {
        group[row].step(units[row], setting, 0, (_, possible) => possible, edit sum)
      } else {
        group[row].step(units[row], setting, defrosting, (_, possible) => possible, edit sum)
      }
    }

    demand[minute] = sum
  }

  for row in 0..n { after[row] = group[row] }
}

// Runs a steady period in which the compressors keep up, for the same cases under two timetables.
// `extra` gets what the second row asks beyond the first. Only the second counts its minutes over.
pub simd fn run_pair(
  units: UnitRow,
  setting: Setting,
  masks: [PeriodMasks],
  edit pair: [CaseRow; 2],
  edit extra: [Row],
) {
  require masks.size == 2, extra.size <= demand_period

  simd512.enable()
  (uncounted, counted) =
    (Setting { ..setting, is_counted: false }, Setting { ..setting, is_counted: true })
  var first = pair[0].in_registers(), second = pair[1].in_registers()
  for minute in 0..extra.size {
    var less = [F32(0); lane_count], more = [F32(0); lane_count]
    first.step(units, uncounted, masks[0][minute], (_, possible) => possible, edit less)
    second.step(units, counted, masks[1][minute], (_, possible) => possible, edit more)
    for k in 0..lane_count { more[k] -= less[k] }
    extra[minute] = more
  }

  pair[0] = first
  pair[1] = second
  if not setting.is_counted { pair[1].minutes_over = [0; lane_count] }
}

// Turns a row for each minute into a row for each lane, whose spare item is 0.
pub inline fn transpose(by_minute: PeriodRows, edit by_lane: [Row; lane_count]) {
  var square = [[F32(0); lane_count]; lane_count], other = [[F32(0); lane_count]; lane_count]
  for minute in 0..demand_period { square[minute] = by_minute[minute] }
  deal(square, edit other)
  deal(other, edit square)
  deal(square, edit other)
  deal(other, edit by_lane)
}

// Moves the items in even places to the top half, and the others to the bottom.
inline fn deal(square: [Row; lane_count], edit halves: [Row; lane_count]) {
  for row in 0..8 {
    halves[row] = every_other(square[2 * row], square[2 * row + 1], 0)
    halves[row + 8] = every_other(square[2 * row], square[2 * row + 1], 1)
  }
}

// Takes every other item of a and then of b, which is one instruction.
pub inline fn every_other(a: Row, b: Row, first: Int) -> Row {
  require 0 <= first <= 1

  var row = [F32(0); lane_count]
  for k in 0..lane_count {
    row[k] = if k < 8 { a[2 * k + first] } else { b[2 * k + first - 16] }
  }

  row
}

pub inline fn clear(edit demand: PeriodRows) {
  for minute in 0..demand_period { demand[minute] = [0.0; lane_count] }
}

// Says whether any lane is above the limit.
pub inline fn exceeds(row: Row, limit: F32) -> Bool {
  var lanes: u32 = 0
  for k in 0..lane_count { lanes |= u32(row[k] > limit) << k }
  lanes != 0
}

inline fn has_lane(mask: LaneMask, lane: Int) -> Bool { u32(mask) & (u32(1) << lane) != 0 }

// Each of these is one instruction, which `max` and `min` aren't, because of their care for NaN.
pub inline fn larger(a: F32, b: F32) -> F32 {
  if a > b { a } else { b }
}

inline fn smaller(a: F32, b: F32) -> F32 {
  if a < b { a } else { b }
}
