// The fast simulation: a week for each of 16 timetables at once, one in each SIMD lane. It does the
// plain simulation's arithmetic in the same order, so the two agree to the last bit.
import ./defrosts { Timetable }
import ./plain { demand_period }
import ./plant { Plant, Unit }
import ./week { minutes_per_day, minutes_per_week }

pub const lane_count = 16

type Row = [F32; lane_count]
type LaneMask = u16  // Bit k is for lane k.

// All that the search needs to know of a week.
pub data Outcome { minutes_over: List<Int>, peak_kj: F32 }

// One case, under each timetable.
data CaseRows {
  air_c: Row,
  food_c: Row,
  frost: Row = [0.0; lane_count],
  switch_c: Row,                   // The thermostat calls for cooling if the air is above this.
  asked: Row = [0.0; lane_count],  // the cooling that it wants in the coming minute
  minutes_over: [u32; lane_count] = [0; lane_count],
}

pub fn simulate_weeks(plant: Plant, timetables: [Timetable]) -> List<Outcome> {
  require timetables.size <= lane_count,
    timetables.all(timetable => timetable.size == plant.units.size)
  tested claim identical(result, plain_outcomes(plant, timetables))

  // The air starts no warmer than the switch, so nothing is asked for in the first minute.
  var cases = plant.units.map(unit => CaseRows {
    air_c: [unit.cut_in_c; lane_count],
    food_c: [(unit.cut_out_c + unit.cut_in_c) * 0.5; lane_count],
    switch_c: [unit.cut_in_c; lane_count],
  })

  peak_kj = run_week(plant, defrost_masks(plant.units.size, timetables), edit cases)
  List.filled_by(timetables.size, lane => Outcome {
    minutes_over: cases.map(case => Int(case.minutes_over[lane])),
    peak_kj: peak_kj[lane],
  })
}

fn plain_outcomes(plant: Plant, timetables: [Timetable]) -> List<Outcome> {
  require timetables.size <= lane_count,
    timetables.all(timetable => timetable.size == plant.units.size)

  timetables.map(timetable => {
    seen = plain.simulate_week(plant, timetable)
    Outcome { minutes_over: seen.cases.map(case => case.minutes_over), peak_kj: seen.peak_kj }
  })
}

// The lanes in which each case is defrosting, at `minute_of_day * case_count + case`.
fn defrost_masks(case_count: Size, timetables: [Timetable]) -> List<LaneMask> {
  var masks = List.filled(minutes_per_day * case_count, LaneMask(0))
  for lane, timetable in timetables {
    bit = LaneMask(1) << lane
    for case, times in timetable {
      for start in times.starts {
        end = start + times.rule.minutes
        for minute in start..min(end, minutes_per_day) { masks[minute * case_count + case] |= bit }
        for minute in 0..end - minutes_per_day { masks[minute * case_count + case] |= bit }
      }
    }
  }

  masks
}

// Returns each lane's peak. A minute needs the demand of all cases before any can be cooled, so
// each pass over them finishes one minute and adds up the demand for the next.
simd fn run_week(plant: Plant, masks: [LaneMask], edit cases: [CaseRows]) -> Row {
  require cases.size == plant.units.size, masks.size == minutes_per_day * cases.size

  count = cases.size
  var demand = [F32(0); lane_count], period_kj = [F32(0); lane_count]
  var peak_kj = [F32(0); lane_count]

  // The minutes below 0 are the Sunday before, which isn't counted.
  for minute in -minutes_per_day..minutes_per_week {
    if minute == 0 {
      peak_kj = [0.0; lane_count]
      for edit case in cases { case.minutes_over = [0; lane_count] }
    }

    var share = [F32(0); lane_count]
    for k in 0..lane_count {
      share[k] = if demand[k] > plant.capacity { plant.capacity / demand[k] } else { 1.0 }
      period_kj[k] += demand[k]
    }

    if (minute + 1) % demand_period == 0 {
      for k in 0..lane_count { peak_kj[k] = larger(period_kj[k], peak_kj[k]) }
      period_kj = [0.0; lane_count]
    }

    is_open = plant.is_open[minute.floor_mod(minutes_per_week)]
    masks_now = masks[minute.floor_mod(minutes_per_day) * count..][..count]
    masks_next = masks[(minute + 1).floor_mod(minutes_per_day) * count..][..count]
    demand = [0.0; lane_count]
    for index, edit case in cases {
      unit = plant.units[index]
      gain = unit.gains[Int(is_open)]
      (now, next) = (masks_now[index], masks_next[index])

      // The timetables in a batch are close relatives, so for most of the day a case defrosts in
      // none of them. With masks of 0, the compiler drops the work for defrosts.
      if now | next == 0 {
        step_case(unit, plant.store_c, gain, share, 0, 0, edit case)
      } else {
        step_case(unit, plant.store_c, gain, share, now, next, edit case)
      }

      for k in 0..lane_count { demand[k] += case.asked[k] }
    }
  }

  peak_kj
}

inline fn step_case(
  unit: Unit,
  store_c: F32,
  gain: F32,
  share: Row,
  defrosting_now: LaneMask,
  defrosting_next: LaneMask,
  edit case: CaseRows,
) {
  for k in 0..lane_count {
    var air_c = case.air_c[k], food_c = case.food_c[k], frost = case.frost[k]
    to_food = unit.food_contact * (air_c - food_c)
    leaked = gain * (store_c - air_c) - to_food
    cooling = case.asked[k] * share[k]
    melted = smaller(frost, unit.heater + unit.frost_contact * larger(air_c, 0.0))

    is_defrosting = has_lane(defrosting_now, k)
    frost = if is_defrosting { frost - melted } else { frost + cooling * unit.frosting }
    to_air = if is_defrosting {
      leaked + (unit.heater - melted)
    } else {
      leaked - cooling * unit.dry_share
    }

    air_c += to_air * unit.air_c_per_kj
    food_c += to_food * unit.food_c_per_kj

    is_calling = air_c > case.switch_c[k]
    possible = larger(unit.cooling - frost * unit.choking, 0.0)
    case.asked[k] = if is_calling and not has_lane(defrosting_next, k) { possible } else { 0.0 }
    case.switch_c[k] = if is_calling { unit.cut_out_c } else { unit.cut_in_c }
    (case.air_c[k], case.food_c[k], case.frost[k]) = (air_c, food_c, frost)

    // This can't wrap, since it counts at most the minutes of a week. A guard would cost time.
    case.minutes_over[k] +%= u32(food_c > unit.limit_c)
  }
}

inline fn has_lane(mask: LaneMask, lane: Int) -> Bool { u32(mask) & (u32(1) << lane) != 0 }

// Each of these is one instruction, which `max` and `min` aren't, because of their care for NaN.
inline fn larger(a: F32, b: F32) -> F32 {
  if a > b { a } else { b }
}

inline fn smaller(a: F32, b: F32) -> F32 {
  if a < b { a } else { b }
}
