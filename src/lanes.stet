// Simulates a batch: a week for each of 16 timetables at once, one in each SIMD lane.
import cpu/simd512
import ./defrosts { Timetable }
import ./outcome { Outcome }
import ./plain { demand_period }
import ./plant { Plant }
import ./rows { CaseRow, Period, PeriodMasks, Setting, period_count, periods_per_day }
import ./vectors { PeriodRows, Row, lane_count, larger }
import ./apart
import ./defrost_masks { Masks }

pub fn simulate_weeks(plant: Plant, timetables: [Timetable]) -> List<Outcome> {
  require timetables.size <= lane_count,
    timetables.all(timetable => timetable.size == plant.units.size)
  tested claim identical(result, plain_outcomes(plant, timetables))

  if timetables.is_empty() { return [] }

  // A spare lane repeats a timetable. With no defrosts, it might run short when the others don't.
  var masks = Masks.new(plant.units.size)
  for case in 0..plant.units.size {
    for lane in 0..lane_count {
      masks.toggle(case, lane, timetables[lane % timetables.size][case])
    }
  }

  var cases = plant.units.map(unit => CaseRow.at_start(unit))
  (peak_kj, minutes_short) = run_week(plant, masks, edit cases)
  List.filled_by(timetables.size, lane => Outcome {
    minutes_over: cases.map(case => Int(case.minutes_over[lane])),
    peak_kj: peak_kj[lane],
    minutes_short: minutes_short[lane],
  })
}

fn plain_outcomes(plant: Plant, timetables: [Timetable]) -> List<Outcome> {
  require timetables.size <= lane_count,
    timetables.all(timetable => timetable.size == plant.units.size)

  timetables.map(timetable => {
    seen = plain.simulate_week(plant, timetable)
    Outcome {
      minutes_over: seen.cases.map(case => case.minutes_over),
      peak_kj: seen.peak_kj,
      minutes_short: seen.minutes_short,
    }
  })
}

// Returns each lane's peak and minutes short.
simd fn run_week(
  plant: Plant,
  masks: Masks,
  edit cases: List<CaseRow>,
) -> (Row, [u32; lane_count]) {
  simd512.enable()
  can_run_apart = apart.suits(plant)
  var next = copy cases, demand = [[F32(0); lane_count]; demand_period]
  var peak_kj = [F32(0); lane_count], minutes_short = [u32(0); lane_count], was_short = false
  for period in 0..period_count {
    // `run_together` counts even on the first Sunday, which saves it a test.
    if period == periods_per_day {
      for edit case in cases { case.minutes_over = [0; lane_count] }
    }

    // Shortages come in runs, so after one it isn't worth guessing that there will be none.
    is_apart = can_run_apart and not was_short and rows.is_steady(plant, period)
    if is_apart {
      setting = Setting.of(plant, period, 0)
      vectors.clear(edit demand)
      apart.run_apart(plant.units, setting, masks.during(period), cases, edit next, edit demand)
    }

    if is_apart and not is_short(demand, plant.capacity) {
      swap(edit cases, edit next)
    } else {
      run_together(plant, period, masks.during(period), edit cases, edit demand)
      was_short = is_short(demand, plant.capacity)
    }

    if period < periods_per_day { continue }

    if was_short {
      for row in demand {
        for k in 0..lane_count { minutes_short[k] += u32(row[k] > plant.capacity) }
      }
    }

    var period_kj = [F32(0); lane_count]
    for minute in 0..demand_period {
      for k in 0..lane_count { period_kj[k] += demand[minute][k] }
    }

    for k in 0..lane_count { peak_kj[k] = larger(period_kj[k], peak_kj[k]) }
  }

  (peak_kj, minutes_short)
}

inline fn is_short(demand: PeriodRows, capacity: F32) -> Bool {
  var highest = demand[0]
  for minute in 1..demand_period {
    for k in 0..lane_count { highest[k] = larger(demand[minute][k], highest[k]) }
  }

  vectors.exceeds(highest, capacity)
}

// Runs a period with the compressors shared. A minute needs the demand of all cases before any can
// be cooled, so each pass over them finishes one minute and adds up the demand for the next.
simd fn run_together(
  plant: Plant,
  period: Period,
  masks: [PeriodMasks],
  edit cases: [CaseRow],
  edit demand: [Row],
) {
  require cases.size == plant.units.size, masks.size == cases.size, demand.size <= demand_period

  simd512.enable()
  var sum = [F32(0); lane_count]
  for index, case in cases {
    case.add_asked(plant.units[index], masks[index][0], edit sum)
  }

  for minute in 0..demand.size {
    setting = Setting { ..Setting.of(plant, period, minute), is_counted: true }
    share = rows.shares(sum, plant.capacity)
    demand[minute] = sum
    sum = [0.0; lane_count]
    for index, unit in plant.units {
      var case = cases[index].in_registers()
      (now, next) = (masks[index][minute], masks[index][minute + 1])
      if now | next == 0 {
        case.step_with_share(unit, setting, 0, share)
        case.add_asked(unit, 0, edit sum)
      } else {
        case.step_with_share(unit, setting, now, share)
        case.add_asked(unit, next, edit sum)
      }

      cases[index] = case
    }
  }
}
