// Simulates a batch: a week or more for each of 16 timetables at once, one in each SIMD lane.
part proofs/lanes

import cpu/simd512
import ./defrosts { Timetable }
import ./model { Model, end_of, is_amount, setting_at }
import ./outcome { Outcome }
import ./plain { demand_period }
import ./plant { Plant }
import ./rows { BatchPeriod, CaseRow, PeriodMasks, Setting, periods_per_day }
import ./vectors { Lane, PeriodRows, Row, has_lane, lane_count, larger }
import ./apart { Solo }
import ./week { WeekCount, minutes_per_day }
import ./defrost_masks { Masks }

pub fn simulate_weeks(plant: Plant, timetables: [Timetable], weeks: WeekCount) -> List<Outcome> {
  require timetables.size <= lane_count,
    timetables.all(timetable => timetable.size == plant.units.size)
  claim are_outcomes_of(result, plant, timetables, weeks)
  claim if plain_outcomes(plant, timetables, weeks) returns expected { identical(result, expected) }

  if timetables.is_empty() { return [] }

  // A spare lane repeats a timetable. With no defrosts, it might run short when the others don't.
  spec models = range_list(0, lane_count)
    .map(lane => Model { plant, timetable: timetables[lane % timetables.size] })
  var masks = Masks.new(plant.units.size)
  for case in 0..plant.units.size {
    invariant is_masked_until(case, 0, masks, models)

    for lane in 0..lane_count {
      invariant is_masked_until(case, lane, masks, models)

      masks.toggle(case, lane, timetables[lane % timetables.size][case])
    }
  }

  var cases = plant.units.map(unit => CaseRow.at_start(unit))
  (peak_kj, minutes_short) = run_weeks(plant, masks, weeks, edit cases, proof_only(models))
  List.filled_by(timetables.size, lane => Outcome {
    minutes_over: cases.map(case => Int(case.minutes_over[lane])),
    peak_kj: peak_kj[lane],
    minutes_short: minutes_short[lane],
  })
}

pub spec fn are_outcomes_of(
  outcomes: [Outcome],
  plant: Plant,
  timetables: [Timetable],
  weeks: Int,
) -> Bool {
  outcomes.size == timetables.size and every i in 0..timetables.size {
    Model { plant, timetable: timetables[i] }.has_outcome_at(end_of(weeks), outcomes[i])
  }
}

fn plain_outcomes(plant: Plant, timetables: [Timetable], weeks: WeekCount) -> List<Outcome> {
  require timetables.size <= lane_count,
    timetables.all(timetable => timetable.size == plant.units.size)
  claim are_outcomes_of(result, plant, timetables, weeks)

  timetables.map(timetable => {
    seen = plain.simulate(plant, timetable, weeks)
    Outcome {
      minutes_over: seen.cases.map(case => case.minutes_over),
      peak_kj: seen.peak_kj,
      minutes_short: seen.minutes_short,
    }
  })
}

// Returns each lane's peak and minutes short.
simd fn run_weeks(
  plant: Plant,
  masks: Masks,
  weeks: WeekCount,
  edit cases: List<CaseRow>,
  models: ProofOnly<List<Model>>,
) -> (Row, [u32; lane_count]) {
  proved require is_batch(plant, models), is_masked_until(plant.units.size, 0, masks, models)
  proved require are_at(models, cases, 0, false)
  claim are_at(models, cases, end_of(weeks), true)
  claim have_figures(models, result.0, result.1, end_of(weeks) / demand_period)

  simd512.enable()
  can_run_apart = apart.suits(plant)
  var next = copy cases, demand = [[F32(0); lane_count]; demand_period]
  var peak_kj = [F32(0); lane_count], minutes_short = [u32(0); lane_count], was_short = false
  for period in 0..(1 + 7 * weeks) * periods_per_day {
    spec time = period * demand_period

    invariant are_at(models, cases, time, period > periods_per_day), next.size == cases.size

    // The figures run on from one week into the next.
    invariant have_figures(models, peak_kj, minutes_short, period)

    // `run_together` counts even on the first Sunday, which saves it a test.
    if period == periods_per_day { clear_counts(edit cases) }

    spec is_counted = period >= periods_per_day
    prove are_at(models, cases, time, is_counted)
    defrosting = masks.during(period)
    prove are_masks_of(models, defrosting, period)

    // Shortages come in runs, so after one it isn't worth guessing that there will be none.
    is_apart = can_run_apart and not was_short and rows.is_steady(plant, period)
    if is_apart {
      setting = Setting.of(plant, period, 0)
      vectors.clear(edit demand)
      spec zeros = demand
      apart.run_apart(plant.units, setting, defrosting, cases, edit next, edit demand)
      proof guess_holds(plant, models, period, defrosting, cases, next, zeros, demand)
    }

    if is_apart and not is_short(demand, plant.capacity) {
      swap(edit cases, edit next)
    } else {
      run_together(plant, period, defrosting, edit cases, edit demand, models)
      was_short = is_short(demand, plant.capacity)
    }

    if period < periods_per_day {
      proof nothing_counts_yet(models, peak_kj, minutes_short, period)
      continue
    }

    if was_short {
      count_short(demand, plant.capacity, edit minutes_short, models, proof_only(period))
    } else {
      prove every k in 0..lane_count {
        models[k].minutes_short(time + demand_period) == models[k].minutes_short(time)
      } by {
        prove every later in time..time + demand_period {
          identical(demand[later - time][k], models[k].demand(later))
        }
      }
    }

    var period_kj = [F32(0); lane_count]
    for minute in 0..demand_period {
      invariant every k in 0..lane_count {
        identical(period_kj[k], models[k].kj(time, time + minute))
      }

      for k in 0..lane_count { period_kj[k] += demand[minute][k] }
    }

    for k in 0..lane_count { peak_kj[k] = larger(period_kj[k], peak_kj[k]) }
  }

  (peak_kj, minutes_short)
}

inline fn clear_counts(edit cases: [CaseRow]) {
  claim every i in 0..cases.size {
    every k in 0..lane_count {
      cases[i].minutes_over[k] == 0
        and identical(cases[i].lane(k).heat, (old cases)[i].lane(k).heat)
    }
  }

  for edit case in cases { case.minutes_over = [0; lane_count] }
}

inline fn count_short(
  demand: PeriodRows,
  capacity: F32,
  edit minutes_short: [u32; lane_count],
  models: ProofOnly<List<Model>>,
  period: ProofOnly<Int>,
) {
  spec time = period * demand_period
  proved require period >= periods_per_day, are_demands_of(models, demand, period, demand_period)
  proved require every k in 0..lane_count {
    identical(models[k].plant.capacity, capacity)
      and minutes_short[k] == models[k].minutes_short(time)
  }

  claim every k in 0..lane_count {
    minutes_short[k] == models[k].minutes_short(time + demand_period)
  }

  for minute, row in demand {
    invariant every k in 0..lane_count {
      minutes_short[k] == models[k].minutes_short(time + minute)
    }

    for k in 0..lane_count { minutes_short[k] += u32(row[k] > capacity) }
  }
}

inline fn is_short(demand: PeriodRows, capacity: F32) -> Bool {
  claim if not result and (every k in 0..lane_count { is_amount(demand[0][k]) }) {
    is_within(demand, capacity)
  }

  var highest = demand[0]
  for minute in 1..demand_period {
    invariant every k in 0..lane_count {
      if is_amount(demand[0][k]) {
        highest[k] >= 0.0 and every earlier in 0..minute { not (demand[earlier][k] > highest[k]) }
      }
    }

    for k in 0..lane_count { highest[k] = larger(demand[minute][k], highest[k]) }
  }

  vectors.exceeds(highest, capacity)
}

// Runs a period with the compressors shared. A minute needs the demand of all cases before any can
// be cooled, so each pass over them finishes one minute and adds up the demand for the next.
simd fn run_together(
  plant: Plant,
  period: BatchPeriod,
  masks: [PeriodMasks],
  edit cases: [CaseRow],
  edit demand: [Row],
  models: ProofOnly<List<Model>>,
) {
  require cases.size == plant.units.size, masks.size == cases.size, demand.size <= demand_period
  spec time = period * demand_period
  spec is_counted = period >= periods_per_day
  proved require is_batch(plant, models), are_masks_of(models, masks, period)
  proved require are_at(models, cases, time, is_counted)
  claim are_at(models, cases, time + demand.size, is_counted)
  claim are_demands_of(models, demand, period, demand.size)

  simd512.enable()
  var sum = [F32(0); lane_count]
  for index, case in cases {
    spec so_far = sum
    case.add_asked(plant.units[index], masks[index][0], edit sum)
    proof case_adds_up(index, plant, models, case, masks[index][0], time, so_far, sum)
  }

  for minute in 0..demand.size {
    spec now_time = time + minute

    invariant if minute < demand_period { is_demand_of_first(cases.size, models, sum, now_time) }

    setting = Setting { ..Setting.of(plant, period, minute), is_counted: true }
    share = rows.shares(sum, plant.capacity)
    demand[minute] = sum
    sum = [0.0; lane_count]
    for index, unit in plant.units {
      invariant every i in 0..cases.size {
        is_at(models, cases[i], i, if i < index { now_time + 1 } else { now_time }, is_counted)
      }

      invariant if minute + 1 < demand_period {
        is_demand_of_first(index, models, sum, now_time + 1)
      }

      spec so_far = sum
      var case = cases[index].in_registers()
      (now, next) = (masks[index][minute], masks[index][minute + 1])
      if now | next == 0 {
        case.step_with_share(unit, setting, 0, share)
        case.add_asked(unit, 0, edit sum)
      } else {
        case.step_with_share(unit, setting, now, share)
        case.add_asked(unit, next, edit sum)
      }

      proof case_steps(index, plant, models, cases[index], case, now, now_time, share)
      proof if minute + 1 < demand_period {
        case_adds_up(index, plant, models, case, next, now_time + 1, so_far, sum)
      }

      cases[index] = case
    }
  }
}
