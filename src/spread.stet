// Simulates a week of one timetable, with its cases spread over all the lanes. Unlike a timetable
// in a batch, it can stop as soon as it misses the bar.
//
// The lanes add up demand in another order than the plain simulation, which rounds differently. So
// their sums are estimates with a known `slack`, and a period is run again with the plain order
// wherever that could matter: near the compressors' capacity, and near the peak.
part proofs/spread, proofs/record

import cpu/simd512
import ./defrosts { Times }
import ./layout { Layout }
import ./model { Model, amounts_add_up, first_week_end, is_amount, setting_at, share_of }
import ./outcome { Bar, Outcome }
import ./plain { demand_period }
import ./rows { CaseRow, Period, PeriodMasks, Setting, UnitRow, period_count, periods_per_day }
import ./seating { Seating }
import ./rounding { Scale }
import ./sums { Demands, across, by_pairs, pairs_are_near, step_error }
import ./vectors { Lane, PeriodRows, Row, has_lane, lane_count, larger }
import ./apart { Solo }
import ./week { minutes_per_day }
import ./defrost_masks { Masks }

// A store's demand in each minute of a period. The spare item is 0.
pub type Minutes = [F32; demand_period + 1]

pub const periods_per_checkpoint = 32
pub const checkpoint_count = period_count / periods_per_checkpoint + 1

// What a week leaves behind, so that a part of it can be run again.
pub data Record {
  masks: Masks,

  // Each period's estimates. One is above capacity just when the plain figure is, and then exact.
  demand: List<Minutes>,
  slack: F32,                // how far a minute's demand may be from the plain one
  short_minutes: List<Int>,  // in order, counting from the start of the first Sunday

  // Each row's state at the start of every 32nd period, and at the end of the week. A child shares
  // the rows that it didn't change with its parent.
  checkpoints: List<Frozen<List<CaseRow>>>,
}

pub data Trial { outcome: Outcome, record: Record? = none }

// Returns none only if the timetable misses the bar.
pub simd fn simulate_first_week(
  layout: Layout,
  take masks: Masks,
  bar: Bar,
  timetable: ProofOnly<List<Times>>,
) -> Trial? {
  spec seating = layout.seating(timetable)
  spec model = layout.model(timetable)
  proved require seating.has_masks(masks)
  claim if result is some(trial) {
    trial.is_of(layout, timetable)
      and trial.record is some(record)
      and identical(record.slack, layout.slack())
  } else {
    model.misses(bar)
  }

  simd512.enable()
  proof can_advance_all(layout, timetable, masks)
  proof has_slack(layout)
  var run = Run.from(rows_at_start(layout.units, proof_only(seating)))
  var demands = List<Minutes>(), short_minutes = List<Int>()
  var checkpoints = List.filled(layout.units.size, List<CaseRow>())
  var minutes_over = 0, least_peak_kj = F32(0)
  demands.reserve(period_count)
  for edit row in checkpoints { row.reserve(checkpoint_count) }
  for period in 0..period_count {
    spec time = period * demand_period

    invariant seating.has_rows(run.cases, time)
    invariant demands.size == period, are_estimates(layout, timetable, demands, layout.slack())
    invariant has_counted(model, short_minutes, time)
    invariant have_checkpoints(seating, checkpoints, period.ceil_div(periods_per_checkpoint))
    invariant minutes_over <= model.minutes_over(first_week_end),
      least_peak_kj <= model.peak_kj(period_count)

    if period % periods_per_checkpoint == 0 {
      add_checkpoint(
        edit checkpoints,
        run.cases,
        proof_only(seating),
        proof_only(period / periods_per_checkpoint),
      )
    }

    demand = run.advance(layout, layout.units, masks, period, proof_only(seating))
    proof advance_estimates(layout, timetable, demand, period)
    demands.push(demand)
    add_shortages(edit short_minutes, demand, period, layout.plant.capacity, proof_only(model))

    if period < periods_per_day { continue }
    if period % 4 == 3 {
      minutes_over =
        total_minutes_over(run.cases, proof_only(seating), proof_only(time + demand_period))
      proof model.minutes_over_only_grow(time + demand_period)
    }

    proof period_is_near(layout, timetable, demand, period, layout.slack())
    proof model.peak_is_highest(period, period_count)
    least_peak_kj = larger(estimated_kj(demand) - period_slack(layout.slack()), least_peak_kj)
    if bar.is_missed_by(minutes_over, least_peak_kj) { return none }
  }

  add_checkpoint(edit checkpoints, run.cases, proof_only(seating), proof_only(checkpoint_count - 1))
  record = Record {
    masks,
    demand: demands,
    slack: layout.slack(),
    short_minutes,
    checkpoints: frozen(checkpoints),
  }

  outcome = Outcome {
    minutes_over: List.filled_by(
      layout.plant.units.size,
      i => Int(run.cases[i / lane_count].minutes_over[i % lane_count]),
    ),
    peak_kj: exact_peak(layout, record, timetable),
    minutes_short: record.short_minutes.count(minute => minute >= minutes_per_day),
  }

  Trial { outcome, record }
}

pub fn rows_at_start(units: [UnitRow], seating: ProofOnly<Seating>) -> List<CaseRow> {
  claim result.size == units.size
  claim if seating.has_units(units) { seating.has_rows(result, 0) }

  units.map(row => CaseRow.at_start(row))
}

inline fn add_checkpoint(
  edit checkpoints: [List<CaseRow>],
  cases: [CaseRow],
  seating: ProofOnly<Seating>,
  count: ProofOnly<Int>,
) {
  proved require have_checkpoints(seating, checkpoints, count)
  proved require seating.has_rows(cases, count * periods_per_checkpoint * demand_period)
  claim have_checkpoints(seating, checkpoints, count + 1)

  for row, case in cases { checkpoints[row].push(case) }
}

fn frozen(take checkpoints: List<List<CaseRow>>) -> List<Frozen<List<CaseRow>>> {
  claim result.size == (old checkpoints).size
  claim every row in 0..result.size { identical(result[row].value, (old checkpoints)[row]) }

  var shared = List<Frozen<List<CaseRow>>>()
  for row in take checkpoints { shared.push(Frozen.of(row)) }
  shared
}

inline fn add_shortages(
  edit short_minutes: List<Int>,
  demand: Minutes,
  period: Period,
  capacity: F32,
  model: ProofOnly<Model>,
) {
  spec time = period * demand_period
  proved require has_counted(model, short_minutes, time)
  proved require every minute in 0..demand_period {
    (demand[minute] > capacity) == model.is_short(time + minute)
  }

  claim has_counted(model, short_minutes, time + demand_period)

  if not vectors.exceeds(demand, capacity) { return }

  for minute in 0..demand_period {
    invariant has_counted(model, short_minutes, time + minute)

    proof unfold model.minutes_short(time + minute + 1)
    proof unfold model.minutes_short(time + minute)
    if demand[minute] > capacity { short_minutes.push(period * demand_period + minute) }
  }
}

pub fn masks_of(layout: Layout, timetable: [Times]) -> Masks {
  require timetable.size == layout.plant.units.size
  claim layout.seating(timetable).has_masks(result)

  var masks = Masks.new(layout.units.size)
  for case, times in timetable {
    invariant layout.seating(timetable).has_first_masks(masks, case)

    masks.toggle(case / lane_count, case % lane_count, times)
  }

  masks
}

pub inline fn total_minutes_over(
  cases: [CaseRow],
  seating: ProofOnly<Seating>,
  time: ProofOnly<Int>,
) -> Int {
  proved require seating.is_whole(), seating.has_rows(cases, time)
  claim result == seating.model.minutes_over(time)

  var total = 0
  for row, case in cases {
    invariant total
      == seating.model.minutes_over_of_first(min(lane_count * row, seating.cases.size), time)

    for k in 0..lane_count {
      spec seat = lane_count * row + k

      invariant total == seating.model.minutes_over_of_first(min(seat, seating.cases.size), time)

      proof seating.model.spare_case_is_idle(-1, time)
      total += case.minutes_over[k]
    }
  }

  total
}

// A period's estimate has the slack of its 15 minutes, and the rest is for adding those up, here
// and in the plain order. `period_is_near` proves that it's enough.
pub inline fn period_slack(slack: F32) -> F32 { 24.0 * slack }

// Says whether the compressors are sure to keep up with an estimated demand.
pub inline fn is_ample(demand: Minutes, slack: F32, capacity: F32) -> Bool {
  not vectors.exceeds(demand, capacity - slack)
}

// Goes by halves, so that each step is one vector instruction.
pub inline fn estimated_kj(demand: Minutes) -> F32 {
  claim identical(
    result,
    by_pairs(quarter(demand, 0), quarter(demand, 2), quarter(demand, 1), quarter(demand, 3)),
  )

  var eight = [F32(0); 8], four = [F32(0); 4]
  for k in 0..8 { eight[k] = demand[k] + demand[k + 8] }
  for k in 0..4 { four[k] = eight[k] + eight[k + 4] }
  (four[0] + four[2]) + (four[1] + four[3])
}

// Runs again, from its checkpoint, each period whose estimate is so high that it may be the peak.
pub simd fn exact_peak(layout: Layout, record: Record, timetable: ProofOnly<List<Times>>) -> F32 {
  spec seating = layout.seating(timetable)
  spec model = layout.model(timetable)
  proved require record.is_of(layout, timetable)
  claim identical(result, model.peak_kj(period_count))

  simd512.enable()
  estimates = record.demand.map(demand => estimated_kj(demand))
  slack = period_slack(record.slack)
  var least_kj = F32(0), peak_kj = F32(0)
  for period in periods_per_day..period_count {
    invariant least_kj <= model.peak_kj(period_count)

    proof period_is_near(layout, timetable, record.demand[period], period, record.slack)
    proof model.peak_is_highest(period, period_count)
    least_kj = larger(estimates[period] - slack, least_kj)
  }

  var run = Run.from([]), next_period = 0
  for period in periods_per_day..period_count {
    invariant next_period == 0 or seating.has_rows(run.cases, next_period * demand_period)
    invariant is_amount(peak_kj), peak_kj <= model.peak_kj(period)
    invariant model.peak_kj(period) <= peak_kj or model.peak_kj(period) < least_kj

    proof period_is_near(layout, timetable, record.demand[period], period, record.slack)
    if estimates[period] + slack < least_kj { continue }

    checkpoint = period / periods_per_checkpoint
    if next_period <= checkpoint * periods_per_checkpoint {
      run = Run.from(record.checkpoints.map(row => row.value[checkpoint]))
      next_period = checkpoint * periods_per_checkpoint
    }

    peak_kj =
      larger(exact_kj(layout, record.masks, next_period, period, edit run, timetable), peak_kj)
    next_period = period + 1
  }

  peak_kj
}

// Takes the run from one period to the end of another, and returns the demand in that last one.
inline fn exact_kj(
  layout: Layout,
  masks: Masks,
  from: Int,
  period: Period,
  edit run: Run,
  timetable: ProofOnly<List<Times>>,
) -> F32 {
  spec seating = layout.seating(timetable)
  spec time = period * demand_period
  proved require 0 <= from <= period,
    seating.has_masks(masks),
    seating.has_rows(run.cases, from * demand_period)
  claim seating.has_rows(run.cases, time + demand_period)
  claim identical(result, seating.model.kj(time, time + demand_period))

  proof can_advance_all(layout, timetable, masks)
  for earlier in from..period {
    invariant seating.has_rows(run.cases, earlier * demand_period)

    _ = run.advance(layout, layout.units, masks, earlier, proof_only(seating))
  }

  demand = run.advance_together(layout, layout.units, masks, period, proof_only(seating))
  var period_kj = F32(0)
  for minute in 0..demand_period {
    invariant identical(period_kj, seating.model.kj(time, time + minute))

    proof layout.bounds_demand(timetable, time + minute)
    period_kj += demand[minute]
  }

  period_kj
}

// Rows on their way through the week.
pub data Run {
  cases: List<CaseRow>,
  spare: List<CaseRow>,
  by_lane: PeriodRows = [[0.0; lane_count]; demand_period],
}

pub fn Run.from(take cases: List<CaseRow>) -> Run { Run { spare: copy cases, cases } }

// Returns the period's demand, which is an estimate if it's well within capacity.
pub simd fn Run.advance(
  edit self,
  layout: Layout,
  units: [UnitRow],
  masks: Masks,
  period: Period,
  seating: ProofOnly<Seating>,
) -> Minutes {
  spec time = period * demand_period
  spec is_seated = can_advance(layout, seating, units, masks) and seating.has_rows(old @cases, time)
  claim result[demand_period] == 0.0
  claim if is_seated and seating.suffices(time, time + demand_period) {
    seating.has_rows(@cases, time + demand_period)
  }

  claim every minute in 0..demand_period {
    if is_seated and seating.suffices(time, time + minute) {
      if layout.can_run_apart {
        seating.is_estimate(result[minute], time + minute)
      } else {
        identical(result[minute], seating.demand(time + minute))
      }
    }
  }

  simd512.enable()
  if layout.can_run_apart and layout.is_steady[period] {
    (setting, defrosting) = (Setting.of(layout.plant, period, 0), masks.during(period))
    vectors.clear(edit @by_lane)
    spec zeros = @by_lane
    apart.run_apart(units, setting, defrosting, @cases, edit @spare, edit @by_lane)
    demand = sums_of(@by_lane)
    if is_ample(demand, layout.slack(), layout.plant.capacity) {
      proof if is_seated {
        prove are_masks_of(seating, defrosting, period)
        guess_holds(layout, seating, period, units, defrosting, @cases, @spare, zeros, @by_lane)
      }

      swap(edit @cases, edit @spare)
      return demand
    }
  }

  @advance_together(layout, units, masks, period, seating)
}

// Adds up each row. Every step halves the sums of two rows, and packs them into one.
inline fn sums_of(by_lane: PeriodRows) -> Minutes {
  claim every minute in 0..demand_period { identical(result[minute], across(by_lane[minute])) }

  claim result[demand_period] == 0.0

  var eights = [[F32(0); lane_count]; 8], fours = [[F32(0); lane_count]; 4]
  for i in 0..7 { eights[i] = halved(by_lane[2 * i], by_lane[2 * i + 1]) }
  eights[7] = halved(by_lane[14], [0.0; lane_count])
  for i in 0..4 { fours[i] = halved(eights[2 * i], eights[2 * i + 1]) }
  halved(halved(fours[0], fours[1]), halved(fours[2], fours[3]))
}

inline fn halved(a: Row, b: Row) -> Row {
  claim every k in 0..lane_count {
    identical(
      result[k],
      if k < 8 { a[2 * k] + a[2 * k + 1] } else { b[2 * k - 16] + b[2 * k - 15] },
    )
  }

  var sums = vectors.every_other(a, b, 0)
  odd = vectors.every_other(a, b, 1)
  for k in 0..lane_count { sums[k] += odd[k] }
  sums
}

// Runs a period with the compressors shared, and returns its exact demand.
pub fn Run.advance_together(
  edit self,
  layout: Layout,
  units: [UnitRow],
  masks: Masks,
  period: Period,
  seating: ProofOnly<Seating>,
) -> Minutes {
  spec time = period * demand_period
  spec is_seated = can_advance(layout, seating, units, masks) and seating.has_rows(old @cases, time)
  claim result[demand_period] == 0.0
  claim if is_seated and seating.suffices(time, time + demand_period) {
    seating.has_rows(@cases, time + demand_period)
  }

  claim every minute in 0..demand_period {
    if is_seated and seating.suffices(time, time + minute) {
      identical(result[minute], seating.demand(time + minute))
    }
  }

  defrosting = masks.during(period)
  prove if is_seated { are_masks_of(seating, defrosting, period) }
  var demand = [F32(0); demand_period + 1], asked = List.filled(@cases.size, [F32(0); lane_count])
  for minute in 0..demand_period {
    spec is_on_track = is_seated and seating.suffices(time, time + minute)

    invariant if is_on_track { seating.has_rows(@cases, time + minute) }

    find_asked(units, @cases, defrosting, minute, edit asked)
    proof if is_on_track {
      seats_ask(seating, units, @cases, defrosting, period, minute, asked)
    }

    sum = sum_in_order(asked, proof_only(seating.demands(time + minute)))
    demand[minute] = sum

    spec before = @cases
    setting = Setting.of(layout.plant, period, minute)
    step_all(units, layout.plant.capacity, setting, defrosting, minute, sum, edit @cases)
    proof if is_seated and seating.suffices(time, time + minute + 1) {
      seats_step(seating, units, defrosting, period, minute, before, @cases)
    }
  }

  demand
}

inline fn sum_in_order(asked: [Row], demands: ProofOnly<Demands>) -> F32 {
  claim if are_demands(asked, demands) {
    identical(result, demands.in_order(lane_count * asked.size))
  }

  var sum = F32(0)
  for at, row in asked {
    for k, kj in row {
      invariant if are_demands(asked, demands) {
        identical(sum, demands.in_order(lane_count * at + k))
      }

      sum += kj
    }
  }

  sum
}

simd fn find_asked(
  units: [UnitRow],
  cases: [CaseRow],
  masks: [PeriodMasks],
  minute: Size,
  edit asked: [Row],
) {
  proved require minute < demand_period
  claim have_asked(units, cases, masks, minute, asked, cases.size)

  simd512.enable()
  for row, case in cases {
    var sum = [F32(0); lane_count]
    case.add_asked(units[row], masks[row][minute], edit sum)
    asked[row] = sum
  }
}

simd fn step_all(
  units: [UnitRow],
  capacity: F32,
  setting: Setting,
  masks: [PeriodMasks],
  minute: Size,
  demand: F32,
  edit cases: [CaseRow],
) {
  proved require minute < demand_period
  claim have_stepped(
    units,
    setting,
    masks,
    minute,
    share_of(demand, capacity),
    old cases,
    cases,
    cases.size,
  )

  simd512.enable()
  share = rows.shares([demand; lane_count], capacity)
  for row in 0..cases.size {
    invariant have_stepped(
      units,
      setting,
      masks,
      minute,
      share_of(demand, capacity),
      old cases,
      cases,
      row,
    )

    var case = cases[row].in_registers()
    case.step_with_share(units[row], setting, masks[row][minute], share)
    cases[row] = case
  }
}
