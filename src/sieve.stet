// Counts a child's minutes over, simulating only the cases that differ from its parent's.
//
// A child that changes a shortage nudges every case. But cases forget: within days, most are back
// in the very state that they have in the parent's week, and stay in step until the next shortage.
// So at each checkpoint the cases that still differ are packed into fewer rows.
part proofs/sieve

import masks as bit_masks
import parallel
import cpu/simd512
import ./apart
import ./children { ConditionRun, Child, Cooling }
import ./defrost_masks { Masks }
import ./defrosts { Times }
import ./layout { Layout, rows_of }
import ./model { Model, amounts_add_up, first_week_end }
import ./outcome { Bar }
import ./plain { demand_period }
import ./rows { CaseRow, Period, Setting, UnitRow, period_count }
import ./seating { Seating }
import ./spread { Minutes, Record, Run, checkpoint_count, periods_per_checkpoint }
import ./sums { step_error }
import ./twins { Twins }
import ./vectors { Lane, LaneMask, has_lane, lane_count }

const checkpoint_minutes = periods_per_checkpoint * demand_period

// Works out when each case was cooled, for each row and period of a recorded week.
pub fn cooling_in(
  layout: Layout,
  record: Record,
  timetable: ProofOnly<List<Times>>,
) -> List<List<Cooling>> {
  proved require record.is_of(layout, timetable)
  claim is_cooling_of(layout.model(timetable), result)

  parallel.filled_by(layout.units.size, row => cooling_of_row(layout, record, row, timetable))
}

simd fn cooling_of_row(
  layout: Layout,
  record: Record,
  row: Size,
  timetable: ProofOnly<List<Times>>,
) -> List<Cooling> {
  spec seating = layout.seating(timetable)
  proved require record.is_of(layout, timetable)
  claim result.size == period_count
  claim every period in 0..period_count { is_under_row(result[period], seating, row, period) }

  simd512.enable()
  var case = CaseRow.at_start(layout.units[row]).in_registers(), periods = List<Cooling>()
  periods.reserve(period_count)
  for period in 0..period_count {
    invariant periods.size == period, has_heat(seating, row, case, period * demand_period)

    periods.push(cooling_in_period(layout, record, row, period, edit case, timetable))
  }

  periods
}

inline fn cooling_in_period(
  layout: Layout,
  record: Record,
  row: Size,
  period: Period,
  edit case: CaseRow,
  timetable: ProofOnly<List<Times>>,
) -> Cooling {
  spec seating = layout.seating(timetable)
  spec time = period * demand_period
  proved require record.is_of(layout, timetable),
    row < layout.units.size,
    has_heat(seating, row, case, time)
  claim has_heat(seating, row, case, time + demand_period),
    is_under_row(result, seating, row, period)

  proof unfold spread.is_period(layout, timetable, record.demand[period], period, record.slack)
  units = layout.units[row]
  defrosting = record.masks.during(period)[row]
  var running = [u16(0); demand_period + 1], least = [F32.max_value(); lane_count]
  for minute in 0..demand_period {
    invariant has_heat(seating, row, case, time + minute)
    invariant every k in 0..lane_count {
      least[k] > 0.0 and every earlier in 0..minute {
        if has_lane(running[earlier], k) {
          least[k] <= seating.model.asked(seating.case(lane_count * row + k), time + earlier)
        }
      }
    }

    var asked = [F32(0); lane_count]
    case.add_asked(units, defrosting[minute], edit asked)
    prove every k in 0..lane_count {
      identical(asked[k], seating.model.asked(seating.case(lane_count * row + k), time + minute))
    } by {
      amounts_add_up(0.0, seating.model.asked(seating.case(lane_count * row + k), time + minute))
    }

    running[minute] = bit_masks.bitmask_x16(k => asked[k] > 0.0)
    for k in 0..lane_count {
      least[k] = if asked[k] > 0.0 and asked[k] < least[k] { asked[k] } else { least[k] }
    }

    share = rows.shares([record.demand[period][minute]; lane_count], layout.plant.capacity)
    prove every k in 0..lane_count { identical(share[k], seating.model.share(time + minute)) }
    setting = Setting { ..Setting.of(layout.plant, period, minute), is_counted: false }
    prove every k in 0..lane_count {
      seated = seating.case(lane_count * row + k)
      identical(units.in_lane(k), seating.model.unit(seated))
        and has_lane(defrosting[minute], k) == seating.model.is_defrosting(seated, time + minute)
    }

    case.step_with_share(units, setting, defrosting[minute], share)
  }

  var least_bits = [u16(0); lane_count]
  for k in 0..lane_count { least_bits[k] = u16(least[k].bits() >> 16) }

  Cooling { running, least_bits }
}

inline fn least_of(top_half: u16) -> F32 { F32.from_bits(u32(top_half) << 16) }

// Some of a child's cases, packed into the first lanes.
data Pack { cases: List<Size>, units: List<UnitRow>, masks: Masks }

fn Pack.of(take cases: List<Size>, layout: Layout, parents: [ConditionRun], child: Child) -> Pack {
  require cases.size <= layout.plant.units.size, cases.all(case => case < layout.plant.units.size)
  spec twins = twins_of(layout, parents, child, old cases)
  proved require layout.can_run_apart, child.is_of(parents), parents[child.parent].is_true(layout)
  proved require is_rising(cases), every change in child.changes { cases.has(change.case) }
  claim result.cases == old cases
  claim result.is_of(twins)

  proof differing_are_valid(layout, parents, child, cases)
  proof defrosts.applied_is(twins.before, child.changes, child.changes.size)
  timetable = parents[child.parent].timetable
  var masks = Masks.new(cases.size.ceil_div(lane_count))
  for at, case in cases {
    invariant twins.seating(twins.after).has_first_masks(masks, at)

    times = child.changes.first_where(change => change.case == case)?.times else timetable[case]
    prove identical(times, twins.after[case])
    masks.toggle(at / lane_count, at % lane_count, times)
  }

  units = rows_of(cases.map(case => layout.plant.units[case]))
  Pack { cases, units, masks }
}

// Returns the child's minutes over, in all cases together, or none if that misses the bar. The
// parent needs its record and its cooling.
pub fn minutes_over_of(layout: Layout, parents: [ConditionRun], child: Child, bar: Bar) -> Int? {
  require layout.can_run_apart, not parents[child.parent].cooling.is_empty()
  spec seating = layout.seating(child.times(parents))
  spec minutes_over = seating.model.minutes_over(first_week_end)
  proved require child.is_of(parents), parents[child.parent].is_true(layout)
  claim if result is some(count) {
    count == minutes_over and count <= bar.minutes_over
  } else {
    minutes_over > bar.minutes_over
  }

  masks = child.masks(proof_only(layout), parents)
  proof spread.can_advance_all(layout, child.times(parents), masks)
  var run = Run.from(spread.rows_at_start(layout.units, proof_only(seating))), pack: Pack? = none
  var count = 0
  for checkpoint in 0..checkpoint_count - 1 {
    spec time = checkpoint * checkpoint_minutes

    invariant checkpoint == 0
      or (count == seating.model.minutes_over(time) and count <= bar.minutes_over)

    repack(edit pack, layout, parents, child, checkpoint, run.cases)
    if not (pack is some(packed)
        and run_packed(
          layout,
          parents[child.parent],
          packed,
          checkpoint,
          edit run.cases,
          proof_only(twins_of(layout, parents, child, packed.cases)),
        )) {
      pack = none
      first = checkpoint * periods_per_checkpoint
      for period in first..first + periods_per_checkpoint {
        invariant seating.has_rows(run.cases, period * demand_period)

        _ = run.advance(layout, layout.units, masks, period, proof_only(seating))
      }
    }

    count = spread.total_minutes_over(
      run.cases,
      proof_only(seating),
      proof_only(time + checkpoint_minutes),
    )
    proof seating.model.minutes_over_only_grow(time + checkpoint_minutes)
    if count > bar.minutes_over { return none }
  }

  count
}

// Drops the pack if the parent is short before the next checkpoint. Otherwise it makes a new one,
// if that saves enough to pay.
fn repack(
  edit pack: Pack?,
  layout: Layout,
  parents: [ConditionRun],
  child: Child,
  checkpoint: Size,
  cases: [CaseRow],
) {
  spec time = checkpoint * checkpoint_minutes
  proved require layout.can_run_apart,
    child.is_of(parents),
    parents[child.parent].is_true(layout),
    checkpoint < checkpoint_count - 1
  proved require layout.seating(child.times(parents)).has_rows(cases, time),
    holds_all_that_differ(pack, layout, parents, child, time)
  claim holds_all_that_differ(pack, layout, parents, child, time)
  claim pack is none
    or layout.model(parents[child.parent].timetable).keeps_up(time, time + checkpoint_minutes)

  parent = parents[child.parent]
  record = parent.record else panic("a parent has no record")
  proof unfold record.is_of(layout, parent.timetable)
  if record.short_minutes.any(minute => minute / checkpoint_minutes == checkpoint) {
    pack = none
    return
  }

  differing = seats_in(differing_lanes(cases, record, checkpoint, child))
  rows_now = pack?.units.size else layout.units.size
  if 3 * differing.size.ceil_div(lane_count) <= 2 * rows_now {
    spec twins = twins_of(layout, parents, child, differing)
    prove every i in 0..differing.size {
      twins.cases[i] == differing[i] and twins.cases.has(differing[i])
    }

    prove every case in 0..twins.size() {
      differing.has(case)
        or identical(twins.child().state(case, time).heat, twins.parent().state(case, time).heat)
    } by {
      spec (row, k) = (case / lane_count, case % lane_count)
      prove identical(cases[row].lane(k), twins.child().state(case, time))
      prove identical(
        record.checkpoints[row].value[checkpoint].lane(k),
        twins.parent().state(case, time),
      )
    }

    pack = Pack.of(differing, layout, parents, child)
  }
}

// The cases that the child changed, or that aren't in the state that they have in the record.
simd fn differing_lanes(
  cases: [CaseRow],
  record: Record,
  checkpoint: Size,
  child: Child,
) -> List<LaneMask> {
  proved require record.checkpoints.size == cases.size,
    every row in record.checkpoints { checkpoint < row.value.size }
  claim result.size == cases.size, marks_unlike(result, cases, record, checkpoint)
  claim every change in child.changes { is_marked(result, change.case) }

  var lanes = List.filled_by(
    cases.size,
    row => cases[row].lanes_unlike(record.checkpoints[row].value[checkpoint]),
  )
  for change in child.changes {
    row = change.case / lane_count
    lanes[row] = vectors.with_lane(lanes[row], change.case % lane_count)
  }

  lanes
}

// Lists the marked lanes, counting from the first row's first.
fn seats_in(lanes: [LaneMask]) -> List<Size> {
  claim is_listed_until(lane_count * lanes.size, lanes, result)

  var seats = List<Size>()
  for row, mask in lanes {
    var rest = u64(mask)
    spec var next = 0
    while rest != 0 {
      invariant 0 <= next <= lane_count, is_listed_until(lane_count * row + next, lanes, seats)
      invariant every k in 0..64 {
        has_bit(rest, k) == (next <= k < lane_count and has_lane(mask, k))
      }

      lane = bit_masks.first_set_bit(rest)
      seats.push(row * lane_count + lane)
      rest = bit_masks.clear_first_set_bit(rest)
      spec next = lane + 1
    }
  }

  seats
}

// Takes all cases to the next checkpoint, by simulating the pack's and copying the rest from the
// parent. If the compressors may be short on the way, it returns false and leaves them as they
// were.
fn run_packed(
  layout: Layout,
  parent: ConditionRun,
  pack: Pack,
  checkpoint: Size,
  edit cases: [CaseRow],
  twins: ProofOnly<Twins>,
) -> Bool {
  spec from = checkpoint * checkpoint_minutes
  spec to = from + checkpoint_minutes
  proved require identical(twins.layout, layout),
    identical(twins.before, parent.timetable),
    pack.is_of(twins)
  proved require parent.is_true(layout),
    not parent.cooling.is_empty(),
    checkpoint < checkpoint_count - 1
  proved require layout.seating(twins.after).has_rows(cases, from),
    twins.are_in_step(from),
    twins.parent().keeps_up(from, to)
  claim if result {
    layout.seating(twins.after).has_rows(cases, to) and twins.are_in_step(to)
  } else {
    identical(cases, old cases)
  }

  spec seating = twins.seating(twins.after)
  prove every time in 0..first_week_end { seating.demands(time).are_bounded() } by {
    twins.bound(twins.after, time)
  }

  record = parent.record else panic("a parent has no record")
  var run = Run.from(packed_rows(pack, cases, twins, proof_only(from)))
  first = checkpoint * periods_per_checkpoint
  for period in first..first + periods_per_checkpoint {
    spec time = period * demand_period

    invariant seating.has_rows(run.cases, time), twins.share_alike(from, time)

    asked = run.advance(layout, pack.units, pack.masks, period, proof_only(seating))
    if not is_sure_to_keep_up(layout, record, parent.cooling, pack.cases, period, asked, twins) {
      return false
    }

    proof twins.stay_in_step(from, time)
    proof child_keeps_up(twins, asked, period, demand_period)
  }

  proof twins.stay_in_step(from, to)
  spec before = cases
  skip_to_next(edit cases, record, checkpoint)
  proof others_skip(twins, record, checkpoint, before, cases)
  unpack(edit cases, pack, run.cases, twins, proof_only(to))
  true
}

fn packed_rows(
  pack: Pack,
  cases: [CaseRow],
  twins: ProofOnly<Twins>,
  time: ProofOnly<Int>,
) -> List<CaseRow> {
  spec seating = twins.seating(twins.after)
  proved require pack.is_of(twins), twins.layout.seating(twins.after).has_rows(cases, time)
  claim seating.has_rows(result, time)

  proof apart.spare_case_never_changes(twins.child(), 0)
  proof apart.spare_case_never_changes(twins.child(), time)
  var packed = spread.rows_at_start(pack.units, proof_only(seating))
  for at, case in pack.cases {
    invariant every row in 0..packed.size {
      every k in 0..lane_count {
        seat = lane_count * row + k
        identical(
          packed[row].lane(k),
          seating.model.state(seating.case(seat), if seat < at { time } else { 0 }),
        )
      }
    }

    packed[at / lane_count].copy_lane(at % lane_count, cases[case / lane_count], case % lane_count)
  }

  packed
}

// Gives every case the record's state at the next checkpoint, and its minutes over on the way.
fn skip_to_next(edit cases: [CaseRow], record: Record, checkpoint: Size) {
  require record.checkpoints.size == cases.size
  claim every row in 0..cases.size {
    has_skipped_in(record, checkpoint, row, (old cases)[row], cases[row])
  }

  for row in 0..cases.size {
    (start, end) =
      (record.checkpoints[row].value[checkpoint], record.checkpoints[row].value[checkpoint + 1])
    var minutes_over = cases[row].minutes_over
    for k in 0..lane_count {
      minutes_over[k] += end.minutes_over[k] - start.minutes_over[k]
    }

    cases[row] = CaseRow { ..end, minutes_over }
  }
}

fn unpack(
  edit cases: [CaseRow],
  pack: Pack,
  packed: [CaseRow],
  twins: ProofOnly<Twins>,
  time: ProofOnly<Int>,
) {
  proved require pack.is_of(twins),
    has_all_but(twins, 0, cases, time),
    twins.seating(twins.after).has_rows(packed, time)
  claim twins.layout.seating(twins.after).has_rows(cases, time)

  for at, case in pack.cases {
    invariant has_all_but(twins, at, cases, time)

    cases[case / lane_count].copy_lane(case % lane_count, packed[at / lane_count], at % lane_count)
  }
}

// The child's demand is at most the parent's, plus what the packed cases ask, less the least that
// they asked in the parent's week. The sum and the subtractions each have a slack of their own.
simd fn is_sure_to_keep_up(
  layout: Layout,
  record: Record,
  cooling: [List<Cooling>],
  packed: [Size],
  period: Period,
  asked: Minutes,
  twins: ProofOnly<Twins>,
) -> Bool {
  spec seating = twins.seating(twins.after)
  spec time = period * demand_period
  proved require identical(twins.layout, layout),
    can_bound(twins, record),
    is_cooling_of(twins.parent(), cooling)
  proved require packed.size == twins.cases.size,
    every i in 0..packed.size { packed[i] == twins.cases[i] }
  claim every minute in 0..demand_period {
    if result and seating.is_close(asked[minute], time + minute) { has_room(twins, time + minute) }
  }

  simd512.enable()
  slack = record.slack + 2.0 * layout.slack()
  var most = copy record.demand[period]
  for minute in 0..demand_period + 1 { most[minute] += asked[minute] }
  prove record.demand.size == period_count by { unfold record.is_of(layout, twins.before) }
  prove every minute in 0..demand_period {
    if seating.is_close(asked[minute], time + minute) {
      is_most(twins, record, most[minute], 0, time + minute)
    }
  } by {
    most_begins(twins, record, period, minute, asked[minute])
  }

  for at, case in packed {
    invariant every minute in 0..demand_period {
      if seating.is_close(asked[minute], time + minute) {
        is_most(twins, record, most[minute], at, time + minute)
      }
    }

    if at % 8 == 0 and spread.is_ample(most, slack, layout.plant.capacity) {
      proof all_are_ample(twins, record, most, at, period)
      return true
    }

    before = cooling[case / lane_count][period]
    (lane, least) = (case % lane_count, least_of(before.least_bits[case % lane_count]))
    prove is_under(before, lane, twins.parent(), case, period) by {
      unfold is_cooling_of(twins.parent(), cooling)
    }

    spec so_far = most
    for minute in 0..demand_period + 1 {
      most[minute] = if has_lane(before.running[minute], lane) {
        most[minute] - least
      } else {
        most[minute]
      }
    }

    prove every minute in 0..demand_period {
      if seating.is_close(asked[minute], time + minute) {
        is_most(twins, record, most[minute], at + 1, time + minute)
      }
    } by {
      most_goes_on(
        twins,
        record,
        so_far[minute],
        at,
        time + minute,
        has_lane(before.running[minute], lane),
        least,
      )
    }
  }

  proof all_are_ample(twins, record, most, packed.size, period)
  spread.is_ample(most, slack, layout.plant.capacity)
}
