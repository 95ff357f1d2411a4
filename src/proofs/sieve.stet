part of sieve

// What `cooling_in` works out: a lower bound on what each case asked, whenever it's marked running.
pub spec fn is_cooling_of(model: Model, cooling: [List<Cooling>]) -> Bool {
  opaque

  every case in 0..model.size() {
    case / lane_count < cooling.size
      and cooling[case / lane_count].size == period_count
      and every period in 0..period_count {
        is_under(cooling[case / lane_count][period], case % lane_count, model, case, period)
      }
  }
}

spec fn is_under(cooling: Cooling, lane: Lane, model: Model, case: Int, period: Int) -> Bool {
  every minute in 0..demand_period {
    if has_lane(cooling.running[minute], lane) {
      0.0
        <= least_of(cooling.least_bits[lane])
        <= model.asked(case, period * demand_period + minute)
    }
  }
}

spec fn is_under_row(cooling: Cooling, seating: Seating, row: Int, period: Int) -> Bool {
  every k in 0..lane_count {
    is_under(cooling, k, seating.model, seating.case(lane_count * row + k), period)
  }
}

spec fn has_heat(seating: Seating, row: Int, cases: CaseRow, time: Int) -> Bool {
  every k in 0..lane_count {
    identical(
      cases.lane(k).heat,
      seating.model.state(seating.case(lane_count * row + k), time).heat,
    )
  }
}

spec fn twins_of(layout: Layout, parents: [ConditionRun], child: Child, cases: [Size]) -> Twins {
  Twins {
    layout,
    before: if child.parent < parents.size { parents[child.parent].timetable } else { [] },
    after: child.times(parents),
    cases: cases.map(case => Int(case)),
  }
}

spec fn Pack.is_of(self, twins: Twins) -> Bool {
  opaque

  twins.are_valid()
    and @cases.size == twins.cases.size
    and @cases.size <= twins.size()
    and (every i in 0..@cases.size { @cases[i] == twins.cases[i] })
    and twins.seating(twins.after).has_units(@units)
    and twins.seating(twins.after).has_masks(@masks)
}

spec fn is_rising(cases: [Size]) -> Bool {
  every j in 0..cases.size {
    every i in 0..j { cases[i] < cases[j] }
  }
}

proof fn differing_are_valid(layout: Layout, parents: [ConditionRun], child: Child, cases: [Size]) {
  require layout.can_run_apart, child.is_of(parents), parents[child.parent].is_true(layout)
  require is_rising(cases), every change in child.changes { cases.has(change.case) }
  require every case in cases { case < layout.plant.units.size }

  spec twins = twins_of(layout, parents, child, cases)
  claim twins.are_valid()

  defrosts.applied_is(twins.before, child.changes, child.changes.size)
}

spec fn is_listed_until(seat: Int, lanes: [LaneMask], seats: [Size]) -> Bool {
  is_rising(seats)
    and (every listed in seats { listed < seat })
    and every earlier in 0..min(seat, lane_count * lanes.size) {
      if has_lane(lanes[earlier / lane_count], earlier % lane_count) { seats.has(earlier) }
    }
}

// The compressors can supply the child, if only the packed cases differ from the parent's.
spec fn has_room(twins: Twins, time: Int) -> Bool {
  twins.layout.can_supply(twins.mixed(twins.cases.size, time) + step_error * twins.size())
}

// The most ticks by which one step of `is_sure_to_keep_up` is rounded.
const sieve_error = 1400

// Bounds the child's demand from above, with the first few packed cases taken off the parent's.
spec fn is_most(twins: Twins, record: Record, most: F32, count: Int, time: Int) -> Bool {
  opaque

  scale = twins.layout.scale()
  error = spread.allowed_error(twins.layout, record.slack)
    + step_error * (twins.size() + 30)
    + sieve_error * (count + 1)
  both = twins.exact(twins.before, time) + twins.exact_of_first(twins.after, twins.cases.size, time)
  scale.fits(most)
    and both - twins.exact_of_first(twins.before, count, time) - error
      <= scale.ticks(most)
      <= both + error
}

spec fn can_bound(twins: Twins, record: Record) -> Bool {
  twins.are_valid()
    and twins.cases.size <= twins.size()
    and record.is_of(twins.layout, twins.before)
}

proof fn most_begins(twins: Twins, record: Record, period: Period, minute: Int, asked: F32) {
  spec (layout, time) = (twins.layout, period * demand_period + minute)

  require can_bound(twins, record), 0 <= minute < demand_period, record.demand.size == period_count
  require twins.seating(twins.after).is_close(asked, time)

  claim is_most(twins, record, record.demand[period][minute] + asked, 0, time)

  spec of_parent = record.demand[period][minute]
  layout.can_estimate()
  prove spread.is_estimate(layout, twins.before, of_parent, time, record.slack)
  layout.bounds_demand(twins.before, time)
  twins.bound(twins.after, time)
  layout.scale().adds(of_parent, asked)
}

// Nothing is taken off for a case that wasn't running.
proof fn most_goes_on(
  twins: Twins,
  record: Record,
  most: F32,
  count: Int,
  time: Int,
  is_running: Bool,
  least: F32,
) {
  spec (layout, next) = (twins.layout, if is_running { most - least } else { most })

  require can_bound(twins, record),
    0 <= count < twins.cases.size,
    is_most(twins, record, most, count, time)
  require if is_running {
    0.0 <= least <= twins.parent().asked(twins.cases[count], time)
  }

  claim is_most(twins, record, next, count + 1, time)

  spec taken = twins.seating(twins.before).demands(time)
  layout.can_estimate()
  twins.bound(twins.before, time)
  twins.bound(twins.after, time)
  taken.is_part_of_all(count)
  if is_running {
    layout.scale().lies_under(least, taken.kj(count))
    layout.scale().subtracts(most, least)
  }
}

// This is what the sieve's slack is for.
proof fn most_is_ample(twins: Twins, record: Record, most: F32, count: Int, time: Int) {
  spec (layout, scale) = (twins.layout, twins.layout.scale())
  spec slack = record.slack + 2.0 * layout.slack()

  require can_bound(twins, record),
    0 <= count <= twins.cases.size,
    is_most(twins, record, most, count, time)
  require not (most > layout.plant.capacity - slack)

  claim has_room(twins, time)

  layout.can_estimate()
  twins.bound(twins.before, time)
  twins.bound(twins.after, time)
  twins.seating(twins.before).demands(time).grows(count, twins.cases.size)
  scale.multiplies(layout.slack())
  scale.adds(record.slack, 2.0 * layout.slack())
  layout.has_room(most, slack)
}

// Minute by minute: the other cases are in step, so the child isn't short, so they stay in step.
proof fn child_keeps_up(twins: Twins, asked: Minutes, period: Period, minutes: Int) {
  spec (layout, seating, time) = (twins.layout, twins.seating(twins.after), period * demand_period)

  require twins.are_valid(), twins.cases.size <= twins.size(), 0 <= minutes <= demand_period
  require twins.are_in_step(time), twins.parent().keeps_up(time, time + demand_period)
  require every minute in 0..demand_period {
    (if seating.suffices(time, time + minute) { seating.is_estimate(asked[minute], time + minute) })
      and if seating.is_close(asked[minute], time + minute) { has_room(twins, time + minute) }
  }

  decreases minutes

  claim twins.share_alike(time, time + minutes), seating.suffices(time, time + minutes)

  if minutes > 0 {
    spec (last, now) = (minutes - 1, time + minutes - 1)
    child_keeps_up(twins, asked, period, last)
    twins.stay_in_step(time, now)
    layout.can_estimate()
    twins.bound(twins.after, now)
    seating.demands(now).in_order_is_near(twins.cases.size)
    room_is_enough(twins, now)
  }
}

proof fn room_is_enough(twins: Twins, time: Int) {
  spec (layout, seating) = (twins.layout, twins.seating(twins.after))

  require twins.are_valid(),
    twins.cases.size <= twins.size(),
    twins.are_in_step(time),
    has_room(twins, time)

  claim not twins.child().is_short(time), not seating.is_short(time)

  twins.mix(twins.cases.size, time)
  twins.bound(twins.after, time)
  layout.bounds_demand(twins.after, time)
  seating.demands(time).in_order_is_near(twins.cases.size)
  layout.supplies(twins.child().demand(time))
  layout.supplies(seating.demand(time))
}

// The rows have the child's states in every seat but the packed cases from this one on.
spec fn has_all_but(twins: Twins, from: Int, cases: [CaseRow], time: Int) -> Bool {
  seating = twins.layout.seating(twins.after)
  cases.size == seating.row_count() and every row in 0..cases.size {
    every k in 0..lane_count {
      case = seating.case(lane_count * row + k)
      identical(cases[row].lane(k), twins.child().state(case, time))
        or any later in max(from, 0)..twins.cases.size { twins.cases[later] == case }
    }
  }
}

spec fn has_skipped(before: CaseRow, after: CaseRow, start: CaseRow, end: CaseRow) -> Bool {
  every k in 0..lane_count {
    identical(after.lane(k).heat, end.lane(k).heat)
      and after.minutes_over[k]
        == Int(before.minutes_over[k]) + end.minutes_over[k] - start.minutes_over[k]
  }
}

proof fn others_skip(
  twins: Twins,
  record: Record,
  checkpoint: Size,
  before: [CaseRow],
  after: [CaseRow],
) {
  spec (from, to) = (checkpoint * checkpoint_minutes, (checkpoint + 1) * checkpoint_minutes)
  spec seating = twins.layout.seating(twins.after)

  require twins.are_valid(),
    checkpoint < checkpoint_count - 1,
    record.is_of(twins.layout, twins.before)
  require twins.are_in_step(from), twins.share_alike(from, to), seating.has_rows(before, from)
  require after.size == before.size, record.checkpoints.size == before.size
  require every row in 0..before.size {
    has_skipped_in(record, checkpoint, row, before[row], after[row])
  }

  claim has_all_but(twins, 0, after, to)

  unfold record.is_of(twins.layout, twins.before)
  twins.stay_in_step(from, to)
  apart.spare_case_never_changes(twins.parent(), to)
  apart.spare_case_never_changes(twins.child(), from)
  apart.spare_case_never_changes(twins.child(), to)
  prove every row in 0..after.size {
    every k in 0..lane_count {
      case = seating.case(lane_count * row + k)
      twins.cases.has(case) or identical(after[row].lane(k), twins.child().state(case, to))
    }
  } by {
    spec (case, states) = (seating.case(lane_count * row + k), record.checkpoints[row].value)
    prove identical(states[checkpoint].lane(k), twins.parent().state(case, from))
    prove identical(states[checkpoint + 1].lane(k), twins.parent().state(case, to))
    prove identical(before[row].lane(k), twins.child().state(case, from))
  }
}

spec fn has_skipped_in(
  record: Record,
  checkpoint: Size,
  row: Int,
  before: CaseRow,
  after: CaseRow,
) -> Bool {
  record.checkpoints.get(row) is some(states)
    and checkpoint + 1 < states.value.size
    and has_skipped(before, after, states.value[checkpoint], states.value[checkpoint + 1])
}

spec fn holds_all_that_differ(
  pack: Pack?,
  layout: Layout,
  parents: [ConditionRun],
  child: Child,
  time: Int,
) -> Bool {
  packed = pack else return true
  twins = twins_of(layout, parents, child, packed.cases)
  packed.is_of(twins) and twins.are_in_step(time)
}

spec fn is_marked(lanes: [LaneMask], seat: Size) -> Bool {
  seat / lane_count < lanes.size and has_lane(lanes[seat / lane_count], seat % lane_count)
}

spec fn marks_unlike(
  lanes: [LaneMask],
  cases: [CaseRow],
  record: Record,
  checkpoint: Size,
) -> Bool {
  lanes.size == cases.size
    and record.checkpoints.size == cases.size
    and every row in 0..cases.size {
      states = record.checkpoints[row].value
      checkpoint < states.size and every k in 0..lane_count {
        has_lane(lanes[row], k)
          or identical(cases[row].lane(k).heat, states[checkpoint].lane(k).heat)
      }
    }
}

proof fn all_are_ample(twins: Twins, record: Record, most: Minutes, count: Int, period: Period) {
  spec (layout, time) = (twins.layout, period * demand_period)
  spec slack = record.slack + 2.0 * layout.slack()

  require can_bound(twins, record), 0 <= count <= twins.cases.size

  claim every minute in 0..demand_period {
    if is_most(twins, record, most[minute], count, time + minute)
        and not (most[minute] > layout.plant.capacity - slack) {
      has_room(twins, time + minute)
    }
  } by {
    most_is_ample(twins, record, most[minute], count, time + minute)
  }
}
