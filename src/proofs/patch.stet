part of patch

// A child and its parent, whose changed cases have a range of lanes. Row 0 of a pair has them under
// the parent's times, and row 1 under the child's.
spec data Patch { twins: Twins, first_lane: Int }

spec fn twins_of(layout: Layout, parents: [ConditionRun], child: Child) -> Twins {
  Twins {
    layout,
    before: if child.parent < parents.size { parents[child.parent].timetable } else { [] },
    after: child.times(parents),
    cases: child.changes.map(change => Int(change.case)),
  }
}

proof fn twins_are_valid(layout: Layout, parents: [ConditionRun], child: Child) {
  require layout.can_run_apart, child.is_of(parents), parents[child.parent].is_true(layout)

  spec twins = twins_of(layout, parents, child)
  claim twins.are_valid()
  claim every i in 0..child.changes.size {
    identical(twins.after[twins.cases[i]], child.changes[i].times)
  }

  defrosts.applied_is(twins.before, child.changes, child.changes.size)
}

spec fn Patch.end_lane(self) -> Int { @first_lane + @twins.cases.size }

spec fn Patch.fits(self) -> Bool { 0 <= @first_lane and @end_lane() <= lane_count }

spec fn Patch.case(self, lane: Int) -> Int { @twins.cases.get(lane - @first_lane) else -1 }

spec fn Patch.has_units(self, units: [Unit]) -> Bool {
  0 <= @first_lane
    and @end_lane() <= units.size
    and every k in @first_lane..@end_lane() { identical(units[k], @twins.child().unit(@case(k))) }
}

spec fn Patch.has_unit_row(self, units: UnitRow) -> Bool {
  @fits() and every k in @first_lane..@end_lane() {
    identical(units.in_lane(k), @twins.child().unit(@case(k)))
  }
}

spec fn Patch.has_masks(self, masks: Masks) -> Bool {
  @fits() and every k in @first_lane..@end_lane() { is_masked(masks, k, @twins, @case(k)) }
}

spec fn is_masked(masks: Masks, lane: Lane, twins: Twins, case: Int) -> Bool {
  every minute in 0..minutes_per_day {
    masks.has(0, lane, minute) == twins.parent().is_defrosting(case, minute)
      and masks.has(1, lane, minute) == twins.child().is_defrosting(case, minute)
  }
}

spec fn is_free_from(masks: Masks, lane: Int) -> Bool {
  masks.row_count == 2 and every k in max(lane, 0)..lane_count {
    every minute in 0..minutes_per_day {
      not masks.has(0, k, minute) and not masks.has(1, k, minute)
    }
  }
}

spec fn are_alike_before(a: Masks, b: Masks, lane: Int) -> Bool {
  every k in 0..min(lane, lane_count) {
    every minute in 0..minutes_per_day {
      a.has(0, k, minute) == b.has(0, k, minute) and a.has(1, k, minute) == b.has(1, k, minute)
    }
  }
}

spec fn Patch.has_defrosting(self, masks: [PeriodMasks], period: Int) -> Bool {
  @fits() and masks.size == 2 and every k in @first_lane..@end_lane() {
    every minute in 0..demand_period {
      time = period * demand_period + minute
      has_lane(masks[0][minute], k) == @twins.parent().is_defrosting(@case(k), time)
        and has_lane(masks[1][minute], k) == @twins.child().is_defrosting(@case(k), time)
    }
  }
}

spec fn Patch.has_row(self, row: CaseRow, time: Int) -> Bool {
  @fits() and every k in @first_lane..@end_lane() {
    identical(row.lane(k), @twins.child().state(@case(k), time))
  }
}

// The lanes get the parent's shares, so they follow the child for as long as it would get the same.
spec fn Patch.has_pair(self, pair: [CaseRow; 2], time: Int) -> Bool {
  if @twins.share_alike(0, time) {
    @has_row(pair[1], time) and every k in @first_lane..@end_lane() {
      identical(pair[0].lane(k).heat, @twins.parent().state(@case(k), time).heat)
    }
  }
}

spec fn Patch.has_differences(self, differences: Row, time: Int) -> Bool {
  if @twins.share_alike(0, time) {
    @fits() and every k in @first_lane..@end_lane() {
      identical(
        differences[k],
        @twins.child().asked(@case(k), time) - @twins.parent().asked(@case(k), time),
      )
    }
  }
}

spec fn Patch.has_extra(self, extra: [Row], period: Int, minutes: Int) -> Bool {
  minutes <= extra.size and every minute in 0..minutes {
    @has_differences(extra[minute], period * demand_period + minute)
  }
}

spec fn Patch.has_history(self, history: [CaseRow]) -> Bool {
  every index in 0..history.size {
    @has_row(history[index], index * periods_per_checkpoint * demand_period)
  }
}

spec fn are_placed(patches: [Patch], layout: Layout, units: UnitRow, masks: Masks) -> Bool {
  masks.row_count == 2 and every j in 0..patches.size {
    patches[j].is_placed(layout, units, masks)
      and every i in 0..j { patches[i].end_lane() <= patches[j].first_lane }
  }
}

spec fn Patch.is_placed(self, layout: Layout, units: UnitRow, masks: Masks) -> Bool {
  opaque

  identical(@twins.layout, layout)
    and @twins.are_valid()
    and @has_unit_row(units)
    and @has_masks(masks)
}

// Each change adds this many ticks to a record's slack, which is more than it's rounded by.
const change_error = 1900

spec fn Runner.is_for(self, patch: Patch) -> Bool {
  (layout, scale) = (patch.twins.layout, patch.twins.layout.scale())
  @first_lane == patch.first_lane
    and @end_lane == patch.end_lane()
    and patch.fits()
    and patch.twins.are_valid()
    and @parent.is_of(layout, patch.twins.before)
    and spread.is_slack(layout, @slack)
    and scale.ticks(@slack) >= scale.ticks(@parent.slack) + change_error * patch.twins.cases.size
}

// The runner has the child's demand in the first few periods, in which no share was changed.
spec fn Runner.has_followed(self, patch: Patch, periods: Int) -> Bool {
  opaque

  twins = patch.twins
  @is_for(patch)
    and twins.share_alike(0, periods * demand_period)
    and @demand.size == periods
    and spread.are_estimates(twins.layout, twins.after, @demand, @slack)
    and @least_peak_kj <= twins.child().peak_kj(period_count)
}

spec fn Runner.is_at(self, patches: [Patch], periods: Int) -> Bool {
  @index < patches.size and @has_followed(patches[@index], periods)
}

spec fn is_running(runners: [Runner], index: Int) -> Bool {
  any runner in runners { runner.index == index }
}

// The verdict is true of this timetable.
pub spec fn Verdict.is_of(self, layout: Layout, timetable: [Times], bar: Bar) -> Bool {
  opaque

  match self {
    :missed => layout.model(timetable).misses(bar)
    :coupled => true
    :finished(trial) => trial.is_of(layout, timetable)
  }
}

// A runner's verdict is `missed` until it has another. Every other child has its true verdict.
spec fn are_settled(verdicts: [Verdict], runners: [Runner], patches: [Patch], bar: Bar) -> Bool {
  verdicts.size == patches.size and every index in 0..patches.size {
    twins = patches[index].twins
    verdicts[index] is :coupled
      or (verdicts[index] is :missed and (twins.child().misses(bar) or is_running(runners, index)))
  }
}

proof fn slack_grows(layout: Layout, slack: F32, changes: Int) {
  spec (scale, more) = (layout.scale(), 2.0 * F32(changes) * layout.rounding)

  require layout.can_run_apart,
    spread.is_slack(layout, slack),
    not (slack > 2.0 * layout.slack()),
    0 <= changes <= lane_count

  claim spread.is_slack(layout, slack + more)
  claim scale.ticks(slack + more) >= scale.ticks(slack) + change_error * changes

  layout.can_estimate()
  scale.multiplies(layout.slack())
  scale.keeps_order(slack, 2.0 * layout.slack())
  scale.counts(2 * changes, 2.0 * F32(changes))
  scale.adds(slack, more)
  if changes == 0 {
    prove more == 0.0
    prove slack <= slack + more
    scale.keeps_order(slack, slack + more)
  }
}

// A period in which the parent wasn't short.
proof fn pair_goes_on(
  patch: Patch,
  units: UnitRow,
  masks: [PeriodMasks],
  period: Int,
  before: [CaseRow; 2],
  after: [CaseRow; 2],
  extra: PeriodRows,
) {
  spec (twins, time) = (patch.twins, period * demand_period)
  spec setting = setting_at(twins.layout.plant, time)

  require twins.are_valid(),
    patch.has_unit_row(units),
    patch.has_defrosting(masks, period),
    period >= 0
  require twins.share_alike(0, time), patch.has_pair(before, time)
  require rows.stays_the_same(twins.layout.plant, period),
    twins.parent().keeps_up(time, time + demand_period)
  require apart.has_run_pair(units, setting, masks[0], masks[1], before, after, extra)

  claim patch.has_pair(after, time + demand_period), patch.has_extra(extra, period, demand_period)

  prove every minute in 0..demand_period {
    every k in patch.first_lane..patch.end_lane() {
      if twins.share_alike(0, time + minute) {
        identical(
          extra[minute][k],
          twins.child().asked(patch.case(k), time + minute)
            - twins.parent().asked(patch.case(k), time + minute),
        )
      }
    }
  } by {
    lane_goes_on(patch, units, masks, period, before, k, minute)
  }

  prove every k in patch.first_lane..patch.end_lane() {
    if twins.share_alike(0, time + demand_period) {
      identical(after[1].lane(k), twins.child().state(patch.case(k), time + demand_period))
        and identical(
          after[0].lane(k).heat,
          twins.parent().state(patch.case(k), time + demand_period).heat,
        )
    }
  } by {
    lane_goes_on(patch, units, masks, period, before, k, demand_period)
  }
}

proof fn lane_goes_on(
  patch: Patch,
  units: UnitRow,
  masks: [PeriodMasks],
  period: Int,
  before: [CaseRow; 2],
  lane: Lane,
  minute: Int,
) {
  spec (twins, time, case) = (patch.twins, period * demand_period, patch.case(lane))
  spec setting = setting_at(twins.layout.plant, time)

  require twins.are_valid(),
    patch.has_unit_row(units),
    patch.has_defrosting(masks, period),
    period >= 0
  require patch.first_lane <= lane < patch.end_lane(), 0 <= minute <= demand_period
  require twins.share_alike(0, time + minute), patch.has_pair(before, time)
  require rows.stays_the_same(twins.layout.plant, period),
    twins.parent().keeps_up(time, time + demand_period)

  spec first = Solo.of(units, Setting { ..setting, is_counted: false }, masks[0], before[0], lane)
  spec second = Solo.of(units, Setting { ..setting, is_counted: true }, masks[1], before[1], lane)
  claim first.is_sound(), second.is_sound()
  claim identical(first.state(minute).heat, twins.parent().state(case, time + minute).heat)
  claim identical(second.state(minute).heat, twins.child().state(case, time + minute).heat)
  claim if setting.is_counted {
    second.state(minute).minutes_over == twins.child().state(case, time + minute).minutes_over
  }

  claim if minute < demand_period {
    identical(first.asked(minute), twins.parent().asked(case, time + minute))
      and identical(second.asked(minute), twins.child().asked(case, time + minute))
  }

  apart.always_sound(twins.parent(), case, time)

  first.goes_as(twins.parent(), case, period, minute)
  second.goes_as(twins.child(), case, period, minute)
}

// The lanes get what the parent's cases got in this minute.
spec fn Patch.has_shares(self, demand: Row, time: Int) -> Bool {
  @fits() and every k in @first_lane..@end_lane() {
    identical(share_of(demand[k], @twins.layout.plant.capacity), @twins.parent().share(time))
  }
}

spec fn has_stepped_pair(
  units: UnitRow,
  setting: Setting,
  masks: [LaneMask; 2],
  share: Row,
  before: [CaseRow; 2],
  after: [CaseRow; 2],
  differences: Row,
) -> Bool {
  every k in 0..lane_count {
    (unit, first, second) = (units.in_lane(k), before[0].lane(k), before[1].lane(k))
    identical(after[0].lane(k), first.next(unit, setting, has_lane(masks[0], k), share[k]))
      and identical(after[1].lane(k), second.next(unit, setting, has_lane(masks[1], k), share[k]))
      and identical(
        differences[k],
        second.heat.asked(unit, has_lane(masks[1], k))
          - first.heat.asked(unit, has_lane(masks[0], k)),
      )
  }
}

proof fn pair_steps(
  patch: Patch,
  units: UnitRow,
  masks: [PeriodMasks],
  period: Int,
  minute: Int,
  demand: Row,
  share: Row,
  before: [CaseRow; 2],
  after: [CaseRow; 2],
  differences: Row,
) {
  spec (twins, time) = (patch.twins, period * demand_period + minute)

  require patch.has_unit_row(units),
    patch.has_defrosting(masks, period),
    period >= 0,
    0 <= minute < demand_period
  require patch.has_pair(before, time), patch.has_shares(demand, time)
  require every k in 0..lane_count {
    identical(share[k], share_of(demand[k], twins.layout.plant.capacity))
  }

  require has_stepped_pair(
    units,
    setting_at(twins.layout.plant, time),
    [masks[0][minute], masks[1][minute]],
    share,
    before,
    after,
    differences,
  )

  claim patch.has_pair(after, time + 1), patch.has_differences(differences, time)

  if twins.share_alike(0, time + 1) {
    prove twins.share_alike(0, time) and twins.share_alike_at(time)
    prove identical(twins.child().share(time), twins.parent().share(time))
    prove every k in patch.first_lane..patch.end_lane() {
      identical(after[1].lane(k), twins.child().state(patch.case(k), time + 1))
        and identical(after[0].lane(k).heat, twins.parent().state(patch.case(k), time + 1).heat)
    } by {
      twins.child().steps(patch.case(k), time)
      twins.parent().steps(patch.case(k), time)
    }
  }
}

// A parent's estimate, with the differences in some lanes added to it.
spec fn patched(estimate: F32, differences: Row, from: Int, to: Int) -> F32 {
  opaque

  require from >= 0, to <= lane_count
  decreases max(to - from, 0)
  claim if to <= from { identical(result, estimate) }

  if to <= from {
    estimate
  } else {
    patched(estimate, differences, from, to - 1) + differences[to - 1]
  }
}

spec fn is_patched(
  demand: Minutes,
  of_parent: Minutes,
  extra: PeriodRows,
  from: Int,
  to: Int,
) -> Bool {
  from >= 0
    and to <= lane_count
    and (if of_parent[demand_period] == 0.0 { demand[demand_period] == 0.0 })
    and every minute in 0..demand_period {
      identical(demand[minute], patched(of_parent[minute], extra[minute], from, to))
    }
}

// This is what a patch adds to the slack for.
proof fn patch_is_near(
  patch: Patch,
  estimate: F32,
  error: Int,
  differences: Row,
  time: Int,
  count: Int,
) {
  spec (twins, scale) = (patch.twins, patch.twins.layout.scale())
  spec sum = patched(estimate, differences, patch.first_lane, patch.first_lane + count)

  require twins.are_valid(), patch.fits(), 0 <= count <= twins.cases.size, error <= 400_000_000
  require twins.share_alike(0, time), patch.has_differences(differences, time)
  require scale.is_near(estimate, twins.exact(twins.before, time), error)
  decreases count

  claim scale.is_near(sum, twins.mixed(count, time), error + change_error * count)

  if count > 0 {
    spec (last, lane) = (count - 1, patch.first_lane + count - 1)
    spec (taken, given) =
      (twins.seating(twins.before).demands(time), twins.seating(twins.after).demands(time))
    patch_is_near(patch, estimate, error, differences, time, last)
    twins.mix(last, time)
    twins.bound(twins.before, time)
    twins.bound(twins.after, time)
    taken.is_part_of_all(last)
    given.is_part_of_all(last)
    prove identical(differences[lane], given.kj(last) - taken.kj(last))
    scale.subtracts(given.kj(last), taken.kj(last))
    scale.adds(patched(estimate, differences, patch.first_lane, lane), differences[lane])
  }
}

proof fn zeros_change_nothing(estimate: F32, differences: Row, from: Int, to: Int) {
  require 0 <= from <= to <= lane_count, every k in from..to { differences[k] == 0.0 }
  require not estimate.is_nan()
  decreases to - from
  claim patched(estimate, differences, from, to) == estimate
  claim if is_amount(estimate) {
    identical(patched(estimate, differences, from, to), estimate)
  }

  if from < to { zeros_change_nothing(estimate, differences, from, to - 1) }
}

proof fn same_amounts(a: F32, b: F32) {
  require is_amount(a), is_amount(b), a - b == 0.0
  claim identical(a, b)
}

// Either no changed case asks anything new, or both timetables are within capacity.
spec fn Runner.keeps_share(
  self,
  capacity: F32,
  of_parent: F32,
  estimate: F32,
  differences: Row,
) -> Bool {
  (@end_lane <= lane_count and every k in @first_lane..@end_lane { differences[k] == 0.0 })
    or (of_parent <= capacity
      and (estimate + @slack < capacity or not (estimate > capacity - @slack)))
}

proof fn minute_is_patched(
  runner: Runner,
  patch: Patch,
  of_parent: F32,
  estimate: F32,
  differences: Row,
  time: Int,
) {
  spec (twins, layout) = (patch.twins, patch.twins.layout)
  spec (scale, count) = (layout.scale(), twins.cases.size)

  require runner.is_for(patch),
    0 <= time < first_week_end,
    twins.share_alike(0, time),
    patch.has_differences(differences, time)
  require spread.is_estimate(layout, twins.before, of_parent, time, runner.parent.slack)
  require identical(estimate, patched(of_parent, differences, patch.first_lane, patch.end_lane()))
  require runner.keeps_share(layout.plant.capacity, of_parent, estimate, differences)

  claim twins.share_alike_at(time),
    spread.is_estimate(layout, twins.after, estimate, time, runner.slack)

  twins.have_been_in_step(time)
  twins.mix(count, time)
  patch_is_near(
    patch,
    of_parent,
    spread.allowed_error(layout, runner.parent.slack),
    differences,
    time,
    count,
  )
  prove scale.is_near(
    estimate,
    twins.exact(twins.after, time),
    spread.allowed_error(layout, runner.slack),
  )
  if every k in patch.first_lane..patch.end_lane() { differences[k] == 0.0 } {
    prove every i in 0..count {
      identical(
        twins.child().asked(twins.cases[i], time),
        twins.parent().asked(twins.cases[i], time),
      )
    } by {
      same_amounts(
        twins.child().asked(twins.cases[i], time),
        twins.parent().asked(twins.cases[i], time),
      )
    }

    twins.ask_alike(twins.size(), time)
    zeros_change_nothing(of_parent, differences, patch.first_lane, patch.end_lane())
  } else {
    is_within_capacity(layout, twins.after, estimate, runner.slack, time)
  }
}

proof fn is_within_capacity(
  layout: Layout,
  timetable: [Times],
  estimate: F32,
  slack: F32,
  time: Int,
) {
  spec (scale, capacity) = (layout.scale(), layout.plant.capacity)

  require layout.can_run_apart, spread.is_slack(layout, slack)
  require scale.is_near(
    estimate,
    layout.seating(timetable).demands(time).exact(),
    spread.allowed_error(layout, slack),
  )
  require estimate + slack < capacity or not (estimate > capacity - slack)

  claim estimate <= capacity, not layout.model(timetable).is_short(time)

  layout.bounds_demand(timetable, time)
  layout.has_room(estimate, slack)
  scale.adds(estimate, slack)
  if scale.fits(capacity) { scale.keeps_order(estimate + slack, capacity) }
  prove layout.can_supply(scale.ticks(estimate) + scale.ticks(slack) - 2000)
  layout.supplies(layout.model(timetable).demand(time))
}

spec fn Runner.keeps_shares(
  self,
  capacity: F32,
  of_parent: Minutes,
  demand: Minutes,
  extra: PeriodRows,
) -> Bool {
  every minute in 0..demand_period {
    @keeps_share(capacity, of_parent[minute], demand[minute], extra[minute])
  }
}

proof fn period_is_patched(
  runner: Runner,
  patch: Patch,
  of_parent: Minutes,
  demand: Minutes,
  extra: PeriodRows,
  period: Period,
  minutes: Int,
) {
  spec (twins, layout, time) = (patch.twins, patch.twins.layout, period * demand_period)

  require runner.is_for(patch),
    twins.share_alike(0, time),
    patch.has_extra(extra, period, demand_period)
  require spread.is_period(layout, twins.before, of_parent, period, runner.parent.slack)
  require is_patched(demand, of_parent, extra, patch.first_lane, patch.end_lane())
  require runner.keeps_shares(layout.plant.capacity, of_parent, demand, extra),
    0 <= minutes <= demand_period
  decreases minutes

  claim twins.share_alike(0, time + minutes)
  claim every minute in 0..minutes {
    spread.is_estimate(layout, twins.after, demand[minute], time + minute, runner.slack)
  }

  if minutes > 0 {
    spec last = minutes - 1
    period_is_patched(runner, patch, of_parent, demand, extra, period, last)
    minute_is_patched(runner, patch, of_parent[last], demand[last], extra[last], time + last)
  }
}

// The first few changes have the child's states, and the other seats the parent's.
spec fn is_mixed(twins: Twins, count: Int, row: Int, states: [CaseRow]) -> Bool {
  states.size == checkpoint_count and every index in 0..checkpoint_count {
    every k in 0..lane_count {
      case = twins.layout.seating(twins.before).case(lane_count * row + k)
      is_changed = any i in 0..min(count, twins.cases.size) { twins.cases[i] == case }
      model = if is_changed { twins.child() } else { twins.parent() }
      identical(
        states[index].lane(k),
        model.state(case, index * periods_per_checkpoint * demand_period),
      )
    }
  }
}

proof fn all_are_changed(twins: Twins, row: Int, states: [CaseRow]) {
  require twins.are_valid(),
    twins.share_alike(0, first_week_end),
    is_mixed(twins, twins.cases.size, row, states)
  claim spread.are_checkpoints(twins.layout.seating(twins.after), row, states, checkpoint_count)

  prove every index in 0..checkpoint_count {
    every k in 0..lane_count {
      case = twins.layout.seating(twins.after).case(lane_count * row + k)
      identical(
        states[index].lane(k),
        twins.child().state(case, index * periods_per_checkpoint * demand_period),
      )
    }
  } by {
    spec time = index * periods_per_checkpoint * demand_period
    twins.have_been_in_step(time)
    apart.spare_case_never_changes(twins.parent(), time)
    apart.spare_case_never_changes(twins.child(), time)
  }
}

spec fn has_lanes_of(
  states: [CaseRow],
  before: [CaseRow],
  lane: Lane,
  from: [CaseRow],
  from_lane: Lane,
  count: Int,
) -> Bool {
  states.size == before.size and count <= min(states.size, from.size) and every index in 0..count {
    every k in 0..lane_count {
      identical(
        states[index].lane(k),
        if k == lane { from[index].lane(from_lane) } else { before[index].lane(k) },
      )
    }
  }
}

proof fn one_more_is_changed(
  patch: Patch,
  count: Int,
  history: [CaseRow],
  row: Int,
  before: [CaseRow],
  after: [CaseRow],
) {
  spec twins = patch.twins

  require twins.are_valid(), patch.fits(), 0 <= count < twins.cases.size, row >= 0
  require history.size == checkpoint_count,
    patch.has_history(history),
    is_mixed(twins, count, row, before)
  require if row == twins.cases[count] / lane_count {
    has_lanes_of(
      after,
      before,
      twins.cases[count] % lane_count,
      history,
      patch.first_lane + count,
      before.size,
    )
  } else {
    identical(after, before)
  }

  claim is_mixed(twins, count + 1, row, after)
}

// The runner has come through the week with these changes.
spec fn Patch.has_changes(self, changes: [Change], first_lane: Int) -> Bool {
  @twins.are_valid()
    and @twins.share_alike(0, first_week_end)
    and @fits()
    and first_lane == @first_lane
    and changes.size == @twins.cases.size
    and every i in 0..changes.size { changes[i].case == @twins.cases[i] }
}

// The period's lanes have been run.
spec fn Patch.is_ready(
  self,
  period: Int,
  extra: PeriodRows,
  may_be_short: Bool,
  capacity: F32,
) -> Bool {
  time = period * demand_period
  @has_extra(extra, period, demand_period)
    and identical(capacity, @twins.layout.plant.capacity)
    and (may_be_short or @twins.parent().keeps_up(time, time + demand_period))
}
