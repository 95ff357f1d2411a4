// Simulates only the cases that a child changed, each in a lane, for several children at once.
//
// Cases affect each other only through the share that they get when the compressors are short. As
// long as the child is short in the same minutes as its parent, and by as much, its other cases do
// just what the parent's did. Its demand is then the parent's, plus what the changed cases ask with
// their new times, less what they asked with the old.
part proofs/patch

import cpu/simd512
import ./apart { Solo }
import ./children { ConditionRun, Child, survivor_count }
import ./defrost_masks { Masks }
import ./defrosts { Change, Times }
import ./layout { Layout }
import ./model { first_week_end, is_amount, setting_at, share_of }
import ./outcome { Bar, Outcome }
import ./plain { demand_period }
import ./plant { Unit }
import ./rows { CaseRow, Period, PeriodMasks, Setting, UnitRow, period_count, periods_per_day }
import ./spread { Minutes, Record, Trial, checkpoint_count, periods_per_checkpoint }
import ./twins { Twins }
import ./vectors { Lane, LaneMask, PeriodRows, Row, has_lane, lane_count, larger }
import ./week { minutes_per_day }

// `coupled` means that the child's other cases may be affected, so it needs a full simulation.
pub type Verdict = missed | coupled | finished(Trial)

// Says whether patching is likely to give a verdict other than `coupled`.
pub fn is_promising(parent: ConditionRun, child: Child) -> Bool {
  record = parent.record else return false
  if child.changes.size > lane_count or parent.outcome.minutes_short > 0 { return false }

  // All cases start up together, so most stores are short in the first minutes of the first Sunday.
  child.changes.all(change => {
    record.short_minutes.all(minute => {
      change.times.covers(minute % minutes_per_day)
        == parent.timetable[change.case].covers(minute % minutes_per_day)
    })
  })
}

// A child that's still in the running. Its changes have a range of lanes.
data Runner {
  index: Size,
  first_lane: Size,
  end_lane: Size,
  parent: read Record,
  slack: F32,
  demand: List<Minutes> = [],
  least_peak_kj: F32 = 0.0,
}

// The parents need records, and the children can have no more changes in all than there are lanes.
pub fn simulate_first_week(
  layout: Layout,
  parents: [ConditionRun],
  children: [Child],
  bar: Bar,
) -> List<Verdict> {
  require layout.can_run_apart, children.sum(child => child.changes.size) <= lane_count
  proved require every child in children { child.is_of(parents) }
  proved require every parent in parents { parent.is_true(layout) and not parent.is_worn(layout) }
  claim result.size == children.size
  claim every i in 0..children.size { result[i].is_of(layout, children[i].times(parents), bar) }

  spec var patches = List<Patch>()
  var units = List<Unit>(), masks = Masks.new(2), runners = List<Runner>()
  for index, child in children {
    invariant patches.size == index,
      runners.size == index,
      units.size <= lane_count,
      is_free_from(masks, units.size)
    invariant every j in 0..index {
      identical(patches[j].twins, twins_of(layout, parents, children[j]))
        and runners[j].index == j
        and runners[j].has_followed(patches[j], 0)
    }

    invariant every j in 0..index {
      patches[j].has_units(units)
        and patches[j].has_masks(masks)
        and every i in 0..j { patches[i].end_lane() <= patches[j].first_lane }
    }

    spec patch = Patch { twins: twins_of(layout, parents, child), first_lane: units.size }
    proof twins_are_valid(layout, parents, child)
    first_lane = units.size
    add_lanes(
      edit units,
      edit masks,
      layout,
      parents[child.parent].timetable,
      child.changes,
      proof_only(patch),
    )
    runners.push(
      Runner.of(index, first_lane, units.size, parents[child.parent], layout, proof_only(patch))
    )
    spec patches = patches + [patch]
  }

  unit_row = UnitRow.of(units)
  prove every j in 0..patches.size { patches[j].is_placed(layout, unit_row, masks) } by {
    twins_are_valid(layout, parents, children[j])
    unfold patches[j].is_placed(layout, unit_row, masks)
  }

  prove every j in 0..patches.size { runners[j].index == j and is_running(runners, j) }

  var verdicts = List.filled(children.size, Verdict.missed)
  history = run_week(layout, unit_row, masks, bar, edit runners, edit verdicts, proof_only(patches))

  // Only the best few can survive, and the others' records would take much of the memory.
  runners.sort_by(runner => runner.least_peak_kj)
  spec ranked = runners

  prove every runner in ranked {
    runner.is_at(patches, period_count) and is_running(ranked, runner.index)
  }

  for rank, runner in take runners {
    invariant every j in 0..children.size {
      verdicts[j].is_of(layout, children[j].times(parents), bar)
        or any later in rank..ranked.size { ranked[later].index == j }
    }

    index = runner.index
    is_kept = rank < survivor_count
    verdicts[index] = finish(
      layout,
      parents,
      children[index],
      runner,
      history,
      bar,
      is_kept,
      proof_only(patches[index]),
    )
  }

  verdicts
}

fn Runner.of(
  index: Size,
  first_lane: Size,
  end_lane: Size,
  parent: ConditionRun,
  layout: Layout,
  patch: ProofOnly<Patch>,
) -> Runner {
  proved require patch.fits(),
    patch.twins.are_valid(),
    first_lane == patch.first_lane,
    end_lane == patch.end_lane()
  proved require identical(patch.twins.layout, layout),
    identical(patch.twins.before, parent.timetable)
  proved require parent.is_true(layout), not parent.is_worn(layout)
  claim result.index == index, result.has_followed(patch, 0)

  record = parent.record else panic("a parent has no record")
  proof slack_grows(layout, record.slack, end_lane - first_lane)

  // Each change takes a subtraction and an addition.
  slack = record.slack + 2.0 * F32(end_lane - first_lane) * layout.rounding
  runner = Runner { index, first_lane, end_lane, parent: record, slack }
  runner
}

// Gives each changed case the next lane.
fn add_lanes(
  edit units: List<Unit>,
  edit masks: Masks,
  layout: Layout,
  timetable: [Times],
  changes: [Change],
  patch: ProofOnly<Patch>,
) {
  spec twins = patch.twins
  proved require patch.first_lane == units.size,
    units.size <= lane_count,
    is_free_from(masks, units.size)
  proved require twins.are_valid(),
    identical(twins.layout, layout),
    identical(twins.before, timetable),
    twins.cases.size == changes.size
  proved require every i in 0..changes.size {
    twins.cases[i] == changes[i].case and identical(twins.after[twins.cases[i]], changes[i].times)
  }

  claim units.size == patch.end_lane(),
    patch.has_units(units),
    patch.has_masks(masks),
    is_free_from(masks, units.size)
  claim every k in 0..patch.first_lane { identical(units[k], (old units)[k]) }
  claim are_alike_before(masks, old masks, patch.first_lane)

  for done, change in changes {
    invariant units.size == patch.first_lane + done,
      units.size <= lane_count,
      is_free_from(masks, units.size)
    invariant every k in 0..patch.first_lane { identical(units[k], (old units)[k]) }
    invariant are_alike_before(masks, old masks, patch.first_lane)
    invariant every k in patch.first_lane..units.size {
      identical(units[k], twins.child().unit(patch.case(k)))
        and is_masked(masks, k, twins, patch.case(k))
    }

    masks.toggle(0, units.size, timetable[change.case])
    masks.toggle(1, units.size, change.times)
    units.push(layout.plant.units[change.case])
  }
}

// Drops each runner that misses the bar or is coupled. Returns the changed cases, under their new
// times, at each checkpoint and then at the end of the week.
fn run_week(
  layout: Layout,
  units: UnitRow,
  masks: Masks,
  bar: Bar,
  edit runners: List<Runner>,
  edit verdicts: [Verdict],
  patches: ProofOnly<List<Patch>>,
) -> List<CaseRow> {
  proved require are_placed(patches, layout, units, masks),
    are_settled(verdicts, runners, patches, bar)
  proved require every runner in runners { runner.is_at(patches, 0) }
  claim are_settled(verdicts, runners, patches, bar)
  claim every runner in runners {
    runner.is_at(patches, period_count)
      and result.size == checkpoint_count
      and patches[runner.index].has_history(result)
  }

  last_short = last_short_of(runners, patches)
  var pair = [CaseRow.at_start(units); 2], history = List<CaseRow>()
  var extra = [[F32(0); lane_count]; demand_period]
  prove every patch in patches { patch.has_pair(pair, 0) }

  for period in 0..period_count {
    spec time = period * demand_period

    invariant are_settled(verdicts, runners, patches, bar),
      history.size == period.ceil_div(periods_per_checkpoint)
    invariant every runner in runners { runner.is_at(patches, period) }
    invariant every index in 0..patches.size {
      patch = patches[index]
      if is_running(runners, index) {
        patch.has_pair(pair, time)
          and patch.has_history(history)
          and patch.twins.parent().keeps_up(last_short + 1, first_week_end)
      }
    }

    if runners.is_empty() { return history }
    prove every runner in runners { patches[runner.index].twins.share_alike(0, time) }

    if period % periods_per_checkpoint == 0 { history.push(pair[1]) }

    may_be_short = period * demand_period <= last_short
    run_period(layout, units, masks, period, may_be_short, runners, edit pair, edit extra, patches)

    follow(
      edit runners,
      period,
      extra,
      may_be_short,
      layout.plant.capacity,
      bar,
      edit verdicts,
      patches,
    )
  }

  prove every runner in runners {
    patches[runner.index].twins.share_alike(0, first_week_end) and is_running(runners, runner.index)
  }

  history.push(pair[1])
  history
}

// The last minute in which any of the parents was short, or -1.
fn last_short_of(runners: [Runner], patches: ProofOnly<List<Patch>>) -> Int {
  proved require every runner in runners { runner.is_at(patches, 0) }
  claim every runner in runners {
    patches[runner.index].twins.parent().keeps_up(result + 1, first_week_end)
  }

  var last = -1
  for done, runner in runners {
    invariant last >= -1,
      every i in 0..done {
        patches[runners[i].index].twins.parent().keeps_up(last + 1, first_week_end)
      }

    spec twins = patches[runner.index].twins
    proof unfold runner.has_followed(patches[runner.index], 0)
    proof unfold runner.parent.is_of(twins.layout, twins.before)
    last = max(last, runner.parent.short_minutes.last() else -1)
  }

  last
}

inline fn run_period(
  layout: Layout,
  units: UnitRow,
  masks: Masks,
  period: Period,
  may_be_short: Bool,
  runners: [Runner],
  edit pair: [CaseRow; 2],
  edit extra: PeriodRows,
  patches: ProofOnly<List<Patch>>,
) {
  spec time = period * demand_period
  proved require are_placed(patches, layout, units, masks)
  proved require every runner in runners {
    runner.is_at(patches, period)
      and patches[runner.index].has_pair(pair, time)
      and (may_be_short
        or patches[runner.index].twins.parent().keeps_up(time, time + demand_period))
  }

  claim every runner in runners {
    patches[runner.index].has_pair(pair, time + demand_period)
      and patches[runner.index].has_extra(extra, period, demand_period)
  }

  defrosting = masks.during(period)
  prove every patch in patches {
    identical(patch.twins.layout, layout)
      and patch.has_unit_row(units)
      and patch.has_defrosting(defrosting, period)
  }

  if may_be_short or not layout.is_steady[period] {
    run_with_shares(layout, units, defrosting, period, runners, edit pair, edit extra, patches)
  } else {
    apart.run_pair(units, Setting.of(layout.plant, period, 0), defrosting, edit pair, edit extra)
    prove every runner in runners {
      patches[runner.index].has_pair(pair, time + demand_period)
        and patches[runner.index].has_extra(extra, period, demand_period)
    } by {
      pair_goes_on(patches[runner.index], units, defrosting, period, old pair, pair, extra)
    }
  }
}

// Works out each runner's demand in the period, and drops it if that settles its verdict.
simd fn follow(
  edit runners: List<Runner>,
  period: Period,
  extra: PeriodRows,
  may_be_short: Bool,
  capacity: F32,
  bar: Bar,
  edit verdicts: [Verdict],
  patches: ProofOnly<List<Patch>>,
) {
  proved require are_settled(verdicts, runners, patches, bar)
  proved require every runner in runners {
    runner.is_at(patches, period)
      and patches[runner.index].is_ready(period, extra, may_be_short, capacity)
  }

  claim are_settled(verdicts, runners, patches, bar)
  claim every runner in runners {
    runner.is_at(patches, period + 1) and is_running(old runners, runner.index)
  }

  simd512.enable()
  var by_lane = [[F32(0); lane_count]; lane_count]
  vectors.transpose(extra, edit by_lane)
  for at in reverse 0..runners.size {
    invariant every i in 0..at { identical(runners[i], (old runners)[i]) }

    index = runners[at].index
    keeps_shares =
      runners[at].follow(period, extra, by_lane, may_be_short, capacity, proof_only(patches[index]))
    if not keeps_shares {
      verdicts[index] = :coupled
      drop(edit runners, at)
    } else if bar.is_missed_by(0, runners[at].least_peak_kj) {
      // Its peak so far is the true child's, even if it would be coupled later in the week.
      prove patches[index].twins.child().misses(bar)
      drop(edit runners, at)
    }
  }
}

inline fn drop(edit runners: List<Runner>, at: Size) {
  require at < runners.size
  spec before = old runners
  claim runners.size == before.size - 1
  claim every i in 0..runners.size {
    identical(runners[i], before[if i == at { runners.size } else { i }])
  }

  claim every index: Size {
    if is_running(before, index) and index != before[at].index { is_running(runners, index) }
  }

  _ = runners.swap_remove(at)
}

// Adds the period's demand, and says whether each minute's share is sure to be the parent's.
inline fn Runner.follow(
  edit self,
  period: Period,
  extra: PeriodRows,
  by_lane: [Row; lane_count],
  may_be_short: Bool,
  capacity: F32,
  patch: ProofOnly<Patch>,
) -> Bool {
  proved require @has_followed(patch, period), patch.is_ready(period, extra, may_be_short, capacity)
  proved require vectors.is_transposed(extra, by_lane)
  claim @index == old @index
  claim if result { @has_followed(patch, period + 1) }

  spec twins = patch.twins
  spec layout = twins.layout
  of_parent = @parent.demand[period]
  proof unfold spread.is_period(layout, twins.before, of_parent, period, @parent.slack)
  demand = with_differences(of_parent, by_lane, @first_lane, @end_lane, proof_only(extra))

  is_ample = not may_be_short and spread.is_ample(demand, @slack, capacity)
  if not is_ample and not keeps_shares(self, of_parent, demand, extra, capacity) { return false }

  prove if not may_be_short {
    every minute in 0..demand_period { of_parent[minute] <= capacity }
  }

  proof period_is_patched(self, patch, of_parent, demand, extra, period, demand_period)
  proof spread.period_is_near(layout, twins.after, demand, period, @slack)
  if period == 0 { @demand.reserve(period_count) }
  @demand.push(demand)
  if period >= periods_per_day {
    proof twins.child().peak_is_highest(period, period_count)
    @least_peak_kj =
      larger(spread.estimated_kj(demand) - spread.period_slack(@slack), @least_peak_kj)
  }

  true
}

inline fn with_differences(
  of_parent: Minutes,
  by_lane: [Row; lane_count],
  from: Size,
  to: Size,
  extra: ProofOnly<PeriodRows>,
) -> Minutes {
  proved require from <= to <= lane_count, vectors.is_transposed(extra, by_lane)
  claim is_patched(result, of_parent, extra, from, to)

  var demand = copy of_parent
  for lane in from..to {
    for minute in 0..demand_period + 1 { demand[minute] += by_lane[lane][minute] }
  }

  demand
}

// Runs a period in which each lane gets the share that the parent's cases got.
simd fn run_with_shares(
  layout: Layout,
  units: UnitRow,
  defrosting: [PeriodMasks],
  period: Period,
  runners: [Runner],
  edit pair: [CaseRow; 2],
  edit extra: [Row],
  patches: ProofOnly<List<Patch>>,
) {
  spec time = period * demand_period
  proved require extra.size == demand_period
  proved require every j in 0..patches.size {
    identical(patches[j].twins.layout, layout)
      and patches[j].has_unit_row(units)
      and patches[j].has_defrosting(defrosting, period)
      and every i in 0..j { patches[i].end_lane() <= patches[j].first_lane }
  }

  proved require every runner in runners {
    runner.is_at(patches, period) and patches[runner.index].has_pair(pair, time)
  }

  claim every runner in runners {
    patches[runner.index].has_pair(pair, time + demand_period)
      and patches[runner.index].has_extra(extra, period, demand_period)
  }

  simd512.enable()
  for minute in 0..extra.size {
    invariant every runner in runners {
      patches[runner.index].has_pair(pair, time + minute)
        and patches[runner.index].has_extra(extra, period, minute)
    }

    spec before = pair
    demand = parents_demand(runners, period, minute, patches)
    share = rows.shares(demand, layout.plant.capacity)
    setting = Setting.of(layout.plant, period, minute)
    differences =
      step_pair(units, setting, [defrosting[0][minute], defrosting[1][minute]], share, edit pair)
    prove every runner in runners {
      patches[runner.index].has_pair(pair, time + minute + 1)
        and patches[runner.index].has_differences(differences, time + minute)
    } by {
      pair_steps(
        patches[runner.index],
        units,
        defrosting,
        period,
        minute,
        demand,
        share,
        before,
        pair,
        differences,
      )
    }

    extra[minute] = differences
  }
}

// Each runner's lanes get its parent's demand in the minute.
inline fn parents_demand(
  runners: [Runner],
  period: Period,
  minute: Int,
  patches: ProofOnly<List<Patch>>,
) -> Row {
  spec time = period * demand_period + minute
  proved require 0 <= minute < demand_period,
    every runner in runners { runner.is_at(patches, period) }
  proved require every j in 0..patches.size {
    every i in 0..j { patches[i].end_lane() <= patches[j].first_lane }
  }

  claim every runner in runners { patches[runner.index].has_shares(result, time) }

  var demand = [F32(0); lane_count]
  for runner in runners {
    spec twins = patches[runner.index].twins
    proof unfold runner.has_followed(patches[runner.index], period)
    proof unfold runner.parent.is_of(twins.layout, twins.before)
    proof unfold spread.is_period(
      twins.layout,
      twins.before,
      runner.parent.demand[period],
      period,
      runner.parent.slack,
    )
    kj = runner.parent.demand[period][minute]
    demand[runner.first_lane..runner.end_lane].fill(kj)
  }

  demand
}

// Runs a minute of both rows, and returns what the second asked beyond the first.
inline fn step_pair(
  units: UnitRow,
  setting: Setting,
  defrosting: [LaneMask; 2],
  share: Row,
  edit pair: [CaseRow; 2],
) -> Row {
  claim has_stepped_pair(units, setting, defrosting, share, old pair, pair, result)

  var less = [F32(0); lane_count], more = [F32(0); lane_count]
  pair[0].add_asked(units, defrosting[0], edit less)
  pair[1].add_asked(units, defrosting[1], edit more)
  prove every k in 0..lane_count {
    identical(less[k], pair[0].lane(k).heat.asked(units.in_lane(k), has_lane(defrosting[0], k)))
      and identical(
        more[k],
        pair[1].lane(k).heat.asked(units.in_lane(k), has_lane(defrosting[1], k)),
      )
  } by {
    model.amounts_add_up(
      0.0,
      pair[0].lane(k).heat.asked(units.in_lane(k), has_lane(defrosting[0], k)),
    )
  }

  pair[0].step_with_share(units, setting, defrosting[0], share)
  pair[1].step_with_share(units, setting, defrosting[1], share)
  for k in 0..lane_count { more[k] -= less[k] }
  more
}

// Says whether each minute's share is sure to be the parent's: either the changed cases asked just
// what they did before, or both timetables are within capacity.
fn keeps_shares(
  runner: Runner,
  of_parent: Minutes,
  demand: Minutes,
  extra: PeriodRows,
  capacity: F32,
) -> Bool {
  claim if result { runner.keeps_shares(capacity, of_parent, demand, extra) }

  for minute, differences in extra {
    is_unchanged = differences[runner.first_lane..runner.end_lane].all(kj => kj == 0.0)
    is_ample = of_parent[minute] <= capacity and demand[minute] + runner.slack < capacity
    if not is_unchanged and not is_ample { return false }
  }

  true
}

// Puts a child's lanes into its parent's figures.
fn finish(
  layout: Layout,
  parents: [ConditionRun],
  child: Child,
  take runner: Runner,
  history: [CaseRow],
  bar: Bar,
  keeps_record: Bool,
  patch: ProofOnly<Patch>,
) -> Verdict {
  spec twins = patch.twins
  proved require child.is_of(parents),
    parents[child.parent].is_true(layout),
    identical(twins, twins_of(layout, parents, child))
  proved require runner.has_followed(patch, period_count),
    history.size == checkpoint_count,
    patch.has_history(history)
  claim result.is_of(layout, twins.after, bar)

  proof twins.are_short_alike(first_week_end)
  parent = parents[child.parent]
  minutes_over = patched_minutes_over(
    parent.outcome,
    child.changes,
    history[history.size - 1],
    runner.first_lane,
    patch,
  )
  if bar.is_missed_by(minutes_over.sum(), runner.least_peak_kj) { return :missed }

  record = Record {
    masks: child.masks(proof_only(layout), parents),
    slack: runner.slack,
    short_minutes: runner.parent.short_minutes,
    checkpoints: patched_checkpoints(
      runner.parent, child.changes, history, runner.first_lane, patch,
    ),
    demand: take runner.demand,
  }

  peak_kj = spread.exact_peak(layout, record, proof_only(twins.after))
  :finished(Trial {
    outcome: Outcome { minutes_over, peak_kj, minutes_short: parent.outcome.minutes_short },
    record: if keeps_record { record } else { none },
  })
}

fn patched_minutes_over(
  of_parent: Outcome,
  changes: [Change],
  last: CaseRow,
  first_lane: Size,
  patch: ProofOnly<Patch>,
) -> List<Int> {
  spec twins = patch.twins
  proved require patch.has_changes(changes, first_lane),
    patch.has_row(last, first_week_end),
    twins.parent().has_first_week_outcome(of_parent)
  claim result.size == twins.size()
  claim every case in 0..result.size {
    result[case] == twins.child().state(case, first_week_end).minutes_over
  }

  proof twins.have_been_in_step(first_week_end)
  var minutes_over = copy of_parent.minutes_over
  for at, change in changes {
    invariant every case in 0..twins.size() {
      minutes_over[case] == twins.child().state(case, first_week_end).minutes_over
        or any later in at..changes.size { twins.cases[later] == case }
    }

    minutes_over[change.case] = Int(last.minutes_over[first_lane + at])
  }

  minutes_over
}

fn patched_checkpoints(
  of_parent: Record,
  changes: [Change],
  history: [CaseRow],
  first_lane: Size,
  patch: ProofOnly<Patch>,
) -> List<Frozen<List<CaseRow>>> {
  spec twins = patch.twins
  proved require patch.has_changes(changes, first_lane),
    history.size == checkpoint_count,
    patch.has_history(history)
  proved require of_parent.is_of(twins.layout, twins.before)
  claim result.size == twins.layout.units.size
  claim every row in 0..result.size {
    spread.are_checkpoints(
      twins.layout.seating(twins.after),
      row,
      result[row].value,
      checkpoint_count,
    )
  }

  var checkpoints = copy of_parent.checkpoints
  for at, change in changes {
    invariant every row in 0..checkpoints.size { is_mixed(twins, at, row, checkpoints[row].value) }

    spec before = checkpoints
    (changed_row, lane) = (change.case / lane_count, change.case % lane_count)
    checkpoints[changed_row].edit_value(
      (edit states) => copy_lanes(edit states, lane, history, first_lane + at)
    )
    prove every row in 0..checkpoints.size {
      is_mixed(twins, at + 1, row, checkpoints[row].value)
    } by {
      one_more_is_changed(patch, at, history, row, before[row].value, checkpoints[row].value)
    }
  }

  prove every row in 0..checkpoints.size {
    spread.are_checkpoints(
      twins.layout.seating(twins.after),
      row,
      checkpoints[row].value,
      checkpoint_count,
    )
  } by {
    all_are_changed(twins, row, checkpoints[row].value)
  }

  checkpoints
}

fn copy_lanes(edit states: [CaseRow], lane: Lane, from: [CaseRow], from_lane: Lane) {
  require from.size == states.size
  claim has_lanes_of(states, old states, lane, from, from_lane, states.size)

  for index in 0..states.size { states[index].copy_lane(lane, from[index], from_lane) }
}
