// Simulates only the cases that a child changed, each in a lane, for several children at once.
//
// Cases affect each other only through the share that they get when the compressors are short. As
// long as the child is short in the same minutes as its parent, and by as much, its other cases do
// just what the parent's did. Its demand is then the parent's, plus what the changed cases ask with
// their new times, less what they asked with the old.
import cpu/simd512
import ./apart
import ./children { Candidate, Child, survivor_count }
import ./outcome { Bar, Outcome }
import ./plain { demand_period }
import ./plant { Unit }
import ./rows { CaseRow, Period, Setting, UnitRow, period_count, periods_per_day }
import ./vectors { PeriodRows, Row, lane_count, larger }
import ./layout { Layout }
import ./spread { Minutes, Record, Trial, periods_per_checkpoint }
import ./week { minutes_per_day }
import ./defrost_masks { Masks }

// `coupled` means that the child's other cases may be affected, so it needs a full simulation.
pub type Verdict = missed | coupled | finished(Trial)

// Says whether patching is likely to give a verdict other than `coupled`.
pub fn is_promising(parent: Candidate, child: Child) -> Bool {
  record = parent.record else return false
  if child.changes.size > lane_count or parent.outcome.minutes_short > 0 { return false }

  // All cases start up together, so most stores are short in the first minutes of the first Sunday.
  child.changes.all(change => {
    record.short_minutes.all(minute => {
      change.times.covers(minute % minutes_per_day)
        == parent.timetable[change.case].covers(minute % minutes_per_day)
    })
  })
}

// A child that's still in the running. Its changes have a range of lanes.
data Runner {
  index: Size,
  first_lane: Size,
  end_lane: Size,
  parent: read Record,
  slack: F32,
  demand: List<Minutes> = [],
  least_peak_kj: F32 = 0.0,
}

// The parents need records, and the children can have no more changes in all than there are lanes.
pub fn simulate_weeks(
  layout: Layout,
  parents: [Candidate],
  children: [Child],
  bar: Bar,
) -> List<Verdict> {
  require layout.can_run_apart, children.sum(child => child.changes.size) <= lane_count

  var units = List<Unit>(), masks = Masks.new(2), runners = List<Runner>()
  for index, child in children {
    parent = parents[child.parent]
    record = parent.record else panic("a parent has no record")

    // Each change takes a subtraction and an addition.
    slack = record.slack + 2.0 * F32(child.changes.size) * layout.rounding
    runners.push(Runner {
      index,
      first_lane: units.size,
      end_lane: units.size + child.changes.size,
      parent: record,
      slack,
    })

    for change in child.changes {
      masks.toggle(0, units.size, parent.timetable[change.case])
      masks.toggle(1, units.size, change.times)
      units.push(layout.plant.units[change.case])
    }
  }

  var verdicts = List.filled(children.size, Verdict.missed)
  history = run_week(layout, UnitRow.of(units), masks, bar, edit runners, edit verdicts)

  // Only the best few can survive, and the others' records would take much of the memory.
  runners.sort_by(runner => runner.least_peak_kj)
  for rank, runner in take runners {
    index = runner.index
    verdicts[index] = finish(layout, parents, children[index], runner, history, bar)
    if rank >= survivor_count and edit verdicts[index] is :finished(trial) { trial.record = none }
  }

  verdicts
}

// Drops each runner that misses the bar or is coupled. Returns the changed cases, under their new
// times, at each checkpoint and then at the end of the week.
fn run_week(
  layout: Layout,
  units: UnitRow,
  masks: Masks,
  bar: Bar,
  edit runners: List<Runner>,
  edit verdicts: [Verdict],
) -> List<CaseRow> {
  for edit runner in runners { runner.demand.reserve(period_count) }
  last_short = runners.map(runner => runner.parent.short_minutes.last() else -1).max() else -1
  var pair = [CaseRow.at_start(units); 2], history = List<CaseRow>()
  var extra = [[F32(0); lane_count]; demand_period]
  for period in 0..period_count {
    if runners.is_empty() { break }
    if period % periods_per_checkpoint == 0 { history.push(pair[1]) }

    may_be_short = period * demand_period <= last_short
    if may_be_short or not layout.is_steady[period] {
      run_with_shares(layout, units, masks, period, runners, edit pair, edit extra)
    } else {
      apart.run_pair(
        units,
        Setting.of(layout.plant, period, 0),
        masks.during(period),
        edit pair,
        edit extra,
      )
    }

    follow(edit runners, period, extra, may_be_short, layout.plant.capacity, bar, edit verdicts)
  }

  history.push(pair[1])
  history
}

// Works out each runner's demand in the period, and drops it if that settles its verdict.
simd fn follow(
  edit runners: List<Runner>,
  period: Period,
  extra: PeriodRows,
  may_be_short: Bool,
  capacity: F32,
  bar: Bar,
  edit verdicts: [Verdict],
) {
  simd512.enable()
  var by_lane = [[F32(0); lane_count]; lane_count]
  vectors.transpose(extra, edit by_lane)
  for at in reverse 0..runners.size {
    edit runner = runners[at]
    var demand = copy runner.parent.demand[period]
    for lane in runner.first_lane..runner.end_lane {
      for minute in 0..demand_period + 1 { demand[minute] += by_lane[lane][minute] }
    }

    runner.demand.push(demand)
    if period >= periods_per_day {
      least_kj = spread.estimated_kj(demand) - spread.period_slack(runner.slack)
      runner.least_peak_kj = larger(least_kj, runner.least_peak_kj)
    }

    is_ample = not may_be_short and spread.is_ample(demand, runner.slack, capacity)
    if not is_ample and not keeps_shares(runner, period, extra, capacity) {
      verdicts[runner.index] = :coupled
      _ = runners.swap_remove(at)
    } else if bar.is_missed_by(0, runner.least_peak_kj) {
      _ = runners.swap_remove(at)
    }
  }
}

// Runs a period in which each lane gets the share that the parent's cases got.
simd fn run_with_shares(
  layout: Layout,
  units: UnitRow,
  masks: Masks,
  period: Period,
  runners: [Runner],
  edit pair: [CaseRow; 2],
  edit extra: [Row],
) {
  simd512.enable()
  defrosting = masks.during(period)
  for minute in 0..extra.size {
    var demand = [F32(0); lane_count], asked = [[F32(0); lane_count]; 2]
    for runner in runners {
      demand[runner.first_lane..runner.end_lane].fill(runner.parent.demand[period][minute])
    }

    share = rows.shares(demand, layout.plant.capacity)
    for row, edit case in pair {
      case.add_asked(units, defrosting[row][minute], edit asked[row])
      case.step_with_share(
        units,
        Setting.of(layout.plant, period, minute),
        defrosting[row][minute],
        share,
      )
    }

    for k in 0..lane_count { extra[minute][k] = asked[1][k] - asked[0][k] }
  }
}

// Says whether each minute's share is sure to be the parent's: either the changed cases asked just
// what they did before, or both timetables are within capacity.
fn keeps_shares(runner: Runner, period: Period, extra: PeriodRows, capacity: F32) -> Bool {
  for minute, differences in extra {
    is_unchanged = differences[runner.first_lane..runner.end_lane].all(kj => kj == 0.0)
    is_ample = runner.parent.demand[period][minute] <= capacity
      and runner.demand[period][minute] + runner.slack < capacity
    if not is_unchanged and not is_ample { return false }
  }

  true
}

// Puts a child's lanes into its parent's figures.
fn finish(
  layout: Layout,
  parents: [Candidate],
  child: Child,
  take runner: Runner,
  history: [CaseRow],
  bar: Bar,
) -> Verdict {
  parent = parents[child.parent]
  var minutes_over = copy parent.outcome.minutes_over
  for at, change in child.changes {
    minutes_over[change.case] = Int(history[history.size - 1].minutes_over[runner.first_lane + at])
  }

  if bar.is_missed_by(minutes_over.sum(), runner.least_peak_kj) { return :missed }

  var checkpoints = copy runner.parent.checkpoints
  for at, change in child.changes {
    checkpoints[change.case / lane_count].edit_value((edit row) => {
      for index, edit case in row {
        case.copy_lane(change.case % lane_count, history[index], runner.first_lane + at)
      }
    })
  }

  record = Record {
    masks: child.masks(proof_only(layout), parents),
    slack: runner.slack,
    short_minutes: runner.parent.short_minutes,
    checkpoints,
    demand: take runner.demand,
  }

  peak_kj = spread.exact_peak(layout, record, proof_only(child.timetable(parents)))
  :finished(Trial {
    outcome: Outcome { minutes_over, peak_kj, minutes_short: parent.outcome.minutes_short },
    record,
  })
}
