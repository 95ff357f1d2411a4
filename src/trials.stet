// Finds out how a round's children would do, with as little simulation as gives exact answers.
// The choices here only decide how long that takes.
part proofs/trials

import parallel
import ./children { ConditionRun, Child, are_family, survivor_count }
import ./defrosts { Times }
import ./lanes
import ./model { Model, first_week_end }
import ./outcome { Bar }
import ./patch
import ./vectors { lane_count }
import ./sieve
import ./layout { Layout }
import ./spread { Trial }

pub type Method = batches | patches | sieves

// A shortcut needs enough cases to fill the lanes. Timed on stores of 4 to 64 cases, these are the
// sizes from which each beats batches.
const fewest_cases_to_patch = 12
const fewest_cases_to_sieve = 48

// A child that changes a shortage has to be run in full, by itself, and if that's common a batch is
// faster. These are rough limits on how likely it is. The minutes are of a parent's first week.
const most_minutes_short_to_patch = 300
const most_mean_changes_to_patch = 4

// Each shortage can put every case out of step with its parent for days, and a sieve only skips the
// cases that are in step. So it needs far fewer shortages than a patch does.
const most_minutes_short_to_sieve = 20

pub fn best_method(
  layout: Layout,
  parents: [ConditionRun],
  children: [Child],
  bar: Bar,
  is_only_condition: Bool,
) -> Method {
  claim result is :batches or layout.can_run_apart
  claim is_only_condition or result is not :sieves

  case_count = layout.plant.units.size
  minutes_short = parents.map(parent => parent.outcome.minutes_short).max() else 0

  if case_count < fewest_cases_to_patch or not layout.can_run_apart { return :batches }

  // Once all survivors are safe, most children miss the bar by Monday noon.
  if bar.minutes_over == 0 {
    return if minutes_short <= most_minutes_short_to_patch { :patches } else { :batches }
  }

  // The more cases are warm, the more each child changes, and the likelier it changes a shortage.
  change_count = children.sum(child => child.changes.size)
  if change_count <= most_mean_changes_to_patch * children.size and minutes_short == 0 {
    return :patches
  }

  // A sieve drops a child that four others beat, but in another condition it might beat them.
  if not is_only_condition { return :batches }

  is_large = case_count >= fewest_cases_to_sieve
  if is_large and minutes_short <= most_minutes_short_to_sieve { :sieves } else { :batches }
}

// Each trial has the plain simulation's figures for that very child's timetable. A child has none
// only if it can't survive.
pub spec fn are_trials_of(
  trials: [Trial?],
  layout: Layout,
  parents: [ConditionRun],
  children: [Child],
  bar: Bar,
) -> Bool {
  trials.size == children.size and every i in 0..children.size {
    timetable = children[i].times(parents)
    if trials[i] is some(trial) {
      trial.is_of(layout, timetable)
    } else {
      cannot_survive(layout.model(timetable), bar, trials)
    }
  }
}

pub spec fn only_drop_misses(
  trials: [Trial?],
  layout: Layout,
  parents: [ConditionRun],
  children: [Child],
  bar: Bar,
) -> Bool {
  trials.size == children.size and every i in 0..children.size {
    trials[i] is not none or layout.model(children[i].times(parents)).misses(bar)
  }
}

// It's worse than the bar, or four of the other children have fewer minutes over.
pub spec fn cannot_survive(model: Model, bar: Bar, trials: [Trial?]) -> Bool {
  minutes_over = model.minutes_over(first_week_end)
  model.misses(bar) or trials.count(trial => has_fewer_than(trial, minutes_over)) >= survivor_count
}

pub spec fn has_fewer_than(trial: Trial?, minutes_over: Int) -> Bool {
  trial is some(found) and found.outcome.minutes_over.sum() < minutes_over
}

// The parents have to be prepared.
pub fn run_all(
  method: Method,
  layout: Layout,
  parents: [ConditionRun],
  children: [Child],
  bar: Bar,
) -> List<Trial?> {
  proved require are_family(layout, parents, children)
  proved require method is :batches or every parent in parents { not parent.is_worn(layout) }
  claim are_trials_of(result, layout, parents, children, bar)
  claim method is :sieves or only_drop_misses(result, layout, parents, children, bar)

  match method {
    :batches => in_batches(layout, parents, children, bar)
    :patches => with_patches(layout, parents, children, bar)
    :sieves => with_sieves(layout, parents, children, bar)
  }
}

// Runs every case of 16 children at a time, and leaves out those that miss the bar.
fn in_batches(
  layout: Layout,
  parents: [ConditionRun],
  children: [Child],
  bar: Bar,
) -> List<Trial?> {
  proved require are_family(layout, parents, children)
  claim only_drop_misses(result, layout, parents, children, bar) by {
    fair_ones_will_do(result, layout, parents, children, bar)
  }

  claim are_trials_of(result, layout, parents, children, bar)

  batches = parallel.filled_by(children.size.ceil_div(lane_count), batch => {
    first = lane_count * batch
    run_batch(layout, parents, children[first..min(first + lane_count, children.size)], bar)
  })

  List.filled_by(children.size, index => batches[index / lane_count][index % lane_count])
}

fn run_batch(layout: Layout, parents: [ConditionRun], batch: [Child], bar: Bar) -> List<Trial?> {
  proved require every child in batch { child.is_of(parents) }
  claim are_all_fair(result, layout, parents, batch, bar)

  outcomes = lanes.simulate_weeks(layout.plant, batch.map(child => child.timetable(parents)), 1)
  var trials = List<Trial?>()
  for index, outcome in outcomes {
    invariant trials.size == index,
      every i in 0..index { is_fair(trials[i], layout, batch[i].times(parents), bar) }

    trials.push(
      passing(Trial { outcome }, bar, proof_only(layout), proof_only(batch[index].times(parents)))
    )
  }

  trials
}

// Counts each child's minutes over. Only those with few enough to survive are then run in full,
// for their peaks.
fn with_sieves(
  layout: Layout,
  parents: [ConditionRun],
  children: [Child],
  bar: Bar,
) -> List<Trial?> {
  proved require are_family(layout, parents, children)
  claim are_trials_of(result, layout, parents, children, bar)

  counts = parallel.map(children, child => sieve.minutes_over_of(layout, parents, child, bar))
  most = most_to_survive(counts, bar)
  trials = parallel.filled_by(children.size, index => {
    if counts[index] is some(count) and count <= most {
      whole_week(layout, parents, children[index], bar)
    } else {
      none
    }
  })

  proof sieved_will_do(trials, counts, most, layout, parents, children, bar)
  trials
}

fn most_to_survive(counts: [Int?], bar: Bar) -> Int {
  claim result == bar.minutes_over
    or counts.count(count => is_at_most(count, result)) >= survivor_count

  sorted = counts.filter_map(count => count).sorted()
  most = sorted.get(survivor_count - 1) else return bar.minutes_over
  proof four_are_at_most(sorted)
  proof known_ones_count(counts, most)
  most
}

// Work for one core: the indexes of children that share a row of lanes, or of one that needs all.
type Job = patched(List<Int>) | whole(Int)

// Patches a parent's record where it can, and runs the other children in full, one by one.
fn with_patches(
  layout: Layout,
  parents: [ConditionRun],
  children: [Child],
  bar: Bar,
) -> List<Trial?> {
  proved require are_family(layout, parents, children),
    every parent in parents { not parent.is_worn(layout) }
  claim only_drop_misses(result, layout, parents, children, bar) by {
    fair_ones_will_do(result, layout, parents, children, bar)
  }

  claim are_trials_of(result, layout, parents, children, bar)

  jobs = jobs_for(parents, children)
  tried = parallel.map(jobs, job => run_job(job, layout, parents, children, bar))
  spec by_job = tried
  var trials = List<Trial?>.filled(children.size, none)
  for done, of_job in take tried {
    invariant every i in 0..children.size {
      is_fair(trials[i], layout, children[i].times(parents), bar)
        or any later in done..jobs.size { jobs[later].has(i) }
    }

    put_in_place(edit trials, of_job)
  }

  trials
}

fn put_in_place(edit trials: [Trial?], take tried: List<(Int, Trial?)>) {
  spec given = old tried
  claim every i in 0..trials.size {
    (any entry in given { entry.0 == i and identical(trials[i], entry.1) })
      or (not is_tried(given, i) and identical(trials[i], (old trials)[i]))
  }

  for (index, trial) in take tried { trials[index] = trial }
}

// A row runs until its last child is given up, and the less a child differs the longer it tends to
// last. So like children share a row, and the jobs that take longest come first.
fn jobs_for(parents: [ConditionRun], children: [Child]) -> List<Job> {
  claim every i in 0..children.size {
    any job in result { job.has(i) }
  }

  var packed = List<List<Int>>(), free_lanes = List<Int>(), whole = List<Job>()
  all_indexes = List.filled_by(children.size, index => index)
  in_order = all_indexes.sorted_by(i => moved_count(parents, children[i]))
  for done, index in in_order {
    invariant every i in 0..done {
      (any job in whole { job.has(in_order[i]) }) or any row in packed { row.has(in_order[i]) }
    }

    child = children[index]
    if not patch.is_promising(parents[child.parent], child) {
      whole.push(:whole(index))
      continue
    }

    row = free_lanes.find_where(free => free >= child.changes.size) else packed.size
    add_to_row(edit packed, row, index)
    free_lanes.grow_to(row + 1, lane_count)
    free_lanes[row] -= child.changes.size
  }

  patched = packed.map(indexes => Job.patched(indexes))

  patched + whole
}

fn add_to_row(edit packed: List<List<Int>>, row: Size, index: Int) {
  claim row < packed.size, packed[row].has(index), packed.size >= (old packed).size
  claim every r in 0..(old packed).size {
    every earlier in (old packed)[r] { packed[r].has(earlier) }
  }

  packed.grow_to(row + 1, [])
  packed[row].push(index)
}

fn moved_count(parents: [ConditionRun], child: Child) -> Int {
  var count = 0
  for change in child.changes {
    before = parents[child.parent].timetable[change.case].starts
    for at, start in change.times.starts { count += Int(start != before[at]) }
  }

  count
}

// Returns the trials of the job's children, by their indexes.
fn run_job(
  job: Job,
  layout: Layout,
  parents: [ConditionRun],
  children: [Child],
  bar: Bar,
) -> List<(Int, Trial?)> {
  proved require are_family(layout, parents, children),
    every parent in parents { not parent.is_worn(layout) }
  claim are_fair_at(result, layout, parents, children, bar)
  claim every i in 0..children.size {
    if job.has(i) { is_tried(result, i) }
  }

  indexes = match job {
    :whole(index) => return [(index, whole_week(layout, parents, children[index], bar))]
    :patched(indexes) => indexes
  }

  verdicts = patch.simulate_first_week(layout, parents, indexes.map(index => children[index]), bar)
  var tried = List<(Int, Trial?)>()
  for at, verdict in take verdicts {
    tried.push((indexes[at], trial_after(verdict, layout, parents, children[indexes[at]], bar)))
  }

  tried
}

fn trial_after(
  take verdict: patch.Verdict,
  layout: Layout,
  parents: [ConditionRun],
  child: Child,
  bar: Bar,
) -> Trial? {
  spec timetable = child.times(parents)
  proved require child.is_of(parents),
    parents[child.parent].is_true(layout),
    verdict.is_of(layout, timetable, bar)
  claim is_fair(result, layout, timetable, bar)

  match take verdict {
    :missed => none
    :coupled => whole_week(layout, parents, child, bar)
    :finished(trial) => passing(trial, bar, proof_only(layout), proof_only(timetable))
  }
}

fn whole_week(layout: Layout, parents: [ConditionRun], child: Child, bar: Bar) -> Trial? {
  spec timetable = child.times(parents)
  proved require child.is_of(parents), parents[child.parent].is_true(layout)
  claim is_fair(result, layout, timetable, bar)

  masks = child.masks(proof_only(layout), parents)
  trial = try spread.simulate_first_week(layout, masks, bar, proof_only(timetable))
  passing(trial, bar, proof_only(layout), proof_only(timetable))
}

fn passing(
  take trial: Trial,
  bar: Bar,
  layout: ProofOnly<Layout>,
  timetable: ProofOnly<List<Times>>,
) -> Trial? {
  proved require trial.is_of(layout, timetable)
  claim is_fair(result, layout, timetable, bar)

  if bar.is_missed_by(trial.outcome.minutes_over.sum(), trial.outcome.peak_kj) { return none }

  // With no bar every child passes, and their records would be most of the program's memory.
  if bar == Bar {} { trial.record = none }
  trial
}

// Works out what the method needs to know of the parents' weeks. Most rounds, they have it all.
pub fn prepare(edit parents: [ConditionRun], layout: Layout, method: Method) {
  proved require every parent in parents { parent.is_true(layout) }
  claim every i in 0..parents.size { is_still(parents[i], (old parents)[i], layout) }
  claim method is :batches or every parent in parents { not parent.is_worn(layout) }

  if method is :batches { return }
  if parents.any(parent => needs_record(parent, layout)) {
    parents.parallel_each((_, edit parent) => give_record(edit parent, layout))
  }

  if method is :sieves {
    for edit parent in parents { give_cooling(edit parent, layout) }
  }
}

pub spec fn is_still(now: ConditionRun, before: ConditionRun, layout: Layout) -> Bool {
  identical(now.timetable, before.timetable)
    and identical(now.outcome, before.outcome)
    and if before.is_true(layout) { now.is_true(layout) }
}

fn give_record(edit parent: ConditionRun, layout: Layout) {
  claim is_still(parent, old parent, layout), not parent.is_worn(layout)

  if needs_record(parent, layout) { parent.record = in_full(layout, parent.timetable).record }
}

fn give_cooling(edit parent: ConditionRun, layout: Layout) {
  proved require parent.is_true(layout)
  claim is_still(parent, old parent, layout), identical(parent.record, old parent.record)

  if parent.cooling.is_empty() and parent.record is some(record) {
    parent.cooling = sieve.cooling_in(layout, record, proof_only(parent.timetable))
  }
}

fn needs_record(parent: ConditionRun, layout: Layout) -> Bool {
  parent.record is none or parent.is_worn(layout)
}

pub fn in_full(layout: Layout, timetable: [Times]) -> Trial {
  claim result.is_of(layout, timetable)
  claim result.record is some(record) and not (record.slack > 2.0 * layout.slack())

  spread.simulate_first_week(
    layout,
    spread.masks_of(layout, timetable),
    Bar {},
    proof_only(timetable),
  ) else panic("there's no bar to miss")
}
