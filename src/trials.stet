// Finds out how a round's children would do, with as little simulation as gives exact answers.
// The choices here only decide how long that takes.
import parallel
import ./children { Candidate, Child, survivor_count }
import ./defrosts { Times }
import ./lanes
import ./outcome { Bar }
import ./patch
import ./vectors { lane_count }
import ./sieve
import ./layout { Layout }
import ./spread { Record, Trial }

pub type Method = batches | patches | sieves

pub fn best_method(layout: Layout, parents: [Candidate], children: [Child], bar: Bar) -> Method {
  case_count = layout.plant.units.size
  minutes_short = parents.map(parent => parent.outcome.minutes_short).max() else 0

  // Shortcuts need enough cases to fill the lanes, and compressors that are seldom short.
  if case_count < 12 or not layout.can_run_apart { return :batches }

  // Once all survivors are safe, most children miss the bar by Monday noon.
  if bar.minutes_over == 0 {
    return if minutes_short <= 300 { :patches } else { :batches }
  }

  // The more cases are warm, the more each child changes, and the likelier it changes a shortage.
  if children.sum(child => child.changes.size) <= 4 * children.size and minutes_short == 0 {
    return :patches
  }

  if case_count >= 48 and minutes_short <= 20 { :sieves } else { :batches }
}

// Returns each child's trial, or none if it can't survive. The parents have to be prepared.
pub fn run_all(
  method: Method,
  layout: Layout,
  parents: [Candidate],
  children: [Child],
  bar: Bar,
) -> List<Trial?> {
  match method {
    :batches => in_batches(layout, parents, children, bar)
    :patches => with_patches(layout, parents, children, bar)
    :sieves => with_sieves(layout, parents, children, bar)
  }
}

// Runs every case of 16 children at a time, and leaves out those that miss the bar.
fn in_batches(layout: Layout, parents: [Candidate], children: [Child], bar: Bar) -> List<Trial?> {
  parallel
    .map(children.chunks(lane_count).list(), batch => {
      outcomes = lanes.simulate_weeks(layout.plant, batch.map(child => child.timetable(parents)))
      outcomes.map(outcome => passing(Trial { outcome }, bar))
    })
    .flatten()
}

// Counts each child's minutes over. Only those with few enough to survive are then run in full,
// for their peaks.
fn with_sieves(layout: Layout, parents: [Candidate], children: [Child], bar: Bar) -> List<Trial?> {
  counts = parallel.map(children, child => sieve.minutes_over_of(layout, parents, child, bar))
  most = counts.filter_map(count => count).sorted().get(survivor_count - 1) else bar.minutes_over
  parallel.filled_by(children.size, index => {
    if (try counts[index]) > most { return none }
    passing(try whole_week(layout, parents, children[index], bar), bar)
  })
}

// Work for one core: the indexes of children that share a row of lanes, or of one that needs all.
type Job = patched(List<Int>) | whole(Int)

// Patches a parent's record where it can, and runs the other children in full, one by one.
fn with_patches(layout: Layout, parents: [Candidate], children: [Child], bar: Bar) -> List<Trial?> {
  passed =
    parallel.map(jobs_for(parents, children), job => run_job(job, layout, parents, children, bar))
  var trials = List<Trial?>.filled(children.size, none)
  for of_job in take passed {
    for (index, trial) in take of_job { trials[index] = trial }
  }

  trials
}

// A row runs until its last child is given up, and the less a child differs the longer it tends to
// last. So like children share a row, and the jobs that take longest come first.
fn jobs_for(parents: [Candidate], children: [Child]) -> List<Job> {
  var packed = List<List<Int>>(), free_lanes = List<Int>(), whole = List<Job>()
  all_indexes = List.filled_by(children.size, index => index)
  for index in all_indexes.sorted_by(i => moved_count(parents, children[i])) {
    child = children[index]
    if not patch.is_promising(parents[child.parent], child) {
      whole.push(:whole(index))
      continue
    }

    row = free_lanes.find_where(free => free >= child.changes.size) else packed.size
    packed.grow_to(row + 1, [])
    free_lanes.grow_to(row + 1, lane_count)
    packed[row].push(index)
    free_lanes[row] -= child.changes.size
  }

  packed.map(indexes => Job.patched(indexes)) + whole
}

fn moved_count(parents: [Candidate], child: Child) -> Int {
  var count = 0
  for change in child.changes {
    before = parents[child.parent].timetable[change.case].starts
    for at, start in change.times.starts { count += Int(start != before[at]) }
  }

  count
}

// Returns the children that pass the bar, by their indexes.
fn run_job(
  job: Job,
  layout: Layout,
  parents: [Candidate],
  children: [Child],
  bar: Bar,
) -> List<(Int, Trial)> {
  (indexes, verdicts) = match job {
    :patched(indexes) => (
      copy indexes,
      patch.simulate_weeks(layout, parents, indexes.map(index => children[index]), bar),
    )
    :whole(index) => (List.filled(1, index), List.filled(1, patch.Verdict.coupled))
  }

  var passed = List<(Int, Trial)>()
  for at, verdict in take verdicts {
    found = match take verdict {
      :missed => none
      :coupled => whole_week(layout, parents, children[indexes[at]], bar)
      :finished(trial) => some(trial)
    }

    if take found is some(trial) and passing(trial, bar) is some(kept) {
      passed.push((indexes[at], kept))
    }
  }

  passed
}

fn whole_week(layout: Layout, parents: [Candidate], child: Child, bar: Bar) -> Trial? {
  spread.simulate_week(
    layout,
    child.masks(proof_only(layout), parents),
    bar,
    proof_only(child.timetable(parents)),
  )
}

fn passing(take trial: Trial, bar: Bar) -> Trial? {
  if bar.is_missed_by(trial.outcome.minutes_over.sum(), trial.outcome.peak_kj) { return none }

  // With no bar every child passes, and their records would be most of the program's memory.
  if bar == Bar {} { trial.record = none }
  trial
}

// Works out what the method needs to know of the parents' weeks. Most rounds, they have it all.
pub fn prepare(edit parents: [Candidate], layout: Layout, method: Method) {
  claim every i in 0..parents.size { identical(parents[i].timetable, (old parents)[i].timetable) }

  if method is :batches { return }
  if parents.any(parent => needs_record(parent, layout)) {
    parents.parallel_each((_, edit parent) => {
      if needs_record(parent, layout) { parent.record = in_full(layout, parent.timetable).record }
    })
  }

  for edit parent in parents {
    if method is :sieves and parent.cooling.is_empty() and parent.record is some(record) {
      parent.cooling = sieve.cooling_in(layout, record, proof_only(parent.timetable))
    }
  }
}

fn needs_record(parent: Candidate, layout: Layout) -> Bool {
  parent.record is none or parent.is_worn(layout)
}

pub fn in_full(layout: Layout, timetable: [Times]) -> Trial {
  spread.simulate_week(layout, spread.masks_of(layout, timetable), Bar {}, proof_only(timetable))
    else panic("there's no bar to miss")
}
