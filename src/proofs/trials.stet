part of trials

// The trial is true of the timetable, or there's none and the timetable misses the bar.
spec fn is_fair(trial: Trial?, layout: Layout, timetable: [Times], bar: Bar) -> Bool {
  opaque

  if trial is some(found) {
    found.is_of(layout, timetable)
  } else {
    layout.model(timetable).misses(bar)
  }
}

spec fn are_all_fair(
  trials: [Trial?],
  layout: Layout,
  parents: [ConditionRun],
  children: [Child],
  bar: Bar,
) -> Bool {
  trials.size == children.size
    and every i in 0..children.size { is_fair(trials[i], layout, children[i].times(parents), bar) }
}

proof fn fair_ones_will_do(
  trials: [Trial?],
  layout: Layout,
  parents: [ConditionRun],
  children: [Child],
  bar: Bar,
) {
  require are_all_fair(trials, layout, parents, children, bar)
  claim only_drop_misses(trials, layout, parents, children, bar)
  claim are_trials_of(trials, layout, parents, children, bar)
}

// What the sieves found: a child's minutes over, unless they're over the bar's.
spec fn are_counts_of(
  counts: [Int?],
  layout: Layout,
  parents: [ConditionRun],
  children: [Child],
  bar: Bar,
) -> Bool {
  counts.size == children.size and every i in 0..children.size {
    minutes_over = layout.model(children[i].times(parents)).minutes_over(first_week_end)
    if counts[i] is some(count) {
      count == minutes_over and count <= bar.minutes_over
    } else {
      minutes_over > bar.minutes_over
    }
  }
}

spec fn is_at_most(count: Int?, most: Int) -> Bool { count is some(minutes) and minutes <= most }

proof fn four_are_at_most(sorted: [Int]) {
  require sorted.size >= survivor_count, sorted.is_sorted()
  claim sorted.count(minutes => minutes <= sorted[survivor_count - 1]) >= survivor_count
}

proof fn known_ones_count(counts: [Int?], most: Int) {
  decreases counts.size
  claim counts.filter_map(count => count).count(minutes => minutes <= most)
    == counts.count(count => is_at_most(count, most))

  if counts.size > 0 { known_ones_count(counts[..counts.size - 1], most) }
}

spec fn are_sieved(
  trials: [Trial?],
  counts: [Int?],
  most: Int,
  layout: Layout,
  parents: [ConditionRun],
  children: [Child],
  bar: Bar,
) -> Bool {
  trials.size == children.size and counts.size == children.size and every i in 0..children.size {
    if is_at_most(counts[i], most) {
      is_fair(trials[i], layout, children[i].times(parents), bar)
    } else {
      trials[i] is none
    }
  }
}

// A child with more than the fourth fewest minutes over has four better ones, which all pass.
proof fn four_are_better(
  trials: [Trial?],
  counts: [Int?],
  most: Int,
  layout: Layout,
  parents: [ConditionRun],
  children: [Child],
  bar: Bar,
  minutes_over: Int,
) {
  require are_counts_of(counts, layout, parents, children, bar),
    are_sieved(trials, counts, most, layout, parents, children, bar)
  require most < minutes_over <= bar.minutes_over,
    counts.count(count => is_at_most(count, most)) >= survivor_count
  claim trials.count(trial => has_fewer_than(trial, minutes_over)) >= survivor_count

  prove every i in 0..counts.size {
    if is_at_most(counts[i], most) { has_fewer_than(trials[i], minutes_over) }
  }
}

proof fn sieved_will_do(
  trials: [Trial?],
  counts: [Int?],
  most: Int,
  layout: Layout,
  parents: [ConditionRun],
  children: [Child],
  bar: Bar,
) {
  require are_counts_of(counts, layout, parents, children, bar),
    are_sieved(trials, counts, most, layout, parents, children, bar)
  require most == bar.minutes_over
    or counts.count(count => is_at_most(count, most)) >= survivor_count
  claim are_trials_of(trials, layout, parents, children, bar)

  prove every i in 0..children.size {
    timetable = children[i].times(parents)
    if trials[i] is some(trial) {
      trial.is_of(layout, timetable)
    } else {
      cannot_survive(layout.model(timetable), bar, trials)
    }
  } by {
    if counts[i] is some(count) and count > most {
      four_are_better(trials, counts, most, layout, parents, children, bar, count)
    }
  }
}

spec fn Job.has(self, index: Int) -> Bool {
  match self {
    :patched(indexes) => indexes.has(index)
    :whole(only) => only == index
  }
}

spec fn are_fair_at(
  tried: [(Int, Trial?)],
  layout: Layout,
  parents: [ConditionRun],
  children: [Child],
  bar: Bar,
) -> Bool {
  every entry in tried {
    0 <= entry.0 < children.size and is_fair(entry.1, layout, children[entry.0].times(parents), bar)
  }
}

spec fn is_tried(tried: [(Int, Trial?)], index: Int) -> Bool {
  any entry in tried { entry.0 == index }
}
