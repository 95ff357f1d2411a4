// Looks for a good timetable: each round varies the best so far, and simulates the variations'
// first weeks.
part proofs/search

import random { Rng }
import ./children { Candidate, Child, Figures, are_family, figures_of, survivor_count }
import ./defrosts { Change, Rule, Times, Timetable, are_changes_to, follows, has_same_rules }
import ./model { Model, end_time, is_amount }
import ./outcome { Bar }
import ./plant { Plant }
import ./vectors { lane_count }
import ./layout { Layout }
import ./spread { Trial }
import ./trials { cannot_survive, has_fewer_than }
import ./week { minutes_per_day }

// This doesn't depend on the number of cores, so that the answer doesn't either.
pub const timetables_per_round = 4 * lane_count

// A move is up to one of these many minutes, so that some explore and others refine.
const reaches = [5, 20, 90, 720]

// The result may still break a food limit, if everything that was tried did.
pub fn best_candidate(plant: Plant, rules: [Rule], rounds: Size, seed: u64) -> Candidate {
  require rules.size == plant.units.size, rules.size > 0
  claim follows(result.timetable, rules)
  claim Model { plant, timetable: result.timetable }.has_outcome(result.outcome)

  // The harm: a timetable that was tried keeps more food cold, or as much with a lower peak.
  claim beats_all_tried(result.figures())
  claim next_survivors.calls.size == rounds

  layout = Layout.of(plant)
  var rng = random.new(seed), survivors: List<Candidate> = [first_candidate(layout, rules)]
  for round in 0..rounds {
    invariant every survivor in survivors {
      follows(survivor.timetable, rules) and survivor.is_true(layout)
    }

    // The last survivor sets the bar, so their order matters.
    invariant are_ranked(survivors)
    invariant beats_all_tried(survivors[0].figures())
    invariant next_survivors.calls.size == round

    children = children_of(survivors, edit rng)
    survivors = next_survivors(layout, survivors, children)
  }

  survivors[0]
}

// They're as good as the first timetable's, and as the plain simulation's for each child so far.
spec fn beats_all_tried(best: Figures) -> Bool {
  (every first_candidate(_, _) returned first { best.are_as_good_as(first.figures()) })
    and every next_survivors(layout, parents, children) returned _ {
      every child in children {
        best.are_as_good_as(figures_of(layout.model(child.times(parents))))
      }
    }
}

pub fn first_candidate(layout: Layout, rules: [Rule]) -> Candidate {
  require rules.size == layout.plant.units.size
  claim follows(result.timetable, rules), result.is_true(layout)

  timetable = staggered(rules)
  Trial { outcome, record } = trials.in_full(layout, timetable)
  Candidate { timetable, outcome, record }
}

pub fn children_of(parents: [Candidate], edit rng: Rng) -> List<Child> {
  claim every child in result { child.is_of(parents) }

  var children = List<Child>()
  for _ in 0..timetables_per_round / lane_count {
    // A batch has one parent, since the lanes run fastest when their defrosts mostly coincide.
    parent = rng.below(parents.size)
    warm_cases = parents[parent].outcome.warm_cases()
    for _ in 0..lane_count {
      children.push(Child {
        parent,
        changes: variation(parents[parent].timetable, warm_cases, edit rng),
      })
    }
  }

  children
}

// Runs a round, and returns the best few of the parents and their children, in order.
pub fn next_survivors(
  layout: Layout,
  take parents: List<Candidate>,
  children: [Child],
) -> List<Candidate> {
  spec before = old parents
  proved require are_family(layout, parents, children), are_ranked(parents)
  claim are_ranked(result)
  claim every kept in result {
    kept.is_true(layout)
      and any parent in before { has_same_rules(kept.timetable, parent.timetable) }
  }

  // Whatever the shortcuts did, this is so of each child's week in the plain simulation.
  claim every child in children {
    is_kept_or_beaten(result, child.times(before), figures_of(layout.model(child.times(before))))
  }

  claim every parent in before {
    is_kept_or_beaten(result, parent.timetable, parent.figures())
  }

  // The harm: no timetable that was tried keeps more food cold than the one that comes first.
  claim every child in children {
    result[0].outcome.minutes_over.sum() <= layout.model(child.times(before)).minutes_over(end_time)
  }

  bar = bar_for(parents)
  method = trials.best_method(layout, parents, children, bar)
  trials.prepare(edit parents, layout, method)

  tried = trials.run_all(method, layout, parents, children, bar)
  best_of_round(proof_only(layout), parents, children, tried, proof_only(bar))
}

fn best_of_round(
  layout: ProofOnly<Layout>,
  take parents: List<Candidate>,
  children: [Child],
  take tried: List<Trial?>,
  bar: ProofOnly<Bar>,
) -> List<Candidate> {
  spec before = old parents
  spec given = old tried
  proved require are_family(layout, parents, children),
    are_ranked(parents),
    is_bar_for(bar, parents)
  proved require trials.are_trials_of(tried, layout, parents, children, bar)
  claim are_ranked(result)
  claim every kept in result {
    kept.is_true(layout)
      and any parent in before { has_same_rules(kept.timetable, parent.timetable) }
  }

  claim every child in children {
    is_kept_or_beaten(result, child.times(before), figures_of(layout.model(child.times(before))))
  }

  claim every parent in before {
    is_kept_or_beaten(result, parent.timetable, parent.figures())
  }

  found = contenders(parents, children, tried)
  spec passed = indexes_of(given, given.size)
  spec all = found + before

  prove every candidate in all {
    candidate.is_true(layout)
      and any parent in before { has_same_rules(candidate.timetable, parent.timetable) }
  }

  prove every i in 0..children.size {
    model = layout.model(children[i].times(before))
    if given[i] is not none {
      any candidate in all {
        identical(candidate.timetable, model.timetable)
          and identical(candidate.figures(), figures_of(model))
      }
    } else {
      count_as_good(all, figures_of(model)) >= survivor_count
    }
  } by {
    spec model = layout.model(children[i].times(before))
    if given[i] is some(trial) {
      model.has_figures(trial.outcome)
      prove passed.has(i)
    } else {
      four_beat(model, bar, given, found, before)
    }
  }

  // Children go first and so win ties, which lets the search drift across level ground.
  best_few(found + parents)
}

// There's at least one, and the best come first.
pub spec fn are_ranked(candidates: [Candidate]) -> Bool {
  candidates.size > 0 and every j in 0..candidates.size {
    is_amount(candidates[j].outcome.peak_kj) and every i in 0..j {
      candidates[i].figures().are_as_good_as(candidates[j].figures())
    }
  }
}

// The timetable survives with these figures, or else there's no room and all survivors are as good.
pub spec fn is_kept_or_beaten(
  survivors: [Candidate],
  timetable: [Times],
  figures: Figures,
) -> Bool {
  (any kept in survivors {
    identical(kept.timetable, timetable) and identical(kept.figures(), figures)
  })
    or (survivors.size == survivor_count
      and every kept in survivors { kept.figures().are_as_good_as(figures) })
}

// Once there's no room for more survivors, a child has to be as good as the last.
pub fn bar_for(survivors: [Candidate]) -> Bar {
  claim is_bar_for(result, survivors)

  if survivors.get(survivor_count - 1) is some(last) { Bar.set_by(last.outcome) } else { Bar {} }
}

// The children that have a trial, in their order. Each holds the very timetable that was simulated.
fn contenders(
  parents: [Candidate],
  children: [Child],
  take tried: List<Trial?>,
) -> List<Candidate> {
  spec given = old tried
  proved require tried.size == children.size, every child in children { child.is_of(parents) }
  claim are_contenders(result, parents, children, given, given.size)
  claim every minutes: Int {
    count_fewer(result, minutes) == given.count(trial => has_fewer_than(trial, minutes))
  }

  var found = List<Candidate>()
  for index, passed in take tried {
    // Trials and children are matched by their positions.
    invariant are_contenders(found, parents, children, given, index)

    Trial { outcome, record } = take passed else continue
    found.push(Candidate { timetable: children[index].timetable(parents), outcome, record })
  }

  found
}

spec fn are_contenders(
  found: [Candidate],
  parents: [Candidate],
  children: [Child],
  tried: [Trial?],
  count: Int,
) -> Bool {
  passed = indexes_of(tried, count)
  found.size == passed.size and children.size == tried.size and every j in 0..found.size {
    child = children[passed[j]]
    child.is_of(parents)
      and identical(found[j].timetable, child.times(parents))
      and has_same_rules(found[j].timetable, parents[child.parent].timetable)
      and found[j].cooling.is_empty()
      and tried[passed[j]] is some(trial)
      and identical(found[j].outcome, trial.outcome)
      and identical(found[j].record, trial.record)
  }
}

// Food comes first. Power only decides between timetables with the same minutes over.
pub fn best_few(take candidates: List<Candidate>) -> List<Candidate> {
  spec all = old candidates
  proved require candidates.size > 0, every given in candidates { is_amount(given.outcome.peak_kj) }
  claim every kept in result {
    any given in all { identical(kept, given) }
  }

  claim are_ranked(result)
  claim every given in all {
    result[0].outcome.minutes_over.sum() <= given.outcome.minutes_over.sum()
  }

  claim every given in all { is_kept_or_beaten(result, given.timetable, given.figures()) }
  claim every figures: Figures {
    if count_as_good(all, figures) >= survivor_count {
      result.size == survivor_count
        and every kept in result { kept.figures().are_as_good_as(figures) }
    }
  }

  // The peak is compared by its bits, since a key with a NaN in it would sort last.
  candidates.sort_by(candidate => {
    (candidate.outcome.minutes_over.sum(), candidate.outcome.peak_kj.ordered_bits())
  })

  prove every j in 0..candidates.size {
    every i in 0..j {
      candidates[i].figures().are_as_good_as(candidates[j].figures())
    }
  }

  prove are_ranked(candidates)
  prove every figures: Figures {
    if count_as_good(all, figures) >= survivor_count {
      candidates.size >= survivor_count
        and candidates[survivor_count - 1].figures().are_as_good_as(figures)
    }
  } by {
    fourth_is_as_good(candidates, figures)
  }

  candidates.truncate(survivor_count)
  candidates
}

// The timetable that one would write by hand: evenly spaced, with the cases taking turns.
pub fn staggered(rules: [Rule]) -> Timetable {
  claim follows(result, rules)

  List.filled_by(rules.size, index => {
    var times = Times.evenly_spaced(rules[index])
    times.shift_all(index * minutes_per_day / (rules[index].per_day * rules.size))
    times
  })
}

// Changes a case or a few. Those whose food got too warm have an extra chance, or a large store
// would spend most of its rounds on the others.
fn variation(parent: [Times], warm_cases: [Size], edit rng: Rng) -> List<Change> {
  proved require every j in 0..warm_cases.size {
    every i in 0..j { warm_cases[i] < warm_cases[j] }
  }

  claim are_changes_to(parent, result)

  var changes = List<Change>()
  for done, case in warm_cases {
    invariant every change in changes {
      every later in done..warm_cases.size { change.case < warm_cases[later] }
    }

    if rng.chance(0.3) {
      var times = copy parent[case]
      vary(edit times, edit rng)
      changes.push(Change { case, times })
    }
  }

  loop {
    invariant are_changes_to(parent, changes)

    case = rng.below(parent.size)
    at = changes.find_where(change => change.case == case) else changes.size
    if at == changes.size { changes.push(Change { case, times: parent[case] }) }
    vary(edit changes[at].times, edit rng)
    if rng.chance(0.6) { return changes }
  }
}

// Usually moves one defrost. Otherwise, or if that would break a gap, moves them all.
fn vary(edit times: Times, edit rng: Rng) {
  claim times.rule == old times.rule

  reach = reaches[rng.below(reaches.size)]
  minutes = rng.between(1, reach) * if rng.chance(0.5) { 1 } else { -1 }
  if rng.chance(0.7) and times.shift_one(rng.below(times.starts.size), minutes) { return }
  times.shift_all(minutes)
}
