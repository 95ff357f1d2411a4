// Looks for a good timetable: each round varies the best so far, and simulates the variations'
// first weeks in every condition. There's a plant for each condition.
part proofs/search

import random { Rng }
import ./children { ConditionRun, Child, survivor_count }
import ./overall { ByCondition, OverallRun, Figures, figures_of }
import ./defrosts { Change, Rule, Times, Timetable, are_changes_to, follows, has_same_rules }
import ./model { is_amount }
import ./outcome { Bar }
import ./plant { Plant }
import ./vectors { lane_count }
import ./layout { Layout }
import ./round { are_family, cannot_survive, has_fewer_than, is_ready, plants_in }
import ./spread { Trial }
import ./trials
import ./week { minutes_per_day }

// This doesn't depend on the number of cores, so that the answer doesn't either.
pub const timetables_per_round = 4 * lane_count

// A move is up to one of these many minutes, rounded up to whole steps, so that some explore and
// others refine.
const reaches = [5, 20, 90, 720]

// The result may still break a food limit, if everything that was tried did.
pub fn best_in_first_week(plants: [Plant], rules: [Rule], rounds: Size, seed: u64) -> OverallRun {
  require plants.size > 0, rules.size > 0, plants.all(plant => plant.units.size == rules.size)
  claim follows(result.timetable(), rules), result.is_true(plants, 1)

  // The harm: a timetable that was tried keeps more food cold, or as much with a lower peak.
  claim beats_all_tried(result.figures(), plants)
  claim next_survivors.calls.size == rounds

  layouts = plants.map(plant => Layout.of(plant))
  var rng = random.new(seed), survivors: List<OverallRun> = [staggered_run(layouts, rules)]
  for done in 0..rounds {
    invariant every survivor in survivors {
      follows(survivor.timetable(), rules) and is_ready(survivor, layouts)
    }

    // The last survivor sets the bar, so their order matters.
    invariant are_ranked(survivors)
    invariant beats_all_tried(survivors[0].figures(), plants)
    invariant next_survivors.calls.size == done

    children = children_of(survivors, edit rng)
    survivors = next_survivors(layouts, survivors, children)
  }

  survivors[0]
}

// They're as good as the first timetable's, and as the plain simulation's for each child so far.
spec fn beats_all_tried(best: Figures, plants: [Plant]) -> Bool {
  (every staggered_run(_, _) returned first { best.are_as_good_as(first.figures()) })
    and every next_survivors(_, parents, children) returned _ {
      every child in children {
        best.are_as_good_as(figures_of(plants, child.times(parents), 1))
      }
    }
}

pub fn staggered_run(layouts: [Layout], rules: [Rule]) -> OverallRun {
  require layouts.size > 0, layouts.all(layout => layout.plant.units.size == rules.size)
  claim follows(result.timetable(), rules)
  claim is_ready(result, layouts) by {
    overall.true_runs_add_up(result.by_condition, plants_in(layouts), result.timetable(), 1)
  }

  timetable = staggered(rules)
  OverallRun.of(layouts.map(layout => {
    Trial { outcome, record } = trials.in_full(layout, timetable)
    ConditionRun { timetable, outcome, record }
  }))
}

pub fn children_of(parents: [OverallRun], edit rng: Rng) -> List<Child> {
  claim every child in result { child.is_of(parents) }

  var children = List<Child>()
  for _ in 0..timetables_per_round / lane_count {
    // A batch has one parent, since the lanes run fastest when their defrosts mostly coincide.
    parent = rng.below(parents.size)
    warm_cases = parents[parent].outcome.warm_cases()
    for _ in 0..lane_count {
      children.push(Child {
        parent,
        changes: variation(parents[parent].timetable(), warm_cases, edit rng),
      })
    }
  }

  children
}

// Runs a round, and returns the best few of the parents and their children, in order.
pub fn next_survivors(
  layouts: [Layout],
  take parents: List<OverallRun>,
  children: [Child],
) -> List<OverallRun> {
  spec before = old parents
  spec plants = plants_in(layouts)
  proved require layouts.size > 0, are_family(layouts, parents, children), are_ranked(parents)
  claim are_ranked(result)
  claim every kept in result {
    is_ready(kept, layouts)
      and any parent in before { has_same_rules(kept.timetable(), parent.timetable()) }
  }

  // Whatever the shortcuts did, this is so of each child's weeks in the plain simulation.
  claim every child in children {
    timetable = child.times(before)
    is_kept_or_beaten(result, timetable, figures_of(plants, timetable, 1))
  }

  claim every parent in before {
    is_kept_or_beaten(result, parent.timetable(), parent.figures())
  }

  // The harm: no timetable that was tried keeps more food cold than the one that comes first.
  claim every child in children {
    result[0].outcome.minutes_over.sum() <= figures_of(plants, child.times(before), 1).minutes_over
  } by {
    spec timetable = child.times(before)
    first_is_as_good(result, timetable, figures_of(plants, timetable, 1))
  }

  bar = bar_for(parents)
  tried = round.run_children(layouts, edit parents, children, bar)
  best_of_round(proof_only(layouts), parents, proof_only(children), tried, proof_only(bar))
}

fn best_of_round(
  layouts: ProofOnly<List<Layout>>,
  take parents: List<OverallRun>,
  children: ProofOnly<List<Child>>,
  take tried: List<OverallRun?>,
  bar: ProofOnly<Bar>,
) -> List<OverallRun> {
  spec before = old parents
  spec given = old tried
  spec plants = plants_in(layouts)
  proved require are_family(layouts, parents, children),
    are_ranked(parents),
    is_bar_for(bar, parents)
  proved require round.are_results_of(tried, layouts, parents, children, bar)
  claim are_ranked(result)
  claim every kept in result {
    is_ready(kept, layouts)
      and any parent in before { has_same_rules(kept.timetable(), parent.timetable()) }
  }

  claim every child in children {
    timetable = child.times(before)
    is_kept_or_beaten(result, timetable, figures_of(plants, timetable, 1))
  }

  claim every parent in before {
    is_kept_or_beaten(result, parent.timetable(), parent.figures())
  }

  found = without_dropped(tried)
  spec all = found + before

  prove every child in children {
    has_same_rules(child.times(before), before[child.parent].timetable())
  } by {
    defrosts.applied_is(before[child.parent].timetable(), child.changes, child.changes.size)
  }

  prove every run in all {
    is_ready(run, layouts)
      and any parent in before { has_same_rules(run.timetable(), parent.timetable()) }
  }

  prove every i in 0..children.size {
    timetable = children[i].times(before)
    if given[i] is not none {
      any run in all {
        identical(run.timetable(), timetable)
          and identical(run.figures(), figures_of(plants, timetable, 1))
      }
    } else {
      count_as_good(all, figures_of(plants, timetable, 1)) >= survivor_count
    }
  } by {
    if given[i] is none {
      four_beat(figures_of(plants, children[i].times(before), 1), bar, given, found, before)
    }
  }

  // Children go first and so win ties, which lets the search drift across level ground.
  best_few(found + parents)
}

// There's at least one, and the best come first.
pub spec fn are_ranked(runs: [OverallRun]) -> Bool {
  runs.size > 0 and every j in 0..runs.size {
    is_amount(runs[j].outcome.peak_kj)
      and every i in 0..j { runs[i].figures().are_as_good_as(runs[j].figures()) }
  }
}

// The timetable survives with these figures, or else there's no room and all survivors are as good.
pub spec fn is_kept_or_beaten(
  survivors: [OverallRun],
  timetable: [Times],
  figures: Figures,
) -> Bool {
  (any kept in survivors {
    identical(kept.timetable(), timetable) and identical(kept.figures(), figures)
  })
    or (survivors.size == survivor_count
      and every kept in survivors { kept.figures().are_as_good_as(figures) })
}

// Once there's no room for more survivors, a child has to be as good as the last.
pub fn bar_for(survivors: [OverallRun]) -> Bar {
  claim is_bar_for(result, survivors)

  if survivors.get(survivor_count - 1) is some(last) { Bar.set_by(last.outcome) } else { Bar {} }
}

// The children that may survive, in their order.
fn without_dropped(take tried: List<OverallRun?>) -> List<OverallRun> {
  spec given = old tried
  claim every kept in result {
    any entry in given { identical(entry, some(kept)) }
  }

  claim every entry in given {
    if entry is some(passed) {
      any kept in result { identical(kept, passed) }
    }
  }

  claim every minutes: Int {
    count_fewer(result, minutes) == given.count(entry => has_fewer_than(entry, minutes))
  }

  var found = List<OverallRun>()
  for entry in take tried { found.push(take entry else continue) }

  found
}

// Food comes first. Power only decides between timetables with the same minutes over.
pub fn best_few(take runs: List<OverallRun>) -> List<OverallRun> {
  spec all = old runs
  proved require runs.size > 0, every given in runs { is_amount(given.outcome.peak_kj) }
  claim every kept in result {
    any given in all { identical(kept, given) }
  }

  claim are_ranked(result)
  claim every given in all {
    result[0].outcome.minutes_over.sum() <= given.outcome.minutes_over.sum()
  }

  claim every given in all {
    is_kept_or_beaten(result, given.timetable(), given.figures())
  }

  claim every figures: Figures {
    if count_as_good(all, figures) >= survivor_count {
      result.size == survivor_count
        and every kept in result { kept.figures().are_as_good_as(figures) }
    }
  }

  // The peak is compared by its bits, since a key with a NaN in it would sort last.
  runs.sort_by(run => {
    (run.outcome.minutes_over.sum(), run.outcome.peak_kj.ordered_bits())
  })

  prove every j in 0..runs.size {
    every i in 0..j { runs[i].figures().are_as_good_as(runs[j].figures()) }
  }

  prove every figures: Figures {
    if count_as_good(all, figures) >= survivor_count {
      runs.size >= survivor_count and runs[survivor_count - 1].figures().are_as_good_as(figures)
    }
  } by {
    fourth_is_as_good(runs, figures)
  }

  runs.truncate(survivor_count)
  runs
}

// The timetable that one would write by hand: evenly spaced, with the cases taking turns.
pub fn staggered(rules: [Rule]) -> Timetable {
  claim follows(result, rules)

  List.filled_by(rules.size, index => {
    first = index * minutes_per_day / (rules[index].per_day * rules.size)
    Times.evenly_spaced(rules[index], first)
  })
}

// Changes a case or a few. Those whose food got too warm have an extra chance, or a large store
// would spend most of its rounds on the others.
fn variation(parent: [Times], warm_cases: [Size], edit rng: Rng) -> List<Change> {
  proved require every j in 0..warm_cases.size {
    every i in 0..j { warm_cases[i] < warm_cases[j] }
  }

  claim are_changes_to(parent, result)

  var changes = List<Change>()
  for done, case in warm_cases {
    invariant every change in changes {
      every later in done..warm_cases.size { change.case < warm_cases[later] }
    }

    if rng.chance(0.3) {
      var times = copy parent[case]
      vary(edit times, edit rng)
      changes.push(Change { case, times })
    }
  }

  loop {
    invariant are_changes_to(parent, changes)

    case = rng.below(parent.size)
    at = changes.find_where(change => change.case == case) else changes.size
    if at == changes.size { changes.push(Change { case, times: parent[case] }) }
    vary(edit changes[at].times, edit rng)
    if rng.chance(0.6) { return changes }
  }
}

// Usually moves one defrost. Otherwise, or if that would break a gap, moves them all.
fn vary(edit times: Times, edit rng: Rng) {
  claim times.rule == old times.rule

  reach = reaches[rng.below(reaches.size)].ceil_div(times.rule.step)
  steps = rng.between(1, reach) * if rng.chance(0.5) { 1 } else { -1 }
  if rng.chance(0.7) and times.shift_one(rng.below(times.starts.size), steps) { return }
  times.shift_all(steps)
}
