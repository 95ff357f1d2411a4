// Runs the first week of a round's children in every condition, each by the method that suits it.
//
// All conditions have the same bar. A child that misses it in one is sure to miss it in all of them
// together, as the others can only add to its minutes over and raise its peak.
part proofs/round

import ./children { ConditionRun, Child, survivor_count }
import ./overall { OverallRun, Figures, figures_of, total_of }
import ./defrosts { Times }
import ./layout { Layout }
import ./model { first_week_end }
import ./outcome { Bar, Outcome }
import ./plant { Plant }
import ./spread { Trial }
import ./trials

pub spec fn plants_in(layouts: [Layout]) -> [Plant] { layouts.map(layout => layout.plant) }

// All that it holds is true of its first week, so the shortcuts can start from it.
pub spec fn is_ready(parent: OverallRun, layouts: [Layout]) -> Bool {
  parent.is_true(plants_in(layouts), 1)
    and every c in 0..layouts.size { parent.by_condition[c].is_true(layouts[c]) }
}

pub spec fn are_family(layouts: [Layout], parents: [OverallRun], children: [Child]) -> Bool {
  (every parent in parents { is_ready(parent, layouts) })
    and every child in children { child.is_of(parents) }
}

// Each run has the plain simulation's figures for that very child's timetable. A child has none
// only if it can't survive.
pub spec fn are_results_of(
  found: [OverallRun?],
  layouts: [Layout],
  parents: [OverallRun],
  children: [Child],
  bar: Bar,
) -> Bool {
  found.size == children.size and every i in 0..children.size {
    timetable = children[i].times(parents)
    if found[i] is some(passed) {
      is_ready(passed, layouts) and identical(passed.timetable(), timetable)
    } else {
      cannot_survive(figures_of(plants_in(layouts), timetable, 1), bar, found)
    }
  }
}

// It's worse than the bar, or four of the other children have fewer minutes over.
pub spec fn cannot_survive(figures: Figures, bar: Bar, found: [OverallRun?]) -> Bool {
  figures.miss(bar)
    or found.count(entry => has_fewer_than(entry, figures.minutes_over)) >= survivor_count
}

pub spec fn has_fewer_than(entry: OverallRun?, minutes_over: Int) -> Bool {
  entry is some(passed) and passed.outcome.minutes_over.sum() < minutes_over
}

// Returns an overall run for each child that may survive. The parents only gain records.
pub fn run_children(
  layouts: [Layout],
  edit parents: [OverallRun],
  children: [Child],
  bar: Bar,
) -> List<OverallRun?> {
  spec before = old parents
  proved require layouts.size > 0, are_family(layouts, parents, children)
  claim are_still(parents, before, layouts)
  claim are_results_of(result, layouts, before, children, bar)

  var tried = List<List<Trial?>>()
  for condition in 0..layouts.size {
    invariant are_still(parents, before, layouts), tried.size == condition
    invariant every c in 0..condition { are_trials_in(c, tried[c], layouts, before, children, bar) }

    tried.push(trials_in(condition, layouts, edit parents, children, bar))
  }

  join_conditions(tried, proof_only(layouts), parents, children, proof_only(bar))
}

fn trials_in(
  condition: Size,
  layouts: [Layout],
  edit parents: [OverallRun],
  children: [Child],
  bar: Bar,
) -> List<Trial?> {
  spec before = old parents
  proved require condition < layouts.size, are_family(layouts, parents, children)
  claim are_still(parents, before, layouts)
  claim are_trials_in(condition, result, layouts, before, children, bar)

  // The parents' records are too large to copy in every round, so they're lent and then put back.
  blank = ConditionRun { timetable: [], outcome: Outcome { minutes_over: [], peak_kj: 0.0 } }
  var lent = List.filled(parents.size, blank)
  exchange(edit parents, condition, edit lent)

  layout = layouts[condition]
  method = trials.best_method(layout, lent, children, bar, layouts.size == 1)
  trials.prepare(edit lent, layout, method)
  tried = trials.run_all(method, layout, lent, children, bar)

  exchange(edit parents, condition, edit lent)
  tried
}

fn exchange(edit parents: [OverallRun], condition: Size, edit lent: [ConditionRun]) {
  proved require lent.size == parents.size,
    every parent in parents { condition < parent.by_condition.size }
  claim every i in 0..parents.size {
    before = (old parents)[i]
    identical(lent[i], before.by_condition[condition])
      and identical(parents[i].outcome, before.outcome)
      and identical(
        parents[i].by_condition,
        before.by_condition.with_item_at(condition, (old lent)[i]),
      )
  }

  for index in 0..parents.size {
    swap(edit parents[index].by_condition[condition], edit lent[index])
  }
}

// There's a list of trials for each condition. A child needs one in all of them.
fn join_conditions(
  take tried: List<List<Trial?>>,
  layouts: ProofOnly<List<Layout>>,
  parents: [OverallRun],
  children: [Child],
  bar: ProofOnly<Bar>,
) -> List<OverallRun?> {
  spec given = old tried
  proved require tried.size == layouts.size > 0, are_family(layouts, parents, children)
  proved require every c in 0..layouts.size {
    are_trials_in(c, tried[c], layouts, parents, children, bar)
  }

  claim are_results_of(result, layouts, parents, children, bar) by {
    results_are_fair(result, given, layouts, parents, children, bar)
  }

  var found = List<OverallRun?>()
  for index, child in children {
    invariant every c in 0..given.size {
      tried[c].size == children.size
        and every i in index..children.size { identical(tried[c][i], given[c][i]) }
    }

    invariant every i in 0..index { is_made_of(found[i], given, i, children[i].times(parents)) }

    found.push(take_overall_run(edit tried, index, child, parents))
  }

  found
}

fn take_overall_run(
  edit tried: [List<Trial?>],
  index: Size,
  child: Child,
  parents: [OverallRun],
) -> OverallRun? {
  spec given = old tried
  proved require tried.size > 0, child.is_of(parents), every row in tried { index < row.size }
  claim is_made_of(result, given, index, child.times(parents))
  claim every c in 0..given.size {
    tried[c].size == given[c].size
      and every i in index + 1..given[c].size { identical(tried[c][i], given[c][i]) }
  }

  var by_condition = List<ConditionRun>()
  for condition in 0..tried.size {
    invariant by_condition.size == condition
    invariant every c in 0..condition {
      is_run(by_condition[c], given[c][index], child.times(parents))
    }

    Trial { outcome, record } = tried[condition][index].take() else return none
    by_condition.push(ConditionRun { timetable: child.timetable(parents), outcome, record })
  }

  OverallRun.of(by_condition)
}
