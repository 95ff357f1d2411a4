// Runs the first week of a round's children in every condition, each by the method that suits it.
//
// All conditions have the same bar. A child that misses it in one is sure to miss it in all of them
// together, as the others can only add to its minutes over and raise its peak.
import ./children { Candidate, Child, survivor_count }
import ./contender { Contender, Figures, figures_of, is_child_of, times_of, timetable_of }
import ./layout { Layout }
import ./outcome { Bar, Outcome }
import ./plant { Plant }
import ./spread { Trial }
import ./trials

pub spec fn plants_in(layouts: [Layout]) -> [Plant] { layouts.map(layout => layout.plant) }

// All that it holds is true of its first week, so the shortcuts can start from it.
pub spec fn is_ready(parent: Contender, layouts: [Layout]) -> Bool {
  parent.is_true(plants_in(layouts), 1)
    and every c in 0..layouts.size { parent.by_condition[c].is_true(layouts[c]) }
}

pub spec fn are_family(layouts: [Layout], parents: [Contender], children: [Child]) -> Bool {
  (every parent in parents { is_ready(parent, layouts) })
    and every child in children { is_child_of(child, parents) }
}

// Each contender has the plain simulation's figures for that very child's timetable. A child has
// none only if it can't survive.
pub spec fn are_results_of(
  found: [Contender?],
  layouts: [Layout],
  parents: [Contender],
  children: [Child],
  bar: Bar,
) -> Bool {
  found.size == children.size and every i in 0..children.size {
    timetable = times_of(children[i], parents)
    if found[i] is some(passed) {
      is_ready(passed, layouts) and identical(passed.timetable(), timetable)
    } else {
      cannot_survive(figures_of(plants_in(layouts), timetable, 1), bar, found)
    }
  }
}

// It's worse than the bar, or four of the other children have fewer minutes over.
pub spec fn cannot_survive(figures: Figures, bar: Bar, found: [Contender?]) -> Bool {
  figures.miss(bar)
    or found.count(entry => has_fewer_than(entry, figures.minutes_over)) >= survivor_count
}

pub spec fn has_fewer_than(entry: Contender?, minutes_over: Int) -> Bool {
  entry is some(passed) and passed.outcome.minutes_over.sum() < minutes_over
}

// Returns a contender for each child that may survive. The parents only gain records.
pub fn run_children(
  layouts: [Layout],
  edit parents: [Contender],
  children: [Child],
  bar: Bar,
) -> List<Contender?> {
  var passed = List.filled(children.size, List<Candidate>())
  for condition, layout in layouts {
    tried = trials_in(layout, condition, layouts.size == 1, edit parents, children, bar)
    for index, trial in take tried {
      Trial { outcome, record } = take trial else continue
      timetable = timetable_of(children[index], parents)
      passed[index].push(Candidate { timetable, outcome, record })
    }
  }

  var found = List<Contender?>()
  for by_condition in take passed {
    found.push(if by_condition.size == layouts.size { Contender.of(by_condition) } else { none })
  }

  found
}

fn trials_in(
  layout: Layout,
  condition: Size,
  is_only_condition: Bool,
  edit parents: [Contender],
  children: [Child],
  bar: Bar,
) -> List<Trial?> {
  // The parents' records are too large to copy in every round, so they're lent and then put back.
  blank = Candidate { timetable: [], outcome: Outcome { minutes_over: [], peak_kj: 0.0 } }
  var lent = List.filled(parents.size, blank)
  exchange(edit parents, condition, edit lent)

  method = trials.best_method(layout, lent, children, bar, is_only_condition)
  trials.prepare(edit lent, layout, method)
  tried = trials.run_all(method, layout, lent, children, bar)

  exchange(edit parents, condition, edit lent)
  tried
}

fn exchange(edit parents: [Contender], condition: Size, edit lent: [Candidate]) {
  for index in 0..parents.size {
    swap(edit parents[index].by_condition[condition], edit lent[index])
  }
}
