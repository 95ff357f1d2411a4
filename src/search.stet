// Looks for a good timetable: each round varies the best so far, and simulates the variations.
import random { Rng }
import ./children { Candidate, Child, survivor_count }
import ./defrosts { Change, Rule, Times, Timetable, are_changes_to, follows, has_same_rules }
import ./outcome { Bar }
import ./plant { Plant }
import ./vectors { lane_count }
import ./layout { Layout }
import ./spread { Trial }
import ./trials
import ./week { minutes_per_day }

// This doesn't depend on the number of cores, so that the answer doesn't either.
pub const timetables_per_round = 4 * lane_count

// A move is up to one of these many minutes, so that some explore and others refine.
const reaches = [5, 20, 90, 720]

// The result may still break a food limit, if everything that was tried did.
pub fn best_candidate(plant: Plant, rules: [Rule], rounds: Size, seed: u64) -> Candidate {
  require rules.size == plant.units.size, rules.size > 0
  claim follows(result.timetable, rules)

  layout = Layout.of(plant)
  var rng = random.new(seed), survivors: List<Candidate> = [first_candidate(layout, rules)]
  for _ in 0..rounds {
    invariant every survivor in survivors { follows(survivor.timetable, rules) }

    children = children_of(survivors, edit rng)
    survivors = next_survivors(layout, survivors, children)
  }

  survivors[0]
}

pub fn first_candidate(layout: Layout, rules: [Rule]) -> Candidate {
  timetable = staggered(rules)
  Trial { outcome, record } = trials.in_full(layout, timetable)
  Candidate { timetable, outcome, record }
}

pub fn children_of(parents: [Candidate], edit rng: Rng) -> List<Child> {
  claim every child in result { child.is_of(parents) }

  var children = List<Child>()
  for _ in 0..timetables_per_round / lane_count {
    // A batch has one parent, since the lanes run fastest when their defrosts mostly coincide.
    parent = rng.below(parents.size)
    warm_cases = parents[parent].outcome.warm_cases()
    for _ in 0..lane_count {
      children.push(Child {
        parent,
        changes: variation(parents[parent].timetable, warm_cases, edit rng),
      })
    }
  }

  children
}

// Runs a round, and returns the best few of the parents and their children, in order.
pub fn next_survivors(
  layout: Layout,
  take parents: List<Candidate>,
  children: [Child],
) -> List<Candidate> {
  claim every kept in result {
    any parent in old parents { has_same_rules(kept.timetable, parent.timetable) }
  }

  bar = bar_for(parents)
  method = trials.best_method(layout, parents, children, bar)
  trials.prepare(edit parents, layout, method)
  tried = trials.run_all(method, layout, parents, children, bar)

  // Children go first and so win ties, which lets the search drift across level ground.
  best_few(contenders(parents, children, tried) + parents)
}

// Once there's no room for more survivors, a child has to be as good as the last.
pub fn bar_for(survivors: [Candidate]) -> Bar {
  if survivors.get(survivor_count - 1) is some(last) { Bar.set_by(last.outcome) } else { Bar {} }
}

// The children that have a trial, in their order.
fn contenders(
  parents: [Candidate],
  children: [Child],
  take tried: List<Trial?>,
) -> List<Candidate> {
  claim every found in result {
    any parent in parents { has_same_rules(found.timetable, parent.timetable) }
  }

  var found = List<Candidate>()
  for index, passed in take tried {
    Trial { outcome, record } = take passed else continue
    found.push(Candidate { timetable: children[index].timetable(parents), outcome, record })
  }

  found
}

// Food comes first. Power only decides between timetables with the same minutes over.
fn best_few(take candidates: List<Candidate>) -> List<Candidate> {
  claim every kept in result {
    any given in old candidates { identical(kept, given) }
  }

  claim if (old candidates).size > 0 { result.size > 0 }
  claim every given in old candidates {
    result[0].outcome.minutes_over.sum() <= given.outcome.minutes_over.sum()
  }

  // The peak is compared by its bits, since a key with a NaN in it would sort last.
  candidates.sort_by(candidate => {
    (candidate.outcome.minutes_over.sum(), candidate.outcome.peak_kj.ordered_bits())
  })

  candidates.truncate(survivor_count)
  candidates
}

// The timetable that one would write by hand: evenly spaced, with the cases taking turns.
pub fn staggered(rules: [Rule]) -> Timetable {
  claim follows(result, rules)

  List.filled_by(rules.size, index => {
    var times = Times.evenly_spaced(rules[index])
    times.shift_all(index * minutes_per_day / (rules[index].per_day * rules.size))
    times
  })
}

// Changes a case or a few. Those whose food got too warm have an extra chance, or a large store
// would spend most of its rounds on the others.
fn variation(parent: [Times], warm_cases: [Size], edit rng: Rng) -> List<Change> {
  proved require every j in 0..warm_cases.size {
    every i in 0..j { warm_cases[i] < warm_cases[j] }
  }

  claim are_changes_to(parent, result)

  var changes = List<Change>()
  for done, case in warm_cases {
    invariant are_changes_to(parent, changes)
    invariant every change in changes {
      every later in done..warm_cases.size { change.case < warm_cases[later] }
    }

    if rng.chance(0.3) {
      var times = copy parent[case]
      vary(edit times, edit rng)
      changes.push(Change { case, times })
    }
  }

  loop {
    invariant are_changes_to(parent, changes)

    case = rng.below(parent.size)
    at = changes.find_where(change => change.case == case) else changes.size
    if at == changes.size { changes.push(Change { case, times: parent[case] }) }
    vary(edit changes[at].times, edit rng)
    if rng.chance(0.6) { return changes }
  }
}

// Usually moves one defrost. Otherwise, or if that would break a gap, moves them all.
fn vary(edit times: Times, edit rng: Rng) {
  claim times.rule == old times.rule

  reach = reaches[rng.below(reaches.size)]
  minutes = rng.between(1, reach) * if rng.chance(0.5) { 1 } else { -1 }
  if rng.chance(0.7) and times.shift_one(rng.below(times.starts.size), minutes) { return }
  times.shift_all(minutes)
}
