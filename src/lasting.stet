// Goes on looking when the search's best timetable is safe in its first week, and fails later. It
// varies timetables as the search does, but each candidate's outcome is that of all twelve weeks.
import parallel
import random
import ./children { Candidate, Figures }
import ./defrosts { Rule, Times, Timetable, follows }
import ./lanes
import ./model { Model, end_of }
import ./plant { Plant }
import ./search { are_ranked }
import ./vectors { lane_count }
import ./week { judged_weeks }

// The first timetable that lasts often has a high peak, and these many more rounds bring it down.
const flattening_rounds = 50

// Runs at most `rounds` rounds. The result may still break a food limit, if all that was tried did.
pub fn best_candidate(
  plant: Plant,
  rules: [Rule],
  start: Timetable,
  rounds: Size,
  seed: u64,
) -> Candidate {
  proved require rules.size == plant.units.size, follows(start, rules)
  claim is_true(result, plant, rules)

  // The harm: a timetable that was run for twelve weeks keeps more food cold in them, or as much
  // with a lower peak.
  claim beats_all_tried(result.figures())
  claim result.figures().are_as_good_as(figures_of(plant, start))
  claim last search.staggered(_) returned by_hand
    and result.figures().are_as_good_as(figures_of(plant, by_hand))

  // It gives up only once it has run all its rounds, besides the start and the staggered timetable.
  claim result.outcome.minutes_over.sum() == 0 or next_survivors.calls.size == rounds + 2
  claim next_survivors.calls.size <= rounds + 2

  var rng = random.new(seed), survivors = next_survivors(plant, [], [start]), safe_rounds = 0
  for round in 0..rounds {
    invariant are_ranked(survivors), every survivor in survivors { is_true(survivor, plant, rules) }
    invariant beats_all_tried(survivors[0].figures())
    invariant survivors[0].figures().are_as_good_as(figures_of(plant, start))
    invariant safe_rounds == 0 or survivors[0].outcome.minutes_over.sum() == 0
    invariant next_survivors.calls.size == round + 1

    if safe_rounds == flattening_rounds { break }
    if survivors[0].outcome.minutes_over.sum() == 0 { safe_rounds += 1 }

    children = search.children_of(survivors, edit rng)
    survivors = next_survivors(plant, survivors, children.map(child => child.timetable(survivors)))
  }

  // The search may have left behind a staggered timetable that lasts. It's tried last, or its
  // variations would crowd out the flatter ones.
  next_survivors(plant, survivors, [search.staggered(rules)])[0]
}

// It keeps the rules, and has the outcome of its own twelve weeks.
spec fn is_true(candidate: Candidate, plant: Plant, rules: [Rule]) -> Bool {
  follows(candidate.timetable, rules) and has_own_outcome(candidate, plant)
}

spec fn has_own_outcome(candidate: Candidate, plant: Plant) -> Bool {
  Model { plant, timetable: candidate.timetable }.has_outcome_at(
    end_of(judged_weeks),
    candidate.outcome,
  )
}

spec fn figures_of(plant: Plant, timetable: [Times]) -> Figures {
  (model, end) = (Model { plant, timetable }, end_of(judged_weeks))
  Figures { minutes_over: model.minutes_over(end), peak_kj: model.peak_kj(end / 15) }
}

spec fn beats_all_tried(best: Figures) -> Bool {
  every next_survivors(plant, _, timetables) returned _ {
    every timetable in timetables { best.are_as_good_as(figures_of(plant, timetable)) }
  }
}

// Runs each timetable for twelve weeks, and returns the best few of those and the parents, in
// order.
fn next_survivors(
  plant: Plant,
  take parents: List<Candidate>,
  timetables: [Timetable],
) -> List<Candidate> {
  spec before = old parents
  proved require timetables.size > 0 or parents.size > 0
  proved require every parent in parents { has_own_outcome(parent, plant) }
  claim are_ranked(result)
  claim every kept in result {
    has_own_outcome(kept, plant)
      and ((any parent in before { identical(kept, parent) })
        or any timetable in timetables { identical(kept.timetable, timetable) })
  }

  claim every timetable in timetables {
    result[0].figures().are_as_good_as(figures_of(plant, timetable))
  }

  claim every parent in before { result[0].figures().are_as_good_as(parent.figures()) }

  batches = parallel.filled_by(timetables.size.ceil_div(lane_count), batch => {
    first = lane_count * batch
    lanes.simulate_weeks(
      plant,
      timetables[first..min(first + lane_count, timetables.size)],
      judged_weeks,
    )
  })

  tried = List.filled_by(timetables.size, index => Candidate {
    timetable: timetables[index],
    outcome: batches[index / lane_count][index % lane_count],
  })

  search.best_few(tried + parents)
}
