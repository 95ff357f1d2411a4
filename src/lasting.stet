// Goes on looking when the search's best timetable is safe in its first week, and fails later. It
// varies timetables as the search does, but each run's outcome is that of all twelve weeks.
import parallel
import random
import ./children { ConditionRun }
import ./overall { OverallRun, Figures, figures_of }
import ./defrosts { Rule, Timetable, follows }
import ./lanes
import ./outcome { Outcome }
import ./plant { Plant }
import ./search { are_ranked }
import ./vectors { lane_count }
import ./week { judged_weeks }

// The first timetable that lasts often has a high peak, and these many more rounds bring it down.
const flattening_rounds = 50

// Runs at most `rounds` rounds. The result may still break a food limit, if all that was tried did.
pub fn best_in_twelve_weeks(
  plants: [Plant],
  rules: [Rule],
  start: Timetable,
  rounds: Size,
  seed: u64,
) -> OverallRun {
  proved require plants.size > 0, every plant in plants { plant.units.size == rules.size }
  proved require follows(start, rules)
  claim is_true(result, plants, rules)

  // The harm: a timetable that was run for twelve weeks keeps more food cold in them, or as much
  // with a lower peak.
  claim beats_all_tried(result.figures())
  claim result.figures().are_as_good_as(figures_of(plants, start, judged_weeks))
  claim result.figures().are_as_good_as(figures_of(plants, search.staggered(rules), judged_weeks))

  // It gives up only once it has run all its rounds, besides the start and the staggered timetable.
  claim result.outcome.minutes_over.sum() == 0 or next_survivors.calls.size == rounds + 2
  claim next_survivors.calls.size <= rounds + 2

  var rng = random.new(seed), survivors = next_survivors(plants, [], [start]), safe_rounds = 0
  for round in 0..rounds {
    invariant are_ranked(survivors),
      every survivor in survivors { is_true(survivor, plants, rules) }
    invariant beats_all_tried(survivors[0].figures())
    invariant survivors[0].figures().are_as_good_as(figures_of(plants, start, judged_weeks))
    invariant safe_rounds == 0 or survivors[0].outcome.minutes_over.sum() == 0
    invariant next_survivors.calls.size == round + 1

    if safe_rounds == flattening_rounds { break }
    if survivors[0].outcome.minutes_over.sum() == 0 { safe_rounds += 1 }

    children = search.children_of(survivors, edit rng)
    timetables = children.map(child => child.timetable(survivors))
    survivors = next_survivors(plants, survivors, timetables)
  }

  // The search may have left behind a staggered timetable that lasts. It's tried last, or its
  // variations would crowd out the flatter ones.
  next_survivors(plants, survivors, [search.staggered(rules)])[0]
}

// It keeps the rules, and has the outcomes of its own twelve weeks.
spec fn is_true(run: OverallRun, plants: [Plant], rules: [Rule]) -> Bool {
  follows(run.timetable(), rules) and run.is_true(plants, judged_weeks)
}

spec fn beats_all_tried(best: Figures) -> Bool {
  every next_survivors(plants, _, timetables) returned _ {
    every timetable in timetables {
      best.are_as_good_as(figures_of(plants, timetable, judged_weeks))
    }
  }
}

// Runs each timetable for twelve weeks in every condition, and returns the best few of those and
// the parents, in order.
fn next_survivors(
  plants: [Plant],
  take parents: List<OverallRun>,
  timetables: [Timetable],
) -> List<OverallRun> {
  spec before = old parents
  proved require plants.size > 0, timetables.size > 0 or parents.size > 0
  proved require every parent in parents { parent.is_true(plants, judged_weeks) }
  claim are_ranked(result)
  claim every kept in result {
    kept.is_true(plants, judged_weeks)
      and ((any parent in before { identical(kept, parent) })
        or any timetable in timetables { identical(kept.timetable(), timetable) })
  }

  claim every timetable in timetables {
    result[0].figures().are_as_good_as(figures_of(plants, timetable, judged_weeks))
  }

  claim every parent in before { result[0].figures().are_as_good_as(parent.figures()) }

  search.best_few(run_twelve_weeks(plants, timetables) + parents)
}

fn run_twelve_weeks(plants: [Plant], timetables: [Timetable]) -> List<OverallRun> {
  proved require plants.size > 0
  claim result.size == timetables.size
  claim every i in 0..timetables.size {
    identical(result[i].timetable(), timetables[i]) and result[i].is_true(plants, judged_weeks)
  } by {
    overall.true_runs_add_up(result[i].by_condition, plants, timetables[i], judged_weeks)
  }

  outcomes = plants.map(plant => outcomes_in(plant, timetables))
  List.filled_by(timetables.size, index => {
    OverallRun.of(outcomes.map(in_condition => ConditionRun {
      timetable: timetables[index],
      outcome: in_condition[index],
    }))
  })
}

fn outcomes_in(plant: Plant, timetables: [Timetable]) -> List<Outcome> {
  claim lanes.are_outcomes_of(result, plant, timetables, judged_weeks)

  batches = parallel.filled_by(timetables.size.ceil_div(lane_count), batch => {
    first = lane_count * batch
    lanes.simulate_weeks(
      plant,
      timetables[first..min(first + lane_count, timetables.size)],
      judged_weeks,
    )
  })

  List.filled_by(timetables.size, index => batches[index / lane_count][index % lane_count])
}
