// Goes on looking when the search's best timetable is safe in its first week, and fails later. It
// varies timetables as the search does, but each candidate's outcome is that of all twelve weeks.
import parallel
import random
import ./children { Candidate }
import ./defrosts { Rule, Timetable }
import ./lanes
import ./plant { Plant }
import ./search
import ./vectors { lane_count }
import ./week { judged_weeks }

// The first timetable that lasts often has a high peak, and these many more rounds bring it down.
const flattening_rounds = 50

// Runs at most `rounds` rounds. The result may still break a food limit, if all that was tried did.
pub fn best_candidate(
  plant: Plant,
  rules: [Rule],
  start: Timetable,
  rounds: Size,
  seed: u64,
) -> Candidate {
  var rng = random.new(seed), survivors = next_survivors(plant, [], [start]), safe_rounds = 0
  for _ in 0..rounds {
    if safe_rounds == flattening_rounds { break }
    if survivors[0].outcome.minutes_over.sum() == 0 { safe_rounds += 1 }

    children = search.children_of(survivors, edit rng)
    survivors = next_survivors(plant, survivors, children.map(child => child.timetable(survivors)))
  }

  // The search may have left behind a staggered timetable that lasts. It's tried last, or its
  // variations would crowd out the flatter ones.
  next_survivors(plant, survivors, [search.staggered(rules)])[0]
}

// Runs each timetable for twelve weeks, and returns the best few of those and the parents, in
// order.
fn next_survivors(
  plant: Plant,
  take parents: List<Candidate>,
  timetables: [Timetable],
) -> List<Candidate> {
  batches = parallel.filled_by(timetables.size.ceil_div(lane_count), batch => {
    first = lane_count * batch
    lanes.simulate_weeks(
      plant,
      timetables[first..min(first + lane_count, timetables.size)],
      judged_weeks,
    )
  })

  tried = List.filled_by(timetables.size, index => Candidate {
    timetable: timetables[index],
    outcome: batches[index / lane_count][index % lane_count],
  })

  search.best_few(tried + parents)
}
