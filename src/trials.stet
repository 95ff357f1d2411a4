// Finds out how a round's variations would do, with as little simulation as gives exact answers.
import parallel
import ./defrosts { Change, Timetable, changed }
import ./lanes
import ./outcome { Bar, Outcome }
import ./plant { Plant }
import ./rows { lane_count }

pub data Candidate { timetable: Timetable, outcome: Outcome }

// A variation of one of the round's parents.
pub data Child { parent: Size, changes: List<Change> }

// Returns each child's outcome, or none if it misses the bar.
pub fn outcomes(plant: Plant, parents: [Candidate], children: [Child], bar: Bar) -> List<Outcome?> {
  parallel
    .map(children.chunks(lane_count).list(), batch => {
      timetables = batch.map(child => changed(parents[child.parent].timetable, child.changes))
      lanes.simulate_weeks(plant, timetables).map(outcome => {
        if bar.is_missed_by(outcome.minutes_over.sum(), outcome.peak_kj) {
          none
        } else {
          some(outcome)
        }
      })
    })
    .flatten()
}
