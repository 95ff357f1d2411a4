// Finds out how a round's variations would do, with as little simulation as gives exact answers.
import parallel
import ./defrosts { Change, Timetable, changed }
import ./lanes
import ./outcome { Bar, Outcome }
import ./rows { lane_count }
import ./spread { Layout }

pub data Candidate { timetable: Timetable, outcome: Outcome }

// A variation of one of the round's parents.
pub data Child { parent: Size, changes: List<Change> }

// Returns each child's outcome. It may be none if the child misses the bar.
pub fn outcomes(
  layout: Layout,
  parents: [Candidate],
  children: [Child],
  bar: Bar,
) -> List<Outcome?> {
  if stops_early(layout, parents, bar) {
    one_by_one(layout, parents, children, bar)
  } else {
    in_batches(layout, parents, children, bar)
  }
}

// Once all survivors keep their food cold, most children miss the bar by Monday noon. Taking them
// one by one needs enough cases to fill the lanes, and compressors that are seldom short.
fn stops_early(layout: Layout, parents: [Candidate], bar: Bar) -> Bool {
  bar.minutes_over == 0
    and layout.plant.units.size >= 24
    and layout.chokes_slowly
    and parents.all(parent => parent.outcome.minutes_short <= 300)
}

fn Child.timetable(self, parents: [Candidate]) -> Timetable {
  changed(parents[@parent].timetable, @changes)
}

fn in_batches(layout: Layout, parents: [Candidate], children: [Child], bar: Bar) -> List<Outcome?> {
  parallel
    .map(children.chunks(lane_count).list(), batch => {
      lanes.simulate_weeks(layout.plant, batch.map(child => child.timetable(parents)))
        .map(outcome => {
          if bar.is_missed_by(outcome.minutes_over.sum(), outcome.peak_kj) {
            none
          } else {
            some(outcome)
          }
        })
    })
    .flatten()
}

fn one_by_one(layout: Layout, parents: [Candidate], children: [Child], bar: Bar) -> List<Outcome?> {
  parallel.map(
    children,
    child => spread.simulate_week(layout, child.timetable(parents), bar)?.outcome,
  )
}
