// Decides whether the search's best timetable is recommended. It trusts neither the search nor the
// lanes with food: it runs the week again in the plain simulation, and goes by that.
import ./children { Candidate }
import ./defrosts { Timetable }
import ./plain { Week }
import ./plant { Plant }
import ./search
import ./store { Store }

pub type Advice {
  pub readonly is_recommended: Bool,
  pub readonly timetable: Timetable,
  pub readonly week: Week,
}
  claim @is_recommended == every case in @week.cases { case.minutes_over == 0 }

pub fn advise(store: Store, plant: Plant, rounds: Size, seed: u64) -> Advice {
  require plant.units.size == store.cases.size
  proved require plant.stands_for(store)
  claim result.timetable.size == store.cases.size
  claim every i in 0..store.cases.size { result.timetable[i].rule == store.cases[i].defrosts }
  claim identical(result.week, plain.simulate_week(plant, result.timetable))

  // This is the harm itself, in degrees and not in minutes.
  claim if result.is_recommended {
    every i in 0..plant.units.size {
      not (result.week.cases[i].warmest_c > plant.units[i].limit_c)
    }
  }

  // And against the limit as the engineer wrote it, which was rounded to a 32-bit float.
  claim if result.is_recommended {
    every i in 0..store.cases.size {
      F64(result.week.cases[i].warmest_c) <= store.cases[i].food_limit_c + 0.00001
    }
  }

  judged(plant, search.best_candidate(plant, store.defrost_rules(), rounds, seed))
}

fn judged(plant: Plant, best: Candidate) -> Advice {
  week = plain.simulate_week(plant, best.timetable)
  minutes_over = week.cases.map(case => case.minutes_over)
  if minutes_over != best.outcome.minutes_over or week.peak_kj != best.outcome.peak_kj {
    panic("the lanes and the plain simulation disagree")
  }

  Advice {
    is_recommended: week.cases.all(case => case.minutes_over == 0),
    timetable: best.timetable,
    week,
  }
}
