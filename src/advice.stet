// Decides whether the search's best timetable is recommended. It trusts neither the search nor the
// lanes with food: it runs the week again in the plain simulation, and goes by that.
import ./children { Candidate }
import ./defrosts { Timetable }
import ./model { Model }
import ./plain { Week }
import ./plant { Plant }
import ./search
import ./store { Store }
import ./week { minutes_per_day, minutes_per_week }

pub type Advice {
  pub readonly is_recommended: Bool,
  pub readonly timetable: Timetable,
  pub readonly week: Week,
}
  claim @is_recommended == every case in @week.cases { case.minutes_over == 0 }

pub fn advise(store: Store, plant: Plant, rounds: Size, seed: u64) -> Advice {
  require plant.units.size == store.cases.size
  proved require plant.stands_for(store)
  claim result.timetable.size == store.cases.size
  claim every i in 0..store.cases.size { result.timetable[i].rule == store.cases[i].defrosts }
  claim identical(result.week, plain.simulate_week(plant, result.timetable))

  // "This came closest" is only true of the timetable that the search put first.
  claim last search.best_candidate(searched, _, _, _) returned best
    and identical(searched, plant)
    and identical(result.timetable, best.timetable)

  // This is the harm itself, in degrees and not in minutes.
  claim if result.is_recommended {
    every i in 0..plant.units.size {
      not (result.week.cases[i].warmest_c > plant.units[i].limit_c)
    }
  }

  // And at every minute of twelve weeks in a row, against the limit as it was written, before it
  // became a 32-bit float.
  spec model = Model { plant, timetable: result.timetable }
  claim if result.is_recommended {
    every i in 0..store.cases.size {
      every time in minutes_per_day + 1..minutes_per_day + 12 * minutes_per_week + 1 {
        F64(model.state(i, time).heat.food_c) <= store.cases[i].food_limit_c + 0.00001
      }
    }
  }

  judged(plant, search.best_candidate(plant, store.defrost_rules(), rounds, seed))
}

fn judged(plant: Plant, best: Candidate) -> Advice {
  week = plain.simulate_week(plant, best.timetable)
  minutes_over = week.cases.map(case => case.minutes_over)
  if minutes_over != best.outcome.minutes_over or week.peak_kj != best.outcome.peak_kj {
    panic("the lanes and the plain simulation disagree")
  }

  if week.cases.any(case => case.has_diverged) { panic("the simulation diverged") }

  Advice {
    is_recommended: week.cases.all(case => case.minutes_over == 0),
    timetable: best.timetable,
    week,
  }
}
