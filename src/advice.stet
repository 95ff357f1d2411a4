// Picks the timetable to show, and decides whether it's recommended. It trusts neither search, nor
// the lanes, with food: it runs twelve weeks in the plain simulation, and goes by that.
import ./defrosts { Timetable }
import ./lasting
import ./model { Model, end_of }
import ./outcome { Outcome }
import ./plain { Summary }
import ./plant { Plant }
import ./search
import ./store { Store }
import ./week { judged_weeks, minutes_per_day, minutes_per_week }

pub type Advice {
  pub readonly is_recommended: Bool,
  pub readonly timetable: Timetable,
  pub readonly summary: Summary,
}
  claim @is_recommended == every case in @summary.cases { case.minutes_over == 0 }

pub fn advise(store: Store, plant: Plant, rounds: Size, seed: u64) -> Advice {
  require plant.units.size == store.cases.size
  proved require plant.stands_for(store)
  claim result.timetable.size == store.cases.size
  claim every i in 0..store.cases.size { result.timetable[i].rule == store.cases[i].defrosts }
  claim identical(result.summary, plain.simulate(plant, result.timetable, judged_weeks))

  // The search's best timetable is shown, unless it's safe in its first week and fails later. Then
  // it's the best of those that were run for twelve weeks, starting from that one.
  claim last search.best_candidate(searched, _, _, _) returned best
    and identical(searched, [plant])
    and if rounds > 0 and only_fails_later(Model { plant, timetable: best.timetable() }) {
      last lasting.best_candidate(continued, _, start, more_rounds, _) returned found
        and identical((continued, start, more_rounds), ([plant], best.timetable(), rounds))
        and identical(result.timetable, found.timetable())
    } else {
      identical(result.timetable, best.timetable()) and lasting.best_candidate never called
    }

  // This is the harm itself, in degrees and not in minutes.
  claim if result.is_recommended {
    every i in 0..plant.units.size {
      not (result.summary.cases[i].warmest_c > plant.units[i].limit_c)
    }
  }

  // And at every minute of twelve weeks in a row, against the limit as it was written, before it
  // became a 32-bit float.
  spec model = Model { plant, timetable: result.timetable }
  claim if result.is_recommended {
    every i in 0..store.cases.size {
      every time in minutes_per_day + 1..minutes_per_day + 12 * minutes_per_week + 1 {
        F64(model.state(i, time).heat.food_c) <= store.cases[i].food_limit_c + 0.00001
      }
    }
  }

  rules = store.defrost_rules()
  best = search.best_candidate([plant], rules, rounds, seed)
  check_lanes(best.outcome, plain.simulate(plant, best.timetable(), 1))
  advice = judged(plant, best.timetable())
  spec first = Model { plant, timetable: best.timetable() }
  proof first.has_figures(best.outcome)
  prove only_fails_later(first)
    == (not advice.is_recommended and best.outcome.minutes_over.sum() <= 0)
  if advice.is_recommended or best.outcome.minutes_over.sum() > 0 or rounds == 0 { return advice }

  found = lasting.best_candidate([plant], rules, best.timetable(), rounds, seed)
  second = judged(plant, found.timetable())
  check_lanes(found.outcome, second.summary)
  second
}

spec fn only_fails_later(model: Model) -> Bool {
  model.minutes_over(end_of(1)) == 0
    and any case in 0..model.size() { model.state(case, end_of(judged_weeks)).minutes_over > 0 }
}

fn check_lanes(outcome: Outcome, summary: Summary) {
  minutes_over = summary.cases.map(case => case.minutes_over)
  if minutes_over != outcome.minutes_over or summary.peak_kj != outcome.peak_kj {
    panic("the lanes and the plain simulation disagree")
  }
}

fn judged(plant: Plant, timetable: Timetable) -> Advice {
  summary = plain.simulate(plant, timetable, judged_weeks)
  if summary.cases.any(case => case.has_diverged) { panic("the simulation diverged") }

  Advice { is_recommended: summary.cases.all(case => case.minutes_over == 0), timetable, summary }
}
