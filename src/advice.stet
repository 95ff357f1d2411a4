// Picks the timetable to show, and decides whether it's recommended. It trusts neither search, nor
// the lanes, with food: it runs twelve weeks of each condition in the plain simulation, and goes by
// that.
import parallel
import ./children { Candidate }
import ./contender { Contender, figures_of }
import ./defrosts { Times, Timetable }
import ./lasting
import ./model { Model, end_of, unit_at }
import ./outcome { Bar, Outcome }
import ./plain { Summary }
import ./plant { Plant, stand_for }
import ./search
import ./store { Store }
import ./week { WeekCount, judged_weeks, minutes_per_day, minutes_per_week }

pub type Advice {
  pub readonly is_recommended: Bool,
  pub readonly timetable: Timetable,
  pub readonly summaries: List<Summary>,  // for each condition
}
  claim @is_recommended == every summary in @summaries {
    every case in summary.cases { case.minutes_over == 0 }
  }

// There's a plant for each of the store's conditions.
pub fn advise(store: Store, plants: [Plant], rounds: Size, seed: u64) -> Advice {
  proved require stand_for(plants, store)
  claim result.timetable.size == store.cases.size
  claim every i in 0..store.cases.size { result.timetable[i].rule == store.cases[i].defrosts }
  claim result.summaries.size == plants.size
  claim every c in 0..plants.size {
    identical(result.summaries[c], plain.simulate(plants[c], result.timetable, judged_weeks))
  }

  // With no rounds, the staggered timetable is shown. No answer is worse over twelve weeks.
  spec by_hand = search.staggered(store.defrost_rules())
  claim if rounds == 0 { identical(result.timetable, by_hand) }
  claim figures_of(plants, result.timetable, judged_weeks)
    .are_as_good_as(figures_of(plants, by_hand, judged_weeks))

  // Otherwise it's the better of that and the search's best, unless the best is safe in every first
  // week and fails later. Then it's the best of those that were run for twelve weeks from there.
  claim if rounds > 0 {
    last search.best_candidate(searched, _, _, _) returned best
      and identical(searched, plants)
      and if only_fails_later(plants, best.timetable()) {
        last lasting.best_candidate(continued, _, start, more_rounds, _) returned found
          and identical((continued, more_rounds), (plants, rounds))
          and identical(start, best.timetable())
          and identical(result.timetable, found.timetable())
      } else {
        identical(result.timetable, the_better(plants, best.timetable(), by_hand))
          and lasting.best_candidate never called
      }
  }

  // This is the harm itself, in degrees and not in minutes.
  claim if result.is_recommended {
    every c in 0..plants.size {
      every i in 0..plants[c].units.size {
        not (result.summaries[c].cases[i].warmest_c > plants[c].units[i].limit_c)
      }
    }
  }

  // And at every minute of twelve weeks in a row in every condition, against the limit as it was
  // written, before it became a 32-bit float.
  claim if result.is_recommended {
    every c in 0..plants.size {
      model = Model { plant: plants[c], timetable: result.timetable }
      every i in 0..store.cases.size {
        every time in minutes_per_day + 1..minutes_per_day + 12 * minutes_per_week + 1 {
          F64(model.state(i, time).heat.food_c) <= store.cases[i].food_limit_c + 0.00001
        }
      }
    }
  } by {
    if result.is_recommended { limits_are_as_written(store, plants, result.timetable) }
  }

  // A coil that runs above freezing has no frost at any minute, in any condition.
  claim every c in 0..plants.size {
    every i in 0..store.cases.size {
      every time in 0..end_of(judged_weeks) + 1 {
        if store.cases[i].setpoint_c > 8.0 {
          Model { plant: plants[c], timetable: result.timetable }.state(i, time).heat.frost == 0.0
        }
      }
    }
  } by {
    warm_coil_is_frost_free(store, plants, c, i)
    Model { plant: plants[c], timetable: result.timetable }.never_frosts(i, time)
  }

  rules = store.defrost_rules()
  staggered = search.staggered(rules)
  if rounds == 0 { return judged(plants, staggered) }

  best = search.best_candidate(plants, rules, rounds, seed)
  check_all_lanes(best, summaries_of(plants, best.timetable(), 1))

  // A condition's plain simulation takes one core, so a second timetable adds little time.
  timetables: [Timetable; 2] = [best.timetable(), staggered]
  both = parallel.map(timetables, timetable => judged(plants, timetable))
  advice = both[0]

  // The test below is the one in the claim.
  prove only_fails_later(plants, best.timetable())
    == (not advice.is_recommended and best.outcome.minutes_over.sum() <= 0)
  if advice.is_recommended or best.outcome.minutes_over.sum() > 0 {
    return if is_better(both[1], advice, proof_only(plants)) { both[1] } else { advice }
  }

  found = lasting.best_candidate(plants, rules, best.timetable(), rounds, seed)
  second = judged(plants, found.timetable())
  check_all_lanes(found, second.summaries)
  second
}

// On a tie, it's the first.
spec fn the_better(plants: [Plant], first: [Times], second: [Times]) -> [Times] {
  held = figures_of(plants, first, judged_weeks)
  if held.are_as_good_as(figures_of(plants, second, judged_weeks)) { first } else { second }
}

spec fn only_fails_later(plants: [Plant], timetable: [Times]) -> Bool {
  figures_of(plants, timetable, 1).minutes_over == 0 and any plant in plants {
    model = Model { plant, timetable }
    any case in 0..model.size() { model.state(case, end_of(judged_weeks)).minutes_over > 0 }
  }
}

spec fn all_stays_cold(plants: [Plant], timetable: [Times]) -> Bool {
  every c in 0..plants.size {
    every i in 0..plants[c].units.size {
      every time in minutes_per_day + 1..end_of(judged_weeks) + 1 {
        food_c = Model { plant: plants[c], timetable }.state(i, time).heat.food_c
        not food_c.is_nan() and not (food_c > plants[c].units[i].limit_c)
      }
    }
  }
}

proof fn limits_are_as_written(store: Store, plants: [Plant], timetable: [Times]) {
  require stand_for(plants, store), all_stays_cold(plants, timetable)
  claim every c in 0..plants.size {
    every i in 0..store.cases.size {
      every time in minutes_per_day + 1..end_of(judged_weeks) + 1 {
        food_c = Model { plant: plants[c], timetable }.state(i, time).heat.food_c
        F64(food_c) <= store.cases[i].food_limit_c + 0.00001
      }
    }
  } by {
    spec food_c = Model { plant: plants[c], timetable }.state(i, time).heat.food_c
    prove plants[c].units.size == store.cases.size
    prove plants[c].units[i].limit_c == F32(store.cases[i].food_limit_c)
    prove food_c <= F32(store.cases[i].food_limit_c)
  }
}

proof fn warm_coil_is_frost_free(store: Store, plants: [Plant], condition: Int, case: Int) {
  require stand_for(plants, store), 0 <= condition < plants.size, 0 <= case < store.cases.size
  require store.cases[case].setpoint_c > 8.0
  claim unit_at(plants[condition].units, case).is_frost_free(), plants[condition].capacity > 0.0
}

// Each has the figures of this timetable's weeks in its own condition.
spec fn are_of(summaries: [Summary], plants: [Plant], timetable: [Times], weeks: Int) -> Bool {
  summaries.size == plants.size and every c in 0..plants.size {
    (seen, model, end) = (summaries[c], Model { plant: plants[c], timetable }, end_of(weeks))
    seen.cases.size == model.size()
      and identical(seen.peak_kj, model.peak_kj(end / 15))
      and seen.minutes_short == model.minutes_short(end)
      and every i in 0..model.size() {
        seen.cases[i].minutes_over == model.state(i, end).minutes_over
          and plain.is_consistent(seen.cases[i], plants[c].units[i].limit_c)
      }
  }
}

fn summaries_of(plants: [Plant], timetable: [Times], weeks: WeekCount) -> List<Summary> {
  claim are_of(result, plants, timetable, weeks)
  claim every c in 0..plants.size {
    model = Model { plant: plants[c], timetable }
    result[c].cases.size == model.size() and every i in 0..model.size() {
      plain.is_warmest(result[c].cases[i], model, i, end_of(weeks))
        and plain.is_consistent(result[c].cases[i], plants[c].units[i].limit_c)
    }
  }

  parallel.map(plants, plant => plain.simulate(plant, timetable, weeks))
}

fn check_all_lanes(found: Contender, summaries: [Summary]) {
  for condition, summary in summaries {
    check_lanes(found.by_condition[condition].outcome, summary)
  }
}

fn check_lanes(outcome: Outcome, summary: Summary) {
  minutes_over = summary.cases.map(case => case.minutes_over)
  if minutes_over != outcome.minutes_over or summary.peak_kj != outcome.peak_kj {
    panic("the lanes and the plain simulation disagree")
  }
}

fn judged(plants: [Plant], timetable: Timetable) -> Advice {
  claim if result.is_recommended { all_stays_cold(plants, result.timetable) }
  claim identical(result.timetable, timetable),
    are_of(result.summaries, plants, timetable, judged_weeks)

  summaries = summaries_of(plants, timetable, judged_weeks)
  if summaries.any(summary => summary.cases.any(case => case.has_diverged)) {
    panic("the simulation diverged")
  }

  is_recommended = summaries.all(summary => summary.cases.all(case => case.minutes_over == 0))
  Advice { is_recommended, timetable, summaries }
}

// Fewer minutes over in all conditions together, or as few and a lower peak.
fn is_better(one: Advice, other: Advice, plants: ProofOnly<List<Plant>>) -> Bool {
  proved require plants.size > 0, are_of(one.summaries, plants, one.timetable, judged_weeks)
  proved require are_of(other.summaries, plants, other.timetable, judged_weeks)
  claim result == not figures_of(plants, other.timetable, judged_weeks)
    .are_as_good_as(figures_of(plants, one.timetable, judged_weeks))

  held = other.as_contender(plants).outcome
  Bar.set_by(one.as_contender(plants).outcome).is_missed_by(held.minutes_over.sum(), held.peak_kj)
}

fn Advice.as_contender(self, plants: ProofOnly<List<Plant>>) -> Contender {
  proved require plants.size > 0, are_of(@summaries, plants, @timetable, judged_weeks)
  claim identical(result.figures(), figures_of(plants, @timetable, judged_weeks)) by {
    contender.true_runs_add_up(result.by_condition, plants, @timetable, judged_weeks)
  }

  Contender.of(@summaries.map(summary => Candidate {
    timetable: @timetable,
    outcome: Outcome {
      minutes_over: summary.cases.map(case => case.minutes_over),
      peak_kj: summary.peak_kj,
      minutes_short: summary.minutes_short,
    },
  }))
}
