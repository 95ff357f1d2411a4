// Picks the timetable to show, and decides whether it's recommended. It trusts neither search, nor
// the lanes, with food: it runs twelve weeks of each condition in the plain simulation, and goes by
// that.
part proofs/advice

import parallel
import ./overall { OverallRun, figures_of }
import ./defrosts { Times, Timetable }
import ./lasting
import ./model { Model, end_of }
import ./outcome { Outcome }
import ./plain { Summary }
import ./plant { Plant, stand_for }
import ./search
import ./store { Store }
import ./week { WeekCount, judged_weeks, minutes_per_day, minutes_per_week }

pub type Advice {
  pub readonly is_recommended: Bool,
  pub readonly timetable: Timetable,
  pub readonly summaries: List<Summary>,  // for each condition
}
  claim @is_recommended == every summary in @summaries {
    every case in summary.cases { case.minutes_over == 0 }
  }

// There's a plant for each of the store's conditions.
pub fn advise(store: Store, plants: [Plant], rounds: Size, seed: u64) -> Advice {
  proved require stand_for(plants, store)
  claim keeps_defrost_rules(result.timetable, store)
  claim result.summaries.size == plants.size and every c in 0..plants.size {
    identical(result.summaries[c], plain.simulate(plants[c], result.timetable, judged_weeks))
  }

  spec by_hand = search.staggered(store.defrost_rules())
  claim if rounds == 0 { identical(result.timetable, by_hand) }
  claim if rounds > 0 {
    is_chosen_by_searching(result.timetable, plants, by_hand, rounds)
  }

  claim is_as_good_as(result.timetable, by_hand, plants)

  claim if result.is_recommended { warmest_moments_are_within_limits(result.summaries, plants) }
  claim if result.is_recommended { keeps_written_limits(result.timetable, store, plants) } by {
    limits_are_as_written(store, plants, result.timetable)
  }

  rules = store.defrost_rules()
  if rounds == 0 { return judged(plants, search.staggered(rules)) }

  best = search.best_in_first_week(plants, rules, rounds, seed)
  check_all_lanes(best, summaries_of(plants, best.timetable(), 1))
  (searched, staggered) = both_judged(plants, best.timetable(), search.staggered(rules))

  // A timetable that only fails later may have a variation that lasts, so the search goes on. That
  // search tries the staggered timetable too.
  is_safe_in_first_week = best.outcome.minutes_over.sum() == 0
  fails_later = is_safe_in_first_week and not searched.is_recommended
  prove fails_later == only_fails_later(plants, best.timetable())
  if fails_later {
    found = lasting.best_in_twelve_weeks(plants, rules, best.timetable(), rounds, seed)
    searched_further = judged(plants, found.timetable())
    check_all_lanes(found, searched_further.summaries)
    return searched_further
  }

  // The search only compared first weeks, so over twelve its starting point may still be better.
  if staggered.is_better_than(searched, proof_only(plants)) { staggered } else { searched }
}

fn judged(plants: [Plant], timetable: Timetable) -> Advice {
  claim if result.is_recommended { all_stays_cold(plants, result.timetable) }
  claim identical(result.timetable, timetable),
    are_of(result.summaries, plants, timetable, judged_weeks)

  summaries = summaries_of(plants, timetable, judged_weeks)
  if summaries.any(summary => summary.cases.any(case => case.has_diverged)) {
    panic("the simulation diverged")
  }

  is_recommended = summaries.all(summary => summary.cases.all(case => case.minutes_over == 0))
  Advice { is_recommended, timetable, summaries }
}

// A condition's plain simulation takes one core, so a second timetable adds little time.
fn both_judged(plants: [Plant], one: Timetable, other: Timetable) -> (Advice, Advice) {
  both = parallel.map([one, other], timetable => judged(plants, timetable))
  (both[0], both[1])
}

// Food comes first, and the peak only decides between equal minutes over.
fn Advice.is_better_than(self, other: Advice, plants: ProofOnly<List<Plant>>) -> Bool {
  proved require are_of(@summaries, plants, @timetable, judged_weeks)
  proved require are_of(other.summaries, plants, other.timetable, judged_weeks)
  claim result == not is_as_good_as(other.timetable, @timetable, plants)

  @minutes_over_and_peak(plants) < other.minutes_over_and_peak(plants)
}

// The minutes over of all cases and conditions, and the highest peak in any condition.
fn Advice.minutes_over_and_peak(self, plants: ProofOnly<List<Plant>>) -> (Int, F32) {
  proved require are_of(@summaries, plants, @timetable, judged_weeks)
  spec figures = figures_of(plants, @timetable, judged_weeks)
  claim result.0 == figures.minutes_over, identical(result.1, figures.peak_kj)

  var minutes_over = 0, peak_kj = F32(0)
  for done, summary in @summaries {
    spec so_far = figures_of(plants[..done], @timetable, judged_weeks)

    invariant minutes_over == so_far.minutes_over, identical(peak_kj, so_far.peak_kj)

    minutes_over += summary.cases.sum(case => case.minutes_over)
    if summary.peak_kj > peak_kj { peak_kj = summary.peak_kj }
  }

  (minutes_over, peak_kj)
}

fn summaries_of(plants: [Plant], timetable: [Times], weeks: WeekCount) -> List<Summary> {
  claim are_of(result, plants, timetable, weeks)
  claim every c in 0..plants.size {
    model = Model { plant: plants[c], timetable }
    every i in 0..model.size() {
      plain.is_warmest(result[c].cases[i], model, i, end_of(weeks))
    }
  }

  parallel.map(plants, plant => plain.simulate(plant, timetable, weeks))
}

fn check_all_lanes(found: OverallRun, summaries: [Summary]) {
  for condition, summary in summaries {
    check_lanes(found.by_condition[condition].outcome, summary)
  }
}

fn check_lanes(outcome: Outcome, summary: Summary) {
  minutes_over = summary.cases.map(case => case.minutes_over)
  if minutes_over != outcome.minutes_over or summary.peak_kj != outcome.peak_kj {
    panic("the lanes and the plain simulation disagree")
  }
}

spec fn keeps_defrost_rules(timetable: [Times], store: Store) -> Bool {
  timetable.size == store.cases.size
    and every i in 0..store.cases.size { timetable[i].rule == store.cases[i].defrosts }
}

// It's the better of the search's best and the staggered timetable, unless the best is safe in
// every first week and fails later. Then it's the best of those that were run for twelve weeks from
// there.
spec fn is_chosen_by_searching(
  shown: [Times],
  plants: [Plant],
  by_hand: [Times],
  rounds: Int,
) -> Bool {
  last search.best_in_first_week(searched, _, _, _) returned best
    and identical(searched, plants)
    and if only_fails_later(plants, best.timetable()) {
      last lasting.best_in_twelve_weeks(continued, _, start, more_rounds, _) returned found
        and identical((continued, more_rounds), (plants, rounds))
        and identical(start, best.timetable())
        and identical(shown, found.timetable())
    } else {
      identical(shown, the_better(plants, best.timetable(), by_hand))
        and lasting.best_in_twelve_weeks never called
    }
}

spec fn only_fails_later(plants: [Plant], timetable: [Times]) -> Bool {
  figures_of(plants, timetable, 1).minutes_over == 0 and any plant in plants {
    model = Model { plant, timetable }
    any case in 0..model.size() { model.state(case, end_of(judged_weeks)).minutes_over > 0 }
  }
}

// Over twelve weeks, in all conditions together.
spec fn is_as_good_as(one: [Times], other: [Times], plants: [Plant]) -> Bool {
  figures_of(plants, one, judged_weeks).are_as_good_as(figures_of(plants, other, judged_weeks))
}

// On a tie, it's the first.
spec fn the_better(plants: [Plant], first: [Times], second: [Times]) -> [Times] {
  if is_as_good_as(first, second, plants) { first } else { second }
}

// This rules out the harm itself, in degrees and not in minutes.
spec fn warmest_moments_are_within_limits(summaries: [Summary], plants: [Plant]) -> Bool {
  summaries.size == plants.size and every c in 0..plants.size {
    summaries[c].cases.size == plants[c].units.size and every i in 0..plants[c].units.size {
      not (summaries[c].cases[i].warmest_c > plants[c].units[i].limit_c)
    }
  }
}

// At every minute of twelve weeks in a row, in every condition, the food is within its limit as
// that was written, before it became a 32-bit float.
spec fn keeps_written_limits(timetable: [Times], store: Store, plants: [Plant]) -> Bool {
  every c in 0..plants.size {
    model = Model { plant: plants[c], timetable }
    every i in 0..store.cases.size {
      every time in minutes_per_day + 1..minutes_per_day + 12 * minutes_per_week + 1 {
        F64(model.state(i, time).heat.food_c) <= store.cases[i].food_limit_c + 0.00001
      }
    }
  }
}
