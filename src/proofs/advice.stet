part of advice

// Each has the figures of this timetable's weeks in its own condition.
spec fn are_of(summaries: [Summary], plants: [Plant], timetable: [Times], weeks: Int) -> Bool {
  summaries.size == plants.size and every c in 0..plants.size {
    (seen, model, end) = (summaries[c], Model { plant: plants[c], timetable }, end_of(weeks))
    seen.cases.size == model.size()
      and identical(seen.peak_kj, model.peak_kj(end / 15))
      and seen.minutes_short == model.minutes_short(end)
      and every i in 0..model.size() {
        seen.cases[i].minutes_over == model.state(i, end).minutes_over
          and plain.is_consistent(seen.cases[i], plants[c].units[i].limit_c)
      }
  }
}

spec fn all_stays_cold(plants: [Plant], timetable: [Times]) -> Bool {
  every c in 0..plants.size {
    every i in 0..plants[c].units.size {
      every time in minutes_per_day + 1..end_of(judged_weeks) + 1 {
        food_c = Model { plant: plants[c], timetable }.state(i, time).heat.food_c
        not food_c.is_nan() and not (food_c > plants[c].units[i].limit_c)
      }
    }
  }
}

proof fn limits_are_as_written(store: Store, plants: [Plant], timetable: [Times]) {
  require stand_for(plants, store), all_stays_cold(plants, timetable)
  claim keeps_written_limits(timetable, store, plants)

  prove every c in 0..plants.size {
    every i in 0..store.cases.size {
      every time in minutes_per_day + 1..end_of(judged_weeks) + 1 {
        food_c = Model { plant: plants[c], timetable }.state(i, time).heat.food_c
        F64(food_c) <= store.cases[i].food_limit_c + 0.00001
      }
    }
  } by {
    spec food_c = Model { plant: plants[c], timetable }.state(i, time).heat.food_c
    prove plants[c].units.size == store.cases.size
    prove plants[c].units[i].limit_c == F32(store.cases[i].food_limit_c)
    prove food_c <= F32(store.cases[i].food_limit_c)
  }
}
