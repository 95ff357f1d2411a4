// The plain simulation: one timetable, a minute at a time. It defines the physics, and every figure
// that's printed comes from it.
import ./defrosts { Times }
import ./plant { Plant, Unit }
import ./week { CountedMinute, DayMinute, WeekCount, WeekMinute, minutes_per_day, minutes_per_week }
import ./model { Heat, Model, end_of }

pub const demand_period = 15  // Demand is averaged over each quarter of an hour.

const sunday = minutes_per_week - minutes_per_day

pub data CaseSummary {
  minutes_over: Int = 0,
  warmest_c: F32 = -F32.infinity(),  // of the food
  warmest_at: CountedMinute = 0,
  has_diverged: Bool = false,        // Its food was NaN, which is above no limit.
  // If either of these is false, later weeks may be warmer.
  is_clear_on_sunday: Bool = false,  // the last one
  reaches_setpoint: Bool = false,    // with its air, in the last week
}

pub data Summary {
  cases: List<CaseSummary>,
  peak_kj: F32 = 0.0,          // the cooling that was asked for in the busiest period
  peak_at: CountedMinute = 0,  // when that period began
  minutes_short: Int = 0,      // when the compressors couldn't supply all that was asked
}

data State { air_c: F32, food_c: F32, frost: F32 = 0.0, is_calling: Bool = false }

// Each week carries on from the one before, and the figures cover them all.
pub fn simulate(plant: Plant, timetable: [Times], weeks: WeekCount) -> Summary {
  require timetable.size == plant.units.size
  claim result.cases.size == plant.units.size
  claim every i in 0..plant.units.size { is_consistent(result.cases[i], plant.units[i].limit_c) }

  spec model = Model { plant, timetable }
  claim every i in 0..plant.units.size {
    result.cases[i].minutes_over == model.state(i, end_of(weeks)).minutes_over
  }

  claim every i in 0..plant.units.size { is_warmest(result.cases[i], model, i, end_of(weeks)) }
  claim every i in 0..plant.units.size {
    result.cases[i].reaches_setpoint == has_reached_setpoint(model, i, weeks, end_of(weeks))
  }

  claim identical(result.peak_kj, model.peak_kj(end_of(weeks) / demand_period))
  claim result.minutes_short == model.minutes_short(end_of(weeks))

  var states = plant.units.map(unit => State {
    air_c: unit.cut_in_c,
    food_c: (unit.cut_out_c + unit.cut_in_c) * 0.5,
  })

  day = List.filled_by(minutes_per_day, minute => defrosting_at(timetable, minute))

  // The Sunday before isn't counted. It lets Monday begin with real frost and warmth.
  for minute in sunday..minutes_per_week {
    invariant are_at(model, states, minute - sunday)

    _ = run_minute(
      plant,
      day[minute % minutes_per_day],
      minute,
      edit states,
      proof_only(model),
      proof_only(minute - sunday),
    )
  }

  var seen = Summary { cases: List.filled(states.size, CaseSummary {}) }, period_kj = F32(0)
  last_monday = (weeks - 1) * minutes_per_week
  for minute in 0..weeks * minutes_per_week {
    spec time = minutes_per_day + minute

    invariant are_at(model, states, time)
    invariant every i in 0..plant.units.size {
      seen.cases[i].minutes_over == model.state(i, time).minutes_over
    }

    invariant every i in 0..plant.units.size { is_warmest(seen.cases[i], model, i, time) }
    invariant every i in 0..plant.units.size {
      seen.cases[i].reaches_setpoint == has_reached_setpoint(model, i, weeks, time)
    }

    invariant identical(period_kj, model.kj(time - time % demand_period, time))
    invariant identical(seen.peak_kj, model.peak_kj(time / demand_period))
    invariant seen.minutes_short == model.minutes_short(time)

    demand = run_minute(
      plant,
      day[minute % minutes_per_day],
      minute % minutes_per_week,
      edit states,
      proof_only(model),
      proof_only(time),
    )
    if demand > plant.capacity { seen.minutes_short += 1 }

    period_kj += demand
    if (minute + 1) % demand_period == 0 {
      if period_kj > seen.peak_kj {
        seen.peak_kj = period_kj
        seen.peak_at = minute + 1 - demand_period
      }

      period_kj = 0.0
    }

    for index, state in states {
      invariant every i in 0..plant.units.size {
        seen.cases[i].minutes_over
          == model.state(i, if i < index { time + 1 } else { time }).minutes_over
      }

      invariant every i in 0..plant.units.size {
        is_warmest(seen.cases[i], model, i, if i < index { time + 1 } else { time })
      }

      invariant every i in 0..plant.units.size {
        seen.cases[i].reaches_setpoint
          == has_reached_setpoint(model, i, weeks, if i < index { time + 1 } else { time })
      }

      proof model.counts(index, time)
      seen.cases[index].observe(state, plant.units[index], minute, last_monday)
    }
  }

  seen
}

fn CaseSummary.observe(
  edit self,
  state: State,
  unit: Unit,
  minute: CountedMinute,
  last_monday: CountedMinute,
) {
  claim if is_consistent(old self, unit.limit_c) { is_consistent(self, unit.limit_c) }

  if state.food_c > unit.limit_c { @minutes_over += 1 }
  if state.food_c > @warmest_c { (@warmest_c, @warmest_at) = (state.food_c, minute) }
  if state.food_c.is_nan() { @has_diverged = true }
  if minute >= last_monday + sunday and state.frost == 0.0 { @is_clear_on_sunday = true }
  if minute >= last_monday and state.air_c <= unit.cut_out_c { @reaches_setpoint = true }
}

// Food has minutes over its limit exactly when its warmest moment is over it.
pub spec fn is_consistent(case: CaseSummary, limit_c: F32) -> Bool {
  not case.warmest_c.is_nan()
    and case.minutes_over >= 0
    and (case.minutes_over > 0) == (case.warmest_c > limit_c)
}

// The food was no warmer after any counted minute so far, and was this warm after `warmest_at`.
pub spec fn is_warmest(seen: CaseSummary, model: Model, case: Int, time: Int) -> Bool {
  (every counted in minutes_per_day + 1..time + 1 {
    seen.has_diverged or model.state(case, counted).heat.food_c <= seen.warmest_c
  })
    and (seen.warmest_c == -F32.infinity()
      or seen.warmest_c == model.state(case, minutes_per_day + seen.warmest_at + 1).heat.food_c)
}

// The case's air was at or below its setpoint after some minute of the last week, so far.
spec fn has_reached_setpoint(model: Model, case: Int, weeks: Int, time: Int) -> Bool {
  any counted in end_of(weeks - 1) + 1..time + 1 {
    model.state(case, counted).heat.air_c <= model.unit(case).cut_out_c
  }
}

// Returns the cooling that the cases asked for. If it's too much, each gets the same share of it.
fn run_minute(
  plant: Plant,
  defrosting: [Bool],
  minute: WeekMinute,
  edit states: [State],
  model: ProofOnly<Model>,
  time: ProofOnly<Int>,
) -> F32 {
  proved require identical(model.plant, plant),
    time >= 0,
    minute == (time + sunday) % minutes_per_week
  proved require are_at(model, states, time), defrosting.size == states.size
  proved require every i in 0..states.size { defrosting[i] == model.is_defrosting(i, time) }
  claim are_at(model, states, time + 1)
  claim identical(result, model.demand(time))

  var demand = F32(0)
  for index, unit in plant.units {
    invariant identical(demand, model.demand_of_first(index, time))

    proof model.adds_demand(index, time)
    edit state = states[index]
    state.is_calling = state.air_c > if state.is_calling { unit.cut_out_c } else { unit.cut_in_c }
    if not defrosting[index] { demand += cooling_asked(unit, state) }
  }

  share = if demand > plant.capacity { plant.capacity / demand } else { 1.0 }
  for index, unit in plant.units {
    invariant every i in 0..states.size {
      if i < index {
        is_at(model, states[i], i, time + 1)
      } else {
        has_switched(states[i], model.state(i, time).heat)
      }
    }

    proof model.steps(index, time)
    edit state = states[index]
    gain = unit.gains[Int(plant.is_open[minute])]
    to_food = unit.food_contact * (state.air_c - state.food_c)
    var to_air = gain * (plant.store_c - state.air_c) - to_food

    if defrosting[index] {
      // Frost soaks up the heater's heat, and the air's if that's above freezing, until it's gone.
      from_air = unit.frost_contact * if state.air_c > 0.0 { state.air_c } else { 0.0 }
      melted = if state.frost < unit.heater + from_air {
        state.frost
      } else {
        unit.heater + from_air
      }

      state.frost -= melted
      to_air += unit.heater - melted
    } else {
      cooling = cooling_asked(unit, state) * share
      state.frost += cooling * unit.frosting
      to_air -= cooling * unit.dry_share
    }

    state.air_c += to_air * unit.air_c_per_kj
    state.food_c += to_food * unit.food_c_per_kj
  }

  demand
}

spec fn are_at(model: Model, states: [State], time: Int) -> Bool {
  states.size == model.size() and every i in 0..states.size { is_at(model, states[i], i, time) }
}

spec fn is_at(model: Model, state: State, case: Int, time: Int) -> Bool {
  unit = model.unit(case)
  switch_c = if state.is_calling { unit.cut_out_c } else { unit.cut_in_c }
  identical(
    Heat { air_c: state.air_c, food_c: state.food_c, frost: state.frost, switch_c },
    model.state(case, time).heat,
  )
}

// Halfway through a minute, only the thermostat has moved on.
spec fn has_switched(state: State, heat: Heat) -> Bool {
  identical((state.air_c, state.food_c, state.frost), (heat.air_c, heat.food_c, heat.frost))
    and state.is_calling == (heat.air_c > heat.switch_c)
}

fn cooling_asked(unit: Unit, state: State) -> F32 {
  possible = unit.cooling - state.frost * unit.choking
  if state.is_calling and possible > 0.0 { possible } else { 0.0 }
}

fn defrosting_at(timetable: [Times], minute: DayMinute) -> List<Bool> {
  claim result.size == timetable.size
  claim every i in 0..timetable.size { result[i] == timetable[i].is_on_at(minute) }

  timetable.map(times => is_defrosting(times, minute))
}

fn is_defrosting(times: Times, minute: DayMinute) -> Bool {
  claim result == times.is_on_at(minute)

  times.starts.any(start => (minute - start).floor_mod(minutes_per_day) < times.rule.minutes)
}

// Converts the heat that's moved in one period to its average power.
pub fn average_kw(period_kj: F32) -> F64 { F64(period_kj) / F64(demand_period * 60) }
