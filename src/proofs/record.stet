part of spread

// All that the record says is true of this timetable's week.
pub spec fn Record.is_of(self, layout: Layout, timetable: [Times]) -> Bool {
  opaque

  layout.seating(timetable).has_masks(@masks)
    and is_slack(layout, @slack)
    and @demand.size == period_count
    and are_estimates(layout, timetable, @demand, @slack)
    and has_shortages(layout.model(timetable), @short_minutes, first_week_end)
    and @checkpoints.size == layout.units.size
    and every row in 0..@checkpoints.size {
      are_checkpoints(layout.seating(timetable), row, @checkpoints[row].value, checkpoint_count)
    }
}

pub spec fn is_slack(layout: Layout, slack: F32) -> Bool {
  if not layout.can_run_apart { return slack == F32.infinity() }

  layout.scale().fits(slack)
    and 1000 * (layout.plant.units.size + 32) - 40 <= layout.scale().ticks(slack) <= 400_000_000
}

// How far an estimate may be from the exact sum. The rest of the slack is for the plain sum's own
// roundings, and for those of a comparison.
pub spec fn allowed_error(layout: Layout, slack: F32) -> Int {
  layout.scale().ticks(slack) - step_error * layout.plant.units.size - 8000
}

pub spec fn is_estimate(
  layout: Layout,
  timetable: [Times],
  kj: F32,
  time: Int,
  slack: F32,
) -> Bool {
  model = layout.model(timetable)
  is_exact = identical(kj, model.demand(time))
  if not layout.can_run_apart { return is_exact }

  exact = layout.seating(timetable).demands(time).exact()
  layout.scale().is_near(kj, exact, allowed_error(layout, slack))
    and (is_exact or (kj <= layout.plant.capacity and not model.is_short(time)))
}

pub spec fn is_period(
  layout: Layout,
  timetable: [Times],
  demand: Minutes,
  period: Int,
  slack: F32,
) -> Bool {
  opaque

  demand[demand_period] == 0.0 and every minute in 0..demand_period {
    is_estimate(layout, timetable, demand[minute], period * demand_period + minute, slack)
  }
}

pub spec fn are_estimates(
  layout: Layout,
  timetable: [Times],
  demands: [Minutes],
  slack: F32,
) -> Bool {
  every period in 0..demands.size { is_period(layout, timetable, demands[period], period, slack) }
}

pub spec fn has_shortages(model: Model, short_minutes: [Int], until: Int) -> Bool {
  every time in 0..until {
    if model.is_short(time) {
      short_minutes.has(time) and time <= short_minutes[short_minutes.size - 1]
    }
  }
}

pub spec fn are_checkpoints(seating: Seating, row: Int, states: [CaseRow], count: Int) -> Bool {
  states.size == count and every index in 0..count {
    seating.has_row(row, states[index], index * periods_per_checkpoint * demand_period)
  }
}

pub spec fn Trial.is_of(self, layout: Layout, timetable: [Times]) -> Bool {
  layout.model(timetable).has_first_week_outcome(@outcome)
    and if @record is some(record) { record.is_of(layout, timetable) }
}

// With every case seated, the rows need nothing else.
pub proof fn can_advance_all(layout: Layout, timetable: [Times], masks: Masks) {
  spec seating = layout.seating(timetable)

  require seating.has_masks(masks)

  claim can_advance(layout, seating, layout.units, masks), seating.suffices(0, first_week_end)

  prove every time in 0..first_week_end {
    identical(seating.demand(time), seating.model.demand(time))
      and if layout.can_run_apart { seating.demands(time).are_bounded() }
  } by {
    layout.bounds_demand(timetable, time)
  }
}

proof fn advance_estimates(layout: Layout, timetable: [Times], demand: Minutes, period: Int) {
  spec (seating, time) = (layout.seating(timetable), period * demand_period)

  require demand[demand_period] == 0.0
  require every minute in 0..demand_period {
    if layout.can_run_apart {
      seating.is_estimate(demand[minute], time + minute)
    } else {
      identical(demand[minute], seating.demand(time + minute))
    }
  }

  claim is_period(layout, timetable, demand, period, layout.slack())
  claim every minute in 0..demand_period {
    (demand[minute] > layout.plant.capacity) == seating.model.is_short(time + minute)
  }

  prove every minute in 0..demand_period {
    is_estimate(layout, timetable, demand[minute], time + minute, layout.slack())
  } by {
    layout.bounds_demand(timetable, time + minute)
  }
}

pub proof fn has_slack(layout: Layout) {
  claim is_slack(layout, layout.slack()), not (layout.slack() > 2.0 * layout.slack())
}

// This is what `period_slack` is for.
pub proof fn period_is_near(
  layout: Layout,
  timetable: [Times],
  demand: Minutes,
  period: Int,
  slack: F32,
) {
  spec (scale, time) = (layout.scale(), period * demand_period)
  spec (estimate, kj) =
    (estimated_kj(demand), layout.model(timetable).kj(time, time + demand_period))

  require is_slack(layout, slack), is_period(layout, timetable, demand, period, slack)

  claim not (estimate - period_slack(slack) > kj), not (estimate + period_slack(slack) < kj)

  if layout.can_run_apart {
    scale.zero(demand[demand_period])
    prove every minute in 0..demand_period { scale.is_near(demand[minute], 0, 7_300_000_000) } by {
      layout.bounds_demand(timetable, time + minute)
    }

    halves_are_near(scale, demand)
    minutes_are_near(layout, timetable, demand, period, slack, demand_period)
    scale.multiplies(slack)
    scale.adds(estimate, period_slack(slack))
    scale.subtracts(estimate, period_slack(slack))
    scale.keeps_order(kj, estimate - period_slack(slack))
    scale.keeps_order(estimate + period_slack(slack), kj)
  } else {
    prove period_slack(slack) == F32.infinity()
  }
}

spec fn ticks_in(scale: Scale, demand: Minutes, minutes: Int) -> Int {
  opaque

  require minutes <= demand_period + 1

  if minutes <= 0 {
    0
  } else {
    ticks_in(scale, demand, minutes - 1) + scale.ticks(demand[minutes - 1])
  }
}

proof fn halves_are_near(scale: Scale, demand: Minutes) {
  require every minute in 0..demand_period + 1 { scale.is_near(demand[minute], 0, 7_300_000_000) }
  claim scale.is_near(estimated_kj(demand), ticks_in(scale, demand, demand_period + 1), 35_000)

  unfold ticks_in(scale, demand, demand_period + 1) 17
  pairs_are_near(scale, demand[0], demand[8], demand[4], demand[12])
  pairs_are_near(scale, demand[1], demand[9], demand[5], demand[13])
  pairs_are_near(scale, demand[2], demand[10], demand[6], demand[14])
  pairs_are_near(scale, demand[3], demand[11], demand[7], demand[15])
  prove every first in 0..4 { scale.is_near(quarter(demand, first), 0, 30_000_000_000) }

  pairs_are_near(
    scale,
    quarter(demand, 0),
    quarter(demand, 2),
    quarter(demand, 1),
    quarter(demand, 3),
  )
}

spec fn quarter(demand: Minutes, first: Int) -> F32 {
  require 0 <= first < 4

  by_pairs(demand[first], demand[first + 8], demand[first + 4], demand[first + 12])
}

proof fn minutes_are_near(
  layout: Layout,
  timetable: [Times],
  demand: Minutes,
  period: Int,
  slack: F32,
  minutes: Int,
) {
  spec (scale, model, time) = (layout.scale(), layout.model(timetable), period * demand_period)

  require layout.can_run_apart,
    is_slack(layout, slack),
    is_period(layout, timetable, demand, period, slack)
  require 0 <= minutes <= demand_period
  decreases minutes

  claim scale.is_near(
    model.kj(time, time + minutes),
    ticks_in(scale, demand, minutes),
    minutes * scale.ticks(slack),
  )
  claim scale.is_near(model.kj(time, time + minutes), 0, minutes * 7_000_000_000)

  layout.can_estimate()
  scale.zero(0.0)
  if minutes > 0 {
    spec last = minutes - 1
    minutes_are_near(layout, timetable, demand, period, slack, last)
    layout.bounds_demand(timetable, time + last)
    prove is_estimate(layout, timetable, demand[last], time + last, slack)
    scale.adds(model.kj(time, time + last), model.demand(time + last))
  }
}

spec fn have_checkpoints(seating: Seating, checkpoints: [List<CaseRow>], count: Int) -> Bool {
  checkpoints.size == seating.row_count()
    and every row in 0..checkpoints.size { are_checkpoints(seating, row, checkpoints[row], count) }
}

spec fn has_counted(model: Model, short_minutes: [Int], until: Int) -> Bool {
  has_shortages(model, short_minutes, until)
    and short_minutes.count(minute => minute >= minutes_per_day) == model.minutes_short(until)
}
