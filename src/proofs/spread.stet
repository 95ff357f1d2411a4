part of spread

// The rows, their units and their masks are those of the seated cases.
pub spec fn can_advance(layout: Layout, seating: Seating, units: [UnitRow], masks: Masks) -> Bool {
  identical(seating.model.plant, layout.plant)
    and identical(seating.scale, layout.scale())
    and seating.has_units(units)
    and seating.has_masks(masks)
    and seating.cases.size <= layout.plant.units.size
    and if layout.can_run_apart { seating.is_bounded() }
}

spec fn are_masks_of(seating: Seating, masks: [PeriodMasks], period: Int) -> Bool {
  masks.size == seating.row_count() and every row in 0..masks.size {
    every minute in 0..demand_period {
      every k in 0..lane_count {
        has_lane(masks[row][minute], k) == seating.model.is_defrosting(
          seating.case(lane_count * row + k),
          period * demand_period + minute,
        )
      }
    }
  }
}

spec fn can_guess(
  layout: Layout,
  seating: Seating,
  period: Int,
  units: [UnitRow],
  masks: [PeriodMasks],
  before: [CaseRow],
) -> Bool {
  identical(seating.model.plant, layout.plant)
    and identical(seating.scale, layout.scale())
    and layout.can_run_apart
    and 0 <= period < period_count
    and rows.stays_the_same(layout.plant, period)
    and seating.has_units(units)
    and are_masks_of(seating, masks, period)
    and seating.has_rows(before, period * demand_period)
    and seating.cases.size <= layout.plant.units.size
    and seating.is_bounded()
}

// If the estimates are well within capacity, the guess that the compressors keep up was right.
proof fn guess_holds(
  layout: Layout,
  seating: Seating,
  period: Int,
  units: [UnitRow],
  masks: [PeriodMasks],
  before: [CaseRow],
  after: [CaseRow],
  zeros: PeriodRows,
  by_lane: PeriodRows,
) {
  spec (time, model) = (period * demand_period, seating.model)
  spec setting = setting_at(layout.plant, time)

  require can_guess(layout, seating, period, units, masks, before),
    after.size == before.size,
    vectors.is_clear(zeros)
  require apart.has_run_apart(units, setting, masks, before, after, zeros, by_lane)
  require every minute in 0..demand_period {
    not (across(by_lane[minute]) > layout.plant.capacity - layout.slack())
  }

  claim if seating.suffices(time, time + demand_period) {
    seating.has_rows(after, time + demand_period)
  }

  claim every minute in 0..demand_period {
    if seating.suffices(time, time + minute) {
      seating.is_estimate(across(by_lane[minute]), time + minute)
    }
  }

  layout.can_estimate()
  prove every row in 0..before.size {
    every k in 0..lane_count {
      apart.is_sound(units[row].in_lane(k), before[row].lane(k).heat)
    }
  } by {
    apart.always_sound(model, seating.case(lane_count * row + k), time)
  }

  prove are_solo_sums(units, setting, masks, before, by_lane)
  prove every minute in 0..demand_period {
    if seating.suffices(time, time + minute) {
      seating.is_estimate(across(by_lane[minute]), time + minute)
    }
  } by {
    keeps_up(layout, seating, period, units, masks, before, by_lane, minute)
    is_estimated(layout, seating, period, units, masks, before, by_lane, minute)
  }

  if seating.suffices(time, time + demand_period) {
    keeps_up(layout, seating, period, units, masks, before, by_lane, demand_period)
    prove every row in 0..before.size {
      every k in 0..lane_count {
        identical(
          after[row].lane(k),
          model.state(seating.case(lane_count * row + k), time + demand_period),
        )
      }
    } by {
      Solo.of(units[row], setting, masks[row], before[row], k)
        .goes_as(model, seating.case(lane_count * row + k), period, demand_period)
    }
  }
}

spec fn are_solo_sums(
  units: [UnitRow],
  setting: Setting,
  masks: [PeriodMasks],
  before: [CaseRow],
  by_lane: PeriodRows,
) -> Bool {
  units.size == before.size and masks.size == before.size and every minute in 0..demand_period {
    every k in 0..lane_count {
      identical(
        by_lane[minute][k],
        apart.solo_sum(units, setting, masks, before, k, minute, 0.0, before.size),
      )
    }
  }
}

proof fn keeps_up(
  layout: Layout,
  seating: Seating,
  period: Int,
  units: [UnitRow],
  masks: [PeriodMasks],
  before: [CaseRow],
  by_lane: PeriodRows,
  minutes: Int,
) {
  spec time = period * demand_period

  require can_guess(layout, seating, period, units, masks, before), 0 <= minutes <= demand_period
  require are_solo_sums(units, setting_at(layout.plant, time), masks, before, by_lane)
  require every minute in 0..demand_period {
    not (across(by_lane[minute]) > layout.plant.capacity - layout.slack())
  }

  require seating.suffices(time, time + minutes)
  decreases minutes

  claim seating.model.keeps_up(time, time + minutes)

  if minutes > 0 {
    keeps_up(layout, seating, period, units, masks, before, by_lane, minutes - 1)
    is_estimated(layout, seating, period, units, masks, before, by_lane, minutes - 1)
  }
}

proof fn is_estimated(
  layout: Layout,
  seating: Seating,
  period: Int,
  units: [UnitRow],
  masks: [PeriodMasks],
  before: [CaseRow],
  by_lane: PeriodRows,
  minute: Int,
) {
  spec time = period * demand_period

  require can_guess(layout, seating, period, units, masks, before), 0 <= minute < demand_period
  require are_solo_sums(units, setting_at(layout.plant, time), masks, before, by_lane)
  require not (across(by_lane[minute]) > layout.plant.capacity - layout.slack())
  require seating.model.keeps_up(time, time + minute)

  claim seating.is_estimate(across(by_lane[minute]), time + minute),
    not seating.is_short(time + minute)

  spec (demands, estimate) = (seating.demands(time + minute), across(by_lane[minute]))
  prove every k in 0..lane_count {
    identical(by_lane[minute][k], demands.in_lane(k, before.size))
  } by {
    lane_adds_up(layout, seating, period, units, masks, before, k, minute, before.size)
  }

  demands.across_is_near(before.size, by_lane[minute])
  is_within_capacity(layout, demands, estimate)
}

// This is what `Layout.slack` is for.
proof fn is_within_capacity(layout: Layout, demands: Demands, estimate: F32) {
  require layout.can_run_apart, identical(demands.scale, layout.scale()), demands.are_bounded()
  require demands.kjs.size <= layout.plant.units.size
  require demands.scale.is_near(estimate, demands.exact(), step_error * (demands.kjs.size + 30))
  require not (estimate > layout.plant.capacity - layout.slack())
  claim estimate <= layout.plant.capacity,
    demands.in_order(demands.kjs.size) <= layout.plant.capacity

  demands.in_order_is_near(demands.kjs.size)
  layout.has_room(estimate, layout.slack())
  layout.supplies(estimate)
}

proof fn lane_adds_up(
  layout: Layout,
  seating: Seating,
  period: Int,
  units: [UnitRow],
  masks: [PeriodMasks],
  before: [CaseRow],
  lane: Lane,
  minute: Int,
  count: Int,
) {
  spec time = period * demand_period
  spec setting = setting_at(layout.plant, time)

  require can_guess(layout, seating, period, units, masks, before),
    0 <= minute < demand_period,
    0 <= count <= before.size
  require seating.model.keeps_up(time, time + minute)
  decreases count

  claim identical(
    apart.solo_sum(units, setting, masks, before, lane, minute, 0.0, count),
    seating.demands(time + minute).in_lane(lane, count),
  )

  if count > 0 {
    spec (row, seat) = (count - 1, lane_count * (count - 1) + lane)
    lane_adds_up(layout, seating, period, units, masks, before, lane, minute, row)
    Solo.of(units[row], setting, masks[row], before[row], lane)
      .goes_as(seating.model, seating.case(seat), period, minute)
    seating.asks(seat, time + minute)
  }
}

spec fn have_asked(
  units: [UnitRow],
  cases: [CaseRow],
  masks: [PeriodMasks],
  minute: Int,
  asked: [Row],
  count: Int,
) -> Bool {
  0 <= minute < demand_period
    and count <= min(min(units.size, cases.size), min(masks.size, asked.size))
    and every row in 0..count {
      every k in 0..lane_count {
        identical(
          asked[row][k],
          0.0
            + cases[row].lane(k).heat.asked(units[row].in_lane(k), has_lane(masks[row][minute], k)),
        )
      }
    }
}

spec fn are_demands(asked: [Row], demands: Demands) -> Bool {
  every row in 0..asked.size {
    every k in 0..lane_count { identical(asked[row][k], demands.kj(lane_count * row + k)) }
  }
}

proof fn seats_ask(
  seating: Seating,
  units: [UnitRow],
  cases: [CaseRow],
  masks: [PeriodMasks],
  period: Int,
  minute: Int,
  asked: [Row],
) {
  spec time = period * demand_period + minute

  require seating.has_units(units),
    are_masks_of(seating, masks, period),
    seating.has_rows(cases, time)
  require asked.size == cases.size, have_asked(units, cases, masks, minute, asked, cases.size)

  claim are_demands(asked, seating.demands(time))
  claim identical(seating.demands(time).in_order(lane_count * asked.size), seating.demand(time))

  seating.spare_seats_add_nothing(lane_count * asked.size, time)
  prove every row in 0..asked.size {
    every k in 0..lane_count {
      identical(asked[row][k], seating.demands(time).kj(lane_count * row + k))
    }
  } by {
    seating.asks(lane_count * row + k, time)
    amounts_add_up(0.0, seating.demands(time).kj(lane_count * row + k))
  }
}

spec fn have_stepped(
  units: [UnitRow],
  setting: Setting,
  masks: [PeriodMasks],
  minute: Int,
  share: F32,
  before: [CaseRow],
  after: [CaseRow],
  count: Int,
) -> Bool {
  0 <= minute < demand_period
    and count <= min(min(units.size, masks.size), min(before.size, after.size))
    and every row in 0..count {
      every k in 0..lane_count {
        identical(
          after[row].lane(k),
          before[row].lane(k)
            .next(units[row].in_lane(k), setting, has_lane(masks[row][minute], k), share),
        )
      }
    }
}

proof fn seats_step(
  seating: Seating,
  units: [UnitRow],
  masks: [PeriodMasks],
  period: Int,
  minute: Int,
  before: [CaseRow],
  after: [CaseRow],
) {
  spec (time, model) = (period * demand_period + minute, seating.model)
  spec share = share_of(seating.demand(time), model.plant.capacity)

  require seating.has_units(units),
    are_masks_of(seating, masks, period),
    seating.has_rows(before, time),
    period >= 0
  require after.size == before.size,
    have_stepped(
      units,
      setting_at(model.plant, time),
      masks,
      minute,
      share,
      before,
      after,
      before.size,
    )
  require seating.suffices(time, time + 1)

  claim seating.has_rows(after, time + 1)
}
