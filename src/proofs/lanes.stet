part of lanes

// There's a model for each lane, and they differ only in their timetables.
spec fn is_batch(plant: Plant, models: [Model]) -> Bool {
  models.size == lane_count and every k in 0..lane_count { identical(models[k].plant, plant) }
}

// The masks have the defrosts of the earlier cases, and of this one's earlier lanes.
spec fn is_masked_until(case: Int, lane: Int, masks: Masks, models: [Model]) -> Bool {
  models.size == lane_count
    and masks.row_count == models[0].size()
    and every i in 0..masks.row_count {
      every k in 0..lane_count {
        every minute in 0..minutes_per_day {
          masks.has(i, k, minute)
            == ((i < case or (i == case and k < lane)) and models[k].is_defrosting(i, minute))
        }
      }
    }
}

spec fn is_mask_of(models: [Model], mask: u16, case: Int, time: Int) -> Bool {
  models.size == lane_count
    and every k in 0..lane_count { has_lane(mask, k) == models[k].is_defrosting(case, time) }
}

spec fn are_masks_of(models: [Model], masks: [PeriodMasks], period: Int) -> Bool {
  every i in 0..masks.size {
    every minute in 0..demand_period {
      is_mask_of(models, masks[i][minute], i, period * demand_period + minute)
    }
  }
}

spec fn is_at(models: [Model], row: CaseRow, case: Int, time: Int, with_counts: Bool) -> Bool {
  models.size == lane_count and every k in 0..lane_count {
    state = models[k].state(case, time)
    identical(row.lane(k).heat, state.heat)
      and if with_counts { row.minutes_over[k] == state.minutes_over }
  }
}

spec fn are_at(models: [Model], cases: [CaseRow], time: Int, with_counts: Bool) -> Bool {
  models.size == lane_count
    and cases.size == models[0].size()
    and every i in 0..cases.size { is_at(models, cases[i], i, time, with_counts) }
}

spec fn is_demand_of_first(count: Int, models: [Model], sum: Row, time: Int) -> Bool {
  models.size == lane_count
    and every k in 0..lane_count { identical(sum[k], models[k].demand_of_first(count, time)) }
}

spec fn are_demands_of(models: [Model], demand: [Row], period: Int, minutes: Int) -> Bool {
  models.size == lane_count and minutes <= demand.size and every minute in 0..minutes {
    every k in 0..lane_count {
      identical(demand[minute][k], models[k].demand(period * demand_period + minute))
    }
  }
}

spec fn is_within(demand: PeriodRows, capacity: F32) -> Bool {
  every minute in 0..demand_period {
    every k in 0..lane_count { not (demand[minute][k] > capacity) }
  }
}

spec fn have_figures(
  models: [Model],
  peak_kj: Row,
  minutes_short: [u32; lane_count],
  periods: Int,
) -> Bool {
  models.size == lane_count and every k in 0..lane_count {
    identical(peak_kj[k], models[k].peak_kj(periods))
      and minutes_short[k] == models[k].minutes_short(periods * demand_period)
  }
}

proof fn nothing_counts_yet(
  models: [Model],
  peak_kj: Row,
  minutes_short: [u32; lane_count],
  period: Int,
) {
  require period < periods_per_day, have_figures(models, peak_kj, minutes_short, period)
  claim have_figures(models, peak_kj, minutes_short, period + 1)
}

proof fn case_adds_up(
  case: Int,
  plant: Plant,
  models: [Model],
  row: CaseRow,
  mask: u16,
  time: Int,
  so_far: Row,
  sum: Row,
) {
  require is_batch(plant, models), 0 <= case < plant.units.size
  require is_at(models, row, case, time, false), is_mask_of(models, mask, case, time)
  require is_demand_of_first(case, models, so_far, time)
  require every k in 0..lane_count {
    if is_amount(so_far[k]) {
      identical(sum[k], so_far[k] + row.lane(k).heat.asked(plant.units[case], has_lane(mask, k)))
    }
  }

  claim is_demand_of_first(case + 1, models, sum, time)
}

proof fn case_steps(
  case: Int,
  plant: Plant,
  models: [Model],
  before: CaseRow,
  after: CaseRow,
  mask: u16,
  time: Int,
  share: Row,
) {
  spec (setting, is_counted) =
    (Setting { ..setting_at(plant, time), is_counted: true }, time >= minutes_per_day)

  require is_batch(plant, models), 0 <= case < plant.units.size, time >= 0
  require is_at(models, before, case, time, is_counted), is_mask_of(models, mask, case, time)
  require every k in 0..lane_count { identical(share[k], models[k].share(time)) }
  require every k in 0..lane_count {
    identical(
      after.lane(k),
      before.lane(k).next(plant.units[case], setting, has_lane(mask, k), share[k]),
    )
  }

  claim is_at(models, after, case, time + 1, is_counted)
}

spec fn can_guess(
  plant: Plant,
  models: [Model],
  period: Int,
  masks: [PeriodMasks],
  before: [CaseRow],
) -> Bool {
  is_batch(plant, models)
    and period >= 0
    and apart.is_suitable(plant)
    and rows.stays_the_same(plant, period)
    and masks.size == before.size
    and are_masks_of(models, masks, period)
    and are_at(models, before, period * demand_period, period >= periods_per_day)
}

// If no lane's sum is above capacity, the guess that the compressors keep up was right.
proof fn guess_holds(
  plant: Plant,
  models: [Model],
  period: Int,
  masks: [PeriodMasks],
  before: [CaseRow],
  after: [CaseRow],
  zeros: PeriodRows,
  demand: PeriodRows,
) {
  spec time = period * demand_period
  spec setting = setting_at(plant, time)

  require can_guess(plant, models, period, masks, before),
    after.size == before.size,
    vectors.is_clear(zeros)
  require apart.has_run_apart(plant.units, setting, masks, before, after, zeros, demand)

  claim every k in 0..lane_count { is_amount(demand[0][k]) }
  claim if is_within(demand, plant.capacity) {
    are_at(models, after, time + demand_period, period >= periods_per_day)
      and are_demands_of(models, demand, period, demand_period)
  }

  prove every i in 0..before.size {
    every k in 0..lane_count { apart.is_sound(plant.units[i], before[i].lane(k).heat) }
  } by {
    apart.always_sound(models[k], i, time)
  }

  if is_within(demand, plant.capacity) {
    prove every k in 0..lane_count { models[k].keeps_up(time, time + demand_period) } by {
      lane_keeps_up(plant, models, period, masks, before, demand, k, demand_period)
    }

    prove every minute in 0..demand_period {
      every k in 0..lane_count {
        identical(demand[minute][k], models[k].demand(time + minute))
      }
    } by {
      sum_is_demand(plant, models, period, masks, before, k, minute, before.size)
    }

    prove every i in 0..before.size {
      every k in 0..lane_count {
        state = models[k].state(i, time + demand_period)
        identical(after[i].lane(k).heat, state.heat)
          and if period >= periods_per_day { after[i].minutes_over[k] == state.minutes_over }
      }
    } by {
      Solo.of(plant.units[i], setting, masks[i], before[i], k)
        .goes_as(models[k], i, period, demand_period)
    }
  }
}

proof fn lane_keeps_up(
  plant: Plant,
  models: [Model],
  period: Int,
  masks: [PeriodMasks],
  before: [CaseRow],
  demand: PeriodRows,
  lane: Lane,
  minutes: Int,
) {
  spec time = period * demand_period

  require can_guess(plant, models, period, masks, before), 0 <= minutes <= demand_period
  require is_within(demand, plant.capacity)
  require every minute in 0..demand_period {
    identical(
      demand[minute][lane],
      apart.solo_sum(
        plant.units,
        setting_at(plant, time),
        masks,
        before,
        lane,
        minute,
        0.0,
        before.size,
      ),
    )
  }

  decreases minutes

  claim models[lane].keeps_up(time, time + minutes)

  if minutes > 0 {
    lane_keeps_up(plant, models, period, masks, before, demand, lane, minutes - 1)
    sum_is_demand(plant, models, period, masks, before, lane, minutes - 1, before.size)
  }
}

proof fn sum_is_demand(
  plant: Plant,
  models: [Model],
  period: Int,
  masks: [PeriodMasks],
  before: [CaseRow],
  lane: Lane,
  minute: Int,
  count: Int,
) {
  spec time = period * demand_period
  spec setting = setting_at(plant, time)

  require can_guess(plant, models, period, masks, before),
    0 <= minute < demand_period,
    0 <= count <= before.size
  require models[lane].keeps_up(time, time + minute)
  decreases count

  claim identical(
    apart.solo_sum(plant.units, setting, masks, before, lane, minute, 0.0, count),
    models[lane].demand_of_first(count, time + minute),
  )

  if count > 0 {
    spec case = count - 1
    sum_is_demand(plant, models, period, masks, before, lane, minute, case)
    Solo.of(plant.units[case], setting, masks[case], before[case], lane)
      .goes_as(models[lane], case, period, minute)
  }
}
