// A plant laid out in rows, with the slack that its estimates of demand need.
import ./defrosts { Times }
import ./model { Model, unit_at }
import ./plant { Plant, Unit }
import ./rounding { Scale, rounding_for }
import ./rows { UnitRow, period_count }
import ./seating { Seating }
import ./sums { Demands, most_cases }
import ./vectors { lane_count }
import ./apart

// Case i is in lane `i % 16` of row `i / 16`.
pub type Layout {
  pub readonly plant: Plant,
  pub readonly units: List<UnitRow>,
  pub readonly can_run_apart: Bool,
  pub readonly is_steady: List<Bool>,  // for each period
  pub readonly rounding: F32,  // over twice the most by which an addition of demand is rounded
}
  claim are_rows_of(@units, @plant.units)
  claim @is_steady.size == period_count
  claim every period in 0..period_count {
    if @is_steady[period] { rows.stays_the_same(@plant, period) }
  }
  claim if @can_run_apart { can_estimate(@plant, @rounding) } else { @rounding == F32.infinity() }

pub fn Layout.of(take plant: Plant) -> Layout {
  claim identical(result.plant, old plant)

  all_cooling = all_cooling_of(plant.units)
  can_run_apart =
    apart.suits(plant) and plant.units.size <= most_cases and 0.01 <= all_cooling <= 1e18
  proof if can_run_apart { scale_fits(plant, all_cooling) }
  Layout {
    units: rows_of(plant.units),
    can_run_apart,
    is_steady: List.filled_by(period_count, period => rows.is_steady(plant, period)),

    // For another plant no estimate is trusted.
    rounding: if can_run_apart { rounding_for(all_cooling) } else { F32.infinity() },
    plant,
  }
}

pub fn rows_of(units: [Unit]) -> List<UnitRow> {
  claim are_rows_of(result, units)

  List.filled_by(units.size.ceil_div(lane_count), row => {
    UnitRow.of(units[lane_count * row..min(lane_count * (row + 1), units.size)])
  })
}

pub spec fn are_rows_of(rows: [UnitRow], units: [Unit]) -> Bool {
  rows.size == (units.size + lane_count - 1) / lane_count and every row in 0..rows.size {
    every k in 0..lane_count {
      identical(rows[row].in_lane(k), unit_at(units, lane_count * row + k))
    }
  }
}

fn all_cooling_of(units: [Unit]) -> F32 {
  claim every scale: F32 {
    identical(result, coolings(units, scale).in_order(units.size))
  }

  var sum = F32(0)
  for unit in units { sum += unit.cooling }

  sum
}

// The plain sum takes an addition for each case, and an estimate at most 30 more. The rest covers
// the roundings of the comparisons.
pub fn Layout.slack(self) -> F32 {
  claim if @can_run_apart {
    @scale().is_near(result, 1000 * (@plant.units.size + 32), 40)
  } else {
    result == F32.infinity()
  }

  proof if @can_run_apart {
    unfold can_estimate(@plant, @rounding)
    @scale().counts(@plant.units.size + 32, F32(@plant.units.size + 32))
  }

  F32(@plant.units.size + 32) * @rounding
}

pub spec fn Layout.scale(self) -> Scale { Scale { rounding: @rounding } }

pub spec fn Layout.model(self, timetable: [Times]) -> Model { Model { plant: @plant, timetable } }

pub spec fn Layout.seating(self, timetable: [Times]) -> Seating {
  Seating { model: @model(timetable), scale: @scale(), cases: range_list(0, @plant.units.size) }
}

// What each case asks with a clean coil.
pub spec fn coolings(units: [Unit], rounding: F32) -> Demands {
  Demands { scale: Scale { rounding }, kjs: units.map(unit => unit.cooling) }
}

spec fn can_estimate(plant: Plant, rounding: F32) -> Bool {
  opaque

  apart.is_suitable(plant) and coolings(plant.units, rounding).are_bounded()
}

proof fn scale_fits(plant: Plant, all_cooling: F32) {
  spec clean = coolings(plant.units, rounding_for(all_cooling))

  require apart.is_suitable(plant), plant.units.size <= most_cases, 0.01 <= all_cooling <= 1e18
  require identical(all_cooling, clean.in_order(plant.units.size))

  claim can_estimate(plant, rounding_for(all_cooling))

  rounding.all_cooling_fits(all_cooling)
  clean.are_bounded_by(all_cooling, plant.units.size)
}

pub proof fn Layout.can_estimate(self) {
  require @can_run_apart
  claim apart.is_suitable(@plant), @plant.capacity > 0.0
  claim @scale().is_valid(), @plant.units.size <= most_cases

  unfold can_estimate(@plant, @rounding)
}

// Whatever the cases ask, if it's no more than their clean coils would.
pub proof fn Layout.bounds(self, demands: Demands) {
  require @can_run_apart, identical(demands.scale, @scale()), demands.kjs.size == @plant.units.size
  require every i in 0..demands.kjs.size { 0.0 <= demands.kjs[i] <= @plant.units[i].cooling }
  claim demands.are_bounded(), 0 <= demands.exact()

  demands.are_under(coolings(@plant.units, @rounding), demands.kjs.size)
}

pub proof fn Layout.bounds_case(self, timetable: [Times], case: Int, time: Int) {
  require @can_run_apart

  spec model = @model(timetable)
  claim 0.0 <= model.asked(case, time) <= model.unit(case).cooling

  apart.always_sound(model, case, time)
  apart.sound_case(model.unit(case), model.state(case, time).heat, model.is_defrosting(case, time))
}

// The plain simulation's demand is close to the exact sum.
pub proof fn Layout.bounds_demand(self, timetable: [Times], time: Int) {
  spec (demands, demand) = (@seating(timetable).demands(time), @model(timetable).demand(time))
  claim identical(@seating(timetable).demand(time), demand)
  claim if @can_run_apart {
    demands.are_bounded()
      and 0 <= demands.exact()
      and @scale().is_near(demand, demands.exact(), sums.step_error * @plant.units.size)
  }

  @seating(timetable).has_whole_demand(@plant.units.size, time)
  if @can_run_apart {
    prove every i in 0..@plant.units.size { 0.0 <= demands.kjs[i] <= @plant.units[i].cooling } by {
      @bounds_case(timetable, i, time)
    }

    @bounds(demands)
    demands.in_order_is_near(@plant.units.size)
  }
}

// The compressors can supply this many ticks.
pub spec fn Layout.can_supply(self, ticks: Int) -> Bool {
  not @scale().fits(@plant.capacity) or ticks < @scale().ticks(@plant.capacity)
}

pub proof fn Layout.supplies(self, kj: F32) {
  require @can_run_apart, @scale().fits(kj), @can_supply(@scale().ticks(kj))
  claim kj <= @plant.capacity

  if kj > @plant.capacity { @scale().lies_under(@plant.capacity, kj) }
}

pub proof fn Layout.has_room(self, kj: F32, slack: F32) {
  spec (scale, capacity) = (@scale(), @plant.capacity)

  require @can_run_apart, scale.fits(kj), scale.ticks(kj) <= 20_000_000_000
  require scale.fits(slack), 0 <= scale.ticks(slack) <= 1_000_000_000

  claim if not (kj > capacity - slack) { @can_supply(scale.ticks(kj) + scale.ticks(slack) - 2000) }

  if scale.fits(capacity) and scale.ticks(capacity) <= 21_000_000_000 {
    scale.lies_under(capacity, capacity)
    scale.subtracts(capacity, slack)
    scale.keeps_order(kj, capacity - slack)
  }
}
