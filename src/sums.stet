// Bounds on how far a sum of demands can be from the exact one, in each order that they're added.
import ./rounding { Scale }

// With every coil clean and running, a plant asks for fewer ticks than this.
pub const most_demand = 6_800_000_000

// The most ticks by which an addition is off, if it comes to little more than `most_demand`.
pub const step_error = 490

// The errors of more additions than this could come to too large a part of the sum.
pub const most_cases = 100_000

// What some cases ask for in one minute.
pub spec data Demands { scale: Scale, kjs: List<F32> }

pub spec fn Demands.kj(self, index: Int) -> F32 { @kjs.get(index) else 0.0 }

pub spec fn Demands.ticks(self, index: Int) -> Int { @scale.ticks(@kj(index)) }

pub spec fn Demands.exact_of_first(self, count: Int) -> Int {
  opaque

  claim if count <= 0 { result == 0 }

  if count <= 0 { 0 } else { @exact_of_first(count - 1) + @ticks(count - 1) }
}

pub spec fn Demands.exact(self) -> Int { @exact_of_first(@kjs.size) }

pub spec fn Demands.are_measured(self) -> Bool {
  @scale.is_valid() and every kj in @kjs { kj >= 0.0 and @scale.fits(kj) }
}

pub spec fn Demands.are_bounded(self) -> Bool {
  @are_measured() and @kjs.size <= most_cases and @exact() <= most_demand
}

// As the plain simulation adds them.
pub spec fn Demands.in_order(self, count: Int) -> F32 {
  opaque

  claim if count <= 0 { identical(result, F32(0)) }

  if count <= 0 { 0.0 } else { @in_order(count - 1) + @kj(count - 1) }
}

// As one lane adds them, if they fill rows of 16.
pub spec fn Demands.in_lane(self, lane: Int, rows: Int) -> F32 {
  opaque

  claim if rows <= 0 { identical(result, F32(0)) }

  if rows <= 0 { 0.0 } else { @in_lane(lane, rows - 1) + @kj(16 * (rows - 1) + lane) }
}

pub spec fn by_pairs(a: F32, b: F32, c: F32, d: F32) -> F32 { (a + b) + (c + d) }

// As the lanes' sums are then added.
pub spec fn across(row: [F32; 16]) -> F32 {
  by_pairs(
    by_pairs(row[0], row[1], row[2], row[3]),
    by_pairs(row[4], row[5], row[6], row[7]),
    by_pairs(row[8], row[9], row[10], row[11]),
    by_pairs(row[12], row[13], row[14], row[15]),
  )
}

pub proof fn Demands.has_ticks(self, index: Int) {
  require @are_measured()
  claim @scale.fits(@kj(index)), @ticks(index) >= 0
  claim if not (0 <= index < @kjs.size) { @ticks(index) == 0 }
}

pub proof fn Demands.grows(self, fewer: Int, more: Int) {
  require @are_measured(), 0 <= fewer <= more
  decreases more
  claim 0 <= @exact_of_first(fewer) <= @exact_of_first(more)
  claim if fewer >= @kjs.size { @exact_of_first(fewer) == @exact_of_first(more) }

  if more > 0 {
    @grows(min(fewer, more - 1), more - 1)
    @has_ticks(more - 1)
  }
}

pub proof fn Demands.in_order_is_near(self, count: Int) {
  require @are_bounded(), 0 <= count <= @kjs.size
  decreases count
  claim @scale.is_near(@in_order(count), @exact_of_first(count), step_error * count)

  @scale.zero(0.0)
  if count > 0 {
    @in_order_is_near(count - 1)
    @grows(count - 1, count)
    @grows(count, @kjs.size)
    @scale.adds(@in_order(count - 1), @kj(count - 1))
  }
}

// `rounding` is set by the float sum of all coils' cooling, so the exact sum is little more.
pub proof fn Demands.are_bounded_by(self, all_cooling: F32, count: Int) {
  require @scale.fits(all_cooling), @scale.ticks(all_cooling) <= 6_700_000_000
  require 0 <= count <= @kjs.size, @in_order(count) <= all_cooling, every kj in @kjs { kj >= 0.0 }
  decreases count
  claim @in_order(count) >= 0.0, every i in 0..count { @scale.fits(@kjs[i]) }
  claim @exact_of_first(count) <= @scale.ticks(@in_order(count)) + 850 * count

  @is_not_negative(count)
  @scale.lies_under(@in_order(count), all_cooling)
  if count > 0 {
    sum_is_no_less(@in_order(count - 1), @kj(count - 1))
    @are_bounded_by(all_cooling, count - 1)
    @scale.adds(@in_order(count - 1), @kj(count - 1))
  }
}

proof fn sum_is_no_less(a: F32, b: F32) {
  claim if a >= 0.0 and b >= 0.0 { a + b >= a and a + b >= b }
}

proof fn Demands.is_not_negative(self, count: Int) {
  require every kj in @kjs { kj >= 0.0 }
  decreases max(count, 0)
  claim @in_order(count) >= 0.0

  if count > 0 {
    @is_not_negative(count - 1)
    unfold @in_order(count)
  }
}

// Demands that are each no more than others are no more in all.
pub proof fn Demands.are_under(self, most: Demands, count: Int) {
  require most.are_measured(),
    identical(@scale, most.scale),
    0 <= count <= @kjs.size,
    @kjs.size == most.kjs.size
  require every i in 0..@kjs.size { 0.0 <= @kjs[i] <= most.kjs[i] }
  decreases count
  claim every i in 0..count { @scale.fits(@kjs[i]) }
  claim @exact_of_first(count) <= most.exact_of_first(count)

  if count > 0 {
    @are_under(most, count - 1)
    @scale.lies_under(@kj(count - 1), most.kj(count - 1))
  }
}

spec fn Demands.exact_in_lane(self, lane: Int, rows: Int) -> Int {
  opaque

  claim if rows <= 0 { result == 0 }

  if rows <= 0 {
    0
  } else {
    @exact_in_lane(lane, rows - 1) + @ticks(16 * (rows - 1) + lane)
  }
}

spec fn Demands.exact_in_lanes(self, lanes: Int, rows: Int) -> Int {
  opaque

  claim if lanes <= 0 { result == 0 }

  if lanes <= 0 {
    0
  } else {
    @exact_in_lanes(lanes - 1, rows) + @exact_in_lane(lanes - 1, rows)
  }
}

proof fn Demands.gains_a_row(self, lanes: Int, rows: Int) {
  require lanes >= 0, rows >= 0
  decreases lanes
  claim @exact_in_lanes(lanes, 0) == 0
  claim @exact_in_lanes(lanes, rows + 1) - @exact_in_lanes(lanes, rows)
    == @exact_of_first(16 * rows + lanes) - @exact_of_first(16 * rows)

  if lanes > 0 { @gains_a_row(lanes - 1, rows) }
}

proof fn Demands.lanes_have_all(self, rows: Int) {
  require rows >= 0
  decreases rows
  claim @exact_in_lanes(16, rows) == @exact_of_first(16 * rows)

  @gains_a_row(16, max(rows - 1, 0))
  if rows > 0 { @lanes_have_all(rows - 1) }
}

proof fn Demands.lane_is_near(self, lane: Int, rows: Int) {
  require @are_bounded(), 0 <= lane < 16, 0 <= 16 * rows < @kjs.size + 16
  decreases rows
  claim @scale.is_near(@in_lane(lane, rows), @exact_in_lane(lane, rows), step_error * rows)
  claim 0 <= @exact_in_lane(lane, rows) <= @exact_of_first(16 * rows)

  @scale.zero(0.0)
  if rows > 0 {
    spec index = 16 * (rows - 1) + lane
    @lane_is_near(lane, rows - 1)
    @has_ticks(index)
    @grows(16 * (rows - 1), index)
    @grows(index + 1, 16 * rows)
    @grows(min(16 * rows, @kjs.size), max(16 * rows, @kjs.size))
    @scale.adds(@in_lane(lane, rows - 1), @kj(index))
  }
}

pub proof fn pairs_are_near(scale: Scale, a: F32, b: F32, c: F32, d: F32) {
  spec (ta, tb, tc, td) = (scale.ticks(a), scale.ticks(b), scale.ticks(c), scale.ticks(d))
  spec size = ta.abs() + tb.abs() + tc.abs() + td.abs()

  require scale.fits(a), scale.fits(b), scale.fits(c), scale.fits(d), size <= 400_000_000_000

  claim scale.is_near(by_pairs(a, b, c, d), ta + tb + tc + td, size / 7_000_000 + 16)

  scale.adds(a, b)
  scale.adds(c, d)
  scale.adds(a + b, c + d)
}

// Four lanes' sums, from this one on.
proof fn Demands.four_lanes_are_near(self, rows: Int, row: [F32; 16], first: Int) {
  require @are_bounded(), 0 <= 16 * rows < @kjs.size + 16, 0 <= first <= 12
  require every k in 0..16 { identical(row[k], @in_lane(k, rows)) }

  spec exact = @exact_in_lanes(first + 4, rows) - @exact_in_lanes(first, rows)
  claim exact >= 0
  claim if exact <= most_demand {
    @scale.is_near(
      by_pairs(row[first], row[first + 1], row[first + 2], row[first + 3]),
      exact,
      4 * step_error * rows + 1000,
    )
  }

  unfold @exact_in_lanes(first + 4, rows) 4
  @lane_is_near(first, rows)
  @lane_is_near(first + 1, rows)
  @lane_is_near(first + 2, rows)
  @lane_is_near(first + 3, rows)
  if exact <= most_demand {
    pairs_are_near(@scale, row[first], row[first + 1], row[first + 2], row[first + 3])
  }
}

// The lanes make at most 30 more additions than the plain simulation.
pub proof fn Demands.across_is_near(self, rows: Int, row: [F32; 16]) {
  require @are_bounded(), @kjs.size <= 16 * rows < @kjs.size + 16
  require every k in 0..16 { identical(row[k], @in_lane(k, rows)) }
  claim @scale.is_near(across(row), @exact(), step_error * (@kjs.size + 30))

  @lanes_have_all(rows)
  @grows(@kjs.size, 16 * rows)
  @four_lanes_are_near(rows, row, 0)
  @four_lanes_are_near(rows, row, 4)
  @four_lanes_are_near(rows, row, 8)
  @four_lanes_are_near(rows, row, 12)
  pairs_are_near(
    @scale,
    by_pairs(row[0], row[1], row[2], row[3]),
    by_pairs(row[4], row[5], row[6], row[7]),
    by_pairs(row[8], row[9], row[10], row[11]),
    by_pairs(row[12], row[13], row[14], row[15]),
  )
}

// These demands, with the first few of some cases asking for other amounts.
pub spec fn Demands.replaced(self, cases: [Int], given: Demands, count: Int) -> Demands {
  opaque

  claim result.kjs.size == @kjs.size, identical(result.scale, @scale)
  claim if count <= 0 { identical(result, self) }

  if count <= 0 { return self }

  so_far = @replaced(cases, given, count - 1)
  if cases.get(count - 1) is some(case) and 0 <= case < @kjs.size {
    Demands { scale: @scale, kjs: so_far.kjs.with_item_at(case, given.kj(count - 1)) }
  } else {
    so_far
  }
}

pub proof fn Demands.replaces(self, cases: [Int], taken: Demands, given: Demands, count: Int) {
  require identical(taken.scale, @scale), identical(given.scale, @scale), 0 <= count <= cases.size
  require every j in 0..cases.size {
    0 <= cases[j] < @kjs.size
      and identical(taken.kj(j), @kjs[cases[j]])
      and every i in 0..j { cases[i] != cases[j] }
  }

  decreases count

  spec mixed = @replaced(cases, given, count)
  claim every i in 0..count { identical(mixed.kjs[cases[i]], given.kj(i)) }
  claim every case in 0..@kjs.size {
    identical(mixed.kjs[case], @kjs[case]) or any i in 0..count { cases[i] == case }
  }

  claim mixed.exact() == @exact() + given.exact_of_first(count) - taken.exact_of_first(count)

  if count > 0 {
    spec (so_far, case) = (@replaced(cases, given, count - 1), cases[count - 1])
    @replaces(cases, taken, given, count - 1)
    so_far.differs_in_one(mixed, case, @kjs.size)
  }
}

proof fn Demands.differs_in_one(self, other: Demands, case: Int, count: Int) {
  require identical(other.scale, @scale),
    other.kjs.size == @kjs.size,
    0 <= case,
    0 <= count <= @kjs.size
  require every i in 0..@kjs.size { i == case or identical(other.kjs[i], @kjs[i]) }
  decreases count
  claim other.exact_of_first(count)
    == @exact_of_first(count) + if case < count { other.ticks(case) - @ticks(case) } else { 0 }

  if count > 0 { @differs_in_one(other, case, count - 1) }
}

pub spec fn zeros(scale: Scale, size: Int) -> Demands {
  Demands { scale, kjs: range_list(0, size).map(_ => F32(0)) }
}

pub proof fn zeros_add_nothing(scale: Scale, size: Int, count: Int) {
  require scale.is_valid(), 0 <= count <= size
  decreases count
  claim zeros(scale, size).exact_of_first(count) == 0

  if count > 0 {
    zeros_add_nothing(scale, size, count - 1)
    scale.zero(0.0)
  }
}

pub proof fn Demands.is_part_of_all(self, index: Int) {
  require @are_measured(), 0 <= index < @kjs.size
  claim @scale.is_near(@kj(index), @ticks(index), 0), 0 <= @ticks(index) <= @exact()
  claim @exact_of_first(index + 1) == @exact_of_first(index) + @ticks(index)
  claim 0 <= @exact_of_first(index) and @exact_of_first(index + 1) <= @exact()

  @has_ticks(index)
  @grows(index + 1, @kjs.size)
}
