// Vectors of 16 floats, and what's done to them whatever they hold.
import ./plain { demand_period }

pub const lane_count = 16

pub type Lane = Int where 0 <= it < lane_count
pub type LaneMask = u16  // Bit k is for lane k.
pub type Row = [F32; lane_count]

// A row for each minute of a period.
pub type PeriodRows = [Row; demand_period]

// Turns a row for each minute into a row for each lane, whose spare item is 0.
pub inline fn transpose(by_minute: PeriodRows, edit by_lane: [Row; lane_count]) {
  claim is_transposed(by_minute, by_lane)

  var square = [[F32(0); lane_count]; lane_count], other = [[F32(0); lane_count]; lane_count]
  for minute in 0..demand_period { square[minute] = by_minute[minute] }
  spec given = square
  deal(square, edit other)
  deal(other, edit square)
  prove every row in 0..lane_count {
    every k in 0..lane_count {
      identical(square[row][k], given[4 * (row % 4) + k / 4][4 * (k % 4) + row / 4])
    }
  }

  spec halfway = square
  deal(square, edit other)
  deal(other, edit by_lane)
  prove every row in 0..lane_count {
    every k in 0..lane_count {
      identical(by_lane[row][k], halfway[4 * (row % 4) + k / 4][4 * (k % 4) + row / 4])
    }
  }
}

pub spec fn is_transposed(by_minute: PeriodRows, by_lane: [Row; lane_count]) -> Bool {
  every k in 0..lane_count {
    by_lane[k][demand_period] == 0.0
      and every minute in 0..demand_period { identical(by_lane[k][minute], by_minute[minute][k]) }
  }
}

// Moves the items in even places to the top half, and the others to the bottom.
inline fn deal(square: [Row; lane_count], edit halves: [Row; lane_count]) {
  claim every row in 0..lane_count {
    every k in 0..lane_count {
      identical(halves[row][k], square[2 * (row % 8) + k / 8][2 * (k % 8) + row / 8])
    }
  }

  for row in 0..8 {
    halves[row] = every_other(square[2 * row], square[2 * row + 1], 0)
    halves[row + 8] = every_other(square[2 * row], square[2 * row + 1], 1)
  }
}

// Takes every other item of a and then of b, which is one instruction.
pub inline fn every_other(a: Row, b: Row, first: Int) -> Row {
  require 0 <= first <= 1

  var row = [F32(0); lane_count]
  for k in 0..lane_count {
    row[k] = if k < 8 { a[2 * k + first] } else { b[2 * k + first - 16] }
  }

  row
}

pub spec fn is_clear(demand: PeriodRows) -> Bool {
  every minute in 0..demand_period {
    every k in 0..lane_count { identical(demand[minute][k], F32(0)) }
  }
}

pub inline fn clear(edit demand: PeriodRows) {
  claim is_clear(demand)

  for minute in 0..demand_period { demand[minute] = [0.0; lane_count] }
}

// Says whether any lane is above the limit.
pub inline fn exceeds(row: Row, limit: F32) -> Bool {
  claim result == any k in 0..lane_count { row[k] > limit }

  var lanes: u32 = 0
  for k in 0..lane_count { lanes |= u32(row[k] > limit) << k }
  lanes != 0
}

pub inline fn has_lane(mask: LaneMask, lane: Lane) -> Bool { u32(mask) & (u32(1) << lane) != 0 }

pub inline fn with_lane(mask: LaneMask, lane: Lane) -> LaneMask {
  claim every k in 0..lane_count { has_lane(result, k) == (k == lane or has_lane(mask, k)) }

  mask | (LaneMask(1) << lane)
}

// Each of these is one instruction, which `max` and `min` aren't, because of their care for NaN.
pub inline fn larger(a: F32, b: F32) -> F32 {
  if a > b { a } else { b }
}

pub inline fn smaller(a: F32, b: F32) -> F32 {
  if a < b { a } else { b }
}
