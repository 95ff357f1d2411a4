// Turns defrost times into a bit for each lane and minute of the day.
import ./defrosts { Length, Times, minutes_since }
import ./plain { demand_period }
import ./rows { BatchPeriod, PeriodMasks, periods_per_day }
import ./vectors { Lane, LaneMask, has_lane, lane_count }
import ./week { DayMinute, minutes_per_day }

// When each row's lanes defrost.
pub type Masks { pub readonly row_count: Size, by_period: List<PeriodMasks> }
  claim @by_period.size == periods_per_day * @row_count

pub spec fn Masks.has(self, row: Int, lane: Lane, minute: DayMinute) -> Bool {
  is_set(@by_period, @row_count, row, lane, minute)
}

spec fn is_set(
  by_period: [PeriodMasks],
  row_count: Int,
  row: Int,
  lane: Lane,
  minute: DayMinute,
) -> Bool {
  opaque

  by_period.get(minute / demand_period * row_count + row) is some(masks)
    and has_lane(masks[minute % demand_period], lane)
}

pub fn Masks.new(row_count: Size) -> Masks {
  claim result.row_count == row_count
  claim every row in 0..row_count {
    every lane in 0..lane_count {
      every minute in 0..minutes_per_day { not result.has(row, lane, minute) }
    }
  }

  Masks { row_count, by_period: List.filled(periods_per_day * row_count, [0; demand_period + 1]) }
}

// Adds a case's defrosts to a lane, or takes them out if it has them.
pub simd fn Masks.toggle(edit self, row: Size, lane: Lane, times: Times) {
  require row < @row_count
  claim @row_count == old @row_count
  claim every r in 0..@row_count {
    every k in 0..lane_count {
      every minute in 0..minutes_per_day {
        @has(r, k, minute)
          == ((old self).has(r, k, minute) != (r == row and k == lane and times.is_on_at(minute)))
      }
    }
  }

  spec before = @by_period
  for done, start in times.starts {
    invariant every r in 0..@row_count {
      every k in 0..lane_count {
        every minute in 0..minutes_per_day {
          is_set(@by_period, @row_count, r, k, minute)
            == (is_set(before, @row_count, r, k, minute)
              != (r == row and k == lane and times.is_among_first(done, minute)))
        }
      }
    }

    toggle_defrost(edit @by_period, @row_count, row, lane, start, times.rule.minutes)
  }
}

inline fn toggle_defrost(
  edit by_period: [PeriodMasks],
  row_count: Size,
  row: Size,
  lane: Lane,
  start: DayMinute,
  length: Length,
) {
  proved require row < row_count, by_period.size == periods_per_day * row_count
  claim every r in 0..row_count {
    every k in 0..lane_count {
      every minute in 0..minutes_per_day {
        is_set(by_period, row_count, r, k, minute)
          == (is_set(old by_period, row_count, r, k, minute)
            != (r == row and k == lane and minutes_since(start, minute) < length))
      }
    }
  }

  // The loop takes as many passes wherever a defrost starts, so that its end is predicted.
  most_periods = (length - 1).ceil_div(demand_period) + 1
  var period = start / demand_period, from = i16(start % demand_period)
  for pass in 0..most_periods {
    invariant period == (start / demand_period + pass) % periods_per_day
    invariant every r in 0..row_count {
      every k in 0..lane_count {
        every minute in 0..minutes_per_day {
          is_set(by_period, row_count, r, k, minute)
            == (is_set(old by_period, row_count, r, k, minute)
              != (r == row and k == lane and minutes_since(start, minute) < min(length, -from)))
        }
      }
    }

    toggle_minutes(edit by_period, row_count, row, lane, period, from, from + i16(length))
    prove every minute in 0..minutes_per_day {
      (minutes_since(start, minute) < min(length, demand_period - from))
        == ((minutes_since(start, minute) < min(length, -from))
          != (minute / demand_period == period and from <= minute % demand_period < from + length))
    }

    from -= demand_period
    period = if period + 1 < periods_per_day { period + 1 } else { 0 }
  }
}

inline fn toggle_minutes(
  edit by_period: [PeriodMasks],
  row_count: Size,
  row: Size,
  lane: Lane,
  period: Int,
  from: i16,
  to: i16,
) {
  proved require row < row_count,
    by_period.size == periods_per_day * row_count,
    0 <= period < periods_per_day
  claim every r in 0..row_count {
    every k in 0..lane_count {
      every minute in 0..minutes_per_day {
        is_set(by_period, row_count, r, k, minute)
          == (is_set(old by_period, row_count, r, k, minute)
            != (r == row
              and k == lane
              and minute / demand_period == period
              and from <= minute % demand_period < to))
      }
    }
  }

  bit = LaneMask(1) << lane
  edit masks = by_period[period * row_count + row]
  for k in 0..demand_period + 1 {
    masks[k] ^= if (from <= i16(k)) & (i16(k) < to) { bit } else { 0 }
  }
}

// Has an item for each row.
pub inline fn Masks.during(self, period: BatchPeriod) -> [PeriodMasks] {
  claim result.size == @row_count
  claim every row in 0..@row_count {
    every lane in 0..lane_count {
      every minute in 0..demand_period {
        has_lane(result[row][minute], lane)
          == @has(row, lane, (period * demand_period + minute) % minutes_per_day)
      }
    }
  }

  @by_period[period % periods_per_day * @row_count..][..@row_count]
}
