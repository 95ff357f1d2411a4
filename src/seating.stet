// Which of a model's cases is in each lane of some rows, for proofs. Seat 16r + k is lane k of row
// r, and the seats past the last case are spare.
import ./defrost_masks { Masks }
import ./model { Model, first_week_end, is_amount }
import ./rounding { Scale }
import ./rows { CaseRow, UnitRow }
import ./sums { Demands, step_error }
import ./vectors { lane_count }
import ./week { minutes_per_day }

pub spec data Seating { model: Model, scale: Scale, cases: List<Int> }

pub spec fn Seating.case(self, seat: Int) -> Int { @cases.get(seat) else -1 }

pub spec fn Seating.row_count(self) -> Int { (@cases.size + lane_count - 1) / lane_count }

pub spec fn Seating.has_units(self, units: [UnitRow]) -> Bool {
  units.size == @row_count() and every row in 0..units.size {
    every k in 0..lane_count {
      identical(units[row].in_lane(k), @model.unit(@case(lane_count * row + k)))
    }
  }
}

pub spec fn Seating.has_masks(self, masks: Masks) -> Bool { @has_first_masks(masks, @cases.size) }

// The masks have the defrosts of the first few seats, and no others.
pub spec fn Seating.has_first_masks(self, masks: Masks, count: Int) -> Bool {
  masks.row_count == @row_count() and every row in 0..masks.row_count {
    every k in 0..lane_count {
      every minute in 0..minutes_per_day {
        seat = lane_count * row + k
        masks.has(row, k, minute) == (seat < count and @model.is_defrosting(@case(seat), minute))
      }
    }
  }
}

pub spec fn Seating.has_row(self, row: Int, cases: CaseRow, time: Int) -> Bool {
  every k in 0..lane_count {
    identical(cases.lane(k), @model.state(@case(lane_count * row + k), time))
  }
}

pub spec fn Seating.has_rows(self, rows: [CaseRow], time: Int) -> Bool {
  rows.size == @row_count() and every row in 0..rows.size { @has_row(row, rows[row], time) }
}

spec fn Seating.asked(self, time: Int) -> [F32] {
  opaque

  claim result.size == @cases.size
  claim every seat in 0..@cases.size { identical(result[seat], @model.asked(@cases[seat], time)) }

  @cases.map(case => @model.asked(case, time))
}

pub spec fn Seating.demands(self, time: Int) -> Demands {
  Demands { scale: @scale, kjs: @asked(time) }
}

// What the seated cases ask together.
pub spec fn Seating.demand(self, time: Int) -> F32 { @demands(time).in_order(@cases.size) }

pub spec fn Seating.is_short(self, time: Int) -> Bool { @demand(time) > @model.plant.capacity }

// The seated cases get the same share by themselves as they do among all the model's.
pub spec fn Seating.suffices(self, from: Int, to: Int) -> Bool {
  every time in from..to {
    identical(@demand(time), @model.demand(time)) or not (@is_short(time) or @model.is_short(time))
  }
}

pub spec fn Seating.is_bounded(self) -> Bool {
  every time in 0..first_week_end { @demands(time).are_bounded() }
}

// An estimate is above capacity just when the true figure is, and is then exact.
pub spec fn Seating.is_estimate(self, kj: F32, time: Int) -> Bool {
  identical(kj, @demand(time))
    or (kj <= @model.plant.capacity and not @is_short(time) and @is_close(kj, time))
}

pub spec fn Seating.is_close(self, kj: F32, time: Int) -> Bool {
  @scale.is_near(kj, @demands(time).exact(), step_error * (@cases.size + 30))
}

pub proof fn Seating.asks(self, seat: Int, time: Int) {
  require seat >= 0
  claim identical(@demands(time).kj(seat), @model.asked(@case(seat), time))

  @model.spare_case_is_idle(-1, time)
}

pub proof fn Seating.spare_seats_add_nothing(self, count: Int, time: Int) {
  require count >= 0
  decreases count

  spec sum = @demands(time).in_order(count)
  claim is_amount(sum)
  claim if count >= @cases.size { identical(sum, @demand(time)) }

  if count > 0 {
    @spare_seats_add_nothing(count - 1, time)
    model.amounts_add_up(@demands(time).in_order(count - 1), @demands(time).kj(count - 1))
  }
}

// Every case is seated, in order.
pub spec fn Seating.is_whole(self) -> Bool {
  @cases.size == @model.size() and every seat in 0..@cases.size { @cases[seat] == seat }
}

pub proof fn Seating.has_whole_demand(self, count: Int, time: Int) {
  require @is_whole(), 0 <= count <= @cases.size
  decreases count
  claim identical(@demands(time).in_order(count), @model.demand_of_first(count, time))

  if count > 0 { @has_whole_demand(count - 1, time) }
}
