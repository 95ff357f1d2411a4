// Counts a child's minutes over, simulating only the cases that differ from its parent's.
//
// A child that changes a shortage nudges every case. But cases forget: within days, most are back
// in the very state that they have in the parent's week, and stay in step until the next shortage.
// So at each checkpoint the cases that still differ are packed into fewer rows.
import masks as bit_masks
import parallel
import cpu/simd512
import ./children { Candidate, Child, Cooling }
import ./model { Model }
import ./outcome { Bar }
import ./plain { demand_period }
import ./rows { CaseRow, Period, Setting, UnitRow, period_count }
import ./vectors { Lane, has_lane, lane_count }
import ./layout { Layout }
import ./spread { Minutes, Record, Run, periods_per_checkpoint }
import ./defrost_masks { Masks }

// Works out when each case was cooled, for each row and period of a recorded week.
pub fn cooling_in(layout: Layout, record: Record) -> List<List<Cooling>> {
  parallel.filled_by(layout.units.size, row => cooling_of_row(layout, record, row))
}

simd fn cooling_of_row(layout: Layout, record: Record, row: Size) -> List<Cooling> {
  simd512.enable()
  units = layout.units[row]
  var case = CaseRow.at_start(units).in_registers(), periods = List<Cooling>()
  periods.reserve(period_count)
  for period in 0..period_count {
    defrosting = record.masks.during(period)[row]
    var running = [u16(0); demand_period + 1], least = [F32.max_value(); lane_count]
    for minute, demand in record.demand[period][..demand_period] {
      var asked = [F32(0); lane_count]
      case.add_asked(units, defrosting[minute], edit asked)
      running[minute] = bit_masks.bitmask_x16(k => asked[k] > 0.0)
      for k in 0..lane_count {
        least[k] = if asked[k] > 0.0 and asked[k] < least[k] { asked[k] } else { least[k] }
      }

      share = rows.shares([demand; lane_count], layout.plant.capacity)
      setting = Setting { ..Setting.of(layout.plant, period, minute), is_counted: false }
      case.step_with_share(units, setting, defrosting[minute], share)
    }

    var least_bits = [u16(0); lane_count]
    for k in 0..lane_count { least_bits[k] = u16(least[k].bits() >> 16) }
    periods.push(Cooling { running, least_bits })
  }

  periods
}

// Some of a child's cases, packed into the first lanes.
data Pack { cases: List<Size>, units: List<UnitRow>, masks: Masks }

fn Pack.of(take cases: List<Size>, layout: Layout, parent: Candidate, child: Child) -> Pack {
  var masks = Masks.new(cases.size.ceil_div(lane_count))
  for at, case in cases {
    times =
      child.changes.first_where(change => change.case == case)?.times else parent.timetable[case]
    masks.toggle(at / lane_count, at % lane_count, times)
  }

  units = cases.chunks(lane_count).map(row => UnitRow.of(row.map(case => layout.plant.units[case])))
  Pack { cases, units, masks }
}

// Returns the child's minutes over, in all cases together, or none if that misses the bar. The
// parent needs its record and its cooling.
pub fn minutes_over_of(layout: Layout, parents: [Candidate], child: Child, bar: Bar) -> Int? {
  parent = parents[child.parent]
  record = parent.record else panic("a parent has no record")
  masks = child.masks(proof_only(layout), parents)
  var run = Run.from(layout.units.map(units => CaseRow.at_start(units))), pack: Pack? = none
  for checkpoint in 0..period_count / periods_per_checkpoint {
    if is_short_after(record, checkpoint) {
      pack = none
    } else {
      // A pack holds all cases that differ until it's dropped. A new one has to save enough to pay.
      differing = differing_cases(run.cases, record, checkpoint, child)
      rows_now = pack?.units.size else layout.units.size
      if 3 * differing.size.ceil_div(lane_count) <= 2 * rows_now {
        pack = Pack.of(differing, layout, parent, child)
      }
    }

    if not (pack is some(packed)
        and run_packed(layout, parent, packed, checkpoint, edit run.cases)) {
      pack = none
      first = checkpoint * periods_per_checkpoint
      for period in first..first + periods_per_checkpoint {
        _ = run.advance(layout, layout.units, masks, period, proof_only(layout.seating([])))
      }
    }

    if spread.total_minutes_over(run.cases, proof_only(layout.seating([])), proof_only(0))
        > bar.minutes_over {
      return none
    }
  }

  spread.total_minutes_over(run.cases, proof_only(layout.seating([])), proof_only(0))
}

fn is_short_after(record: Record, checkpoint: Size) -> Bool {
  record.short_minutes.any(
    minute => minute / (periods_per_checkpoint * demand_period) == checkpoint
  )
}

// The cases that the child changed, or that aren't in the state that they have in the record.
simd fn differing_cases(
  cases: [CaseRow],
  record: Record,
  checkpoint: Size,
  child: Child,
) -> List<Size> {
  var lanes = List.filled_by(
    cases.size,
    row => cases[row].lanes_unlike(record.checkpoints[row].value[checkpoint]),
  )
  for change in child.changes {
    lanes[change.case / lane_count] |= u16(1) << (change.case % lane_count)
  }

  var differing = List<Size>()
  for row, mask in lanes {
    var rest = u64(mask)
    while rest != 0 {
      differing.push(row * lane_count + bit_masks.first_set_bit(rest))
      rest = bit_masks.clear_first_set_bit(rest)
    }
  }

  differing
}

// Takes all cases to the next checkpoint, by simulating the pack's and copying the rest from the
// parent. If the compressors may be short on the way, it returns false and leaves them as they
// were.
fn run_packed(
  layout: Layout,
  parent: Candidate,
  pack: Pack,
  checkpoint: Size,
  edit cases: [CaseRow],
) -> Bool {
  record = parent.record else panic("a parent has no record")
  var run = Run.from(pack.units.map(units => CaseRow.at_start(units)))
  for at, case in pack.cases {
    run.cases[at / lane_count].copy_lane(
      at % lane_count,
      cases[case / lane_count],
      case % lane_count,
    )
  }

  first = checkpoint * periods_per_checkpoint
  for period in first..first + periods_per_checkpoint {
    asked = run.advance(layout, pack.units, pack.masks, period, proof_only(layout.seating([])))
    if not is_sure_to_keep_up(layout, record, parent.cooling, pack.cases, period, asked) {
      return false
    }
  }

  for row, edit case in cases {
    (start, end) =
      (record.checkpoints[row].value[checkpoint], record.checkpoints[row].value[checkpoint + 1])
    var minutes_over = case.minutes_over
    for k in 0..lane_count {
      minutes_over[k] += end.minutes_over[k] - start.minutes_over[k]
    }

    case = CaseRow { ..end, minutes_over }
  }

  for at, case in pack.cases {
    cases[case / lane_count].copy_lane(
      case % lane_count,
      run.cases[at / lane_count],
      at % lane_count,
    )
  }

  true
}

// The child's demand is at most the parent's, plus what the packed cases ask, less the least that
// they asked in the parent's week. The sum and the subtractions each have a slack of their own.
simd fn is_sure_to_keep_up(
  layout: Layout,
  record: Record,
  cooling: [List<Cooling>],
  packed: [Size],
  period: Period,
  asked: Minutes,
) -> Bool {
  simd512.enable()
  slack = record.slack + 2.0 * layout.slack()
  var most = copy record.demand[period]
  for minute in 0..demand_period + 1 { most[minute] += asked[minute] }
  for at, case in packed {
    if at % 8 == 0 and spread.is_ample(most, slack, layout.plant.capacity) { return true }

    before = cooling[case / lane_count][period]
    (bit, least) = (
      u32(1) << (case % lane_count),
      F32.from_bits(u32(before.least_bits[case % lane_count]) << 16),
    )
    for minute in 0..demand_period + 1 {
      most[minute] = if u32(before.running[minute]) & bit != 0 {
        most[minute] - least
      } else {
        most[minute]
      }
    }
  }

  spread.is_ample(most, slack, layout.plant.capacity)
}

pub spec fn is_cooling_of(model: Model, cooling: [List<Cooling>]) -> Bool {
  opaque

  every case in 0..model.size() {
    case / lane_count < cooling.size
      and cooling[case / lane_count].size == period_count
      and every period in 0..period_count {
        is_under(cooling[case / lane_count][period], case % lane_count, model, case, period)
      }
  }
}

spec fn is_under(cooling: Cooling, lane: Lane, model: Model, case: Int, period: Int) -> Bool {
  every minute in 0..demand_period {
    if has_lane(cooling.running[minute], lane) {
      0.0
        <= least_of(cooling.least_bits[lane])
        <= model.asked(case, period * demand_period + minute)
    }
  }
}

inline fn least_of(top_half: u16) -> F32 { F32.from_bits(u32(top_half) << 16) }
