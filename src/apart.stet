// The hot loops. They run a period in which the store neither opens nor closes, and each case gets
// all the cooling that it asks.
part proofs/apart

import cpu/simd512
import ./model { CaseState, Heat, Model, amounts_add_up, is_amount, setting_at, unit_at }
import ./plain { demand_period }
import ./plant { Plant, Unit }
import ./rows {
  CaseRow, PeriodMasks, Setting, UnitRow, Units, can_skip_tests, periods_per_day, stays_the_same,
}
import ./vectors { Lane, Row, has_lane, lane_count }

// Says whether these loops give the right answers for a plant, as they do for any real one. They
// don't test for cooling below zero, which takes more frost than blocks the coil.
pub fn suits(plant: Plant) -> Bool {
  claim if result { is_suitable(plant) }

  plant.capacity > 0.0
    and plant.store_c.abs() <= 1e12
    and plant.units.all(unit => is_ordinary(unit) and never_blocks(unit))
}

// Any case from a store file is. With such figures, frost stays finite and is never negative.
fn is_ordinary(unit: Unit) -> Bool {
  0.01 <= unit.cooling <= 1e12
    and 1e-12 <= unit.choking <= 1e12
    and (0.0 < unit.dry_share <= 1.0 or unit.dry_share.bits() == 0)
    and 0.0 <= unit.frosting <= 1.0
    and 0.0 <= unit.heater <= 1e12
    and 0.0 < unit.frost_contact <= 1e12
}

// Says whether frost is sure to stop at `most_frost`, however it's rounded. It does if a minute's
// frost takes at most a sixteenth of the cooling that's left. The other tests confirm that for the
// last two floats on the way, where a proof can't tell which way a sum is rounded.
fn never_blocks(unit: Unit) -> Bool {
  (most, below) = (most_frost(unit), just_below(most_frost(unit)))
  left_below = F64(unit.cooling) * 1.0000002 - F64(below) * F64(unit.choking)
  unit.frosting * unit.choking <= 0.0625
    and 0.01 <= below <= most <= 1e25
    and most * unit.choking <= unit.cooling
    and most + (unit.cooling - most * unit.choking) * unit.frosting <= most
    and F64(below) + left_below * F64(unit.frosting) * 1.000001 < F64(most) * 0.999999999
}

inline fn most_frost(unit: Unit) -> F32 {
  blocking = unit.cooling / unit.choking
  if blocking * unit.choking <= unit.cooling { blocking } else { just_below(blocking) }
}

inline fn just_below(positive: F32) -> F32 { F32.from_bits(positive.bits() -% 1) }

// Runs a steady period on the guess that the compressors keep up. The cases then don't affect each
// other, so a few rows at a time can stay in registers. `demand` has each lane's sum added, over
// the rows, in their order. `before` is left as it was, in case the guess turns out wrong.
pub simd fn run_apart<U: Units>(
  units: [U],
  setting: Setting,
  masks: [PeriodMasks],
  before: [CaseRow],
  edit after: [CaseRow],
  edit demand: [Row],
) {
  require masks.size == units.size, before.size == units.size, after.size == units.size
  require demand.size <= demand_period
  claim has_run_apart(units, setting, masks, before, after, old demand, demand)

  simd512.enable()

  // With a constant, the first Sunday's copy of the loops doesn't count.
  if setting.is_counted {
    run_in_groups(
      units,
      Setting { ..setting, is_counted: true },
      masks,
      before,
      edit after,
      edit demand,
    )
  } else {
    run_in_groups(
      units,
      Setting { ..setting, is_counted: false },
      masks,
      before,
      edit after,
      edit demand,
    )
  }
}

// It takes three rows to hide each step's wait for the last, and four don't fit in the registers.
inline fn run_in_groups<U: Units>(
  units: [U],
  setting: Setting,
  masks: [PeriodMasks],
  before: [CaseRow],
  edit after: [CaseRow],
  edit demand: [Row],
) {
  require masks.size == units.size, before.size == units.size, after.size == units.size
  require demand.size <= demand_period
  claim has_run_apart(units, setting, masks, before, after, old demand, demand)

  var at: Size = 0
  while at < units.size {
    invariant have_run(units, setting, masks, before, after, at, demand.size)

    spec (done, so_far) = (at, demand)
    left = units.size - at
    if left == 3 or left > 4 {
      run_group<3, U>(
        units[at..][..3],
        setting,
        masks[at..][..3],
        before[at..][..3],
        edit after[at..][..3],
        edit demand,
      )
      at += 3
    } else if left > 1 {
      run_group<2, U>(
        units[at..][..2],
        setting,
        masks[at..][..2],
        before[at..][..2],
        edit after[at..][..2],
        edit demand,
      )
      at += 2
    } else {
      run_group<1, U>(
        units[at..][..1],
        setting,
        masks[at..][..1],
        before[at..][..1],
        edit after[at..][..1],
        edit demand,
      )
      at += 1
    }

    proof groups_add_up(units, setting, masks, before, done, at, old demand, so_far, demand)
  }
}

inline fn run_group<n, U: Units>(
  units: [U],
  setting: Setting,
  masks: [PeriodMasks],
  before: [CaseRow],
  edit after: [CaseRow],
  edit demand: [Row],
) {
  require units.size == n, masks.size == n, before.size == n, after.size == n
  require demand.size <= demand_period
  claim has_run_apart(units, setting, masks, before, after, old demand, demand)

  var group = [before[0].in_registers(); n]
  for row in 1..n { group[row] = before[row] }

  // With a constant bound this would be unrolled, into far too much code.
  for minute in 0..demand.size {
    invariant have_run(units, setting, masks, before, group, n, minute)
    invariant have_asked(units, setting, masks, before, n, (old demand)[..minute], demand[..minute])

    var sum = demand[minute]
    for row in 0..n {
      invariant every r in 0..n {
        is_solo_row(
          units[r],
          setting,
          masks[r],
          before[r],
          group[r],
          if r < row { minute + 1 } else { minute },
        )
      }

      invariant have_asked_in(minute, units, setting, masks, before, row, (old demand)[minute], sum)

      spec so_far = sum
      step_solo(
        units[row],
        setting,
        masks[row],
        minute,
        edit group[row],
        edit sum,
        proof_only(before[row]),
      )
      proof row_adds_up(
        minute,
        units,
        setting,
        masks,
        before,
        row,
        (old demand)[minute],
        so_far,
        sum,
      )
    }

    demand[minute] = sum
  }

  for row in 0..n { after[row] = group[row] }
}

inline fn step_solo<U: Units>(
  units: U,
  setting: Setting,
  masks: PeriodMasks,
  minute: Int,
  edit row: CaseRow,
  edit sum: Row,
  start: ProofOnly<CaseRow>,
) {
  proved require 0 <= minute < demand_period
  proved require is_solo_row(units, setting, masks, start, row, minute)
  claim is_solo_row(units, setting, masks, start, row, minute + 1)
  claim every k in 0..lane_count {
    solo = Solo.of(units, setting, masks, start, k)
    if solo.is_sound() and is_amount((old sum)[k]) {
      identical(sum[k], (old sum)[k] + solo.asked(minute))
    }
  }

  proof solos_step(units, setting, masks, start, row, minute)

  // For most of the day no lane defrosts. With a mask of 0, the compiler drops that work.
  defrosting = masks[minute]
  if defrosting == 0 {
    row.step_apart(units, setting, 0, edit sum)
  } else {
    row.step_apart(units, setting, defrosting, edit sum)
  }
}

// Runs a steady period in which the compressors keep up, for the same cases under two timetables.
// `extra` gets what the second row asks beyond the first. Only the second counts its minutes over.
pub simd fn run_pair(
  units: UnitRow,
  setting: Setting,
  masks: [PeriodMasks],
  edit pair: [CaseRow; 2],
  edit extra: [Row],
) {
  require masks.size == 2, extra.size <= demand_period
  claim has_run_pair(units, setting, masks[0], masks[1], old pair, pair, extra)

  simd512.enable()
  (uncounted, counted) =
    (Setting { ..setting, is_counted: false }, Setting { ..setting, is_counted: true })
  var first = pair[0].in_registers(), second = pair[1].in_registers()
  for minute in 0..extra.size {
    invariant are_differences(units, setting, masks[0], masks[1], pair, extra, minute)

    proof solos_step(units, uncounted, masks[0], pair[0], first, minute)
    proof solos_step(units, counted, masks[1], pair[1], second, minute)
    var less = [F32(0); lane_count], more = [F32(0); lane_count]
    first.step_apart(units, uncounted, masks[0][minute], edit less)
    second.step_apart(units, counted, masks[1][minute], edit more)
    for k in 0..lane_count { more[k] -= less[k] }
    extra[minute] = more
  }

  pair[0] = first
  pair[1] = second
  if not setting.is_counted { pair[1].minutes_over = [0; lane_count] }
}
