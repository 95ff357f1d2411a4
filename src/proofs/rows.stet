part of rows

// What `step` does to one lane.
spec fn has_stepped(
  unit: Unit,
  setting: Setting,
  is_defrosting: Bool,
  is_shared: Bool,
  share: F32,
  before: CaseState,
  after: CaseState,
  supplied_before: F32,
  supplied: F32,
) -> Bool {
  if is_shared {
    return identical(after, before.next(unit, setting, is_defrosting, share))
  }

  if not can_skip_tests(unit, before.heat) { return true }

  identical(after, before.next(unit, setting, is_defrosting, 1.0))
    and if is_amount(supplied_before) {
      identical(supplied, supplied_before + before.heat.asked(unit, is_defrosting))
    }
}

proof fn skipping_changes_nothing(unit: Unit, heat: Heat, leak: F32, supplied: F32) {
  require can_skip_tests(unit, heat)

  spec (possible, asked) = (unit.cooling - heat.frost * unit.choking, heat.asked(unit, false))
  claim identical(asked, if heat.air_c > heat.switch_c { possible } else { 0.0 })
  claim identical(asked * 1.0, asked)
  claim identical(heat.frost + 0.0 * unit.frosting, heat.frost)
  claim identical(leak - 0.0 * unit.dry_share, leak)
  claim if is_amount(supplied) { identical(supplied + 0.0, supplied) }
}
