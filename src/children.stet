// The timetables of a round: the survivors so far, and their variations.
import ./defrosts { Change, Times, Timetable, applied, are_changes_to, changed, has_same_rules }
import ./layout { Layout }
import ./outcome { Outcome }
import ./rows { PeriodMasks }
import ./vectors { lane_count }
import ./sieve
import ./spread { Record }
import ./defrost_masks { Masks }

pub const survivor_count = 4

// A timetable's run in one condition. The record and the cooling are only worked out once its
// children need them.
pub data ConditionRun {
  timetable: Timetable,
  outcome: Outcome,
  record: Record? = none,
  cooling: List<List<Cooling>> = [],  // for each row and period
}

// All that the run holds is true of its own timetable.
pub spec fn ConditionRun.is_true(self, layout: Layout) -> Bool {
  model = layout.model(@timetable)
  @timetable.size == layout.plant.units.size
    and model.has_first_week_outcome(@outcome)
    and (if @record is some(record) { record.is_of(layout, @timetable) })
    and (@cooling.is_empty() or sieve.is_cooling_of(model, @cooling))
}

// Generations of patches add to a record's slack, so it's made afresh once that has doubled.
pub fn ConditionRun.is_worn(self, layout: Layout) -> Bool {
  @record is some(record) and record.slack > 2.0 * layout.slack()
}

// A lower bound on what a row's cases asked in a period, in one cache line.
pub data Cooling {
  running: PeriodMasks,           // the lanes that asked for any, in each minute
  least_bits: [u16; lane_count],  // the top half of the least F32 that each lane then asked for
}

// A run whose timetable can be varied, whether it's in one condition or in all.
pub trait Parent { timetable(self) -> [Times] uses nothing }

pub ConditionRun is Parent {
  fn timetable(self) -> [Times] { @timetable }
}

// A variation of one of the round's parents.
pub data Child { parent: Size, changes: List<Change> }

pub spec fn Child.is_of(self, parents: [any Parent]) -> Bool {
  @parent < parents.size and are_changes_to(parents[@parent].timetable(), @changes)
}

pub spec fn are_family(layout: Layout, parents: [ConditionRun], children: [Child]) -> Bool {
  (every parent in parents { parent.is_true(layout) })
    and every child in children { child.is_of(parents) }
}

// Its parent's timetable, with its changes made.
pub spec fn Child.times(self, parents: [any Parent]) -> [Times] {
  if @parent < parents.size {
    applied(parents[@parent].timetable(), @changes, @changes.size)
  } else {
    []
  }
}

pub fn Child.timetable(self, parents: [any Parent]) -> Timetable {
  proved require @is_of(parents)
  claim identical(result, @times(parents)), has_same_rules(result, parents[@parent].timetable())

  changed(parents[@parent].timetable(), @changes)
}

// The parent needs a record.
pub fn Child.masks(self, layout: ProofOnly<Layout>, parents: [ConditionRun]) -> Masks {
  proved require @is_of(parents), parents[@parent].is_true(layout)
  claim layout.seating(@times(parents)).has_masks(result)

  parent = parents[@parent]
  record = parent.record else panic("a parent has no record")
  var masks = copy record.masks
  for done, change in @changes {
    invariant layout.seating(applied(parent.timetable, @changes, done)).has_masks(masks)

    proof defrosts.applied_is(parent.timetable, @changes, done)
    (row, lane) = (change.case / lane_count, change.case % lane_count)
    masks.toggle(row, lane, parent.timetable[change.case])
    masks.toggle(row, lane, change.times)
  }

  masks
}
