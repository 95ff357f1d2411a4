// The timetables of a round: the survivors so far, and their variations.
import ./defrosts { Change, Timetable, changed }
import ./outcome { Outcome }
import ./rows { PeriodMasks }
import ./vectors { lane_count }
import ./spread { Record }
import ./defrost_masks { Masks }

pub const survivor_count = 4

// The record and the cooling are only worked out once its children need them.
pub data Candidate {
  timetable: Timetable,
  outcome: Outcome,
  record: Record? = none,
  cooling: List<List<Cooling>> = [],  // for each row and period
}

// A lower bound on what a row's cases asked in a period, in one cache line.
pub data Cooling {
  running: PeriodMasks,           // the lanes that asked for any, in each minute
  least_bits: [u16; lane_count],  // the top half of the least F32 that each lane then asked for
}

// A variation of one of the round's parents.
pub data Child { parent: Size, changes: List<Change> }

pub fn Child.timetable(self, parents: [Candidate]) -> Timetable {
  changed(parents[@parent].timetable, @changes)
}

// The same as `spread.masks_of` gives for its timetable. The parent needs a record.
pub fn Child.masks(self, parents: [Candidate]) -> Masks {
  parent = parents[@parent]
  record = parent.record else panic("a parent has no record")
  var masks = copy record.masks
  for change in @changes {
    (row, lane) = (change.case / lane_count, change.case % lane_count)
    masks.toggle(row, lane, parent.timetable[change.case])
    masks.toggle(row, lane, change.times)
  }

  masks
}
