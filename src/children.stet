// The timetables of a round: the survivors so far, and their variations.
import ./defrosts { Change, Timetable, changed }
import ./outcome { Outcome }
import ./rows { Masks, lane_count }
import ./spread { Record }

// One that was simulated in a batch has no record, until it needs one.
pub data Candidate { timetable: Timetable, outcome: Outcome, record: Record? = none }

// A variation of one of the round's parents.
pub data Child { parent: Size, changes: List<Change> }

pub fn Child.timetable(self, parents: [Candidate]) -> Timetable {
  changed(parents[@parent].timetable, @changes)
}

// The same as `spread.masks_of` gives for its timetable. The parent needs a record.
pub fn Child.masks(self, parents: [Candidate]) -> Masks {
  parent = parents[@parent]
  record = parent.record else panic("a parent has no record")
  var masks = copy record.masks
  for change in @changes {
    (row, lane) = (change.case / lane_count, change.case % lane_count)
    masks.toggle(row, lane, parent.timetable[change.case])
    masks.toggle(row, lane, change.times)
  }

  masks
}
