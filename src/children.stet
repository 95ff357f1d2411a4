// The timetables of a round: the survivors so far, and their variations.
import ./defrosts { Change, Timetable, changed }
import ./outcome { Outcome }
import ./spread { Record }

// One that was simulated in a batch has no record, until it needs one.
pub data Candidate { timetable: Timetable, outcome: Outcome, record: Record? = none }

// A variation of one of the round's parents.
pub data Child { parent: Size, changes: List<Change> }

pub fn Child.timetable(self, parents: [Candidate]) -> Timetable {
  changed(parents[@parent].timetable, @changes)
}
