// A timetable that has been run in every condition, and the figures that it's ranked by.
import ./children { Candidate, Child }
import ./defrosts { Times, Timetable, applied, are_changes_to, changed, has_same_rules }
import ./model { Model, end_of, is_amount }
import ./outcome { Bar, Outcome }
import ./plant { Plant }

pub type ByCondition = List<Candidate> where it.size > 0

pub data Contender {
  outcome: Outcome,           // of all conditions together
  by_condition: ByCondition,  // which all have the same timetable
}

pub fn Contender.of(take by_condition: ByCondition) -> Contender {
  var outcome = copy by_condition[0].outcome
  for condition in 1..by_condition.size { outcome.add(by_condition[condition].outcome) }

  Contender { outcome, by_condition }
}

pub fn Contender.timetable(self) -> [Times] { @by_condition[0].timetable }

// It has the outcomes of its own timetable, in each condition and in all of them together.
pub spec fn Contender.is_true(self, plants: [Plant], weeks: Int) -> Bool {
  @by_condition.size == plants.size
    and (every c in 0..plants.size {
      identical(@by_condition[c].timetable, @timetable())
        and Model { plant: plants[c], timetable: @timetable() }.has_outcome_at(
          end_of(weeks),
          @by_condition[c].outcome,
        )
    })
    and identical(@figures(), figures_of(plants, @timetable(), weeks))
}

// What a timetable is ranked by.
pub spec data Figures { minutes_over: Int, peak_kj: F32 }

pub spec fn Figures.are_as_good_as(self, other: Figures) -> Bool {
  @minutes_over < other.minutes_over
    or (@minutes_over == other.minutes_over and @peak_kj <= other.peak_kj)
}

pub spec fn Figures.miss(self, bar: Bar) -> Bool {
  @minutes_over > bar.minutes_over or (@minutes_over == bar.minutes_over and @peak_kj > bar.peak_kj)
}

pub spec fn Contender.figures(self) -> Figures {
  Figures { minutes_over: @outcome.minutes_over.sum(), peak_kj: @outcome.peak_kj }
}

// The minutes over of all cases and conditions, and the highest peak in any condition.
pub spec fn figures_of(plants: [Plant], timetable: [Times], weeks: Int) -> Figures {
  plant = plants.last() else return Figures { minutes_over: 0, peak_kj: 0.0 }
  others = figures_of(plants[..plants.size - 1], timetable, weeks)
  (model, end) = (Model { plant, timetable }, end_of(weeks))
  peak_kj = model.peak_kj(end / 15)
  Figures {
    minutes_over: others.minutes_over + model.minutes_over(end),
    peak_kj: if peak_kj > others.peak_kj { peak_kj } else { others.peak_kj },
  }
}

pub spec fn is_child_of(child: Child, parents: [Contender]) -> Bool {
  child.parent < parents.size and are_changes_to(parents[child.parent].timetable(), child.changes)
}

// Its parent's timetable, with its changes made.
pub spec fn times_of(child: Child, parents: [Contender]) -> [Times] {
  if child.parent < parents.size {
    applied(parents[child.parent].timetable(), child.changes, child.changes.size)
  } else {
    []
  }
}

pub fn timetable_of(child: Child, parents: [Contender]) -> Timetable {
  proved require is_child_of(child, parents)
  claim identical(result, times_of(child, parents))
  claim has_same_rules(result, parents[child.parent].timetable())

  changed(parents[child.parent].timetable(), child.changes)
}
