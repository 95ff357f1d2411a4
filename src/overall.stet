// A timetable that has been run in every condition, and the figures that it's ranked by.
import ./children { ConditionRun, Parent }
import ./defrosts { Times }
import ./model { Model, end_of, is_amount }
import ./outcome { Bar, Outcome }
import ./plant { Plant }

pub type ByCondition = List<ConditionRun> where it.size > 0

pub data OverallRun {
  outcome: Outcome,           // of all conditions together
  by_condition: ByCondition,  // which all have the same timetable
}

pub fn OverallRun.of(take by_condition: ByCondition) -> OverallRun {
  claim identical(result.by_condition, old by_condition)
  claim identical(result.figures(), total_of(result.by_condition))

  var outcome = copy by_condition[0].outcome
  for condition in 1..by_condition.size { outcome.add(by_condition[condition].outcome) }

  OverallRun { outcome, by_condition }
}

pub OverallRun is Parent {
  fn timetable(self) -> [Times] { @by_condition[0].timetable }
}

// It has the outcomes of its own timetable, in each condition and in all of them together.
pub spec fn OverallRun.is_true(self, plants: [Plant], weeks: Int) -> Bool {
  are_runs_of(@by_condition, plants, @timetable(), weeks)
    and identical(@figures(), figures_of(plants, @timetable(), weeks))
}

pub spec fn are_runs_of(
  runs: [ConditionRun],
  plants: [Plant],
  timetable: [Times],
  weeks: Int,
) -> Bool {
  runs.size == plants.size and every c in 0..plants.size {
    identical(runs[c].timetable, timetable)
      and Model { plant: plants[c], timetable }.has_outcome_at(end_of(weeks), runs[c].outcome)
  }
}

// What a timetable is ranked by.
pub spec data Figures { minutes_over: Int, peak_kj: F32 }

pub spec fn Figures.are_as_good_as(self, other: Figures) -> Bool {
  @minutes_over < other.minutes_over
    or (@minutes_over == other.minutes_over and @peak_kj <= other.peak_kj)
}

// The default bar is never missed.
pub spec fn Figures.miss(self, bar: Bar) -> Bool {
  bar.minutes_over < Int.max_value()
    and (@minutes_over > bar.minutes_over
      or (@minutes_over == bar.minutes_over and @peak_kj > bar.peak_kj))
}

spec fn Figures.of(outcome: Outcome) -> Figures {
  Figures { minutes_over: outcome.minutes_over.sum(), peak_kj: outcome.peak_kj }
}

spec fn Figures.plus(self, other: Figures) -> Figures {
  Figures {
    minutes_over: @minutes_over + other.minutes_over,
    peak_kj: if other.peak_kj > @peak_kj { other.peak_kj } else { @peak_kj },
  }
}

pub spec fn OverallRun.figures(self) -> Figures { Figures.of(@outcome) }

pub spec fn figures_in(plant: Plant, timetable: [Times], weeks: Int) -> Figures {
  (model, end) = (Model { plant, timetable }, end_of(weeks))
  Figures { minutes_over: model.minutes_over(end), peak_kj: model.peak_kj(end / 15) }
}

// The minutes over of all cases and conditions, and the highest peak in any condition.
pub spec fn figures_of(plants: [Plant], timetable: [Times], weeks: Int) -> Figures {
  opaque

  claim result.minutes_over >= 0, is_amount(result.peak_kj)
  claim result.minutes_over == plants.sum(plant => figures_in(plant, timetable, weeks).minutes_over)
  claim every plant in plants {
    alone = figures_in(plant, timetable, weeks)
    alone.minutes_over <= result.minutes_over and alone.peak_kj <= result.peak_kj
  }

  plant = plants.last() else return Figures { minutes_over: 0, peak_kj: 0.0 }
  figures_of(plants[..plants.size - 1], timetable, weeks).plus(figures_in(plant, timetable, weeks))
}

pub spec fn total_of(runs: [ConditionRun]) -> Figures {
  opaque

  run = runs.last() else return Figures { minutes_over: 0, peak_kj: 0.0 }
  if runs.size == 1 {
    Figures.of(run.outcome)
  } else {
    total_of(runs[..runs.size - 1]).plus(Figures.of(run.outcome))
  }
}

pub proof fn true_runs_add_up(
  runs: [ConditionRun],
  plants: [Plant],
  timetable: [Times],
  weeks: Int,
) {
  require are_runs_of(runs, plants, timetable, weeks)
  decreases runs.size
  claim identical(total_of(runs), figures_of(plants, timetable, weeks))

  if runs.size > 0 {
    spec last = runs.size - 1
    true_runs_add_up(runs[..last], plants[..last], timetable, weeks)
  }
}
