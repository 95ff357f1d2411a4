part of round

// They have the same timetables and figures as before, and all that they hold is still true.
pub spec fn are_still(now: [OverallRun], before: [OverallRun], layouts: [Layout]) -> Bool {
  now.size == before.size and every i in 0..now.size {
    identical(now[i].timetable(), before[i].timetable())
      and identical(now[i].outcome, before[i].outcome)
      and is_ready(now[i], layouts)
  }
}

// With several conditions, a child has no trial only if it misses the bar.
spec fn are_trials_in(
  condition: Int,
  tried: [Trial?],
  layouts: [Layout],
  parents: [OverallRun],
  children: [Child],
  bar: Bar,
) -> Bool {
  0 <= condition < layouts.size and tried.size == children.size and every i in 0..children.size {
    (layout, timetable) = (layouts[condition], children[i].times(parents))
    if tried[i] is some(trial) {
      trial.is_of(layout, timetable)
    } else if layouts.size == 1 {
      trials.cannot_survive(layout.model(timetable), bar, tried)
    } else {
      layout.model(timetable).misses(bar)
    }
  }
}

spec fn is_run(run: ConditionRun, tried: Trial?, timetable: [Times]) -> Bool {
  tried is some(trial)
    and identical(run.timetable, timetable)
    and identical(run.outcome, trial.outcome)
    and identical(run.record, trial.record)
    and run.cooling.is_empty()
}

// It holds a child's trial from each condition, or there's none and one of those is missing.
spec fn is_made_of(
  entry: OverallRun?,
  tried: [List<Trial?>],
  index: Int,
  timetable: [Times],
) -> Bool {
  if entry is some(passed) {
    passed.by_condition.size == tried.size
      and identical(passed.figures(), total_of(passed.by_condition))
      and every c in 0..tried.size {
        0 <= index < tried[c].size and is_run(passed.by_condition[c], tried[c][index], timetable)
      }
  } else {
    any c in 0..tried.size { 0 <= index < tried[c].size and tried[c][index] is none }
  }
}

proof fn results_are_fair(
  found: [OverallRun?],
  tried: [List<Trial?>],
  layouts: [Layout],
  parents: [OverallRun],
  children: [Child],
  bar: Bar,
) {
  require tried.size == layouts.size > 0, found.size == children.size
  require are_family(layouts, parents, children)
  require every c in 0..layouts.size { are_trials_in(c, tried[c], layouts, parents, children, bar) }
  require every i in 0..children.size { is_made_of(found[i], tried, i, children[i].times(parents)) }

  claim are_results_of(found, layouts, parents, children, bar)

  spec plants = plants_in(layouts)
  prove every i in 0..children.size {
    if found[i] is some(passed) {
      is_ready(passed, layouts) and identical(passed.timetable(), children[i].times(parents))
    }
  } by {
    if found[i] is some(passed) {
      spec timetable = children[i].times(parents)
      prove every c in 0..layouts.size { timetable.size == layouts[c].plant.units.size }
      prove every c in 0..layouts.size { passed.by_condition[c].is_true(layouts[c]) }
      overall.true_runs_add_up(passed.by_condition, plants, timetable, 1)
    }
  }

  prove every i in 0..children.size {
    if found[i] is none {
      cannot_survive(figures_of(plants, children[i].times(parents), 1), bar, found)
    }
  } by {
    spec timetable = children[i].times(parents)
    prove every c in 0..layouts.size {
      if layouts[c].model(timetable).misses(bar) { figures_of(plants, timetable, 1).miss(bar) }
    } by {
      one_miss_is_enough(layouts, c, timetable, bar)
    }

    if layouts.size == 1 {
      spec minutes_over = layouts[0].model(timetable).minutes_over(first_week_end)
      prove figures_of(plants, timetable, 1).minutes_over == minutes_over
      prove every j in 0..found.size {
        has_fewer_than(found[j], minutes_over) == trials.has_fewer_than(tried[0][j], minutes_over)
      }

      prove found.count(entry => has_fewer_than(entry, minutes_over))
        == tried[0].count(trial => trials.has_fewer_than(trial, minutes_over))
    }
  }
}

proof fn one_miss_is_enough(layouts: [Layout], condition: Int, timetable: [Times], bar: Bar) {
  require 0 <= condition < layouts.size
  claim if layouts[condition].model(timetable).misses(bar) {
    figures_of(plants_in(layouts), timetable, 1).miss(bar)
  }
}
