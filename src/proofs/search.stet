part of search

// If four of them are as good as these figures, so is the fourth best.
proof fn fourth_is_as_good(sorted: [OverallRun], figures: Figures) {
  require are_ranked(sorted), count_as_good(sorted, figures) >= survivor_count
  claim sorted.size >= survivor_count
    and sorted[survivor_count - 1].figures().are_as_good_as(figures)
}

proof fn first_is_as_good(survivors: [OverallRun], timetable: [Times], figures: Figures) {
  require are_ranked(survivors), is_kept_or_beaten(survivors, timetable, figures)
  claim survivors[0].figures().are_as_good_as(figures)
}

spec fn count_as_good(runs: [OverallRun], figures: Figures) -> Int {
  runs.count(run => run.figures().are_as_good_as(figures))
}

// A child that was dropped has four better ones, among the parents or the other children.
proof fn four_beat(
  figures: Figures,
  bar: Bar,
  tried: [OverallRun?],
  found: [OverallRun],
  parents: [OverallRun],
) {
  require are_ranked(parents),
    is_bar_for(bar, parents),
    cannot_survive(figures, bar, tried),
    is_amount(figures.peak_kj)
  require every run in found { is_amount(run.outcome.peak_kj) }
  require count_fewer(found, figures.minutes_over)
    == tried.count(trial => has_fewer_than(trial, figures.minutes_over))
  claim count_as_good(found + parents, figures) >= survivor_count

  // The bar is the fourth parent's figures, so if it's missed the four are the parents.
  if figures.miss(bar) {
    prove count_as_good(parents[..survivor_count], figures) == survivor_count
    prove count_as_good(parents, figures) >= survivor_count
  } else {
    prove count_as_good(found, figures) >= count_fewer(found, figures.minutes_over)
  }
}

spec fn count_fewer(runs: [OverallRun], minutes_over: Int) -> Int {
  runs.count(run => run.outcome.minutes_over.sum() < minutes_over)
}

spec fn is_bar_for(bar: Bar, survivors: [OverallRun]) -> Bool {
  if survivors.get(survivor_count - 1) is some(last) {
    bar.minutes_over == last.outcome.minutes_over.sum()
      and identical(bar.peak_kj, last.outcome.peak_kj)
  } else {
    bar.minutes_over == Int.max_value()
  }
}
