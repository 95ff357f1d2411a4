part of search

// If four of them are as good as these figures, so is the fourth best.
proof fn fourth_is_as_good(sorted: [Candidate], figures: Figures) {
  require are_ranked(sorted), count_as_good(sorted, figures) >= survivor_count
  claim sorted.size >= survivor_count
    and sorted[survivor_count - 1].figures().are_as_good_as(figures)
}

spec fn count_as_good(candidates: [Candidate], figures: Figures) -> Int {
  candidates.count(candidate => candidate.figures().are_as_good_as(figures))
}

// A child with no trial has four better ones, among the parents or the other children.
proof fn four_beat(
  model: Model,
  bar: Bar,
  tried: [Trial?],
  found: [Candidate],
  parents: [Candidate],
) {
  require are_ranked(parents),
    is_bar_for(bar, parents),
    cannot_survive(model, bar, tried),
    model.size() <= 1 << 48
  require every candidate in found { is_amount(candidate.outcome.peak_kj) }
  require count_fewer(found, model.minutes_over(end_time))
    == tried.count(trial => has_fewer_than(trial, model.minutes_over(end_time)))
  claim count_as_good(found + parents, figures_of(model)) >= survivor_count

  if model.misses(bar) {
    prove count_as_good(parents[..survivor_count], figures_of(model)) == survivor_count
    prove count_as_good(parents, figures_of(model)) >= survivor_count
  } else {
    prove count_as_good(found, figures_of(model))
      >= count_fewer(found, model.minutes_over(end_time))
  }
}

spec fn count_fewer(candidates: [Candidate], minutes_over: Int) -> Int {
  candidates.count(candidate => candidate.outcome.minutes_over.sum() < minutes_over)
}

spec fn is_bar_for(bar: Bar, survivors: [Candidate]) -> Bool {
  if survivors.get(survivor_count - 1) is some(last) {
    bar.minutes_over == last.outcome.minutes_over.sum()
      and identical(bar.peak_kj, last.outcome.peak_kj)
  } else {
    bar.minutes_over == Int.max_value()
  }
}

// The children that have a trial, among the first few.
spec fn indexes_of(tried: [Trial?], count: Int) -> [Int] {
  opaque

  claim every index in result {
    0 <= index < min(count, tried.size) and tried[index] is not none
  }

  claim every index in 0..min(count, tried.size) { tried[index] is none or result.has(index) }

  if count <= 0 { return [] }
  indexes_of(tried, count - 1)
    + if tried.get(count - 1) is some(some(_)) { [count - 1] } else { [] }
}
