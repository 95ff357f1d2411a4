// When one case defrosts. Only this module can make or change those times, so the search can't
// come up with any that break the case's rule.
import json { Json }
import ./week { DayMinute, minutes_per_day }

pub type PerDay = Int where 1 <= it <= minutes_per_day
pub type Length = Int where 1 <= it <= minutes_per_day
pub type Gap = Int where 0 <= it <= minutes_per_day

// The minutes between the start times that a controller can be set to.
pub type Step = Int
  where 1 <= it <= 60 and 60 % it == 0, "must be 1, 2, 3, 4, 5, 6, 10, 12, 15, 20, 30 or 60"

// The gap runs from the end of one defrost to the start of the next, which then waits for a step.
pub data Rule { per_day: PerDay, minutes: Length, min_gap_minutes: Gap, step: Step = 1 }
  where per_day * (minutes + min_gap_minutes).round_up(step) <= minutes_per_day,
    "these defrosts and their gaps don't fit in a day"

pub Rule is Json { skip step }

// The same defrosts and gap, on these steps. It's none if they then don't fit in a day.
pub fn Rule.on_steps(self, step: Step) -> Rule? {
  claim if result is some(rule) { rule.is_on_steps(self, step) }

  if @per_day * @spacing().round_up(step) > minutes_per_day { return none }
  Rule { ..self, step }
}

pub spec fn Rule.is_on_steps(self, given: Rule, step: Int) -> Bool {
  (@per_day, @minutes, @min_gap_minutes, @step)
    == (given.per_day, given.minutes, given.min_gap_minutes, step)
}

// The harm: a rule is refused, though some times on the steps would keep it. They're in order here.
pub proof fn no_possible_rule_is_refused(rule: Rule, step: Step, starts: [Int]) {
  require starts.size == rule.per_day, are_spaced_on_steps(starts, rule.spacing(), step)
  require starts[0] + 1440 - starts[starts.size - 1] >= rule.spacing()
  claim rule.on_steps(step) is not none

  each_takes_whole_steps(starts + [starts[0] + 1440], rule.spacing(), step, starts.size)
}

spec fn are_spaced_on_steps(starts: [Int], spacing: Int, step: Step) -> Bool {
  (every start in starts { start % step == 0 })
    and every i in 1..starts.size { starts[i] - starts[i - 1] >= spacing }
}

proof fn each_takes_whole_steps(starts: [Int], spacing: Size, step: Step, count: Int) {
  require are_spaced_on_steps(starts, spacing, step), 0 <= count < starts.size
  decreases count
  claim starts[count] - starts[0] >= count * spacing.round_up(step)

  if count > 0 {
    each_takes_whole_steps(starts, spacing, step, count - 1)
    prove starts[count] - starts[count - 1] >= spacing.round_up(step) by { cases step }
  }
}

// The least time from one start to the next.
pub fn Rule.spacing(self) -> Int {
  claim result == @minutes + @min_gap_minutes

  @minutes + @min_gap_minutes
}

// The minutes at which a case's defrosts start, in any order. They're the same every day.
pub type Times { pub readonly rule: Rule, pub readonly starts: List<DayMinute> }
  claim @starts.size == @rule.per_day
  claim every start in @starts { start % @rule.step == 0 }
  claim every i in 0..@starts.size {
    every j in 0..@starts.size {
      if i != j { are_apart(@starts[i], @starts[j], @rule.spacing()) }
    }
  }

// Says whether two starts are far enough apart, both within the day and across midnight.
fn are_apart(a: DayMinute, b: DayMinute, spacing: Int) -> Bool {
  spacing <= (a - b).abs() and (a - b).abs() <= minutes_per_day - spacing
}

// This is the rule on a real calendar: whichever days two defrosts fall on, the later one starts a
// full gap after the earlier one ends. That includes a defrost and its own repeat on another day.
pub proof fn gap_is_always_kept(times: Times, i: Size, day_i: Int, j: Size, day_j: Int) {
  require i < times.starts.size, j < times.starts.size, i != j or day_i != day_j

  spec earlier = day_i * 1440 + times.starts[i]
  spec later = day_j * 1440 + times.starts[j]
  claim if earlier <= later {
    later - (earlier + times.rule.minutes) >= times.rule.min_gap_minutes
  }
}

// Spreads the defrosts over the day from `first`, and moves each back to the step at or before it.
pub fn Times.evenly_spaced(rule: Rule, first: DayMinute = 0) -> Times {
  claim result.rule == rule
  claim every i in 0..rule.per_day {
    0 <= (first + i * (1440 / rule.per_day)) % 1440 - result.starts[i] < rule.step
  }

  interval = minutes_per_day / rule.per_day
  starts = List.filled_by(rule.per_day, i => moved_back(after(first, i * interval), rule.step))

  spec spacing = rule.spacing().round_up(rule.step)

  // The rule fits in a day, so the interval has room for its spacing in whole steps.
  prove spacing <= interval
  prove every j in 0..rule.per_day {
    every i in 0..j { are_apart(starts[i], starts[j], spacing) }
  } by {
    whole_steps_are_kept(after(first, i * interval), after(first, j * interval), spacing, rule.step)
  }

  Times { rule, starts }
}

fn moved_back(start: DayMinute, step: Step) -> DayMinute { start - start % step }

// Moving two starts back may bring them closer, but takes no whole step from between them.
proof fn whole_steps_are_kept(a: DayMinute, b: DayMinute, spacing: Size, step: Step) {
  require are_apart(a, b, spacing), spacing % step == 0
  claim are_apart(moved_back(a, step), moved_back(b, step), spacing) by { cases step }
}

// Makes every defrost later by the same number of steps, or earlier if that's negative.
pub fn Times.shift_all(edit self, steps: Int) {
  claim @rule == old @rule

  later = (steps * @rule.step).floor_mod(minutes_per_day)
  @starts = @starts.map(start => after(start, later))
}

// Moves one defrost in the same way, unless that would break a gap. Says whether it moved.
pub fn Times.shift_one(edit self, index: Size, steps: Int) -> Bool {
  require index < @starts.size
  claim @rule == old @rule

  moved = after(@starts[index], (steps * @rule.step).floor_mod(minutes_per_day))
  for other, start in @starts {
    if other != index and not are_apart(start, moved, @rule.spacing()) { return false }
  }

  @starts[index] = moved
  true
}

// Says whether a defrost is under way in this minute of the day.
pub spec fn Times.is_on_at(self, minute: Int) -> Bool {
  opaque

  any start in @starts { minutes_since(start, minute) < @rule.minutes }
}

pub spec fn minutes_since(start: Int, minute: Int) -> Int {
  (minute - start).floor_mod(minutes_per_day)
}

// The same, of only the first few defrosts.
pub spec fn Times.is_among_first(self, count: Int, minute: Int) -> Bool {
  opaque

  any i in 0..min(count, @starts.size) { minutes_since(@starts[i], minute) < @rule.minutes }
}

pub fn Times.covers(self, minute: DayMinute) -> Bool {
  claim result == @is_on_at(minute)

  @starts.any(
    start => minute - start + (if minute < start { minutes_per_day } else { 0 }) < @rule.minutes
  )
}

fn after(start: DayMinute, later: DayMinute) -> DayMinute {
  if start + later < minutes_per_day { start + later } else { start + later - minutes_per_day }
}

// A case's index in the store is its index here.
pub type Timetable = List<Times>

// A Times always keeps its own rule, so a timetable only has to give each case the right one.
pub spec fn follows(timetable: [Times], rules: [Rule]) -> Bool {
  timetable.size == rules.size and every i in 0..rules.size { timetable[i].rule == rules[i] }
}

pub spec fn has_same_rules(a: [Times], b: [Times]) -> Bool {
  a.size == b.size and every i in 0..a.size { a[i].rule == b[i].rule }
}

// New times for one case. A variation of a timetable is a list of these, each for another case.
pub data Change { case: Size, times: Times }

pub spec fn are_changes_to(timetable: [Times], changes: [Change]) -> Bool {
  (every change in changes {
    change.case < timetable.size and change.times.rule == timetable[change.case].rule
  })
    and every j in 0..changes.size {
      every i in 0..j { changes[i].case != changes[j].case }
    }
}

// The timetable with the first few changes made.
pub spec fn applied(timetable: [Times], changes: [Change], count: Int) -> [Times] {
  opaque

  claim result.size == timetable.size
  claim if count <= 0 { identical(result, timetable) }

  if count <= 0 { return timetable }

  so_far = applied(timetable, changes, count - 1)
  if changes.get(count - 1) is some(change) and change.case < so_far.size {
    so_far.with_item_at(change.case, change.times)
  } else {
    so_far
  }
}

// Each changed case has its new times, and the others keep theirs.
pub proof fn applied_is(timetable: [Times], changes: [Change], count: Int) {
  require are_changes_to(timetable, changes), 0 <= count <= changes.size
  decreases count

  spec varied = applied(timetable, changes, count)
  claim has_same_rules(varied, timetable)
  claim every i in 0..count { identical(varied[changes[i].case], changes[i].times) }
  claim every case in 0..timetable.size {
    identical(varied[case], timetable[case]) or any i in 0..count { changes[i].case == case }
  }

  if count > 0 { applied_is(timetable, changes, count - 1) }
}

pub fn changed(timetable: [Times], changes: [Change]) -> Timetable {
  proved require are_changes_to(timetable, changes)
  claim identical(result, applied(timetable, changes, changes.size))
  claim has_same_rules(result, timetable)

  var varied = copy timetable
  for change in changes { varied[change.case] = change.times }

  varied
}
