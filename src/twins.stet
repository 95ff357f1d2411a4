// Two timetables that differ in only some cases, for the proofs of the patches and the sieves.
import ./defrosts { Times }
import ./layout { Layout }
import ./model { Model, first_week_end }
import ./seating { Seating }
import ./sums { most_demand }

pub spec data Twins { layout: Layout, before: List<Times>, after: List<Times>, cases: List<Int> }

pub spec fn Twins.size(self) -> Int { @layout.plant.units.size }

pub spec fn Twins.parent(self) -> Model { @layout.model(@before) }

pub spec fn Twins.child(self) -> Model { @layout.model(@after) }

pub spec fn Twins.are_valid(self) -> Bool {
  @layout.can_run_apart
    and @before.size == @size()
    and @after.size == @size()
    and (every j in 0..@cases.size {
      0 <= @cases[j] < @size() and every i in 0..j { @cases[i] != @cases[j] }
    })
    and every case in 0..@size() { @cases.has(case) or identical(@before[case], @after[case]) }
}

// Just the cases that differ, under one of the timetables.
pub spec fn Twins.seating(self, timetable: [Times]) -> Seating {
  Seating { model: @layout.model(timetable), scale: @layout.scale(), cases: @cases }
}

// The other cases are in the same state under both.
pub spec fn Twins.are_in_step(self, time: Int) -> Bool {
  every case in 0..@size() {
    @cases.has(case) or identical(@child().state(case, time).heat, @parent().state(case, time).heat)
  }
}

pub spec fn Twins.share_alike_at(self, time: Int) -> Bool {
  (parent, child) = (@parent(), @child())
  identical(child.demand(time), parent.demand(time))
    or not (child.is_short(time) or parent.is_short(time))
}

pub spec fn Twins.share_alike(self, from: Int, to: Int) -> Bool {
  every time in from..to { @share_alike_at(time) }
}

pub spec fn gained(model: Model, case: Int, from: Int, to: Int) -> Int {
  Int(model.state(case, to).minutes_over) - model.state(case, from).minutes_over
}

// This is why the shortcuts work: cases affect each other only through the compressors' share.
pub proof fn Twins.stay_in_step(self, from: Int, to: Int) {
  require @are_valid(),
    0 <= from <= to <= first_week_end,
    @are_in_step(from),
    @share_alike(from, to)
  claim @are_in_step(to)
  claim every case in 0..@size() {
    @cases.has(case) or gained(@child(), case, from, to) == gained(@parent(), case, from, to)
  }

  prove every case in 0..@size() {
    if not @cases.has(case) {
      identical(@child().state(case, to).heat, @parent().state(case, to).heat)
        and gained(@child(), case, from, to) == gained(@parent(), case, from, to)
    }
  } by {
    @case_stays_in_step(case, from, to)
  }
}

proof fn Twins.case_stays_in_step(self, case: Int, from: Int, to: Int) {
  spec (parent, child) = (@parent(), @child())

  require 0 <= from <= to <= first_week_end, @share_alike(from, to)
  require 0 <= case < @before.size, case < @after.size, identical(@before[case], @after[case])
  require identical(child.state(case, from).heat, parent.state(case, from).heat)
  decreases to - from

  claim identical(child.state(case, to).heat, parent.state(case, to).heat)
  claim gained(child, case, from, to) == gained(parent, case, from, to)

  if from < to { @case_stays_in_step(case, from, to - 1) }
}

// If the shares have been alike all along, the other cases have the same counts too.
pub proof fn Twins.have_been_in_step(self, time: Int) {
  require @are_valid(), 0 <= time <= first_week_end, @share_alike(0, time)
  claim @are_in_step(time)
  claim every case in 0..@size() {
    @cases.has(case) or identical(@child().state(case, time), @parent().state(case, time))
  }

  @stay_in_step(0, time)
}

pub proof fn Twins.are_short_alike(self, time: Int) {
  require time >= 0, @share_alike(0, time)
  decreases time
  claim @child().minutes_short(time) == @parent().minutes_short(time)

  if time > 0 { @are_short_alike(time - 1) }
}

// If every case asks the same, the plain simulation adds up the same.
pub proof fn Twins.ask_alike(self, count: Int, time: Int) {
  require @are_valid(), @are_in_step(time), 0 <= count <= @size()
  require every case in @cases {
    identical(@child().asked(case, time), @parent().asked(case, time))
  }

  decreases count
  claim identical(@child().demand_of_first(count, time), @parent().demand_of_first(count, time))

  if count > 0 {
    @ask_alike(count - 1, time)
    @child().adds_demand(count - 1, time)
  }
}

pub spec fn Twins.exact(self, timetable: [Times], time: Int) -> Int {
  @layout.seating(timetable).demands(time).exact()
}

// What the first few of the cases that differ ask, in ticks.
pub spec fn Twins.exact_of_first(self, timetable: [Times], count: Int, time: Int) -> Int {
  @seating(timetable).demands(time).exact_of_first(count)
}

// The parent's demand, with the first few of the cases that differ asking as the child's do.
pub spec fn Twins.mixed(self, count: Int, time: Int) -> Int {
  @exact(@before, time)
    + @exact_of_first(@after, count, time)
    - @exact_of_first(@before, count, time)
}

pub proof fn Twins.mix(self, count: Int, time: Int) {
  require @are_valid(), 0 <= count <= @cases.size
  claim 0 <= @mixed(count, time) <= most_demand
  claim if count == @cases.size and @are_in_step(time) {
    @mixed(count, time) == @exact(@after, time)
  }

  spec (of_parent, of_child) =
    (@layout.seating(@before).demands(time), @layout.seating(@after).demands(time))
  spec (taken, given) = (@seating(@before).demands(time), @seating(@after).demands(time))
  spec mixed = of_parent.replaced(@cases, given, count)
  of_parent.replaces(@cases, taken, given, count)
  prove every case in 0..@size() {
    identical(mixed.kjs[case], of_child.kjs[case])
      or identical(mixed.kjs[case], of_parent.kjs[case])
  }

  prove every case in 0..@size() {
    0.0 <= mixed.kjs[case] <= @layout.plant.units[case].cooling
  } by {
    @layout.bounds_case(@before, case, time)
    @layout.bounds_case(@after, case, time)
  }

  @layout.bounds(mixed)
  if count == @cases.size and @are_in_step(time) {
    prove every case in 0..@size() { identical(mixed.kjs[case], of_child.kjs[case]) } by {
      cases @cases.has(case)
    }
  }
}

// Some of the cases ask for no more than all can.
pub proof fn Twins.bound(self, timetable: [Times], time: Int) {
  require @are_valid()

  spec given = @seating(timetable).demands(time)
  claim given.are_measured(), 0 <= given.exact() <= @exact(timetable, time) <= most_demand

  spec whole = @layout.seating(timetable).demands(time)
  spec (nothing, taken) = (sums.zeros(whole.scale, @size()), sums.zeros(whole.scale, @cases.size))
  spec mixed = nothing.replaced(@cases, given, @cases.size)
  @layout.bounds_demand(timetable, time)
  prove every i in 0..@cases.size { identical(given.kjs[i], whole.kjs[@cases[i]]) }
  nothing.replaces(@cases, taken, given, @cases.size)
  sums.zeros_add_nothing(whole.scale, @size(), @size())
  prove every case in 0..@size() { 0.0 <= mixed.kjs[case] <= whole.kjs[case] }
  mixed.are_under(whole, @size())
  given.grows(0, @cases.size)
}
