// Follows whole searches of large stores, round by round, beside one that takes no shortcuts. That
// one runs every child's whole week in batches, and ranks them all. test/rounds.sh runs it.
import error
import parallel
import random
import /src/children { ConditionRun, Child }
import /src/overall { OverallRun }
import /src/lanes
import /src/layout { Layout }
import /src/rows { CaseRow }
import /src/search
import /src/spread { Record, Run }
import /src/store { Store }
import /src/trials { Method }
import /test/samples { any_supermarket, plants_of, total_of, with_any_conditions }

// What the searches went through, so that this can't pass by missing the shortcuts.
data Seen {
  rounds_by_method: [Int; 3] = [0; 3],
  patched_records: Int = 0,
  worn_records: Int = 0,  // patched so often that they had to be made afresh
}

fn check(is_true: Bool, complaint: LogLine) {
  if not is_true { fail error.other(complaint) }
}

fn survivors_in_full(
  layouts: [Layout],
  parents: [OverallRun],
  children: [Child],
) -> List<OverallRun> {
  proved require every child in children { child.is_of(parents) }

  timetables = children.map(child => child.timetable(parents))
  outcomes = layouts.map(layout => {
    parallel
      .map(timetables.chunks(16).list(), batch => lanes.simulate_weeks(layout.plant, batch, 1))
      .flatten()
  })

  var all = List.filled_by(children.size, i => OverallRun {
    outcome: total_of(outcomes.map(row => row[i])),
    by_condition: outcomes.map(row => ConditionRun { timetable: timetables[i], outcome: row[i] }),
  })

  all.extend(parents)
  all.sort_by(run => (run.outcome.minutes_over.sum(), run.outcome.peak_kj))
  all.truncate(4)
  all
}

fn without_records(survivor: OverallRun) -> OverallRun {
  by_condition =
    survivor.by_condition.map(kept => ConditionRun { ..kept, record: none, cooling: [] })
  OverallRun { outcome: survivor.outcome, by_condition }
}

// Runs the week with demand added up in the plain order, and compares all that the record holds.
fn check_record(layout: Layout, owner: ConditionRun, record: Record) {
  masks = spread.masks_of(layout, owner.timetable)
  check(record.masks == masks, "a record has another timetable's defrosts")

  var run = Run.from(layout.units.map(units => CaseRow.at_start(units))), short = List<Int>()
  for period, estimates in record.demand {
    if period % 32 == 0 { check_checkpoint(record, period / 32, run) }
    for minute, demand in run.advance_together(
      layout,
      layout.units,
      masks,
      period,
      proof_only(layout.seating(owner.timetable)),
    ) {
      is_short = max(demand, estimates[minute]) > layout.plant.capacity
      slack = if is_short { 0.0 } else { record.slack }
      check((estimates[minute] - demand).abs() <= slack, "an estimate is outside its slack")
      if is_short { short.push(period * 15 + minute) }
    }
  }

  check_checkpoint(record, 24, run)
  check(record.short_minutes == short, "a record has the wrong shortages")
}

fn check_checkpoint(record: Record, index: Size, run: Run) {
  check(record.checkpoints.map(row => row.value[index]) == run.cases, "a checkpoint is wrong")
}

fn follow(store: Store, rounds: Size, edit rng: random.Rng, edit seen: Seen) {
  layouts = plants_of(store).map(plant => Layout.of(plant))
  var survivors: List<OverallRun> = [search.staggered_run(layouts, store.defrost_rules())]
  for round in 0..rounds {
    (children, bar) = (search.children_of(survivors, edit rng), search.bar_for(survivors))
    methods = List.filled_by(layouts.size, condition => {
      parents = survivors.map(parent => parent.by_condition[condition])
      trials.best_method(layouts[condition], parents, children, bar, layouts.size == 1)
    })

    for method in methods { seen.rounds_by_method[Int(method)] += 1 }

    expected = survivors_in_full(layouts, survivors, children)
    survivors = search.next_survivors(layouts, survivors, children)
    check(
      survivors.map(kept => without_records(kept)) == expected.map(kept => without_records(kept)),
      "round {round}, by {methods.map(method => method.name)}, has the wrong survivors",
    )

    for survivor in survivors {
      for condition, layout in layouts {
        owner = survivor.by_condition[condition]
        record = owner.record else continue
        check_record(layout, owner, record)
        seen.patched_records += Int(record.slack > layout.slack())
        seen.worn_records += Int(record.slack > 2.0 * layout.slack())
      }
    }
  }
}

// The food's margin and the compressors' share decide which methods a search takes.
fn store_for(seed: u64, edit rng: random.Rng) -> Store {
  (case_count, margin_c, compressor_share) = match seed % 4 {
    0 => (rng.between(12, 40), 30.0, 0.6 + 0.4 * rng.float())
    1 => (rng.between(12, 70), 1.0, 0.75 + 0.3 * rng.float())
    else => (rng.between(48, 100), -1.0, 0.7 + 0.2 * rng.float())
  }

  var store = any_supermarket(case_count, compressor_share, edit rng)
  for edit case in store.cases { case.food_limit_c += margin_c }
  store
}

// An argument asks for more stores than the usual 12.
fn main() {
  store_count = Env.args().first()?.to_u64() else 12
  var seen = Seen {}, with_conditions = Seen {}
  for seed in 0..store_count {
    var rng = random.new(seed)
    store = store_for(seed, edit rng)
    rounds = if seed % 4 < 2 { 120 } else { 40 }
    follow(store, rounds, edit rng, edit seen) catch e { fail error.other("store {seed}: {e}") }

    seasonal = with_any_conditions(store, rng.between(1, 3), edit rng)
    follow(seasonal, rounds / 2, edit rng, edit with_conditions) catch e {
      fail error.other("store {seed}, with conditions: {e}")
    }
  }

  Console.print("{seen}\n{with_conditions}")
  for method in Method.all {
    check(seen.rounds_by_method[Int(method)] >= 50, "too few rounds went by {method.name}")
  }

  check(seen.patched_records >= 500 and seen.worn_records >= 10, "too few records were patched")
  check(with_conditions.patched_records >= 500, "too few records were patched with conditions")
}
