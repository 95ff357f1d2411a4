import random
import ./defrosts { Change }
import /test/samples { any_supermarket, any_timetable, plain_outcome, plant_of, supermarket }

test "all methods pass the same children, with the same outcomes" (seed: u64) {
  set_time_limit(120s)
  var rng = random.new(seed)
  store = any_supermarket(rng.between(17, 24), 0.8 + 0.25 * rng.float(), edit rng)
  layout = Layout.of(plant_of(store))
  timetable = any_timetable(store, edit rng)
  var parents = [ConditionRun { timetable, outcome: plain_outcome(layout.plant, timetable) }]
  prepare(edit parents, layout, :sieves)

  // These take several rows, and the last has more changes than a row has lanes.
  children = List.filled_by(16, index => {
    other = any_timetable(store, edit rng)
    changes = List.filled_by(other.size, case => Change { case, times: other[case] })
    Child { parent: 0, changes: rng.sample(changes, if index == 15 { 17 } else { 1 + index % 3 }) }
  })

  bar = Bar.set_by(parents[0].outcome)
  expected = in_batches(layout, parents, children, bar).map(trial => trial?.outcome)
  expect with_patches(layout, parents, children, bar).map(trial => trial?.outcome) == expected

  // The sieves also leave out a child if four others have fewer minutes over.
  counts = expected.filter_map(outcome => outcome?.minutes_over.sum())
  for index, trial in with_sieves(layout, parents, children, bar) {
    better =
      counts.count(count => expected[index] is some(outcome) and count < outcome.minutes_over.sum())
    expect trial?.outcome == if better < 4 { expected[index] } else { none }
  }
}

test "a record is made again once its slack has doubled" {
  var rng = random.new(1)
  store = supermarket(2, 1.0, edit rng)
  layout = Layout.of(plant_of(store))
  timetable = any_timetable(store, edit rng)
  var parents = [ConditionRun { timetable, outcome: plain_outcome(layout.plant, timetable) }]
  prepare(edit parents, layout, :patches)

  (growth, after) = each((F32(1.5), F32(1.5)), (F32(2.5), F32(1.0)))
  if edit parents[0].record is some(record) { record.slack *= growth }
  prepare(edit parents, layout, :patches)
  expect parents[0].record?.slack == layout.slack() * after
}
