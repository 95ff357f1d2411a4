import /test/samples { plant_of, small_market }

// The proofs would also pass with no shortcuts, or with a slack so wide that none is ever taken.
test "a real store can run apart, with a slack that's a tiny part of its cooling" {
  layout = Layout.of(plant_of(small_market(8)))
  expect layout.can_run_apart
  expect layout.slack() < 1e-5 * layout.plant.units.sum(unit => unit.cooling)
}

test "a store with too many cases for the bounds on rounding takes no shortcuts" {
  var plant = plant_of(small_market(1))
  (count, can_run_apart) = each((100_000, true), (100_001, false))
  plant.units = List.filled(count, plant.units[0])
  expect Layout.of(plant).can_run_apart == can_run_apart
}
