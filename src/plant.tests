import /test/samples

test "saturated air holds what the published tables say" {
  expect saturated_kg_per_m3(0.0).is_near(0.00485, 0.00005)
  expect saturated_kg_per_m3(20.0).is_near(0.0173, 0.0001)
}

// By hand: 10.06 g/m³ in the store less 2.95 at the coil, in 150 m³ an hour, is 0.84 kW of
// freezing. The other load is 130 W for each of 20 degrees.
test "moisture is a quarter of the milk case's load" {
  market = samples.market()
  expect wet_share_of(market, market.cases[0]).is_near(0.84 / (0.84 + 2.6), 0.002)
}

test "air that's drier than the coil leaves no frost" {
  plant = Plant.of(Store { ..samples.market(), humidity_percent: 5.0 })
  expect plant.units.all(unit => unit.frosting == 0.0 and unit.dry_share == 1.0)
}

test "a case that's too light for one-minute steps is refused, with the least that would do" {
  var market = samples.market()
  market.cases[0].case_kj_per_c = 62.0
  expect Plant.of(market) fails Invalid {
    message: "Milk: case_kj_per_c must be at least 63 for steps of one minute",
  }

  market.cases[0].case_kj_per_c = 63.0
  expect Plant.of(market).units.size == 8
}
