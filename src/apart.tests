import random
import /test/samples { any_supermarket, plant_of, small_market }

// The proofs would also pass if no plant suited, and only the speed would show it.
test "generated supermarkets suit the hot loops" (seed: u64) {
  var rng = random.new(seed)
  expect suits(plant_of(any_supermarket(40, 1.0, edit rng)))
}

test "the tests of the last two floats refuse no coil that frosts slowly enough" (seed: u64) {
  var rng = random.new(seed), unit = plant_of(small_market(1)).units[0]
  for _ in 0..100 {
    // These span what a store file can give.
    unit.cooling = F32(0.06 * 1e9.pow(rng.float()))
    unit.choking = unit.cooling / F32(0.334 * 1e9.pow(rng.float()))
    unit.frosting = min(0.0624 / unit.choking, 0.118)
      * if rng.chance(0.5) { 1.0 } else { F32(rng.float()) }
    expect is_ordinary(unit) and never_blocks(unit)
  }
}
