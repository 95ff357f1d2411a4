// Bounds on how floats are rounded, for proofs.
//
// Floats that are added in another order give another sum. To compare two such sums, each float is
// measured in whole ticks, whose sums are exact.

// A tick is a thousandth of `rounding`.
pub spec data Scale { rounding: F32 }

// For a plant whose coils can draw this much in all, it's two and a half times the most by which
// one addition of demand can be rounded.
pub inline fn rounding_for(all_cooling: F32) -> F32 { all_cooling * 1.5e-7 }

pub spec fn Scale.is_valid(self) -> Bool { 1e-10 <= @rounding <= 1e12 }

spec fn Scale.per_kj(self) -> F64 {
  opaque

  claim if @is_valid() {
    0.9e-9 <= result <= 1.1e13 and 999.999999 <= F64(@rounding) * result <= 1000.000001
  }

  1000.0 / F64(@rounding)
}

spec fn Scale.scaled(self, kj: F32) -> F64 { F64(kj) * @per_kj() }

pub spec fn Scale.fits(self, kj: F32) -> Bool {
  opaque

  @is_valid() and kj.abs() <= 1e22 and @scaled(kj).abs() <= 1e12
}

pub spec fn Scale.ticks(self, kj: F32) -> Int {
  opaque

  @scaled(kj).round().to_int() else 0
}

pub spec fn Scale.is_near(self, kj: F32, exact: Int, error: Int) -> Bool {
  @fits(kj) and (@ticks(kj) - exact).abs() <= error
}

// A 32-bit float is rounded by at most one part in 2^24, and its ticks by half of one.
pub spec fn Scale.is_rounded_sum(self, kj: F32, a: Int, b: Int) -> Bool {
  @is_near(kj, a + b, (a.abs() + b.abs()) / 16_000_000 + 4)
}

pub proof fn Scale.adds(self, a: F32, b: F32) {
  require @fits(a), @fits(b), @ticks(a).abs() + @ticks(b).abs() <= 500_000_000_000
  claim @is_rounded_sum(a + b, @ticks(a), @ticks(b))

  @measures(a)
  @measures(b)
  sum_is_close(a, b, @per_kj())
  @rounds(a + b, @scaled(a), @scaled(b), @ticks(a), @ticks(b))
}

pub proof fn Scale.subtracts(self, a: F32, b: F32) {
  require @fits(a), @fits(b), @ticks(a).abs() + @ticks(b).abs() <= 500_000_000_000
  claim @is_rounded_sum(a - b, @ticks(a), -@ticks(b))

  @measures(a)
  @measures(b)
  sum_is_close(a, b, @per_kj())
  @rounds(a - b, @scaled(a), -@scaled(b), @ticks(a), -@ticks(b))
}

// A whole number of `rounding`s.
pub proof fn Scale.counts(self, count: Int, factor: F32) {
  require @is_valid(), 0 <= count <= 200_000, (F64(factor) - F64(count)).abs() <= 0.02
  claim @is_near(factor * @rounding, 1000 * count, 40)

  @measures(factor * @rounding)
}

pub proof fn Scale.multiplies(self, kj: F32) {
  require @fits(kj), 0 < @ticks(kj) <= 1_000_000_000
  claim @is_near(2.0 * kj, 2 * @ticks(kj), 200), @is_near(24.0 * kj, 24 * @ticks(kj), 2000)

  @measures(kj)
  prove kj > 0.0
  prove (@scaled(2.0 * kj) - 2.0 * @scaled(kj)).abs() <= 150.0
  prove (@scaled(24.0 * kj) - 24.0 * @scaled(kj)).abs() <= 1500.0
  @can_measure(2.0 * kj)
  @can_measure(24.0 * kj)
  @measures(2.0 * kj)
  @measures(24.0 * kj)
}

pub proof fn Scale.zero(self, kj: F32) {
  require @is_valid(), kj == 0.0
  claim @fits(kj), @ticks(kj) == 0
}

pub proof fn Scale.keeps_order(self, a: F32, b: F32) {
  require @fits(a), @fits(b)
  claim a <= b or a > b
  claim if a <= b { @ticks(a) <= @ticks(b) }

  @measures(a)
  @measures(b)
  prove if a <= b { @scaled(a) <= @scaled(b) }
  unfold @ticks(a)
  unfold @ticks(b)
  if a <= b { whole_numbers_keep_order(@scaled(a), @scaled(b)) }
}

proof fn whole_numbers_keep_order(x: F64, y: F64) {
  require x.abs() <= 1e12, y.abs() <= 1e12, x <= y
  claim (x.round().to_int() else 0) <= (y.round().to_int() else 0)
}

pub proof fn Scale.lies_under(self, kj: F32, most: F32) {
  require @fits(most), 0.0 <= kj <= most
  claim @is_valid(), @fits(kj), 0 <= @ticks(kj) <= @ticks(most)

  prove 0.0 <= @scaled(kj) <= @scaled(most)

  @keeps_order(kj, most)
}

pub proof fn all_cooling_fits(all_cooling: F32) {
  require 0.01 <= all_cooling <= 1e18

  spec scale = Scale { rounding: rounding_for(all_cooling) }
  claim scale.is_valid(), scale.fits(all_cooling), scale.ticks(all_cooling) <= 6_700_000_000
}

proof fn Scale.measures(self, kj: F32) {
  require @fits(kj)
  claim @is_valid(),
    kj.abs() <= 1e22,
    @scaled(kj).abs() <= 1e12,
    @ticks(kj).abs() <= 1_200_000_000_000
  claim (F64(@ticks(kj)) - @scaled(kj)).abs() <= 0.51

  unfold @fits(kj)
  unfold @ticks(kj)
}

proof fn Scale.can_measure(self, kj: F32) {
  require @is_valid(), kj.abs() <= 1e30, @scaled(kj).abs() <= 1e12
  claim @fits(kj)
}

proof fn sum_is_close(a: F32, b: F32, per_kj: F64) {
  spec (x, y) = (F64(a) * per_kj, F64(b) * per_kj)

  require 0.9e-9 <= per_kj <= 1.1e13,
    a.abs() <= 1e22,
    b.abs() <= 1e22,
    x.abs() <= 1e12,
    y.abs() <= 1e12

  claim (F64(a + b) * per_kj - (x + y)).abs() <= (x.abs() + y.abs()) * 6e-8 + 0.1 by {
    cases a >= 0.0, b >= 0.0
  }

  claim (F64(a - b) * per_kj - (x - y)).abs() <= (x.abs() + y.abs()) * 6e-8 + 0.1 by {
    cases a >= 0.0, b >= 0.0
  }
}

proof fn Scale.rounds(self, kj: F32, x: F64, y: F64, a: Int, b: Int) {
  require @is_valid(), kj.abs() <= 1e30, a.abs() + b.abs() <= 500_000_000_000
  require x.abs() <= 1e12, y.abs() <= 1e12, (F64(a) - x).abs() <= 0.51, (F64(b) - y).abs() <= 0.51
  require (@scaled(kj) - (x + y)).abs() <= (x.abs() + y.abs()) * 6e-8 + 0.11
  claim @is_rounded_sum(kj, a, b)

  @can_measure(kj)
  @measures(kj)
  in_whole_numbers(@scaled(kj), x, y, @ticks(kj), a, b)
}

proof fn in_whole_numbers(sum: F64, x: F64, y: F64, ticks: Int, a: Int, b: Int) {
  require ticks.abs() <= 1_200_000_000_000, a.abs() + b.abs() <= 500_000_000_000
  require sum.abs() <= 1e12, x.abs() <= 1e12, y.abs() <= 1e12
  require (F64(a) - x).abs() <= 0.51, (F64(b) - y).abs() <= 0.51, (F64(ticks) - sum).abs() <= 0.51
  require (sum - (x + y)).abs() <= (x.abs() + y.abs()) * 6e-8 + 0.11
  claim 16_000_000 * ((ticks - (a + b)).abs() - 3) <= a.abs() + b.abs()

  prove x.abs() + y.abs() <= F64(a.abs() + b.abs()) + 1.1 by { cases a >= 0, b >= 0 }
  prove (F64(ticks) - F64(a + b)).abs() <= F64(a.abs() + b.abs()) * 6.1e-8 + 2.0
}
