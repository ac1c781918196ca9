// What NOTES.md says that a fabric measures, in exact fractions. Only claims use this.
import ./yarns { Fabric, Share }

pub spec data Fraction { over: Int, under: Int }

spec fn Fraction.times(self, over: Int, under: Int) -> Fraction {
  Fraction { over: @over * over, under: @under * under }
}

// Whether this many hundredths is the nearest to it, with a half going up.
pub spec fn Fraction.rounds_to(self, hundredths: Int) -> Bool {
  (2 * hundredths - 1) * @under <= 200 * @over < (2 * hundredths + 1) * @under
}

// Whether it's at least this many hundredths, or short of that by no more than half of one.
pub spec fn Fraction.reaches(self, hundredths: Int) -> Bool {
  200 * @over >= (2 * hundredths - 1) * @under
}

// Whether it's beyond this many hundredths by half of one, or more.
pub spec fn Fraction.passes(self, hundredths: Int) -> Bool {
  200 * @over >= (2 * hundredths + 1) * @under
}

pub proof fn rounding_keeps_order(exact: Fraction, rounded: Int, limit: Int) {
  require exact.rounds_to(rounded)

  claim exact.reaches(limit) == (rounded >= limit)
  claim exact.passes(limit) == (rounded > limit)
}

// A count over a gauge, less shrinkage. A Decimal's `units` are hundredths.
spec fn washed(fabric: Fabric, count: Int, gauge_units: Int) -> Fraction {
  Fraction { over: 100 * count, under: gauge_units }.times(10_000 - fabric.shrinkage.units, 10_000)
}

pub spec fn exact_width(fabric: Fabric, stitches: Int) -> Fraction {
  washed(fabric, stitches, fabric.stitches_per_inch.units)
}

pub spec fn exact_stretched_width(fabric: Fabric, stitches: Int) -> Fraction {
  exact_width(fabric, stitches).times(10_000 + fabric.stretch.units, 10_000)
}

// Unless it's given, there are 4 rounds to the inch for every 3 stitches.
pub spec fn exact_height(fabric: Fabric, rounds: Int) -> Fraction {
  match fabric.rounds_per_inch {
    some(gauge) => washed(fabric, rounds, gauge.units)
    none => washed(fabric, rounds, fabric.stitches_per_inch.units).times(3, 4)
  }
}

// A blend's figures are its fibers', weighted by their shares. They're in percent.
pub spec fn exact_shrinkage(contents: [Share]) -> Fraction {
  over = contents.sum(share => share.portion.units * Int(share.fiber.shrinkage))
  Fraction { over, under: contents.sum(share => share.portion.units) }
}

pub spec fn exact_stretch(contents: [Share]) -> Fraction {
  over = contents.sum(share => share.portion.units * Int(share.fiber.stretch))
  Fraction { over, under: contents.sum(share => share.portion.units) }
}
