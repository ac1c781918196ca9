// A knitter's yarn and gauge, and the size of the fabric that they make.
import ./estimates
import ./fibers { Fiber }
import ./rounds { Count, max_count }

pub type Inches = Decimal(2)
pub type Gauge = Decimal(2)
pub type Percent = Decimal(2)

pub type PerInch = Gauge where 0 < it <= Gauge(max_count)
pub type Portion = Percent where 0 < it <= 100
pub type Stretch = Percent where 0 <= it <= Percent(max_count)

// It's negative for a yarn that grows in the wash.
pub type Shrinkage = Percent where -Percent(max_count) <= it < 100

// 100% in a Percent's units.
const whole = 10_000

pub data Share { fiber: Fiber, portion: Portion }

// Nothing is left out, so no fiber can hide.
pub type Contents = List<Share> where it.sum(share => share.portion.units) == whole

// The gauge is from before washing. The optional fields are for what she measured on a swatch.
pub data Yarn {
  contents: Contents,
  stitches_per_inch: PerInch,
  rounds_per_inch: PerInch? = none,
  shrinkage: Shrinkage? = none,
  stretch: Stretch? = none,
}

// Knitting that has been washed. Its measurements are rounded to the nearest hundredth of an inch.
pub data Fabric {
  stitches_per_inch: PerInch,
  rounds_per_inch: PerInch?,
  shrinkage: Shrinkage,
  stretch: Stretch,
}

// What she didn't measure is estimated from the fibers.
pub fn Yarn.fabric(self) -> Fabric {
  claim result.stitches_per_inch == @stitches_per_inch
  claim result.rounds_per_inch == @rounds_per_inch
  claim match @shrinkage {
    some(measured) => result.shrinkage == measured
    none => estimates.exact_shrinkage(@contents).rounds_to(result.shrinkage.units)
  }

  claim match @stretch {
    some(measured) => result.stretch == measured
    none => estimates.exact_stretch(@contents).rounds_to(result.stretch.units)
  }

  Fabric {
    stitches_per_inch: @stitches_per_inch,
    rounds_per_inch: @rounds_per_inch,
    shrinkage: @shrinkage else @blend(fiber => fiber.shrinkage),
    stretch: @stretch else @blend(fiber => fiber.stretch),
  }
}

// The average of a percentage over the fibers, weighted by how much there is of each.
fn Yarn.blend(self, percent_of: fn(Fiber) -> u8) -> Percent {
  total = @contents.sum(share => share.portion.units * Int(percent_of(share.fiber)))
  Percent.units(total).div(100, :half_up)
}

pub fn Fabric.width(self, stitches: Count) -> Inches {
  claim estimates.exact_width(self, stitches).rounds_to(result.units)

  Inches.units(stitches * (whole - @shrinkage.units)).div(@stitches_per_inch.units, :half_up)
}

pub fn Fabric.stretched_width(self, stitches: Size) -> Inches {
  // No hole is wider than the most rounds, each with the most stitches.
  require stitches <= max_count * max_count

  claim never panics
  claim estimates.exact_stretched_width(self, stitches).rounds_to(result.units)

  washed = stitches * (whole - @shrinkage.units)
  units =
    washed.mul_div(whole + @stretch.units, @stitches_per_inch.units * whole, :half_up) else never
  Inches.units(units)
}

pub fn Fabric.height(self, rounds: Count) -> Inches {
  claim estimates.exact_height(self, rounds).rounds_to(result.units)

  scaled = Inches.units(rounds * (whole - @shrinkage.units))
  if @rounds_per_inch is some(measured) { return scaled.div(measured.units, :half_up) }

  // A knit stitch is about three quarters as tall as it's wide.
  (scaled * 3).div(@stitches_per_inch.units * 4, :half_up)
}

// Stretching never makes a hat smaller, and nor do more stitches or rounds.
pub proof fn lengths_are_in_order(fabric: Fabric, fewer: Count, more: Count) {
  require fewer <= more

  claim fabric.width(fewer) <= fabric.width(more)
  claim fabric.width(fewer) <= fabric.stretched_width(fewer)
  claim fabric.stretched_width(fewer) <= fabric.stretched_width(more)
  claim fabric.height(fewer) <= fabric.height(more)
}

// Up to twice the stitches make up to twice the width, and at most a hundredth more by rounding.
pub proof fn width_at_most_doubles(fabric: Fabric, fewer: Count, more: Count) {
  claim if more <= 2 * fewer {
    fabric.width(more).units <= 2 * fabric.width(fewer).units + 1
  }
}
