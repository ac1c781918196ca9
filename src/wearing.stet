// What it takes for a hat to be worn, whatever the program says that it measures. Only claims use
// this.
import ./estimates { exact_height, exact_stretched_width, exact_width, rounding_keeps_order }
import ./patterns { Pattern }
import ./rounds { Count }
import ./sizes { Band, measure }
import ./yarns { Fabric }

// Whether a hat with these stitch counts goes on a head of this size, and stays there. This is
// about exact lengths, and lets them be out by no more than half of a hundredth of an inch.
pub spec fn goes_on(counts: [Count], fabric: Fabric, band: Band) -> Bool {
  any rounds in 1..counts.size {
    takes_in_a_head(counts, rounds) and suits(counts, rounds, fabric, band)
  }
}

// Whether a head goes in just this many rounds deep. It can't pass a round that leaves fewer than a
// quarter of the cast-on.
spec fn takes_in_a_head(counts: [Count], rounds: Int) -> Bool {
  1 <= rounds < counts.size
    and (every at in 0..rounds { 4 * counts[at] >= counts[0] })
    and (rounds == counts.size - 1 or 4 * counts[rounds] < counts[0])
}

// Whether that many rounds are the right height, and their lowest third is the right width.
spec fn suits(counts: [Count], rounds: Int, fabric: Fabric, band: Band) -> Bool {
  counts.size >= 1
    and exact_height(fabric, rounds).reaches(band.tall.low.units)
    and not exact_height(fabric, rounds).passes(band.tall.high.units)
    and not exact_width(fabric, counts[0]).passes(band.around.high.units)
    and every at, count in counts {
      if 3 * at <= rounds { goes_around(count, fabric, band) }
    }
}

spec fn goes_around(stitches: Count, fabric: Fabric, band: Band) -> Bool {
  exact_width(fabric, stitches).reaches(band.around.low.units)
    and if band.stretches_to is some(head) {
      exact_stretched_width(fabric, stitches).reaches(head.units)
    } else {
      true
    }
}

pub proof fn what_is_taken_goes_on(pattern: Pattern, fabric: Fabric, band: Band) {
  claim if measure(pattern, fabric) is some(hat) and band.takes(hat) {
    goes_on(pattern.follow().counts, fabric, band)
  }

  hat = measure(pattern, fabric) else return
  if not band.takes(hat) { return }

  height = exact_height(fabric, pattern.depth())
  rounding_keeps_order(height, hat.tall.units, band.tall.low.units)
  rounding_keeps_order(exact_width(fabric, pattern.cast_on), hat.brim.units, band.around.high.units)
  prove every at, count in pattern.follow().counts {
    if 3 * at <= pattern.depth() { goes_around(count, fabric, band) }
  } by {
    what_measures_enough_goes_around(count, fabric, band)
  }
}

proof fn what_measures_enough_goes_around(stitches: Count, fabric: Fabric, band: Band) {
  require fabric.width(stitches) >= band.around.low
  require if band.stretches_to is some(head) { fabric.stretched_width(stitches) >= head }

  claim goes_around(stitches, fabric, band)
}
