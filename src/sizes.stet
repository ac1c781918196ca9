// A hat's measurements, and the size bands that they're held against.
import ./patterns { Pattern, same_rounds_give_same_counts }
import ./yarns { Fabric, Inches, lengths_are_in_order, width_at_most_doubles }
import ./rounds { Count }

// Both ends are included.
pub data Span { low: Inches, high: Inches } where low <= high

pub fn Span.has(self, length: Inches) -> Bool { @low <= length <= @high }

// What a washed hat of one size has to measure.
pub data Band { name: Text, around: Span, tall: Span, stretches_to: Inches? = none }

pub data Measurements {
  brim: Inches,       // Around the cast-on edge.
  narrowest: Inches,  // Around the narrowest round that has to go over the head.
  stretched: Inches,  // How far that round stretches.
  tall: Inches,       // From the brim to where it closes, with the brim unfolded.
}

// `counts` are the cast-on and then one for each round. The third is of the `rounds` that count.
pub spec fn is_fewest_in_lowest_third(counts: [Count], rounds: Int, fewest: Int) -> Bool {
  (any at, count in counts { 3 * at <= rounds and count == fewest }) and every at, count in counts {
    if 3 * at <= rounds { fewest <= count }
  }
}

// Estimates the washed hat. Returns none if the pattern can't be knitted, or if it grows too much
// to be sized by its cast-on, as one that starts at the crown does.
pub fn measure(pattern: Pattern, fabric: Fabric) -> Measurements? {
  claim (result is none)
    == (pattern.follow().snag is not none
      or pattern.follow().counts.any(count => count > 2 * pattern.cast_on))

  // The brim is the cast-on edge, and the height stops where the hat closes.
  claim if result is some(hat) {
    hat.brim == fabric.width(pattern.cast_on) and hat.tall == fabric.height(pattern.depth())
  }

  // The other two are of the round in the lowest third that has the fewest stitches.
  claim if result is some(hat) {
    any fewest in pattern.follow().counts {
      is_fewest_in_lowest_third(pattern.follow().counts, pattern.depth(), fewest)
        and hat.narrowest == fabric.width(fewest)
        and hat.stretched == fabric.stretched_width(fewest)
    }
  }

  // No round in the lowest third is tighter than the knitter is told.
  claim if result is some(hat) {
    every at, count in pattern.follow().counts {
      if 3 * at <= pattern.depth() {
        hat.narrowest <= fabric.width(count) and hat.stretched <= fabric.stretched_width(count)
      }
    }
  }

  // No round at all is over twice as wide as she's told, apart from rounding.
  claim if result is some(hat) {
    every count in pattern.follow().counts { fabric.width(count).units <= 2 * hat.brim.units + 1 }
  }

  progress = pattern.follow()
  if progress.snag is not none or progress.overgrown_round() is not none { return none }

  // No count is over twice the cast-on, so no width is over twice the brim's.
  prove every count in progress.counts {
    fabric.width(count).units <= 2 * fabric.width(pattern.cast_on).units + 1
  } by {
    // The extra hundredth comes of rounding.
    width_at_most_doubles(fabric, pattern.cast_on, count)
  }

  depth = pattern.rounds_that_count(progress)

  // The lowest third has to go over the head. Above that, a hat may narrow as it likes.
  fewest = progress.counts[..=depth / 3].min() else panic("there's a cast-on")

  // The fewest stitches make the least width, whether or not they're stretched.
  prove every count in progress.counts {
    if fewest <= count {
      fabric.width(fewest) <= fabric.width(count)
        and fabric.stretched_width(fewest) <= fabric.stretched_width(count)
    }
  } by {
    lengths_are_in_order(fabric, fewest, count)
  }

  Measurements {
    brim: fabric.width(pattern.cast_on),
    narrowest: fabric.width(fewest),
    stretched: fabric.stretched_width(fewest),
    tall: fabric.height(depth),
  }
}

// Two hats that are knitted alike until they have closed measure the same, whatever comes after.
pub proof fn a_stem_changes_nothing(one: Pattern, other: Pattern, fabric: Fabric, closed: Count) {
  require one.cast_on == other.cast_on, closed <= one.rounds.size, closed <= other.rounds.size
  require every at in 0..closed { one.rounds[at] == other.rounds[at] }

  claim if measure(one, fabric) is some(hat) and measure(other, fabric) is some(other_hat) {
    if 4 * one.follow().counts[closed] < one.cast_on { hat == other_hat }
  }

  if measure(one, fabric) is none or measure(other, fabric) is none { return }
  if 4 * one.follow().counts[closed] >= one.cast_on { return }

  same_rounds_give_same_counts(one, other, one.follow().counts, other.follow().counts, closed)
  prove one.depth() <= closed and other.depth() <= closed
  prove one.depth() == other.depth()
}

pub type Miss = too_narrow | too_wide | too_short | too_tall | too_stiff

// Each way in which the hat is outside the band.
pub fn Band.misses(self, hat: Measurements) -> List<Miss> {
  claim result.has(:too_narrow) == (hat.brim < @around.low or hat.narrowest < @around.low)
  claim result.has(:too_wide) == (hat.brim > @around.high or hat.narrowest > @around.high)
  claim result.has(:too_short) == (hat.tall < @tall.low)
  claim result.has(:too_tall) == (hat.tall > @tall.high)
  claim result.has(:too_stiff) == (@stretches_to is some(head) and hat.stretched < head)

  var misses = List<Miss>()
  if min(hat.brim, hat.narrowest) < @around.low { misses.push(:too_narrow) }
  if max(hat.brim, hat.narrowest) > @around.high { misses.push(:too_wide) }
  if hat.tall < @tall.low { misses.push(:too_short) }
  if hat.tall > @tall.high { misses.push(:too_tall) }
  if @stretches_to is some(head) and hat.stretched < head { misses.push(:too_stiff) }
  misses
}

pub fn Band.takes(self, hat: Measurements) -> Bool {
  claim result
    == (@around.low <= hat.brim <= @around.high
      and @around.low <= hat.narrowest <= @around.high
      and @tall.low <= hat.tall <= @tall.high
      and if @stretches_to is some(head) { hat.stretched >= head } else { true })

  @misses(hat).is_empty()
}
