// What a knitter could change to make her hat fit a size.
import ./patterns { Pattern }
import ./rounds { Count, max_count }
import ./sizes { Band, measure }
import ./yarns { Fabric }

pub type Remedy =
  | cast_on(Count)   // Start with this many stitches, and change only the counts, to match.
  | rounds(Count)    // No cast-on can mend the height, which takes this many rounds in all.
  | close_at(Count)  // Likewise, but rounds follow the closing one. Close at this round instead.

pub data Advice { band: Band, remedy: Remedy? }

// Whether the pattern can be knitted to its end and measured, and then makes a hat of this size.
pub fn fits(pattern: Pattern, fabric: Fabric, band: Band) -> Bool {
  measure(pattern, fabric) is some(hat) and band.takes(hat)
}

// Whether `count` is nearer to `start` than `other` is, or is as near and no smaller.
pub spec fn is_preferred(count: Int, other: Int, start: Int) -> Bool {
  (count - start).abs() < (other - start).abs()
    or ((count - start).abs() == (other - start).abs() and count >= other)
}

spec fn is_right_height(rounds: Count, fabric: Fabric, band: Band) -> Bool {
  band.tall.low <= fabric.height(rounds) <= band.tall.high
}

pub fn advise(pattern: Pattern, fabric: Fabric, band: Band) -> Remedy? {
  claim if result is some(:cast_on(count)) {
    fits(pattern.recast_without_counts(count), fabric, band)
  }

  // If any cast-on fits, the nearest is suggested.
  claim every other: Count {
    if fits(pattern.recast_without_counts(other), fabric, band) {
      result is some(:cast_on(count)) and is_preferred(count, other, pattern.cast_on)
    }
  }

  // Other rounds are suggested only if the height is wrong, and they mend it.
  spec is_wrong_height = not is_right_height(pattern.depth(), fabric, band)
  claim if result is some(:rounds(count) | :close_at(count)) {
    is_wrong_height and is_right_height(count, fabric, band)
  }

  // Nor is that a guess. The knitting really gets as deep as a head would go.
  spec is_height_known = pattern.follow().counts.any(count => 4 * count < pattern.cast_on)
    or pattern.follow().rounds_done() == pattern.rounds.size
  claim if result is some(:rounds(_) | :close_at(_)) { is_height_known }

  // If no cast-on fits, and any number of rounds would mend the height, the nearest is suggested.
  claim every other: Count {
    if is_height_known
        and is_wrong_height
        and is_right_height(other, fabric, band)
        and result is not some(:cast_on(_)) {
      result is some(:rounds(count) | :close_at(count))
        and is_preferred(count, other, pattern.depth())
    }
  }

  // She's told to move the closing round just when others follow it.
  claim if result is some(:rounds(_)) { pattern.depth() == pattern.rounds.size }
  claim if result is some(:close_at(_)) { pattern.depth() < pattern.rounds.size }

  // Another cast-on may close at another round, so it can mend the height too. Testing the brim
  // first saves following the pattern for most counts.
  cast_on = nearest(
    pattern.cast_on,
    count => band.around.has(fabric.width(count))
      and fits(pattern.recast_without_counts(count), fabric, band),
  )
  if cast_on is some(count) { return :cast_on(count) }

  // If the knitting stops while the hat is open, the rounds that are left may be a crown or a cord.
  progress = pattern.follow()
  if progress.rounds_done() < pattern.rounds.size and progress.closing_round() is none {
    return none
  }

  depth = pattern.rounds_that_count(progress)
  if band.tall.has(fabric.height(depth)) { return none }
  rounds = try nearest(depth, count => band.tall.has(fabric.height(count)))
  if depth < pattern.rounds.size { :close_at(rounds) } else { :rounds(rounds) }
}

// The accepted count that's nearest to `start`. A tie goes to the larger, since babies grow.
pub fn nearest(start: Count, accepts: pure fn(Count) -> Bool) -> Count? {
  claim if result is some(count) { accepts(count) }
  claim every other: Count {
    if accepts(other) { result is some(count) and is_preferred(count, other, start) }
  }

  for distance in 0..max_count {
    // The search goes outward, so every nearer count has been turned down.
    invariant every other: Count {
      if (other - start).abs() < distance { not accepts(other) }
    }

    if Count.of(start + distance) is some(count) and accepts(count) { return count }
    if Count.of(start - distance) is some(count) and accepts(count) { return count }
  }

  none
}
