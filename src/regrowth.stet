// What another length of body does to a hat's stitch counts and measurements. Only claims use this.
import ./bodies { Body, is_regrown }
import ./patterns { Pattern }
import ./rounds { Count }

// What each round leaves, for just those that leave under three quarters of the cast-on.
pub spec fn narrow_rounds(pattern: Pattern) -> [Count] {
  narrow(pattern.follow().counts, pattern.cast_on)
}

spec fn narrow(counts: [Count], cast_on: Count) -> [Count] {
  counts.filter(count => 4 * count < 3 * cast_on)
}

// The round of the old pattern that stands for this round of the new. Any in the body would do.
spec fn old_round(round: Int, body: Body, gain: Int) -> Int {
  if round < body.first { round } else { max(round - gain, body.last) }
}

// Each round outside the body leaves the stitches that it left before, and so does the body. So the
// knitting meets the same snag, if any.
pub proof fn counts_are_kept(before: Pattern, after: Pattern, body: Body, gain: Int) {
  require is_regrown(before, after, body, gain), body.suits(before.follow().counts)

  spec counts = before.follow().counts
  spec new_counts = after.follow().counts
  claim new_counts.size == counts.size + gain and after.follow().snag == before.follow().snag
  claim every round, count in new_counts { count == counts[old_round(round, body, gain)] }

  // Each round starts with the count that it did before, and so leaves the same.
  prove every round in 0..counts.size + gain {
    round < new_counts.size and new_counts[round] == counts[old_round(round, body, gain)]
  } by {
    // This goes round by round, up from the cast-on.
    count_is_kept(before, after, body, gain, round)
  }

  count_is_kept(before, after, body, gain, counts.size + gain - 1)
}

proof fn count_is_kept(before: Pattern, after: Pattern, body: Body, gain: Int, round: Int) {
  require is_regrown(before, after, body, gain), body.suits(before.follow().counts)
  require 0 <= round < before.follow().counts.size + gain

  spec counts = before.follow().counts
  spec new_counts = after.follow().counts
  claim round < new_counts.size and new_counts[round] == counts[old_round(round, body, gain)]

  if round == 0 { return }
  count_is_kept(before, after, body, gain, round - 1)
  source = if round < body.first {
    round
  } else if round <= body.last + gain {
    body.first + (round - body.first) % body.turn
  } else {
    round - gain
  }

  prove 1 <= source < counts.size and after.rounds[round - 1] == before.rounds[source - 1]
}

// The hat can be measured just if it could before, and is deeper by the gain. A round that has too
// few stitches comes no sooner or later than its new number says.
pub proof fn shape_is_kept(before: Pattern, after: Pattern, body: Body, gain: Int, fewest: Int) {
  require is_regrown(before, after, body, gain), body.suits(before.follow().counts)

  spec counts = before.follow().counts
  spec new_counts = after.follow().counts
  claim after.follow().snag == before.follow().snag
  claim new_counts.any(count => count > 2 * before.cast_on)
    == counts.any(count => count > 2 * before.cast_on)
  claim after.depth() == before.depth() + gain
  claim match counts.find_where(count => count < fewest) {
    none => every count in new_counts { count >= fewest }
    some(tight) => is_first_below(new_counts, fewest, body.renumber(tight, gain))
  }

  counts_are_kept(before, after, body, gain)
  prove every round, count in counts {
    if round < body.first {
      new_counts[round] == count
    } else if round > body.last {
      new_counts[round + gain] == count
    } else {
      new_counts[body.first - 1] == count
    }
  }

  if before.follow().closing_round() is some(round) {
    prove after.follow().closing_round() == round + gain
  } else {
    prove after.follow().closing_round() is none
  }
}

// The body is wide at either length, so every narrow round is below it or above it.
pub proof fn narrow_rounds_are_kept(before: Pattern, after: Pattern, body: Body, gain: Int) {
  require is_regrown(before, after, body, gain), body.suits(before.follow().counts)

  claim narrow_rounds(after) == narrow_rounds(before)

  counts_are_kept(before, after, body, gain)
  counts = before.follow().counts
  new_counts = after.follow().counts
  prove new_counts[..body.first] == counts[..body.first]
  prove new_counts[body.last + gain + 1..] == counts[body.last + 1..]
  wide_rounds_are_passed(before, body.first, body.last + 1)
  wide_rounds_are_passed(after, body.first, body.last + gain + 1)
}

proof fn wide_rounds_are_passed(pattern: Pattern, start: Size, end: Size) {
  spec counts = pattern.follow().counts

  require start <= end <= counts.size
  require every round in start..end { 4 * counts[round] >= 3 * pattern.cast_on }

  claim narrow_rounds(pattern)
    == narrow(counts[..start], pattern.cast_on) + narrow(counts[end..], pattern.cast_on)

  prove counts == counts[..start] + counts[start..end] + counts[end..]
}

pub spec fn is_first_below(counts: [Count], fewest: Int, round: Int) -> Bool {
  0 <= round < counts.size
    and counts[round] < fewest
    and every earlier in 0..round { counts[earlier] >= fewest }
}
