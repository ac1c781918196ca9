// Finds the cast-on and the length of body that make a pattern fit a size.
import ./advice { fits, is_preferred, nearest }
import ./bodies { Body, is_regrown, pick_body, with_gain }
import ./holes { a_pair_is_no_wider, longest_run, sample }
import ./patterns { Pattern, Rounds }
import ./policies { HoleRule, is_safe, narrower_is_safe }
import ./regrowth { shape_is_kept }
import ./rounds { Count, max_count }
import ./sizes { Band, measure }
import ./yarns { Fabric, lengths_are_in_order }

// A negative gain makes the body shorter.
pub data Growth { body: Body, gain: Int }

// If there's no growth, the rounds stay as they are.
pub data Change { cast_on: Count, growth: Growth? = none }

// The changed pattern states no counts, since the old ones may no longer hold.
pub fn Change.apply(self, pattern: Pattern) -> Pattern {
  claim match @growth {
    none => result == pattern.recast_without_counts(@cast_on)
    some(growth) =>
      is_regrown(pattern.recast_without_counts(@cast_on), result, growth.body, growth.gain)
  }

  recast = pattern.recast_without_counts(@cast_on)
  if @growth is some(growth) { with_gain(recast, growth.body, growth.gain) } else { recast }
}

// The new number of a round that's outside the body, or is its first or last.
pub fn Change.renumber(self, round: Int) -> Int {
  if @growth is some(growth) { growth.body.renumber(round, growth.gain) } else { round }
}

// A size, in the stitches and rounds of one fabric. A search asks for these too often to measure.
pub type Target {
  pub readonly fabric: Fabric,
  pub readonly band: Band,
  pub readonly holes: HoleRule,
  fewest: Int,          // A round of fewer stitches is too narrow, or doesn't stretch far enough.
  depths: List<Count>,  // Each number of rounds that's the right height.
}
  claim every count: Count { (count >= @fewest) == goes_around(count, @fabric, @band) }
  claim every count: Count { @depths.has(count) == @band.tall.has(@fabric.height(count)) }

pub fn Target.new(fabric: Fabric, band: Band, holes: HoleRule) -> Target {
  claim result.fabric == fabric and result.band == band and result.holes == holes

  counts: List<Count> = List.filled_by(max_count, at => at + 1)
  fewest = counts.first_where(count => goes_around(count, fabric, band)) else max_count + 1
  depths = counts.filter(count => band.tall.has(fabric.height(count)))
  prove every count: Count { counts[count - 1] == count }
  prove every count: Count { (count >= fewest) == goes_around(count, fabric, band) } by {
    if fewest <= count { lengths_are_in_order(fabric, fewest, count) }
  }

  Target { fabric, band, holes, fewest, depths }
}

fn goes_around(stitches: Count, fabric: Fabric, band: Band) -> Bool {
  fabric.width(stitches) >= band.around.low
    and if band.stretches_to is some(head) {
      fabric.stretched_width(stitches) >= head
    } else {
      true
    }
}

// Whether it's the pattern's body, and may gain that much.
spec fn Growth.is_allowed(self, pattern: Pattern, possible: [Body]) -> Bool {
  pick_body(possible, pattern.follow()) == @body and @body.can_gain(pattern, @gain)
}

pub spec fn Change.is_allowed(self, pattern: Pattern, possible: [Body], only: Count?) -> Bool {
  (only is none or only == @cast_on)
    and if @growth is some(growth) {
      growth.is_allowed(pattern.recast_without_counts(@cast_on), possible)
    }
}

pub spec fn Target.takes_holes(self, pattern: Pattern) -> Bool {
  widest = longest_run(sample(pattern.rounds))
  widest == 0 or is_safe(widest, @fabric, @holes)
}

pub spec fn Target.takes(self, pattern: Pattern) -> Bool {
  fits(pattern, @fabric, @band) and @takes_holes(pattern)
}

// Keeping the rounds comes first, then the nearer cast-on, and then the better length.
pub spec fn Target.prefers(self, one: Change, other: Change, pattern: Pattern) -> Bool {
  is_as_near = is_preferred(one.cast_on, other.cast_on, pattern.cast_on)
  growth = one.growth else return other.growth is not none or is_as_near
  other_growth = other.growth else return false
  depth = pattern.recast_without_counts(one.cast_on).depth()
  is_as_near
    and if one.cast_on == other.cast_on { @prefers_gain(growth.gain, other_growth.gain, depth) }
}

// Whether the reported height is nearer the middle of the band, or is as near and no shorter.
spec fn Target.prefers_gain(self, gain: Int, other: Int, depth: Count) -> Bool {
  1 <= depth + gain <= max_count
    and 1 <= depth + other <= max_count
    and (@distance(depth + gain) < @distance(depth + other)
      or (@distance(depth + gain) == @distance(depth + other) and gain >= other))
}

spec fn Target.distance(self, depth: Count) -> Int {
  height = @fabric.height(depth).units
  ((height - @band.tall.low.units) - (@band.tall.high.units - height)).abs()
}

// The least change that fits the size, whatever counts are stated. With `only`, no other cast-on is
// tried.
pub fn Target.change_for(self, pattern: Pattern, possible: [Body], only: Count?) -> Change? {
  claim if result is some(change) {
    change.is_allowed(pattern, possible, only) and fits(change.apply(pattern), @fabric, @band)
  }

  // If any change would do, the best is found.
  claim every other: Change {
    if other.is_allowed(pattern, possible, only) and @takes(other.apply(pattern)) {
      result is some(change) and @prefers(change, other, pattern)
    }
  }

  // No cast-on that would do is passed over.
  prove every other: Change {
    if other.is_allowed(pattern, possible, only) and @takes(other.apply(pattern)) {
      recast = pattern.recast_without_counts(other.cast_on)
      @tries(other.cast_on, only) and match other.growth {
        none => fits(recast, @fabric, @band)
        some(growth) => @best_growth(recast, possible) is some(best)
          and @prefers_gain(best.gain, growth.gain, recast.depth())
      }
    }
  }

  kept = nearest(
    pattern.cast_on,
    count => @tries(count, only) and fits(pattern.recast_without_counts(count), @fabric, @band),
  )
  if kept is some(cast_on) { return Change { cast_on } }

  cast_on = try nearest(
    pattern.cast_on,
    count => @tries(count, only)
      and @best_growth(pattern.recast_without_counts(count), possible) is not none,
  )
  Change { cast_on, growth: @best_growth(pattern.recast_without_counts(cast_on), possible) }
}

// Testing the brim first saves following the pattern for most counts.
fn Target.tries(self, cast_on: Count, only: Count?) -> Bool {
  cast_on == (only else cast_on) and @band.around.has(@fabric.width(cast_on))
}

// The body keeps its stitch count, so its length changes no other round's, and the pattern is
// followed just once.
fn Target.best_growth(self, pattern: Pattern, possible: [Body]) -> Growth? {
  proved require pattern.stated.is_empty(), @band.around.has(@fabric.width(pattern.cast_on))

  claim if result is some(growth) {
    growth.is_allowed(pattern, possible)
      and fits(with_gain(pattern, growth.body, growth.gain), @fabric, @band)
  }

  claim every other: Growth {
    if other.is_allowed(pattern, possible) and @takes(with_gain(pattern, other.body, other.gain)) {
      result is some(growth) and @prefers_gain(growth.gain, other.gain, pattern.depth())
    }
  }

  // The old counts say just what measuring the new pattern would.
  prove every other: Growth {
    if other.is_allowed(pattern, possible) {
      fits(with_gain(pattern, other.body, other.gain), @fabric, @band)
        == @would_fit(pattern, other.body, other.gain)
    }
  } by {
    length_decides_fit(
      self,
      pattern,
      with_gain(pattern, other.body, other.gain),
      other.body,
      other.gain,
    )
  }

  progress = pattern.follow()
  if progress.snag is not none or progress.overgrown_round() is not none { return none }

  body = try pick_body(possible, progress)
  depth = pattern.rounds_that_count(progress)
  may_grow = @takes_join(pattern, body)

  // The lowest third has to end before this round, which moves if it comes after the body.
  tight = progress.counts.find_where(count => count < @fewest)
  fitting = @depths.filter(new_depth => {
    gain = new_depth - depth
    is_tight = tight is some(round) and 3 * body.renumber(round, gain) <= new_depth
    not is_tight and (gain <= 0 or may_grow) and body.can_gain(pattern, gain)
  })

  // No length that would do is left out.
  prove every gain: Int {
    if body.can_gain(pattern, gain) and @takes(with_gain(pattern, body, gain)) {
      1 <= depth + gain <= max_count and fitting.has(depth + gain)
    }
  } by {
    prove @would_fit(pattern, body, gain)
  }

  best = try fitting.min_by(new_depth => (@off_middle(new_depth), -new_depth))
  prove every other in fitting {
    @distance(best) < @distance(other) or (@distance(best) == @distance(other) and best >= other)
  }

  prove @would_fit(pattern, body, best - depth)
  Growth { body, gain: best - depth }
}

// Yarn-overs may meet where one turn of the body ends and the next begins. If the body has just
// one turn, that hole isn't in the pattern yet.
fn Target.takes_join(self, pattern: Pattern, body: Body) -> Bool {
  require body.last <= pattern.rounds.size

  claim never panics
  claim every after: Pattern, gain: Int {
    if gain > 0 and is_regrown(pattern, after, body, gain) and @takes_holes(after) { result }
  }

  start = body.first - 1
  rounds: Rounds = [pattern.rounds[start + body.turn - 1], pattern.rounds[start]]
  prove every after: Pattern, gain: Int {
    if gain > 0 and is_regrown(pattern, after, body, gain) and @takes_holes(after) {
      longest_run(sample(rounds)) == 0 or is_safe(longest_run(sample(rounds)), @fabric, @holes)
    }
  } by {
    a_pair_is_no_wider(after.rounds, start + body.turn, rounds)
    if longest_run(sample(rounds)) > 0 {
      narrower_is_safe(
        longest_run(sample(rounds)),
        longest_run(sample(after.rounds)),
        @fabric,
        @holes,
      )
    }
  }

  hole =
    Pattern { cast_on: pattern.cast_on, rounds, finish: :gather }.widest_hole() else return true
  @holes.allows(@fabric.stretched_width(hole.yarn_overs))
}

// Twice the distance from the reported height to the band's middle. A band has no upper limit.
fn Target.off_middle(self, depth: Count) -> i128 {
  claim result == @distance(depth)

  off = 2 * i128(@fabric.height(depth).units) - @band.tall.low.units - @band.tall.high.units
  max(off, -off)
}

// What the old pattern's counts say of another length, apart from the brim.
spec fn Target.would_fit(self, pattern: Pattern, body: Body, gain: Int) -> Bool {
  depth = pattern.depth() + gain
  measure(pattern, @fabric) is not none
    and 1 <= depth <= max_count
    and @depths.has(depth)
    and if pattern.follow().counts.find_where(count => count < @fewest) is some(round) {
      3 * body.renumber(round, gain) > depth
    }
}

proof fn length_decides_fit(
  target: Target,
  before: Pattern,
  after: Pattern,
  body: Body,
  gain: Int,
) {
  require is_regrown(before, after, body, gain), body.suits(before.follow().counts)
  require target.band.around.has(target.fabric.width(before.cast_on))

  claim fits(after, target.fabric, target.band) == target.would_fit(before, body, gain)

  shape_is_kept(before, after, body, gain, target.fewest)

  // The new pattern's counts are all that its fit depends on.
  fit_goes_by_counts(target, after)
}

proof fn fit_goes_by_counts(target: Target, pattern: Pattern) {
  require target.band.around.has(target.fabric.width(pattern.cast_on))

  claim fits(pattern, target.fabric, target.band)
    == (measure(pattern, target.fabric) is not none
      and target.depths.has(pattern.depth())
      and every at, count in pattern.follow().counts {
        if 3 * at <= pattern.depth() { count >= target.fewest }
      })
}
