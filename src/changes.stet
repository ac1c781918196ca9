// Finds the cast-on and the length of body that make a pattern fit a size.
import ./advice { fits, nearest }
import ./bodies { Body, pick_body, with_gain }
import ./patterns { Pattern }
import ./policies { HoleRule }
import ./rounds { Count, max_count }
import ./sizes { Band }
import ./yarns { Fabric }

// A negative gain makes the body shorter.
pub data Growth { body: Body, gain: Int }

// If there's no growth, the rounds stay as they are.
pub data Change { cast_on: Count, growth: Growth? = none }

pub fn Change.apply(self, pattern: Pattern) -> Pattern {
  recast = pattern.with_cast_on(@cast_on)
  if @growth is some(growth) { with_gain(recast, growth.body, growth.gain) } else { recast }
}

// A size, in the stitches and rounds of one fabric. A search asks for these too often to measure.
pub type Target {
  pub readonly fabric: Fabric,
  pub readonly band: Band,
  pub readonly holes: HoleRule,
  fewest: Int,          // A round of fewer stitches is too narrow, or doesn't stretch far enough.
  depths: List<Count>,  // Each number of rounds that's the right height.
}

pub fn Target.new(fabric: Fabric, band: Band, holes: HoleRule) -> Target {
  counts: List<Count> = List.filled_by(max_count, at => at + 1)
  fewest = counts.first_where(count => goes_around(count, fabric, band)) else max_count + 1
  depths = counts.filter(count => band.tall.has(fabric.height(count)))
  Target { fabric, band, holes, fewest, depths }
}

fn goes_around(stitches: Count, fabric: Fabric, band: Band) -> Bool {
  fabric.width(stitches) >= band.around.low
    and if band.stretches_to is some(head) {
      fabric.stretched_width(stitches) >= head
    } else {
      true
    }
}

// The least change that fits the size. With `only`, no other cast-on is tried.
pub fn Target.change_for(self, pattern: Pattern, possible: [Body], only: Count?) -> Change? {
  kept = nearest(
    pattern.cast_on,
    count => @tries(count, only) and fits(pattern.with_cast_on(count), @fabric, @band),
  )
  if kept is some(cast_on) { return Change { cast_on } }

  cast_on = try nearest(
    pattern.cast_on,
    count => @tries(count, only)
      and @best_growth(pattern.with_cast_on(count), possible) is not none,
  )
  Change { cast_on, growth: @best_growth(pattern.with_cast_on(cast_on), possible) }
}

// Testing the brim first saves following the pattern for most counts.
fn Target.tries(self, cast_on: Count, only: Count?) -> Bool {
  cast_on == (only else cast_on) and @band.around.has(@fabric.width(cast_on))
}

// For a pattern whose brim fits. The body keeps its stitch count, so its length changes no other
// round's, and the pattern is followed just once.
fn Target.best_growth(self, pattern: Pattern, possible: [Body]) -> Growth? {
  progress = pattern.follow()
  if progress.snag is not none or progress.overgrown_round() is not none { return none }

  body = try pick_body(possible, progress)
  depth = progress.closing_round() else pattern.rounds.size
  may_grow = @takes_join(pattern, body)

  // The lowest third has to end before this round, which moves if it comes after the body.
  tight = progress.counts.find_where(count => count < @fewest)
  fitting = @depths.filter(new_depth => {
    gain = new_depth - depth
    is_tight = tight is some(round) and 3 * body.renumber(round, gain) <= new_depth
    not is_tight and (gain <= 0 or may_grow) and body.can_gain(pattern, gain)
  })

  best = try fitting.min_by(new_depth => (@off_middle(new_depth), -new_depth))
  Growth { body, gain: best - depth }
}

// Yarn-overs may meet where one turn of the body ends and the next begins. If the body has just
// one turn, that hole isn't in the pattern yet.
fn Target.takes_join(self, pattern: Pattern, body: Body) -> Bool {
  start = body.first - 1
  rounds = [pattern.rounds[start + body.turn - 1], pattern.rounds[start]]
  hole =
    Pattern { cast_on: pattern.cast_on, rounds, finish: :gather }.widest_hole() else return true
  @holes.allows(@fabric.stretched_width(hole.yarn_overs))
}

// Twice the distance from the reported height to the band's middle. A band has no upper limit.
fn Target.off_middle(self, depth: Count) -> i128 {
  off = 2 * i128(@fabric.height(depth).units) - @band.tall.low.units - @band.tall.high.units
  max(off, -off)
}
