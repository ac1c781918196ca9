// What a hospital won't take in a hat of any size.
import ./bans
import ./decorations { Decoration }
import ./estimates { exact_stretched_width, rounding_keeps_order }
import ./fibers { Fiber }
import ./holes { is_hole, spiral }
import ./patterns { Pattern, Seam, no_hole_is_missed }
import ./rounds { Count }
import ./yarns { Fabric, Inches, Yarn }

pub type HoleRule = forbidden | up_to(Inches) | allowed

// In either list of fibers, wool covers superwash wool, and viscose covers bamboo.
pub data Policy {
  allowed_fibers: List<Fiber> = Fiber.all,
  forbidden_fibers: List<Fiber> = [],
  forbidden_decorations: List<Decoration> = [],
  forbidden_seams: List<Seam> = [],
  holes: HoleRule = :allowed,
}

pub type Breach =
  | fiber(Fiber)
  | decoration(Decoration)
  | seam(Seam)
  | hole(round: Count, width: Inches)

pub fn Policy.rules_out(self, fiber: Fiber) -> Bool {
  claim result
    == (@forbidden_fibers.any(named => bans.covers(named, fiber))
      or not @allowed_fibers.any(named => bans.covers(named, fiber)))

  fiber.is_covered_by(@forbidden_fibers) or not fiber.is_covered_by(@allowed_fibers)
}

// Everything about the hat that the policy forbids.
pub fn Policy.breaches(self, pattern: Pattern, yarn: Yarn) -> List<Breach> {
  claim every fiber: Fiber {
    result.has(:fiber(fiber))
      == (@rules_out(fiber) and yarn.contents.any(share => share.fiber == fiber))
  }

  claim every decoration: Decoration {
    result.has(:decoration(decoration))
      == (@forbidden_decorations.has(decoration) and pattern.decorations.has(decoration))
  }

  claim every seam: Seam {
    result.has(:seam(seam))
      == (@forbidden_seams.has(seam)
        and (pattern.finish.seam == seam or pattern.other_seams.has(seam)))
  }

  claim if @holes is :forbidden and pattern.widest_hole() is not none { not result.is_empty() }

  // Only the widest hole is named, at its stretched width, and just when that breaks the rule.
  claim every round: Count, width: Inches {
    result.has(:hole(round, width))
      == (pattern.widest_hole() is some(hole)
        and round == hole.round
        and width == yarn.fabric().stretched_width(hole.yarn_overs)
        and (@holes is :forbidden or (@holes is :up_to(limit) and width > limit)))
  }

  fibers = @ruled_out_in(yarn)
  decorations = @forbidden_decorations.filter(decoration => pattern.decorations.has(decoration))
  seams = @forbidden_seams.filter(seam => pattern.has_seam(seam))
  var found = fibers.map(fiber => Breach.fiber(fiber))
    + decorations.map(decoration => Breach.decoration(decoration))
    + seams.map(seam => Breach.seam(seam))

  // Only the first of those three lists names any fibers.
  prove every fiber: Fiber { found.has(:fiber(fiber)) == fibers.has(fiber) }

  // Likewise, only the last names any seams.
  prove every seam: Seam { found.has(:seam(seam)) == seams.has(seam) }

  if pattern.widest_hole() is some(hole) {
    // A hole is widest when the hat is on a head.
    width = yarn.fabric().stretched_width(hole.yarn_overs)
    if not @holes.allows(width) { found.push(:hole(hole.round, width)) }
  }

  found
}

fn Policy.ruled_out_in(self, yarn: Yarn) -> List<Fiber> {
  claim every fiber: Fiber {
    result.has(fiber) == (@rules_out(fiber) and yarn.contents.any(share => share.fiber == fiber))
  }

  Fiber.all.filter(fiber => @rules_out(fiber) and yarn.contents.any(share => share.fiber == fiber))
}

pub fn HoleRule.allows(self, width: Inches) -> Bool {
  match self {
    :forbidden => false
    :up_to(widest) => width <= widest
    :allowed => true
  }
}

// Whether a hole of this many yarn-overs keeps the rule, give or take half of a hundredth of an
// inch.
pub spec fn is_safe(yarn_overs: Int, fabric: Fabric, rule: HoleRule) -> Bool {
  match rule {
    :forbidden => false
    :up_to(limit) => not exact_stretched_width(fabric, yarn_overs).passes(limit.units)
    :allowed => true
  }
}

pub proof fn no_wide_hole_is_allowed(
  policy: Policy,
  pattern: Pattern,
  yarn: Yarn,
  times: [Int],
  end: Int,
  size: Int,
) {
  require times.size == pattern.rounds.size, every count in times { count >= 1 }
  require is_hole(spiral(pattern.rounds, times), end, size), size >= 1

  claim if policy.breaches(pattern, yarn) returns [] { is_safe(size, yarn.fabric(), policy.holes) }

  no_hole_is_missed(pattern, times, end, size)
  if policy.breaches(pattern, yarn) returns [] {
    if pattern.widest_hole() is some(hole) and policy.holes is :up_to(limit) {
      fabric = yarn.fabric()
      width = fabric.stretched_width(hole.yarn_overs)
      prove not policy.breaches(pattern, yarn).has(:hole(hole.round, width))
      narrower_is_safe(size, hole.yarn_overs, fabric, policy.holes)
    }
  }
}

pub proof fn narrower_is_safe(fewer: Int, more: Int, fabric: Fabric, rule: HoleRule) {
  require fewer <= more, is_safe(more, fabric, rule)

  claim is_safe(fewer, fabric, rule)
}
