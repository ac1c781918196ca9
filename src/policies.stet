// What a hospital won't take in a hat of any size.
import ./decorations { Decoration }
import ./fibers { Fiber }
import ./patterns { Pattern, Seam }
import ./rounds { Count }
import ./yarns { Inches, Yarn }

pub type HoleRule = forbidden | up_to(Inches) | allowed

pub data Policy {
  forbidden_fibers: List<Fiber> = [],
  forbidden_decorations: List<Decoration> = [],
  forbidden_seams: List<Seam> = [],
  holes: HoleRule = :allowed,
}

pub type Breach =
  | fiber(Fiber)
  | decoration(Decoration)
  | seam(Seam)
  | hole(round: Count, width: Inches)

// Everything about the hat that the policy forbids.
pub fn Policy.breaches(self, pattern: Pattern, yarn: Yarn) -> List<Breach> {
  claim every fiber: Fiber {
    result.has(:fiber(fiber))
      == (@forbidden_fibers.has(fiber) and yarn.contents.any(share => share.fiber == fiber))
  }

  claim every decoration: Decoration {
    result.has(:decoration(decoration))
      == (@forbidden_decorations.has(decoration) and pattern.decorations.has(decoration))
  }

  claim every seam: Seam {
    result.has(:seam(seam))
      == (@forbidden_seams.has(seam)
        and (pattern.finish.seam == seam or pattern.other_seams.has(seam)))
  }

  claim if @holes is :forbidden and pattern.widest_hole() is not none { not result.is_empty() }

  fibers = @forbidden_fibers.filter(fiber => yarn.contents.any(share => share.fiber == fiber))
  decorations = @forbidden_decorations.filter(decoration => pattern.decorations.has(decoration))
  seams = @forbidden_seams.filter(seam => pattern.has_seam(seam))
  var found = fibers.map(fiber => Breach.fiber(fiber))
    + decorations.map(decoration => Breach.decoration(decoration))
    + seams.map(seam => Breach.seam(seam))

  if pattern.widest_hole() is some(hole) {
    // A hole is widest when the hat is on a head.
    width = yarn.fabric().stretched_width(hole.yarn_overs)
    if not @holes.allows(width) { found.push(:hole(hole.round, width)) }
  }

  found
}

fn HoleRule.allows(self, width: Inches) -> Bool {
  match self {
    :forbidden => false
    :up_to(widest) => width <= widest
    :allowed => true
  }
}
