// The library's main call, which judges a pattern and a yarn by a hospital's requirements.
import ./patterns { Pattern, Progress }
import ./policies { Breach, Policy }
import ./sizes { Band, Measurements, measure }
import ./yarns { Yarn }

pub data Hospital { bands: List<Band>, policy: Policy }

pub type Verdict =
  | refused(List<Breach>)  // No size would help.
  | qualifies(List<Band>)
  | misfit  // It's allowed, but it can't be knitted or it's no size that's wanted.

// There are no measurements if the knitting hits a snag.
pub data Report { progress: Progress, measurements: Measurements?, verdict: Verdict }

pub fn Hospital.judge(self, pattern: Pattern, yarn: Yarn) -> Report {
  // Whatever is forbidden fails the hat, and nothing else is refused.
  claim if yarn.contents.any(share => @policy.forbidden_fibers.has(share.fiber)) {
    result.verdict is :refused(_)
  }

  claim if pattern.decorations.any(each => @policy.forbidden_decorations.has(each)) {
    result.verdict is :refused(_)
  }

  claim match result.verdict {
    :refused(breaches) => breaches == @policy.breaches(pattern, yarn) and not breaches.is_empty()
    else => @policy.breaches(pattern, yarn).is_empty()
  }

  // A hat that's allowed qualifies for all the sizes that it fits, and no others.
  claim result.measurements == measure(pattern, yarn.fabric())
  claim match result.verdict {
    :refused(_) => true
    :qualifies(bands) => not bands.is_empty()
      and result.measurements is some(hat)
      and bands == @bands.filter(band => band.takes(hat))
    :misfit => if result.measurements is some(hat) { not @bands.any(band => band.takes(hat)) }
  }

  // Nobody is told to go ahead with a pattern that she can't finish.
  claim result.progress == pattern.follow()
  claim if result.verdict is :qualifies(_) { result.progress.snag is none }

  measurements = measure(pattern, yarn.fabric())
  breaches = @policy.breaches(pattern, yarn)
  bands = if measurements is some(hat) { @bands.filter(band => band.takes(hat)) } else { [] }
  verdict: Verdict = if not breaches.is_empty() {
    :refused(breaches)
  } else if not bands.is_empty() {
    :qualifies(bands)
  } else {
    :misfit
  }

  Report { progress: pattern.follow(), measurements, verdict }
}
