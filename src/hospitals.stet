// The library's main call, which judges a pattern and a yarn by a hospital's requirements.
import ./advice { Advice, advise, is_preferred }
import ./bans { covers }
import ./holes { is_hole, spiral }
import ./patterns { Pattern, Progress, counts_only_stop_the_knitting }
import ./policies { Breach, Policy, is_safe, no_wide_hole_is_allowed }
import ./rounds { Count }
import ./sizes { Band, Measurements, measure }
import ./wearing { goes_on, what_is_taken_goes_on }
import ./yarns { Yarn }

pub data Hospital { bands: List<Band>, policy: Policy }

pub type Verdict =
  | refused(List<Breach>)  // No size would help.
  | miscounted             // It's allowed, but a stated count is wrong or isn't reached.
  | qualifies(List<Band>)
  | misfit(List<Advice>)  // It's allowed, but it can't be measured or it's no size that's wanted.

// There are no measurements if the knitting hits a snag, or has an overgrown round.
pub data Report { progress: Progress, measurements: Measurements?, verdict: Verdict }

pub fn Hospital.judge(self, pattern: Pattern, yarn: Yarn) -> Report {
  // Whatever is forbidden fails the hat, and nothing else is refused.
  claim every named in @policy.forbidden_fibers {
    if yarn.contents.any(share => covers(named, share.fiber)) { result.verdict is :refused(_) }
  }

  claim if pattern.decorations.any(each => @policy.forbidden_decorations.has(each)) {
    result.verdict is :refused(_)
  }

  claim match result.verdict {
    :refused(breaches) => breaches == @policy.breaches(pattern, yarn) and not breaches.is_empty()
    else => @policy.breaches(pattern, yarn).is_empty()
  }

  // A hat that's allowed qualifies for all the sizes that it fits, and no others.
  claim result.measurements == measure(pattern, yarn.fabric())
  claim match result.verdict {
    :refused(_) => true
    :miscounted => not pattern.has_right_counts()
    :qualifies(bands) => not bands.is_empty()
      and result.measurements is some(hat)
      and bands == @bands.filter(band => band.takes(hat))
    :misfit(_) => if result.measurements is some(hat) { not @bands.any(band => band.takes(hat)) }
  }

  // Nobody is told to go ahead with a pattern that she can't finish.
  claim result.progress == pattern.follow()
  claim if result.verdict is :qualifies(_) { result.progress.snag is none }

  // She gets a size or any advice only once her counts are right, since any line may be the slip.
  claim if result.verdict is :qualifies(_) | :misfit(_) { pattern.has_right_counts() }

  // A hat qualifies only if no round leaves more than twice its cast-on.
  claim if result.verdict is :qualifies(_) {
    every count in result.progress.counts { count <= 2 * pattern.cast_on }
  }

  // A misfit gets advice for every size.
  claim if result.verdict is :misfit(advice) {
    advice.size == @bands.size and every at, band in @bands {
      advice[at].band == band and advice[at].remedy == advise(pattern, yarn.fabric(), band)
    }
  }

  fabric = yarn.fabric()
  measurements = measure(pattern, fabric)
  breaches = @policy.breaches(pattern, yarn)
  bands = if measurements is some(hat) { @bands.filter(band => band.takes(hat)) } else { [] }
  verdict: Verdict = if not breaches.is_empty() {
    :refused(breaches)
  } else if not pattern.has_right_counts() {
    :miscounted
  } else if not bands.is_empty() {
    :qualifies(bands)
  } else {
    :misfit(@bands.map(band => Advice { band, remedy: advise(pattern, fabric, band) }))
  }

  Report { progress: pattern.follow(), measurements, verdict }
}

// A knitter who types in a suggested cast-on, changes any counts to match and changes nothing else
// isn't turned away.
pub proof fn a_suggestion_qualifies(
  hospital: Hospital,
  pattern: Pattern,
  yarn: Yarn,
  at: Size,
  retyped: Pattern,
) {
  require retyped.without_counts() == pattern.recast_without_counts(retyped.cast_on)
  require retyped.has_right_counts()

  claim if hospital.judge(pattern, yarn) returns first {
    if hospital.judge(retyped, yarn) returns second {
      if first.verdict is :misfit(advice)
          and at < advice.size
          and advice[at].remedy == :cast_on(retyped.cast_on) {
        second.verdict is :qualifies(bands) and bands.has(advice[at].band)
      }
    }
  }

  counts_only_stop_the_knitting(retyped)
}

// Nobody gives up on a hat that another cast-on would save, or changes it by more than she has to.
pub proof fn no_cast_on_is_overlooked(
  hospital: Hospital,
  pattern: Pattern,
  yarn: Yarn,
  at: Size,
  other: Count,
) {
  claim if hospital.judge(pattern, yarn) returns first {
    if hospital.judge(pattern.recast_without_counts(other), yarn) returns second {
      if first.verdict is :misfit(advice)
          and at < advice.size
          and second.verdict is :qualifies(bands)
          and bands.has(advice[at].band) {
        advice[at].remedy is some(:cast_on(count)) and is_preferred(count, other, pattern.cast_on)
      }
    }
  }
}

// A pattern with a count that's wrong or isn't reached gets no size and no advice, whatever cast-on
// is asked for. It's told what stopped the knitting on its own.
pub proof fn no_wrong_count_qualifies(
  hospital: Hospital,
  pattern: Pattern,
  yarn: Yarn,
  cast_on: Count?,
) {
  require not pattern.has_right_counts()

  claim pattern.recast_if_counts_are_right(cast_on) == pattern
  claim if hospital.judge(pattern.recast_if_counts_are_right(cast_on), yarn) returns report {
    report.verdict is :refused(_) | :miscounted
      and report.measurements is none
      and report.progress == pattern.follow()
      and report.progress.snag is not none
  }

  counts_only_stop_the_knitting(pattern)
}

// Right counts change neither a hat's measurements nor its sizes. Once they're dropped, they change
// nothing at all.
pub proof fn right_counts_change_nothing(hospital: Hospital, pattern: Pattern, yarn: Yarn) {
  require pattern.has_right_counts()

  spec plain = Pattern { ..pattern, stated: [] }
  claim pattern.recast_if_counts_are_right(none) == plain
  claim if hospital.judge(pattern, yarn) returns report {
    if hospital.judge(plain, yarn) returns plain_report {
      report.measurements == plain_report.measurements
        and (report.verdict == plain_report.verdict
          or (report.verdict is :misfit(_) and plain_report.verdict is :misfit(_)))
    }
  }

  counts_only_stop_the_knitting(pattern)
}

// Nobody is told that a giant hat will do. No round of one that qualifies is over twice as far
// around as its size allows, apart from a hundredth of an inch that comes of rounding.
pub proof fn no_giant_qualifies(hospital: Hospital, pattern: Pattern, yarn: Yarn) {
  claim if hospital.judge(pattern, yarn) returns report {
    if report.verdict is :qualifies(bands) {
      every band in bands {
        every count in pattern.follow().counts {
          yarn.fabric().width(count).units <= 2 * band.around.high.units + 1
        }
      }
    }
  }
}

// Nobody is told to knit a hat whose lowest third won't go on, or that's too shallow or too deep.
pub proof fn a_qualifying_hat_goes_on(hospital: Hospital, pattern: Pattern, yarn: Yarn) {
  claim if hospital.judge(pattern, yarn) returns report {
    if report.verdict is :qualifies(bands) {
      every band in bands { goes_on(pattern.follow().counts, yarn.fabric(), band) }
    }
  }

  if hospital.judge(pattern, yarn) returns report {
    if report.verdict is :qualifies(bands) {
      prove every band in bands { goes_on(pattern.follow().counts, yarn.fabric(), band) } by {
        what_is_taken_goes_on(pattern, yarn.fabric(), band)
      }
    }
  }
}

// No hat that qualifies has a hole that the hospital wouldn't take, in any of its stitches, however
// many `times` its repeats are worked.
pub proof fn no_wide_hole_qualifies(
  hospital: Hospital,
  pattern: Pattern,
  yarn: Yarn,
  times: [Int],
  end: Int,
  size: Int,
) {
  require times.size == pattern.rounds.size, every count in times { count >= 1 }
  require is_hole(spiral(pattern.rounds, times), end, size), size >= 1

  claim if hospital.judge(pattern, yarn) returns report {
    if report.verdict is :qualifies(_) { is_safe(size, yarn.fabric(), hospital.policy.holes) }
  }

  no_wide_hole_is_allowed(hospital.policy, pattern, yarn, times, end, size)
}
