// The library's call that turns a pattern into a finished one for another size.
import ./bodies { possible_bodies }
import ./changes { Change, Target }
import ./holes { longest_run, sample }
import ./hospitals { Hospital, Report }
import ./pattern_form { Draft, read_pattern }
import ./patterns { Pattern, counts_only_stop_the_knitting }
import ./policies { Policy, is_safe }
import ./regrowth { narrow_rounds, narrow_rounds_are_kept }
import ./rewriting { rewrite }
import ./rounds { Count }
import ./sizes { Band, Measurements, measure }
import ./wording { describe_resized }
import ./yarns { Yarn }

pub type Resizing =
  | resized(text: Text, hat: Measurements)  // The text begins with a note of the measurements.
  | refused(Report)                         // Something is forbidden, or a count isn't right.
  | impossible                              // No cast-on and length of body would qualify.

// `band` is one of the hospital's sizes. With `only`, no other cast-on is tried.
pub fn resize(
  draft: Draft,
  yarn: Yarn,
  hospital: Hospital,
  band: Band,
  only: Count? = none,
) -> Resizing {
  // New counts are never written over a slip. She gets the report that checking would give her.
  claim (result is :refused(_))
    == not (hospital.policy.breaches(draft.pattern, yarn).is_empty()
      and draft.pattern.has_right_counts())
  claim if result is :refused(report) {
    report == hospital.judge(draft.pattern.recast_if_counts_are_right(only), yarn)
  }

  // The text is a pattern that qualifies for that size, with the measurements that it comes with.
  claim if result is :resized(text, hat) and hospital.bands.has(band) {
    read_pattern(text) returns saved
      and if hospital.judge(saved, yarn) returns report {
        report.measurements == hat and report.verdict is :qualifies(bands) and bands.has(band)
      }
  }

  // It differs from hers only in the cast-on and the length of body that the search picks.
  spec bodies = possible_bodies(draft.lines)
  claim if result is :resized(text, _) {
    read_pattern(text) returns saved
      and Target(yarn.fabric(), band, hospital.policy.holes).change_for(draft.pattern, bodies, only)
        is some(change)
      and change.is_allowed(draft.pattern, bodies, only)
      and saved.has_right_counts()
      and saved.without_counts() == change.apply(draft.pattern)
  }

  // Only the part that a head goes in gains or loses rounds.
  claim if result is :resized(text, _) {
    read_pattern(text) returns saved
      and narrow_rounds(saved) == narrow_rounds(draft.pattern.recast_without_counts(saved.cast_on))
  }

  // Judging a misfit would search for advice on every size, so only a refusal is judged.
  policy = hospital.policy
  if not policy.breaches(draft.pattern, yarn).is_empty() or not draft.pattern.has_right_counts() {
    return :refused(hospital.judge(draft.pattern.recast_if_counts_are_right(only), yarn))
  }

  fabric = yarn.fabric()
  target = Target(fabric, band, policy.holes)
  change =
    target.change_for(draft.pattern, possible_bodies(draft.lines), only) else return :impossible
  resized = change.apply(draft.pattern)
  hat = measure(resized, fabric) else panic("a change fits its size")
  text = rewrite(draft, change, describe_resized(band, hat))

  // She knits from the text, so that's what has to be right.
  saved = read_pattern(text) catch _ { panic("a resized pattern can be read") }
  if not saved.has_right_counts() or saved.without_counts() != resized {
    panic("a resized pattern reads back as it was meant")
  }

  if not policy.breaches(saved, yarn).is_empty() { panic("a change adds nothing that's forbidden") }

  proof counts_only_stop_the_knitting(saved)
  spec recast = draft.pattern.recast_without_counts(change.cast_on)
  prove narrow_rounds(resized) == narrow_rounds(recast) by {
    if change.growth is some(growth) {
      narrow_rounds_are_kept(recast, resized, growth.body, growth.gain)
    }
  }

  :resized(text, hat)
}

// Nobody gives up on a hat that some cast-on and length of body would save.
pub proof fn no_change_is_overlooked(
  draft: Draft,
  yarn: Yarn,
  hospital: Hospital,
  band: Band,
  only: Count?,
  change: Change,
) {
  require change.is_allowed(draft.pattern, possible_bodies(draft.lines), only)

  claim if hospital.judge(change.apply(draft.pattern), yarn) returns report {
    if resize(draft, yarn, hospital, band, only) returns resizing {
      if report.verdict is :qualifies(bands) and bands.has(band) { resizing is not :impossible }
    }
  }

  changed = change.apply(draft.pattern)
  if hospital.judge(changed, yarn) returns report {
    if report.verdict is :qualifies(bands) and bands.has(band) {
      allowed_holes_are_safe(hospital.policy, changed, yarn)
    }
  }
}

proof fn allowed_holes_are_safe(policy: Policy, pattern: Pattern, yarn: Yarn) {
  spec widest = longest_run(sample(pattern.rounds))
  claim if policy.breaches(pattern, yarn) returns [] {
    widest == 0 or is_safe(widest, yarn.fabric(), policy.holes)
  }
}
