// The library's call that turns a pattern into a finished one for another size.
import ./bodies { possible_bodies }
import ./changes { Target }
import ./hospitals { Hospital, Report }
import ./pattern_form { Draft, read_pattern }
import ./rewriting { note_start, rewrite }
import ./rounds { Count }
import ./sizes { Band, Measurements, measure }
import ./wording { describe_measurements, name_of }
import ./yarns { Yarn }

pub type Resizing =
  | resized(text: Text, hat: Measurements)  // The text begins with a note of the measurements.
  | refused(Report)                         // Something is forbidden, and no size would help.
  | impossible                              // No cast-on and length of body would qualify.

// `band` is one of the hospital's sizes. With `only`, no other cast-on is tried.
pub fn resize(
  draft: Draft,
  yarn: Yarn,
  hospital: Hospital,
  band: Band,
  only: Count? = none,
) -> Resizing {
  // Judging a misfit would search for advice on every size, so it waits until there's a breach.
  policy = hospital.policy
  if not policy.breaches(draft.pattern, yarn).is_empty() {
    pattern = draft.pattern.with_cast_on(only else draft.pattern.cast_on)
    return :refused(hospital.judge(pattern, yarn))
  }

  fabric = yarn.fabric()
  target = Target(fabric, band, policy.holes)
  change =
    target.change_for(draft.pattern, possible_bodies(draft.lines), only) else return :impossible
  resized = change.apply(draft.pattern)
  hat = measure(resized, fabric) else panic("a change fits its size")
  text = rewrite(draft, change, "{note_start}{name_of(band)}. {describe_measurements(hat)}")

  // She knits from the text, so that's what has to be right.
  saved = read_pattern(text) catch _ { panic("a resized pattern can be read") }
  if saved != resized { panic("a resized pattern reads back as it was meant") }
  if not policy.breaches(saved, yarn).is_empty() { panic("a change adds nothing that's forbidden") }
  :resized(text, hat)
}
