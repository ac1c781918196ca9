import ./hospital_form { read_hospital }
import ./pattern_form { read_draft }
import ./samples { draft, worsted }

const hospital_text = """
  size Newborn: 12-14 in around, 5-6 in tall
  forbidden fibers: wool
  forbidden decorations: pompom
  seams: none
  holes: none
  """

const short = "cast on: 40\nrounds 1-9: knit\nround 10: *k2tog*\nfinish: gather\ndecorations: none"

fn resize_short(yarn: Yarn, only: Count? = none) -> Resizing {
  hospital = read_hospital(hospital_text)
  resize(read_draft(short), yarn, hospital, hospital.bands[0], only)
}

test "a resized pattern comes with its measurements, which are also in its note" {
  text = """
    # Resized for Newborn. Washed, it's about 12 in around and 5.55 in tall, and stretches to 15 in.
    cast on: 60
    rounds 1-36: knit
    round 37: *k2tog*
    finish: gather
    decorations: none
    """
  hat = Measurements { brim: 12, narrowest: 12, stretched: 15, tall: 5.55 }
  expect resize_short(worsted()) == :resized(text, hat)
}

expect resize_short(worsted(), only: 61) == :impossible

test "what's forbidden is reported as it's judged, on the cast-on that was asked for" {
  wool = worsted("100% wool")
  only: Count? = each(none, some(61))
  pattern = read_pattern(short).recast_keeping_counts(only else 40)
  expect resize_short(wool, only) == :refused(read_hospital(hospital_text).judge(pattern, wool))
}

test "a pattern is refused if a count is wrong or isn't reached, even if 66 stitches meet it" {
  lines = each(
    "rounds 1-20: knit (80 sts)",
    "rounds 1-37: knit (80 sts)",
    "rounds 1-20: knit\nround 21: *k5, k2tog* (56 sts)",
    "rounds 1-20: knit\nround 21: *k3tog* (22 sts)",
  )
  written = draft(each(60, 64), lines)
  hospital = read_hospital(hospital_text)
  report = Report { progress: written.pattern.follow(), measurements: none, verdict: :miscounted }
  expect resize(written, worsted(), hospital, hospital.bands[0], each(none, some(66)))
    == :refused(report)
}

// Her own comments, each of which is a little like a note.
table Remark   | text: Str {
  title        | "# My hat"
  drive        | "# Resized for the spring drive"
  measured     | "# Mine. Washed, it's about 12 in around"
  indented     | " # Resized for Ann. Washed, it's about 12 in around"
  lower_case   | "# resized for Ann. Washed, it's about 12 in around"
  no_full_stop | "# Resized for Ann Washed, it's about 12 in around"
}

// A note is one that `resize` really wrote, for a size of that name.
type Comment = remark(Remark) | note(size: Text)

fn note_for(name: Str, hospital: Hospital) -> Text {
  band = Band { ..hospital.bands[0], name }
  :resized(text, _) = resize(read_draft(short), worsted(), hospital, band) else panic("it fits")
  text.cut('\n').0
}

test "wherever earlier notes are, only the new one is left, and all else stays as it was typed" (
  comments: List<(u8, Comment)>,
  is_crlf: Bool,
  is_ended: Bool,
) {
  hospital = read_hospital(hospital_text)
  var lines: List<(Text, Bool)> = [
    ("# A hat that already fits", true),
    ("cast on: 60", true),
    ("rounds 1-37: knit", true),
    ("finish: gather", true),
    ("decorations: none", true),
  ]
  for (place, comment) in comments {
    lines.insert(1 + Int(place) % lines.size, match comment {
      :remark(remark) => (remark.text, true)
      :note(size) => (note_for(size, hospital), false)
    })
  }

  ending = if is_crlf { "\r\n" } else { "\n" }
  var typed = "", expected = note_for("Newborn", hospital) + ending
  for at, (line, is_hers) in lines {
    ended: Text = if is_ended or at < lines.size - 1 { "{line}{ending}" } else { line }
    typed.add(ended)
    if is_hers { expected.add(ended) }
  }

  expect resize(read_draft(typed), worsted(), hospital, hospital.bands[0]) is :resized(text, _)
    and text == expected
}
