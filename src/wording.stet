// Puts the library's answers into words for a knitter.
import printf
import unicode
import ./advice { Advice }
import ./forms { spaced }
import ./hospitals { Report }
import ./patterns { Pattern, Progress, Snag }
import ./policies { Breach }
import ./rounds { Round, max_count }
import ./sizes { Band, Measurements, Miss, Span }
import ./yarns { Inches }

// The verdict, and then the reasons for it. `pattern` is as it was written, and `report` has to be
// about its rounds, on any cast-on.
pub fn describe_report(pattern: Pattern, report: Report) -> Text {
  var lines: List<Text> = match report.verdict {
    :refused(breaches) =>
      ["This hat can't be accepted in any size."] + breaches.map(describe_breach)
    :qualifies(bands) => ["This hat qualifies for: {bands.map(name_of).join(", ")}."]
    :miscounted | :misfit(_) => ["This hat qualifies for no size."]
  }

  if report.progress.snag is some(snag) {
    lines.push(describe_snag(pattern, report.progress, snag))
  } else if report.progress.overgrown_round() is some(round) {
    lines.push(describe_overgrowth(round, report.progress.counts[round]))
  }

  if report.measurements is some(hat) {
    lines.push(describe_measurements(hat))
    if report.progress.closing_round() is some(round) and round < pattern.rounds.size {
      lines.push("It closes at round {round}, and what comes after adds no height.")
    }
  }

  if report.verdict is :miscounted {
    lines.push("Mend the pattern so that its counts are right on its own cast-on, and check again.")
  }

  if report.verdict is :misfit(advice) {
    for each in advice {
      lines.append(describe_advice(pattern, each, report.measurements))
    }
  }

  lines.join("\n") + "\n"
}

pub fn describe_impossible(band: Band) -> Text {
  "This pattern can't be resized for {name_of(band)}.\n"
}

fn describe_breach(breach: Breach) -> Text {
  match breach {
    :fiber(fiber) => "  Forbidden fiber: {spaced(fiber.name)}"
    :decoration(decoration) => "  Forbidden decoration: {decoration.name}"
    :seam(seam) => "  Forbidden seam: {seam.name}"
    :hole(round, width) => "  Forbidden hole: about {number(width)} in wide, in round {round}"
  }
}

fn describe_overgrowth(round: Int, left: Int) -> Text {
  "Round {round} leaves {stitches(left)}, more than twice the cast-on. Only a hat knitted from the brim up can be sized."
}

// Knitters' saved patterns hold notes with these words, and `is_note` knows them by nothing else.
// So if they change, it has to go on knowing the old ones.
const note_start = "# Resized for "
const measurements_start = "Washed, it's about "

fn describe_measurements(hat: Measurements) -> Text {
  around = span(Span { low: hat.narrowest, high: hat.brim })
  tall = number(hat.tall)
  "{measurements_start}{around} in around and {tall} in tall, and stretches to {number(hat.stretched)} in."
}

// The comment that heads a resized pattern. It's one line, with no ending.
pub fn describe_resized(band: Band, hat: Measurements) -> Text {
  "{note_start}{name_of(band)}. {describe_measurements(hat)}"
}

// Whether a line of a pattern is an earlier note. Below the first line, a knitter's own comment may
// begin like one, so it has to give measurements too.
pub fn is_note(line: Str, is_first: Bool) -> Bool {
  line.starts_with(note_start) and (is_first or line.contains(". {measurements_start}"))
}

fn describe_advice(pattern: Pattern, advice: Advice, measurements: Measurements?) -> List<Text> {
  band = advice.band
  stretch = band.stretches_to.map(head => ", stretches to {number(head)} in") else ""
  var lines: List<Text> = [
    "",
    "{name_of(band)}: {span(band.around)} in around, {span(band.tall)} in tall{stretch}",
  ]
  if measurements is some(hat) {
    lines.push("  The hat {band.misses(hat).map(describe_miss).join(" and ")}.")
  }

  lines.push(match advice.remedy {
    some(:cast_on(count)) if pattern.has_counts() and count != pattern.cast_on =>
      "  Cast on {stitches(count)}, and it will fit. Use resize to change the counts to match."
    some(:cast_on(count)) => "  Cast on {stitches(count)}, and it will fit."
    some(:rounds(count)) => "  No cast-on can mend its height. Make it {count.with_noun("round", "rounds")} in all, and check again."
    some(:close_at(round)) =>
      "  No cast-on can mend its height. Make it close at round {round}, and check again."
    none => "  No cast-on that works with this pattern would fit."
  })

  lines
}

table describe_miss(miss: Miss) -> Str {
  :too_narrow => "is too narrow"
  :too_wide   => "is too wide"
  :too_short  => "is too short"
  :too_tall   => "is too tall"
  :too_stiff  => "doesn't stretch far enough"
}

fn name_of(band: Band) -> Text { printf.replace_control_chars(band.name) }
fn number(length: Inches) -> Text { length.text().without_trailing_zeros() }

fn span(lengths: Span) -> Text {
  low = number(lengths.low)
  if lengths.low == lengths.high { low } else { "{low}-{number(lengths.high)}" }
}

// The stitches on the needles after each round, as far as the knitting gets.
pub fn describe_progress(pattern: Pattern, progress: Progress) -> Text {
  var rows: List<List<Text>> = [["cast on", "{progress.counts[0]}"]], done = 0
  for alike in progress.counts[1..].chunks_by(count => count) {
    first = done + 1
    done += alike.size
    rows.push([if first == done { "round {done}" } else { "rounds {first}-{done}" }, "{alike[0]}"])
  }

  counts = unicode.format_table(rows, [:left, :right])
  snag = progress.snag else return counts
  "{counts}{describe_snag(pattern, progress, snag)}\n"
}

fn describe_snag(pattern: Pattern, progress: Progress, snag: Snag) -> Text {
  done = progress.rounds_done()
  left = stitches(progress.stitches_left())
  match snag {
    :uneven => "Round {done + 1} starts with {left}, but needs {need(pattern.rounds[done])}."
    :too_many => "Round {done + 1} would leave more than {max_count.with_commas()} stitches."
    :odd_finish => "The last round leaves {left}, but the finish needs an even number."
    :miscounted(stated) => "Round {done} leaves {left}, but the pattern says {stated}."
  }
}

// The stitch counts that a round can use.
fn need(round: Round) -> Text {
  fixed = round.fixed_uses()
  step = round.repeat.uses
  if step == 0 { return "exactly {fixed}" }
  if step == 1 { return "at least {fixed + 1}" }
  if fixed == 0 { return "a multiple of {step}" }
  "a multiple of {step} plus {fixed}, and at least {fixed + step}"
}

fn stitches(count: Int) -> Text { count.with_noun("stitch", "stitches") }
