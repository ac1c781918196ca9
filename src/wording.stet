// Puts the library's answers into words for a knitter.
import unicode
import ./patterns { Pattern, Progress, Snag }
import ./rounds { Round, max_count }

// The stitches on the needles after each round, as far as the knitting gets.
pub fn describe_progress(pattern: Pattern, progress: Progress) -> Text {
  var rows: List<List<Text>> = [["cast on", "{progress.counts[0]}"]], done = 0
  for alike in progress.counts[1..].chunks_by(count => count) {
    first = done + 1
    done += alike.size
    rows.push([if first == done { "round {done}" } else { "rounds {first}-{done}" }, "{alike[0]}"])
  }

  counts = unicode.format_table(rows, [:left, :right])
  snag = progress.snag else return counts
  "{counts}{describe_snag(pattern, progress, snag)}\n"
}

fn describe_snag(pattern: Pattern, progress: Progress, snag: Snag) -> Text {
  done = progress.rounds_done()
  left = stitches(progress.stitches_left())
  match snag {
    :uneven => "Round {done + 1} starts with {left}, but needs {need(pattern.rounds[done])}."
    :too_many => "Round {done + 1} would leave more than {max_count.with_commas()} stitches."
    :odd_finish => "The last round leaves {left}, but the finish needs an even number."
  }
}

// The stitch counts that a round can use.
fn need(round: Round) -> Text {
  fixed = round.fixed_uses()
  step = round.repeat.uses
  if step == 0 { return "exactly {fixed}" }
  if step == 1 { return "at least {fixed + 1}" }
  if fixed == 0 { return "a multiple of {step}" }
  "a multiple of {step} plus {fixed}, and at least {fixed + step}"
}

fn stitches(count: Int) -> Text { count.with_noun("stitch", "stitches") }
