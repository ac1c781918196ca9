import ./pattern_form { read_pattern }

// The last line that's said of a pattern with one round.
fn last_line(cast_on: Int, round: Str) -> Text {
  pattern = read_pattern("cast on: {cast_on}\nround 1: {round}\nfinish: graft\ndecorations: none")
  describe_progress(pattern, pattern.follow()).lines().last() else ""
}

test "a snag says what the round needs" {
  expect last_line(9, "k8") == "Round 1 starts with 9 stitches, but needs exactly 8."
  expect last_line(1, "k2tog, k to end") == "Round 1 starts with 1 stitch, but needs at least 3."
  expect last_line(9, "*k2tog*") == "Round 1 starts with 9 stitches, but needs a multiple of 2."
  expect last_line(8, "k1, *k2, p2*")
    == "Round 1 starts with 8 stitches, but needs a multiple of 4 plus 1, and at least 5."
  expect last_line(5001, "*kfb*") == "Round 1 would leave more than 10,000 stitches."
  expect last_line(9, "knit")
    == "The last round leaves 9 stitches, but the finish needs an even number."
}
