import ./hospitals { Hospital }
import ./pattern_form { read_pattern }
import ./policies { Policy }
import ./samples { hat, newborn, worsted }

// The last line that's said of a pattern with one round.
fn last_line(cast_on: Int, round: Str) -> Text {
  pattern = read_pattern("cast on: {cast_on}\nround 1: {round}\nfinish: graft\ndecorations: none")
  describe_progress(pattern, pattern.follow()).lines().last() else ""
}

test "a snag says what the round needs" {
  expect last_line(9, "k8") == "Round 1 starts with 9 stitches, but needs exactly 8."
  expect last_line(1, "k2tog, k to end") == "Round 1 starts with 1 stitch, but needs at least 3."
  expect last_line(9, "*k2tog*") == "Round 1 starts with 9 stitches, but needs a multiple of 2."
  expect last_line(8, "k1, *k2, p2*")
    == "Round 1 starts with 8 stitches, but needs a multiple of 4 plus 1, and at least 5."
  expect last_line(5001, "*kfb*") == "Round 1 would leave more than 10,000 stitches."
  expect last_line(9, "knit")
    == "The last round leaves 9 stitches, but the finish needs an even number."
}

test "a wrong count is named in place of the measurements, and of an overgrown round" {
  (round, left) = each(("k3tog", "1 stitch"), ("*kfb, m1*", "9 stitches"))
  pattern = Pattern { ..hat(3, "round 1: {round}"), stated: [2] }
  report = Hospital { bands: [], policy: Policy {} }.judge(pattern, worsted())
  expect describe_report(pattern, report).lines() == [
    "This hat qualifies for no size.",
    "Round 1 leaves {left}, but the pattern says 2.",
    "Mend the pattern so that its counts are right on its own cast-on, and check again.",
  ]
}

test "an overgrown round isn't mentioned if there's a snag of any kind" {
  (cast_on, finish, snag) = each(
    (2000, "gather", "Round 3 would leave more than 10,000 stitches."),
    (8, "graft", "The last round leaves 63 stitches, but the finish needs an even number."),
  )
  pattern = hat(cast_on, "rounds 1-2: *kfb*\nround 3: k1, *kfb*", finish)
  report = Hospital { bands: [], policy: Policy {} }.judge(pattern, worsted())
  expect describe_report(pattern, report) == "This hat qualifies for no size.\n{snag}\n"
}

test "a hat that narrows is given both widths, and is told if nothing would fit" {
  pattern = hat(64, "round 1: *k2tog*\nrounds 2-40: knit")
  hospital = Hospital { bands: [Band { ..newborn, name: "new\u{1b}born" }], policy: Policy {} }
  expect describe_report(pattern, hospital.judge(pattern, worsted())).lines() == [
    "This hat qualifies for no size.",
    "Washed, it's about 6.4-12.8 in around and 6 in tall, and stretches to 8 in.",
    "",
    "new\u{fffd}born: 12-14 in around, 5-6 in tall, stretches to 15.5 in",
    "  The hat is too narrow and doesn't stretch far enough.",
    "  No cast-on that works with this pattern would fit.",
  ]
}

test "a hat that's too short is told so, and how many rounds it takes" {
  pattern = hat(64, "rounds 1-33: knit")
  report = Hospital { bands: [newborn], policy: Policy {} }.judge(pattern, worsted())
  expect describe_report(pattern, report).lines()[4..] == [
    "  The hat is too short.",
    "  No cast-on can mend its height. Make it 34 rounds in all, and check again.",
  ]
}

test "each size that a hat qualifies for is named" {
  pattern = hat(64, "rounds 1-37: knit")
  hospital = Hospital { bands: [newborn, Band { ..newborn, name: "small" }], policy: Policy {} }
  expect describe_report(pattern, hospital.judge(pattern, worsted())).lines()[0]
    == "This hat qualifies for: newborn, small."
}

test "a hat with a stem is told where to close" {
  pattern = hat(64, "rounds 1-3: *k2tog*\nrounds 4-35: knit")
  report = Hospital { bands: [newborn], policy: Policy {} }.judge(pattern, worsted())
  expect describe_report(pattern, report).lines().last()
    == "  No cast-on can mend its height. Make it close at round 34, and check again."
}
