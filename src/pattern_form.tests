import ./patterns { Progress }

fn with_rounds(lines: Str) -> Pattern {
  read_pattern("cast on: 8\n{lines}\nfinish: gather\ndecorations: none")
}

fn complaint(lines: Str) -> Text {
  _ = with_rounds(lines) catch e { return "{e}" }
  "no complaint"
}

test "a range of rounds counts each of them" {
  pattern = with_rounds("Rounds 1-3: k2tog, knit to end\nRound 4: purl")
  expect pattern.follow().counts == [8, 7, 6, 5, 5]
}

test "earlier rounds are repeated in turn, and the last turn may be cut short" {
  pattern = with_rounds("round 1: *kfb*\nrounds 2-3: *k2tog*\nrounds 4-8: repeat rounds 1-2")
  expect pattern.follow().counts == [8, 16, 8, 4, 8, 4, 8, 4, 8]
  expect with_rounds("round 1: *kfb*\nround 2: repeat round 1").follow().counts == [8, 16, 32]
}

test "any span of earlier rounds is repeated from its start" {
  first = each(1..=4)
  last = each(first..=4)
  end = each(5 + last - first..=12)
  start = "round 1: k1\nround 2: k2\nround 3: k3\nround 4: k4"
  pattern = with_rounds("{start}\nrounds 5-{end}: repeat rounds {first}-{last}")
  var expected: List<Int> = [1, 2, 3, 4], next = first
  while expected.size < end {
    expected.push(next)
    next = if next == last { first } else { next + 1 }
  }

  expect pattern.rounds.map(round => round.opening.uses) == expected
}

test "rounds are numbered from 1, with no gap or overlap" {
  expect complaint("") == "there's no 'round 1:' line"
  expect complaint("round 2: knit") == "line 2: round 1 should come next"
  expect complaint("rounds 1-4: knit\nrounds 4-6: purl") == "line 3: round 5 should come next"
  expect complaint("round 1: knit\nrounds 2-1: purl") == "line 3: '2-1' runs backward"
}

test "only earlier rounds can be repeated, and all of them at least once" {
  expect complaint("round 1: repeat round 1") == "line 2: round 1 hasn't been knitted yet"
  expect complaint("rounds 1-2: knit\nround 3: repeat rounds 1-2")
    == "line 3: there isn't room to repeat 2 rounds"
}

test "a line with several mistakes is refused for its count, then its rounds, then its work" {
  expect complaint("rounds 3-2: c4f (0 sts)").ends_with("but found '0'")
  expect complaint("rounds 3-2: c4f") == "line 2: '3-2' runs backward"
  expect complaint("round 2: {each("c4f", "repeat rounds 3-2")}")
    == "line 2: round 1 should come next"
}

expect complaint("round 1: knit\nround 2: k2, c4f") == "line 3: expected a stitch at 'c4f'"

test "a count is read in each of its forms, after any kind of line" {
  work = each(
    "Knit",
    "k",
    "[k2] 4 times",
    "*k2, p2; rep from *",
    "k to last 2 sts, p2",
    "repeat round 1",
  )
  (open, close) = each(("(", ")"), ("[", "]"))
  count = "{open}9 {each("st", "STS", "Stitch", "stitches")}{close}"
  ending = each(" {count}", ". {count}", " {count}.")
  bare = with_rounds("round 1: purl\nrounds 2-3: {work}\nround 4: purl")
  expect with_rounds("round 1: purl\nrounds 2-3: {work}{ending}\nround 4: purl")
    == Pattern { ..bare, stated: [none, none, 9] }
}

test "spaces in and around a count don't matter" {
  ending = each("(9sts)", " ( 09 sts ) .", " .[9\u{a0}sts]")
  expect with_rounds("round 1: knit{ending}").stated == [some(9)]
}

test "a count is from 1 to 10,000" {
  expect with_rounds("round 1: k (1 st)\nround 2: k (10000 sts)").stated == [some(1), some(10_000)]
  number = each("0", "10001", "9".repeat(30))
  expect complaint("round 1: knit ({number} sts)")
    == "line 2: expected a whole number from 1 to 10,000, but found '{number}'"
}

test "a count that's misplaced, doubled or malformed is refused" {
  work = each("knit", "k8", "*k2*", "repeat round 1")
  line = each(
    "(8 sts)",
    "(8 sts) {work}",
    "{work} (8 sts), k2",
    "({work} (8 sts)) to end",
    "{work} (8 sts) (8 sts)",
    "{work} [8 sts]. (8 sts)",
    "{work} (8)",
    "{work} (sts)",
    "{work} 8 sts",
    "{work} (8 sts]",
    "{work} [8 sts)",
    "{work} ((8 sts))",
    "{work} (8 sts left)",
    "{work} (8 sts.)",
    "{work} (-8 sts)",
    "{work} (8.5 sts)",
    "{work} (1,000 sts)",
    "{work}. (8 sts).",
    "{work}.. (8 sts)",
    "{work} (8 sts)..",
  )
  expect complaint("round 1: knit\nround 2: {line}").starts_with("line 3: ")
}

test "the counts are kept unless the knitting reaches them all, and they're right" {
  right = with_rounds("round 1: knit (8 sts)\nround 2: k7")
  expect right.stated == [some(8)]
  expect right.recast_if_counts_are_right(none) == with_rounds("round 1: k\nround 2: k7")

  wrong = with_rounds("round 1: knit (8 sts)\nround 2: {each("k8", "k7")} (7 sts)")
  expect wrong.recast_if_counts_are_right(none).stated == [some(8), some(7)]
}

test "a line that repeats a round doesn't take on its count" {
  lines = "round 1: *k2tog* (4 sts)\nround 2: repeat round 1"
  expect with_rounds(lines).follow() == Progress { counts: [8, 4, 2], snag: none }
}

test "the finish is read by its name" {
  start = "cast on: 8\nround 1: knit\nfinish: "
  expect read_pattern(start + "Three-needle bind-off\ndecorations: none").finish
    == :three_needle_bind_off
  expect read_pattern(start + "glue") fails Mistake {
    message: "'glue' isn't one of gather, graft, whip stitch, three needle bind off",
    line: some(3),
  }
}

const plain = "cast on: 8\nround 1: knit\nfinish: whip stitch\n"

test "decorations are read however they're spelled, and have to be stated" {
  expect read_pattern(plain + "decorations: Pom-Poms, button").decorations == [:pompom, :button]
  expect read_pattern(plain + "decorations: embroideries").decorations == [:embroidery]
  expect read_pattern(plain + "decorations: bobble") fails Mistake { line: some(4), .. }
  expect read_pattern(plain + "decorations: none, bow") fails Mistake { line: some(4), .. }
  expect read_pattern(plain) fails Mistake { message: "there's no 'decorations:' line", .. }
}

test "a seam comes from the finish, or is listed" {
  pattern = read_pattern(plain + "decorations: none")
  expect pattern.has_seam(:flat) and not pattern.has_seam(:raised)
  expect read_pattern(plain + "decorations: none\nseams: raised").has_seam(:raised)
}

test "no seam in a list is lost" (seams: List<Seam>) {
  list = if seams.is_empty() { "none" } else { seams.map(seam => "{seam.name}").join(", ") }
  expect read_pattern(plain + "decorations: none\nseams: {list}").other_seams == seams
}

test "a draft knows which line gives the cast-on, and which gives each round" {
  text = """
    # A hat
    Rounds 1–2: knit
    cast on: 8

    rounds 3-7: Repeat rounds 1 - 2.
    round 8: repeat round 4
    round 9: k8 (8 sts)
    finish: gather
    decorations: none
    """
  draft = read_draft(text)
  expect draft.text == text and draft.pattern == read_pattern(text) and draft.cast_on_line == 3
  expect draft.lines == [
    Line { number: 2, rounds: Range { first: 1, last: 2 } },
    Line { number: 5, rounds: Range { first: 3, last: 7 }, repeats: Range { first: 1, last: 2 } },
    Line { number: 6, rounds: Range { first: 8, last: 8 }, repeats: Range { first: 4, last: 4 } },
    Line { number: 7, rounds: Range { first: 9, last: 9 }, count: 8 },
  ]
}

test "a draft is refused for the same mistake as a pattern" {
  expect read_draft("cast on: 8\nrounds 1-2: knit\nround 3: repeat rounds 1-2") fails Mistake {
    message: "there isn't room to repeat 2 rounds",
    line: some(3),
  }
}
