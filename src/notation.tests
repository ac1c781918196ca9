import tasks

// The round with its counted repeats written out, and stars around the uncounted one.
fn written_out(text: Str) -> Text {
  round = read_round(text) catch e { return e.message }
  names = [round.opening, round.repeat, round.closing].map(
    run => run.stitches.map(stitch => "{stitch.name}").join(" ")
  )
  if round.repeat.stitches.is_empty() { names[0] } else { names.join("*") }
}

expect written_out(each("knit", "k", "knit.", "knit to end", "k around", "*k1*")) == "*k*"
expect written_out("purl to end of round") == "*p*"
expect written_out("k2, purl 2, sl1, slip 1, yo, m1, k2tog") == "k k p p sl sl yo m1 k2tog"
expect written_out("ssk, knit to last 2 sts, k2tog") == "ssk*k*k2tog"
expect written_out("k1, *k1, p1; rep from * to last st, yo, k1") == "k*k p*yo k"
expect written_out("(p1, [k1, yo] x2) twice, k1") == "p k yo k yo p k yo k yo k"

test "every way to write a repeat means the same" {
  text = each(
    "*k2, k2tog*",
    "*k2 k2tog* to end",
    "*k2, k2tog; repeat from * to end.",
    "*k2, k2tog, rep from *",
    "(k2, k2tog) around",
    "*(k1) 2 times, k2tog*",
  )
  expect written_out(text) == "*k k k2tog*"
}

test "every stitch can be read by its name" {
  stitch = each(Stitch.all)
  text = if stitch is :k | :p | :sl { "{stitch.name}1" } else { "{stitch.name}" }
  expect read_round("{text}, p1").opening.stitches == [stitch, :p]
}

test "every stitch uses and makes what it does on the needles" {
  effects = [
    ("k1, p1, sl1", 1, 1),
    ("k2tog, p2tog, ssk, skp", 2, 1),
    ("k3tog, p3tog, sk2p, s2kp, cdd", 3, 1),
    ("kfb", 1, 2),
    ("m1, m1l, m1r, yo", 0, 1),
  ]
  expect effects.sum(effect => effect.0.split(',').count()) == Stitch.all.size
  for (names, uses, makes) in effects {
    for name in names.split(',') {
      expect (name, read_round("{name}, k5").work(uses + 5)) == (name, some(makes + 5))
    }
  }
}

type Times = Int where 1 <= it <= 3
type Style = times | x | square
type Part = knits(Times) | purls(Times) | decrease | eyelet | bracket(Parts, Times, Style)
type Parts = List<Part> where 1 <= it.size <= 3

fn text_of(parts: [Part]) -> Text {
  parts
    .map(part => match part {
      :knits(count) => "k{count}"
      :purls(count) => "purl {count}"
      :decrease => "k2tog"
      :eyelet => "yo"
      :bracket(inner, count, :times) => "({text_of(inner)}) {count} times"
      :bracket(inner, count, :x) => "({text_of(inner)})x{count}"
      :bracket(inner, count, :square) => "[{text_of(inner)}] x {count}"
    })
    .join(", ")
}

fn stitches_of(parts: [Part]) -> List<Stitch> {
  parts.flat_map(part => match part {
    :knits(count) => List.filled(count, Stitch.k)
    :purls(count) => List.filled(count, Stitch.p)
    :decrease => List.filled(1, Stitch.k2tog)
    :eyelet => List.filled(1, Stitch.yo)
    :bracket(inner, count, _) => List.filled(count, stitches_of(inner)).flat_map(once => once)
  })
}

fn expect_written_out(opening: Parts, repeat: Parts, closing: Parts) {
  text = "{text_of(opening)}, *{text_of(repeat)}, ssk*, {text_of(closing)}"
  expected = [stitches_of(opening), stitches_of(repeat) + [:ssk], stitches_of(closing)]
  if expected.sum(stitches => stitches.size) > 10_000 {
    expect read_round(text) fails Mistake { .. }
    return
  }

  round = read_round(text)
  expect [round.opening.stitches, round.repeat.stitches, round.closing.stitches] == expected
}

test "brackets are written out in order, however they nest" (
  opening: Parts,
  repeat: Parts,
  closing: Parts,
) {
  expect_written_out(opening, repeat, closing)
}

// That's 6,561 stitches, and then 19,683.
test "brackets that nest deeply are held to the limit" {
  var parts: Parts = [:knits(3)]
  for _ in 0..each(7, 8) { parts = [:bracket(parts, 3, :times)] }
  expect_written_out([:eyelet], [:eyelet], parts)
}

test "what isn't understood is refused" {
  expect written_out("k2, c4f") == "expected a stitch at 'c4f'"
  expect written_out("k4tog") == "expected a stitch at 'k4tog'"
  expect written_out("k2p2") == "expected a stitch at 'k2p2'"
  expect written_out("k2 tog") == "expected a stitch at 'tog'"
  expect written_out("yo2") == "expected a stitch at 'yo2'"
  expect written_out("k, k2tog") == "expected a count, or 'to end' at ', k2tog'"
  expect written_out("(k1, p1)") == "expected a count such as '4 times', or 'to end' at the end"
  expect written_out("*k1; repeat from * 4 times") == "expected a stitch at '4 times'"
  expect written_out("knit to last 2, k2tog") == "expected 'sts' at ', k2tog'"
  expect written_out("k0") == "expected a whole number from 1 to 10,000, but found '0'"
  expect written_out(".") == "the round has no stitches"
}

test "a repeat has to have one meaning" {
  expect written_out(each("*k1, p1", "(k1")) == "a bracket or a * is never closed"
  expect written_out(each("**", "() twice")) == "a repeat has no stitches"
  expect written_out("*yo, m1*") == "the repeat would never end"
  expect written_out("*k1*, *p1*") == "only one repeat in a round can go uncounted"
  expect written_out("(knit to end) twice") == "a repeat in another needs a count"
}

test "the rest of a round uses just what the repeat leaves" {
  expect written_out("knit to last 3 sts, k2tog")
    == "the repeat leaves 3 stitches, but the rest of the round uses 2"
  expect written_out("*k1* to end, p1")
    == "the repeat leaves 0 stitches, but the rest of the round uses 1"
}

test "a short line can't fill the memory or the stack" {
  expect read_round("(k100) 100 times").opening.uses == 10_000
  expect written_out("((k10000) x10000) x10000") == "the round has more than 10,000 stitches"
  expect written_out("(".repeat(100_000)) == "the brackets go too deep"
}

fn nested(inner: Str, depth: Int) -> Text { "(".repeat(depth) + inner + ") x1".repeat(depth) }

expect written_out(nested("k1", 100)) == "k"

test "brackets of either kind are refused just when they nest over 100 deep" {
  depth = each(0..=103)
  round = each(nested("k1", depth), nested("k1", depth).replace("(", "[").replace(")", "]"))
  expect written_out(round) == if depth <= 100 { "k" } else { "the brackets go too deep" }

  // A pair of stars counts as one of them.
  expect written_out("*{round}*") == if depth < 100 { "*k*" } else { "the brackets go too deep" }
}

test "the limit on stitches is for the whole round" {
  expect written_out("k4000, *k4000*, k4000") == "the round has more than 10,000 stitches"
  expect written_out("k4000, *k4000*, k2001") == "the round has more than 10,000 stitches"
  expect read_round("k4000, *k4000*, k2000").work(10_000) == 10_000
}

// Reads a round with 32 MB of memory, and returns its complaint.
fn complaint_in_little_memory(text: Str) -> Text {
  tasks.isolated(limits: tasks.Limits { memory: 32 << 20 }, () => {
    _ = read_round(text) catch e { return e.message }
    "no complaint"
  })
}

test "a long line of large counts is refused before it fills the memory" {
  expect complaint_in_little_memory("k10000, ".repeat(10_000))
    == "the round has more than 10,000 stitches"
}

type Copies = Int where 0 <= it <= 10_000
type Wrapping = bare | bracketed | nested

// Many copies of a count, which may have brackets around each one or around them all.
data Block { count: Count, copies: Copies, wrapping: Wrapping }

fn Block.text(self) -> Text {
  match @wrapping {
    :bare => "k{@count}, ".repeat(@copies)
    :bracketed => "(k1) x{@count}, ".repeat(@copies)
    :nested => if @copies == 0 { "" } else { "[({"k{@count}, ".repeat(@copies)}) x1] x1, " }
  }
}

test "any round is read or refused in little memory, by its stitches in all" (
  opening: Block,
  repeat: Block,
  closing: Block,
) {
  text = "{opening.text()} *{repeat.text()} p1* {closing.text()}"
  size = [opening, repeat, closing].sum(block => block.count * block.copies) + 1
  expect complaint_in_little_memory(text)
    == if size <= 10_000 { "no complaint" } else { "the round has more than 10,000 stitches" }
}

// Many such rounds once made a hole so wide that its width overflowed.
expect written_out("yo 10000") == "the round uses none of the stitches before it"
