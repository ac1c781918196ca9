// Compares `resize` with a slow resizer, who goes by README.md and NOTES.md. She writes out the
// pattern for every cast-on and every length of body, and has each one checked. She shares no code
// with it but what `check` runs.
import ./hospitals { Hospital }
import ./pattern_form { read_draft, read_pattern }
import ./policies { Policy }
import ./resizing { resize }
import ./samples { worsted }
import ./sizes { Band, Measurements, Span, measure }
import ./yarns { Inches, Yarn }

table Work    | text: Str {
  knit        | "knit"
  lace_first  | "yo, ssk, knit to end"
  lace_last   | "knit to last 2 sts, k2tog, yo"
  rib         | "*k1, p1*"
  one_fewer   | "k2tog, knit to end"
  one_more    | "kfb, knit to end"
  halved      | "*k2tog*"
  gathered_in | "*k3tog*"
  doubled     | "*kfb*"
  toward_12   | "(m1) 6 times, *k2tog*"
}

type Length = Int where 1 <= it <= 9
type Turn = Int where 1 <= it <= 3
type Extra = Int where 0 <= it <= 4

// A repeat starts `back` rounds before it has to, and goes on for `extra` rounds after one turn.
type Step = plain(Length) | once(Work) | many(Work, Turn) | repeat(back: Extra, Turn, extra: Extra)
type Steps = List<Step> where 1 <= it.size <= 6

data Row {
  first: Int,
  last: Int,
  work: Work = :knit,
  repeats: (Int, Int)? = none,
  count: Int? = none,
}

fn rows_of(steps: [Step]) -> List<Row> {
  var rows = List<Row>()
  for step in steps {
    done = rows.last()?.last else 0
    first = done + 1
    rows.push(match step {
      :plain(length) => Row { first, last: done + length }
      :once(work) => Row { first, last: first, work }
      :many(work, more) => Row { first, last: first + more, work }
      :repeat(_, turn, _) if turn > done => Row { first, last: done + turn }
      :repeat(back, turn, extra) => {
        from = max(first - turn - back, 1)
        Row { first, last: done + turn + extra, repeats: (from, from + turn - 1) }
      }
    })
  }

  rows
}

fn written(rows: [Row], cast_on: Int) -> Text {
  var text = "# Round 1 of 2\ncast on: {cast_on}\n"
  for row in rows {
    work: Text = if row.repeats is some((from, to)) {
      "repeat rounds {from}-{to}"
    } else {
      row.work.text
    }

    count = row.count.map(stitches => " ({stitches} sts)") else ""
    text.add("rounds {row.first}-{row.last}: {work}{count}\n")
  }

  text + "finish: gather\ndecorations: none\n"
}

// What each round leaves, whatever the rows say.
fn knitted(rows: [Row], cast_on: Int) -> List<Int> {
  bare = rows.map(row => Row { ..row, count: none })
  read_pattern(written(bare, cast_on)).follow().counts.map(count => Int(count))
}

fn is_miscounted(rows: [Row], cast_on: Int) -> Bool {
  counts = knitted(rows, cast_on)
  rows.any(row => row.count is some(count) and counts.get(row.last) != count)
}

// She redoes her counts for another cast-on.
fn recounted(rows: [Row], cast_on: Int) -> List<Row> {
  after = knitted(rows, cast_on)
  rows.map(row => if row.count is none { row } else { Row { ..row, count: after.get(row.last) } })
}

// Which row is the body on this cast-on.
fn find_body(rows: [Row], cast_on: Int) -> Int? {
  counts = knitted(rows, cast_on)
  var found: Int? = none, most = 2
  for at, row in rows {
    var will_do = row.last < counts.size
    for round in row.first..=row.last {
      will_do = will_do
        and counts[round] == counts[round - 1]
        and F64(counts[round]) >= 0.75 * F64(cast_on)
        and counts[..=round].all(count => F64(count) >= F64(cast_on) / 4.0)
        and not rows[at + 1..].any(later => later.repeats is some((a, b)) and a <= round <= b)
    }

    if will_do and row.last - row.first + 1 >= most {
      found = at
      most = row.last - row.first + 1
    }
  }

  found
}

fn with_length(rows: [Row], body_at: Int, length: Int) -> List<Row> {
  var changed = copy rows
  changed[body_at].last = rows[body_at].first + length - 1
  shift = changed[body_at].last - rows[body_at].last
  for edit row in changed[body_at + 1..] {
    row.first += shift
    row.last += shift
    if row.repeats is some((from, to)) and from > rows[body_at].last {
      row.repeats = (from + shift, to + shift)
    }
  }

  changed
}

fn qualifying(text: Str, yarn: Yarn, hospital: Hospital) -> Measurements? {
  pattern = read_pattern(text)
  hat = try measure(pattern, yarn.fabric())
  is_taken = hospital.bands[0].takes(hat) and hospital.policy.breaches(pattern, yarn).is_empty()
  if is_taken { hat } else { none }
}

// No size in these tests takes more than this many stitches or rounds.
const most_stitches = 24
const most_rounds = 36

// The new file, without its note.
fn slowly_resized(rows: [Row], start: Int, yarn: Yarn, hospital: Hospital, only: Int?) -> Text? {
  counts = List
    .filled_by(most_stitches, at => at + 1)
    .filter(count => only is none or only == count)
    .sorted_by(count => ((count - start).abs(), -count))
  for count in counts {
    text = written(recounted(rows, count), count)
    if qualifying(text, yarn, hospital) is not none { return text }
  }

  tall = hospital.bands[0].tall
  middle = F64(tall.low.units + tall.high.units) / 2.0
  for count in counts {
    body_at = find_body(rows, count) else continue
    body = rows[body_at]
    turn = if body.repeats is some((from, to)) { to - from + 1 } else { 1 }
    recast = recounted(rows, count)
    var best: Text? = none, least = F64.infinity()
    for length in max(2, turn)..=most_rounds {
      if length % turn != (body.last - body.first + 1) % turn { continue }
      text = written(with_length(recast, body_at, length), count)
      hat = qualifying(text, yarn, hospital) else continue
      if (F64(hat.tall.units) - middle).abs() <= least {
        least = (F64(hat.tall.units) - middle).abs()
        best = text
      }
    }

    if best is not none { return best }
  }

  none
}

type CastOn = Int where 1 <= it <= most_stitches
type Low = Int where 4 <= it <= 15
type More = Int where 0 <= it <= 9

// A size in stitches and rounds. A stitch is 0.2 in wide, and stretches to 0.25 in.
data Wanted { stitches: Low, more_stitches: More, head: Extra?, rounds: Low, more_rounds: More }

fn expect_agreement(steps: [Step], cast_on: CastOn, wanted: Wanted, only: CastOn? = none) {
  expect_agreement_on(rows_of(steps), cast_on, wanted, only)
}

fn expect_agreement_on(rows: [Row], cast_on: CastOn, wanted: Wanted, only: CastOn? = none) {
  yarn = worsted()
  band = Band {
    name: "doll",
    around: Span {
      low: Inches.units(20 * wanted.stitches),
      high: Inches.units(20 * (wanted.stitches + wanted.more_stitches)),
    },
    tall: Span {
      low: Inches.units(15 * wanted.rounds),
      high: Inches.units(15 * (wanted.rounds + 2 * wanted.more_rounds + wanted.rounds % 2)),
    },
    stretches_to: wanted.head.map(more => Inches.units(25 * (wanted.stitches + more))),
  }

  // One yarn-over is allowed, but not two together.
  hospital = Hospital { bands: [band], policy: Policy { holes: :up_to(0.25) } }
  draft = read_draft(written(rows, cast_on))
  resizing = resize(draft, yarn, hospital, band, only)
  is_forbidden = not hospital.policy.breaches(draft.pattern, yarn).is_empty()
  is_refused = is_forbidden or is_miscounted(rows, cast_on)
  expect (resizing is :refused(_)) == is_refused
  if is_refused { return }

  expected = slowly_resized(rows, cast_on, yarn, hospital, only)
  expect (resizing is :impossible) == (expected is none)
  if resizing is :resized(text, hat) {
    expect text.cut('\n').1 is some(file) and expected is some(hers) and file == hers
    expect qualifying(text, yarn, hospital) == hat
  }
}

test "any pattern gets the slow resizer's answer" (steps: Steps, cast_on: CastOn, wanted: Wanted) {
  expect_agreement(steps, cast_on, wanted)
}

test "any one cast-on gets her answer" (steps: Steps, cast_on: CastOn, wanted: Wanted, more: More) {
  expect_agreement(steps, cast_on, wanted, only: wanted.stitches + more)
}

test "any lines below a crown and a stem get her answer" (
  steps: Steps,
  cast_on: CastOn,
  wanted: Wanted,
) {
  top: List<Step> = [:once(:halved), :once(:gathered_in), :plain(9)]
  expect_agreement(steps + top, cast_on, wanted)
}

// Some rows get the count that they leave on the cast-on that was meant, and one may be off by one.
test "any pattern with counts gets her answer" (
  steps: Steps,
  has_count: [Bool; 6],
  slip_at: Extra?,
  meant: CastOn,
  mistyped: CastOn?,
  wanted: Wanted,
) {
  var rows = rows_of(steps)
  counts = knitted(rows, meant)
  for at, edit row in rows {
    slip = if slip_at == at { 1 } else { 0 }
    if has_count[at] { row.count = (counts.get(row.last) else meant) + slip }
  }

  expect_agreement_on(rows, mistyped else meant, wanted)
}

test "a narrow round on either side of the body gets her answer" {
  narrow: Step = :once(:one_fewer)
  singles = List.filled(each(3, 4, 5), Step.once(:knit))
  steps: List<Step> =
    each(singles + [narrow, :plain(9)], [Step.plain(9), narrow] + singles + singles)
  wanted = Wanted {
    stitches: 12,
    more_stitches: 0,
    head: none,
    rounds: each(8, 9, 14),
    more_rounds: 4,
  }

  expect_agreement(steps, 12, wanted, only: 12)
}

test "yarn-overs that would meet between turns get her answer" {
  ends: List<Step> = [:once(each(:lace_first, :knit)), :once(each(:lace_last, :knit))]
  steps = ends + [:once(:knit), :repeat(1, 2, each(0, 1))]
  wanted = Wanted { stitches: 12, more_stitches: 0, head: none, rounds: 10, more_rounds: 2 }
  expect_agreement(steps, 12, wanted, only: 12)
}
