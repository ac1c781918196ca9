// Compares the library with the slow knitter. It gets her pattern, yarn and hospital as text.
import tasks
import ./hospital_form { read_hospital }
import ./hospitals { Report }
import ./knitter {
  Anchor, Ball, CastOn, Few, Holes, NearSize, Nudge, Row, Rows, Rules, Sketch, Top, Ward,
}
import ./pattern_form { read_pattern }
import ./sizes { Band, Span }
import ./wording { describe_report }
import ./yarn_form { read_yarn }

const cotton = Ball { material: :cotton, gauge: 500 }

const baby = Ward {
  bands: [
    Band {
      name: "baby",
      around: Span { low: 12, high: 16 },
      tall: Span { low: 5.1, high: 5.8 },
      stretches_to: 15,
    },
  ],
  rules: Rules {
    allowed_fibers: some([:group(:plant)]),
    forbidden_trims: [:pompom],
    seams: :no_seams,
    holes: :up_to(900),
  },
}

// Compares the whole report, and again on each cast-on that it suggests.
fn expect_agreement(sketch: Sketch, cast_on: Int, ball: Ball = cotton, ward: Ward = baby) {
  report = judge(sketch.text(cast_on), ball, ward)
  expect report == sketch.report(cast_on, ball, ward)

  :misfit(advice) = report.verdict else return
  for tip in advice {
    if tip.remedy is some(:cast_on(count)) {
      expect judge(sketch.text(count), ball, ward) == sketch.report(count, ball, ward)
    }
  }
}

fn judge(pattern_text: Str, ball: Ball, ward: Ward) -> Report {
  read_hospital(ward.text()).judge(read_pattern(pattern_text), read_yarn(ball.text()))
}

// At 5 stitches an inch, less 5% in the wash, 12 to 16 in is from 64 to 84 stitches. At 15% more,
// 15 in takes 69. A round is 0.1425 in tall, so 5.1 to 5.8 in is from 36 to 40 rounds.
test "her own arithmetic matches one that was done by hand" {
  cast_on = each(63, 64, 68, 69, 84, 85)
  rounds = each(35, 36, 40, 41)
  report = Sketch { brim: 2, body: rounds - 2, crown: [] }.report(cast_on, cotton, baby)
  expect (report.verdict is :qualifies(_)) == (69 <= cast_on <= 84 and 36 <= rounds <= 40)
}

test "any crown gets the slow knitter's answer" (
  is_long: Bool,
  crown: Rows,
  is_grafted: Bool,
  cast_on: CastOn,
) {
  top: Top = if is_grafted { :grafted } else { :gathered }
  expect_agreement(Sketch { body: if is_long { 39 } else { 35 }, crown, top }, cast_on)
}

type NearSizes = List<NearSize> where 1 <= it.size <= 3

fn ward_near(sizes: NearSizes, sketch: Sketch, cast_on: Int, ball: Ball) -> Ward {
  Ward {
    bands: List.filled_by(sizes.size, at => sizes[at].band("No. {at}", sketch, cast_on, ball)),
  }
}

test "any pattern, yarn and sizes get her answer" (
  sketch: Sketch,
  cast_on: CastOn,
  ball: Ball,
  sizes: NearSizes,
) {
  expect_agreement(sketch, cast_on, ball, ward_near(sizes, sketch, cast_on, ball))
}

// Most patterns with many rows can't be knitted, so this has just one.
test "one row at any height gets her answer" (
  row: Row,
  plain: Sketch,
  cast_on: CastOn,
  ball: Ball,
  sizes: NearSizes,
) {
  sketch = Sketch { ..plain, lower: [row], crown: [] }
  expect_agreement(sketch, cast_on, ball, ward_near(sizes, sketch, cast_on, ball))
}

// Most patterns never close, so this one narrows to a ninth of its cast-on, or to just a quarter.
// Its body is then a stem, and its crown may widen again, snag or have holes.
test "a hat with any stem gets her answer" (
  drawn: Sketch,
  is_steep: Bool,
  cast_on: CastOn,
  ball: Ball,
  sizes: NearSizes,
  holes: Holes,
) {
  anchor: Anchor = if is_steep { :double_decrease } else { :decrease }
  row = Row { opening: [], anchor, more: [], closing: [] }
  sketch = Sketch { ..drawn, lower: [row, row] }
  even = cast_on.round_up(anchor.takes * anchor.takes)
  ward = Ward { ..ward_near(sizes, sketch, even, ball), rules: Rules { holes } }
  expect_agreement(sketch, each(even, cast_on), ball, ward)
}

// Each row takes off 8 stitches, so it closes on a count below 32, and stays open on any other.
test "a hat whose closing round depends on its cast-on gets her answer" {
  ends: Few = [:double_decrease, :double_decrease]
  row = Row { opening: ends, anchor: :knit, more: [], closing: ends }
  sketch = Sketch { brim: 12, lower: [row, row, row], body: each(1, 20), crown: [] }
  tall = each(Span { low: 2, high: 2.2 }, Span { low: 2.25, high: 5 })
  ward = Ward { bands: [Band { name: "doll", around: Span { low: 4, high: 8 }, tall }] }
  expect_agreement(sketch, each(27..=33), cotton, ward)
}

test "a pattern with right and wrong counts gets her answer" (
  drawn: Sketch,
  meant: CastOn,
  mistyped: CastOn?,
  slips: [Nudge?; 4],
  ball: Ball,
  sizes: NearSizes,
) {
  sketch = drawn.shortened()
  tallies = sketch.tallies(meant, slips)
  cast_on = mistyped else meant
  ward = ward_near(sizes, sketch, meant, ball)
  expect judge(sketch.text(cast_on, tallies), ball, ward)
    == sketch.report(cast_on, ball, ward, tallies)
}

test "any rules get her answer" (
  sketch: Sketch,
  cast_on: CastOn,
  ball: Ball,
  sizes: NearSizes,
  rules: Rules,
) {
  expect_agreement(sketch, cast_on, ball, Ward { ..ward_near(sizes, sketch, cast_on, ball), rules })
}

// In cotton, 1, 2 and 3 yarn-overs stretch to 0.22, 0.44 and 0.66 in.
test "yarn-overs that meet get her answer on each side of a limit" {
  moves: List<Few> = [[], [:lace_before], [:lace_after]]
  row = Row {
    opening: each(moves),
    anchor: each(:lace_before, :lace_after),
    more: each(moves),
    closing: [],
  }

  holes: Holes = each(:no_holes, :up_to(21), :up_to(22), :up_to(65), :up_to(66))
  ward = Ward { ..baby, rules: Rules { holes } }
  expect_agreement(Sketch { body: 35, crown: [row, row] }, 72, cotton, ward)
}

test "a hat that narrows or widens gets her answer on each side of its lowest third" {
  row = Row {
    opening: [],
    anchor: each(:decrease, :increase),
    more: [:purl_two, :purl_two],
    closing: [],
  }

  brim = each(0, 10, 11, 12)
  sketch = Sketch { brim, lower: [row], body: each(35, 36, 37, 38) - brim, crown: [] }
  expect_agreement(sketch, each(72, 80, 84))
}

test "a plain crown gets her answer on each side of the band's edges" {
  rows = [
    Row { opening: [], anchor: :purl_two, more: [:decrease], closing: [] },
    Row { opening: [:knit], anchor: :decrease, more: [], closing: [] },
  ]
  sketch = Sketch { body: each(35, 39), crown: rows[..each(0..=2)] }
  expect_agreement(sketch, each(67, 68, 69, 72, 84, 85))
}

// It doubles, give or take a stitch or two, and may then narrow again.
test "a hat that grows gets her answer on each side of twice its cast-on" {
  opening: Few = each([:knit], [], [:eyelet], [:eyelet, :eyelet])
  rows = [
    Row { opening, anchor: :increase, more: [], closing: [] },
    Row { opening: [], anchor: :decrease, more: [], closing: [] },
  ]
  expect_agreement(Sketch { body: 35, crown: rows[..each(1, 2)] }, each(8, 72))
}

const yarn_text = "contents: 100% cotton\nstitches per inch: 5"
const hospital_text = """
  size baby: 12-16 in around, 5.1-5.8 in tall, stretches to 15 in
  allowed fibers: plant
  forbidden decorations: pompom
  seams: none
  holes: up to 9 in
  """

// Changes one byte of one of the three texts, or cuts it short there.
test "damaged input gets an answer or a complaint" (position: u16, new_byte: u8?) {
  row = Row { opening: [:counted], anchor: :knit, more: [:eyelet], closing: [:decrease] }
  pattern_text = Sketch { body: 39, crown: [row], top: :grafted }.text(72)
  var bytes = concat([pattern_text, "|", yarn_text, "|", hospital_text])
  at = Int(position) % bytes.size
  if new_byte is some(byte) { bytes[at] = byte } else { bytes.truncate(at) }

  joined = bytes.utf8_lossy() + "||"
  texts = joined.split('|').list()
  _ = tasks.isolated(limits: tasks.Limits { cpu: :total(5s), memory: 1 << 28 }, () => {
    {
      pattern = read_pattern(texts[0])
      yarn = read_yarn(texts[1])
      describe_report(pattern, read_hospital(texts[2]).judge(pattern, yarn))
    } catch e {
      e.message
    }
  })
}
