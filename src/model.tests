// Compares the library with a slow knitter, who works one stitch at a time. She shares no code with
// the library, which gets her pattern as text.
import tasks
import ./hospital_form { read_hospital }
import ./hospitals { Report }
import ./pattern_form { read_pattern }
import ./wording { describe_report }
import ./yarn_form { read_yarn }

table Move        | text: Str                   | takes: Int | gives: Int {
  knit            | "k1"                        | 1          | 1
  purl_two        | "p2"                        | 2          | 2
  decrease        | "k2tog"                     | 2          | 1
  double_decrease | "sk2p"                      | 3          | 1
  increase        | "kfb"                       | 1          | 2
  eyelet          | "yo"                        | 0          | 1
  counted         | "(ssk, [m1, sl1] x2) twice" | 8          | 10
}

type Few = List<Move> where it.size <= 2
type Anchor = Move where it is not :eyelet  // A repeat that takes no stitches is refused.
data Row { opening: Few, anchor: Anchor, more: Few, closing: Few }
type Rows = List<Row> where it.size <= 3
type CastOn = Int where 1 <= it <= 120

// Plain rounds, and then the rows.
data Sketch { is_long: Bool, rows: Rows, is_grafted: Bool }

fn Sketch.plain_rounds(self) -> Int {
  if @is_long { 39 } else { 35 }
}

fn Row.repeat(self) -> List<Move> { @more + [@anchor] }
fn written(moves: [Move]) -> Text { moves.map(move => move.text).join(", ") }

fn Sketch.text(self, cast_on: Int) -> Text {
  var text = "cast on: {cast_on}\nrounds 1-{@plain_rounds()}: knit\n"
  for at, row in @rows {
    text.add("round {@plain_rounds() + at + 1}: ")
    text.add("{written(row.opening)} *{written(row.repeat())}* {written(row.closing)}\n")
  }

  text + "finish: {if @is_grafted { "graft" } else { "gather" }}\ndecorations: none"
}

// The stitches that are left at the top, and the most that were ever on her needles between rounds.
data Knitted { top: Int, most: Int }

// Returns none if she gets stuck.
fn Sketch.knit(self, cast_on: Int) -> Knitted? {
  var left = cast_on, most = cast_on
  for row in @rows {
    var right = 0
    work(row.opening, edit left, edit right)
    loop {
      work(row.repeat(), edit left, edit right)
      if left <= row.closing.sum(move => move.takes) { break }
    }

    work(row.closing, edit left, edit right)
    if left != 0 { return none }
    left = right
    most = max(most, left)
  }

  if @is_grafted and left % 2 == 1 { none } else { Knitted { top: left, most } }
}

fn work(moves: [Move], edit left: Int, edit right: Int) {
  for move in moves {
    left -= move.takes
    right += move.gives
  }
}

// At 5 stitches an inch, less 5% in the wash, 12 to 16 in is from 64 to 84 stitches. At 15% more,
// 15 in takes 69. A round is 0.1425 in tall, so 5.1 to 5.8 in is from 36 to 40 rounds.
const yarn_text = "contents: 100% cotton\nstitches per inch: 5"
const hospital_text = """
  size baby: 12-16 in around, 5.1-5.8 in tall, stretches to 15 in
  allowed fibers: plant
  forbidden decorations: pompom
  seams: none
  holes: up to 9 in
  """

fn Sketch.fits(self, cast_on: Int) -> Bool {
  69 <= cast_on <= 84
    and 36 <= @plain_rounds() + @rows.size <= 40
    and @knit(cast_on) is some(knitted)
    and knitted.most <= 2 * cast_on
}

fn judge(pattern_text: Str) -> Report {
  read_hospital(hospital_text).judge(read_pattern(pattern_text), read_yarn(yarn_text))
}

fn expect_agreement(sketch: Sketch, cast_on: Int) {
  report = judge(sketch.text(cast_on))
  top: Int? = if report.progress.snag is none { report.progress.stitches_left() } else { none }
  expect top == sketch.knit(cast_on)?.top
  if sketch.fits(cast_on) {
    expect report.verdict is :qualifies([_])
    return
  }

  :misfit([advice]) = report.verdict else panic("it should be a misfit")
  fitting = List.filled_by(200, at => at + 1).filter(count => sketch.fits(count))
  suggested: Int? = if advice.remedy is some(:cast_on(count)) { count } else { none }
  expect suggested == fitting.min_by(count => ((count - cast_on).abs(), -count))
}

test "any pattern gets the slow knitter's answer" (sketch: Sketch, cast_on: CastOn) {
  expect_agreement(sketch, cast_on)
}

test "a plain crown gets her answer on each side of the band's edges" {
  rows = [
    Row { opening: [], anchor: :purl_two, more: [:decrease], closing: [] },
    Row { opening: [:knit], anchor: :decrease, more: [], closing: [] },
  ]
  sketch = Sketch { is_long: each(false, true), rows: rows[..each(0..=2)], is_grafted: false }
  expect_agreement(sketch, each(67, 68, 69, 72, 84, 85))
}

// It doubles, give or take a stitch or two, and may then narrow again.
test "a hat that grows gets her answer on each side of twice its cast-on" {
  opening: Few = each([:knit], [], [:eyelet], [:eyelet, :eyelet])
  rows = [
    Row { opening, anchor: :increase, more: [], closing: [] },
    Row { opening: [], anchor: :decrease, more: [], closing: [] },
  ]
  sketch = Sketch { is_long: false, rows: rows[..each(1, 2)], is_grafted: false }
  expect_agreement(sketch, each(8, 72))
}

// Changes one byte of one of the three texts, or cuts it short there.
test "damaged input gets an answer or a complaint" (position: u16, new_byte: u8?) {
  row = Row { opening: [:counted], anchor: :knit, more: [:eyelet], closing: [:decrease] }
  pattern_text = Sketch { is_long: true, rows: [row], is_grafted: true }.text(72)
  var bytes = concat([pattern_text, "|", yarn_text, "|", hospital_text])
  at = Int(position) % bytes.size
  if new_byte is some(byte) { bytes[at] = byte } else { bytes.truncate(at) }

  joined = bytes.utf8_lossy() + "||"
  texts = joined.split('|').list()
  _ = tasks.isolated(limits: tasks.Limits { cpu: :total(5s), memory: 1 << 28 }, () => {
    {
      pattern = read_pattern(texts[0])
      yarn = read_yarn(texts[1])
      describe_report(pattern, read_hospital(texts[2]).judge(pattern, yarn))
    } catch e {
      e.message
    }
  })
}
