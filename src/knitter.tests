// A slow knitter, who works one stitch at a time and tries every count. She goes by README.md and
// NOTES.md. She writes her answer in the library's types, but calls none of its functions.
import ./advice { Advice, Remedy }
import ./decorations { Decoration }
import ./fibers { Fiber }
import ./hospitals { Report, Verdict }
import ./patterns { Progress, Seam }
import ./policies { Breach }
import ./sizes { Band, Measurements, Span }
import ./vocabulary { Material }
import ./yarns { Inches }

// In `leaves`, an o is a yarn-over and an x is any other stitch.
pub table Move    | text: Str                   | takes: Int | leaves: Str {
  knit            | "k1"                        | 1          | "x"
  purl_two        | "p2"                        | 2          | "xx"
  decrease        | "k2tog"                     | 2          | "x"
  double_decrease | "sk2p"                      | 3          | "x"
  increase        | "kfb"                       | 1          | "xx"
  eyelet          | "yo"                        | 0          | "o"
  lace_before     | "yo, ssk"                   | 2          | "ox"
  lace_after      | "k3tog, yo 2"               | 3          | "xoo"
  counted         | "(ssk, [m1, sl1] x2) twice" | 8          | "xxxxxxxxxx"
}

pub table Top | text: Str               | needs_pairs: Bool | seam: Seam? {
  gathered    | "gather"                | false             | none
  grafted     | "graft"                 | true              | none
  sewn        | "whip stitch"           | false             | :flat
  bound_off   | "three-needle bind-off" | true              | :raised
}

pub type Few = List<Move> where it.size <= 2
pub type Anchor = Move where it is not :eyelet  // A repeat that takes no stitches is refused.
pub data Row { opening: Few, anchor: Anchor, more: Few, closing: Few }
pub type Rows = List<Row> where it.size <= 3
pub type CastOn = Int where 1 <= it <= 120
pub type Brim = Int where 0 <= it <= 12
pub type Body = Int where 1 <= it <= 39

// The brim and the body are plain rounds.
pub data Sketch {
  brim: Brim = 0,
  lower: Rows = [],
  body: Body,
  crown: Rows,
  top: Top = :gathered,
  side_seam: Seam? = none,
  trims: Trims = [],
}

fn Row.repeat(self) -> List<Move> { @more + [@anchor] }
fn written(moves: [Move]) -> Text { moves.map(move => move.text).join(", ") }

fn Row.text(self) -> Text {
  "{written(@opening)} *{written(@repeat())}* {written(@closing)}"
}

// A count that's written after the line that ends with this round.
pub data Tally { round: Int, stitches: Int }

fn tally_after(round: Int, tallies: [Tally]) -> Text {
  tallies.first_where(tally => tally.round == round).map(tally => " ({tally.stitches} sts)") else ""
}

// Each line's first and last rounds, and its work.
pub fn Sketch.lines(self) -> List<(Int, Int, Text)> {
  var lines = List<(Int, Int, Text)>()
  if @brim > 0 { lines.push((1, @brim, "purl")) }
  for at, row in @lower { lines.push((@brim + at + 1, @brim + at + 1, row.text())) }
  top = @brim + @lower.size + @body
  lines.push((top - @body + 1, top, "knit"))
  for at, row in @crown { lines.push((top + at + 1, top + at + 1, row.text())) }
  lines
}

pub fn Sketch.text(self, cast_on: Int, tallies: [Tally] = []) -> Text {
  var text = "cast on: {cast_on}\n"
  for (first, last, moves) in @lines() {
    rounds = if first == last { "round {first}" } else { "rounds {first}-{last}" }
    text.add("{rounds}: {moves}{tally_after(last, tallies)}\n")
  }

  if @side_seam is some(seam) { text.add("seams: {seam.name}\n") }
  text + "finish: {@top.text}\ndecorations: {listed(@trims.map(trim => "{trim.name}"))}"
}

// A plain round is none.
fn Sketch.rounds(self) -> List<Row?> {
  var rounds = List<Row?>()
  rounds.grow_by(@brim, none)
  for row in @lower { rounds.push(row) }
  rounds.grow_by(@body, none)
  for row in @crown { rounds.push(row) }
  rounds
}

// Returns the stitches that she has made, or none if she gets stuck.
fn Row.knit(self, stitches: Int) -> Int? {
  var left = stitches, right = 0
  repeat = @repeat()
  work(@opening, edit left, edit right)
  loop {
    work(repeat, edit left, edit right)
    if left <= @closing.sum(move => move.takes) { break }
  }

  work(@closing, edit left, edit right)
  if left == 0 { right } else { none }
}

fn work(moves: [Move], edit left: Int, edit right: Int) {
  for move in moves {
    left -= move.takes
    right += move.leaves.size
  }
}

pub fn Sketch.knit(self, cast_on: Int, tallies: [Tally] = []) -> Progress {
  var progress = Progress { counts: [cast_on], snag: none }, stitches = cast_on
  for round in @rounds() {
    if round is some(row) {
      stitches = row.knit(stitches) else return Progress { ..progress, snag: :uneven }
    }

    if stitches > 10_000 { return Progress { ..progress, snag: :too_many } }
    progress.counts.push(stitches)
    for tally in tallies {
      if tally.round == progress.counts.size - 1 and tally.stitches != stitches {
        return Progress { ..progress, snag: :miscounted(tally.stitches) }
      }
    }
  }

  if @top.needs_pairs and stitches % 2 == 1 { progress.snag = :odd_finish }
  progress
}

// Some lines get the count that they leave on the cast-on that was `meant`, give or take a stitch.
// A line that the knitting doesn't reach gets any count.
pub fn Sketch.tallies(self, meant: Int, slips: [Nudge?]) -> List<Tally> {
  counts = @knit(meant).counts
  var tallies = List<Tally>()
  for at, (_, round, _) in @lines() {
    slip = slips[at] else continue
    tallies.push(Tally { round, stitches: max((counts.get(round) else meant) + slip, 1) })
  }

  tallies
}

// She knits it once as it's written, to see whether that bears out every count.
pub fn Sketch.bears_out(self, cast_on: Int, tallies: [Tally]) -> Bool {
  counts = @knit(cast_on).counts
  tallies.all(tally => counts.get(tally.round) == tally.stitches)
}

// With at most four lines, it's likelier to come out even.
pub fn Sketch.shortened(self) -> Sketch {
  Sketch { ..self, lower: @lower.first_items(1), crown: @crown.first_items(1) }
}

// She counts rounds until one has closed the hat. If she doesn't get to one, they all count.
fn Sketch.depth(self, cast_on: Int) -> Int {
  quarter = F64(cast_on) / 4.0
  for round, count in @knit(cast_on).counts {
    if F64(count) < quarter { return round }
  }

  @rounds().size
}

// These are in hundredths.
pub type Gauge = Int where 150 <= it <= 1400
pub type Portion = Int where 1 <= it <= 9999
pub type Shrinkage = Int where -2000 <= it <= 5000
pub type Stretch = Int where 0 <= it <= 10_000

// What the main material doesn't make up is `mixed_with` another.
pub data Ball {
  material: Material,
  mixed_with: (Material, Portion)? = none,
  gauge: Gauge,
  round_gauge: Gauge? = none,
  shrinkage: Shrinkage? = none,
  stretch: Stretch? = none,
  spelling: u8 = 0,
}

fn decimal(hundredths: Int) -> Text {
  sign = if hundredths < 0 { "-" } else { "" }
  "{sign}{hundredths.abs() / 100}.{(hundredths.abs() % 100).zero_pad(2)}"
}

fn Ball.shares(self) -> List<(Material, Int)> {
  (other, portion) = @mixed_with else return [(@material, 10_000)]
  [(@material, 10_000 - portion), (other, portion)]
}

pub fn Ball.text(self) -> Text {
  shares =
    @shares().map(((material, portion)) => "{decimal(portion)}% {material.spelled(@spelling)}")
  var text = "contents: {shares.join(", ")}\nstitches per inch: {decimal(@gauge)}"
  if @round_gauge is some(gauge) { text.add("\nrounds per inch: {decimal(gauge)}") }
  if @shrinkage is some(percent) { text.add("\nshrinkage: {decimal(percent)}%") }
  if @stretch is some(percent) { text.add("\nstretch: {decimal(percent)}%") }
  text
}

fn rounded(over: Int, under: Int) -> Int { (2 * over + under) / (2 * under) }

fn Ball.average(self, percent_of: fn(Material) -> Int) -> Int {
  rounded(@shares().sum(((material, portion)) => portion * percent_of(material)), 100)
}

// How much of 10,000 is left by the wash.
fn Ball.kept(self) -> Int {
  10_000 - (@shrinkage else @average(material => material.shrinks))
}

fn Ball.width(self, stitches: Int) -> Inches { Inches.units(rounded(stitches * @kept(), @gauge)) }

fn Ball.stretched(self, stitches: Int) -> Inches {
  pulled = 10_000 + (@stretch else @average(material => material.stretches))
  Inches.units(rounded(stitches * @kept() * pulled, @gauge * 10_000))
}

fn Ball.height(self, rounds: Int) -> Inches {
  rounds_in_three_inches = if @round_gauge is some(gauge) { 3 * gauge } else { 4 * @gauge }
  Inches.units(rounded(3 * rounds * @kept(), rounds_in_three_inches))
}

fn Sketch.measure(self, cast_on: Int, ball: Ball) -> Measurements? {
  progress = @knit(cast_on)
  if progress.snag is not none { return none }

  rounds = @depth(cast_on)
  var fewest = cast_on
  for round, count in progress.counts {
    if count > 2 * cast_on { return none }
    if 3 * round <= rounds { fewest = min(fewest, count) }
  }

  Measurements {
    brim: ball.width(cast_on),
    narrowest: ball.width(fewest),
    stretched: ball.stretched(fewest),
    tall: ball.height(rounds),
  }
}

pub type Fewer = Int where -3 <= it <= 24
pub type More = Int where 0 <= it <= 24
pub type Nudge = Int where -1 <= it <= 1

// A size that's near a given hat's, since one that's drawn at random would seldom fit. Its limits
// are whole stitches and rounds, and then each is nudged by a hundredth of an inch.
pub data NearSize {
  fewer_stitches: Fewer,
  more_stitches: More,
  fewer_rounds: Fewer,
  more_rounds: More,
  head: Fewer?,
  nudge: Nudge,
}

pub fn NearSize.band(self, name: Str, sketch: Sketch, cast_on: Int, ball: Ball) -> Band {
  stitches = max(cast_on - @fewer_stitches, 1)
  rounds = max(sketch.depth(cast_on) - @fewer_rounds, 1)
  nudge = Inches.units(@nudge)
  Band {
    name,
    around: Span {
      low: ball.width(stitches) + nudge,
      high: ball.width(stitches + @more_stitches) + nudge,
    },
    tall: Span {
      low: ball.height(rounds) + nudge,
      high: ball.height(rounds + @more_rounds) + nudge,
    },
    stretches_to: @head.map(fewer => ball.stretched(max(cast_on - fewer, 1)) + nudge),
  }
}

pub type Group = animal | plant | synthetic

// `spelling` picks one of the material's names.
pub type Word = group(Group) | material(Material, spelling: u8)

pub type Words = List<Word> where it.size <= 3
pub type Trims = List<Decoration> where it.size <= 3
pub type Seams = no_seams | flat_seams | any_seams
pub type HoleWidth = Int where 1 <= it <= 900
pub type Holes = no_holes | up_to(HoleWidth) | any_holes

// An allowed list that's none is left out of the text.
pub data Rules {
  allowed_fibers: Words? = none,
  forbidden_fibers: Words = [],
  allowed_trims: Trims? = none,
  forbidden_trims: Trims = [],
  seams: Seams = :any_seams,
  holes: Holes = :any_holes,
}

fn listed(names: [Text]) -> Text {
  if names.is_empty() { "none" } else { names.join(", ") }
}

fn Word.text(self, is_allowed: Bool) -> Text {
  match self {
    :group(group) => "{group.name}"
    :material(material, spelling) => if is_allowed {
      material.main_name()
    } else {
      material.spelled(spelling)
    }
  }
}

fn Word.covers(self, material: Material) -> Bool {
  match self {
    :group(group) => material.group == group.name
    :material(named, _) => named.covers(material)
  }
}

fn Material.spelled(self, spelling: u8) -> Text {
  names = @names()
  names[Int(spelling) % names.size]
}

fn Rules.text(self) -> Text {
  var lines: List<Text> = [
    "forbidden fibers: {listed(@forbidden_fibers.map(word => word.text(false)))}",
    "forbidden decorations: {listed(@forbidden_trims.map(trim => "{trim.name}"))}",
  ]
  if @allowed_fibers is some(words) {
    lines.push("allowed fibers: {listed(words.map(word => word.text(true)))}")
  }

  if @allowed_trims is some(trims) {
    lines.push("allowed decorations: {listed(trims.map(trim => "{trim.name}"))}")
  }

  lines.push(match @seams {
    :no_seams => "seams: none"
    :flat_seams => "seams: flat"
    :any_seams => "seams: any"
  })

  lines.push(match @holes {
    :no_holes => "holes: none"
    :up_to(width) => "holes: up to {decimal(width)} in"
    :any_holes => "holes: any"
  })

  lines.join("\n")
}

// She knits a swatch with three of each repeat, and looks for ever longer runs of yarn-overs.
fn Sketch.widest_hole(self) -> (Int, Int)? {
  var swatch = "", widest: (Int, Int)? = none, yarn_overs = 0
  for at, round in @rounds() {
    moves: List<Move> = match round {
      some(row) => row.opening + row.repeat() + row.repeat() + row.repeat() + row.closing
      none => [:knit]
    }

    for move in moves { swatch.add(move.leaves) }
    while swatch.contains("o".repeat(yarn_overs + 1)) {
      yarn_overs += 1
      widest = (at + 1, yarn_overs)
    }
  }

  widest
}

fn Rules.breaches(self, sketch: Sketch, ball: Ball) -> List<Breach> {
  var found = List<Breach>()
  for material in Material.all {
    is_banned = @forbidden_fibers.any(word => word.covers(material))
      or (@allowed_fibers is some(words) and not words.any(word => word.covers(material)))
    if is_banned and ball.shares().any(share => share.0 == material) {
      found.push(:fiber(Fiber.from_name(material.name) else panic("each material is a fiber")))
    }
  }

  for trim in Decoration.all {
    is_banned =
      @forbidden_trims.has(trim) or (@allowed_trims is some(trims) and not trims.has(trim))
    if is_banned and sketch.trims.has(trim) { found.push(:decoration(trim)) }
  }

  seams = [sketch.top.seam, sketch.side_seam]
  if seams.has(:flat) and @seams is :no_seams { found.push(:seam(:flat)) }
  if seams.has(:raised) and @seams is not :any_seams { found.push(:seam(:raised)) }
  if sketch.widest_hole() is some((round, yarn_overs)) {
    width = ball.stretched(yarn_overs)
    if @holes is :no_holes or (@holes is :up_to(limit) and width.units > limit) {
      found.push(:hole(round, width))
    }
  }

  found
}

// A hospital.
pub data Ward { bands: List<Band>, rules: Rules = Rules {} }

pub fn Ward.text(self) -> Text {
  var text = ""
  for band in @bands {
    text.add("size {band.name}: {band.around.low}-{band.around.high} in around")
    text.add(", {band.tall.low}-{band.tall.high} in tall")
    if band.stretches_to is some(head) { text.add(", stretches to {head} in") }
    text.add("\n")
  }

  text + @rules.text()
}

fn is_within(length: Inches, span: Span) -> Bool { span.low <= length <= span.high }

fn fits(measured: Measurements?, band: Band) -> Bool {
  hat = measured else return false
  is_within(hat.brim, band.around)
    and is_within(hat.narrowest, band.around)
    and is_within(hat.tall, band.tall)
    and hat.stretched >= (band.stretches_to else 0)
}

// No size in these tests takes more than 200 stitches or rounds.
fn nearest(start: Int, will_do: fn(Int) -> Bool) -> Int? {
  counts = List.filled_by(200, at => at + 1).filter(count => will_do(count))
  counts.min_by(count => ((count - start).abs(), -count))
}

fn Sketch.remedy(self, cast_on: Int, ball: Ball, band: Band) -> Remedy? {
  if nearest(cast_on, count => fits(@measure(count, ball), band)) is some(count) {
    return :cast_on(count)
  }

  // She can't tell its height if she's stuck before she has knitted all the rounds that count.
  rounds = @depth(cast_on)
  if @knit(cast_on).counts.get(rounds) is none { return none }
  if is_within(ball.height(rounds), band.tall) { return none }
  better = try nearest(rounds, count => is_within(ball.height(count), band.tall))
  if @rounds()[rounds..].is_empty() { :rounds(better) } else { :close_at(better) }
}

pub fn Sketch.report(self, cast_on: Int, ball: Ball, ward: Ward, tallies: [Tally] = []) -> Report {
  are_right = @bears_out(cast_on, tallies)
  measurements = if are_right { @measure(cast_on, ball) } else { none }
  fitting = ward.bands.filter(band => fits(measurements, band))
  breaches = ward.rules.breaches(self, ball)
  verdict: Verdict = if not breaches.is_empty() {
    :refused(breaches)
  } else if not are_right {
    :miscounted
  } else if fitting.is_empty() {
    :misfit(ward.bands.map(band => Advice { band, remedy: @remedy(cast_on, ball, band) }))
  } else {
    :qualifies(fitting)
  }

  Report { progress: @knit(cast_on, tallies), measurements, verdict }
}
