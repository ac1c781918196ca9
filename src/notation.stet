// Reads one round as knitters write it, such as `k1, *k6, k2tog; repeat from * to last st, k1`.
import scan { Scanner }
import ./forms { Mistake, mistake, read_count }
import ./rounds { Count, Round, Run, Stitch, max_count }

const letters = ascii_set("abcdefghijklmnopqrstuvwxyz")
const digits = ascii_set("0123456789")
const word_bytes = ascii_set("abcdefghijklmnopqrstuvwxyz0123456789")
const stitch_words: [Str] = ["stitches", "stitch", "sts", "st"]

// A piece of a round. A `repeat` goes on for as long as there are stitches, and may say how many it
// leaves for the rest of the round.
type Piece = fixed(List<Stitch>) | repeat(stitches: List<Stitch>, leaves: Int?)

fn Piece.size(self) -> Size {
  match self {
    :fixed(stitches) | :repeat(stitches, _) => stitches.size
  }
}

// Splits `*k6, k2tog* (56 sts)` into its work and its count. Brackets that hold anything else stay
// with the work. `text` is in lower case.
pub fn cut_count(text: Str) -> (Str, Count?) fails Mistake {
  (before, some(inside)) = cut_brackets(text.trim_suffix(".").trim()) else return (text, none)
  var input = scan.new(inside)
  number = input.eat_word(digits)
  if number.is_empty() or not eat_any(edit input, stitch_words) or not input.rest.is_blank() {
    return (text, none)
  }

  work = if text.ends_with(".") { before.trim() } else { before.trim().trim_suffix(".").trim() }
  if work.ends_with(".") { fail mistake("only one full stop can go with a count") }
  (work, read_count(number))
}

// What comes before the brackets that end `text`, and what's inside them.
fn cut_brackets(text: Str) -> (Str, Str?) {
  if text.strip_suffix(")") is some(rest) { return rest.cut_last('(') }
  if text.strip_suffix("]") is some(rest) { return rest.cut_last('[') }
  (text, none)
}

// `text` is in lower case.
pub fn read_round(text: Str) -> Round fails Mistake {
  whole = text.trim_suffix(".")
  if whole is "knit" | "purl" | "k" | "p" { return read_round("{whole} to end") }

  var input = scan.new(whole), pieces = List<Piece>(), size = 0
  while input.skip_to_token() is not none {
    piece = read_piece(edit input) catch TooDeep {} { fail mistake("the brackets go too deep") }
    size += piece.size()
    check_size(size)
    pieces.push(piece)
    skip_separator(edit input)
  }

  assemble(pieces)
}

fn assemble(pieces: [Piece]) -> Round {
  if pieces.is_empty() { fail mistake("the round has no stitches") }

  var opening = List<Stitch>(), repeat = List<Stitch>(), closing = List<Stitch>()
  var stated_rest: Int? = none
  for piece in pieces {
    match piece {
      :fixed(stitches) if repeat.is_empty() => opening.extend(stitches)
      :fixed(stitches) => closing.extend(stitches)
      :repeat(stitches, leaves) => {
        if not repeat.is_empty() { fail mistake("only one repeat in a round can go uncounted") }
        if stitches.all(stitch => stitch.uses == 0) { fail mistake("the repeat would never end") }
        repeat = stitches
        stated_rest = leaves
      }
    }
  }

  round = Round { opening: Run(opening), repeat: Run(repeat), closing: Run(closing) }
  if repeat.is_empty() and round.fixed_uses() == 0 {
    fail mistake("the round uses none of the stitches before it")
  }

  if stated_rest is some(rest) and rest != round.closing.uses {
    left = rest.with_noun("stitch", "stitches")
    fail mistake("the repeat leaves {left}, but the rest of the round uses {round.closing.uses}")
  }

  round
}

fn read_piece(edit input: Scanner) -> Piece fails Mistake | TooDeep {
  // Keeps a line of opening brackets from overflowing the stack. That's 100, and a stitch in them.
  max_depth 101

  if input.eat_token("*") {
    stitches = read_until(edit input, eat_repeat_end)
    return :repeat(stitches, read_extent(edit input))
  }

  for (open, close) in [("(", ")"), ("[", "]")] {
    if input.eat_token(open) {
      group = read_until(edit input, (edit rest) => rest.eat_token(close))
      if read_extent(edit input) is some(leaves) { return :repeat(group, leaves) }
      return :fixed(repeated(group, read_times(edit input)))
    }
  }

  read_stitches(edit input)
}

// Reads the stitches inside brackets or stars.
fn read_until(edit input: Scanner, eat_end: fn(edit Scanner) -> Bool) -> List<Stitch> {
  var stitches = List<Stitch>()
  while not eat_end(edit input) {
    if input.skip_to_token() is none { fail mistake("a bracket or a * is never closed") }
    :fixed(more) = read_piece(edit input) else fail mistake("a repeat in another needs a count")
    add(edit stitches, more)
    skip_separator(edit input)
  }

  if stitches.is_empty() { fail mistake("a repeat has no stitches") }
  stitches
}

fn eat_repeat_end(edit input: Scanner) -> Bool {
  input.eat_token("*") or eat_any(edit input, ["repeat from *", "rep from *"])
}

// Reads `k2tog`, `k6`, `knit 6` or `knit to end`.
fn read_stitches(edit input: Scanner) -> Piece {
  start = copy input
  if stitch_named(input.eat_word(word_bytes)) is some(stitch) and stitch is not :k | :p {
    return :fixed(repeated([stitch], read_number(edit input) else 1))
  }

  input = start
  stitch = stitch_named(input.eat_word(letters)) else fail expected("a stitch", start)
  if stitch is not :k | :p | :sl { fail expected("a stitch", start) }
  if read_extent(edit input) is some(leaves) { return :repeat([stitch], leaves) }

  // A bare `k` among other stitches might mean one of them, or all that are left.
  count = read_number(edit input) else fail expected("a count, or 'to end'", input)
  if input.peek_byte() is some(next) and next.is_letter() { fail expected("a stitch", start) }
  :fixed(repeated([stitch], count))
}

fn stitch_named(word: Str) -> Stitch? {
  match word {
    "knit" => :k
    "purl" => :p
    "slip" => :sl
    else => Stitch.from_name(word)
  }
}

// Reads how far a repeat goes, and returns the number of stitches that it stops short by.
fn read_extent(edit input: Scanner) -> Int? {
  if eat_any(edit input, ["to end of round", "to end", "around"]) { return 0 }
  if not eat_any(edit input, ["to last"]) { return none }

  count = read_number(edit input) else 1
  if not eat_any(edit input, stitch_words) { fail expected("'sts'", input) }
  count
}

// Reads `4 times`, `x4` or `twice`.
fn read_times(edit input: Scanner) -> Count {
  if eat_any(edit input, ["twice"]) { return 2 }

  start = copy input
  has_x = input.eat_token("x")
  if read_number(edit input) is some(times) and (has_x or eat_any(edit input, ["times"])) {
    return times
  }

  fail expected("a count such as '4 times', or 'to end'", start)
}

fn read_number(edit input: Scanner) -> Count? {
  number = input.eat_word(digits)
  if number.is_empty() { none } else { read_count(number) }
}

fn eat_any(edit input: Scanner, phrases: [Str]) -> Bool {
  for phrase in phrases {
    if input.eat_keyword(phrase, letters) { return true }
  }

  false
}

fn skip_separator(edit input: Scanner) { _ = input.eat_token(",") or input.eat_token(";") }

fn repeated(stitches: [Stitch], times: Count) -> List<Stitch> {
  var all = List<Stitch>()
  for _ in 0..times { add(edit all, stitches) }
  all
}

fn add(edit stitches: List<Stitch>, more: [Stitch]) {
  check_size(stitches.size + more.size)
  stitches.extend(more)
}

// This is called as a round is written out, so that a long line can't fill the memory first.
fn check_size(stitches: Int) {
  if stitches > max_count {
    fail mistake("the round has more than {max_count.with_commas()} stitches")
  }
}

fn expected(what: Str, at: Scanner) -> Mistake {
  rest = at.rest.trim()
  mistake(
    if rest.is_empty() { "expected {what} at the end" } else { "expected {what} at '{rest}'" }
  )
}
