// Writes a change into a knitter's own file, and leaves all else as she typed it.
import ./changes { Change }
import ./lines { Line }
import ./pattern_form { Draft }
import ./rounds { Count }
import ./wording { is_note }

const digits = ascii_set("0123456789")

// `note` is one line, with no ending. The changed pattern has to be one that can be knitted.
pub fn rewrite(draft: Draft, change: Change, note: Str) -> Text {
  // A byte-order mark is only read at the very start, so it can't follow the note.
  (marks, text) = cut_marks(draft.text)

  // Any CR stays on the end of its line.
  var typed: List<Text> = text.split('\n').map(line => copy line)
  cast_on_at = draft.cast_on_line - 1
  typed[cast_on_at] = with_new_cast_on(typed[cast_on_at], change)

  counts = change.apply(draft.pattern).follow().counts
  for line in draft.lines {
    whole: Str = typed[line.number - 1]
    (work, count) = if line.count is none { (whole, "") } else { cut_before_last_number(whole) }
    typed[line.number - 1] =
      with_new_rounds(work, line, change) + with_new_count(count, line, change, counts)
  }

  with_note(typed, "{marks}{note}")
}

fn with_new_cast_on(typed: Str, change: Change) -> Text { with_numbers(typed, _ => change.cast_on) }

// `work` is a line of rounds as it was typed, up to its count.
fn with_new_rounds(work: Str, line: Line, change: Change) -> Text {
  // Unless the line repeats other rounds, the numbers after its colon count stitches.
  end = if line.repeats is none { work.find_or_end(':') } else { work.size }
  with_numbers(work[..end], round => change.renumber(round)) + work[end..]
}

// `counts` are what the changed pattern's rounds leave.
fn with_new_count(count: Str, line: Line, change: Change, counts: [Count]) -> Text {
  with_numbers(count, _ => counts[change.renumber(line.rounds.last)])
}

// Joins the lines below the note, and leaves out any earlier one.
fn with_note(typed: [Text], note: Str) -> Text {
  ending = if typed[0].ends_with("\r") { "\r\n" } else { "\n" }
  var text = "{note}{ending}"
  for at, line in typed {
    if is_note(line, is_first: at == 0) { continue }
    text.add(line)
    if at < typed.size - 1 { text.push('\n') }
  }

  text
}

fn cut_before_last_number(text: Str) -> (Str, Str) {
  var start = text.bytes.find_last_where(byte => digits.has(byte)) else panic("there's a number")
  while start > 0 and digits.has(text[start - 1]) { start -= 1 }
  (text[..start], text[start..])
}

fn cut_marks(text: Str) -> (Str, Str) {
  var rest = text
  while rest.strip_prefix("\u{feff}") is some(after) { rest = after }
  (text[..text.size - rest.size], rest)
}

// Passes each number through `change`. One that stays the same keeps any leading zeros.
fn with_numbers(text: Str, change: fn(Int) -> Int) -> Text {
  var changed = "", rest = text
  while rest.find_in(digits) is some(start) {
    end = rest.bytes.skip(start, digits)
    number = rest[start..end].to_int() else panic("each number was read as a count")
    new_number = change(number)
    changed.add(if new_number == number { rest[..end] } else { "{rest[..start]}{new_number}" })
    rest = rest[end..]
  }

  changed + rest
}
