// Writes a change into a knitter's own file, and leaves all else as she typed it.
import ./changes { Change }
import ./pattern_form { Draft }

// A first line that begins with this is an earlier note.
pub const note_start = "# Resized for "

const digits = ascii_set("0123456789")

// `note` is one line, with no ending.
pub fn rewrite(draft: Draft, change: Change, note: Str) -> Text {
  // A byte-order mark is only read at the very start, so it can't follow the note.
  (marks, text) = cut_marks(draft.text)

  // Any CR stays on the end of its line.
  var typed: List<Text> = text.split('\n').map(line => copy line)
  cast_on_at = draft.cast_on_line - 1
  typed[cast_on_at] = with_numbers(typed[cast_on_at], _ => change.cast_on)

  if change.growth is some(growth) {
    for line in draft.lines {
      // Unless the line repeats other rounds, the numbers after its colon count stitches.
      old_line = typed[line.number - 1]
      end = if line.repeats is none { old_line.find_or_end(':') } else { old_line.size }
      renumbered = with_numbers(old_line[..end], round => growth.body.renumber(round, growth.gain))
      typed[line.number - 1] = renumbered + old_line[end..]
    }
  }

  ending = if typed[0].ends_with("\r") { "\r\n" } else { "\n" }
  if typed[0].starts_with(note_start) { typed.remove(0) }
  "{marks}{note}{ending}{typed.join("\n")}"
}

fn cut_marks(text: Str) -> (Str, Str) {
  var rest = text
  while rest.strip_prefix("\u{feff}") is some(after) { rest = after }
  (text[..text.size - rest.size], rest)
}

// Passes each number through `change`. One that stays the same keeps any leading zeros.
fn with_numbers(text: Str, change: fn(Int) -> Int) -> Text {
  var changed = "", rest = text
  while rest.find_in(digits) is some(start) {
    end = rest.bytes.skip(start, digits)
    number = rest[start..end].to_int() else panic("each number was read as a count")
    new_number = change(number)
    changed.add(if new_number == number { rest[..end] } else { "{rest[..start]}{new_number}" })
    rest = rest[end..]
  }

  changed + rest
}
