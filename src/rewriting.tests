import ./bodies { Body }
import ./changes { Growth }
import ./pattern_form { read_draft, read_pattern }
import ./rounds { Count }

const note = "# Resized for a doll."
const ending = "finish: gather\ndecorations: none"

// The text has to read back as the changed pattern.
fn rewritten(text: Str, change: Change) -> Text {
  draft = read_draft(text)
  new_text = rewrite(draft, change, note)
  saved = read_pattern(new_text)
  expect saved.has_right_counts() and saved.without_counts() == change.apply(draft.pattern)
  new_text
}

fn grown(first: Count, last: Count, gain: Int) -> Change {
  Change { cast_on: 8, growth: Growth { body: Body { first, last, turn: 1 }, gain } }
}

test "a new cast-on changes no other number, wherever its line is" {
  expect rewritten("# 64 sts\nrounds 1-64: k64\n Cast  On :\t64 \n{ending}", Change { cast_on: 8 })
    == "{note}\n# 64 sts\nrounds 1-64: k64\n Cast  On :\t8 \n{ending}"
}

test "the rounds after the body are renumbered, and so are repeats of them" {
  text = """
    cast on: 8
    rounds 1-2: k8
    rounds 3-8: (k1, p1) 4 times
    # From round 9
    round 9: k8
    Rounds\u{a0}10 – 11 : *k2, p2*
    rounds 12-14: Repeat rounds 9–11.
    round 15: repeat round 2
    round 16:repeat  ROUND 14
    {ending}
    """
  expected = """
    {note}
    cast on: 8
    rounds 1-2: k8
    rounds 3-98: (k1, p1) 4 times
    # From round 9
    round 99: k8
    Rounds\u{a0}100 – 101 : *k2, p2*
    rounds 102-104: Repeat rounds 99–101.
    round 105: repeat round 2
    round 106:repeat  ROUND 104
    {ending}
    """
  expect rewritten(text, grown(3, 8, 90)) == expected
}

test "each count is worked out afresh, and isn't taken for a round" {
  text = """
    cast on: 16
    rounds 1-4: [k2] to end. [16 STS]
    round 5: (k2, k2tog) around ( 12 stitches ).
    rounds 6-7: repeat round 1(012 sts)
    round 8: *k2, p1*
    rounds 9-10: repeat round 8 [12 st]
    {ending}
    """
  expected = """
    {note}
    cast on: 8
    rounds 1-4: [k2] to end. [8 STS]
    round 5: (k2, k2tog) around ( 6 stitches ).
    rounds 6-97: repeat round 1(6 sts)
    round 98: *k2, p1*
    rounds 99-100: repeat round 98 [6 st]
    {ending}
    """
  expect rewritten(text, grown(6, 7, 90)) == expected
  expect rewritten(text, Change { cast_on: 16 }) == "{note}\n{text}"
}

test "only a number that changes loses its leading zeros" {
  expect rewritten("cast on: 08\nrounds 01-09: knit\nround 10: purl\n{ending}", grown(1, 9, -7))
    == "{note}\ncast on: 08\nrounds 01-2: knit\nround 3: purl\n{ending}"
}

const plain = "cast on: 8\nround 1: knit\n{ending}\n"

test "a note without measurements is replaced only if it's the first line" {
  same = Change { cast_on: 8 }
  expect rewritten("# Resized for a bear.\n{plain}", same) == "{note}\n{plain}"

  kept = each("\n# Resized for a bear.", " # Resized for a bear.", "# resized for a bear.", "#")
  expect rewritten("{kept}\n{plain}", same) == "{note}\n{kept}\n{plain}"
}

test "a comment isn't taken for the first line because the note above it is dropped" {
  earlier = "# Resized for a bear. Washed, it's about 9 in around."
  expect rewritten("{earlier}\n# Resized for a bear.\n{plain}{earlier}", Change { cast_on: 8 })
    == "{note}\n# Resized for a bear.\n{plain}"
}

test "a file keeps its line endings, and any byte-order mark stays at its start" {
  marks = each("", "\u{feff}", "\u{feff}\u{feff}")
  earlier = each("", "# Resized for a bear.\r\n")
  text = plain.replace("\n", "\r\n")
  expect rewritten("{marks}{earlier}{text}", Change { cast_on: 12 })
    == "{marks}{note}\r\n{text.replace("8", "12")}"
}
