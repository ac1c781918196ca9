fn form_of(text: Str) -> Form { Form(text, ["cast on", "finish"], labeled: ["size"]) }
fn cast_on(text: Str) -> Count { form_of(text).required("cast on", read_count) }

fn complaint(text: Str) -> Text {
  _ = cast_on(text) catch e { return "{e}" }
  "no complaint"
}

test "comments, blank lines, capitals and odd spaces make no difference" {
  expect cast_on("\u{feff}# A hat\r\n\r\n  Cast\u{a0} On :\t64 \r\n") == 64
}

test "a label keeps its capitals" {
  expect form_of("Size NICU small: 9–10 IN").labeled()
    == [Entry { line: 1, key: "size", label: "NICU small", value: "9-10 in" }]
}

test "a line is never skipped or guessed at" {
  expect complaint("") == "there's no 'cast on:' line"
  expect complaint("\ncast on 64") == "line 2: expected 'name: value'"
  expect complaint("cast on:") == "line 1: there's nothing after the colon"
  expect complaint("cast on: 64\ncast on: 64") == "line 2: 'cast on' is given twice"
  expect complaint("size: 3") == "line 1: 'size' isn't one of 'cast on', 'finish', 'size ...'"
}

const line_breaks: List<Text> = ["\r", "\u{b}", "\u{c}", "\u{85}", "\u{2028}", "\u{2029}"]

test "a comment can't swallow what an editor shows as the next line" {
  expect complaint("cast on: 64\n# The top{each(line_breaks)}finish: graft")
    == "line 2: the comment runs into the next line, so retype the line break after it"
}

test "an odd line break that hides nothing is let be" {
  line_break = each(line_breaks)
  expect cast_on("# A hat{line_break} # for May{line_break}\ncast on:{line_break}64") == 64
}

test "a count is a whole number within the limit" {
  expect cast_on("cast on: 10000") == 10_000
  bad = each("0", "-4", "6.5", "10001", "99999999999999999999999", "many")
  expect complaint("cast on: {bad}")
    == "line 1: expected a whole number from 1 to 10,000, but found '{bad}'"
}

expect range_ends("3 - 8") == ("3", "8")
expect range_ends("3") == ("3", "3")
expect name_key(each("Pom-Pom", "pom pom", "pom_pom")) == "pompom"
