// The `name: value` lines that patterns, yarns and hospitals' rules are all written in.
import unicode
import ./rounds { Count, max_count }

// What's wrong with a form, in words for whoever wrote it.
pub data Mistake { message: Text, line: Int? = none }

pub Mistake is Shown {
  fn text(self) -> Text {
    if @line is some(line) { "line {line}: {@message}" } else { @message }
  }
}

pub fn mistake(message: Str) -> Mistake { Mistake { message } }

// One line. In `Size Newborn: 12-13 in`, the key is "size" and the label is "Newborn". The key and
// the value are in lower case.
pub data Entry { line: Int, key: Text, label: Text, value: Text }

// Reads the entry's value, and puts its line number on any mistake.
pub fn Entry.read<T: Owned>(self, reader: fn(Str) -> T fails Mistake) -> T {
  reader(@value) catch e { fail Mistake { ..e, line: @line } }
}

pub type Form { entries: List<Entry> }

pub spec fn Form.value(self, key: Str) -> Text? {
  @entries.first_where(entry => entry.label.is_empty() and entry.key == key)?.value
}

spec fn has_entry(entries: [Entry], key: Str, value: Str) -> Bool {
  any entry in entries {
    entry.label.is_empty() and entry.key == key and entry.value == value
  }
}

// There's never a second line that a reader could miss.
spec fn has_one_value_each(entries: [Entry]) -> Bool {
  every one in entries {
    every other in entries {
      if one.label.is_empty() and other.label.is_empty() and one.key == other.key {
        one.value == other.value
      }
    }
  }
}

// Whether one of the lines is `key: value`, apart from its capitals and the spaces around each.
pub spec fn says(lines: [Text], key: Str, value: Str) -> Bool {
  any line in lines {
    not line.starts_with("#")
      and line.cut(':') is (head, some(tail))
      and head.trim().lower_ascii() == key
      and tail.trim().lower_ascii() == value
  }
}

// Each of `keys` may appear once. Those in `labeled` take a label, and may appear many times.
pub fn Form.new(text: Str, keys: [Str], labeled: [Str] = []) -> Form {
  // No line with one of `keys` is lost, and none is made up.
  claim if succeeds {
    every key in keys {
      every value: Str {
        (result.value(key) is some(found) and found == value) == says(tidy_lines(text), key, value)
      }
    }
  }

  var entries = List<Entry>()
  typed = typed_lines(text)
  lines = tidy_lines(text)
  for index, line in lines {
    invariant has_one_value_each(entries)
    invariant every key in keys {
      every value: Str {
        has_entry(entries, key, value) == says(lines[..index], key, value)
      }
    }

    if is_skipped(line) {
      if hides_a_line(typed[index]) {
        message = "the comment runs into the next line, so retype the line break after it"
        fail Mistake { line: index + 1, message }
      }

      continue
    }

    entry = read_entry(index + 1, line, keys, labeled)
    if entry.label.is_empty() and entries.any(other => other.key == entry.key) {
      fail Mistake { line: entry.line, message: "'{entry.key}' is given twice" }
    }

    entries.push(entry)
  }

  Form { entries }
}

fn typed_lines(text: Str) -> List<Str> { text.trim_prefix("\u{feff}").lines() }

// The lines, each with plain dashes and with single spaces between its words.
pub fn tidy_lines(text: Str) -> List<Text> { typed_lines(text).map(tidy) }

fn is_skipped(line: Str) -> Bool { line.is_empty() or line.starts_with("#") }

// Editors show each of these as the end of a line, though `lines` doesn't split at them.
fn hides_a_line(comment: Str) -> Bool {
  var shown: Text = comment
  for line_break in ["\r", "\u{b}", "\u{c}", "\u{85}", "\u{2028}", "\u{2029}"] {
    shown = shown.replace(line_break, "\n")
  }

  shown.lines().any(line => not is_skipped(tidy(line)))
}

// Text that's pasted from a document often has odd spaces and dashes.
pub fn tidy(line: Str) -> Text { unicode.words(line).join(" ").replace("–", "-") }

fn read_entry(line: Int, text: Str, keys: [Str], labeled: [Str]) -> Entry {
  claim if succeeds {
    text.cut(':') is (head, some(tail))
      and result.value == tail.trim().lower_ascii()
      and result.label.is_empty() == keys.has(head.trim().lower_ascii())
      and if result.label.is_empty() {
        result.key == head.trim().lower_ascii()
      } else {
        labeled.has(result.key)
      }
  }

  (head, some(tail)) = text.cut(':') else fail Mistake { line, message: "expected 'name: value'" }
  name = head.trim()
  key = name.lower_ascii()
  value = tail.trim().lower_ascii()
  if value.is_empty() {
    fail Mistake { line, message: "there's nothing after the colon" }
  }

  if keys.has(key) { return Entry { line, key, label: "", value } }

  if name.cut(' ') is (word, some(label)) and labeled.has(word.lower_ascii()) {
    return Entry { line, key: word.lower_ascii(), label, value }
  }

  known = keys.map(each => "'{each}'") + labeled.map(each => "'{each} ...'")
  fail Mistake { line, message: "'{name}' isn't one of {known.join(", ")}" }
}

pub fn Form.optional<T: Owned>(self, key: Str, reader: fn(Str) -> T fails Mistake) -> T? {
  entry = try @entries.first_where(entry => entry.label.is_empty() and entry.key == key)
  entry.read(reader)
}

pub fn Form.required<T: Owned>(self, key: Str, reader: fn(Str) -> T fails Mistake) -> T {
  @optional(key, reader) else fail mistake("there's no '{key}:' line")
}

// The number of the line that gives `key`.
pub fn Form.line_of(self, key: Str) -> Int? {
  @entries.first_where(entry => entry.label.is_empty() and entry.key == key)?.line
}

// The entries that have a label, in order.
pub fn Form.labeled(self) -> List<Entry> { @entries.filter(entry => not entry.label.is_empty()) }

pub fn read_count(text: Str) -> Count {
  if text.parse_digits(10) is some(number) and Count.of(number) is some(count) { return count }
  fail mistake("expected a whole number from 1 to {max_count.with_commas()}, but found '{text}'")
}

// Splits "3-8" into its ends. A lone "3" is both.
pub fn range_ends(text: Str) -> (Str, Str) {
  (low, high) = text.cut('-')
  (low.trim(), (high else low).trim())
}

// Reads a list with commas between its items, or the word "none".
pub fn read_list<T: Owned>(text: Str, read_item: fn(Str) -> T fails Mistake) -> List<T> {
  claim if succeeds {
    if text == "none" {
      result.is_empty()
    } else {
      result.size == text.parts(',').size and every at, item in text.split(',') {
        read_item(item.trim()) returns read and identical(read, result[at])
      }
    }
  }

  if text == "none" { [] } else { text.split(',').map(item => read_item(item.trim())) }
}

// Finds the choice that `text` names.
pub fn read_choice<T: Copy + Owned>(text: Str, choices: [T], name_of: fn(T) -> Text) -> T {
  if choices.first_where(choice => name_key(name_of(choice)) == name_key(text)) is some(found) {
    return found
  }

  fail mistake("'{text}' isn't one of {choices.map(choice => spaced(name_of(choice))).join(", ")}")
}

// A case's name as people write it.
pub fn spaced(name: Str) -> Text { name.replace("_", " ") }

// The form of a name that's looked up, so that "Pom-Pom" and "pom pom" are both "pompom".
pub fn name_key(name: Str) -> Text {
  claim result == key_of(name)

  name.lower_ascii().replace(" ", "").replace("-", "").replace("_", "")
}

pub spec fn key_of(name: Str) -> [u8] {
  name.lower_ascii().replace(" ", "").replace("-", "").replace("_", "")
}
