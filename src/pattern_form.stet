// Reads a pattern from its text. README.md describes the format.
import ./bans
import ./decorations { Decoration, read_decoration }
import ./forms {
  Entry, Form, Mistake, mistake, range_ends, read_choice, read_count, read_list, says, tidy_lines,
}
import ./lines { Line, Range }
import ./notation
import ./patterns { Finish, Pattern, Seam }
import ./rounds { Count, Round }

pub spec fn is_listed(decoration: Decoration, list: Str) -> Bool {
  list != "none" and any item in list.split(',') { bans.names(item.trim(), decoration) }
}

pub fn read_pattern(text: Str) -> Pattern fails Mistake {
  // No decoration in the pattern is lost.
  claim if succeeds {
    every list: Str, decoration: Decoration {
      if says(tidy_lines(text), "decorations", list) and is_listed(decoration, list) {
        result.decorations.has(decoration)
      }
    }
  }

  pattern_in(pattern_form(text), _ => {})
}

// A pattern together with the text that it was read from. Its lines are numbered from 1.
pub type Draft {
  pub readonly text: Text,
  pub readonly pattern: Pattern,
  pub readonly cast_on_line: Int,
  pub readonly lines: List<Line>,  // Those that give rounds.
}

pub fn read_draft(text: Str) -> Draft fails Mistake {
  form = pattern_form(text)
  var lines = List<Line>()
  pattern = pattern_in(form, line => lines.push(line))
  cast_on_line = form.line_of("cast on") else panic("a pattern has a cast-on")
  Draft { text, pattern, cast_on_line, lines }
}

fn pattern_form(text: Str) -> Form {
  Form(text, ["cast on", "finish", "seams", "decorations"], labeled: ["round", "rounds"])
}

// Each line of rounds is passed to `on_line`, since only a draft needs to keep them.
fn pattern_in(form: Form, on_line: fn(Line)) -> Pattern {
  claim if succeeds and form.value("decorations") is some(list) {
    every decoration: Decoration {
      if is_listed(decoration, list) { result.decorations.has(decoration) }
    }
  }

  cast_on = form.required("cast on", read_count)

  var rounds = List<Frozen<Round>>(), stated = List<Count?>()
  for entry in form.labeled() {
    (line, cycle) = entry.read(_ => read_line(entry, rounds))
    for at in 0..line.rounds.size() { rounds.push(cycle[at % cycle.size]) }
    if line.count is not none {
      stated.grow_to(rounds.size - 1, none)
      stated.push(line.count)
    }

    on_line(line)
  }

  if rounds.is_empty() { fail mistake("there's no 'round 1:' line") }
  Pattern {
    cast_on,
    rounds,
    finish: form.required("finish", read_finish),
    other_seams: form.optional("seams", value => read_list(value, read_seam)) else [],
    // This is required, so that a pompom isn't passed just because nobody thought to mention it.
    decorations: form.required("decorations", read_decorations),
    stated,
  }
}

// Reads a line that has to come straight after `earlier`, and the cycle of rounds that it works.
fn read_line(entry: Entry, earlier: [Frozen<Round>]) -> (Line, List<Frozen<Round>>) {
  (work, count) = notation.cut_count(entry.value)
  rounds = read_span(entry.label)
  if rounds.first != earlier.size + 1 { fail mistake("round {earlier.size + 1} should come next") }

  repeats = read_repeat(work)
  cycle = read_cycle(work, repeats, earlier)
  if rounds.size() < cycle.size {
    fail mistake("there isn't room to repeat {cycle.size} rounds")
  }

  (Line { number: entry.line, rounds, repeats, count }, cycle)
}

// Reads the rounds that a line works in turn: a new one, or those that it repeats.
fn read_cycle(work: Str, repeats: Range?, earlier: [Frozen<Round>]) -> List<Frozen<Round>> {
  Range { first, last } = repeats else return [Frozen.of(notation.read_round(work))]
  if last > earlier.size { fail mistake("round {last} hasn't been knitted yet") }
  copy earlier[first - 1..last]
}

fn read_repeat(text: Str) -> Range? {
  numbers = try (text.strip_prefix("repeat rounds ") else text.strip_prefix("repeat round "))
  read_span(numbers.trim_suffix("."))
}

fn read_span(text: Str) -> Range {
  (low, high) = range_ends(text)
  first = read_count(low)
  last = read_count(high)
  if first > last { fail mistake("'{text}' runs backward") }
  Range { first, last }
}

fn read_decorations(text: Str) -> List<Decoration> {
  claim if succeeds {
    every decoration: Decoration { result.has(decoration) == is_listed(decoration, text) }
  }

  read_list(text, read_decoration)
}

fn read_seam(text: Str) -> Seam { read_choice(text, Seam.all, seam => "{seam.name}") }
fn read_finish(text: Str) -> Finish { read_choice(text, Finish.all, finish => "{finish.name}") }
