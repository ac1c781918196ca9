// Reads a pattern from its text. README.md describes the format.
import ./bans
import ./decorations { Decoration, read_decoration }
import ./forms {
  Entry, Form, Mistake, mistake, range_ends, read_choice, read_count, read_list, says, tidy_lines,
}
import ./lines { Line, Range }
import ./notation
import ./patterns { Finish, Pattern, Seam }
import ./rounds { Count, Round }

pub spec fn is_listed(decoration: Decoration, list: Str) -> Bool {
  list != "none" and any item in list.split(',') { bans.names(item.trim(), decoration) }
}

pub fn read_pattern(text: Str) -> Pattern fails Mistake {
  // No decoration in the pattern is lost.
  claim if succeeds {
    every list: Str, decoration: Decoration {
      if says(tidy_lines(text), "decorations", list) and is_listed(decoration, list) {
        result.decorations.has(decoration)
      }
    }
  }

  pattern_in(pattern_form(text))
}

// A pattern together with the text that it was read from. Its lines are numbered from 1.
pub type Draft {
  pub readonly text: Text,
  pub readonly pattern: Pattern,
  pub readonly cast_on_line: Int,
  pub readonly lines: List<Line>,  // Those that give rounds.
}

pub fn read_draft(text: Str) -> Draft fails Mistake {
  form = pattern_form(text)
  Draft {
    text,
    pattern: pattern_in(form),
    cast_on_line: form.line_of("cast on") else panic("a pattern has a cast-on"),
    lines: form.labeled().map(entry => read_line(entry)),
  }
}

fn pattern_form(text: Str) -> Form {
  Form(text, ["cast on", "finish", "seams", "decorations"], labeled: ["round", "rounds"])
}

fn pattern_in(form: Form) -> Pattern {
  claim if succeeds and form.value("decorations") is some(list) {
    every decoration: Decoration {
      if is_listed(decoration, list) { result.decorations.has(decoration) }
    }
  }

  cast_on = form.required("cast on", read_count)

  var rounds = List<Frozen<Round>>(), stated = List<Count?>()
  for entry in form.labeled() {
    (more, count) = entry.read(value => {
      (work, ending) = notation.cut_count(value)
      (read_rounds(entry.label, work, rounds), ending)
    })

    rounds.append(more)
    if count is not none {
      stated.grow_to(rounds.size - 1, none)
      stated.push(count)
    }
  }

  if rounds.is_empty() { fail mistake("there's no 'round 1:' line") }
  Pattern {
    cast_on,
    rounds,
    finish: form.required("finish", read_finish),
    other_seams: form.optional("seams", value => read_list(value, read_seam)) else [],
    // This is required, so that a pompom isn't passed just because nobody thought to mention it.
    decorations: form.required("decorations", read_decorations),
    stated,
  }
}

fn read_line(entry: Entry) -> Line {
  (work, count) = notation.cut_count(entry.value)
  Line {
    number: entry.line,
    rounds: read_span(entry.label),
    repeats: read_repeat(work),
    has_count: count is not none,
  }
}

// Returns one Round for each of `numbers`, which have to come straight after `earlier`.
fn read_rounds(numbers: Str, text: Str, earlier: [Frozen<Round>]) -> List<Frozen<Round>> {
  Range { first, last } = read_span(numbers)
  if first != earlier.size + 1 { fail mistake("round {earlier.size + 1} should come next") }

  cycle = read_cycle(text, earlier)
  count = last - first + 1
  if count < cycle.size {
    fail mistake("there isn't room to repeat {cycle.size} rounds")
  }

  List.filled_by(count, at => cycle[at % cycle.size])
}

// Reads the rounds that a line works in turn: a new one, or those that `repeat rounds 3-4` names.
fn read_cycle(text: Str, earlier: [Frozen<Round>]) -> List<Frozen<Round>> {
  Range { first, last } = read_repeat(text) else return [Frozen.of(notation.read_round(text))]
  if last > earlier.size { fail mistake("round {last} hasn't been knitted yet") }
  copy earlier[first - 1..last]
}

fn read_repeat(text: Str) -> Range? {
  numbers = try (text.strip_prefix("repeat rounds ") else text.strip_prefix("repeat round "))
  read_span(numbers.trim_suffix("."))
}

fn read_span(text: Str) -> Range {
  (low, high) = range_ends(text)
  first = read_count(low)
  last = read_count(high)
  if first > last { fail mistake("'{text}' runs backward") }
  Range { first, last }
}

fn read_decorations(text: Str) -> List<Decoration> {
  claim if succeeds {
    every decoration: Decoration { result.has(decoration) == is_listed(decoration, text) }
  }

  read_list(text, read_decoration)
}

fn read_seam(text: Str) -> Seam { read_choice(text, Seam.all, seam => "{seam.name}") }
fn read_finish(text: Str) -> Finish { read_choice(text, Finish.all, finish => "{finish.name}") }
