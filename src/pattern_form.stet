// Reads a pattern from its text. README.md describes the format.
import ./bans
import ./decorations { Decoration, read_decoration }
import ./forms {
  Form, Mistake, mistake, range_ends, read_choice, read_count, read_list, says, tidy_lines,
}
import ./notation
import ./patterns { Finish, Pattern, Seam }
import ./rounds { Count, Round }

pub spec fn is_listed(decoration: Decoration, list: Str) -> Bool {
  list != "none" and any item in list.split(',') { bans.names(item.trim(), decoration) }
}

pub fn read_pattern(text: Str) -> Pattern fails Mistake {
  // No decoration in the pattern is lost.
  claim if succeeds {
    every list: Str, decoration: Decoration {
      if says(tidy_lines(text), "decorations", list) and is_listed(decoration, list) {
        result.decorations.has(decoration)
      }
    }
  }

  form = Form(text, ["cast on", "finish", "seams", "decorations"], labeled: ["round", "rounds"])
  cast_on = form.required("cast on", read_count)

  var rounds = List<Frozen<Round>>()
  for entry in form.labeled() {
    rounds.append(entry.read(value => read_rounds(entry.label, value, rounds)))
  }

  if rounds.is_empty() { fail mistake("there's no 'round 1:' line") }
  Pattern {
    cast_on,
    rounds,
    finish: form.required("finish", read_finish),
    other_seams: form.optional("seams", value => read_list(value, read_seam)) else [],
    // This is required, so that a pompom isn't passed just because nobody thought to mention it.
    decorations: form.required("decorations", read_decorations),
  }
}

// Returns one Round for each of `numbers`, which have to come straight after `earlier`.
fn read_rounds(numbers: Str, text: Str, earlier: [Frozen<Round>]) -> List<Frozen<Round>> {
  (first, last) = read_span(numbers)
  if first != earlier.size + 1 { fail mistake("round {earlier.size + 1} should come next") }

  cycle = read_cycle(text, earlier)
  count = last - first + 1
  if count < cycle.size {
    fail mistake("there isn't room to repeat {cycle.size} rounds")
  }

  List.filled_by(count, at => cycle[at % cycle.size])
}

// Reads the rounds that a line works in turn: a new one, or those that `repeat rounds 3-4` names.
fn read_cycle(text: Str, earlier: [Frozen<Round>]) -> List<Frozen<Round>> {
  numbers = (text.strip_prefix("repeat rounds ") else text.strip_prefix("repeat round "))
    else return [Frozen.of(notation.read_round(text))]
  (first, last) = read_span(numbers.trim_suffix("."))
  if last > earlier.size { fail mistake("round {last} hasn't been knitted yet") }
  copy earlier[first - 1..last]
}

fn read_span(text: Str) -> (Count, Count) {
  (low, high) = range_ends(text)
  first = read_count(low)
  last = read_count(high)
  if first > last { fail mistake("'{text}' runs backward") }
  (first, last)
}

fn read_decorations(text: Str) -> List<Decoration> {
  claim if succeeds {
    every decoration: Decoration { result.has(decoration) == is_listed(decoration, text) }
  }

  read_list(text, read_decoration)
}

fn read_seam(text: Str) -> Seam { read_choice(text, Seam.all, seam => "{seam.name}") }
fn read_finish(text: Str) -> Finish { read_choice(text, Finish.all, finish => "{finish.name}") }
