// Reads a hospital's requirements from their text. README.md describes the format.
import unicode
import ./bans
import ./decorations { Decoration, read_decoration }
import ./fibers { Fiber, Origin, read_fiber, read_main_name }
import ./forms { Form, Mistake, mistake, name_key, range_ends, read_list, says, tidy, tidy_lines }
import ./hospitals { Hospital }
import ./patterns { Seam }
import ./policies { HoleRule, Policy }
import ./sizes { Band, Span }
import ./yarns { Inches }

// Each rule has to be stated, so that a forgotten line never lets a hat through.
pub fn read_hospital(text: Str) -> Hospital fails Mistake {
  claim if succeeds {
    hospital_form(text) returns form and bans.is_stated(form, result.policy)
  }

  form = hospital_form(text)
  bands = read_bands(form)
  Hospital { bands, policy: read_policy(form) }
}

const rule_keys = [
  "allowed fibers",
  "forbidden fibers",
  "allowed decorations",
  "forbidden decorations",
  "seams",
  "holes",
]

pub fn hospital_form(text: Str) -> Form fails Mistake {
  // The rules in the form are just those in the text.
  claim if succeeds {
    every key in rule_keys {
      every value: Str {
        (result.value(key) is some(found) and found == value) == says(tidy_lines(text), key, value)
      }
    }
  }

  Form(text, rule_keys, labeled: ["size"])
}

fn read_policy(form: Form) -> Policy {
  claim if succeeds { bans.is_stated(form, result) }

  fibers = read_fiber_lists(form)
  proof bans.what_is_listed_is_banned(form, fibers.allowed, fibers.forbidden)
  Policy {
    allowed_fibers: fibers.allowed,
    forbidden_fibers: fibers.forbidden,
    forbidden_decorations: read_decoration_bans(form),
    forbidden_seams: form.required("seams", read_forbidden_seams),
    holes: form.required("holes", read_hole_rule),
  }
}

// A policy is read only if every name in each of its lists is known.
pub proof fn no_name_is_passed_over(form: Form) {
  spec is_read = read_policy(form) returns _

  claim if is_read and form.value("allowed fibers") is some(list) {
    bans.knows(list, name => read_allowed_fiber_name(name) returns _)
  }

  claim if is_read and form.value("forbidden fibers") is some(list) {
    bans.knows(list, name => read_forbidden_fiber_name(name) returns _)
  }

  claim every key in ["allowed decorations", "forbidden decorations"] {
    if is_read and form.value(key) is some(list) {
      bans.knows(list, name => read_decoration_name(name) returns _)
    }
  }
}

fn read_bands(form: Form) -> List<Band> {
  var bands = List<Band>(), names = Set<Text>()
  for entry in form.labeled() {
    if not names.add(entry.label.lower_ascii()) {
      fail Mistake { line: entry.line, message: "size '{entry.label}' is given twice" }
    }

    bands.push(entry.read(value => read_band(entry.label, value)))
  }

  if bands.is_empty() { fail mistake("there's no 'size ...:' line") }
  bands
}

// Finds the size that a knitter names. Two sizes may differ by just an accented capital, so one
// that has her accented letters comes first.
pub fn read_size(text: Str, hospital: Hospital) -> Band fails Mistake {
  name = tidy(text)
  bands = hospital.bands
  found = bands.first_where(band => band.name.equals_no_case_ascii(name))
    else bands.first_where(band => unicode.name_key(band.name) == unicode.name_key(name))
  if found is some(band) { return band }

  names = bands.map(band => band.name).join(", ")
  fail mistake("'{text}' isn't one of the hospital's sizes: {names}")
}

fn read_band(name: Str, text: Str) -> Band {
  parts = text.split(',').map(part => part.trim())
  stretch = parts.get(2)?.strip_prefix("stretches to ")
  if parts.size == (if stretch is none { 2 } else { 3 })
      and parts[0].strip_suffix(" around") is some(around)
      and parts[1].strip_suffix(" tall") is some(tall) {
    stretches_to = stretch.map(length => read_inches(without_unit(length)))
    return Band { name, around: read_span(around), tall: read_span(tall), stretches_to }
  }

  fail mistake("expected a size such as '12-14 in around, 5-6 in tall, stretches to 15 in'")
}

fn read_span(text: Str) -> Span {
  (first, last) = range_ends(without_unit(text))
  low = read_inches(first)
  high = read_inches(last)
  if low > high { fail mistake("'{text}' runs backward") }
  Span { low, high }
}

// The unit is required, so that centimeters are never taken for inches.
fn without_unit(text: Str) -> Str {
  number = (text.strip_suffix("in") else text.strip_suffix("inches") else text.strip_suffix("inch"))
    else fail mistake("expected '{text}' to end with 'in', for inches")
  number.trim()
}

fn read_inches(text: Str) -> Inches {
  if Inches.read(text) is some(length) and length > 0 { return length }
  fail mistake("expected a length above 0 with at most two decimals, but found '{text}'")
}

fn read_fiber_lists(form: Form) -> Lists<Fiber> {
  claim if succeeds {
    bans.are_fibers_listed(form, result.allowed, result.forbidden)
  }

  allowed = form.optional("allowed fibers", read_allowed_fibers)
  forbidden = form.optional("forbidden fibers", read_forbidden_fibers)
  lists_of("fibers", Fiber.all, allowed, forbidden)
}

fn read_decoration_bans(form: Form) -> List<Decoration> {
  claim if succeeds {
    every decoration: Decoration {
      result.has(decoration) == bans.bans_decoration(form, decoration)
    }
  }

  allowed = form.optional("allowed decorations", read_listed_decorations)
  forbidden = form.optional("forbidden decorations", read_listed_decorations)
  lists_of("decorations", Decoration.all, allowed, forbidden).banned(Decoration.all)
}

data Lists<T> { allowed: List<T>, forbidden: List<T> }

// Something is banned if it's on the forbidden list, or missing from the allowed one.
fn Lists.banned<T: Copy + Equal + Owned>(self, all: [T]) -> List<T> {
  claim every each in all {
    result.has(each) == (@forbidden.has(each) or not @allowed.has(each))
  }

  all.filter(each => @forbidden.has(each) or not @allowed.has(each))
}

// One of the two lists may be left out, and then it bans nothing.
fn lists_of<T: Copy + Owned>(
  noun: Str,
  all: [T],
  allowed: List<T>?,
  forbidden: List<T>?,
) -> Lists<T> {
  if allowed is none and forbidden is none {
    fail mistake("there's no 'allowed {noun}:' or 'forbidden {noun}:' line")
  }

  Lists { allowed: allowed else copy all, forbidden: forbidden else [] }
}

fn read_allowed_fibers(list: Str) -> List<Fiber> {
  claim if succeeds {
    every fiber: Fiber {
      result.has(fiber) == bans.lists(list, name => bans.is_main_name_of(name, fiber))
    }
  }

  read_names(list, Fiber.all, read_allowed_fiber_name)
}

fn read_forbidden_fibers(list: Str) -> List<Fiber> {
  claim if succeeds {
    every fiber: Fiber {
      result.has(fiber) == bans.lists(list, name => bans.is_a_name_of(name, fiber))
    }
  }

  read_names(list, Fiber.all, read_forbidden_fiber_name)
}

fn read_listed_decorations(list: Str) -> List<Decoration> {
  claim if succeeds {
    every decoration: Decoration {
      result.has(decoration) == bans.lists(list, name => bans.names(name, decoration))
    }
  }

  read_names(list, Decoration.all, read_decoration_name)
}

fn read_names<T: Copy + Owned>(
  text: Str,
  all: [T],
  read_name: fn(Str) -> List<T> fails Mistake,
) -> List<T> {
  claim if succeeds {
    every each in all {
      result.has(each)
        == bans.lists(text, name => read_name(name) returns named and named.has(each))
    }
  }

  claim if succeeds { bans.knows(text, name => read_name(name) returns _) }

  if text is "any" | "all" { return copy all }
  lists = read_list(text, read_name)
  prove every each in all {
    lists.flat_map(named => named).has(each) == any named in lists { named.has(each) }
  }

  lists.flat_map(named => named)
}

fn read_decoration_name(name: Str) -> List<Decoration> {
  claim if succeeds {
    every decoration: Decoration { result.has(decoration) == bans.names(name, decoration) }
  }

  [read_decoration(name)]
}

fn read_forbidden_fiber_name(name: Str) -> List<Fiber> {
  claim if succeeds {
    every fiber: Fiber { result.has(fiber) == bans.is_a_name_of(name, fiber) }
  }

  fibers_from(name) else [read_fiber(name)]
}

// This takes none of a fiber's other names, since allowing merino mustn't allow all wool.
fn read_allowed_fiber_name(name: Str) -> List<Fiber> {
  claim if succeeds {
    every fiber: Fiber { result.has(fiber) == bans.is_main_name_of(name, fiber) }
  }

  fibers_from(name) else [read_main_name(name)]
}

// The fibers that "animal", "plant" or "synthetic" stands for.
fn fibers_from(name: Str) -> List<Fiber>? {
  origin = try Origin.from_name(name_key(name))
  Fiber.all.filter(fiber => fiber.origin == origin)
}

fn read_forbidden_seams(text: Str) -> List<Seam> {
  match text {
    "none" => [:flat, :raised]
    "flat" => [:raised]
    "any" => []
    else => fail mistake("expected 'none', 'flat' or 'any', but found '{text}'")
  }
}

fn read_hole_rule(text: Str) -> HoleRule {
  if text.strip_prefix("up to ") is some(width) { return :up_to(read_inches(without_unit(width))) }
  match text {
    "none" => :forbidden
    "any" => :allowed
    else => fail mistake("expected 'none', 'up to 0.25 in' or 'any', but found '{text}'")
  }
}
