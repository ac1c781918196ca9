// A line or a word that isn't understood is never skipped, wherever it is in any of the three
// files.
import ./forms { Mistake }
import ./hospital_form { read_hospital }
import ./pattern_form { read_pattern }
import ./yarn_form { read_yarn }

type File = pattern | yarn | hospital

// Between them, these have every kind of line.
fn File.lines(self) -> List<Text> {
  match self {
    :pattern => [
      "cast on: 64",
      "round 1: *k1, p1; repeat from * to end of round.",
      "round 2: ssk, knit to last 2 sts, k2tog",
      "rounds 3-8: repeat rounds 1-2",
      "round 9: (k1, [yo, slip 1] x2) twice, (purl 2) 3 times, (kfb) around",
      "round 10: knit",
      "round 11: *k2tog*. (32 sts)",
      "rounds 12-13: repeat round 11 [8 stitches].",
      "finish: three-needle bind-off",
      "seams: flat, raised",
      "decorations: bow, pom-poms",
    ]
    :yarn => [
      "contents: 80% pima cotton, 20% nylon",
      "stitches per inch: 5.5",
      "rounds per inch: 6.5",
      "shrinkage: -3%",
      "stretch: 25%",
    ]
    :hospital => [
      "size newborn: 12-13.5 in around, 5-6.5 inches tall, stretches to 14.5 in",
      "size preemie: 9-11 in around, 4 in tall",
      "allowed fibers: cotton, superwash wool, synthetic",
      "forbidden fibers: none",
      "allowed decorations: all",
      "forbidden decorations: pompom, button",
      "seams: flat",
      "holes: up to 0.25 in",
    ]
  }
}

// The line that the reader complains of.
fn File.mistaken_line(self, lines: [Text]) -> Int? {
  text = lines.join("\n")
  {
    match self {
      :pattern => { _ = read_pattern(text) }
      :yarn => { _ = read_yarn(text) }
      :hospital => { _ = read_hospital(text) }
    }
  } catch Mistake(mistake) {
    return mistake.line else 0
  }

  none
}

test "the samples are read" {
  file = each(File.all)
  expect file.mistaken_line(file.lines()) is none
}

test "a stray word is refused at its line, wherever it's put" {
  file = each(File.all)
  stray = each("fur", " fur ", ", fur,", "; fur", " (fur) ", " # fur", "é")
  for index, line in file.lines() {
    for at in 0..=line.size {
      // A size may have any name, and a # at the start of a line makes a comment.
      if line.starts_with("size ") and 4 <= at <= line.find_or_end(':') { continue }
      if at == 0 and stray == " # fur" { continue }

      var lines = file.lines()
      lines[index].insert(at, stray)
      expect (lines[index], file.mistaken_line(lines)) == (lines[index], some(index + 1))
    }
  }
}

test "a stray line is refused, wherever it's put" {
  file = each(File.all)
  var lines = file.lines()
  at = each(0..=lines.size)
  lines.insert(at, each("fur", "fur: none", "round: knit", "size: 3", ": none", "// fur"))
  expect file.mistaken_line(lines) == at + 1
}
