// The whole way from the text of the files to the verdict. Only the prover uses this.
import ./bans { allows, forbids, lists, names }
import ./decorations { Decoration }
import ./fibers { Fiber }
import ./forms { says, tidy_lines }
import ./hospital_form { hospital_form, read_hospital }
import ./pattern_form { is_listed, read_pattern }
import ./patterns { Pattern }
import ./yarn_form { is_on_label, read_yarn }
import ./yarns { Yarn }

// A fiber on the label fails the hat if a line of the hospital's forbids it, or doesn't allow it.
pub proof fn a_written_fiber_ban_holds(
  rules: Str,
  yarn_text: Str,
  pattern: Pattern,
  list: Str,
  label: Str,
  fiber: Fiber,
) {
  require says(tidy_lines(yarn_text), "contents", label) and is_on_label(fiber, label)
  require (says(tidy_lines(rules), "forbidden fibers", list) and forbids(list, fiber))
    or (says(tidy_lines(rules), "allowed fibers", list) and not allows(list, fiber))

  claim if read_hospital(rules) returns hospital {
    if read_yarn(yarn_text) returns yarn {
      if hospital.judge(pattern, yarn) returns report { report.verdict is :refused(_) }
    }
  }

  if read_hospital(rules) returns hospital {
    if hospital_form(rules) returns form {
      prove if says(tidy_lines(rules), "forbidden fibers", list) {
        form.value("forbidden fibers") is some(found) and found == list
      }

      prove if says(tidy_lines(rules), "allowed fibers", list) {
        form.value("allowed fibers") is some(found) and found == list
      }

      prove bans.bans_fiber(form, fiber)
    }

    prove hospital.policy.rules_out(fiber)
    if read_yarn(yarn_text) returns yarn { prove yarn.contents.any(share => share.fiber == fiber) }
  }
}

// So does a decoration in the pattern.
pub proof fn a_written_decoration_ban_holds(
  rules: Str,
  pattern_text: Str,
  yarn: Yarn,
  list: Str,
  added: Str,
  decoration: Decoration,
) {
  require says(tidy_lines(pattern_text), "decorations", added) and is_listed(decoration, added)
  require (says(tidy_lines(rules), "forbidden decorations", list)
      and lists(list, name => names(name, decoration)))
    or (says(tidy_lines(rules), "allowed decorations", list)
      and not lists(list, name => names(name, decoration)))

  claim if read_hospital(rules) returns hospital {
    if read_pattern(pattern_text) returns pattern {
      if hospital.judge(pattern, yarn) returns report { report.verdict is :refused(_) }
    }
  }

  if read_hospital(rules) returns hospital {
    if hospital_form(rules) returns form {
      prove if says(tidy_lines(rules), "forbidden decorations", list) {
        form.value("forbidden decorations") is some(found) and found == list
      }

      prove if says(tidy_lines(rules), "allowed decorations", list) {
        form.value("allowed decorations") is some(found) and found == list
      }

      prove bans.bans_decoration(form, decoration)
    }

    prove hospital.policy.forbidden_decorations.has(decoration)
    if read_pattern(pattern_text) returns pattern { prove pattern.decorations.has(decoration) }
  }
}
