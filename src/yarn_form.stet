// Reads a yarn and a gauge from their text. README.md describes the format.
import ./fibers { Fiber, read_fiber }
import ./forms { Form, Mistake, mistake, says, tidy_lines }
import ./rounds { max_count }
import ./yarns { Contents, Gauge, PerInch, Percent, Portion, Share, Shrinkage, Stretch, Yarn }

pub spec fn is_on_label(fiber: Fiber, label: Str) -> Bool {
  any part in label.split(',') { is_share_of(fiber, part.trim()) }
}

spec fn is_share_of(fiber: Fiber, share: Str) -> Bool {
  share.cut('%') is (_, some(name)) and read_fiber(name.trim()) returns named and named == fiber
}

pub fn read_yarn(text: Str) -> Yarn fails Mistake {
  // No fiber on the label is lost.
  claim if succeeds {
    every label: Str, fiber: Fiber {
      if says(tidy_lines(text), "contents", label) and is_on_label(fiber, label) {
        result.contents.any(share => share.fiber == fiber)
      }
    }
  }

  form = Form(text, ["contents", "stitches per inch", "rounds per inch", "shrinkage", "stretch"])
  Yarn {
    contents: form.required("contents", read_contents),
    stitches_per_inch: form.required("stitches per inch", read_gauge),
    rounds_per_inch: form.optional("rounds per inch", read_gauge),
    shrinkage: form.optional("shrinkage", read_shrinkage),
    stretch: form.optional("stretch", read_stretch),
  }
}

fn read_contents(text: Str) -> Contents {
  claim if succeeds {
    every fiber: Fiber {
      result.any(share => share.fiber == fiber) == is_on_label(fiber, text)
    }
  }

  shares = text.split(',').map(part => read_share(part.trim()))
  total = shares.sum(share => Percent(share.portion))
  Contents.of(shares)
    else fail mistake("the fibers add up to {total.text().without_trailing_zeros()}%, and not 100%")
}

fn read_share(text: Str) -> Share {
  claim if succeeds {
    every fiber: Fiber { (result.fiber == fiber) == is_share_of(fiber, text) }
  }

  (number, some(name)) =
    text.cut('%') else fail mistake("expected a fiber such as '80% cotton', but found '{text}'")
  portion = Portion.of(read_percent(number + "%"))
    else fail mistake("a fiber's share has to be above 0%, and at most 100%")
  Share { fiber: read_fiber(name.trim()), portion }
}

fn read_gauge(text: Str) -> PerInch {
  gauge = Gauge.read(text)
    else fail mistake("expected a number with at most two decimals, but found '{text}'")
  PerInch.of(gauge)
    else fail mistake("a gauge has to be above 0, and at most {max_count.with_commas()}")
}

fn read_shrinkage(text: Str) -> Shrinkage {
  Shrinkage.of(read_percent(text))
    else fail mistake("shrinkage has to be below 100%, and at least -{max_count.with_commas()}%")
}

fn read_stretch(text: Str) -> Stretch {
  Stretch.of(read_percent(text))
    else fail mistake("stretch has to be from 0% to {max_count.with_commas()}%")
}

fn read_percent(text: Str) -> Percent {
  if text.strip_suffix("%") is some(number) and Percent.read(number.trim()) is some(percent) {
    return percent
  }

  fail mistake("expected a percentage with at most two decimals, but found '{text}'")
}
