// The command that drives the library. It only reads the files and prints the answer.
import cli
import io
import system
import ./forms { Mistake }
import ./hospital_form { read_hospital, read_size }
import ./pattern_form { read_draft, read_pattern }
import ./resizing { resize }
import ./rounds { Count }
import ./wording
import ./yarn_form { read_yarn }

// Checks a knitted baby hat before any knitting begins.
data Options {
  cast_on: Count?,  // start with N stitches, in place of the pattern's number
  command: Command,
}

type Command =
  | check(pattern: cli.File, yarn: cli.File, hospital: cli.File)  // say which sizes qualify
  | rounds(pattern: cli.File)  // list the stitches that each round leaves
  // print the pattern, resized for one of the hospital's sizes
  | resize(pattern: cli.File, yarn: cli.File, hospital: cli.File, size: Text)

Options is cli.Cli { command as "COMMAND" }

// What to print, and whether it's good news.
data Answer { text: Text, is_good: Bool }

type BadInput { message: Text }

fn load<T: Owned>(file: cli.File, reader: fn(Str) -> T fails Mistake) -> T {
  text = io.read_text(file.path()) catch e { fail BadInput { message: "{e.unquoted()}" } }
  reader(text) catch e { fail BadInput { message: "{file.text()}: {e}" } }
}

fn run(options: Options) -> Answer {
  match options.command {
    :check(pattern_file, yarn_file, hospital_file) => {
      pattern = load(pattern_file, read_pattern)
      yarn = load(yarn_file, read_yarn)
      hospital = load(hospital_file, read_hospital)
      report = hospital.judge(pattern.recast_if_counts_are_right(options.cast_on), yarn)
      Answer {
        text: wording.describe_report(pattern, report),
        is_good: report.verdict is :qualifies(_),
      }
    }
    :rounds(pattern_file) => {
      written = load(pattern_file, read_pattern)
      cast_on = options.cast_on else written.cast_on

      // Unlike `check`, this gives no verdict, so it follows that cast-on even if a count is wrong.
      // The counts are then held against it as they were typed.
      pattern = if written.has_right_counts() {
        written.recast_without_counts(cast_on)
      } else {
        written.recast_keeping_counts(cast_on)
      }

      progress = pattern.follow()
      Answer { text: wording.describe_progress(pattern, progress), is_good: progress.snag is none }
    }
    :resize(pattern_file, yarn_file, hospital_file, size) => {
      draft = load(pattern_file, read_draft)
      yarn = load(yarn_file, read_yarn)
      hospital = load(hospital_file, read_hospital)
      band = read_size(size, hospital) catch e { fail BadInput { message: e.message } }
      resizing = resize(draft, yarn, hospital, band, options.cast_on)
      text = match resizing {
        :resized(resized, _) => resized
        :refused(report) => wording.describe_report(draft.pattern, report)
        :impossible => wording.describe_impossible(band)
      }

      Answer { text, is_good: resizing is :resized(_, _) }
    }
  }
}

fn main() -> u8 {
  options = cli.read<Options>("hatcheck") catch e { return cli.report(e) }
  answer = run(options) catch e {
    return io.report(2, "hatcheck: {system.unquoted_line(e.message)}")
  }

  io.write_stdout(answer.text) catch e { return io.report(3, "hatcheck: output was lost: {e}") }
  if answer.is_good { 0 } else { 1 }
}
