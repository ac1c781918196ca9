// A hat's body, which is the one line of its pattern that may be made longer or shorter.
import ./lines { Line }
import ./patterns { Pattern, Progress }
import ./rounds { Count, max_count }

// The rounds from `first` to `last`. Its stitch pattern starts again after each `turn` of them.
pub data Body { first: Count, last: Count, turn: Count }
  where first < last, turn <= last - first + 1

pub fn Body.size(self) -> Count { @last - @first + 1 }

// The lines that may be the body on some cast-on. They have two or more rounds, and no other line
// repeats any of those.
pub fn possible_bodies(lines: [Line]) -> List<Body> {
  lines.filter(line => line.rounds.size() >= 2 and not is_repeated(line, lines)).map(body_of)
}

fn is_repeated(line: Line, lines: [Line]) -> Bool {
  lines.any(
    other => other.repeats is some(turn)
      and turn.first <= line.rounds.last
      and line.rounds.first <= turn.last
  )
}

fn body_of(line: Line) -> Body {
  Body { first: line.rounds.first, last: line.rounds.last, turn: line.repeats?.size() else 1 }
}

// The longest that keeps its stitch count and ends before the hat closes. A tie goes to the later.
pub fn pick_body(possible: [Body], progress: Progress) -> Body? {
  end = progress.closing_round() else progress.counts.size
  possible
    .filter(body => body.last < end and body.is_steady(progress.counts))
    .max_by(body => (body.size(), body.first))
}

fn Body.is_steady(self, counts: [Count]) -> Bool {
  counts[@first..=@last].all(count => count == counts[@first - 1])
}

// Whether the body may gain this many rounds in the pattern, or lose them if it's negative.
pub fn Body.can_gain(self, pattern: Pattern, gain: Int) -> Bool {
  max(2, @turn) - @size() <= gain <= max_count - pattern.rounds.size and gain % @turn == 0
}

// The new number of a round that's outside the body, or is its first or last.
pub fn Body.renumber(self, round: Int, gain: Int) -> Int {
  if round >= @last { round + gain } else { round }
}

pub fn with_gain(pattern: Pattern, body: Body, gain: Int) -> Pattern {
  require body.last <= pattern.rounds.size, body.can_gain(pattern, gain)

  start = body.first - 1
  worked = List.filled_by(body.size() + gain, at => pattern.rounds[start + at % body.turn])
  Pattern { ..pattern, rounds: pattern.rounds[..start] + worked + pattern.rounds[body.last..] }
}
