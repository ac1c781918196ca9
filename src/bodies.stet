// A hat's body, which is the one line of its pattern that may be made longer or shorter.
import ./lines { Line }
import ./patterns { Pattern, Progress }
import ./rounds { Count, max_count }

// The rounds from `first` to `last`. Its stitch pattern starts again after each `turn` of them.
pub data Body { first: Count, last: Count, turn: Count }
  where first < last, turn <= last - first + 1

pub fn Body.size(self) -> Count { @last - @first + 1 }

// The lines that may be the body on some cast-on. They have two or more rounds, and no other line
// repeats any of those.
pub fn possible_bodies(lines: [Line]) -> List<Body> {
  claim every body: Body {
    result.has(body) == any line in lines { body.is_on(line) and body.is_never_repeated(lines) }
  }

  lines.filter(line => line.rounds.size() >= 2 and not is_repeated(line, lines)).map(body_of)
}

spec fn Body.is_on(self, line: Line) -> Bool {
  @first == line.rounds.first
    and @last == line.rounds.last
    and @turn == if line.repeats is some(turn) { turn.last - turn.first + 1 } else { 1 }
}

// What each line repeats is wholly below the body, or wholly above it.
spec fn Body.is_never_repeated(self, lines: [Line]) -> Bool {
  every line in lines {
    if line.repeats is some(turn) { turn.last < @first or turn.first > @last }
  }
}

fn is_repeated(line: Line, lines: [Line]) -> Bool {
  lines.any(
    other => other.repeats is some(turn)
      and turn.first <= line.rounds.last
      and line.rounds.first <= turn.last
  )
}

fn body_of(line: Line) -> Body {
  Body { first: line.rounds.first, last: line.rounds.last, turn: line.repeats?.size() else 1 }
}

// Whether each of its rounds leaves the count unchanged, at three quarters of the cast-on or more,
// and the hat is still open after them.
pub spec fn Body.suits(self, counts: [Count]) -> Bool {
  @last < counts.size
    and (every round in @first..=@last { counts[round] == counts[@first - 1] })
    and (every round in @first..=@last { 4 * counts[round] >= 3 * counts[0] })
    and every round in 0..=@last { 4 * counts[round] >= counts[0] }
}

// The longest that keeps its stitch count, is wide enough and ends before the hat closes. A tie
// goes to the later.
pub fn pick_body(possible: [Body], progress: Progress) -> Body? {
  claim if result is some(body) { possible.has(body) and body.suits(progress.counts) }
  claim every other in possible {
    if other.suits(progress.counts) {
      result is some(body)
        and (body.size() > other.size()
          or (body.size() == other.size() and body.last >= other.last))
    }
  }

  // The closing round counts toward the height, but it can't be part of the body.
  end = progress.last_open_round()
  possible
    .filter(
      body => body.last <= end and body.is_wide(progress.counts) and body.is_steady(progress.counts)
    )
    .max_by(body => (body.size(), body.first))
}

// A narrower line may be a stem, and more of that would let a head in no further.
fn Body.is_wide(self, counts: [Count]) -> Bool { 4 * counts[@last] >= 3 * counts[0] }

fn Body.is_steady(self, counts: [Count]) -> Bool {
  counts[@first..=@last].all(count => count == counts[@first - 1])
}

// Whether the body may gain this many rounds in the pattern, or lose them if it's negative.
pub fn Body.can_gain(self, pattern: Pattern, gain: Int) -> Bool {
  spec length = @last - @first + 1 + gain
  claim result
    == (length >= 2
      and length >= @turn
      and gain % @turn == 0
      and pattern.rounds.size + gain <= 10_000)

  max(2, @turn) - @size() <= gain <= max_count - pattern.rounds.size and gain % @turn == 0
}

// The new number of a round that's outside the body, or is its first or last.
pub fn Body.renumber(self, round: Int, gain: Int) -> Int {
  if round >= @last { round + gain } else { round }
}

// Whether `after` is `before` with just its body made longer by `gain`.
pub spec fn is_regrown(before: Pattern, after: Pattern, body: Body, gain: Int) -> Bool {
  start = body.first - 1
  before.stated.is_empty()
    and after.stated.is_empty()
    and after == Pattern { ..before, rounds: after.rounds }
    and body.last <= before.rounds.size
    and body.last + gain > body.first
    and body.size() + gain >= body.turn
    and after.rounds.size == before.rounds.size + gain
    and every at, round in after.rounds {
      if at < start {
        round == before.rounds[at]
      } else if at < body.last + gain {
        round == before.rounds[start + (at - start) % body.turn]
      } else {
        round == before.rounds[at - gain]
      }
    }
}

pub fn with_gain(pattern: Pattern, body: Body, gain: Int) -> Pattern {
  require pattern.stated.is_empty(), body.last <= pattern.rounds.size, body.can_gain(pattern, gain)

  claim never panics
  claim is_regrown(pattern, result, body, gain)

  start = body.first - 1
  worked = List.filled_by(body.size() + gain, at => pattern.rounds[start + at % body.turn])
  Pattern { ..pattern, rounds: pattern.rounds[..start] + worked + pattern.rounds[body.last..] }
}
