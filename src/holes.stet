// What a hole is, in the stitches that a knitter really works. Only claims use this.
import ./rounds { Round, Stitch, repeated }

// Every stitch of a hat in order, if the repeat of `rounds[at]` is worked `times[at]` times.
pub spec fn spiral(rounds: [Frozen<Round>], times: [Int]) -> [Stitch] {
  if rounds.is_empty() or times.size != rounds.size { return [] }
  last = rounds.size - 1
  spiral(rounds[..last], times[..last]) + rounds[last].stitches(times[last])
}

// The same, if each repeat is worked twice.
pub spec fn sample(rounds: [Frozen<Round>]) -> [Stitch] {
  last = rounds.last() else return []
  sample(rounds[..rounds.size - 1]) + last.stitches(2)
}

// Whether the `size` stitches before `end` are all yarn-overs.
pub spec fn is_hole(stitches: [Stitch], end: Int, size: Int) -> Bool {
  0 <= size <= end <= stitches.size and every at in end - size..end { stitches[at] is :yo }
}

// The number of yarn-overs that the stitches end with.
pub spec fn last_run(stitches: [Stitch]) -> Int {
  claim is_hole(stitches, stitches.size, result)
  claim result == stitches.size or stitches[stitches.size - 1 - result] is not :yo

  if stitches.last() is some(:yo) { last_run(stitches[..stitches.size - 1]) + 1 } else { 0 }
}

// The most yarn-overs that come one after another.
pub spec fn longest_run(stitches: [Stitch]) -> Int {
  claim last_run(stitches) <= result <= stitches.size
  claim any end in 0..=stitches.size { is_hole(stitches, end, result) }

  if stitches.is_empty() { return 0 }
  max(longest_run(stitches[..stitches.size - 1]), last_run(stitches))
}

pub proof fn no_run_is_longer(stitches: [Stitch], end: Int, size: Int) {
  require is_hole(stitches, end, size)

  claim size <= longest_run(stitches)

  if end < stitches.size { no_run_is_longer(stitches[..stitches.size - 1], end, size) }
}

// A hole in two rounds that come together is a hole in the hat.
pub proof fn a_pair_is_no_wider(rounds: [Frozen<Round>], at: Int, pair: [Frozen<Round>]) {
  require 1 <= at < rounds.size
  require pair.size == 2, pair[0] == rounds[at - 1], pair[1] == rounds[at]

  claim longest_run(sample(pair)) <= longest_run(sample(rounds))

  last = rounds.size - 1
  if at < last {
    a_pair_is_no_wider(rounds[..last], at, pair)
    same_stitches_follow(sample(rounds[..last]), [], rounds[last].stitches(2))
    return
  }

  stitches = pair[0].stitches(2) + pair[1].stitches(2)
  prove sample(pair) == stitches
  an_ending_is_no_wider(sample(rounds[..at - 1]), stitches)
}

proof fn an_ending_is_no_wider(start: [Stitch], ending: [Stitch]) {
  claim last_run(ending) <= last_run(start + ending)
  claim longest_run(ending) <= longest_run(start + ending)

  if not ending.is_empty() { an_ending_is_no_wider(start, ending[..ending.size - 1]) }
}

// Whatever is knitted next, `wider` will have a hole that's as wide as any in `stitches`.
spec fn is_covered(stitches: [Stitch], wider: [Stitch]) -> Bool {
  last_run(stitches) == last_run(wider) and longest_run(stitches) <= longest_run(wider)
}

// Two repeats show every way in which the parts of a round can meet.
pub proof fn twice_is_enough(rounds: [Frozen<Round>], times: [Int]) {
  require times.size == rounds.size, every count in times { count >= 1 }

  claim is_covered(spiral(rounds, times), sample(rounds))
  claim if every count in times { count >= 2 } { is_covered(sample(rounds), spiral(rounds, times)) }

  if rounds.is_empty() { return }
  last = rounds.size - 1
  twice_is_enough(rounds[..last], times[..last])
  knitted = spiral(rounds[..last], times[..last])
  round_is_covered(knitted, sample(rounds[..last]), rounds[last], times[last], 2)
  if every count in times { count >= 2 } {
    round_is_covered(sample(rounds[..last]), knitted, rounds[last], 2, times[last])
  }
}

proof fn round_is_covered(a: [Stitch], b: [Stitch], round: Round, a_times: Int, b_times: Int) {
  require is_covered(a, b), a_times >= 1, b_times >= 2

  claim is_covered(a + round.stitches(a_times), b + round.stitches(b_times))

  opening = round.opening.stitches
  repeat = round.repeat.stitches
  same_stitches_follow(a, b, opening)
  same_stitches_follow(a + opening, b + opening, repeated(repeat, 2))

  // A repeat has to use a stitch, so a hole can't run all the way through one.
  prove repeat.is_empty() or any stitch in repeat { stitch is not :yo }
  more_repeats_add_nothing(a + opening, repeat, a_times)
  more_repeats_add_nothing(b + opening, repeat, b_times)
  same_stitches_follow(
    a + opening + repeated(repeat, a_times),
    b + opening + repeated(repeat, b_times),
    round.closing.stitches,
  )
}

proof fn more_repeats_add_nothing(start: [Stitch], repeat: [Stitch], times: Int) {
  require times >= 1, repeat.is_empty() or any stitch in repeat { stitch is not :yo }

  claim is_covered(start + repeated(repeat, times), start + repeated(repeat, 2))
  claim if times >= 2 {
    is_covered(start + repeated(repeat, 2), start + repeated(repeat, times))
  }

  fewer = start + repeated(repeat, times - 1)
  if times > 1 { more_repeats_add_nothing(start, repeat, times - 1) }
  same_stitches_follow(fewer, start + repeat, repeat)
}

// The holes in `more` depend only on the run of yarn-overs that comes just before it.
proof fn same_stitches_follow(a: [Stitch], b: [Stitch], more: [Stitch]) {
  claim longest_run(a + more) >= longest_run(a) and longest_run(b + more) >= longest_run(b)
  claim if last_run(a) == last_run(b) {
    last_run(a + more) == last_run(b + more)
      and longest_run(a + more) <= max(longest_run(a), longest_run(b + more))
  }

  if more.is_empty() { return }
  rest = more[..more.size - 1]
  same_stitches_follow(a, b, rest)
}
