// A hat's pattern, and the stitch counts that come of knitting it.
import ./decorations { Decoration }
import ./holes { is_hole, last_run, longest_run, no_run_is_longer, sample, spiral, twice_is_enough }
import ./rounds { Count, Round, max_count }

pub type Seam = flat | raised

// How the top is closed. A finish that `pairs` joins half of the stitches to the other half.
pub table Finish        | pairs: Bool | seam: Seam? {
  gather                | false       | none
  graft                 | true        | none
  whip_stitch           | false       | :flat
  three_needle_bind_off | true        | :raised
}

// A round that's worked many times is shared, and not copied.
pub type Rounds = List<Frozen<Round>> where 1 <= it.size <= max_count

// A hat that's knitted from the brim up.
pub data Pattern {
  cast_on: Count,
  rounds: Rounds,
  finish: Finish,
  other_seams: List<Seam> = [],  // Those that the finish doesn't make.
  decorations: List<Decoration> = [],
  stated: List<Count?> = [],  // What it says that each round leaves. This may stop short.
} where stated.size <= rounds.size

pub fn Pattern.has_counts(self) -> Bool { @stated.any(count => count is not none) }
pub fn Pattern.without_counts(self) -> Pattern { Pattern { ..self, stated: [] } }

// Whether the knitting reaches each round that has a stated count, and leaves just that many.
pub fn Pattern.has_right_counts(self) -> Bool {
  claim result
    == every round in 1..=@stated.size { @agrees(@without_counts().follow().counts, round) }

  counts = @without_counts().follow().counts
  for at, stated in @stated {
    if stated is not none and stated != counts.get(at + 1) { return false }
  }

  true
}

// To recast a pattern is to start the same rounds from another cast-on. This way is like typing it
// into the file, so counts that were right may no longer be.
pub fn Pattern.recast_keeping_counts(self, cast_on: Count) -> Pattern {
  claim result.cast_on == cast_on and result.rounds == @rounds and result.finish == @finish
  claim result.other_seams == @other_seams and result.decorations == @decorations
  claim result.stated == @stated

  Pattern { ..self, cast_on }
}

// This drops wrong counts too, so it's for a search, once the counts are known to be right.
pub fn Pattern.recast_without_counts(self, cast_on: Count) -> Pattern {
  Pattern { ..self, cast_on, stated: [] }
}

// What to judge, on the cast-on that's asked for or else its own. Right counts have done their job,
// and are dropped. If they aren't right, nobody can tell whether a round, a count or the cast-on
// was mistyped, so the pattern stays just as it is.
pub fn Pattern.recast_if_counts_are_right(self, cast_on: Count?) -> Pattern {
  if @has_right_counts() { @recast_without_counts(cast_on else @cast_on) } else { self }
}

pub fn Pattern.has_seam(self, seam: Seam) -> Bool { @finish.seam == seam or @other_seams.has(seam) }

// Yarn-overs that come one after another, which make one hole. `round` is where they end.
pub data Hole { round: Count, yarn_overs: Size }

// The first of the widest holes, on any cast-on.
pub fn Pattern.widest_hole(self) -> Hole? {
  claim never panics
  claim if result is some(hole) { hole.yarn_overs <= 2 * max_count * @rounds.size }
  claim match result {
    none => longest_run(sample(@rounds)) == 0
    some(hole) => hole.round <= @rounds.size
      and hole.yarn_overs == longest_run(sample(@rounds))
      and hole.yarn_overs == longest_run(sample(@rounds[..hole.round]))
      and hole.yarn_overs > longest_run(sample(@rounds[..hole.round - 1]))
  }

  // The count carries on from round to round, since the knitting is one spiral.
  var widest: Hole? = none, yarn_overs = 0
  for at, round in @rounds {
    invariant sample(@rounds[..at]).size <= 2 * max_count * at
    invariant yarn_overs == last_run(sample(@rounds[..at]))
    invariant (widest?.yarn_overs else 0) == longest_run(sample(@rounds[..at]))
    invariant if widest is some(hole) {
      hole.round <= at
        and hole.yarn_overs == longest_run(sample(@rounds[..hole.round]))
        and hole.yarn_overs > longest_run(sample(@rounds[..hole.round - 1]))
    }

    // Two repeats show every way in which the parts of a round can meet.
    spec before = sample(@rounds[..at])
    spec earlier = widest
    stitches = round.expand(2)
    for done, stitch in stitches {
      invariant yarn_overs == last_run(before + stitches[..done])
      invariant (widest?.yarn_overs else 0) == longest_run(before + stitches[..done])
      invariant widest == earlier
        or (widest is some(hole) and hole.round == at + 1 and hole.yarn_overs > longest_run(before))

      if stitch is not :yo {
        yarn_overs = 0
        continue
      }

      yarn_overs += 1
      if yarn_overs > (widest?.yarn_overs else 0) { widest = Hole { round: at + 1, yarn_overs } }
    }
  }

  widest
}

// Another cast-on only changes how often each repeat is worked. However often that is, no hole is
// wider than the one that was found.
pub proof fn no_hole_is_missed(pattern: Pattern, times: [Int], end: Int, size: Int) {
  require times.size == pattern.rounds.size, every count in times { count >= 1 }
  require is_hole(spiral(pattern.rounds, times), end, size), size >= 1

  claim if pattern.widest_hole() returns found { found is some(hole) and hole.yarn_overs >= size }

  no_run_is_longer(spiral(pattern.rounds, times), end, size)
  twice_is_enough(pattern.rounds, times)
}

// The hole that was found is really there, as long as each repeat is worked at least twice.
pub proof fn no_hole_is_made_up(pattern: Pattern, times: [Int]) {
  require times.size == pattern.rounds.size, every count in times { count >= 2 }

  spec stitches = spiral(pattern.rounds, times)
  claim if pattern.widest_hole() returns some(hole) {
    any end in 0..=stitches.size { is_hole(stitches, end, hole.yarn_overs) }
  }

  twice_is_enough(pattern.rounds, times)
}

// Why the knitting can't go on.
pub type Snag =
  | uneven                     // The next round can't use exactly the stitches that are left.
  | too_many                   // The next round would leave more than `max_count`.
  | odd_finish                 // The finish pairs the stitches, and one would be left over.
  | miscounted(stated: Count)  // The round just knitted doesn't leave what the pattern says.

// How far the knitting gets. `counts[0]` is the cast-on, and `counts[n]` is what round n leaves.
pub data Progress { counts: List<Count>, snag: Snag? } where counts.size >= 1

pub fn Progress.rounds_done(self) -> Int { @counts.size - 1 }
pub fn Progress.stitches_left(self) -> Count { @counts[@counts.size - 1] }

// The first round that leaves more than twice the cast-on, which then can't be taken for a brim.
pub fn Progress.overgrown_round(self) -> Int? {
  @counts.find_where(count => count > 2 * @counts[0])
}

// The round that closes the hat, if the knitting gets through one. A head goes in no further.
pub fn Progress.closing_round(self) -> Int? {
  // It's the first to leave fewer than a quarter of the cast-on.
  claim if result is some(round) {
    1 <= round < @counts.size and 4 * @counts[round] < @counts[0]
  }

  claim every at in 0..(result else @counts.size) { 4 * @counts[at] >= @counts[0] }

  @counts.find_where(count => 4 * count < @counts[0])
}

// The last round that's knitted while the hat is still open, or 0 if the first one closes it.
pub fn Progress.last_open_round(self) -> Int {
  if @closing_round() is some(round) { round - 1 } else { @rounds_done() }
}

// How many rounds count toward the height. If none closes the hat, they all do.
pub fn Pattern.rounds_that_count(self, progress: Progress) -> Count {
  proved require progress == @follow()

  claim result == @depth()

  progress.closing_round() else @rounds.size
}

// The claims' own definition of the rounds that count, which is kept apart from the code's.
pub spec fn Pattern.depth(self) -> Count { @follow().closing_round() else @rounds.size }

// Whether each count is what its round makes of the count before it.
pub spec fn Pattern.gives(self, counts: [Count]) -> Bool {
  counts.size <= @rounds.size + 1
    and every at in 1..counts.size { @rounds[at - 1].work(counts[at - 1]) == counts[at] }
}

// Whether the pattern states this round's count just as it is in `counts`, or doesn't state it.
pub spec fn Pattern.agrees(self, counts: [Count], round: Int) -> Bool {
  if 1 <= round <= @stated.size and @stated[round - 1] is some(stated) {
    round < counts.size and counts[round] == stated
  }
}

// Knits the pattern, as far as it can be knitted.
pub fn Pattern.follow(self) -> Progress {
  spec done = result.rounds_done()
  spec left = result.stitches_left()

  claim result.counts[0] == @cast_on and @gives(result.counts)

  // It stops only for the reason that it gives.
  claim match result.snag {
    none => done == @rounds.size and (left % 2 == 0 or not @finish.pairs)
    some(:uneven) => done < @rounds.size and @rounds[done].work(left) is none
    some(:too_many) => done < @rounds.size and @rounds[done].work(left) is some(n) and n > max_count
    some(:odd_finish) => done == @rounds.size and left % 2 == 1 and @finish.pairs
    some(:miscounted(stated)) =>
      1 <= done <= @stated.size and @stated[done - 1] == stated and stated != left
  }

  // It never goes past a wrong count.
  claim every round in 0..done { @agrees(result.counts, round) }
  claim @agrees(result.counts, done) or result.snag is some(:miscounted(_))

  var counts: List<Count> = [@cast_on], stitches = @cast_on
  for at, round in @rounds {
    invariant counts.size == at + 1 and counts[0] == @cast_on and counts[at] == stitches
    invariant every earlier in 0..=at { @agrees(counts, earlier) }

    made = round.work(stitches) else return Progress { counts, snag: :uneven }
    stitches = Count.of(made) else return Progress { counts, snag: :too_many }
    counts.push(stitches)
    if at < @stated.size and @stated[at] is some(stated) and stated != stitches {
      return Progress { counts, snag: :miscounted(stated) }
    }
  }

  Progress { counts, snag: if @finish.pairs and stitches % 2 == 1 { :odd_finish } else { none } }
}

// Counts change nothing in the knitting, except to stop it if one is wrong.
pub proof fn counts_only_stop_the_knitting(pattern: Pattern) {
  spec plain = pattern.without_counts()
  claim if pattern.has_right_counts() {
    pattern.follow() == plain.follow()
  } else {
    pattern.follow().snag is not none
  }

  counts = pattern.follow().counts
  plain_counts = plain.follow().counts
  rounds = min(counts.size, plain_counts.size) - 1
  same_rounds_give_same_counts(pattern, plain, counts, plain_counts, rounds)
}

pub proof fn same_rounds_give_same_counts(
  one: Pattern,
  other: Pattern,
  counts: [Count],
  other_counts: [Count],
  rounds: Size,
) {
  require one.gives(counts), other.gives(other_counts)
  require rounds < counts.size, rounds < other_counts.size, counts[0] == other_counts[0]
  require every at in 0..rounds { one.rounds[at] == other.rounds[at] }

  claim every at in 0..=rounds { counts[at] == other_counts[at] }

  if rounds > 0 {
    same_rounds_give_same_counts(one, other, counts, other_counts, rounds - 1)
  }
}
