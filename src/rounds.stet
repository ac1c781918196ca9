// One round of knitting, and what it does to the number of stitches on the needles.

// Repeats are written out in memory, so their size needs a limit. See NOTES.md.
pub const max_count = 10_000

// A number of stitches, rounds or repeats.
pub type Count = Int where 1 <= it <= max_count

// `uses` is how many stitches come off the left needle, and `makes` how many go on the right one.
pub table Stitch | uses: u8 | makes: u8 {
  k              | 1        | 1
  p              | 1        | 1
  sl             | 1        | 1
  k2tog          | 2        | 1
  p2tog          | 2        | 1
  ssk            | 2        | 1
  skp            | 2        | 1
  k3tog          | 3        | 1
  p3tog          | 3        | 1
  sk2p           | 3        | 1
  s2kp           | 3        | 1
  cdd            | 3        | 1
  kfb            | 1        | 2
  m1             | 0        | 1
  m1l            | 0        | 1
  m1r            | 0        | 1
  yo             | 0        | 1
}

pub spec fn used_by(stitches: [Stitch]) -> Int { stitches.sum(stitch => Int(stitch.uses)) }
pub spec fn made_by(stitches: [Stitch]) -> Int { stitches.sum(stitch => Int(stitch.makes)) }

// Stitches that are worked in order. The totals are kept, since a search asks for them often.
pub type Run {
  pub readonly stitches: List<Stitch>,
  pub readonly uses: Int,
  pub readonly makes: Int,
}
  claim @uses == used_by(@stitches) and @makes == made_by(@stitches)
  claim @uses >= 0 and @makes >= @stitches.size

pub fn Run.new(take stitches: List<Stitch>) -> Run {
  claim result.stitches == old stitches

  uses = stitches.sum(stitch => Int(stitch.uses))
  makes = stitches.sum(stitch => Int(stitch.makes))
  Run { stitches, uses, makes }
}

// A round works `opening`, then `repeat` as many times as there are stitches for, then `closing`.
// One that spells out all of its stitches has an empty repeat.
pub data Round { opening: Run, repeat: Run, closing: Run }
  where repeat.uses > 0 or repeat.stitches.is_empty(),
    opening.stitches.size + repeat.stitches.size + closing.stitches.size <= max_count

// Whether working the repeat `times` times takes exactly `before` stitches, and leaves `after`.
pub spec fn Round.is_worked(self, times: Int, before: Int, after: Int) -> Bool {
  times >= 1
    and before == @opening.uses + times * @repeat.uses + @closing.uses
    and after == @opening.makes + times * @repeat.makes + @closing.makes
}

// The stitches that the round uses outside its repeat.
pub fn Round.fixed_uses(self) -> Int { @opening.uses + @closing.uses }

// How often the repeat is worked over this many stitches, or none if it doesn't come out even.
pub fn Round.repeats_over(self, stitches: Count) -> Count? {
  spare = stitches - @fixed_uses()
  if @repeat.uses == 0 {
    return if spare == 0 { 1 } else { none }
  }

  if spare < @repeat.uses { return none }

  // Searches spend most of their time here, so it divides just once.
  times = spare / @repeat.uses
  if times * @repeat.uses == spare { times } else { none }
}

// The stitches that the round leaves, or none if it can't use exactly the ones that it's given.
pub fn Round.work(self, stitches: Count) -> Int? {
  claim if result is some(left) {
    any times: Int { @is_worked(times, stitches, left) }
  }

  claim every times: Int, left: Int {
    if @is_worked(times, stitches, left) { result == left }
  }

  claim if result is some(left) { left >= 1 }

  times = try @repeats_over(stitches)
  left = @opening.makes + times * @repeat.makes + @closing.makes
  prove @is_worked(times, stitches, left)
  left
}

pub spec fn repeated(stitches: [Stitch], times: Int) -> [Stitch] {
  if times <= 0 { [] } else { repeated(stitches, times - 1) + stitches }
}

// Every stitch of the round in order, with the repeat written out `times` times.
pub spec fn Round.stitches(self, times: Int) -> [Stitch] {
  @opening.stitches + repeated(@repeat.stitches, times) + @closing.stitches
}

pub fn Round.expand(self, times: Count) -> List<Stitch> {
  claim @is_worked(times, used_by(result), made_by(result))
  claim result == @stitches(times)
  claim never panics
  claim result.size <= times * max_count

  var stitches = copy @opening.stitches
  for done in 0..times {
    invariant used_by(stitches) == @opening.uses + done * @repeat.uses
    invariant made_by(stitches) == @opening.makes + done * @repeat.makes
    invariant stitches == @opening.stitches + repeated(@repeat.stitches, done)
    invariant stitches.size == @opening.stitches.size + done * @repeat.stitches.size

    stitches.extend(@repeat.stitches)
  }

  stitches + @closing.stitches
}
