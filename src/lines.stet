// The lines that a pattern's rounds are written on.
import ./rounds { Count }

// Rounds by their numbers. Both ends are included.
pub data Range { first: Count, last: Count } where first <= last

pub fn Range.size(self) -> Count { @last - @first + 1 }

// `rounds 11-28: repeat rounds 7-10` gives the rounds 11 to 28, and repeats 7 to 10.
pub data Line {
  number: Int,
  rounds: Range,
  repeats: Range? = none,
  count: Count? = none,  // What it says that its last round leaves. No number can follow this.
} where if repeats is some(turn) { turn.last < rounds.first and turn.size() <= rounds.size() }
