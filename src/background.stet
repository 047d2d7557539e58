// The background model, in which each letter of a word is drawn by itself, with its frequency in
// the sequences.
import big { Nat }
import ./chance { Chance }
import ./distribution { Weights }
import ./dna { Base, Letter }

// How often each letter occurs on the strand that's written in the files.
pub data Census { bases: [Size; 4] = [0; 4], unknown: Size = 0 }

pub fn Census.add(edit self, letters: [Letter]) {
  claim every base: Base {
    @bases[Int(base)] == (old @bases)[Int(base)] + letters.count(letter => letter.base == base)
  }

  claim @unknown == old @unknown + letters.count(letter => letter.base is none)

  for letter in letters {
    if letter.base is some(base) { @bases[Int(base)] += 1 } else { @unknown += 1 }
  }
}

// The sum of two bases' counts.
pub type PairCount = u64 where it <= 1 << 57

// Both strands are counted, and each base pair has one base on each. So A is as likely as T, and C
// as G, and a score has the same chance on either strand.
pub data Background { at_pairs: PairCount, gc_pairs: PairCount } where at_pairs > 0 or gc_pairs > 0

pub fn Background.uniform() -> Background { Background { at_pairs: 1, gc_pairs: 1 } }

// Returns none if there's no known letter to measure.
pub fn Background.of(census: Census) -> Background? {
  claim (result is none) == every base: Base { census.bases[Int(base)] == 0 }
  claim if result is some(background) {
    every base: Base {
      background.weights()[Int(base)]
        == census.bases[Int(base)] + census.bases[Int(base.complement)]
    }
  }

  at_pairs = u64(census.bases[Int(Base.a)] + census.bases[Int(Base.t)])
  gc_pairs = u64(census.bases[Int(Base.c)] + census.bases[Int(Base.g)])
  if at_pairs == 0 and gc_pairs == 0 { return none }
  Background { at_pairs, gc_pairs }
}

pub fn Background.weights(self) -> Weights { [@at_pairs, @gc_pairs, @gc_pairs, @at_pairs] }

pub fn Background.frequency(self, base: Base) -> Chance {
  claim result.numerator.value() == @weights()[Int(base)]
  claim result.denominator.value() == 2 * (@at_pairs + @gc_pairs)

  Chance {
    numerator: Nat.from_u64(@weights()[Int(base)]),
    denominator: Nat.from_u64(@weights().sum()),
  }
}
