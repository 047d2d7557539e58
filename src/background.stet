// The background model, in which each letter of a word is drawn by itself, with its frequency in
// some sequences, or with one that the user gives.
import big { Nat }
import ./distribution { Weights }
import ./dna { Base, Letter }
import ./fraction { Fraction }

// How often each letter occurs on the strand that's written in the files.
pub data Census { bases: [Size; 4] = [0; 4], unknown: Size = 0 }

pub fn Census.add(edit self, letters: [Letter]) {
  claim every base: Base {
    @bases[Int(base)] == (old @bases)[Int(base)] + letters.count(letter => letter.base == base)
  }

  claim @unknown == old @unknown + letters.count(letter => letter.base is none)

  for letter in letters { @add_letter(letter) }
}

pub fn Census.add_letter(edit self, letter: Letter) {
  if letter.base is some(base) { @bases[Int(base)] += 1 } else { @unknown += 1 }
}

pub spec fn Census.is_sum_of(self, parts: [Census]) -> Bool {
  @unknown == parts.sum(part => part.unknown) and every base: Base {
    @bases[Int(base)] == parts.sum(part => part.bases[Int(base)])
  }
}

pub fn Census.sum_of(parts: [Census]) -> Census {
  claim result.is_sum_of(parts)

  Census {
    bases: [
      parts.sum(part => part.bases[0]),
      parts.sum(part => part.bases[1]),
      parts.sum(part => part.bases[2]),
      parts.sum(part => part.bases[3]),
    ],
    unknown: parts.sum(part => part.unknown),
  }
}

// The sum of two bases' counts.
pub type PairCount = u64 where it <= 1 << 57

// Both strands are counted, and each base pair has one base on each. So A is as likely as T, and C
// as G, and a score has the same chance on either strand.
pub data Background { at_pairs: PairCount, gc_pairs: PairCount } where at_pairs > 0 or gc_pairs > 0

pub fn Background.uniform() -> Background { Background { at_pairs: 1, gc_pairs: 1 } }

// Returns none if there's no known letter to measure.
pub fn Background.of(census: Census) -> Background? {
  claim (result is none) == every base: Base { census.bases[Int(base)] == 0 }
  claim if result is some(background) {
    every base: Base {
      background.weights()[Int(base)]
        == census.bases[Int(base)] + census.bases[Int(base.complement)]
    }
  }

  at_pairs = u64(census.bases[Int(Base.a)] + census.bases[Int(Base.t)])
  gc_pairs = u64(census.bases[Int(Base.c)] + census.bases[Int(Base.g)])
  if at_pairs == 0 and gc_pairs == 0 { return none }
  Background { at_pairs, gc_pairs }
}

const max_share_denominator = 1_000_000_000_000_000

// The share of the letters that are C or G.
pub data GcShare { numerator: u64, denominator: u64 }
  where 0 < numerator < denominator <= max_share_denominator

pub GcShare is Shown {
  fn text(self) -> Text { "{@numerator}/{@denominator}" }
}

pub GcShare is FromText {
  misfit = "has to be above 0 and below 1, such as 0.41, with a denominator of at most 10^15"

  fn read(text: Str) -> GcShare? {
    (top, bottom) = (try fraction.parse_chance(text)).lowest_terms()
    (numerator, denominator) = (try top.to_u64(), try bottom.to_u64())
    if not (0 < numerator < denominator <= max_share_denominator) { return none }
    GcShare { numerator, denominator }
  }
}

pub fn GcShare.background(self) -> Background {
  // Out of twice the denominator, C and G each have half of the share, and A and T half of the
  // rest.
  claim result.weights().sum() == 2 * @denominator
  claim every base: Base {
    result.weights()[Int(base)]
      == if base is :c | :g { @numerator } else { @denominator - @numerator }
  }

  Background { at_pairs: @denominator - @numerator, gc_pairs: @numerator }
}

pub fn Background.weights(self) -> Weights { [@at_pairs, @gc_pairs, @gc_pairs, @at_pairs] }

pub fn Background.has_every_base(self) -> Bool {
  claim result == every base: Base { @weights()[Int(base)] > 0 }

  @at_pairs > 0 and @gc_pairs > 0
}

pub fn Background.frequency(self, base: Base) -> Fraction {
  claim result.numerator.value() == @weights()[Int(base)]
  claim result.denominator.value() == 2 * (@at_pairs + @gc_pairs)

  Fraction {
    numerator: Nat.from_u64(@weights()[Int(base)]),
    denominator: Nat.from_u64(@weights().sum()),
  }
}
