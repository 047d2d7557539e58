// Chooses the score from which a motif's matches are significant.
import ./background { Background }
import ./distribution { Distribution, Level, Weights }
import ./fraction { Fraction }
import ./motif { Column, Motif }
import ./words { AnyScore }

// A motif's chances under a background, and its cutoff, which is none if no score meets the rate.
pub data Calibration { chances: Distribution, cutoff: Int? }

// Whether words that weigh this much together are no likelier than the rate.
spec fn is_within(rate: Fraction, weight: Int, columns: [Column], weights: Weights) -> Bool {
  weight * rate.denominator.value() <= rate.numerator.value() * words.total_weight(columns, weights)
}

spec fn qualifies(score: Int, columns: [Column], weights: Weights, rate: Fraction) -> Bool {
  words.is_attainable(columns, score)
    and is_within(rate, words.tail_weight(columns, weights, score), columns, weights)
}

pub fn calibrate(motif: Motif, background: Background, rate: Fraction) -> Calibration {
  spec columns = motif.columns
  spec weights = background.weights()

  // Every table that was accepted gets an answer.
  claim never panics except ["deep recursion"]
  claim terminates

  claim result.chances.describes(columns, weights) and result.chances.covers(columns)

  // The cutoff is the lowest score that qualifies, and it's none only if no score does.
  claim if result.cutoff is some(cutoff) { qualifies(cutoff, columns, weights, rate) }
  claim every score: AnyScore {
    if qualifies(score.value, columns, weights, rate) {
      result.cutoff is some(cutoff) and cutoff <= score.value
    }
  }

  // Chance matches are no likelier than the rate on the backward strand either, though it's never
  // looked at here.
  claim if result.cutoff is some(cutoff) {
    is_within(rate, words.backward_tail_weight(columns, weights, cutoff), columns, weights)
  }

  chances = Distribution.of(motif.columns, background.weights())
  lowest: read Level? =
    chances.levels.last_where(level => chances.chance(level.tail).is_at_most(rate))
  cutoff = lowest?.score
  proof words.strands_are_alike(columns, weights, cutoff else 0)
  Calibration { chances, cutoff }
}

// The chance that a random word reaches this score, which has to be attainable.
pub fn Calibration.tail_chance(self, score: Int) -> Fraction {
  proved require @chances.has(score)
  claim never panics
  claim every columns: List<Column> {
    every weights: Weights {
      if @chances.describes(columns, weights) {
        result.numerator.value() == words.tail_weight(columns, weights, score)
          and result.denominator.value() == words.total_weight(columns, weights)
      }
    }
  }

  @chances.chance(@chances.level_of(score).tail)
}
