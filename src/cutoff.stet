// Chooses the score from which a motif's matches are significant.
import ./background { Background }
import ./chance { Chance }
import ./distribution { Distribution, Level }
import ./motif { Motif }

// A motif's chances under a background, and its cutoff, which is none if no score meets the rate.
pub data Calibration { chances: Distribution, cutoff: Int? }

pub fn calibrate(motif: Motif, background: Background, rate: Chance) -> Calibration {
  chances = Distribution.of(motif.columns, background.weights())
  lowest: read Level? =
    chances.levels.last_where(level => chances.chance(level.tail).is_at_most(rate))
  cutoff = lowest?.score
  Calibration { chances, cutoff }
}

// The chance that a random word reaches this score, which has to be attainable.
pub fn Calibration.tail_chance(self, score: Int) -> Chance {
  @chances.chance(@chances.level_of(score).tail)
}
