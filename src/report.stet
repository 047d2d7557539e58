// Prints each command's table, with tabs between its columns.
import io
import ./background { Background }
import ./chance { Chance }
import ./cutoff { Calibration }
import ./distribution { Distribution }
import ./dna { Base }
import ./inputs { Sample }
import ./motif { Motif }

pub fn print_background(sample: Sample) {
  Console.print("letter\tcount\tfrequency\texact_frequency")
  for base in Base.all {
    frequency = chance_cells(sample.background.frequency(base))
    Console.print("{Char(base.symbol)}\t{sample.census.bases[Int(base)]}\t{frequency}")
  }

  Console.print("unknown\t{sample.census.unknown}\tNA\tNA")
}

pub fn print_scores(motifs: [Motif], background: Background) {
  Console.print("motif\tscore\twords\twords_reaching\tchance\texact_chance\ttail\texact_tail")
  for motif in motifs {
    counts = Distribution.of_word_counts(motif.columns)
    chances = Distribution.of(motif.columns, background.weights())
    for level in chances.levels {
      words = counts.level_of(level.score)
      chance = chance_cells(chances.chance(level.weight))
      tail = chance_cells(chances.chance(level.tail))
      Console.print("{motif.name}\t{level.score}\t{words.weight}\t{words.tail}\t{chance}\t{tail}")
    }
  }
}

pub fn print_cutoffs(motifs: [Motif], background: Background, rate: Chance) {
  Console.print("motif\tcutoff\twords_reaching\ttail\texact_tail")
  for motif in motifs {
    calibration = cutoff.calibrate(motif, background, rate)
    if calibration.cutoff is some(score) {
      counts = Distribution.of_word_counts(motif.columns)
      tail = chance_cells(calibration.tail_chance(score))
      Console.print("{motif.name}\t{score}\t{counts.level_of(score).tail}\t{tail}")
    } else {
      Console.print("{motif.name}\tnone\tNA\tNA\tNA")
      io.print_error("{motif.name}: {cutoff_summary(calibration)}")
    }
  }
}

fn cutoff_summary(calibration: Calibration) -> Text {
  if calibration.cutoff is some(score) {
    return "cutoff {score}, with tail chance {calibration.tail_chance(score).rounded()}"
  }

  best = calibration.chances.levels[0].score
  "no score meets the rate: the highest, {best}, has tail chance {calibration.tail_chance(best).rounded()}"
}

// A chance takes two columns: one to read or sort by, and one that's exact.
fn chance_cells(chance: Chance) -> Text { "{chance.rounded()}\t{chance.exact()}" }
