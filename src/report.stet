// Prints each command's table, with tabs between its columns.
import io
import ./background { Background }
import ./chance { Chance }
import ./cutoff { Calibration }
import ./distribution { Distribution }
import ./dna { Base }
import ./inputs { Sample }
import ./motif { Motif }
import ./scan

pub fn print_background(sample: Sample) {
  Console.print("letter\tcount\tfrequency\texact_frequency")
  for base in Base.all {
    frequency = chance_cells(sample.background.frequency(base))
    Console.print("{Char(base.symbol)}\t{sample.census.bases[Int(base)]}\t{frequency}")
  }

  Console.print("unknown\t{sample.census.unknown}\tNA\tNA")
}

pub fn print_scores(motifs: [Motif], background: Background) {
  Console.print("motif\tscore\twords\twords_reaching\tchance\texact_chance\ttail\texact_tail")
  for motif in motifs {
    counts = Distribution.of_word_counts(motif.columns)
    chances = Distribution.of(motif.columns, background.weights())
    for level in chances.levels {
      words = counts.level_of(level.score)
      chance = chance_cells(chances.chance(level.weight))
      tail = chance_cells(chances.chance(level.tail))
      Console.print("{motif.name}\t{level.score}\t{words.weight}\t{words.tail}\t{chance}\t{tail}")
    }
  }
}

pub fn print_cutoffs(motifs: [Motif], background: Background, rate: Chance) {
  Console.print("motif\tcutoff\twords_reaching\ttail\texact_tail")
  for motif in motifs {
    calibration = cutoff.calibrate(motif, background, rate)
    if calibration.cutoff is some(score) {
      counts = Distribution.of_word_counts(motif.columns)
      tail = chance_cells(calibration.tail_chance(score))
      Console.print("{motif.name}\t{score}\t{counts.level_of(score).tail}\t{tail}")
    } else {
      Console.print("{motif.name}\tnone\tNA\tNA\tNA")
      io.print_error("{motif.name}: {cutoff_summary(calibration)}")
    }
  }
}

// The totals for each motif go to standard error, so that the output is only the table.
pub fn print_matches(motifs: [Motif], sample: Sample, rate: Chance) {
  Console.print("motif\tfile\tsequence\tstart\tend\tstrand\tword\tscore\ttail\texact_tail")
  for motif in motifs { print_motif_matches(motif, sample, rate) }
}

fn print_motif_matches(motif: Motif, sample: Sample, rate: Chance) {
  calibration = cutoff.calibrate(motif, sample.background, rate)
  width = motif.columns.size
  var tails = Map<Int, Text>()  // Putting a fraction in its lowest terms is slow.
  var match_count = 0, scored = 0, skipped = 0
  for file in sample.files {
    for sequence in file.sequences {
      scan.each_block(motif.columns, calibration.cutoff, sequence.letters, findings => {
        for found in findings.matches {
          place = "{file.name}\t{sequence.name}\t{found.start + 1}\t{found.start + width}"
          word = found.word(width, sequence.letters)
          tail = tails.get_or_insert_by(
            found.score,
            () => chance_cells(calibration.tail_chance(found.score)),
          )
          Console.print("{motif.name}\t{place}\t{found.strand.sign}\t{word}\t{found.score}\t{tail}")
        }

        match_count += findings.matches.size
        scored += findings.scored
        skipped += findings.skipped
      })
    }
  }

  io.print_error("{motif.name}: {cutoff_summary(calibration)}")
  io.print_error(
    "{motif.name}: matches {match_count}, windows scored {scored}, windows skipped {skipped}"
  )
}

fn cutoff_summary(calibration: Calibration) -> Text {
  if calibration.cutoff is some(score) {
    return "cutoff {score}, with tail chance {calibration.tail_chance(score).rounded()}"
  }

  best = calibration.chances.levels[0].score
  "no score meets the rate: the highest, {best}, has tail chance {calibration.tail_chance(best).rounded()}"
}

// A chance takes two columns: one to read or sort by, and one that's exact.
fn chance_cells(chance: Chance) -> Text { "{chance.rounded()}\t{chance.exact()}" }
