// Prints each motif's cutoff, for `cutoffs`.
part of report

const cutoffs_header = "motif\tcutoff\twords_reaching\ttail\texact_tail"

pub fn print_cutoffs(motifs: [Motif], background: Background, rate: Fraction) {
  claim never panics except ["deep recursion", Fraction.rounded, fraction.quotient]
  claim io.printed()
    == "{cutoffs_header}\n".bytes + motifs.flat_map(motif => cutoff_row(motif, background, rate))

  Console.print(cutoffs_header)
  for at, motif in motifs {
    invariant io.printed()
      == "{cutoffs_header}\n".bytes
        + motifs[..at].flat_map(earlier => cutoff_row(earlier, background, rate))

    print_cutoff(motif, background, rate)
  }
}

fn print_cutoff(motif: Motif, background: Background, rate: Fraction) {
  claim io.printed() == cutoff_row(motif, background, rate)

  calibration = cutoff.calibrate(motif, background, rate)
  prove known_calibration(motif, background, rate) == calibration
  if calibration.cutoff is some(score) {
    counts = Distribution.of_word_counts(motif.columns)
    tail = fraction_cells(calibration.tail_chance(score))
    Console.print("{name_cell(motif.name)}\t{score}\t{counts.level_of(score).tail}\t{tail}")
  } else {
    Console.print("{name_cell(motif.name)}\tnone\tNA\tNA\tNA")
    io.print_error("{motif.name}: {cutoff_summary(calibration)}")
  }
}
