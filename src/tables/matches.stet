// Prints each motif's matches and totals, for `scan`.
part of report

const matches_header = "motif\tfile\tsequence\tstart\tend\tstrand\tword\tscore\ttail\texact_tail"

// The totals for each motif go to standard error, so that the output is only the table.
pub fn print_matches(motifs: [Motif], sample: Sample, rate: Fraction, only_best: Bool) {
  claim never panics except ["deep recursion", Fraction.rounded, fraction.quotient, Totals.add]
  claim io.printed()
    == "{matches_header}\n".bytes
      + motifs.flat_map(motif => motif_rows(motif, sample, rate, only_best))
  claim every motif in motifs { has_printed_totals(motif, sample, rate) }

  Console.print(matches_header)
  for at, motif in motifs {
    // No earlier motif's totals were left out.
    invariant every earlier in motifs[..at] { has_printed_totals(earlier, sample, rate) }

    // The earlier motifs' rows are all out before this one's begin.
    invariant io.printed()
      == "{matches_header}\n".bytes
        + motifs[..at].flat_map(earlier => motif_rows(earlier, sample, rate, only_best))

    print_motif_matches(motif, sample, rate, only_best)
  }
}

fn print_motif_matches(motif: Motif, sample: Sample, rate: Fraction, only_best: Bool) {
  claim io.printed() == motif_rows(motif, sample, rate, only_best)
  claim has_printed_totals(motif, sample, rate)

  calibration = cutoff.calibrate(motif, sample.background, rate)
  prove known_calibration(motif, sample.background, rate) == calibration

  // The two tail columns, by score. Putting a fraction in its lowest terms is slow.
  var tails = Map<Int, Text>(), totals = Totals {}
  for at, file in sample.files {
    invariant every quantity: Quantity {
      amount(totals, quantity)
        == sample.files[..at].sum(earlier => file_total(quantity, motif, calibration, earlier))
    }

    invariant are_tails_of(tails, calibration)
    invariant io.printed()
      == sample.files[..at].flat_map(earlier => file_rows(motif, calibration, earlier, only_best))

    totals.add(print_file_matches(motif, calibration, file, only_best, edit tails))
  }

  prove io.printed() == motif_rows(motif, sample, rate, only_best)

  io.print_error("{motif.name}: {cutoff_summary(calibration)}")
  Totals { matches, scored, skipped } = totals
  line = "{motif.name}: matches {matches}, windows scored {scored}, windows skipped {skipped}"

  // These steps make the proof much quicker.
  prove matches == sample.files.sum(file => file_total(:matches, motif, calibration, file))
  prove scored == sample.files.sum(file => file_total(:scored, motif, calibration, file))
  prove skipped == sample.files.sum(file => file_total(:skipped, motif, calibration, file))
  prove line.bytes == totals_line(motif, sample, rate) by {
    unfold totals_line(motif, sample, rate)
  }

  io.print_error(line)
}

fn print_file_matches(
  motif: Motif,
  calibration: Calibration,
  file: SequenceFile,
  only_best: Bool,
  edit tails: Map<Int, Text>,
) -> Totals {
  proved require calibration.chances.covers(motif.columns)
  proved require are_tails_of(tails, calibration)
  claim are_tails_of(tails, calibration)
  claim io.printed() == file_rows(motif, calibration, file, only_best)
  claim every quantity: Quantity {
    amount(result, quantity) == file_total(quantity, motif, calibration, file)
  }

  var totals = Totals {}
  for sequence in file.sequences {
    if only_best {
      totals.add(print_best_matches(motif, calibration, file.name, sequence, edit tails))
    } else {
      totals.add(print_sequence_matches(motif, calibration, file.name, sequence, edit tails))
    }
  }

  totals
}

fn print_sequence_matches(
  motif: Motif,
  calibration: Calibration,
  file_name: Str,
  sequence: Sequence,
  edit tails: Map<Int, Text>,
) -> Totals {
  proved require calibration.chances.covers(motif.columns)
  proved require are_tails_of(tails, calibration)
  claim are_tails_of(tails, calibration)
  claim io.printed() == sequence_rows(motif, calibration, file_name, sequence, only_best: false)
  claim are_totals_of(result, motif, calibration, sequence)

  var walk = Walk(motif.columns, calibration.cutoff, sequence.letters)
  while not walk.is_finished() {
    invariant are_tails_of(tails, calibration)
    invariant io.printed() == rows_of(
      motif,
      calibration,
      file_name,
      sequence,
      scan.hits_before(motif.columns, calibration.cutoff, sequence.letters, walk.done),
    )

    print_rows(motif, calibration, file_name, sequence, walk.next_block(), edit tails)
  }

  walk.totals
}

fn print_rows(
  motif: Motif,
  calibration: Calibration,
  file_name: Str,
  sequence: Sequence,
  matches: [Match],
  edit tails: Map<Int, Text>,
) {
  proved require every found in matches {
    scan.is_scorable(motif.columns.size, sequence.letters, found.start)
      and calibration.chances.has(found.score)
  }

  proved require are_tails_of(tails, calibration)
  claim are_tails_of(tails, calibration)
  claim io.printed()
    == rows_of(motif, calibration, file_name, sequence, matches.map(found => found.hit()))

  // Working these out for each row would slow a scan that has many matches.
  if matches.is_empty() { return }
  names = "{name_cell(motif.name)}\t{name_cell(file_name)}\t{name_cell(sequence.name)}"
  for at, found in matches {
    // Each earlier match has its row, and nothing else is out.
    invariant io.printed() == rows_of(
      motif,
      calibration,
      file_name,
      sequence,
      matches[..at].map(earlier => earlier.hit()),
    )

    print_row(motif, calibration, names, sequence, found, edit tails)
  }
}

fn print_row(
  motif: Motif,
  calibration: Calibration,
  names: Str,
  sequence: Sequence,
  found: Match,
  edit tails: Map<Int, Text>,
) {
  proved require scan.is_scorable(motif.columns.size, sequence.letters, found.start)
  proved require calibration.chances.has(found.score)
  proved require are_tails_of(tails, calibration)
  claim are_tails_of(tails, calibration)
  claim io.printed() == match_row(motif, calibration, names, sequence, found.hit())

  width = motif.columns.size
  place = "{found.start + 1}\t{found.start + width}"
  word = found.word(width, sequence.letters)
  tail =
    tails.get_or_insert_by(found.score, () => fraction_cells(calibration.tail_chance(found.score)))
  Console.print("{names}\t{place}\t{found.strand.sign}\t{word}\t{found.score}\t{tail}")
}
