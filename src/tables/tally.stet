// Prints how many matches each motif has in each file, beside the number that chance would give.
part of report

const tally_header = "motif\tfile\tcutoff\tsequences\tsequences_matched\tscored\tskipped\tmatches\texpected\texact_expected\tratio"

pub fn print_tally(motifs: [Motif], sample: Sample, rate: Fraction) {
  claim never panics except ["deep recursion", Fraction.rounded, fraction.quotient, Totals.add]
  claim io.printed()
    == "{tally_header}\n".bytes + motifs.flat_map(motif => tally_rows(motif, sample, rate))

  Console.print(tally_header)
  for at, motif in motifs {
    invariant io.printed()
      == "{tally_header}\n".bytes
        + motifs[..at].flat_map(earlier => tally_rows(earlier, sample, rate))

    print_motif_tally(motif, sample, rate)
  }
}

fn print_motif_tally(motif: Motif, sample: Sample, rate: Fraction) {
  claim io.printed() == tally_rows(motif, sample, rate)

  calibration = cutoff.calibrate(motif, sample.background, rate)
  prove known_calibration(motif, sample.background, rate) == calibration

  // The two expected columns, by the number of windows scored. Putting a fraction in its lowest
  // terms takes longer than scanning a short file, and many short files have few different sizes.
  var expectations = Map<Size, Text>()
  for at, file in sample.files {
    invariant are_expectations_of(expectations, calibration)
    invariant io.printed()
      == sample.files[..at].flat_map(earlier => tally_row(motif, calibration, earlier))

    print_file_tally(motif, calibration, file, edit expectations)
  }

  if calibration.cutoff is none {
    io.print_error("{motif.name}: {cutoff_summary(calibration)}")
  }
}

fn print_file_tally(
  motif: Motif,
  calibration: Calibration,
  file: SequenceFile,
  edit expectations: Map<Size, Text>,
) {
  proved require if calibration.cutoff is some(score) { calibration.chances.has(score) }
  proved require are_expectations_of(expectations, calibration)
  claim are_expectations_of(expectations, calibration)
  claim io.printed() == tally_row(motif, calibration, file)

  (totals, matched) = count_file(motif, calibration, file)
  Totals { matches, scored, skipped } = totals
  counts = "{file.sequences.size}\t{matched}\t{scored}\t{skipped}\t{matches}"
  if calibration.cutoff is some(score) {
    expected = expected_matches(scored, calibration.tail_chance(score))
    cells = expectations.get_or_insert_by(scored, () => fraction_cells(expected))
    ratio = ratio_cell(matches, expected)
    Console.print(
      "{name_cell(motif.name)}\t{name_cell(file.name)}\t{score}\t{counts}\t{cells}\t{ratio}"
    )
  } else {
    Console.print("{name_cell(motif.name)}\t{name_cell(file.name)}\tnone\t{counts}\tNA\tNA\tNA")
  }
}

// Returns the file's totals, and how many of its sequences have a match.
fn count_file(motif: Motif, calibration: Calibration, file: SequenceFile) -> (Totals, Size) {
  claim every quantity: Quantity {
    amount(result.0, quantity) == file_total(quantity, motif, calibration, file)
  }

  claim result.1 == matched_count(motif, calibration, file.sequences)

  var totals = Totals {}, matched = 0
  for sequence in file.sequences {
    counted = count_sequence(motif, calibration, sequence)
    totals.add(counted)
    if counted.matches > 0 { matched += 1 }
  }

  (totals, matched)
}

fn count_sequence(motif: Motif, calibration: Calibration, sequence: Sequence) -> Totals {
  claim are_totals_of(result, motif, calibration, sequence)

  var walk = Walk(motif.columns, calibration.cutoff, sequence.letters)
  while not walk.is_finished() { _ = walk.next_block() }
  walk.totals
}

// Each window is scored on two strands.
fn expected_matches(scored: Size, tail: Fraction) -> Fraction {
  claim result.numerator.value() == 2 * scored * tail.numerator.value()
  claim result.denominator == tail.denominator

  Fraction { ..tail, numerator: tail.numerator.mul(Nat.from_u64(u64(2 * scored))) }
}

fn ratio_cell(matches: Size, expected: Fraction) -> Text {
  ratio_of(matches, expected)?.rounded() else "NA"
}

fn ratio_of(matches: Size, expected: Fraction) -> Fraction? {
  claim (result is none) == (expected.numerator.value() == 0)
  claim if result is some(ratio) {
    ratio.numerator.value() * expected.numerator.value()
      == matches * ratio.denominator.value() * expected.denominator.value()
  }

  if expected.numerator.is_zero() { return none }
  Fraction {
    numerator: expected.denominator.mul(Nat.from_u64(u64(matches))),
    denominator: expected.numerator,
  }
}
