// Prints just the matches that have their sequence's highest score, for `scan --best`.
part of report

// This takes two passes, since any number of matches may tie before a better one turns up. The
// first finds the highest score, and the second scans with that as its cutoff.
fn print_best_matches(
  motif: Motif,
  calibration: Calibration,
  file_name: Str,
  sequence: Sequence,
  edit progress: Progress,
) {
  proved require calibration.chances.covers(motif.columns)
  proved require are_tails_of(progress.tails, calibration)
  claim are_tails_of(progress.tails, calibration)
  claim io.printed() == sequence_rows(motif, calibration, file_name, sequence, only_best: true)
  claim every total: Total {
    progress.totals.count(total)
      == (old progress).totals.count(total) + sequence_total(total, motif, calibration, sequence)
  }

  highest = find_highest(motif, calibration, sequence, edit progress.totals) else return
  for block in 0..scan.block_count(motif.columns, sequence.letters) {
    best = scan.find_in_block(motif.columns, highest, sequence.letters, block).matches
    print_rows(motif, calibration, file_name, sequence, best, edit progress.tails)
  }
}

// Returns none if the sequence has no match. The totals get all of its matches, however weak.
fn find_highest(
  motif: Motif,
  calibration: Calibration,
  sequence: Sequence,
  edit totals: Totals,
) -> Int? {
  var highest: Int? = none
  for block in 0..scan.block_count(motif.columns, sequence.letters) {
    findings = scan.find_in_block(motif.columns, calibration.cutoff, sequence.letters, block)
    for found in findings.matches { highest = max(found.score, highest else found.score) }
    totals.add(findings)
  }

  highest
}
