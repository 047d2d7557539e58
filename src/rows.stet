// What the tables have to hold. Only claims use this, and it never runs.
part of report

// To a proof, these are none if the call doesn't return.
fn known_calibration(motif: Motif, background: Background, rate: Chance) -> Calibration? {
  cutoff.calibrate(motif, background, rate)
}

fn known_tail(calibration: Calibration, score: Int) -> Text? {
  chance_cells(calibration.tail_chance(score))
}

spec fn motif_rows(motif: Motif, sample: Sample, rate: Chance) -> [u8] {
  calibration = known_calibration(motif, sample.background, rate) else return []
  sample.files.flat_map(file => file_rows(motif, calibration, file))
}

spec fn file_rows(motif: Motif, calibration: Calibration, file: SequenceFile) -> [u8] {
  file.sequences.flat_map(sequence => sequence_rows(motif, calibration, file.name, sequence))
}

spec fn sequence_rows(
  motif: Motif,
  calibration: Calibration,
  file_name: Str,
  sequence: Sequence,
) -> [u8] {
  windows = sequence.letters.size - motif.columns.size + 1
  hits = scan.hits_before(motif.columns, calibration.cutoff, sequence.letters, windows)
  rows_of(motif, calibration, file_name, sequence, hits)
}

spec fn rows_of(
  motif: Motif,
  calibration: Calibration,
  file_name: Str,
  sequence: Sequence,
  hits: [Hit],
) -> [u8] {
  hits.flat_map(hit => match_row(motif, calibration, file_name, sequence, hit))
}

spec fn match_row(
  motif: Motif,
  calibration: Calibration,
  file_name: Str,
  sequence: Sequence,
  hit: Hit,
) -> [u8] {
  opaque
  end = hit.start + motif.columns.size
  if hit.start < 0
      or end > sequence.letters.size
      or not (Int.min_value() <= hit.score <= Int.max_value()) {
    return []
  }

  tail = known_tail(calibration, hit.score) else return []
  word = scan.word_in(sequence.letters[hit.start..end], hit.strand).map(base => base.symbol)
  "{motif.name}\t{file_name}\t{sequence.name}\t{hit.start + 1}\t{end}\t{hit.strand.sign}\t".bytes
    + word
    + "\t{hit.score}\t{tail}\n".bytes
}

spec fn are_tails_of(tails: Map<Int, Text>, calibration: Calibration) -> Bool {
  every score, cells in tails { known_tail(calibration, score) == cells }
}
