// What the tables have to hold. Only claims use this, and it never runs.
//
// A spec function needs a value for every input, which is what each `return []` is for. None of
// them excuses a missing row: the reports are proved to have a chance for each score that they look
// up.
part of report

// To a proof, these are none if the call doesn't return.
fn known_calibration(motif: Motif, background: Background, rate: Fraction) -> Calibration? {
  cutoff.calibrate(motif, background, rate)
}

fn known_tail(calibration: Calibration, score: Int) -> Text? {
  proved require calibration.chances.has(score)

  fraction_cells(calibration.tail_chance(score))
}

fn known_chances(motif: Motif, background: Background) -> Distribution? {
  Distribution.of(motif.columns, background.weights())
}

fn known_cells(chances: Distribution, weight: Nat) -> Text? {
  fraction_cells(chances.chance(weight))
}

spec fn score_rows(motif: Motif, background: Background) -> [u8] {
  opaque
  chances = known_chances(motif, background) else return []
  chances.levels.flat_map(level => score_row(motif, chances, level))
}

spec fn score_row(motif: Motif, chances: Distribution, level: Level) -> [u8] {
  opaque
  having = words.score_weight(motif.columns, words.counting_weights, level.score)
  reaching = words.tail_weight(motif.columns, words.counting_weights, level.score)
  chance = known_cells(chances, level.weight) else return []
  tail = known_cells(chances, level.tail) else return []
  "{name_cell(motif.name)}\t{level.score}\t{having}\t{reaching}\t{chance}\t{tail}\n".bytes
}

spec fn cutoff_row(motif: Motif, background: Background, rate: Fraction) -> [u8] {
  opaque
  calibration = known_calibration(motif, background, rate) else return []
  score = calibration.cutoff else return "{name_cell(motif.name)}\tnone\tNA\tNA\tNA\n".bytes
  reaching = words.tail_weight(motif.columns, words.counting_weights, score)
  if not calibration.chances.has(score) { return [] }
  tail = known_tail(calibration, score) else return []
  "{name_cell(motif.name)}\t{score}\t{reaching}\t{tail}\n".bytes
}

spec fn motif_rows(motif: Motif, sample: Sample, rate: Fraction, only_best: Bool) -> [u8] {
  opaque
  calibration = known_calibration(motif, sample.background, rate) else return []
  sample.files.flat_map(file => file_rows(motif, calibration, file, only_best))
}

spec fn file_rows(
  motif: Motif,
  calibration: Calibration,
  file: SequenceFile,
  only_best: Bool,
) -> [u8] {
  file.sequences.flat_map(
    sequence => sequence_rows(motif, calibration, file.name, sequence, only_best)
  )
}

spec fn sequence_rows(
  motif: Motif,
  calibration: Calibration,
  file_name: Str,
  sequence: Sequence,
  only_best: Bool,
) -> [u8] {
  windows = sequence.letters.size - motif.columns.size + 1
  hits = scan.hits_before(motif.columns, calibration.cutoff, sequence.letters, windows)
  rows_of(motif, calibration, file_name, sequence, if only_best { best_of(hits) } else { hits })
}

// The hits that no other beats, in the order that they had.
spec fn best_of(hits: [Hit]) -> [Hit] {
  hits.filter(hit => hits.all(other => other.score <= hit.score))
}

spec fn rows_of(
  motif: Motif,
  calibration: Calibration,
  file_name: Str,
  sequence: Sequence,
  hits: [Hit],
) -> [u8] {
  names = "{name_cell(motif.name)}\t{name_cell(file_name)}\t{name_cell(sequence.name)}"
  hits.flat_map(hit => match_row(motif, calibration, names, sequence, hit))
}

spec fn match_row(
  motif: Motif,
  calibration: Calibration,
  names: Str,
  sequence: Sequence,
  hit: Hit,
) -> [u8] {
  opaque
  end = hit.start + motif.columns.size
  if hit.start < 0
      or end > sequence.letters.size
      or not (Int.min_value() <= hit.score <= Int.max_value()) {
    return []
  }

  if not calibration.chances.has(hit.score) { return [] }
  tail = known_tail(calibration, hit.score) else return []
  word = scan.word_in(sequence.letters[hit.start..end], hit.strand).map(base => base.symbol)
  "{names}\t{hit.start + 1}\t{end}\t{hit.strand.sign}\t".bytes
    + word
    + "\t{hit.score}\t{tail}\n".bytes
}

// Whether standard error has had the line with this motif's totals, over all the files.
spec fn has_printed_totals(motif: Motif, sample: Sample, rate: Fraction) -> Bool {
  any io.print_error(line) returned _ { line.bytes == totals_line(motif, sample, rate) }
}

// Names a field of `Totals`, so that one claim can speak of all three.
type Quantity = matches | scored | skipped

spec fn totals_line(motif: Motif, sample: Sample, rate: Fraction) -> [u8] {
  opaque
  calibration = known_calibration(motif, sample.background, rate) else return []
  matches = sample.files.sum(file => file_total(:matches, motif, calibration, file))
  scored = sample.files.sum(file => file_total(:scored, motif, calibration, file))
  skipped = sample.files.sum(file => file_total(:skipped, motif, calibration, file))
  "{motif.name}: matches {matches}, windows scored {scored}, windows skipped {skipped}".bytes
}

spec fn file_total(
  quantity: Quantity,
  motif: Motif,
  calibration: Calibration,
  file: SequenceFile,
) -> Int {
  file.sequences.sum(sequence => sequence_total(quantity, motif, calibration, sequence))
}

spec fn sequence_total(
  quantity: Quantity,
  motif: Motif,
  calibration: Calibration,
  sequence: Sequence,
) -> Int {
  windows = max(sequence.letters.size - motif.columns.size + 1, 0)
  skipped =
    range_list(0, windows).count(start => scan.is_skipped(motif.columns, sequence.letters, start))
  match quantity {
    :matches => scan.hits_before(motif.columns, calibration.cutoff, sequence.letters, windows).size
    :scored => windows - skipped
    :skipped => skipped
  }
}

spec fn are_totals_of(
  totals: Totals,
  motif: Motif,
  calibration: Calibration,
  sequence: Sequence,
) -> Bool {
  every quantity: Quantity {
    amount(totals, quantity) == sequence_total(quantity, motif, calibration, sequence)
  }
}

spec fn amount(totals: Totals, quantity: Quantity) -> Int {
  match quantity {
    :matches => totals.matches
    :scored => totals.scored
    :skipped => totals.skipped
  }
}

spec fn are_tails_of(tails: Map<Int, Text>, calibration: Calibration) -> Bool {
  every score, cells in tails {
    calibration.chances.has(score) and known_tail(calibration, score) == cells
  }
}

fn known_expectation(calibration: Calibration, score: Int, scored: Size) -> Text? {
  proved require calibration.chances.has(score)

  fraction_cells(expected_matches(scored, calibration.tail_chance(score)))
}

fn known_ratio(calibration: Calibration, score: Int, scored: Size, matches: Size) -> Text? {
  proved require calibration.chances.has(score)

  ratio_cell(matches, expected_matches(scored, calibration.tail_chance(score)))
}

spec fn tally_rows(motif: Motif, sample: Sample, rate: Fraction) -> [u8] {
  opaque
  calibration = known_calibration(motif, sample.background, rate) else return []
  sample.files.flat_map(file => tally_row(motif, calibration, file))
}

// The three totals are the very terms that `totals_line` adds up for `scan`.
spec fn tally_row(motif: Motif, calibration: Calibration, file: SequenceFile) -> [u8] {
  opaque
  matches = file_total(:matches, motif, calibration, file)
  scored = file_total(:scored, motif, calibration, file)
  skipped = file_total(:skipped, motif, calibration, file)
  matched = matched_count(motif, calibration, file.sequences)
  counts = "{file.sequences.size}\t{matched}\t{scored}\t{skipped}\t{matches}"
  score = calibration.cutoff
    else return "{name_cell(motif.name)}\t{name_cell(file.name)}\tnone\t{counts}\tNA\tNA\tNA\n".bytes
  if not calibration.chances.has(score) { return [] }

  // A spec's sums have no limit, but the two calls below are ordinary code, which takes a Size.
  if not (0 <= scored <= Size.largest() and 0 <= matches <= Size.largest()) { return [] }
  expected = known_expectation(calibration, score, scored) else return []
  ratio = known_ratio(calibration, score, scored, matches) else return []
  "{name_cell(motif.name)}\t{name_cell(file.name)}\t{score}\t{counts}\t{expected}\t{ratio}\n".bytes
}

spec fn matched_count(motif: Motif, calibration: Calibration, sequences: [Sequence]) -> Int {
  sequences.count(sequence => sequence_total(:matches, motif, calibration, sequence) > 0)
}

spec fn are_expectations_of(expectations: Map<Size, Text>, calibration: Calibration) -> Bool {
  every scored, cells in expectations {
    calibration.cutoff is some(score)
      and calibration.chances.has(score)
      and known_expectation(calibration, score, scored) == cells
  }
}

// Under one background, files that are scanned together have the rows that they have apart.
pub proof fn files_keep_their_rows(
  motif: Motif,
  rate: Fraction,
  only_best: Bool,
  first: Sample,
  second: Sample,
  both: Sample,
) {
  require first.background == both.background and second.background == both.background
  require both.files == first.files + second.files

  claim motif_rows(motif, both, rate, only_best)
    == motif_rows(motif, first, rate, only_best) + motif_rows(motif, second, rate, only_best)
  claim tally_rows(motif, both, rate)
    == tally_rows(motif, first, rate) + tally_rows(motif, second, rate)
}

// With `--best`, a sequence that has a match never goes unreported, no row is made up or is weaker
// than one that's left out, and no match is dropped in favor of another with the same score.
pub proof fn best_hides_only_weaker_hits(hits: [Hit]) {
  claim best_of(hits).is_empty() == hits.is_empty()
  claim every shown in best_of(hits) {
    hits.has(shown) and every hit in hits {
      if best_of(hits).has(hit) { hit.score == shown.score } else { hit.score < shown.score }
    }
  }
}
