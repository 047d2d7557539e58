// Prints just the matches that have their sequence's highest score, for `scan --best`.
part of report

// A sequence's highest score. The windows that have it all start in `from..to`.
data Peak { score: Int, from: Size, to: Size }

// This takes two passes, since any number of matches may tie before a better one turns up. The
// first finds the peak, and the second scans just its windows, with its score as the cutoff.
fn print_best_matches(
  motif: Motif,
  calibration: Calibration,
  file_name: Str,
  sequence: Sequence,
  edit tails: Map<Int, Text>,
) -> Totals {
  proved require calibration.chances.covers(motif.columns)
  proved require are_tails_of(tails, calibration)
  claim are_tails_of(tails, calibration)
  claim io.printed() == sequence_rows(motif, calibration, file_name, sequence, only_best: true)
  claim are_totals_of(result, motif, calibration, sequence)

  (highest, totals) = find_peak(motif, calibration, sequence)
  peak = highest else return totals
  spec windows = scan.window_count(motif.columns, sequence.letters)
  proof peak_has_the_best(motif.columns, calibration.cutoff, sequence.letters, windows, peak)
  var from = peak.from
  while from < peak.to {
    invariant peak.from <= from <= peak.to
    invariant are_tails_of(tails, calibration)
    invariant io.printed() == rows_of(
      motif,
      calibration,
      file_name,
      sequence,
      scan.hits_before(motif.columns, peak.score, sequence.letters, from),
    )

    to = min(from + block_size, peak.to)
    best = scan.find_matches(motif.columns, peak.score, sequence.letters, from, to).matches
    print_rows(motif, calibration, file_name, sequence, best, edit tails)
    from = to
  }

  totals
}

// The peak is none if the sequence has no match. The totals count all of its matches, however weak.
fn find_peak(motif: Motif, calibration: Calibration, sequence: Sequence) -> (Peak?, Totals) {
  spec windows = scan.window_count(motif.columns, sequence.letters)
  claim is_peak_of(
    result.0,
    scan.hits_before(motif.columns, calibration.cutoff, sequence.letters, windows),
  )
  claim if result.0 is some(peak) { peak.from < peak.to <= windows }
  claim are_totals_of(result.1, motif, calibration, sequence)

  var peak: Peak? = none, walk = Walk(motif.columns, calibration.cutoff, sequence.letters)
  while not walk.is_finished() {
    spec hits = scan.hits_before(motif.columns, calibration.cutoff, sequence.letters, walk.done)

    invariant is_peak_of(peak, hits)
    invariant if peak is some(known) { known.from < known.to <= walk.done }

    spec done = walk.done
    matches = walk.next_block()
    for at, found in matches {
      invariant is_peak_of(peak, hits + matches[..at].map(earlier => earlier.hit()))
      invariant if peak is some(known) {
        known.from < known.to <= if at == 0 { done } else { matches[at - 1].start + 1 }
      }

      peak = peak_with(peak, found)
    }
  }

  (peak, walk.totals)
}

// Matches have to be given in the order of their starts.
fn peak_with(earlier: Peak?, found: Match) -> Peak {
  match earlier {
    some(peak) if found.score < peak.score => peak
    some(peak) if found.score == peak.score => Peak { ..peak, to: found.start + 1 }
    else => Peak { score: found.score, from: found.start, to: found.start + 1 }
  }
}
