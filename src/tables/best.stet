// Prints just the matches that have their sequence's highest score, for `scan --best`.
part of report

// A sequence's highest score. The windows that have it all start in `from..to`.
data Peak { score: Int, from: Size, to: Size }

// This takes two passes, since any number of matches may tie before a better one turns up. The
// first finds the peak, and the second scans just its windows, with its score as the cutoff.
fn print_best_matches(
  motif: Motif,
  calibration: Calibration,
  file_name: Str,
  sequence: Sequence,
  edit progress: Progress,
) {
  proved require calibration.chances.covers(motif.columns)
  proved require are_tails_of(progress.tails, calibration)
  claim are_tails_of(progress.tails, calibration)
  claim io.printed() == sequence_rows(motif, calibration, file_name, sequence, only_best: true)
  claim every total: Total {
    progress.totals.count(total)
      == (old progress).totals.count(total) + sequence_total(total, motif, calibration, sequence)
  }

  peak = find_peak(motif, calibration, sequence, edit progress.totals) else return
  spec windows = scan.window_count(motif.columns, sequence.letters)
  proof peak_has_the_best(motif.columns, calibration.cutoff, sequence.letters, windows, peak)
  var from = peak.from
  while from < peak.to {
    invariant peak.from <= from <= peak.to
    invariant are_tails_of(progress.tails, calibration)
    invariant io.printed() == rows_of(
      motif,
      calibration,
      file_name,
      sequence,
      scan.hits_before(motif.columns, peak.score, sequence.letters, from),
    )

    to = min(from + scan.block_size, peak.to)
    best = scan.find_matches(motif.columns, peak.score, sequence.letters, from, to).matches
    print_rows(motif, calibration, file_name, sequence, best, edit progress.tails)
    from = to
  }
}

// Returns none if the sequence has no match. The totals get all of its matches, however weak.
fn find_peak(
  motif: Motif,
  calibration: Calibration,
  sequence: Sequence,
  edit totals: Totals,
) -> Peak? {
  spec windows = scan.window_count(motif.columns, sequence.letters)
  claim is_peak_of(
    result,
    scan.hits_before(motif.columns, calibration.cutoff, sequence.letters, windows),
  )
  claim if result is some(peak) { peak.from < peak.to <= windows }
  claim every total: Total {
    totals.count(total)
      == (old totals).count(total) + sequence_total(total, motif, calibration, sequence)
  }

  var peak: Peak? = none
  for block in 0..scan.block_count(motif.columns, sequence.letters) {
    spec done = scan.windows_in_blocks(motif.columns, sequence.letters, block)
    spec hits = scan.hits_before(motif.columns, calibration.cutoff, sequence.letters, done)

    invariant is_peak_of(peak, hits)
    invariant every total: Total {
      totals.count(total)
        == (old totals).count(total) + total_before(total, motif, calibration, sequence, done)
    }

    findings = scan.find_in_block(motif.columns, calibration.cutoff, sequence.letters, block)
    for at, found in findings.matches {
      invariant is_peak_of(peak, hits + findings.matches[..at].map(earlier => earlier.hit()))
      invariant if peak is some(known) {
        known.from < known.to <= if at == 0 { done } else { findings.matches[at - 1].start + 1 }
      }

      peak = peak_with(peak, found)
    }

    totals.add(findings)
  }

  peak
}

// Matches have to be given in the order of their starts.
fn peak_with(earlier: Peak?, found: Match) -> Peak {
  match earlier {
    some(peak) if found.score < peak.score => peak
    some(peak) if found.score == peak.score => Peak { ..peak, to: found.start + 1 }
    else => Peak { score: found.score, from: found.start, to: found.start + 1 }
  }
}
