// Why scanning a peak's windows, with its score as the cutoff, finds just the best matches.
part of report

spec fn is_peak_of(found: Peak?, hits: [Hit]) -> Bool {
  peak = found else return hits.is_empty()
  (any hit in hits { hit.score == peak.score }) and every hit in hits {
    hit.score < peak.score or (hit.score == peak.score and peak.from <= hit.start < peak.to)
  }
}

proof fn peak_has_the_best(
  columns: [Column],
  cutoff: Int?,
  letters: [Letter],
  end: Int,
  peak: Peak,
) {
  spec hits = scan.hits_before(columns, cutoff, letters, end)

  require is_peak_of(peak, hits) and peak.from <= peak.to <= end

  claim scan.hits_before(columns, peak.score, letters, peak.from).is_empty()
  claim scan.hits_before(columns, peak.score, letters, peak.to) == best_of(hits)

  higher_cutoff_filters(columns, cutoff, peak.score, letters, end)
  no_hits_between(columns, peak.score, letters, 0, peak.from, end)
  no_hits_between(columns, peak.score, letters, peak.to, end, end)
}

proof fn higher_cutoff_filters(
  columns: [Column],
  cutoff: Int?,
  higher: Int,
  letters: [Letter],
  end: Int,
) {
  require cutoff is some(lowest) and lowest <= higher

  claim scan.hits_before(columns, higher, letters, end)
    == scan.hits_before(columns, cutoff, letters, end).filter(hit => hit.score >= higher)

  if end > 0 {
    higher_cutoff_filters(columns, cutoff, higher, letters, end - 1)
  }
}

proof fn no_hits_between(
  columns: [Column],
  cutoff: Int?,
  letters: [Letter],
  from: Int,
  to: Int,
  end: Int,
) {
  require 0 <= from <= to <= end
  require every hit in scan.hits_before(columns, cutoff, letters, end) {
    not (from <= hit.start < to)
  }

  claim scan.hits_before(columns, cutoff, letters, to)
    == scan.hits_before(columns, cutoff, letters, from)

  if from < to {
    no_hits_between(columns, cutoff, letters, from, min(to, end - 1), end - 1)
  }
}
