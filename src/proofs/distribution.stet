part of distribution

spec fn is_descending(bins: [Bin]) -> Bool {
  every i in 0..bins.size {
    every j in 0..i { bins[j].score > bins[i].score }
  }
}

spec fn has_score(bins: [Bin], score: Int) -> Bool {
  any bin in bins { bin.score == score }
}

spec fn can_add(bins: [Bin], score: Int) -> Bool {
  every bin in bins { Int.min_value() <= bin.score + score <= Int.max_value() }
}

spec fn weight_from(bins: [Bin], score: Int) -> Int {
  bins.sum(bin => if bin.score >= score { bin.weight.value() } else { 0 })
}

spec fn weight_of_all(bins: [Bin]) -> Int { bins.sum(bin => bin.weight.value()) }

spec fn are_bins_of(bins: [Bin], columns: [Column], weights: Weights) -> Bool {
  every score: AnyScore { agree_at(bins, columns, weights, score) }
}

spec fn agree_at(bins: [Bin], columns: [Column], weights: Weights, score: AnyScore) -> Bool {
  has_score(bins, score.value) == words.is_attainable(columns, score.value)
    and weight_from(bins, score.value) == words.tail_weight(columns, weights, score.value)
}

// Whether `longer` follows from `shorter` by the recurrence for one more column.
spec fn extends(longer: [Bin], shorter: [Bin], column: Column, weights: Weights) -> Bool {
  every score: AnyScore {
    weight_from(longer, score.value)
        == weights[0] * weight_from(shorter, score.value - column[0])
          + weights[1] * weight_from(shorter, score.value - column[1])
          + weights[2] * weight_from(shorter, score.value - column[2])
          + weights[3] * weight_from(shorter, score.value - column[3])
      and has_score(longer, score.value)
        == (has_score(shorter, score.value - column[0])
          or has_score(shorter, score.value - column[1])
          or has_score(shorter, score.value - column[2])
          or has_score(shorter, score.value - column[3]))
  }
}

proof fn bins_at(bins: [Bin], columns: [Column], weights: Weights, score: Int) {
  require are_bins_of(bins, columns, weights)
  claim has_score(bins, score) == words.is_attainable(columns, score)
  claim weight_from(bins, score) == words.tail_weight(columns, weights, score)
}

proof fn bins_with_column(
  shorter: [Bin],
  longer: [Bin],
  columns: [Column],
  column: Column,
  weights: Weights,
) {
  require are_bins_of(shorter, columns, weights), extends(longer, shorter, column, weights)
  claim are_bins_of(longer, columns + [column], weights)

  prove every score: AnyScore { agree_at(longer, columns + [column], weights, score) } by {
    words.tail_with_column(columns, column, weights, score.value)
    words.attainable_with_column(columns, column, score.value)
  }
}

proof fn longer_scores_fit(bins: [Bin], columns: [Column], at: Int, weights: Weights) {
  require motif.is_summable(columns), 0 <= at < columns.size
  require are_bins_of(bins, columns[..at], weights)
  claim every score in columns[at] { can_add(bins, score) }

  prove every score in columns[at] { can_add(bins, score) } by {
    prove every bin in bins { Int.min_value() <= bin.score + score <= Int.max_value() } by {
      words.attainable_with_column(columns[..at], columns[at], bin.score + score)
      motif.attainable_score_fits(columns, at + 1, bin.score + score)
    }
  }
}

proof fn shifted_weight(before: [Bin], after: [Bin], shift: Int, factor: Int, score: Int) {
  require after.size == before.size
  require every i in 0..before.size {
    after[i].score == before[i].score + shift
      and after[i].weight.value() == before[i].weight.value() * factor
  }

  claim weight_from(after, score) == factor * weight_from(before, score - shift)

  if before.size > 0 {
    shifted_weight(before[..before.size - 1], after[..after.size - 1], shift, factor, score)
  }
}

// If just the first `count` bins reach a score, its tail is their running total.
proof fn tail_is_running_total(bins: [Bin], count: Int, score: Int) {
  require 0 <= count <= bins.size
  require every i in 0..bins.size { (bins[i].score >= score) == (i < count) }
  claim weight_from(bins, score) == weight_of_all(bins[..count])

  if bins.size > 0 {
    tail_is_running_total(bins[..bins.size - 1], min(count, bins.size - 1), score)
  }
}

proof fn level_weights(bins: [Bin], columns: [Column], weights: Weights, at: Int) {
  require is_descending(bins), are_bins_of(bins, columns, weights), 0 <= at < bins.size
  claim words.tail_weight(columns, weights, bins[at].score) == weight_of_all(bins[..at + 1])
  claim words.score_weight(columns, weights, bins[at].score) == bins[at].weight.value()

  score = bins[at].score
  tail_is_running_total(bins, at + 1, score)
  words.score_is_step_in_tail(columns, weights, score)
}

proof fn total_is_all_bins(bins: [Bin], columns: [Column], weights: Weights) {
  require are_bins_of(bins, columns, weights)
  claim weight_of_all(bins) == words.total_weight(columns, weights)

  lowest = Int.min_value()
  prove every word in words.all_words(columns.size) { words.score_of(columns, word) >= lowest } by {
    bins_at(bins, columns, weights, words.score_of(columns, word))
  }

  bins_at(bins, columns, weights, lowest)
}
