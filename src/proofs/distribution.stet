part of distribution

spec fn is_descending(tallies: [Tally]) -> Bool {
  every i in 0..tallies.size {
    every j in 0..i { tallies[j].score > tallies[i].score }
  }
}

spec fn has_score(tallies: [Tally], score: Int) -> Bool {
  any tally in tallies { tally.score == score }
}

spec fn can_add(tallies: [Tally], score: Int) -> Bool {
  every tally in tallies { Int.min_value() <= tally.score + score <= Int.max_value() }
}

spec fn weight_from(tallies: [Tally], score: Int) -> Int {
  tallies.sum(tally => if tally.score >= score { tally.weight.value() } else { 0 })
}

spec fn weight_of_all(tallies: [Tally]) -> Int { tallies.sum(tally => tally.weight.value()) }

spec fn are_tallies_of(tallies: [Tally], columns: [Column], weights: Weights) -> Bool {
  every score: AnyScore { agree_at(tallies, columns, weights, score) }
}

spec fn agree_at(tallies: [Tally], columns: [Column], weights: Weights, score: AnyScore) -> Bool {
  has_score(tallies, score.value) == words.is_attainable(columns, score.value)
    and weight_from(tallies, score.value) == words.tail_weight(columns, weights, score.value)
}

// Whether `longer` follows from `shorter` by the recurrence for one more column.
spec fn extends(longer: [Tally], shorter: [Tally], column: Column, weights: Weights) -> Bool {
  every score: AnyScore {
    weight_from(longer, score.value)
        == weights[0] * weight_from(shorter, score.value - column[0])
          + weights[1] * weight_from(shorter, score.value - column[1])
          + weights[2] * weight_from(shorter, score.value - column[2])
          + weights[3] * weight_from(shorter, score.value - column[3])
      and has_score(longer, score.value)
        == (has_score(shorter, score.value - column[0])
          or has_score(shorter, score.value - column[1])
          or has_score(shorter, score.value - column[2])
          or has_score(shorter, score.value - column[3]))
  }
}

proof fn tallies_at(tallies: [Tally], columns: [Column], weights: Weights, score: Int) {
  require are_tallies_of(tallies, columns, weights)
  claim has_score(tallies, score) == words.is_attainable(columns, score)
  claim weight_from(tallies, score) == words.tail_weight(columns, weights, score)
}

proof fn tallies_with_column(
  shorter: [Tally],
  longer: [Tally],
  columns: [Column],
  column: Column,
  weights: Weights,
) {
  require are_tallies_of(shorter, columns, weights), extends(longer, shorter, column, weights)
  claim are_tallies_of(longer, columns + [column], weights)

  prove every score: AnyScore { agree_at(longer, columns + [column], weights, score) } by {
    words.tail_with_column(columns, column, weights, score.value)
    words.attainable_with_column(columns, column, score.value)
  }
}

proof fn longer_scores_fit(tallies: [Tally], columns: [Column], at: Int, weights: Weights) {
  require motif.is_summable(columns), 0 <= at < columns.size
  require are_tallies_of(tallies, columns[..at], weights)
  claim every score in columns[at] { can_add(tallies, score) }

  prove every score in columns[at] { can_add(tallies, score) } by {
    prove every tally in tallies { Int.min_value() <= tally.score + score <= Int.max_value() } by {
      words.attainable_with_column(columns[..at], columns[at], tally.score + score)
      motif.attainable_score_fits(columns, at + 1, tally.score + score)
    }
  }
}

proof fn shifted_weight(before: [Tally], after: [Tally], shift: Int, factor: Int, score: Int) {
  require after.size == before.size
  require every i in 0..before.size {
    after[i].score == before[i].score + shift
      and after[i].weight.value() == before[i].weight.value() * factor
  }

  claim weight_from(after, score) == factor * weight_from(before, score - shift)

  if before.size > 0 {
    shifted_weight(before[..before.size - 1], after[..after.size - 1], shift, factor, score)
  }
}

// If just the first `count` tallies reach a score, its tail is their running total.
proof fn tail_is_running_total(tallies: [Tally], count: Int, score: Int) {
  require 0 <= count <= tallies.size
  require every i in 0..tallies.size { (tallies[i].score >= score) == (i < count) }
  claim weight_from(tallies, score) == weight_of_all(tallies[..count])

  if tallies.size > 0 {
    tail_is_running_total(tallies[..tallies.size - 1], min(count, tallies.size - 1), score)
  }
}

proof fn level_weights(tallies: [Tally], columns: [Column], weights: Weights, at: Int) {
  require is_descending(tallies), are_tallies_of(tallies, columns, weights), 0 <= at < tallies.size
  claim words.tail_weight(columns, weights, tallies[at].score) == weight_of_all(tallies[..at + 1])
  claim words.score_weight(columns, weights, tallies[at].score) == tallies[at].weight.value()

  score = tallies[at].score
  tail_is_running_total(tallies, at + 1, score)
  words.score_is_step_in_tail(columns, weights, score)
}

proof fn total_is_all_tallies(tallies: [Tally], columns: [Column], weights: Weights) {
  require are_tallies_of(tallies, columns, weights)
  claim weight_of_all(tallies) == words.total_weight(columns, weights)

  lowest = Int.min_value()
  prove every word in words.all_words(columns.size) { words.score_of(columns, word) >= lowest } by {
    tallies_at(tallies, columns, weights, words.score_of(columns, word))
  }

  tallies_at(tallies, columns, weights, lowest)
}
