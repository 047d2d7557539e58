part of motif

spec fn most_gained(columns: [Column]) -> Int {
  claim 0 <= result <= columns.size * Int.max_value()

  last = columns.last() else return 0
  most_gained(columns[..columns.size - 1])
    + max(max(max(last[0], last[1]), max(last[2], last[3])), 0)
}

spec fn most_lost(columns: [Column]) -> Int {
  claim columns.size * Int.min_value() <= result <= 0

  last = columns.last() else return 0
  most_lost(columns[..columns.size - 1]) + min(min(min(last[0], last[1]), min(last[2], last[3])), 0)
}

spec fn best_word(columns: [Column]) -> [Base] {
  claim result.size == columns.size and words.gains_of(columns, result) == most_gained(columns)

  last = columns.last() else return []
  ac: Base = if last[0] >= last[1] { :a } else { :c }
  gt: Base = if last[2] >= last[3] { :g } else { :t }
  best_word(columns[..columns.size - 1]) + [if last[Int(ac)] >= last[Int(gt)] { ac } else { gt }]
}

spec fn worst_word(columns: [Column]) -> [Base] {
  claim result.size == columns.size and words.losses_of(columns, result) == most_lost(columns)

  last = columns.last() else return []
  ac: Base = if last[0] <= last[1] { :a } else { :c }
  gt: Base = if last[2] <= last[3] { :g } else { :t }
  worst_word(columns[..columns.size - 1]) + [if last[Int(ac)] <= last[Int(gt)] { ac } else { gt }]
}

proof fn within_extremes(columns: [Column], word: [Base]) {
  claim most_lost(columns) <= words.losses_of(columns, word)
  claim words.gains_of(columns, word) <= most_gained(columns)

  if columns.size > 0 and word.size > 0 {
    within_extremes(columns[..columns.size - 1], word[..word.size - 1])
  }
}

proof fn summable_by_extremes(columns: [Column]) {
  claim is_summable(columns)
    == (Int.min_value() <= most_lost(columns) and most_gained(columns) <= Int.max_value())

  words.each_word_is_listed_once(best_word(columns))
  words.each_word_is_listed_once(worst_word(columns))
  prove every word in words.all_words(columns.size) {
    most_lost(columns) <= words.losses_of(columns, word)
      and words.gains_of(columns, word) <= most_gained(columns)
  } by {
    within_extremes(columns, word)
  }
}

proof fn extremes_of_prefix(columns: [Column], size: Int) {
  require 0 <= size <= columns.size
  claim most_lost(columns) <= most_lost(columns[..size])
  claim most_gained(columns[..size]) <= most_gained(columns)

  if size < columns.size { extremes_of_prefix(columns[..columns.size - 1], size) }
}

proof fn score_is_between(columns: [Column], word: [Base]) {
  claim words.losses_of(columns, word)
    <= words.score_of(columns, word)
    <= words.gains_of(columns, word)

  if columns.size > 0 and word.size > 0 {
    score_is_between(columns[..columns.size - 1], word[..word.size - 1])
  }
}

// A score fits at each step, as its columns are added up.
pub proof fn partial_score_fits(columns: [Column], size: Int, word: [Base]) {
  require is_summable(columns), 0 <= size <= columns.size
  claim Int.min_value() <= words.score_of(columns[..size], word) <= Int.max_value()

  summable_by_extremes(columns)
  extremes_of_prefix(columns, size)
  within_extremes(columns[..size], word)
  score_is_between(columns[..size], word)
}

pub proof fn attainable_score_fits(columns: [Column], size: Int, score: Int) {
  require is_summable(columns), 0 <= size <= columns.size
  claim if words.is_attainable(columns[..size], score) {
    Int.min_value() <= score <= Int.max_value()
  }
}
