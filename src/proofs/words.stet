part of words

// The list is complete, and has no word twice.
pub proof fn each_word_is_listed_once(word: [Base]) {
  claim all_words(word.size).count(listed => listed == word) == 1

  if word.size > 0 {
    stem = word[..word.size - 1]
    each_word_is_listed_once(stem)
    shorter = all_words(word.size - 1)
    prove word == stem + [word[word.size - 1]]
    count_followed_by(shorter, :a, stem, word[word.size - 1])
    count_followed_by(shorter, :c, stem, word[word.size - 1])
    count_followed_by(shorter, :g, stem, word[word.size - 1])
    count_followed_by(shorter, :t, stem, word[word.size - 1])
  }
}

proof fn count_followed_by(words: [List<Base>], base: Base, stem: [Base], last: Base) {
  claim followed_by(words, base).count(listed => listed == stem + [last])
    == if base == last { words.count(listed => listed == stem) } else { 0 }

  if words.size > 0 { count_followed_by(words[..words.size - 1], base, stem, last) }
}

// The recurrence that lets the program add a column at a time.
pub proof fn tail_with_column(columns: [Column], column: Column, weights: Weights, score: Int) {
  claim tail_weight(columns + [column], weights, score)
    == weights[0] * tail_weight(columns, weights, score - column[0])
      + weights[1] * tail_weight(columns, weights, score - column[1])
      + weights[2] * tail_weight(columns, weights, score - column[2])
      + weights[3] * tail_weight(columns, weights, score - column[3])

  shorter = all_words(columns.size)
  reaching_with_base(shorter, columns, column, weights, :a, score)
  reaching_with_base(shorter, columns, column, weights, :c, score)
  reaching_with_base(shorter, columns, column, weights, :g, score)
  reaching_with_base(shorter, columns, column, weights, :t, score)
}

proof fn reaching_with_base(
  words: [List<Base>],
  columns: [Column],
  column: Column,
  weights: Weights,
  base: Base,
  score: Int,
) {
  claim weight_reaching(followed_by(words, base), columns + [column], weights, score)
    == weights[Int(base)] * weight_reaching(words, columns, weights, score - column[Int(base)])

  if words.size > 0 {
    reaching_with_base(words[..words.size - 1], columns, column, weights, base, score)
  }
}

pub proof fn attainable_with_column(columns: [Column], column: Column, score: Int) {
  claim is_attainable(columns + [column], score)
    == (is_attainable(columns, score - column[0])
      or is_attainable(columns, score - column[1])
      or is_attainable(columns, score - column[2])
      or is_attainable(columns, score - column[3]))

  shorter = all_words(columns.size)
  attained_with_base(shorter, columns, column, :a, score)
  attained_with_base(shorter, columns, column, :c, score)
  attained_with_base(shorter, columns, column, :g, score)
  attained_with_base(shorter, columns, column, :t, score)
}

proof fn attained_with_base(
  words: [List<Base>],
  columns: [Column],
  column: Column,
  base: Base,
  score: Int,
) {
  claim (any word in followed_by(words, base) { score_of(columns + [column], word) == score })
    == any word in words { score_of(columns, word) == score - column[Int(base)] }
}

pub proof fn score_is_step_in_tail(columns: [Column], weights: Weights, score: Int) {
  claim score_weight(columns, weights, score)
    == tail_weight(columns, weights, score) - tail_weight(columns, weights, score + 1)
}

// If each base weighs what its complement does, a score has the same tail on both strands.
pub proof fn strands_are_alike(columns: [Column], weights: Weights, score: Int) {
  require weights[0] == weights[3], weights[1] == weights[2]
  claim backward_tail_weight(columns, weights, score) == tail_weight(columns, weights, score)

  // Pair each word with its reverse complement, and add up the pairs in two ways.
  listed = all_words(columns.size)
  prove every word in listed {
    part_of_tail(columns, weights, score, reverse_complement(word))
      == listed.sum(other => if other == reverse_complement(word) {
        part_of_tail(columns, weights, score, other)
      } else {
        0
      })
  } by {
    each_word_is_listed_once(reverse_complement(word))
    sum_of_one_word(
      listed,
      reverse_complement(word),
      other => part_of_tail(columns, weights, score, other),
    )
  }

  prove every other in listed {
    part_of_tail(columns, weights, score, other)
      == listed.sum(word => if other == reverse_complement(word) {
        part_of_tail(columns, weights, score, other)
      } else {
        0
      })
  } by {
    each_word_is_listed_once(reverse_complement(other))
    sum_of_one_partner(listed, other, part_of_tail(columns, weights, score, other))
  }

  sum_by_rows_or_columns(
    listed,
    listed,
    (word, other) => if other == reverse_complement(word) {
      part_of_tail(columns, weights, score, other)
    } else {
      0
    },
    word => part_of_tail(columns, weights, score, reverse_complement(word)),
    other => part_of_tail(columns, weights, score, other),
  )
  prove every word in listed {
    weight_of(weights, reverse_complement(word)) == weight_of(weights, word)
  } by {
    other_strand_weighs_the_same(weights, word)
  }
}

spec fn part_of_tail(columns: [Column], weights: Weights, score: Int, word: [Base]) -> Int {
  if score_of(columns, word) >= score { weight_of(weights, word) } else { 0 }
}

proof fn sum_of_one_word(words: [List<Base>], word: [Base], term: fn([Base]) -> Int) {
  claim words.sum(other => if other == word { term(other) } else { 0 })
    == words.count(other => other == word) * term(word)
}

proof fn sum_of_one_partner(words: [List<Base>], other: [Base], term: Int) {
  claim words.sum(word => if other == reverse_complement(word) { term } else { 0 })
    == words.count(word => word == reverse_complement(other)) * term

  if words.size > 0 { sum_of_one_partner(words[..words.size - 1], other, term) }
}

proof fn other_strand_weighs_the_same(weights: Weights, word: [Base]) {
  require weights[0] == weights[3], weights[1] == weights[2]
  claim weight_of(weights, reverse_complement(word)) == weight_of(weights, word)

  if word.size > 0 {
    stem = word[..word.size - 1]
    last = word[word.size - 1]
    other_strand_weighs_the_same(weights, stem)
    weight_with_first_base(weights, last.complement, reverse_complement(stem))
  }
}

proof fn weight_with_first_base(weights: Weights, base: Base, word: [Base]) {
  claim weight_of(weights, [base] + word) == weights[Int(base)] * weight_of(weights, word)

  if word.size > 0 { weight_with_first_base(weights, base, word[..word.size - 1]) }
}

// So a chance's denominator is never 0.
pub proof fn total_is_positive(columns: [Column], weights: Weights) {
  require weights[0] > 0 or weights[1] > 0
  claim total_weight(columns, weights) > 0

  word = run_of(if weights[0] > 0 { :a } else { :c }, columns.size)
  each_word_is_listed_once(word)
  run_has_weight(weights, if weights[0] > 0 { :a } else { :c }, columns.size)
}

spec fn run_of(base: Base, size: Int) -> [Base] {
  claim result.size == max(size, 0)

  if size <= 0 { [] } else { run_of(base, size - 1) + [base] }
}

proof fn run_has_weight(weights: Weights, base: Base, size: Int) {
  require weights[Int(base)] > 0
  claim weight_of(weights, run_of(base, size)) > 0

  if size > 0 { run_has_weight(weights, base, size - 1) }
}

pub proof fn score_is_attainable(columns: [Column], word: [Base]) {
  require word.size == columns.size
  claim is_attainable(columns, score_of(columns, word))

  each_word_is_listed_once(word)
}
