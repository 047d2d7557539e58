// What the program's answers mean, in terms of a list of every DNA word. Only claims use this, and
// it never runs.
import ./distribution { Weights }
import ./dna { Base }
import ./motif { Column }

part proofs/words

// Lets a claim speak of every whole number, where `every score: Int` stops at 64 bits.
pub spec data AnyScore { value: Int }

// With these, the weight of some words is their number. The code has its own, which claims compare
// with these.
pub const counting_weights: Weights = [1, 1, 1, 1]

pub spec fn all_words(size: Int) -> [List<Base>] {
  claim every word in result { word.size == max(size, 0) }

  if size <= 0 { return [[]] }
  shorter = all_words(size - 1)
  followed_by(shorter, :a)
    + followed_by(shorter, :c)
    + followed_by(shorter, :g)
    + followed_by(shorter, :t)
}

spec fn followed_by(words: [List<Base>], base: Base) -> [List<Base>] {
  words.map(word => word + [base])
}

// The sum of the scores of a word's bases, each in its own column.
pub spec fn score_of(columns: [Column], word: [Base]) -> Int {
  if columns.size == 0 or word.size == 0 { return 0 }
  rest = score_of(columns[..columns.size - 1], word[..word.size - 1])
  rest + columns[columns.size - 1][Int(word[word.size - 1])]
}

// The sum of just the positive scores of a word's bases, which no sum of some of them is above.
pub spec fn gains_of(columns: [Column], word: [Base]) -> Int {
  if columns.size == 0 or word.size == 0 { return 0 }
  rest = gains_of(columns[..columns.size - 1], word[..word.size - 1])
  rest + max(columns[columns.size - 1][Int(word[word.size - 1])], 0)
}

// The sum of just the negative ones, which no sum of some of them is below.
pub spec fn losses_of(columns: [Column], word: [Base]) -> Int {
  if columns.size == 0 or word.size == 0 { return 0 }
  rest = losses_of(columns[..columns.size - 1], word[..word.size - 1])
  rest + min(columns[columns.size - 1][Int(word[word.size - 1])], 0)
}

// The product of the weights of a word's bases.
pub spec fn weight_of(weights: Weights, word: [Base]) -> Int {
  claim result >= 0

  if word.size == 0 { return 1 }
  weight_of(weights, word[..word.size - 1]) * weights[Int(word[word.size - 1])]
}

// The word that the other strand has in the same window.
pub spec fn reverse_complement(word: [Base]) -> [Base] {
  claim result.size == word.size
  claim every at in 0..word.size { result[at] == word[word.size - 1 - at].complement }

  word.reversed().map(base => base.complement)
}

pub spec fn is_attainable(columns: [Column], score: Int) -> Bool {
  opaque
  any word in all_words(columns.size) { score_of(columns, word) == score }
}

// The weight of the words that have exactly this score.
pub spec fn score_weight(columns: [Column], weights: Weights, score: Int) -> Int {
  opaque
  all_words(columns.size)
    .sum(word => if score_of(columns, word) == score { weight_of(weights, word) } else { 0 })
}

// The weight of the words that have at least this score.
pub spec fn tail_weight(columns: [Column], weights: Weights, score: Int) -> Int {
  opaque
  weight_reaching(all_words(columns.size), columns, weights, score)
}

spec fn weight_reaching(
  words: [List<Base>],
  columns: [Column],
  weights: Weights,
  score: Int,
) -> Int {
  words.sum(word => if score_of(columns, word) >= score { weight_of(weights, word) } else { 0 })
}

// The weight of the words that have at least this score when they're read on the other strand.
pub spec fn backward_tail_weight(columns: [Column], weights: Weights, score: Int) -> Int {
  opaque
  all_words(columns.size).sum(word => {
    if score_of(columns, reverse_complement(word)) >= score { weight_of(weights, word) } else { 0 }
  })
}

// The weight of all the words.
pub spec fn total_weight(columns: [Column], weights: Weights) -> Int {
  opaque
  all_words(columns.size).sum(word => weight_of(weights, word))
}
