// The exact distribution of a motif's total score, worked out a column at a time, so that the words
// are never listed.
//
// Each base has a whole-number weight, and a word weighs the product of its bases' weights. With
// weights of 1, a score's weight is its number of words. With letter counts, it's the numerator of
// the score's chance.
import big { Nat }
import ./dna { Base }
import ./fraction { Fraction }
import ./motif { Column }
import ./words { AnyScore }

part proofs/distribution

// The weights of A, C, G and T, indexed by `Int(base)`.
pub type Weights = [u64; 4]

// Every word then weighs 1.
const unit_weights: Weights = [1, 1, 1, 1]

// An attainable score, the weight of the words that have it, and that of the words that reach it.
pub data Level { score: Int, weight: Nat, tail: Nat }

// `levels` run from the highest score to the lowest, and `total` is the weight of all words.
pub data Distribution { levels: List<Level>, total: Nat }

// A score and the weight of the words that have it, as in a histogram. Lists of these run from the
// highest score down. They hold only attainable scores, so a table with large scores needn't take
// much memory.
data Bin { score: Int, weight: Nat }

// Whether this is the distribution that listing every word would give.
pub spec fn Distribution.describes(self, columns: [Column], weights: Weights) -> Bool {
  (every i in 0..@levels.size {
    every j in 0..i { @levels[j].score > @levels[i].score }
  })
    and (every score: AnyScore {
      words.is_attainable(columns, score.value)
        == any level in @levels { level.score == score.value }
    })
    and (every level in @levels {
      level.weight.value() == words.score_weight(columns, weights, level.score)
        and level.tail.value() == words.tail_weight(columns, weights, level.score)
    })
    and @total.value() == words.total_weight(columns, weights)
}

// Whether this has a chance to give for the score.
pub spec fn Distribution.has(self, score: Int) -> Bool {
  (every i in 0..@levels.size {
    every j in 0..i { @levels[j].score > @levels[i].score }
  })
    and (any level in @levels { level.score == score })
    and @total.value() > 0
}

// Whether it has one for every score that a word can have.
pub spec fn Distribution.covers(self, columns: [Column]) -> Bool {
  @levels.size > 0 and @has(@levels[0].score) and every score: AnyScore {
    if words.is_attainable(columns, score.value) { @has(score.value) }
  }
}

pub fn Distribution.of(columns: [Column], weights: Weights) -> Distribution {
  proved require motif.is_summable(columns)
  claim never panics except ["deep recursion"]
  claim result.describes(columns, weights)
  claim if weights[0] > 0 or weights[1] > 0 { result.covers(columns) }

  bins = bin_words(columns, weights)
  var levels = List<Level>(), tail = Nat.zero()
  for at, bin in bins {
    invariant levels.size == at and tail.value() == weight_of_all(bins[..at])
    invariant every i in 0..at { levels[i].score == bins[i].score }
    invariant every level in levels {
      level.weight.value() == words.score_weight(columns, weights, level.score)
        and level.tail.value() == words.tail_weight(columns, weights, level.score)
    }

    proof level_weights(bins, columns, weights, at)
    tail = tail.add(bin.weight)
    levels.push(Level { score: bin.score, weight: bin.weight, tail })
  }

  proof total_is_all_bins(bins, columns, weights)
  prove if weights[0] > 0 or weights[1] > 0 { tail.value() > 0 } by {
    words.total_is_positive(columns, weights)
  }

  Distribution { levels, total: tail }
}

// The distribution in which each weight is a number of words.
pub fn Distribution.of_word_counts(columns: [Column]) -> Distribution {
  proved require motif.is_summable(columns)
  claim result.describes(columns, words.counting_weights) and result.covers(columns)

  Distribution.of(columns, unit_weights)
}

// The chance of drawing one of some words, which weigh this much together.
pub fn Distribution.chance(self, weight: Nat) -> Fraction {
  require not @total.is_zero()

  claim result.numerator == weight and result.denominator == @total

  Fraction { numerator: weight, denominator: @total }
}

// The level of a score that some word has.
pub fn Distribution.level_of(self, score: Int) -> read Level {
  proved require @has(score)
  claim never panics
  claim result.score == score and @levels.has(result)

  at = @levels.partition_point(level => level.score > score)
  if at == @levels.size or @levels[at].score != score { panic("the score isn't attainable") }
  @levels[at]
}

fn bin_words(columns: [Column], weights: Weights) -> List<Bin> {
  proved require motif.is_summable(columns)
  claim never panics except ["deep recursion"]
  claim is_descending(result) and are_bins_of(result, columns, weights)

  var bins: List<Bin> = [Bin { score: 0, weight: Nat.from_u64(1) }]
  for at, column in columns {
    // These are the bins of the words that fill the columns so far.
    invariant is_descending(bins) and are_bins_of(bins, columns[..at], weights)

    spec shorter = bins
    proof longer_scores_fit(bins, columns, at, weights)
    bins = with_column(bins, column, weights)
    proof bins_with_column(shorter, bins, columns[..at], column, weights)
  }

  bins
}

// The bins of the words that are one base longer.
fn with_column(bins: [Bin], column: Column, weights: Weights) -> List<Bin> {
  proved require is_descending(bins) and every score in column { can_add(bins, score) }
  claim never panics except ["deep recursion"]
  claim is_descending(result) and extends(result, bins, column, weights)

  a = with_base(bins, column[Int(Base.a)], weights[Int(Base.a)])
  c = with_base(bins, column[Int(Base.c)], weights[Int(Base.c)])
  g = with_base(bins, column[Int(Base.g)], weights[Int(Base.g)])
  t = with_base(bins, column[Int(Base.t)], weights[Int(Base.t)])
  merged(merged(a, c), merged(g, t))
}

// The bins of the same words, each followed by a base that has this score and weight.
fn with_base(bins: [Bin], score: Int, weight: u64) -> List<Bin> {
  proved require can_add(bins, score)
  claim never panics except ["deep recursion"]
  claim if is_descending(bins) { is_descending(result) }
  claim every goal: AnyScore {
    weight_from(result, goal.value) == weight * weight_from(bins, goal.value - score)
  }

  claim every goal: AnyScore {
    has_score(result, goal.value) == has_score(bins, goal.value - score)
  }

  factor = Nat.from_u64(weight)
  out = bins.map(bin => Bin { score: bin.score + score, weight: bin.weight.mul(factor) })
  prove every goal: AnyScore {
    weight_from(out, goal.value) == weight * weight_from(bins, goal.value - score)
  } by {
    shifted_weight(bins, out, score, weight, goal.value)
  }

  out
}

// Joins the bins of two sets of words. Tied scores become one bin.
fn merged(left: [Bin], right: [Bin]) -> List<Bin> {
  proved require is_descending(left) and is_descending(right)
  claim is_descending(result)
  claim every goal: AnyScore {
    weight_from(result, goal.value)
      == weight_from(left, goal.value) + weight_from(right, goal.value)
  }

  claim every goal: AnyScore {
    has_score(result, goal.value) == (has_score(left, goal.value) or has_score(right, goal.value))
  }

  var out = List<Bin>(), i = 0, j = 0
  while i < left.size or j < right.size {
    invariant 0 <= i <= left.size and 0 <= j <= right.size
    invariant every bin in out {
      (i == left.size or bin.score > left[i].score)
        and (j == right.size or bin.score > right[j].score)
    }

    invariant every goal: AnyScore {
      weight_from(out, goal.value)
        == weight_from(left[..i], goal.value) + weight_from(right[..j], goal.value)
    }

    invariant every goal: AnyScore {
      has_score(out, goal.value)
        == (has_score(left[..i], goal.value) or has_score(right[..j], goal.value))
    }

    if j == right.size or (i < left.size and left[i].score > right[j].score) {
      out.push(left[i])
      i += 1
    } else if i == left.size or right[j].score > left[i].score {
      out.push(right[j])
      j += 1
    } else {
      out.push(Bin { score: left[i].score, weight: left[i].weight.add(right[j].weight) })
      i += 1
      j += 1
    }
  }

  out
}
