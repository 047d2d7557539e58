// The exact distribution of a motif's total score, worked out a column at a time, so that the words
// are never listed.
//
// Each base has a whole-number weight, and a word weighs the product of its bases' weights. With
// weights of 1, a score's weight is its number of words. With letter counts, it's the numerator of
// the score's chance.
import big { Nat }
import ./chance { Chance }
import ./dna { Base }
import ./motif { Column }
import ./words { AnyScore }

part proofs/distribution

// The weights of A, C, G and T, indexed by `Int(base)`.
pub type Weights = [u64; 4]

// An attainable score, the weight of the words that have it, and that of the words that reach it.
pub data Level { score: Int, weight: Nat, tail: Nat }

// `levels` run from the highest score to the lowest, and `total` is the weight of all words.
pub data Distribution { levels: List<Level>, total: Nat }

// A score and the weight of the words that have it. Lists of these run from the highest score down.
// They hold only attainable scores, so a table with large scores needn't take much memory.
data Tally { score: Int, weight: Nat }

// Whether this is the distribution that listing every word would give.
pub spec fn Distribution.describes(self, columns: [Column], weights: Weights) -> Bool {
  (every i in 0..@levels.size {
    every j in 0..i { @levels[j].score > @levels[i].score }
  })
    and (every score: AnyScore {
      words.is_attainable(columns, score.value)
        == any level in @levels { level.score == score.value }
    })
    and (every level in @levels {
      level.weight.value() == words.score_weight(columns, weights, level.score)
        and level.tail.value() == words.tail_weight(columns, weights, level.score)
    })
    and @total.value() == words.total_weight(columns, weights)
}

// Whether this has a chance to give for the score.
pub spec fn Distribution.has(self, score: Int) -> Bool {
  (every i in 0..@levels.size {
    every j in 0..i { @levels[j].score > @levels[i].score }
  })
    and (any level in @levels { level.score == score })
    and @total.value() > 0
}

// Whether it has one for every score that a word can have.
pub spec fn Distribution.covers(self, columns: [Column]) -> Bool {
  @levels.size > 0 and @has(@levels[0].score) and every score: AnyScore {
    if words.is_attainable(columns, score.value) { @has(score.value) }
  }
}

pub fn Distribution.of(columns: [Column], weights: Weights) -> Distribution {
  proved require motif.is_summable(columns)
  claim never panics except ["deep recursion"]
  claim result.describes(columns, weights)
  claim if weights[0] > 0 or weights[1] > 0 { result.covers(columns) }

  tallies = tally_words(columns, weights)
  var levels = List<Level>(), tail = Nat.zero()
  for at, tally in tallies {
    invariant levels.size == at and tail.value() == weight_of_all(tallies[..at])
    invariant every i in 0..at { levels[i].score == tallies[i].score }
    invariant every level in levels {
      level.weight.value() == words.score_weight(columns, weights, level.score)
        and level.tail.value() == words.tail_weight(columns, weights, level.score)
    }

    proof level_weights(tallies, columns, weights, at)
    tail = tail.add(tally.weight)
    levels.push(Level { score: tally.score, weight: tally.weight, tail })
  }

  proof total_is_all_tallies(tallies, columns, weights)
  prove if weights[0] > 0 or weights[1] > 0 { tail.value() > 0 } by {
    words.total_is_positive(columns, weights)
  }

  Distribution { levels, total: tail }
}

// The distribution in which each weight is a number of words.
pub fn Distribution.of_word_counts(columns: [Column]) -> Distribution {
  proved require motif.is_summable(columns)
  claim result.describes(columns, [1, 1, 1, 1]) and result.covers(columns)

  Distribution.of(columns, [1, 1, 1, 1])
}

// The chance of drawing one of some words, which weigh this much together.
pub fn Distribution.chance(self, weight: Nat) -> Chance {
  require not @total.is_zero()

  claim result.numerator == weight and result.denominator == @total

  Chance { numerator: weight, denominator: @total }
}

// The level of a score that some word has.
pub fn Distribution.level_of(self, score: Int) -> read Level {
  proved require @has(score)
  claim never panics
  claim result.score == score and @levels.has(result)

  at = @levels.partition_point(level => level.score > score)
  if at == @levels.size or @levels[at].score != score { panic("the score isn't attainable") }
  @levels[at]
}

fn tally_words(columns: [Column], weights: Weights) -> List<Tally> {
  proved require motif.is_summable(columns)
  claim never panics except ["deep recursion"]
  claim is_descending(result) and are_tallies_of(result, columns, weights)

  var tallies: List<Tally> = [Tally { score: 0, weight: Nat.from_u64(1) }]
  for at, column in columns {
    // These are the tallies of the words that fill the columns so far.
    invariant is_descending(tallies) and are_tallies_of(tallies, columns[..at], weights)

    spec shorter = tallies
    proof longer_scores_fit(tallies, columns, at, weights)
    tallies = with_column(tallies, column, weights)
    proof tallies_with_column(shorter, tallies, columns[..at], column, weights)
  }

  tallies
}

// The tallies of the words that are one base longer.
fn with_column(tallies: [Tally], column: Column, weights: Weights) -> List<Tally> {
  proved require is_descending(tallies) and every score in column { can_add(tallies, score) }
  claim never panics except ["deep recursion"]
  claim is_descending(result) and extends(result, tallies, column, weights)

  a = with_base(tallies, column[Int(Base.a)], weights[Int(Base.a)])
  c = with_base(tallies, column[Int(Base.c)], weights[Int(Base.c)])
  g = with_base(tallies, column[Int(Base.g)], weights[Int(Base.g)])
  t = with_base(tallies, column[Int(Base.t)], weights[Int(Base.t)])
  merged(merged(a, c), merged(g, t))
}

// The tallies of the same words, each followed by a base that has this score and weight.
fn with_base(tallies: [Tally], score: Int, weight: u64) -> List<Tally> {
  proved require can_add(tallies, score)
  claim never panics except ["deep recursion"]
  claim if is_descending(tallies) { is_descending(result) }
  claim every goal: AnyScore {
    weight_from(result, goal.value) == weight * weight_from(tallies, goal.value - score)
  }

  claim every goal: AnyScore {
    has_score(result, goal.value) == has_score(tallies, goal.value - score)
  }

  factor = Nat.from_u64(weight)
  out = tallies.map(tally => Tally { score: tally.score + score, weight: tally.weight.mul(factor) })
  prove every goal: AnyScore {
    weight_from(out, goal.value) == weight * weight_from(tallies, goal.value - score)
  } by {
    shifted_weight(tallies, out, score, weight, goal.value)
  }

  out
}

// Joins the tallies of two sets of words. Tied scores become one tally.
fn merged(left: [Tally], right: [Tally]) -> List<Tally> {
  proved require is_descending(left) and is_descending(right)
  claim is_descending(result)
  claim every goal: AnyScore {
    weight_from(result, goal.value)
      == weight_from(left, goal.value) + weight_from(right, goal.value)
  }

  claim every goal: AnyScore {
    has_score(result, goal.value) == (has_score(left, goal.value) or has_score(right, goal.value))
  }

  var out = List<Tally>(), i = 0, j = 0
  while i < left.size or j < right.size {
    invariant 0 <= i <= left.size and 0 <= j <= right.size
    invariant every tally in out {
      (i == left.size or tally.score > left[i].score)
        and (j == right.size or tally.score > right[j].score)
    }

    invariant every goal: AnyScore {
      weight_from(out, goal.value)
        == weight_from(left[..i], goal.value) + weight_from(right[..j], goal.value)
    }

    invariant every goal: AnyScore {
      has_score(out, goal.value)
        == (has_score(left[..i], goal.value) or has_score(right[..j], goal.value))
    }

    if j == right.size or (i < left.size and left[i].score > right[j].score) {
      out.push(left[i])
      i += 1
    } else if i == left.size or right[j].score > left[i].score {
      out.push(right[j])
      j += 1
    } else {
      out.push(Tally { score: left[i].score, weight: left[i].weight.add(right[j].weight) })
      i += 1
      j += 1
    }
  }

  out
}
