// The exact distribution of a motif's total score, worked out a column at a time, so that the words
// are never listed.
//
// Each base has a whole-number weight, and a word weighs the product of its bases' weights. With
// weights of 1, a score's weight is its number of words. With letter counts, it's the numerator of
// the score's chance.
import big { Nat }
import ./chance { Chance }
import ./dna { Base }
import ./motif { Column }

// The weights of A, C, G and T, indexed by `Int(base)`.
pub type Weights = [u64; 4]

// An attainable score, the weight of the words that have it, and that of the words that reach it.
pub data Level { score: Int, weight: Nat, tail: Nat }

// `levels` run from the highest score to the lowest, and `total` is the weight of all words.
pub data Distribution { levels: List<Level>, total: Nat }

// A score and the weight of the words that have it. Lists of these run from the highest score down.
// They hold only attainable scores, so a table with large scores needn't take much memory.
data Tally { score: Int, weight: Nat }

pub fn Distribution.of(columns: [Column], weights: Weights) -> Distribution {
  var levels = List<Level>(), tail = Nat.zero()
  for tally in tally_words(columns, weights) {
    tail = tail.add(tally.weight)
    levels.push(Level { score: tally.score, weight: tally.weight, tail })
  }

  Distribution { levels, total: tail }
}

// The distribution in which each weight is a number of words.
pub fn Distribution.of_word_counts(columns: [Column]) -> Distribution {
  Distribution.of(columns, [1, 1, 1, 1])
}

// The chance of drawing one of some words, which weigh this much together.
pub fn Distribution.chance(self, weight: Nat) -> Chance {
  require not @total.is_zero()

  Chance { numerator: weight, denominator: @total }
}

// The level of a score that some word has.
pub fn Distribution.level_of(self, score: Int) -> read Level {
  at = @levels.partition_point(level => level.score > score)
  if at == @levels.size or @levels[at].score != score { panic("the score isn't attainable") }
  @levels[at]
}

fn tally_words(columns: [Column], weights: Weights) -> List<Tally> {
  var tallies: List<Tally> = [Tally { score: 0, weight: Nat.from_u64(1) }]
  for column in columns { tallies = with_column(tallies, column, weights) }
  tallies
}

// The tallies of the words that are one base longer.
fn with_column(tallies: [Tally], column: Column, weights: Weights) -> List<Tally> {
  a = with_base(tallies, column[Int(Base.a)], weights[Int(Base.a)])
  c = with_base(tallies, column[Int(Base.c)], weights[Int(Base.c)])
  g = with_base(tallies, column[Int(Base.g)], weights[Int(Base.g)])
  t = with_base(tallies, column[Int(Base.t)], weights[Int(Base.t)])
  merged(merged(a, c), merged(g, t))
}

// The tallies of the same words, each followed by a base that has this score and weight.
fn with_base(tallies: [Tally], score: Int, weight: u64) -> List<Tally> {
  factor = Nat.from_u64(weight)
  tallies.map(tally => Tally { score: tally.score + score, weight: tally.weight.mul(factor) })
}

// Joins the tallies of two sets of words. Tied scores become one tally.
fn merged(left: [Tally], right: [Tally]) -> List<Tally> {
  var out = List<Tally>(), i = 0, j = 0
  while i < left.size or j < right.size {
    if j == right.size or (i < left.size and left[i].score > right[j].score) {
      out.push(left[i])
      i += 1
    } else if i == left.size or right[j].score > left[i].score {
      out.push(right[j])
      j += 1
    } else {
      out.push(Tally { score: left[i].score, weight: left[i].weight.add(right[j].weight) })
      i += 1
      j += 1
    }
  }

  out
}
