// A motif is a table that gives a score to each base at each position.
import ./dna { Base }
import ./words

part proofs/motif

// The scores of A, C, G and T at one position, indexed by `Int(base)`.
pub type Column = [Int; 4]

pub data Motif { name: Text, columns: List<Column> } where columns.size > 0 and totals_fit(columns)

// Whether every word's scores can be added up in any order without overflow.
pub spec fn is_summable(columns: [Column]) -> Bool {
  opaque
  every word in words.all_words(columns.size) {
    Int.min_value() <= words.losses_of(columns, word)
      and words.gains_of(columns, word) <= Int.max_value()
  }
}

pub fn totals_fit(columns: [Column]) -> Bool {
  claim never panics
  claim result == is_summable(columns)

  var highest = i128(0), lowest = i128(0)
  for at, column in columns {
    // These are the gains of the best word so far, and the losses of the worst.
    invariant highest == most_gained(columns[..at]) and lowest == most_lost(columns[..at])

    highest += max(max(max(column[0], column[1]), max(column[2], column[3])), 0)
    lowest += min(min(min(column[0], column[1]), min(column[2], column[3])), 0)
  }

  proof summable_by_extremes(columns)
  Int.min_value() <= lowest and highest <= Int.max_value()
}
