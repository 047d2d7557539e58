// Prints each command's table, with tabs between its columns.
import ./background { Background }
import ./chance { Chance }
import ./distribution { Distribution }
import ./dna { Base }
import ./inputs { Sample }
import ./motif { Motif }

pub fn print_background(sample: Sample) {
  Console.print("letter\tcount\tfrequency\texact_frequency")
  for base in Base.all {
    frequency = chance_cells(sample.background.frequency(base))
    Console.print("{Char(base.symbol)}\t{sample.census.bases[Int(base)]}\t{frequency}")
  }

  Console.print("unknown\t{sample.census.unknown}\tNA\tNA")
}

pub fn print_scores(motifs: [Motif], background: Background) {
  Console.print("motif\tscore\twords\twords_reaching\tchance\texact_chance\ttail\texact_tail")
  for motif in motifs {
    counts = Distribution.of_word_counts(motif.columns)
    chances = Distribution.of(motif.columns, background.weights())
    for level in chances.levels {
      words = counts.level_of(level.score)
      chance = chance_cells(chances.chance(level.weight))
      tail = chance_cells(chances.chance(level.tail))
      Console.print("{motif.name}\t{level.score}\t{words.weight}\t{words.tail}\t{chance}\t{tail}")
    }
  }
}

// A chance takes two columns: one to read or sort by, and one that's exact.
fn chance_cells(chance: Chance) -> Text { "{chance.rounded()}\t{chance.exact()}" }
