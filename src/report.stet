// Prints each command's table, with tabs between its columns.
import ./chance { Chance }
import ./dna { Base }
import ./inputs { Sample }

pub fn print_background(sample: Sample) {
  Console.print("letter\tcount\tfrequency\texact_frequency")
  for base in Base.all {
    frequency = chance_cells(sample.background.frequency(base))
    Console.print("{Char(base.symbol)}\t{sample.census.bases[Int(base)]}\t{frequency}")
  }

  Console.print("unknown\t{sample.census.unknown}\tNA\tNA")
}

// A chance takes two columns: one to read or sort by, and one that's exact.
fn chance_cells(chance: Chance) -> Text { "{chance.rounded()}\t{chance.exact()}" }
