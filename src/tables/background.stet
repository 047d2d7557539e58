// Prints each letter's count and frequency, for `background`.
part of report

pub fn print_background(measurement: Measurement) {
  claim never panics except ["deep recursion", Fraction.rounded, fraction.quotient]

  Console.print("letter\tcount\tfrequency\texact_frequency")
  for base in Base.all {
    frequency = fraction_cells(measurement.background.frequency(base))
    Console.print("{Char(base.symbol)}\t{measurement.census.bases[Int(base)]}\t{frequency}")
  }

  Console.print("unknown\t{measurement.census.unknown}\tNA\tNA")
}
