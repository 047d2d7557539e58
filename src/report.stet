// Prints each command's table, with tabs between its columns. Each table has a file in tables/, and
// this one has what they share.
//
// No report panics, whatever it's given. The claims leave out the stack that multiplying big
// numbers needs, rounding a fraction, dividing it by its common factor, and totals beyond 2^56.
import big { Nat }
import io
import ./background { Background }
import ./cutoff { Calibration }
import ./distribution { Distribution, Level }
import ./dna { Base, Letter }
import ./fasta { Sequence }
import ./fraction { Fraction }
import ./inputs { SequenceFile }
import ./measuring { Measurement }
import ./motif { Column, Motif }
import ./sample { Sample }
import ./scan { Hit, Match }
import ./walk { Totals, Walk, block_size }
import ./words

part tables/background, tables/scores, tables/cutoffs, tables/matches, tables/best, tables/tally
part rows, proofs/best

fn cutoff_summary(calibration: Calibration) -> Text {
  spec levels = calibration.chances.levels
  proved require levels.size > 0
    and calibration.chances.has(calibration.cutoff else levels[0].score)

  if calibration.cutoff is some(score) {
    return "cutoff {score}, with tail chance {calibration.tail_chance(score).rounded()}"
  }

  best = calibration.chances.levels[0].score
  "no score meets the rate: the highest, {best}, has tail chance {calibration.tail_chance(best).rounded()}"
}

// A fraction takes two columns: one to read or sort by, and one that's exact.
fn fraction_cells(number: Fraction) -> Text { "{number.rounded()}\t{number.exact()}" }

// A table reader would take a bare quote for the start of a cell that runs on to the next one.
fn name_cell(name: Str) -> Text {
  if name.has('"') { "\"{name.replace(`"`, `""`)}\"" } else { name }
}
