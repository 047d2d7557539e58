// Prints each attainable score's words and chances, for `scores`.
part of report

const scores_header = "motif\tscore\twords\twords_reaching\tchance\texact_chance\ttail\texact_tail"

pub fn print_scores(motifs: [Motif], background: Background) {
  claim never panics except ["deep recursion", Fraction.rounded, fraction.quotient]
  claim io.printed()
    == "{scores_header}\n".bytes + motifs.flat_map(motif => score_rows(motif, background))

  Console.print(scores_header)
  for at, motif in motifs {
    invariant io.printed()
      == "{scores_header}\n".bytes
        + motifs[..at].flat_map(earlier => score_rows(earlier, background))

    print_motif_scores(motif, background)
  }
}

fn print_motif_scores(motif: Motif, background: Background) {
  claim io.printed() == score_rows(motif, background)

  counts = Distribution.of_word_counts(motif.columns)
  chances = Distribution.of(motif.columns, background.weights())
  for at, level in chances.levels {
    invariant io.printed()
      == chances.levels[..at].flat_map(earlier => score_row(motif, chances, earlier))

    print_score(motif, counts, chances, level)
  }
}

fn print_score(motif: Motif, counts: Distribution, chances: Distribution, level: Level) {
  proved require counts.describes(motif.columns, words.counting_weights)
  proved require counts.has(level.score) and chances.has(level.score)
  claim io.printed() == score_row(motif, chances, level)

  counted = counts.level_of(level.score)
  chance = fraction_cells(chances.chance(level.weight))
  tail = fraction_cells(chances.chance(level.tail))
  Console.print(
    "{name_cell(motif.name)}\t{level.score}\t{counted.weight}\t{counted.tail}\t{chance}\t{tail}"
  )
}
