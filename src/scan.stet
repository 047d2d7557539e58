// Finds a motif's matches in a sequence, on both strands.
import ./dna { Letter }
import ./motif { Column }

pub table Strand | sign: Str {
  forward        | "+"
  backward       | "-"
}

// `start` is where the window begins on the forward strand, counting from 0.
pub data Match { start: Size, strand: Strand, score: Int }

// A window is counted once, though it's scored on both strands.
pub data Findings { matches: List<Match> = [], scored: Size = 0, skipped: Size = 0 }

data WindowScores { forward: Int, backward: Int }

fn window_count(columns: [Column], letters: [Letter]) -> Size {
  max(letters.size - columns.size + 1, 0)
}

const block_size = 1 << 16

// Scans a whole sequence, a block of windows at a time, so that its matches needn't fit in memory.
pub fn each_block(columns: [Column], cutoff: Int?, letters: [Letter], visit: fn(Findings)) {
  windows = window_count(columns, letters)
  for from in 0..windows by block_size {
    visit(find_matches(columns, cutoff, letters, from, min(from + block_size, windows)))
  }
}

// Scans the windows that start in `from..to`. With no cutoff, it only counts them.
fn find_matches(
  columns: [Column],
  cutoff: Int?,
  letters: [Letter],
  from: Size,
  to: Size,
) -> Findings {
  require from <= to <= window_count(columns, letters)

  var findings = Findings {}
  for start in from..to {
    scores = score_window(columns, letters[start..start + columns.size]) else {
      findings.skipped += 1
      continue
    }

    findings.scored += 1
    if is_significant(scores.forward, cutoff) {
      findings.matches.push(Match { start, strand: :forward, score: scores.forward })
    }

    if is_significant(scores.backward, cutoff) {
      findings.matches.push(Match { start, strand: :backward, score: scores.backward })
    }
  }

  findings
}

fn is_significant(score: Int, cutoff: Int?) -> Bool { cutoff is some(lowest) and score >= lowest }

// Returns none if the window has an unknown letter.
fn score_window(columns: [Column], window: [Letter]) -> WindowScores? {
  require window.size == columns.size

  var forward = 0, backward = 0
  for at, column in columns {
    forward += column[Int(try window[at].base)]
    backward += column[Int((try window[window.size - 1 - at].base).complement)]
  }

  WindowScores { forward, backward }
}

// The word that matched, as it's read on its own strand.
pub fn Match.word(self, width: Size, letters: [Letter]) -> Text {
  var word = ""
  for at in 0..width {
    letter = match @strand {
      :forward => letters[@start + at].base
      :backward => letters[@start + width - 1 - at].base?.complement
    }

    base = letter else panic("a match has no unknown letter")
    word.push(base.symbol)
  }

  word
}
