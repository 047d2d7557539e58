// Finds a motif's matches in a sequence, on both strands.
import ./dna { Base, Letter }
import ./motif { Column }
import ./words

pub table Strand | sign: Str {
  forward        | "+"
  backward       | "-"
}

// `start` is where the window begins on the forward strand, counting from 0.
pub data Match { start: Size, strand: Strand, score: Int }

// A window is counted once, though it's scored on both strands.
pub data Findings { matches: List<Match> = [], scored: Size = 0, skipped: Size = 0 }

data WindowScores { forward: Int, backward: Int }

spec fn has_unknown(window: [Letter]) -> Bool {
  any letter in window { letter.base is none }
}

// The word in a window that has no unknown letter, as it's read on this strand.
pub spec fn word_in(window: [Letter], strand: Strand) -> [Base] {
  bases = window.map(letter => letter.base else Base.a)
  match strand {
    :forward => bases
    :backward => words.reverse_complement(bases)
  }
}

// The score that a window should be reported with, or none if it shouldn't be.
spec fn match_score(
  columns: [Column],
  cutoff: Int?,
  letters: [Letter],
  start: Int,
  strand: Strand,
) -> Int? {
  opaque
  if start < 0 or start + columns.size > letters.size { return none }
  window = letters[start..start + columns.size]
  score = words.score_of(columns, word_in(window, strand))
  if not has_unknown(window) and cutoff is some(lowest) and score >= lowest { score } else { none }
}

pub spec fn is_skipped(columns: [Column], letters: [Letter], start: Int) -> Bool {
  0 <= start <= letters.size - columns.size and has_unknown(letters[start..start + columns.size])
}

pub spec fn is_scorable(width: Int, letters: [Letter], start: Int) -> Bool {
  0 <= start <= start + width <= letters.size and not has_unknown(letters[start..start + width])
}

// A match, as claims describe it.
pub spec data Hit { start: Int, strand: Strand, score: Int }

pub spec fn Match.hit(self) -> Hit { Hit { start: @start, strand: @strand, score: @score } }

// All that should be reported of the windows that start before `end`, in order.
pub spec fn hits_before(columns: [Column], cutoff: Int?, letters: [Letter], end: Int) -> [Hit] {
  if end <= 0 { return [] }
  hits_before(columns, cutoff, letters, end - 1)
    + hit_at(columns, cutoff, letters, end - 1, :forward)
    + hit_at(columns, cutoff, letters, end - 1, :backward)
}

spec fn hit_at(
  columns: [Column],
  cutoff: Int?,
  letters: [Letter],
  start: Int,
  strand: Strand,
) -> [Hit] {
  score = match_score(columns, cutoff, letters, start, strand) else return []
  [Hit { start, strand, score }]
}

pub fn window_count(columns: [Column], letters: [Letter]) -> Size {
  max(letters.size - columns.size + 1, 0)
}

// Scans the windows that start in `from..to`. With no cutoff, it only counts them.
pub fn find_matches(
  columns: [Column],
  cutoff: Int?,
  letters: [Letter],
  from: Size,
  to: Size,
) -> Findings {
  require from <= to <= window_count(columns, letters)
  proved require motif.is_summable(columns)

  claim never panics
  claim terminates

  // The matches are the windows that reach the cutoff, each once for each strand on which it does,
  // and in order. So they carry on just where those of the earlier windows left off.
  claim hits_before(columns, cutoff, letters, from) + result.matches.map(found => found.hit())
    == hits_before(columns, cutoff, letters, to)

  // These follow from that, but only by induction, and the reports' proofs need them. A row has to
  // look up its word and its tail chance, and `find_peak` takes the last of some ties as their end.
  claim every found in result.matches {
    from <= found.start < to
      and match_score(columns, cutoff, letters, found.start, found.strand) == found.score
  }

  claim every found in result.matches { words.is_attainable(columns, found.score) }
  claim every i in 0..result.matches.size {
    every j in 0..i { result.matches[j].start <= result.matches[i].start }
  }

  // Each window is either skipped or scored.
  claim result.skipped == range_list(from, to).count(start => is_skipped(columns, letters, start))
  claim result.scored + result.skipped == to - from

  var findings = Findings {}
  for start in from..to {
    invariant every found in findings.matches {
      from <= found.start < start
        and match_score(columns, cutoff, letters, found.start, found.strand) == found.score
    }

    invariant hits_before(columns, cutoff, letters, from)
        + findings.matches.map(found => found.hit())
      == hits_before(columns, cutoff, letters, start)
    invariant every found in findings.matches { words.is_attainable(columns, found.score) }
    invariant findings.scored + findings.skipped == start - from

    scores = score_window(columns, letters[start..start + columns.size]) else {
      findings.skipped += 1
      continue
    }

    proof words.score_is_attainable(
      columns,
      word_in(letters[start..start + columns.size], :forward),
    )
    proof words.score_is_attainable(
      columns,
      word_in(letters[start..start + columns.size], :backward),
    )
    findings.scored += 1
    if is_significant(scores.forward, cutoff) {
      findings.matches.push(Match { start, strand: :forward, score: scores.forward })
    }

    if is_significant(scores.backward, cutoff) {
      findings.matches.push(Match { start, strand: :backward, score: scores.backward })
    }
  }

  findings
}

fn is_significant(score: Int, cutoff: Int?) -> Bool { cutoff is some(lowest) and score >= lowest }

// Returns none if the window has an unknown letter.
fn score_window(columns: [Column], window: [Letter]) -> WindowScores? {
  require window.size == columns.size
  proved require motif.is_summable(columns)

  claim never panics
  claim (result is none) == has_unknown(window)
  claim if result is some(scores) {
    scores.forward == words.score_of(columns, word_in(window, :forward))
      and scores.backward == words.score_of(columns, word_in(window, :backward))
  }

  var forward = 0, backward = 0
  for at, column in columns {
    invariant forward == words.score_of(columns[..at], word_in(window, :forward)[..at])
    invariant backward == words.score_of(columns[..at], word_in(window, :backward)[..at])

    proof motif.partial_score_fits(columns, at + 1, word_in(window, :forward)[..at + 1])
    proof motif.partial_score_fits(columns, at + 1, word_in(window, :backward)[..at + 1])
    forward += column[Int(try window[at].base)]
    backward += column[Int((try window[window.size - 1 - at].base).complement)]
  }

  WindowScores { forward, backward }
}

// The word that matched, as it's read on its own strand.
pub fn Match.word(self, width: Size, letters: [Letter]) -> Text {
  proved require is_scorable(width, letters, @start)
  spec bases = word_in(letters[@start..@start + width], @strand)
  claim never panics
  claim result.bytes == bases.map(base => base.symbol)

  var word = ""
  for at in 0..width {
    invariant word.size == at and every i in 0..at { word[i] == bases[i].symbol }

    letter = match @strand {
      :forward => letters[@start + at].base
      :backward => letters[@start + width - 1 - at].base?.complement
    }

    base = letter else panic("a match has no unknown letter")
    word.push(base.symbol)
  }

  word
}
