// TA scores 4 on both strands. TG and CA, which are each other's reverse complement, tie with 3.
const ya: List<Column> = [[-2, 1, -2, 2], [2, -2, 1, -2]]

// Only AAC scores 3.
const aac: List<Column> = [[1, 0, 0, 0], [1, 0, 0, 0], [0, 1, 0, 0]]

fn letters_of(text: Str) -> List<Letter> { text.bytes.map(byte => dna.letter_of(byte)) }

fn scan_all(columns: [Column], cutoff: Int?, text: Str) -> Findings {
  letters = letters_of(text)
  find_matches(columns, cutoff, letters, 0, window_count(columns, letters))
}

test "the backward strand is the reverse complement" {
  matches = scan_all(aac, 3, "AACAATTGTT").matches
  expect matches == [
    Match { start: 0, strand: :forward, score: 3 },
    Match { start: 7, strand: :backward, score: 3 },
  ]
  expect matches.map(found => found.word(3, letters_of("AACAATTGTT"))) == ["AAC", "AAC"]
}

test "every word that ties with the cutoff matches, and a palindrome does on both strands" {
  expect scan_all(ya, 3, "TGCA").matches.map(found => found.start) == [0, 0, 2, 2]
  expect scan_all(ya, 4, "TA").matches.map(found => found.strand) == [:forward, :backward]
}

test "a window with an unknown letter is skipped, however well the rest scores" {
  expect scan_all(aac, -9, "AANAC") == Findings { skipped: 3 }
  expect scan_all(aac, none, "NAACGN") == Findings { scored: 2, skipped: 2 }
}

test "a sequence that's shorter than the motif has no windows" {
  expect scan_all(aac, -9, each("", "A", "AN")) == Findings {}
}
