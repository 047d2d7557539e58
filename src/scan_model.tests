// A slow and obvious scan, written from the spec. It works on text, lists every word, and shares no
// code with the program.

pub data Expected { rows: List<Text>, verdict: Text, totals: Text }

pub fn scan(columns: [List<Int>], sequences: [Text], sixteenths: Int) -> Expected {
  both_strands =
    sequences.map(text => text.upper_ascii() + reverse_complement(text.upper_ascii())).join("")
  words =
    all_words(columns.size).map(word => (score_of(columns, word), weight_of(both_strands, word)))
  total = words.sum(word => word.1)
  cutoff =
    words.map(word => word.0).filter(score => tail(words, score) * 16 <= sixteenths * total).min()

  var rows = List<Text>(), scored = 0, skipped = 0
  for number, sequence in sequences {
    for end in columns.size..=sequence.size {
      window = sequence[end - columns.size..end].upper_ascii()
      if window.contains("N") {
        skipped += 1
        continue
      }

      scored += 1
      for (sign, word) in [("+", copy window), ("-", reverse_complement(window))] {
        score = score_of(columns, word)
        if cutoff is some(lowest) and score >= lowest {
          place = "s{number} {end - columns.size + 1} {end} {sign}"
          rows.push("m - {place} {word} {score} {fraction(tail(words, score), total)}")
        }
      }
    }
  }

  verdict = if cutoff is some(score) { "m: cutoff {score}," } else { "m: no score meets the rate" }
  totals = "m: matches {rows.size}, windows scored {scored}, windows skipped {skipped}\n"
  Expected { rows, verdict, totals }
}

fn all_words(size: Int) -> List<Text> {
  if size == 0 { return [""] }
  all_words(size - 1).flat_map(word => ["A", "C", "G", "T"].map(letter => "{word}{letter}"))
}

fn index_of(letter: u8) -> Int { "ACGTN".find(letter) else panic("not a letter") }

fn reverse_complement(text: Str) -> Text {
  var other = ""
  for letter in reverse text.bytes { other.push("TGCAN"[index_of(letter)]) }
  other
}

fn score_of(columns: [List<Int>], word: Str) -> Int {
  var score = 0
  for at, letter in word.bytes { score += columns[at][index_of(letter)] }
  score
}

fn weight_of(both_strands: Str, word: Str) -> Int {
  var weight = 1
  for letter in word.bytes { weight *= both_strands.bytes.count(other => other == letter) }
  weight
}

// Each word is its score and its weight.
fn tail(words: [(Int, Int)], score: Int) -> Int {
  words.filter(word => word.0 >= score).sum(word => word.1)
}

fn fraction(top: Int, bottom: Int) -> Text { "{top / top.gcd(bottom)}/{bottom / top.gcd(bottom)}" }
