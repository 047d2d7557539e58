// Slow and obvious versions of the commands, written from the spec. They work on text, list every
// word, and share no code with the program.
import server/scenarios { CommandResult }

pub data Table { name: Text, columns: List<List<Int>> }
pub data File { name: Text, sequences: List<Text> }

// The chances of A, C, G and T are in these proportions.
pub type Weights = [Int; 4]

data Word { score: Int, weight: Int }

pub fn measured(files: [File]) -> Weights {
  both = both_strands(files)
  [both.count("A"), both.count("C"), both.count("G"), both.count("T")]
}

pub fn of_gc_share(twentieths: Int) -> Weights {
  [20 - twentieths, twentieths, twentieths, 20 - twentieths]
}

pub fn background(files: [File]) -> CommandResult {
  written = as_dna(files.flat_map(file => file.sequences).join(""))
  both = both_strands(files)
  known = both.size - both.count("N")
  var stdout = line("letter count frequency exact_frequency")
  for letter in ["A", "C", "G", "T"] {
    stdout.add(line("{letter} {written.count(letter)} {cells(both.count(letter), known)}"))
  }

  CommandResult { stdout: stdout + line("unknown {written.count("N")} NA NA") }
}

pub fn scores(tables: [Table], weights: Weights) -> CommandResult {
  var stdout = line("motif score words words_reaching chance exact_chance tail exact_tail")
  for motif in tables {
    words = words_of(motif, weights)
    for score in Set.of(words.map(word => word.score)).keys().sorted().reversed() {
      having = words.filter(word => word.score == score)
      counts = "{having.size} {reaching(words, score).size}"
      chances = "{cells(weight(having), weight(words))} {tail_cells(words, score)}"
      stdout.add(line("{motif.name} {score} {counts} {chances}"))
    }
  }

  CommandResult { stdout }
}

pub fn cutoffs(tables: [Table], weights: Weights, sixteenths: Int) -> CommandResult {
  var stdout = line("motif cutoff words_reaching tail exact_tail"), stderr = ""
  for motif in tables {
    words = words_of(motif, weights)
    if cutoff_of(words, sixteenths) is some(score) {
      count = reaching(words, score).size
      stdout.add(line("{motif.name} {score} {count} {tail_cells(words, score)}"))
    } else {
      stdout.add(line("{motif.name} none NA NA NA"))
      stderr.add("{motif.name}: {verdict(words, none)}\n")
    }
  }

  CommandResult { stdout, stderr }
}

pub fn scan(tables: [Table], files: [File], weights: Weights, sixteenths: Int) -> CommandResult {
  var stdout = line("motif file sequence start end strand word score tail exact_tail"), stderr = ""
  for motif in tables {
    words = words_of(motif, weights)
    cutoff = cutoff_of(words, sixteenths)
    width = motif.columns.size
    var matches = 0, scored = 0, skipped = 0
    for file in files {
      for number, sequence in file.sequences {
        for end in width..=sequence.size {
          window = as_dna(sequence[end - width..end])
          if window.contains("N") {
            skipped += 1
            continue
          }

          scored += 1
          for (sign, word) in [("+", copy window), ("-", reverse_complement(window))] {
            score = score_of(motif.columns, word)
            if cutoff is some(lowest) and score >= lowest {
              place = "{file.name} s{number} {end - width + 1} {end} {sign}"
              stdout.add(line("{motif.name} {place} {word} {score} {tail_cells(words, score)}"))
              matches += 1
            }
          }
        }
      }
    }

    stderr.add("{motif.name}: {verdict(words, cutoff)}\n")
    stderr.add(
      "{motif.name}: matches {matches}, windows scored {scored}, windows skipped {skipped}\n"
    )
  }

  CommandResult { stdout, stderr }
}

fn as_dna(letters: Str) -> Text { letters.upper_ascii().replace("U", "T") }

fn both_strands(files: [File]) -> Text {
  texts = files.flat_map(file => file.sequences).map(text => as_dna(text))
  texts.map(text => text + reverse_complement(text)).join("")
}

fn words_of(motif: Table, weights: Weights) -> List<Word> {
  all_words(motif.columns.size)
    .map(word => Word { score: score_of(motif.columns, word), weight: weight_of(weights, word) })
}

fn cutoff_of(words: [Word], sixteenths: Int) -> Int? {
  words
    .map(word => word.score)
    .filter(score => weight(reaching(words, score)) * 16 <= sixteenths * weight(words))
    .min()
}

fn verdict(words: [Word], cutoff: Int?) -> Text {
  score = cutoff else words.map(word => word.score).max() else panic("there's always a word")
  tail = rounded(weight(reaching(words, score)), weight(words))
  if cutoff is none {
    return "no score meets the rate: the highest, {score}, has tail chance {tail}"
  }

  "cutoff {score}, with tail chance {tail}"
}

fn all_words(size: Int) -> List<Text> {
  if size == 0 { return [""] }
  all_words(size - 1).flat_map(word => ["A", "C", "G", "T"].map(letter => "{word}{letter}"))
}

fn index_of(letter: u8) -> Int { "ACGTN".find(letter) else panic("not a letter") }

fn reverse_complement(text: Str) -> Text {
  var other = ""
  for letter in reverse text.bytes { other.push("TGCAN"[index_of(letter)]) }
  other
}

fn score_of(columns: [List<Int>], word: Str) -> Int {
  var score = 0
  for at, letter in word.bytes { score += columns[at][index_of(letter)] }
  score
}

fn weight_of(weights: Weights, word: Str) -> Int {
  var weight = 1
  for letter in word.bytes { weight *= weights[index_of(letter)] }
  weight
}

fn reaching(words: [Word], score: Int) -> List<Word> { words.filter(word => word.score >= score) }

fn weight(words: [Word]) -> Int { words.sum(word => word.weight) }

fn line(row: Str) -> Text { row.replace(" ", "\t") + "\n" }

fn tail_cells(words: [Word], score: Int) -> Text {
  cells(weight(reaching(words, score)), weight(words))
}

fn cells(top: Int, bottom: Int) -> Text {
  "{rounded(top, bottom)} {top / top.gcd(bottom)}/{bottom / top.gcd(bottom)}"
}

// Moves the point until there are four digits before it, and rounds what's left.
fn rounded(top: Int, bottom: Int) -> Text {
  if top == 0 { return "0.000e+00" }
  var moved = top * 1000, places = 0
  while moved < bottom * 1000 {
    moved *= 10
    places += 1
  }

  var digits = (2 * moved + bottom) / (2 * bottom)
  if digits == 10_000 { (digits, places) = (1000, places - 1) }
  sign = if places == 0 { "+" } else { "-" }
  "{digits / 1000}.{(digits % 1000).zero_pad(3)}e{sign}{places.zero_pad(2)}"
}
