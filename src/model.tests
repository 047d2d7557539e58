// Slow and obvious versions of the commands, written from the spec. They work on text, list every
// word, and share no code with the program.
import server/scenarios { CommandResult }

pub data Table { name: Text, columns: List<List<Int>> }
pub data File { name: Text, sequences: List<Text> }

// The chances of A, C, G and T are in these proportions.
pub type Weights = [Int; 4]

data Word { score: Int, weight: Int }
data Row { score: Int, text: Text }

pub fn measured(files: [File]) -> Weights {
  both = both_strands(files)
  [both.count("A"), both.count("C"), both.count("G"), both.count("T")]
}

pub fn of_gc_share(twentieths: Int) -> Weights {
  [20 - twentieths, twentieths, twentieths, 20 - twentieths]
}

pub fn background(files: [File]) -> CommandResult {
  written = as_dna(files.flat_map(file => file.sequences).join(""))
  both = both_strands(files)
  known = both.size - both.count("N")
  var stdout = line("letter count frequency exact_frequency")
  for letter in ["A", "C", "G", "T"] {
    stdout.add(line("{letter} {written.count(letter)} {cells(both.count(letter), known)}"))
  }

  CommandResult { stdout: stdout + line("unknown {written.count("N")} NA NA") }
}

pub fn scores(tables: [Table], weights: Weights) -> CommandResult {
  var stdout = line("motif score words words_reaching chance exact_chance tail exact_tail")
  for motif in tables {
    words = words_of(motif, weights)
    for score in Set.of(words.map(word => word.score)).keys().sorted().reversed() {
      having = words.filter(word => word.score == score)
      counts = "{having.size} {reaching(words, score).size}"
      chances = "{cells(weight(having), weight(words))} {tail_cells(words, score)}"
      stdout.add(line("{shown(motif.name)} {score} {counts} {chances}"))
    }
  }

  CommandResult { stdout }
}

pub fn cutoffs(tables: [Table], weights: Weights, sixteenths: Int) -> CommandResult {
  var stdout = line("motif cutoff words_reaching tail exact_tail"), stderr = ""
  for motif in tables {
    words = words_of(motif, weights)
    if cutoff_of(words, sixteenths) is some(score) {
      count = reaching(words, score).size
      stdout.add(line("{shown(motif.name)} {score} {count} {tail_cells(words, score)}"))
    } else {
      stdout.add(line("{shown(motif.name)} none NA NA NA"))
      stderr.add("{motif.name}: {verdict(words, none)}\n")
    }
  }

  CommandResult { stdout, stderr }
}

pub fn scan(
  tables: [Table],
  files: [File],
  weights: Weights,
  sixteenths: Int,
  only_best: Bool = false,
) -> CommandResult {
  var stdout = line("motif file sequence start end strand word score tail exact_tail"), stderr = ""
  for motif in tables {
    words = words_of(motif, weights)
    cutoff = cutoff_of(words, sixteenths)
    width = motif.columns.size
    var matches = 0, scored = 0, skipped = 0
    for file in files {
      for number, sequence in file.sequences {
        var rows = List<Row>()
        for end in width..=sequence.size {
          window = as_dna(sequence[end - width..end])
          if window.contains("N") {
            skipped += 1
            continue
          }

          scored += 1
          for (sign, word) in [("+", copy window), ("-", reverse_complement(window))] {
            score = score_of(motif.columns, word)
            if cutoff is some(lowest) and score >= lowest {
              place = "{shown(file.name)} s{number} {end - width + 1} {end} {sign}"
              text = line("{shown(motif.name)} {place} {word} {score} {tail_cells(words, score)}")
              rows.push(Row { score, text })
              matches += 1
            }
          }
        }

        for row in rows {
          is_weaker = rows.any(other => other.score > row.score)
          if not (only_best and is_weaker) { stdout.add(row.text) }
        }
      }
    }

    stderr.add("{motif.name}: {verdict(words, cutoff)}\n")
    stderr.add(
      "{motif.name}: matches {matches}, windows scored {scored}, windows skipped {skipped}\n"
    )
  }

  CommandResult { stdout, stderr }
}

pub fn tally(tables: [Table], files: [File], weights: Weights, sixteenths: Int) -> CommandResult {
  header = "motif file cutoff sequences sequences_matched scored skipped matches"
  var stdout = line("{header} expected exact_expected ratio"), stderr = ""
  for motif in tables {
    words = words_of(motif, weights)
    cutoff = cutoff_of(words, sixteenths)
    for file in files { stdout.add(line(tally_row(motif, words, cutoff, file))) }
    if cutoff is none { stderr.add("{motif.name}: {verdict(words, none)}\n") }
  }

  CommandResult { stdout, stderr }
}

fn tally_row(motif: Table, words: [Word], cutoff: Int?, file: File) -> Text {
  width = motif.columns.size
  var matched = 0, matches = 0, scored = 0, skipped = 0
  for sequence in file.sequences {
    windows =
      List.filled_by(max(sequence.size - width + 1, 0), at => as_dna(sequence[at..at + width]))
    known = windows.filter(window => not window.contains("N"))
    both = known + known.map(window => reverse_complement(window))
    found = both.count(word => cutoff is some(lowest) and score_of(motif.columns, word) >= lowest)
    if found > 0 { matched += 1 }
    matches += found
    scored += known.size
    skipped += windows.size - known.size
  }

  counts = "{file.sequences.size} {matched} {scored} {skipped} {matches}"
  score = cutoff else return "{shown(motif.name)} {shown(file.name)} none {counts} NA NA NA"
  (top, bottom) = (2 * scored * weight(reaching(words, score)), weight(words))
  ratio: Text = if top == 0 { "NA" } else { rounded(matches * bottom, top) }
  "{shown(motif.name)} {shown(file.name)} {score} {counts} {cells(top, bottom)} {ratio}"
}

fn as_dna(letters: Str) -> Text { letters.upper_ascii().replace("U", "T") }

fn both_strands(files: [File]) -> Text {
  texts = files.flat_map(file => file.sequences).map(text => as_dna(text))
  texts.map(text => text + reverse_complement(text)).join("")
}

fn words_of(motif: Table, weights: Weights) -> List<Word> {
  all_words(motif.columns.size)
    .map(word => Word { score: score_of(motif.columns, word), weight: weight_of(weights, word) })
}

fn cutoff_of(words: [Word], sixteenths: Int) -> Int? {
  words
    .map(word => word.score)
    .filter(score => weight(reaching(words, score)) * 16 <= sixteenths * weight(words))
    .min()
}

fn verdict(words: [Word], cutoff: Int?) -> Text {
  score = cutoff else words.map(word => word.score).max() else panic("there's always a word")
  tail = rounded(weight(reaching(words, score)), weight(words))
  if cutoff is none {
    return "no score meets the rate: the highest, {score}, has tail chance {tail}"
  }

  "cutoff {score}, with tail chance {tail}"
}

fn all_words(size: Int) -> List<Text> {
  if size == 0 { return [""] }
  all_words(size - 1).flat_map(word => ["A", "C", "G", "T"].map(letter => "{word}{letter}"))
}

fn index_of(letter: u8) -> Int { "ACGTN".find(letter) else panic("not a letter") }

fn reverse_complement(text: Str) -> Text {
  var other = ""
  for letter in reverse text.bytes { other.push("TGCAN"[index_of(letter)]) }
  other
}

fn score_of(columns: [List<Int>], word: Str) -> Int {
  var score = 0
  for at, letter in word.bytes { score += columns[at][index_of(letter)] }
  score
}

fn weight_of(weights: Weights, word: Str) -> Int {
  var weight = 1
  for letter in word.bytes { weight *= weights[index_of(letter)] }
  weight
}

fn reaching(words: [Word], score: Int) -> List<Word> { words.filter(word => word.score >= score) }

fn weight(words: [Word]) -> Int { words.sum(word => word.weight) }

fn shown(name: Str) -> Text {
  parts = name.split('"').list()
  if parts.size == 1 { name } else { `"` + parts.join(`""`) + `"` }
}

fn line(row: Str) -> Text { row.replace(" ", "\t") + "\n" }

fn tail_cells(words: [Word], score: Int) -> Text {
  cells(weight(reaching(words, score)), weight(words))
}

fn cells(top: Int, bottom: Int) -> Text {
  "{rounded(top, bottom)} {top / top.gcd(bottom)}/{bottom / top.gcd(bottom)}"
}

// Moves the point until there are four digits before it, and rounds what's left.
fn rounded(top: Int, bottom: Int) -> Text {
  if top == 0 { return "0.000e+00" }
  var over = top * 1000, under = bottom, exponent = 0
  while over < under * 1000 {
    over *= 10
    exponent -= 1
  }

  while over >= under * 10_000 {
    under *= 10
    exponent += 1
  }

  var digits = (2 * over + under) / (2 * under)
  if digits == 10_000 { (digits, exponent) = (1000, exponent + 1) }
  sign = if exponent < 0 { "-" } else { "+" }
  "{digits / 1000}.{(digits % 1000).zero_pad(3)}e{sign}{exponent.abs().zero_pad(2)}"
}
