fn parse(text: Str) -> List<Sequence> {
  var parser = Parser()
  for line in text.lines() { parser.add_line(line) }
  parser.finish()
}

test "a sequence's lines are joined, and may be in either case" {
  expect parse("\n>one first\nAC\n\n g\tt \n>empty\n>two\nT") == [
    Sequence { name: "one", letters: [:a, :c, :g, :t] },
    Sequence { name: "empty", letters: [] },
    Sequence { name: "two", letters: [:t] },
  ]
}

test "other letters and gaps are unknown, and keep their place" {
  unknown = each("N", "n", "R", "E", "x", "-", ".", "*")
  expect parse(">s\nA{unknown}C") == [Sequence { name: "s", letters: [:a, :unknown, :c] }]
}

test "a damaged file is refused, with its line" {
  expect parse("\nACGT") fails SyntaxError {
    line_number: 2,
    message: "expected a header, such as >name",
  }

  expect parse(">s\nAC\nGT{each("1", ">next", "é", "\u{0}")}") fails SyntaxError {
    line_number: 3,
    message: "column 3 isn't a sequence letter",
  }

  expect parse(">s\rACGT\r>t\rACGT\r") fails SyntaxError { line_number: 1, .. }
}

test "every byte is a base, an unknown letter, a space or an error" {
  for code in 0..256 {
    byte = u8(code)
    var parser = Parser()
    parser.add_line(">s")
    line: [u8; 3] = ['A', byte, 'C']
    expected: List<Letter> = match byte {
      'A' | 'a' => [:a, :a, :c]
      'C' | 'c' => [:a, :c, :c]
      'G' | 'g' => [:a, :g, :c]
      'T' | 't' | 'U' | 'u' => [:a, :t, :c]
      'A'..='Z' | 'a'..='z' | '-' | '.' | '*' => [:a, :unknown, :c]
      ' ' | '\t' | '\n' | '\r' | 12 => [:a, :c]
      else => {
        expect parser.add_line(line) fails SyntaxError { line_number: 2, .. }
        continue
      }
    }

    parser.add_line(line)
    expect parser.finish() == [Sequence { name: "s", letters: expected }]
  }
}

test "sequences are read back, wherever their lines break" (written: List<List<List<Letter>>>) {
  var text = "", expected = List<Sequence>()
  for number, lines in written {
    text.add(">s{number % 2} described\n")
    for line in lines {
      text.add(line.map(letter => "ACGTN"[Int(letter)..Int(letter) + 1]).join("") + "\n")
    }

    expected.push(Sequence { name: "s{number % 2}", letters: lines.flat_map(line => line) })
  }

  expect parse(text) == expected
}

const sound_lines: List<Text> = [
  ">s", "> t described", "ACGT", "a cu\tG", "GGN-*.x", "T", "", " \t",
]

const damaged_lines: List<Text> = [">", ">s\u{0}", ">s\rACGT", ">a\u{1b}b", " >s", "AC5", "é"]

type LineChoice = Int where 0 <= it < 15

test "a counter refuses the lines that a parser does, and counts the letters that it keeps" (
  has_header: Bool,
  is_sound: Bool,
  choices: List<LineChoice>,
) {
  lines = if is_sound { copy sound_lines } else { sound_lines + damaged_lines }
  var parser = Parser(), counter = Counter()
  if has_header {
    parser.add_line(">first")
    counter.add_line(">first")
  }

  for choice in choices {
    line = lines[choice % lines.size]
    parser.add_line(line) catch e {
      expect counter.add_line(line) fails e
      return
    }

    counter.add_line(line)
  }

  expect parser.has_sequence() == counter.has_sequence()
  sequences = parser.finish()
  letters = sequences.flat_map(sequence => sequence.letters)
  expect counter.has_sequence() == not sequences.is_empty()
  expect counter.census.bases[..] + [counter.census.unknown]
    == Letter.all.map(kind => letters.count(letter => letter == kind))
}
