fn parse(text: Str) -> List<Sequence> {
  var parser = Parser()
  for line in text.lines() { parser.add_line(line) }
  parser.finish()
}

test "a sequence's lines are joined, and may be in either case" {
  expect parse("\n>one first\nAC\n\n g\tt \n>empty\n>two\nT") == [
    Sequence { name: "one", letters: [:a, :c, :g, :t] },
    Sequence { name: "empty", letters: [] },
    Sequence { name: "two", letters: [:t] },
  ]
}

test "other letters and gaps are unknown, and keep their place" {
  unknown = each("N", "n", "R", "E", "x", "-", ".", "*")
  expect parse(">s\nA{unknown}C") == [Sequence { name: "s", letters: [:a, :unknown, :c] }]
}

test "a damaged file is refused, with its line" {
  expect parse("\nACGT") fails SyntaxError {
    line_number: 2,
    message: "expected a header, such as >name",
  }

  expect parse(">s\nAC\nGT{each("1", ">next", "é", "\u{0}")}") fails SyntaxError {
    line_number: 3,
    message: "column 3 isn't a sequence letter",
  }

  expect parse(">s\rACGT\r>t\rACGT\r") fails SyntaxError { line_number: 1, .. }
}

test "every byte is a base, an unknown letter, a space or an error" {
  for code in 0..256 {
    byte = u8(code)
    var parser = Parser()
    parser.add_line(">s")
    line: [u8; 3] = ['A', byte, 'C']
    expected: List<Letter> = match byte {
      'A' | 'a' => [:a, :a, :c]
      'C' | 'c' => [:a, :c, :c]
      'G' | 'g' => [:a, :g, :c]
      'T' | 't' | 'U' | 'u' => [:a, :t, :c]
      'A'..='Z' | 'a'..='z' | '-' | '.' | '*' => [:a, :unknown, :c]
      ' ' | '\t' | '\n' | '\r' | 12 => [:a, :c]
      else => {
        expect parser.add_line(line) fails SyntaxError { line_number: 2, .. }
        continue
      }
    }

    parser.add_line(line)
    expect parser.finish() == [Sequence { name: "s", letters: expected }]
  }
}

test "sequences are read back, wherever their lines break" (written: List<List<List<Letter>>>) {
  var text = "", expected = List<Sequence>()
  for number, lines in written {
    text.add(">s{number % 2} described\n")
    for line in lines {
      text.add(line.map(letter => "ACGTN"[Int(letter)..Int(letter) + 1]).join("") + "\n")
    }

    expected.push(Sequence { name: "s{number % 2}", letters: lines.flat_map(line => line) })
  }

  expect parse(text) == expected
}
