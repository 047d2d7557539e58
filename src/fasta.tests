fn parse(text: Str) -> List<Sequence> {
  var parser = Parser()
  for line in text.lines() { parser.add_line(line) }
  parser.finish()
}

test "a sequence's lines are joined, and may be in either case" {
  expect parse("\n>one first\nAC\n\n g\tt \n>empty\n>two\nT") == [
    Sequence { name: "one", letters: [:a, :c, :g, :t] },
    Sequence { name: "empty", letters: [] },
    Sequence { name: "two", letters: [:t] },
  ]
}

test "other letters and gaps are unknown, and keep their place" {
  unknown = each("N", "n", "R", "U", "x", "-", ".", "*")
  expect parse(">s\nA{unknown}C") == [Sequence { name: "s", letters: [:a, :unknown, :c] }]
}

test "a damaged file is refused, with its line" {
  expect parse("\nACGT") fails SyntaxError {
    line_number: 2,
    message: "expected a header, such as >name",
  }

  expect parse(">s\nAC\nGT{each("1", ">next", "é", "\u{0}")}") fails SyntaxError {
    line_number: 3,
    message: "column 3 isn't a sequence letter",
  }

  expect parse(">s\rACGT\r>t\rACGT\r") fails SyntaxError { line_number: 1, .. }
}
