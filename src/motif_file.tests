test "tables are read with or without brackets, and with their rows in any order" {
  text = """
    # Two motifs.
    >first and its description
    A [  2 -1 ]
    C [-1 0]
    G [ -1 +3 ]
    T [  0 -2 ]

    >second
    t\t4
    g 3
    c 2
    a 1

    """
  expected = [
    Motif { name: "first", columns: [[2, -1, -1, 0], [-1, 0, 3, -2]] },
    Motif { name: "second", columns: [[1, 2, 3, 4]] },
  ]
  marks = "\u{feff}".repeat(each(0, 1, 2))
  expect parse(marks + each(text, text.replace("\n", "\r\n"))) == expected
}

// Any table of these is accepted, since it would take 2^32 positions to overflow.
type Scores = List<[i32; 4]> where it.size > 0

test "tables are read back, with their rows in any order" (tables: List<(Scores, [u8; 4])>) {
  var text = "", expected = List<Motif>()
  for number, (scores, ranks) in tables {
    text.add(">m{number}\n")
    for (row, letter) in [(0, "A"), (1, "C"), (2, "G"), (3, "T")].sorted_by(pair => ranks[pair.0]) {
      text.add("{letter} {scores.map(column => "{column[row]}").join(" ")}\n")
    }

    columns: List<Column> = scores.map(column => [column[0], column[1], column[2], column[3]])
    expected.push(Motif { name: "m{number}", columns })
  }

  expect parse(text) == expected
}

// How a row is written. A table's rows come in the order of their ranks.
data RowStyle { rank: u8, has_brackets: Bool, is_padded: Bool, has_cr: Bool, has_comment: Bool }

type ShortScores = List<[i32; 4]> where 1 <= it.size <= 3
type StyledTables = List<(ShortScores, [RowStyle; 4])> where it.size <= 3

fn row_text(base: Base, columns: [Column], style: RowStyle) -> Text {
  numbers = columns.map(column => "{column[Int(base)]}").join(" ")
  scores = if style.has_brackets { "[{numbers}]" } else { numbers }
  padding = if style.is_padded { " \t" } else { "" }
  line_end = if style.has_cr { "\r\n" } else { "\n" }
  comment: Text = if style.has_comment { "{line_end}# See [1] or 2{line_end}" } else { "" }
  "{padding}{Char(base.symbol)} {scores}{padding}{line_end}{comment}"
}

test "wherever a file is cut, it's refused, or the tables that are read are whole" (
  tables: StyledTables,
) {
  var text = "", whole = List<Motif>()
  for number, (scores, styles) in tables {
    columns: List<Column> = scores.map(column => [column[0], column[1], column[2], column[3]])
    text.add(">m{number} described\n")
    for base in Base.all.sorted_by(base => styles[Int(base)].rank) {
      text.add(row_text(base, columns, styles[Int(base)]))
    }

    whole.push(Motif { name: "m{number}", columns })
  }

  expect parse(text) == whole
  for size in 0..text.size {
    motifs = parse(text[..size]) catch _ { continue }
    expect motifs == whole[..motifs.size]
  }
}

fn complaint(text: Str) -> Text {
  _ = parse(text) catch e { return "{e.line_number}: {e.message}" }
  "accepted"
}

test "a damaged table is refused, with its line" {
  expect complaint("A 1") == "1: expected a header, such as >name"
  expect complaint(">m\nN 1") == "2: a row has to begin with A, C, G or T"
  expect complaint(">m\nA 1\na 2") == "3: m already has a row for A"
  expect complaint(">m\nA 1\nC 1 2") == "3: the rows of m have different lengths"
  expect complaint(">m\nA [ ]") == "2: the row has no scores"
  expect complaint(">m\nA 1.5") == "2: 1.5 isn't a whole number of up to 64 bits"
  expect complaint(">m\nA [ 1 2") == "2: [ isn't a whole number of up to 64 bits"
  expect complaint("\n>m\nA 1\nC 1\nT 1\n") == "2: m has no row for G"
  expect complaint(">m\nA 1\nC 1\nG 1\nT 1\n>m") == "6: there's already a motif named m"
}

test "only a row with no closing bracket needs a line end" {
  start = ">m\nA 1 2\nC 0 0\nG 0 0\nT "
  for ending in ["3 -12", "3 -12 ", "3 -12\r"] {
    expect complaint(start + ending)
      == "5: the last row has no line end, so the file may be cut short"
  }

  for ending in ["[3 -12]", "[3 -12] \r", "3 -12\n", "3 -12\r\n", "3 -12\n# end", "3 -12\n \t"] {
    expect parse(start + ending) == [Motif { name: "m", columns: [[1, 0, 0, 3], [2, 0, 0, -12]] }]
  }
}

test "a long name is cut short in every complaint" {
  name = "é".repeat(500)
  row = "{Int.max_value()} 1"
  damage = each("A 1\nA 1", "A 1\nC 1 2", "A 1", ">{name}", "A {row}\nC {row}\nG {row}\nT {row}")
  expect complaint(">{name}\n{damage}\n").contains(" {"é".repeat(20)}...")
}

// A table of two positions, whose other scores are 0.
fn with_scores(first: Base, first_score: Int, second: Base, second_score: Int) -> Text {
  var text = ">m\n"
  for base in Base.all {
    left = if base == first { first_score } else { 0 }
    right = if base == second { second_score } else { 0 }
    text.add("{Char(base.symbol)} {left} {right}\n")
  }

  text
}

test "totals may use all of 64 bits, and no more, whichever rows the scores are in" {
  (first, second) = (each(Base.all), each(Base.all))
  (most, least) = (Int.max_value(), Int.min_value())
  for (left, right) in [(most, least), (most - 1, 1), (-1, least + 1)] {
    expect complaint(with_scores(first, left, second, right)) == "accepted"
  }

  for (left, right) in [(most, 1), (-1, least)] {
    expect complaint(with_scores(first, left, second, right))
      == "1: the total scores of m don't fit in 64 bits"
  }
}

test "a table is refused if only a part of a total overflows" {
  row = each("{Int.max_value()} 1 -1", "1 -1 {Int.min_value()}")
  expect complaint(">m\nA {row}\nC {row}\nG {row}\nT {row}\n")
    == "1: the total scores of m don't fit in 64 bits"
}
