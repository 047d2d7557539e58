// Reads motif tables. A table is a header and a row of scores for each base:
//
//     >name and a description
//     A [  2 -1 ]
//     C [ -1  0 ]
//     G [ -1  3 ]
//     T [  0 -2 ]
//
// The rows may come in any order, and the brackets may be left out. Blank lines, and lines that
// begin with #, are ignored. A row has to end with a bracket or an LF, since `-12` that's cut short
// would pass for `-1`. Only names and rows have to be UTF-8.
import ./dna { Base }
import ./motif { Column, Motif }
import ./syntax { SyntaxError, excerpt }

// A table whose rows are still being read. A row is empty until it has been.
type Draft { name: Text, line_number: Int, rows: List<List<Int>> = [[], [], [], []] }

pub fn parse(contents: [u8]) -> List<Motif> {
  var drafts = List<Draft>(), names = Set<Text>()

  // An editor may have added a mark to a file that already had one.
  lines = without_mark(without_mark(contents)).lines()
  for index, untrimmed in lines {
    line = untrimmed.trim()
    line_number = index + 1
    if line.is_empty() { continue }

    if line.starts_with("#") {
      syntax.check_free_text(line, line_number)
    } else if line.strip_prefix(">") is some(header) {
      name = syntax.record_name(header, line_number)
      if names.has(name) {
        fail SyntaxError { line_number, message: "there's already a motif named {excerpt(name)}" }
      }

      names.add(name)
      drafts.push(Draft { name, line_number })
    } else {
      edit draft = drafts.last() else fail syntax.missing_header(line_number)
      row = line.utf8() else fail SyntaxError { line_number, message: "the row isn't UTF-8 text" }
      draft.add_row(row, line_number)

      has_line_end = line_number < lines.size or contents.ends_with("\n")
      if not has_line_end and not line.ends_with("]") {
        fail SyntaxError {
          line_number,
          message: "the last row has no line end, so the file may be cut short",
        }
      }
    }
  }

  drafts.map(draft => draft.finish())
}

// Drops a byte-order mark.
fn without_mark(contents: [u8]) -> [u8] { contents.strip_prefix("\u{feff}") else contents }

fn Draft.add_row(edit self, line: Str, line_number: Int) {
  base = Base.all.first_where(labeled => labeled.symbol == line[0].upper_ascii())
    else fail SyntaxError { line_number, message: "a row has to begin with A, C, G or T" }
  if not @rows[Int(base)].is_empty() {
    fail SyntaxError {
      line_number,
      message: "{excerpt(@name)} already has a row for {Char(base.symbol)}",
    }
  }

  scores = parse_scores(line[1..].trim(), line_number)
  if @rows.any(row => not row.is_empty() and row.size != scores.size) {
    fail SyntaxError { line_number, message: "the rows of {excerpt(@name)} have different lengths" }
  }

  @rows[Int(base)] = scores
}

fn parse_scores(row: Str, line_number: Int) -> List<Int> {
  numbers = row.strip_prefix("[")?.strip_suffix("]") else row
  if numbers.is_blank() {
    fail SyntaxError { line_number, message: "the row has no scores" }
  }

  numbers.words().map(word => {
    word.to_int() else fail SyntaxError {
      line_number,
      message: "{excerpt(word)} isn't a whole number of up to 64 bits",
    }
  })
}

fn Draft.finish(self) -> Motif {
  line_number = @line_number
  if Base.all.first_where(base => @rows[Int(base)].is_empty()) is some(missing) {
    fail SyntaxError {
      line_number,
      message: "{excerpt(@name)} has no row for {Char(missing.symbol)}",
    }
  }

  columns: List<Column> = List.filled_by(@rows[0].size, at => {
    [@rows[0][at], @rows[1][at], @rows[2][at], @rows[3][at]]
  })

  if not motif.totals_fit(columns) {
    fail SyntaxError {
      line_number,
      message: "the total scores of {excerpt(@name)} don't fit in 64 bits",
    }
  }

  Motif { name: @name, columns }
}
