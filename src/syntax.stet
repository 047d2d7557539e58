// What motif files and FASTA files have in common: records that begin with a line such as
// ">name and a description", and errors that name a line.

pub data SyntaxError { line_number: Int, message: Text }

// Returns the first word of a header. `header` is what follows the ">".
pub fn record_name(header: [u8], line_number: Int) -> Text {
  // If a file's lines ended with a bare CR, all of it would pass for one long header.
  if header.trim().has('\r') {
    fail SyntaxError { line_number, message: "lines have to end with LF or CR LF" }
  }

  word = header.words().first()
    else fail SyntaxError { line_number, message: "expected a name after the >" }
  if word.utf8() is some(name) and not name.char_list().any(char => char.is_unsafe_to_print()) {
    return name
  }

  fail SyntaxError { line_number, message: "the name isn't printable UTF-8 text" }
}

test "a record's name is the first word of its header" {
  expect record_name(each("chr1", " chr1\tthe first", "chr1 \r"), 7) == "chr1"
  expect record_name(each("", "  ", "chr1\rACGT", "a\u{1b}b"), 7) fails SyntaxError {
    line_number: 7,
    ..,
  }
}
