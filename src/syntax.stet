// What motif files and FASTA files have in common: records that begin with a line such as
// ">name and a description", and errors that name a line.

// A message fits on a line, however long the file's words are.
pub data SyntaxError { line_number: Int, message: Text } where message.size <= 100

// As much of a word as a message may quote.
pub fn excerpt(word: Str) -> Text {
  claim result.size <= 43

  if word.size <= 43 { word } else { "{word.first_bytes(40)}..." }
}

// For a line that belongs in a record, but comes before the first one.
pub fn missing_header(line_number: Int) -> SyntaxError {
  SyntaxError { line_number, message: "expected a header, such as >name" }
}

// A header or a comment may say anything, and runs to the next LF. So where line ends are bare CRs,
// or have been overwritten with zeros, whole records could pass for a part of it. Other control
// characters are allowed, since NCBI joins descriptions with Ctrl-A.
pub fn check_free_text(text: [u8], line_number: Int) {
  if text.has(0) {
    fail SyntaxError {
      line_number,
      message: "the line has a zero byte, so the file is damaged or isn't plain text",
    }
  }

  if text.trim_end().has('\r') {
    fail SyntaxError { line_number, message: "lines have to end with LF or CR LF" }
  }
}

// Returns the first word of a header. `header` is what follows the ">".
pub fn record_name(header: [u8], line_number: Int) -> Text {
  check_free_text(header, line_number)
  word = header.words().first()
    else fail SyntaxError { line_number, message: "expected a name after the >" }
  if word.utf8() is some(name) and not name.char_list().any(char => char.is_unsafe_to_print()) {
    return name
  }

  fail SyntaxError { line_number, message: "the name isn't printable UTF-8 text" }
}

test "a record's name is the first word of its header" {
  expect record_name(each("chr1", " chr1\tthe first", "chr1 \r"), 7) == "chr1"
  expect record_name("X17276.1 Giant Panda satellite 1 DNA\u{1}X51700.1 Bos taurus", 7)
    == "X17276.1"
  expect record_name(each("", "  ", "chr1\rACGT", "a\u{1b}b"), 7) fails SyntaxError {
    line_number: 7,
    ..,
  }
}
