// Reads FASTA files, a line at a time.
import ./dna { Letter }
import ./syntax { SyntaxError }

pub data Sequence { name: Text, letters: List<Letter> }

pub type Parser { sequences: List<Sequence>, line_number: Int }

pub fn Parser.new() -> Parser { Parser { sequences: [], line_number: 0 } }

pub fn Parser.add_line(edit self, line: [u8]) {
  @line_number += 1
  line_number = @line_number
  if line.strip_prefix(">") is some(header) {
    @sequences.push(Sequence { name: syntax.record_name(header, line_number), letters: [] })
  } else if not line.trim().is_empty() {
    edit sequence = @sequences.last()
      else fail SyntaxError { line_number, message: "expected a header, such as >name" }
    add_letters(edit sequence.letters, line, line_number)
  }
}

pub fn Parser.finish(take self) -> List<Sequence> { take @sequences }

// A table, since a branch on each byte's base would usually be mispredicted.
const letter_of_byte: List<Letter> = List.filled_by(256, byte => dna.letter_of(u8(byte)))

// Besides the alphabet, these are the usual marks for a gap and a stop.
const letter_bytes = ascii_set_where(byte => byte.is_letter() or byte is '-' | '.' | '*')

fn add_letters(edit letters: List<Letter>, line: [u8], line_number: Int) {
  for column, byte in line {
    if letter_bytes.has(byte) {
      letters.push(letter_of_byte[byte])
    } else if not byte.is_space() {
      fail SyntaxError { line_number, message: "column {column + 1} isn't a sequence letter" }
    }
  }
}
