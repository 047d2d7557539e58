// Reads FASTA files, a line at a time.
import ./background { Census }
import ./dna { Base, Letter }
import ./syntax { SyntaxError }

pub data Sequence { name: Text, letters: List<Letter> }

pub type Parser { sequences: List<Sequence>, line_number: Int }

pub fn Parser.new() -> Parser { Parser { sequences: [], line_number: 0 } }

pub fn Parser.add_line(edit self, line: [u8]) {
  @line_number += 1
  line_number = @line_number
  if line.strip_prefix(">") is some(header) {
    @end_sequence()
    @sequences.push(Sequence { name: syntax.record_name(header, line_number), letters: [] })
  } else if not line.trim().is_empty() {
    edit sequence = @sequences.last() else fail missing_header(line_number)
    each_letter(line, line_number, letter => sequence.letters.push(letter))
  }
}

pub fn Parser.finish(take self) -> List<Sequence> {
  @end_sequence()
  take @sequences
}

// Shrinking a list holds it twice for a moment, which a chromosome can't afford. Nor does it need
// to, since a list this long takes at most one huge page, of 2 MB, beyond its items.
const max_letters_to_shrink = 1 << 25

// Frees the room that the last sequence didn't grow into, which may be as much as it has used.
fn Parser.end_sequence(edit self) {
  edit sequence = @sequences.last() else return
  if sequence.letters.size <= max_letters_to_shrink { sequence.letters.shrink_to_fit() }
}

// Accepts and refuses what a Parser does, but keeps no name or letter, so it can measure a genome.
pub type Counter { pub readonly census: Census, pub readonly has_sequence: Bool, line_number: Int }

pub fn Counter.new() -> Counter {
  Counter { census: Census {}, has_sequence: false, line_number: 0 }
}

pub fn Counter.add_line(edit self, line: [u8]) {
  // However late a line comes, each of its letters is counted, unless it's a header.
  claim if succeeds {
    @census.unknown == (old @census).unknown + count_in(line, none) and every base: Base {
      @census.bases[Int(base)] == (old @census).bases[Int(base)] + count_in(line, base)
    }
  }

  @line_number += 1
  line_number = @line_number
  if line.strip_prefix(">") is some(header) {
    _ = syntax.record_name(header, line_number)
    @has_sequence = true
  } else if not line.trim().is_empty() {
    if not @has_sequence { fail missing_header(line_number) }
    each_letter(line, line_number, letter => @census.add_letter(letter))
  }
}

// How many of a line's letters have this base, or are unknown if it's none.
spec fn count_in(line: [u8], base: Base?) -> Int {
  if line.starts_with(">") { return 0 }
  line.count(byte => not byte.is_space() and dna.letter_of(byte).base == base)
}

fn missing_header(line_number: Int) -> SyntaxError {
  SyntaxError { line_number, message: "expected a header, such as >name" }
}

// A table, since a branch on each byte's base would usually be mispredicted.
const letter_of_byte: List<Letter> = List.filled_by(256, byte => dna.letter_of(u8(byte)))

// Besides the alphabet, these are the usual marks for a gap and a stop.
const letter_bytes = ascii_set_where(byte => byte.is_letter() or byte is '-' | '.' | '*')

fn each_letter(line: [u8], line_number: Int, add: fn(Letter)) {
  for column, byte in line {
    if letter_bytes.has(byte) {
      add(letter_of_byte[byte])
    } else if not byte.is_space() {
      fail SyntaxError { line_number, message: "column {column + 1} isn't a sequence letter" }
    }
  }
}
