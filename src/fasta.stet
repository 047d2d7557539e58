// Reads FASTA files, a line at a time.
import ./background { Census }
import ./dna { Base, Letter }
import ./syntax { SyntaxError }

pub data Sequence { name: Text, letters: List<Letter> }

// A file's lines are given to a Parser if it's to be scanned, and otherwise to a Counter.
pub trait Reader {
  add_line(edit self, line: [u8]) fails SyntaxError
  has_sequence(self) -> Bool
}

// How far a reader has come. Both go by this and by `each_letter`, so they refuse the same files.
type Position { line_number: Int = 0, is_in_sequence: Bool = false }

type Line = header(name: Text) | letters | blank

// Moves on to the next line, and says what kind it is. A call for each line would slow the readers.
inline fn Position.advance(edit self, line: [u8]) -> Line {
  @line_number += 1
  if line.strip_prefix(">") is some(header) {
    @is_in_sequence = true
    return :header(syntax.record_name(header, @line_number))
  }

  if line.trim().is_empty() { return :blank }
  if not @is_in_sequence { fail syntax.missing_header(@line_number) }
  :letters
}

// Keeps every name and letter.
pub type Parser { sequences: List<Sequence>, position: Position }

pub fn Parser.new() -> Parser { Parser { sequences: [], position: Position {} } }

pub Parser is Reader {
  fn add_line(edit self, line: [u8]) {
    match @position.advance(line) {
      :header(name) => {
        @end_sequence()
        @sequences.push(Sequence { name, letters: [] })
      }
      :letters => {
        edit sequence = @sequences.last() else panic("letters come after a header")
        each_letter(line, @position.line_number, letter => sequence.letters.push(letter))
      }
      :blank => {}
    }
  }

  fn has_sequence(self) -> Bool { @position.is_in_sequence }
}

pub fn Parser.finish(take self) -> List<Sequence> {
  @end_sequence()
  take @sequences
}

// Shrinking a list holds it twice for a moment, which a chromosome can't afford. Nor does it need
// to, since a list this long takes at most one huge page, of 2 MB, beyond its items.
const max_letters_to_shrink = 1 << 25

// Frees the room that the last sequence didn't grow into, which may be as much as it has used.
fn Parser.end_sequence(edit self) {
  edit sequence = @sequences.last() else return
  if sequence.letters.size <= max_letters_to_shrink { sequence.letters.shrink_to_fit() }
}

// Keeps no name or letter, so it can measure a genome.
pub type Counter { pub readonly census: Census, position: Position }

pub fn Counter.new() -> Counter { Counter { census: Census {}, position: Position {} } }

pub Counter is Reader {
  fn add_line(edit self, line: [u8]) {
    // However late a line comes, each of its letters is counted, unless it's a header.
    claim if succeeds {
      @census.unknown == (old @census).unknown + count_in(line, none) and every base: Base {
        @census.bases[Int(base)] == (old @census).bases[Int(base)] + count_in(line, base)
      }
    }

    if @position.advance(line) is :letters {
      each_letter(line, @position.line_number, letter => @census.add_letter(letter))
    }
  }

  fn has_sequence(self) -> Bool { @position.is_in_sequence }
}

// How many of a line's letters have this base, or are unknown if it's none.
spec fn count_in(line: [u8], base: Base?) -> Int {
  if line.starts_with(">") { return 0 }
  line.count(byte => not byte.is_space() and dna.letter_of(byte).base == base)
}

// A table, since a branch on each byte's base would usually be mispredicted.
const letter_of_byte: List<Letter> = List.filled_by(256, byte => dna.letter_of(u8(byte)))

// Besides the alphabet, these are the usual marks for a gap and a stop.
const letter_bytes = ascii_set_where(byte => byte.is_letter() or byte is '-' | '.' | '*')

fn each_letter(line: [u8], line_number: Int, add: fn(Letter)) {
  for column, byte in line {
    if letter_bytes.has(byte) {
      add(letter_of_byte[byte])
    } else if not byte.is_space() {
      fail SyntaxError { line_number, message: "column {column + 1} isn't a sequence letter" }
    }
  }
}
