// Reads the files that the command line names. Each is read from start to end, so it may be a pipe.
import cli
import io
import printf
import ./background { Census }
import ./fasta { Sequence }
import ./motif { Motif }
import ./motif_file
import ./syntax { SyntaxError }

pub data InputError { message: Text }

pub data SequenceFile { name: Text, sequences: List<Sequence> }

pub fn read_motifs(file: cli.File) -> List<Motif> {
  contents = io.reader(file.path()).read_all()
  motifs = motif_file.parse(contents) catch e { fail located(file.text(), e) }
  if motifs.is_empty() {
    fail InputError { message: "{printable(file.text())}: there are no motifs" }
  }

  motifs
}

// Reads the files that are to be scanned.
pub fn read_files(named: [cli.FileOrDash]) -> List<SequenceFile> {
  // Every file that's named is read and kept, in order.
  claim if succeeds {
    result.size == named.size and every at in 0..named.size { was_read(named[at], result[at]) }
  }

  // Each is read once, in its turn, and no other is.
  claim never uses files except [read_sequences]
  claim never uses Stdin except [read_sequences]
  claim before read_sequences(source) {
    read_sequences.calls.size < named.size and identical(source, named[read_sequences.calls.size])
  }

  // However many there are, they're refused only if one of them is.
  claim if fails { read_sequences failed _ }

  var files = List<SequenceFile>()
  for file in named { files.push(read_sequences(file)) }
  files
}

spec fn was_read(named: cli.FileOrDash, file: SequenceFile) -> Bool {
  any read_sequences(source) returned contents { identical(source, named) and contents == file }
}

fn read_sequences(file: cli.FileOrDash) -> SequenceFile {
  var parser = fasta.Parser()
  read_fasta(file, edit parser)
  SequenceFile { name: printable(file.text()), sequences: parser.finish() }
}

// Reads a file that's only background, and keeps none of it.
pub fn count_letters(file: cli.FileOrDash) -> Census {
  var counter = fasta.Counter()
  read_fasta(file, edit counter)
  counter.census
}

fn read_fasta(file: cli.FileOrDash, edit reader: any fasta.Reader) {
  io.reader_or_stdin(file.path()).each_line(line => reader.add_line(line)) catch SyntaxError(e) {
    fail located(file.text(), e)
  }

  // This is what a pipe holds if its writer failed to start.
  if not reader.has_sequence() {
    fail InputError { message: "{printable(file.text())}: there are no sequences" }
  }
}

fn located(file_name: Str, e: SyntaxError) -> InputError {
  InputError { message: "{printable(file_name)}:{e.line_number}: {e.message}" }
}

// A file's name as it's shown, so that a tab or a line end in it can't add a column or a line.
pub fn printable(file_name: Str) -> Text { printf.replace_control_chars(file_name) }
