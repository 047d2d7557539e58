// Reads the files that the command line names. Each is read once and kept in memory, so it may be
// a pipe, and the letters that are scanned are always those that were measured.
import cli
import io
import printf
import ./background { Background, Census }
import ./fasta { Sequence }
import ./motif { Motif }
import ./motif_file
import ./syntax { SyntaxError }

pub data InputError { message: Text }

pub data SequenceFile { name: Text, sequences: List<Sequence> }

// All of a run's sequences, and what was measured from them together.
pub data Sample { files: List<SequenceFile>, census: Census, background: Background }

pub fn read_motifs(file: cli.File) -> List<Motif> {
  name = printf.replace_control_chars(file.text())
  text = io.reader(file.path()).read_all().into_text()
    else fail InputError { message: "{name}: the file isn't UTF-8 text" }
  motifs = motif_file.parse(text) catch e { fail located(name, e) }
  if motifs.is_empty() { fail InputError { message: "{name}: there are no motifs" } }
  motifs
}

pub fn read_sample(named: [cli.FileOrDash]) -> Sample {
  files = named.map(file => read_sequences(file))
  var census = Census {}
  for file in files {
    for sequence in file.sequences { census.add(sequence.letters) }
  }

  background = Background.of(census)
    else fail InputError { message: "the sequences have no A, C, G or T to measure" }
  Sample { files, census, background }
}

fn read_sequences(file: cli.FileOrDash) -> SequenceFile {
  name = printf.replace_control_chars(file.text())
  var parser = fasta.Parser()
  io.reader_or_stdin(file.path()).each_line(line => parser.add_line(line)) catch SyntaxError(e) {
    fail located(name, e)
  }

  // This is what a pipe holds if its writer failed to start.
  sequences = parser.finish()
  if sequences.is_empty() {
    fail InputError { message: "{name}: there are no sequences" }
  }

  SequenceFile { name, sequences }
}

fn located(file_name: Str, e: SyntaxError) -> InputError {
  InputError { message: "{file_name}:{e.line_number}: {e.message}" }
}
