import cli
import io
import system
import ./inputs { InputError }
import ./report

// Sets exact significance cutoffs for DNA motifs, and scans FASTA files with them.
type Command =
  | background(fasta: FastaFiles)  // print the letter frequencies of the sequences

type FastaFiles = List<cli.FileOrDash> where it.size > 0

Command is cli.Cli

// Every input is read before anything is printed, so a damaged file never leaves half a table.
fn run(command: Command) {
  match command {
    :background(fasta) => report.print_background(inputs.read_sample(fasta))
  }
}

fn main() -> u8 {
  command = cli.read<Command>("motifcut") catch e { return cli.report(e) }
  run(command) catch e {
    message = match e {
      InputError(invalid) => invalid.message
      io.Error(unreadable) => unreadable.unquoted()
    }

    return io.report(1, "motifcut: {system.unquoted_line(message)}")
  }

  0
}
