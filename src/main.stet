import cli
import io
import system
import ./background { Background }
import ./chance { Chance }
import ./inputs { InputError }
import ./report

// Sets exact significance cutoffs for DNA motifs, and scans FASTA files with them.
type Command =
  | background(fasta: FastaFiles)  // print the letter frequencies of the sequences
  | scores(motifs: cli.File, fasta: List<cli.FileOrDash>)  // print each score's words and chance
  | cutoffs(motifs: cli.File, fasta: FastaFiles, Limit)  // print each motif's cutoff
  | scan(motifs: cli.File, fasta: FastaFiles, Limit)  // print the matches on both strands

type FastaFiles = List<cli.FileOrDash> where it.size > 0

data Limit {
  rate: Chance,  // the tolerable chance of a match in one window on one strand, such as 1e-4
}

Command is cli.Cli
Limit is cli.Cli { rate as "-r --rate RATE" }

// Every input is read before anything is printed, so a damaged file never leaves half a table.
fn run(command: Command) {
  match command {
    :background(fasta) => report.print_background(inputs.read_sample(fasta))
    :scores(motif_file, fasta) => {
      motifs = inputs.read_motifs(motif_file)
      background = if fasta.is_empty() {
        Background.uniform()
      } else {
        inputs.read_sample(fasta).background
      }

      report.print_scores(motifs, background)
    }
    :cutoffs(motif_file, fasta, limit) => {
      motifs = inputs.read_motifs(motif_file)
      report.print_cutoffs(motifs, inputs.read_sample(fasta).background, limit.rate)
    }
    :scan(motif_file, fasta, limit) => {
      motifs = inputs.read_motifs(motif_file)
      report.print_matches(motifs, inputs.read_sample(fasta), limit.rate)
    }
  }
}

fn main() -> u8 {
  command = cli.read<Command>("motifcut") catch e { return cli.report(e) }
  run(command) catch e {
    message = match e {
      InputError(invalid) => invalid.message
      io.Error(unreadable) => unreadable.unquoted()
    }

    return io.report(1, "motifcut: {system.unquoted_line(message)}")
  }

  0
}
