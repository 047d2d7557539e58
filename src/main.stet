import cli
import io
import printf
import system
import ./background { Background }
import ./chance { Chance }
import ./inputs { InputError }
import ./report

// Sets exact significance cutoffs for DNA motifs, and scans FASTA files with them.
type Command =
  | background(fasta: FastaFiles)  // print the letter frequencies of the sequences
  | scores(motifs: cli.File, fasta: List<cli.FileOrDash>)  // print each score's words and chance
  | cutoffs(motifs: cli.File, fasta: FastaFiles, Limit)  // print each motif's cutoff
  | scan(motifs: cli.File, fasta: FastaFiles, Limit)  // print the matches on both strands

type FastaFiles = List<cli.FileOrDash> where it.size > 0

data Limit {
  rate: Chance,  // the tolerable chance of a match in one window on one strand, such as 1e-4
}

Command is cli.Cli
Limit is cli.Cli { rate as "-r --rate RATE" }

fn Command.fasta(self) -> [cli.FileOrDash] {
  match self {
    :background(fasta) | :cutoffs(_, fasta, _) | :scan(_, fasta, _) => fasta
    :scores(_, fasta) => fasta
  }
}

spec fn was_measured(background: Background, fasta: [cli.FileOrDash]) -> Bool {
  any inputs.read_sample(named) returned sample {
    named == fasta and sample.background == background
  }
}

// Every input is read before anything is printed, so a damaged file never leaves half a table.
fn run(command: Command) {
  claim if fails { Console.print never called and io.print_error never called }

  // The FASTA files are read once, and nothing but the reading can refuse a command.
  claim before inputs.read_sample(named) {
    named == command.fasta() and inputs.read_sample never called
  }

  claim if fails { inputs.read_motifs failed _ or inputs.read_sample failed _ }

  // The command's report is printed once, and nothing else is.
  claim never uses Console except [
    report.print_background,
    report.print_scores,
    report.print_cutoffs,
    report.print_matches,
  ]
  claim if succeeds {
    match command {
      :background(_) => report.print_background.calls.size == 1
      :scores(_, _) => report.print_scores.calls.size == 1
      :cutoffs(_, _, _) => report.print_cutoffs.calls.size == 1
      :scan(_, _, _) => report.print_matches.calls.size == 1
    }
  }

  // Each report is given all that was read from the files that were named, and the rate as given.
  claim before report.print_background(sample) {
    command is :background(fasta) and inputs.read_sample(fasta) returned sample
  }

  claim before report.print_scores(motifs, background) {
    command is :scores(motif_file, fasta)
      and inputs.read_motifs(motif_file) returned motifs
      and if fasta.is_empty() {
        background == Background.uniform()
      } else {
        was_measured(background, fasta)
      }
  }

  claim before report.print_cutoffs(motifs, background, rate) {
    command is :cutoffs(motif_file, fasta, limit)
      and inputs.read_motifs(motif_file) returned motifs
      and was_measured(background, fasta)
      and rate == limit.rate
  }

  claim before report.print_matches(motifs, sample, rate) {
    command is :scan(motif_file, fasta, limit)
      and inputs.read_motifs(motif_file) returned motifs
      and inputs.read_sample(fasta) returned sample
      and rate == limit.rate
  }

  match command {
    :background(fasta) => report.print_background(inputs.read_sample(fasta))
    :scores(motif_file, fasta) => {
      motifs = inputs.read_motifs(motif_file)
      background = if fasta.is_empty() {
        Background.uniform()
      } else {
        inputs.read_sample(fasta).background
      }

      report.print_scores(motifs, background)
    }
    :cutoffs(motif_file, fasta, limit) => {
      motifs = inputs.read_motifs(motif_file)
      report.print_cutoffs(motifs, inputs.read_sample(fasta).background, limit.rate)
    }
    :scan(motif_file, fasta, limit) => {
      motifs = inputs.read_motifs(motif_file)
      report.print_matches(motifs, inputs.read_sample(fasta), limit.rate)
    }
  }
}

fn main() -> u8 {
  // No file is read if a FASTA file is named twice.
  claim before run(command) { inputs.are_distinct(command.fasta()) }
  claim never uses files except [run]
  claim never uses Stdin except [run]

  // Any other command is run, however many files it names.
  claim after cli.read<Command> returned command {
    if inputs.are_distinct(command.fasta()) { run(command) called }
  }

  command = cli.read<Command>("motifcut") catch e { return cli.report(e) }
  fasta = command.fasta()
  if inputs.find_repeat(fasta) is some(at) {
    name = printf.replace_control_chars(fasta[at].text())
    return io.report(2, "motifcut: {system.unquoted_line(name)} is named twice")
  }

  run(command) catch e {
    message = match e {
      InputError(invalid) => invalid.message
      io.Error(unreadable) => unreadable.unquoted()
    }

    return io.report(1, "motifcut: {system.unquoted_line(message)}")
  }

  0
}
