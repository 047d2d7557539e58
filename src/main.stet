import cli
import io
import system
import ./arguments
import ./background { Background }
import ./chance { Chance }
import ./inputs { Choice, InputError }
import ./report

// Sets exact significance cutoffs for DNA motifs, and scans FASTA files with them.
type Command =
  // print the letter frequencies of the sequences
  | background(fasta: FastaFiles)
  // print each score's words and chance
  | scores(motifs: cli.File, fasta: List<cli.FileOrDash>, Choice)
  // print each motif's cutoff
  | cutoffs(motifs: cli.File, fasta: List<cli.FileOrDash>, Limit, Choice)
  // print the matches on both strands
  | scan(motifs: cli.File, fasta: FastaFiles, Limit, Choice, Filter)
  // count each file's matches, and those that chance would give
  | tally(motifs: cli.File, fasta: FastaFiles, Limit, Choice)

type FastaFiles = List<cli.FileOrDash> where it.size > 0

data Limit {
  rate: Chance,  // the tolerable chance of a match in one window on one strand, such as 1e-4
}

data Filter {
  best: Bool,  // print only each motif's highest-scoring match in each sequence, and any that tie
}

Command is cli.Cli
Limit is cli.Cli { rate as "-r --rate RATE" }
Filter is cli.Cli

fn Command.fasta(self) -> [cli.FileOrDash] {
  match self {
    :background(fasta) | :scan(_, fasta, _, _, _) | :tally(_, fasta, _, _) => fasta
    :scores(_, fasta, _) | :cutoffs(_, fasta, _, _) => fasta
  }
}

fn Command.choice(self) -> Choice {
  match self {
    :background(_) => Choice { files: [], gc: none }
    :scores(_, _, choice) | :cutoffs(_, _, _, choice) => choice
    :scan(_, _, _, choice, _) | :tally(_, _, _, choice) => choice
  }
}

// To `scores` and `cutoffs`, the FASTA arguments are only a background.
fn Command.misuse(self) -> LogLine? {
  claim (result is none) == match self {
    :background(_) | :scan(_, _, _, _, _) | :tally(_, _, _, _) => true
    :scores(_, fasta, choice) => fasta.is_empty() or not choice.is_made()
    :cutoffs(_, fasta, _, choice) => fasta.is_empty() == choice.is_made()
  }

  has_fasta = not @fasta().is_empty()
  if self is :scores(_, _, _) | :cutoffs(_, _, _, _) and has_fasta and @choice().is_made() {
    return "a FASTA argument would be ignored, since you chose a background"
  }

  if self is :cutoffs(_, _, _, _) and not has_fasta and not @choice().is_made() {
    return "too few arguments for MOTIFS FASTA...: expected at least 2"
  }

  none
}

spec fn Command.has_distinct_names(self) -> Bool {
  inputs.are_distinct(@fasta()) and inputs.are_distinct(@choice().files)
}

spec fn has_read_no_fasta() -> Bool {
  inputs.read_sample never called and inputs.measure never called
}

spec fn was_found(background: Background, fasta: [cli.FileOrDash], choice: Choice) -> Bool {
  if choice.is_made() {
    any inputs.read_sample(_, chosen) returned sample {
      chosen == choice and sample.background == background
    }
  } else {
    any inputs.measure(named) returned sample { named == fasta and sample.background == background }
  }
}

// For a command that scans nothing, and so has FASTA arguments only if no background was chosen.
fn read_background(fasta: [cli.FileOrDash], choice: Choice) -> Background {
  if choice.is_made() {
    inputs.read_sample(fasta, choice).background
  } else {
    inputs.measure(fasta).background
  }
}

// Every input is read before anything is printed, so a damaged file never leaves half a table.
fn run(command: Command) {
  proved require command.misuse() is none

  claim if fails { Console.print never called and io.print_error never called }

  // The FASTA files are read once, and nothing but the reading can refuse a command.
  claim before inputs.read_sample(named, choice) {
    named == command.fasta() and choice == command.choice() and has_read_no_fasta()
  }

  claim before inputs.measure(named) { named == command.fasta() and has_read_no_fasta() }
  claim if fails {
    inputs.read_motifs failed _ or inputs.read_sample failed _ or inputs.measure failed _
  }

  // A command that scans nothing keeps no sequence.
  claim before inputs.read_sample(named, _) {
    command is :scan(_, _, _, _, _) | :tally(_, _, _, _) or named.is_empty()
  }

  // The command's report is printed once, and nothing else is.
  claim never uses Console except [
    report.print_background,
    report.print_scores,
    report.print_cutoffs,
    report.print_matches,
    report.print_tally,
  ]
  claim if succeeds {
    match command {
      :background(_) => report.print_background.calls.size == 1
      :scores(_, _, _) => report.print_scores.calls.size == 1
      :cutoffs(_, _, _, _) => report.print_cutoffs.calls.size == 1
      :scan(_, _, _, _, _) => report.print_matches.calls.size == 1
      :tally(_, _, _, _) => report.print_tally.calls.size == 1
    }
  }

  // Each report is given all that was read from the files that were named, and the rate as given.
  claim before report.print_background(sample) {
    command is :background(fasta) and inputs.measure(fasta) returned sample
  }

  claim before report.print_scores(motifs, background) {
    command is :scores(motif_file, fasta, choice)
      and inputs.read_motifs(motif_file) returned motifs
      and if fasta.is_empty() and not choice.is_made() {
        background == Background.uniform()
      } else {
        was_found(background, fasta, choice)
      }
  }

  claim before report.print_cutoffs(motifs, background, rate) {
    command is :cutoffs(motif_file, fasta, limit, choice)
      and inputs.read_motifs(motif_file) returned motifs
      and was_found(background, fasta, choice)
      and rate == limit.rate
  }

  claim before report.print_matches(motifs, sample, rate, only_best) {
    command is :scan(motif_file, fasta, limit, choice, filter)
      and inputs.read_motifs(motif_file) returned motifs
      and inputs.read_sample(fasta, choice) returned sample
      and rate == limit.rate
      and only_best == filter.best
  }

  claim before report.print_tally(motifs, sample, rate) {
    command is :tally(motif_file, fasta, limit, choice)
      and inputs.read_motifs(motif_file) returned motifs
      and inputs.read_sample(fasta, choice) returned sample
      and rate == limit.rate
  }

  match command {
    :background(fasta) => report.print_background(inputs.measure(fasta))
    :scores(motif_file, fasta, choice) => {
      motifs = inputs.read_motifs(motif_file)
      background = if fasta.is_empty() and not choice.is_made() {
        Background.uniform()
      } else {
        read_background(fasta, choice)
      }

      report.print_scores(motifs, background)
    }
    :cutoffs(motif_file, fasta, limit, choice) => {
      motifs = inputs.read_motifs(motif_file)
      report.print_cutoffs(motifs, read_background(fasta, choice), limit.rate)
    }
    :scan(motif_file, fasta, limit, choice, filter) => {
      motifs = inputs.read_motifs(motif_file)
      report.print_matches(motifs, inputs.read_sample(fasta, choice), limit.rate, filter.best)
    }
    :tally(motif_file, fasta, limit, choice) => {
      motifs = inputs.read_motifs(motif_file)
      report.print_tally(motifs, inputs.read_sample(fasta, choice), limit.rate)
    }
  }
}

fn repeated_name(named: [cli.FileOrDash]) -> Text? {
  at = try inputs.find_repeat(named)
  inputs.printable(named[at].text())
}

fn main() -> u8 {
  // No file is read if a FASTA file is named twice in one role, would be ignored, or follows
  // `-b FILE`.
  claim before run(command) { command.misuse() is none and command.has_distinct_names() }
  claim before run(_) {
    any Env.args returned args { not arguments.has_stray_fasta(args) }
  }

  claim never uses files except [run]
  claim never uses Stdin except [run]

  // Any other command is run, however many files it names.
  claim after cli.read<Command> returned command {
    if command.misuse() is none and command.has_distinct_names() {
      run(command) called or any Env.args returned args { arguments.has_stray_fasta(args) }
    }
  }

  command = cli.read<Command>("motifcut") catch e { return cli.report(e) }
  if command.misuse() is some(message) { return cli.report(cli.invalid("motifcut", message)) }

  if (repeated_name(command.fasta()) else repeated_name(command.choice().files)) is some(name) {
    return io.report(2, "motifcut: {system.unquoted_line(name)} is named twice")
  }

  args = Env.args()
  if arguments.find_stray_fasta(args) is some(at) {
    name = inputs.printable(args[at])
    return io.report(
      2,
      "motifcut: {system.unquoted_line(name)} follows a background file: give each its own -b, or put the scanned files first",
    )
  }

  run(command) catch e {
    message = match e {
      InputError(invalid) => invalid.message
      io.Error(unreadable) => unreadable.unquoted()
    }

    return io.report(1, "motifcut: {system.unquoted_line(message)}")
  }

  0
}
