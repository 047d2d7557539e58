import cli
import io
import system
import ./background { Background }
import ./command_line { Choice, Command }
import ./inputs { InputError }
import ./report

spec fn has_read_no_fasta() -> Bool {
  inputs.read_sample never called and inputs.measure never called
}

spec fn was_found(background: Background, fasta: [cli.FileOrDash], choice: Choice) -> Bool {
  if choice.is_made() {
    any inputs.read_sample(_, chosen) returned sample {
      chosen == choice and sample.background == background
    }
  } else {
    any inputs.measure(named) returned sample { named == fasta and sample.background == background }
  }
}

// For a command that scans nothing, and so has FASTA arguments only if no background was chosen.
fn read_background(fasta: [cli.FileOrDash], choice: Choice) -> Background {
  if choice.is_made() {
    inputs.read_sample(fasta, choice).background
  } else {
    inputs.measure(fasta).background
  }
}

// Every input is read before anything is printed, so a damaged file never leaves half a table.
fn run(command: Command) {
  proved require command.has_one_background()

  claim if fails { Console.print never called and io.print_error never called }

  // The FASTA files are read once, and nothing but the reading can refuse a command.
  claim before inputs.read_sample(named, choice) {
    named == command.fasta() and choice == command.choice() and has_read_no_fasta()
  }

  claim before inputs.measure(named) { named == command.fasta() and has_read_no_fasta() }
  claim if fails {
    inputs.read_motifs failed _ or inputs.read_sample failed _ or inputs.measure failed _
  }

  // A command that scans nothing keeps no sequence.
  claim before inputs.read_sample(named, _) {
    command is :scan(_, _, _, _, _) | :tally(_, _, _, _) or named.is_empty()
  }

  // The command's report is printed once, and nothing else is.
  claim never uses Console except [
    report.print_background,
    report.print_scores,
    report.print_cutoffs,
    report.print_matches,
    report.print_tally,
  ]
  claim if succeeds {
    match command {
      :background(_) => report.print_background.calls.size == 1
      :scores(_, _, _) => report.print_scores.calls.size == 1
      :cutoffs(_, _, _, _) => report.print_cutoffs.calls.size == 1
      :scan(_, _, _, _, _) => report.print_matches.calls.size == 1
      :tally(_, _, _, _) => report.print_tally.calls.size == 1
    }
  }

  // Each report is given all that was read from the files that were named, and the rate as given.
  claim before report.print_background(sample) {
    command is :background(fasta) and inputs.measure(fasta) returned sample
  }

  claim before report.print_scores(motifs, background) {
    command is :scores(motif_file, fasta, choice)
      and inputs.read_motifs(motif_file) returned motifs
      and if fasta.is_empty() and not choice.is_made() {
        background == Background.uniform()
      } else {
        was_found(background, fasta, choice)
      }
  }

  claim before report.print_cutoffs(motifs, background, rate) {
    command is :cutoffs(motif_file, fasta, limit, choice)
      and inputs.read_motifs(motif_file) returned motifs
      and was_found(background, fasta, choice)
      and rate == limit.rate
  }

  claim before report.print_matches(motifs, sample, rate, only_best) {
    command is :scan(motif_file, fasta, limit, choice, filter)
      and inputs.read_motifs(motif_file) returned motifs
      and inputs.read_sample(fasta, choice) returned sample
      and rate == limit.rate
      and only_best == filter.best
  }

  claim before report.print_tally(motifs, sample, rate) {
    command is :tally(motif_file, fasta, limit, choice)
      and inputs.read_motifs(motif_file) returned motifs
      and inputs.read_sample(fasta, choice) returned sample
      and rate == limit.rate
  }

  match command {
    :background(fasta) => report.print_background(inputs.measure(fasta))
    :scores(motif_file, fasta, choice) => {
      motifs = inputs.read_motifs(motif_file)
      background = if fasta.is_empty() and not choice.is_made() {
        Background.uniform()
      } else {
        read_background(fasta, choice)
      }

      report.print_scores(motifs, background)
    }
    :cutoffs(motif_file, fasta, limit, choice) => {
      motifs = inputs.read_motifs(motif_file)
      report.print_cutoffs(motifs, read_background(fasta, choice), limit.rate)
    }
    :scan(motif_file, fasta, limit, choice, filter) => {
      motifs = inputs.read_motifs(motif_file)
      report.print_matches(motifs, inputs.read_sample(fasta, choice), limit.rate, filter.best)
    }
    :tally(motif_file, fasta, limit, choice) => {
      motifs = inputs.read_motifs(motif_file)
      report.print_tally(motifs, inputs.read_sample(fasta, choice), limit.rate)
    }
  }
}

fn main() -> u8 {
  // No file is read if a FASTA file is named twice in one role, would be ignored, or follows
  // `-b FILE`.
  claim before run(command) {
    any Env.args returned args { command_line.is_sound(command, args) }
  }

  claim never uses files except [run]
  claim never uses Stdin except [run]

  // Any other command is run, however many files it names.
  claim after cli.read<Command> returned command {
    run(command) called or any Env.args returned args { not command_line.is_sound(command, args) }
  }

  command = cli.read<Command>("motifcut") catch e { return cli.report(e) }
  if command_line.find_mistake(command, Env.args()) is some(mistake) { return mistake.report() }

  run(command) catch e {
    message = match e {
      InputError(invalid) => invalid.message
      io.Error(unreadable) => unreadable.unquoted()
    }

    return io.report(1, "motifcut: {system.unquoted_line(message)}")
  }

  0
}
