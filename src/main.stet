import cli
import io
import system
import ./command_line { Command }
import ./inputs { InputError }
import ./measuring
import ./report
import ./sample { read_sample }

spec fn has_read_no_fasta() -> Bool {
  inputs.read_files never called
    and measuring.find_background never called
    and measuring.measure never called
}

// Every input is read before anything is printed, so a damaged file never leaves half a table.
fn run(command: Command) {
  proved require command.has_one_background()

  claim if fails { Console.print never called and io.print_error never called }

  claim never uses files except [
    inputs.read_motifs,
    read_sample,
    measuring.find_background,
    measuring.measure,
  ]
  claim never uses Stdin except [
    inputs.read_motifs,
    read_sample,
    measuring.find_background,
    measuring.measure,
  ]

  // The FASTA files are read once, and only a command that scans them keeps their sequences.
  claim before read_sample(named, choice) {
    command is :scan(_, _, _, _, _) | :tally(_, _, _, _)
      and named == command.fasta()
      and choice == command.choice()
      and has_read_no_fasta()
  }

  claim before measuring.find_background(choice, named, _) {
    named == command.fasta()
      and choice == command.choice()
      and measuring.find_background never called
      and measuring.measure never called
  }

  claim before measuring.measure(named) {
    named == command.fasta() and inputs.read_files never called and measuring.measure never called
  }

  // Nothing but the reading can refuse a command.
  claim if fails {
    inputs.read_motifs failed _
      or read_sample failed _
      or measuring.find_background failed _
      or measuring.measure failed _
  }

  // The command's report is printed once, and nothing else is.
  claim never uses Console except [
    report.print_background,
    report.print_scores,
    report.print_cutoffs,
    report.print_matches,
    report.print_tally,
  ]
  claim if succeeds {
    match command {
      :background(_) => report.print_background.calls.size == 1
      :scores(_, _, _) => report.print_scores.calls.size == 1
      :cutoffs(_, _, _, _) => report.print_cutoffs.calls.size == 1
      :scan(_, _, _, _, _) => report.print_matches.calls.size == 1
      :tally(_, _, _, _) => report.print_tally.calls.size == 1
    }
  }

  // Each report is given all that was read from the files that were named, and the rate as given.
  claim before report.print_background(measurement) {
    command is :background(fasta) and measuring.measure(fasta) returned measurement
  }

  claim before report.print_scores(motifs, background) {
    command is :scores(motif_file, fasta, choice)
      and inputs.read_motifs(motif_file) returned motifs
      and measuring.find_background(choice, fasta, none) returned background
  }

  claim before report.print_cutoffs(motifs, background, rate) {
    command is :cutoffs(motif_file, fasta, limit, choice)
      and inputs.read_motifs(motif_file) returned motifs
      and measuring.find_background(choice, fasta, none) returned background
      and rate == limit.rate.chance
  }

  claim before report.print_matches(motifs, sample, rate, only_best) {
    command is :scan(motif_file, fasta, limit, choice, filter)
      and inputs.read_motifs(motif_file) returned motifs
      and read_sample(fasta, choice) returned sample
      and rate == limit.rate.chance
      and only_best == filter.best
  }

  claim before report.print_tally(motifs, sample, rate) {
    command is :tally(motif_file, fasta, limit, choice)
      and inputs.read_motifs(motif_file) returned motifs
      and read_sample(fasta, choice) returned sample
      and rate == limit.rate.chance
  }

  match command {
    :background(fasta) => report.print_background(measuring.measure(fasta))
    :scores(motif_file, fasta, choice) => {
      motifs = inputs.read_motifs(motif_file)
      report.print_scores(motifs, measuring.find_background(choice, fasta))
    }
    :cutoffs(motif_file, fasta, limit, choice) => {
      motifs = inputs.read_motifs(motif_file)
      report.print_cutoffs(motifs, measuring.find_background(choice, fasta), limit.rate.chance)
    }
    :scan(motif_file, fasta, limit, choice, filter) => {
      motifs = inputs.read_motifs(motif_file)
      report.print_matches(motifs, read_sample(fasta, choice), limit.rate.chance, filter.best)
    }
    :tally(motif_file, fasta, limit, choice) => {
      motifs = inputs.read_motifs(motif_file)
      report.print_tally(motifs, read_sample(fasta, choice), limit.rate.chance)
    }
  }
}

fn main() -> u8 {
  // No file is read if a FASTA file is named twice in one role, would be ignored, or follows
  // `-b FILE`.
  claim before run(command) {
    any Env.args returned args { command_line.is_sound(command, args) }
  }

  claim never uses files except [run]
  claim never uses Stdin except [run]

  // Any other command is run, however many files it names.
  claim after cli.read<Command> returned command {
    run(command) called or any Env.args returned args { not command_line.is_sound(command, args) }
  }

  command = cli.read<Command>("motifcut") catch e { return cli.report(e) }
  if command_line.find_mistake(command, Env.args()) is some(mistake) { return mistake.report() }

  run(command) catch e {
    message = match e {
      InputError(invalid) => invalid.message
      io.Error(unreadable) => unreadable.unquoted()
    }

    return io.report(1, "motifcut: {system.unquoted_line(message)}")
  }

  0
}
