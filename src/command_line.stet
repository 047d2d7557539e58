// The commands and their options, and all that's checked about them before any file is read.
import cli
import io
import system { Setting }
import ./background { GcShare }
import ./fraction { Fraction }
import ./inputs

// Sets exact significance cutoffs for DNA motifs, and scans FASTA files with them.
pub type Command =
  // print the letter frequencies of the sequences
  | background(fasta: FastaFiles)
  // print each score's words and chance
  | scores(motifs: cli.File, fasta: List<cli.FileOrDash>, Choice)
  // print each motif's cutoff
  | cutoffs(motifs: cli.File, fasta: List<cli.FileOrDash>, Limit, Choice)
  // print the matches on both strands
  | scan(motifs: cli.File, fasta: FastaFiles, Limit, Choice, Filter)
  // count each file's matches, and those that chance would give
  | tally(motifs: cli.File, fasta: FastaFiles, Limit, Choice)

pub type FastaFiles = List<cli.FileOrDash> where it.size > 0

pub Command is cli.Cli

pub data Rate { chance: Fraction }

pub Rate is Shown {
  fn text(self) -> Text { @chance.exact() }
}

pub Rate is FromText {
  misfit = "has to be a chance from 0 to 1, such as 0.0001, 1/10000 or 1e-4 (up to e-9999)"

  fn read(text: Str) -> Rate? { Rate { chance: try fraction.parse_chance(text) } }
}

// Each option that takes a value has to be listed in `takes_value` too.

pub data Limit {
  rate: Rate,  // the tolerable chance of a match in one window on one strand, such as 1e-4
}

// The background that the user chose, if any.
pub data Choice {
  files: List<cli.FileOrDash>,  // measure the background from this file, and not the scanned ones
  gc: GcShare?,  // use a background in which C and G have this share together, such as 0.41
} where files.is_empty() or gc is none, "--background and --gc can't both be given"

pub data Filter {
  best: Bool,  // print only each motif's highest-scoring match in each sequence, and any that tie
}

pub Limit is cli.Cli { rate as "-r --rate RATE" }
pub Choice is cli.Cli { files as "-b --background FASTA", gc as "--gc SHARE" }
pub Filter is cli.Cli

// cli doesn't record where an argument stood, so `find_stray_fasta` has to tell operands from
// values by itself. A test compares this list with the options that --help shows.
fn takes_value(arg: Str) -> Bool { is_background_option(arg) or arg is "-r" | "--rate" | "--gc" }

fn is_background_option(arg: Str) -> Bool { arg is "-b" | "--background" }

pub fn Choice.is_made(self) -> Bool {
  claim result == (self != Choice { files: [], gc: none })

  not @files.is_empty() or @gc is not none
}

pub fn Command.fasta(self) -> [cli.FileOrDash] {
  match self {
    :background(fasta) | :scan(_, fasta, _, _, _) | :tally(_, fasta, _, _) => fasta
    :scores(_, fasta, _) | :cutoffs(_, fasta, _, _) => fasta
  }
}

pub fn Command.choice(self) -> Choice {
  match self {
    :background(_) => Choice { files: [], gc: none }
    :scores(_, _, choice) | :cutoffs(_, _, _, choice) => choice
    :scan(_, _, _, choice, _) | :tally(_, _, _, choice) => choice
  }
}

// What may be wrong with a command line that cli has accepted.
pub type Mistake =
  | ignored_fasta
  | no_background
  | named_twice(name: Text)
  | follows_background(name: Text)

// `args` are the arguments that `command` was read from.
pub fn find_mistake(command: Command, args: [Setting]) -> Mistake? {
  claim (result is none) == is_sound(command, args)

  (fasta, choice) = (command.fasta(), command.choice())
  if command is :scores(_, _, _) | :cutoffs(_, _, _, _)
      and not fasta.is_empty()
      and choice.is_made() {
    return :ignored_fasta
  }

  if command is :cutoffs(_, _, _, _) and fasta.is_empty() and not choice.is_made() {
    return :no_background
  }

  if find_repeat(fasta) is some(at) { return :named_twice(fasta[at].text()) }
  if find_repeat(choice.files) is some(at) { return :named_twice(choice.files[at].text()) }
  if find_stray_fasta(args) is some(at) { return :follows_background("{args[at]}") }
  none
}

// Says what's wrong, and returns the exit code.
pub fn Mistake.report(self) -> u8 {
  match self {
    :ignored_fasta =>
      report_as_cli("a FASTA argument would be ignored, since you chose a background")
    // cli says this to a `scan` with no FASTA argument, and `cutoffs` should sound the same. It
    // can't be left to cli, since whether `cutoffs` needs one depends on its options.
    :no_background => report_as_cli("too few arguments for MOTIFS FASTA...: expected at least 2")
    :named_twice(name) => report_file(name, "is named twice")
    :follows_background(name) => report_file(
      name,
      "follows a background file: give each its own -b, or put the scanned files first",
    )
  }
}

fn report_as_cli(message: LogLine) -> u8 { cli.report(cli.invalid("motifcut", message)) }

fn report_file(name: Str, complaint: LogLine) -> u8 {
  io.report(2, "motifcut: {system.unquoted_line(inputs.printable(name))} {complaint}")
}

pub spec fn is_sound(command: Command, args: [Setting]) -> Bool {
  command.has_one_background()
    and are_distinct(command.fasta())
    and are_distinct(command.choice().files)
    and not has_stray_fasta(args)
}

// To `scores` and `cutoffs`, the FASTA arguments are only a background, so they can't choose
// another. Only `scores` has a default.
pub spec fn Command.has_one_background(self) -> Bool {
  match self {
    :background(_) | :scan(_, _, _, _, _) | :tally(_, _, _, _) => true
    :scores(_, fasta, choice) => fasta.is_empty() or not choice.is_made()
    :cutoffs(_, fasta, _, choice) => fasta.is_empty() == choice.is_made()
  }
}

spec fn are_distinct(named: [cli.FileOrDash]) -> Bool {
  every at in 0..named.size { not is_repeat(named, at) }
}

spec fn is_repeat(named: [cli.FileOrDash], at: Int) -> Bool {
  at < named.size and any earlier in 0..at { named[earlier].text() == named[at].text() }
}

// Finds the first name that repeats an earlier one. Only spelling counts, so `./a.fa` isn't `a.fa`.
fn find_repeat(named: [cli.FileOrDash]) -> Size? {
  claim if result is some(at) {
    is_repeat(named, at) and every earlier in 0..at { not is_repeat(named, earlier) }
  } else {
    are_distinct(named)
  }

  var seen = Set<Text>()
  for at, file in named {
    invariant every name in seen {
      any earlier in 0..at { named[earlier].text() == name }
    }

    if seen.has(file.text()) { return at }
    seen.add(file.text())
  }

  none
}

// Finds the first FASTA argument that comes directly after `-b FILE`. That's where the shell puts
// the second file of `-b *.fa`, which would be scanned and not measured. cli has accepted
// the arguments, so the first is the command, and each option is known and has its value.
fn find_stray_fasta(args: [Setting]) -> Size? {
  claim if result is some(at) {
    is_stray_fasta(args, at) and every earlier in 0..at { not is_stray_fasta(args, earlier) }
  } else {
    not has_stray_fasta(args)
  }

  var has_motifs = false
  for at in 1..args.size {
    invariant has_motifs == any earlier in 1..at { is_operand(args[earlier - 1], args[earlier]) }

    if args[at] == "--" { break }
    if not is_operand(args[at - 1], args[at]) { continue }
    if has_motifs and is_background_option(args[at - 2]) { return at }
    has_motifs = true
  }

  none
}

spec fn has_stray_fasta(args: [Setting]) -> Bool {
  any at in 0..args.size { is_stray_fasta(args, at) }
}

// The first operand is MOTIFS, and after `--` nothing is an option.
spec fn is_stray_fasta(args: [Setting], at: Int) -> Bool {
  2 <= at < args.size
    and is_background_option(args[at - 2])
    and is_operand(args[at - 1], args[at])
    and (any earlier in 1..at { is_operand(args[earlier - 1], args[earlier]) })
    and every earlier in 1..=at { args[earlier] != "--" }
}

fn is_operand(previous: Str, arg: Str) -> Bool {
  not takes_value(previous) and (arg == "-" or not arg.starts_with("-"))
}
