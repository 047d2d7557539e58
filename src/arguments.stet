// Looks at the order of the arguments, which cli doesn't record. They're those of a command line
// that cli has accepted, so the first is the command, and each option is known and has its value.
import system { Setting }

// Finds the first FASTA argument that comes directly after `-b FILE`. That's where the shell puts
// the second file of `-b *.fa`, which would be scanned and not measured.
pub fn find_stray_fasta(args: [Setting]) -> Size? {
  claim if result is some(at) {
    is_stray_fasta(args, at) and every earlier in 0..at { not is_stray_fasta(args, earlier) }
  } else {
    not has_stray_fasta(args)
  }

  var has_motifs = false
  for at in 1..args.size {
    invariant has_motifs == any earlier in 1..at { is_operand(args[earlier - 1], args[earlier]) }

    if args[at] == "--" { break }
    if not is_operand(args[at - 1], args[at]) { continue }
    if has_motifs and is_background_option(args[at - 2]) { return at }
    has_motifs = true
  }

  none
}

pub spec fn has_stray_fasta(args: [Setting]) -> Bool {
  any at in 0..args.size { is_stray_fasta(args, at) }
}

// The first operand is MOTIFS, and after `--` nothing is an option.
spec fn is_stray_fasta(args: [Setting], at: Int) -> Bool {
  2 <= at < args.size
    and is_background_option(args[at - 2])
    and is_operand(args[at - 1], args[at])
    and (any earlier in 1..at { is_operand(args[earlier - 1], args[earlier]) })
    and every earlier in 1..=at { args[earlier] != "--" }
}

fn is_background_option(arg: Str) -> Bool { arg is "-b" | "--background" }

// Every option that takes a value has to be listed here.
fn is_operand(previous: Str, arg: Str) -> Bool {
  is_value = is_background_option(previous) or previous is "-r" | "--rate" | "--gc"
  not is_value and (arg == "-" or not arg.starts_with("-"))
}
