// These tests run the real main on a simulated machine.
import server/scenarios { CommandResult, run_command }

// 13 letters are A or T, and 3 are C or G. So A and T have a chance of 13/32, and C and G of 3/32.
const sequences = """
  >one first
  TTAGCN
  ctaa
  >two
  AATTTAT
  """

fn with_tool(scene: fn()) {
  scenarios.run(main, autostart: false, files: [("s.fa", sequences)], scene)
}

// The output that has these rows, with tabs in place of their spaces.
fn tabbed(rows: Str) -> Text { rows.replace(" ", "\t") + "\n" }

fn refusal(message: Str) -> CommandResult {
  CommandResult { exit_code: 1, stderr: "motifcut: {message}\n" }
}

test "the background counts both strands, and leaves out unknown letters" with scenarios {
  expected = """
    letter count frequency exact_frequency
    A 6 4.063e-01 13/32
    C 2 9.375e-02 3/32
    G 1 9.375e-02 3/32
    T 7 4.063e-01 13/32
    unknown 1 NA NA
    """
  with_tool(() => {
    expect run_command("background s.fa") == CommandResult { stdout: tabbed(expected) }
    expect run_command("background -", input: sequences.replace("\n", "\r\n"))
      == CommandResult { stdout: tabbed(expected) }
  })
}

test "several files have one background" with scenarios {
  with_tool(() => {
    expect run_command("background s.fa -", input: ">s\nGGGGGGGGGG").stdout
      .contains(tabbed("G 11 2.500e-01 1/4"))
  })
}

test "sequences that can't be used are refused" with scenarios {
  with_tool(() => {
    expect run_command("background s.fa x.fa") == refusal("x.fa: no such file or folder")
    expect run_command("background s.fa -") == refusal("-: there are no sequences")
    expect run_command("background s.fa -", input: ">s\nAC5")
      == refusal("-:2: column 3 isn't a sequence letter")
    expect run_command("background -", input: ">s\nNNN")
      == refusal("the sequences have no A, C, G or T to measure")
    expect run_command("background").exit_code == 2
  })
}
