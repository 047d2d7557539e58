// What the tests in end_to_end/ share. They run the real main on a simulated machine, and each file
// there has one subject.
import server/scenarios { CommandResult, run_command, write_file }
import ./model

// 13 letters are A or T, and 3 are C or G. So A and T have a chance of 13/32, and C and G of 3/32.
pub const sequences = """
  >one first
  TTAGCN
  ctaa
  >two
  AATTTAT
  """

// TA scores 4. TG and CA tie with 3, CG scores 2, and no word scores 1.
pub const ya_motif = """
  >ya
  A [ -2  2 ]
  C [  1 -2 ]
  G [ -2  1 ]
  T [  2 -2 ]
  """

// TG scores 5, and TC scores 4.
pub const tg_motif = ">tg\nA 0 0\nC 0 1\nG 1 2\nT 3 0\n"

// TG scores 5 here too, but no other letter scores anything.
pub const tg_only_motif = ">tg_only\nA 0 0\nC 0 0\nG 0 2\nT 3 0\n"

// CG, which is its own reverse complement, scores 4.
pub const cg_motif = ">cg\nA 0 0\nC 2 0\nG 0 2\nT 0 0\n"

// Three of the four words tie for the highest score, so no low rate has a cutoff.
pub const flat_motif = ">flat\nA 1\nC 1\nG 1\nT 0\n"

// Runs a scene on a machine that has those sequences in s.fa, and `ya` in m.txt.
pub fn with_tool(scene: fn()) {
  scenarios.run(main, autostart: false, files: [("s.fa", sequences), ("m.txt", ya_motif)], scene)
}

// Neither the motifs nor the files are in alphabetical order. `ya` and `aac` can both score 4, with
// different chances, and each file has a sequence that's named `one`. Together, the files give A
// and T a chance of 9/26, and C and G of 2/13.
pub fn with_several_inputs(scene: fn()) {
  more_motifs = ">aac\nA 2 1 0\nC 0 0 1\nG 0 0 0\nT 0 0 0\n>flat\nA 5\nC 5\nG 5\nT 5\n"
  with_tool(() => {
    write_file("m.txt", "{ya_motif}\n{more_motifs}")
    write_file("r.fa", ">one\nGTTNAAC\n>three\nCAGC\n")
    scene()
  })
}

pub fn table_text(motif: model.Table) -> Text {
  var text = ">{motif.name}\n"
  for row in 0..4 {
    scores = motif.columns.map(column => "{column[row]}")
    text.add("{"ACGT"[row..row + 1]} {scores.join(" ")}\n")
  }

  text
}

pub fn fasta_text(file: model.File) -> Text {
  var text = ""
  for number, sequence in file.sequences { text.add(">s{number}\n{sequence}\n") }
  text
}

pub const scores_header = "motif score words words_reaching chance exact_chance tail exact_tail"
pub const cutoffs_header = "motif cutoff words_reaching tail exact_tail"
pub const scan_header = "motif file sequence start end strand word score tail exact_tail"
pub const tally_header = "motif file cutoff sequences sequences_matched scored skipped matches expected exact_expected ratio"

// The output that has these rows, with tabs in place of their spaces.
pub fn tabbed(rows: Str) -> Text { rows.replace(" ", "\t") + "\n" }

pub fn refusal(message: Str) -> CommandResult {
  CommandResult { exit_code: 1, stderr: "motifcut: {message}\n" }
}

pub fn misuse(message: Str) -> CommandResult {
  CommandResult { exit_code: 2, stderr: "motifcut: {message} (see --help)\n" }
}

pub fn named_twice(name: Str) -> CommandResult {
  CommandResult { exit_code: 2, stderr: "motifcut: {name} is named twice\n" }
}

pub fn follows_background(name: Str) -> CommandResult {
  advice = "give each its own -b, or put the scanned files first"
  CommandResult { exit_code: 2, stderr: "motifcut: {name} follows a background file: {advice}\n" }
}

// With --best, scan has to print just these rows, and the standard error that it has without.
pub fn expect_best(arguments: Str, rows: Str, input: Str = "") {
  stderr = run_command("scan {arguments}", input).stderr
  expected = CommandResult { stdout: tabbed("{scan_header}\n{rows}"), stderr }
  expect run_command("scan {arguments} --best", input) == expected
  expect run_command("scan --best {arguments}", input) == expected
}
