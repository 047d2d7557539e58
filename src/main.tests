// What the tests in end_to_end/ share. They run the real main on a simulated machine, and each file
// there has one subject.
import csv
import server/scenarios { CommandResult, run_command, write_file }
import ./model

// 13 letters are A or T, and 3 are C or G. So A and T have a chance of 13/32, and C and G of 3/32.
pub const sequences = """
  >one first
  TTAGCN
  ctaa
  >two
  AATTTAT
  """

// TA scores 4. TG and CA tie with 3, CG scores 2, and no word scores 1.
pub const ya_motif = """
  >ya
  A [ -2  2 ]
  C [  1 -2 ]
  G [ -2  1 ]
  T [  2 -2 ]
  """

// TG scores 5, and TC scores 4.
pub const tg_motif = ">tg\nA 0 0\nC 0 1\nG 1 2\nT 3 0\n"

// TG scores 5 here too, but no other letter scores anything.
pub const tg_only_motif = ">tg_only\nA 0 0\nC 0 0\nG 0 2\nT 3 0\n"

// CG, which is its own reverse complement, scores 4.
pub const cg_motif = ">cg\nA 0 0\nC 2 0\nG 0 2\nT 0 0\n"

// Three of the four words tie for the highest score, so no low rate has a cutoff.
pub const flat_motif = ">flat\nA 1\nC 1\nG 1\nT 0\n"

// Runs a scene on a machine that has those sequences in s.fa, and `ya` in m.txt.
pub fn with_tool(scene: fn()) {
  scenarios.run(main, autostart: false, files: [("s.fa", sequences), ("m.txt", ya_motif)], scene)
}

// Neither the motifs nor the files are in alphabetical order. `ya` and `aac` can both score 4, with
// different chances, and each file has a sequence that's named `one`. Together, the files give A
// and T a chance of 9/26, and C and G of 2/13.
pub fn with_several_inputs(scene: fn()) {
  more_motifs = ">aac\nA 2 1 0\nC 0 0 1\nG 0 0 0\nT 0 0 0\n>flat\nA 5\nC 5\nG 5\nT 5\n"
  with_tool(() => {
    write_file("m.txt", "{ya_motif}\n{more_motifs}")
    write_file("r.fa", ">one\nGTTNAAC\n>three\nCAGC\n")
    scene()
  })
}

pub fn table_text(motif: model.Table) -> Text {
  var text = ">{motif.name}\n"
  for row in 0..4 {
    scores = motif.columns.map(column => "{column[row]}")
    text.add("{"ACGT"[row..row + 1]} {scores.join(" ")}\n")
  }

  text
}

pub fn fasta_text(file: model.File) -> Text {
  var text = ""
  for number, sequence in file.sequences { text.add(">s{number}\n{sequence}\n") }
  text
}

pub const cutoffs_header = "motif cutoff words_reaching tail exact_tail"
pub const scan_header = "motif file sequence start end strand word score tail exact_tail"
pub const tally_header = "motif file cutoff sequences sequences_matched scored skipped matches expected exact_expected ratio"

// The output that has these rows, with tabs in place of their spaces.
pub fn tabbed(rows: Str) -> Text { rows.replace(" ", "\t") + "\n" }

pub fn refusal(message: Str) -> CommandResult {
  CommandResult { exit_code: 1, stderr: "motifcut: {message}\n" }
}

pub fn misuse(message: Str) -> CommandResult {
  CommandResult { exit_code: 2, stderr: "motifcut: {message} (see --help)\n" }
}

pub fn named_twice(name: Str) -> CommandResult {
  CommandResult { exit_code: 2, stderr: "motifcut: {name} is named twice\n" }
}

pub fn follows_background(name: Str) -> CommandResult {
  advice = "give each its own -b, or put the scanned files first"
  CommandResult { exit_code: 2, stderr: "motifcut: {name} follows a background file: {advice}\n" }
}

// With --best, scan has to print just these rows, and the standard error that it has without.
pub fn expect_best(arguments: Str, rows: Str, input: Str = "") {
  stderr = run_command("scan {arguments}", input).stderr
  expected = CommandResult { stdout: tabbed("{scan_header}\n{rows}"), stderr }
  expect run_command("scan {arguments} --best", input) == expected
  expect run_command("scan --best {arguments}", input) == expected
}

test "a tab in a file's name doesn't add a column" with scenarios {
  with_tool(() => {
    write_file("a\tb.fa", ">s\nTA")
    expect run_command("scan m.txt 'a\tb.fa' -r 1").stdout
      .contains("\nya\ta\u{fffd}b.fa\ts\t1\t2\t+")
  })
}

test "a name that has a double quote is quoted in a table, but not on standard error"
    with scenarios {
  (motif, file, sequence) = (`"t""g"`, `"a""b.fa"`, `"""my"`)
  matches = """
    {scan_header}
    {motif} {file} {sequence} 1 2 + TG 5 6.250e-02 1/16
    {motif} {file} 5'utr 1 2 - TG 5 6.250e-02 1/16
    """
  totals = """
    t"g: cutoff 5, with tail chance 6.250e-02
    t"g: matches 2, windows scored 2, windows skipped 0

    """
  with_tool(() => {
    write_file("m.txt", tg_motif.replace("tg", `t"g`))
    write_file("a\"b.fa", ">\"my gene\"\nTG\n>5'utr\nCA\n")
    expect run_command(`scan m.txt 'a"b.fa' --gc 0.5 --rate 1/16`)
      == CommandResult { stdout: tabbed(matches), stderr: totals }
    expect run_command(`tally m.txt 'a"b.fa' --gc 0.5 --rate 1/32`) == CommandResult {
      stdout: tabbed("{tally_header}\n{motif} {file} none 2 0 2 0 0 NA NA NA"),
      stderr: "t\"g: no score meets the rate: the highest, 5, has tail chance 6.250e-02\n",
    }

    write_file("at.fa", ">w\nAATN\n")
    expect run_command("cutoffs m.txt at.fa - --rate 1/4", input: ">n\nNN\n")
      == CommandResult { stdout: tabbed("{cutoffs_header}\n{motif} 4 2 0.000e+00 0/1") }
  })
}

type SmallScore = Int where -2 <= it <= 2
type SmallTable = List<[SmallScore; 4]> where 1 <= it.size <= 3
type SmallTables = List<SmallTable> where 1 <= it.size <= 3
type Spelling = Int where 0 <= it < 11
type SpelledFiles = List<List<List<Spelling>>> where 1 <= it.size <= 3
type Sixteenths = Int where 0 <= it <= 16

// The names count down, so that sorting by them would show. The second has to be quoted.
fn tables_of(small_tables: SmallTables) -> List<model.Table> {
  List.filled_by(small_tables.size, at => model.Table {
    name: if at == 1 { `m8"` } else { "m{9 - at}" },
    columns: small_tables[at].map(column => column.map(score => Int(score))),
  })
}

// Each file has to have a sequence, and one of them a letter to measure.
fn files_of(spelled: SpelledFiles) -> List<model.File> {
  List.filled_by(spelled.size, at => {
    texts = spelled[at].map(spelling => spelling.map(i => "ACGTUacgtuN"[i..i + 1]).join(""))
    last: Text = if at == spelled.size - 1 { "T" } else { "" }
    model.File { name: if at == 0 { "-" } else { "f{9 - at}.fa" }, sequences: texts + [last] }
  })
}

// The first file is left for standard input.
fn write_inputs(tables: [model.Table], files: [model.File]) {
  write_file("m.txt", tables.map(motif => table_text(motif)).join(""))
  for at in 1..files.size { write_file(files[at].name, fasta_text(files[at])) }
}

test "every command agrees with a model that lists every word" (
  small_tables: SmallTables,
  spelled: SpelledFiles,
  sixteenths: Sixteenths,
) with scenarios {
  tables = tables_of(small_tables)
  files = files_of(spelled)
  names = files.map(file => file.name).join(" ")
  input = fasta_text(files[0])
  weights = model.measured(files)
  with_tool(() => {
    write_inputs(tables, files)
    expect run_command("background {names}", input) == model.background(files)
    expect run_command("scores m.txt {names}", input) == model.scores(tables, weights)
    expect run_command("cutoffs m.txt {names} --rate {sixteenths}/16", input)
      == model.cutoffs(tables, weights, sixteenths)
    expect run_command("scan m.txt {names} --rate {sixteenths}/16", input)
      == model.scan(tables, files, weights, sixteenths)
    expect run_command("scan m.txt {names} --rate {sixteenths}/16 --best", input)
      == model.scan(tables, files, weights, sixteenths, only_best: true)
    expect run_command("tally m.txt {names} --rate {sixteenths}/16", input)
      == model.tally(tables, files, weights, sixteenths)
  })
}

type Twentieths = Int where 0 < it < 20

test "every command agrees with the model under a share of C and G" (
  small_tables: SmallTables,
  spelled: SpelledFiles,
  sixteenths: Sixteenths,
  twentieths: Twentieths,
) with scenarios {
  tables = tables_of(small_tables)
  files = files_of(spelled)
  with_tool(() => {
    write_inputs(tables, files)
    weights = model.of_gc_share(twentieths)
    expect_model("--gc {twentieths}/20", weights, tables, files, sixteenths, fasta_text(files[0]))
  })
}

type Role = scanned | background | both

test "every command agrees with the model, whichever files are scanned and which are background" (
  small_tables: SmallTables,
  spelled: SpelledFiles,
  sixteenths: Sixteenths,
  roles: [Role; 3],
) with scenarios {
  tables = tables_of(small_tables)
  files = files_of(spelled)
  gap = model.File { name: "gap.fa", sequences: ["NN"] }
  control = model.File { name: "control.fa", sequences: ["AGG"] }
  var scanned: List<model.File> = [gap], chosen: List<model.File> = [control]
  for at, file in files {
    if roles[at] != :background { scanned.push(file) }
    if roles[at] != :scanned { chosen.insert(0, file) }
  }

  choice = chosen.map(file => "-b {file.name}").join(" ")
  with_tool(() => {
    write_inputs(tables, files + [gap, control])
    expect_model(choice, model.measured(chosen), tables, scanned, sixteenths, fasta_text(files[0]))
  })
}

// `choice` is the options that choose a background, which should have these weights.
fn expect_model(
  choice: Str,
  weights: model.Weights,
  tables: [model.Table],
  scanned: [model.File],
  sixteenths: Int,
  input: Str,
) {
  names = scanned.map(file => file.name).join(" ")
  options = "{choice} --rate {sixteenths}/16"
  expect run_command("scores m.txt {choice}", input) == model.scores(tables, weights)
  expect run_command("cutoffs m.txt {options}", input) == model.cutoffs(tables, weights, sixteenths)
  expect run_command("scan m.txt {names} {options}", input)
    == model.scan(tables, scanned, weights, sixteenths)
  expect run_command("scan m.txt {names} {options} --best", input)
    == model.scan(tables, scanned, weights, sixteenths, only_best: true)
  expect run_command("tally m.txt {names} {options}", input)
    == model.tally(tables, scanned, weights, sixteenths)
}

// Most are characters that some table reader gives a meaning to.
const name_parts: List<Text> = [`"`, "x", ",", `\`, "#", "é"]

type NameChoice = List<u8> where 1 <= it.size <= 4

// Reads a table as a program that honors double quotes would.
fn read_back(outcome: CommandResult) -> List<List<Text>> {
  expect outcome.exit_code == 0
  csv.rows(outcome.stdout, '\t')
}

test "a table reader gets back every row and every name, from every command" (
  choices: [NameChoice; 3],
) with scenarios {
  plain: List<Text> = ["MOTIF", "FILE", "SEQUENCE"]
  odd = choices.map(choice => choice.map(at => name_parts[at % name_parts.size]).join(""))
  with_tool(() => {
    for names in [copy plain, copy odd] {
      write_file("{names[0]}.txt", tg_motif.replace("tg", names[0]) + flat_motif)
      write_file("./{names[1]}", ">{names[2]} described\nTGCA\n>other\nTC\n")
    }

    for command in ["scores", "cutoffs", "scan", "scan --best", "tally"] {
      for rate in if command == "scores" { [""] } else { ["-r 1/8", "-r 0"] } {
        before = run_command("{command} {plain[0]}.txt {plain[1]} {rate}")
        after = run_command("{command} '{odd[0]}.txt' '{odd[1]}' {rate}")
        expect read_back(after) == read_back(before).map(row => {
          row.map(cell => if plain.find(cell) is some(at) { odd[at] } else { cell })
        })

        expect after.stderr == before.stderr.replace(plain[0], odd[0])
      }
    }
  })
}
