// Compares all that each command prints with the slow model, on generated inputs.
import server/scenarios { run_command, write_file }
import ../main { fasta_text, table_text, with_tool }
import ../model

type SmallScore = Int where -2 <= it <= 2
type SmallTable = List<[SmallScore; 4]> where 1 <= it.size <= 3
type SmallTables = List<SmallTable> where 1 <= it.size <= 3
type Spelling = Int where 0 <= it < 11
type SpelledFiles = List<List<List<Spelling>>> where 1 <= it.size <= 3
type Sixteenths = Int where 0 <= it <= 16
type Twentieths = Int where 0 < it < 20
type Role = scanned | background | both

// The names count down, so that sorting by them would show. The second has to be quoted.
fn tables_of(small_tables: SmallTables) -> List<model.Table> {
  List.filled_by(small_tables.size, at => model.Table {
    name: if at == 1 { `m8"` } else { "m{9 - at}" },
    columns: small_tables[at].map(column => column.map(score => Int(score))),
  })
}

// Each file has to have a sequence, and one of them a letter to measure.
fn files_of(spelled: SpelledFiles) -> List<model.File> {
  List.filled_by(spelled.size, at => {
    texts = spelled[at].map(spelling => spelling.map(i => "ACGTUacgtuN"[i..i + 1]).join(""))
    last: Text = if at == spelled.size - 1 { "T" } else { "" }
    model.File { name: if at == 0 { "-" } else { "f{9 - at}.fa" }, sequences: texts + [last] }
  })
}

// The first file is left for standard input.
fn write_inputs(tables: [model.Table], files: [model.File]) {
  write_file("m.txt", tables.map(motif => table_text(motif)).join(""))
  for at in 1..files.size { write_file(files[at].name, fasta_text(files[at])) }
}

// `choice` is the options that choose a background, if any, and that should have these weights.
fn expect_model(
  choice: Str,
  weights: model.Weights,
  tables: [model.Table],
  scanned: [model.File],
  sixteenths: Int,
  input: Str,
) {
  names = scanned.map(file => file.name).join(" ")
  options = "{choice} --rate {sixteenths}/16"
  measured = if choice.is_empty() { names[..] } else { "" }
  expect run_command("scores m.txt {measured} {choice}", input) == model.scores(tables, weights)
  expect run_command("cutoffs m.txt {measured} {options}", input)
    == model.cutoffs(tables, weights, sixteenths)
  expect run_command("scan m.txt {names} {options}", input)
    == model.scan(tables, scanned, weights, sixteenths)
  expect run_command("scan m.txt {names} {options} --best", input)
    == model.scan(tables, scanned, weights, sixteenths, only_best: true)
  expect run_command("tally m.txt {names} {options}", input)
    == model.tally(tables, scanned, weights, sixteenths)
}

test "every command agrees with a model that lists every word" (
  small_tables: SmallTables,
  spelled: SpelledFiles,
  sixteenths: Sixteenths,
) with scenarios {
  tables = tables_of(small_tables)
  files = files_of(spelled)
  names = files.map(file => file.name).join(" ")
  input = fasta_text(files[0])
  with_tool(() => {
    write_inputs(tables, files)
    expect run_command("background {names}", input) == model.background(files)
    expect_model("", model.measured(files), tables, files, sixteenths, input)
  })
}

test "every command agrees with the model under a share of C and G" (
  small_tables: SmallTables,
  spelled: SpelledFiles,
  sixteenths: Sixteenths,
  twentieths: Twentieths,
) with scenarios {
  tables = tables_of(small_tables)
  files = files_of(spelled)
  with_tool(() => {
    write_inputs(tables, files)
    weights = model.of_gc_share(twentieths)
    expect_model("--gc {twentieths}/20", weights, tables, files, sixteenths, fasta_text(files[0]))
  })
}

test "every command agrees with the model, whichever files are scanned and which are background" (
  small_tables: SmallTables,
  spelled: SpelledFiles,
  sixteenths: Sixteenths,
  roles: [Role; 3],
) with scenarios {
  tables = tables_of(small_tables)
  files = files_of(spelled)
  gap = model.File { name: "gap.fa", sequences: ["NN"] }
  control = model.File { name: "control.fa", sequences: ["AGG"] }
  var scanned: List<model.File> = [gap], chosen: List<model.File> = [control]
  for at, file in files {
    if roles[at] != :background { scanned.push(file) }
    if roles[at] != :scanned { chosen.insert(0, file) }
  }

  choice = chosen.map(file => "-b {file.name}").join(" ")
  with_tool(() => {
    write_inputs(tables, files + [gap, control])
    expect_model(choice, model.measured(chosen), tables, scanned, sixteenths, fasta_text(files[0]))
  })
}
