// How the names of motifs, files and sequences are printed.
import csv
import server/scenarios { CommandResult, run_command, write_file }
import ../main {
  cutoffs_header, flat_motif, scan_header, tabbed, tally_header, tg_motif, with_tool,
}

test "a tab in a file's name doesn't add a column" with scenarios {
  with_tool(() => {
    write_file("a\tb.fa", ">s\nTA")
    expect run_command("scan m.txt 'a\tb.fa' -r 1").stdout
      .contains("\nya\ta\u{fffd}b.fa\ts\t1\t2\t+")
  })
}

test "a name that has a double quote is quoted in a table, but not on standard error"
    with scenarios {
  (motif, file, sequence) = (`"t""g"`, `"a""b.fa"`, `"""my"`)
  matches = """
    {scan_header}
    {motif} {file} {sequence} 1 2 + TG 5 6.250e-02 1/16
    {motif} {file} 5'utr 1 2 - TG 5 6.250e-02 1/16
    """
  totals = """
    t"g: cutoff 5, with tail chance 6.250e-02
    t"g: matches 2, windows scored 2, windows skipped 0

    """
  with_tool(() => {
    write_file("m.txt", tg_motif.replace("tg", `t"g`))
    write_file("a\"b.fa", ">\"my gene\"\nTG\n>5'utr\nCA\n")
    expect run_command(`scan m.txt 'a"b.fa' --gc 0.5 --rate 1/16`)
      == CommandResult { stdout: tabbed(matches), stderr: totals }
    expect run_command(`tally m.txt 'a"b.fa' --gc 0.5 --rate 1/32`) == CommandResult {
      stdout: tabbed("{tally_header}\n{motif} {file} none 2 0 2 0 0 NA NA NA"),
      stderr: "t\"g: no score meets the rate: the highest, 5, has tail chance 6.250e-02\n",
    }

    write_file("at.fa", ">w\nAATN\n")
    expect run_command("cutoffs m.txt at.fa - --rate 1/4", input: ">n\nNN\n")
      == CommandResult { stdout: tabbed("{cutoffs_header}\n{motif} 4 2 0.000e+00 0/1") }
  })
}

// Most are characters that some table reader gives a meaning to.
const name_parts: List<Text> = [`"`, "x", ",", `\`, "#", "é"]

type NameChoice = List<u8> where 1 <= it.size <= 4

// Reads a table as a program that honors double quotes would.
fn read_back(outcome: CommandResult) -> List<List<Text>> {
  expect outcome.exit_code == 0
  csv.rows(outcome.stdout, '\t')
}

test "a table reader gets back every row and every name, from every command" (
  choices: [NameChoice; 3],
) with scenarios {
  plain: List<Text> = ["MOTIF", "FILE", "SEQUENCE"]
  odd = choices.map(choice => choice.map(at => name_parts[at % name_parts.size]).join(""))
  with_tool(() => {
    for names in [copy plain, copy odd] {
      write_file("{names[0]}.txt", tg_motif.replace("tg", names[0]) + flat_motif)
      write_file("./{names[1]}", ">{names[2]} described\nTGCA\n>other\nTC\n")
    }

    for command in ["scores", "cutoffs", "scan", "scan --best", "tally"] {
      for rate in if command == "scores" { [""] } else { ["-r 1/8", "-r 0"] } {
        before = run_command("{command} {plain[0]}.txt {plain[1]} {rate}")
        after = run_command("{command} '{odd[0]}.txt' '{odd[1]}' {rate}")
        expect read_back(after) == read_back(before).map(row => {
          row.map(cell => if plain.find(cell) is some(at) { odd[at] } else { cell })
        })

        expect after.stderr == before.stderr.replace(plain[0], odd[0])
      }
    }
  })
}
