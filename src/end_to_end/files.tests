// Which motif files and FASTA files are accepted: first each kind, and then what they have in
// common.
import server/scenarios { CommandResult, run_command, write_file }
import ../main {
  cutoffs_header, fasta_text, refusal, scores_header, tabbed, table_text, tg_motif, with_tool,
  ya_motif,
}
import ../model

test "motifs that can't be used are refused" with scenarios {
  with_tool(() => {
    expect run_command("scores x.txt") == refusal("x.txt: no such file or folder")
    write_file("x.txt", "# nothing yet")
    expect run_command("scores x.txt") == refusal("x.txt: there are no motifs")
    write_file("x.txt", [0xff])
    expect run_command("scores x.txt") == refusal("x.txt:1: expected a header, such as >name")
    write_file("x.txt", ya_motif + "\n>next\nA 1\n")
    expect run_command("scores x.txt") == refusal("x.txt:6: next has no row for C")
  })
}

test "a table may be saved on Windows, with its rows in any order and style" with scenarios {
  saved =
    "\u{feff}# Saved on Windows.\n>tg and a description\nT [ 3 0 ]\n\ng 1 +2\nA [0 0]\nC 0 1\n"
  expected = """
    {scores_header}
    tg 5 1 1 6.250e-02 1/16 6.250e-02 1/16
    tg 4 1 2 6.250e-02 1/16 1.250e-01 1/8
    tg 3 3 5 1.875e-01 3/16 3.125e-01 5/16
    tg 2 3 8 1.875e-01 3/16 5.000e-01 1/2
    tg 1 4 12 2.500e-01 1/4 7.500e-01 3/4
    tg 0 4 16 2.500e-01 1/4 1.000e+00 1/1
    """
  with_tool(() => {
    write_file("m.txt", saved.replace("\n", "\r\n"))
    expect run_command("scores m.txt") == CommandResult { stdout: tabbed(expected) }
  })
}

test "a table that's cut inside its last score is refused" with scenarios {
  with_tool(() => {
    write_file("m.txt", ">m\nA 1 2\nC 0 0\nG 0 0\nT 3 -1")
    expect run_command("scores m.txt")
      == refusal("m.txt:5: the last row has no line end, so the file may be cut short")
  })
}

test "a row that's labeled U is refused" with scenarios {
  with_tool(() => {
    write_file("m.txt", ">m\nA 1\nC 0\nG 0\n{each("U", "u")} 3\n")
    expect run_command("scores m.txt") == refusal("m.txt:5: a row has to begin with A, C, G or T")
  })
}

test "a FASTA file in place of the motifs is refused without printing its sequence" with scenarios {
  with_tool(() => {
    write_file("x.fa", ">chr\n{"ACGT".repeat(1000)}\n")
    expect run_command("scan x.fa s.fa -r 1")
      == refusal("x.fa:2: {"CGTA".repeat(10)}... isn't a whole number of up to 64 bits")
  })
}

// This is an acute accent in Latin-1. By itself, it isn't UTF-8.
const stray_byte: [u8; 1] = [0xb4]

test "a motif file may have a byte that isn't UTF-8 in a comment or a description" with scenarios {
  (before, after) = each(("# 5", " end\n>ya"), (">ya 5", " end"))
  with_tool(() => {
    write_file("x.txt", concat([before, stray_byte, after, ya_motif.trim_prefix(">ya")]))
    outcome = run_command("scores x.txt")
    expect outcome.exit_code == 0 and outcome == run_command("scores m.txt")
  })
}

test "a byte that isn't UTF-8 in a motif's name or row is refused, with its line" with scenarios {
  with_tool(() => {
    write_file("x.txt", concat(["# 5' end\n>m", stray_byte, "\nA 1\nC 1\nG 1\nT 1\n"]))
    expect run_command("scores x.txt") == refusal("x.txt:2: the name isn't printable UTF-8 text")
    write_file("x.txt", concat([">m\nA 1\nC 1 ", stray_byte, "\nG 1\nT 1\n"]))
    expect run_command("scores x.txt") == refusal("x.txt:3: the row isn't UTF-8 text")
  })
}

// Half of the bytes are drawn from beyond ASCII, where few runs of them are UTF-8.
type OddBytes = List<(u8, Bool)> where it.size <= 6

test "any bytes in a motif file are ignored or refused by where they stand, and a refusal has a line" (
  drawn: OddBytes,
  has_cr: Bool,
) with scenarios {
  odd = drawn
    .map(((byte, is_high)) => if is_high { byte | 0x80 } else { byte })
    .filter(byte => byte != '\n')
  is_damage = odd.has(0) or odd.has('\r')
  has_bad_word = odd.words().first() is some(word) and word.utf8() is none
  lines: List<Text> = ["# before", ">m described", "A 1", "# between", "C 2", "G 3", "T 4"]
  line_end = if has_cr { "\r\n" } else { "\n" }
  with_tool(() => {
    write_file("m.txt", lines.join("\n") + "\n")
    sound = run_command("scores m.txt")
    for (at, column, is_free_text) in [
      (0, 1, true),
      (3, 4, true),
      (1, 3, true),
      (1, 1, false),
      (2, 1, false),
      (6, 3, false),
    ] {
      // Bytes that begin with a word of UTF-8 may make a sound name or row.
      if not is_free_text and not has_bad_word { continue }

      var contents = List<u8>()
      for number, line in lines {
        contents.extend(
          if number == at { concat([line[..column], odd, line[column..]]) } else { concat([line]) }
        )
        contents.extend(line_end)
      }

      write_file("m.txt", contents)
      outcome = run_command("scores m.txt")
      if is_free_text and not is_damage {
        expect outcome == sound
      } else {
        expect outcome.exit_code == 1 and outcome.stdout == ""
        expect outcome.stderr.starts_with("motifcut: m.txt:{at + 1}: ")
      }
    }
  })
}

test "sequences that can't be used are refused" with scenarios {
  with_tool(() => {
    expect run_command("background s.fa x.fa") == refusal("x.fa: no such file or folder")
    expect run_command("background s.fa -") == refusal("-: there are no sequences")
    expect run_command("background s.fa -", input: ">s\nAC5")
      == refusal("-:2: column 3 isn't a sequence letter")
    expect run_command("background -", input: ">s\nNNN")
      == refusal("the sequences have no A, C, G or T to measure")
    expect run_command("background").exit_code == 2
  })
}

test "sequences are refused if none of their files has a known letter" with scenarios {
  with_tool(() => {
    write_file("n.fa", ">gap\nNN-N\n")
    expect run_command("background n.fa -", input: ">empty\n")
      == refusal("the sequences have no A, C, G or T to measure")
  })
}

test "nothing is printed if the last file is damaged" with scenarios {
  with_tool(() => {
    expect run_command("scan m.txt s.fa - -r 1", input: ">s\nACGT\nAC?")
      == refusal("-:3: column 3 isn't a sequence letter")
  })
}

test "a background file is refused like any FASTA file" with scenarios {
  with_tool(() => {
    command = "scan m.txt s.fa -r 1 -b s.fa -b"
    expect run_command("{command} x.fa") == refusal("x.fa: no such file or folder")
    expect run_command("{command} -") == refusal("-: there are no sequences")
    expect run_command("{command} -", input: ">s\nAC\n>t\nAC5")
      == refusal("-:4: column 3 isn't a sequence letter")
    expect run_command("scan m.txt y.fa -r 1 -b x.fa") == refusal("y.fa: no such file or folder")
  })
}

test "a background file has to begin with a header" with scenarios {
  with_tool(() => {
    write_file("m.txt", tg_motif)
    write_file("a.fa", ">s\nTGTC\n")
    write_file("bare.fa", "\nACGT\n>s\nAC\n")
    expect run_command("cutoffs m.txt -b a.fa -b bare.fa --rate 1/8")
      == refusal("bare.fa:2: expected a header, such as >name")
  })
}

test "a damaged file to scan is reported before a damaged background" with scenarios {
  with_tool(() => {
    write_file("m.txt", tg_motif)
    write_file("bad.fa", ">x\n7\n")
    write_file("a.fa", ">s\nTGTC\n")
    write_file("b.fa", ">s\nAC\nGT5\n")
    expect run_command("tally m.txt -b bad.fa --rate 1/8 a.fa b.fa")
      == refusal("b.fa:3: column 3 isn't a sequence letter")
  })
}

test "a FASTA argument that's only background is refused just as it would be if it were scanned"
    with scenarios {
  input = each("", "ACGT", ">s\nNNN", ">\nA", ">s\n{"A\n".repeat(1000)}5")
  with_tool(() => {
    for names in ["-", "- x.fa"] {
      outcome = run_command("scan m.txt {names} -r 1", input)
      expect outcome.exit_code == 1
      for command in ["background", "scores m.txt", "cutoffs m.txt -r 1"] {
        expect run_command("{command} {names}", input) == outcome
      }
    }
  })
}

test "a bracketed table and a FASTA file need no last line end" with scenarios {
  with_tool(() => {
    write_file("m.txt", ">m\nA [1 2]\nC [0 0]\nG [0 0]\nT [3 -12]")
    write_file("s.fa", ">s\nACGT")
    expect run_command("cutoffs m.txt s.fa --rate 1")
      == CommandResult { stdout: tabbed("{cutoffs_header}\nm -12 16 1.000e+00 1/1") }
  })
}

test "bare CRs are refused, even where they'd pass for one long comment or header" with scenarios {
  with_tool(() => {
    write_file("x.txt", "{ya_motif}\n# from an old Mac\r>next\rA 1\rC 2\rG 3\rT 4\r")
    expect run_command("scores x.txt") == refusal("x.txt:6: lines have to end with LF or CR LF")
    expect run_command("background -", input: ">s\nAC\n>\rACGT\r")
      == refusal("-:3: lines have to end with LF or CR LF")
  })
}

// A crash or a broken download can leave a file at its full size, with zeros for what wasn't
// written.
test "zeros are refused, even where they'd pass for a description or a comment" with scenarios {
  zeros = "\u{0}".repeat(100)
  complaint = "the line has a zero byte, so the file is damaged or isn't plain text"
  with_tool(() => {
    expect run_command("scan m.txt - -r 1", input: ">s\nAC\n>t the seco{zeros}")
      == refusal("-:3: {complaint}")
    write_file("x.txt", "{ya_motif}\n# The next ta{zeros}")
    expect run_command("scores x.txt") == refusal("x.txt:6: {complaint}")
  })
}

type LineEnd = lf | cr_lf | cr

// How one record was saved, before it was joined to the others. Only motif files have comments.
data Style { line_end: LineEnd, has_comment: Bool, has_description: Bool }
type Styles = List<Style> where 1 <= it.size <= 3

fn styled(record: Str, style: Style) -> Text {
  (header, body) = record.cut('\n')
  description = if style.has_description { " and what it's for" } else { "" }
  comment = if style.has_comment { "# Here's another.\n" } else { "" }
  line_end = match style.line_end {
    :lf => "\n"
    :cr_lf => "\r\n"
    :cr => "\r"
  }

  "{comment}{header}{description}\n{body else panic("a record has a header")}".replace(
    "\n",
    line_end,
  )
}

// Zeros overwrite `size` bytes, or as many as there are.
data Hole { start: u8, size: u8 }

fn with_hole(text: Str, hole: Hole?) -> List<u8> {
  var bytes = copy text.bytes
  if hole is some(Hole { start, size }) {
    from = Int(start) % bytes.size
    for at in from..min(from + size, bytes.size) { bytes[at] = 0 }
  }

  bytes
}

test "a file is either refused or read in full, whatever its line ends and wherever it has zeros" (
  styles: Styles,
  hole: Hole?,
) with scenarios {
  var tables = List<model.Table>(), motif_text = ""
  var file = model.File { name: "s.fa", sequences: [] }, sequence_text = ""
  for at, style in styles {
    motif = model.Table { name: "m{at}", columns: [[1, 0, at, 0]] }
    motif_text.add(styled(table_text(motif), style))
    tables.push(motif)
    sequence_text.add(styled(">s{at}\nACN\nT\n", Style { ..style, has_comment: false }))
    file.sequences.push("ACNT")
  }

  is_sound = hole is none and styles.all(style => style.line_end != :cr)
  (name, text) = each(("m.txt", copy motif_text), ("s.fa", copy sequence_text))
  with_tool(() => {
    write_file("m.txt", tables.map(motif => table_text(motif)).join(""))
    write_file("s.fa", fasta_text(file))
    write_file("{name}", with_hole(text, hole))

    outcome = run_command("scan m.txt s.fa --rate 1")
    is_refused = outcome.exit_code == 1 and outcome.stdout == ""
    if is_sound or not is_refused {
      expect outcome == model.scan(tables, [file], model.measured([file]), 16)
    }
  })
}
