// Which command lines are refused, and that no file is read for those.
import server/scenarios { CommandResult, run_command, write_file }
import ../main {
  follows_background, misuse, named_twice, scan_header, tabbed, tally_header, tg_motif,
  tg_only_motif, with_tool,
}

test "a missing or impossible rate is refused" with scenarios {
  with_tool(() => {
    outcome = run_command("cutoffs m.txt s.fa {each("", "--rate 2", "--rate -0.1", "--rate low")}")
    expect outcome.exit_code == 2 and outcome.stdout == "" and outcome.stderr.contains("--rate")
  })
}

test "only scan takes --best, which has no value" with scenarios {
  with_tool(() => {
    for command in [
      "background s.fa",
      "scores m.txt",
      "cutoffs m.txt --gc 0.5 --rate 1/8",
      "tally m.txt s.fa --rate 1/8",
    ] {
      expect run_command("{command} --best") == misuse("unknown option --best")
    }

    expect run_command("scan m.txt s.fa -r 1 --best=1") == misuse("--best doesn't take a value")
  })
}

test "scan always needs a FASTA argument, and cutoffs does if there's no other background"
    with scenarios {
  with_tool(() => {
    write_file("m.txt", tg_motif)
    for command in [
      "cutoffs m.txt -r 1",
      "cutoffs m.txt --rate 1/8",
      "scan m.txt -r 1",
      "scan m.txt -r 1 --gc 0.4",
    ] {
      expect run_command(command)
        == misuse("too few arguments for MOTIFS FASTA...: expected at least 2")
    }
  })
}

test "with a chosen background, scores and cutoffs refuse a FASTA argument" with scenarios {
  choice = each("--gc 0.4", "-b s.fa", "-b a.fa")
  with_tool(() => {
    write_file("m.txt", tg_motif)
    write_file("a.fa", ">s\nTGCA\n")
    for command in ["scores", "cutoffs -r 1"] {
      expect run_command("{command} m.txt a.fa {choice}")
        == misuse("a FASTA argument would be ignored, since you chose a background")
    }
  })
}

test "only one kind of background may be chosen" with scenarios {
  with_tool(() => {
    for command in ["scores m.txt", "cutoffs m.txt -r 1", "scan m.txt s.fa -r 1"] {
      expect run_command("{command} --gc 0.4 -b s.fa")
        == misuse("--background and --gc can't both be given")
    }
  })
}

test "a FASTA file that's named twice is refused, before any file is read" with scenarios {
  with_tool(() => {
    write_file("m.txt", tg_only_motif)
    write_file("a.fa", ">a\nTG\n")
    write_file("b.fa", ">b\nCA\n")
    expect run_command("scan m.txt a.fa b.fa a.fa --rate 1/16") == named_twice("a.fa")

    for command in ["background", "scores x.txt", "cutoffs x.txt -r 1", "scan x.txt -r 1"] {
      expect run_command("{command} - missing.fa -", input: ">s\nACGT\n") == named_twice("-")
      expect run_command("{command} a.fa b.fa b.fa a.fa") == named_twice("b.fa")
      expect run_command("{command} 'a b\t.fa' 'a b\t.fa'") == named_twice("a b\u{fffd}.fa")
    }
  })
}

test "a name that's repeated in one role is refused, looking at the scanned files first"
    with scenarios {
  with_tool(() => {
    expect run_command("scan x.txt -r 1 -b b.fa -b b.fa a.fa a.fa") == named_twice("a.fa")
    expect run_command("scan x.txt -r 1 a.fa a.fa --gc 0.4") == named_twice("a.fa")
    for command in ["scores x.txt", "cutoffs x.txt -r 1", "scan x.txt - -r 1"] {
      expect run_command("{command} -b a.fa -b - --background - -b a.fa") == named_twice("-")
    }
  })
}

test "names that are spelled differently are separate files, even if they print alike"
    with scenarios {
  with_tool(() => {
    for name in ["a.fa", "A.fa", "a\t.fa", "a\u{1}.fa"] { write_file(name, ">s\nG\n") }
    for names in ["a.fa ./a.fa", "a.fa A.fa", "'a\t.fa' 'a\u{1}.fa'"] {
      expect run_command("background {names}").stdout.contains(tabbed("G 2 5.000e-01 1/2"))
    }
  })
}

test "a FASTA argument directly after a background file is refused, before any file is read"
    with scenarios {
  with_tool(() => {
    write_file("m.txt", tg_motif)
    write_file("a.fa", ">s\nTGTC\n")
    write_file("c1.fa", ">c1\nACGT\n")
    write_file("c2.fa", ">c2\nAATT\n")
    expect run_command("scan m.txt a.fa -b c1.fa c2.fa --rate 1/8") == follows_background("c2.fa")
    expect run_command("tally m.txt --background missing.fa - --rate 1/8", input: ">s\nTG\n")
      == follows_background("-")
    expect run_command("scan x.txt -r 1 -b - 'a b\t.fa' -b c1.fa c2.fa")
      == follows_background("a b\u{fffd}.fa")
    expect run_command("scan x.txt -r 1 -b c1.fa x.txt") == follows_background("x.txt")
    expect run_command("cutoffs x.txt -r 1 -b c1.fa c2.fa")
      == misuse("a FASTA argument would be ignored, since you chose a background")
  })
}

test "the motifs, an option or -- may follow a background file, and anything may follow one word"
    with scenarios {
  matches = """
    {scan_header}
    tg a.fa s 1 2 + TG 5 4.688e-02 3/64
    tg a.fa s 3 4 + TC 4 9.375e-02 3/32
    """
  counts = """
    {tally_header}
    tg a.fa 4 1 1 3 0 2 5.625e-01 9/16 3.556e+00
    tg c1.fa 4 1 0 3 0 0 5.625e-01 9/16 0.000e+00
    """
  with_tool(() => {
    write_file("m.txt", tg_motif)
    write_file("a.fa", ">s\nTGTC\n")
    for name in ["c1.fa", "-b"] { write_file(name, ">c1\nACGT\n") }
    write_file("c2.fa", ">c2\nAATT\n")
    outcome = run_command("scan -b c1.fa -b c2.fa m.txt a.fa --rate 1/8")
    expect outcome.exit_code == 0 and outcome.stdout == tabbed(matches)
    expect run_command("tally m.txt --rate 1/8 --background=c1.fa a.fa -b c2.fa -- c1.fa")
      == CommandResult { stdout: tabbed(counts) }

    // After --, even -b is a file to scan.
    expect run_command("tally -r 1 -- m.txt -b c1.fa c2.fa").exit_code == 0
  })
}

// A part of a command line. An option's value is written straight after its `start`.
table Piece         | start: Str = "" {
  operand           | _
  short_background  | "-b "
  long_background   | "--background "
  joined_background | "-b"
  equals_background | "--background="
  short_rate        | "-r "
  long_rate         | "--rate "
  equals_rate       | "--rate="
  best              | "--best"
  end_of_options    | "--"
}

type Pieces = List<(Piece, Bool)> where it.size <= 6

test "in any order of arguments, a FASTA file is refused just if it follows a background file" (
  drawn: Pieces,
  dash_at: u8,
) with scenarios {
  // Operands come up most, and there are always motifs and a file to scan.
  var pieces = drawn.flat_map(((piece, has_operand)) => {
    if has_operand { [piece, Piece.operand] } else { [piece] }
  })

  while pieces.count(piece => piece == :operand) < 2 { pieces.push(:operand) }

  var line = "", options = "", operands = List<Text>(), refused: Text? = none
  var has_ended = false, is_after_background = false
  for at, piece in pieces {
    name: Text = if at == dash_at % 8 { "-" } else { "f{at}.fa" }
    if piece == :operand or has_ended {
      if is_after_background and not operands.is_empty() and refused is none { refused = name }
      operand: Text = if operands.is_empty() { "m.txt" } else { name }
      line.add(" {operand}")
      operands.push(operand)
    } else {
      value: Text = match piece {
        :short_background | :long_background | :joined_background | :equals_background => name
        :short_rate | :long_rate | :equals_rate => "1/2"
        :operand | :best | :end_of_options => ""
      }

      line.add(" {piece.start}{value}")
      has_ended = piece == :end_of_options
      if not has_ended { options.add(" {piece.start}{value}") }
    }

    is_after_background = not has_ended and piece is :short_background | :long_background
  }

  input = ">in\nTAGC\n"
  with_tool(() => {
    for at in 0..pieces.size { write_file("f{at}.fa", ">s\nTAG{"C".repeat(at)}\n") }
    for command in if pieces.has(:best) { ["scan"] } else { ["scan", "tally"] } {
      outcome = run_command("{command} --rate=1{line}", input)
      if refused is some(name) {
        expect outcome == follows_background(name)
      } else {
        expect outcome.exit_code == 0
        expect outcome == run_command("{command} {operands.join(" ")} --rate=1{options}", input)
      }
    }
  })
}
