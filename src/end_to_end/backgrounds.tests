// The `background` command, and how the others measure a background or are given one.
import server/scenarios { CommandResult, run_command, write_file }
import ../main {
  cg_motif, cutoffs_header, flat_motif, misuse, refusal, scan_header, sequences, tabbed, tg_motif,
  with_tool,
}

test "the background counts both strands, and leaves out unknown letters" with scenarios {
  expected = """
    letter count frequency exact_frequency
    A 6 4.063e-01 13/32
    C 2 9.375e-02 3/32
    G 1 9.375e-02 3/32
    T 7 4.063e-01 13/32
    unknown 1 NA NA
    """
  with_tool(() => {
    expect run_command("background s.fa") == CommandResult { stdout: tabbed(expected) }
    expect run_command("background -", input: sequences.replace("\n", "\r\n"))
      == CommandResult { stdout: tabbed(expected) }
  })
}

test "several files have one background" with scenarios {
  with_tool(() => {
    expect run_command("background s.fa -", input: ">s\nGGGGGGGGGG").stdout
      .contains(tabbed("G 11 2.500e-01 1/4"))
  })
}

test "the background counts U as T, and counts a file's copy too" with scenarios {
  expected = """
    letter count frequency exact_frequency
    A 2 3.333e-01 1/3
    C 2 1.667e-01 1/6
    G 2 1.667e-01 1/6
    T 6 3.333e-01 1/3
    unknown 6 NA NA
    """
  with_tool(() => {
    for name in ["r.fa", "copy.fa"] { write_file(name, ">r\nACGUuT\nNRE\n") }
    expect run_command("background r.fa copy.fa") == CommandResult { stdout: tabbed(expected) }
  })
}

test "all of a long file is counted, in every role" with scenarios {
  expected = """
    letter count frequency exact_frequency
    A 1000 4.163e-01 500/1201
    C 200 8.368e-02 201/2402
    G 1 8.368e-02 201/2402
    T 0 4.163e-01 500/1201
    unknown 1 NA NA
    """
  with_tool(() => {
    write_file("long.fa", ">s\n{"A\n".repeat(1000)}{"C\n".repeat(200)}>t\nGN\n")
    expect run_command("background long.fa") == CommandResult { stdout: tabbed(expected) }

    for (measured, given) in [
      ("scores m.txt long.fa", "scores m.txt"),
      ("scores m.txt -b long.fa", "scores m.txt"),
      ("cutoffs m.txt long.fa -r 1/4", "cutoffs m.txt -r 1/4"),
      ("scan m.txt s.fa -r 1/4 -b long.fa", "scan m.txt s.fa -r 1/4"),
      ("tally m.txt long.fa -r 1/4", "tally m.txt long.fa -r 1/4"),
      ("tally m.txt long.fa -r 1/4 -b long.fa", "tally m.txt long.fa -r 1/4"),
    ] {
      outcome = run_command(measured)
      expect outcome.exit_code == 0 and outcome == run_command("{given} --gc 201/1201")
    }
  })
}

test "a file of only unknown letters is scanned, if another has a known one" with scenarios {
  with_tool(() => {
    outcome = run_command("scan m.txt - s.fa -r 0.245", input: ">gap\nNNN")
    expect outcome.exit_code == 0
    expect outcome.stderr.ends_with("ya: matches 6, windows scored 13, windows skipped 4\n")
  })
}

test "a share of C and G is a background, however it's written" with scenarios {
  share = each("0.4", "2/5", "4e-1", "0.400000000000000000000000")
  expected = """
    {cutoffs_header}
    tg 4 2 1.200e-01 3/25
    cg 4 1 4.000e-02 1/25
    flat none NA NA NA
    """
  with_tool(() => {
    write_file("m.txt", tg_motif + cg_motif + flat_motif)
    expect run_command("cutoffs m.txt --gc {share} --rate 0.12") == CommandResult {
      stdout: tabbed(expected),
      stderr: "flat: no score meets the rate: the highest, 1, has tail chance 7.000e-01\n",
    }
  })
}

test "a share is above 0 and below 1, and its denominator is at most 10^15" with scenarios {
  complaint = "has to be above 0 and below 1, such as 0.41, with a denominator of at most 10^15"
  with_tool(() => {
    write_file("m.txt", ">c\nA 0\nC 1\nG 0\nT 0\n")
    for share in ["1e-15", "3/3000000000000000"] {
      expect run_command("scores m.txt --gc {share}").stdout
        .contains(tabbed("c 1 1 1 5.000e-16 1/2000000000000000 5.000e-16 1/2000000000000000"))
    }

    expect run_command("scores m.txt --gc 0.999999999999999").stdout
      .contains("\t999999999999999/2000000000000000\n")

    for share in ["0", "0/7", "1", "7/7", "1.5", "-0.4", "40%", "1/1000000000000001", "1e-9999"] {
      expect run_command("scores m.txt --gc {share}") == misuse("--gc {complaint}")
    }
  })
}

test "the background files are measured together, and the scanned file isn't" with scenarios {
  expected = """
    {scan_header}
    tg a.fa s 1 2 + TG 5 4.321e-02 7/162
    tg a.fa s 3 4 + TC 4 8.642e-02 7/81
    """
  with_tool(() => {
    write_file("m.txt", tg_motif)
    write_file("a.fa", ">s\nTGTCNTT\n")
    write_file("b1.fa", ">x\nGGCN\n")
    write_file("b2.fa", ">y\ncugcA\nG\n")
    outcome = run_command("scan m.txt a.fa --background b1.fa -b b2.fa --rate 1/8")
    expect outcome.exit_code == 0 and outcome.stdout == tabbed(expected)
  })
}

test "a letter has a chance if its complement is in any background file" with scenarios {
  with_tool(() => {
    write_file("b.fa", ">b\nA")
    expect run_command("scores m.txt -b b.fa -b -", input: ">g\nG") == run_command("scores m.txt")
  })
}

test "a background that gives some letter no chance is refused" with scenarios {
  letters = each("AATTN", "cg", "NNN", "")
  with_tool(() => {
    write_file("m.txt", tg_motif)
    write_file("a.fa", ">s\nTGCA\n")
    write_file("at.fa", ">x\n{letters}\n")
    for command in ["scores m.txt", "scan m.txt a.fa --rate 1/8", "scan m.txt at.fa -r 1"] {
      expect run_command("{command} -b at.fa")
        == refusal("the background gives some letter no chance")
    }
  })
}

test "a background file isn't taken for a scanned one whose name prints alike" with scenarios {
  with_tool(() => {
    write_file("a\t.fa", ">s\nTAAG\n")
    write_file("a\u{1}.fa", ">s\nAG\n")
    expect run_command("scan m.txt 'a\t.fa' -r 1 -b 'a\u{1}.fa'")
      == run_command("scan m.txt 'a\t.fa' -r 1 --gc 0.5")
  })
}

test "with a chosen background, the scanned files needn't have a known letter" with scenarios {
  totals = """
    ya: cutoff 4, with tail chance 6.250e-02
    ya: matches 0, windows scored 0, windows skipped 2

    """
  with_tool(() => {
    expect run_command("scan m.txt - -r 0.1 --gc 0.5", input: ">gap\nNNN")
      == CommandResult { stdout: tabbed(scan_header), stderr: totals }
    expect run_command("scan m.txt - -r 0.1 --gc 0.5") == refusal("-: there are no sequences")
  })
}
