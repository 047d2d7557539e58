// The rows that `scan --best` prints.
import server/scenarios { write_file }
import ../main { cg_motif, expect_best, flat_motif, tg_motif, with_tool }

test "the best match may be anywhere, on either strand, and a sequence may have none"
    with scenarios {
  rows = """
    tg a.fa first 1 2 + TG 5 6.250e-02 1/16
    tg a.fa last 4 5 + TG 5 6.250e-02 1/16
    tg a.fa back 4 5 - TG 5 6.250e-02 1/16
    """
  with_tool(() => {
    write_file("m.txt", tg_motif)
    write_file("a.fa", ">first\nTGTCTT\n>last\nTTCTG\n>back\nTCNCA\n>nothing\nCCCC\n")
    expect_best("m.txt a.fa --gc 0.5 --rate 1/4", rows)
  })
}

test "all the matches that tie for best are printed, in their usual order" with scenarios {
  rows = """
    tg a.fa s 6 7 - TG 5 6.250e-02 1/16
    tg a.fa s 8 9 + TG 5 6.250e-02 1/16
    cg a.fa s 11 12 + CG 4 6.250e-02 1/16
    cg a.fa s 11 12 - CG 4 6.250e-02 1/16
    """
  with_tool(() => {
    write_file("m.txt", tg_motif + cg_motif)
    write_file("a.fa", ">s\nTCTCNCATGTCG\n")
    expect_best("m.txt a.fa --gc 0.5 --rate 1/2", rows)
  })
}

test "a palindrome that's best has a row for each strand" with scenarios {
  rows = """
    tg a.fa s 1 2 + TG 5 6.250e-02 1/16
    tg a.fa s 5 6 - TG 5 6.250e-02 1/16
    cg a.fa s 8 9 + CG 4 6.250e-02 1/16
    cg a.fa s 8 9 - CG 4 6.250e-02 1/16
    """
  with_tool(() => {
    write_file("m.txt", tg_motif + cg_motif)
    write_file("a.fa", ">s\nTGTCCATCG\n")
    expect_best("m.txt a.fa --gc 0.5 --rate 1/2", rows)
  })
}

test "best matches are all found, however many blocks of windows come before or between them"
    with scenarios {
  before = each(0, 65_535, 65_536)
  apart = each(65_535, 65_536, 131_073)
  rows = """
    tg - s {before + 1} {before + 2} + TG 5 6.250e-02 1/16
    tg - s {before + apart + 1} {before + apart + 2} - TG 5 6.250e-02 1/16
    """

  // The weaker matches, TC, are in the first block and the last.
  start: Text = if before == 0 { "" } else { "TC" + "N".repeat(before - 2) }
  letters = "{start}TG{"N".repeat(apart - 2)}CA{"N".repeat(65_536)}TC"
  with_tool(() => {
    write_file("m.txt", tg_motif)
    expect_best("m.txt - --gc 0.5 --rate 1/8", rows, input: ">s\n{letters}\n")
  })
}

test "sequences that share a name each have their own best match" with scenarios {
  rows = """
    tg a.fa s 1 2 + TG 5 6.250e-02 1/16
    tg a.fa s 1 2 + TC 4 1.250e-01 1/8
    tg b.fa s 1 2 - TC 4 1.250e-01 1/8
    """
  with_tool(() => {
    write_file("m.txt", tg_motif)
    write_file("a.fa", ">s\nTGTC\n>s\nTC\n")
    write_file("b.fa", ">s\nGA\n")
    expect_best("m.txt a.fa b.fa --gc 0.5 --rate 1/8", rows)
  })
}

test "each motif has its own best match, unless it has no cutoff" with scenarios {
  rows = """
    tg a.fa s 4 5 + TG 5 6.250e-02 1/16
    aac a.fa s 6 8 + AAC 7 1.563e-02 1/64
    """
  with_tool(() => {
    write_file("m.txt", tg_motif + flat_motif + ">aac\nA 4 2 0\nC 0 0 1\nG 0 0 0\nT 0 0 0\n")
    write_file("a.fa", ">s\nAAGTGAAC\nGC\n")
    expect_best("m.txt a.fa --rate 1/8", rows)
  })
}

test "at a rate of 1, a sequence has a best match if any of its windows is scored" with scenarios {
  with_tool(() => {
    write_file("m.txt", ">neg\nA -1 -8\nC -2 -16\nG -3 -24\nT -4 -32\n")
    write_file("a.fa", ">s\nCTCG\n>gap\nANA\n>short\nA\n>empty\n")
    expect_best("m.txt a.fa --gc 0.5 --rate 1", "neg a.fa s 2 3 - GA -11 1.875e-01 3/16")
  })
}

test "the best match is found in standard input that's also measured" with scenarios {
  with_tool(() => {
    write_file("m.txt", tg_motif)
    write_file("g.fa", ">g\nCCGG\n")
    row = "tg - r 5 6 + TG 5 6.000e-02 3/50"
    expect_best("m.txt - -b - -b g.fa --rate 1/8", row, input: ">r\nucuaug\n")
  })
}
