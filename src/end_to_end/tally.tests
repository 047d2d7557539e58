// The table that `tally` prints.
import server/scenarios { CommandResult, run_command, write_file }
import ../main { cg_motif, flat_motif, named_twice, tabbed, tally_header, tg_motif, with_tool }

test "a tally has a row for each motif and file, even with no cutoff" with scenarios {
  expected = """
    {tally_header}
    cg p.fa 4 4 2 6 2 6 7.500e-01 3/4 8.000e+00
    cg c.fa 4 1 0 5 0 0 6.250e-01 5/8 0.000e+00
    flat p.fa none 4 0 10 1 0 NA NA NA
    flat c.fa none 1 0 6 0 0 NA NA NA
    """
  with_tool(() => {
    write_file("m.txt", cg_motif + flat_motif)
    write_file("p.fa", ">s\nACGCGT\n>s\nCGNA\n>empty\n>short\nT\n")
    write_file("c.fa", ">c\nAATTGC\n")
    expect run_command("tally m.txt p.fa c.fa --rate 1/10") == CommandResult {
      stdout: tabbed(expected),
      stderr: "flat: no score meets the rate: the highest, 1, has tail chance 7.500e-01\n",
    }
  })
}

test "chance may give more than one match, or none, and then there's no ratio" with scenarios {
  expected = """
    {tally_header}
    cg p.fa 2 1 1 16 0 2 1.400e+01 14/1 1.429e-01
    cg n.fa 2 1 0 0 3 0 0.000e+00 0/1 NA
    """
  with_tool(() => {
    write_file("m.txt", cg_motif)
    write_file("p.fa", ">s\nAAAAAAAAAAAAAAACG\n")
    write_file("n.fa", ">gap\nNNNN\n")
    expect run_command("tally m.txt p.fa n.fa --gc 1/2 --rate 1/2")
      == CommandResult { stdout: tabbed(expected) }

    // With no C or G in the sequences, the cutoff has no chance.
    expect run_command("tally m.txt - --rate 0", input: ">s\nAAT")
      == CommandResult { stdout: tabbed("{tally_header}\ncg - 2 1 0 2 0 0 0.000e+00 0/1 NA") }
  })
}

test "standard input may be both tallied and measured" with scenarios {
  with_tool(() => {
    write_file("m.txt", tg_motif)
    write_file("g.fa", ">g\nCCGG\n")
    expect run_command("tally m.txt - -b - -b g.fa --rate 1/8", input: ">s\nUGUA\n")
      == CommandResult {
        stdout: tabbed("{tally_header}\ntg - 4 1 1 3 0 1 7.031e-01 45/64 1.422e+00"),
      }
  })
}

test "tally refuses what scan does" with scenarios {
  with_tool(() => {
    write_file("a.fa", ">s\nTGCA\n")
    write_file("n.fa", ">s\nNNN\n")
    expect run_command("tally m.txt a.fa -b missing.fa -b a.fa -b missing.fa --rate 1/8")
      == named_twice("missing.fa")

    for arguments in [
      "m.txt -r 1 --gc 0.4",
      "m.txt a.fa",
      "m.txt a.fa a.fa -r 1",
      "m.txt a.fa -r 1 --gc 0.4 -b a.fa",
      "m.txt a.fa -r 1 --gc 1",
      "a.fa a.fa -r 1",
      "m.txt a.fa m.txt -r 1",
      "m.txt n.fa -r 1",
      "m.txt a.fa -r 1 -b n.fa",
    ] {
      outcome = run_command("tally {arguments}")
      expect outcome.exit_code != 0 and outcome == run_command("scan {arguments}")
    }
  })
}
