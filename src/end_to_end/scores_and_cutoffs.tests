// The tables that `scores` and `cutoffs` print.
import server/scenarios { CommandResult, run_command, write_file }
import ../main { cutoffs_header, scores_header, tabbed, tg_motif, with_several_inputs, with_tool }

test "each attainable score is listed with its words and its chance" with scenarios {
  expected = """
    {scores_header}
    ya 4 1 1 1.650e-01 169/1024 1.650e-01 169/1024
    ya 3 2 3 7.617e-02 39/512 2.412e-01 247/1024
    ya 2 1 4 8.789e-03 9/1024 2.500e-01 1/4
    ya 0 4 8 4.063e-01 13/32 6.563e-01 21/32
    ya -1 4 12 9.375e-02 3/32 7.500e-01 3/4
    ya -4 4 16 2.500e-01 1/4 1.000e+00 1/1
    """
  with_tool(() => {
    expect run_command("scores m.txt s.fa") == CommandResult { stdout: tabbed(expected) }
  })
}

test "without sequences, every letter is as likely as any other" with scenarios {
  with_tool(() => {
    expect run_command("scores m.txt").stdout
      .contains(tabbed("ya 3 2 3 1.250e-01 1/8 1.875e-01 3/16"))
  })
}

test "a score is listed even if the sequences lack its letters" with scenarios {
  expected = """
    {scores_header}
    tg 5 1 1 0.000e+00 0/1 0.000e+00 0/1
    tg 4 1 2 0.000e+00 0/1 0.000e+00 0/1
    tg 3 3 5 5.000e-01 1/2 5.000e-01 1/2
    tg 2 3 8 0.000e+00 0/1 5.000e-01 1/2
    tg 1 4 12 0.000e+00 0/1 5.000e-01 1/2
    tg 0 4 16 5.000e-01 1/2 1.000e+00 1/1
    """
  with_tool(() => {
    write_file("m.txt", tg_motif)
    write_file("at.fa", ">w\nAATN\n")
    expect run_command("scores m.txt at.fa") == CommandResult { stdout: tabbed(expected) }
  })
}

test "each motif has its own scores, under the background of all the files" with scenarios {
  expected = """
    {scores_header}
    ya 4 1 1 1.198e-01 81/676 1.198e-01 81/676
    ya 3 2 3 1.065e-01 18/169 2.263e-01 153/676
    ya 2 1 4 2.367e-02 4/169 2.500e-01 1/4
    ya 0 4 8 3.462e-01 9/26 5.962e-01 31/52
    ya -1 4 12 1.538e-01 2/13 7.500e-01 3/4
    ya -4 4 16 2.500e-01 1/4 1.000e+00 1/1
    aac 4 1 1 1.843e-02 81/4394 1.843e-02 81/4394
    aac 3 6 7 1.362e-01 1197/8788 1.546e-01 1359/8788
    aac 2 12 19 2.263e-01 153/676 3.810e-01 837/2197
    aac 1 18 37 2.573e-01 2261/8788 6.383e-01 5609/8788
    aac 0 27 64 3.617e-01 3179/8788 1.000e+00 1/1
    flat 5 4 4 1.000e+00 1/1 1.000e+00 1/1
    """
  with_several_inputs(() => {
    expect run_command("scores m.txt s.fa r.fa") == CommandResult { stdout: tabbed(expected) }
  })
}

test "the cutoff follows the measured background" with scenarios {
  with_tool(() => {
    expect run_command("cutoffs m.txt s.fa --rate 0.245")
      == CommandResult { stdout: tabbed("{cutoffs_header}\nya 3 3 2.412e-01 247/1024") }
  })
}

test "the command says when no score meets the rate" with scenarios {
  with_tool(() => {
    expect run_command("cutoffs m.txt s.fa --rate 0.1") == CommandResult {
      stdout: tabbed("{cutoffs_header}\nya none NA NA NA"),
      stderr: "ya: no score meets the rate: the highest, 4, has tail chance 1.650e-01\n",
    }
  })
}

test "each motif has its own cutoff, under the background of all the files" with scenarios {
  expected = """
    {cutoffs_header}
    ya 4 1 1.198e-01 81/676
    aac 3 7 1.546e-01 1359/8788
    flat none NA NA NA
    """
  with_several_inputs(() => {
    expect run_command("cutoffs m.txt s.fa r.fa -r 0.2") == CommandResult {
      stdout: tabbed(expected),
      stderr: "flat: no score meets the rate: the highest, 5, has tail chance 1.000e+00\n",
    }
  })
}
