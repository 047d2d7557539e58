// The table and the totals that `scan` prints.
import server/scenarios { CommandResult, run_command, write_file }
import ../main {
  expect_best, scan_header, tabbed, tg_motif, tg_only_motif, with_several_inputs, with_tool,
}

test "matches are printed with their tail chances, and windows are counted" with scenarios {
  expected = """
    {scan_header}
    ya s.fa one 2 3 + TA 4 1.650e-01 169/1024
    ya s.fa one 2 3 - TA 4 1.650e-01 169/1024
    ya s.fa one 8 9 + TA 4 1.650e-01 169/1024
    ya s.fa one 8 9 - TA 4 1.650e-01 169/1024
    ya s.fa two 5 6 + TA 4 1.650e-01 169/1024
    ya s.fa two 5 6 - TA 4 1.650e-01 169/1024
    """
  totals = """
    ya: cutoff 3, with tail chance 2.412e-01
    ya: matches 6, windows scored 13, windows skipped 2

    """
  with_tool(() => {
    expect run_command("scan m.txt s.fa -r 0.245")
      == CommandResult { stdout: tabbed(expected), stderr: totals }
  })
}

test "a motif with no cutoff has no matches, and its windows are still counted" with scenarios {
  totals = """
    ya: no score meets the rate: the highest, 4, has tail chance 1.650e-01
    ya: matches 0, windows scored 13, windows skipped 2

    """
  with_tool(() => {
    expect run_command("scan m.txt s.fa -r 0.1")
      == CommandResult { stdout: tabbed(scan_header), stderr: totals }
  })
}

test "RNA is scanned on both strands and printed with T, and its name is left alone"
    with scenarios {
  expected = """
    {scan_header}
    tg_only - UTRu 1 2 + TG 5 6.250e-02 1/16
    tg_only - UTRu 3 4 - TG 5 6.250e-02 1/16
    tg_only - UTRu 6 7 + TG 5 6.250e-02 1/16
    """
  totals = """
    tg_only: cutoff 5, with tail chance 6.250e-02
    tg_only: matches 3, windows scored 4, windows skipped 2

    """
  with_tool(() => {
    write_file("m.txt", tg_only_motif)
    expect run_command("scan m.txt - --rate 1/16", input: ">UTRu\nUGcaNug\n")
      == CommandResult { stdout: tabbed(expected), stderr: totals }
  })
}

test "a gap splits a site and counts in its place, and the last rate given counts" with scenarios {
  expected = """
    {scan_header}
    tg - shifted 3 4 + TG 5 6.250e-02 1/16
    tg - shifted 7 8 - TG 5 6.250e-02 1/16
    """
  totals = """
    tg: cutoff 5, with tail chance 6.250e-02
    tg: matches 2, windows scored 2, windows skipped 7

    """
  with_tool(() => {
    write_file("m.txt", tg_motif)
    aligned = ">split\nT-G\n>shifted\n--TG*.CA\n"
    expect run_command("scan m.txt - --rate 1 --gc 0.5 --rate 1/16", input: aligned)
      == CommandResult { stdout: tabbed(expected), stderr: totals }
  })
}

test "matches come by motif and then file, and each motif has its own tails and totals"
    with scenarios {
  expected = """
    {scan_header}
    ya s.fa one 2 3 + TA 4 1.198e-01 81/676
    ya s.fa one 2 3 - TA 4 1.198e-01 81/676
    ya s.fa one 8 9 + TA 4 1.198e-01 81/676
    ya s.fa one 8 9 - TA 4 1.198e-01 81/676
    ya s.fa two 5 6 + TA 4 1.198e-01 81/676
    ya s.fa two 5 6 - TA 4 1.198e-01 81/676
    aac s.fa one 3 5 + AGC 3 1.546e-01 1359/8788
    aac s.fa two 1 3 + AAT 3 1.546e-01 1359/8788
    aac s.fa two 2 4 - AAT 3 1.546e-01 1359/8788
    aac s.fa two 3 5 - AAA 3 1.546e-01 1359/8788
    aac r.fa one 1 3 - AAC 4 1.843e-02 81/4394
    aac r.fa one 5 7 + AAC 4 1.843e-02 81/4394
    aac r.fa three 2 4 + AGC 3 1.546e-01 1359/8788
    """
  totals = """
    ya: cutoff 4, with tail chance 1.198e-01
    ya: matches 6, windows scored 20, windows skipped 4
    aac: cutoff 3, with tail chance 1.546e-01
    aac: matches 7, windows scored 14, windows skipped 6
    flat: no score meets the rate: the highest, 5, has tail chance 1.000e+00
    flat: matches 0, windows scored 26, windows skipped 2

    """
  with_several_inputs(() => {
    expect run_command("scan m.txt s.fa r.fa -r 0.2")
      == CommandResult { stdout: tabbed(expected), stderr: totals }
  })
}

test "a genome may come as a file for each chromosome" with scenarios {
  expected = """
    {scan_header}
    tg_only chr1.fa chr1 1 2 + TG 5 6.250e-02 1/16
    tg_only chr6.fa chr6 1 2 - TG 5 6.250e-02 1/16
    tg_only chrM.fa chrM 2 3 + TG 5 6.250e-02 1/16
    """
  totals = """
    tg_only: cutoff 5, with tail chance 6.250e-02
    tg_only: matches 3, windows scored 25, windows skipped 1

    """
  chromosomes = List.filled_by(22, at => "chr{at + 1}") + ["chrX", "chrY", "chrM"]
  with_tool(() => {
    write_file("m.txt", tg_only_motif)
    for name in chromosomes {
      letters = match name {
        "chr1" => "TG"
        "chr6" => "CA"
        "chrM" => "NTG"
        else => "AC"
      }

      write_file("{name}.fa", ">{name}\n{letters}\n")
    }

    names = chromosomes.map(name => "{name}.fa").join(" ")
    expect run_command("scan m.txt {names} --rate 1/16")
      == CommandResult { stdout: tabbed(expected), stderr: totals }
  })
}

test "a table whose totals use all of 64 bits gets an answer" with scenarios {
  (most, least) = (Int.max_value(), Int.min_value())
  expected = """
    {scan_header}
    edge - s 1 2 + CG {most} 2.500e-01 1/4
    edge - s 1 2 - CG {most} 2.500e-01 1/4
    edge - s 2 3 + GC {least} 1.000e+00 1/1
    edge - s 2 3 - GC {least} 1.000e+00 1/1
    """
  with_tool(() => {
    write_file("m.txt", ">edge\nA 0 0\nC {most - 1} -1\nG {least + 1} 1\nT 0 0\n")
    expect run_command("scan m.txt - -r 1", input: ">s\nCGC").stdout == tabbed(expected)

    lowest = "edge - s 1 2 + GC {least} 1.000e+00 1/1\nedge - s 1 2 - GC {least} 1.000e+00 1/1"
    expect_best("m.txt - -r 1", lowest, input: ">s\nGC")
  })
}
