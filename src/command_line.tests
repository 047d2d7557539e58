import server/scenarios { run_command }
import ./main { with_tool }

test "takes_value knows every option that --help shows" with scenarios {
  command = each("background", "scores", "cutoffs", "scan", "tally")
  with_tool(() => {
    help = run_command("{command} --help").stdout
    options = help.lines().filter(line => line.starts_with("  -"))
    expect not options.is_empty()

    // A line is like "  -r, --rate RATE  the tolerable chance", or "  --best  print only".
    for line in options {
      usage = line.trim().cut_text("  ").0.replace(",", "")
      has_value = usage.words().any(word => not word.starts_with("-"))
      for name in usage.words().filter(word => word.starts_with("-")) {
        expect takes_value(name) == has_value
      }
    }
  })
}
