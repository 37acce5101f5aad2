// The command line, and its help.
import server/scenarios { run_command }
import ../main { beam_example, refusal, with_files }

test "without --site, there's exactly one sample" with scenarios {
  with_files(beam_example, () => {
    expect run_command("beam splinter master")
      == refusal("too many arguments for SAMPLE MASTER: expected 2 (see --help)")
    expect run_command(each("", "beam", "--site master"))
      == refusal("too few arguments for SAMPLE MASTER: expected 2 (see --help)")
  })
}

test "the defaults are those in README.md" with scenarios {
  with_files(beam_example, () => {
    help = run_command("--help")
    expect help.exit_code == 0
    for (option, value) in [("--edits", 2), ("--min-overlap", 30), ("--top", 3), ("--width", 60)] {
      expect help.stdout.lines()
        .any(line => line.contains(option) and line.ends_with("({value} by default)"))
    }
  })
}

test "the help mentions ranges" with scenarios {
  with_files(beam_example, () => {
    expect run_command("--help").stdout.contains("a range of its ring numbers")
  })
}
