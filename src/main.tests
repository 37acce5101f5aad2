// These tests run the real main on a simulated machine.
import server/scenarios { CommandResult, read_file, run_command, write_file }

const master: [u8] = embed "../examples/master.txt"
const beam: [u8] = embed "../examples/beam.txt"
const splinter: [u8] = embed "../examples/splinter.txt"

pub const beam_example = [("master", master), ("beam", beam), ("splinter", splinter)]
pub const site_example = embed "../examples/site/"
pub const broken_example = embed "../examples/broken/"
pub const conflict_example = embed "../examples/conflict/"

// Runs `scene` on a machine whose working folder has just these files.
pub fn with_files(files: [(Str, [u8])], scene: fn()) {
  scenarios.run(main, autostart: false, files: files, scene)
}

pub fn text_of(file: Str) -> Text { read_file(file) else panic("no such file") }

pub fn printed(exit_code: u8, lines: Str) -> CommandResult {
  CommandResult { exit_code, stdout: "{lines}\n" }
}

pub fn refusal(message: Str) -> CommandResult {
  CommandResult { exit_code: 2, stderr: "crossdate: {message}\n" }
}

// Dates sample.txt on master.txt, and expects this exit code, and this report above the drawings.
pub fn expect_summary(exit_code: Int, expected: Str) {
  run = run_command("sample.txt master.txt --top 1")
  expect run.exit_code == exit_code and run.stderr == ""
  expect run.stdout.cut_text("\n\nThe sample is above").0 == expected
}

test "the beam is dated, with its missing ring" with scenarios {
  with_files(beam_example, () => {
    run = run_command("beam master")
    expect run.exit_code == 0 and run.stderr == ""
    expect run.stdout.lines()[..8] == [
      "Dated: 1742 to 1821, supposing 1779 missing.",
      "The marks don't pin down rings 1 to 27, so the first year could be off.",
      "The marks don't pin down rings 76 to 79, so the last year could be off.",
      "",
      "Rank  First  Last  Score  Overlap  Supposing",
      "   1   1742  1821    225       79  1779 missing",
      "   2   1800  1878     82       50  -",
      "   3   1849  1927     21        1  -",
    ]
    expect run_command("- master", input: beam) == run
    expect run_command("beam -", input: master) == run
  })
}

test "the beam can't be dated without supposing a missing ring" with scenarios {
  with_files(beam_example, () => {
    run = run_command("beam master --edits 0")
    expect run.exit_code == 1 and run.stdout.starts_with("Undated.\n")
  })
}

test "the splinter is too short, unless the user says otherwise" with scenarios {
  with_files(beam_example, () => {
    run = run_command("splinter master")
    expect run.exit_code == 1
    expect run.stdout.starts_with(
      "Undated.\nShort overlap: the best candidate compares 24 years, and a date needs 30.\n\nRank"
    )
    expect run_command("splinter master --min-overlap 24").stdout
      .starts_with("Dated: 1717 to 1740.")
  })
}

test "a near tie exits with 1, and lists both places" with scenarios {
  with_files(beam_example, () => {
    marks = "  |  ||    | |      |   |||  |     | | |\n"
    row = "{"-".repeat(40)}\n{marks}"
    write_file("twice", "1700 -\n\n{row}\n{row}")
    run = run_command("- twice --top 1", input: row)
    expect run.exit_code == 1
    expect run.stdout.lines()[..6] == [
      "Undated.",
      "Near tie: the best two candidates score 390 and 390.",
      "",
      "Rank  First  Last  Score  Overlap  Supposing",
      "   1   1701  1740    390       40  -",
      "   2   1741  1780    390       40  -",
    ]
  })
}

test "the defaults are those in README.md" with scenarios {
  with_files(beam_example, () => {
    help = run_command("--help")
    expect help.exit_code == 0
    for (option, value) in [("--edits", 2), ("--min-overlap", 30), ("--top", 3), ("--width", 60)] {
      expect help.stdout.lines()
        .any(line => line.contains(option) and line.ends_with("({value} by default)"))
    }
  })
}

test "bad input is refused, and nothing is printed" with scenarios {
  with_files(beam_example, () => {
    expect run_command("lost master") == refusal("lost: no such file or folder")
    expect run_command("- -") == refusal("only one of the strips can come from standard input")
    expect run_command("- master", input: "|\n -")
      == refusal("standard input: line 1, column 1: this stroke is beyond the end of its baseline")
    expect run_command("beam -", input: "---") == refusal(
      "standard input: line 1: a master's first baseline needs its first year, as in 1700 -----"
    )
    expect run_command("beam master --top 0") == refusal("--top: has to be at least 1 (see --help)")
  })
}

test "a comment needn't be UTF-8" with scenarios {
  with_files(beam_example, () => {
    expect run_command("- master", input: concat(["# G", [0xf6], "ttingen\n", beam])).exit_code == 0
  })
}

test "without --site, there's exactly one sample" with scenarios {
  with_files(beam_example, () => {
    expect run_command("beam splinter master")
      == refusal("too many arguments for SAMPLE MASTER: expected 2 (see --help)")
    expect run_command(each("", "beam", "--site master"))
      == refusal("too few arguments for SAMPLE MASTER: expected 2 (see --help)")
  })
}

test "the help mentions ranges" with scenarios {
  with_files(broken_example, () => {
    expect run_command("--help").stdout.contains("a range of its ring numbers")
  })
}

test "a date that the site's own master contradicts is pointed out, and exits with 1"
    with scenarios {
  expected = """
    # north.txt, round 1
    # Dated: 1610 to 1749.
    # The rings before 1700 lie outside the master, so they're only counted.
    # The marks don't pin down rings 1 to 91, so the first year could be off.
    # The marks don't pin down rings 139 to 140, so the last year could be off.
    #
    # Rank  First  Last  Score  Overlap  Supposing
    #    1   1610  1749    241       50  -

    # south.txt, round 1
    # Dated: 1600 to 1759.
    # The rings before 1700 lie outside the master, so they're only counted.
    # The marks don't pin down rings 1 to 101, so the first year could be off.
    # The marks don't pin down rings 155 to 160, so the last year could be off.
    #
    # Rank  First  Last  Score  Overlap  Supposing
    #    1   1600  1759    374       60  -

    # post.txt, round 1
    # Dated: 1714 to 1782, supposing 1743 doubled.
    # Conflict: the new master dates it 1615 to 1684.
    # The marks don't pin down rings 1 to 24, so the first year could be off.
    # The marks don't pin down rings 64 to 70, so the last year could be off.
    #
    # Rank  First  Last  Score  Overlap  Supposing
    #    1   1714  1782    178       68  1743 doubled

    # Samples dated: 3 of 3. Years added: 90.
    1610 +---------+---------+---------+---------+---------+--------- 1669
         |   |  | || |     | | |   |   || | ||  | | ||||  | |    | |
         |   |  |  | |     | |     |   || | ||  | | ||||  | |    |
         |   |     | |     | |     |   || | ||  |    |||
         |   |     |       |           |  | ||  |     |
             |                            | |
             |

    1670 +---------+---------+---------+---------+---------+--------- 1729
             || || |   ||  |   |        |      |    |  | |  |   |  ||
             || || |       |            |      |    |  |        |  ||
             |  ||                      |      |    |           |  ||
             |  |                       |      |                |  ||
                |                       |      |
                                               |

    1730 +---------+---------+---------+---------+---------+--------- 1789
           |      || | |  | | ||||  | |    |      ||| ||    |
                  || |    |     |          |       || ||    |
                   | |    |     |                  || ||
                   |      |     |                     ||
                   |            |                     ||
                                                      ||

    1790 +--------- 1799
          |     |
          |     |
          |
    """
  with_files(conflict_example, () => {
    run = run_command("--site north.txt south.txt post.txt master.txt --top 1")
    expect run == printed(1, expected)
    expect run_command("post.txt -", input: run.stdout).stdout.starts_with("Dated: 1615 to 1684.\n")
  })
}

fn sample_as_master(name: Str, line: Int) -> CommandResult {
  signs = "its strokes stand and its first number is 1"
  refusal(
    "{name}: line {line}: this looks like a sample, since {signs} (hanging strokes would make it a master)"
  )
}

test "a forgotten master is noticed" with scenarios {
  with_files(site_example, () => {
    expect run_command(each("--site north.txt south.txt", "north.txt south.txt"))
      == sample_as_master("south.txt", 8)
    expect run_command("north.txt -", input: text_of("south.txt"))
      == sample_as_master("standard input", 8)
  })
}

test "swapped files are noticed" with scenarios {
  with_files(beam_example, () => {
    expect run_command("master beam") == sample_as_master("beam", 6)
  })
}

test "a master whose strokes hang may start in the year 1" with scenarios {
  years = """
    1 ---------+---------+---------+---------+---------+---------+ 60
                   ||      |     |       |    || |    |   ||   ||
                   ||      |     |             | |    |   ||   |
                           |                   |      |    |   |
                                               |      |        |
                                               |

    61 ---------+---------+-- 82
       | |       || |   ||  |
       | |       |          |
       | |
         |
         |
    """
  expected = """
    Dated: -7 to 92, supposing 63 missing.
    The rings before 1 lie outside the master, so they're only counted.
    The rings after 82 lie outside the master, so they're only counted.
    The marks don't pin down rings 1 to 22, so the first year could be off.
    The marks don't pin down rings 90 to 99, so the last year could be off.

    Rank  First  Last  Score  Overlap  Supposing
       1     -7    92    280       81  63 missing

    The sample is above, with its ring numbers, and the master is below, with its years.
    M missing ring   DD doubled ring   = the same year again   . outside the master

    Candidate 1: -7 to 92
    Missing ring: 63 falls between rings 70 and 71.

                                                        |
            |                |                          |      |
            |               ||      |     |             |      |
       | |  |               ||      |     |             |     ||
       | || |               ||      |     |    |  |    || |   ||
     1 ---------+---------+---------+---------+---------+---------+ 60
    -7 ........---------+---------+---------+---------+---------+-- 52
                            ||      |     |       |    || |    |
                            ||      |     |             | |    |
                                    |                   |      |
                                                        |      |
                                                        |

                                    |      |
                         |          |  |   | |
             | |         |          |  ||  | |
             | |         |      ||  || ||  | |
    61 ---------+M---------+---------+--------- 99
    53 -------+---------+---------+--.......... 92
       ||   || | |       || |   ||  |
       ||   |  | |       |          |
        |   |  | |
            |    |
                 |
    """
  with_files(site_example, () => {
    expect run_command("north.txt - --top 1", input: years) == printed(0, expected)
    site = run_command("--site north.txt -", input: years)
    expect site.stdout.contains("Years added: 0.\n 1 ---")
    expect run_command("north.txt -", input: site.stdout).exit_code == 0
  })
}
