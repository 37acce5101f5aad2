// These tests run the real main on a simulated machine.
import server/scenarios { CommandResult, read_file, run_command, write_file }

const master: [u8] = embed "../examples/master.txt"
const beam: [u8] = embed "../examples/beam.txt"
const splinter: [u8] = embed "../examples/splinter.txt"

pub const beam_example = [("master", master), ("beam", beam), ("splinter", splinter)]
pub const site_example = embed "../examples/site/"
pub const broken_example = embed "../examples/broken/"
pub const conflict_example = embed "../examples/conflict/"

// Runs `scene` on a machine whose working folder has just these files.
pub fn with_files(files: [(Str, [u8])], scene: fn()) {
  scenarios.run(main, autostart: false, files: files, scene)
}

pub fn text_of(file: Str) -> Text { read_file(file) else panic("no such file") }

pub fn refusal(message: Str) -> CommandResult {
  CommandResult { exit_code: 2, stderr: "crossdate: {message}\n" }
}

// Dates sample.txt on master.txt, and expects this exit code, and this report above the drawings.
pub fn expect_summary(exit_code: Int, expected: Str) {
  run = run_command("sample.txt master.txt --top 1")
  expect run.exit_code == exit_code and run.stderr == ""
  expect run.stdout.cut_text("\n\nThe sample is above").0 == expected
}

test "the beam is dated, with its missing ring" with scenarios {
  with_files(beam_example, () => {
    run = run_command("beam master")
    expect run.exit_code == 0 and run.stderr == ""
    expect run.stdout.lines()[..8] == [
      "Dated: 1742 to 1821, supposing 1779 missing.",
      "The marks don't pin down rings 1 to 27, so the first year could be off.",
      "The marks don't pin down rings 76 to 79, so the last year could be off.",
      "",
      "Rank  First  Last  Score  Overlap  Supposing",
      "   1   1742  1821    225       79  1779 missing",
      "   2   1800  1878     82       50  -",
      "   3   1849  1927     21        1  -",
    ]
    expect run_command("- master", input: beam) == run
    expect run_command("beam -", input: master) == run
  })
}

test "the beam can't be dated without supposing a missing ring" with scenarios {
  with_files(beam_example, () => {
    run = run_command("beam master --edits 0")
    expect run.exit_code == 1 and run.stdout.starts_with("Undated.\n")
  })
}

test "the splinter is too short, unless the user says otherwise" with scenarios {
  with_files(beam_example, () => {
    run = run_command("splinter master")
    expect run.exit_code == 1
    expect run.stdout.starts_with(
      "Undated.\nShort overlap: the best candidate compares 24 years, and a date needs 30.\n\nRank"
    )
    expect run_command("splinter master --min-overlap 24").stdout
      .starts_with("Dated: 1717 to 1740.")
  })
}

test "a near tie exits with 1, and lists both places" with scenarios {
  with_files(beam_example, () => {
    marks = "  |  ||    | |      |   |||  |     | | |\n"
    row = "{"-".repeat(40)}\n{marks}"
    write_file("twice", "1700 -\n\n{row}\n{row}")
    run = run_command("- twice --top 1", input: row)
    expect run.exit_code == 1
    expect run.stdout.lines()[..6] == [
      "Undated.",
      "Near tie: the best two candidates score 390 and 390.",
      "",
      "Rank  First  Last  Score  Overlap  Supposing",
      "   1   1701  1740    390       40  -",
      "   2   1741  1780    390       40  -",
    ]
  })
}

test "the defaults are those in README.md" with scenarios {
  with_files(beam_example, () => {
    help = run_command("--help")
    expect help.exit_code == 0
    for (option, value) in [("--edits", 2), ("--min-overlap", 30), ("--top", 3), ("--width", 60)] {
      expect help.stdout.lines()
        .any(line => line.contains(option) and line.ends_with("({value} by default)"))
    }
  })
}

test "without --site, there's exactly one sample" with scenarios {
  with_files(beam_example, () => {
    expect run_command("beam splinter master")
      == refusal("too many arguments for SAMPLE MASTER: expected 2 (see --help)")
    expect run_command(each("", "beam", "--site master"))
      == refusal("too few arguments for SAMPLE MASTER: expected 2 (see --help)")
  })
}

test "the help mentions ranges" with scenarios {
  with_files(broken_example, () => {
    expect run_command("--help").stdout.contains("a range of its ring numbers")
  })
}
