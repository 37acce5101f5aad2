// One sample is dated, or else it's undated for a reason that's given.
import server/scenarios { CommandResult, run_command, write_file }
import ../main { beam_example, text_of, with_files }

const long_runs = embed "verdicts/long_runs/"
const long_runs_output: Str = embed "verdicts/long_runs.out"
const lacks_three_rings = embed "verdicts/lacks_three_rings/"
const lacks_three_rings_output: Str = embed "verdicts/lacks_three_rings.out"
const doubled_at_a_wrap = embed "verdicts/doubled_at_a_wrap/"
const doubled_at_a_wrap_output: Str = embed "verdicts/doubled_at_a_wrap.out"

test "the beam is dated, with its missing ring" with scenarios {
  with_files(beam_example, () => {
    run = run_command("beam master")
    expect run.exit_code == 0 and run.stderr == ""
    expect run.stdout.lines()[..8] == [
      "Dated: 1742 to 1821, supposing 1779 missing.",
      "The marks don't pin down rings 1 to 27, so the first year could be off.",
      "The marks don't pin down rings 76 to 79, so the last year could be off.",
      "",
      "Rank  First  Last  Score  Overlap  Supposing",
      "   1   1742  1821    225       79  1779 missing",
      "   2   1800  1878     82       50  -",
      "   3   1849  1927     21        1  -",
    ]
    expect run_command("- master", input: text_of("beam")) == run
    expect run_command("beam -", input: text_of("master")) == run
  })
}

test "the beam can't be dated without supposing a missing ring" with scenarios {
  with_files(beam_example, () => {
    run = run_command("beam master --edits 0")
    expect run.exit_code == 1 and run.stdout.starts_with("Undated.\n")
  })
}

test "the splinter is too short, unless the user says otherwise" with scenarios {
  with_files(beam_example, () => {
    run = run_command("splinter master")
    expect run.exit_code == 1
    expect run.stdout.starts_with(
      "Undated.\nShort overlap: the best candidate compares 24 years, and a date needs 30.\n\nRank"
    )
    expect run_command("splinter master --min-overlap 24").stdout
      .starts_with("Dated: 1717 to 1740.")
  })
}

test "a near tie exits with 1, and lists both places" with scenarios {
  with_files(beam_example, () => {
    marks = "  |  ||    | |      |   |||  |     | | |\n"
    row = "{"-".repeat(40)}\n{marks}"
    write_file("twice", "1700 -\n\n{row}\n{row}")
    run = run_command("- twice --top 1", input: row)
    expect run.exit_code == 1
    expect run.stdout.lines()[..6] == [
      "Undated.",
      "Near tie: the best two candidates score 390 and 390.",
      "",
      "Rank  First  Last  Score  Overlap  Supposing",
      "   1   1701  1740    390       40  -",
      "   2   1741  1780    390       40  -",
    ]
  })
}

// The marks come in runs of five, so most of them still meet a year earlier or later.
test "a rival one year away is a near tie, and both are drawn" with scenarios {
  with_files(long_runs, () => {
    expect run_command("sample.txt master.txt --top 1")
      == CommandResult { exit_code: 1, stdout: long_runs_output }
  })
}

test "a sample that lacks three rings is undated, and is told to raise --edits" with scenarios {
  with_files(lacks_three_rings, () => {
    expect run_command("sample.txt master.txt --top 1")
      == CommandResult { exit_code: 1, stdout: lacks_three_rings_output }
  })
}

test "a doubled ring in the year -1 is drawn, though a wrap falls between its halves"
    with scenarios {
  with_files(doubled_at_a_wrap, () => {
    expect run_command("sample.txt master.txt --top 1 --width 30")
      == CommandResult { exit_code: 0, stdout: doubled_at_a_wrap_output }
  })
}
