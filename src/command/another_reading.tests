// A date says if the rings between its first and last years could well be read otherwise.
import server/scenarios { CommandResult, run_command }
import ../main { with_files }

const slipped = embed "another_reading/slipped/"
const slipped_output: Str = embed "another_reading/slipped.out"
const edited = embed "another_reading/edited/"
const edited_output: Str = embed "another_reading/edited.out"

// The date supposes nothing, and a reading with a missing ring and a doubled one is 5 points
// behind.
test "a close reading with the date's own years is shown, in a site too" with scenarios {
  with_files(slipped, () => {
    expect run_command("sample.txt master.txt --top 1")
      == CommandResult { exit_code: 0, stdout: slipped_output }
    expect not run_command("sample.txt master.txt --edits 1").stdout.contains("Another reading")

    site = run_command("--site sample.txt master.txt")
    expect site.exit_code == 0
    expect site.stdout.lines()[1..4].join("\n") == "# {slipped_output.lines()[..3].join("\n# ")}"
  })
}

// Here the date has the two edits, and the reading with none is 8 points behind.
test "so is one that supposes nothing" with scenarios {
  with_files(edited, () => {
    expect run_command("sample.txt master.txt --top 1")
      == CommandResult { exit_code: 0, stdout: edited_output }
  })
}
