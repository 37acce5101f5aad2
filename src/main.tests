// What the tests in command/ share. They run the real main on a simulated machine, and have a file
// for each subject. The folder beside it has that subject's strips (.txt) and whole outputs (.out).
import server/scenarios { CommandResult, read_file, run_command }

const master: [u8] = embed "../examples/master.txt"
const beam: [u8] = embed "../examples/beam.txt"
const splinter: [u8] = embed "../examples/splinter.txt"

pub const beam_example = [("master", master), ("beam", beam), ("splinter", splinter)]
pub const site_example = embed "../examples/site/"
pub const broken_example = embed "../examples/broken/"
pub const conflict_example = embed "../examples/conflict/"

// Runs `scene` on a machine whose working folder has just these files.
pub fn with_files(files: [(Str, [u8])], scene: fn()) {
  scenarios.run(main, autostart: false, files: files, scene)
}

pub fn text_of(file: Str) -> Text { read_file(file) else panic("no such file") }

pub fn refusal(message: Str) -> CommandResult {
  CommandResult { exit_code: 2, stderr: "crossdate: {message}\n" }
}

// Dates sample.txt on master.txt, and expects this exit code, and this report above the drawings.
pub fn expect_summary(exit_code: Int, expected: Str) {
  run = run_command("sample.txt master.txt --top 1")
  expect run.exit_code == exit_code and run.stderr == ""
  expect run.stdout.cut_text("\n\nThe sample is above").0 == expected
}
