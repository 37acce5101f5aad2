// With --site, the samples are dated in rounds, and the output is the master that they build.
import server/scenarios { CommandResult, run_command, write_file }
import ../main { broken_example, site_example, text_of, with_files }
import ../strip
import ../typist { type_strip }

const three_reports: Str = embed "sites/three_reports.out"
const four_reports: Str = embed "sites/four_reports.out"
const new_master: Str = embed "sites/new_master.out"

// The sill has just 12 years in the master, until the two cores add 40.
test "a site's new master dates a sample in round 2" with scenarios {
  with_files(site_example, () => {
    expect run_command("--site north.txt south.txt sill.txt master.txt --top 1")
      == CommandResult { exit_code: 0, stdout: three_reports + new_master }
  })
}

// The stray is still undated in round 3. Neither it nor the order changes the new master.
test "an undated sample is reported from the last round" with scenarios {
  with_files(site_example, () => {
    expect run_command("--site sill.txt stray.txt south.txt north.txt master.txt")
      == CommandResult { exit_code: 1, stdout: four_reports + new_master }
  })
}

const one_dated_output: Str = embed "sites/one_dated.out"

test "one dated sample adds no year to a site's master" with scenarios {
  with_files(site_example, () => {
    expect run_command("--site north.txt sill.txt master.txt --top 1 --width 40")
      == CommandResult { exit_code: 1, stdout: one_dated_output }
  })
}

const chip: Str = embed "sites/chip.txt"
const none_dated_output: Str = embed "sites/none_dated.out"

test "a site's master is rescaled even if nothing is dated" with scenarios {
  with_files(site_example, () => {
    write_file("splinter.txt", chip)
    expect run_command("--site splinter.txt master.txt --top 1")
      == CommandResult { exit_code: 1, stdout: none_dated_output }
  })
}

const before_year_1 = embed "sites/before_year_1/"
const piped: Str = embed "sites/piped.txt"
const before_year_1_output: Str = embed "sites/before_year_1.out"

test "a site may have a sample on standard input, and years before 1" with scenarios {
  with_files(before_year_1, () => {
    expect run_command("--site - post.txt master.txt --top 1 --width 50 --edits 1", input: piped)
      == CommandResult { exit_code: 0, stdout: before_year_1_output }
  })
}

const peg: Str = embed "sites/peg.txt"
const peg_output: Str = embed "sites/peg.out"

// The peg grew from 1664 to 1719, so it has only 20 years in the master that the site began with.
test "a site's output is a master for a later run" with scenarios {
  with_files(site_example, () => {
    write_file("peg.txt", peg)
    write_file(
      "site.txt",
      run_command("--site north.txt south.txt sill.txt master.txt --top 1").stdout,
    )
    expect run_command("peg.txt site.txt --top 1")
      == CommandResult { exit_code: 0, stdout: peg_output }
  })
}

const broken_core_output: Str = embed "sites/broken_core.out"

test "both pieces of a broken core help a site" with scenarios {
  with_files(broken_example, () => {
    expect run_command("--site core.txt:81..134 east.txt core.txt:1..80 master.txt --top 1")
      == CommandResult { exit_code: 0, stdout: broken_core_output }
  })
}

test "pieces of one core that get the same years add none, under any of its names" with scenarios {
  with_files(broken_example, () => {
    heights = strip.read(text_of("core.txt"), :sample).heights
    write_file("core.txt", type_strip(heights[..80] + heights[..79], 1, :up, 60))
    write_file("copy.txt", text_of("core.txt"))
    other = each("core.txt", "./core.txt", "copy.txt")
    run = run_command("--site core.txt:1..80 {other}:81..159 master.txt")
    expect run.exit_code == 0
    expect run.stdout.contains("\n# Samples dated: 2 of 2. Years added: 0.\n")
    expect run_command("--site core.txt:1..80 {other}:81..159 east.txt master.txt").stdout
      .contains("\n# Samples dated: 3 of 3. Years added: 20.\n")
  })
}
