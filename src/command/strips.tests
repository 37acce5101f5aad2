// What the command makes of its files. strip.tests and row.tests have each mistake in a strip.
import server/scenarios { CommandResult, run_command, write_file }
import ../main { beam_example, refusal, site_example, text_of, with_files }

const hanging_from_1: Str = embed "strips/hanging_from_1.txt"
const hanging_from_1_output: Str = embed "strips/hanging_from_1.out"
const ruled_line = embed "strips/ruled_line/"
const ruled_line_output: Str = embed "strips/ruled_line.out"
const titled = embed "strips/titled/"

test "bad input is refused, and nothing is printed" with scenarios {
  with_files(beam_example, () => {
    expect run_command("lost master") == refusal("lost: no such file or folder")
    expect run_command("- -") == refusal("only one of the strips can come from standard input")
    expect run_command("- master", input: "|\n -")
      == refusal("standard input: line 1, column 1: this stroke is beyond the end of its baseline")
    expect run_command("beam -", input: "---") == refusal(
      "standard input: line 1: a master's first baseline needs its first year, as in 1700 -----"
    )
    expect run_command("beam master --top 0") == refusal("--top: has to be at least 1 (see --help)")
  })
}

test "a comment needn't be UTF-8" with scenarios {
  with_files(beam_example, () => {
    typed = concat(["# G", [0xf6], "ttingen\n", text_of("beam")])
    expect run_command("- master", input: typed).exit_code == 0
  })
}

fn sample_as_master(name: Str, line: Int) -> CommandResult {
  signs = "its strokes stand and its first number is 1"
  refusal(
    "{name}: line {line}: this looks like a sample, since {signs} (hanging strokes would make it a master)"
  )
}

test "a forgotten master is noticed" with scenarios {
  with_files(site_example, () => {
    expect run_command(each("--site north.txt south.txt", "north.txt south.txt"))
      == sample_as_master("south.txt", 8)
    expect run_command("north.txt -", input: text_of("south.txt"))
      == sample_as_master("standard input", 8)
  })
}

test "swapped files are noticed" with scenarios {
  with_files(beam_example, () => {
    expect run_command("master beam") == sample_as_master("beam", 6)
  })
}

test "a master whose strokes hang may start in the year 1" with scenarios {
  with_files(site_example, () => {
    expect run_command("north.txt - --top 1", input: hanging_from_1)
      == CommandResult { exit_code: 0, stdout: hanging_from_1_output }
    site = run_command("--site north.txt -", input: hanging_from_1)
    expect site.stdout.contains("Years added: 0.\n 1 ---")
    expect run_command("north.txt -", input: site.stdout).exit_code == 0
  })
}

// README.md warns of this. The eight dashes under the title make the first year 1712, not 1720.
test "a ruled line is read as empty rings" with scenarios {
  with_files(ruled_line, () => {
    expect run_command("sample.txt master.txt --top 1")
      == CommandResult { exit_code: 0, stdout: ruled_line_output }
  })
}

test "a title that ends in a bare CR is refused" with scenarios {
  with_files(titled, () => {
    write_file("sample.txt", text_of("sample.txt").replace("# North wall\n", "# North wall\r"))
    expect run_command("sample.txt master.txt") == refusal(
      "sample.txt: line 1: this line has a bare CR in it, so save the file with LF or CR LF line endings"
    )
  })
}
