// A range after a sample's name dates just those rings.
import server/scenarios { CommandResult, run_command, write_file }
import ../main { broken_example, refusal, text_of, with_files }
import ../strip
import ../typist { type_strip }

const older_piece_output: Str = embed "pieces/older_piece.out"
const newer_piece_output: Str = embed "pieces/newer_piece.out"
const across_the_break_output: Str = embed "pieces/across_the_break.out"
const numbered_from_201: Str = embed "pieces/numbered_from_201.txt"
const numbered_from_201_output: Str = embed "pieces/numbered_from_201.out"
const negative_numbers = embed "pieces/negative_numbers/"
const negative_numbers_output: Str = embed "pieces/negative_numbers.out"

// The core lost six rings after ring 80, so this is 1675 to 1754, and the rest is 1761 to 1814.
test "the older piece of a broken core is dated by itself" with scenarios {
  with_files(broken_example, () => {
    expect run_command("core.txt:1..80 master.txt --top 1")
      == CommandResult { exit_code: 0, stdout: older_piece_output }
  })
}

test "the newer piece keeps its ring numbers" with scenarios {
  with_files(broken_example, () => {
    expect run_command("core.txt:81..134 master.txt --top 1")
      == CommandResult { exit_code: 0, stdout: newer_piece_output }
  })
}

test "a break is looked for within the piece" with scenarios {
  with_files(broken_example, () => {
    expect run_command("core.txt:31..134 master.txt --top 1")
      == CommandResult { exit_code: 1, stdout: across_the_break_output }
  })
}

test "a range is in the sample's own numbering" with scenarios {
  with_files(broken_example, () => {
    write_file("beam.txt", numbered_from_201)
    years = text_of("master.txt")
    expect run_command("beam.txt:211..280 - --top 1 --width 40", input: years)
      == CommandResult { exit_code: 0, stdout: numbered_from_201_output }
  })
}

type CoreRing = Int where 0 <= it < 134
type RowWidth = Int where 1 <= it <= 80

test "a piece gives just what its rings would, typed alone with their numbers" (
  one: CoreRing,
  other: CoreRing,
  label: i8,
  width: RowWidth,
) with scenarios {
  set_time_limit(120s)
  with_files(broken_example, () => {
    heights = strip.read(text_of("core.txt"), :sample).heights
    (from, to) = (min(one, other), max(one, other))
    write_file("whole", type_strip(heights, label, :up, width))
    write_file("piece", type_strip(heights[from..to + 1], label + from, :up, 60))
    alone = run_command("piece master.txt")
    expect alone.exit_code <= 1
    expect run_command("whole:{label + from}..{label + to} master.txt") == alone
  })
}

test "a bad range is refused, with the file's first and last rings" with scenarios {
  with_files(broken_example, () => {
    rings = "(the first ring is 1, and the last is 134)"
    for argument in ["core.txt:81..135", "core.txt:0..80", "core.txt:1..99999999999999999999"] {
      expect run_command("{argument} master.txt")
        == refusal("{argument}: the range names a ring that isn't there {rings}")
    }

    expect run_command("--site east.txt core.txt:80..1 master.txt")
      == refusal("core.txt:80..1: the range runs backward {rings}")
  })
}

test "a mistake outside the range is still refused" with scenarios {
  with_files(broken_example, () => {
    write_file("core.txt", text_of("core.txt").replace("- 134", "- 135"))
    expect run_command("core.txt:1..80 master.txt")
      == refusal("core.txt: line 17: the label says 135, but counting the columns gives 134")
  })
}

test "a file's name may have colons, and MASTER is always a file's name" with scenarios {
  with_files(broken_example, () => {
    east = run_command("east.txt master.txt --top 1")
    expect east.exit_code == 0 and east.stdout.starts_with("Dated: 1680 to 1749.\n")
    write_file("east:12", text_of("east.txt"))
    write_file("east:1..2", text_of("east.txt"))
    write_file("master:1700..1710", text_of("master.txt"))
    expect run_command("east:12 master.txt --top 1") == east
    expect run_command("east:1..2:1..70 master.txt --top 1") == east
    expect run_command("east.txt master:1700..1710 --top 1") == east
    expect run_command("east:1..2 master.txt") == refusal("east: no such file or folder")
    expect run_command("east.txt master.txt:1700..1819")
      == refusal("master.txt:1700..1819: no such file or folder")
  })
}

test "standard input takes no range" with scenarios {
  with_files(broken_example, () => {
    core = text_of("core.txt")
    argument = each("-:1..80", ":1..80")
    expect run_command("-- {argument} master.txt", input: core)
      == refusal("{argument}: only a named file can have a range")
    expect run_command("-:1..80 master.txt", input: core)
      == refusal("unknown option -: (see --help)")
  })
}

test "a range may start below 0, in a file with a byte-order mark and CR LF line endings"
    with scenarios {
  with_files(negative_numbers, () => {
    write_file("sample.txt", "\u{feff}" + text_of("sample.txt").replace("\n", "\r\n"))
    expect run_command("sample.txt:-20..29 master.txt --top 1")
      == CommandResult { exit_code: 0, stdout: negative_numbers_output }
  })
}
