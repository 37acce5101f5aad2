// A site is refused for bad input, and if any ring would count twice.
import server/scenarios { CommandResult, run_command, write_file }
import ../main { broken_example, refusal, site_example, text_of, with_files }
import ../strip
import ../typist { type_strip }

const north_again: Str = embed "site_refusals/north_again.txt"
const past_the_last_label = embed "site_refusals/past_the_last_label/"

test "bad input in any of a site's files is refused, and nothing is printed" with scenarios {
  with_files(site_example, () => {
    south = text_of("south.txt")
    write_file("south.txt", south.replace("+ 60", "+ 59"))
    expect run_command("--site north.txt south.txt master.txt")
      == refusal("south.txt: line 8: the label says 59, but counting the columns gives 60")
    expect run_command("--site north.txt lost master.txt")
      == refusal("lost: no such file or folder")
    expect run_command("--site north.txt -", input: "---") == refusal(
      "standard input: line 1: a master's first baseline needs its first year, as in 1700 -----"
    )
    expect run_command(each("--site - north.txt - master.txt", "--site north.txt - -"))
      == refusal("only one of the strips can come from standard input")
    expect run_command("--site north.txt -", input: "2147483647 --") == refusal(
      "standard input: the new master would reach the year 2147483648, which no label can hold"
    )
  })
}

test "a copy is refused however it's wrapped and labeled, and both files are named" with scenarios {
  with_files(site_example, () => {
    write_file("again.txt", north_again)
    reason = "have the same heights ring for ring, and a copy is no second witness"
    expect run_command("--site north.txt south.txt again.txt master.txt")
      == refusal("north.txt and again.txt {reason}")
    expect run_command("--site sill.txt sill.txt master.txt")
      == refusal("sill.txt and sill.txt {reason}")
    expect run_command("--site sill.txt - again.txt", input: north_again)
      == refusal("standard input and again.txt {reason}")
    expect run_command("north.txt again.txt").exit_code == 0
  })
}

test "a piece that's named twice is a copy" with scenarios {
  with_files(broken_example, () => {
    reason = "have the same heights ring for ring, and a copy is no second witness"
    expect run_command("--site core.txt:1..80 core.txt:1..80 master.txt")
      == refusal("core.txt:1..80 and core.txt:1..80 {reason}")
    expect run_command("--site core.txt core.txt:1..134 master.txt")
      == refusal("core.txt and core.txt:1..134 {reason}")
  })
}

fn shared_ring(first: Str, second: Str) -> CommandResult {
  refusal("{first} and {second} overlap in one core, so a ring would count twice")
}

test "a piece can't be dated by its own marks in another" with scenarios {
  with_files(broken_example, () => {
    expect run_command("core.txt:1..110 master.txt").exit_code == 1
    expect run_command("--site core.txt:1..80 core.txt:1..110 master.txt")
      == shared_ring("core.txt:1..80", "core.txt:1..110")
  })
}

test "a shared ring is found by its place in the file, whatever the labels" with scenarios {
  with_files(broken_example, () => {
    heights = strip.read(text_of("core.txt"), :sample).heights
    write_file("again.txt", type_strip(heights, 201, :up, 50))
    expect run_command("--site core.txt:1..80 again.txt:280..334 master.txt")
      == shared_ring("core.txt:1..80", "again.txt:280..334")
    expect run_command("--site core.txt:1..80 again.txt:281..334 master.txt").exit_code == 0
  })
}

test "a sample with no range has all its rings" with scenarios {
  with_files(broken_example, () => {
    expect run_command("--site core.txt:134..134 east.txt - master.txt", input: text_of("core.txt"))
      == shared_ring("core.txt:134..134", "standard input")
  })
}

test "a piece of the master is refused in a site, but may be dated alone" with scenarios {
  with_files(broken_example, () => {
    reason =
      "is cut from a strip with the same heights as master.txt, so its rings would count twice"
    expect run_command("--site master.txt:1700..1818 master.txt")
      == refusal("master.txt:1700..1818 {reason}")
    expect run_command("master.txt:1700..1818 master.txt").exit_code == 0
  })
}

test "a site is refused if it would grow past the last year that a label can hold" with scenarios {
  with_files(past_the_last_label, () => {
    expect run_command("--site north.txt south.txt master.txt") == refusal(
      "master.txt: the new master would reach the year 2147483652, which no label can hold"
    )
  })
}
