// A site tries its dates once more, against the master that it ends with.
import server/scenarios { CommandResult, run_command }
import ../main { conflict_example, with_files }

const post_output: Str = embed "conflicts/post.out"
const lacks_a_ring = embed "conflicts/lacks_a_ring/"
const lacks_a_ring_output: Str = embed "conflicts/lacks_a_ring.out"

// Round 1 dates the post from 1714 by chance. The years that the two cores add show where it
// belongs.
test "a date that the site's own master contradicts is pointed out, and exits with 1"
    with scenarios {
  with_files(conflict_example, () => {
    run = run_command("--site north.txt south.txt post.txt master.txt --top 1")
    expect run == CommandResult { exit_code: 1, stdout: post_output }
    expect run_command("post.txt -", input: run.stdout).stdout.starts_with("Dated: 1615 to 1684.\n")
  })
}

// The post has 70 rings, so 1615 to 1685 supposes that one is missing.
test "a conflict names just the years, and a run on the sample alone shows their edits"
    with scenarios {
  with_files(lacks_a_ring, () => {
    run = run_command("--site north.txt south.txt post.txt master.txt --top 1")
    expect run == CommandResult { exit_code: 1, stdout: lacks_a_ring_output }
    expect run_command("post.txt -", input: run.stdout).stdout
      .starts_with("Dated: 1615 to 1685, supposing 1644 missing.\n")
  })
}
