// crossdate SAMPLE MASTER
import cli
import io
import system
import ./report { Count }
import ./search { EditLimit }
import ./strip { Role, Strip }

// Dates a skeleton plot by sliding it along a master plot. A strip is typed as strokes on a
// baseline that has one - for each ring, with a blank line between its rows. A master's baseline
// starts with its first year. Exits with 0 if the sample is dated, and with 1 if it's undated.
data Options {
  sample: cli.FileOrDash,   // the strip to date, or - for standard input
  master: cli.FileOrDash,   // the dated strip, or - for standard input
  edits: EditLimit = 2,     // the most missing or doubled rings to suppose
  min_overlap: Count = 30,  // the fewest compared years that can give a date
  top: Count = 3,           // how many candidates to list
  width: Count = 60,        // how many columns to draw in a row
}

Options is cli.Cli { sample as "SAMPLE", master as "MASTER" }

const exit_dated: u8 = 0
const exit_undated: u8 = 1
const exit_bad_input: u8 = 2
const exit_lost_output: u8 = 3

type BadInput { message: Text }

fn read_strip(file: cli.FileOrDash, role: Role) -> Strip {
  name = if file.path() is none { "standard input" } else { file.text() }
  bytes = io.reader_or_stdin(file.path()).read_all() catch e {
    fail BadInput { message: "{e.unquoted()}" }
  }

  // Only a comment can hold anything but ASCII, so its encoding doesn't matter.
  strip.read(bytes.utf8_lossy(), role) catch typo {
    fail BadInput { message: "{name}: {typo.message()}" }
  }
}

fn read_strips(options: Options) -> (Strip, Strip) {
  if options.sample.path() is none and options.master.path() is none {
    fail BadInput { message: "only one of the strips can come from standard input" }
  }

  (read_strip(options.sample, :sample), read_strip(options.master, :master))
}

fn main() -> u8 {
  // An exit code of 0 or 1 is the verdict of a report, which was printed whole.
  claim if result <= 1 {
    any report.crossdate(_, _, _) returned answer {
      (result == 0) == answer.is_dated and io.printed() == answer.text
    }
  }

  // Any other code means that something failed.
  claim if result > 1 {
    (result == 2 and (cli.read failed _ or read_strips failed _))
      or (result == 3 and io.with_stdout failed _)
  }

  // The report is on the user's own strips and settings.
  claim before report.crossdate(sample, master, settings) {
    any cli.read<Options>(_, _, _, _, _) returned options {
      settings.max_edits == options.edits
        and settings.min_overlap == options.min_overlap
        and settings.top == options.top
        and settings.width == options.width
        and (any read_strip(file, role) returned strip {
          file == options.sample and role == :sample and strip == sample
        })
        and (any read_strip(file, role) returned strip {
          file == options.master and role == :master and strip == master
        })
    }
  }

  options = cli.read<Options>("crossdate") catch e { return cli.report(e) }
  (sample, master) = read_strips(options) catch e {
    return io.report(exit_bad_input, "crossdate: {system.unquoted_line(e.message)}")
  }

  settings = report.Settings {
    max_edits: options.edits,
    min_overlap: options.min_overlap,
    top: options.top,
    width: options.width,
  }

  answer = report.crossdate(sample, master, settings)
  io.with_stdout(add => add(answer.text)) catch e {
    return io.report(exit_lost_output, "crossdate: the output is incomplete: {e}")
  }

  if answer.is_dated { exit_dated } else { exit_undated }
}
