// crossdate SAMPLE MASTER
// crossdate --site SAMPLE... MASTER
import cli
import io
import settings { load }
import system
import ./range
import ./refusal { Refusal }
import ./report
import ./sample { Sample }
import ./search { EditLimit }
import ./site
import ./strip { Role, Strip }
import ./verdict { Count, Settings }

// Dates a skeleton plot by sliding it along a master plot. A strip is typed as strokes on a
// baseline that has one - for each ring, with a blank line between its rows. A master's baseline
// starts with its first year. Exits with 0 if the sample is dated, and with 1 if it's undated.
// With --site, it exits with 0 only if every sample is dated, and no date has a conflict.
// A SAMPLE that ends in a range of its ring numbers, as core.txt:81..134 does, is just those rings.
data Options {
  samples: Files,           // the strip to date (one or more with --site), or - for standard input
  master: cli.FileOrDash,   // the dated strip, or - for standard input
  site: Bool,               // date the samples in rounds, and print the new master that they build
  edits: EditLimit = 2,     // the most missing or doubled rings to suppose
  min_overlap: Count = 30,  // the fewest compared years that can give a date
  top: Count = 3,           // how many candidates to list
  width: Count = 60,        // how many columns to draw in a row
} where site or samples.size == 1, "too many arguments for SAMPLE MASTER: expected 2"

type Files = List<cli.FileOrDash> where it.size > 0

Options is cli.Cli { samples as "SAMPLE", master as "MASTER" }

fn Options.files(self) -> List<cli.FileOrDash> { @samples + [@master] }

const exit_help: u8 = 0
const exit_dated: u8 = 0
const exit_undated: u8 = 1
const exit_bad_input: u8 = 2
const exit_lost_output: u8 = 3

type BadInput { message: Text }

fn name_in_errors(argument: Str) -> Str {
  if argument == "-" { "standard input" } else { argument }
}

// Reads standard input if there's no path.
fn read_strip(path: Path?, name: Str, role: Role) -> Strip {
  bytes = io.reader_or_stdin(path).read_all() catch e {
    fail BadInput { message: "{e.unquoted()}" }
  }

  // Only a comment can hold anything but ASCII, so its encoding doesn't matter.
  strip.read(bytes.utf8_lossy(), role) catch typo {
    fail BadInput { message: "{name_in_errors(name)}: {typo.message()}" }
  }
}

// The path for each name that comes before a sample's range. The limits' `args` only allows whole
// arguments, and their `config` allows just the paths that are read here.
fn files_before_ranges() -> Map<Text, Path> {
  load(() => {
    var files = Map<Text, Path>()
    for argument in cli.given<Options>().samples {
      (name, some(_)) = range.split(argument.text()) else continue
      if name != "-" and Path.read(name) is some(path) { files[name] = path }
    }

    files
  }) catch e {
    fail BadInput { message: "{e}" }
  }
}

fn read_sample(argument: cli.FileOrDash, files: Map<Text, Path>) -> Sample {
  // The whole file is read, and the sample is the rings of its range, or else all of them.
  claim if succeeds {
    any read_strip(path, _, role) returned whole {
      role == :sample
        and result.wood == whole.heights
        and result.start == result.rings.first_number - whole.first_number
        and if range.split(argument.text()) is (name, some(wanted)) {
          identical(path, files.get(name)) and wanted.gives(whole, result.rings)
        } else {
          identical(path, argument.path()) and result.rings == whole
        }
    }
  }

  (name, some(wanted)) = range.split(argument.text())
    else return Sample.whole(read_strip(argument.path(), argument.text(), :sample))
  path = files.get(name)
    else fail BadInput { message: "{argument.text()}: only a named file can have a range" }

  whole = read_strip(path, name, :sample)
  Sample.piece(whole, wanted) catch misfit {
    fail BadInput { message: "{argument.text()}: {misfit.message(whole)}" }
  }
}

fn read_master(file: cli.FileOrDash) -> Strip {
  claim if succeeds {
    any read_strip(path, _, role) returned whole {
      role == :master and identical(path, file.path()) and result == whole
    }
  }

  read_strip(file.path(), file.text(), :master)
}

fn read_strips(options: Options) -> (List<Sample>, Strip) {
  if options.files().count(file => file.path() is none) > 1 {
    fail BadInput { message: "only one of the strips can come from standard input" }
  }

  files = files_before_ranges()
  var samples = List<Sample>()
  for done, argument in options.samples {
    invariant samples.size == done
    invariant every at, sample in samples { was_read(options.samples[at], sample) }

    samples.push(read_sample(argument, files))
  }

  (samples, read_master(options.master))
}

data Answer { output: List<u8>, exit_code: u8 }

fn date_files(options: Options) -> Answer {
  (samples, master) = read_strips(options)
  settings = Settings {
    max_edits: options.edits,
    min_overlap: options.min_overlap,
    top: options.top,
    width: options.width,
  }

  if not options.site {
    alone = report.crossdate(samples[0].rings, master, settings)
    exit_code = if alone.is_dated { exit_dated } else { exit_undated }
    return Answer { output: alone.text.into_bytes(), exit_code }
  }

  names: List<Text> = options.samples.map(file => "{file.text()}")
  together = site.crossdate(names, samples, master, settings) catch refusal {
    fail BadInput { message: explain(refusal, options) }
  }

  // A site's headings have the names of its files, which needn't be UTF-8.
  Answer {
    output: system.raw_name_bytes(together.text),
    exit_code: if together.passes { exit_dated } else { exit_undated },
  }
}

fn explain(refusal: Refusal, options: Options) -> Text {
  names: List<Text> = options.files().map(file => "{name_in_errors(file.text())}")
  master = name_in_errors(options.master.text())
  match refusal {
    :copied(first, second) => {
      both = "{names[first]} and {names[second]}"
      "{both} have the same heights ring for ring, and a copy is no second witness"
    }
    :overlapping(first, second) =>
      "{names[first]} and {names[second]} overlap in one core, so a ring would count twice"
    :cut_from_master(at) => {
      source = "a strip with the same heights as {master}"
      "{names[at]} is cut from {source}, so its rings would count twice"
    }
    :year_out_of_range(year) =>
      "{master}: the new master would reach the year {year}, which no label can hold"
  }
}

spec fn Options.has_settings(self, settings: Settings) -> Bool {
  settings.max_edits == @edits
    and settings.min_overlap == @min_overlap
    and settings.top == @top
    and settings.width == @width
}

spec fn was_read(from: cli.FileOrDash, found: Sample) -> Bool {
  any read_sample(argument, _) returned sample { argument == from and sample == found }
}

spec fn was_read_as_master(from: cli.FileOrDash, found: Strip) -> Bool {
  any read_master(file) returned strip { file == from and strip == found }
}

// Returns `exit_code`, unless some of the output is lost.
fn print(output: [u8], exit_code: u8) -> u8 {
  io.with_stdout(add => add(output)) catch e {
    return io.report(exit_lost_output, "crossdate: the output is incomplete: {e}")
  }

  exit_code
}

fn main() -> u8 {
  // An exit code of 0 or 1 is the verdict of a report, which was printed whole, unless it's the 0
  // for help that was asked for and written.
  claim if result <= 1 {
    (any report.crossdate(_, _, _) returned answer {
      (result == 0) == answer.is_dated and io.printed() == answer.text
    })
      or (any site.crossdate(_, _, _, _) returned answer {
        (result == 0) == answer.passes and io.printed() == system.raw_name_bytes(answer.text)
      })
      or (result == 0
        and io.with_stdout returned _
        and any cli.read<Options>(_, _, _, _, _) failed stop { stop.reason == :help })
  }

  // Any other code means that something failed.
  claim if result > 1 {
    (result == 2 and (cli.read failed _ or read_strips failed _ or site.crossdate failed _))
      or (result == 3 and io.with_stdout failed _)
  }

  // The report is on the user's own strips and settings.
  claim before report.crossdate(sample, master, settings) {
    any cli.read<Options>(_, _, _, _, _) returned options {
      not options.site
        and options.has_settings(settings)
        and options.samples.size == 1
        and (any read_sample(argument, _) returned read {
          argument == options.samples[0] and read.rings == sample
        })
        and was_read_as_master(options.master, master)
    }
  }

  claim before site.crossdate(_, samples, master, settings) {
    any cli.read<Options>(_, _, _, _, _) returned options {
      options.site
        and options.has_settings(settings)
        and options.samples.size == samples.size
        and (every at, sample in samples { was_read(options.samples[at], sample) })
        and was_read_as_master(options.master, master)
    }
  }

  options = cli.read<Options>("crossdate", prints_help: false) catch e {
    if e.reason == :help {
      return print(e.help.map(line => "{line.unquoted()}\n").join(""), exit_help)
    }

    // cli would ask for "at least 2", but more than two are only allowed with --site.
    too_few = cli.invalid("crossdate", "too few arguments for SAMPLE MASTER: expected 2")
    return cli.report(if e.reason == :too_few { too_few } else { e })
  }

  answer = date_files(options) catch e {
    return io.report(exit_bad_input, "crossdate: {system.unquoted_line(e.message)}")
  }

  print(answer.output, answer.exit_code)
}
