// Dates a whole site, and words the answer so that it's a master for later runs.
import parallel
import ./conflict
import ./drawing
import ./placement { Pair }
import ./refusal { are_all_different, have_no_ring_in_common }
import ./report
import ./rounds { Outcome }
import ./sample { Sample }
import ./search { Candidate }
import ./strip { Strip }
import ./verdict { Settings }

// A site passes if every sample is dated, and none has a conflict.
pub data SiteReport { passes: Bool, text: Text }

// `names` has the name of each sample's file.
pub fn crossdate(
  names: [Text],
  samples: [Sample],
  master: Strip,
  settings: Settings,
) -> SiteReport {
  require names.size == samples.size

  spec found = rounds.date_site(samples, master, settings)
  claim if succeeds {
    result.passes == every outcome in found.outcomes {
      outcome.is_dated() and conflict.find(outcome, found.master, settings) is none
    }
  }

  // A site never passes if its new master would date one of its samples at another place.
  claim if succeeds and result.passes {
    every outcome in found.outcomes {
      rings = outcome.sample.rings
      if report.crossdate(rings, found.master, settings) returns alone and alone.is_dated {
        date = verdict.candidates(Pair(rings, found.master), settings.max_edits)[0]
        date.placement.is_at_place_of(outcome.verdict.best().placement)
      }
    }
  }

  // The output reads back as the master that was built. This is checked on every call.
  claim if succeeds { read_back(result.text) == found.master }

  // A copy is never taken for a second witness.
  claim if succeeds {
    are_all_different(samples.map(sample => sample.rings) + [master])
  }

  // No ring counts twice, whether in two samples, or in a sample and the master.
  claim if succeeds {
    have_no_ring_in_common(samples) and every sample in samples { sample.wood != master.heights }
  }

  refusal.check_strips(samples, master)
  site = rounds.date_site(samples, master, settings)
  refusal.check_years(site.master)
  conflicts = parallel.map(site.outcomes, outcome => conflict.find(outcome, site.master, settings))
  var text = ""
  for at, outcome in site.outcomes {
    text.add("{section(names[at], outcome, conflicts[at], settings)}\n")
  }

  dated = site.outcomes.count(outcome => outcome.is_dated())
  added = site.master.heights.size - master.heights.size
  text.add("# Samples dated: {dated} of {samples.size}. Years added: {added}.\n")
  text.add(drawing.draw_master(site.master, settings.width))
  if read_back(text) != site.master { panic("the output doesn't read back as the new master") }

  SiteReport { passes: dated == samples.size and conflicts.all(date => date is none), text }
}

// A sample's heading, and its report without the drawings, as comments.
fn section(name: Str, outcome: Outcome, other_date: Candidate?, settings: Settings) -> Text {
  var text = report.headline(outcome.verdict)
  if other_date is some(date) {
    text.add("Conflict: the new master dates it {report.dates(date)}.\n")
  }

  text.add(report.details(outcome.verdict, outcome.sample.rings, settings))

  // An LF would end the comment, and a strip with a bare CR is refused.
  one_line = name.replace("\n", `\n`).replace("\r", `\r`)
  "# {one_line}, round {outcome.round}\n{as_comments(text)}"
}

fn as_comments(text: Str) -> Text {
  text.lines().map(line => if line.is_empty() { "#\n" } else { "# {line}\n" }).join("")
}

fn read_back(text: Str) -> Strip? {
  strip.read(text, :master) catch _ { none }
}
