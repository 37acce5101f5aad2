// Words the answer for a site so that it's a master for later runs, with the rest as comments.
import ./drawing
import ./report
import ./rounds { Outcome, Site }
import ./search { Candidate }
import ./strip { Strip }
import ./verdict { Settings }

// `names` and `conflicts` have an item for each sample. `given` is the master that it began with.
pub fn write(
  names: [Text],
  site: Site,
  conflicts: [Candidate?],
  given: Strip,
  settings: Settings,
) -> Text {
  var text = ""
  for at, outcome in site.outcomes {
    text.add("{section(names[at], outcome, conflicts[at], settings)}\n")
  }

  dated = site.outcomes.count(outcome => outcome.is_dated())
  added = site.master.heights.size - given.heights.size
  text.add("# Samples dated: {dated} of {site.outcomes.size}. Years added: {added}.\n")
  text.add(drawing.draw_master(site.master, settings.width))
  if read_back(text) != site.master { panic("the output doesn't read back as the new master") }

  text
}

// A sample's heading, and its report without the drawings, as comments.
fn section(name: Str, outcome: Outcome, other_date: Candidate?, settings: Settings) -> Text {
  var text = report.headline(outcome.verdict)
  if other_date is some(date) {
    text.add("Conflict: the new master dates it {report.dates(date)}.\n")
  }

  text.add(report.details(outcome.verdict, outcome.sample.rings, settings))

  // An LF would end the comment, and a strip with a bare CR is refused.
  one_line = name.replace("\n", `\n`).replace("\r", `\r`)
  "# {one_line}, round {outcome.round}\n{as_comments(text)}"
}

fn as_comments(text: Str) -> Text {
  text.lines().map(line => if line.is_empty() { "#\n" } else { "# {line}\n" }).join("")
}

pub fn read_back(text: Str) -> Strip? {
  strip.read(text, :master) catch _ { none }
}
