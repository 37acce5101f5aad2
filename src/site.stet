// Dates a whole site, and words the answer so that it's a master for later runs.
import parallel
import ./conflict
import ./drawing
import ./placement { Pair }
import ./report
import ./rounds { Outcome }
import ./sample { Sample, share_a_ring }
import ./search { Candidate }
import ./strip { Strip }
import ./verdict { Settings }

// Its positions are among the samples, with the master after them.
pub type Refusal =
  | copied(first: Size, second: Size)
  | overlapping(first: Size, second: Size)
  | cut_from_master(Size)
  | year_out_of_range(Int)  // no label could give it, so the output wouldn't read back

// A site passes if every sample is dated, and none has a conflict.
pub data SiteReport { passes: Bool, text: Text }

// `names` has the name of each sample's file.
pub fn crossdate(
  names: [Text],
  samples: [Sample],
  master: Strip,
  settings: Settings,
) -> SiteReport {
  require names.size == samples.size

  spec found = rounds.date_site(samples, master, settings)
  claim if succeeds {
    result.passes == every outcome in found.outcomes {
      outcome.is_dated() and conflict.find(outcome, found.master, settings) is none
    }
  }

  // A site never passes if its new master would date one of its samples at another place.
  claim if succeeds and result.passes {
    every outcome in found.outcomes {
      rings = outcome.sample.rings
      if report.crossdate(rings, found.master, settings) returns alone and alone.is_dated {
        date = verdict.candidates(Pair(rings, found.master), settings.max_edits)[0]
        date.placement.is_at_place_of(outcome.verdict.best().placement)
      }
    }
  }

  // The output reads back as the master that was built. This is checked on every call.
  claim if succeeds { read_back(result.text) == found.master }

  // A copy is never taken for a second witness.
  claim if succeeds {
    are_all_different(samples.map(sample => sample.rings) + [master])
  }

  // No ring counts twice, whether in two samples, or in a sample and the master.
  claim if succeeds {
    have_no_ring_in_common(samples) and every sample in samples { sample.wood != master.heights }
  }

  strips = samples.map(sample => sample.rings) + [master]
  if find_copy(strips) is some((first, second)) { fail Refusal.copied(first, second) }
  if find_overlap(samples) is some((first, second)) { fail Refusal.overlapping(first, second) }
  if samples.find_where(sample => sample.is_cut_from(master)) is some(at) {
    fail Refusal.cut_from_master(at)
  }

  site = rounds.date_site(samples, master, settings)
  for year in [site.master.first_number, site.master.first_number + site.master.heights.size - 1] {
    if i32.of(year) is none { fail Refusal.year_out_of_range(year) }
  }

  conflicts = parallel.map(site.outcomes, outcome => conflict.find(outcome, site.master, settings))
  var text = ""
  for at, outcome in site.outcomes {
    text.add("{section(names[at], outcome, conflicts[at], settings)}\n")
  }

  dated = site.outcomes.count(outcome => outcome.is_dated())
  added = site.master.heights.size - master.heights.size
  text.add("# Samples dated: {dated} of {samples.size}. Years added: {added}.\n")
  text.add(drawing.draw_master(site.master, settings.width))
  if read_back(text) != site.master { panic("the output doesn't read back as the new master") }

  SiteReport { passes: dated == samples.size and conflicts.all(date => date is none), text }
}

spec fn are_all_different(strips: [Strip]) -> Bool {
  every at, later in strips {
    every earlier in 0..at { strips[earlier].heights != later.heights }
  }
}

fn find_copy(strips: [Strip]) -> (Size, Size)? {
  claim (result is none) == are_all_different(strips)
  claim if result is some((first, second)) {
    first < second < strips.size and strips[first].heights == strips[second].heights
  }

  for at, later in strips {
    if strips[..at].find_where(other => other.heights == later.heights) is some(earlier) {
      return (earlier, at)
    }
  }

  none
}

spec fn have_no_ring_in_common(samples: [Sample]) -> Bool {
  every at, later in samples {
    every earlier in 0..at { not share_a_ring(samples[earlier], later) }
  }
}

fn find_overlap(samples: [Sample]) -> (Size, Size)? {
  claim (result is none) == have_no_ring_in_common(samples)
  claim if result is some((first, second)) {
    first < second < samples.size and share_a_ring(samples[first], samples[second])
  }

  for at, later in samples {
    if samples[..at].find_where(other => other.overlaps(later)) is some(earlier) {
      return (earlier, at)
    }
  }

  none
}

// A sample's heading, and its report without the drawings, as comments.
fn section(name: Str, outcome: Outcome, other_date: Candidate?, settings: Settings) -> Text {
  var text = report.headline(outcome.verdict)
  if other_date is some(date) {
    text.add("Conflict: the new master dates it {report.dates(date)}.\n")
  }

  text.add(report.details(outcome.verdict, outcome.sample.rings, settings))

  // An LF would end the comment, and a strip with a bare CR is refused.
  one_line = name.replace("\n", `\n`).replace("\r", `\r`)
  "# {one_line}, round {outcome.round}\n{as_comments(text)}"
}

fn as_comments(text: Str) -> Text {
  text.lines().map(line => if line.is_empty() { "#\n" } else { "# {line}\n" }).join("")
}

fn read_back(text: Str) -> Strip? {
  strip.read(text, :master) catch _ { none }
}
