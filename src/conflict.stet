// Tries a site's dates once more, against the master that the site ends with.
import ./placement { Pair }
import ./report { Settings }
import ./rounds { Outcome }
import ./search { Candidate }
import ./strip { Strip }
import ./verdict

// Returns the date that a dated sample would get alone on `master`, if that's at another place.
pub fn find(outcome: Outcome, master: Strip, settings: Settings) -> Candidate? {
  spec rings = outcome.sample.rings
  claim if report.crossdate(rings, master, settings) returns alone {
    date = verdict.candidates(Pair(rings, master), settings.max_edits)[0]
    if outcome.is_dated() and alone.is_dated and not date.placement.is_at_place_of(outcome.best) {
      result == date
    } else {
      result is none
    }
  }

  if not outcome.is_dated() { return none }

  again = report.summarize(Pair(outcome.sample.rings, master), outcome.sample.rings, settings)
  date = again.listed[0]
  if again.is_dated and not verdict.is_same_place(date.placement, outcome.best) {
    date
  } else {
    none
  }
}
