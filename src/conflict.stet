// Tries a site's dates once more, against the master that the site ends with.
import ./placement { Pair }
import ./report
import ./rounds { Outcome }
import ./search { Candidate }
import ./strip { Strip }
import ./verdict { Settings }

// Returns the date that a dated sample would get alone on `master`, if that's at another place.
pub fn find(outcome: Outcome, master: Strip, settings: Settings) -> Candidate? {
  spec rings = outcome.sample.rings
  spec given = outcome.verdict.best.placement
  claim if report.crossdate(rings, master, settings) returns alone {
    date = verdict.candidates(Pair(rings, master), settings.max_edits)[0]
    if outcome.is_dated() and alone.is_dated and not date.placement.is_at_place_of(given) {
      result == date
    } else {
      result is none
    }
  }

  if not outcome.is_dated() { return none }

  again = verdict.reach(Pair(outcome.sample.rings, master), settings)
  has_moved = not verdict.is_same_place(again.best, outcome.verdict.best)
  if again.is_dated() and has_moved { again.best } else { none }
}
