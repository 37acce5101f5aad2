// Takes a whole site through its steps: refusals, rounds, conflicts and output.
import parallel
import ./conflict
import ./placement { Pair }
import ./refusal { are_all_different, have_no_ring_in_common }
import ./report
import ./rounds
import ./sample { Sample }
import ./site_output { read_back }
import ./strip { Strip }
import ./verdict { Settings }

// A site passes if every sample is dated, and none has a conflict.
pub data SiteReport { passes: Bool, text: Text }

// `names` has the name of each sample's file.
pub fn crossdate(
  names: [Text],
  samples: [Sample],
  master: Strip,
  settings: Settings,
) -> SiteReport {
  require names.size == samples.size

  spec found = rounds.date_site(samples, master, settings)
  claim if succeeds {
    result.passes == every outcome in found.outcomes {
      outcome.is_dated() and conflict.find(outcome, found.master, settings) is none
    }
  }

  // A site never passes if its new master would date one of its samples at another place.
  claim if succeeds and result.passes {
    every outcome in found.outcomes {
      rings = outcome.sample.rings
      if report.crossdate(rings, found.master, settings) returns alone and alone.is_dated {
        date = verdict.candidates(Pair(rings, found.master), settings.max_edits)[0]
        date.placement.is_at_place_of(outcome.verdict.best.placement)
      }
    }
  }

  // The output reads back as the master that was built. This is checked on every call.
  claim if succeeds { read_back(result.text) == found.master }

  // A copy is never taken for a second witness.
  claim if succeeds {
    are_all_different(samples.map(sample => sample.rings) + [master])
  }

  // No ring counts twice, whether in two samples, or in a sample and the master.
  claim if succeeds {
    have_no_ring_in_common(samples) and every sample in samples { sample.wood != master.heights }
  }

  refusal.check_strips(samples, master)
  site = rounds.date_site(samples, master, settings)
  refusal.check_years(site.master)
  conflicts = parallel.map(site.outcomes, outcome => conflict.find(outcome, site.master, settings))
  SiteReport {
    passes: site.outcomes.all(outcome => outcome.is_dated())
      and conflicts.all(date => date is none),
    text: site_output.write(names, site, conflicts, master, settings),
  }
}
