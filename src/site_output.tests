import ./fixtures { usual }
import ./placement { Edit, Placement }
import ./sample { Sample }
import ./verdict { Verdict, Warnings }

fn forty_years_from(first_year: Int, score: Int, edits: List<Edit> = []) -> Candidate {
  placement = Placement { first_year, edits }
  Candidate { placement, last_year: first_year + 39, overlap: 40 - edits.size, score }
}

test "a conflict comes between the date and another reading of its years" {
  edits: List<Edit> = [Edit { year: 1710, kind: :missing }, Edit { year: 1720, kind: :doubled }]
  warnings = Warnings {
    another_reading: forty_years_from(1700, 370, edits),
    shared_years: (1700, 1739),
    loose_ends: [],
  }

  best = forty_years_from(1700, 375)
  reached = Verdict { finding: :dated(warnings), best, runners_up: [], has_more_ties: false }
  sample = Sample.whole(Strip { first_number: 1, heights: List.filled(40, Size(1)) })
  outcome = Outcome { sample, round: 2, verdict: reached, says: [] }
  expect section("a", outcome, forty_years_from(-39, 375), usual).lines() == [
    "# a, round 2",
    "# Dated: 1700 to 1739.",
    "# Conflict: the new master dates it -39 to 0.",
    "# Another reading of these years scores 370, supposing 1710 missing, 1720 doubled.",
    "#",
    "# Rank  First  Last  Score  Overlap  Supposing",
    "#    1   1700  1739    375       40  -",
  ]
}
