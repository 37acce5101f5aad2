import ./fixtures { pattern, usual }
import ./placement { Edit, Placement }
import ./sample { Sample }
import ./verdict { Verdict, Warnings }

fn from_1700(heights: List<Size>) -> Strip { Strip { first_number: 1700, heights } }

// The outcome of a round that dated these rings from `first_year`, with so many missing rings.
fn dated(heights: List<Size>, first_year: Int, missing: Size = 0) -> Outcome {
  edits = List.filled_by(missing, at => Edit { year: first_year + 10 + at, kind: :missing })
  last_year = first_year + heights.size - 1 + missing
  placement = Placement { first_year, edits }
  date = Candidate { placement, last_year, overlap: heights.size, score: 375 }
  warnings = Warnings {
    another_reading: none,
    shared_years: (first_year, last_year),
    loose_ends: [],
  }

  Outcome {
    sample: Sample.whole(Strip { first_number: 1, heights }),
    round: 1,
    verdict: Verdict {
      finding: :dated(warnings),
      best: date,
      runners_up: [],
      has_more_ties: false,
    },
    says: [],
  }
}

test "two dates conflict if they start further apart than the edits that they have between them" {
  earlier_edits = each(0..3)
  (rings, later_edits) = each((pattern, 0), (pattern[..18] + pattern[19..], 1))
  for apart in -4..=4 {
    found = find(dated(rings, 1700 + apart, earlier_edits), from_1700(pattern), usual)
    if apart.abs() > earlier_edits + later_edits {
      expect found?.placement.first_year == 1700 and found?.last_year == 1739
    } else {
      expect found is none
    }
  }
}

test "there's no conflict if the new master leaves the sample undated" {
  outcome = dated(pattern, 1900)
  expect find(outcome, from_1700(pattern + pattern), usual) is none
  expect find(outcome, from_1700(pattern), Settings { ..usual, min_overlap: 41 }) is none
}

test "an undated sample has no conflict" {
  var outcome = dated(pattern, 1900)
  outcome.verdict.finding = :undated([:weak_match])
  expect find(outcome, from_1700(pattern), usual) is none
}
