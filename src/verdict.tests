import ./placement { Edit, Placement }
import ./slide { Segment }

fn at_year(first_year: Int, score: Int, edits: Int = 0, overlap: Int = 50) -> Candidate {
  placement = Placement {
    first_year,
    edits: List.filled_by(edits, at => Edit { year: first_year + 1 + at, kind: :missing }),
  }

  Candidate { placement, last_year: first_year + 49 + edits, overlap, score }
}

test "the overlap may be just long enough" {
  expect doubts([at_year(1700, 500, overlap: 30)], 30, none, none).is_empty()
  expect doubts([at_year(1700, 500, overlap: 29)], 30, none, none) == [:short_overlap]
}

test "the score may be just high enough" {
  expect doubts([at_year(1700, 150)], 30, none, none).is_empty()
  expect doubts([at_year(1700, 149)], 30, none, none) == [:weak_match]
}

test "a rival at another place has to stay under 60% of the best score" {
  expect doubts([at_year(1700, 500), at_year(1800, 299)], 30, none, none).is_empty()
  expect doubts([at_year(1700, 500), at_year(1800, 300)], 30, none, none) == [:near_tie]
  expect doubts([at_year(1700, 500), at_year(1701, 300)], 30, none, none) == [:near_tie]
  expect doubts([at_year(1700, 500), at_year(1698, 300, edits: 1)], 30, none, none) == [:near_tie]
}

test "a candidate at the same place has to stay 20 points behind" {
  first_year = each(1699, 1700, 1701)
  expect doubts([at_year(1700, 500), at_year(first_year, 480, edits: 1)], 30, none, none).is_empty()
  expect doubts([at_year(1700, 500), at_year(first_year, 481, edits: 1)], 30, none, none)
    == [:near_tie]
  expect doubts([at_year(first_year, 500, edits: 1), at_year(1700, 480)], 30, none, none).is_empty()
}

test "a candidate past the limit on edits has to stay 20 points behind too" {
  expect doubts([at_year(1700, 500)], 30, at_year(1700, 480, edits: 3), none).is_empty()
  close = at_year(1700, 481, edits: 3)
  expect doubts([at_year(1700, 500)], 30, close, none) == [:too_few_edits(close)]
}

test "every doubt is given" {
  ranked = [at_year(1700, 0, overlap: 1), at_year(1800, 0)]
  expect doubts(ranked, 30, none, none) == [:short_overlap, :weak_match, :near_tie]

  gap = Slide { segment: Segment { side: :newer, rings: 9 }, shift: 2, gain: 100 }
  past_limit = at_year(1700, 0, edits: 3)
  expect doubts(ranked, 30, past_limit, gap)
    == [:short_overlap, :weak_match, :near_tie, :too_few_edits(past_limit), :possible_break(gap)]
}

test "the shortlist leaves out candidates at the same place, unless they're near ties" {
  ranked = [
    at_year(1700, 500),
    at_year(1700, 490, edits: 1),
    at_year(1699, 440, edits: 1),
    at_year(1800, 200),
    at_year(1801, 190, edits: 1),
    at_year(1750, 100),
  ]
  expect shortlist(ranked, 9).map(candidate => candidate.score) == [500, 490, 200, 100]
  expect shortlist(ranked, 3).map(candidate => candidate.score) == [500, 490, 200]
}

type Near = Int where 0 <= it <= 6
type Few = Int where 0 <= it <= 2

test "a near tie is always second on the shortlist" (
  first: (Near, i8, Few),
  rest: List<(Near, i8, Few)>,
) {
  ranked = ([first] + rest)
    .map(((year, score, edits)) => at_year(year, Int(score) + 100, edits))
    .sorted_by(candidate => -candidate.score)
  listed = shortlist(ranked, 2)
  expect listed[0] == ranked[0]
  expect doubts(ranked, 30, none, none).has(:near_tie)
    == (listed.size == 2 and is_near_tie(listed[0], listed[1]))
}

// Lays a sample on a master of the same length. Each stretch has one mark that's a year early,
// which a missing ring and a doubled one can bring into step. That gains five times its strength,
// for 120.
fn reading_of(strengths: [Size], max_edits: EditLimit) -> (Int, Int)? {
  pair = Pair {
    sample: strengths.flat_map(mark => [90, 0, mark, 0, 0, 0, 90]),
    master: strengths.flat_map(mark => [90, 0, 0, mark, 0, 0, 90]),
    master_start: 1700,
  }

  date = candidates(pair, max_edits)[0]
  other = try another_reading(pair, date, max_edits)
  (other.placement.edits.size, date.score - other.score)
}

test "another reading has to be fewer than 20 points behind, and within the limit on edits" {
  expect reading_of([20], 2) is none
  expect reading_of([21], 2) == (2, 15)
  expect reading_of([24], 2) == (2, 0)
  expect reading_of([27], 2) == (0, 15)
  expect reading_of([28], 2) is none
  expect reading_of([24], 1) is none
}

test "of two other readings, the better is given, or else the one with fewer edits" {
  expect reading_of([26, 23], 4) == (4, 5)
  expect reading_of([25, 22], 4) == (0, 5)
  expect reading_of([25, 23], 4) == (0, 5)
}
