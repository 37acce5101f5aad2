// A sample that may have lost a run of rings is undated.
import server/scenarios
import ../main { expect_summary, with_files }

const lost_six_rings = embed "breaks/lost_six_rings/"
const gains_100 = embed "breaks/gains_100/"
const gains_99 = embed "breaks/gains_99/"
const break_and_near_tie = embed "breaks/break_and_near_tie/"

test "a core that lost six rings at a break is undated" with scenarios {
  expected = """
    Undated.
    Possible break: rings 49 to 80 would gain 188 points 6 years later. Date the pieces separately.

    Rank  First  Last  Score  Overlap  Supposing
       1   1713  1792    386       80  -
    """
  with_files(lost_six_rings, () => expect_summary(1, expected))
}

test "the older segment may gain just 100 points, across all of 10 years" with scenarios {
  expected = """
    Undated.
    Possible break: rings 1 to 26 would gain 100 points 10 years earlier. Date the pieces separately.

    Rank  First  Last  Score  Overlap  Supposing
       1   1740  1819    171       80  -
    """
  with_files(gains_100, () => expect_summary(1, expected))
}

test "a segment that would gain 99 points is no break, but may be loose" with scenarios {
  expected = """
    Dated: 1705 to 1784.
    The marks don't pin down rings 53 to 80, so the last year could be off.

    Rank  First  Last  Score  Overlap  Supposing
       1   1705  1784    380       80  -
    """
  with_files(gains_99, () => expect_summary(0, expected))
}

test "a possible break comes after the other reasons" with scenarios {
  expected = """
    Undated.
    Near tie: the best two candidates score 184 and 178.
    Possible break: rings 38 to 72 would gain 268 points 8 years later. Date the pieces separately.

    Rank  First  Last  Score  Overlap  Supposing
       1   1711  1782    184       72  -
       2   1711  1781    178       70  1773 doubled
    """
  with_files(break_and_near_tie, () => expect_summary(1, expected))
}
