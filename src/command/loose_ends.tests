// A date warns of the rings at each end that the marks don't pin down.
import server/scenarios
import ../main { expect_summary, with_files }

const lacks_a_late_ring = embed "loose_ends/lacks_a_late_ring/"
const pinned_at_both_ends = embed "loose_ends/pinned_at_both_ends/"
const numbered_from_101 = embed "loose_ends/numbered_from_101/"

test "a tree that lacks a ring near its end is dated with a warning" with scenarios {
  expected = """
    Dated: 1740 to 1798.
    The marks don't pin down rings 1 to 4, so the first year could be off.
    The marks don't pin down rings 53 to 59, so the last year could be off.

    Rank  First  Last  Score  Overlap  Supposing
       1   1740  1798    330       59  -
    """
  with_files(lacks_a_late_ring, () => expect_summary(0, expected))
}

test "a date whose ends are both pinned down has no warning" with scenarios {
  expected = """
    Dated: 1762 to 1806.

    Rank  First  Last  Score  Overlap  Supposing
       1   1762  1806    300       45  -
    """
  with_files(pinned_at_both_ends, () => expect_summary(0, expected))
}

test "warnings come last, and use the sample's own ring numbers" with scenarios {
  expected = """
    Dated: 1780 to 1836, supposing 1798 doubled.
    The rings after 1829 lie outside the master, so they're only counted.
    The marks don't pin down ring 101, so the first year could be off.
    The marks don't pin down rings 145 to 158, so the last year could be off.

    Rank  First  Last  Score  Overlap  Supposing
       1   1780  1836    210       49  1798 doubled
    """
  with_files(numbered_from_101, () => expect_summary(0, expected))
}
