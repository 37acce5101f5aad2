# Notes

## Open questions about the spec
- **What do typed strips look like?** The spec gives no format. README.md describes the one that was
  chosen, in which a baseline has one character for each ring.
- **How short is a short overlap, and how near is a near tie?** The spec gives no numbers. Those in
  README.md were chosen on simulated trees, and should be tried on real plots.
- **Is a poor match dated if it has a long overlap and no rival?** The spec doesn't say. It's
  reported as undated, since some place scores best even for wood that isn't in the master.
- **How many rings may be missing or doubled?** The spec speaks of one. Up to two are supposed
  unless the user asks for more, and a sample that seems to need more is undated.

## Rules that must always hold
1. An empty column counts as a ring, even at the start or the end of a row.
2. Wrapping never adds or loses a year, in the strips that I type or in those that are printed.
3. My rings get one year each, in order, except for the missing and doubled rings that I'm shown.
4. Every overlap is tried, and the one that fits best is ranked first.
5. Strong marks count for more than weak ones, and a missing or doubled ring always has a cost.
6. I'm never given a date that rests on a short overlap or a near tie. I get the candidates instead.
