# Notes

## Open questions about the spec
- **Should a date warn that its ends are less sure than its middle?** A missing or doubled ring
  within 10 years of an end seldom earns its penalty back, so about half of such samples are "Dated"
  with that end a year off (see the table in README.md). The owner asked to leave the scoring as it
  is, and the output gives no warning.
- **Should a date need both of its halves to fit?** A sample that lacks six rings in a row is "Dated"
  about one time in four, years off (see the table in README.md), and the output gives no warning.
  One side earns the score, and the gap takes more edits than are looked for. The alternatives are
  to leave a sample undated if a long stretch of it loses points, or to charge less for a run of
  missing rings. Either would change the scoring.
- **Is a reading at the same place if it gives every ring another year?** By the rule below it is, if
  the two have enough edits between them. Where marks come in long runs, a whole sample is undated
  because it gets 800 against 1,200 when it's slid by a year. With one ring missing it's "Dated",
  though the slid reading gets 710 against 1,110. The alternative is to call two readings the same
  place only if they give some ring the same year, which would leave more samples undated.
- **What do typed strips look like?** The spec gives no format. README.md describes the one that was
  chosen, in which a baseline has one character for each ring.
- **How short is a short overlap, and how near is a near tie?** The spec gives no numbers. Those in
  README.md were chosen on simulated trees, and should be tried on real plots.
- **Is a poor match dated if it has a long overlap and no rival?** The spec doesn't say. It's
  reported as undated, since some place scores best even for wood that isn't in the master.
- **How many rings may be missing or doubled?** The spec speaks of one. Up to two are supposed
  unless the user asks for more, and a sample that seems to need more is undated.

## Rules that must always hold
1. An empty column counts as a ring, even at the start or the end of a row.
2. Wrapping never adds or loses a year, in the strips that I type or in those that are printed.
3. My rings get one year each, in order, except for the missing and doubled rings that I'm shown.
4. Every overlap is tried, and the one that fits best is ranked first.
5. Strong marks count for more than weak ones, and a missing or doubled ring always has a cost.
6. I'm never given a date that rests on a short overlap or a near tie. I get the candidates instead.

## Other rules
- Years are astronomical: there's a year 0, which is 1 BC. A label has to fit in 32 bits.
- A sample's rings are numbered from 1, unless its first baseline starts with another number.
- Either strip's strokes may stand or hang, but all the rows of one strip go the same way.
- A strip that could be misread is refused, with its line number, and is never guessed at.
- A missing or doubled ring is only supposed strictly inside the overlap, and one to a year. Rings
  outside the master are dated by counting, and a dated verdict says so.
- There's one candidate for each pair of first and last years: the best way to get those dates. If
  that way is at the best candidate's place and is no near tie, but one with fewer edits is a near
  tie at another place, then that one is the candidate. So raising `--edits` never hides a rival to
  the same best candidate.
- Equal scores are ranked by fewer edits, then the longer overlap, then the earlier dates.
- Two candidates are at the same place on the master if their first years differ by no more than the
  number of edits that they have between them. One that's at the same place as a better one in the
  list is left out, unless it's within 20 points of the best.
- "Within 20 points" means fewer than 20 behind.
- A near tie lists at least two candidates, even with `--top 1`, and says if there are more.
- "Too few edits" looks up to three edits past the limit, and only around the best candidate. It
  names the years of the edits that it found, and the `--edits` that would allow them, if any would.
- If an edit can move to another year for a loss of fewer than 20 points, the earliest and latest
  such years are shown. That doesn't make the sample undated, since its first and last years stand.
