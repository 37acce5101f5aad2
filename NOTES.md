# Notes

## Rules that must always hold
1. Every column counts as a ring, even an empty one at the start or the end of a row. Wrapping never
   adds or loses a year, in the strips that I type or in those that are printed.
2. My rings get one year each, in order, except for the missing and doubled rings that I'm shown.
3. Every overlap is tried, and the one that fits best is ranked first.
4. Strong marks count for more than weak ones, and a missing or doubled ring always has a cost.
5. I'm never given a date that rests on a short overlap or a near tie, or when the rings on one side
   of a cut would gain 100 points across a gap of 2 to 10 years. I get the candidates instead.
6. A date names every ring that a slide of one year could move for a loss of under 20 points.
7. A date always tells me when a reading that `--edits` allows has its years and another number of
   edits, and is within 20 points.
8. A piece has every ring of its range, marked or not, and no other. A run on it gives just the
   output and exit code that those rings would, typed alone with their numbers.
9. No core counts twice in a site. None of its rings is used twice, and no year is added to the new
   master on its word alone, however many pieces of it I name.
10. An undated sample never changes a site's new master. The order of the samples changes nothing in
    that master either, and no verdict.
11. The output of `--site` always reads back as the master that was built, year for year.
12. A site never exits with 0 if the master that it prints would date one of its samples at another
    place.

## Other rules
These are the rules that neither SPEC.md nor README.md gives.

### Strips and ranges
- Years are astronomical: there's a year 0, which is 1 BC. A label has to fit in 32 bits, so a site
  whose new master would have a year that doesn't is refused, for rule 11.
- A sample's rings are numbered from 1, unless its first baseline starts with another number.
- Either strip's strokes may stand or hang, but all the rows of one strip go the same way.
- A strip that could be misread is refused, with its line number, and is never guessed at. Whether a
  master looks like a sample is checked after its other mistakes, and names its first baseline.
- A range's numbers are digits, with or without a `-`. One that's too large for any strip is still
  a range, and is refused. Only the last range in an argument is one, so `a:1..2:5..9` is a piece of
  the file `a:1..2`.
- A range with `-` or nothing before it is refused, but a MASTER that ends like a range is a file's
  name.

### Candidates
- A year has at most one missing or doubled ring.
- There's one candidate for each pair of first and last years: the best way to get those dates. If
  that way is at the best candidate's place and is no near tie, but one with fewer edits is a near
  tie at another place, then that one is the candidate. So raising `--edits` never hides a rival to
  the same best candidate.
- A candidate that's at the same place as a better one in the list is left out, unless it's within
  20 points of the best.
- A near tie lists at least two candidates, even with `--top 1`, and says if there are more.

### Reports
- A date says if some of its rings lie outside the master, and so are only counted.
- "Too few edits" names the years of the edits that it found, and the `--edits` that would allow
  them, if any would.
- "Possible break" comes after any other reasons. It and the loose ends give the sample's own ring
  numbers, and a single ring is written "ring 101".
- The two loose ends are both named even if their rings overlap. An undated verdict names neither.
- If an edit can move to another year for a loss of fewer than 20 points, the earliest and latest
  such years are shown.

### Sites
- In a site's headings, an LF or a CR in a file's name is written `\n` or `\r`, for rule 11. Every
  other byte is as given. Standard input is `-` there, and "standard input" in an error.
- A site's files are read in order, each with its range, and only the first mistake is reported.
  After that come the first two copies, whatever their labels and wrapping, then the first two
  samples that share a ring, and then the first that's cut from the master. Each is named with its
  range.
