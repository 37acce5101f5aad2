# Notes

## Open questions about the spec
- Should a conflict name the missing or doubled rings that the new master's date supposes? SPEC.md
  has every supposed ring shown, but the line was asked for with just the years, and no ring is
  given them. So it names none, and a run on the sample alone shows them.

## Rules that must always hold
1. An empty column counts as a ring, even at the start or the end of a row.
2. Wrapping never adds or loses a year, in the strips that I type or in those that are printed.
3. My rings get one year each, in order, except for the missing and doubled rings that I'm shown.
4. Every overlap is tried, and the one that fits best is ranked first.
5. Strong marks count for more than weak ones, and a missing or doubled ring always has a cost.
6. I'm never given a date that rests on a short overlap or a near tie. I get the candidates instead.
7. I'm never given a date when a piece of my sample would gain 100 points across a gap of 2 to 10
   years.
8. A date names every ring that a slide of one year could move for a loss of under 20 points.
9. An undated sample never changes a site's new master, and no year is added to it on the word of
   one sample, however many pieces of it I name.
10. The order of a site's samples changes no verdict, and nothing in the new master.
11. The output of `--site` always reads back as the master that was built, year for year.
12. A run on one piece gives just the output and exit code that those rings would, typed alone with
    their numbers.
13. A piece has every ring of its range, marked or not, and no other.
14. A site never exits with 0 if the master that it prints would date one of its samples at another
    place.
15. No ring of a core counts twice in a site.
16. A date always tells me when a reading with its years, and another number of edits, is within 20
    points. As for any candidate, that's among the readings that `--edits` allows.

## Other rules
- Years are astronomical: there's a year 0, which is 1 BC. A label has to fit in 32 bits.
- A sample's rings are numbered from 1, unless its first baseline starts with another number.
- Either strip's strokes may stand or hang, but all the rows of one strip go the same way. The
  exception is a master that starts in the year 1, whose strokes have to hang, if it has any. That's
  checked after its other mistakes, and the line that's named is its first baseline's.
- A strip that could be misread is refused, with its line number, and is never guessed at.
- A missing or doubled ring is only supposed strictly inside the overlap, and one to a year. Rings
  outside the master are dated by counting, and a dated verdict says so.
- There's one candidate for each pair of first and last years: the best way to get those dates. If
  that way is at the best candidate's place and is no near tie, but one with fewer edits is a near
  tie at another place, then that one is the candidate. So raising `--edits` never hides a rival to
  the same best candidate.
- Equal scores are ranked by fewer edits, then the longer overlap, then the earlier dates.
- Two candidates are at the same place on the master if their first years differ by no more than the
  number of edits that they have between them. One that's at the same place as a better one in the
  list is left out, unless it's within 20 points of the best.
- "Within 20 points" means fewer than 20 behind.
- A near tie lists at least two candidates, even with `--top 1`, and says if there are more.
- "Too few edits" looks up to three edits past the limit, and only around the best candidate. It
  names the years of the edits that it found, and the `--edits` that would allow them, if any would.
- "Possible break" comes after any other reasons. It and the loose ends give the sample's own ring
  numbers, and a piece of one ring is written "ring 101".
- The two loose ends are both named even if their rings overlap. An undated verdict names neither.
- If an edit can move to another year for a loss of fewer than 20 points, the earliest and latest
  such years are shown. That doesn't make the sample undated, since its first and last years stand.
- In a site's headings, an LF or a CR in a file's name is written `\n` or `\r`, for rule 11. Every
  other byte is as given. Standard input is `-` there, and "standard input" in an error.
- A site whose new master would have a year that doesn't fit in 32 bits is refused, for rule 11.
- A site's files are read in order, each with its range, and only the first mistake is reported.
  Copies are looked for after that, whatever their labels and wrapping, and only the first pair is
  named. It's the pieces that are compared, and they're named with their ranges. Then come the first
  two samples that share a ring, and then the first that's cut from the master.
- For rules 9 and 15, pieces are of one sample if their whole files have the same heights ring for
  ring, whatever the files are called. The program doesn't guess that other files are the same wood.
- A range's numbers are digits, with or without a `-`. One that's too large for any strip is still
  a range, and is refused. Only the last range in an argument is one, so `a:1..2:5..9` is a piece of
  the file `a:1..2`.
- MASTER is always a file's name, even if it ends like a range. A range with `-` or nothing before
  it is refused.
