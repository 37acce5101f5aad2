# Reviews

## 2027-01-08, at 6cb5341

**No bug was found.** This is what was tried, on the built program:

- 2,500 generated pieces, from one ring up, with negative numbers, years at the 32-bit limits and
  varied options. Each gave the same output as its rings typed alone. A separate model agreed on the
  listed candidates' last years, scores and overlaps, on whether there's a break, and on loose ends.
- 200 generated sites of whole, split and overlapping pieces, in shuffled order. The model agreed on
  every round, report, exit code and new master.
- Ranges that are backward, one ring too long, huge or malformed. Names with colons, spaces, newlines
  or bytes that aren't UTF-8. Links, folders, pipes and a byte-order mark.
- Files cut short, a site's output joined to itself, and the program piped into itself.
- The largest values of the options. 5,000 rings on 14,000 years took 1.4 s, and 300 rings on 14,000
  years with `--edits 20` took 11 s.

### Gaps for the owner to decide

Each follows the written rules, but could hurt a user. The worst is first. The commands run in
examples/broken, where the core lost six rings after ring 80.

1. **Overlapping pieces can turn "Undated" into a wrong date.** Alone, `core.txt:1..110` is undated.
   `--site core.txt:1..80 core.txt:1..110 master.txt` dates it in round 2, on its own marks, as "1675
   to 1782, supposing 1760 doubled, 1775 doubled", and exits with 0. Its last year is really 1790.
   Rings 81 to 110 are 6 to 8 years off, and of those only 108 to 110 get a warning. Twelve of the new
   master's heights change. README.md warns of overlaps, but the output doesn't. Should overlapping
   pieces of one core be refused? That would also settle the open question in NOTES.md.
2. **"Possible break" often names a cut that isn't the break,** and ranges make it easy to cut just
   there. Of 500 simulated cores of 150 rings that lost six (correlation 0.85), 442 got that reason.
   The cut was exact in 62, and more than 5 rings off in 243. Dating both sides of the named cut gave
   592 dates, of which 240 had an end off, nearly always the one at the cut. In 18, that end had no
   warning. For a small case, type master.txt without 1734 to 1739 as a sample. It names "rings 1 to
   31", and `:32..114` is then dated from 1737, though ring 32 grew in 1731. Should the reason say
   that the cut is rough?
3. **A break that isn't caught leaves an end years off.** `core.txt:1..99` is dated to 1772, not 1779,
   and at that end it warns only of ring 99. master.txt without 1770 to 1780, typed as a sample, is
   dated to 1806, not 1819, with no warning about its last year.
4. **A near copy counts as a second witness.** With rings 1 to 80 retyped as old.txt,
   `--site core.txt:1..79 old.txt master.txt` adds 25 years on one core's word. The last ticket accepts
   this, but anyone who retyped pieces before ranges came has such files. A piece of the master itself
   isn't refused either, as in `--site master.txt:1700..1818 master.txt`.
5. **A sample confirms itself on a master that it helped build,** with no warning in the output.
   `core.txt:1..80` scores 290 on master.txt, and 472 on the master of README.md's site of pieces.

## 2027-01-08, at 2bff29b

**One very small bug was found, and none in the dating.** This review looked where the last one
didn't. This is what was tried, on the built program:

- 6,000 typed strips, most with slips: added or dropped characters and lines, comments, odd spaces
  and mixed line endings. A separate reader agreed on which are refused, and on the rings of the rest.
- 2,400 whole reports, some on repeating patterns with many ties, with varied options. A separate
  model agreed on the ranking, on every reason but a break, on the note on more near ties, on how far
  each edit could move, and on every character of the drawings.
- Odd and repeated options, swapped or forgotten files, names that look like options, a full disk,
  and closed input and output.
- 5,600 samples of 50 to 800 rings that aren't in the master. From 1% to 4% got a date, and neither
  length nor `--edits` raised that.
- Sites of 100 samples that reach far beyond the master. The slowest took 33 rounds and 11 s.
- 5,000 rings on 5,000 years with `--edits 20`, which took 36 s and 200 MB. 200 rings on 14,000
  years with every candidate drawn took 1 s.

### Bug

1. **Help that can't be written exits with 101.** `crossdate --help > /dev/full` should exit with 3,
   which README.md gives "if the output couldn't be written", and which a report there does get. It
   prints "The program couldn't write its standard output.", and exits with 101.

### Gaps for the owner to decide

Each follows the written rules, but could hurt a user. The worst is first. The commands run in
examples.

1. **In a site that reaches far beyond its master, about 40% of the dates are wrong.** Ten simulated
   sites each had 100 whole cores of 200 rings (correlation 0.85), and a master of 2,000 years. One
   core started with the master, and each of the others 20 years before the last. Of 762 dates, 307
   were more than 10 years off. With no noise at all, it was 383 of 817. A core that the master
   doesn't reach yet can match by chance in each round, that date is final, and its neighbors follow.
   One site with no noise said "Samples dated: 100 of 100" and exited with 0, though 13 were 172 to
   1,796 years off. Run alone on that site's own master, all 13 got their true dates. README.md warns
   that wrong dates pass on, but its table has just 1 of 500 whole trees that's more than a year off.
   Should a site try each date again on its last master, and say where the two disagree?
2. **A near tie with the same first and last years isn't shown.** Type 1700 to 1799 of master.txt as
   a sample, without 1741, and with an empty column added after 1768. It's "Dated: 1700 to 1799." with
   710 points, and warns only of rings 1 to 7. Rings 42 to 68 are a year off. The true reading, with
   1741 missing and 1768 doubled, scores 705, but NOTES.md allows one candidate for each pair of
   years. Should a date name the rings on which such readings differ?
3. **A sample is taken for a master if its first ring is numbered.** With the master forgotten,
   `site/north.txt site/south.txt` says "Dated: -7 to 92", and exits with 0. So does the swapped
   `master.txt beam.txt`, with "Dated: -41 to 107". Those are ring numbers, but they pass for years.
   With `--site`, the last sample silently becomes the master.
4. **A site's report doesn't say how far an edit could move.** Alone, site/north.txt is told that its
   missing ring "could be from 1729 to 1737". With `--site` it's only told "supposing 1730 missing",
   since that line comes after the legend.
5. **A ruled line is read as empty rings.** In a sample with no labels, `--------` and a blank line
   under a `# Title` make the first year 8 too early. Ten dashes at the foot make the last year 10 too
   late. Both are dated, and the only sign is a longer loose end.
