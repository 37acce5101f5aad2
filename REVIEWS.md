# Reviews

## 2027-01-08, at 6cb5341

**No bug was found.** This is what was tried, on the built program:

- 2,500 generated pieces, from one ring up, with negative numbers, years at the 32-bit limits and
  varied options. Each gave the same output as its rings typed alone. A separate model agreed on the
  listed candidates' last years, scores and overlaps, on whether there's a break, and on loose ends.
- 200 generated sites of whole, split and overlapping pieces, in shuffled order. The model agreed on
  every round, report, exit code and new master.
- Ranges that are backward, one ring too long, huge or malformed. Names with colons, spaces, newlines
  or bytes that aren't UTF-8. Links, folders, pipes and a byte-order mark.
- Files cut short, a site's output joined to itself, and the program piped into itself.
- The largest values of the options. 5,000 rings on 14,000 years took 1.4 s, and 300 rings on 14,000
  years with `--edits 20` took 11 s.

### Gaps for the owner to decide

Each follows the written rules, but could hurt a user. The worst is first. The commands run in
examples/broken, where the core lost six rings after ring 80.

1. **Overlapping pieces can turn "Undated" into a wrong date.** Alone, `core.txt:1..110` is undated.
   `--site core.txt:1..80 core.txt:1..110 master.txt` dates it in round 2, on its own marks, as "1675
   to 1782, supposing 1760 doubled, 1775 doubled", and exits with 0. Its last year is really 1790.
   Rings 81 to 110 are 6 to 8 years off, and of those only 108 to 110 get a warning. Twelve of the new
   master's heights change. README.md warns of overlaps, but the output doesn't. Should overlapping
   pieces of one core be refused? That would also settle the open question in NOTES.md.
2. **"Possible break" often names a cut that isn't the break,** and ranges make it easy to cut just
   there. Of 500 simulated cores of 150 rings that lost six (correlation 0.85), 442 got that reason.
   The cut was exact in 62, and more than 5 rings off in 243. Dating both sides of the named cut gave
   592 dates, of which 240 had an end off, nearly always the one at the cut. In 18, that end had no
   warning. For a small case, type master.txt without 1734 to 1739 as a sample. It names "rings 1 to
   31", and `:32..114` is then dated from 1737, though ring 32 grew in 1731. Should the reason say
   that the cut is rough?
3. **A break that isn't caught leaves an end years off.** `core.txt:1..99` is dated to 1772, not 1779,
   and at that end it warns only of ring 99. master.txt without 1770 to 1780, typed as a sample, is
   dated to 1806, not 1819, with no warning about its last year.
4. **A near copy counts as a second witness.** With rings 1 to 80 retyped as old.txt,
   `--site core.txt:1..79 old.txt master.txt` adds 25 years on one core's word. The last ticket accepts
   this, but anyone who retyped pieces before ranges came has such files. A piece of the master itself
   isn't refused either, as in `--site master.txt:1700..1818 master.txt`.
5. **A sample confirms itself on a master that it helped build,** with no warning in the output.
   `core.txt:1..80` scores 290 on master.txt, and 472 on the master of README.md's site of pieces.
