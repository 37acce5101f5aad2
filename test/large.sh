#!/bin/sh
# Dates 5,000 rings against 14,000 years, which are about the oldest tree and the longest master.
# Then it dates a whole site.
set -eu

# Types the years from $1 to $2, with the first column labeled $4. It leaves out the year $3, or a
# run of $5 years from there.
type_strip() {
  awk -v from="$1" -v to="$2" -v missing="$3" -v label="$4" -v lost="${5:-1}" '
    function end_row(    level, at, line) {
      line = sprintf("%6d ", label)
      for (at = 0; at < size; at++) line = line "-"
      print line
      for (level = 1; level <= 3; level++) {
        line = "       "
        for (at = 0; at < size; at++) line = line (row[at] >= level ? "|" : " ")
        print line
      }
      print ""
      label += size
      size = 0
    }
    BEGIN {
      seed = 1
      size = 0
      for (year = -11999; year <= to; year++) {
        seed = seed * 16807 % 2147483647
        height = year == -500 ? 3 : seed % 12
        is_lost = year >= missing && year < missing + lost
        if (year >= from && !is_lost) row[size++] = height <= 3 ? height : 0
        if (size == 70) end_row()
      }
      if (size > 0) end_row()
    }'
}

type_strip -11999 2000 9999 -11999 > master
type_strip -3000 2000 -500 1 > sample
"$PROGRAM" sample master > out
[ "$(head -n 1 out)" = "Dated: -3000 to 2000, supposing -500 missing." ] || { head out; exit 1; }

# The same tree, with eight rings lost at a break. The best candidate supposes two of them.
type_strip -3000 2000 1500 1 8 > sample
code=0
"$PROGRAM" sample master > out || code=$?
[ "$code" = 1 ] || { echo "broken core: exit code $code, not 1"; exit 1; }
grep -q '^Possible break: rings 4511 to 4993 would gain 4936 points 6 years later' out ||
  { head out; exit 1; }

# Each side of that break is dated by its range.
"$PROGRAM" sample:1..4500 master > out
[ "$(head -n 1 out)" = "Dated: -3000 to 1499." ] || { head out; exit 1; }
"$PROGRAM" sample:4501..4993 master > out
[ "$(head -n 1 out)" = "Dated: 1508 to 2000." ] || { head out; exit 1; }

# A site of 100 samples of 200 rings, on a master of 2,000 years. Each starts 23 years before the
# last, so the oldest are far outside the master, and the new one has to grow to reach them.
type_strip 1 2000 9999 1 > master
: > wanted
for core in $(seq 100 199); do
  first=$((1800 - 23 * (core - 100)))
  type_strip "$first" $((first + 199)) 9999 1 > "core$core"
  echo "# Dated: $first to $((first + 199))." >> wanted
done
"$PROGRAM" --site core* master > site
grep '^# Dated' site | diff wanted -
grep -q '^# Samples dated: 100 of 100. Years added: 455.$' site || { grep '^# Samples' site; exit 1; }

# The same site as 100 pieces of one strip, which has the cores end to end. It's all one sample, so
# no year is added, and only the 86 that have 30 years in the master are dated.
for at in $(seq 0 99); do
  first=$((1800 - 23 * at))
  type_strip "$first" $((first + 199)) 9999 $((200 * at + 1))
done > trunk
pieces=$(for first in $(seq 1 200 20000); do echo "trunk:$first..$((first + 199))"; done)
code=0
"$PROGRAM" --site $pieces master > site || code=$?
[ "$code" = 1 ] || { echo "pieces: exit code $code, not 1"; exit 1; }
grep -q '^# Samples dated: 86 of 100. Years added: 0.$' site || { grep '^# Samples' site; exit 1; }

# One more piece would count a ring twice.
code=0
"$PROGRAM" --site $pieces trunk:20000..20000 master > site 2> err || code=$?
[ "$code" = 2 ] && [ ! -s site ] || { echo "overlap: exit code $code, not 2"; exit 1; }
grep -q 'trunk:19801..20000 and trunk:20000..20000 overlap' err || { cat err; exit 1; }
