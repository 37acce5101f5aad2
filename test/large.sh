#!/bin/sh
# Dates 5,000 rings against 14,000 years, which are about the oldest tree and the longest master.
# Then it dates a whole site.
set -eu
. "$(dirname "$0")/helpers.sh"

# Types the years from $1 to $2, with the first column labeled $4. It leaves out the year $3, or a
# run of $5 years from there.
type_strip() {
  awk -v from="$1" -v to="$2" -v missing="$3" -v label="$4" -v lost="${5:-1}" '
    function end_row(    level, at, line) {
      line = sprintf("%6d ", label)
      for (at = 0; at < size; at++) line = line "-"
      print line
      for (level = 1; level <= 3; level++) {
        line = "       "
        for (at = 0; at < size; at++) line = line (row[at] >= level ? "|" : " ")
        print line
      }
      print ""
      label += size
      size = 0
    }
    BEGIN {
      seed = 1
      size = 0
      for (year = -11999; year <= to; year++) {
        seed = seed * 16807 % 2147483647
        height = year == -500 ? 3 : seed % 12
        is_lost = year >= missing && year < missing + lost
        if (year >= from && !is_lost) row[size++] = height <= 3 ? height : 0
        if (size == 70) end_row()
      }
      if (size > 0) end_row()
    }'
}

type_strip -11999 2000 9999 -11999 > master
type_strip -3000 2000 -500 1 > sample
run 0 sample master
expect_first_line "Dated: -3000 to 2000, supposing -500 missing."

# The same tree, with eight rings lost at a break. The best candidate supposes two of them.
type_strip -3000 2000 1500 1 8 > sample
run 1 sample master
expect_line out '^Possible break: rings 4511 to 4993 would gain 4936 points 6 years later'

# Each side of that break is dated by its range.
run 0 sample:1..4500 master
expect_first_line "Dated: -3000 to 1499."
run 0 sample:4501..4993 master
expect_first_line "Dated: 1508 to 2000."

# A site of 100 samples of 200 rings, on a master of 2,000 years. Each starts 23 years before the
# last, so the oldest are far outside the master, and the new one has to grow to reach them.
type_strip 1 2000 9999 1 > master
: > wanted
for core in $(seq 100 199); do
  first=$((1800 - 23 * (core - 100)))
  type_strip "$first" $((first + 199)) 9999 1 > "core$core"
  echo "# Dated: $first to $((first + 199))." >> wanted
done
run 0 --site core* master
grep '^# Dated' out | diff wanted -
expect_line out '^# Samples dated: 100 of 100. Years added: 455.$'

# The same site as 100 pieces of one strip, which has the cores end to end. It's all one sample, so
# no year is added, and only the 86 that have 30 years in the master are dated.
for at in $(seq 0 99); do
  first=$((1800 - 23 * at))
  type_strip "$first" $((first + 199)) 9999 $((200 * at + 1))
done > trunk
pieces=$(for first in $(seq 1 200 20000); do echo "trunk:$first..$((first + 199))"; done)
run 1 --site $pieces master
expect_line out '^# Samples dated: 86 of 100. Years added: 0.$'

# One more piece would count a ring twice.
run 2 --site $pieces trunk:20000..20000 master
[ ! -s out ] || { echo "a refused site has output"; exit 1; }
expect_line err 'trunk:19801..20000 and trunk:20000..20000 overlap'
