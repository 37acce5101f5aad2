#!/bin/sh
# Dates 5,000 rings against 14,000 years, which are about the oldest tree and the longest master.
set -eu

# Types the years from $1 to $2, apart from the year $3, with the first column labeled $4.
type_strip() {
  awk -v from="$1" -v to="$2" -v missing="$3" -v label="$4" '
    function end_row(    level, at, line) {
      line = sprintf("%6d ", label)
      for (at = 0; at < size; at++) line = line "-"
      print line
      for (level = 1; level <= 3; level++) {
        line = "       "
        for (at = 0; at < size; at++) line = line (row[at] >= level ? "|" : " ")
        print line
      }
      print ""
      label += size
      size = 0
    }
    BEGIN {
      seed = 1
      size = 0
      for (year = -11999; year <= to; year++) {
        seed = seed * 16807 % 2147483647
        height = year == -500 ? 3 : seed % 12
        if (year >= from && year != missing) row[size++] = height <= 3 ? height : 0
        if (size == 70) end_row()
      }
      if (size > 0) end_row()
    }'
}

type_strip -11999 2000 9999 -11999 > master
type_strip -3000 2000 -500 1 > sample
"$PROGRAM" sample master > out
[ "$(head -n 1 out)" = "Dated: -3000 to 2000, supposing -500 missing." ] || { head out; exit 1; }
