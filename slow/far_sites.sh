#!/bin/sh
# Counts the wrong dates, and the conflicts, in ten simulated sites that reach far beyond their
# master. README.md quotes the counts. Run it in an empty folder, with the program as $PROGRAM.
set -eu

# Writes a master of the years 0 to 1999, and 100 cores of 200 rings, each named for its true first
# year. The trees are grown and plotted as those in src/forest.tests are.
grow_site() {
  awk -v seed="$1" '
    function noise(    total, draw) {
      for (draw = 0; draw < 12; draw++) {
        seed = seed * 16807 % 2147483647
        total += seed / 2147483647
      }
      return total - 6
    }
    function plot(file, size, tallest,    level, limit, at, line) {
      line = "0 "
      for (at = 0; at < size; at++) line = line "-"
      print line > file
      for (level = 0; level < tallest; level++) {
        line = "  "
        limit = 0.7 + 1.5 * level / tallest
        for (at = 0; at < size; at++) line = line (-width[at] > limit ? "|" : " ")
        print line > file
      }
      close(file)
    }
    BEGIN {
      for (year = -1980; year < 2000; year++) climate[year] = noise()
      for (year = 0; year < 2000; year++) width[year] = climate[year]
      plot("master", 2000, 5)
      for (first = 0; first >= -1980; first -= 20) {
        for (at = 0; at < 200; at++) width[at] = 0.85 * climate[first + at] + 0.527 * noise()
        plot("core" first, 200, 4)
      }
    }'
}

: > sites
for seed in $(seq 10); do
  grow_site "$seed"
  code=0
  "$PROGRAM" --site core* master > site || code=$?
  wanted=0
  if grep -q -e '^# Undated' -e '^# Conflict' site; then wanted=1; fi
  [ "$code" = "$wanted" ] || { echo "site $seed: exit code $code, not $wanted"; exit 1; }
  cat site >> sites
done

# For each kind of date, how many there are, and how many of them have a conflict.
awk '
  function distance(a, b) { return a > b ? a - b : b - a }
  /^# core/ { first = substr($2, 5) + 0 }
  /^# Undated/ { undated++ }
  /^# Dated/ {
    off = distance($3, first)
    if (distance($5 + 0, first + 199) > off) off = distance($5 + 0, first + 199)
    kind = off == 0 ? "right" : off <= 10 ? "near" : "far"
    dates[kind]++
  }
  /^# Conflict/ { conflicts[kind]++ }
  END {
    print "undated", undated + 0
    print "right", dates["right"] + 0, conflicts["right"] + 0
    print "up to 10 years off", dates["near"] + 0, conflicts["near"] + 0
    print "further off", dates["far"] + 0, conflicts["far"] + 0
  }' sites > counts
diff - counts <<'END'
undated 184
right 552 0
up to 10 years off 4 0
further off 260 47
END
