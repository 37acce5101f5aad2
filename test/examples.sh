#!/bin/sh
# Runs the built program, $PROGRAM, on the examples, and checks its output and exit codes.
set -eu
. "$(dirname "$0")/helpers.sh"
project=$(dirname "$0")/..
examples=$project/examples

# README.md's examples are its indented blocks that start with "$ ". Their commands are run in order,
# as a reader would type them, and have to print just what's shown.
awk '
  /^[^ ]/ { is_example = 0; blanks = "" }
  /^    \$ / { is_example = 1 }
  is_example && /^$/ { blanks = blanks "\n"; next }
  is_example { print blanks substr($0, 5); blanks = "" }
' "$project/README.md" > shown
[ "$(grep -c '^\$ .*crossdate' shown)" = 9 ] || { echo "README.md's examples have changed"; exit 1; }
cp -R "$examples" examples
ln -s "$PROGRAM" crossdate
grep '^\$ ' shown | while IFS= read -r line; do
  printf '%s\n' "$line"
  eval "${line#$ }" < /dev/null || true
done > typed
diff shown typed

# The examples don't show their exit codes.
run 0 examples/beam.txt examples/master.txt --top 1
run 1 - examples/master.txt < examples/splinter.txt
expect_line out '^Short overlap'
(cd examples/conflict && run 1 --site north.txt south.txt post.txt master.txt)

# All of the output for README.md's site, and what a sample scores on a master that it helped build.
cp examples/site/*.txt .
run_into site.txt 0 --site north.txt south.txt sill.txt master.txt --top 1
outputs=$project/src/command/sites
cat "$outputs/three_reports.out" "$outputs/new_master.out" | diff - site.txt
run 0 south.txt site.txt
expect_line out '^   1   1668  1749    578 '

# The limits allow the file before a range, wherever it is, and through a link.
ln -s "$examples/broken/core.txt" link
run 0 link:81..134 "$examples/broken/master.txt"
run 0 "$examples/broken/core.txt:81..134" "$examples/broken/master.txt"

run 2 lost.txt "$examples/master.txt"
expect_line err 'lost.txt: no such file'

if [ -w /dev/full ]; then
  run_into /dev/full 3 "$examples/beam.txt" "$examples/master.txt"
  run_into /dev/full 3 --site "$examples/beam.txt" "$examples/master.txt"
fi

# Help that can't be written is lost output too.
for option in --help -h; do
  run 0 "$option"
  expect_first_line "usage: crossdate [options] SAMPLE... MASTER"
  [ -w /dev/full ] || continue
  run_into /dev/full 3 "$option"
  expect_line err '^crossdate: the output is incomplete'
done

# A name that isn't UTF-8 is printed as it was given, where the file system allows one.
name=$(printf 'G\366ttingen')
if cp "$examples/beam.txt" "$name" 2> err; then
  run 0 --site "$name" "$examples/master.txt"
  expect_first_line "# $name, round 1"
  run 0 --site "$name:1..79" "$examples/master.txt"
  expect_first_line "# $name:1..79, round 1"
fi
