#!/bin/sh
# Runs the built program, $PROGRAM, on the examples, and checks its output and exit codes.
set -eu
. "$(dirname "$0")/helpers.sh"
examples=$(dirname "$0")/../examples

run 0 "$examples/beam.txt" "$examples/master.txt" --top 1
diff - out <<'END'
Dated: 1742 to 1821, supposing 1779 missing.
The marks don't pin down rings 1 to 27, so the first year could be off.
The marks don't pin down rings 76 to 79, so the last year could be off.

Rank  First  Last  Score  Overlap  Supposing
   1   1742  1821    225       79  1779 missing

The sample is above, with its ring numbers, and the master is below, with its years.
M missing ring   DD doubled ring   = the same year again   . outside the master

Candidate 1: 1742 to 1821
Missing ring: 1779 falls between rings 37 and 38.

                                        |      |       |
                                |       |      | |     |
     |    |    |      |     |   |       |      | ||  | |      |
   1 ---------+---------+---------+-------M--+---------+--------- 59
1742 --------+---------+---------+---------+---------+---------+- 1801
     ||        |       |        |       | |    | ||    |      |
                       |        |       | |    | ||    |
                                        | |    |       |
                                          |    |       |

                    |
  60 +---------+--------- 79
1802 --------+---------+- 1821
                    |
                    |
END

run 1 - "$examples/master.txt" < "$examples/splinter.txt"
expect_line out '^Short overlap'

# README.md's site, and what a sample scores on a master that it helped build.
cp "$examples"/site/*.txt .
run 0 --site north.txt south.txt sill.txt master.txt --top 1
sed -n '/^    # north.txt, round 1$/,/^The output is/p' "$examples/../README.md" |
  sed '$d' | sed '$d; s/^    //' | diff - out
mv out site.txt
run 0 south.txt site.txt
expect_line out '^   1   1668  1749    578 '

# README.md's conflict.
run 1 --site "$examples"/conflict/north.txt "$examples"/conflict/south.txt \
  "$examples"/conflict/post.txt "$examples"/conflict/master.txt
grep -A 2 post.txt out | sed '1s|.*/|# |' > found
sed -n '/^    # post.txt/,/^    # Conflict/s/^    //p' "$examples/../README.md" | diff - found

# README.md's broken core: each command that it shows, with what that prints.
sed -n '/^## Dating a piece$/,/^## Dating a whole/s/^    //p' "$examples/../README.md" | sed 1d > shown
[ "$(grep -c '^\$ ' shown)" = 4 ]
sed -n 's|^\$ \.\./\.\./crossdate|"$PROGRAM"|p' shown > commands
(cd "$examples/broken" && sh 2> /dev/null) < commands > out
grep -v '^\$ ' shown | diff - out

# The limits allow the file before a range, wherever it is, and through a link.
ln -s "$examples/broken/core.txt" link
run 0 link:81..134 "$examples/broken/master.txt"
run 0 "$examples/broken/core.txt:81..134" "$examples/broken/master.txt"

run 2 lost.txt "$examples/master.txt"
expect_line err 'lost.txt: no such file'

if [ -w /dev/full ]; then
  run_into /dev/full 3 "$examples/beam.txt" "$examples/master.txt"
  run_into /dev/full 3 --site "$examples/beam.txt" "$examples/master.txt"
fi

# Help that can't be written is lost output too.
for option in --help -h; do
  run 0 "$option"
  expect_first_line "usage: crossdate [options] SAMPLE... MASTER"
  [ -w /dev/full ] || continue
  run_into /dev/full 3 "$option"
  expect_line err '^crossdate: the output is incomplete'
done

# A name that isn't UTF-8 is printed as it was given, where the file system allows one.
name=$(printf 'G\366ttingen')
if cp "$examples/beam.txt" "$name" 2> err; then
  run 0 --site "$name" "$examples/master.txt"
  expect_first_line "# $name, round 1"
  run 0 --site "$name:1..79" "$examples/master.txt"
  expect_first_line "# $name:1..79, round 1"
fi
