#!/bin/sh
# Runs the built program, $PROGRAM, on the examples, and checks its output and exit codes.
set -eu
examples=$(dirname "$0")/../examples

# Runs the program, saves what it prints in the files out and err, and checks its exit code.
run() {
  wanted=$1
  shift
  code=0
  "$PROGRAM" "$@" > out 2> err || code=$?
  [ "$code" = "$wanted" ] || { echo "$*: exit code $code, not $wanted: $(cat err)"; exit 1; }
}

run 0 "$examples/beam.txt" "$examples/master.txt" --top 1
diff - out <<'END'
Dated: 1742 to 1821, supposing 1779 missing.
The marks don't pin down rings 1 to 27, so the first year could be off.
The marks don't pin down rings 76 to 79, so the last year could be off.

Rank  First  Last  Score  Overlap  Supposing
   1   1742  1821    225       79  1779 missing

The sample is above, with its ring numbers, and the master is below, with its years.
M missing ring   DD doubled ring   = the same year again   . outside the master

Candidate 1: 1742 to 1821
Missing ring: 1779 falls between rings 37 and 38.

                                        |      |       |
                                |       |      | |     |
     |    |    |      |     |   |       |      | ||  | |      |
   1 ---------+---------+---------+-------M--+---------+--------- 59
1742 --------+---------+---------+---------+---------+---------+- 1801
     ||        |       |        |       | |    | ||    |      |
                       |        |       | |    | ||    |
                                        | |    |       |
                                          |    |       |

                    |
  60 +---------+--------- 79
1802 --------+---------+- 1821
                    |
                    |
END

run 1 - "$examples/master.txt" < "$examples/splinter.txt"
grep -q '^Short overlap' out

# README.md's site, and what a sample scores on a master that it helped build.
cp "$examples"/site/*.txt .
run 0 --site north.txt south.txt sill.txt master.txt --top 1
sed -n '/^    # north.txt, round 1$/,/^The output is/p' "$examples/../README.md" |
  sed '$d' | sed '$d; s/^    //' | diff - out
mv out site.txt
run 0 south.txt site.txt
grep -q '^   1   1668  1749    578 ' out

# README.md's conflict.
run 1 --site "$examples"/conflict/north.txt "$examples"/conflict/south.txt \
  "$examples"/conflict/post.txt "$examples"/conflict/master.txt
grep -A 2 post.txt out | sed '1s|.*/|# |' > found
sed -n '/^    # post.txt/,/^    # Conflict/s/^    //p' "$examples/../README.md" | diff - found

# README.md's broken core: each command that it shows, with what that prints.
sed -n '/^## Dating a piece$/,/^## Dating a whole/s/^    //p' "$examples/../README.md" | sed 1d > shown
[ "$(grep -c '^\$ ' shown)" = 4 ]
sed -n 's|^\$ \.\./\.\./crossdate|"$PROGRAM"|p' shown > commands
(cd "$examples/broken" && sh 2> /dev/null) < commands > out
grep -v '^\$ ' shown | diff - out

# The limits allow the file before a range, wherever it is, and through a link.
ln -s "$examples/broken/core.txt" link
run 0 link:81..134 "$examples/broken/master.txt"
run 0 "$examples/broken/core.txt:81..134" "$examples/broken/master.txt"

run 2 lost.txt "$examples/master.txt"
grep -q 'lost.txt: no such file' err

if [ -w /dev/full ]; then
  code=0
  "$PROGRAM" "$examples/beam.txt" "$examples/master.txt" > /dev/full 2> err || code=$?
  [ "$code" = 3 ] || { echo "lost output: exit code $code, not 3"; exit 1; }
fi

if [ -w /dev/full ]; then
  code=0
  "$PROGRAM" --site "$examples/beam.txt" "$examples/master.txt" > /dev/full 2> err || code=$?
  [ "$code" = 3 ] || { echo "a site's lost output: exit code $code, not 3"; exit 1; }
fi

# Help that can't be written is lost output too.
for option in --help -h; do
  run 0 "$option"
  [ "$(head -n 1 out)" = "usage: crossdate [options] SAMPLE... MASTER" ] || { cat out; exit 1; }
  [ -w /dev/full ] || continue
  code=0
  "$PROGRAM" "$option" > /dev/full 2> err || code=$?
  [ "$code" = 3 ] || { echo "lost help: exit code $code, not 3"; exit 1; }
  grep -q '^crossdate: the output is incomplete' err
done

# A name that isn't UTF-8 is printed as it was given, where the file system allows one.
name=$(printf 'G\366ttingen')
if cp "$examples/beam.txt" "$name" 2> err; then
  run 0 --site "$name" "$examples/master.txt"
  [ "$(head -n 1 out)" = "# $name, round 1" ] || { head -n 1 out; exit 1; }
  run 0 --site "$name:1..79" "$examples/master.txt"
  [ "$(head -n 1 out)" = "# $name:1..79, round 1" ] || { head -n 1 out; exit 1; }
fi
