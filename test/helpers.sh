# What the scripts share. Each of them reads this file, which isn't run by itself.

# run_into FILE CODE ARGUMENT... runs $PROGRAM, and checks that it exits with CODE. Its output goes
# to FILE, and its errors to the file err.
run_into() {
  into=$1
  wanted=$2
  shift 2
  code=0
  "$PROGRAM" "$@" > "$into" 2> err || code=$?
  [ "$code" = "$wanted" ] || { echo "$*: exit code $code, not $wanted: $(cat err)"; exit 1; }
}

# run CODE ARGUMENT... does the same, with the output in the file out.
run() { run_into out "$@"; }

expect_first_line() {
  [ "$(head -n 1 out)" = "$1" ] || { echo "the first line isn't: $1"; head out; exit 1; }
}

# expect_line FILE PATTERN
expect_line() {
  grep -q "$2" "$1" || { echo "no line of $1 matches: $2"; head "$1"; exit 1; }
}
