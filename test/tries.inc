# For the scripts that run `try`. It comes after common.inc.

pool='seq 4 | xargs -P {workers} -I{}'

# try EXIT_CODE ARGUMENTS...: saves what it prints in the files out and report.
try() {
  expected=$1
  shift
  expect_exit "$expected" "$PROGRAM" try "$@"
}

# ran SETTING...: those are the table's rows, such as 4x2.
ran() {
  rows=$(awk '/^ +[0-9]+ +[0-9]+ +[0-9.]+s / { printf "%s%sx%s", gap, $1, $2; gap = " " }' report)
  [ "$rows" = "$*" ] || fail "expected the runs to be $*:"
}

# took SECONDS...: those are the rows' times, to within a third.
took() {
  awk -v times="$*" 'BEGIN { split(times, want) }
    /^ +[0-9]+ +[0-9]+ +[0-9.]+s / { n++; if (($3 - want[n]) ^ 2 > (want[n] / 3) ^ 2) exit 1 }' report ||
    fail "expected the times to be $*:"
}

# Runs the winner's line.
paste_line() { sed '1,/To run it:$/d' report > line; sh line < /dev/null; }
