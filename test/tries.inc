# Sets up a script that tries real jobs on four processors. $sources is the folder test/.

cpus=$(python3 -c 'import os; print(",".join(map(str, sorted(os.sched_getaffinity(0))[:4])))')
taskset -pc "$cpus" $$ > /dev/null
cc -O2 -pthread "$sources/job.c" -o fare
pool='seq 4 | xargs -P {workers} -I{}'

fail() { echo "$1"; cat report; exit 1; }
has() { grep -qE -- "$1" report || fail "expected '$1' in:"; }
lacks() { ! grep -qE -- "$1" report || fail "didn't expect '$1' in:"; }

# try EXIT_CODE ARGUMENTS...: saves what it prints in the files out and report.
try() {
  expected=$1 code=0
  shift
  "$PROGRAM" try "$@" > out 2> report || code=$?
  [ "$code" = "$expected" ] || fail "$*: expected exit code $expected, but got $code"
}

# ran SETTING...: those are the table's rows, such as 4x2.
ran() {
  rows=$(awk '/^ +[0-9]+ +[0-9]+ +[0-9.]+s / { printf "%s%sx%s", gap, $1, $2; gap = " " }' report)
  [ "$rows" = "$*" ] || fail "expected the runs to be $*:"
}

# proposed WIDTHS...: those are the stages' proposals, such as 2x1x2.
proposed() {
  widths=$(awk -F '  +' '$2 ~ /^(launchers|workers|pipeline)$/ { outer = outer $5 "x" }
    $2 == "threads" { if ($5) { printf "%s%s%s", gap, outer, $5; gap = " " }; outer = "" }' report)
  [ "$widths" = "$*" ] || fail "expected the proposals to be $*:"
}

# took SECONDS...: those are the rows' times, to within a third.
took() {
  awk -v times="$*" 'BEGIN { split(times, want) }
    /^ +[0-9]+ +[0-9]+ +[0-9.]+s / { n++; if (($3 - want[n]) ^ 2 > (want[n] / 3) ^ 2) exit 1 }' report ||
    fail "expected the times to be $*:"
}

# Runs the winner's line.
paste_line() { sed '1,/To run it:$/d' report > line; sh line < /dev/null; }
