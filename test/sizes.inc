# Sets up a script that checks the sizes in the reports on real jobs, on four processors.

# Takes turns with the other scripts that run real jobs.
exec 9< "$(dirname "$0")"
flock 9

cpus=$(python3 -c 'import os; print(",".join(map(str, sorted(os.sched_getaffinity(0))[:4])))')
case $cpus in *,*,*,*) ;; *) echo "it needs four processors" > "$SKIP_FILE"; exit 0 ;; esac
cc -O2 -pthread "$(dirname "$0")/job.c" -o fare
cp "$(dirname "$0")/hold.py" "$(dirname "$0")/pool.py" "$(dirname "$0")/share.py" .
hold="python3 -S hold.py"
pool="python3 pool.py"
share="python3 share.py"
tasks="seq 4 | xargs -P 4 -I{}"

# check MEMORY SHELL_LINE SEEN PROPOSED MEBIBYTES...: the stage that was seen with those widths has
# that proposal, and its sizes are within a tenth of those.
check() {
  line=$2
  "$PROGRAM" --memory "$1" run taskset -c "$cpus" sh -c "$line" 2> report
  shift 2
  python3 - "$@" <<'PYTHON' || { printf '%s\nexpected: %s\n' "$line" "$*"; cat report; exit 1; }
import re, sys

seen, proposed, *sizes = sys.argv[1:]
for stage in open("report").read().split("\nStage ")[1:]:
    rows = re.findall(r"^  (?:launchers|workers|pipeline|threads) .*?  +(\d+)(?: +(\d+))?", stage, re.M)
    if " x ".join(row[0] for row in rows) != seen: continue
    found = re.findall(r"(?:needs|about|at|and) ([\d.]+) MiB", stage)
    assert " x ".join(row[1] for row in rows if row[1]) == proposed and len(found) == len(sizes)
    assert all(abs(float(a) - int(b)) <= int(b) / 10 for a, b in zip(found, sizes))
    sys.exit()
sys.exit("no stage has those widths")
PYTHON
}
