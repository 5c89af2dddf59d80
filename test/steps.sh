#!/bin/sh
# Watches real jobs that start up, flicker or tail off, on two processors. slow/steps.sh has larger
# ones, and checks their times. Nothing here depends on a quiet machine.
set -eu

# Takes turns with jobs.sh, whose largest job would otherwise be slow to start.
exec 9< "$(dirname "$0")"
flock 9

cpus=$(python3 -c 'import os; print(",".join(map(str, sorted(os.sched_getaffinity(0))[:2])))')
case $cpus in *,*) ;; *) echo "it needs two processors" > "$SKIP_FILE"; exit 0 ;; esac
cc -O2 -pthread "$(dirname "$0")/job.c" -o fare
cc -O2 -pthread "$(dirname "$0")/barrier.c" -o barrier

# check SHELL_LINE STAGE...: there's a pattern for each stage, and no other stage may be shown.
# Workers are small if each holds under 5 MiB, and otherwise are rounded down to 100 MiB.
check() {
  line=$1
  shift
  "$PROGRAM" --memory 350M run taskset -c "$cpus" sh -c "$line" 2> report
  found=$(awk '
    /^Stage/ { printf "%s", separator; separator = ";" }
    $1 == "workers" { seen = $4; proposed = $5 }
    $1 == "threads" { printf "%s x %s as %s x %s", seen, $(NF - 1), proposed, $NF }
    /for each worker/ {
      if ($(NF - 3) ~ /^(B|KiB)$/ || $(NF - 3) == "MiB" && $(NF - 4) < 5) printf ", small"
      else printf ", %d %s", int($(NF - 4) / 100) * 100, $(NF - 3)
    }' report)
  expected=$(IFS=';'; echo "$*")
  echo "$found" | grep -qxE -- "$expected" && return
  printf '%s\nexpected: %s\nfound:    %s\n' "$line" "$expected" "$found"
  cat report
  exit 1
}

# Workers that have one thread for a while, before they start the others.
starts_up='seq 4 | xargs -P 4 -I{} ./fare 2.5 4 0 0 1 1.5'
# Two workers that outlast the other four.
tails_off='printf "%s\n" 2 2 2 2 3.5 3.5 | xargs -P 6 -I{} ./fare {} 2'
# Threads that sleep at a barrier.
flickers='seq 6 | xargs -P 6 -I{} ./barrier 3 3'

check "$starts_up" '4 x 4 as 2 x 1, small'
check "$tails_off" '6 x 2 as 2 x 1, small'
check "$flickers" '[4-6] x [23] as 2 x 1, small'
check 'seq 40 | xargs -P 4 -I{} ./fare 0.3 4' '4 x 4 as 2 x 1, small'

# Beside another step of the same program, each keeps its own widths and memory.
check "$tails_off; seq 2 | xargs -P 2 -I{} ./fare 2.5 6 0 0 200 1" \
  '6 x 2 as 2 x 1, small' '2 x 6 as 1 x 2, 200 MiB'
check "$flickers; seq 2 | xargs -P 2 -I{} ./barrier 3 16" \
  '[4-6] x [23] as 2 x 1, small' '2 x ([6-9]|1[0-6]) as 2 x 1, small'
