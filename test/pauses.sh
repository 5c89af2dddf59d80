#!/bin/sh
# Suspends a real job, on four processors. slow/times.sh has a longer pause, and checks the queueing.
set -eu

# Takes turns with the other scripts that run real jobs.
sources=$(dirname "$0")
exec 9< "$sources"
flock 9
[ "$(nproc)" -ge 4 ] || { echo "it needs four processors" > "$SKIP_FILE"; exit 0; }
. "$sources/tries.inc"
cc -O2 -fopenmp "$sources/omp.c" -o omp

# The job takes 14 seconds of processor time. A pause of 3 would add 12.
for signal in SIGTSTP SIGSTOP; do
  python3 "$sources/pause.py" $signal 1 3 "$PROGRAM" run sh -c \
    'seq 200 | OMP_NUM_THREADS=1 xargs -P 4 -I{} ./omp 10; seq 4 | xargs -P 4 -I{} ./fare 1 4' 2> report
  has 'ran for 1[0-7]\..s'
  has 'threads +in each fare +4 +1'
done
