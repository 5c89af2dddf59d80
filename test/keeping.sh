#!/bin/sh
# Keeps some threads in each worker of real jobs, on four processors. slow/try.sh has the cases that
# need a quiet machine.
set -eu
. "$(dirname "$0")/common.inc"
. "$sources/tries.inc"
take_turn
stay_on_processors 4
build fare boss omp

# keep THREADS SHELL_LINE
keep() { "$PROGRAM" run --min-threads "$1" sh -c "$2" 2> report; }

tasks='seq 4 | xargs -P 4 -I{}'
keep 1 "$tasks ./fare 1 4"
proposed 4x1
keep 2 "$tasks ./fare 1 4 0 0 100"
proposed 2x2
has 'xargs -P 2'
has 'needs about 20[0-9]\.. MiB'
keep 3 "$tasks ./fare 1 4"
proposed 1x4
keep 3 'seq 8 | xargs -P 8 -I{} ./fare 2 1; seq 2 | xargs -P 2 -I{} ./fare 2 6'
proposed 4x1 1x4
keep 2 'seq 2 | xargs -P 2 -I{} sh -c "seq 2 | xargs -P 2 -I@ ./fare 1 4"'
proposed 2x1x2

try 0 --min-threads 3 --workers 4 --threads 2 sh -c "$pool ./fare 1 {threads}"
ran 4x2 2x2

# One of this solver's threads sleeps, and it refuses to start without another.
try 0 --cores 2 --min-threads 2 --workers 8 --threads 2 sh -c \
  'test {threads} -ge 2 && seq {workers} | xargs -P 0 -I{} ./fare 1 $(({threads} - 1)) 1'
ran 8x2 2x2
has 'The winner is 2 x 2\.'

printed() { [ "$(sort -u out)" = "$1" ] || fail "its output was $(cat out)"; }

# No variable is set below the threads to keep, though fewer were seen to be busy.
export OMP_NUM_THREADS=2
try 0 --min-threads 2 --workers 8 sh -c \
  'echo OMP=$OMP_NUM_THREADS; seq 8 | xargs -P {workers} -I{} ./boss 1'
unset OMP_NUM_THREADS
ran 8x1 4x1
printed OMP=2
lacks 'failed|OMP_NUM_THREADS'
keep 4 "$tasks ./boss 2"
has 'xargs -P 1'
lacks 'OMP_NUM_THREADS=[1-3]'

# Nor does a trial cut a last step that's too short to be shown.
try 0 --min-threads 2 --workers 8 sh -c \
  'echo OMP=$OMP_NUM_THREADS; seq 8 | xargs -P {workers} -I{} ./fare 3 1; ./omp 30'
! grep -qx OMP=1 out || fail "a trial had one thread"

# make is told its width too.
printf 'all: a b c d\na b c d:\n\t@./omp 200\n' > Makefile
"$PROGRAM" run --min-threads 2 make -j 4 2> report
proposed 2x2
has 'make -j 2$'
has 'OMP_NUM_THREADS=2$'

# Workers keep the most threads that they had, but not those that only slept.
keep 4 "$tasks sh -c './fare 5 2; ./fare 0.7 4'"
proposed 1x4
keep 2 'seq 8 | xargs -P 8 -I{} ./fare 2 1 3'
proposed 4x1
