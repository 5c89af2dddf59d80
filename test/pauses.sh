#!/bin/sh
# Suspends real jobs, on four processors. Nothing here depends on a quiet machine.
set -eu
. "$(dirname "$0")/common.inc"
. "$sources/pauses.inc"
take_turn
stay_on_processors 4
build fare omp

# Four processors can't have run the job for more than the time outside its pause. slow/times.sh has
# the exact figures, since other tests can make the job and its estimate longer.
ran_only_while_awake() {
  awk '/^Watched for/ { awake = $3 - 3 } /threads ran for/ { ran = $6 + 0 }
    END { exit !(10 <= ran && ran <= 4 * awake + 1) }' report || fail "its running time is wrong:"
}

for signal in SIGTSTP SIGSTOP; do
  python3 "$sources/pause.py" $signal 1 3 "$PROGRAM" run sh -c \
    'seq 200 | OMP_NUM_THREADS=1 xargs -P 4 -I{} ./omp 10; seq 4 | xargs -P 4 -I{} ./fare 1 4' 2> report
  ran_only_while_awake
  has 'threads +in each fare +4 +1'
done

attach_through_a_pause
ran_only_while_awake
proposed 4x1
