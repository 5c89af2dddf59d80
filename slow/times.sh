#!/bin/sh
# Watches real jobs whose threads and processes are brief. It needs four quiet processors, so it
# isn't in test/. Run it as: PROGRAM=$PWD/threadfit slow/times.sh
set -eu
. "$(dirname "$0")/../test/common.inc"
. "$sources/pauses.inc"
enter_empty_folder
choose_processors 4
build fare burst omp

# check SHELL_LINE RAN QUEUED [OPTIONS]: the times are right to within a third, or half a second.
check() {
  line=$1 ran=$2 queued=$3
  shift 3
  watch "$line" "$@"
  awk -v ran="$ran" -v queued="$queued" '
    function is_near(a, b) { return (a - b) ^ 2 <= (b / 3) ^ 2 || (a - b) ^ 2 <= 0.25 }
    /threads ran for/ { is_right = is_near($6 + 0, ran) && is_near($10 + 0, queued) }
    END { exit !is_right }' report || fail "expected it to run for ${ran}s and queue for ${queued}s:"
}

check './fare 8 4; seq 4 | xargs -P 4 -I{} ./burst 1.5 4 5' 38 15
has 'Leave this stage as it is\.'
has 'workers +under xargs +4 +4'
has 'threads +in each burst +4 +1'

check './burst 4 4 5' 15 0
has 'leave the job as it is'
check './burst 4 4 5' 15 0 --cores 2
has 'leave the job as it is'

check 'seq 4 | xargs -P 4 -I{} ./burst 4 4 5' 16 40
check 'seq 80 | xargs -P 4 -I{} ./fare 0.15 4' 13 37
check 'seq 2000 | xargs -P 4 -I{} ./fare 0.005 1' 11 0
has 'leave the job as it is'
check './fare 3 4 & ./burst 3 4 5; wait' 12 10

# A pause changes nothing.
line='seq 200 | OMP_NUM_THREADS=1 xargs -P 4 -I{} ./omp 10; seq 4 | xargs -P 4 -I{} ./fare 1 4'
for pause in 'SIGTSTP 1 30' 'SIGSTOP 1 3'; do
  python3 "$sources/pause.py" $pause "$PROGRAM" run taskset -c "$cpus" sh -c "$line" 2> report
  has 'ran for 1[34]\..s and queued for .*, which is 4[2-8]%'
  has 'workers +under xargs +4 +4'
  has 'threads +in each fare +4 +1'
done

attach_through_a_pause
has 'Watched for (5\.[5-9]|6\.[0-4])s'
has 'ran for 1[0-2]\..s and queued for .*, which is (4[6-9]|5[0-4])%'
has_stages exact '3s from 0s: 8 x 1 as 4 x 1, small'
echo passed
