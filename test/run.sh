#!/bin/sh
# Checks that a real job isn't changed by being watched. Its jobs are light, so it doesn't wait for
# a turn.
set -eu
. "$(dirname "$0")/common.inc"

echo fares > in
expect_exit 7 env RATE=3 "$PROGRAM" run sh -c 'cat; echo "$RATE $1"; echo extra >&3; exit 7' sh '-x y' < in 3> fd3
[ "$(cat out fd3)" = "$(printf 'fares\n3 -x y\nextra')" ] || fail "the job's streams were changed"
grep -q '^Watched for' report || fail "there's no report"

expect_exit 137 "$PROGRAM" run sh -c 'kill -KILL $$'
expect_exit 127 "$PROGRAM" run ./missing
expect_exit 126 "$PROGRAM" run ./in
expect_exit 125 "$PROGRAM" attach 4194304

# A report that can't be written doesn't change the exit code.
expect_exit 7 sh -c '"$PROGRAM" run sh -c "exit 7" 2>&-'
expect_exit 7 sh -c '"$PROGRAM" run sh -c "exit 7" 2> /dev/full'

# SIGTERM reaches the job, which chooses its own exit code.
"$PROGRAM" run sh -c 'trap "exit 9" TERM; : > ready; for _ in $(seq 300); do sleep 0.1; done' 2> report &
await_file ready
kill -TERM $!
await_exit 9 $!

# So does a scheduler's warning, which the job may use to save its work.
"$PROGRAM" run sh -c 'trap "exit 8" USR1; : > saving; for _ in $(seq 50); do sleep 0.1; done' 2> report &
await_file saving
kill -USR1 $!
await_exit 8 $!

# Under nohup, a hangup doesn't end the job.
nohup "$PROGRAM" run sh -c ': > immune; sleep 1' > out 2> report &
await_file immune
kill -HUP $!
wait $! || fail "the job didn't outlast a hangup"

# The job outlives a watcher that's killed.
"$PROGRAM" run sh -c ': > started; sleep 1; : > survived' 2> report &
await_file started
kill -KILL $!
await_file survived

# SIGABRT isn't passed on. It ends the watcher, and the job runs on.
ulimit -c 0
expect_exit 134 "$PROGRAM" run sh -c 'kill -ABRT $PPID; sleep .5; echo ran on; : > ran_on'
lacks 'Watched for'
await_file ran_on
[ "$(cat out)" = 'ran on' ] || fail "its output was $(cat out)"

# A sleeping process that the job leaves behind is neither waited for nor killed.
expect_exit 0 "$PROGRAM" run sh -c 'sleep 60 & echo $! > leftover'
kill "$(cat leftover)" || fail "the leftover process is gone"

# Orphans that exit are reaped, and aren't mistaken for the job.
expect_exit 5 "$PROGRAM" run sh -c 'for _ in $(seq 50); do (exit 1 &); done; sleep 0.3; exit 5'

# A shell that execs its last command leaves it the children that it had. They aren't in the job.
expect_exit 0 sh -c 'timeout 20 sh -c "while :; do :; done" & echo $! > earlier; exec "$PROGRAM" run sleep 0.5'
kill "$(cat earlier)" || fail "it waited for a process that wasn't the job's"
grep -q '^No sample caught a busy thread' report || fail "it counted a process that wasn't the job's"
