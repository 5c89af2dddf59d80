#!/bin/sh
# Attaches to real jobs on four processors. Most have workers that are started in the background.
set -eu
. "$(dirname "$0")/common.inc"
take_turn
stay_on_processors 4
build fare omp

# Each worker's shell exits at once.
start_job() {
  sh -c 'sleep 1; for i in 1 2 3 4; do (./fare 3 4 &); done; sleep 3.2' &
  job=$!
}

saw_the_workers() {
  has '16 busy threads at once'
  proposed 4x1
  lacks omp
  wait
}

start_job
"$PROGRAM" attach $job > report
saw_the_workers

start_job
sleep 1.5
"$PROGRAM" attach $job --for 1s > report
saw_the_workers

# This shell's other program is in the job's process group, and started after it.
start_job
./omp 400 &
sleep 1.5
"$PROGRAM" attach $job --for 1s > report
saw_the_workers

# Workers that also leave the job's groups are only found by `run`. No sample sees these start.
leaving='sleep 1; for i in 1 2 3 4; do (setsid ./fare 2 4 &); done; sleep 2'
watch "$leaving"
saw_the_workers
sh -c "$leaving" &
"$PROGRAM" attach $! --interval 2s > report
wait
has 'No sample caught a busy thread'

# SIGTERM ends the watching with a report, and the job runs on.
sh -c 'seq 4 | xargs -P 4 -I{} ./fare 3 4' &
job=$!
"$PROGRAM" attach $job --for 1h > report &
sleep 1
kill -TERM $!
await_exit 0 $!
has '^Watched for [01]\.'
has '16 busy threads at once'
proposed 4x1
await_exit 0 $job
