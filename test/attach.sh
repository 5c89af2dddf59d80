#!/bin/sh
# Attaches to real jobs whose workers are started in the background, on four processors.
set -eu
. "$(dirname "$0")/common.inc"
take_turn
stay_on_processors 4
build fare omp

# Each worker's shell exits at once.
start_job() {
  sh -c 'sleep 1; for i in 1 2 3 4; do (./fare 3 4 &); done; sleep 3.2' &
  job=$!
}

saw_the_workers() {
  has '16 busy threads at once'
  proposed 4x1
  lacks omp
  wait
}

start_job
"$PROGRAM" attach $job > report
saw_the_workers

start_job
sleep 1.5
"$PROGRAM" attach $job --for 1s > report
saw_the_workers

# This shell's other program is in the job's process group, and started after it.
start_job
./omp 400 &
sleep 1.5
"$PROGRAM" attach $job --for 1s > report
saw_the_workers
