#!/bin/sh
# Tries real jobs, and checks their times. It needs four quiet processors, so it isn't in test/.
# Run it as: PROGRAM=$PWD/threadfit slow/try.sh
set -eu
. "$(dirname "$0")/../test/common.inc"
. "$sources/tries.inc"
enter_empty_folder
stay_on_processors 4
build fare omp boss

# One task is long.
try 0 --workers 4 sh -c 'printf "%s\n" 100 100 100 800 | xargs -P {workers} -I{} ./omp {}'
ran 4x4 4x1 2x2 1x4 4x4
has '^OMP_NUM_THREADS=4 sh -c .*xargs -P 1 '
try 0 sh -c 'printf "%s\n" 100 100 100 800 | xargs -P 4 -I{} ./omp {}'
ran 4x4 4x1
has 'leave the job as it is'

try 0 --workers 4 --threads 2 sh -c "$pool ./fare {threads} {threads}; test {threads} != 1 || exit 3"
ran 4x2 4x1 2x2
has 'failed with 3'
has 'leave the job as it is'
try 7 --workers 4 --threads 2 sh -c "$pool ./fare {threads} {threads}; exit 7"
ran 4x2

try 0 --workers 4 --threads 4 sh -c \
  "./fare 1 {threads}; $pool sh -c './fare 1 {threads} | ./fare 1 {threads}'"
ran 4x4 2x1 1x2
took 2 3 5
has 'leave the job as it is'

try 0 --threads 3 sh -c 'seq 4 | xargs -P 4 -I{} ./fare {threads} 3'
ran 4x3 4x1
took 3 1
has "didn't fit"
has 'leave the job as it is'
try 0 sh -c 'seq 4 | xargs -P 4 -I{} ./fare 3 3'
ran 4x3
has 'Nothing can be set'
try 0 --threads 4 ./fare 1 '{threads}'
ran 1x4
has 'The report proposes nothing'

# Only the first run has any work to do.
try 0 --threads 4 sh -c 'test -e done && exit; seq 4 | xargs -P 4 -I{} ./fare 2 {threads}; touch done'
ran 4x4 4x1 4x4
has 'no winner'

# The last round is at today's threads.
try 0 --workers 4 --threads 3 sh -c "$pool ./fare 1 {threads}"
ran 4x3 4x1 2x2 1x3
has 'leave the job as it is'

# Two threads are kept in each worker.
try 0 --min-threads 2 --workers 4 sh -c \
  'printf "%s\n" 100 100 100 800 | xargs -P {workers} -I{} ./omp {}'
proposed 2x2
ran 4x4 2x2 1x4 4x4
has 'The winner is 1 x 4\.'
seq 4 | xargs -P 4 -I{} ./omp 100 &
"$PROGRAM" attach $! --for 1s --min-threads 2 > report
wait
proposed 2x2
has 'xargs -P 2'
has 'OMP_NUM_THREADS=2'
"$PROGRAM" run --min-threads 2 sh -c 'seq 4 | xargs -P 4 -I{} ./fare 1 1' 2> report
has 'leave the job as it is'

# The dispatcher isn't counted, and no variable is given for the three threads that are.
"$PROGRAM" run --min-threads 4 sh -c 'seq 4 | xargs -P 4 -I{} ./boss 2' 2> report
proposed 1x3
has 'xargs -P 1'
lacks OMP_NUM_THREADS
echo passed
