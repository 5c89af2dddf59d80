#!/bin/sh
# Checks the variables under "How" for real jobs, on four processors.
set -eu
. "$(dirname "$0")/common.inc"
take_turn
stay_on_processors 4
build fare omp

# Only one of a stage's two programs has loaded OpenMP.
for line in './fare 3 4 | ./omp 400' './omp 400 | ./fare 3 4'; do
  watch "$line"
  has 'threads .* 4 +2 +OMP_NUM_THREADS=2$'
done

watch 'seq 4 | xargs -P 4 -I{} ./fare 1.5 4 & seq 4 | xargs -P 4 -I{} ./omp 100; wait'
has 'threads .* 1 +OMP_NUM_THREADS=1$'

# Any one of these may exit before its libraries are read.
for _ in $(seq 10); do
  watch 'seq 100 | xargs -P 4 -I{} env OMP_WAIT_POLICY=passive ./omp 4'
  lacks 'in each omp +[0-9]+ +1$'
done
