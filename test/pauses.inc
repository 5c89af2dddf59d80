# For the scripts that suspend a job. It comes after common.inc.

# Attaches to eight workers, and stops them for 3 seconds while the watcher runs on.
attach_through_a_pause() {
  setsid sh -c 'seq 8 | OMP_NUM_THREADS=1 xargs -P 8 -I{} ./omp 300' &
  job=$!
  "$PROGRAM" attach $job --for 30s > report &
  watcher=$!
  sleep 1
  kill -s STOP -- -$job
  sleep 3
  kill -s CONT -- -$job
  await_exit 0 $watcher
  wait
}
