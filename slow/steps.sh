#!/bin/sh
# Watches real jobs that have several steps. It needs four quiet processors and over a minute, so
# it isn't in test/. Run it as: PROGRAM=$PWD/threadfit slow/steps.sh
set -eu

here=$(cd "$(dirname "$0")" && pwd)
folder=$(mktemp -d)
trap 'rm -r "$folder"' EXIT
cd "$folder"
cc -O2 -pthread "$here/../test/job.c" -o fare
cc -O2 -pthread "$here/../test/barrier.c" -o barrier
cpus=$(python3 -c 'import os; print(",".join(map(str, sorted(os.sched_getaffinity(0))[:4])))')

# check SHELL_LINE STAGE...: each STAGE is a pattern, with times rounded to the second. Workers
# are small if each holds under 5 MiB.
check() {
  line=$1
  shift
  "$PROGRAM" --memory 700M run taskset -c "$cpus" sh -c \
    'step() { n=$1; shift; seq $n | xargs -P $n -I{} ./fare "$@"; }; '"$line" 2> report
  found=$(awk '
    /^Stage/ { printf "%s%.0fs from %.0fs:", separator, $(NF - 2), $NF; separator = ";" }
    $1 == "workers" { sub(/.*under [^ ]+( [^ 0-9][^ ]*)?/, ""); seen = $1; proposed = $2 }
    $1 == "threads" { printf " %s x %s as %s x %s", seen, $(NF - 1), proposed, $NF }
    /for each worker/ {
      if ($(NF - 3) ~ /^(B|KiB)$/ || $(NF - 3) == "MiB" && $(NF - 4) < 5) printf ", small"
      else printf ", %.0f %s", $(NF - 4), $(NF - 3)
    }' report)
  expected=$(IFS=';'; echo "$*")
  echo "$found" | grep -qxE -- "$expected" && return
  printf '%s\nexpected: %s\nfound:    %s\n' "$line" "$expected" "$found"
  cat report
  exit 1
}

check 'step 12 3 2 0 0 1; step 2 3 6 0 0 300' \
  '3s from 0s: 12 x 2 as 4 x 1, small' '3s from 3s: 2 x 6 as 2 x 2, 300 MiB'
check 'step 2 3 6 0 0 300; step 12 3 2 0 0 1' \
  '3s from 0s: 2 x 6 as 2 x 2, 300 MiB' '3s from 3s: 12 x 2 as 4 x 1, small'
check 'step 8 3 2; step 2 3 8' \
  '3s from 0s: 8 x 2 as 4 x 1, small' '3s from 3s: 2 x 8 as 2 x 2, small'
check 'step 2 2 8; step 8 2 2; step 2 2 8' \
  '4s from 0s: 2 x 8 as 2 x 2, small' '2s from 2s: 8 x 2 as 4 x 1, small'
check 'step 16 6 2; step 2 2 4' \
  '6s from 0s: 16 x 2 as 4 x 1, small' '2s from 6s: 2 x 4 as 2 x 2, small'

# One step that tails off, one of short workers, and one that flickers.
check 'echo 2 2 2 2 2 2 4 4 | tr " " "\n" | xargs -P 8 -I{} ./fare {} 4' \
  '4s from 0s: 8 x 4 as 4 x 1, small'
check 'seq 200 | xargs -P 4 -I{} ./fare 0.05 4' '[34]s from 0s: 4 x 4 as 4 x 1, small'
check 'seq 8 | xargs -P 8 -I{} ./barrier 4 4' '4s from 0s: [4-8] x [2-4] as 4 x 1, small'

# Each of those beside another step.
check 'echo 2 2 2 2 2 2 4 4 | tr " " "\n" | xargs -P 8 -I{} ./fare {} 2; step 2 3 8 0 0 300' \
  '4s from 0s: 8 x 2 as 4 x 1, small' '3s from 4s: 2 x 8 as 2 x 2, 300 MiB'
check 'seq 200 | xargs -P 8 -I{} ./fare 0.1 2; step 2 3 8 0 0 300' \
  '3s from 0s: 8 x 2 as 4 x 1, small' '3s from 3s: 2 x 8 as 2 x 2, 300 MiB'
check 'seq 12 | xargs -P 12 -I{} ./barrier 3 3; seq 2 | xargs -P 2 -I{} ./barrier 3 16' \
  '3s from 0s: (9|1[0-2]) x [23] as 4 x 1, small' '3s from 3s: 2 x [0-9]+ as 2 x 2, small'

# One script that opens two pools in turn. Hashing runs without Python's global lock.
cat > pools.py <<'END'
import hashlib, multiprocessing, threading, time

def work(threads, mebibytes):
    held, block, end = b"x" * (mebibytes << 20), bytes(1 << 22), time.time() + 3
    def compute():
        while time.time() < end: hashlib.sha256(block)
    for _ in range(threads - 1): threading.Thread(target=compute).start()
    compute()

if __name__ == "__main__":
    for workers, threads, mebibytes in (12, 2, 1), (2, 6, 300):
        with multiprocessing.get_context("fork").Pool(workers) as pool:
            pool.starmap(work, [(threads, mebibytes)] * workers, 1)
END
check 'python3 pools.py' \
  '3s from 0s: 12 x 2 as 4 x 1, small' '3s from 3s: 2 x 6 as 2 x 2, 30[0-9] MiB'
echo passed
