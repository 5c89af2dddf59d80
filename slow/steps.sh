#!/bin/sh
# Watches real jobs that have several steps. It needs four quiet processors and over a minute, so
# it isn't in test/. Run it as: PROGRAM=$PWD/threadfit slow/steps.sh
set -eu
. "$(dirname "$0")/../test/common.inc"
enter_empty_folder
choose_processors 4
build fare barrier

# check SHELL_LINE STAGE...: there's a pattern for each stage, in stages.py's exact view.
check() {
  watch 'step() { n=$1; shift; seq $n | xargs -P $n -I{} ./fare "$@"; }; '"$1" --memory 700M
  shift
  has_stages exact "$@"
}

check 'step 12 3 2 0 0 1; step 2 3 6 0 0 300' \
  '3s from 0s: 12 x 2 as 4 x 1, small' '3s from 3s: 2 x 6 as 2 x 2, 300 MiB'
check 'step 2 3 6 0 0 300; step 12 3 2 0 0 1' \
  '3s from 0s: 2 x 6 as 2 x 2, 300 MiB' '3s from 3s: 12 x 2 as 4 x 1, small'
check 'step 8 3 2; step 2 3 8' \
  '3s from 0s: 8 x 2 as 4 x 1, small' '3s from 3s: 2 x 8 as 2 x 2, small'
check 'step 2 2 8; step 8 2 2; step 2 2 8' \
  '4s from 0s: 2 x 8 as 2 x 2, small' '2s from 2s: 8 x 2 as 4 x 1, small'
check 'step 16 6 2; step 2 2 4' \
  '6s from 0s: 16 x 2 as 4 x 1, small' '2s from 6s: 2 x 4 as 2 x 2, small'

# One step that tails off, one of short workers, and one that flickers.
check 'echo 2 2 2 2 2 2 4 4 | tr " " "\n" | xargs -P 8 -I{} ./fare {} 4' \
  '4s from 0s: 8 x 4 as 4 x 1, small'
check 'seq 200 | xargs -P 4 -I{} ./fare 0.05 4' '[34]s from 0s: 4 x 4 as 4 x 1, small'
check 'seq 8 | xargs -P 8 -I{} ./barrier 4 4' '4s from 0s: [4-8] x [2-4] as 4 x 1, small'

# Each of those beside another step.
check 'echo 2 2 2 2 2 2 4 4 | tr " " "\n" | xargs -P 8 -I{} ./fare {} 2; step 2 3 8 0 0 300' \
  '4s from 0s: 8 x 2 as 4 x 1, small' '3s from 4s: 2 x 8 as 2 x 2, 300 MiB'
check 'seq 200 | xargs -P 8 -I{} ./fare 0.1 2; step 2 3 8 0 0 300' \
  '3s from 0s: 8 x 2 as 4 x 1, small' '3s from 3s: 2 x 8 as 2 x 2, 300 MiB'
check 'seq 12 | xargs -P 12 -I{} ./barrier 3 3; seq 2 | xargs -P 2 -I{} ./barrier 3 16' \
  '3s from 0s: (9|1[0-2]) x [23] as 4 x 1, small' '3s from 3s: 2 x [0-9]+ as 2 x 2, small'

# One script that opens two pools in turn. Hashing runs without Python's global lock.
cat > pools.py <<'END'
import hashlib, multiprocessing, threading, time

def work(threads, mebibytes):
    held, block, end = b"x" * (mebibytes << 20), bytes(1 << 22), time.time() + 3
    def compute():
        while time.time() < end: hashlib.sha256(block)
    for _ in range(threads - 1): threading.Thread(target=compute).start()
    compute()

if __name__ == "__main__":
    for workers, threads, mebibytes in (12, 2, 1), (2, 6, 300):
        with multiprocessing.get_context("fork").Pool(workers) as pool:
            pool.starmap(work, [(threads, mebibytes)] * workers, 1)
END
check 'python3 pools.py' \
  '3s from 0s: 12 x 2 as 4 x 1, small' '3s from 3s: 2 x 6 as 2 x 2, 30[0-9] MiB'
echo passed
