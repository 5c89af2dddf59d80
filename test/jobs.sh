#!/bin/sh
# Watches real jobs on two processors. Other tests may add to the queueing, so nothing here depends
# on a quiet machine.
set -eu
. "$(dirname "$0")/common.inc"
take_turn
choose_processors 2
build fare burst
cp fare clean

# Each worker has 4 busy threads, 3 that sleep and 2 that poll.
watch 'seq 4 | xargs -P 4 -I{} ./fare 3 4 3 2'
has '16 busy threads at once on 2 processors \(CPU affinity\)'
has "aren't counted: 22\."
has 'workers +under xargs +4 +2 +xargs -P 2'
has 'threads +in each fare +4 +1'
has 'in all +16 +2'

# With those widths there's nothing more to propose, however many helpers there are.
watch 'seq 2 | xargs -P 2 -I{} ./fare 2 1 16'
has '2 busy threads at once'
has 'Leave this stage as it is'
lacks Proposed

# Six workers and then eight threads are two stages.
watch 'seq 6 | xargs -P 6 -I{} ./clean 2 1; ./fare 2 8'
has 'Stage 1: clean'
has 'in all +6 +2'
has 'Stage 2: fare'
has 'in all +8 +2'
lacks '(14|48) busy'

# Two steps of one program each have their own widths and memory.
watch 'seq 6 | xargs -P 6 -I{} ./fare 3 2 0 0 1; seq 2 | xargs -P 2 -I{} ./fare 3 6 0 0 100' --memory 150M
has 'workers +under xargs +6 +2'
has 'at [0-4]\.. MiB for each worker'
has 'workers +under xargs +2 +1'
has 'threads +in each fare +6 +2'
has 'at 10[0-4]\.. MiB for each worker'

# Threads that each live a few milliseconds, after a calm step. slow/times.sh checks the times.
watch './fare 4 2; seq 4 | xargs -P 4 -I{} ./burst 1.5 4 5'
has 'queued for [1-9][0-9]\..s'
has 'threads +in each burst +[45] +1'

# Launchers inside a launcher.
printf 'all: a b\na b:\n\t@seq 3 | xargs -P 3 -I{} ./fare 2 2\n' > Makefile
watch 'make -j 2'
has 'launchers +under make +2 +2 +make -j 2'
has 'workers +under xargs +3 +1'
has 'in all +12 +2'

# There's memory for one worker, which gets both processors. The shell exits without waiting.
watch 'for _ in 1 2 3; do ./fare 2 4 0 0 100 & done' --memory 150M
has 'workers +under the job +3 +1'
has 'threads +in each fare +4 +2'
has 'at 10[0-4]\.. MiB for each worker'

# Forked workers share their parent's memory, even those that exit as they're measured. The first
# child only sleeps, which keeps it shared between waves.
cat > forks.py <<'END'
import os, time
held = b"x" * (400 << 20)
if os.fork() == 0:
    time.sleep(3)
    os._exit(0)
print(flush=True)
stop = time.time() + 2.5
while time.time() < stop:
    for i in range(8):
        if os.fork() == 0:
            end = time.time() + 0.15 + i * 0.01
            while time.time() < end: pass
            os._exit(0)
    for i in range(8): os.wait()
os.wait()
END
mkfifo filled
taskset -c "$cpus" python3 forks.py > filled &
read -r _ < filled
"$PROGRAM" attach $! --for 2s --interval 10ms > report
wait
has 'for each worker'
lacks 'at [0-9]{3}\.. MiB for each worker'

# A job that's already running, and has thousands of threads.
taskset -c "$cpus" sh -c 'seq 8 | xargs -P 8 -I{} ./fare 8 8 500' &
sleep 1
"$PROGRAM" attach $! --for 5s > report
wait
has 'in all +64 +2'
has "aren't counted: 400[12]\."
