# Reviews

## 2027-01-07, of 0e83110
I read the code, and ran the built program on real jobs on four quiet processors. `fare`, `omp` and `burst` are test/job.c, test/omp.c and test/burst.c.

These gave the right answers: recursive make, `xz -T4` behind feeders, Python pools by fork, spawn and forkserver under `--memory`, 6,000 differently named scripts, a chain of 300 shells, 3,000 sleepers, a program replaced while running, control characters in a name, and the watcher watching itself. So did odd arguments, variables and PATHs, ignored signals, a full or closed standard error, and options at their limits. I didn't try control group limits, another user's job or a real OpenBLAS.

### Bugs, worst first
**1. `--min-threads` still cuts workers that were seen with enough busy threads.** The ticket and rule 14 say that no proposal or trial does. Their one exception is a stage that was seen with fewer, but samples caught all of these with four.

- A trial cuts a short stage:

      threadfit try --min-threads 2 --workers 8 sh -c 'echo OMP=$OMP_NUM_THREADS; seq 8 | xargs -P {workers} -I{} ./fare 15 1; ./omp 160'

  `omp` runs four busy threads, so a trial should leave it two or more. The report says "Not shown: 1 stage", and the trial prints `OMP=1`.
- A proposal cuts the threaded end of a worker that starts alone:

      threadfit run --min-threads 2 sh -c 'seq 8 | xargs -P 8 -I{} ./fare 0.5 4 0 0 0 25'

  Each worker has four busy threads for its last half second, and should keep two. The only proposal is 4 x 1, with 1 thread "seen".
- A trial does too. I used an OpenMP solver that computes alone for 4 seconds of processor time, then for 0.04 in each of four threads, and that refuses to start with one thread, as the ticket's does. `try --min-threads 2 --workers 8` on eight of them made one trial, with `OMP_NUM_THREADS=1`. It failed, and I was told to leave the job as it is. Under `run`, the same job happened to get a second stage, which kept two threads.
- The part that's cut needn't be brief. `run --min-threads 4 sh -c 'seq 4 | xargs -P 4 -I{} sh -c "./fare 9 2; ./fare 1.2 4"'` spends a fifth of its work at 4 x 4. The only proposal is 2 x 2, where 1 x 4 would keep the threads.
- Brief threads are cut too. `run --min-threads 4 sh -c 'seq 4 | xargs -P 4 -I{} ./burst 2 4 0.1'` proposed 3 threads in two runs of three. I can't say that a sample caught four here.

**2. "How" can leave out a library's variable.** README.md says that it's given if a worker has loaded OpenMP.

- `threadfit run sh -c './fare 3 4 | ./omp 400'` proposes 2 threads in each, and should give `OMP_NUM_THREADS=2`. "How" is empty. With the two programs swapped, it's there. It's also missing for `seq 4 | xargs -P 4 -I{} ./fare 1.5 4 & seq 4 | xargs -P 4 -I{} ./omp 100; wait`, where following "How" leaves `omp` its four threads.
- It also goes missing by chance when every worker is `omp`. That was one run in 12 of `run sh -c 'seq 100 | xargs -P 4 -I{} env OMP_WAIT_POLICY=passive ./omp 4'`.

**3. Some signals that can be caught end the watcher, and never reach the job.** NOTES.md says that `run` passes on each such signal.

    threadfit run bash -c 'trap "exit 9" ABRT; kill -ABRT $PPID; sleep .5; echo job ran on; exit 3'

It should exit with 9. It exits with 134 and no report, and the job runs on. SIGSEGV, SIGBUS, SIGFPE, SIGILL, SIGTRAP, SIGSYS and SIGSTKFLT end the watcher too. It's minor, though some supervisors do stop a job with SIGABRT.

### For the owner to decide
These follow README.md or NOTES.md, but could hurt a user. I saw each one.

- **A stage that isn't shown can break the memory limit.** Under `--memory 300M`, eight scripts each ran `./fare 30 2 0 0 10`, and then a Python step that filled 100 MiB and slept for 2 seconds. The only proposal is `xargs -P 4`, which "needs about 41.1 MiB". Those four would hold over 400. Should a stage with little work but much memory be shown?
- **Helpers that start late make the memory figure too low.** A script forked 8 workers of 20 MiB, and half a second later 6 sleeping stores of 40 MiB. Under `--memory 300M` it's proposed 4 workers and 169.5 MiB, but would hold about 325. With one late store of 200 MiB, it's cut to 1 worker, though 4 would fit. The last ticket's note found the same gap when a sample catches a pool half forked.
- **The ticket's own solver isn't helped if its dispatcher sleeps.** `run --min-threads 2 sh -c 'seq 8 | xargs -P 8 -I{} ./fare 1 1 1'` proposes 1 thread. It's NOTES.md's second open question.
- **With `OMP_PROC_BIND=true`, the proposal leaves three processors idle.** Four of `./omp 200` are proposed 4 x 1 with `OMP_NUM_THREADS=1`, and OpenMP then pins all four to one processor. That still queues 74% of the time and takes 4.0s, where 1 x 4 takes 1.0s. `run` gives no warning, though `try` finds 1 x 4.
- **A job's own queueing can be blamed on other programs.** `seq 4 | xargs -P 4 -I{} sh -c "./fare 7 1 | (sleep 4; exec ./fare 3 1)"` has 8 busy threads on 4 processors for 3 seconds, and queues 30% of the time. The later programs are taken for feeders, so it's told "it fits. It queued behind other programs". So is the longer of the two stages shown for four of `./burst 3 4 0.01`, whose threads are too brief to count.
- **Some pipelines are narrowed, with no warning.** Two programs joined by a named pipe are proposed 1 worker under `--cores 1`, which can't run. Three of `./fare 2 4 | ./fare 2 4` side by side are shown as 6 workers.
- **`timeout 1 threadfit run JOB` gives the job SIGTERM twice,** since `timeout` signals the whole process group.
