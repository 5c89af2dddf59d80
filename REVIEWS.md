# Reviews

## 2027-01-07, of 0e83110
I read the code, and ran the built program on real jobs on four quiet processors. `fare`, `omp` and `burst` are test/job.c, test/omp.c and test/burst.c.

These gave the right answers: recursive make, `xz -T4` behind feeders, Python pools by fork, spawn and forkserver under `--memory`, 6,000 differently named scripts, a chain of 300 shells, 3,000 sleepers, a program replaced while running, control characters in a name, and the watcher watching itself. So did odd arguments, variables and PATHs, ignored signals, a full or closed standard error, and options at their limits. I didn't try control group limits, another user's job or a real OpenBLAS.

### Bugs, worst first
**1. `--min-threads` still cuts workers that were seen with enough busy threads.** The ticket and rule 14 say that no proposal or trial does. Their one exception is a stage that was seen with fewer, but samples caught all of these with four.

- A trial cuts a short stage:

      threadfit try --min-threads 2 --workers 8 sh -c 'echo OMP=$OMP_NUM_THREADS; seq 8 | xargs -P {workers} -I{} ./fare 15 1; ./omp 160'

  `omp` runs four busy threads, so a trial should leave it two or more. The report says "Not shown: 1 stage", and the trial prints `OMP=1`.
- A proposal cuts the threaded end of a worker that starts alone:

      threadfit run --min-threads 2 sh -c 'seq 8 | xargs -P 8 -I{} ./fare 0.5 4 0 0 0 25'

  Each worker has four busy threads for its last half second, and should keep two. The only proposal is 4 x 1, with 1 thread "seen".
- A trial does too. I used an OpenMP solver that computes alone for 4 seconds of processor time, then for 0.04 in each of four threads, and that refuses to start with one thread, as the ticket's does. `try --min-threads 2 --workers 8` on eight of them made one trial, with `OMP_NUM_THREADS=1`. It failed, and I was told to leave the job as it is. Under `run`, the same job happened to get a second stage, which kept two threads.
- The part that's cut needn't be brief. `run --min-threads 4 sh -c 'seq 4 | xargs -P 4 -I{} sh -c "./fare 9 2; ./fare 1.2 4"'` spends a fifth of its work at 4 x 4. The only proposal is 2 x 2, where 1 x 4 would keep the threads.
- Brief threads are cut too. `run --min-threads 4 sh -c 'seq 4 | xargs -P 4 -I{} ./burst 2 4 0.1'` proposed 3 threads in two runs of three. I can't say that a sample caught four here.

**2. "How" can leave out a library's variable.** README.md says that it's given if a worker has loaded OpenMP.

- `threadfit run sh -c './fare 3 4 | ./omp 400'` proposes 2 threads in each, and should give `OMP_NUM_THREADS=2`. "How" is empty. With the two programs swapped, it's there. It's also missing for `seq 4 | xargs -P 4 -I{} ./fare 1.5 4 & seq 4 | xargs -P 4 -I{} ./omp 100; wait`, where following "How" leaves `omp` its four threads.
- It also goes missing by chance when every worker is `omp`. That was one run in 12 of `run sh -c 'seq 100 | xargs -P 4 -I{} env OMP_WAIT_POLICY=passive ./omp 4'`.

**3. Some signals that can be caught end the watcher, and never reach the job.** NOTES.md says that `run` passes on each such signal.

    threadfit run bash -c 'trap "exit 9" ABRT; kill -ABRT $PPID; sleep .5; echo job ran on; exit 3'

It should exit with 9. It exits with 134 and no report, and the job runs on. SIGSEGV, SIGBUS, SIGFPE, SIGILL, SIGTRAP, SIGSYS and SIGSTKFLT end the watcher too. It's minor, though some supervisors do stop a job with SIGABRT.

### For the owner to decide
These follow README.md or NOTES.md, but could hurt a user. I saw each one.

- **A stage that isn't shown can break the memory limit.** Under `--memory 300M`, eight scripts each ran `./fare 30 2 0 0 10`, and then a Python step that filled 100 MiB and slept for 2 seconds. The only proposal is `xargs -P 4`, which "needs about 41.1 MiB". Those four would hold over 400. Should a stage with little work but much memory be shown?
- **Helpers that start late make the memory figure too low.** A script forked 8 workers of 20 MiB, and half a second later 6 sleeping stores of 40 MiB. Under `--memory 300M` it's proposed 4 workers and 169.5 MiB, but would hold about 325. With one late store of 200 MiB, it's cut to 1 worker, though 4 would fit. The last ticket's note found the same gap when a sample catches a pool half forked.
- **The ticket's own solver isn't helped if its dispatcher sleeps.** `run --min-threads 2 sh -c 'seq 8 | xargs -P 8 -I{} ./fare 1 1 1'` proposes 1 thread. It's NOTES.md's second open question.
- **With `OMP_PROC_BIND=true`, the proposal leaves three processors idle.** Four of `./omp 200` are proposed 4 x 1 with `OMP_NUM_THREADS=1`, and OpenMP then pins all four to one processor. That still queues 74% of the time and takes 4.0s, where 1 x 4 takes 1.0s. `run` gives no warning, though `try` finds 1 x 4.
- **A job's own queueing can be blamed on other programs.** `seq 4 | xargs -P 4 -I{} sh -c "./fare 7 1 | (sleep 4; exec ./fare 3 1)"` has 8 busy threads on 4 processors for 3 seconds, and queues 30% of the time. The later programs are taken for feeders, so it's told "it fits. It queued behind other programs". So is the longer of the two stages shown for four of `./burst 3 4 0.01`, whose threads are too brief to count.
- **Some pipelines are narrowed, with no warning.** Two programs joined by a named pipe are proposed 1 worker under `--cores 1`, which can't run. Three of `./fare 2 4 | ./fare 2 4` side by side are shown as 6 workers.
- **`timeout 1 threadfit run JOB` gives the job SIGTERM twice,** since `timeout` signals the whole process group.

## 2027-01-07, of 2238ff4
This review looked where the one above didn't, with the same programs on four quiet processors. The code hasn't changed since, and those findings aren't repeated here.

These gave the right answers: Java's parallel streams, Go, Node's worker threads, Python threads, `zstd -T4` under `run` and `try`, and the spec's 16 workers of 16 OpenMP threads. So did failed and killed trials among good ones, `try` around `run`, `attach` to a script that execs another, real-time signals and ways of writing `--memory`. It ran under low limits on address space, stack and open files, and left the job's limits alone. It took under a tenth of a processor at `--interval 1us`, and stayed at 3 MiB over 7,000 tasks of one program. I didn't try control group limits, another user's job or a real OpenBLAS either.

### Bugs, worst first
**1. A proposal goes over the memory limit when workers write to mapped memory.** Rule 2 says that the widths fit, and README.md that the pages of shared mappings count once, however narrow the layers.

- Each task fills its own part of one shared array. Save this as slices.py:

      import mmap, multiprocessing, sys, time
      out = mmap.mmap(-1, 400 << 20)
      def task(i):
          for m in range(50 * i, 50 * i + 50): out[m << 20:m + 1 << 20] = b"y" * (1 << 20)
          end = time.time() + 2
          while time.time() < end: pass
      multiprocessing.Pool(int(sys.argv[1])).map(task, range(8), 1)

  `threadfit run --memory 300M python3 slices.py 8` should say that no division fits, since the array is 400 MiB at any width. In three runs of three, it proposed 4 workers that need "about 218 MiB". I ran those four, and they held 423.
- Workers share their parent's table, and each writes to a mapped file. Save this as table.py:

      import mmap, os, tempfile, time
      table = b"x" * (400 << 20)
      for i in range(8):
          if os.fork(): continue
          file = tempfile.TemporaryFile(dir="."); file.truncate(64 << 20)
          out = mmap.mmap(file.fileno(), 0)
          for _ in range(64): out.write(b"y" * (1 << 20))
          end = time.time() + 3
          while time.time() < end: pass
          os._exit(0)
      for i in range(8): os.wait()

  `python3 table.py & sleep 1.2; threadfit attach $! --for 1s --memory 300M` should say that no division fits, since the table alone is 400 MiB. In three runs of three, it proposed 4 workers that need "about 231 MiB". So did `run`, in two of 12.

**2. `attach` misses workers that a shell starts in the background.** The help says that it watches a process "and all that it starts", and README.md doesn't list these under "What it can't see".

    python3 -c 'import os, time; time.sleep(1); [os.system("./fare 3 4 &") for _ in range(4)]; time.sleep(3)' &
    threadfit attach $!

All four start while it's watching. It should see 16 busy threads and propose 4 x 1, as `run` does. It says "No sample caught a busy thread", or once, "There's little queueing, so leave the job as it is". For `sh -c 'sleep 1; for i in 1 2 3 4; do (./fare 3 4 &); done; ./fare 3 1'`, it sees 1 of the 17 busy threads, and says "it fits. It queued behind other programs".

**3. Time spent suspended is counted as work, which can reverse the advice.**

    threadfit run sh -c 'seq 200 | OMP_NUM_THREADS=1 xargs -P 4 -I{} ./omp 10; seq 4 | xargs -P 4 -I{} ./fare 1 4'

Left alone, that runs for 14.0s and queues 46% of the time, and its second stage is proposed 4 x 1. After a second, I sent its process group SIGTSTP, as Ctrl-Z does, and SIGCONT a minute later. The answer should be the same, by rule 5, since nothing ran meanwhile. It said that the threads "ran for 254.0s" and queued 4% of the time, and "There's little queueing, so leave the job as it is".

**4. A launcher that computes is counted in a width, which is then given as the number of workers.**

- `try` runs a setting that's one too wide, and misses the one that fits. Save this as lead.py:

      import os, sys, time
      n = int(sys.argv[1])
      def work(s):
          end = time.process_time() + s
          while time.process_time() < end: pass
      for i in range(n):
          if not os.fork(): work(8 / n); os._exit(0)
      while n:
          work(0.01)
          if os.waitpid(-1, os.WNOHANG)[0]: n -= 1

  `threadfit try --cores 3 --workers 8 python3 lead.py {workers}` sees 9 and proposes 3, both with the launcher. So 2 workers fit, and should win. Its only trial has 3 workers beside the launcher, which "didn't fit", and there's no winner.
- "How" widens a layer, which NOTES.md says never happens. `threadfit run sh -c 'seq 1500 | xargs -P 3 -I{} ./fare 0.002 4'` should give `xargs -P 3` at most. About one run in ten shows "xargs and its children", and gives `xargs -P 4`.

**5. One step is shown as several stages, with advice that conflicts.** Rule 8 says that a step that tails off or flickers is one stage, and neither of its exceptions applies.

- With each worker pinned to a processor, `threadfit run sh -c 'seq 0 3 | xargs -P 4 -I{} taskset -c {} ./fare 3.{} 4'` should have one stage, proposed 4 x 1. In five runs of five it had three, with `xargs -P 4`, `xargs -P 3` and `xargs -P 2` for the same xargs. The last two lasted 0.1s each.
- With short tasks, `threadfit run sh -c 'seq 800 | xargs -P 8 -I{} ./fare 0.03 1'` had two stages in six runs of six. With `seq 4000` and `./fare 0.003 1`, it had one to four, and in five runs of six only some of them got a proposal.

**6. A job that waits for a background process to go is held up until the next sample.** Rule 6 says that being watched doesn't change the job.

    threadfit run --interval 20s sh -c 'p=$(sleep .2 >/dev/null & echo $!); while kill -0 $p 2>/dev/null; do sleep .1; done'

Alone, the job took under 2 seconds. Watched, it took 20.1. It's minor at the usual interval.

### For the owner to decide
These follow README.md or NOTES.md, or neither speaks of them, but they could hurt a user. I saw each one.

- **Files in memory aren't counted.** Eight workers each kept a scratch file of 100 MiB in /dev/shm, without mapping it. Under `--memory 300M`, they're proposed 4 workers that need "about 14.6 MiB". Those four held 400 MiB of RAM. Should such files count, or be listed under "What it can't see"?
- **All of a job's queueing can be in stages that aren't shown.** I ran 4 x 1 for a minute, and then 800 differently named copies of `./fare 0.1 4` under `xargs -P 4`. The job queued 42% of the time. The only advice was "Leave this stage as it is", above "Not shown: 206 stages".
- **Differently named tasks make the report and the watcher grow without end.** 28,000 copies of `./fare 0.1 2` under `xargs -P 8` gave 3,521 stages in 3,522 samples. The watcher grew steadily by 9 MiB a minute, which README.md doesn't warn of.
- **Fewer pinned workers have fewer processors than the proposal counts on.** `run --memory 250M sh -c 'seq 0 3 | xargs -P 4 -I{} taskset -c {} ./fare 2 4 0 0 100'` proposes 2 x 2. That has two processors, and still queues 49% of the time.
- **Workers with a low priority can be taken for sleeping helpers.** `for i in 1 2 3 4; do nice -n 19 sh -c "sleep .3; exec ./fare 3 1" & done; sleep .2; seq 4 | xargs -P 4 -I{} ./fare 3.5 1; wait` has 8 busy threads, and queues 46% of the time. Its only stage shows 4, queueing 1%, and is left as it is.
