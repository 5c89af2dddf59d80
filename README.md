# threadfit
threadfit finds nested parallelism in a Linux job, and tells you how to make the job fit its machine.

Suppose that you start sixteen simulations on sixteen processors, and each one's math library quietly starts sixteen threads. Now 256 threads take turns on those processors, and spend most of their time in a queue. threadfit watches the job, finds its layers of launchers, workers and threads, and measures how long they queue. It then proposes a width for each layer that fits your processors and your memory. If the job hardly queued, it tells you to leave it as it is.

It doesn't need root. It only reads /proc, /sys/fs/cgroup and the list of processors that are online.

## Watching a job
Put `threadfit run` in front of your command. The job runs as usual, and the report comes on standard error when it ends. From this folder, these lines build the program and a pretend simulation, and then watch four simulations of four threads each:

    stet build -o threadfit
    cc -O2 -pthread test/job.c -o /tmp/fare
    ./threadfit run sh -c 'seq 4 | xargs -P 4 -I{} /tmp/fare 3 4'

On four processors, that prints something like this:

    Watched for 3.0s, in 29 samples.
    The job's threads ran for 11.5s and queued for 34.7s, which is 75% of the time that they wanted a processor.

    Stage 1: fare, for 2.9s from 0.0s
      16 busy threads at once on 4 processors (CPU affinity), queueing 75% of the time.
      Sleeping threads, which aren't counted: 2.

      Layer    Where         Seen  Proposed  How
      workers  under xargs      4         4  xargs -P 4
      threads  in each fare     4         1
      in all                   16         4

      That needs about 800.0 KiB of the 22.8 GiB of memory that it may use, at 140.0 KiB for each worker.

A stage is a part of the job in which the same programs were busy, and each gets its own table. Here, four workers of four threads competed for four processors, so they queued for three quarters of the time. The proposal is to keep the four workers, and give each one thread. "How" gives the option or the variable that sets a width, if threadfit knows it.

There are two other ways to use it:
- `./threadfit attach PID` watches a job that's already running, for ten seconds.
- `./threadfit try PROGRAM` runs a job several times, once with each setting that fits, and tells you which was fastest. "Trying settings", below, has an example.

## What's proved, and what's only tested
The program is written in Stet, whose compiler proves claims about the code. Given what was read of a job, these are proved:
- The widths that are proposed for a stage never multiply to more than its processors, and they fit in its memory by the program's count.
- A thread that stayed asleep isn't counted as a competitor.
- Each stage's widths come from its own samples, so stages that never overlapped aren't added together.
- A job that queued for under 10% of the time gets no proposal.
- A proposal never narrows a layer that was found to be a pipeline. It leaves each worker the threads that you asked to keep, if it was seen to have that many.
- `attach` never starts or signals a process. `run` starts your job at most once, and works out its exit code from the job's.
- `try` only names a winner that it really ran, and that succeeded and fitted by what was recorded of it.

Reading the job is only tested. That includes finding its processes and its limits, passing the count of its threads on to a sample, telling helpers from workers and pipelines from pools, deciding which samples share a stage, and how close the estimates of time are. The tests use both a pretend /proc and real jobs.

So a proposal fits the job as the samples saw it, and they can miss things. "Limits" lists what they miss, and "The proofs in full" says exactly where each proof stops.

# Reference
The rest of this page gives the detailed rules and limits. NOTES.md has the finer ones.

## Commands and options

    threadfit run PROGRAM [ARGUMENTS...]   # starts a job, and reports on standard error when it ends
    threadfit attach PID [--for 10s]       # watches a running job, and reports on standard output
    threadfit try PROGRAM [ARGUMENTS...]   # runs a job with each setting that fits, and times it

All three take these options, which go before PROGRAM:
- `--cores N` and `--memory SIZE` make it plan for less than the system allows. They never raise a limit.
- `--min-threads N` keeps at least N threads in each worker. It's 1 by default.
- `--interval DURATION` sets the least time between samples, which is 100ms by default.

If any of a stage's workers was seen to have loaded OpenMP, OpenBLAS, MKL, BLIS or Julia, that stage's "How" gives the variable to set, such as `OPENBLAS_NUM_THREADS=1`.

`run` exits with the job's own code, or with 128 plus the number of a signal that killed the job. It exits with 126 or 127 if it can't start the job, with 2 for a wrong command line, and with 125 for any other failure. It passes signals on to the job.

## Trying settings
A proposal fits, but it may not be faster, as when one task is long. `try [--workers N] [--threads N] PROGRAM [ARGUMENTS...]` finds out. **It runs the job several times,** each to its end, with an empty standard input.

    cc -O2 -fopenmp test/omp.c -o /tmp/omp
    ./threadfit try --workers 4 sh -c 'printf "%s\n" 100 100 100 800 | xargs -P {workers} -I{} /tmp/omp {}'

The first run's usual report is followed by this, on standard error:

    Workers  Threads  Time  Queueing
          4        4  3.1s       68%  unchanged
          4        1  4.0s        0%
          2        2  2.3s        0%
          1        4  1.4s        0%
          4        4  3.2s       68%  unchanged

    The winner is 1 x 4. It saves 1.7s against the unchanged job's 3.1s. To run it:

    OMP_NUM_THREADS=4 sh -c 'printf "%s\n" 100 100 100 800 | xargs -P 1 -I{} /tmp/omp {}'

A setting is one number of workers and one of threads, for the whole job. They replace every `{workers}` and `{threads}` in the arguments. `--workers` and `--threads` give today's numbers, and each goes with its placeholder. A trial also sets the variables of every library above that the first run loaded, unless its threads are below `--min-threads`. A number that can't be set stays as seen.

1. **The job runs as it is.** That's all if it fails, the report proposes nothing, nothing can be set or no setting fits.
2. **Each setting runs once,** most workers first. For 1, 2, 4, 8... threads, and last for the most allowed, it takes the most workers that fit, and then the most threads that fit with those. Neither may exceed today's, or the most that were seen. A setting fits if every stage shown would fit its processors and its memory. The workers are taken to be each stage's outermost layer of processes that isn't a pipeline, wherever the placeholder really goes. Other layers stay as seen, and none is counted as wider than it was.
3. **The fastest trial wins,** by the clock, counting work that it leaves behind. One that doesn't exit with 0 has "failed". One that had more competitors than processors for over a tenth of its time, or held more memory than it may use, "didn't fit". Neither can win.
4. **The job runs as it is again,** since caches and finished work flatter later runs. That has to succeed, and the winner has to beat both unchanged runs by a tenth of the first one's time, and by half a second. If no trial beat the first by that much, this run is skipped.

With `--min-threads N`, the rounds are for N, 2N, 4N... threads and then the most allowed, which is the only one if N is above it. A trial never takes `{threads}` below N unless today's is, even if fewer were seen to be busy. If `--threads` is below N, and a job that loaded a library was seen with more threads than that, no setting fits.

If the first run had more processors than `--cores`, or held more than `--memory`, the fastest trial that succeeded and fitted wins even if it's slower, with no second run. Any saving may then be a cache's.

`try` exits with 0 whether or not there's a winner, and with the job's code if the first run fails or the sampling does. Signals reach the job as under `run`. After SIGINT, SIGQUIT, SIGTERM or SIGHUP, it starts no other run, gives the table so far, and exits with 128 plus the signal's number.

## Keeping threads
Some programs refuse to start with one thread. With `--min-threads N`, which `run`, `attach` and `try` all take, each worker keeps at least N, and fewer workers run instead. With `--min-threads 2`, the first example's job gets:

    Layer    Where         Seen  Proposed  How
    workers  under xargs      4         2  xargs -P 2
    threads  in each fare     4         2
    in all                   16         4

Outer layers are still filled first, and spare processors still go to threads, so `--min-threads 3` gives 1 x 4. If the threads don't fit the processors even with one worker, or one whole pipeline, no division fits. A job or a stage that would be left as it is still is.

For this option, a stage was seen with the most busy threads that any of its samples caught in one worker, however briefly, and its table shows that number. If that's fewer than N, it keeps as many as it had.

A report only counts busy threads, so if one of your program's sleeps while it hands out work, the report may show and propose fewer than N. It may also do that if the threads are so brief that no sample catches them all. On a very crowded machine, one sample may still take a sleeper for busy as it starts. But no library's variable is given under "How", or set in a trial, below N. Where it would be, it's left as you had it.

## Workers in the background
A worker whose shell exits at once, as with `(sim &)` or `os.system("sim &")`, no longer shows where it came from. `run` and `try` adopt those. `attach` has one rule: **a process that has lost its parent is the job's if it's in one of the job's process groups, and started after the process that you attached to.** Programs that your own shell is running still have their parent, so they don't count. That rule has limits:
- It misses a worker that also leaves the job's groups before a sample sees it, as with `(setsid sim &)` or `(timeout 1h sim &)`.
- A shell with no job control, such as a script, keeps all of its programs in one group. So what the others leave behind counts too, if it started after the job and two samples hadn't yet seen whose it was.
- A process is taken to have lost its parent if it's now under process 1, or under one outside its group that isn't the job's own shell. So if your shell is process 1, as in some containers, the later programs that it runs in the job's group count. Workers that are adopted by another process in their own group are missed.

## Times
Linux counts how long each thread has run and queued, and those are the times for any thread that two or more samples see. But they can only be read while the thread lives. So where threads or processes come and go between samples, **the time that's missed is an estimate,** by one rule: between two samples, as many competitors run as Linux gave processors for, and the rest queue. Those processors are the CPU affinity and the quota, and `--cores` plays no part.

That's applied to the time between a sample and the start of a competitor that's new at the next, if it took the place of one that exited, or if no other sample sees it. It only adds what Linux's own times leave out, and a program that feeds a pipeline takes its turn like a competitor. The job's times, and each stage's share of queueing, include the estimates.

An estimate can't see queueing behind other programs. It also rests on what the samples happened to catch, so it's rough if only a few of them caught the brief threads.

A pause, as after Ctrl-Z, adds no running or queueing time. If a sample finds the job stopped, or two are over a quarter of a second apart, the estimate only covers as much of that time as Linux's count of the job's processor time accounts for, or one thread's own times do. So a shorter pause that no sample sees is still taken for work. That count leaves out processes that nothing in the job waits for, so with samples that far apart, the estimate for a stream of those is too low. Lengths by the clock, including `try`'s, may include a pause.

## Memory
Narrowing a layer saves what its dropped members had to themselves. A member includes the scripts that wait for it alone, and the sleeping helpers that it started. So a proposal needs what's outside every layer, once, plus for each layer the number of members that would run in all, times the largest member's size apart from the layers below it. For two scripts that each run two solvers, the report might say:

    That needs about 494.6 MiB of the 600.0 MiB of memory that it may use, at 207.0 MiB for each launcher and 20.1 MiB for each worker.

A helper may run the workers' own program, as a pool's store does. Samples can't always tell that from an idle member, so there's one rule. Take the time in which at least half of a layer's seen width is busy under one launcher. If that's a second or more, a process beside those members is the launcher's helper if it's there for all of that time, and is asleep with nothing busy below it for three quarters of it. What it runs and what it did earlier don't matter. It counts with its launcher, and doesn't set the members' size.

So a pool's worker that never gets a task is charged as a helper, and so is one whose share takes under a quarter of that time. Narrowing would drop them, so the figure is then too high. If four of eight tasks take 2 seconds and four take 9, that can give too few workers, or say that nothing fits.

Loading counts as being busy, except in two cases:
- The launcher has no other child yet. Otherwise a store that's loading would be half of a pool of two.
- The layer's members are scripts that wait for their workers, and this one has no children. It still has to sleep for 0.75 seconds.

Two kinds of job are counted on the high side, and may be told that nothing fits when something would:
- A launcher that computes is charged beside as many workers as the width. So two processes of 100 MiB are refused 150 MiB, though the launcher alone would fit.
- If one script runs several times over and its pools take turns, only one pool is a layer. The largest is counted at the proposed width, and the others with all of their workers. So two pools of 8 workers of 50 MiB are refused 280 MiB, though 2 workers in each would fit.

Pages that a script filled, and shares only with what it forked, are that script's own, so dropping it saves them. If each of four scripts shares 200 MiB with its workers, a proposal for two scripts is charged 400.

Pages that are shared by scripts that are themselves forks of one parent, and still run its program, count once however narrow the layers. So if four such forks each fill 200 MiB and share it with their workers, a proposal for one is still charged for all 800. Before Linux 5.3, that goes for all shared pages.

A shared mapping counts whole and once, whichever worker wrote it, even one that has exited. That covers anonymous ones, memfds, System V segments, and mapped files in /dev/shm or another tmpfs. A mapped file on a disk is cache, which doesn't count, and writing to it changes no other figure. There are three limits:
- **Every shared mapping counts as staying,** since samples can't tell whether it would go with its worker. If eight workers each map 100 MiB of their own, a proposal for two is charged 800, and you may be told that nothing fits when something would.
- Linux doesn't say how much of a mapping has been written, so together they count for no more than the machine's shared memory, which is `Shmem` in /proc/meminfo. A part that's never written may be charged up to that, and one that's yet to be written or is swapped out may be left out.
- Another user's mappings can't be read, so they count by what each living process has touched. Before Linux 5.3, what's been touched may count twice.

## Pipelines
Branches under one launcher are a pipeline when one's standard output is a pipe that's the next one's standard input. Workers that only write to the same pipe aren't. A pipeline keeps its seen width, and the other layers are narrowed around it. For `seq 4 | xargs -P 4 -I{} sh -c './fare 3 4 | ./fare 3 4'`:

    Layer      Where         Seen  Proposed  How
    launchers  under xargs      4         2  xargs -P 2
    pipeline   under dash       2         2
    threads    in each fare     4         1

All of its programs count for memory, each at its own size. If it can't fit with one member in each of the other layers, no division fits, and the report gives the processors or the memory that it needs.

A program with one busy thread, which has computed under half as much as its pipeline's busiest branch, only feeds it, as gzip does xz. It counts for memory as a helper, but not as a competitor or in the width.

A pipeline is taken for workers, and may be narrowed, in these cases:
- Its pipes can't be read. That goes for another user's processes, for Linux before 5.14, for named pipes and sockets, and for a pipe that was opened by a name such as /dev/stdin. It can also happen if its programs live for only a few milliseconds.
- Only some of a layer's members are joined, as in `a | b & c` or `a | b & c | d`, or where the launcher computes too, or one task runs a pipeline and the next a pool.

If several of a pipeline's programs run pools, they all get the same width, and each is charged as the largest is, with the largest workers. So is a program that has the same name as one with a pool. That's on the high side if they differ in size.

## Steps of one program
Two steps are separate stages when one has at least twice as many workers, the other has at least twice as many threads in each worker, and each keeps its shape for a second or more. Each then has its own times, queueing, memory and proposal. A step that comes back later is the same stage, and a stage's start, tail and flicker belong to it.

These steps can't be told apart:
- Steps that differ by less than that, such as 8 workers of 4 threads and then 2 of 4, which looks like a tail.
- A pool, and a pipeline of the same programs that does more work.
- A step that doesn't keep its shape for a second, or that fewer than two samples caught.
- Steps on either side of one that's as wide as both, if the same workers run all three, or each worker lives for under a second. 8 x 1, 8 x 4 and 2 x 4 then look like a start, a middle and a tail. So do two steps that overlap for long.

Such steps are usually shown as one stage, with their times and queueing added up, the widths of the most crowded one that wasn't a blip, and the memory of the largest worker in any of them. So the proposal may cut one step's workers for memory that only another holds. To see each by itself, run it alone. A step that can't be told from either of two stages joins the one with nearly its shape, or else the one before it.

One step may be shown as several stages, each with its own proposal:
- A tail that's more work than its pool may be its own stage, as when three tasks take 1 second and a fourth takes 7.
- Tasks that are different programs may be different stages. 1,200 differently named programs under one xargs gave 264.
- Workers that are each pinned to a processor give another stage whenever one ends, since the rest have fewer processors.
- Tasks that take a few hundredths of a second or less may be split by whether their launcher was busy too. Some of those stages may get no proposal.

## Limits
### Where the advice can be wrong
- **A stage with under 1% of the largest one's work isn't shown.** It's only counted, and no proposal allows for it. So a last step that does little work but holds much memory may not fit at the proposed widths. And if all of a job's queueing is in such stages, the ones that are shown are left as they are.
- **`OMP_PROC_BIND=true` can defeat a proposal of one thread each,** since OpenMP then pins every worker to the same processor. `run` gives no warning, though `try` finds the better setting.
- **Pinned workers are counted as having all of their processors between them.** If the proposal has fewer workers, those have fewer processors than it counts on, and may still queue.
- **Workers with a low priority can be taken for sleeping helpers,** if they once slept and then hardly run beside the others. Their stage may be left as it is.
- **A job's own queueing can be blamed on other programs.** That happens if a pipeline's later program starts late and is taken for a feeder, or if threads live for well under a millisecond.
- **A launcher that computes counts in its layer's width.** So "How" may give one worker more than the job had, as with `xargs -P 4` for very short tasks under `xargs -P 3`. `try` may run a setting that's one worker too wide, and miss the one that fits.

### What it can't see
- A longer-lived thread's time after its last sample, if no other takes its place.
- A thread or process that exits while a sample is being read. So the estimates are too low for those that live a millisecond or so.
- Layers inside one process, such as a thread pool whose threads each call OpenMP. They show as one layer of threads.
- A helper that runs the members' program and doesn't meet the rule above, as when it starts late, leaves early or the pool is busy for under a second. It's taken for an idle member, which narrowing would drop, so the memory figure may be too low. If it's larger than the workers, it sets their size, and you may be given too few. That can also happen to a worker that never gets a task, if a sample catches its pool half forked or half gone.
- The first ten samples of a process that takes the pid of one outside the job, just as that one exits.
- Under `try`, what happens between samples. A run that no sample caught counts as having fitted, a brief peak of memory may be missed, and so may a library that's linked statically or only loaded briefly. A run that ends during a sample is timed to the end of that sample.
- Under `try`, something that a run left behind and that wakes after a quiet second. It isn't timed, and it may slow a later run.
- A file in /dev/shm or another tmpfs that none of the job's processes has mapped. Its memory isn't counted.
- Work that the job hands to a daemon or to another machine.
- All of a job with hundreds of busy threads for each processor. The watcher queues too, so it takes few samples and may see fewer workers than there are.

### What watching does to a job
- A signal to the whole process group reaches the job twice, since the watcher can't tell it from one of its own. `timeout` sends such a signal. This matters if a second SIGTERM cuts the job's cleanup short.
- SIGABRT, SIGSTKFLT and the signals for faults, such as SIGSEGV, aren't passed on. They end the watcher with no report, and the job runs on.
- The watcher only reaps the job's orphans at a sample. So a job that waits for one to go is held up until the next, which matters with a long `--interval`.

### What watching costs
- Large forks that write to mappings are slow to measure, so such a job gets few samples. With 64 forks of a 2 GiB table, `attach --for 5s` got one.
- The watcher keeps about 3 KiB for each process that has slept beside a busy one for three quarters of a second, even after it exits. A stream of differently named tasks makes both the watcher and the report grow without end, by about 9 MiB a minute in one test. For a long stream of either kind, use `attach --for`.

## The proofs in full
Two limits apply to all of it:
- **The proofs start from what was read.** Finding the job's processes, and reading /proc and the control groups, is only tested.
- **A proposal is proved for one stage, as its table shows it.** The table comes from one sample, apart from its threads under `--min-threads`, and which sample that is, which samples share a stage and which stages are shown are only tested. So without `--min-threads`, workers may at times have had more threads than the table says, and a stage that isn't shown may need more threads or memory than any proposal allows for.

**Processors**
- The proposed widths never multiply to more than the stage's processors.
- A sample's processors are the fewest that its competitors' CPU affinity, the quota and `--cores` allow.
- A stage has the processors of one of its own samples, and never more than `--cores`. If a sample had more competitors than processors, its stage isn't said to fit, and has no more processors than that sample. A sample that wasn't crowded may have had fewer than its stage.
- The widths that are seen in a sample multiply to at least its competitors, however uneven the tree of processes is.
- A layer that's found to be a pipeline keeps its seen width.
- A proposal leaves each worker at least `--min-threads` threads, or the most that any of the stage's samples caught in one worker if that's fewer.
- A stage is said to be short of processors only if its pipelines' widths and the threads to keep multiply to more than it has.
- No layer is proposed wider than its table says that it was seen, and threads are only taken away when one more in each worker wouldn't fit.

Only tested: leaving out offline processors, finding which control groups apply, which launcher a layer is named after, that no layer is seen wider than it was, which layers are pipelines, and keeping three quarters of the processors busy.

**Memory**
- The proposed widths fit in the stage's memory, by the count under "Memory" above. Memory is said to be too short only if that count is too large with one member in each layer that isn't a pipeline.
- With as many members in each layer as a measurement found, the count covers all that the job held then, including helpers, loading scripts and shared pages. That the layers nest is checked on every call.
- Each layer's size covers every member that was measured, with all that's below it apart from the next layer's members. A script that's still loading may be covered in part by the shared pages. What's outside the layers is covered too, with all of the shared pages.
- A worker's size is no more than one worker was measured to hold, so a helper doesn't set it.
- Adding the shared mappings to a measurement changes no process's figures. A measurement loses nothing else that was read, with two exceptions: what a process that was just forked showed as its own, and the pages shared by forking if a fork exited meanwhile.
- A stage counts all of its measurements, and may use the least memory that any of them allowed, which is never more than `--memory`. If it has no measurement, it borrows an earlier sample's.

Which processes are helpers, and which are members of which layer, is only tested. If a helper is taken for a member, a narrower job can need more than its proposal says. The tests draw nested jobs, and compare each proposal with the total of the job at those widths.

Also only tested:
- That the watcher never forgets a helper that has exited, which the rules on the count and on a worker's size rely on.
- Which launcher is charged for a helper, even once its parent has exited, that a second, idle pool of the same script is charged, and how many of a pipeline's programs count as having a pool.
- That the sizes other than a worker's aren't too large.
- Finding the shared mappings and adding them up, and telling a process's own pages from those of what it maps.
- Spotting the two exceptions above, what then counts, and which shared pages are a script's own.
- When memory is measured, which measurement is borrowed or dropped, and passing on what's free on the machine and in the control group.

**Threads and stages**
- A thread isn't counted if it's asleep at a sample, or if it was asleep at the sample before and has neither run nor queued since. One that's runnable at both, and has never been seen asleep or taken for a helper that's waking, is counted. Threads are matched by their ids.
- Each sample that's recorded is in exactly one stage. A stage's length, running time and queueing are the sums of its own samples'.
- A stage's widths are those of one of its own samples, though with `--min-threads` its threads may be another's. So stages that never overlapped aren't added together.
- An estimate of missed time adds no queueing if there was a processor for each competitor, and no more running time than the processors had. Nothing is estimated unless a competitor has exited.
- After a pause that was seen, or over a quarter of a second between samples, an estimate adds no more running time than the job was read to have had, or than its processors had in the longest that one of its threads wanted one.

Only tested: spotting a helper that wakes briefly, leaving out the programs that feed a pipeline, passing the remaining threads on to the sample, and adding up their times. So is spotting a pause, that it adds no queueing and changes no advice, what an estimate is given, that it comes to what was missed, and that it goes to the right stage.

**The report**
- Nothing is proposed if the job or the stage queued for under 10% of the time, or if the stage has a processor for each competitor. Any other stage that's shown gets widths, unless no division fits.
- If the job was busy but hardly queued, the report ends by saying to leave it as it is.
- The numbers in a stage's table are the widths that were seen and proposed for it, and their totals. A launcher's option has its proposed width, and the memory that a proposal is said to need is the count for those widths.
- A stage's variables are worked out from the libraries of all of its own samples, and no others.
- "How" gives no variable for a proposal that has fewer threads than `--min-threads`.

Only tested: reading which libraries a worker has loaded, giving each one's variable once, the other figures, how sizes are rounded, and laying out the text.

**Trying settings**
- Every setting that's tried fits the processors and the memory of each stage shown for the first run, by a proposal's count, with pipelines whole. That count supposes that `{workers}` sets the outermost layer that isn't a pipeline, and that no stage gets wider than it was seen. A real trial may differ.
- Neither of a setting's numbers exceeds the one given by `--workers` or `--threads`.
- A trial never takes `{threads}` below `--min-threads`, or below `--threads` if that's fewer.
- A trial never sets a library's variable below `--min-threads`.
- A winner was really run, exited with 0 and fitted by what was recorded of it. No other trial that did so was faster.
- Unless the job was taken to be over `--cores` or `--memory`, there's a winner exactly when such a trial beat both unchanged runs by the margin, and the second of those succeeded. A winner is only said to save time if it beat the faster one.

Only tested: that the options reach `try`, which settings are tried and in what order, and putting them into the arguments and variables. So is recording a run's time, crowding and memory, finding that the job was over those limits, when the second unchanged run is made, and the rest of the table and the text.

**The job**
- `attach` never signals a process or starts one.
- `run` starts the job at most once, with the watcher's own input and no variable added.
- `run` and `try` only send the job a signal that they have just received, and never SIGINT, SIGQUIT or SIGXCPU.
- Once `run` has seen the job end, the exit code that it works out is the job's, or 128 plus its signal.

Only tested: that the job gets the other signals, keeps its streams and outlives a watcher that fails, and what `try` does after a signal.

No proof rules out a panic. Indexes and arithmetic that the compiler can't prove safe are checked at run time.

## The code and its tests
Start with src/survey.stet, which takes each sample. The opening comment of src/stages.stet says how samples become stages. src/advice.stet decides what to propose, and src/trials.stet runs `try`.

`stet test` runs the tests beside the code. Those on a pretend /proc share src/fake_job.tests, and control group limits are only tested there.

`stet test --scripts` also runs the scripts in test/, which watch real jobs and share test/common.inc. On two processors, they run nested jobs with up to 4,000 threads, and ones that start up, flicker, tail off or have two steps. On four, they run jobs whose scripts and helpers hold or share memory, pools with a store or idle workers, workers that write to mappings or start in the background, and pipelines. They also suspend and signal jobs, keep threads, check the variables and try settings.

slow/steps.sh runs larger jobs, slow/times.sh ones with brief threads or a pause, and slow/try.sh more trials. They check the times, so they're run by hand, on four quiet processors.
