# Notes

## Rules that must always hold
README.md describes each exception.

1. The widths that I'm given never multiply to more than the processors that my job may use, as it was seen.
2. The widths that I'm given fit in the memory that my job may use, counting every launcher, script, helper, worker and shared mapping that would stay, by what it was seen to hold. I'm told that no division fits only if the job doesn't fit with its pipelines whole, one member in each other layer of processes, and the threads that I asked to keep. There are two kinds of exception:
   - The count is too low for a stage that isn't shown, a helper that's taken for a member, as when it starts late, and a file in memory that isn't mapped.
   - It's too high for a launcher that computes, pools that take turns, a pipeline's pools, shared mappings, and a worker or a helper that's taken for the other.
3. A thread that stayed asleep isn't counted as a competitor.
4. Stages that never overlapped aren't added together.
5. If my job hardly queued, I'm told to leave it as it is. If it queued a lot, I'm not told otherwise because its threads were brief. The exception is threads that live for well under a millisecond, whose stage may be said to fit.
6. Being watched doesn't change my job: it keeps its input, its output and its exit code, and it isn't killed if the watcher fails. `run` starts it once, and changes nothing in it. `try` only changes its input, its placeholders and its libraries' variables, and has its own exit code. There are two exceptions: a signal to the whole process group reaches the job twice, and a job that waits for an orphaned process to go is held up until the next sample.
7. A stage's widths, times and memory come from that stage alone. README.md says which steps share a stage.
8. One step that starts up, flickers or tails off is still one stage. The exceptions, which may each give several, are a tail that's more work than its pool, tasks that are different programs, pinned workers that end at different times, and tasks so short that their launcher is often busy too.
9. A worker that has done its share and waits for the others is still a worker. The exception is one whose share took under a quarter of the time, which is a helper.
10. With as many members in each layer as were there, the count of memory leaves nothing out.
11. A proposal never narrows a pipeline. README.md says which ones can't be told from workers.
12. I'm only given a winner that was really run, succeeded and fitted, and only told that it's faster if it was.
13. Every setting that's tried fits my processors and my memory by the first run's count, with pipelines whole.
14. No proposal or trial cuts my workers to fewer threads than I asked to keep. A stage that no sample caught with that many keeps the most that one did. No library's variable is given or set below the number that I asked for.
15. Suspending my job doesn't add to its running or queueing time, or change the advice. README.md says how short a pause can be missed.

## Other rules

### Threads
- A thread competes if it's running or queueing at a sample, and is busy. It's busy if it's new, was runnable at the sample before too, or wanted a processor for a tenth of the time between them. One that's busy but blocked at a sample, as at a barrier, is counted neither as competing nor as sleeping.
- A thread that has been seen asleep, and runs under a tenth as much as the average runnable one, is a sleeping helper however long it queues.
- A thread that's caught waking is taken to be asleep, so a dispatcher doesn't add to the threads to keep. That's one that has run for under 10 ms in all, and has slept more than once, if a younger one in its process has run for 10 ms and four times as much. If it has run for under 1 ms, that may be an older one too.

### Layers and pipelines
- A layer is a process with several busy branches, and a launcher that computes is one of its own. In an uneven tree, each layer is as wide as its widest member, and the threads are the widest worker's busy ones.
- A pipeline is a layer too, as wide as its busy branches. It runs through programs that sleep, and a program stays in it after its pipes have closed or its neighbor has exited. A pipe that several siblings write to, or read from, joins none of them.
- A pipeline that's being set up or taken down doesn't make a pool of its layer, if one beside it is whole.
- A feeder is judged by all of its branch's processor time since it started, with that of threads and children that have ended. It's left out even if only some of its layer's members are joined, so four of `gzip | xz &` under one shell are four workers. Its time counts for the job, but not for its stage, and it isn't among the sleeping threads while it's busy.

### Stages
- A stage is the samples in which the same programs were busy in much the same shape, even if they weren't in a row. A program that's run at another depth in the tree of processes counts as another program. It's shown by its most crowded sample that wasn't a blip.
- A part with another layer than the rest of its stage is a blip if it has under a tenth as much work, or if the layer only adds a few processes of one thread. The proposal doesn't narrow that layer. A pipeline that isn't a blip is its own stage beside a pool of the same programs that does more work.
- A step keeps its shape if the first, the last and two thirds of a second's samples are less than a factor of two from their median, in both workers and threads. A step that's up to two samples short of a second may count. Its workers are all of its busy processes, in however many layers.
- A long start and a long tail are two steps if they meet the rule for two, as 8 workers of 1 thread and then 2 of 4 do.
- What lies between two steps goes with the step whose workers they were. If the same workers run both, it's the first one's tail while it has that step's threads or about its number of workers, or workers are still leaving. After that it's the second one's start.
- A stage's libraries are those of the processes that competed in any of its samples, even if each had one thread. A launcher's only count at a sample in which it had several busy threads, or nothing busy below it.
- A job is suspended at a sample if one of its processes is stopped and none of its threads is runnable. Such a sample is in no stage. A stage's length leaves out most of a pause, but its start, the time watched, `--for` and `try`'s times don't.

### Processors
- A stage's processors are those that are online and that any of its competitors may run on. If a thread has none that's said to be online, as in some containers, all of its own count. A CPU quota is rounded down, but not below one.
- If a stage's processors change, the fewest that it had while it was short of them count.
- Only the control groups that all of the busy processes share count, and only if they're mounted under /sys/fs/cgroup. A process that's exiting is left out of that, and a sample in which all of the busy ones are exiting is in no stage.

### Proposals
- A job with little queueing isn't narrowed, even if it's short of memory or over `--cores`.
- A layer is never widened. The exception is a launcher that's caught computing, which counts in its layer's width, so that "How" may give one worker more than the job had.
- Outer layers are filled first, as long as three quarters of the processors stay busy and the threads to keep fit. So 9 workers on 16 processors become 8 of 2 threads each.
- With `--min-threads` above 1, a proposal or a setting may give each worker up to the most threads that any sample caught. "In all" is one sample's, and so is whether the stage fits as it is. Each program of a pipeline is counted with the threads that are kept.
- If no division fits, the report says how much it needs of each thing that it's short of. For processors, that's with its pipelines whole and the threads to keep, even in one worker.
- If several layers have launchers, each size is shown with its layer's number, counting from the top of the table. A launcher's size of 0 isn't shown.

### Memory
- A job may use the memory that it holds and what's still free. Cached files count as free, and shared pages count once, except in another user's processes.
- A job's shared mappings count whole, but for no more than all of the shared memory on the machine. So one that reserves 16 GiB and uses 100 MiB isn't told that nothing fits.
- Memory is measured less often the more there is, but always when a new size of step is first seen. A stage that still has no measurement takes the latest from a sample of about its shape.
- A process that exits as it's measured counts as holding nothing. If it's a fork, its part of the shared pages is left out, and its script counts for all of those that it has itself. If all of the busy workers exit, the measurement is dropped, and so is the sample if none of about its shape has been measured yet.
- A process is a member of a layer if it has the same programs from the top of the job down as one that was busy in the sample that shows the stage, even if it's idle. So is one that's as deep as the layer's members, and that was busy or had something busy below it in most of the samples that saw it. Neither is a member if it's a helper by README.md's rule, or is below one.
- For that rule, a process is asleep at a sample if nothing competes in it or below it, and only the stage's own samples count. A launcher that computes doesn't count toward half of the width, and isn't one of the members.
- The peaks of a launcher's helpers are added to its own, even if they came at different times. If the helpers run the members' program, each launcher of that program is charged the most that one launcher's held.
- A sleeping helper whose parent exits still counts with that parent for a second, if an earlier ancestor is left in the job. After that it's outside every layer.
- A stage with no layer of processes needs all that the job held, including idle workers. Its figure for each worker is the busy process's, with its helpers.
- A forked process that isn't asleep, and has run for under a hundredth of a second, holds nothing of its own. Up to 64 KiB that any fork has written to mappings, as for a pool's locks, may be taken for its own pages in place of those that it shares.
- If a script's forks have forks too, the script's own pages are the shared ones that it still has itself. If the script isn't in the job, or has exited, what its forks share counts once.
- A script that hasn't started its workers is only charged for what the stage's shared pages don't cover, since it may be loading what they'll share. Shared mappings cover none of it. The same pages only cover that once, and the rest counts outside every layer.

### Watching a job
- Samples are spaced out so that the watcher takes at most about a tenth of one processor.
- `run` passes on to the command each signal that would have ended the watcher, such as SIGTERM, SIGHUP and SIGUSR1, and reports when the command ends. It leaves Ctrl-C and Ctrl-\ to the terminal, and ignores SIGXCPU. The exceptions are SIGKILL, SIGABRT, SIGSTKFLT and the signals for faults, which end the watcher with no report.
- The job gets the watcher's environment, apart from variables that begin with STET_, which the runtime holds back. The runtime also unblocks the job's signals, stops ignoring SIGPIPE and SIGXFSZ, and opens a standard stream that was closed.
- A script with no #! line isn't run, and gives 126.
- Children that the watcher had before it started the command aren't in the job, and nor is what they start, unless that's orphaned before a sample sees it.
- If the command leaves processes behind, `run` watches them until they've been quiet for a second and at the latest sample, or a signal comes. Time for which the watcher is suspended isn't part of that second, but leftovers that are suspended without it are quiet. It never kills them.
- If sampling fails, `run` says so, waits for the job, and exits with the job's code and no report.
- Under `attach`, a process group is the job's if one of the job's processes is in it, or was at the sample before. It reports early at Ctrl-C or SIGTERM, or once the job and all of its background workers have ended.

### Trying settings
- `try` leaves a placeholder in PROGRAM itself alone. It replaces one in an argument whatever is around it, so `${threads}` is one too.
- The most workers and threads that were seen are those in the tables of the stages shown. A stage that had fewer than a setting is counted with as many as it had, so 4 x 4 fits four processors if one stage is 8 x 1 and the other 1 x 8.
- If fewer threads were seen to be busy than both `--threads` and `--min-threads`, the only round is at the lower of those two options. So a solver with `--threads 2` whose second thread sleeps is tried with 2 under `--min-threads 2`.
- A report that says that no division fits means that no setting does. It only proposes nothing if it leaves every stage as it is.
- The libraries that the first run loaded are those of any process that a sample saw, even one that has a single thread, sleeps, or is in no stage that's shown. A trial may raise a variable that I've set lower, since a setting is one number for the whole job.
- A trial's processors and memory are limited by `--cores` and `--memory`, and its memory is also measured while the whole job sleeps. The first run had more processors than `--cores` if that's what limits a stage that's shown.
- A run lasts until its command has ended and what it left behind has stopped working, without the quiet second after that. If that work ends between two samples, a trial is timed to the later one, and an unchanged run to the earlier. Of two trials that are equally fast, the earlier wins.
- A trial that's killed fails with 128 plus the signal's number, and one that can't be started with 126 or 127. Only a trial is marked "didn't fit", and only if it didn't fail.
- `try` gives its table even if it stops after the first run, but not if that can't be started, or if sampling fails.
- The first of SIGINT, SIGQUIT, SIGTERM and SIGHUP sets `try`'s exit code, even if the job or the sampling fails too. Any other signal is dropped if no command is running, and doesn't end the wait for what one left behind.
- The line to paste keeps an argument's line breaks. It uses `printf` for other control characters, and for bytes that aren't UTF-8.
