// Keeps a pause, which is a time for which a job was suspended, out of its work. Linux's own times
// leave it out, but the clock doesn't, and it's the clock that says how much a sample stands for.
import ./activity { Reading, Span }
import ./division { Width }
import ./layers { Tree }
import ./procfs { Elapsed }

pub fn is_suspended(tree: Tree, threads: [Reading]) -> Bool {
  tree.any(member => member.stat.is_stopped) and not threads.any(thread => thread.is_runnable)
}

// Samples that are further apart may have a pause between them that neither saw, as when the
// watcher is suspended too.
const longest_trusted = 250ms

// The time between two samples. `longest` is the most for which one thread wanted a processor in
// it, and `ran` is all that the job ran, including threads and children that no sample saw.
pub data Lap { clock: Span, saw_a_pause: Bool, longest: Elapsed, ran: Elapsed }

// How much of it the job was awake for, if it runs on so many processors.
pub fn Lap.awake(self, running: Width) -> Elapsed {
  claim result <= @clock

  // However long a pause is, no time counts that the job's own threads can't account for.
  claim if @saw_a_pause or @clock > 250ms {
    result <= @longest or result.micros() * running <= @ran.micros()
  }

  if not @saw_a_pause and @clock <= longest_trusted { return @clock }
  min(@clock, max(@longest, @ran / running))
}

// The time that the sample stands for. A job that sleeps accounts for none, so it's at least the
// wait that the watcher had `planned`.
pub fn Lap.span(self, threads: [Reading], planned: Duration) -> Span {
  runnable = threads.filter(thread => thread.is_runnable)
  processors = activity.count_cpus(runnable.flat_map(thread => thread.cpus))
  min(@clock, max(@awake(max(min(runnable.size, processors), 1)), planned))
}

pub type Stopwatch { ran: Elapsed, saw_a_pause: Bool = false }

pub fn Stopwatch.new(tree: Tree) -> Stopwatch { Stopwatch { ran: time_run(tree) } }

pub fn Stopwatch.note_pause(edit self) { @saw_a_pause = true }

// Moves on to a new sample, which didn't find the job suspended.
pub fn Stopwatch.lap(edit self, tree: Tree, clock: Span, longest: Elapsed) -> Lap {
  before = replace(edit self, Stopwatch.new(tree))

  // The total falls if a process exits and none of the job's waits for it.
  Lap { clock, saw_a_pause: before.saw_a_pause, longest, ran: max(@ran - before.ran, 0s) }
}

fn time_run(tree: Tree) -> Elapsed { tree.sum(member => member.stat.ticks) * 10ms }
