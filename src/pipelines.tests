// Watches jobs on a pretend /proc whose programs are joined by pipes.
import system { FakeDisk }
import unix { FakeMachine, FakeProcess }
import ./advice
import ./division { Width }
import ./fake_proc { FakeTask, FakeThread }
import ./narrowing { answer_in, begin, put, sample_after }
import ./pipes { Piping }
import ./report { Findings }

with Fs, Disk, FileInfo, FileControl = FakeDisk.new(),
  Process = FakeProcess.new(),
  Machine = FakeMachine.new()

// A process and all that it has started. Unless a pipe is named, it has its parent's streams.
data Run {
  name: Text,
  mebibytes: Int = 0,
  threads: Int = 0,  // that are busy
  ticks: Int = 0,    // of processor time
  reads: Int? = none,
  writes: Int? = none,
  is_starting: Bool = false,
  children: List<Run> = [],
}

fn fare(threads: Int, mebibytes: Int = 1) -> Run {
  Run { name: "fare", mebibytes, threads, ticks: 100 }
}

fn sh(children: List<Run>) -> Run { Run { name: "sh", children } }
fn xargs(count: Int, task: Run) -> Run { Run { name: "xargs", children: List.filled(count, task) } }

// Joins each program to the next, by pipes that are numbered from `first`.
fn piped(programs: List<Run>, first: Int = 0) -> List<Run> {
  List.filled_by(programs.size, i => Run {
    ..programs[i],
    reads: if i > 0 { first + i - 1 } else { none },
    writes: if i + 1 < programs.size { first + i } else { none },
  })
}

// Each busy thread has run for a quarter of `time`, and queued for the rest.
fn put_run(run: Run, parent: FakeTask, edit last_pid: Int, time: Duration) {
  last_pid += 10
  busy = FakeThread { state: "R", ran: time / 4, queued: time * 3 / 4 }
  task = FakeTask {
    pid: last_pid,
    parent: parent.pid,
    name: run.name,
    mebibytes: run.mebibytes,
    ticks: run.ticks,
    is_forked: run.is_starting,
    input_pipe: run.reads.map(pipe => 100 * parent.pid + pipe) else parent.input_pipe,
    output_pipe: run.writes.map(pipe => 100 * parent.pid + pipe) else parent.output_pipe,
    threads: List.filled(max(run.threads, 1), if run.threads > 0 { busy } else { FakeThread {} }),
  }

  put(fake_proc.files_of(task))
  for child in run.children { put_run(child, task, edit last_pid, time) }
}

const top = FakeTask { pid: 10, parent: 1 }

// Takes one sample of each moment, which lasts for the given time.
fn watch(moments: [(Run, Duration)], mebibytes: Int = 1000, cores: Width? = none) -> Findings {
  var survey = begin(mebibytes, cores), last_pid = 20_000
  for (run, time) in moments {
    Fs.files.retain((path, _) => not path.starts_with("/proc/2"))
    put_run(run, top, edit last_pid, time)
    sample_after(edit survey, time)
  }

  survey.findings()
}

fn answer(job: Run, mebibytes: Int = 1000, cores: Width? = none) -> Text {
  answer_in(watch([(job, 3s)], mebibytes, cores), mebibytes)
}

test "the tasks around a pipeline are narrowed, and it isn't" {
  findings = watch([(xargs(4, sh(piped([fare(4), fare(4)]))), 3s)])
  expect report.render(findings).lines()[7..].join("\n") == """
      Layer      Where         Seen  Proposed  How
      launchers  under xargs      4         2  xargs -P 2
      pipeline   under sh         2         2
      threads    in each fare     4         1  OPENBLAS_NUM_THREADS=1
      in all                     32         4

      That needs about 4.0 MiB of the 1000.0 MiB of memory that it may use, at 2.0 MiB for each pipeline.
    """
}

test "all of a pipeline's programs count for memory" {
  job = sh(piped([fare(4, 100), fare(4, 100)]))
  expect answer(job, 150)
    == "2 x 4. No division fits. With its pipeline whole it needs 200 of memory, and it may use 150."
  expect answer(job, 250) == "2 x 4 as 2 x 2. That needs about 200, for the whole pipeline."
}

test "a pipeline needs a processor for each of its programs" {
  expect answer(sh(piped([fare(2), fare(2), fare(2)])), cores: 2)
    == "3 x 2. No division fits. With its pipeline whole it needs 3 processors, and it may use 2."
}

test "each of a pipeline's programs keeps its threads" {
  findings = watch([(xargs(4, sh(piped([fare(4), fare(4)]))), 3s)])
  expect answer_in(Findings { ..findings, min_threads: 2 }, 1000)
    == "4 x 2 x 4 as 1 x 2 x 2. That needs about 2, at 2 for each pipeline."
  expect report.render(Findings { ..findings, min_threads: 3 })
    .contains("No division fits. With its pipeline whole it needs 6 processors, and it may use 4.")
}

const gzip = Run { name: "gzip", mebibytes: 2, threads: 1, ticks: 20 }

test "a program that only feeds a pipeline counts for memory, but doesn't compete" {
  expect answer(xargs(4, sh(piped([gzip, fare(4, 40)]))))
    == "4 x 4 as 4 x 1. That needs about 168, at 42 for each worker."
}

test "a feeder has one busy thread, and has computed under half as much as the busiest branch" {
  expect pipings(sh(piped([Run { ..gzip, ticks: 49 }, fare(4)]))).is_empty()
  expect pipings(sh(piped([Run { ..gzip, ticks: 50 }, fare(4)]))) == [:whole]
  expect pipings(sh(piped([Run { ..gzip, threads: 2 }, fare(4)]))) == [:whole]
  expect pipings(sh(piped([Run { ..gzip, ticks: 0 }, Run { ..fare(4), ticks: 1 }]))) == [:whole]
  expect pipings(sh([gzip, fare(4)])) == [:apart]
}

test "a feeder may come last or be in a script, and all of a pool's time counts for its branch" {
  expect pipings(sh(piped([xargs(3, fare(2)), sh([Run { ..gzip, ticks: 140 }])]))) == [:apart]
}

test "a feeder's time is the job's, but not its stage's" {
  findings = watch([(sh(piped([gzip, fare(4)])), 4s)])
  expect findings.used.ran == 5s and findings.stages[0].totals.used.ran == 4s
}

test "programs that aren't joined, or that only write to the same pipe, are workers" {
  expect answer(sh([fare(4, 100), fare(4, 100)]), 150)
    == "2 x 4 as 1 x 4. That needs about 100, at 100 for each worker."
  expect answer(sh(piped([xargs(8, fare(2)), Run { name: "cat" }])))
    == "8 x 2 as 4 x 1. That needs about 4, at 1 for each worker."
}

fn pipings(job: Run) -> List<Piping> {
  watch([(job, 3s)]).stages[0].scene.shape.layers.map(layer => layer.piping)
}

test "a pipeline runs through a sleeping program, in any order, and may be a ring" {
  through = piped([fare(2), Run { name: "cat" }, fare(2)])
  ring: List<Run> = [Run { ..fare(2), reads: 0, writes: 1 }, Run { ..fare(2), reads: 1, writes: 0 }]
  expect pipings(sh(each(through, through.reversed(), ring))) == [:whole]
}

test "workers aren't joined by a sibling that reads from them all, or writes to them all" {
  (reads, writes) = each<(Int?, Int?)>((0, none), (none, 0))
  workers = List.filled(3, Run { ..fare(2), reads, writes })
  sibling = Run { name: "tee", threads: each(0, 2), reads: writes, writes: reads }
  expect pipings(sh(workers + [sibling])) == [:apart]
}

test "a layer isn't a pipeline if only some of its members are joined" {
  pair = piped([fare(2), fare(2)])
  expect pipings(sh(pair + [fare(2)])) == [:partly]
  expect pipings(sh(pair + piped([fare(2), fare(2)], first: 1))) == [:partly]
  expect pipings(Run { ..sh(pair), threads: 1 }) == [:partly]
  expect pipings(sh([sh(pair), xargs(2, fare(2))])) == [:apart, :partly]
}

test "a pipeline that's being set up doesn't make a pool of those beside it" {
  forked = Run { name: "sh", threads: 1, is_starting: true }
  starting = sh([Run { ..fare(2), writes: 0 }, forked])
  expect pipings(sh([sh(piped([fare(2), fare(2)])), starting])) == [:apart, :whole]
  expect pipings(starting) == [:apart]
}

test "programs whose pipes can't be read are workers" {
  Fs.denied = ["/proc/20030/fdinfo/0", "/proc/20030/fdinfo/1"]
  expect pipings(sh(piped([fare(2), fare(2)]))) == [:apart]
}

// The layers of each stage.
fn stage_pipings(moments: [(Run, Duration)]) -> List<List<Piping>> {
  watch(moments).stages.map(stage => stage.scene.shape.layers.map(layer => layer.piping))
}

test "a pipeline stays one, though its last sample finds its pipes closed" {
  programs = List.filled(2, fare(4))
  expect stage_pipings([(sh(piped(programs)), 3s), (sh(programs), 100ms)]) == [[:whole]]
}

test "a pipeline stays one after a program in its middle has exited" {
  var survey = begin(1000)
  for (age, span) in [(1s, 1s), (30s, 29s)] {
    var last_pid = 20_000
    put_run(sh(piped([fare(4), fare(4), fare(4)])), top, edit last_pid, age)
    if age > 1s {
      Fs.files.retain((path, _) => not path.starts_with("/proc/20030/"))
    }

    sample_after(edit survey, span)
  }

  expect survey.findings().stages.map(stage => stage.scene.shape.least_widths()) == [[2]]
}

test "a pipeline isn't narrowed along with a longer pool of the same programs" {
  programs = List.filled(2, fare(4))
  expect stage_pipings([(sh(programs), 9s), (sh(piped(programs)), 3s)]) == [[:apart], [:whole]]
}

test "the last of several pipelines under one launcher is their tail" {
  first = piped([fare(4), fare(4)])
  both = first + piped([fare(4), fare(4)], first: 1)
  expect stage_pipings([(sh(both), 3s), (sh(first), 3s)]) == [[:partly]]
}

type Mebibytes = Int where 1 <= it <= 40
type Count = Int where 1 <= it <= 3
type Cores = Int where 1 <= it <= 4
type Light = feeds | sleeps

// A busy program. It computes by itself, or waits for a pool of two or three workers.
data Program { mebibytes: Mebibytes, pool: (Bool, Mebibytes)?, is_alike: Bool, after: Light? }

// Each task is a script that runs two or three busy programs in a pipe, with light ones among them.
data Job { tasks: Count, script: Mebibytes, programs: [Program; 3], has_three: Bool }

fn Job.busy_programs(self) -> [Program] { @programs[..2 + Int(@has_three)] }

// `width` is the most workers that a pool may have.
fn Job.narrowed(self, tasks: Int, width: Int) -> Run {
  var programs = List<Run>()
  for i, program in @busy_programs() {
    name = if program.is_alike { "fare" } else { "step{i}" }
    programs.push(match program.pool {
      some((has_three, mebibytes)) => {
        workers = List.filled(min(2 + Int(has_three), width), fare(3, mebibytes))
        Run { name, mebibytes: program.mebibytes, children: workers }
      }
      none => Run { ..fare(3, program.mebibytes), name }
    })

    if program.after is some(light) { programs.push(Run { ..gzip, threads: Int(light is :feeds) }) }
  }

  xargs(tasks, Run { ..sh(piped(programs)), mebibytes: @script })
}

fn Run.total(self) -> Int { @mebibytes + @children.sum(child => child.total()) }

// Where a pipeline has one pool at most, there's no largest member to stand for the others.
fn Job.is_counted_exactly(self) -> Bool {
  pools = @busy_programs().filter(program => program.pool is not none)
  alike = @busy_programs().count(program => program.is_alike)
  pools.is_empty() or (pools.size == 1 and (not pools[0].is_alike or alike == 1))
}

// The right answer comes from building the narrower job, with every program of each pipeline.
test "a proposal leaves each pipeline whole, and the job then fits" (
  job: Job,
  cores: Cores,
  room: Mebibytes,
) {
  budget = 10 * room
  findings = watch([(job.narrowed(job.tasks, 3), 3s)], budget, cores)
  text = report.render(findings)
  [stage] = findings.stages else panic("there's one stage")
  length = job.busy_programs().size
  row = Int(job.tasks > 1)
  expect stage.scene.shape.layers[row].width == length

  widths = advice.advise(findings.used, stage).proposal() else {
    least = job.narrowed(1, 1).total()
    expect text.contains("No division fits.")
    expect text.contains("needs {length} processors") == (length > cores)
    if job.is_counted_exactly() {
      expect length > cores or least > budget
      expect text.contains("needs {least}.0 MiB of memory") == (least > budget)
    }

    return
  }

  expect widths.processes[row] == length
  expect widths.workers() * widths.threads <= cores
  tasks = if job.tasks > 1 { widths.processes[0] } else { 1 }
  needed = job.narrowed(tasks, widths.processes.get(row + 1) else 1).total()
  expect needed <= budget
  if job.is_counted_exactly() { expect text.contains("needs about {needed}.0 MiB of") }
}
