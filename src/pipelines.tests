// Watches jobs on a pretend /proc whose programs are joined by pipes.
import system { FakeDisk }
import unix { FakeMachine, FakeProcess }
import ./advice
import ./division { Width }
import ./fake_job {
  FakeTree, answer_in, begin, end_process, limited_to, put_tree, sample_after, watch,
}
import ./pipes { Piping }
import ./report
import ./survey { Options }

with Fs, Disk, FileInfo, FileControl = FakeDisk.new(),
  Process = FakeProcess.new(),
  Machine = FakeMachine.new()

fn fare(threads: Int, mebibytes: Int = 1) -> FakeTree {
  FakeTree { name: "fare", mebibytes, threads, ticks: 100 }
}

// It hasn't computed, so it adds nothing to its branch's time.
fn idle(name: Str, children: List<FakeTree> = []) -> FakeTree {
  FakeTree { name, ticks: 0, children }
}

fn sh(children: List<FakeTree>) -> FakeTree { idle("sh", children) }
fn xargs(count: Int, task: FakeTree) -> FakeTree { idle("xargs", List.filled(count, task)) }

// Joins each program to the next, by pipes that are numbered from `first`.
fn piped(programs: List<FakeTree>, first: Int = 0) -> List<FakeTree> {
  List.filled_by(programs.size, i => FakeTree {
    ..programs[i],
    reads: if i > 0 { first + i - 1 } else { none },
    writes: if i + 1 < programs.size { first + i } else { none },
  })
}

fn answer(job: FakeTree, mebibytes: Int = 1000, cores: Width? = none) -> Text {
  answer_in(watch([(job, 3s)], limited_to(mebibytes, cores)), mebibytes)
}

test "the tasks around a pipeline are narrowed, and it isn't" {
  findings = watch([(xargs(4, sh(piped([fare(4), fare(4)]))), 3s)])
  expect report.render(findings).lines()[7..].join("\n") == """
      Layer      Where         Seen  Proposed  How
      launchers  under xargs      4         2  xargs -P 2
      pipeline   under sh         2         2
      threads    in each fare     4         1  OPENBLAS_NUM_THREADS=1
      in all                     32         4

      That needs about 4.0 MiB of the 1000.0 MiB of memory that it may use, at 2.0 MiB for each pipeline.
    """
}

test "all of a pipeline's programs count for memory" {
  job = sh(piped([fare(4, 100), fare(4, 100)]))
  expect answer(job, 150)
    == "2 x 4. No division fits. With its pipeline whole it needs 200 of memory, and it may use 150."
  expect answer(job, 250) == "2 x 4 as 2 x 2. That needs about 200, for the whole pipeline."
}

test "a pipeline needs a processor for each of its programs" {
  expect answer(sh(piped([fare(2), fare(2), fare(2)])), cores: 2)
    == "3 x 2. No division fits. With its pipeline whole it needs 3 processors, and it may use 2."
}

test "each of a pipeline's programs keeps its threads" {
  job = [(xargs(4, sh(piped([fare(4), fare(4)]))), 3s)]
  expect answer_in(watch(job, Options { ..limited_to(1000), min_threads: 2 }), 1000)
    == "4 x 2 x 4 as 1 x 2 x 2. That needs about 2, at 2 for each pipeline."
  expect report.render(watch(job, Options { ..limited_to(1000), min_threads: 3 }))
    .contains("No division fits. With its pipeline whole it needs 6 processors, and it may use 4.")
}

const gzip = FakeTree { name: "gzip", mebibytes: 2, threads: 1, ticks: 20 }

test "a program that only feeds a pipeline counts for memory, but doesn't compete" {
  expect answer(xargs(4, sh(piped([gzip, fare(4, 40)]))))
    == "4 x 4 as 4 x 1. That needs about 168, at 42 for each worker."
}

test "a feeder has one busy thread, and has computed under half as much as the busiest branch" {
  expect pipings(sh(piped([FakeTree { ..gzip, ticks: 49 }, fare(4)]))).is_empty()
  expect pipings(sh(piped([FakeTree { ..gzip, ticks: 50 }, fare(4)]))) == [:whole]
  expect pipings(sh(piped([FakeTree { ..gzip, threads: 2 }, fare(4)]))) == [:whole]
  expect pipings(sh(piped([FakeTree { ..gzip, ticks: 0 }, FakeTree { ..fare(4), ticks: 1 }])))
    == [:whole]
  expect pipings(sh([gzip, fare(4)])) == [:apart]
}

test "a feeder may come last or be in a script, and all of a pool's time counts for its branch" {
  expect pipings(sh(piped([xargs(3, fare(2)), sh([FakeTree { ..gzip, ticks: 140 }])]))) == [:apart]
}

test "a feeder's time is the job's, but not its stage's" {
  findings = watch([(sh(piped([gzip, fare(4)])), 4s)])
  expect findings.used.ran == 5s and findings.stages[0].totals.used.ran == 4s
}

test "programs that aren't joined, or that only write to the same pipe, are workers" {
  expect answer(sh([fare(4, 100), fare(4, 100)]), 150)
    == "2 x 4 as 1 x 4. That needs about 100, at 100 for each worker."
  expect answer(sh(piped([xargs(8, fare(2)), idle("cat")])))
    == "8 x 2 as 4 x 1. That needs about 4, at 1 for each worker."
}

fn pipings(job: FakeTree) -> List<Piping> {
  watch([(job, 3s)]).stages[0].shape.layers.map(layer => layer.piping)
}

test "a pipeline runs through a sleeping program, in any order, and may be a ring" {
  through = piped([fare(2), idle("cat"), fare(2)])
  ring: List<FakeTree> = [
    FakeTree { ..fare(2), reads: 0, writes: 1 },
    FakeTree { ..fare(2), reads: 1, writes: 0 },
  ]
  expect pipings(sh(each(through, through.reversed(), ring))) == [:whole]
}

test "workers aren't joined by a sibling that reads from them all, or writes to them all" {
  (reads, writes) = each<(Int?, Int?)>((0, none), (none, 0))
  workers = List.filled(3, FakeTree { ..fare(2), reads, writes })
  sibling = FakeTree { ..idle("tee"), threads: each(0, 2), reads: writes, writes: reads }
  expect pipings(sh(workers + [sibling])) == [:apart]
}

test "a layer isn't a pipeline if only some of its members are joined" {
  pair = piped([fare(2), fare(2)])
  expect pipings(sh(pair + [fare(2)])) == [:partly]
  expect pipings(sh(pair + piped([fare(2), fare(2)], first: 1))) == [:partly]
  expect pipings(FakeTree { ..sh(pair), threads: 1 }) == [:partly]
  expect pipings(sh([sh(pair), xargs(2, fare(2))])) == [:apart, :partly]
}

test "a pipeline that's being set up doesn't make a pool of those beside it" {
  forked = FakeTree { ..idle("sh"), threads: 1, is_forked: true }
  starting = sh([FakeTree { ..fare(2), writes: 0 }, forked])
  expect pipings(sh([sh(piped([fare(2), fare(2)])), starting])) == [:apart, :whole]
  expect pipings(starting) == [:apart]
}

test "programs whose pipes can't be read are workers" {
  Fs.denied = ["/proc/20030/fdinfo/0", "/proc/20030/fdinfo/1"]
  expect pipings(sh(piped([fare(2), fare(2)]))) == [:apart]
}

// The layers of each stage.
fn stage_pipings(moments: [(FakeTree, Duration)]) -> List<List<Piping>> {
  watch(moments).stages.map(stage => stage.shape.layers.map(layer => layer.piping))
}

test "a pipeline stays one, though its last sample finds its pipes closed" {
  programs = List.filled(2, fare(4))
  expect stage_pipings([(sh(piped(programs)), 3s), (sh(programs), 100ms)]) == [[:whole]]
}

test "a pipeline stays one after a program in its middle has exited" {
  var survey = begin(limited_to(1000))
  for (age, span) in [(1s, 1s), (30s, 29s)] {
    var last_pid = 20_000
    put_tree(sh(piped([fare(4), fare(4), fare(4)])), edit last_pid, age)
    if age > 1s { end_process(20_030) }
    sample_after(edit survey, span)
  }

  expect survey.findings().stages.map(stage => stage.shape.least_widths()) == [[2]]
}

test "a pipeline isn't narrowed along with a longer pool of the same programs" {
  programs = List.filled(2, fare(4))
  expect stage_pipings([(sh(programs), 9s), (sh(piped(programs)), 3s)]) == [[:apart], [:whole]]
}

test "the last of several pipelines under one launcher is their tail" {
  first = piped([fare(4), fare(4)])
  both = first + piped([fare(4), fare(4)], first: 1)
  expect stage_pipings([(sh(both), 3s), (sh(first), 3s)]) == [[:partly]]
}

type Mebibytes = Int where 1 <= it <= 40
type Count = Int where 1 <= it <= 3
type Cores = Int where 1 <= it <= 4
type Light = feeds | sleeps

// A busy program. It computes by itself, or waits for a pool of two or three workers.
data Program { mebibytes: Mebibytes, pool: (Bool, Mebibytes)?, is_alike: Bool, after: Light? }

// Each task is a script that runs two or three busy programs in a pipe, with light ones among them.
data Job { tasks: Count, script: Mebibytes, programs: [Program; 3], has_three: Bool }

fn Job.busy_programs(self) -> [Program] { @programs[..2 + Int(@has_three)] }

// `width` is the most workers that a pool may have.
fn Job.narrowed(self, tasks: Int, width: Int) -> FakeTree {
  var programs = List<FakeTree>()
  for i, program in @busy_programs() {
    name = if program.is_alike { "fare" } else { "step{i}" }
    programs.push(match program.pool {
      some((has_three, mebibytes)) => {
        workers = List.filled(min(2 + Int(has_three), width), fare(3, mebibytes))
        FakeTree { ..idle(name, workers), mebibytes: program.mebibytes }
      }
      none => FakeTree { ..fare(3, program.mebibytes), name }
    })

    if program.after is some(light) {
      programs.push(FakeTree { ..gzip, threads: Int(light is :feeds) })
    }
  }

  xargs(tasks, FakeTree { ..sh(piped(programs)), mebibytes: @script })
}

// Where a pipeline has one pool at most, there's no largest member to stand for the others.
fn Job.is_counted_exactly(self) -> Bool {
  pools = @busy_programs().filter(program => program.pool is not none)
  alike = @busy_programs().count(program => program.is_alike)
  pools.is_empty() or (pools.size == 1 and (not pools[0].is_alike or alike == 1))
}

// The right answer comes from building the narrower job, with every program of each pipeline.
test "a proposal leaves each pipeline whole, and the job then fits" (
  job: Job,
  cores: Cores,
  room: Mebibytes,
) {
  budget = 10 * room
  findings = watch([(job.narrowed(job.tasks, 3), 3s)], limited_to(budget, cores))
  text = report.render(findings)
  [stage] = findings.stages else panic("there's one stage")
  length = job.busy_programs().size
  row = Int(job.tasks > 1)
  expect stage.shape.layers[row].width == length

  widths = advice.advise(findings.used, stage).proposal() else {
    least = job.narrowed(1, 1).total()
    expect text.contains("No division fits.")
    expect text.contains("needs {length} processors") == (length > cores)
    if job.is_counted_exactly() {
      expect length > cores or least > budget
      expect text.contains("needs {least}.0 MiB of memory") == (least > budget)
    }

    return
  }

  expect widths.processes[row] == length
  expect widths.workers() * widths.threads <= cores
  tasks = if job.tasks > 1 { widths.processes[0] } else { 1 }
  needed = job.narrowed(tasks, widths.processes.get(row + 1) else 1).total()
  expect needed <= budget
  if job.is_counted_exactly() { expect text.contains("needs about {needed}.0 MiB of") }
}
