// Watches whole jobs on a pretend /proc, and reads what the report says about narrowing them.
import printf
import sim
import system { FakeDisk }
import tasks
import unix { FakeMachine, FakeProcess }
import ./advice
import ./division { Width }
import ./fake_proc { FakeTask, FakeThread }
import ./family { Family }
import ./report { Findings }
import ./survey { Options, Survey }

with Fs, Disk, FileInfo, FileControl = FakeDisk.new(),
  Process = FakeProcess.new(),
  Machine = FakeMachine.new()

// A process and all that it has started. It sleeps unless it has busy threads.
data Run {
  name: Text,
  mebibytes: Int,
  threads: Int = 0,
  children: List<Run> = [],
  inherited: Int = 0,
  is_forked: Bool = false,
  ticks: Int = 1,
}

fn fare(mebibytes: Int, threads: Int, helpers: List<Run> = []) -> Run {
  Run { name: "fare", mebibytes, threads, children: helpers }
}

fn hold(mebibytes: Int, children: List<Run>) -> Run { Run { name: "hold", mebibytes, children } }
fn loading(mebibytes: Int) -> Run { Run { name: "hold", mebibytes, threads: 1 } }
fn sleeper(mebibytes: Int) -> Run { hold(mebibytes, [Run { name: "sleep", mebibytes: 0 }]) }
fn xargs(children: List<Run>) -> Run { Run { name: "xargs", mebibytes: 0, children } }
fn times(count: Int, run: Run) -> List<Run> { List.filled(count, run) }

pub fn put(files: [(Text, Text)]) {
  for (path, text) in files { Fs.files[path] = copy text.bytes }
}

// Each busy thread runs for a quarter of `time`, and queues for the rest.
fn put_run(run: Run, parent: Int, edit last_pid: Int, time: Duration) {
  last_pid += 10
  pid = last_pid
  busy = FakeThread { state: "R", ran: time / 4, queued: time * 3 / 4 }
  threads: List<FakeThread> = if run.threads > 0 {
    List.filled(run.threads, busy)
  } else {
    [FakeThread {}]
  }

  task = FakeTask {
    pid,
    parent,
    name: run.name,
    mebibytes: run.mebibytes,
    inherited: run.inherited,
    is_forked: run.is_forked,
    ticks: run.ticks,
    threads,
  }

  put(fake_proc.files_of(task))
  for child in run.children { put_run(child, pid, edit last_pid, time) }
}

// The job is process 10, and it has four processors.
pub fn begin(mebibytes: Int, cores: Width? = none) -> Survey {
  sim.set_max_delay(0ms)
  Fs.files.clear()
  put(fake_proc.machine_files())
  put([fake_proc.meminfo(100 << 10)])
  put(fake_proc.files_of(FakeTask { pid: 10, parent: 1, mebibytes: 0 }))
  Survey.begin(Family.of(10, 5), Options {
    interval: 100ms,
    processors: cores,
    memory: mebibytes << 20,
  })
}

pub fn sample_after(edit survey: Survey, time: Duration) {
  _ = tasks.sleep(time)
  survey.sample()
}

// Takes one sample of each moment, which lasts for the given time.
fn watch(moments: [(Run, Duration)], mebibytes: Int) -> Findings {
  var survey = begin(mebibytes), last_pid = 20_000
  for (run, time) in moments {
    Fs.files.retain((path, _) => not path.starts_with("/proc/2"))
    put_run(run, 10, edit last_pid, time)
    sample_after(edit survey, time)
  }

  survey.findings()
}

fn answer(moments: [(Run, Duration)], mebibytes: Int) -> Text {
  answer_in(watch(moments, mebibytes), mebibytes)
}

const titles: List<Text> = ["launchers", "workers", "pipeline", "threads"]

// Returns the Seen and Proposed columns and the conclusion, for a job that has one stage.
pub fn answer_in(findings: Findings, mebibytes: Int) -> Text {
  expect findings.stages.size == 1
  lines = report.render(findings).lines()
  rows = lines
    .filter(line => titles.any(layer => line.starts_with("  {layer}")))
    .map(line => line.words().filter(word => word.to_int() is not none))
  seen = rows.map(row => row[0]).join(" x ")
  proposed = rows.filter_map(row => row.get(1)).join(" x ")
  conclusion = lines[lines.size - 1].trim()
    .replace(".0 MiB", "")
    .replace(" of the {mebibytes} of memory that it may use", "")
  if proposed.is_empty() { "{seen}. {conclusion}" } else { "{seen} as {proposed}. {conclusion}" }
}

// One task is running while the others load, then all four are, and then only the last.
fn four_tasks(starting: Run, running: Run) -> List<(Run, Duration)> {
  [
    (xargs(times(1, running) + times(3, starting)), 100ms),
    (xargs(times(4, running)), 3s),
    (xargs([running]), 100ms),
  ]
}

test "a script that waits for a solver goes away with it" {
  job = four_tasks(loading(107), hold(107, [fare(50, 4)]))
  expect answer(job, 400) == "4 x 4 as 2 x 2. That needs about 314, at 157 for each worker."
  expect answer(job, 560) == "4 x 4 as 3 x 1. That needs about 471, at 157 for each worker."
  expect answer(job, 120)
    == "4 x 4. No division fits. With one worker it needs 157 of memory, and it may use 120."
}

test "a script that runs a pool of solvers has a size of its own" {
  job = four_tasks(loading(207), hold(207, times(4, fare(20, 2))))
  sizes = "at 207 for each launcher and 20 for each worker."
  expect answer(job, 600) == "4 x 4 x 2 as 2 x 2 x 1. That needs about 494, {sizes}"
  expect answer(job, 350) == "4 x 4 x 2 as 1 x 4 x 1. That needs about 287, {sizes}"
}

test "a sleeping helper goes away with the solver that started it" {
  job = four_tasks(fare(50, 4, [loading(107)]), fare(50, 4, [sleeper(107)]))
  expect answer(job, 400) == "4 x 4 as 2 x 2. That needs about 314, at 157 for each worker."
}

test "a script that runs all of the solvers counts once" {
  job = [(hold(307, times(4, fare(50, 4))), 3s), (hold(307, [fare(50, 4)]), 100ms)]
  expect answer(job, 440) == "4 x 4 as 2 x 2. That needs about 407, at 50 for each worker."
}

// Four solvers each have a helper, and then two of them exit and leave their helpers behind.
fn answer_with_orphans(outlive_by: Duration) -> Text {
  running = fare(50, 4, [sleeper(107)])
  var survey = begin(400), last_pid = 20_000
  put_run(xargs(times(4, running)), 10, edit last_pid, 30s)
  sample_after(edit survey, 30s)
  for solver in [20_020, 20_050] {
    Fs.files.retain((path, _) => not path.starts_with("/proc/{solver}/"))
    put(fake_proc.files_of(FakeTask { pid: solver + 10, parent: 1, name: "hold", mebibytes: 107 }))
  }

  for _ in 0..outlive_by.ms() / 100 { sample_after(edit survey, 100ms) }
  answer_in(survey.findings(), 400)
}

test "a helper that ends just after its solver still goes away with it" {
  expect answer_with_orphans(each(100ms, 900ms))
    == "4 x 4 as 2 x 2. That needs about 314, at 157 for each worker."
}

test "a helper that's left behind for long stays, however narrow the layers" {
  expect answer_with_orphans(2s) == "4 x 4 as 1 x 4. That needs about 371, at 157 for each worker."
}

// A child that has yet to start its own program.
const just_forked = Run { name: "hold", mebibytes: 0, threads: 1, is_forked: true, ticks: 0 }

test "a script that's caught starting a solver doesn't count twice" {
  starting = each(
    // After vfork, both show the same memory as their own.
    hold(200, [Run { ..just_forked, mebibytes: 200 }]),
    // After fork, they share it for a moment.
    Run { ..hold(0, [Run { ..just_forked, inherited: 100 }]), inherited: 100 },
    // The fork came after the processes were listed.
    Run { ..loading(0), inherited: 100 },
  )
  expect answer(four_tasks(starting, hold(200, [fare(50, 4)])), 560)
    == "4 x 4 as 2 x 2. That needs about 500, at 250 for each worker."
}

// The scripts in the next tests are forks of their launcher, so the pages that they share stay
// shared.
fn forked(run: Run) -> Run { Run { ..run, is_forked: true } }

// Each of four scripts loads 100 MiB, and shares it with four workers that it forks.
test "data that a forked script loads and then shares counts once, however narrow the layers" {
  worker = Run { name: "hold", mebibytes: 5, threads: 2, inherited: 20, is_forked: true }
  running = forked(Run { ..hold(0, times(4, worker)), inherited: 20 })
  starting =
    each(loading(100), Run { ..hold(0, [Run { ..just_forked, inherited: 50 }]), inherited: 50 })
  started = each(1..4)
  job = [
    (xargs(times(started, running) + times(4 - started, starting)), 100ms),
    (xargs(times(4, running)), 3s),
  ]
  expect answer(job, 450) == "4 x 4 x 2 as 4 x 1 x 1. That needs about 420, at 5 for each worker."
}

test "a script that takes more to load than it shares is charged the difference" {
  worker = Run { name: "hold", mebibytes: 5, threads: 2, inherited: 20, is_forked: true }
  running = forked(Run { ..hold(0, times(4, worker)), inherited: 20 })
  job = [(xargs(times(3, running) + [loading(160)]), 100ms), (xargs(times(4, running)), 3s)]
  expect answer(job, 560)
    == "4 x 4 x 2 as 2 x 2 x 1. That needs about 540,"
      + " at 60 for each launcher and 5 for each worker."
}

// A script of this name that shares 100 MiB with four workers.
fn sharing(name: Str) -> Run {
  worker = Run { name, mebibytes: 5, threads: 2, inherited: 20, is_forked: true }
  forked(Run { name, mebibytes: 0, inherited: 20, children: times(4, worker) })
}

test "two kinds of script that load at once aren't both covered by the same shared pages" {
  job = [
    (
      xargs([Run { ..loading(160), name: "a" }, Run { ..loading(160), name: "b" }, sharing("c")]),
      100ms,
    ),
    (xargs([sharing("a"), sharing("b"), sharing("c")]), 3s),
  ]
  expect answer(job, 500) == "3 x 4 x 2 as 3 x 1 x 1. That needs about 435, at 5 for each worker."
}

test "a loading script and a helper that's there meanwhile are both counted" {
  helper = Run { name: "cache", mebibytes: 100 }
  job = [
    (xargs([helper, loading(100), sharing("hold")]), 100ms),
    (xargs(times(2, sharing("hold"))), 3s),
  ]
  expect answer(job, 500) == "2 x 4 x 2 as 2 x 2 x 1. That needs about 320, at 5 for each worker."
}

// A script that shares its table with the four workers that it forks.
fn share(table_size: Int) -> Run {
  worker = Run {
    name: "share",
    mebibytes: 21,
    threads: 1,
    inherited: table_size / 5,
    is_forked: true,
  }

  Run { name: "share", mebibytes: 7, inherited: table_size / 5, children: times(4, worker) }
}

test "a table that a script shares with its own workers goes away with it" {
  job = four_tasks(Run { ..loading(207), name: "share" }, share(200))
  expect answer(job, 560)
    == "4 x 4 x 1 as 2 x 2 x 1. That needs about 498,"
      + " at 207 for each launcher and 21 for each worker."
  expect answer(job, 180)
    == "4 x 4 x 1. No division fits. With one worker it needs 228 of memory, and it may use 180."
}

fn Run.total(self) -> Int { @mebibytes + @children.sum(child => child.total()) }

type Mebibytes = Int where 0 <= it <= 40
type Count = Int where 1 <= it <= 3

// A script runs some tasks. Each is a script that runs a pool of solvers, perhaps through a second
// script. The job, each pool and each solver may have a sleeping helper.
data Job {
  tasks: Count,
  solvers: Count,
  top: Mebibytes,
  script: Mebibytes,
  inner_script: Mebibytes?,
  solver: Mebibytes,
  jobs_helper: Mebibytes?,
  pools_helper: Mebibytes?,
  solvers_helper: Mebibytes?,
}

// How far a task has got, as the job starts up or tails off.
type Progress = absent | loading | helpers_loading | running(Count)

fn helper(mebibytes: Mebibytes?, is_loading: Bool) -> List<Run> {
  [Run { name: "helper", mebibytes: mebibytes else return [], threads: Int(is_loading) }]
}

fn Job.task(self, solvers: Int, helpers_load: Bool = false) -> Run {
  pool = helper(@pools_helper, helpers_load)
    + times(solvers, fare(@solver, 5, helper(@solvers_helper, helpers_load)))
  hold(@script, if @inner_script is some(size) { [hold(size, pool)] } else { pool })
}

fn Job.running(self, tasks: List<Run>, helper_loads: Bool = false) -> Run {
  Run { name: "top", mebibytes: @top, children: helper(@jobs_helper, helper_loads) + tasks }
}

fn Job.narrowed(self, tasks: Int, solvers: Int) -> Run { @running(times(tasks, @task(solvers))) }

fn Job.part_way(self, progress: [Progress]) -> Run {
  started = progress.first_items(@tasks).filter_map(task => match task {
    :absent => none
    :loading => loading(@script)
    :helpers_loading => @task(@solvers, helpers_load: true)
    :running(solvers) => @task(min(solvers, @solvers))
  })

  @running(started, helper_loads: progress.has(:helpers_loading))
}

// The right answer comes from building the narrower job and adding up all of its processes.
test "a proposal needs what the narrowed job would hold, and is only refused if nothing fits" (
  job: Job,
  start: List<Progress>,
  tail: List<Progress>,
  room: Mebibytes,
) {
  budget = 10 * room
  steady = List.filled(3, (job.narrowed(job.tasks, job.solvers), 10s))
  moments = [(job.part_way(start), 100ms)][..] + steady[..] + [(job.part_way(tail), 100ms)][..]
  findings = watch(moments, budget)
  stage = findings.stages.max_by(stage => stage.totals.used.demand()) else panic("it was busy")
  text = report.render(Findings { ..findings, stages: [stage] })
  least = job.narrowed(1, 1).total()
  match advice.advise(findings.used, stage) {
    :narrow(widths) => {
      launched = if job.tasks > 1 { widths.processes[0] } else { 1 }
      needed = job.narrowed(launched, widths.workers() / launched).total()
      expect needed <= budget
      expect text.contains("needs about {printf.format_size(needed << 20, :binary)} of")
    }
    else => {
      expect least > budget
      expect text.contains("With one worker it needs {printf.format_size(least << 20, :binary)} of")
    }
  }
}
