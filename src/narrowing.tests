// Watches whole jobs on a pretend /proc, and reads what the report says about narrowing them.
import printf
import system { FakeDisk }
import unix { FakeMachine, FakeProcess }
import ./advice
import ./fake_job {
  FakeTree, answer_in, begin, end_process, limited_to, put_task, put_tree, sample_after, watch,
}
import ./fake_proc { FakeTask }
import ./report { Findings }

with Fs, Disk, FileInfo, FileControl = FakeDisk.new(),
  Process = FakeProcess.new(),
  Machine = FakeMachine.new()

fn fare(mebibytes: Int, threads: Int, helpers: List<FakeTree> = []) -> FakeTree {
  FakeTree { name: "fare", mebibytes, threads, children: helpers }
}

fn hold(mebibytes: Int, children: List<FakeTree>) -> FakeTree {
  FakeTree { name: "hold", mebibytes, children }
}

fn loading(mebibytes: Int) -> FakeTree { FakeTree { name: "hold", mebibytes, threads: 1 } }

fn sleeper(mebibytes: Int) -> FakeTree {
  hold(mebibytes, [FakeTree { name: "sleep", mebibytes: 0 }])
}

fn xargs(children: List<FakeTree>) -> FakeTree {
  FakeTree { name: "xargs", mebibytes: 0, children }
}

fn times(count: Int, tree: FakeTree) -> List<FakeTree> { List.filled(count, tree) }

fn answer(moments: [(FakeTree, Duration)], mebibytes: Int) -> Text {
  answer_in(watch(moments, limited_to(mebibytes)), mebibytes)
}

// One task is running while the others load, then all four are, and then only the last.
fn four_tasks(starting: FakeTree, running: FakeTree) -> List<(FakeTree, Duration)> {
  [
    (xargs(times(1, running) + times(3, starting)), 100ms),
    (xargs(times(4, running)), 3s),
    (xargs([running]), 100ms),
  ]
}

test "a script that waits for a solver goes away with it" {
  job = four_tasks(loading(107), hold(107, [fare(50, 4)]))
  expect answer(job, 400) == "4 x 4 as 2 x 2. That needs about 314, at 157 for each worker."
  expect answer(job, 560) == "4 x 4 as 3 x 1. That needs about 471, at 157 for each worker."
  expect answer(job, 120)
    == "4 x 4. No division fits. With one worker it needs 157 of memory, and it may use 120."
}

test "a script that runs a pool of solvers has a size of its own" {
  job = four_tasks(loading(207), hold(207, times(4, fare(20, 2))))
  sizes = "at 207 for each launcher and 20 for each worker."
  expect answer(job, 600) == "4 x 4 x 2 as 2 x 2 x 1. That needs about 494, {sizes}"
  expect answer(job, 350) == "4 x 4 x 2 as 1 x 4 x 1. That needs about 287, {sizes}"
}

test "a sleeping helper goes away with the solver that started it" {
  job = four_tasks(fare(50, 4, [loading(107)]), fare(50, 4, [sleeper(107)]))
  expect answer(job, 400) == "4 x 4 as 2 x 2. That needs about 314, at 157 for each worker."
}

test "a script that runs all of the solvers counts once" {
  job = [(hold(307, times(4, fare(50, 4))), 3s), (hold(307, [fare(50, 4)]), 100ms)]
  expect answer(job, 440) == "4 x 4 as 2 x 2. That needs about 407, at 50 for each worker."
}

// Four solvers each have a helper, and then two of them exit and leave their helpers behind.
fn answer_with_orphans(outlive_by: Duration) -> Text {
  running = fare(50, 4, [sleeper(107)])
  var survey = begin(limited_to(400)), last_pid = 20_000
  put_tree(xargs(times(4, running)), edit last_pid, 30s)
  sample_after(edit survey, 30s)
  for solver in [20_020, 20_050] {
    end_process(solver)
    put_task(FakeTask { pid: solver + 10, parent: 1, name: "hold", mebibytes: 107 })
  }

  for _ in 0..outlive_by.ms() / 100 { sample_after(edit survey, 100ms) }
  answer_in(survey.findings(), 400)
}

test "a helper that ends just after its solver still goes away with it" {
  expect answer_with_orphans(each(100ms, 900ms))
    == "4 x 4 as 2 x 2. That needs about 314, at 157 for each worker."
}

test "a helper that's left behind for long stays, however narrow the layers" {
  expect answer_with_orphans(2s) == "4 x 4 as 1 x 4. That needs about 371, at 157 for each worker."
}

// A child that has yet to start its own program.
const just_forked = FakeTree { name: "hold", mebibytes: 0, threads: 1, is_forked: true, ticks: 0 }

test "a script that's caught starting a solver doesn't count twice" {
  starting = each(
    // After vfork, both show the same memory as their own.
    hold(200, [FakeTree { ..just_forked, mebibytes: 200 }]),
    // After fork, they share it for a moment.
    FakeTree { ..hold(0, [FakeTree { ..just_forked, inherited: 100 }]), inherited: 100 },
    // The fork came after the processes were listed.
    FakeTree { ..loading(0), inherited: 100 },
  )
  expect answer(four_tasks(starting, hold(200, [fare(50, 4)])), 560)
    == "4 x 4 as 2 x 2. That needs about 500, at 250 for each worker."
}

// The scripts in the next tests are forks of their launcher, so the pages that they share stay
// shared.
fn forked(tree: FakeTree) -> FakeTree { FakeTree { ..tree, is_forked: true } }

// Each of four scripts loads 100 MiB, and shares it with four workers that it forks.
test "data that a forked script loads and then shares counts once, however narrow the layers" {
  worker = FakeTree { name: "hold", mebibytes: 5, threads: 2, inherited: 20, is_forked: true }
  running = forked(FakeTree { ..hold(0, times(4, worker)), inherited: 20 })
  starting = each(loading(100), FakeTree {
    ..hold(0, [FakeTree { ..just_forked, inherited: 50 }]),
    inherited: 50,
  })

  started = each(1..4)
  job = [
    (xargs(times(started, running) + times(4 - started, starting)), 100ms),
    (xargs(times(4, running)), 3s),
  ]
  expect answer(job, 450) == "4 x 4 x 2 as 4 x 1 x 1. That needs about 420, at 5 for each worker."
}

test "a script that takes more to load than it shares is charged the difference" {
  worker = FakeTree { name: "hold", mebibytes: 5, threads: 2, inherited: 20, is_forked: true }
  running = forked(FakeTree { ..hold(0, times(4, worker)), inherited: 20 })
  job = [(xargs(times(3, running) + [loading(160)]), 100ms), (xargs(times(4, running)), 3s)]
  expect answer(job, 560)
    == "4 x 4 x 2 as 2 x 2 x 1. That needs about 540,"
      + " at 60 for each launcher and 5 for each worker."
}

// A script of this name that shares 100 MiB with four workers.
fn sharing(name: Str) -> FakeTree {
  worker = FakeTree { name, mebibytes: 5, threads: 2, inherited: 20, is_forked: true }
  forked(FakeTree { name, mebibytes: 0, inherited: 20, children: times(4, worker) })
}

test "two kinds of script that load at once aren't both covered by the same shared pages" {
  job = [
    (
      xargs([
        FakeTree { ..loading(160), name: "a" },
        FakeTree { ..loading(160), name: "b" },
        sharing("c"),
      ]),
      100ms,
    ),
    (xargs([sharing("a"), sharing("b"), sharing("c")]), 3s),
  ]
  expect answer(job, 500) == "3 x 4 x 2 as 3 x 1 x 1. That needs about 435, at 5 for each worker."
}

test "a loading script and a helper that's there meanwhile are both counted" {
  helper = FakeTree { name: "cache", mebibytes: 100 }
  job = [
    (xargs([helper, loading(100), sharing("hold")]), 100ms),
    (xargs(times(2, sharing("hold"))), 3s),
  ]
  expect answer(job, 500) == "2 x 4 x 2 as 2 x 2 x 1. That needs about 320, at 5 for each worker."
}

// A script that shares its table with the four workers that it forks.
fn share(table_size: Int) -> FakeTree {
  worker = FakeTree {
    name: "share",
    mebibytes: 21,
    threads: 1,
    inherited: table_size / 5,
    is_forked: true,
  }

  FakeTree { name: "share", mebibytes: 7, inherited: table_size / 5, children: times(4, worker) }
}

test "a table that a script shares with its own workers goes away with it" {
  job = four_tasks(FakeTree { ..loading(207), name: "share" }, share(200))
  expect answer(job, 560)
    == "4 x 4 x 1 as 2 x 2 x 1. That needs about 498,"
      + " at 207 for each launcher and 21 for each worker."
  expect answer(job, 180)
    == "4 x 4 x 1. No division fits. With one worker it needs 228 of memory, and it may use 180."
}

type Mebibytes = Int where 0 <= it <= 40
type Count = Int where 1 <= it <= 3

// A script runs some tasks. Each is a script that runs a pool of solvers, perhaps through a second
// script. The job, each pool and each solver may have a sleeping helper.
data Job {
  tasks: Count,
  solvers: Count,
  top: Mebibytes,
  script: Mebibytes,
  inner_script: Mebibytes?,
  solver: Mebibytes,
  jobs_helper: Mebibytes?,
  pools_helper: Mebibytes?,
  solvers_helper: Mebibytes?,
}

// How far a task has got, as the job starts up or tails off.
type Progress = absent | loading | helpers_loading | running(Count)

fn helper(mebibytes: Mebibytes?, is_loading: Bool) -> List<FakeTree> {
  [FakeTree { name: "helper", mebibytes: mebibytes else return [], threads: Int(is_loading) }]
}

fn Job.task(self, solvers: Int, helpers_load: Bool = false) -> FakeTree {
  pool = helper(@pools_helper, helpers_load)
    + times(solvers, fare(@solver, 5, helper(@solvers_helper, helpers_load)))
  hold(@script, if @inner_script is some(size) { [hold(size, pool)] } else { pool })
}

fn Job.running(self, tasks: List<FakeTree>, helper_loads: Bool = false) -> FakeTree {
  FakeTree { name: "top", mebibytes: @top, children: helper(@jobs_helper, helper_loads) + tasks }
}

fn Job.narrowed(self, tasks: Int, solvers: Int) -> FakeTree {
  @running(times(tasks, @task(solvers)))
}

fn Job.part_way(self, progress: [Progress]) -> FakeTree {
  started = progress.first_items(@tasks).filter_map(task => match task {
    :absent => none
    :loading => loading(@script)
    :helpers_loading => @task(@solvers, helpers_load: true)
    :running(solvers) => @task(min(solvers, @solvers))
  })

  @running(started, helper_loads: progress.has(:helpers_loading))
}

// The right answer comes from building the narrower job and adding up all of its processes.
test "a proposal needs what the narrowed job would hold, and is only refused if nothing fits" (
  job: Job,
  start: List<Progress>,
  tail: List<Progress>,
  room: Mebibytes,
) {
  budget = 10 * room
  steady = List.filled(3, (job.narrowed(job.tasks, job.solvers), 10s))
  moments = [(job.part_way(start), 100ms)][..] + steady[..] + [(job.part_way(tail), 100ms)][..]
  findings = watch(moments, limited_to(budget))
  stage = findings.stages.max_by(stage => stage.totals.used.demand()) else panic("it was busy")
  text = report.render(Findings { ..findings, stages: [stage] })
  least = job.narrowed(1, 1).total()
  match advice.advise(findings.used, stage) {
    :narrow(widths) => {
      launched = if job.tasks > 1 { widths.processes[0] } else { 1 }
      needed = job.narrowed(launched, widths.workers() / launched).total()
      expect needed <= budget
      expect text.contains("needs about {printf.format_size(needed << 20, :binary)} of")
    }
    else => {
      expect least > budget
      expect text.contains("With one worker it needs {printf.format_size(least << 20, :binary)} of")
    }
  }
}
