// Follows the processes of pools through time on a pretend /proc, to see which count as helpers.
import system { FakeDisk }
import unix { FakeMachine, FakeProcess }
import ./advice
import ./division { Memory, Width, Widths }
import ./fake_job { answer_in, begin, end_all_but_the_shell, limited_to, put_task, sample_after }
import ./fake_proc { FakeTask, FakeThread }
import ./report { Findings }

with Fs, Disk, FileInfo, FileControl = FakeDisk.new(),
  Process = FakeProcess.new(),
  Machine = FakeMachine.new()

// Times are counted in samples, of which there are four in a second.
const tick = 250ms
const never_ends = 1000

// A process and all that it starts. It's there from `born` until `ends`, unless its parent isn't,
// and sleeps apart from its `tasks`, which each have a start and an end.
data Life {
  mebibytes: Int,
  tasks: List<(Int, Int)> = [],
  born: Int = 0,
  ends: Int = never_ends,
  name: Text = "pool",
  threads: Int = 1,
  children: List<Life> = [],
}

fn Life.busy_before(self, now: Int) -> Int {
  @tasks.sum(((from, to)) => now.clamp(from, to) - from)
}

// A busy thread runs for half of the time, and queues for the rest.
fn put_life(life: Life, parent: Int, edit last_pid: Int, now: Int, has_parent: Bool = true) {
  last_pid += 10
  pid = last_pid
  is_there = has_parent and life.born <= now < life.ends
  if is_there {
    time = tick * life.busy_before(now + 1) / 2
    is_busy = life.busy_before(now + 1) > life.busy_before(now)
    thread = FakeThread { state: if is_busy { "R" } else { "S" }, ran: time, queued: time }
    put_task(FakeTask {
      pid,
      parent,
      name: life.name,
      started: life.born + 1,
      mebibytes: life.mebibytes,
      threads: List.filled(life.threads, thread),
    })
  }

  for child in life.children { put_life(child, pid, edit last_pid, now, is_there) }
}

fn follow(job: Life, samples: Int, mebibytes: Int, forgets: Bool = false) -> Findings {
  var survey = begin(limited_to(mebibytes))
  for now in 0..samples {
    end_all_but_the_shell()
    var last_pid = 20_000
    put_life(job, 10, edit last_pid, now)
    sample_after(edit survey, tick)
    if forgets { survey.forget_exited() }
  }

  survey.findings()
}

// The answer for the stage that did the most work.
fn answer(job: Life, samples: Int, mebibytes: Int) -> Text {
  findings = follow(job, samples, mebibytes)
  stage = findings.stages.max_by(stage => stage.totals.used.demand()) else panic("it was busy")
  answer_in(Findings { ..findings, stages: [stage] }, mebibytes)
}

fn script(children: List<Life>) -> Life { Life { mebibytes: 13, children } }
fn xargs(children: List<Life>) -> Life { Life { name: "xargs", mebibytes: 0, children } }
fn store(mebibytes: Int) -> Life { Life { mebibytes, tasks: [(0, 1)] } }

// They start once the store has loaded.
fn workers(count: Int, busy_for: Int = 12) -> List<Life> {
  List.filled(count, Life { mebibytes: 52, born: 1, tasks: [(1, 1 + busy_for)] })
}

fn pool(stores: List<Life>, count: Int = 8) -> Life { script(stores + workers(count)) }

test "a pool's sleeping store counts once, and doesn't set the workers' size" {
  expect answer(pool([store(308)]), 13, 600)
    == "8 x 1 as 4 x 1. That needs about 529, at 52 for each worker."
  expect answer(pool([store(48)]), 13, 200)
    == "8 x 1 as 2 x 1. That needs about 165, at 52 for each worker."
  expect answer(pool([store(308)]), 13, 340)
    == "8 x 1. No division fits. With one worker it needs 373 of memory, and it may use 340."
}

// A script that loads, and then runs a solver for three seconds.
fn solve(mebibytes: Int, born: Int = 0) -> Life {
  solver = Life {
    name: "fare",
    mebibytes: 50,
    threads: 4,
    born: born + 1,
    tasks: [(born + 1, born + 13)],
  }

  Life { mebibytes, born, ends: born + 13, tasks: [(born, born + 1)], children: [solver] }
}

test "a sleeping script is a helper, though the scripts beside it run solvers" {
  helper = Life { ..store(307), children: [Life { name: "sleep", mebibytes: 0, born: 1 }] }
  expect answer(xargs(List.filled(1, helper) + List.filled(4, solve(27))), 13, 500)
    == "4 x 4 as 2 x 2. That needs about 461, at 77 for each worker."
}

test "a script that's still loading as the solvers start is a helper all the same" {
  loaded = each(1..=6)
  sleep = Life { name: "sleep", mebibytes: 0, born: loaded }
  helper = Life { mebibytes: 307, tasks: [(0, loaded)], children: [sleep] }
  expect answer(xargs(List.filled(1, helper) + List.filled(4, solve(27))), 13, 500)
    == "4 x 4 as 2 x 2. That needs about 461, at 77 for each worker."
}

test "one that's busy for just over a quarter of the time, with the workers' work, is a worker" {
  expect answer(script(workers(7) + workers(1, busy_for: 4)), 13, 280)
    == "8 x 1 as 4 x 1. That needs about 221, at 52 for each worker."

  solver = Life { name: "fare", mebibytes: 50, threads: 4, born: 1, tasks: [(1, 5)] }
  early = Life { ..solve(27), children: [solver] }
  expect answer(xargs(List.filled(1, early) + List.filled(3, solve(27))), 13, 500)
    == "4 x 4 as 4 x 1. That needs about 308, at 77 for each worker."
}

test "each pool's store goes away with its script" {
  expect answer(xargs(List.filled(4, pool([store(208)], 2))), 13, 740)
    == "4 x 2 x 1 as 2 x 2 x 1. That needs about 650,"
      + " at 221 for each launcher and 52 for each worker."
}

test "a worker that has done its share and waits for the others is still a worker" {
  expect answer(script(workers(7, busy_for: 8) + workers(1, busy_for: 36)), 37, 280)
    == "8 x 1 as 4 x 1. That needs about 221, at 52 for each worker."
}

test "a last task that runs alone leaves the others as they were" {
  expect answer(xargs(List.filled(4, solve(107)) + [solve(107, born: 13)]), 26, 400)
    == "4 x 4 as 2 x 2. That needs about 314, at 157 for each worker."
}

test "a worker that never gets a task is charged as a helper" {
  expect answer(script(workers(6) + workers(2, busy_for: 0)), 13, 400)
    == "6 x 1 as 4 x 1. That needs about 325, at 52 for each worker."
}

test "a pool that's busy for under a second has no helpers" {
  expect answer(script(List.filled(1, store(48)) + workers(8, busy_for: 3)), 4, 200)
    == "8 x 1 as 3 x 1. That needs about 169, at 52 for each worker."
}

test "a store that leaves before the workers finish is taken for one of them" {
  expect answer(pool([Life { ..store(48), ends: 12 }]), 13, 200)
    == "8 x 1 as 3 x 1. That needs about 169, at 52 for each worker."
}

test "a store's peak counts with its launcher, even if it came as the store loaded" {
  reader = Life { name: "cat", mebibytes: 100, ends: 1 }
  expect answer(pool([Life { ..store(308), children: [reader] }]), 13, 600)
    == "8 x 1 as 3 x 1. That needs about 577, at 52 for each worker."
}

test "a helper's child isn't a worker, though it's as deep as they are" {
  helper = Life { mebibytes: 8, children: [Life { mebibytes: 100 }] }
  expect answer(script(List.filled(1, helper) + List.filled(2, pool([], 4))), 13, 400)
    == "2 x 4 x 1 as 2 x 2 x 1. That needs about 355,"
      + " at 13 for each launcher and 52 for each worker."
}

test "a second pool of the same script still holds its memory while it waits for its turn" {
  expect answer(xargs([pool([]), script(workers(8, busy_for: 0))]), 13, 600)
    == "8 x 1 as 3 x 1. That needs about 598, at 52 for each worker."
}

test "each stage has its own helpers" {
  few = Life { mebibytes: 20, threads: 8, born: 14, tasks: [(14, 26)] }
  first = List.filled(1, store(100)) + workers(8)
  second = List.filled(1, Life { mebibytes: 200, born: 14 }) + List.filled(2, few)
  findings = follow(script(first.map(life => Life { ..life, ends: 13 }) + second), 26, 900)
  expect findings.stages.map(stage => (stage.memory().fixed >> 20, stage.memory().per_worker >> 20))
    == [(113, 52), (213, 20)]
}

test "what's kept doesn't grow with a stream of tasks, and their store is still a helper" {
  tasks = List.filled_by(80, i => {
    born = 1 + i / 8 * 2
    Life { mebibytes: 52, born, ends: born + 2, tasks: [(born, born + 2)] }
  })

  job = xargs([Life { ..script(List.filled(1, store(308)) + tasks), ends: 21 }])
  [stage] = follow(job, 22, 600, forgets: true).stages else panic("there's one stage")
  expect stage.memory() == Memory { budget: 600 << 20, fixed: 321 << 20, per_worker: 52 << 20 }

  // The samples of the last second are still whole.
  expect stage.totals.memory.peaks.size < 30 and stage.totals.memory.children.size < 30
}

type Mebibytes = Int where 1 <= it <= 40
type Count = Int where 1 <= it <= 3
type Moments = Int where 0 <= it <= 2

// A helper may run the workers' program, and may keep a child that does. It's busy for some of the
// first of the twelve samples in which the workers compute.
data Helper { mebibytes: Mebibytes, is_alike: Bool, wakes_for: Moments, child: Mebibytes? }

// A script runs some pools at once, and may then run as many again. A pool's store loads before its
// workers start, and its other helper starts with them. Its first worker may finish early.
data Job {
  pools: Count,
  extra_workers: Count,
  runs_twice: Bool,
  load_time: Count,
  worker: Mebibytes,
  time_saved: Moments,
  scripts_helper: Helper?,
  store: Helper?,
  pools_helper: Helper?,
}

// `start` is when the workers do.
fn Helper.life(self, born: Int, start: Int) -> Life {
  Life {
    name: if @is_alike { "pool" } else { "cache" },
    mebibytes: @mebibytes,
    born,
    tasks: [(born, start + @wakes_for)],
    children: if @child is some(mebibytes) { [Life { mebibytes, born }] } else { [] },
  }
}

fn Job.round_time(self) -> Int { 2 * @load_time + 12 }

fn Job.pool(self, count: Int, born: Int) -> Life {
  start = born + 2 * @load_time
  var children = List<Life>()
  if @store is some(helper) { children.push(helper.life(born, start)) }
  if @pools_helper is some(helper) { children.push(helper.life(start, start)) }
  for i in 0..count {
    end = start + if i == 0 { 12 - 2 * @time_saved } else { 12 }
    children.push(Life { mebibytes: @worker, threads: 5, born: start, tasks: [(start, end)] })
  }

  Life { ..script(children), born, ends: born + @round_time() }
}

// A single pool isn't a member of a layer, so the rule says nothing about a helper beside it.
fn Job.narrowed(self, pools: Int, count: Int, rounds: Int = 1) -> Life {
  var children = List<Life>()
  if @pools > 1 and @scripts_helper is some(helper) { children.push(helper.life(0, 0)) }
  for round in 0..rounds { children.grow_by(pools, @pool(count, round * @round_time())) }
  script(children)
}

fn Life.total(self) -> Int { @mebibytes + @children.sum(child => child.total()) }

// The right answer comes from building the narrower job and adding up all of its processes.
test "a proposal needs what the narrowed job would hold, whatever its helpers run" (
  job: Job,
  room: Mebibytes,
  forgets: Bool,
) {
  budget = 10 * room
  rounds = 1 + Int(job.runs_twice)
  whole = job.narrowed(job.pools, 1 + job.extra_workers, rounds)
  findings = follow(whole, rounds * job.round_time(), budget, forgets)
  stage = findings.stages.max_by(stage => stage.totals.used.demand()) else panic("it was busy")
  match advice.advise(findings.used, stage) {
    :narrow(widths) => {
      pools = if job.pools > 1 { widths.processes[0] } else { 1 }
      needed = job.narrowed(pools, widths.workers() / pools).total()
      expect needed <= budget
      expect stage.memory().needed_by(widths) == needed << 20
    }
    else => {
      least = job.narrowed(1, 1).total()
      expect least > budget
      expect stage.memory().least_needed() == least << 20
    }
  }
}

// Each task runs one script several times over. One of those pools computes, and the others wait.
data Turns {
  tasks: Count,
  extra_workers: Count,
  worker: Mebibytes,
  waiting: List<(Count, Mebibytes)>,
}

fn Turns.narrowed(self, tasks: Int, width: Int) -> Life {
  worker = Life { mebibytes: @worker, threads: 5, tasks: [(0, 8)] }
  var pools: List<Life> = [script(List.filled(min(1 + @extra_workers, width), worker))]
  for (count, mebibytes) in @waiting.first_items(2) {
    pools.push(script(List.filled(min(count, width), Life { mebibytes })))
  }

  xargs(List.filled(tasks, Life { name: "task", mebibytes: 1, children: pools }))
}

test "a proposal has room for every pool that would still run, at any widths" (job: Turns) {
  [stage] = follow(job.narrowed(job.tasks, 4), 8, 1000).stages else panic("there's one stage")
  for tasks in 1..=job.tasks {
    for width in 1..=1 + job.extra_workers {
      processes: List<Width> = if job.tasks > 1 { [tasks, width] } else { [width] }
      expect stage.memory().needed_by(Widths { processes, threads: 1 })
        >= job.narrowed(tasks, width).total() << 20
    }
  }
}

type Time = Int where 0 <= it <= 12

// A process that's busy for a while, under one of two scripts.
data Visit {
  is_first: Bool,
  born: Time,
  busy_from: Time,
  busy_for: Time,
  stays: Time,
  size: Mebibytes,
}

test "forgetting the processes that have exited changes no figure" (visits: List<Visit>) {
  job = xargs(List.filled_by(2, i => {
    children = visits.first_items(10).filter(visit => Int(visit.is_first) == i).map(visit => {
      from = visit.born + visit.busy_from
      to = from + visit.busy_for
      Life { mebibytes: visit.size, born: visit.born, tasks: [(from, to)], ends: to + visit.stays }
    })

    Life { ..script(children), ends: 12 + 12 * i }
  }))

  expect follow(job, 26, 100, forgets: true).stages.map(stage => stage.memory())
    == follow(job, 26, 100).stages.map(stage => stage.memory())
}
