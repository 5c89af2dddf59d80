import system { FakeDisk }
import tasks
import unix { FakeMachine, FakeProcess, Process }
import ./fake_job { begin, end_all_but_the_shell, put, put_task, sample_after, shell, usual }
import ./fake_proc { FakeTask, FakeThread }
import ./layers { Member }

with Fs, Disk, FileInfo, FileControl = FakeDisk.new(),
  Process = FakeProcess.new(),
  Machine = FakeMachine.new()

// Watches for a second while xargs runs four workers. Each has four busy threads and a helper.
fn watch(worker: FakeTask, options: Options = usual) -> Findings {
  var survey = begin(options, fake_proc.nested_job(worker, 0s), has_delays: true)
  for n in 1..=10 {
    _ = tasks.sleep(survey.rest)
    for task in fake_proc.nested_job(worker, 100ms * n) { put_task(task) }
    survey.sample()
  }

  survey.findings()
}

fn only_stage(findings: Findings) -> Stage {
  [stage] = findings.stages else panic("there's one stage")
  stage
}

const fare = FakeTask { pid: 100, parent: 10, name: "fare" }

test "the layers, the queueing and the memory of a nested job" {
  findings = watch(fare)
  expect findings.samples == 10 and findings.used == Usage { ran: 4s, queued: 12s }
  stage = only_stage(findings)
  expect stage.shape.widths() == division.Widths { processes: [4], threads: 4 }
  expect stage.asleep == 5
  expect stage.processors == Processors { count: 4, limit: :affinity }
  expect stage.memory()
    == division.Memory { budget: 1050 << 20, fixed: 10 << 20, per_worker: 10 << 20 }
}

// Replaces the workers, and watches them for two seconds.
fn watch_pool(
  edit survey: Survey,
  worker: FakeTask,
  workers: Int,
  threads: Int,
  age: Duration = 0s,
) {
  end_all_but_the_shell()
  for n in 1..=20 {
    _ = tasks.sleep(survey.rest)
    time = (age + 100ms * n) / 2
    busy = List.filled(threads, FakeThread { state: "R", ran: time, queued: time })
    for i in 0..workers {
      put_task(FakeTask { ..worker, pid: worker.pid + 10 * i, threads: busy })
    }

    survey.sample()
  }
}

// The second pool begins with two workers of one thread, just as the first one's tail might.
test "the memory of a pool that's starting up isn't charged to the one before it" {
  var survey = begin()
  large = FakeTask { ..fare, pid: 260, started: 2, mebibytes: 300 }
  watch_pool(edit survey, FakeTask { ..fare, pid: 200, mebibytes: 1 }, 6, 1)
  watch_pool(edit survey, large, 2, 1)
  watch_pool(edit survey, large, 2, 6, age: 2s)
  expect survey.findings().stages.map(stage => {
    (stage.shape.competitors, stage.totals.lasted, stage.memory().per_worker >> 20)
  }) == [(6, 2s, 1), (12, 4s, 300)]
}

test "the workers' affinity counts, and not their launcher's" {
  expect only_stage(watch(FakeTask { ..fare, cpus: "1,3" })).processors.count == 2
}

test "the workers' control group limits processors and memory" {
  put("/sys/fs/cgroup/a/cpu.max", "300000 100000\n")
  put("/sys/fs/cgroup/a/memory.max", "{64 << 20}\n")
  put("/sys/fs/cgroup/a/memory.current", "{60 << 20}\n")
  put("/sys/fs/cgroup/a/memory.stat", "active_file 0\ninactive_file 0\n")
  stage = only_stage(watch(FakeTask { ..fare, cgroup: "/a/b" }))
  expect stage.processors == Processors { count: 3, limit: :quota }
  expect stage.totals.memory.budget == 54 << 20
}

test "the user's limits can lower the system's" {
  stage = only_stage(watch(fare, Options { ..usual, processors: 2, memory: 99 }))
  expect stage.processors == Processors { count: 2, limit: :option }
  expect stage.totals.memory.budget == 99
}

test "the user's limits can't raise the system's" {
  stage = only_stage(watch(fare, Options { ..usual, processors: 64, memory: 1 << 40 }))
  expect stage.processors.count == 4 and stage.totals.memory.budget == 1050 << 20
}

test "a kernel that doesn't report queueing is refused" {
  expect Survey.begin(Family.below(5), Options { interval: 1s }) fails error.Error { .. }
}

const running = FakeThread { state: "R" }

// A worker under process 10, with two busy threads.
fn worker_at(pid: Int) -> FakeTask { FakeTask { ..fare, pid, threads: [running, running] } }

fn Survey.next_stages(edit self) -> List<Stage> {
  sample_after(edit self, @rest)
  @findings().stages
}

fn put_memory_limit(group: Str, mebibytes: Int) {
  put("/sys/fs/cgroup/{group}/memory.max", "{mebibytes << 20}\n")
  put("/sys/fs/cgroup/{group}/memory.current", "{40 << 20}\n")
  put("/sys/fs/cgroup/{group}/memory.stat", "active_file 0\ninactive_file 0\n")
}

test "a group counts if it has all of the busy processes, wherever the idle ones are" {
  put("/sys/fs/cgroup/a/cpu.max", "300000 100000\n")
  put("/sys/fs/cgroup/a/x/cpu.max", "100000 100000\n")
  put_memory_limit("a", 500)
  put_memory_limit("a/x", 50)
  var survey = begin(job: [
    FakeTask { ..shell, mebibytes: 10 },
    FakeTask { ..worker_at(100), cgroup: "/a/x" },
    FakeTask { ..worker_at(110), cgroup: "/a/y" },
    FakeTask { pid: 120, parent: 10, name: "tee", cgroup: "/b" },
  ])
  [stage] = survey.next_stages() else panic("there's one stage")
  expect stage.processors.count == 3 and stage.totals.memory.budget == 500 << 20
}

const version_1_mounts = """
  37 36 0:33 / /sys/fs/cgroup/cpu rw - cgroup cgroup rw,cpu
  40 36 0:36 / /sys/fs/cgroup/memory rw - cgroup cgroup rw,memory
  """

test "in version 1, each limit is read from its own hierarchy" {
  var survey = begin(job: [FakeTask { ..shell, mebibytes: 10 }, worker_at(100)])
  survey.mounts = Mounts.parse(version_1_mounts)
  put("/proc/100/cgroup", "4:memory:/m\n1:cpu:/c\n")
  put("/sys/fs/cgroup/cpu/c/cpu.cfs_quota_us", "200000\n")
  put("/sys/fs/cgroup/cpu/c/cpu.cfs_period_us", "100000\n")
  put("/sys/fs/cgroup/memory/m/memory.limit_in_bytes", "{64 << 20}\n")
  put("/sys/fs/cgroup/memory/m/memory.usage_in_bytes", "{20 << 20}\n")
  put("/sys/fs/cgroup/memory/m/memory.stat", "total_active_file 0\ntotal_inactive_file 0\n")
  [stage] = survey.next_stages() else panic("there's one stage")
  expect stage.processors.count == 2 and stage.totals.memory.budget == 64 << 20
}

// The job is in a group of version 1, which allows it two processors and 64 MiB.
fn begin_in_version_1(job: [FakeTask]) -> Survey {
  var survey = begin(job: job.map(task => FakeTask { ..task, cgroup: "/a", is_version_1: true }))
  put_task(FakeTask { ..shell, mebibytes: 10 })
  survey.mounts = Mounts.parse(version_1_mounts)
  put("/sys/fs/cgroup/cpu/a/cpu.cfs_quota_us", "200000\n")
  put("/sys/fs/cgroup/cpu/a/cpu.cfs_period_us", "100000\n")
  put("/sys/fs/cgroup/memory/a/memory.limit_in_bytes", "{64 << 20}\n")
  put("/sys/fs/cgroup/memory/a/memory.usage_in_bytes", "{(job.size * 10 + 10) << 20}\n")
  put("/sys/fs/cgroup/memory/a/memory.stat", "total_active_file 0\ntotal_inactive_file 0\n")
  survey
}

const exiting = FakeThread { state: "R", is_exiting: true }

test "a worker that's exiting doesn't lift the job's limits" {
  var survey =
    begin_in_version_1([worker_at(100), FakeTask { ..worker_at(110), threads: [exiting] }])
  [stage] = survey.next_stages() else panic("there's one stage")
  expect stage.processors.count == 2 and stage.totals.memory.budget == 64 << 20
}

type Health = well | first_thread_exited | exiting

test "whichever workers are exiting, each stage has the job's limits" (workers: List<Health>) {
  zombie = FakeThread { state: "Z", is_exiting: true }
  job = List.filled_by(min(workers.size, 5), i => {
    threads: List<FakeThread> = match workers[i] {
      :well => [running, running]
      :first_thread_exited => [zombie, running]
      :exiting => [exiting]
    }

    FakeTask { ..worker_at(100 + 10 * i), threads }
  })

  var survey = begin_in_version_1(job)
  is_working = workers.first_items(5).any(health => health is not :exiting)
  expect survey.next_stages().map(stage => (stage.processors.count, stage.totals.memory.budget))
    == List.filled(Int(is_working), (2, 64 << 20))
}

test "workers that are pinned apart have all of their processors between them" {
  var survey = begin(job: [
    FakeTask { ..worker_at(100), cpus: "0-1" },
    FakeTask { ..worker_at(110), cpus: "1,5" },
  ])
  expect survey.next_stages()[0].processors.count == 3
}

type Cpu = Int where 0 <= it <= 9

fn cpu_list(cpus: [Cpu]) -> Text { cpus.map(cpu => "{cpu}").join(",") }

// Each worker is running on the first of its processors, so that one is online.
test "a stage has just the processors that one of its workers could run on now" (
  first: (Cpu, List<Cpu>),
  second: (Cpu, Cpu),
  others_online: List<Cpu>,
) {
  online = others_online + [first.0, second.0]
  put("/sys/devices/system/cpu/online", "{cpu_list(online)}\n")
  last = max(second.0, second.1)
  var survey = begin(job: [
    FakeTask { ..worker_at(100), cpus: cpu_list(first.1 + [first.0]) },
    FakeTask { ..worker_at(110), cpus: "{second.0}-{last}" },
  ])
  usable = online.filter(cpu => cpu == first.0 or first.1.has(cpu) or second.0 <= cpu <= last)
  expect survey.next_stages()[0].processors.count == Set.of(usable).size
}

test "a worker that grows is measured again, and its peak is kept" {
  var survey = begin(job: [worker_at(100)])
  for (mebibytes, peak) in [(10, 10), (300, 300), (20, 300)] {
    put_task(FakeTask { ..worker_at(100), mebibytes })
    expect survey.next_stages()[0].memory().per_worker == peak << 20
  }
}

test "a new program's memory is measured even when no check is due" {
  var survey = begin(job: [worker_at(100)])
  _ = survey.next_stages()
  survey.meter = Meter.new("", Clock.monotonic() + 1h)
  put_task(FakeTask { ..worker_at(100), name: "solve", mebibytes: 300 })
  expect survey.next_stages().map(stage => (stage.totals.began, stage.memory().per_worker >> 20))
    == [(0s, 10), (100ms, 300)]
}

fn put_exiting(pid: Int) {
  put_task(FakeTask { ..worker_at(pid), resident_pages: 0 })
  _ = Fs.files.swap_remove("/proc/{pid}/smaps_rollup")
}

test "a stage waits for a measurement that finds one of its workers still there" {
  var survey = begin()
  put_exiting(100)
  put_exiting(110)
  expect survey.next_stages().is_empty()
  put_task(worker_at(110))
  expect survey.next_stages()[0].memory().per_worker == 10 << 20
  put_exiting(110)
  stage = survey.next_stages()[0]
  expect stage.totals.lasted == 200ms and stage.memory().per_worker == 10 << 20
}

test "the job's times are those of all its threads, and a stage's only of its competitors" {
  var survey = begin(job: [worker_at(100)])
  competing = FakeThread { state: "R", ran: 60ms, queued: 40ms }
  blocked = FakeThread { ran: 50ms, queued: 5ms }
  put_task(FakeTask { ..worker_at(100), threads: [competing, blocked] })
  expect survey.next_stages()[0].totals.used == Usage { ran: 60ms, queued: 40ms }
  expect survey.findings().used == Usage { ran: 110ms, queued: 45ms }
}

test "the libraries are those of every worker, whichever has the most threads" {
  var survey = begin(job: [
    worker_at(100),
    FakeTask { ..worker_at(110), threads: [running, running, running] },
    worker_at(120),
  ])
  put("/proc/110/maps", "7f00-7f01 r-xp 0 fe:00 12 /usr/lib/libgomp.so.1\n")
  expect survey.next_stages()[0].totals.libraries == [:gnu_openmp, :openblas]
}

test "a busy launcher's libraries only count if it has several busy threads" {
  threads = each(1, 2)
  launcher = FakeTask { ..worker_at(100), threads: List.filled(threads, running) }
  var survey = begin(job: [launcher, FakeTask { ..worker_at(110), parent: 100 }])
  put("/proc/100/maps", "7f00-7f01 r-xp 0 fe:00 12 /usr/lib/libgomp.so.1\n")
  expect survey.next_stages()[0].totals.libraries.has(:gnu_openmp) == (threads > 1)
}

// Whether some busy workers, by their pids, are new.
fn Survey.meets(edit self, pids: [Int]) -> Bool {
  for pid in pids { put_task(worker_at(pid)) }
  tree =
    @family.scan().map(member => Member { ..member, competing: Int(pids.has(member.process.pid)) })
  @meet_workers(tree)
}

test "workers aren't new while an earlier one is still among them" {
  var survey = begin()
  expect survey.meets([100, 110])
  expect not survey.meets([110, 120])
  expect survey.meets([130, 140])
}

test "the watcher rests for twenty times as long as a costly sample took" {
  var survey = begin()
  for (cost, rest) in [(30ms, 600ms), (1ms, 100ms)] {
    Process.read_clock.answer_next(0)
    Process.read_clock.answer_next(cost.micros() * 1000)
    _ = survey.next_stages()
    expect survey.rest == rest
  }
}
