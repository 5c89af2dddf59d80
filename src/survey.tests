import sim
import system { FakeDisk }
import tasks
import unix { FakeMachine, FakeProcess }
import ./fake_proc { FakeTask, FakeThread }
import ./stages { Stage }

with Fs, Disk, FileInfo, FileControl = FakeDisk.new(),
  Process = FakeProcess.new(),
  Machine = FakeMachine.new()

fn put(path: Str, text: Str) { Fs.files[path] = copy text.bytes }

// Watches for a second while xargs runs four workers. Each has four busy threads and a helper.
fn watch(worker: FakeTask, options: Options = Options { interval: 100ms }) -> Findings {
  for (path, text) in fake_proc.machine_files() { put(path, text) }
  for (path, text) in fake_proc.nested_job(worker, 0s) { put(path, text) }
  var survey = Survey.begin(Family.of(10, 5), options)
  for n in 1..=10 {
    _ = tasks.sleep(survey.pause)
    for (path, text) in fake_proc.nested_job(worker, 100ms * n) { put(path, text) }
    survey.sample()
  }

  survey.findings()
}

fn only_stage(findings: Findings) -> Stage {
  [stage] = findings.stages else panic("there's one stage")
  stage
}

const fare = FakeTask { pid: 100, parent: 10, name: "fare" }

test "the layers, the queueing and the memory of a nested job" {
  findings = watch(fare)
  expect findings.samples == 10 and findings.used == Usage { ran: 4s, queued: 12s }
  stage = only_stage(findings)
  expect stage.scene.shape.widths() == division.Widths { processes: [4], threads: 4 }
  expect stage.scene.asleep == 5
  expect stage.scene.processors == Processors { count: 4, limit: :affinity }
  expect stage.totals.memory == Memory { budget: 1050 << 20, fixed: 10 << 20, per_worker: 10 << 20 }
}

// Replaces the workers, whose pids are from 200 to 299, and watches them for two seconds.
fn watch_pool(
  edit survey: Survey,
  worker: FakeTask,
  workers: Int,
  threads: Int,
  age: Duration = 0s,
) {
  Fs.files.retain((path, _) => not path.starts_with("/proc/2"))
  for n in 1..=20 {
    _ = tasks.sleep(survey.pause)
    time = (age + 100ms * n) / 2
    busy = List.filled(threads, FakeThread { state: "R", ran: time, queued: time })
    for i in 0..workers {
      task = FakeTask { ..worker, pid: worker.pid + 10 * i, threads: busy }
      for (path, text) in fake_proc.files_of(task) { put(path, text) }
    }

    survey.sample()
  }
}

// The second pool begins with two workers of one thread, just as the first one's tail might.
test "the memory of a pool that's starting up isn't charged to the one before it" {
  sim.set_max_delay(0ms)  // Otherwise each read of the fake disk adds to the times.
  for (path, text) in fake_proc.machine_files() { put(path, text) }
  for (path, text) in fake_proc.files_of(FakeTask { pid: 10, parent: 1 }) { put(path, text) }
  var survey = Survey.begin(Family.of(10, 5), Options { interval: 100ms })
  large = FakeTask { ..fare, pid: 260, started: 2, mebibytes: 300 }
  watch_pool(edit survey, FakeTask { ..fare, pid: 200, mebibytes: 1 }, 6, 1)
  watch_pool(edit survey, large, 2, 1)
  watch_pool(edit survey, large, 2, 6, age: 2s)
  expect survey.findings().stages.map(stage => {
    (stage.scene.shape.competitors, stage.totals.lasted, stage.totals.memory.per_worker >> 20)
  }) == [(6, 2s, 1), (12, 4s, 300)]
}

test "the workers' affinity counts, and not their launcher's" {
  expect only_stage(watch(FakeTask { ..fare, cpus: "1,3" })).scene.processors.count == 2
}

test "the workers' control group limits processors and memory" {
  put("/sys/fs/cgroup/a/cpu.max", "300000 100000\n")
  put("/sys/fs/cgroup/a/memory.max", "{64 << 20}\n")
  put("/sys/fs/cgroup/a/memory.current", "{60 << 20}\n")
  put("/sys/fs/cgroup/a/memory.stat", "active_file 0\ninactive_file 0\n")
  stage = only_stage(watch(FakeTask { ..fare, cgroup: "/a/b" }))
  expect stage.scene.processors == Processors { count: 3, limit: :quota }
  expect stage.totals.memory.budget == 54 << 20
}

test "the user's limits can lower the system's" {
  stage = only_stage(watch(fare, Options { interval: 100ms, processors: 2, memory: 99 }))
  expect stage.scene.processors == Processors { count: 2, limit: :option }
  expect stage.totals.memory.budget == 99
}

test "the user's limits can't raise the system's" {
  stage = only_stage(watch(fare, Options { interval: 100ms, processors: 64, memory: 1 << 40 }))
  expect stage.scene.processors.count == 4 and stage.totals.memory.budget == 1050 << 20
}

test "a kernel that doesn't report queueing is refused" {
  expect Survey.begin(Family.below(5), Options { interval: 1s }) fails error.Error { .. }
}
