import system { FakeDisk }
import tasks
import unix { FakeMachine, FakeProcess }
import ./fake_proc { FakeTask, FakeThread }
import ./stages { Stage }

with Fs, Disk, FileInfo, FileControl = FakeDisk.new(),
  Process = FakeProcess.new(),
  Machine = FakeMachine.new()

fn put(path: Str, text: Str) { Fs.files[path] = copy text.bytes }

// Watches for a second while xargs runs four workers. Each has four busy threads and a helper.
fn watch(worker: FakeTask, options: Options = Options { interval: 100ms }) -> Findings {
  for (path, text) in fake_proc.machine_files() { put(path, text) }
  for (path, text) in fake_proc.nested_job(worker, 0s) { put(path, text) }
  var survey = Survey.begin(Family.of(10, 5), options)
  for n in 1..=10 {
    _ = tasks.sleep(survey.pause)
    for (path, text) in fake_proc.nested_job(worker, 100ms * n) { put(path, text) }
    survey.sample()
  }

  survey.findings()
}

fn only_stage(findings: Findings) -> Stage {
  [stage] = findings.stages else panic("there's one stage")
  stage
}

const fare = FakeTask { pid: 100, parent: 10, name: "fare" }

test "the layers, the queueing and the memory of a nested job" {
  findings = watch(fare)
  expect findings.samples == 10 and findings.used == Usage { ran: 4s, queued: 12s }
  stage = only_stage(findings)
  expect stage.scene.shape.widths() == division.Widths { processes: [4], threads: 4 }
  expect stage.scene.asleep == 5
  expect stage.scene.processors == Processors { count: 4, limit: :affinity }
  expect stage.totals.memory == Memory { budget: 1050 << 20, fixed: 10 << 20, per_worker: 10 << 20 }
}

test "the workers' affinity counts, and not their launcher's" {
  expect only_stage(watch(FakeTask { ..fare, cpus: "1,3" })).scene.processors.count == 2
}

test "the workers' control group limits processors and memory" {
  put("/sys/fs/cgroup/a/cpu.max", "300000 100000\n")
  put("/sys/fs/cgroup/a/memory.max", "{64 << 20}\n")
  put("/sys/fs/cgroup/a/memory.current", "{60 << 20}\n")
  put("/sys/fs/cgroup/a/memory.stat", "active_file 0\ninactive_file 0\n")
  stage = only_stage(watch(FakeTask { ..fare, cgroup: "/a/b" }))
  expect stage.scene.processors == Processors { count: 3, limit: :quota }
  expect stage.totals.memory.budget == 54 << 20
}

test "the user's limits can lower the system's" {
  stage = only_stage(watch(fare, Options { interval: 100ms, processors: 2, memory: 99 }))
  expect stage.scene.processors == Processors { count: 2, limit: :option }
  expect stage.totals.memory.budget == 99
}

test "the user's limits can't raise the system's" {
  stage = only_stage(watch(fare, Options { interval: 100ms, processors: 64, memory: 1 << 40 }))
  expect stage.scene.processors.count == 4 and stage.totals.memory.budget == 1050 << 20
}

test "a kernel that doesn't report queueing is refused" {
  expect Survey.begin(Family.below(5), Options { interval: 1s }) fails error.Error { .. }
}
