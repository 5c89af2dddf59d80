// Watches jobs on a pretend /proc whose threads and processes come and go between samples.
import system { FakeDisk }
import tasks
import unix { FakeMachine, FakeProcess }
import ./advice
import ./division { Width, Widths }
import ./fake_job { begin, end_all_but_the_shell, limited_to, put, put_task, sample_after }
import ./fake_proc { FakeTask, FakeThread }
import ./procfs { Usage }
import ./report { Findings }
import ./survey { Survey }

with Fs, Disk, FileInfo, FileControl = FakeDisk.new(),
  Process = FakeProcess.new(),
  Machine = FakeMachine.new()

const tick = 100ms

// Replaces all that the job's shell has started, and takes a sample.
fn show(edit survey: Survey, tasks: [FakeTask]) {
  end_all_but_the_shell()
  for task in tasks { put_task(task) }
  sample_after(edit survey, tick)
}

// A worker whose first thread waits for four fresh ones, which have each run for 2 ms.
fn burst(worker: Int, sample: Int, queued: Duration) -> FakeTask {
  fresh = List.filled_by(4, i => {
    FakeThread { id: 1_000_000 + 100 * sample + 10 * worker + i, state: "R", ran: 2ms, queued }
  })

  threads = List.filled(1, FakeThread {}) + fresh
  FakeTask { pid: 20_100 + 10 * worker, parent: 10, name: "burst", threads }
}

test "a calm first step doesn't hide the queueing of brief threads" {
  var survey = begin(limited_to(1000))
  for n in 1..=80 {
    threads = List.filled(4, FakeThread { state: "R", ran: tick * n })
    show(edit survey, [FakeTask { pid: 20_000, parent: 10, name: "fare", threads }])
  }

  for n in 0..15 {
    show(edit survey, List.filled_by(4, worker => burst(worker, n, 6ms)))
  }

  show(edit survey, [])
  findings = survey.findings()
  expect findings.used == Usage { ran: 38s, queued: 18s }
  expect findings.stages.map(stage => (stage.totals.used, advice.advise(findings.used, stage))) == [
    (Usage { ran: 32s }, :calm),
    (Usage { ran: 6s, queued: 18s }, :narrow(Widths { processes: [4], threads: 1 })),
  ]
}

test "brief threads that each have a processor are left as they are, whatever --cores says" {
  var survey = begin(limited_to(1000, cores: each<Width?>(none, 2)))
  for n in 0..40 { show(edit survey, [burst(0, n, 0s)]) }
  show(edit survey, [])
  expect survey.findings().used == Usage { ran: 16s }
  expect report.render(survey.findings()).ends_with("leave the job as it is.\n")
}

type Milliseconds = Int where 1 <= it <= 450
type Processors = Int where 1 <= it <= 4

// Tasks that run one after another, each as a fresh thread or a fresh process.
data Stream { task_time: Milliseconds, is_of_processes: Bool }

// One whose tasks are brief may rest from one sample to the next.
fn Stream.is_running(self, rests: Bool) -> Bool { not rests or @task_time * 1ms >= tick }

// What one of some competitors uses in a time, if they share the processors evenly.
fn even_share(time: Duration, competitors: Int, processors: Int) -> Usage {
  ran = time * min(competitors, processors) / competitors
  Usage { ran, queued: time - ran }
}

fn is_close(a: Usage, b: Usage) -> Bool {
  max(a.ran - b.ran, b.ran - a.ran) < 1ms and max(a.queued - b.queued, b.queued - a.queued) < 1ms
}

// Some streams run beside a worker's lasting threads, for ten ticks. Some of those may be rests.
data Job { streams: List<Stream>, lasting: Processors?, rests: [Bool; 10], processors: Processors }

// What a job's processes are like after one more tick, and all that its threads have used by then.
data State { tasks: List<FakeTask>, used: Usage }

fn Job.states(self) -> List<State> {
  var states = List<State>(), used = Usage {}
  var lasting_usage = Usage {}, usages = List.filled(@streams.size, Usage {})
  worker = FakeTask { pid: 20_000, parent: 10, name: "fare", cpus: "0-{@processors - 1}" }
  for n, is_resting in @rests {
    competitors =
      (@lasting else 0) + @streams.first_items(8).count(stream => stream.is_running(is_resting))
    share = even_share(tick, max(competitors, 1), @processors)
    used = used.plus(Usage { ran: share.ran * competitors, queued: share.queued * competitors })
    lasting_usage = lasting_usage.plus(share)
    var tasks: List<FakeTask> = [worker]
    tasks[0].ticks += (used.ran + 1ms).ms() / 10
    tasks[0].threads.grow_by(@lasting else 0, running(lasting_usage))
    for i, stream in @streams.first_items(8) {
      if not stream.is_running(is_resting) { continue }
      elapsed = (n + 1) * tick.ms() - 1
      age = (elapsed % stream.task_time + 1) * 1ms
      usages[i] = if age > tick {
        usages[i].plus(share)
      } else {
        even_share(age, competitors, @processors)
      }

      id = 2_100_000 + 10_000 * i + elapsed / stream.task_time
      if stream.is_of_processes {
        tasks.push(FakeTask { ..worker, pid: id, ticks: 0, threads: [running(usages[i])] })
      } else {
        tasks[0].threads.push(FakeThread { ..running(usages[i]), id })
      }
    }

    states.push(State { tasks, used })
  }

  states
}

// The right answer is all that the threads used, including those that no sample sees.
test "a job's times are what its threads used, however long each of them lives" (
  job: Job,
  cores: Processors?,
) {
  var survey = begin(limited_to(1000, cores.map(count => Width(count))))
  states = job.states()
  for state in states { show(edit survey, state.tasks) }
  show(edit survey, [])
  findings = survey.findings()
  expect is_close(findings.used, states[9].used)

  var in_stages = Usage {}
  for stage in findings.stages { in_stages = in_stages.plus(stage.totals.used) }
  expect in_stages == findings.used
}

type Tenths = Int where 2 <= it <= 3000

// The job is suspended just after a sample. Either the watcher is too, or a sample sees it stopped.
data Pause { length: Tenths, is_seen: Bool }

fn stopped(task: FakeTask) -> FakeTask {
  FakeTask { ..task, threads: task.threads.map(thread => FakeThread { ..thread, state: "T" }) }
}

// Watches a job that's suspended after some of its ticks.
fn watch_pausing(job: Job, pauses: [Pause?]) -> Findings {
  var survey = begin(limited_to(1000))
  for n, state in job.states() {
    show(edit survey, state.tasks)
    some(some(pause)) = pauses.get(n) else continue
    if pause.is_seen { show(edit survey, state.tasks.map(stopped)) }
    _ = tasks.sleep(tick * pause.length)
  }

  show(edit survey, [])
  survey.findings()
}

test "pauses add no time to a job or its stages, and don't change the advice" (
  job: Job,
  pauses: [Pause?; 10],
) {
  unbroken = watch_pausing(job, [])
  paused = watch_pausing(job, pauses)
  expect is_close(paused.used, unbroken.used)
  expect paused.stages.size == unbroken.stages.size
  for i, stage in paused.stages {
    same = unbroken.stages[i]
    expect is_close(stage.totals.used, same.totals.used)
    expect advice.advise(paused.used, stage) == advice.advise(unbroken.used, same)
  }
}

test "a pause isn't a quiet second" {
  var survey = begin(limited_to(1000))
  show(edit survey, [crowd(tick)])
  _ = tasks.sleep(30s)
  show(edit survey, [])
  expect survey.quiet_for == tick
}

test "brief threads that work on while only the watcher is suspended keep their time" {
  var survey = begin(limited_to(1000))
  _ = tasks.sleep(30s - tick)
  show(edit survey, List.filled_by(4, worker => FakeTask { ..burst(worker, 0, 6ms), ticks: 3000 }))
  show(edit survey, [])
  expect survey.findings().used == Usage { ran: 2m, queued: 6m }
  expect survey.findings().stages.map(stage => stage.totals.lasted) == [30s]
}

fn running(usage: Usage) -> FakeThread {
  FakeThread { state: "R", ran: usage.ran, queued: usage.queued }
}

// Sixteen threads that have wanted a processor for this long.
fn crowd(age: Duration) -> FakeTask {
  threads = List.filled(16, running(even_share(age, 16, 4)))
  FakeTask { pid: 20_000, parent: 10, name: "fare", threads }
}

test "threads that start and end between samples, but outlast one, keep Linux's own times" {
  var survey = begin(limited_to(1000))
  for age in [20ms, 120ms] { show(edit survey, [crowd(age)]) }
  show(edit survey, [])
  expect survey.findings().used == Usage { ran: 480ms, queued: 1440ms }
}

test "the last sample has its estimate too, if its threads took the place of others" {
  var survey = begin(limited_to(1000))
  for n in 0..2 {
    show(edit survey, List.filled_by(4, worker => burst(worker, n, 6ms)))
  }

  expect survey.findings().used == Usage { ran: 800ms, queued: 2400ms }
}

test "a new script's own time isn't counted again for the brief solver that it waits for" {
  var survey = begin(limited_to(1000))
  script = FakeTask { pid: 20_000, parent: 10, threads: [FakeThread { ran: 70ms }] }
  solver = FakeTask { pid: 20_010, parent: 20_000, threads: [running(Usage { ran: 10ms })] }
  show(edit survey, [script, solver])
  show(edit survey, [])
  expect survey.findings().used == Usage { ran: 100ms }
}

test "a quota lowers the processors that brief threads are taken to have run on" {
  var survey = begin(limited_to(1000))
  put("/sys/fs/cgroup/a/cpu.max", "100000 100000\n")
  show(edit survey, [FakeTask { ..burst(0, 0, 6ms), cgroup: "/a" }])
  show(edit survey, [])
  expect survey.findings().used == Usage { ran: 100ms, queued: 300ms }
}
