// Watches jobs on a pretend /proc whose threads and processes come and go between samples.
import system { FakeDisk }
import unix { FakeMachine, FakeProcess }
import ./advice
import ./division { Width, Widths }
import ./fake_proc { FakeTask, FakeThread }
import ./narrowing { begin, put, sample_after }
import ./procfs { Usage }
import ./report { Findings }
import ./survey { Survey }

with Fs, Disk, FileInfo, FileControl = FakeDisk.new(),
  Process = FakeProcess.new(),
  Machine = FakeMachine.new()

const tick = 100ms

// Replaces all that the job's shell has started, and takes a sample.
fn show(edit survey: Survey, tasks: [FakeTask]) {
  Fs.files.retain((path, _) => not path.starts_with("/proc/2"))
  for task in tasks { put(fake_proc.files_of(task)) }
  sample_after(edit survey, tick)
}

// A worker whose first thread waits for four fresh ones, which have each run for 2 ms.
fn burst(worker: Int, sample: Int, queued: Duration) -> FakeTask {
  fresh = List.filled_by(4, i => {
    FakeThread { id: 1_000_000 + 100 * sample + 10 * worker + i, state: "R", ran: 2ms, queued }
  })

  threads = List.filled(1, FakeThread {}) + fresh
  FakeTask { pid: 20_100 + 10 * worker, parent: 10, name: "burst", threads }
}

test "a calm first step doesn't hide the queueing of brief threads" {
  var survey = begin(1000)
  for n in 1..=80 {
    threads = List.filled(4, FakeThread { state: "R", ran: tick * n })
    show(edit survey, [FakeTask { pid: 20_000, parent: 10, name: "fare", threads }])
  }

  for n in 0..15 {
    show(edit survey, List.filled_by(4, worker => burst(worker, n, 6ms)))
  }

  show(edit survey, [])
  findings = survey.findings()
  expect findings.used == Usage { ran: 38s, queued: 18s }
  expect findings.stages.map(stage => (stage.totals.used, advice.advise(findings.used, stage))) == [
    (Usage { ran: 32s }, :calm),
    (Usage { ran: 6s, queued: 18s }, :narrow(Widths { processes: [4], threads: 1 })),
  ]
}

test "brief threads that each have a processor are left as they are, whatever --cores says" {
  var survey = begin(1000, cores: each<Width?>(none, 2))
  for n in 0..40 { show(edit survey, [burst(0, n, 0s)]) }
  show(edit survey, [])
  expect survey.findings().used == Usage { ran: 16s }
  expect report.render(survey.findings()).ends_with("leave the job as it is.\n")
}
