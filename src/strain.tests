// Watches jobs on a pretend /proc for what `try` needs to know of a whole run.
import sim
import system { FakeDisk }
import tasks
import unix { FakeMachine, FakeProcess }
import ./fake_proc { FakeTask, FakeThread }
import ./family { Family }
import ./narrowing { put }
import ./survey { Options, Survey }

with Fs, Disk, FileInfo, FileControl = FakeDisk.new(),
  Process = FakeProcess.new(),
  Machine = FakeMachine.new()

const for_try = Options { interval: 100ms, is_for_try: true }

fn begin(options: Options = for_try) -> Survey {
  sim.set_max_delay(0ms)  // Otherwise each read of the fake disk adds to the times.
  put(fake_proc.machine_files())
  put(fake_proc.files_of(FakeTask { pid: 10, parent: 1, mebibytes: 0 }))
  Survey.begin(Family.of(10, 5), options)
}

// Starts a process, or brings it up to the time for which each of its threads has run.
fn put_program(pid: Int, busy: Int, ran: Duration, mebibytes: Int = 1, library: Str = "libc") {
  threads = List.filled(max(busy, 1), FakeThread { state: if busy > 0 { "R" } else { "S" }, ran })
  put(fake_proc.files_of(FakeTask { pid, parent: 10, mebibytes, threads }))
  put([("/proc/{pid}/maps", "7f00-7f01 r-xp 0 fe:00 12 /usr/lib/{library}.so.1\n")])
}

fn sample(edit survey: Survey) {
  _ = tasks.sleep(survey.pause)
  survey.sample()
}

test "only the samples with more competitors than processors are crowded" {
  cores = each<Int>(4, 3)
  var survey = begin(Options { ..for_try, processors: cores })
  for n, busy in [1, 3, 4, 4, 5] {
    put_program(100, busy, 100ms * (n + 1))
    sample(edit survey)
  }

  expect survey.findings().strain.crowded == if cores == 4 { 100ms } else { 300ms }
}

test "a peak of memory counts, whether the job is busy or asleep" {
  busy = each(0, 1)
  limit = each(299, 300)
  var survey = begin(Options { ..for_try, memory: limit << 20 })
  for n, mebibytes in [1, 300, 1] {
    put_program(100, busy, 100ms * (n + 1), mebibytes)
    sample(edit survey)
  }

  expect survey.findings().strain == Strain { most_held: 300 << 20, was_over_budget: limit < 300 }
}

test "the libraries are those of every process, whenever it loaded them" {
  var survey = begin()
  put_program(100, 4, 100ms, library: "libgomp")
  put_program(200, 1, 100ms)
  put_program(300, 0, 1ms, library: "libblis")
  sample(edit survey)
  put_program(200, 1, 200ms, library: "libmkl_rt")
  sample(edit survey)
  expect survey.findings().libraries == [:gnu_openmp, :mkl, :blis]
}

test "run and attach don't read the libraries or the memory of a sleeping job" {
  var survey = begin(Options { interval: 100ms })
  put_program(100, 0, 1ms, library: "libgomp")
  sample(edit survey)
  expect survey.findings().libraries.is_empty() and survey.findings().strain == Strain {}
}
