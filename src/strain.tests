// Watches jobs on a pretend /proc for what `try` needs to know of a whole run.
import system { FakeDisk }
import unix { FakeMachine, FakeProcess }
import ./fake_job { begin, put, put_task, sample_after, usual }
import ./fake_proc { FakeTask, FakeThread }
import ./survey { Options }

with Fs, Disk, FileInfo, FileControl = FakeDisk.new(),
  Process = FakeProcess.new(),
  Machine = FakeMachine.new()

// Starts a process, or brings it up to the time for which each of its threads has run.
fn put_program(pid: Int, busy: Int, ran: Duration, mebibytes: Int = 1, library: Str = "libc") {
  threads = List.filled(max(busy, 1), FakeThread { state: if busy > 0 { "R" } else { "S" }, ran })
  put_task(FakeTask { pid, parent: 10, mebibytes, threads })
  put("/proc/{pid}/maps", "7f00-7f01 r-xp 0 fe:00 12 /usr/lib/{library}.so.1\n")
}

test "only the samples with more competitors than processors are crowded" {
  cores = each<Int>(4, 3)
  var survey = begin(Options { ..usual, processors: cores }, scope: :whole_run)
  for n, busy in [1, 3, 4, 4, 5] {
    put_program(100, busy, 100ms * (n + 1))
    sample_after(edit survey, 100ms)
  }

  expect survey.findings().strain.crowded == if cores == 4 { 100ms } else { 300ms }
}

test "a peak of memory counts, whether the job is busy or asleep" {
  busy = each(0, 1)
  limit = each(299, 300)
  var survey = begin(Options { ..usual, memory: limit << 20 }, scope: :whole_run)
  for n, mebibytes in [1, 300, 1] {
    put_program(100, busy, 100ms * (n + 1), mebibytes)
    sample_after(edit survey, 100ms)
  }

  expect survey.findings().strain == Strain { most_held: 300 << 20, was_over_budget: limit < 300 }
}

test "the libraries are those of every process, whenever it loaded them" {
  var survey = begin(scope: :whole_run)
  put_program(100, 4, 100ms, library: "libgomp")
  put_program(200, 1, 100ms)
  put_program(300, 0, 1ms, library: "libblis")
  sample_after(edit survey, 100ms)
  put_program(200, 1, 200ms, library: "libmkl_rt")
  sample_after(edit survey, 100ms)
  expect survey.findings().libraries == [:gnu_openmp, :mkl, :blis]
}

test "run and attach don't read the libraries or the memory of a sleeping job" {
  var survey = begin()
  put_program(100, 0, 1ms, library: "libgomp")
  sample_after(edit survey, 100ms)
  expect survey.findings().libraries.is_empty() and survey.findings().strain == Strain {}
}
