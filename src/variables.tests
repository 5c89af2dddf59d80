// Watches jobs on a pretend /proc whose workers have loaded different libraries, and reads "How".
import system { FakeDisk }
import unix { FakeMachine, FakeProcess }
import ./fake_job { begin, end_all_but_the_shell, limited_to, put, put_task, sample_after }
import ./fake_proc { FakeTask, FakeThread }
import ./knobs { Library }
import ./report
import ./survey { Survey }

with Fs, Disk, FileInfo, FileControl = FakeDisk.new(),
  Process = FakeProcess.new(),
  Machine = FakeMachine.new()

type Few = Int where 1 <= it <= 3

// Five workers, which are seen three times. Each time, each may show a library. It shows none if
// it has exited since its threads were read.
data Step { threads: [Few; 5], loaded: [[Library?; 5]; 3] }

fn put_process(task: FakeTask, library: Library?) {
  put_task(task)
  maps = if library is some(one) { "7f00-7f01 r-xp 0 fe:00 12 /lib/{one.marker}.so\n" } else { "" }
  put("/proc/{task.pid}/maps", maps)
}

fn Step.watch(self, edit survey: Survey, name: Str, first_pid: Int) {
  end_all_but_the_shell()
  for n, libraries in @loaded {
    busy = FakeThread { state: "R", ran: 50ms * (n + 1), queued: 50ms * (n + 1) }
    for i, library in libraries {
      threads = List.filled(@threads[i], busy)
      put_process(FakeTask { pid: first_pid + 10 * i, parent: 10, name, threads }, library)
    }

    sample_after(edit survey, 100ms)
  }
}

fn Step.variables(self) -> List<Text> {
  loaded = @loaded.flat_map(libraries => libraries.filter_map(library => library))
  Set.of(loaded.map(library => "{library.variable}=1")).keys().sorted()
}

// The script that runs them sleeps, so its own library is never one of them.
test "each stage has the variable of every library that its own workers loaded, once" (
  first: Step,
  second: Step,
  scripts: Library?,
) {
  var survey = begin(limited_to(1000))
  put_process(FakeTask { pid: 10, parent: 1 }, scripts)
  first.watch(edit survey, "clean", 20_000)
  second.watch(edit survey, "fare", 21_000)
  rows = report.render(survey.findings()).lines().filter(line => line.starts_with("  threads"))
  expect rows.map(row => row.words().filter(word => word.has('=')).map(word => copy word).sorted())
    == [first.variables(), second.variables()]
}
