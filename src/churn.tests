// Watches jobs on a pretend /proc whose processes start, change and exit in any order.
import system { FakeDisk }
import unix { FakeMachine, FakeProcess }
import ./advice
import ./fake_job { begin, end_all_but_the_shell, limited_to, put_task, sample_after }
import ./fake_proc { FakeTask, FakeThread }
import ./report

with Fs, Disk, FileInfo, FileControl = FakeDisk.new(),
  Process = FakeProcess.new(),
  Machine = FakeMachine.new()

type Few = Int where 0 <= it <= 3
type Program = pool | fare

data Looks {
  program: Program,
  busy: Few,
  mebibytes: Few,
  inherited: Few,
  is_forked: Bool,
  ticks: Few,
  is_piped: Bool,
}

// Each happens to one of the living processes.
type Event =
  | starts(copies: Few, Looks)
  | becomes(Looks)
  | exits
  | is_orphaned  // A scan can see this before it sees that the parent has gone.

data Change { process: u8, event: Event, samples: Few }

fn task_of(pid: Int, parent: Int, looks: Looks) -> FakeTask {
  FakeTask {
    pid,
    parent,
    name: looks.program.name,
    mebibytes: 10 * looks.mebibytes,
    inherited: looks.inherited,
    is_forked: looks.is_forked,
    ticks: looks.ticks,
    // One that's piped reads from the process that started just before it.
    input_pipe: if looks.is_piped { pid - 10 } else { none },
    output_pipe: pid,
    threads: List.filled_by(3, i => FakeThread { state: if i < looks.busy { "R" } else { "S" } }),
  }
}

// The first of the tasks is the top of the job, which stays as it is.
fn apply(edit tasks: List<FakeTask>, change: Change, edit last_pid: Int) {
  at = Int(change.process) % tasks.size
  FakeTask { pid, parent, .. } = tasks[at]
  match change.event {
    :starts(copies, looks) => for _ in 0..=copies {
      last_pid += 10
      tasks.push(task_of(last_pid, pid, looks))
    }
    _ if at == 0 => {}
    :becomes(looks) => tasks[at] = task_of(pid, parent, looks)
    :is_orphaned => tasks[at].parent = 1
    :exits => {
      _ = tasks.remove(at)
      for edit task in tasks {
        if task.parent == pid { task.parent = 1 }
      }
    }
  }
}

test "whatever a job's processes do, there's a report, and each proposal fits" (
  changes: List<Change>,
  room: u8,
  forgets: Bool,
) {
  var survey = begin(limited_to(room)), last_pid = 20_000, age = 0s
  var tasks: List<FakeTask> = [FakeTask { pid: 10, parent: 1, mebibytes: 0 }]
  for change in changes.first_items(12) {
    apply(edit tasks, change, edit last_pid)
    for _ in 0..change.samples {
      age += 400ms
      end_all_but_the_shell()
      for task in tasks[1..] {
        threads = task.threads.map(thread => FakeThread { ..thread, ran: age / 2, queued: age / 2 })
        put_task(FakeTask { ..task, threads })
      }

      sample_after(edit survey, 400ms)
      if forgets { survey.forget_exited() }
    }
  }

  findings = survey.findings()
  expect report.render(findings).starts_with("Watched for ")
  for stage in findings.stages {
    widths = advice.advise(findings.used, stage).proposal() else continue
    expect widths.workers() * widths.threads <= 4
    expect stage.needed_by(widths) <= Int(room) << 20
    for i, layer in stage.shape.layers {
      if layer.is_pipeline() { expect widths.processes[i] == layer.width }
    }
  }
}
