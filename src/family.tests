import system { FakeDisk }
import ./fake_proc { FakeTask, FakeThread }

with Fs, Disk, FileInfo, FileControl = FakeDisk.new()

const watcher = 50

fn put_stat(task: FakeTask) {
  Fs.files["/proc/{task.pid}/stat"] = copy fake_proc.stat_line(task, task.threads[0]).bytes
}

fn start(pid: Int, parent: Int) { put_stat(FakeTask { pid, parent }) }
fn end(pid: Int) { _ = Fs.files.swap_remove("/proc/{pid}/stat") }

// Each process's pid, and its parent's position.
fn Family.found(edit self) -> List<(Int, Int)> {
  processes_in(@scan()).map(member => (Int(member.process.pid), Int(member.parent)))
}

test "a job is a process and its descendants, parents first" {
  for (pid, parent) in [(1, 0), (100, 1), (7, 100), (6, 7), (200, 1), (201, 200)] {
    start(pid, parent)
  }

  var family = Family.of(100, watcher)
  for _ in 0..4 { expect family.found() == [(100, 0), (7, 1), (6, 2)] }
  start(8, 100)
  expect family.found() == [(100, 0), (7, 1), (8, 1), (6, 2)]
}

test "the watcher is never in the job, but all that it starts can be" {
  var below = Family.below(watcher)
  for (pid, parent) in [(10, 1), (watcher, 10), (60, watcher), (61, watcher)] { start(pid, parent) }
  var of_shell = Family.of(10, watcher)
  expect of_shell.found() == [(10, 0)]
  expect below.found() == [(60, 0), (61, 0)]
}

test "an orphan stays in the job" {
  start(100, 1)
  start(101, 100)
  var family = Family.of(100, watcher)
  _ = family.scan()
  end(100)
  start(101, 1)
  expect family.found() == [(101, 0)]
}

test "workers are found if the job exits as it starts them, or gives them a group of their own" {
  start(100, 1)
  var family = Family.of(100, watcher)
  _ = family.scan()
  end(100)
  put_stat(FakeTask { pid: 102, parent: 1, group: 100 })
  put_stat(FakeTask { pid: 103, parent: 102 })
  put_stat(FakeTask { pid: 105, parent: 1, group: 103 })
  expect family.found() == [(102, 0), (105, 0), (103, 1)]
}

test "a program that the user's shell piped the job into isn't in the job" {
  start(40, 1)
  start(100, 40)
  put_stat(FakeTask { pid: 101, parent: 40, group: 100 })
  var family = Family.of(100, watcher)
  expect family.found() == [(100, 0)]
}

test "a program that was seen to be the shell's doesn't join the job when it's orphaned" {
  for (pid, parent) in [(40, 1), (100, 40), (101, 40)] {
    put_stat(FakeTask { pid, parent, group: 40 })
  }

  var family = Family.of(100, watcher)
  for _ in 0..2 { _ = family.scan() }
  end(40)
  for pid in [100, 101] { put_stat(FakeTask { pid, parent: 1, group: 40 }) }
  for _ in 0..20 { expect family.found() == [(100, 0)] }
}

test "a stranger that reuses a member's pid isn't in the job" {
  start(100, 1)
  var family = Family.of(100, watcher)
  put_stat(FakeTask { pid: 100, parent: 1, started: 900 })
  expect family.found().is_empty()
}

test "a member that reuses a stranger's pid is found" {
  for (pid, parent) in [(100, 1), (200, 1)] { start(pid, parent) }
  var family = Family.of(100, watcher)
  for _ in 0..3 { _ = family.scan() }
  put_stat(FakeTask { pid: 200, parent: 100, started: 900 })
  for _ in 0..9 { _ = family.scan() }
  expect family.found() == [(100, 0), (200, 1)]
}

test "a process that's seen just before the watcher adopts it isn't lost" {
  var family = Family.below(watcher)
  start(61, 60)
  expect family.found().is_empty()
  start(61, watcher)
  expect family.found() == [(61, 0)]
}

test "a zombie is gone, unless it still has threads" {
  zombie = FakeThread { state: "Z" }
  var family = Family.below(watcher)
  put_stat(FakeTask { pid: 60, parent: watcher, threads: [zombie] })
  put_stat(FakeTask { pid: 70, parent: watcher, threads: [zombie, FakeThread {}] })
  expect family.found() == [(70, 0)]
}

test "a process may exit as it's read, but other failures are reported" {
  var family = Family.below(watcher)
  start(60, watcher)
  Fs.read.answer_next(:failed(:other))
  expect family.found().is_empty()
  Fs.read.answer_next(:failed(:too_many))
  expect family.scan() fails io.Error { reason: :too_many, .. }
}

test "a member that's adopted by a newer one is only counted once" {
  for (pid, parent) in [(100, 1), (102, 100)] { start(pid, parent) }
  var family = Family.of(100, watcher)
  _ = family.scan()
  start(101, 100)
  start(102, 101)
  expect family.found().map(((pid, _)) => pid).sorted() == [100, 101, 102]
}

type Slot = Int where 0 <= it <= 5

// The process that has some pid exits, if there is one. Another may then start with that pid, as
// the child of the one at `parent`, or of process 1 if that slot is empty.
data Turn { slot: Slot, parent: Slot? }

// What's true of a pretend process.
data Truth { task: FakeTask, is_below_watcher: Bool, is_in_job: Bool }

fn take_turn(edit living: Map<Int, Truth>, turn: Turn, now: Int) {
  pid = 100 + turn.slot
  _ = living.swap_remove(pid)
  end(pid)
  for _, edit truth in living {
    if truth.task.parent == pid {
      truth.task.parent = if truth.is_below_watcher { watcher } else { 1 }
    }
  }

  if turn.parent is some(slot) {
    living[pid] = match living.get(100 + slot) {
      some(above) => Truth { ..above, task: FakeTask { pid, parent: 100 + slot, started: now } }
      none => Truth {
        task: FakeTask { pid, parent: 1, started: now },
        is_below_watcher: false,
        is_in_job: false,
      }
    }
  }

  for _, truth in living { put_stat(truth.task) }
}

test "within ten scans, the job is just the command and all that came from it" (turns: List<Turn>) {
  earlier = FakeTask { pid: 100, parent: watcher }
  put_stat(earlier)
  var family = Family.below(watcher)
  command = FakeTask { pid: 101, parent: watcher }
  put_stat(command)
  var living = Map.of_pairs([
    (100, Truth { task: earlier, is_below_watcher: true, is_in_job: false }),
    (101, Truth { task: command, is_below_watcher: true, is_in_job: true }),
  ])

  for i, turn in turns.first_items(12) {
    take_turn(edit living, turn, 2 + i)
    for _ in 0..9 { _ = family.scan() }
    expect family.found().map(((pid, _)) => pid).sorted()
      == living.keys().filter(pid => living[pid].is_in_job).sorted()
  }
}

// What adopts an orphan.
type Reaper = init | user_manager | supervisor

// The shell that the user started the job from.
data Shell { has_job_control: Bool, reaper: Reaper }

const shell_pid = 40
const job_pid = 100

fn Shell.reaper_pid(self) -> Int {
  if @reaper is :init { 1 } else { 30 }
}

fn Shell.start(self, pid: Int, started: Int) -> FakeTask {
  FakeTask {
    pid,
    parent: shell_pid,
    started,
    group: if @has_job_control { pid } else { shell_pid },
  }
}

// Each number picks one of the job's living processes.
type Move =
  | forks(u8)
  | backgrounds(u8)  // through a shell that exits at once
  | exits(u8)
  | shell_runs_another
  | shell_ran_one_earlier  // whose own parent has exited
  | daemon_starts

fn Shell.play(self, move: Move, pid: Int, edit job: List<FakeTask>) {
  match move {
    :forks(n) | :backgrounds(n) => {
      above = job[Int(n) % job.size]
      parent = if move is :forks(_) { above.pid } else { @reaper_pid() }
      job.push(FakeTask { ..above, pid, parent, started: pid })
    }
    :exits(n) => if job.size > 1 {
      gone = job.remove(1 + Int(n) % (job.size - 1)).pid
      end(gone)
      for edit task in job {
        if task.parent == gone { task.parent = @reaper_pid() }
      }
    }
    :shell_runs_another => put_stat(@start(pid, pid))
    :shell_ran_one_earlier => put_stat(FakeTask { ..@start(pid, 2), parent: @reaper_pid() })
    :daemon_starts => put_stat(FakeTask { pid, parent: @reaper_pid(), started: pid, session: pid })
  }

  for task in job { put_stat(task) }
}

test "an attached job is all that came from it and nothing else, whenever its parents exit" (
  shell: Shell,
  before: List<Move>,
  between_scans: List<List<Move>>,
) {
  put_stat(FakeTask { pid: 1, parent: 0, session: 0 })
  put_stat(FakeTask {
    pid: 30,
    parent: 1,
    session: if shell.reaper is :supervisor { 1 } else { 30 },
  })

  put_stat(FakeTask { pid: shell_pid, parent: 30 })
  var job: List<FakeTask> = [shell.start(job_pid, job_pid)], last_pid = job_pid
  put_stat(job[0])
  for move in before.first_items(6) {
    last_pid += 1
    shell.play(move, last_pid, edit job)
  }

  var family = Family.of(job_pid, watcher)
  for moves in [[]] + between_scans.first_items(6) {
    for move in moves.first_items(4) {
      last_pid += 1
      shell.play(move, last_pid, edit job)
    }

    expect family.found().map(((pid, _)) => pid).sorted() == job.map(task => task.pid)
  }
}
