// Runs a job on a pretend /proc and watches it, for the tests. fake_proc.tests makes the files.
import sim
import system { FakeDisk }
import tasks
import unix { FakeMachine, FakeProcess }
import ./division { Width }
import ./fake_proc { FakeTask, FakeThread }
import ./family { Family }
import ./report { Findings }
import ./survey { Options, Scope, Survey }

with Fs, Disk, FileInfo, FileControl = FakeDisk.new(),
  Process = FakeProcess.new(),
  Machine = FakeMachine.new()

pub fn put(path: Str, text: Str) { Fs.files[path] = copy text.bytes }

pub fn put_all(files: [(Text, Text)]) {
  for (path, text) in files { put(path, text) }
}

// Starts a process, or brings it up to date.
pub fn put_task(task: FakeTask) { put_all(fake_proc.files_of(task)) }

// The top of the job, which is what's watched.
pub const shell = FakeTask { pid: 10, parent: 1, mebibytes: 0 }

pub fn end_process(pid: Int) { Fs.files.retain((path, _) => pid_in(path) != pid) }

// A process or a thread lives for as long as its files are there. So a test calls this before it
// puts those of the next sample, and any that it then leaves out have exited.
pub fn end_all_but_the_shell() {
  Fs.files.retain((path, _) => (pid_in(path) else shell.pid) == shell.pid)
}

fn pid_in(path: Str) -> Int? { (try path.strip_prefix("/proc/")).cut('/').0.to_int() }

pub const usual = Options { interval: 100ms }

pub fn limited_to(mebibytes: Int, cores: Width? = none) -> Options {
  Options { ..usual, processors: cores, memory: mebibytes << 20 }
}

// Takes the first look at the shell, on four processors. `job` is what's there already, and may
// replace the shell. With `has_delays`, each read of the fake disk adds to the times.
pub fn begin(
  options: Options = usual,
  job: List<FakeTask> = [],
  scope: Scope = :stages,
  has_delays: Bool = false,
) -> Survey {
  if not has_delays { sim.set_max_delay(0ms) }
  end_all_but_the_shell()
  put_all(fake_proc.machine_files())
  put_task(shell)
  for task in job { put_task(task) }
  Survey.begin(Family.of(shell.pid, 5), options, scope)
}

pub fn sample_after(edit survey: Survey, time: Duration) {
  _ = tasks.sleep(time)
  survey.sample()
}

// A process and all that it has started. Unless a pipe is named, it has its parent's streams.
pub data FakeTree {
  name: Text,
  mebibytes: Int = 0,
  inherited: Int = 0,
  threads: Int = 0,  // that are busy, or else it sleeps
  ticks: Int = 1,    // of processor time
  is_forked: Bool = false,
  reads: Int? = none,
  writes: Int? = none,
  children: List<FakeTree> = [],
}

// The MiB that all of them have to themselves.
pub fn FakeTree.total(self) -> Int { @mebibytes + @children.sum(child => child.total()) }

// Pids go up in tens, which leaves room for the threads' ids. Each busy thread has run for a
// quarter of `time`, and queued for the rest.
pub fn put_tree(tree: FakeTree, edit last_pid: Int, time: Duration, parent: FakeTask = shell) {
  last_pid += 10
  busy = FakeThread { state: "R", ran: time / 4, queued: time * 3 / 4 }
  task = FakeTask {
    pid: last_pid,
    parent: parent.pid,
    name: tree.name,
    mebibytes: tree.mebibytes,
    inherited: tree.inherited,
    ticks: tree.ticks,
    is_forked: tree.is_forked,
    input_pipe: tree.reads.map(pipe => 100 * parent.pid + pipe) else parent.input_pipe,
    output_pipe: tree.writes.map(pipe => 100 * parent.pid + pipe) else parent.output_pipe,
    threads: List.filled(max(tree.threads, 1), if tree.threads > 0 { busy } else { FakeThread {} }),
  }

  put_task(task)
  for child in tree.children { put_tree(child, edit last_pid, time, task) }
}

// Takes one sample of each moment, which has new processes and lasts for the given time.
pub fn watch(moments: [(FakeTree, Duration)], options: Options = limited_to(1000)) -> Findings {
  var survey = begin(options), last_pid = 20_000
  for (tree, time) in moments {
    end_all_but_the_shell()
    put_tree(tree, edit last_pid, time)
    sample_after(edit survey, time)
  }

  survey.findings()
}

const titles: List<Text> = ["launchers", "workers", "pipeline", "threads"]

// Returns the Seen and Proposed columns and the conclusion, for a job that has one stage.
pub fn answer_in(findings: Findings, mebibytes: Int) -> Text {
  expect findings.stages.size == 1
  lines = report.render(findings).lines()
  rows = lines
    .filter(line => titles.any(layer => line.starts_with("  {layer}")))
    .map(line => line.words().filter(word => word.to_int() is not none))
  seen = rows.map(row => row[0]).join(" x ")
  proposed = rows.filter_map(row => row.get(1)).join(" x ")
  conclusion = lines[lines.size - 1].trim()
    .replace(".0 MiB", "")
    .replace(" of the {mebibytes} of memory that it may use", "")
  if proposed.is_empty() { "{seen}. {conclusion}" } else { "{seen} as {proposed}. {conclusion}" }
}
