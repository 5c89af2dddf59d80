// Makes the files of a pretend /proc for the tests.

pub data FakeThread {
  id: Int? = none,
  state: Text = "S",
  ran: Duration = 0s,
  queued: Duration = 0s,
  is_exiting: Bool = false,
}

// Memory that several processes have, either through a fork or by mapping a file.
pub data FakePages { mebibytes: Int, sharers: Int, is_mapped: Bool = false }

// The first thread's id is the pid, and the others follow it unless they have their own.
pub data FakeTask {
  pid: Int,
  parent: Int,
  name: Text = "sh",
  started: Int = 1,
  cpus: Text = "0-3",
  cgroup: Text = "/",
  is_version_1: Bool = false,
  mebibytes: Int = 10,
  inherited: Int = 0,           // its part of the MiB that a fork has left shared
  pages: List<FakePages> = [],  // more that it shares, when the whole size matters
  is_forked: Bool = false,      // and hasn't started another program
  ticks: Int = 1,               // of processor time
  resident_pages: Int = 256,
  input_pipe: Int? = none,
  output_pipe: Int? = none,
  threads: List<FakeThread> = [FakeThread {}],
}

pub fn stat_line(task: FakeTask, thread: FakeThread) -> Text {
  flags = 64 * Int(task.is_forked) + 4 * Int(thread.is_exiting)
  "{task.pid} ({task.name}) {thread.state} {task.parent} 1 1 0 -1 {flags}"
    + " 0 0 0 0 {task.ticks} 0 0 0 20 0"
    + " {task.threads.size} 0 {task.started} 0 {task.resident_pages} 0\n"
}

// Version 1 shows a thread that's exiting in the top group.
fn membership(task: FakeTask, thread: FakeThread) -> Text {
  if not task.is_version_1 { return "0::{task.cgroup}\n" }
  group: Text = if thread.is_exiting { "/" } else { task.cgroup }
  "4:memory:{group}\n1:cpu:{group}\n"
}

fn smaps_rollup(task: FakeTask) -> Text {
  unlisted = (task.mebibytes + task.inherited) << 10
  var pss = unlisted, pss_anonymous = unlisted, anonymous = unlisted
  for pages in task.pages {
    pss += (pages.mebibytes << 10) / pages.sharers
    if pages.is_mapped { continue }
    pss_anonymous += (pages.mebibytes << 10) / pages.sharers
    anonymous += pages.mebibytes << 10
  }

  "Pss: {pss} kB\nPss_Anon: {pss_anonymous} kB\nPrivate_Dirty: {task.mebibytes << 10} kB\n"
    + "Anonymous: {anonymous} kB\nSwapPss: 0 kB\n"
}

// A stream that isn't a pipe is /dev/null.
fn fdinfo(pipe: Int?, flags: Str) -> Text {
  if pipe is some(inode) {
    "flags:\t{flags}\nino:\t{inode}\n"
  } else {
    "flags:\t0100000\nino:\t3\n"
  }
}

// Returns the path and the contents of each of a process's files.
pub fn files_of(task: FakeTask) -> List<(Text, Text)> {
  folder = "/proc/{task.pid}"
  rollup = smaps_rollup(task)
  var files: List<(Text, Text)> = [
    ("{folder}/stat", stat_line(task, task.threads[0])),
    ("{folder}/maps", "7f00-7f01 r-xp 0 fe:00 12 /usr/lib/libopenblas.so.0\n"),
    ("{folder}/cgroup", membership(task, task.threads[0])),
    ("{folder}/smaps_rollup", rollup),
    ("{folder}/fdinfo/0", fdinfo(task.input_pipe, "00")),
    ("{folder}/fdinfo/1", fdinfo(task.output_pipe, "01")),
  ]

  for i, thread in task.threads {
    below = "{folder}/task/{thread.id else (task.pid + i)}"
    files.push(("{below}/stat", stat_line(task, thread)))
    files.push(("{below}/cgroup", membership(task, thread)))
    files.push(("{below}/smaps_rollup", rollup))
    files.push(("{below}/status", "State:\t{thread.state}\nCpus_allowed_list:\t{task.cpus}\n"))
    files.push(("{below}/schedstat", "{thread.ran.micros()}000 {thread.queued.micros()}000 1\n"))
  }

  files
}

// A machine with version 2 control groups and 1,000 MiB available.
pub fn machine_files() -> List<(Text, Text)> {
  [
    ("/proc/self/schedstat", "1 1 1\n"),
    ("/proc/self/mountinfo", "30 23 0:26 / /sys/fs/cgroup rw - cgroup2 cgroup2 rw\n"),
    ("/proc/meminfo", "MemAvailable: {1000 << 10} kB\n"),
  ]
}

// xargs, as process 10, and four copies of a worker that have run for `age` on four processors.
// Each has four busy threads and a sleeping one.
pub fn nested_job(
  worker: FakeTask,
  age: Duration,
  launchers_parent: Int = 1,
) -> List<(Text, Text)> {
  busy = FakeThread { state: "R", ran: age / 4, queued: age * 3 / 4 }
  threads: List<FakeThread> = [busy, busy, busy, busy, FakeThread {}]
  var files = files_of(FakeTask { pid: 10, parent: launchers_parent, name: "xargs" })
  for n in 0..4 {
    files.append(files_of(FakeTask { ..worker, pid: worker.pid + 10 * n, threads }))
  }

  files
}
