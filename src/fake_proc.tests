// Makes the files of a pretend /proc for the tests.

pub data FakeThread {
  id: Int? = none,
  state: Text = "S",
  ran: Duration = 0s,
  queued: Duration = 0s,
  is_exiting: Bool = false,
}

// Memory that several processes have, either through a fork or by mapping a file.
pub data FakePages { mebibytes: Int, sharers: Int, is_mapped: Bool = false }

// A file or some shared memory that a process maps. `name` is its device, inode and path. It has
// written the MiB in `alone`, which no other process has touched, and `common` is all that they
// have.
pub data FakeMapping {
  name: Text,
  is_in_ram: Bool,
  mebibytes: Int,
  offset: Int = 0,
  alone: Int = 0,
  common: FakePages = FakePages { mebibytes: 0, sharers: 1 },
}

// The first thread's id is the pid, and the others follow it unless they have their own.
pub data FakeTask {
  pid: Int,
  parent: Int,
  name: Text = "sh",
  started: Int = 1,
  group: Int? = none,  // It leads its own by default.
  session: Int = 1,
  cpus: Text = "0-3",
  cgroup: Text = "/",
  is_version_1: Bool = false,
  mebibytes: Int = 10,
  inherited: Int = 0,           // its part of the MiB that a fork has left shared
  pages: List<FakePages> = [],  // more that it shares, when the whole size matters
  mappings: List<FakeMapping> = [],
  is_forked: Bool = false,  // and hasn't started another program
  ticks: Int = 1,           // of processor time
  resident_pages: Int = 256,
  input_pipe: Int? = none,
  output_pipe: Int? = none,
  threads: List<FakeThread> = [FakeThread {}],
}

pub fn stat_line(task: FakeTask, thread: FakeThread) -> Text {
  flags = 64 * Int(task.is_forked) + 4 * Int(thread.is_exiting)
  "{task.pid} ({task.name}) {thread.state} {task.parent} {task.group else task.pid} {task.session}"
    + " 0 -1 {flags} 0 0 0 0 {task.ticks} 0 0 0 20 0"
    + " {task.threads.size} 0 {task.started} 0 {task.resident_pages} 0\n"
}

// Version 1 shows a thread that's exiting in the top group.
fn membership(task: FakeTask, thread: FakeThread) -> Text {
  if not task.is_version_1 { return "0::{task.cgroup}\n" }
  group: Text = if thread.is_exiting { "/" } else { task.cgroup }
  "4:memory:{group}\n1:cpu:{group}\n"
}

fn FakePages.part(self) -> Int { (@mebibytes << 10) / @sharers }

// The KiB that it has of pages that aren't mapped from anything, counting shared ones in full.
fn anonymous(task: FakeTask) -> Int {
  forked = task.pages.filter(pages => not pages.is_mapped).sum(pages => pages.mebibytes)
  (task.mebibytes + task.inherited + forked) << 10
}

fn smaps_rollup(task: FakeTask) -> Text {
  var pss_anonymous = (task.mebibytes + task.inherited) << 10, others = 0
  for pages in task.pages {
    if pages.is_mapped { others += pages.part() } else { pss_anonymous += pages.part() }
  }

  var in_ram = 0, on_disk = 0, private = task.mebibytes << 10
  for mapping in task.mappings {
    part = (mapping.alone << 10) + mapping.common.part()
    if mapping.is_in_ram { in_ram += part } else { on_disk += part }
    private += mapping.alone << 10
  }

  pss = pss_anonymous + others + in_ram + on_disk
  "Pss: {pss} kB\nPss_Dirty: {pss} kB\nPss_Anon: {pss_anonymous} kB\nPss_File: {on_disk} kB\n"
    + "Pss_Shmem: {in_ram} kB\nPrivate_Dirty: {private} kB\nAnonymous: {anonymous(task)} kB\n"
    + "SwapPss: 0 kB\n"
}

fn FakeMapping.line(self) -> Text {
  start = 1 << 40
  "{start.hex(8)}-{(start + (@mebibytes << 20)).hex(8)} rw-s {(@offset << 20).hex(8)} {@name}\n"
}

fn maps(task: FakeTask) -> Text {
  "7f00-7f01 r-xp 0 fe:00 12 /usr/lib/libopenblas.so.0\n"
    + task.mappings.map(mapping => mapping.line()).join("")
}

fn smaps(task: FakeTask) -> Text {
  var text = "1000-2000 rw-p 0 00:00 0 [heap]\n"
  text.add("Private_Dirty: {task.mebibytes << 10} kB\nAnonymous: {anonymous(task)} kB\n")
  for mapping in task.mappings {
    text.add("{mapping.line()}Private_Dirty: {mapping.alone << 10} kB\nAnonymous: 0 kB\n")
  }

  text
}

// A stream that isn't a pipe is /dev/null.
fn fdinfo(pipe: Int?, flags: Str) -> Text {
  if pipe is some(inode) {
    "flags:\t{flags}\nino:\t{inode}\n"
  } else {
    "flags:\t0100000\nino:\t3\n"
  }
}

// Returns the path and the contents of each of a process's files.
pub fn files_of(task: FakeTask) -> List<(Text, Text)> {
  folder = "/proc/{task.pid}"
  rollup = smaps_rollup(task)
  var files: List<(Text, Text)> = [
    ("{folder}/stat", stat_line(task, task.threads[0])),
    ("{folder}/maps", maps(task)),
    ("{folder}/smaps", smaps(task)),
    ("{folder}/cgroup", membership(task, task.threads[0])),
    ("{folder}/smaps_rollup", rollup),
    ("{folder}/fdinfo/0", fdinfo(task.input_pipe, "00")),
    ("{folder}/fdinfo/1", fdinfo(task.output_pipe, "01")),
  ]

  for i, thread in task.threads {
    below = "{folder}/task/{thread.id else (task.pid + i)}"
    files.push(("{below}/stat", stat_line(task, thread)))
    files.push(("{below}/cgroup", membership(task, thread)))
    files.push(("{below}/smaps_rollup", rollup))
    files.push(("{below}/status", "State:\t{thread.state}\nCpus_allowed_list:\t{task.cpus}\n"))
    files.push(("{below}/schedstat", "{thread.ran.micros()}000 {thread.queued.micros()}000 1\n"))
  }

  files
}

// `shared` is the MiB of shared memory that the whole machine has.
pub fn meminfo(available: Int, shared: Int = 0) -> (Text, Text) {
  ("/proc/meminfo", "MemAvailable: {available << 10} kB\nShmem: {shared << 10} kB\n")
}

const mountinfo = """
  30 23 0:26 / /sys/fs/cgroup rw - cgroup2 cgroup2 rw
  31 23 0:27 / /tmp rw - tmpfs tmpfs rw
  """

// A machine with version 2 control groups, /tmp in memory and 1,000 MiB available.
pub fn machine_files() -> List<(Text, Text)> {
  [("/proc/self/schedstat", "1 1 1\n"), ("/proc/self/mountinfo", mountinfo), meminfo(1000)]
}

// xargs, as process 10, and four copies of a worker that have run for `age` on four processors.
// Each has four busy threads and a sleeping one.
pub fn nested_job(worker: FakeTask, age: Duration) -> List<FakeTask> {
  busy = FakeThread { state: "R", ran: age / 4, queued: age * 3 / 4 }
  threads: List<FakeThread> = [busy, busy, busy, busy, FakeThread {}]
  var job: List<FakeTask> = [FakeTask { pid: 10, parent: 1, name: "xargs" }]
  for n in 0..4 {
    job.push(FakeTask { ..worker, pid: worker.pid + 10 * n, threads })
  }

  job
}
