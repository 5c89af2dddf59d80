import system { FakeDisk }
import unix { FakeMachine, FakeProcess, Process, ProcessInfo }
import ./fake_job { put, put_task }
import ./fake_proc { FakeMapping, FakePages, FakeTask, FakeThread }
import ./layers { ProcessId }
import ./procfs { CpuRange, Usage }

with Fs, Disk, FileInfo, FileControl = FakeDisk.new(),
  Process = FakeProcess.new(),
  Machine = FakeMachine.new()

fn start(task: FakeTask) -> Member {
  put_task(task)
  stat = read_stat("/proc/{task.pid}") else panic("it exists")
  Member { parent: 0, name: stat.name, process: ProcessId { pid: task.pid, started: 1 }, stat }
}

fn threads_of(process: Member) -> List<Reading> { read_threads([layers.the_job, process])[1] }

const busy = FakeThread { state: "R", ran: 1s, queued: 3s }

test "each thread's state, usage and processors" {
  process = start(FakeTask { pid: 10, parent: 1, cpus: "2-3", threads: [FakeThread {}, busy] })
  cpus: List<CpuRange> = [CpuRange { first: 2, last: 3 }]
  expect threads_of(process) == [
    Reading { id: 10, is_runnable: false, usage: Usage {} },
    Reading { id: 11, is_runnable: true, usage: Usage { ran: 1s, queued: 3s }, cpus },
  ]
}

test "a thread keeps its affinity if none of it is said to be online" {
  put("/sys/devices/system/cpu/online", each("0-1\n", ""))
  process = start(FakeTask { pid: 10, parent: 1, cpus: "2-3", threads: [busy] })
  expect threads_of(process)[0].cpus == [CpuRange { first: 2, last: 3 }]
}

test "a thread that stops or starts between the passes isn't runnable, and one that exits is gone" {
  process = start(FakeTask { pid: 10, parent: 1, threads: [busy, FakeThread {}, busy] })
  put("/proc/10/task/10/status", "State:\tS\nCpus_allowed_list:\t0\n")
  put("/proc/10/task/11/status", "State:\tR\nCpus_allowed_list:\t0\n")
  _ = Fs.files.swap_remove("/proc/10/task/12/schedstat")
  expect threads_of(process).map(thread => thread.is_runnable) == [false, false]
}

test "a name is the program's file, with an interpreter's script" {
  process = start(FakeTask { pid: 10, parent: 1, name: "worker-7" })
  put("/proc/10/cmdline", "python3\0jobs/fit.py\0--seed\0")
  expect read_name(process) == "worker-7"
  Process.live_pids.push(10)
  Machine.processes[10] = ProcessInfo { name: "python3.11", parent: 1, memory: none }
  expect read_name(process) == "python3.11 fit.py"
  put("/proc/10/cmdline", "python3\0-c\0pass\0")
  expect read_name(process) == "python3.11"
}

test "only a script is taken from a command line" {
  expect script_in("sh\0-c\0fare 7\0") is none
  expect script_in("python3\0") is none
  expect script_in("") is none
  expect script_in("/usr/lib/R/bin/exec/R\0--no-echo\0--file=fare.R\0") == "fare.R"
  expect script_in("python3\0fit.py\0--file=7.csv\0") == "fit.py"
}

test "the resident size stands in for a footprint that's hidden" {
  process = start(FakeTask { pid: 10, parent: 1, mebibytes: 3 })
  expect read_footprint(process, 4096) == Footprint { charged: 3 << 20 }
  Fs.denied = ["/proc/10/smaps_rollup"]
  expect read_footprint(process, 4096) == Footprint { charged: 1 << 20 }
  put("/proc/10/status", "RssShmem:\t  768 kB\n")
  expect read_footprint(process, 4096) == Footprint { charged: 256 << 10, mapped: 768 << 10 }
}

test "a fork that exits before its mappings are read has no footprint" {
  file = FakeMapping { name: "fe:00 7 /data/out", is_in_ram: false, mebibytes: 9, alone: 9 }
  pages: List<FakePages> = [FakePages { mebibytes: 40, sharers: 2 }]
  process = start(FakeTask { pid: 10, parent: 1, resident_pages: 0, pages, mappings: [file] })
  expect read_footprint(process, 4096)?.charged == 10 << 20
  put("/proc/10/smaps", "")
  expect read_footprint(process, 4096) is none
}

test "a process that has exited since the scan, or is exiting, has no footprint" {
  task = FakeTask { pid: 10, parent: 1 }
  process = start(task)
  _ = Fs.files.swap_remove("/proc/10/smaps_rollup")
  put("/proc/10/stat", fake_proc.stat_line(FakeTask { ..task, resident_pages: 0 }, busy))
  expect read_footprint(process, 4096) is none
  _ = Fs.files.swap_remove("/proc/10/stat")
  expect read_footprint(process, 4096) is none
}

test "a process whose first thread has exited is measured through another" {
  threads: List<FakeThread> = [FakeThread { state: "Z" }, busy]
  process = start(FakeTask { pid: 10, parent: 1, resident_pages: 0, threads })
  put("/proc/10/task/11/smaps_rollup", "Pss: 7 kB\nPrivate_Dirty: 7 kB\nSwapPss: 0 kB\n")
  put("/proc/10/task/11/smaps", "Private_Dirty: 7 kB\nAnonymous: 7 kB\n")
  put("/proc/10/smaps_rollup", "")
  expect read_footprint(process, 4096) == Footprint { charged: 7 << 10 }

  put("/proc/10/task/11/maps", "7f00-7f01 r-xp 0 fe:00 12 /usr/lib/libgomp.so.1\n")
  put("/proc/10/maps", "")
  expect read_libraries(process) == [:gnu_openmp]
}
