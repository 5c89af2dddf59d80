// Watches pools on a pretend /proc whose workers write to shared memory and to mapped files.
import system { FakeDisk }
import unix { FakeMachine, FakeProcess }
import ./division { Widths }
import ./fake_job { begin, limited_to, put_all, put_task, sample_after }
import ./fake_proc { FakeMapping, FakePages, FakeTask, FakeThread }

with Fs, Disk, FileInfo, FileControl = FakeDisk.new(),
  Process = FakeProcess.new(),
  Machine = FakeMachine.new()

table Backing | shown_as: Str {
  anonymous   | "00:01 7 /dev/zero (deleted)"
  named       | "00:01 7 [anon_shmem:out]"
  memfd       | "00:01 7 /memfd:out (deleted)"
  system_v    | "00:01 0 /SYSV00000000 (deleted)"
  posix       | "00:2c 7 /dev/shm/out"
  on_tmpfs    | "00:1b 7 /tmp/fares out"
}

type Mebibytes = Int where 0 <= it <= 40
type Workers = Int where 2 <= it <= 5
type Few = Int where 0 <= it <= 3

type Use =
  | own_slice   // Each worker maps the whole array, and has written its slice.
  | own_window  // It only maps that slice.
  | everything  // It has also read all of the others.

// The machine's other shared memory can't be told from a part of the array that's never written.
type Spare = unwritten(Mebibytes) | elsewhere(Mebibytes)

// A script shares a table with the workers that it forks. Some earlier ones have exited.
data Job {
  workers: Workers,
  exited: Few,
  table_size: Mebibytes,
  own: Mebibytes,    // of each worker
  slice: Mebibytes,  // that each has written of the array
  file: Mebibytes,   // that each has written to a file of its own, on a disk
  backing: Backing,
  use: Use,
  spare: Spare,
}

fn Job.written(self) -> Int { (@exited + @workers) * @slice }

fn Job.array(self, worker: Int) -> FakeMapping {
  mebibytes = @written() + if @spare is :unwritten(more) { more } else { 0 }
  whole = FakeMapping { name: @backing.shown_as, is_in_ram: true, mebibytes }
  match @use {
    :own_slice => FakeMapping { ..whole, alone: @slice }
    :own_window => FakeMapping {
      ..whole,
      offset: (@exited + worker) * @slice,
      mebibytes: @slice,
      alone: @slice,
    }
    :everything => FakeMapping {
      ..whole,
      common: FakePages { mebibytes: @written(), sharers: @workers },
    }
  }
}

fn Job.start(self) {
  put_all([fake_proc.meminfo(1000, @written() + if @spare is :elsewhere(more) { more } else { 0 })])
  pages: List<FakePages> = [FakePages { mebibytes: @table_size, sharers: @workers + 1 }]
  put_task(FakeTask { pid: 20_000, parent: 10, mebibytes: 0, pages })
  for i in 0..@workers {
    name = "fe:00 {100 + i} /data/out{i}"
    file = FakeMapping { name, is_in_ram: false, mebibytes: @file, alone: @file }
    put_task(FakeTask {
      pid: 20_010 + 10 * i,
      parent: 20_000,
      is_forked: true,
      mebibytes: @own,
      pages,
      mappings: [@array(i), file],
      threads: [FakeThread { state: "R", ran: 1s, queued: 2s }],
    })
  }
}

// The right answer is the table and the array once, and what each worker that's left has to itself.
test "a narrower pool needs all that's shared, whoever wrote it and whatever else is mapped" (
  job: Job,
  narrower: Workers,
) {
  var survey = begin(limited_to(1000))
  job.start()
  sample_after(edit survey, 3s)
  [stage] = survey.findings().stages else panic("there's one stage")

  workers = min(narrower - 1, job.workers)
  expected = job.table_size + job.written() + workers * job.own
  needed = stage.needed_by(Widths { processes: [workers], threads: 1 })
  expect (needed - (expected << 20)).abs() < 1 << 20
}

// What two of four scripts need. Each runs a solver, and one takes 100 MiB to load first. Then the
// solvers fill an array.
fn needed_beside(array_size: Int) -> Int {
  var survey = begin(limited_to(2000))
  for n, written in [0, array_size] {
    busy = FakeThread { state: "R", ran: 1s * (n + 1), queued: 2s * (n + 1) }
    put_all([fake_proc.meminfo(1000, written)])
    array = FakeMapping { name: Backing.posix.shown_as, is_in_ram: true, mebibytes: written }
    for i in 0..4 {
      script = FakeTask { pid: 20_000 + 100 * i, parent: 10, mebibytes: 1 }
      if i == 0 and n == 0 {
        put_task(FakeTask { ..script, mebibytes: 100, threads: [busy] })
        continue
      }

      solver = FakeTask {
        pid: script.pid + 10,
        parent: script.pid,
        name: "fare",
        mappings: [array],
      }

      put_task(script)
      put_task(FakeTask { ..solver, threads: [busy, busy] })
    }

    sample_after(edit survey, 3s)
  }

  [stage] = survey.findings().stages else panic("there's one stage")
  stage.needed_by(Widths { processes: [2], threads: 1 }) >> 20
}

test "an array doesn't hide what a script takes to load" {
  array_size = each(0, 50, 800)
  expect needed_beside(array_size) == 200 + array_size
}
