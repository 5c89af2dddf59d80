// Watches scripts on a pretend /proc that fill tables and then fork, to see whose pages those are.
import system { FakeDisk }
import unix { FakeMachine, FakeProcess }
import ./division { Memory, Width, Widths }
import ./fake_job { begin, limited_to, put_task, sample_after }
import ./fake_proc { FakePages, FakeTask, FakeThread }

with Fs, Disk, FileInfo, FileControl = FakeDisk.new(),
  Process = FakeProcess.new(),
  Machine = FakeMachine.new()

type Mebibytes = Int where 1 <= it <= 40
type Count = Int where 2 <= it <= 3

// The members of one layer. Each fills some memory, and then starts the next layer's members.
data Generation { width: Count, is_forked: Bool, fills: Mebibytes }

// Every process maps the same file.
data Job { generations: List<Generation>, file: Mebibytes }

// How many processes have the pages that one of a generation filled.
fn Job.sharers(self, at: Int) -> Int {
  next = @generations.get(at + 1) else return 1
  if next.is_forked { 1 + next.width * @sharers(at + 1) } else { 1 }
}

fn Job.put_from(self, at: Int, parent: Int, inherited: List<FakePages>, edit last_pid: Int) {
  generation = @generations.get(at) else return
  for _ in 0..generation.width {
    var pages: List<FakePages> = if generation.is_forked { inherited } else { [] }
    if @sharers(at) > 1 {
      pages.push(FakePages { mebibytes: generation.fills, sharers: @sharers(at) })
    }

    last_pid += 10
    pid = last_pid
    busy = FakeThread { state: "R", ran: 1s, queued: 2s }
    put_task(FakeTask {
      pid,
      parent,
      name: "script",
      is_forked: generation.is_forked,
      mebibytes: if @sharers(at) > 1 { 0 } else { generation.fills },
      pages: pages + [FakePages { mebibytes: @file, sharers: @processes(), is_mapped: true }],
      threads: [if at + 1 == @generations.size { busy } else { FakeThread {} }],
    })

    @put_from(at + 1, pid, pages, edit last_pid)
  }
}

// How many of each generation run in all, if the layers have these widths.
fn members(widths: [Width]) -> List<Int> {
  List.filled_by(widths.size, at => Widths { processes: widths[..=at], threads: 1 }.workers())
}

fn Job.widths(self) -> List<Width> { @generations.map(generation => Width(generation.width)) }
fn Job.processes(self) -> Int { members(@widths()).sum() }

// The right answer is each table and the file once. A table that a fork filled and shares is
// counted for all of the forks that were seen, since samples can't tell which of them have it.
test "a table goes away with the script that filled it, and other shared pages count once" (
  layers: (Generation, Generation, Generation?),
  file: Mebibytes,
  narrowed: [Bool; 3],
) {
  var generations: List<Generation> = [Generation { ..layers.0, is_forked: false }, layers.1]
  if layers.2 is some(generation) { generations.push(generation) }
  job = Job { generations, file }
  var survey = begin(limited_to(1000)), last_pid = 20_000
  job.put_from(0, 10, [], edit last_pid)
  sample_after(edit survey, 3s)
  [stage] = survey.findings().stages else panic("there's one stage")

  seen = job.widths()
  widths = List<Width>.filled_by(seen.size, at => if narrowed[at] { 1 } else { seen[at] })
  var expected = file
  for at, generation in generations {
    counts_once = generation.is_forked and job.sharers(at) > 1
    expected += generation.fills * members(if counts_once { seen } else { widths })[at]
  }

  needed = stage.memory().needed_by(Widths { processes: widths, threads: 1 })
  expect (needed - (expected << 20)).abs() < 1 << 20
}

// The script is read first. Then each worker exits as soon as it has been read.
test "a table doesn't grow when the workers that share it exit as they're measured" {
  exiting = each(1..=3)
  var survey = begin(limited_to(1000))
  script = FakeTask { pid: 20_000, parent: 10, mebibytes: 0 }
  put_task(FakeTask { ..script, pages: [FakePages { mebibytes: 60, sharers: 5 }] })
  for i in 0..4 {
    put_task(FakeTask {
      pid: 20_010 + 10 * i,
      parent: script.pid,
      is_forked: true,
      mebibytes: 5,
      pages: [FakePages { mebibytes: 60, sharers: 5 - min(i, exiting) }],
      threads: [FakeThread { state: "R", is_exiting: i < exiting }],
    })
  }

  sample_after(edit survey, 1s)
  expect survey.findings().stages.map(stage => stage.memory())
    == [Memory { budget: 1000 << 20, fixed: 60 << 20, per_worker: 5 << 20 }]
}
