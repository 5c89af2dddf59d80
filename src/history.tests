import ./advice
import ./division { Memory, Width }
import ./examples { measurement, scene }
import ./layers { Role }
import ./samples { Totals }

// Records each scene for its number of samples, a second apart.
fn stages_of(runs: [(Scene, Int)]) -> List<Stage> {
  var history = History.new(), now = 0s
  for (seen, samples) in runs {
    running = min(seen.shape.competitors, seen.processors.count)
    used = Usage { ran: 1s * running, queued: 1s * (seen.shape.competitors - running) }
    for _ in 0..samples {
      history.record(seen, now, 1s, used, measurement(seen))
      now += 1s
    }
  }

  history.stages()
}

fn scene_of(stage: Stage) -> Scene {
  Scene { shape: stage.shape, processors: stage.processors, asleep: stage.asleep }
}

fn scenes_of(runs: [(Scene, Int)]) -> List<Scene> { stages_of(runs).map(scene_of) }

test "programs that ran one after the other are separate stages, in order" {
  stages = stages_of([(scene("clean", 2, 4), 3), (scene("fare", 4, 4), 5)])
  expect stages.map(scene_of) == [scene("clean", 2, 4), scene("fare", 4, 4)]
  expect stages.map(stage => (stage.totals.began, stage.totals.lasted)) == [(0s, 3s), (3s, 5s)]
}

test "many workers and then many threads don't make many workers with many threads" {
  expect scenes_of([(scene("R", 16, 1), 9), (scene("R", 2, 16), 9)])
    == [scene("R", 16, 1), scene("R", 2, 16)]
}

test "a stage includes its start and its tail" {
  [stage] = stages_of([(scene("R", 4, 1), 3), (scene("R", 4, 4), 9), (scene("R", 1, 4), 5)])
    else panic("there's one stage")
  expect scene_of(stage) == scene("R", 4, 4)
    and stage.totals.began == 0s
    and stage.totals.lasted == 17s
  expect stage.totals.used == Usage { ran: 68s, queued: 108s }
}

test "a blip doesn't set a stage's widths" {
  expect scenes_of([(scene("R", 4, 4), 20), (scene("R", 5, 4), 1), (scene("R", 3, 4), 9)])
    == [scene("R", 4, 4)]
}

test "samples that catch the launcher starting a worker are in the same stage" {
  var starting = scene("fare", 9, 4)
  starting.shape.roles.insert(0, Role { depth: 1, name: "xargs" })
  expect scenes_of([(scene("fare", 8, 4), 20), (starting, 13)]) == [scene("fare", 8, 4)]
}

test "a brief overlap, or a second process of one thread, doesn't add a layer" {
  var piped = scene("fare", 2, 8)
  piped.shape.competitors = 9
  alone = (scene("fare", 1, 8), 30)
  expect scenes_of([alone, each((scene("fare", 2, 8), 1), (piped, 20))]) == [alone.0]
}

test "a short crowded phase isn't hidden by a long calm one" {
  expect scenes_of([(scene("R", 2, 2), 99), (scene("R", 2, 8), 1)])
    == [scene("R", 2, 2), scene("R", 2, 8)]
}

test "a phase with fewer processors is a stage of its own" {
  expect scenes_of([(scene("R", 4, 4, 8), 99), (scene("R", 4, 4, 2), 1)]).size == 2
}

test "a wider part joins a stage if it's under a tenth of the work, and otherwise is its own" {
  many = (scene("R", 16, 1), 40)
  expect scenes_of([many, (scene("R", 16, 3), 1)]) == [many.0]
  expect scenes_of([many, (scene("R", 16, 3), 2)]) == [many.0, scene("R", 16, 3)]

  threaded = (scene("R", 6, 4), 9)
  expect scenes_of([threaded, (scene("R", 8, 1), 9)]) == [threaded.0]
  expect scenes_of([threaded, (scene("R", 9, 1), 9)]) == [threaded.0, scene("R", 9, 1)]
}

test "one of two programs that ran together is their stage's tail" {
  var both = scene("fare", 4, 4)
  both.shape.roles.push(Role { depth: 2, name: "gzip" })
  expect scenes_of([(both, 9), (scene("gzip", 4, 2), 9)]) == [both]
}

test "a stage has the largest holdings and the smallest budget that were measured" {
  var history = History.new()
  seen = scene("R", 4, 4)
  expect history.needs_memory(seen)
  history.record(seen, 0s, 1s, Usage {}, measurement(seen, Memory {
    budget: 90,
    fixed: 5,
    per_worker: 1,
  }))

  expect not history.needs_memory(seen) and history.needs_memory(scene("stata", 4, 4))
  history.record(seen, 1s, 1s, Usage {}, none)
  history.record(seen, 2s, 1s, Usage {}, measurement(seen, Memory {
    budget: 99,
    fixed: 2,
    per_worker: 7,
  }))

  expect history.stages()[0].memory() == Memory { budget: 90, fixed: 5, per_worker: 7 }
}

type Few = Int where 1 <= it <= 5

test "every sample is in exactly one stage" (runs: List<(Bool, Few, Few, Few)>) {
  stages = stages_of(runs.map(((is_r, workers, threads, samples)) => {
    (scene(if is_r { "R" } else { "stata" }, workers, threads), Int(samples))
  }))

  expect stages.sum(stage => stage.totals.lasted.seconds()) == runs.sum(run => Int(run.3))
}

// Some samples in a row that look alike, 100 ms apart. `mebibytes` is what each worker holds.
data Phase {
  workers: Width,
  threads: Width,
  samples: Int,
  mebibytes: Size = 1,
  program: Text = "fare",
}

fn phase(workers: Width, threads: Width, time: Duration, mebibytes: Size = 1) -> Phase {
  Phase { workers, threads, samples: time.ms() / 100, mebibytes }
}

// Workers that fill their memory with one thread, and then start the others.
fn step(workers: Width, threads: Width, time: Duration, mebibytes: Size = 1) -> List<Phase> {
  [phase(workers, 1, 100ms, mebibytes), phase(workers, threads, time - 100ms, mebibytes)]
}

fn usage_of(part: Phase) -> Usage {
  competitors = part.workers * part.threads
  running = min(competitors, 4)
  Usage { ran: 100ms * running, queued: 100ms * (competitors - running) }
}

// A job is a list of steps on four processors, and each step starts its own workers. If memory is
// costly, it's only measured when the history insists.
fn watch(job: [List<Phase>], memory_is_costly: Bool = false) -> List<Stage> {
  var history = History.new(), now = 0s
  for phases in job {
    began = now
    for part in phases {
      memory = Memory { budget: 700 << 20, fixed: 0, per_worker: part.mebibytes << 20 }
      for _ in 0..part.samples {
        seen = scene(part.program, part.workers, part.threads)
        measured = if memory_is_costly and not history.needs_memory(seen) {
          none
        } else {
          measurement(seen, memory)
        }

        history.record(seen, now, 100ms, usage_of(part), measured, has_new_workers: now == began)
        now += 100ms
      }
    }
  }

  history.stages()
}

fn summary(stage: Stage) -> Text {
  shape = stage.shape
  totals = stage.totals
  proposal = match advice.advise(totals.used, stage) {
    :narrow(widths) => "{widths.processes.first() else 1} x {widths.threads}"
    else => "it is"
  }

  "{totals.lasted.ms()} ms from {totals.began.ms()}: {shape.busy_processes} x {shape.threads}"
    + " as {proposal}, at {stage.memory().per_worker >> 20} MiB"
}

fn shown(job: [List<Phase>]) -> List<Text> { watch(job).map(summary) }

test "many small workers and then a few large ones" {
  expect shown([step(12, 2, 3s), step(2, 6, 3s, 300)]) == [
    "3000 ms from 0: 12 x 2 as 4 x 1, at 1 MiB",
    "3000 ms from 3000: 2 x 6 as 2 x 2, at 300 MiB",
  ]
}

test "two steps with the same number of busy threads" {
  expect shown([step(8, 2, 3s), step(2, 8, 3s)])
    == ["3000 ms from 0: 8 x 2 as 4 x 1, at 1 MiB", "3000 ms from 3000: 2 x 8 as 2 x 2, at 1 MiB"]
}

test "a step that comes back is the same stage" {
  expect shown([step(2, 8, 2s), step(8, 2, 2s), step(2, 8, 2s)])
    == ["4000 ms from 0: 2 x 8 as 2 x 2, at 1 MiB", "2000 ms from 2000: 8 x 2 as 4 x 1, at 1 MiB"]
}

test "a step that's a small part of the work" {
  expect shown([step(16, 2, 6s), step(2, 4, 2s)])
    == ["6000 ms from 0: 16 x 2 as 4 x 1, at 1 MiB", "2000 ms from 6000: 2 x 4 as 2 x 2, at 1 MiB"]
}

test "two workers that outlast the others are a tail" {
  expect shown([step(8, 4, 2s) + [phase(2, 4, 2s)]]) == ["4000 ms from 0: 8 x 4 as 4 x 1, at 1 MiB"]
}

test "one worker that far outlasts the other doesn't hide their layer" {
  expect shown([step(2, 8, 2s) + [phase(1, 8, 6s)]]) == ["8000 ms from 0: 2 x 8 as 2 x 2, at 1 MiB"]
}

test "a stream of short workers is one stage" {
  waves = List.filled_by(25, i => copy [phase([4, 3, 4, 2, 4][i % 5], [4, 4, 1][i % 3], 100ms)][..])
  expect shown(waves) == ["2500 ms from 0: 4 x 4 as 4 x 1, at 1 MiB"]
}

test "threads that sleep at a barrier are one stage" {
  flicker = List.filled_by(40, i => phase([8, 4, 7, 8, 3][i % 5], [2, 4, 4][i % 3], 100ms))
  expect shown([flicker]) == ["4000 ms from 0: 8 x 4 as 4 x 1, at 1 MiB"]
}

test "a slow start belongs to its own workers, even if it looks like the tail before it" {
  expect shown([[phase(12, 1, 3s), phase(2, 1, 2s)], [phase(2, 1, 2s, 300), phase(2, 6, 3s, 300)]])
    == [
      "5000 ms from 0: 12 x 1 as 4 x 1, at 1 MiB",
      "5000 ms from 5000: 2 x 6 as 2 x 2, at 300 MiB",
    ]
}

test "a last, smaller wave of workers is a tail" {
  expect shown([step(8, 2, 2s, 100), step(2, 2, each(500ms, 2s), 100), step(2, 8, 2s)])
      .map(line => line.cut(':').1 else "")
    == [" 8 x 2 as 4 x 1, at 100 MiB", " 2 x 8 as 2 x 2, at 1 MiB"]
}

test "workers that go on from one step to the next" {
  first = [phase(12, 2, 3s), phase(6, 1, 500ms)]
  second = [phase(2, 1, 1500ms, 300), phase(2, 6, 3s, 300)]
  expect shown([first[..] + second[..]]) == [
    "3500 ms from 0: 12 x 2 as 4 x 1, at 1 MiB",
    "4500 ms from 3500: 2 x 6 as 2 x 2, at 300 MiB",
  ]
}

test "a long start and a long tail aren't opposite steps, however brief the middle" {
  expect watch([[phase(8, 1, 2s), phase(8, 4, each(400ms, 3s)), phase(2, 4, 2s)]]).size == 1
}

test "streams of short workers are steps too" {
  many = List.filled_by(20, i => step(if i % 4 == 2 { 7 } else { 8 }, 2, 100ms * 4))
  few = List.filled_by(20, _ => step(2, 8, 400ms, 300))
  expect shown(many + few)
    == ["8000 ms from 0: 8 x 2 as 4 x 1, at 1 MiB", "8000 ms from 8000: 2 x 8 as 2 x 2, at 300 MiB"]
}

test "a step of a second is a stage, and a shorter one doesn't take over its neighbor" {
  expect watch([step(8, 2, 1s), step(2, 8, 1s)]).size == 2
  expect shown([step(8, 2, 3s), step(2, 8, 700ms)]) == ["3700 ms from 0: 8 x 2 as 4 x 1, at 1 MiB"]
}

test "a step that comes back briefly is the same stage" {
  expect shown([step(2, 8, 2s, 300), step(8, 2, 2s), step(2, 8, 500ms, 300), step(8, 2, 2s)])
    == ["2500 ms from 0: 2 x 8 as 2 x 2, at 300 MiB", "4000 ms from 2000: 8 x 2 as 4 x 1, at 1 MiB"]
}

test "steps that fit the processors are told apart too" {
  expect shown([step(2, 1, 2s), step(1, 2, 2s, 300)])
    == ["2000 ms from 0: 2 x 1 as it is, at 1 MiB", "2000 ms from 2000: 1 x 2 as it is, at 300 MiB"]
}

test "each step's memory is measured, and isn't taken from a tail that looked like its start" {
  job: List<List<Phase>> = [step(12, 2, 3s, 300) + [phase(2, 1, 1s, 300)], step(2, 6, 3s)]
  expect watch(job, memory_is_costly: true).map(summary) == [
    "4000 ms from 0: 12 x 2 as 2 x 2, at 300 MiB",
    "3000 ms from 4000: 2 x 6 as 2 x 2, at 1 MiB",
  ]
}

test "a script that works briefly after each of its pools is one stage" {
  script = Phase { ..phase(1, 1, 500ms), program: "script" }
  expect shown([step(8, 2, 2s) + [script], step(2, 8, 2s) + [script]]) == [
    "2000 ms from 0: 8 x 2 as 4 x 1, at 1 MiB",
    "1000 ms from 2000: 1 x 1 as it is, at 1 MiB",
    "2000 ms from 2500: 2 x 8 as 2 x 2, at 1 MiB",
  ]
}

test "a start stays with its step when the workers ran another program first" {
  wrapper = Phase { ..phase(2, 1, 2s), program: "wrapper" }
  expect shown([step(8, 2, 2s), [wrapper] + step(2, 8, 2s, 300)]) == [
    "2000 ms from 0: 8 x 2 as 4 x 1, at 1 MiB",
    "2000 ms from 2000: 2 x 1 as it is, at 1 MiB",
    "2000 ms from 4000: 2 x 8 as 2 x 2, at 300 MiB",
  ]
}

// No worker here has twice another's threads.
test "a job with no opposite steps has the stages of a single pile" (
  runs: List<(Bool, Few, Bool, Edge)>,
) {
  var job = List<List<Phase>>(), pile = Pile.new(), now = 0s
  for (is_r, workers, is_wide, samples) in runs {
    part = Phase {
      workers,
      threads: if is_wide { 7 } else { 4 },
      samples,
      program: if is_r { "R" } else { "stata" },
    }

    job.push([part])
    memory = Memory { budget: 700 << 20, fixed: 0, per_worker: 1 << 20 }
    for _ in 0..samples {
      seen = scene(part.program, workers, part.threads)
      pile.add(Sample {
        scene: seen,
        began: now,
        lasted: 100ms,
        used: usage_of(part),
        memory: measurement(seen, memory),
      })

      now += 100ms
    }
  }

  expect watch(job).map(figures_of) == pile.stages().map(figures_of)
}

test "of two parts with equal work, the earlier stands for the stage" {
  job: List<List<Phase>> = [[phase(2, 4, 400ms)], [phase(2, 7, 200ms)], [phase(1, 4, 1500ms)]]
  expect shown(job) == ["2100 ms from 0: 2 x 7 as 2 x 2, at 1 MiB"]
}

type Workers = Int where 1 <= it <= 3
type Threads = Int where 3 <= it <= 9

// A proposal that has no layer of workers leaves their number as it was.
test "a step that's a quarter of the work fits the processors, once its proposal is followed" (
  first: (Workers, Threads, Body),
  second: (Workers, Threads, Body),
) {
  parts = [first, second].map(((workers, threads, samples)) => Phase { workers, threads, samples })
  work = parts.map(part => part.workers * part.threads * part.samples)
  stages = watch(parts.map(part => copy [part][..]))
  for i, part in parts {
    if work[i] * 4 < work.sum() { continue }
    stage = stages[min(i, stages.size - 1)]
    widths = advice.advise(stage.totals.used, stage).proposal() else continue
    workers = min(part.workers, widths.processes.first() else part.workers)
    expect workers * min(part.threads, widths.threads) <= 4
  }
}

// Of any two of these, one has at least twice the workers and the other twice the threads.
table Task | workers: Width | threads: Width | mebibytes: Size {
  sweep    | 16             | 2              | 1
  estimate | 8              | 4              | 100
  simulate | 4              | 8              | 20
  solve    | 2              | 16             | 300
}

// One run of a task, with the lengths of its parts in samples.
data Visit { task: Task, start: Edge, body: Body, tail: Edge, flickers: Bool }

type Edge = Int where 0 <= it <= 15
type Body = Int where 10 <= it <= 25

fn phases_of(visit: Visit) -> List<Phase> {
  task = visit.task
  full = phase(task.workers, task.threads, 100ms, task.mebibytes)
  dip = Phase { ..full, workers: task.workers / 2, threads: task.threads / 2 }
  var phases: List<Phase> = [Phase { ..full, threads: 1, samples: visit.start }]
  for i in 0..visit.body {
    phases.push(if visit.flickers and i % 5 == 2 { dip } else { full })
  }

  phases.push(Phase { ..full, workers: task.workers / 2, samples: visit.tail })
  phases
}

// All that a stage shows.
data Figures {
  scene: Scene,
  began: Duration,
  lasted: Duration,
  used: Usage,
  memory: Memory,
  memory_is_borrowed: Bool = false,
}

fn figures_of(stage: Stage) -> Figures {
  Totals { began, lasted, used, memory_is_borrowed, .. } = stage.totals
  Figures {
    scene: scene_of(stage),
    began,
    lasted,
    used,
    memory: stage.memory(),
    memory_is_borrowed,
  }
}

test "each step is one stage, with only its own widths, times and memory" (visits: List<Visit>) {
  var expected = Map<Task, Figures>(), now = 0s
  for visit in visits {
    task = visit.task
    first = Figures {
      scene: scene("fare", task.workers, task.threads),
      began: now,
      lasted: 0s,
      used: Usage {},
      memory: Memory { budget: 700 << 20, fixed: 0, per_worker: task.mebibytes << 20 },
    }

    edit stage = expected.get_or_insert(task, first)
    for part in phases_of(visit) {
      for _ in 0..part.samples {
        stage.lasted += 100ms
        stage.used = stage.used.plus(usage_of(part))
        now += 100ms
      }
    }
  }

  expect watch(visits.map(phases_of), memory_is_costly: each(false, true)).map(figures_of)
    == expected.values()
}
