import ./examples { plenty, scene }

// Records each scene for its number of samples, a second apart.
fn stages_of(runs: [(Scene, Int)]) -> List<Stage> {
  var history = History.new(), now = 0s
  for (seen, samples) in runs {
    running = min(seen.shape.competitors, seen.processors.count)
    used = Usage { ran: 1s * running, queued: 1s * (seen.shape.competitors - running) }
    for _ in 0..samples {
      history.record(seen, now, 1s, used, plenty)
      now += 1s
    }
  }

  history.stages()
}

fn scenes_of(runs: [(Scene, Int)]) -> List<Scene> { stages_of(runs).map(stage => stage.scene) }

test "programs that ran one after the other are separate stages, in order" {
  stages = stages_of([(scene("clean", 2, 4), 3), (scene("fare", 4, 4), 5)])
  expect stages.map(stage => stage.scene) == [scene("clean", 2, 4), scene("fare", 4, 4)]
  expect stages.map(stage => (stage.totals.began, stage.totals.lasted)) == [(0s, 3s), (3s, 5s)]
}

test "many workers and then many threads don't make many workers with many threads" {
  expect scenes_of([(scene("R", 16, 1), 9), (scene("R", 2, 16), 9)])
    == [scene("R", 16, 1), scene("R", 2, 16)]
}

test "a stage includes its start and its tail" {
  [stage] = stages_of([(scene("R", 4, 1), 3), (scene("R", 4, 4), 9), (scene("R", 1, 4), 5)])
    else panic("there's one stage")
  expect stage.scene == scene("R", 4, 4) and stage.totals.began == 0s and stage.totals.lasted == 17s
  expect stage.totals.used == Usage { ran: 68s, queued: 108s }
}

test "a blip doesn't set a stage's widths" {
  expect scenes_of([(scene("R", 4, 4), 20), (scene("R", 5, 4), 1), (scene("R", 3, 4), 9)])
    == [scene("R", 4, 4)]
}

test "samples that catch the launcher starting a worker are in the same stage" {
  var starting = scene("fare", 9, 4)
  starting.shape.roles.insert(0, Role { depth: 1, name: "xargs" })
  expect scenes_of([(scene("fare", 8, 4), 20), (starting, 13)]) == [scene("fare", 8, 4)]
}

test "a short crowded phase isn't hidden by a long calm one" {
  expect scenes_of([(scene("R", 2, 2), 99), (scene("R", 2, 8), 1)])
    == [scene("R", 2, 2), scene("R", 2, 8)]
}

test "a phase with fewer processors is a stage of its own" {
  expect scenes_of([(scene("R", 4, 4, 8), 99), (scene("R", 4, 4, 2), 1)]).size == 2
}

test "a stage has the largest holdings and the smallest budget that were measured" {
  var history = History.new()
  seen = scene("R", 4, 4)
  expect history.needs_memory(seen)
  history.record(seen, 0s, 1s, Usage {}, Memory { budget: 90, fixed: 5, per_worker: 1 })
  expect not history.needs_memory(seen) and history.needs_memory(scene("stata", 4, 4))
  history.record(seen, 1s, 1s, Usage {}, none)
  history.record(seen, 2s, 1s, Usage {}, Memory { budget: 99, fixed: 2, per_worker: 7 })
  expect history.stages()[0].totals.memory == Memory { budget: 90, fixed: 5, per_worker: 7 }
}

type Few = Int where 1 <= it <= 5

test "every sample is in exactly one stage" (runs: List<(Bool, Few, Few, Few)>) {
  stages = stages_of(runs.map(((is_r, workers, threads, samples)) => {
    (scene(if is_r { "R" } else { "stata" }, workers, threads), Int(samples))
  }))

  expect stages.sum(stage => stage.totals.lasted.seconds()) == runs.sum(run => Int(run.3))
}
