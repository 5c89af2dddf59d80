import ./examples { scene, squeezed, stage }

// The advice for a job that has only this stage.
fn advise_alone(only: Stage, min_threads: Width = 1) -> Advice {
  advise(only.totals.used, only.keeping(min_threads))
}

test "the economist's simulations get one thread each" {
  expect advise_alone(stage(scene("fare", 16, 16, 16)))
    == :narrow(Widths { processes: [16], threads: 1 })
}

test "one thread too many matters on 4 processors, but not on 16" {
  expect advise_alone(stage(scene("fare", 1, 17, 16))) == :calm
  expect advise_alone(stage(scene("fare", 1, 5, 4)))
    == :narrow(Widths { processes: [], threads: 4 })
}

test "little is under a tenth" {
  expect has_little_queueing(Usage {})
  expect has_little_queueing(Usage { ran: 9.001s, queued: 1s })
  expect not has_little_queueing(Usage { ran: 9s, queued: 1s })
  expect not has_little_queueing(Usage { ran: 0s, queued: 1us })
}

test "a crowded stage is left alone if the job as a whole hardly queued" {
  expect advise(Usage { ran: 10h, queued: 2m }, stage(scene("fare", 4, 4))) == :calm
}

test "a calm stage is left alone in a job that queued" {
  expect advise(Usage { ran: 1m, queued: 1h }, stage(scene("fare", 2, 2))) == :calm
}

test "a job that queues behind other programs isn't narrowed" {
  expect advise_alone(squeezed(scene("fare", 2, 2))) == :already_fits
}

test "nothing is proposed if one worker is too large" {
  memory = Memory { budget: 10, fixed: 1, per_worker: 10 }
  expect advise_alone(stage(scene("fare", 4, 4), memory)) == :short_of_memory
}

test "a stage that had fewer threads than are asked for keeps as many as it had" {
  min_threads = each(3, Int.max_value())
  expect advise_alone(stage(scene("fare", 8, 1)), min_threads)
    == :narrow(Widths { processes: [4], threads: 1 })
  expect advise_alone(stage(scene("fare", 8, 2)), min_threads)
    == :narrow(Widths { processes: [2], threads: 2 })
}

test "nothing is proposed if one worker's threads can't be kept" {
  crowded = stage(scene("fare", each(1, 2), 6))
  expect advise_alone(crowded, min_threads: 4).proposal()?.threads == 4
  expect advise_alone(crowded, min_threads: 5) == :short_of_processors
}

test "keeping threads doesn't bring a proposal" {
  expect advise_alone(stage(scene("fare", 4, 1)), min_threads: 2) == :calm
  expect advise_alone(stage(scene("fare", 1, 17, 16)), min_threads: 17) == :calm
  expect advise_alone(squeezed(scene("fare", 2, 2)), min_threads: 8) == :already_fits
}
