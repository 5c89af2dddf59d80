import ./examples { scene, squeezed, stage }

// The advice for a job that has only this stage.
fn advise_alone(only: Stage) -> Advice { advise(only.totals.used, only) }

test "the economist's simulations get one thread each" {
  expect advise_alone(stage(scene("fare", 16, 16, 16)))
    == :narrow(Widths { processes: [16], threads: 1 })
}

test "one thread too many matters on 4 processors, but not on 16" {
  expect advise_alone(stage(scene("fare", 1, 17, 16))) == :calm
  expect advise_alone(stage(scene("fare", 1, 5, 4)))
    == :narrow(Widths { processes: [], threads: 4 })
}

test "little is under a tenth" {
  expect has_little_queueing(Usage {})
  expect has_little_queueing(Usage { ran: 9.001s, queued: 1s })
  expect not has_little_queueing(Usage { ran: 9s, queued: 1s })
  expect not has_little_queueing(Usage { ran: 0s, queued: 1us })
}

test "a crowded stage is left alone if the job as a whole hardly queued" {
  expect advise(Usage { ran: 10h, queued: 2m }, stage(scene("fare", 4, 4))) == :calm
}

test "a calm stage is left alone in a job that queued" {
  expect advise(Usage { ran: 1m, queued: 1h }, stage(scene("fare", 2, 2))) == :calm
}

test "a job that queues behind other programs isn't narrowed" {
  expect advise_alone(squeezed(scene("fare", 2, 2))) == :already_fits
}

test "nothing is proposed if one worker is too large" {
  memory = Memory { budget: 10, fixed: 1, per_worker: 10 }
  expect advise_alone(stage(scene("fare", 4, 4), memory)) == :short_of_memory
}
