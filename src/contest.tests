import ./examples { scene, stage }
import ./samples { Processors }

fn unchanged(time: Elapsed, code: u8 = 0) -> Run {
  Run { setting: Setting {}, is_trial: false, code, time }
}

fn trial(time: Elapsed, code: u8 = 0, strain: Strain = Strain {}) -> Run {
  Run { setting: Setting { threads: 1 }, is_trial: true, code, time, strain }
}

test "the fastest trial wins, against the faster unchanged run" {
  trials = [trial(5s), trial(1.9s), trial(3s)]
  expect judge(unchanged(3.6s), trials, none, false) == :unconfirmed
  expect judge(unchanged(3.6s), trials, unchanged(3.4s), false)
    == :faster(Winner { run: trials[1], unchanged: 3.4s })
}

test "it has to save a tenth of the first run's time, and half a second, on both runs" {
  (first, enough) = each<(Elapsed, Elapsed)>((2s, 1.5s), (100s, 90s))
  expect judge(unchanged(first), [trial(enough)], unchanged(first), false) is :faster(_)
  expect judge(unchanged(first), [trial(enough + 1us)], none, false) == :no_gain
  expect judge(unchanged(first), [trial(enough)], unchanged(first - 1us), false) == :unconfirmed
}

test "the second run has to succeed" {
  expect judge(unchanged(9s), [trial(1s)], unchanged(9s, code: 1), false) == :unconfirmed
}

test "a trial that failed or didn't fit can't win" {
  loser = each(
    trial(1s, code: 3),
    trial(1s, strain: Strain { crowded: 101ms }),
    trial(1s, strain: Strain { was_over_budget: true }),
  )

  next = trial(2s, strain: Strain { crowded: 200ms })
  expect judge(unchanged(9s), [loser], none, false) == :no_gain
  expect judge(unchanged(9s), [loser], none, true) == :none_fitted
  expect judge(unchanged(9s), [loser, next], unchanged(9s), false)
    == :faster(Winner { run: next, unchanged: 9s })
}

test "if the job was over its limits, a slower trial wins, and the earlier of two that tie" {
  tied = Run { ..trial(2s), setting: Setting { threads: 2 } }
  expect judge(unchanged(1s), [trial(4s), trial(2s), tied], none, true)
    == :within_limits(Winner { run: trial(2s), unchanged: 1s })
}

test "a job is only over the limits that the user gave" {
  var seen = scene("fare", 4, 4)
  first = Findings {
    watched: 10s,
    samples: 100,
    used: Usage {},
    stages: [stage(seen)],
    strain: Strain { most_held: 400, was_over_budget: true },
  }

  expect not is_over_limits(first, Options { interval: 1s })
  expect not is_over_limits(first, Options { interval: 1s, processors: 4, memory: 400 })
  expect is_over_limits(first, Options { interval: 1s, memory: 399 })

  seen.processors = Processors { count: 2, limit: :option }
  expect is_over_limits(
    Findings { ..first, stages: [stage(seen)] },
    Options { interval: 1s, processors: 2 },
  )
}
