import ./knobs
import ./procfs { Elapsed, Usage }
import ./strain { Strain }

const job = Recipe { program: "pool", arguments: ["-P", `{workers}`] }

fn trial(workers: Width, threads: Width, time: Elapsed, code: u8 = 0) -> Run {
  variables = knobs.variables([:gnu_openmp], threads, 1)
  Run { setting: Setting { workers, threads }, is_trial: true, variables, code, time }
}

const crowded = Strain { crowded: 3s }

const first = Run {
  setting: Setting { workers: 4 },
  is_trial: false,
  code: 0,
  time: 3.6s,
  used: Usage { ran: 4s, queued: 6s },
  strain: crowded,
}

test "the runs in order, and then the winner" {
  best = trial(1, 4, 1.9s)
  runs: List<Run> = [
    first,
    Run { ..trial(4, 1, 5s, code: 3), strain: crowded },
    Run { ..trial(2, 2, 13s), strain: crowded },
    best,
    Run { ..first, time: 3.4s },
  ]

  board = Scoreboard { recipe: job, seen: Setting { workers: 3, threads: 4 }, runs }
  expect board.render(:judged(:faster(Winner { run: best, unchanged: 3.4s }))) == """
    Workers  Threads   Time  Queueing
          4        4   3.6s       60%  unchanged
          4        1   5.0s        0%  failed with 3
          2        2  13.0s        0%  didn't fit
          1        4   1.9s        0%
          4        4   3.4s       60%  unchanged

    The winner is 1 x 4. It saves 1.5s against the unchanged job's 3.4s. To run it:

    OMP_NUM_THREADS=4 pool -P 1
    """
}

test "a slower winner costs time" {
  winner = Winner { run: trial(2, 2, 2s), unchanged: 1s }
  text = Scoreboard { recipe: job }.render(:judged(:within_limits(winner)))
  expect text.contains("It costs 1.0s against") and not text.contains("saves")
}

test "a number that was neither given nor seen isn't made up" {
  board = Scoreboard { recipe: job, runs: [Run { ..first, code: 7 }] }
  expect board.render(:first_failed(7)).lines()[1]
    == "      4        -  3.6s       60%  unchanged, failed with 7"
}

test "a job is only to be left as it is if it's within its limits" {
  verdict = each<Verdict>(:no_gain, :unconfirmed, :none_fitted)
  text = Scoreboard { recipe: job }.render(:judged(verdict))
  expect text.contains("no winner")
  expect text.contains("leave the job as it is") == (verdict is not :none_fitted)
}
