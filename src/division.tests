const plenty = Memory { budget: 1000, fixed: 0, per_worker: 0 }

fn widths(processes: List<Width>, threads: Width) -> Widths { Widths { processes, threads } }

test "sixteen simulations of sixteen threads on sixteen cores get one thread each" {
  expect divide(widths([16], 16), 16, plenty) == widths([16], 1)
}

test "spare processors go to threads" {
  expect divide(widths([4], 16), 16, plenty) == widths([4], 4)
  expect divide(widths([3], 16), 16, plenty) == widths([3], 5)
  expect divide(widths([], 64), 16, plenty) == widths([], 16)
}

test "a worker is given up rather than leave many processors idle" {
  expect divide(widths([9], 16), 16, plenty) == widths([8], 2)
  expect divide(widths([9], 1), 16, plenty) == widths([9], 1)
}

test "nested launchers are filled from the outside" {
  expect divide(widths([4, 16], 16), 16, plenty) == widths([4, 4], 1)
  expect divide(widths([2, 2], 16), 16, plenty) == widths([2, 2], 4)
  expect divide(widths([8, 8], 8), 1, plenty) == widths([1, 1], 1)
}

test "when memory limits the workers, their processors go to threads" {
  expect divide(widths([16], 16), 16, Memory { budget: 45, fixed: 5, per_worker: 10 })
    == widths([4], 4)
  expect divide(widths([16], 16), 16, Memory { budget: 44, fixed: 5, per_worker: 10 })
    == widths([3], 5)
  expect divide(widths([16], 16), 16, Memory { budget: 14, fixed: 5, per_worker: 10 }) is none
}

test "each launcher that would run is counted once" {
  memory = Memory { budget: 600, fixed: 0, per_launcher: [207], per_worker: 20 }
  expect divide(widths([4, 4], 2), 4, memory) == widths([2, 2], 1)
  expect memory.needed_by(widths([2, 2], 1)) == 494
  expect divide(widths([4, 4], 2), 4, Memory { ..memory, budget: 350 }) == widths([1, 4], 1)
  expect divide(widths([4, 4], 2), 4, Memory { ..memory, budget: 227 }) == widths([1, 1], 2)
  expect divide(widths([4, 4], 2), 4, Memory { ..memory, budget: 226 }) is none
}

test "a launcher is given up if the others then have room for enough workers" {
  memory = Memory { budget: 220, fixed: 0, per_launcher: [100], per_worker: 10 }
  expect divide(widths([4, 4], 1), 4, memory) == widths([1, 4], 1)
}

test "many deep layers don't overflow" {
  proposed = divide(widths(List.filled(200, 1000), 1000), 4096, plenty) else panic("it fits")
  expect proposed.processes[..2] == [1000, 4] and proposed.processes[2..].all(width => width == 1)
}

type Few = Int where 1 <= it <= 24

test "it's within a quarter of the best division that a full search finds" (
  outer: Few,
  threads: Few,
  processors: Few,
  budget: Few,
) {
  var best = 0
  for workers in 1..=min(outer, budget) {
    for each_has in 1..=threads {
      if workers * each_has <= processors { best = max(best, workers * each_has) }
    }
  }

  memory = Memory { budget, fixed: 0, per_worker: 1 }
  proposed = divide(widths([outer], threads), processors, memory) else panic("one worker fits")
  busy = proposed.processes[0] * proposed.threads
  expect busy <= best and busy * 4 >= best * 3
}
