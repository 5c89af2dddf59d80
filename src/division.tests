const plenty = Memory { budget: 1000, fixed: 0, per_worker: 0 }

fn widths(processes: List<Width>, threads: Width) -> Widths { Widths { processes, threads } }

test "sixteen simulations of sixteen threads on sixteen cores get one thread each" {
  expect divide(widths([16], 16), 16, plenty) == widths([16], 1)
}

test "spare processors go to threads" {
  expect divide(widths([4], 16), 16, plenty) == widths([4], 4)
  expect divide(widths([3], 16), 16, plenty) == widths([3], 5)
  expect divide(widths([], 64), 16, plenty) == widths([], 16)
}

test "a worker is given up rather than leave many processors idle" {
  expect divide(widths([9], 16), 16, plenty) == widths([8], 2)
  expect divide(widths([9], 1), 16, plenty) == widths([9], 1)
}

test "nested launchers are filled from the outside" {
  expect divide(widths([4, 16], 16), 16, plenty) == widths([4, 4], 1)
  expect divide(widths([2, 2], 16), 16, plenty) == widths([2, 2], 4)
  expect divide(widths([8, 8], 8), 1, plenty) == widths([1, 1], 1)
}

test "when memory limits the workers, their processors go to threads" {
  expect divide(widths([16], 16), 16, Memory { budget: 45, fixed: 5, per_worker: 10 })
    == widths([4], 4)
  expect divide(widths([16], 16), 16, Memory { budget: 44, fixed: 5, per_worker: 10 })
    == widths([3], 5)
  expect divide(widths([16], 16), 16, Memory { budget: 14, fixed: 5, per_worker: 10 }) is none
}

test "each launcher that would run is counted once" {
  memory = Memory { budget: 600, fixed: 0, per_launcher: [207], per_worker: 20 }
  expect divide(widths([4, 4], 2), 4, memory) == widths([2, 2], 1)
  expect memory.needed_by(widths([2, 2], 1)) == 494
  expect divide(widths([4, 4], 2), 4, Memory { ..memory, budget: 350 }) == widths([1, 4], 1)
  expect divide(widths([4, 4], 2), 4, Memory { ..memory, budget: 227 }) == widths([1, 1], 2)
  expect divide(widths([4, 4], 2), 4, Memory { ..memory, budget: 226 }) is none
}

test "a launcher is given up if the others then have room for enough workers" {
  memory = Memory { budget: 220, fixed: 0, per_launcher: [100], per_worker: 10 }
  expect divide(widths([4, 4], 1), 4, memory) == widths([1, 4], 1)
}

test "workers are given up to keep threads, and any spare processors go to more" {
  expect divide(widths([4], 4), 4, plenty, kept: 2) == widths([2], 2)
  expect divide(widths([4], 4), 4, plenty, kept: 3) == widths([1], 4)
  expect divide(widths([2, 2], 4), 4, plenty, kept: 2) == widths([2, 1], 2)
  expect divide(widths([16], 16), 16, plenty, kept: 3) == widths([5], 3)
  expect divide(widths([4], 16), 16, plenty, kept: 3) == widths([4], 4)
}

test "the three quarters are of all the processors, when threads are kept too" {
  expect divide(widths([4], 16), 11, plenty, kept: 4) == widths([2], 5)
  expect divide(widths([3, 4], 2), 10, plenty, kept: 2) == widths([2, 2], 2)
}

test "many deep layers don't overflow" {
  proposed = divide(widths(List.filled(200, 1000), 1000), 4096, plenty) else panic("it fits")
  expect proposed.processes[..2] == [1000, 4] and proposed.processes[2..].all(width => width == 1)
}

type Few = Int where 1 <= it <= 24

test "it's within a quarter of the best division that a full search finds" (
  outer: Few,
  threads: Few,
  processors: Few,
  budget: Few,
) {
  var best = 0
  for workers in 1..=min(outer, budget) {
    for each_has in 1..=threads {
      if workers * each_has <= processors { best = max(best, workers * each_has) }
    }
  }

  memory = Memory { budget, fixed: 0, per_worker: 1 }
  proposed = divide(widths([outer], threads), processors, memory) else panic("one worker fits")
  busy = proposed.processes[0] * proposed.threads
  expect busy <= best and busy * 4 >= best * 3
}

// Fills the layers from the outside, by trying each width against the whole count.
fn filled(
  observed: Widths,
  processors: Int,
  memory: Memory,
  kept: Int,
  outer: List<Width>,
) -> Widths {
  var found = widths(outer + List<Width>.filled(observed.processes.size - outer.size, 1), 1)
  for layer in outer.size..observed.processes.size {
    while found.processes[layer] < observed.processes[layer] {
      var wider = found
      wider.processes[layer] += 1
      if wider.workers() * kept > processors or memory.needed_by(wider) > memory.budget { break }
      found = wider
    }
  }

  Widths { ..found, threads: min(observed.threads, processors / found.workers()) }
}

type Small = Int where 1 <= it <= 5

test "each layer is the widest that fits and keeps three quarters of the processors busy" (
  seen: (Small, Small, Small, Small),
  sizes: (Few, Few, Few),
  processors: Few,
  spare: u8,
  asked: Small,
) {
  kept = min(asked, min(seen.3, processors))
  observed = widths([seen.0, seen.1, seen.2], seen.3)
  budget = 7 + sizes.0 + sizes.1 + sizes.2 + spare
  memory = Memory { budget, fixed: 7, per_launcher: [sizes.0, sizes.1], per_worker: sizes.2 }
  var chosen = List<Width>()
  for layer in 0..3 {
    widest = filled(observed, processors, memory, kept, chosen).processes[layer]
    best = List<Width>.filled_by(widest, i => i + 1).max_by(width => {
      found = filled(observed, processors, memory, kept, chosen + [width])
      (min(4 * found.workers() * found.threads, 3 * processors), width)
    })

    chosen.push(best else panic("one fits"))
  }

  expect divide(observed, processors, memory, kept)
    == filled(observed, processors, memory, kept, chosen)
}
