import ./division { Memory }
import ./examples { plenty, scene, squeezed, stage }
import ./layers { Layer }
import ./procfs { Usage }
import ./samples { Scene }

fn plan_for(
  stages: List<Stage>,
  today: Setting,
  has_libraries: Bool = false,
  min_threads: Width = 1,
) -> Plan {
  var used = Usage {}
  for each_stage in stages { used = used.plus(each_stage.totals.used) }
  kept = stages.map(each_stage => each_stage.keeping(min_threads))
  Plan.of(
    Findings { watched: 10s, samples: 100, used, stages: kept },
    today,
    has_libraries,
    min_threads,
  )
}

fn both(workers: Width, threads: Width) -> Setting { Setting { workers, threads } }
fn fares(workers: Width, threads: Width) -> Stage { stage(scene("fare", workers, threads)) }

fn layered(layers: List<Layer>, threads: Width, processors: Width = 4) -> Scene {
  var seen =
    scene("fare", division.product_of(layers.map(layer => layer.width)), threads, processors)
  seen.shape.layers = layers
  seen
}

const pool = Layer { launcher: "xargs", width: 4 }
const pipeline = Layer { launcher: "sh", width: 2, piping: :whole }

test "each power of two gets the most workers, and then the most threads" {
  expect plan_for([fares(4, 4)], both(4, 4)) == :trials([both(4, 1), both(2, 2), both(1, 4)])
  expect plan_for([stage(scene("fare", 4, 6, 6))], both(4, 6))
    == :trials([both(4, 1), both(3, 2), both(1, 6)])
}

test "neither number exceeds today's, or the most that were seen" {
  expect plan_for([fares(4, 2)], both(4, 2)) == :trials([both(4, 1), both(2, 2)])
  expect plan_for([fares(3, 2)], both(1 << 60, 1 << 60)) == :trials([both(3, 1), both(2, 2)])
  expect plan_for([fares(8, 8)], both(3, 3)) == :trials([both(3, 1), both(2, 2), both(1, 3)])
}

test "the last round is at today's threads, or the most that were seen if that's fewer" {
  (seen, today) = each((3, 3), (3, 8), (8, 3))
  expect plan_for([fares(4, seen)], both(4, today)) == :trials([both(4, 1), both(2, 2), both(1, 3)])
}

test "a library's threads can be set without a placeholder" {
  expect plan_for([fares(4, 4)], Setting { workers: 4 }, has_libraries: true)
    == :trials([both(4, 1), both(2, 2), both(1, 4)])
  expect plan_for([fares(4, 4)], Setting {}, has_libraries: true)
    == :trials([Setting { threads: 1 }])
}

test "a number that can't be set stays as seen" {
  expect plan_for([fares(4, 3)], Setting { threads: 3 }) == :trials([Setting { threads: 1 }])
  expect plan_for([fares(4, 2)], Setting { workers: 4 }) == :trials([Setting { workers: 2 }])
  expect plan_for([fares(8, 2)], Setting { threads: 2 }) == :nothing_fits
  expect plan_for([fares(4, 3)], Setting {}) == :nothing_to_set
}

test "memory limits the workers" {
  memory = Memory { budget: 250, fixed: 1, per_worker: 100 }
  expect plan_for([stage(scene("fare", 4, 4), memory)], both(4, 4))
    == :trials([both(2, 2), both(1, 4)])
  expect plan_for([stage(scene("fare", 4, 4), Memory { ..memory, budget: 50 })], both(4, 4))
    == :nothing_fits
}

test "a pipeline stays whole, inside the workers or around them" {
  layers = each<List<Layer>>([pool, pipeline], [pipeline, pool])
  expect plan_for([fares(1, 4), stage(layered(layers, 4))], both(4, 4))
    == :trials([both(2, 1), both(1, 2)])
}

test "an inner pool stays as seen" {
  expect plan_for([stage(layered([pool, Layer { ..pool, width: 3 }], 2, 8))], both(4, 2))
    == :trials([both(2, 1), both(1, 2)])
}

test "a calm stage has to fit too, but not one that isn't shown" {
  large = Memory { budget: 150, fixed: 1, per_worker: 100 }
  expect plan_for([stage(scene("load", 2, 1), large), fares(4, 4)], both(4, 4))
    == :trials([both(1, 4)])
  expect plan_for([stage(scene("load", 2, 1), large), fares(64, 4)], both(4, 1))
    == :trials([both(4, 1)])
}

test "no stage is counted wider than it was" {
  expect plan_for([fares(8, 1), fares(1, 8)], both(8, 8)) == :trials([both(4, 4)])
}

test "there's nothing to try if every stage is left as it is" {
  stages = each<List<Stage>>([], [fares(1, 4)], [squeezed(scene("fare", 2, 2))])
  expect plan_for(stages, both(4, 4)) == :nothing_proposed
}

test "the rounds double from the threads to keep, and end at the most" {
  expect plan_for([fares(4, 4)], both(4, 4), min_threads: 2) == :trials([both(2, 2), both(1, 4)])
  expect plan_for([stage(scene("fare", 12, 16, 36))], both(12, 16), min_threads: 3)
    == :trials([both(12, 3), both(6, 6), both(3, 12), both(2, 16)])
}

test "if more threads are to be kept than there are, that's the only round" {
  min_threads = each(3, Int.max_value())
  expect plan_for([fares(4, 2)], both(4, 2), each(false, true), min_threads)
    == :trials([both(2, 2)])
  expect plan_for([fares(4, 2)], Setting { workers: 4 }, true, min_threads) == :trials([both(2, 2)])
}

test "with threads to keep, a stage counts as its widest sample" {
  briefly_wider = examples.stage_of([scene("fare", 4, 2), scene("fare", 4, 4)])
  expect plan_for([briefly_wider], Setting { workers: 4 }, true, 4) == :trials([both(1, 4)])
  expect plan_for([briefly_wider], Setting { workers: 4 }, true, 1)
    == :trials([both(4, 1), both(2, 2)])
}

test "threads that can't be set are kept as they are" {
  expect plan_for([fares(4, 2)], Setting { workers: 4 }, min_threads: 3)
    == :trials([Setting { workers: 2 }])
}

test "no setting fits if the threads that are kept don't" {
  expect plan_for([fares(4, 4)], Setting { threads: 4 }, min_threads: 2) == :nothing_fits
  expect plan_for([fares(2, 6)], both(2, each(2, 6)), min_threads: 5) == :nothing_fits
}

test "today's threads aren't cut below those to keep because some of them slept" {
  expect plan_for([fares(8, 1)], both(8, 2), min_threads: 2) == :trials([both(4, 2)])
  expect plan_for([fares(4, 2)], both(4, 8), min_threads: 3) == :trials([both(2, 3)])
  expect plan_for([fares(4, 2)], both(4, 1 << 60), min_threads: Int.max_value())
    == :trials([both(2, 1 << 60)])
}

test "a library's variable doesn't cut workers that have more threads than today's number" {
  expect plan_for([fares(4, 4)], both(4, 2), has_libraries: true, min_threads: 3) == :nothing_fits
  expect plan_for([fares(4, 4)], both(4, 2), has_libraries: true, min_threads: 2)
    == :trials([both(2, 2)])
  expect plan_for([fares(4, 4)], both(4, 2), min_threads: 3) == :trials([both(2, 2)])
}

type Few = Int where 1 <= it <= 12

// `room` is how many workers fit in its memory.
data Step { workers: Few, threads: Few, processors: Few, room: Few }

fn Step.stage(self) -> Stage {
  memory = Memory { ..plenty, budget: plenty.fixed + @room * plenty.per_worker }
  stage(scene("fare", @workers, @threads, @processors), memory)
}

fn Step.allows(self, workers: Int, threads: Int) -> Bool {
  min(workers, @workers) * min(threads, @threads) <= @processors and min(workers, @workers) <= @room
}

test "the trials are those that the rule gives, worked out plainly" (
  a: Step,
  b: Step,
  workers: Few,
  threads: Few,
) {
  given = plan_for([a.stage(), b.stage()], both(workers, threads))
  demands = [a.workers * a.threads, b.workers * b.threads]
  if given is :nothing_proposed or demands[0] * 100 < demands[1] or demands[1] * 100 < demands[0] {
    return
  }

  most_workers = min(workers, max(a.workers, b.workers))
  most_threads = min(threads, max(a.threads, b.threads))
  var expected = List<Setting>()
  for round in [1, 2, 4, 8, most_threads] {
    var w = most_workers, t = most_threads
    while w > 0 and not (a.allows(w, round) and b.allows(w, round)) { w -= 1 }
    if w == 0 or round > most_threads { continue }
    while not (a.allows(w, t) and b.allows(w, t)) { t -= 1 }
    expected.push_unique(both(w, t))
  }

  expect given == :trials(expected.sorted_by(setting => -(setting.workers else 0)))
}

// Today's threads are the most that were seen, and are set by a placeholder or by a variable.
test "so are those that keep some threads" (a: Step, b: Step, asked: Few, by_variable: Bool) {
  most_workers = max(a.workers, b.workers)
  most_threads = max(a.threads, b.threads)
  today = Setting { workers: most_workers, threads: if by_variable { none } else { most_threads } }
  given = plan_for([a.stage(), b.stage()], today, by_variable, asked)
  demands = [a.workers * a.threads, b.workers * b.threads]
  if given is :nothing_proposed or demands[0] * 100 < demands[1] or demands[1] * 100 < demands[0] {
    return
  }

  var expected = List<Setting>()
  for round in [asked, 2 * asked, 4 * asked, 8 * asked, most_threads] {
    var w: Int = most_workers, t: Int = most_threads
    while w > 0 and not (a.allows(w, round) and b.allows(w, round)) { w -= 1 }
    if w == 0 or round > most_threads { continue }
    while not (a.allows(w, t) and b.allows(w, t)) { t -= 1 }
    expected.push_unique(both(w, t))
  }

  expect given == if expected.is_empty() { :nothing_fits } else { :trials(expected) }
}
