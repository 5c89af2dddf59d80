fn runnable(id: Size, ran: Duration, queued: Duration) -> Reading {
  Reading { id, is_runnable: true, usage: Usage { ran, queued } }
}

fn sleeping(id: Size, ran: Duration, queued: Duration) -> Reading {
  Reading { id, is_runnable: false, usage: Usage { ran, queued } }
}

// Takes a sample 100 ms after the last one.
fn Tracker.sample(edit self, threads: [Reading]) -> Tally {
  _ = @advance(threads, 100ms)
  @tally(threads)
}

test "busy threads compete, and a sleeping one doesn't" {
  var tracker = Tracker.new([runnable(1, 5s, 5s), runnable(2, 0s, 0s), sleeping(3, 9s, 9s)])
  tally = tracker.sample([runnable(1, 5.02s, 5.08s), runnable(2, 30ms, 70ms), sleeping(3, 9s, 9s)])
  used = Usage { ran: 50ms, queued: 150ms }
  expect tally == Tally { competing: 2, asleep: 1, used, used_by_competitors: used }
}

test "a helper that's caught waking up is asleep" {
  var tracker = Tracker.new([sleeping(1, 0s, 0s)])
  expect tracker.sample([runnable(1, 50us, 1ms)]).asleep == 1
}

test "a helper is asleep even if it queues for a long time whenever it wakes" {
  var tracker = Tracker.new([runnable(1, 0s, 0s), sleeping(2, 0s, 0s)])
  for n in 1..=20 {
    tally = tracker.sample([runnable(1, 2ms * n, 98ms * n), runnable(2, 50us * n, 80ms * n)])
    expect tally.competing == 1 and tally.asleep == 1
  }
}

// Which of one process's runnable threads are left so. Each is its running time and its sleeps.
fn left_runnable(threads: [(Duration, Size)]) -> List<Bool> {
  readings = List.filled_by(threads.size, i => {
    Reading { ..runnable(i, threads[i].0, 30ms), sleeps: threads[i].1 }
  })

  without_wakers(readings).map(thread => thread.is_runnable)
}

test "a dispatcher or a poller isn't busy the first time that it's caught waking" {
  expect left_runnable([(4ms, 4), (32ms, 0), (36ms, 0)]) == [false, true, true]
  expect left_runnable([(50ms, 2), (200us, 9)]) == [true, false]
}

test "threads that have only just been given work are busy" {
  threads = each<List<(Duration, Size)>>(
    [(4s, 9), (2ms, 3), (3ms, 3)],    // a pool, after a long start
    [(4s, 9), (0s, 0), (20ms, 0)],    // one that has yet to get a processor
    [(1ms, 5), (6ms, 0), (0s, 2)],    // a task that's a few turns old
    [(10ms, 5), (4s, 0), (20ms, 0)],  // a dispatcher that has joined in
  )
  expect left_runnable(threads) == [true, true, true]
}

test "a thread that's stuck in the queue competes, though its totals haven't moved" {
  var tracker = Tracker.new([runnable(1, 0s, 0s), runnable(2, 1s, 1s)])
  expect tracker.sample([runnable(1, 100ms, 0s), runnable(2, 1s, 1s)]).competing == 2
}

test "a pool that wakes up for a stage competes at once" {
  var tracker = Tracker.new([runnable(1, 0s, 0s), sleeping(2, 0s, 0s)])
  for n in 1..=20 {
    _ = tracker.sample([runnable(1, 100ms * n, 0s), sleeping(2, 0s, 0s)])
  }

  expect tracker.sample([runnable(1, 2.05s, 50ms), runnable(2, 50ms, 50ms)]).competing == 2
}

test "two pools that took turns between samples aren't added together" {
  var tracker = Tracker.new([runnable(1, 0s, 0s), sleeping(2, 0s, 0s)])
  tally = tracker.sample([sleeping(1, 50ms, 0s), runnable(2, 50ms, 0s)])
  expect tally.competing == 1 and tally.asleep == 0 and tally.used.ran == 100ms
}

test "a new thread's whole usage counts, even if it has an old thread's id" {
  var tracker = Tracker.new([sleeping(1, 9s, 9s)])
  tally = tracker.sample([runnable(1, 1ms, 2ms), runnable(2, 1ms, 0s)])
  expect tally.competing == 2 and tally.used == Usage { ran: 2ms, queued: 2ms }
}

type Cpu = u16 where it < 12

test "processors are counted once however the ranges overlap" (ends: List<(Cpu, Cpu)>) {
  ranges = ends.map(((a, b)) => CpuRange { first: min(a, b), last: max(a, b) })
  var cpus = Set<Int>()
  for range in ranges {
    for cpu in Int(range.first)..=Int(range.last) { cpus.add(cpu) }
  }

  expect count_cpus(ranges) == cpus.size
}
