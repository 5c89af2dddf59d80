import ./holdings { Measurement }
import ./layers { Member, Tree }
import ./procfs { Footprint }

// Each process is its parent's position, its name, its competing threads and what it has to itself.
// They start at 1.
fn tree_of(processes: [(Size, Str, Size, Size)]) -> Tree {
  var members: List<Member> = [Member { parent: 0, name: "the job" }]
  for (parent, name, competing, own) in processes {
    members.push(Member { parent, name, competing, footprint: Footprint { charged: own } })
  }

  members
}

// Returns what's outside, and then each layer's size, for a stage that's shown by its first sample.
fn sizes(samples: [Tree]) -> List<Size> {
  first = Measurement.of(samples[0], 0)
  var holdings = Holdings.of(first), habits = Habits.of(first)
  for tree in samples[1..] {
    holdings.add(Holdings.of(Measurement.of(tree, 0)))
    habits.add(Habits.of(Measurement.of(tree, 0)))
  }

  memory = Layout.of(
    layers.shape_of(samples[0]) else panic("it's busy"),
    habits,
    Attendance.of([], 0s),
  ).memory(holdings)
  [memory.fixed][..] + memory.per_launcher[..] + [memory.per_worker][..]
}

test "shared memory and launchers are fixed, and the largest worker stands for each" {
  var members = copy tree_of([
    (0, "R", 0, 0),
    (1, "R", 4, 0),
    (1, "R", 0, 0),
    (1, "tee", 0, 1),
    (1, "R", 4, 9),
  ])[..]
  members[1].footprint = Footprint { charged: 1000, shared: 10 }
  members[2].footprint = Footprint { charged: 200, shared: 10 }
  members[3].footprint = Footprint { charged: 200, shared: 10, swapped: 50 }
  expect sizes([members]) == [1031, 250]
}

test "a worker that's waiting for a program of its own needs the memory of both" {
  tree = tree_of([
    (0, "xargs", 0, 0),
    (1, "R", 1, 100),
    (1, "R", 0, 100),
    (3, "solver", 4, 100),
    (1, "R", 0, 100),
    (5, "solver", 4, 100),
  ])
  expect sizes([tree]) == [0, 200]
}

test "with no layer to narrow, idle workers are needed too" {
  expect sizes([tree_of([(0, "R", 0, 1), (1, "R", 8, 100), (1, "R", 0, 100)])]) == [101, 100]
}

test "a launcher that computes stays, however narrow its layer" {
  expect sizes([tree_of([(0, "R", 4, 900), (1, "R", 4, 50), (1, "R", 4, 50)])]) == [900, 50]
}

// xargs runs two scripts, and each has one child.
fn two_scripts(first: (Str, Size, Size), second: (Str, Size, Size)) -> Tree {
  tree_of([
    (0, "xargs", 0, 1),
    (1, "script", 0, first.1),
    (1, "script", 0, second.1),
    (2, first.0, 4, first.2),
    (3, second.0, 4, second.2),
  ])
}

test "one member's script isn't added to another's solver" {
  expect sizes([two_scripts(("solver", 100, 10), ("solver", 10, 100))]) == [1, 110]
}

test "programs that a script runs in turn aren't added together" {
  expect sizes([two_scripts(("clean", 10, 300), ("solver", 10, 200))]) == [1, 310]
}

test "a script that waits for something else is still a member" {
  busy = two_scripts(("solver", 100, 50), ("solver", 100, 50))
  var waiting = copy two_scripts(("solver", 100, 50), ("curl", 100, 5))[..]
  waiting[5].competing = 0
  expect sizes([busy, waiting, waiting]) == [1, 150]
}

test "the last worker's peak counts for each, though it's no longer in a layer" {
  last = tree_of([(0, "xargs", 0, 1), (1, each("script", "other"), 0, 100), (2, "solver", 4, 400)])
  expect sizes([two_scripts(("solver", 100, 50), ("solver", 100, 50)), last]) == [1, 500]
}

test "the same pool under another script has members too" {
  first = tree_of([(0, "a.sh", 0, 1), (1, "xargs", 0, 1), (2, "fare", 4, 50), (2, "fare", 4, 50)])
  later = tree_of([(0, "b.sh", 0, 3), (1, "xargs", 0, 1), (2, "fare", 4, 70), (2, "fare", 4, 70)])
  expect sizes([first, later]) == [4, 70]
}

test "a helper elsewhere isn't a member for having a member's program and depth" {
  tree = tree_of([
    (0, "xargs", 0, 0),
    (1, "R", 4, 50),
    (1, "R", 4, 50),
    (0, "timeout", 0, 0),
    (4, "R", 0, 300),
  ])
  expect sizes([tree]) == [300, 50]
}

test "a pool that's wrapped in another script is in the same layers" {
  tree = tree_of([
    (0, "make", 0, 1),
    (1, "xargs", 0, 10),
    (2, "fare", 4, 100),
    (2, "fare", 4, 100),
    (1, "timeout", 0, 5),
    (5, "xargs", 0, 10),
    (6, "fare", 4, 100),
    (6, "fare", 4, 120),
  ])
  expect sizes([tree]) == [1, 15, 120]
}

test "a launcher's data counts once, whether or not its workers still share it" {
  copied = tree_of([(0, "R", 0, 300), (1, "R", 4, 300), (1, "R", 4, 300)])
  var sharing = copy copied[..]
  for edit member in sharing[1..] { member.footprint = Footprint { charged: 1, shared: 99 } }
  expect sizes([sharing, copied]) == [300, 300]
}

test "a launcher's helper isn't a worker for having loaded, even if it's gone by the end" {
  pool = tree_of([(0, "sh", 0, 1), (1, "fare", 4, 50), (1, "fare", 4, 50)])
  var loading = copy pool[..]
  loading.push(Member {
    parent: 1,
    name: "cache",
    competing: 1,
    footprint: Footprint { charged: 300 },
  })

  var asleep = copy loading
  asleep[4].competing = 0
  expect sizes([pool, loading, asleep, asleep]) == [301, 50]
}

type Bytes = Int where 0 <= it <= 9
type Count = Int where 0 <= it <= 2

// What one script held at one moment. It's still loading if it has no workers.
data Script { is_first_kind: Bool, own: Bytes, helper: Bytes?, workers: Count, worker: Bytes }
data Glimpse { scripts: List<Script>, outside: Bytes, shared: Bytes }

fn Glimpse.tree(self) -> Tree {
  var processes: List<(Size, Text, Size, Size)> = [(0, "xargs", 0, @outside)]
  for script in @scripts {
    name = if script.is_first_kind { "a" } else { "b" }
    processes.push((1, name, Int(script.workers == 0), script.own))
    at = processes.size
    if script.helper is some(bytes) { processes.push((at, "cache", 0, bytes)) }
    processes.grow_by(script.workers, (at, name, 1, script.worker))
  }

  var members = copy tree_of(processes.map(row => (row.0, row.1[..], row.2, row.3)))[..]
  members[1].footprint.shared = 3 * @shared
  members
}

test "with as many members as were there, the count leaves nothing out" (
  shared: Bytes,
  others: List<Glimpse>,
) {
  running = Script { is_first_kind: true, own: 0, helper: none, workers: 2, worker: 1 }
  scripts: List<Script> = [running, Script { ..running, is_first_kind: false }]
  glimpses = List.filled(1, Glimpse { scripts, outside: 0, shared }) + others
  [fixed, launcher, worker] =
    sizes(glimpses.map(glimpse => glimpse.tree())) else panic("two layers")
  for glimpse in glimpses {
    workers = glimpse.scripts.sum(script => script.workers)
    expect glimpse.tree().sum(member => member.footprint.charged + member.footprint.shared)
      <= fixed + glimpse.scripts.size * launcher + workers * worker
  }
}
