// Each process is its parent's position, its name and its competing threads. They start at 1.
fn tree_of(processes: [(Size, Str, Size)]) -> Tree {
  var members: List<Member> = [Member { parent: 0, name: "the job" }]
  for (parent, name, competing) in processes { members.push(Member { parent, name, competing }) }
  members
}

fn shape(processes: [(Size, Str, Size)]) -> Shape {
  shape_of(tree_of(processes)) else panic("something competes")
}

test "workers with threads, under launchers that only wait" {
  expect shape([(0, "sh", 0), (1, "xargs", 0), (2, "fare", 4), (2, "fare", 3), (1, "tee", 0)])
    == Shape {
      layers: [Layer { launcher: "xargs", width: 2 }],
      threads: 4,
      worker: "fare",
      busy_processes: 2,
      competitors: 7,
      roles: [Role { depth: 3, name: "fare" }],
    }
}

test "one process has only a layer of threads, and a sleeping job has no shape" {
  expect shape([(0, "fare", 8)]).widths() == Widths { processes: [], threads: 8 }
  expect shape_of(tree_of([(0, "sh", 0), (1, "sleep", 0)])) is none
}

test "wrappers of different depths don't make extra layers" {
  found = shape([
    (0, "make", 0),
    (1, "xargs", 0),
    (2, "fare", 4),
    (2, "fare", 4),
    (1, "timeout", 0),
    (5, "xargs", 0),
    (6, "fare", 4),
    (6, "fare", 4),
    (6, "fare", 4),
  ])
  expect found.layers
    == [Layer { launcher: "make", width: 2 }, Layer { launcher: "xargs", width: 3 }]
}

test "a launcher that computes is one of its own workers" {
  expect shape([(0, "R", 4), (1, "R", 4), (1, "R", 4)]).layers
    == [Layer { launcher: "R", width: 3, launcher_is_busy: true }]
}

test "shared memory and launchers are fixed, and the largest worker stands for each" {
  var members = copy tree_of([(0, "R", 0), (1, "R", 4), (1, "R", 0), (1, "tee", 0)])[..]
  members[1].footprint = Footprint { own: 1000, shared: 10 }
  members[2].footprint = Footprint { own: 200, shared: 10 }
  members[3].footprint = Footprint { own: 200, shared: 10, swapped: 50 }
  members[4].footprint = Footprint { own: 1 }
  expect holdings_of(members) == Holdings { fixed: 1031, per_worker: 250 }
}

test "a worker that's waiting for a program of its own needs the memory of both" {
  var members = copy tree_of([
    (0, "xargs", 0),
    (1, "R", 1),
    (1, "R", 0),
    (3, "solver", 4),
    (1, "R", 0),
    (5, "solver", 4),
  ])[..]
  for edit member in members[2..] { member.footprint = Footprint { own: 100 } }
  expect holdings_of(members) == Holdings { fixed: 0, per_worker: 200 }
}

// This is why widths that multiply to the processors are enough, however uneven the tree is.
test "no tree has more competitors than its widths multiply to" (processes: List<(u8, u8)>) {
  var members: List<Member> = [Member { parent: 0, name: "the job" }]
  for (parent, threads) in processes {
    members.push(Member { parent: Int(parent) % members.size, name: "p", competing: threads % 4 })
  }

  found = shape_of(members) else return
  var product = F64(found.threads)
  for layer in found.layers { product *= F64(layer.width) }
  expect F64(members.sum(member => member.competing)) <= product
  expect found.layers.all(layer => 2 <= layer.width <= found.busy_processes)
}
