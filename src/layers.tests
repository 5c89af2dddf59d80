// Each process is its parent's position, its name and its competing threads. They start at 1.
fn tree_of(processes: [(Size, Str, Size)]) -> Tree {
  var members: List<Member> = [Member { parent: 0, name: "the job" }]
  for (parent, name, competing) in processes { members.push(Member { parent, name, competing }) }
  members
}

fn shape(processes: [(Size, Str, Size)]) -> Shape {
  shape_of(tree_of(processes)) else panic("something competes")
}

test "workers with threads, under launchers that only wait" {
  tree = tree_of([(0, "sh", 0), (1, "xargs", 0), (2, "fare", 4), (2, "fare", 3), (1, "tee", 0)])
  lineages = lineages_of(tree)
  expect shape_of(tree) == Shape {
    layers: [Layer { launcher: "xargs", width: 2 }],
    threads: 4,
    worker: "fare",
    busy_processes: 2,
    competitors: 7,
    roles: [Role { depth: 3, name: "fare" }],
    places: [
      Place { lineage: lineages[1], level: 0, is_member: false },
      Place { lineage: lineages[2], level: 0, is_member: false },
      Place { lineage: lineages[3], level: 1, is_member: true },
    ],
  }
}

test "one process has only a layer of threads, and a sleeping job has no shape" {
  expect shape([(0, "fare", 8)]).widths() == Widths { processes: [], threads: 8 }
  expect shape_of(tree_of([(0, "sh", 0), (1, "sleep", 0)])) is none
}

test "wrappers of different depths don't make extra layers" {
  found = shape([
    (0, "make", 0),
    (1, "xargs", 0),
    (2, "fare", 4),
    (2, "fare", 4),
    (1, "timeout", 0),
    (5, "xargs", 0),
    (6, "fare", 4),
    (6, "fare", 4),
    (6, "fare", 4),
  ])
  expect found.layers
    == [Layer { launcher: "make", width: 2 }, Layer { launcher: "xargs", width: 3 }]
}

test "a launcher that computes is one of its own workers" {
  expect shape([(0, "R", 4), (1, "R", 4), (1, "R", 4)]).layers
    == [Layer { launcher: "R", width: 3, launcher_is_busy: true }]
}

// This is why widths that multiply to the processors are enough, however uneven the tree is.
test "no tree has more competitors than its widths multiply to" (processes: List<(u8, u8)>) {
  var members: List<Member> = [Member { parent: 0, name: "the job" }]
  for (parent, threads) in processes {
    members.push(Member { parent: Int(parent) % members.size, name: "p", competing: threads % 4 })
  }

  found = shape_of(members) else return
  var product = F64(found.threads)
  for layer in found.layers { product *= F64(layer.width) }
  expect F64(members.sum(member => member.competing)) <= product
  expect found.layers.all(layer => 2 <= layer.width <= found.busy_processes)
}
