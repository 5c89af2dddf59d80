// Each process is its pid, its parent's position in the tree, its name and its competing threads,
// and holds 10 bytes. Returns the path of names to each member that holds any, after the last
// sample.
fn holders(samples: [List<(Size, Size, Text, Size)>]) -> List<Text> {
  var orphans = Orphans.new(), members = List<Member>()
  for sample in samples {
    members = [Member { parent: 0, name: "" }]
    for (pid, parent, name, competing) in sample {
      process = ProcessId { pid, started: 1 }
      members.push(Member {
        parent,
        name,
        process,
        competing,
        footprint: Footprint { charged: 10 },
      })
    }

    orphans.advance(members, 100ms)
  }

  var paths: List<Text> = [""], found = List<Text>()
  for member in orphans.put_back(members)[1..] {
    path = "{paths[member.parent]}/{member.name}"
    if member.footprint.charged > 0 { found.push("{path} {member.footprint.charged}") }
    paths.push(path)
  }

  found
}

test "a helper is put back with all that it started, under each ancestor that it lost" {
  left: List<(Size, Size, Text, Size)> = [(1, 0, "xargs", 0), (4, 0, "hold", 1), (5, 2, "sleep", 0)]
  expect holders([
    [(1, 0, "xargs", 0), (2, 1, "sh", 0), (3, 2, "fare", 4), (4, 3, "hold", 0), (5, 4, "sleep", 0)],
    left,
    left,
  ]) == ["/xargs 10", "/xargs/sh/fare/hold 20"]
}

test "a busy orphan stays where it is, and so does one with no ancestor left" {
  expect holders([
    [(1, 0, "make", 0), (2, 1, "sh", 0), (3, 2, "fare", 4)],
    [(1, 0, "make", 0), (3, 0, "fare", 4)],
  ]) == ["/make 10", "/fare 10"]
  expect holders([[(1, 0, "sh", 0), (2, 1, "hold", 0)], [(2, 0, "hold", 0)]]) == ["/hold 10"]
}
