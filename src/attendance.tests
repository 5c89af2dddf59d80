import ./layers { Member }

// Each sample has a letter for each child of one launcher: B if it's busy, s if it's asleep, w if
// it's waiting for a busy child, and . if it isn't there. The first child's pid is 1.
fn tree_of(sample: Str) -> Tree {
  var members: List<Member> = [Member { parent: 0, name: "the job" }]
  for i, letter in sample.bytes {
    if letter == '.' { continue }
    process = ProcessId { pid: i + 1, started: 1 }
    members.push(Member { parent: 0, name: "p", process, competing: Int(letter == 'B') })
    if letter == 'w' {
      members.push(Member { parent: members.size - 1, name: "p", competing: 1 })
    }
  }

  members
}

// Returns the pids of the helpers, when each sample lasts for some milliseconds. The stage's
// workers are at depth 1 if they're the launcher's own children.
fn helpers(width: Width, samples: [(Str, Int)], depth: Size = 1) -> List<Size> {
  var all = Attendance {}
  for (sample, time) in samples {
    all.add(Attendance.of(rolls_of(tree_of(sample)), 1ms * time))
  }

  all.helpers(Map.of_pairs([(layers.whole_job.id, width)]), [Role { depth, name: "p" }])
    .map(process => process.pid)
    .sorted()
}

test "the members have to be busy for a second in all" {
  expect helpers(4, [("sBBBB", 999)]) == []
  expect helpers(4, [("sBBBB", 500), ("sssss", 9000), ("sBBBs", 500)]) == [1]
}

test "only the time in which half of the width is busy counts" {
  expect helpers(4, [("BBBB", 1000), ("sssB", 9000)]) == []
  expect helpers(4, [("BBBB", 1000), ("ssBB", 9000)]) == [1, 2]
  expect helpers(5, [("BBBBB", 1000), ("sssBB", 9000)]) == []
}

test "a helper is asleep for three quarters of that time" {
  expect helpers(4, [("BBBBB", 1000), ("sBBBB", 3000)]) == [1]
  expect helpers(4, [("BBBBB", 1001), ("sBBBB", 3000)]) == []
}

test "a helper is there for all of that time" {
  expect helpers(4, [(".BB", 100), ("sBB", 9000)]) == []
  expect helpers(4, [("sBB", 9000), (".BB", 100)]) == []
  expect helpers(4, [(".Bs", 100), ("sBB", 9000), (".sB", 100)]) == [1]
}

test "a script with something busy below it is busy" { expect helpers(4, [("sww", 1000)]) == [1] }

test "a helper may have loaded for long, even before a pool of two" {
  expect helpers(4, [("Bssss", 9000), ("sBBBB", 1000)]) == [1]
  expect helpers(2, [("B", 9000), ("sBB", 1000)]) == [1]
}

test "among scripts that wait for their workers, the time that one spends loading is left out" {
  expect helpers(4, [("Bwwww", 1400), ("swwww", 1600)], depth: 2) == [1]
  expect helpers(4, [("Bwwww", 400), ("wwwww", 600), ("swwww", 1600)], depth: 2) == []
  expect helpers(4, [("Bwwww", 2300), ("swwww", 700)], depth: 2) == []
}

test "members may come and go" {
  expect helpers(2, [("sBB", 400), ("s..BB", 400), ("s....BB", 400)]) == [1]
}
