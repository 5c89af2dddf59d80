import ./layers { Member }

fn id(pid: Int) -> ProcessId { ProcessId { pid, started: 1 } }

// Process 1 has these children, which are each a pid and a number of competing threads.
fn Suspects.see(edit self, children: [(Int, Size)], time: Duration) -> Bool {
  var tree: List<Member> = [Member { parent: 0, name: "the job" }]
  if not children.is_empty() { tree.push(Member { parent: 0, name: "sh", process: id(1) }) }
  for (pid, competing) in children {
    tree.push(Member { parent: 1, name: "p", process: id(pid), competing })
  }

  @advance(tree, attendance.rolls_of(tree), time)
}

test "a process that has exited is only a suspect if it slept for as long as a helper must" {
  var suspects = Suspects.new()
  _ = suspects.see([(2, 0), (3, 0), (4, 1)], 749ms)
  _ = suspects.see([(2, 0), (3, 0), (4, 0)], 9s)
  _ = suspects.see([(2, 0), (3, 1), (4, 1)], 1ms)
  expect [2, 3, 4].all(pid => suspects.may_be_helper(id(pid)))
  _ = suspects.see([], 1s)
  expect [1, 2, 3, 4].filter(pid => suspects.may_be_helper(id(pid))) == [2]
  expect [1, 2, 3, 4].filter(pid => suspects.may_have_helpers(id(pid))) == [1]
}

test "a stream of tasks is forgotten in batches" {
  var suspects = Suspects.new()
  expect List.filled_by(2500, i => i + 2).filter(pid => suspects.see([(pid, 1)], 100ms))
    == [1005, 2008]
}
