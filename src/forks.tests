import ./procfs { Stat }

type Kind = program | forked | starting

// Each process is its parent's position in the tree, its kind and its footprint.
fn settled(processes: [(Size, Kind, Footprint)]) -> List<Footprint> {
  var members: List<Member> = [layers.the_job]
  for (parent, kind, footprint) in processes {
    stat = Stat { is_forked: kind is not :program, is_starting: kind is :starting }
    members.push(Member { parent, name: "R", stat, footprint })
  }

  layers.processes_in(settle(members)).map(member => member.footprint)
}

const sharing = Footprint { charged: 1, shared: 50, inherited: 50 }

test "what a script shares with a child that's starting is the script's own" {
  expect settled([(0, :program, sharing), (1, :starting, sharing)])
    == [Footprint { charged: 101 }, Footprint {}]
}

test "what a script shares with its workers is its own too" {
  script = Footprint { ..sharing, inherited_in_full: 150 }
  expect settled([(0, :program, script), (1, :forked, sharing), (each(1, 2), :starting, sharing)])
      .map(footprint => (footprint.charged, footprint.shared))
    == [(151, 0), (1, 0), (0, 0)]
}

test "pages stay shared among forks whose script isn't in the job" {
  expect settled([(0, :forked, sharing), (1, :forked, sharing)]) == [sharing, sharing]
}

test "a forked worker that has exited shares nothing" {
  expect settled([(0, :program, sharing), (1, :forked, Footprint {})])
    == [Footprint { charged: 51 }, Footprint {}]
}

test "memory that programs share on purpose stays shared" {
  mapped = Footprint { charged: 1, shared: 50 }
  expect settled([(0, :program, mapped), (0, :program, mapped)]) == [mapped, mapped]
}
