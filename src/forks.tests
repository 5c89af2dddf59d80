import ./layers { Member }
import ./procfs { Stat }

type Kind = program | forked | starting

// Each process is its parent's position, from 1, its kind and its footprint.
fn settled(processes: [(Size, Kind, Footprint)]) -> List<Footprint> {
  var members: List<Member> = [Member { parent: 0, name: "the job" }], relatives = List<Relative>()
  for (parent, kind, footprint) in processes {
    stat = Stat {
      name: "R",
      is_runnable: true,
      is_stopped: false,
      is_exiting: false,
      has_exited: false,
      is_forked: kind is not :program,
      is_starting: kind is :starting,
      parent,
      group: 1,
      session: 1,
      ticks: 1,
      thread_count: 1,
      started: 1,
      resident_pages: 1,
    }

    relatives.push(Relative { pid: members.size, parent, stat })
    members.push(Member { parent, name: "R", footprint })
  }

  settle(members, relatives)[1..].map(member => member.footprint)
}

const sharing = Footprint { charged: 1, shared: 50, inherited: 50 }

test "what a script shares with a child that's starting is the script's own" {
  expect settled([(0, :program, sharing), (1, :starting, sharing)])
    == [Footprint { charged: 101 }, Footprint {}]
}

test "what a script shares with its workers is its own too" {
  script = Footprint { ..sharing, inherited_in_full: 150 }
  expect settled([(0, :program, script), (1, :forked, sharing), (each(1, 2), :starting, sharing)])
      .map(footprint => (footprint.charged, footprint.shared))
    == [(151, 0), (1, 0), (0, 0)]
}

test "pages stay shared among forks whose script isn't in the job" {
  expect settled([(0, :forked, sharing), (1, :forked, sharing)]) == [sharing, sharing]
}

test "a forked worker that has exited shares nothing" {
  expect settled([(0, :program, sharing), (1, :forked, Footprint {})])
    == [Footprint { charged: 51 }, Footprint {}]
}

test "memory that programs share on purpose stays shared" {
  mapped = Footprint { charged: 1, shared: 50 }
  expect settled([(0, :program, mapped), (0, :program, mapped)]) == [mapped, mapped]
}
