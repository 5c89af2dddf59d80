// Corrects a measurement that caught a process starting another program. From the fork until that
// program starts, the child has its parent's memory, which would otherwise count a second time.
import ./family { Relative }
import ./layers { Tree }
import ./procfs { Footprint }

pub fn settle(measured: Tree, processes: [Relative]) -> Tree {
  require measured.size == processes.size + 1

  // All that's left out is what the processes that were starting showed as their own.
  claim result.size == measured.size
  claim result.sum(member => total(member.footprint))
    == measured.sum(member => total(member.footprint))
      - showed_as_own(measured, processes, processes.size)

  // Forked workers and helpers go on sharing pages with their parent.
  var goes_on_sharing = List.filled(measured.size, false)
  for i, process in processes {
    if not process.stat.is_forked or process.stat.is_starting { continue }
    goes_on_sharing[i + 1] = true
    if measured[i + 1].footprint != Footprint {} { goes_on_sharing[measured[i + 1].parent] = true }
  }

  var members = copy measured[..]
  for i, process in processes {
    invariant members.size == measured.size
    invariant every at in i + 1..members.size { members[at].footprint == measured[at].footprint }
    invariant members.sum(member => total(member.footprint))
      == measured.sum(member => total(member.footprint)) - showed_as_own(measured, processes, i)

    owner = if process.stat.is_starting { measured[i + 1].parent } else { i + 1 }
    if process.stat.is_starting {
      members[i + 1].footprint.own = 0
      members[i + 1].footprint.swapped = 0
    }

    if goes_on_sharing[owner] { continue }
    inherited = replace(edit members[i + 1].footprint.inherited, 0)
    members[i + 1].footprint.shared -= inherited
    members[owner].footprint.own += inherited
  }

  members
}

spec fn total(footprint: Footprint) -> Int { footprint.own + footprint.shared + footprint.swapped }

spec fn showed_as_own(measured: Tree, processes: [Relative], end: Int) -> Int {
  decreases end

  if end < 1 or end > processes.size or end >= measured.size { return 0 }
  own = measured[end].footprint.own + measured[end].footprint.swapped
  showed_as_own(measured, processes, end - 1)
    + if processes[end - 1].stat.is_starting { own } else { 0 }
}
