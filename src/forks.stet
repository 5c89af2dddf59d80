// Corrects a measurement that caught a process starting another program. From the fork until that
// program starts, the child has its parent's memory, which would otherwise count a second time.
import ./family { Relative }
import ./layers { Tree }
import ./procfs { Footprint }

pub fn settle(measured: Tree, processes: [Relative]) -> Tree {
  require measured.size == processes.size + 1

  // Forked workers and helpers go on sharing pages with their parent.
  var goes_on_sharing = List.filled(measured.size, false)
  for i, process in processes {
    if not process.stat.is_forked or process.stat.is_starting { continue }
    goes_on_sharing[i + 1] = true
    if measured[i + 1].footprint != Footprint {} { goes_on_sharing[process.parent] = true }
  }

  var members = copy measured[..]
  for i, process in processes {
    owner = if process.stat.is_starting { process.parent } else { i + 1 }
    if process.stat.is_starting {
      members[i + 1].footprint.own = 0
      members[i + 1].footprint.swapped = 0
    }

    if goes_on_sharing[owner] { continue }
    inherited = replace(edit members[i + 1].footprint.inherited, 0)
    members[i + 1].footprint.shared -= inherited
    members[owner].footprint.own += inherited
  }

  members
}
