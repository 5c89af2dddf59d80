// When a worker exits just before its sleeping helper, Linux moves the helper to the top of the
// job. This keeps the helper's memory with the worker for a moment, or it would seem to be needed
// however narrow the layers.
import ./layers { Member, ProcessId, Tree }
import ./procfs { Footprint }

// One that's left behind for longer may pile up with others, so it counts where it is.
const grace = 1s

data Known { name: Text, parent: ProcessId?, is_busy: Bool, orphaned: Duration? = none }

// `exited` are the ancestors that it has lost, from the top down, and `ancestor` is the living one
// above them. That and `at` are positions in the latest sample's Tree.
data Orphan { at: Size, ancestor: Size, exited: List<ProcessId> }

// `known` has the latest sample's processes, and the ancestors that its recent orphans have lost.
pub type Orphans { known: Map<ProcessId, Known> = Map(), recent: List<Orphan> = [] }

pub fn Orphans.new() -> Orphans { Orphans {} }

// Moves on to a new sample, which came `span` after the one before.
pub fn Orphans.advance(edit self, tree: Tree, span: Duration) {
  var positions = Map<ProcessId, Size>(), known = Map<ProcessId, Known>(), recent = List<Orphan>()
  children = layers.busy_children(tree)
  for at in 1..tree.size {
    member = tree[at]
    positions[member.process] = at
    known[member.process] = Known {
      name: member.name,
      parent: if member.parent == 0 { none } else { tree[member.parent].process },
      is_busy: member.competing > 0 or children[at] > 0,
    }
  }

  for at, member in tree {
    if member.parent != 0 { continue }
    before = @known.get(member.process) else continue
    if before.orphaned is none and before.is_busy { continue }
    orphaned = if before.orphaned is some(time) { time + span } else { 0s }
    if orphaned >= grace { continue }
    orphan = @trace(at, before, positions) else continue
    known[member.process] = Known { ..before, orphaned }
    for id in orphan.exited { known[id] = @known[id] }
    recent.push(orphan)
  }

  @known = known
  @recent = recent
}

// Returns none if no ancestor is left in the job.
fn Orphans.trace(self, at: Size, orphan: Known, living: Map<ProcessId, Size>) -> Orphan? {
  var above = try orphan.parent, exited = List<ProcessId>()
  while not living.has(above) {
    exited.push(above)
    above = try @known[above].parent
  }

  Orphan { at, ancestor: living[above], exited: exited.reversed() }
}

// Takes a measurement of the latest sample. What each recent orphan and all below it have to
// themselves is moved to a new member, under empty ones that stand for the ancestors that it lost.
pub fn Orphans.put_back(self, measured: Tree) -> Tree {
  claim result.sum(member => member.footprint.charged + member.footprint.swapped)
    == measured.sum(member => member.footprint.charged + member.footprint.swapped)
  claim result.sum(member => member.footprint.shared)
    == measured.sum(member => member.footprint.shared)

  var members = copy measured[..], stand_ins = Map<ProcessId, Size>(), homes = Map<Size, Size>()
  for orphan in @recent {
    var parent = orphan.ancestor
    for id in orphan.exited {
      if not stand_ins.has(id) {
        stand_ins[id] = members.size
        members.push(Member { parent, name: @known[id].name, process: id })
      }

      parent = stand_ins[id]
    }

    homes[orphan.at] = members.size
    members.push(Member {
      parent,
      name: measured[orphan.at].name,
      process: measured[orphan.at].process,
    })
  }

  for at in 1..measured.size {
    home = homes.get(at) else homes.get(measured[at].parent) else continue
    homes[at] = home
    Footprint { charged, swapped, .. } = members[at].footprint
    members[at].footprint = Footprint { ..members[at].footprint, charged: 0, swapped: 0 }
    members[home].footprint.charged += charged + swapped
  }

  members
}
