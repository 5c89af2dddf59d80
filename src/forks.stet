// Gives each script the pages that it filled and then shared by forking, since they go away with
// it.
//
// That includes a child that's caught starting another program. From the fork until that program
// starts, the child has its parent's memory, which would otherwise count a second time.
import ./layers { Member, Tree }
import ./procfs { Footprint }

// Processes are read one after another. When a fork exits meanwhile, its part of the shared pages
// passes to those that are still to be read, and would count twice. So the part is left out, and
// the fork's script makes up the rest of the pages that it has itself.
//
// `gone` has the positions of the forks that had exited once all were read.
pub fn allow_for_exits(measured: Tree, gone: Set<Size>) -> Tree {
  claim result.size == measured.size
  claim if gone.is_empty() { result == measured }
  claim every at, member in result { is_kept(measured[at].footprint, member.footprint) }

  scripts = scripts_of(measured)
  var members = copy measured[..], parts = List<Size>.filled(measured.size, 0)
  for at, script in scripts {
    if script != 0 and gone.has(at) { members[at].footprint.set_inherited(0) }
    parts[script] += members[at].footprint.inherited
  }

  for at, script in scripts {
    if script == 0 or not gone.has(at) { continue }
    edit footprint = members[script].footprint
    missing = max(footprint.inherited_in_full - parts[script], 0)
    footprint.set_inherited(footprint.inherited + missing)
    parts[script] += missing
  }

  members
}

// Only the pages that a fork has shared may differ.
spec fn is_kept(before: Footprint, after: Footprint) -> Bool {
  (after.charged, after.swapped) == (before.charged, before.swapped)
    and after.shared - after.inherited == before.shared - before.inherited
}

pub fn settle(measured: Tree) -> Tree {
  // All that's left out is what the processes that were starting showed as their own.
  claim result.size == measured.size
  claim result.sum(member => total(member.footprint))
    == measured.sum(member => total(member.footprint)) - showed_as_own(measured)

  scripts = scripts_of(measured)
  var unclaimed = tables_of(measured, scripts), members = copy measured[..]
  for at, member in measured {
    invariant members.size == measured.size
    invariant every later in at..members.size {
      members[later].footprint == measured[later].footprint
    }

    invariant members.sum(each => total(each.footprint))
      == measured.sum(each => total(each.footprint)) - showed_as_own(measured[..at])

    if member.stat.is_starting {
      members[at].footprint.charged = 0
      members[at].footprint.swapped = 0
    }

    script = scripts[at]
    bytes = min(members[at].footprint.inherited, unclaimed[script])
    unclaimed[script] -= bytes
    members[at].footprint.set_inherited(members[at].footprint.inherited - bytes)
    members[script].footprint.charged += bytes
  }

  members
}

// For each member, the position of the process that started the program that it runs. That's 0 for
// a fork whose script isn't in the job.
fn scripts_of(tree: Tree) -> List<Size> {
  claim result.size == tree.size and every at, script in result { script <= at }

  var scripts: List<Size> = [0]
  for at in 1..tree.size {
    scripts.push(if tree[at].stat.is_forked { scripts[tree[at].parent] } else { at })
  }

  scripts
}

// For each script, how much it filled of the pages that it and its forks share.
fn tables_of(tree: Tree, scripts: [Size]) -> List<Size> {
  var tables = List<Size>.filled(tree.size, 0), has_forks_of_forks = Set<Size>()
  for at, member in tree {
    script = scripts[at]
    if script != 0 { tables[script] += member.footprint.inherited }
    if member.stat.is_forked and member.parent != script { has_forks_of_forks.add(script) }
  }

  // A fork may have filled some of them, and samples can't tell which one. Those stay shared.
  for script in has_forks_of_forks {
    tables[script] = min(tables[script], tree[script].footprint.inherited_in_full)
  }

  tables
}

spec fn total(footprint: Footprint) -> Int {
  footprint.charged + footprint.shared + footprint.swapped
}

spec fn showed_as_own(members: [Member]) -> Int {
  members.sum(member => {
    if member.stat.is_starting { member.footprint.charged + member.footprint.swapped } else { 0 }
  })
}
