// Keeps the most that each part of a job was measured to hold.
//
// A stage's layers aren't known until it ends, and one sample may not show them: a script that's
// still loading looks like a worker, and the last one left isn't in a layer at all. So a
// measurement isn't split into layers here. It's kept in a form that sizing.stet can split later,
// and that doesn't grow as the same programs are run again.
import ./layers { Lineage, Tree }

// The programs in a branch of the job: its top process, and those below it that hold memory.
pub data Outline { top: Lineage, below: List<Lineage> }

// A process and all that's below it. `held` is the bytes that they have to themselves. `parts` has
// the same figure for each lineage in `outline.below`, added up over that lineage's processes.
pub data Branch { outline: Outline, held: Size, parts: List<Size> }
  where parts.size == outline.below.size

// `budget` is the bytes that the job may hold. There's a branch for each member of the tree. The
// first is the whole job's, and has the shared pages too.
pub data Measurement { budget: Size, branches: List<Branch>, shared: Size, busy: List<Lineage> }

pub fn Measurement.of(tree: Tree, budget: Size) -> Measurement {
  lineages = layers.lineages_of(tree)
  held = held_from_each(tree)
  var parts = List.filled(tree.size, Map<Lineage, Size>())
  for i in reverse 1..tree.size {
    if held[i] == 0 { continue }
    parent = tree[i].parent
    for lineage, bytes in copy parts[i] { parts[parent].get_or_insert(lineage, 0) += bytes }
    parts[parent].get_or_insert(lineages[i], 0) += held[i]
  }

  branches = List.filled_by(tree.size, i => {
    below = parts[i].keys().sorted_by(lineage => lineage.id)
    Branch {
      outline: Outline { top: lineages[i], below },
      held: held[i],
      parts: below.map(lineage => parts[i][lineage]),
    }
  })

  shared = tree.sum(member => member.footprint.shared)
  Measurement { budget, branches, shared, busy: layers.places_of(tree).map(place => place.lineage) }
}

fn held_from_each(tree: Tree) -> List<Size> {
  var held: List<Size> = tree.map(member => member.footprint.own + member.footprint.swapped)
  held[0] += tree.sum(member => member.footprint.shared)
  for i in reverse 1..tree.size { held[tree[i].parent] += held[i] }
  held
}

// The most that a lineage's processes held, and the most that the rest of their branch did without
// them and their siblings. The second is kept because two peaks at different times don't subtract.
pub data Part { held: Size, without_siblings: Int }

// The largest figures of the branches that have one outline. Those with other outlines are kept
// apart, so that programs that a script runs in turn aren't added together.
pub data Peak {
  held: Size,
  parts: List<Part>,
  with_shared: Size,  // all such branches at once, and the pages that the job shared at that time
}

fn Peak.of(branch: Branch, with_shared: Size) -> Peak {
  below = branch.outline.below
  var by_parent = Map<u64, Int>()
  for i, lineage in below {
    by_parent.get_or_insert(lineage.parent, 0) += branch.parts[i]
  }

  parts = List.filled_by(below.size, i => {
    Part { held: branch.parts[i], without_siblings: branch.held - by_parent[below[i].parent] }
  })

  Peak { held: branch.held, parts, with_shared }
}

// Workers that peaked at different times this run may peak together in the next.
fn Peak.raised_to(self, other: Peak) -> Peak {
  require other.parts.size == @parts.size

  parts = List.filled_by(@parts.size, i => Part {
    held: max(@parts[i].held, other.parts[i].held),
    without_siblings: max(@parts[i].without_siblings, other.parts[i].without_siblings),
  })

  Peak { held: max(@held, other.held), parts, with_shared: max(@with_shared, other.with_shared) }
}

// The smallest budget and the largest holdings of some measurements.
pub type Holdings {
  pub readonly budget: Size,
  pub readonly shared: Size,
  pub readonly peaks: Map<Outline, Peak>,
}

pub fn Holdings.of(measured: Measurement) -> Holdings {
  var with_shared = Map<Outline, Size>()
  for branch in measured.branches {
    with_shared.get_or_insert(branch.outline, measured.shared) += branch.held
  }

  var holdings = Holdings { budget: measured.budget, shared: measured.shared, peaks: Map() }
  for branch in measured.branches {
    holdings.raise(branch.outline, Peak.of(branch, with_shared[branch.outline]))
  }

  holdings
}

pub fn Holdings.add(edit self, other: Holdings) {
  @budget = min(@budget, other.budget)
  @shared = max(@shared, other.shared)
  for outline, peak in other.peaks { @raise(outline, peak) }
}

fn Holdings.raise(edit self, outline: Outline, peak: Peak) {
  @peaks[outline] = if @peaks.get(outline) is some(own) { own.raised_to(peak) } else { peak }
}

// For each lineage, how many more samples found it busy than idle. Each comes after its parent.
pub type Habits { pub readonly busy_lead: Map<Lineage, Int> }

pub fn Habits.of(measured: Measurement) -> Habits {
  var busy_lead = Map.of(measured.branches, branch => (branch.outline.top, -1))
  for lineage in measured.busy { busy_lead[lineage] = 1 }
  Habits { busy_lead }
}

pub fn Habits.add(edit self, other: Habits) {
  for lineage, lead in other.busy_lead { @busy_lead.get_or_insert(lineage, 0) += lead }
}
