// Keeps the most that each part of a job was measured to hold.
//
// A stage's layers aren't known until it ends, and one sample may not show them: a script that's
// still loading looks like a worker, and the last one left isn't in a layer at all. So a
// measurement isn't split into layers here. It's kept in a form that sizing.stet can split later,
// and in which any process can still turn out to be a helper.
import fnv
import ./layers { Instance, Lineage, Member, ProcessId, Tree }
import ./suspects { Suspects }

// The programs in a branch of the job: its top process, and those below it that hold memory.
pub data Outline { top: Lineage, below: List<Lineage> }

pub fn Outline.id(self) -> u64 {
  var id = @top.id
  for lineage in @below { id = fnv.hash_64(lineage.id.le_bytes(), id) }
  id
}

pub data Child { launcher: ProcessId, instance: Instance }

// A process and all that's below it. `path` leads from the top of the job to that process. `held`
// is the bytes that they have to themselves. For each lineage in `outline.below`, `parts` has the
// same figure added up over its processes, and `launchers` has how many parents those have.
pub data Branch {
  top: Child,
  path: List<Instance>,
  outline: Outline,
  held: Size,
  parts: List<Size>,
  launchers: List<Size>,
} where parts.size == outline.below.size and launchers.size == outline.below.size

// `budget` is the bytes that the job may hold. There's a branch for each member of the tree. The
// first is the whole job's, and has the shared pages too.
pub data Measurement { budget: Size, branches: List<Branch>, shared: Size, busy: List<Lineage> }

pub fn Measurement.of(tree: Tree, budget: Size) -> Measurement {
  claim result.budget == budget and result.branches.size == tree.size
  claim result.shared == tree.sum(member => member.footprint.shared)

  // Nothing that a process held is lost or counted twice.
  claim result.branches[0].held == tree.sum(member => private(member)) + result.shared
  claim every at in 1..tree.size { result.branches[at].held == held_from(tree, at) }
  claim every at, branch in result.branches {
    lineages = layers.lineages_of(tree)
    held = result.branches.map(each => each.held)
    branch.outline.top == lineages[at] and every i, lineage in branch.outline.below {
      branch.parts[i] == in_lineage(tree, lineages, held, lineage, at, at + 1)
    }
  }

  lineages = layers.lineages_of(tree)
  shared = tree.sum(member => member.footprint.shared)
  var held = held_from_each(tree)
  held[0] += shared
  parts = parts_of_each(tree, lineages, held)
  launchers = parts_of_each(tree, lineages, last_children(tree, lineages, held))
  instances = layers.instances_of(tree)
  paths = paths_of(tree, instances)
  branches = List.filled_by(tree.size, i => {
    below = parts[i].keys().sorted_by(lineage => lineage.id)
    Branch {
      top: Child { launcher: tree[tree[i].parent].process, instance: instances[i] },
      path: paths[i],
      outline: Outline { top: lineages[i], below },
      held: held[i],
      parts: below.map(lineage => parts[i][lineage]),
      launchers: below.map(lineage => launchers[i][lineage]),
    }
  })

  Measurement { budget, branches, shared, busy: layers.places_of(tree).map(place => place.lineage) }
}

fn held_from_each(tree: Tree) -> List<Size> {
  claim result.size == tree.size
  claim result[0] == tree.sum(member => private(member))
  claim every at, bytes in result { bytes == held_from(tree, at) }

  var held: List<Size> = tree.map(member => member.footprint.own + member.footprint.swapped)
  for i in reverse 1..tree.size {
    invariant held[..i].sum() == tree.sum(member => private(member))
    invariant every at, bytes in held {
      bytes == private(tree[at]) + in_children(tree, at, max(i, at + 1))
    }

    held[tree[i].parent] += held[i]
  }

  held
}

fn paths_of(tree: Tree, instances: [Instance]) -> List<List<Instance>> {
  var paths: List<List<Instance>> = [[]]
  for at in 1..tree.size { paths.push(paths[tree[at].parent] + [instances[at]]) }
  paths
}

// Has a 1 for each process that's its parent's last of that lineage to hold memory.
fn last_children(tree: Tree, lineages: [Lineage], held: [Size]) -> List<Size> {
  var marks = List<Size>.filled(tree.size, 0), seen = Set<(Size, Lineage)>()
  for at in reverse 1..tree.size {
    if held[at] == 0 or seen.has((tree[at].parent, lineages[at])) { continue }
    seen.add((tree[at].parent, lineages[at]))
    marks[at] = 1
  }

  marks
}

// For each process, the total of `amounts` in each lineage below it.
fn parts_of_each(tree: Tree, lineages: [Lineage], amounts: [Size]) -> List<Map<Lineage, Size>> {
  require lineages.size == tree.size and amounts.size == tree.size
  claim result.size == tree.size
  claim every at, found in result {
    every lineage, bytes in found {
      bytes == in_lineage(tree, lineages, amounts, lineage, at, at + 1)
    }
  }

  var parts = List.filled(tree.size, Map<Lineage, Size>())
  for i in reverse 1..tree.size {
    invariant every at, found in parts {
      every lineage: Lineage {
        (found.get(lineage) else 0)
          == in_lineage(tree, lineages, amounts, lineage, at, max(i, at + 1))
      }
    }

    var own = copy parts[i]
    if amounts[i] > 0 { own.get_or_insert(lineages[i], 0) += amounts[i] }
    add_to(edit parts[tree[i].parent], own)
  }

  parts
}

fn add_to(edit totals: Map<Lineage, Size>, more: Map<Lineage, Size>) {
  claim every lineage: Lineage {
    (totals.get(lineage) else 0) == ((old totals).get(lineage) else 0) + (more.get(lineage) else 0)
  }

  for lineage, bytes in more { totals.get_or_insert(lineage, 0) += bytes }
}

// The total of `amounts` for the processes of one lineage, under the children from `from` on.
spec fn in_lineage(
  tree: Tree,
  lineages: [Lineage],
  amounts: [Size],
  lineage: Lineage,
  at: Int,
  from: Int,
) -> Int {
  decreases tree.size - from

  if from < 1 or from >= tree.size { return 0 }
  later = in_lineage(tree, lineages, amounts, lineage, at, from + 1)
  if tree[from].parent != at { return later }
  own = if lineages.get(from) == lineage { amounts.get(from) else 0 } else { 0 }
  later + own + in_lineage(tree, lineages, amounts, lineage, from, from + 1)
}

spec fn private(member: Member) -> Int { member.footprint.own + member.footprint.swapped }

// What a process and all that's below it have to themselves.
spec fn held_from(tree: Tree, at: Int) -> Int {
  member = tree.get(at) else return 0
  private(member) + in_children(tree, at, at + 1)
}

// The same for its children, from position `from` on.
spec fn in_children(tree: Tree, at: Int, from: Int) -> Int {
  decreases tree.size - from

  if from < 1 or from >= tree.size { return 0 }
  later = in_children(tree, at, from + 1)
  if tree[from].parent == at {
    later + private(tree[from]) + in_children(tree, from, from + 1)
  } else {
    later
  }
}

// The most that a lineage's processes held, and the most that the rest of their branch did without
// them and their siblings. The second is kept because two peaks at different times don't subtract.
pub data Part { held: Size, without_siblings: Int, launchers: Size }

// The largest figures of the branches that have one outline. Those with other outlines are kept
// apart, so that programs that a script runs in turn aren't added together.
pub data Peak {
  held: Size,
  parts: List<Part>,
  with_shared: Size,  // all such branches at once, and the pages that the job shared at that time
}

pub spec fn Peak.covers(self, branch: Branch) -> Bool {
  min(@held, @with_shared) >= branch.held
    and @parts.size == branch.parts.size
    and every i, part in @parts {
      part.held >= branch.parts[i]
        and part.launchers >= branch.launchers[i]
        and part.without_siblings
          >= branch.held - under(branch, branch.outline.below[i].parent, branch.parts.size)
    }
}

// What those of a branch's first parts held whose parent has this id.
pub spec fn under(branch: Branch, parent: u64, end: Int) -> Int {
  decreases end

  if end <= 0 or end > branch.parts.size { return 0 }
  is_child = branch.outline.below[end - 1].parent == parent
  under(branch, parent, end - 1) + if is_child { branch.parts[end - 1] } else { 0 }
}

fn Peak.of(branch: Branch, with_shared: Size) -> Peak {
  require with_shared >= branch.held
  claim result.covers(branch) and result.held == branch.held

  below = branch.outline.below
  var by_parent = Map<u64, Int>()
  for i, lineage in below {
    invariant every parent: u64 { (by_parent.get(parent) else 0) == under(branch, parent, i) }

    by_parent.get_or_insert(lineage.parent, 0) += branch.parts[i]
  }

  parts = List.filled_by(below.size, i => {
    Part {
      held: branch.parts[i],
      without_siblings: branch.held - by_parent[below[i].parent],
      launchers: branch.launchers[i],
    }
  })

  Peak { held: branch.held, parts, with_shared }
}

// Workers that peaked at different times this run may peak together in the next.
fn Peak.raised_to(self, other: Peak) -> Peak {
  require other.parts.size == @parts.size
  claim result.held == max(@held, other.held)
  claim every branch: Branch {
    if @covers(branch) or other.covers(branch) { result.covers(branch) }
  }

  parts = List.filled_by(@parts.size, i => Part {
    held: max(@parts[i].held, other.parts[i].held),
    without_siblings: max(@parts[i].without_siblings, other.parts[i].without_siblings),
    launchers: max(@parts[i].launchers, other.parts[i].launchers),
  })

  Peak { held: max(@held, other.held), parts, with_shared: max(@with_shared, other.with_shared) }
}

// Tells apart the measurements that had different numbers of branches of some outline. `mix` adds
// up the ids of their branches' outlines.
pub data Census { job: Outline, mix: u64 }

// What was held side by side, in the measurements that had one census: the peak of the whole job,
// and the most that all of the branches of each outline held, by its id.
pub data Crowd { job: Peak, held: Map<u64, Size> }

fn Crowd.raise(edit self, other: Crowd) {
  @job = @job.raised_to(other.job)
  raise_each(edit @held, other.held)
}

// Where a peak was measured. Each process has its own, so that a helper's can be left out. The
// path loses the processes that can't be helpers, once they're forgotten.
pub data Source { path: List<Instance>, outline: Outline }

fn Source.with_only(self, suspects: Suspects) -> Source {
  Source { ..self, path: @path.filter(instance => suspects.may_be_helper(instance.process)) }
}

// The smallest budget and the largest holdings of some measurements.
pub type Holdings {
  pub readonly budget: Size,
  pub readonly shared: Size,
  pub readonly peaks: Map<Source, Peak>,
  pub readonly children: Map<Child, Size>,  // the most that each process's branch held
  pub readonly crowds: Map<Census, Crowd>,
  pub readonly branches: ProofOnly<List<Branch>>,  // of all the measurements
  pub readonly forgotten: ProofOnly<List<ProcessId>> = proof_only([]),
}
  // No branch is understated, and each peak's total is one that was measured.
  claim every branch in @branches { has_peak_for(@peaks, branch) }
  claim every source, peak in @peaks { was_measured(source, peak.held, @branches, @forgotten) }

pub spec fn has_peak_for(peaks: Map<Source, Peak>, branch: Branch) -> Bool {
  any source, peak in peaks { source.stands_for(branch) and peak.covers(branch) }
}

pub spec fn Source.stands_for(self, branch: Branch) -> Bool {
  @outline == branch.outline and every instance in @path { branch.path.has(instance) }
}

pub spec fn was_measured(
  source: Source,
  held: Int,
  branches: [Branch],
  forgotten: [ProcessId],
) -> Bool {
  any branch in branches {
    branch.outline == source.outline and branch.held == held and every instance in branch.path {
      source.path.has(instance) or forgotten.has(instance.process)
    }
  }
}

pub fn Holdings.of(measured: Measurement) -> Holdings {
  claim result.budget == measured.budget and result.branches == measured.branches

  var with_shared = Map<Outline, Size>(), children = Map<Child, Size>(), held = Map<u64, Size>()
  var mix: u64 = 0
  for branch in measured.branches {
    id = branch.outline.id()
    mix +%= id
    held.get_or_insert(id, 0) += branch.held
    with_shared.get_or_insert(branch.outline, measured.shared) += branch.held
    children.get_or_insert(branch.top, 0) += branch.held
  }

  var peaks = Map<Source, Peak>()
  for i, branch in measured.branches {
    invariant every done in measured.branches[..i] { has_peak_for(peaks, done) }
    invariant every key, own in peaks { was_measured(key, own.held, measured.branches, []) }

    source = Source { path: branch.path, outline: branch.outline }
    raise(edit peaks, source, Peak.of(branch, with_shared[branch.outline]))
  }

  job = measured.branches[0]
  crowd = Crowd { job: Peak.of(job, job.held), held }
  Holdings {
    budget: measured.budget,
    shared: measured.shared,
    peaks,
    children,
    crowds: Map.of_pairs([(Census { job: job.outline, mix }, crowd)]),
    branches: proof_only(measured.branches),
  }
}

pub fn Holdings.add(edit self, other: Holdings) {
  claim @budget == min(old @budget, other.budget) and @branches == old @branches + other.branches

  @budget = min(@budget, other.budget)
  @shared = max(@shared, other.shared)
  for source, peak in other.peaks {
    invariant every branch in old @branches { has_peak_for(@peaks, branch) }
    invariant every key, done in other.peaks { _rest.has(key) or is_raised(@peaks, key, done) }
    invariant every key, own in @peaks {
      was_measured(key, own.held, old @branches + other.branches, old @forgotten + other.forgotten)
    }

    raise(edit @peaks, source, peak)
  }

  raise_each(edit @children, other.children)
  for census, crowd in other.crowds {
    if edit @crowds.get(census) is some(own) { own.raise(crowd) } else { @crowds[census] = crowd }
  }

  @branches = proof_only(@branches + other.branches)
  @forgotten = proof_only(@forgotten + other.forgotten)
}

pub fn Holdings.keep_only(edit self, suspects: Suspects) {
  claim @budget == old @budget and @branches == old @branches

  @forgotten =
    proof_only(@forgotten + @processes().filter(process => not suspects.may_be_helper(process)))
  prove every source, _ in @peaks {
    every instance in source.path {
      source.with_only(suspects).path.has(instance) or @forgotten.has(instance.process)
    }
  }

  prove every source, peak in @peaks {
    was_measured(source.with_only(suspects), peak.held, @branches, @forgotten)
  }

  var peaks = Map<Source, Peak>()
  for source, peak in @peaks {
    invariant every key, done in @peaks {
      _rest.has(key) or is_raised(peaks, key.with_only(suspects), done)
    }

    invariant every key, own in peaks { was_measured(key, own.held, @branches, @forgotten) }

    raise(edit peaks, source.with_only(suspects), peak)
  }

  prove every branch in @branches { has_peak_for(peaks, branch) } by {
    prove any source, peak in @peaks {
      source.with_only(suspects).stands_for(branch)
        and peak.covers(branch)
        and is_raised(peaks, source.with_only(suspects), peak)
    }
  }

  @peaks = peaks
  @children.retain((child, _) => suspects.may_be_helper(child.instance.process))
}

// Those that it can still tell apart.
spec fn Holdings.processes(self) -> [ProcessId] {
  @peaks.keys().flat_map(source => source.path.map(instance => instance.process))
    + @children.keys().map(child => child.instance.process)
}

// Whether the peak with this key covers all that `peak` does.
spec fn is_raised(peaks: Map<Source, Peak>, key: Source, peak: Peak) -> Bool {
  peaks.get(key) is some(own) and every branch: Branch {
    if peak.covers(branch) { own.covers(branch) }
  }
}

pub fn raise<K: Key + Copy + Owned>(edit peaks: Map<K, Peak>, key: K, peak: Peak) {
  peaks[key] = if peaks.get(key) is some(own) { own.raised_to(peak) } else { peak }
}

fn raise_each<K: Key + Copy + Owned>(edit sizes: Map<K, Size>, others: Map<K, Size>) {
  for key, size in others { sizes[key] = max(sizes.get(key) else 0, size) }
}

// For each lineage, how many more samples found it busy than idle. Each comes after its parent.
pub type Habits { pub readonly busy_lead: Map<Lineage, Int> }

pub fn Habits.of(measured: Measurement) -> Habits {
  var busy_lead = Map.of(measured.branches, branch => (branch.outline.top, -1))
  for lineage in measured.busy { busy_lead[lineage] = 1 }
  Habits { busy_lead }
}

pub fn Habits.add(edit self, other: Habits) {
  for lineage, lead in other.busy_lead { @busy_lead.get_or_insert(lineage, 0) += lead }
}
