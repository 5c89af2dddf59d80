// Keeps the most that each part of a job was measured to hold.
//
// A stage's layers aren't known until it ends, and one sample may not show them: a script that's
// still loading looks like a worker, and the last one left isn't in a layer at all. So a
// measurement isn't split into layers here. It's kept in a form that sizing.stet can split later,
// and in which any process can still turn out to be a helper.
import fnv
import ./layers { Instance, Lineage, Member, ProcessId, Tree }
import ./suspects { Suspects }

// The programs in a branch of the job: its top process, and those below it that hold memory.
// `id` is a hash of them.
pub data Outline { top: Lineage, below: List<Lineage>, id: u64 }

fn Outline.of(top: Lineage, below: [Lineage]) -> Outline {
  claim result.top == top and result.below == below

  var id = top.id
  for lineage in below { id = fnv.hash_64(lineage.id.le_bytes(), id) }
  Outline { top, below, id }
}

pub data Child { launcher: ProcessId, instance: Instance }

// A process and all that's below it. `path` leads from the top of the job to that process. `held`
// is the bytes that they have to themselves. For each lineage in `outline.below`, `parts` has the
// same figure added up over its processes, and `launchers` has how many parents those have.
// `elsewhere` is what's left of the part without the children of the parent that had most.
pub data Branch {
  top: Child,
  path: List<Instance>,
  outline: Outline,
  held: Size,
  parts: List<Size>,
  launchers: List<Size>,
  elsewhere: List<Size>,
}
  where parts.size == outline.below.size
    and launchers.size == parts.size
    and elsewhere.size == parts.size

// `budget` is the bytes that the job may hold. There's a branch for each member of the tree. The
// first is the whole job's, and has the shared pages too.
pub type Measurement {
  pub readonly budget: Size,
  pub readonly branches: List<Branch>,
  pub readonly shared: Size,
  pub readonly busy: List<Lineage>,
  pub readonly workings: ProofOnly<Workings>,
}
  claim are_linked(@branches, @workings)
  claim every at, branch in @branches { has_its_parts(branch, at, @workings) }
  claim marks_each_launcher(@workings)

// What the branches were worked out from. Each list has an item for each member of the tree.
pub data Workings { tree: Tree, lineages: List<Lineage>, held: List<Size>, marks: List<Size> }
  where lineages.size == tree.size and held.size == tree.size and marks.size == tree.size

pub spec fn are_linked(branches: [Branch], from: Workings) -> Bool {
  branches.size == from.tree.size
    and branches[0].path.is_empty()
    and from.lineages[0] == layers.whole_job
    and (every at, branch in branches {
      branch.held == from.held[at]
        and branch.outline.top == from.lineages[at]
        and branch.top.instance.lineage == from.lineages[at]
    })
    and every at in 1..branches.size {
      parent = from.tree[at].parent
      branches[at].path == branches[parent].path + [branches[at].top.instance]
        and branches[at].top.launcher == from.tree[parent].process
        and from.lineages[at].parent == from.lineages[parent].id
        and from.lineages[at].depth > 0
    }
}

pub spec fn has_its_parts(branch: Branch, at: Int, from: Workings) -> Bool {
  every i, lineage in branch.outline.below {
    not branch.outline.below[..i].has(lineage)
      and branch.parts[i] == in_lineage(from.tree, from.lineages, from.held, lineage, at, at + 1)
      and branch.launchers[i]
        == in_lineage(from.tree, from.lineages, from.marks, lineage, at, at + 1)
  }
}

pub spec fn marks_each_launcher(from: Workings) -> Bool {
  every at in 1..from.tree.size {
    from.held[at] == 0
      or has_mark(from.tree, from.lineages, from.marks, from.lineages[at], from.tree[at].parent, 1)
  }
}

// Whether a process has a marked child of this lineage, from position `from` on.
pub spec fn has_mark(
  tree: Tree,
  lineages: [Lineage],
  marks: [Size],
  lineage: Lineage,
  at: Int,
  from: Int,
) -> Bool {
  any child in max(from, 1)..tree.size {
    tree[child].parent == at and lineages.get(child) == lineage and (marks.get(child) else 0) > 0
  }
}

pub fn Measurement.of(tree: Tree, budget: Size) -> Measurement {
  claim result.budget == budget and result.branches.size == tree.size
  claim result.shared == tree.sum(member => member.footprint.shared)

  // Nothing that a process held is lost or counted twice.
  claim result.branches[0].held == tree.sum(member => private(member)) + result.shared
  claim every at in 1..tree.size { result.branches[at].held == held_from(tree, at) }
  claim result.workings.tree == tree and result.workings.lineages == layers.lineages_of(tree)

  lineages = layers.lineages_of(tree)
  shared = tree.sum(member => member.footprint.shared)
  var held = held_from_each(tree)
  held[0] += shared
  parts = parts_of_each(tree, lineages, held)
  marks = last_children(tree, lineages, held)
  launchers = parts_of_each(tree, lineages, marks)
  largest = largest_pools(tree, lineages, held)
  instances = layers.instances_of(tree)
  paths = paths_of(tree, instances)
  branches = List.filled_by(tree.size, i => {
    below = lineages_in(parts[i])
    Branch {
      top: Child { launcher: tree[tree[i].parent].process, instance: instances[i] },
      path: paths[i],
      outline: Outline.of(lineages[i], below),
      held: held[i],
      parts: below.map(lineage => parts[i][lineage]),
      launchers: below.map(lineage => launchers[i][lineage]),
      elsewhere: below.map(lineage => parts[i][lineage] - largest[i][lineage]),
    }
  })

  busy = layers.places_of(tree).map(place => place.lineage)
  Measurement {
    budget,
    branches,
    shared,
    busy,
    workings: proof_only(Workings { tree, lineages, held, marks }),
  }
}

fn lineages_in(parts: Map<Lineage, Size>) -> List<Lineage> {
  claim every i, lineage in result { parts.has(lineage) and not result[..i].has(lineage) }

  parts.keys().sorted_by(lineage => lineage.id)
}

fn held_from_each(tree: Tree) -> List<Size> {
  claim result.size == tree.size
  claim result[0] == tree.sum(member => private(member))
  claim every at, bytes in result { bytes == held_from(tree, at) }

  var held: List<Size> = tree.map(member => member.footprint.charged + member.footprint.swapped)
  for i in reverse 1..tree.size {
    invariant held[..i].sum() == tree.sum(member => private(member))
    invariant every at, bytes in held {
      bytes == private(tree[at]) + in_children(tree, at, max(i, at + 1))
    }

    held[tree[i].parent] += held[i]
  }

  held
}

fn paths_of(tree: Tree, instances: [Instance]) -> List<List<Instance>> {
  require instances.size == tree.size
  claim result.size == tree.size and result[0].is_empty()
  claim every at in 1..tree.size { result[at] == result[tree[at].parent] + [instances[at]] }

  var paths: List<List<Instance>> = [[]]
  for at in 1..tree.size { paths.push(paths[tree[at].parent] + [instances[at]]) }
  paths
}

// Has a 1 for each process that's its parent's last of that lineage to hold memory.
fn last_children(tree: Tree, lineages: [Lineage], held: [Size]) -> List<Size> {
  require lineages.size == tree.size and held.size == tree.size
  claim result.size == tree.size
  claim every at in 1..tree.size {
    held[at] == 0 or has_mark(tree, lineages, result, lineages[at], tree[at].parent, 1)
  }

  var marks = List<Size>.filled(tree.size, 0), seen = Set<(Size, Lineage)>()
  for at in reverse 1..tree.size {
    invariant every key in seen { has_mark(tree, lineages, marks, key.1, key.0, 1) }

    if held[at] == 0 or seen.has((tree[at].parent, lineages[at])) { continue }
    seen.add((tree[at].parent, lineages[at]))
    marks[at] = 1
  }

  marks
}

// For each process, the total of `amounts` in each lineage below it.
fn parts_of_each(tree: Tree, lineages: [Lineage], amounts: [Size]) -> List<Map<Lineage, Size>> {
  require lineages.size == tree.size and amounts.size == tree.size
  claim result.size == tree.size
  claim every at, found in result {
    every lineage, bytes in found {
      bytes == in_lineage(tree, lineages, amounts, lineage, at, at + 1)
    }
  }

  var parts = List.filled(tree.size, Map<Lineage, Size>())
  for i in reverse 1..tree.size {
    invariant every at, found in parts {
      every lineage: Lineage {
        (found.get(lineage) else 0)
          == in_lineage(tree, lineages, amounts, lineage, at, max(i, at + 1))
      }
    }

    var own = copy parts[i]
    if amounts[i] > 0 { own.get_or_insert(lineages[i], 0) += amounts[i] }
    add_to(edit parts[tree[i].parent], own)
  }

  parts
}

// For each process and each lineage below it, the most that one parent's children held.
fn largest_pools(tree: Tree, lineages: [Lineage], held: [Size]) -> List<Map<Lineage, Size>> {
  require lineages.size == tree.size and held.size == tree.size
  claim result.size == tree.size

  var largest = List.filled(tree.size, Map<Lineage, Size>())
  for i in reverse 1..tree.size {
    below = largest[i]
    edit above = largest[tree[i].parent]
    if held[i] > 0 { above.get_or_insert(lineages[i], 0) += held[i] }
    raise_each(edit above, below)
  }

  largest
}

fn add_to(edit totals: Map<Lineage, Size>, more: Map<Lineage, Size>) {
  claim every lineage: Lineage {
    (totals.get(lineage) else 0) == ((old totals).get(lineage) else 0) + (more.get(lineage) else 0)
  }

  for lineage, bytes in more { totals.get_or_insert(lineage, 0) += bytes }
}

// The total of `amounts` for the processes of one lineage, under the children from `from` on.
pub spec fn in_lineage(
  tree: Tree,
  lineages: [Lineage],
  amounts: [Size],
  lineage: Lineage,
  at: Int,
  from: Int,
) -> Int {
  decreases tree.size - from

  if from < 1 or from >= tree.size { return 0 }
  later = in_lineage(tree, lineages, amounts, lineage, at, from + 1)
  if tree[from].parent != at { return later }
  own = if lineages.get(from) == lineage { amounts.get(from) else 0 } else { 0 }
  later + own + in_lineage(tree, lineages, amounts, lineage, from, from + 1)
}

spec fn private(member: Member) -> Int { member.footprint.charged + member.footprint.swapped }

// What a process and all that's below it have to themselves.
spec fn held_from(tree: Tree, at: Int) -> Int {
  member = tree.get(at) else return 0
  private(member) + in_children(tree, at, at + 1)
}

// The same for its children, from position `from` on.
spec fn in_children(tree: Tree, at: Int, from: Int) -> Int {
  decreases tree.size - from

  if from < 1 or from >= tree.size { return 0 }
  later = in_children(tree, at, from + 1)
  if tree[from].parent == at {
    later + private(tree[from]) + in_children(tree, from, from + 1)
  } else {
    later
  }
}

// The most that a lineage's processes held, and the most that the rest of their branch did without
// them and their siblings. The second is kept because two peaks at different times don't subtract.
pub data Part { held: Size, without_siblings: Int, launchers: Size, elsewhere: Size }

// The largest figures of the branches that have one outline. Those with other outlines are kept
// apart, so that programs that a script runs in turn aren't added together.
pub data Peak {
  held: Size,
  parts: List<Part>,
  with_shared: Size,  // all such branches at once, and the pages that the job shared at that time
}

pub spec fn Peak.covers(self, branch: Branch) -> Bool {
  min(@held, @with_shared) >= branch.held
    and @parts.size == branch.parts.size
    and every i, part in @parts {
      part.held >= branch.parts[i]
        and part.launchers >= branch.launchers[i]
        and part.without_siblings
          >= branch.held - under(branch, branch.outline.below[i].parent, branch.parts.size)
    }
}

// What those of a branch's first parts held whose parent has this id.
pub spec fn under(branch: Branch, parent: u64, end: Int) -> Int {
  decreases end

  if end <= 0 or end > branch.parts.size { return 0 }
  is_child = branch.outline.below[end - 1].parent == parent
  under(branch, parent, end - 1) + if is_child { branch.parts[end - 1] } else { 0 }
}

fn Peak.of(branch: Branch, with_shared: Size) -> Peak {
  require with_shared >= branch.held
  claim result.covers(branch) and result.held == branch.held

  below = branch.outline.below
  var by_parent = Map<u64, Int>()
  for i, lineage in below {
    invariant every parent: u64 { (by_parent.get(parent) else 0) == under(branch, parent, i) }

    by_parent.get_or_insert(lineage.parent, 0) += branch.parts[i]
  }

  parts = List.filled_by(below.size, i => {
    Part {
      held: branch.parts[i],
      without_siblings: branch.held - by_parent[below[i].parent],
      launchers: branch.launchers[i],
      elsewhere: branch.elsewhere[i],
    }
  })

  Peak { held: branch.held, parts, with_shared }
}

// Workers that peaked at different times this run may peak together in the next.
fn Peak.raised_to(self, other: Peak) -> Peak {
  require other.parts.size == @parts.size
  claim result.held == max(@held, other.held)
  claim every branch: Branch {
    if @covers(branch) or other.covers(branch) { result.covers(branch) }
  }

  parts = List.filled_by(@parts.size, i => Part {
    held: max(@parts[i].held, other.parts[i].held),
    without_siblings: max(@parts[i].without_siblings, other.parts[i].without_siblings),
    launchers: max(@parts[i].launchers, other.parts[i].launchers),
    elsewhere: max(@parts[i].elsewhere, other.parts[i].elsewhere),
  })

  Peak { held: max(@held, other.held), parts, with_shared: max(@with_shared, other.with_shared) }
}

// Measurements with the same census found the same outlines, and about as many shared pages. So one
// script's data isn't in both the shared pages of one and the branches of another.
pub data Census { job: Outline, outlines: List<u64>, shared_mebibytes: Size }

// What was held side by side, in the measurements that had one census: the peak of the whole job,
// and the most that all of the branches of each outline held, by its id.
pub data Crowd { job: Peak, held: Map<u64, Size> }

pub spec fn Crowd.covers(self, measured: Measurement) -> Bool {
  @job.covers(measured.branches[0])
    and every id: u64 { in_outline(measured.branches, id) <= (@held.get(id) else 0) }
}

pub spec fn in_outline(branches: [Branch], id: u64) -> Int {
  branches.sum(branch => if branch.outline.id == id { branch.held } else { 0 })
}

pub spec fn in_child(branches: [Branch], child: Child) -> Int {
  branches.sum(branch => if branch.top == child { branch.held } else { 0 })
}

fn Crowd.raise(edit self, other: Crowd) {
  claim every measured: Measurement {
    if (old self).covers(measured) or other.covers(measured) { @covers(measured) }
  }

  @job = @job.raised_to(other.job)
  raise_each(edit @held, other.held)
}

// Where a peak was measured. Each process has its own, so that a helper's can be left out. The
// path loses the processes that can't be helpers, once they're forgotten.
pub data Source { path: List<Instance>, outline: Outline }

fn Source.with_only(self, suspects: Suspects) -> Source {
  Source { ..self, path: @path.filter(instance => suspects.may_be_helper(instance.process)) }
}

// The smallest budget and the largest holdings of some measurements.
pub type Holdings {
  pub readonly budget: Size,
  pub readonly shared: Size,
  pub readonly peaks: Map<Source, Peak>,
  pub readonly children: Map<Child, Size>,  // the most that each process's branch held
  pub readonly crowds: Map<Census, Crowd>,
  pub readonly measurements: ProofOnly<List<Measurement>>,
  pub readonly branches: ProofOnly<List<Branch>>,  // of all the measurements
  pub readonly forgotten: ProofOnly<List<ProcessId>> = proof_only([]),
}
  // No branch is understated, and each peak's total is one that was measured.
  claim every branch in @branches { has_peak_for(@peaks, branch) }
  claim every source, peak in @peaks { was_measured(source, peak.held, @branches, @forgotten) }
  claim every measured in @measurements {
    every branch in measured.branches { @branches.has(branch) }
  }
  claim every measured in @measurements {
    every child: Child {
      @forgotten.has(child.instance.process)
        or in_child(measured.branches, child) <= (@children.get(child) else 0)
    }
  }
  claim every measured in @measurements { has_crowd_for(@crowds, measured) }

pub spec fn has_crowd_for(crowds: Map<Census, Crowd>, measured: Measurement) -> Bool {
  any census, crowd in crowds {
    census.job == measured.branches[0].outline and crowd.covers(measured)
  }
}

pub spec fn has_peak_for(peaks: Map<Source, Peak>, branch: Branch) -> Bool {
  any source, peak in peaks { source.stands_for(branch) and peak.covers(branch) }
}

pub spec fn Source.stands_for(self, branch: Branch) -> Bool {
  @outline == branch.outline and every instance in @path { branch.path.has(instance) }
}

pub spec fn was_measured(
  source: Source,
  held: Int,
  branches: [Branch],
  forgotten: [ProcessId],
) -> Bool {
  any branch in branches {
    branch.outline == source.outline and branch.held == held and every instance in branch.path {
      source.path.has(instance) or forgotten.has(instance.process)
    }
  }
}

pub fn Holdings.of(measured: Measurement) -> Holdings {
  claim result.budget == measured.budget and result.branches == measured.branches
  claim result.measurements == [measured]

  var with_shared = Map<Outline, Size>(), children = Map<Child, Size>(), held = Map<u64, Size>()
  for i, branch in measured.branches {
    invariant every id: u64 {
      (held.get(id) else 0) == in_outline(measured.branches[..i], id)
    }

    invariant every child: Child {
      (children.get(child) else 0) == in_child(measured.branches[..i], child)
    }

    held.get_or_insert(branch.outline.id, 0) += branch.held
    with_shared.get_or_insert(branch.outline, measured.shared) += branch.held
    children.get_or_insert(branch.top, 0) += branch.held
  }

  var peaks = Map<Source, Peak>()
  for i, branch in measured.branches {
    invariant every done in measured.branches[..i] { has_peak_for(peaks, done) }
    invariant every key, own in peaks { was_measured(key, own.held, measured.branches, []) }

    source = Source { path: branch.path, outline: branch.outline }
    raise(edit peaks, source, Peak.of(branch, with_shared[branch.outline]))
  }

  job = measured.branches[0]
  census = Census {
    job: job.outline,
    outlines: held.keys().sorted(),
    shared_mebibytes: measured.shared >> 20,
  }

  crowd = Crowd { job: Peak.of(job, job.held), held }
  Holdings {
    budget: measured.budget,
    shared: measured.shared,
    peaks,
    children,
    crowds: Map.of_pairs([(census, crowd)]),
    measurements: proof_only([measured]),
    branches: proof_only(measured.branches),
  }
}

pub fn Holdings.add(edit self, other: Holdings) {
  claim @budget == min(old @budget, other.budget) and @branches == old @branches + other.branches
  claim @measurements == old @measurements + other.measurements

  @budget = min(@budget, other.budget)
  @shared = max(@shared, other.shared)
  for source, peak in other.peaks {
    invariant every branch in old @branches { has_peak_for(@peaks, branch) }
    invariant every key, done in other.peaks { _rest.has(key) or is_raised(@peaks, key, done) }
    invariant every key, own in @peaks {
      was_measured(key, own.held, old @branches + other.branches, old @forgotten + other.forgotten)
    }

    raise(edit @peaks, source, peak)
  }

  raise_each(edit @children, other.children)
  for census, crowd in other.crowds {
    invariant every measured in old @measurements { has_crowd_for(@crowds, measured) }
    invariant every key, done in other.crowds {
      _rest.has(key)
        or (@crowds.get(key) is some(own) and every measured: Measurement {
          if done.covers(measured) { own.covers(measured) }
        })
    }

    if edit @crowds.get(census) is some(own) { own.raise(crowd) } else { @crowds[census] = crowd }
  }

  @measurements = proof_only(@measurements + other.measurements)
  @branches = proof_only(@branches + other.branches)
  @forgotten = proof_only(@forgotten + other.forgotten)
}

pub fn Holdings.keep_only(edit self, suspects: Suspects) {
  claim @budget == old @budget and @branches == old @branches
  claim @measurements == old @measurements

  @forgotten =
    proof_only(@forgotten + @processes().filter(process => not suspects.may_be_helper(process)))
  prove every source, _ in @peaks {
    every instance in source.path {
      source.with_only(suspects).path.has(instance) or @forgotten.has(instance.process)
    }
  }

  prove every source, peak in @peaks {
    was_measured(source.with_only(suspects), peak.held, @branches, @forgotten)
  }

  var peaks = Map<Source, Peak>()
  for source, peak in @peaks {
    invariant every key, done in @peaks {
      _rest.has(key) or is_raised(peaks, key.with_only(suspects), done)
    }

    invariant every key, own in peaks { was_measured(key, own.held, @branches, @forgotten) }

    raise(edit peaks, source.with_only(suspects), peak)
  }

  prove every branch in @branches { has_peak_for(peaks, branch) } by {
    prove any source, peak in @peaks {
      source.with_only(suspects).stands_for(branch)
        and peak.covers(branch)
        and is_raised(peaks, source.with_only(suspects), peak)
    }
  }

  @peaks = peaks
  @children.retain((child, _) => suspects.may_be_helper(child.instance.process))
}

// Those that it can still tell apart.
spec fn Holdings.processes(self) -> [ProcessId] {
  @peaks.keys().flat_map(source => source.path.map(instance => instance.process))
    + @children.keys().map(child => child.instance.process)
}

// Whether the peak with this key covers all that `peak` does.
spec fn is_raised(peaks: Map<Source, Peak>, key: Source, peak: Peak) -> Bool {
  peaks.get(key) is some(own) and every branch: Branch {
    if peak.covers(branch) { own.covers(branch) }
  }
}

pub fn raise<K: Key + Copy + Owned>(edit peaks: Map<K, Peak>, key: K, peak: Peak) {
  peaks[key] = if peaks.get(key) is some(own) { own.raised_to(peak) } else { peak }
}

fn raise_each<K: Key + Copy + Owned>(edit sizes: Map<K, Size>, others: Map<K, Size>) {
  claim every key: K {
    (sizes.get(key) else 0) == max((old sizes).get(key) else 0, others.get(key) else 0)
  }

  for key, size in others { sizes[key] = max(sizes.get(key) else 0, size) }
}

// For each lineage, how many more samples found it busy than idle. Each comes after its parent.
pub type Habits { pub readonly busy_lead: Map<Lineage, Int> }

pub fn Habits.of(measured: Measurement) -> Habits {
  var busy_lead = Map.of(measured.branches, branch => (branch.outline.top, -1))
  for lineage in measured.busy { busy_lead[lineage] = 1 }
  Habits { busy_lead }
}

pub fn Habits.add(edit self, other: Habits) {
  for lineage, lead in other.busy_lead { @busy_lead.get_or_insert(lineage, 0) += lead }
}
