// Why the count leaves nothing out. Each member's size covers it apart from the next layer's
// members, and each of those is counted in its turn.
part of sizing

// What the members at a level held, under a process's children from position `from` on. Lineages in
// `skipped` are left out.
spec fn Layout.members_below(
  self,
  measured: Measurement,
  level: Int,
  skipped: [Lineage],
  at: Int,
  from: Int,
) -> Int {
  decreases measured.branches.size - from
  claim result >= 0

  if from < 1 or from >= measured.branches.size { return 0 }
  later = @members_below(measured, level, skipped, at, from + 1)
  if measured.workings.tree[from].parent != at { return later }
  branch = measured.branches[from]
  counts = @is_at(branch.outline.top, level)
    and not @is_helper(branch.top.instance)
    and not skipped.has(branch.outline.top)
  later
    + @members_below(measured, level, skipped, from, from + 1)
    + if counts { branch.held } else { 0 }
}

// The same for the helpers of one lineage.
spec fn Layout.helpers_below(
  self,
  measured: Measurement,
  lineage: Lineage,
  at: Int,
  from: Int,
) -> Int {
  decreases measured.branches.size - from

  if from < 1 or from >= measured.branches.size { return 0 }
  later = @helpers_below(measured, lineage, at, from + 1)
  if measured.workings.tree[from].parent != at { return later }
  later
    + @helpers_below(measured, lineage, from, from + 1)
    + @as_helper(measured.branches[from], lineage)
}

// The same for just the children themselves.
spec fn Layout.own_helpers(
  self,
  measured: Measurement,
  lineage: Lineage,
  at: Int,
  from: Int,
) -> Int {
  decreases measured.branches.size - from

  if from < 1 or from >= measured.branches.size { return 0 }
  later = @own_helpers(measured, lineage, at, from + 1)
  if measured.workings.tree[from].parent != at { return later }
  later + @as_helper(measured.branches[from], lineage)
}

spec fn Layout.as_helper(self, branch: Branch, lineage: Lineage) -> Int {
  if branch.outline.top == lineage and @is_helper(branch.top.instance) { branch.held } else { 0 }
}

spec fn Layout.is_helper_of(self, child: Child, launcher: ProcessId, lineage: Lineage) -> Bool {
  child.launcher == launcher and child.instance.lineage == lineage and @is_helper(child.instance)
}

spec fn Layout.in_helpers_of(
  self,
  branches: [Branch],
  launcher: ProcessId,
  lineage: Lineage,
) -> Int {
  branches.sum(branch => if @is_helper_of(branch.top, launcher, lineage) { branch.held } else { 0 })
}

// Whether no launcher's helpers held more in a lineage than `helpers` says.
spec fn Layout.bounds_helpers(self, measured: Measurement, helpers: Map<Lineage, Size>) -> Bool {
  every launcher: ProcessId {
    every lineage: Lineage {
      @in_helpers_of(measured.branches, launcher, lineage) <= (helpers.get(lineage) else 0)
    }
  }
}

spec fn Layout.in_entries_of(
  self,
  entries: [MapEntry<Child, Size>],
  launcher: ProcessId,
  lineage: Lineage,
) -> Int {
  entries.sum(entry => if @is_helper_of(entry.key, launcher, lineage) { entry.value } else { 0 })
}

proof fn children_cover(
  layout: Layout,
  branches: [Branch],
  children: Map<Child, Size>,
  launcher: ProcessId,
  lineage: Lineage,
) {
  require every child: Child {
    if layout.is_helper(child.instance) {
      in_child(branches, child) <= (children.get(child) else 0)
    }
  }

  claim layout.in_helpers_of(branches, launcher, lineage)
    <= layout.in_entries_of(children.entry_list(), launcher, lineage)

  entries = children.entry_list().filter(entry => layout.is_helper_of(entry.key, launcher, lineage))
  sum_by_rows_or_columns(
    branches,
    entries,
    (branch, entry) => if branch.top == entry.key { Int(branch.held) } else { 0 },
    branch => entries.sum(entry => if branch.top == entry.key { Int(branch.held) } else { 0 }),
    entry => in_child(branches, entry.key),
  )
  prove every branch in branches {
    (if layout.is_helper_of(branch.top, launcher, lineage) { Int(branch.held) } else { 0 })
      <= entries.sum(entry => if branch.top == entry.key { Int(branch.held) } else { 0 })
  } by {
    prove branch.held <= in_child(branches, branch.top)
  }

  sum_le(
    branches,
    branch => if layout.is_helper_of(branch.top, launcher, lineage) { Int(branch.held) } else { 0 },
    branch => entries.sum(entry => if branch.top == entry.key { Int(branch.held) } else { 0 }),
  )
}

proof fn own_helpers_are_its(
  layout: Layout,
  measured: Measurement,
  lineage: Lineage,
  at: Int,
  from: Int,
) {
  require 0 <= at < measured.branches.size and 1 <= from <= measured.branches.size
  decreases measured.branches.size - from
  claim layout.own_helpers(measured, lineage, at, from)
    <= layout.in_helpers_of(measured.branches[from..], measured.workings.tree[at].process, lineage)
  claim layout.own_helpers(measured, lineage, at, from) == 0
    or has_mark(
      measured.workings.tree,
      measured.workings.lineages,
      measured.workings.marks,
      lineage,
      at,
      1,
    )

  if from < measured.branches.size { own_helpers_are_its(layout, measured, lineage, at, from + 1) }
}

// Each launcher is marked, and none has more than `most` in helpers.
proof fn helpers_go_by_launchers(
  layout: Layout,
  measured: Measurement,
  lineage: Lineage,
  most: Int,
  at: Int,
  from: Int,
) {
  require most >= 0 and 0 <= at < from <= measured.branches.size
  require every launcher: ProcessId {
    layout.in_helpers_of(measured.branches, launcher, lineage) <= most
  }

  decreases measured.branches.size - from
  claim {
    Workings { tree, lineages, marks, .. } = measured.workings
    own = if has_mark(tree, lineages, marks, lineage, at, from) { most } else { 0 }
    layout.helpers_below(measured, lineage, at, from)
        - layout.own_helpers(measured, lineage, at, from)
        + own
      <= most * in_lineage(tree, lineages, marks, lineage, at, from)
  }

  if from < measured.branches.size {
    helpers_go_by_launchers(layout, measured, lineage, most, at, from + 1)
    helpers_go_by_launchers(layout, measured, lineage, most, from, from + 1)
    own_helpers_fit(layout, measured, lineage, most, from)
  }
}

proof fn own_helpers_fit(
  layout: Layout,
  measured: Measurement,
  lineage: Lineage,
  most: Int,
  at: Int,
) {
  require 0 <= at < measured.branches.size
  require layout.in_helpers_of(measured.branches, measured.workings.tree[at].process, lineage)
    <= most
  claim {
    Workings { tree, lineages, marks, .. } = measured.workings
    layout.own_helpers(measured, lineage, at, at + 1)
      <= if has_mark(tree, lineages, marks, lineage, at, at + 1) { most } else { 0 }
  }

  own_helpers_are_its(layout, measured, lineage, at, at + 1)
}

// A lineage's processes are each a member or a helper.
proof fn one_more_lineage(
  layout: Layout,
  measured: Measurement,
  level: Int,
  skipped: [Lineage],
  lineage: Lineage,
  at: Int,
  from: Int,
) {
  require not skipped.has(lineage) and from >= 1
  decreases measured.branches.size - from
  claim layout.members_below(measured, level, skipped + [lineage], at, from)
    <= layout.members_below(measured, level, skipped, at, from)
  claim if layout.is_at(lineage, level) {
    Workings { tree, lineages, held, .. } = measured.workings
    layout.members_below(measured, level, skipped, at, from)
        + layout.helpers_below(measured, lineage, at, from)
      == layout.members_below(measured, level, skipped + [lineage], at, from)
        + in_lineage(tree, lineages, held, lineage, at, from)
  }

  if from < measured.branches.size {
    one_more_lineage(layout, measured, level, skipped, lineage, at, from + 1)
    one_more_lineage(layout, measured, level, skipped, lineage, from, from + 1)
  }
}

// What a branch's size leaves out was all held by members below it.
proof fn only_members_are_left_out(
  layout: Layout,
  measured: Measurement,
  helpers: Map<Lineage, Size>,
  level: Int,
  at: Int,
  end: Int,
) {
  require layout.bounds_helpers(measured, helpers)
  require 0 <= at < measured.branches.size and 0 <= end <= measured.branches[at].parts.size
  decreases end
  claim layout.in_members(measured.branches[at], level, helpers, end) + layout.members_below(
    measured,
    level,
    measured.branches[at].outline.below[..end],
    at,
    at + 1,
  ) <= layout.members_below(measured, level, [], at, at + 1)

  if end > 0 {
    below = measured.branches[at].outline.below
    lineage = below[end - 1]
    most = helpers.get(lineage) else 0
    only_members_are_left_out(layout, measured, helpers, level, at, end - 1)
    one_more_lineage(layout, measured, level, below[..end - 1], lineage, at, at + 1)
    helpers_go_by_launchers(layout, measured, lineage, most, at, at + 1)
    own_helpers_fit(layout, measured, lineage, most, at)
  }
}

spec fn Layout.places_all(self, measured: Measurement) -> Bool {
  every branch in measured.branches { @is_placed(branch.outline.top) }
}

spec fn Layout.layers_at(self, measured: Measurement, at: Int) -> Int {
  branch = measured.branches.get(at) else return 0
  @layers_through.get(branch.outline.top.id) else 0
}

proof fn members_do_not_nest(
  layout: Layout,
  measured: Measurement,
  level: Int,
  at: Int,
  from: Int,
) {
  require layout.places_all(measured) and from >= 1 and layout.layers_at(measured, at) >= level
  decreases measured.branches.size - from
  claim layout.members_below(measured, level, [], at, from) == 0

  if from < measured.branches.size {
    members_do_not_nest(layout, measured, level, at, from + 1)
    if measured.workings.tree[from].parent == at {
      members_do_not_nest(layout, measured, level, from, from + 1)
    }
  }
}

// The total of `charges` under a process's children from position `from` on.
spec fn charged_below(tree: Tree, charges: [Int], at: Int, from: Int) -> Int {
  decreases tree.size - from

  if from < 1 or from >= tree.size { return 0 }
  later = charged_below(tree, charges, at, from + 1)
  if tree[from].parent != at { return later }
  later + (charges.get(from) else 0) + charged_below(tree, charges, from, from + 1)
}

proof fn charges_are_not_negative(tree: Tree, charges: [Int], at: Int, from: Int) {
  require every charge in charges { charge >= 0 }
  decreases tree.size - from
  claim charged_below(tree, charges, at, from) >= 0

  if 1 <= from < tree.size {
    charges_are_not_negative(tree, charges, at, from + 1)
    charges_are_not_negative(tree, charges, from, from + 1)
  }
}

proof fn each_is_charged_once(tree: Tree, charges: [Int], end: Int) {
  require charges.size == tree.size and 1 <= end <= tree.size
  decreases end
  claim charges[..end].sum() + range_list(0, end).sum(at => charged_below(tree, charges, at, end))
    == charges[0] + charged_below(tree, charges, 0, 1)

  if end > 1 {
    last = end - 1
    each_is_charged_once(tree, charges, last)
    sum_differs_at(
      range_list(0, last),
      tree[last].parent,
      at => charged_below(tree, charges, at, last),
      at => charged_below(tree, charges, at, end),
    )
  }
}

// Whether each member's charge covers it apart from the next layer's members.
spec fn Layout.is_paid_by(self, measured: Measurement, charges: [Int]) -> Bool {
  charges.size == measured.branches.size
    and (every charge in charges { charge >= 0 })
    and every at in 1..charges.size {
      branch = measured.branches[at]
      if @levels.get(branch.outline.top) is some(level) and not @is_in_helper(branch) {
        branch.held <= charges[at] + @members_below(measured, level + 1, [], at, at + 1)
      }
    }
}

proof fn members_are_paid_for(
  layout: Layout,
  measured: Measurement,
  charges: [Int],
  at: Int,
  from: Int,
) {
  require layout.places_all(measured) and layout.is_paid_by(measured, charges)
  require 0 <= at < measured.branches.size
    and from >= 1
    and not layout.is_in_helper(measured.branches[at])
  decreases measured.branches.size - from
  claim layout.members_below(measured, layout.layers_at(measured, at) + 1, [], at, from)
    <= charged_below(measured.workings.tree, charges, at, from)

  if from < measured.branches.size {
    members_are_paid_for(layout, measured, charges, at, from + 1)
    if measured.workings.tree[from].parent == at {
      child = measured.branches[from]
      level = layout.layers_at(measured, at) + 1
      if layout.levels.has(child.outline.top) {
        members_do_not_nest(layout, measured, level, from, from + 1)
      }

      if layout.is_helper(child.top.instance) {
        charges_are_not_negative(measured.workings.tree, charges, from, from + 1)
      } else {
        members_are_paid_for(layout, measured, charges, from, from + 1)
      }
    }
  }
}

// The size that's counted for a branch, if it's a member of one of the first `layers` layers.
spec fn Layout.size_of(self, branch: Branch, memory: Memory, layers: Int) -> Int {
  level = @levels.get(branch.outline.top) else return 0
  if 1 <= level <= layers and not @is_in_helper(branch) { memory.size_in(level - 1) } else { 0 }
}

proof fn sizes_add_up(layout: Layout, measured: Measurement, memory: Memory, layers: Int) {
  require 0 <= layers <= layout.layer_count
  decreases layers
  claim measured.branches.sum(branch => layout.size_of(branch, memory, layers))
    == memory.in_members(layout.members(measured)[..layers])

  if layers > 0 {
    sizes_add_up(layout, measured, memory, layers - 1)
    one_more_layer(layout, measured.branches, memory, layers)
  }
}

proof fn one_more_layer(layout: Layout, branches: [Branch], memory: Memory, level: Int) {
  require level >= 1
  claim branches.sum(branch => layout.size_of(branch, memory, level))
    == branches.sum(branch => layout.size_of(branch, memory, level - 1))
      + branches.count(branch => layout.is_member(branch, level)) * memory.size_in(level - 1)

  if branches.size > 0 {
    one_more_layer(layout, branches[..branches.size - 1], memory, level)
  }
}

// What a branch held beyond one of the sizes that are too small for an outline.
spec fn beyond_size(branch: Branch, small: Undersized) -> Int {
  if branch.outline.id == small.outline { max(branch.held - small.size, 0) } else { 0 }
}

spec fn beyond_sizes(branch: Branch, undersized: [Undersized]) -> Int {
  undersized.sum(small => beyond_size(branch, small))
}

proof fn branches_add_up(branches: [Branch], small: Undersized) {
  claim branches.sum(branch => beyond_size(branch, small))
    <= max(in_outline(branches, small.outline) - small.size, 0)

  if branches.size > 0 { branches_add_up(branches[..branches.size - 1], small) }
}

proof fn crowd_covers_what_is_beyond(
  measured: Measurement,
  crowd: Crowd,
  undersized: [Undersized],
) {
  require crowd.covers(measured)
  claim measured.branches.sum(branch => beyond_sizes(branch, undersized))
    <= undersized.sum(small => max((crowd.held.get(small.outline) else 0) - small.size, 0))

  branches = measured.branches
  sum_by_rows_or_columns(
    branches,
    undersized,
    (branch, small) => beyond_size(branch, small),
    branch => beyond_sizes(branch, undersized),
    small => branches.sum(branch => beyond_size(branch, small)),
  )
  prove every small in undersized {
    branches.sum(branch => beyond_size(branch, small))
      <= max((crowd.held.get(small.outline) else 0) - small.size, 0)
  } by {
    branches_add_up(branches, small)
  }
}

proof fn nothing_is_left_out(
  layout: Layout,
  measured: Measurement,
  helpers: Map<Lineage, Size>,
  undersized: [Undersized],
  memory: Memory,
) {
  require layout.layer_count > 0
    and layout.places_all(measured)
    and layout.bounds_helpers(measured, helpers)
  require layout.has_room_outside(measured, helpers, undersized, memory.fixed)
  require every branch in measured.branches {
    every level in 1..=layout.layer_count {
      layout.fits_or_is_listed(branch, helpers, level, memory.size_in(level - 1), undersized)
    }
  }

  claim measured.branches[0].held <= memory.count(layout.members(measured))

  branches = measured.branches
  charges = branches.map(
    branch => layout.size_of(branch, memory, layout.layer_count) + beyond_sizes(branch, undersized)
  )
  prove every charge in charges { charge >= 0 }
  prove every at in 1..charges.size {
    if layout.levels.get(branches[at].outline.top) is some(level)
        and not layout.is_in_helper(branches[at]) {
      branches[at].held <= charges[at] + layout.members_below(measured, level + 1, [], at, at + 1)
    }
  } by {
    branch = branches[at]
    level = layout.levels.get(branch.outline.top) else 0
    only_members_are_left_out(layout, measured, helpers, level + 1, at, branch.parts.size)
    if layout.levels.has(branch.outline.top) and not layout.is_in_helper(branch) {
      prove 1 <= level <= layout.layer_count
      small = Undersized { outline: branch.outline.id, size: memory.size_in(level - 1) }
      prove layout.fits_or_is_listed(branch, helpers, level, memory.size_in(level - 1), undersized)
      prove if undersized.has(small) {
        beyond_size(branch, small) <= beyond_sizes(branch, undersized)
      }

      prove beyond_sizes(branch, undersized) >= 0
    }
  }

  members_are_paid_for(layout, measured, charges, 0, 1)
  only_members_are_left_out(layout, measured, helpers, 1, 0, branches[0].parts.size)
  each_is_charged_once(measured.workings.tree, charges, charges.size)
  sizes_add_up(layout, measured, memory, layout.layer_count)
  prove charged_below(measured.workings.tree, charges, 0, 1) <= charges.sum()
}

// Whether `fixed` covers all that's outside the layers, and what members held beyond their size.
spec fn Layout.has_room_outside(
  self,
  measured: Measurement,
  helpers: Map<Lineage, Size>,
  undersized: [Undersized],
  fixed: Int,
) -> Bool {
  job = measured.branches[0]
  job.held
      - @in_members(job, 1, helpers, job.parts.size)
      + measured.branches.sum(branch => beyond_sizes(branch, undersized))
    <= fixed
}

spec fn Layout.fits_or_is_listed(
  self,
  branch: Branch,
  helpers: Map<Lineage, Size>,
  level: Int,
  size: Size,
  undersized: [Undersized],
) -> Bool {
  not @is_member(branch, level)
    or branch.held - @in_members(branch, level + 1, helpers, branch.parts.size) <= size
    or undersized.has(Undersized { outline: branch.outline.id, size })
}
