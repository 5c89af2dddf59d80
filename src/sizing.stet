// Splits what a stage held into what's outside every layer, and what a member of each layer needs.
import ./attendance { Attendance }
import ./division { Memory, Width }
import ./holdings {
  Branch, Child, Crowd, Habits, Holdings, Measurement, Outline, Peak, Workings, has_its_parts,
  has_mark, in_child, in_lineage, in_outline, raise, under,
}
import ./layers { Instance, Lineage, ProcessId, Shape, Tree, whole_job }

part proofs/sizing

// Which of a stage's processes are members of its layers.
pub type Layout {
  layer_count: Size,
  // The lineages whose processes are members, even idle ones, unless they're helpers. The outermost
  // layer is at level 1, and the whole job is the one member of level 0.
  levels: Map<Lineage, Int>,
  layers_through: Map<u64, Int>,  // how many layers each lineage is in, by its id
  busy: Set<Lineage>,             // in the stage's shape
  waiting: Set<u64>,              // the ids of those that had something busy below them
  helpers: Set<ProcessId>,
}

// A lineage that's busy in the shape is a member if it's one there. Any other is one if it's as
// deep as a pool's members and was mostly busy, which a helper that loads and then sleeps isn't.
pub fn Layout.of(shape: Shape, habits: Habits, attendance: Attendance) -> Layout {
  sized = shape.sized_layers()
  busy = Set.of(shape.places.map(place => place.lineage))
  places = shape.places.filter(place => place.is_member)
  members = Set.of(places.map(place => place.lineage))
  depths = Set.of(places.map(place => (Int(place.level), place.lineage.depth)))
  var levels = Map.of_pairs([(whole_job, 0)]), layers_through = Map.of_pairs([(whole_job.id, 0)])
  for lineage, busy_lead in habits.busy_lead {
    if lineage == whole_job { continue }
    level = layers_through[lineage.parent] + 1
    is_member = if busy.has(lineage) {
      members.has(lineage) and level <= max(sized.size, 1)
    } else {
      busy_lead > 0 and depths.has((level, lineage.depth)) and is_pool(shape, level - 1)
    }

    if is_member { levels[lineage] = level }
    layers_through[lineage.id] = if is_member { level } else { level - 1 }
  }

  waiting = Set.of(shape.places.map(place => place.lineage.parent))
  var widths_below = Map<u64, Width>()
  for id, level in layers_through {
    if sized.get(level) is some(layer) and not layer.is_pipeline() {
      widths_below[id] = layer.width
    }
  }

  helpers = attendance.helpers(widths_below, shape.roles)
  Layout { layer_count: sized.size, levels, layers_through, busy, waiting, helpers }
}

// A job with no layers counts as a pool of one.
fn is_pool(shape: Shape, layer: Size) -> Bool { shape.layers.get(layer)?.is_pipeline() != true }

// Whether a lineage is in its parent's layers, and in one more if it's a member. That only fails if
// two lineages have the same hash.
fn Layout.is_placed(self, lineage: Lineage) -> Bool {
  own = @layers_through.get(lineage.id) else return false
  above = @layers_through.get(lineage.parent) else return false
  level = @levels.get(lineage) else return own == above and lineage != whole_job
  level == own
    and if lineage == whole_job {
      level == 0
    } else {
      level == above + 1 and 1 <= level <= max(@layer_count, 1)
    }
}

// Whether a process is a helper that would pass for a member. The others are told by their lineage.
fn Layout.is_helper(self, instance: Instance) -> Bool {
  @helpers.has(instance.process) and @levels.has(instance.lineage)
}

spec fn Layout.is_in_helper(self, branch: Branch) -> Bool {
  any instance in branch.path { @is_helper(instance) }
}

spec fn Layout.is_member(self, branch: Branch, level: Int) -> Bool {
  @is_at(branch.outline.top, level) and not @is_in_helper(branch)
}

// How many members a measurement found in each layer.
pub spec fn Layout.members(self, measured: Measurement) -> [Int] {
  range_list(0, @layer_count)
    .map(layer => measured.branches.count(branch => @is_member(branch, layer + 1)))
}

// Only a process that slept too little to be a helper is forgotten.
pub spec fn Layout.remembers_its_helpers(self, holdings: Holdings) -> Bool {
  every process in holdings.forgotten { not @helpers.has(process) }
}

// The peaks of the branches that aren't a helper or below one.
fn Layout.peaks_without_helpers(self, holdings: Holdings) -> Map<Outline, Peak> {
  claim every branch in holdings.branches {
    @is_in_helper(branch) or (result.get(branch.outline) is some(peak) and peak.covers(branch))
  }

  claim every outline, peak in result {
    any branch in holdings.branches {
      branch.outline == outline and branch.held == peak.held and @sets_a_size(branch, holdings)
    }
  }

  var peaks = Map<Outline, Peak>()
  for source, peak in holdings.peaks {
    invariant every key, done in holdings.peaks {
      _rest.has(key)
        or key.path.any(instance => @is_helper(instance))
        or (peaks.get(key.outline) is some(own) and every branch: Branch {
          if done.covers(branch) { own.covers(branch) }
        })
    }

    invariant every outline, own in peaks {
      any branch in holdings.branches {
        branch.outline == outline and branch.held == own.held and @sets_a_size(branch, holdings)
      }
    }

    if not source.path.any(instance => @is_helper(instance)) {
      raise(edit peaks, source.outline, peak)
    }
  }

  peaks
}

// A helper's branch doesn't, unless the helper was forgotten.
spec fn Layout.sets_a_size(self, branch: Branch, holdings: Holdings) -> Bool {
  every instance in branch.path {
    not @is_helper(instance) or holdings.forgotten.has(instance.process)
  }
}

// For each lineage of members, the most that one launcher's helpers held in it.
fn Layout.helper_sizes(self, holdings: Holdings) -> Map<Lineage, Size> {
  claim if @remembers_its_helpers(holdings) {
    every measured in holdings.measurements { @bounds_helpers(measured, result) }
  }

  var by_launcher = Map<(ProcessId, Lineage), Size>(), sizes = Map<Lineage, Size>()
  for child, held in holdings.children {
    invariant every launcher: ProcessId {
      every lineage: Lineage {
        (by_launcher.get((launcher, lineage)) else 0)
            + @in_entries_of(_rest.entry_list(), launcher, lineage)
          == @in_entries_of(holdings.children.entry_list(), launcher, lineage)
      }
    }

    if @is_helper(child.instance) {
      by_launcher.get_or_insert((child.launcher, child.instance.lineage), 0) += held
    }
  }

  for (_, lineage), held in by_launcher { sizes[lineage] = max(sizes.get(lineage) else 0, held) }
  prove every key, held in by_launcher { held <= (sizes.get(key.1) else 0) }
  prove if @remembers_its_helpers(holdings) {
    every measured in holdings.measurements { @bounds_helpers(measured, sizes) }
  } by {
    prove every measured in holdings.measurements {
      every launcher: ProcessId {
        every lineage: Lineage {
          @in_helpers_of(measured.branches, launcher, lineage) <= (sizes.get(lineage) else 0)
        }
      }
    } by {
      children_cover(self, measured.branches, holdings.children, launcher, lineage)
      prove (by_launcher.get((launcher, lineage)) else 0) <= (sizes.get(lineage) else 0)
    }
  }

  sizes
}

// With no layer of processes, there's one worker.
pub spec fn Layout.covers(self, measured: Measurement, memory: Memory) -> Bool {
  measured.branches[0].held
    <= if @layer_count == 0 { memory.count([1]) } else { memory.count(@members(measured)) }
}

pub fn Layout.memory(self, holdings: Holdings) -> Memory {
  require holdings.peaks.all((source, _) => @is_placed(source.outline.top))
  claim result.budget == holdings.budget
  claim result.per_launcher.size == max(@layer_count - 1, 0)

  // With as many members in each layer as a measurement found, the count leaves nothing out.
  claim if @remembers_its_helpers(holdings) {
    every measured in holdings.measurements { @covers(measured, result) }
  }

  // Any member that was measured may be one of those that stay.
  claim if @layer_count > 0 {
    every branch in holdings.branches {
      @has_room_for(branch, holdings, @helper_sizes(holdings), 0, result.fixed)
    }
  }

  claim every branch in holdings.branches {
    every i, size in result.per_launcher {
      @has_room_for(branch, holdings, @helper_sizes(holdings), i + 1, size)
    }
  }

  claim every branch in holdings.branches {
    @has_room_for(
      branch,
      holdings,
      @helper_sizes(holdings),
      max(@layer_count, 1),
      result.per_worker,
    )
  }

  // Workers are said to need no more than one of them was seen to hold.
  claim result.per_worker == 0 or any branch in holdings.branches {
    @is_at(branch.outline.top, max(@layer_count, 1))
      and @sets_a_size(branch, holdings)
      and result.per_worker <= branch.held
  }

  // With no layer to narrow, all that was seen would still run.
  claim if @layer_count == 0 {
    every branch in holdings.branches { branch.held <= result.fixed + result.per_worker }
  }

  helpers = @helper_sizes(holdings)
  per_launcher =
    List.filled_by(max(@layer_count - 1, 0), i => @largest_at(i + 1, holdings, helpers))
  per_worker = @largest_at(max(@layer_count, 1), holdings, helpers)
  sizes = per_launcher + [per_worker]
  undersized = @undersized(holdings, helpers, sizes)
  fixed = if @layer_count > 0 {
    @outside(holdings, helpers, undersized)
  } else {
    (holdings.peaks.map((_, peak) => peak.held).max() else panic("it was measured")) - per_worker
  }

  memory = Memory { budget: holdings.budget, fixed, per_launcher, per_worker }
  prove every branch in holdings.branches { @is_placed(branch.outline.top) }
  prove every measured in holdings.measurements {
    if @remembers_its_helpers(holdings) { @covers(measured, memory) }
  } by {
    prove holdings.branches.has(measured.branches[0])
    if @layer_count > 0 and @remembers_its_helpers(holdings) {
      prove @is_at(whole_job, 0)
      prove every level in 1..=@layer_count { memory.size_in(level - 1) == sizes[level - 1] }
      nothing_is_left_out(self, measured, helpers, undersized, memory)
    }
  }

  memory
}

// If a branch is a member at this level, `size` covers what it held apart from the next layer. For
// one that's still loading, the shared pages may cover some of that.
spec fn Layout.has_room_for(
  self,
  branch: Branch,
  holdings: Holdings,
  helpers: Map<Lineage, Size>,
  level: Int,
  size: Int,
) -> Bool {
  shared = if @is_loading(branch.outline) { holdings.shared } else { 0 }
  not @is_at(branch.outline.top, level)
    or @is_in_helper(branch)
    or branch.held - @in_members(branch, level + 1, helpers, branch.parts.size) <= size + shared
}

spec fn Layout.is_at(self, lineage: Lineage, level: Int) -> Bool {
  @levels.get(lineage) is some(own) and own == level
}

// The size of the largest member at a level, apart from the layers below it.
fn Layout.largest_at(self, level: Int, holdings: Holdings, helpers: Map<Lineage, Size>) -> Size {
  claim every branch in holdings.branches {
    @has_room_for(branch, holdings, helpers, level, result)
  }

  claim result == 0 or any branch in holdings.branches {
    @is_at(branch.outline.top, level) and @sets_a_size(branch, holdings) and result <= branch.held
  }

  peaks = @peaks_without_helpers(holdings)
  var largest: Size = 0
  for outline, peak in peaks {
    invariant every branch in holdings.branches {
      _rest.has(branch.outline) or @has_room_for(branch, holdings, helpers, level, largest)
    }

    if @levels.get(outline.top) != level { continue }
    var size = @size_without(level + 1, outline, peak, helpers)

    // Its workers may go on to share the data that it's loading. Shared pages are counted outside
    // the layers, so it's only charged for what they don't cover.
    if @is_loading(outline) { size = min(size, peak.with_shared - holdings.shared) }
    largest = max(largest, size)
  }

  largest
}

// An outline of loading scripts, by its id, and their layer's size, which doesn't cover them.
data Undersized { outline: u64, size: Size }

// `sizes` has one for each layer.
fn Layout.undersized(
  self,
  holdings: Holdings,
  helpers: Map<Lineage, Size>,
  sizes: [Size],
) -> List<Undersized> {
  claim every branch in holdings.branches {
    every i, size in sizes { @fits_or_is_listed(branch, helpers, i + 1, size, result) }
  }

  peaks = @peaks_without_helpers(holdings)
  var undersized = List<Undersized>()
  for outline, peak in peaks {
    invariant every branch in holdings.branches {
      _rest.has(branch.outline)
        or every i, size in sizes { @fits_or_is_listed(branch, helpers, i + 1, size, undersized) }
    }

    level = @levels.get(outline.top) else continue
    size = sizes.get(level - 1) else continue
    if @size_without(level + 1, outline, peak, helpers) > size {
      undersized.push(Undersized { outline: outline.id, size })
    }
  }

  undersized
}

// What's outside the layers. That includes what loading scripts held beyond their layer's size,
// since the shared pages that make up for it can only do so once.
fn Layout.outside(
  self,
  holdings: Holdings,
  helpers: Map<Lineage, Size>,
  undersized: [Undersized],
) -> Size {
  claim every branch in holdings.branches { @has_room_for(branch, holdings, helpers, 0, result) }
  claim if @is_at(whole_job, 0) {
    every measured in holdings.measurements {
      @has_room_outside(measured, helpers, undersized, result)
    }
  }

  least = @largest_at(0, holdings, helpers)
  var largest = least
  for census, crowd in holdings.crowds {
    invariant largest >= least
    invariant every key, done in holdings.crowds {
      _rest.has(key) or every measured in holdings.measurements {
        if @is_at(whole_job, 0)
            and key.job == measured.branches[0].outline
            and done.covers(measured) {
          @has_room_outside(measured, helpers, undersized, largest)
        }
      }
    }

    beyond = undersized.sum(small => max((crowd.held.get(small.outline) else 0) - small.size, 0))
    prove every measured in holdings.measurements {
      if crowd.covers(measured) {
        measured.branches.sum(branch => beyond_sizes(branch, undersized)) <= beyond
      }
    } by {
      if crowd.covers(measured) { crowd_covers_what_is_beyond(measured, crowd, undersized) }
    }

    prove every measured in holdings.measurements {
      @has_room_for(measured.branches[0], holdings, helpers, 0, least)
    }

    if beyond > 0 {
      largest = max(largest, @size_without(1, census.job, crowd.job, helpers) + beyond)
    }
  }

  largest
}

// Whether a branch is a script that has yet to start the stage's workers.
fn Layout.is_loading(self, outline: Outline) -> Bool {
  outline.top != whole_job
    and @waiting.has(outline.top.id)
    and not outline.below.any(lineage => @busy.has(lineage))
}

// What a branch held without its members at a level. If those are under several launchers, only the
// ones under the launcher that had most are left out.
fn Layout.size_without(
  self,
  level: Int,
  outline: Outline,
  peak: Peak,
  helpers: Map<Lineage, Size>,
) -> Int {
  require peak.parts.size == outline.below.size
  claim result <= peak.held
  claim every branch: Branch {
    if branch.outline == outline and peak.covers(branch) {
      branch.held - @in_members(branch, level, helpers, branch.parts.size) <= result
    }
  }

  below = outline.below
  is_member = below.map(lineage => @levels.get(lineage) == level)
  first = List
      .filled_by(below.size, i => i)
      .filter(i => is_member[i])
      .min_by(i => peak.parts[i].without_siblings)
    else return peak.held
  launcher = below[first].parent
  var size = peak.parts[first].without_siblings
  for i, lineage in below {
    invariant every branch: Branch {
      if branch.outline == outline and peak.covers(branch) {
        branch.held - under(branch, launcher, below.size) + under(branch, launcher, i)
          <= size + @in_members(branch, level, helpers, i)
      }
    }

    if lineage.parent != launcher { continue }
    part = peak.parts[i]
    in_helpers = helpers.get(lineage) else 0
    size += if is_member[i] {
      min(part.held, max(part.launchers * in_helpers, in_helpers + part.elsewhere))
    } else {
      part.held
    }
  }

  min(size, peak.held)
}

// What those of a branch's first parts held that are members at a level, apart from the most that
// helpers among them can have held.
spec fn Layout.in_members(
  self,
  branch: Branch,
  level: Int,
  helpers: Map<Lineage, Size>,
  end: Int,
) -> Int {
  decreases end
  claim result >= 0

  if end <= 0 or end > branch.parts.size { return 0 }
  lineage = branch.outline.below[end - 1]
  in_helpers = branch.launchers[end - 1] * (helpers.get(lineage) else 0)
  own = if @is_at(lineage, level) { max(branch.parts[end - 1] - in_helpers, 0) } else { 0 }
  @in_members(branch, level, helpers, end - 1) + own
}
