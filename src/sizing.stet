// Splits what a stage held into what's outside every layer, and what a member of each layer needs.
import ./division { Memory }
import ./holdings { Habits, Holdings, Outline, Peak }
import ./layers { Lineage, Shape }

pub fn memory_of(holdings: Holdings, habits: Habits, shape: Shape) -> Memory {
  levels = member_levels(habits, shape)
  innermost = max(shape.layers.size, 1)
  sizes = List.filled_by(innermost + 1, level => largest_at(level, holdings, levels, shape))
  per_worker = sizes[innermost]

  // With no layer to narrow, all that was seen would still run.
  fixed = if shape.layers.is_empty() {
    largest_at(0, holdings, Map.of_pairs([(layers.whole_job, 0)]), shape) - per_worker
  } else {
    sizes[0]
  }

  Memory { budget: holdings.budget, fixed, per_launcher: sizes[1..innermost], per_worker }
}

// The lineages whose processes are members of a layer, whether or not they're busy. The outermost
// layer is at level 1, and the whole job is the one member of level 0.
type Levels = Map<Lineage, Size>

// A lineage that's busy in the shape is a member if it's one there. Any other is one if it's as
// deep as a layer's members and was mostly busy, which a helper that loads and then sleeps isn't.
fn member_levels(habits: Habits, shape: Shape) -> Levels {
  busy = Set.of(shape.places.map(place => place.lineage))
  members = Set.of(shape.places.filter(place => place.is_member).map(place => place.lineage))
  depths = Set.of(
    shape.places.filter(place => place.is_member).map(place => (place.level, place.lineage.depth))
  )
  var levels = Levels(), inside = Map<u64, Size>()
  levels[layers.whole_job] = 0
  inside[layers.whole_job.id] = 0
  for lineage, busy_lead in habits.busy_lead {
    if lineage == layers.whole_job { continue }
    level = inside[lineage.parent] + 1
    is_member = if busy.has(lineage) {
      members.has(lineage) and level <= max(shape.layers.size, 1)
    } else {
      busy_lead > 0 and depths.has((level, lineage.depth))
    }

    if is_member { levels[lineage] = level }
    inside[lineage.id] = if is_member { level } else { level - 1 }
  }

  levels
}

// The size of the largest member at a level, apart from the layers below it.
fn largest_at(level: Size, holdings: Holdings, levels: Levels, shape: Shape) -> Size {
  busy = Set.of(shape.places.map(place => place.lineage))
  waiting = Set.of(shape.places.map(place => place.lineage.parent))
  var largest: Size = 0
  for outline, peak in holdings.peaks {
    if levels.get(outline.top) != level { continue }
    is_inner = outline.below.map(lineage => levels.get(lineage) == level + 1)
    var size = size_without(is_inner, outline, peak)

    // A script that has yet to start its workers may be loading data that they'll share. Shared
    // pages are counted outside the layers, so it's only charged for what those don't cover.
    if level > 0
        and waiting.has(outline.top.id)
        and not outline.below.any(below => busy.has(below)) {
      size = min(size, peak.with_shared - holdings.shared)
    }

    largest = max(largest, size)
  }

  largest
}

// What a branch held without some of its parts. If those are under several launchers, only the
// launcher's that held most are left out.
fn size_without(is_left_out: [Bool], outline: Outline, peak: Peak) -> Int {
  below = outline.below
  positions = List.filled_by(below.size, i => i)
  first = positions.filter(i => is_left_out[i]).min_by(i => peak.parts[i].without_siblings)
    else return peak.held
  helpers = positions.filter(i => below[i].parent == below[first].parent and not is_left_out[i])
  peak.parts[first].without_siblings + helpers.sum(i => peak.parts[i].held)
}
