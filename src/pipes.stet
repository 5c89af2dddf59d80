// Finds the pipelines among a job's processes, and the layers that they make.
import ./layers { ProcessId, Tree }

// The pipes that are a process's standard input and output, by their inodes.
pub data Streams { input: Size? = none, output: Size? = none }

// How a process is joined to its siblings.
pub type Joint =
  | apart
  | piped(name: ProcessId)  // A pipeline is named after one of its programs.
  | unsettled               // It may have yet to be given its streams, or have given them up.

// Returns whether each member has a sibling, and something competes in or below one of them.
pub fn may_be_piped(tree: Tree) -> List<Bool> {
  busy = layers.busy_children(tree)
  var children = List<Size>.filled(tree.size, 0)
  for member in layers.processes_in(tree) { children[member.parent] += 1 }
  List.filled_by(
    tree.size,
    at => at > 0 and children[tree[at].parent] > 1 and busy[tree[at].parent] > 0,
  )
}

// For each member, the total of `amounts` in it and below it.
fn branch_totals(tree: Tree, amounts: [Size]) -> List<Size> {
  var totals = copy amounts
  for at in reverse 1..tree.size { totals[tree[at].parent] += totals[at] }
  totals
}

// The pipeline that each living process was last seen in. It stays in that one, even if it closes
// its pipes or the program beside it exits.
pub type Pipelines { known: Map<ProcessId, ProcessId> = Map() }

pub fn Pipelines.new() -> Pipelines { Pipelines {} }

// Moves on to a new sample, and returns each member's joint. `streams` has none for one whose
// streams are closed or hidden.
pub fn Pipelines.advance(edit self, tree: Tree, streams: [Streams?]) -> List<Joint> {
  for chain in chains_of(successors(tree, streams)) {
    programs = chain.map(at => tree[at].process)
    name = programs.filter_map(program => @known.get(program)).first() else programs[0]
    for program in programs { @known[program] = name }
  }

  living = Set.of(tree.map(member => member.process))
  @known.retain((process, _) => living.has(process))
  List<Joint>.filled_by(tree.size, at => {
    stat = tree[at].stat
    match @known.get(tree[at].process) {
      some(name) => :piped(name)
      none if stat.is_starting or stat.is_exiting or streams[at] is none => :unsettled
      none => :apart
    }
  })
}

fn chains_of(next: Map<Size, Size>) -> List<List<Size>> {
  followers = Set.of(next.values())
  var chains = List<List<Size>>(), seen = Set<Size>()

  // Programs in a ring all follow another, and are left for the second round.
  for first in next.keys().filter(at => not followers.has(at)) + next.keys() {
    var chain = List<Size>(), at = first
    while not seen.has(at) {
      seen.add(at)
      chain.push(at)
      at = next.get(at) else break
    }

    if not chain.is_empty() { chains.push(chain) }
  }

  chains
}

// For each process, the sibling that reads what it writes. A pipe that several siblings write to,
// or read from, joins none of them, since a pool's workers may share one.
fn successors(tree: Tree, streams: [Streams?]) -> Map<Size, Size> {
  var writers = Map<(Size, Size), List<Size>>(), readers = Map<(Size, Size), List<Size>>()
  for at, member in tree {
    own = streams[at] else continue
    if own.output is some(pipe) { writers.get_or_insert((member.parent, pipe), []).push(at) }
    if own.input is some(pipe) { readers.get_or_insert((member.parent, pipe), []).push(at) }
  }

  var next = Map<Size, Size>()
  for pipe, writing in writers {
    if writing is [writer] and readers.get(pipe) is some([reader]) and reader != writer {
      next[writer] = reader
    }
  }

  next
}

// Returns whether each member only feeds a pipeline, or is below one that does. Such a program has
// one busy thread, and has computed under half as much as the pipeline's busiest branch.
pub fn feeders(tree: Tree, busy_threads: [Size]) -> List<Bool> {
  threads = branch_totals(tree, busy_threads)
  ticks = branch_totals(tree, tree.map(member => member.stat.ticks))
  var busiest = Map<ProcessId, Size>()
  for at, member in tree {
    if member.joint is :piped(name) { busiest[name] = max(busiest.get(name) else 0, ticks[at]) }
  }

  var feeds = List.filled(tree.size, false)
  for at, member in tree {
    // Linux rounds the time down, which would make a feeder of any program that has just started.
    is_light = member.joint is :piped(name) and (ticks[at] + 1) * 2 <= busiest[name]
    feeds[at] = (is_light and threads[at] == 1) or feeds[member.parent]
  }

  feeds
}

// How the members of a layer are joined.
pub type Piping =
  | apart
  | partly  // Some are in pipelines, but the layer is narrowed like any other.
  | whole   // Under each launcher, they're all one pipeline.

// The busy branches of one process. They make a layer if there's more than one, counting its own.
data Fan { width: Size, joints: Set<Joint> = Set() }

fn Fan.is_pipeline(self) -> Bool { @joints.keys() is [:piped(_)] }

// Returns the piping of each layer, from the outermost.
pub fn pipings_of(tree: Tree) -> List<Piping> {
  var fans = layers.fan_outs(tree).map(width => Fan { width })
  for at, member in tree {
    if member.competing > 0 { fans[at].joints.add(:apart) }
    if at > 0 and fans[at].width > 0 { fans[member.parent].joints.add(member.joint) }
  }

  var by_layer = List<List<Fan>>()
  for at, level in layers.levels_of(tree) {
    if fans[at].width <= 1 { continue }
    by_layer.grow_to(level + 1, [])
    by_layer[level].push(fans[at])
  }

  by_layer.map(in_layer => piping_of(in_layer))
}

// In a stream of tasks, some pipeline is often being set up or taken down. That doesn't make the
// layer a pool, as long as another is whole.
fn piping_of(fans: [Fan]) -> Piping {
  widest = fans.filter(fan => fan.is_pipeline()).map(fan => fan.width).max() else 0
  is_whole =
    fans.all(fan => fan.is_pipeline() or (fan.joints.has(:unsettled) and fan.width <= widest))
  if is_whole { return :whole }
  if fans.any(fan => fan.joints.any(joint => joint is :piped(_))) { :partly } else { :apart }
}
