// Finds the pipelines among a job's processes, and the layers that they make.
import ./family { Relative }
import ./layers { ProcessId, Tree }

// The pipes that are a process's standard input and output, by their inodes.
pub data Streams { input: Size? = none, output: Size? = none }

// How a process is joined to its siblings.
pub type Joint =
  | apart
  | piped(name: ProcessId)  // A pipeline is named after one of its programs.
  | unsettled               // It may have yet to be given its streams, or have given them up.

// Returns whether each process has a sibling, and something competes in or below one of them.
// `competing` has each process's threads that do.
pub fn may_be_piped(processes: [Relative], competing: [Size]) -> List<Bool> {
  below = branch_totals(processes, competing)
  var children = List<Size>.filled(processes.size + 1, 0)
  var is_busy = List.filled(children.size, false)
  for i, process in processes {
    children[process.parent] += 1
    if below[i] > 0 { is_busy[process.parent] = true }
  }

  processes.map(process => children[process.parent] > 1 and is_busy[process.parent])
}

// For each process, the total of `amounts` in it and below it.
fn branch_totals(processes: [Relative], amounts: [Size]) -> List<Size> {
  var totals = copy amounts
  for i, process in reverse processes {
    if process.parent > 0 { totals[process.parent - 1] += totals[i] }
  }

  totals
}

// The pipeline that each living process was last seen in. It stays in that one, even if it closes
// its pipes or the program beside it exits.
pub type Pipelines { known: Map<ProcessId, ProcessId> = Map() }

pub fn Pipelines.new() -> Pipelines { Pipelines {} }

// Moves on to a new sample. `streams` has none for a process whose streams are closed or hidden.
pub fn Pipelines.advance(edit self, processes: [Relative], streams: [Streams?]) -> List<Joint> {
  for chain in chains_of(successors(processes, streams)) {
    programs = chain.map(at => processes[at].id())
    name = programs.filter_map(program => @known.get(program)).first() else programs[0]
    for program in programs { @known[program] = name }
  }

  living = Set.of(processes.map(process => process.id()))
  @known.retain((process, _) => living.has(process))
  List<Joint>.filled_by(processes.size, at => {
    stat = processes[at].stat
    match @known.get(processes[at].id()) {
      some(name) => :piped(name)
      none if stat.is_starting or stat.is_exiting or streams[at] is none => :unsettled
      none => :apart
    }
  })
}

fn chains_of(next: Map<Size, Size>) -> List<List<Size>> {
  followers = Set.of(next.values())
  var chains = List<List<Size>>(), seen = Set<Size>()

  // Programs in a ring all follow another, and are left for the second round.
  for first in next.keys().filter(at => not followers.has(at)) + next.keys() {
    var chain = List<Size>(), at = first
    while not seen.has(at) {
      seen.add(at)
      chain.push(at)
      at = next.get(at) else break
    }

    if not chain.is_empty() { chains.push(chain) }
  }

  chains
}

// For each process, the sibling that reads what it writes. A pipe that several siblings write to,
// or read from, joins none of them, since a pool's workers may share one.
fn successors(processes: [Relative], streams: [Streams?]) -> Map<Size, Size> {
  var writers = Map<(Size, Size), List<Size>>(), readers = Map<(Size, Size), List<Size>>()
  for at, process in processes {
    own = streams[at] else continue
    if own.output is some(pipe) { writers.get_or_insert((process.parent, pipe), []).push(at) }
    if own.input is some(pipe) { readers.get_or_insert((process.parent, pipe), []).push(at) }
  }

  var next = Map<Size, Size>()
  for pipe, writing in writers {
    if writing is [writer] and readers.get(pipe) is some([reader]) and reader != writer {
      next[writer] = reader
    }
  }

  next
}

// Returns whether each process only feeds a pipeline, or is below one that does. Such a program has
// one busy thread, and has computed under half as much as the pipeline's busiest branch.
pub fn feeders(processes: [Relative], joints: [Joint], busy_threads: [Size]) -> List<Bool> {
  threads = branch_totals(processes, busy_threads)
  ticks = branch_totals(processes, processes.map(process => process.stat.ticks))
  var busiest = Map<ProcessId, Size>()
  for at, joint in joints {
    if joint is :piped(name) { busiest[name] = max(busiest.get(name) else 0, ticks[at]) }
  }

  var feeds = List<Bool>()
  for at, process in processes {
    // Linux rounds the time down, which would make a feeder of any program that has just started.
    is_light = joints[at] is :piped(name) and (ticks[at] + 1) * 2 <= busiest[name]
    feeds.push(
      (is_light and threads[at] == 1) or (process.parent > 0 and feeds[process.parent - 1])
    )
  }

  feeds
}

// How the members of a layer are joined.
pub type Piping =
  | apart
  | partly  // Some are in pipelines, but the layer is narrowed like any other.
  | whole   // Under each launcher, they're all one pipeline.

// The busy branches of one process. They make a layer if there's more than one, counting its own.
data Fan { width: Size, joints: Set<Joint> = Set() }

fn Fan.is_pipeline(self) -> Bool { @joints.keys() is [:piped(_)] }

// Returns the piping of each layer, from the outermost.
pub fn pipings_of(tree: Tree) -> List<Piping> {
  var fans = layers.fan_outs(tree).map(width => Fan { width })
  for at, member in tree {
    if member.competing > 0 { fans[at].joints.add(:apart) }
    if at > 0 and fans[at].width > 0 { fans[member.parent].joints.add(member.joint) }
  }

  var by_layer = List<List<Fan>>()
  for at, level in layers.levels_of(tree) {
    if fans[at].width <= 1 { continue }
    by_layer.grow_to(level + 1, [])
    by_layer[level].push(fans[at])
  }

  by_layer.map(in_layer => piping_of(in_layer))
}

// In a stream of tasks, some pipeline is often being set up or taken down. That doesn't make the
// layer a pool, as long as another is whole.
fn piping_of(fans: [Fan]) -> Piping {
  widest = fans.filter(fan => fan.is_pipeline()).map(fan => fan.width).max() else 0
  is_whole =
    fans.all(fan => fan.is_pipeline() or (fan.joints.has(:unsettled) and fan.width <= widest))
  if is_whole { return :whole }
  if fans.any(fan => fan.joints.any(joint => joint is :piped(_))) { :partly } else { :apart }
}
