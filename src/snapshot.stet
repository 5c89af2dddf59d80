// Works out what was competing at one sample, from its processes and its threads.
import ./activity { Tally }
import ./cgroups { Mounts }
import ./cpu_limits
import ./division { Width }
import ./inspect
import ./knobs { Library }
import ./layers { Tree }
import ./pipes { Pipelines }
import ./samples { Processors, Scene }

// The last two are none if nothing was competing, or if all that did were exiting.
pub type Snapshot {
  pub readonly tree: Tree,
  tallies: List<Tally>,
  pub readonly total: Tally,  // in which a pipeline's feeders don't compete
  pub readonly with_feeders: Tally,
  pub readonly memberships: List<Text>,  // the /proc/PID/cgroup of each process that competes
  pub readonly given: Processors?,       // by Linux, whatever the user is planning for
  pub readonly scene: Scene?,
}

// `counted` has the tally of each member's threads, and `cores` is the user's limit.
pub fn Snapshot.of(
  take scanned: Tree,
  counted: [Tally],
  edit pipelines: Pipelines,
  mounts: Mounts,
  cores: Width?,
) -> Snapshot {
  require counted.size == scanned.size
  claim if succeeds { last add_up(_) returned total and result.total == total }
  claim if succeeds and result.scene is some(seen) {
    seen.shape.competitors == result.total.competing
      and last cgroups.processor_quota(_) returned quota
      and cpu_limits.is_fewest(
        seen.processors.count,
        activity.cpus_below(result.total.cpus, activity.cpu_numbers),
        quota,
        cores,
      )
  }

  // Pipes are only read where something competes. Once they show which programs only feed a
  // pipeline, those no longer count.
  with_feeders = add_up(counted)
  joined = with_joints(with_competitors(scanned, counted), edit pipelines)
  tallies = without_feeders(joined, counted)
  total = add_up(tallies)
  tree = with_competitors(with_names(joined), tallies)

  memberships = read_memberships(tree)
  given = cpu_limits.given_processors(total.cpus, mounts, memberships)
  scene = if given is some(processors) {
    scene_of(tree, total, processors.at_most(cores, :option))
  } else {
    none
  }

  Snapshot { tree, tallies, total, with_feeders, memberships, given, scene }
}

// A process can only have loaded a library since the sample before if it has run.
pub fn Snapshot.read_new_libraries(self) -> List<Library> {
  var libraries = List<Library>()
  for at, member in @tree {
    if @tallies[at].used.ran > 0s { libraries.append(inspect.read_libraries(member)) }
  }

  libraries
}

fn add_up(tallies: [Tally]) -> Tally {
  claim result.competing == tallies.sum(tally => tally.competing)
  claim result.cpus == tallies.flat_map(tally => tally.cpus)

  var total = Tally {}
  for tally in tallies {
    total.competing += tally.competing
    total.blocked += tally.blocked
    total.asleep += tally.asleep
    total.used = total.used.plus(tally.used)
    total.used_by_competitors = total.used_by_competitors.plus(tally.used_by_competitors)
    total.cpus.extend(tally.cpus)
    total.newcomers.extend(tally.newcomers)
  }

  total
}

fn without_feeders(tree: Tree, tallies: [Tally]) -> List<Tally> {
  feeds = pipes.feeders(tree, tallies.map(tally => tally.competing + tally.blocked))
  List.filled_by(tallies.size, at => if feeds[at] { tallies[at].set_aside() } else { tallies[at] })
}

fn with_competitors(take tree: Tree, tallies: [Tally]) -> Tree {
  require tallies.size == tree.size
  claim result.sum(member => member.competing) == tallies.sum(tally => tally.competing)

  for at, edit member in tree { member.competing = tallies[at].competing }
  tree
}

fn with_joints(take tree: Tree, edit pipelines: Pipelines) -> Tree {
  joints = pipelines.advance(tree, inspect.read_streams(tree, pipes.may_be_piped(tree)))
  for at, edit member in tree { member.joint = joints[at] }
  tree
}

fn with_names(take tree: Tree) -> Tree {
  for edit member in tree { member.name = inspect.read_name(member) }
  tree
}

// Leaves out any process that has begun to exit.
fn read_memberships(tree: Tree) -> List<Text> {
  tree.filter_map(member => if member.competing > 0 {
    inspect.read_membership(member)
  } else {
    none
  })
}

// Returns none if nothing was competing.
fn scene_of(tree: Tree, total: Tally, processors: Processors) -> Scene? {
  shape = try layers.shape_of(tree)
  Scene { shape, processors, asleep: total.asleep, libraries: read_workers_libraries(tree) }
}

// A launcher that has one busy thread may only be starting its workers, so it isn't one of them.
fn read_workers_libraries(tree: Tree) -> List<Library> {
  var loaded = Set<Library>()
  for at, busy_children in layers.busy_children(tree) {
    if tree[at].competing > Int(busy_children > 0) {
      loaded.extend(inspect.read_libraries(tree[at]))
    }
  }

  Library.all.filter(library => loaded.has(library))
}
