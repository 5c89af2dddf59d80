// Finds the layers of launchers, workers and threads in one sample of a job.
import fnv
import ./division { Width, Widths, product }
import ./pipes { Joint, Piping }
import ./procfs { Footprint, Stat }

part proofs/layers

// Names one process, even after its pid is reused.
pub data ProcessId { pid: Size, started: Size }

// A process, as one sample saw it. `parent` is a position in the Tree. A scan finds its `stat`, and
// the name that it gives itself. The rest is filled in as the sample goes on.
pub data Member {
  parent: Size,
  name: Text,
  process: ProcessId = ProcessId { pid: 0, started: 0 },
  stat: Stat = Stat {},
  competing: Size = 0,  // of its threads
  joint: Joint = :apart,
  footprint: Footprint = Footprint {},
}

// A sample's processes. The first member stands for the whole job, and each of the others comes
// after its parent. Any list that goes with a Tree has an item for each member, at the same
// position.
pub type Tree = List<Member> where it.size > 0 and every i in 1..it.size { it[i].parent < i }

pub const the_job = Member { parent: 0, name: "the job" }

// The members other than the one that stands for the whole job.
pub fn processes_in(tree: Tree) -> [Member] { tree[1..] }

// A place where the job fans out. If the launcher is busy too, it counts as one of its own
// branches. `sized` is how many of a pipeline's programs are members for memory, by `places_of`.
pub data Layer {
  launcher: Text,
  width: Width,
  launcher_is_busy: Bool = false,
  piping: Piping = :apart,
  sized: Width = 1,
}

pub fn Layer.is_pipeline(self) -> Bool { @piping is :whole }

// Names a kind of process. The depth tells a pool's workers from the parent that they forked from.
pub data Role { depth: Size, name: Text }

// Names the processes that have the same programs all the way from the top of the job. `id` is a
// hash of those programs, and `parent` is the id of the lineage above.
pub data Lineage { id: u64, parent: u64, depth: Size }

pub const whole_job = Lineage { id: 0, parent: 0, depth: 0 }

// One process, for as long as it keeps its lineage.
pub data Instance { process: ProcessId, lineage: Lineage }

// A process that was busy or had something busy below it. `level` counts the layers that it's in.
// It's a member if it's the top of one branch of a layer, or the only worker of a job with none.
//
// A pipeline's programs all stay, so each counts for memory with the launcher, at its own size.
// Only those that have a layer below them are members.
pub data Place { lineage: Lineage, level: Size, is_member: Bool }

// What was competing at one moment. Each width is that of the layer's widest member.
pub data Shape {
  layers: List<Layer>,
  threads: Width,
  worker: Text,  // the program with the most competing threads in one process
  busy_processes: Size,
  competitors: Size,
  roles: List<Role>,  // of the busy processes, sorted
  places: List<Place>,
}

pub fn Shape.widths(self) -> Widths {
  Widths { processes: @layers.map(layer => layer.width), threads: @threads }
}

// The narrowest that each layer can be.
pub fn Shape.least_widths(self) -> List<Width> {
  @layers.map(layer => if layer.is_pipeline() { layer.width } else { Width(1) })
}

// The processors that it needs at its narrowest, with `kept` threads in each worker.
pub fn Shape.least_processors(self, kept: Width) -> Width {
  division.product_of(@least_widths()) * kept
}

// The same widths, with each pipeline as one member.
pub fn Shape.without_pipelines(self, widths: Widths) -> Widths {
  require widths.processes.size == @layers.size

  processes = List<Width>.filled_by(@layers.size, i => {
    if @layers[i].is_pipeline() { 1 } else { widths.processes[i] }
  })

  Widths { ..widths, processes }
}

// For each layer, how many members are counted in place of one, if each pipeline is taken for one.
pub fn Shape.copies(self) -> List<Width> {
  sized = @sized_layers().size
  List<Width>.filled_by(@layers.size, i => if i < sized { @layers[i].sized } else { 1 })
}

// The layers that count for memory, which leaves out any pipelines that have no pool below them.
pub fn Shape.sized_layers(self) -> [Layer] {
  last = @layers.find_last_where(layer => not layer.is_pipeline()) else return @layers[..0]
  @layers[..=last]
}

// Returns none if nothing was competing.
pub fn shape_of(tree: Tree) -> Shape? {
  // The threads that are shown for a worker were all competing in one process.
  claim (result is none) == tree.all(member => member.competing == 0)
  claim if result is some(shape) { tree.any(member => member.competing == shape.threads) }
  claim if result is some(shape) {
    shape.competitors == tree.sum(member => member.competing)
      and shape.busy_processes == tree.count(member => member.competing > 0)
  }

  // So a job that keeps to some widths has no more competitors than they multiply to.
  claim if result is some(shape) {
    workers = product(shape.layers.map(layer => layer.width))
    shape.busy_processes <= workers and shape.competitors <= workers * shape.threads
  }

  widest = try tree.max_by(member => member.competing)
  threads = try Width.of(widest.competing)
  var busy_roles = Set<Role>()
  for i, role in roles_of(tree) {
    if tree[i].competing > 0 { busy_roles.add(role) }
  }

  places = places_of(tree)
  proof at_most_the_widest(tree, threads)
  Shape {
    layers: with_sized_programs(layers_of(tree), tree, places),
    threads,
    worker: widest.name,
    busy_processes: tree.count(member => member.competing > 0),
    competitors: tree.sum(member => member.competing),
    roles: busy_roles.keys().sorted_by(role => (role.depth, role.name[..])),
    places,
  }
}

// A process with a single busy branch, such as a shell or `timeout` around a worker, isn't a layer.
fn layers_of(tree: Tree) -> List<Layer> {
  claim tree.count(member => member.competing > 0) <= product(result.map(layer => layer.width)) by {
    layers_have_room(result, tree)
  }

  children = busy_children(tree)
  pipings = pipes.pipings_of(tree)
  var layers = List<Layer>(), layers_through = List<Size>()
  for i, member in tree {
    invariant layers_through.size == i
    invariant every at in 0..i {
      layers_through[at] == layers_above(tree, at) + Int(fan_out(tree, at) > 1)
    }

    invariant every at in 0..i { covers(layers, tree, at) }

    above = if i == 0 { 0 } else { layers_through[member.parent] }
    launcher_is_busy = member.competing > 0
    width = children[i] + if launcher_is_busy { 1 } else { 0 }
    layers_through.push(if width > 1 { above + 1 } else { above })
    if width <= 1 { continue }

    layer = Layer { launcher: member.name, width, launcher_is_busy, piping: pipings[above] }
    if above == layers.size {
      layers.push(layer)
    } else if width > layers[above].width {
      layers[above] = layer
    }
  }

  layers
}

// A program that has a member's lineage is a member too, even if it's idle.
fn with_sized_programs(layers: [Layer], tree: Tree, places: [Place]) -> List<Layer> {
  claim result.map(layer => layer.width) == layers.map(layer => layer.width)

  members = Set.of(places.filter(place => place.is_member).map(place => place.lineage))
  var counts = List<Size>.filled(tree.size, 0), most = List<Width>.filled(layers.size, 1)
  levels = levels_of(tree)
  for at, lineage in lineages_of(tree) {
    parent = tree[at].parent
    level = levels[parent]
    if not members.has(lineage) or layers.get(level)?.is_pipeline() != true { continue }
    counts[parent] += 1
    most[level] = max(most[level], counts[parent])
  }

  List.filled_by(layers.size, level => Layer { ..layers[level], sized: most[level] })
}

// For each member, how many of its children have a competing thread in them or below them.
pub fn busy_children(tree: Tree) -> List<Size> {
  claim result.size == tree.size
  claim every at, count in result { count == branches(tree, at) }

  var counts = List<Size>.filled(tree.size, 0)
  for i in reverse 1..tree.size {
    invariant every at, count in counts { count == branches_from(tree, at, i) }

    if tree[i].competing > 0 or counts[i] > 0 { counts[tree[i].parent] += 1 }
  }

  counts
}

// For each member, its busy children, and one more if it's busy itself.
pub fn fan_outs(tree: Tree) -> List<Size> {
  children = busy_children(tree)
  List.filled_by(tree.size, at => children[at] + Int(tree[at].competing > 0))
}

// For each member, how many layers it's in.
pub fn levels_of(tree: Tree) -> List<Size> {
  widths = fan_outs(tree)
  var levels: List<Size> = [0]
  for member in tree[1..] {
    levels.push(levels[member.parent] + Int(widths[member.parent] > 1))
  }

  levels
}

fn roles_of(tree: Tree) -> List<Role> {
  claim result.size == tree.size
  claim every at, role in result {
    role.depth == depth_of(tree, at) and role.name == tree[at].name
  }

  var roles = List<Role>()
  for i, member in tree {
    depth = if i == 0 { 0 } else { roles[member.parent].depth + 1 }
    roles.push(Role { depth, name: member.name })
  }

  roles
}

// Returns the positions of the busy processes that have nothing busy below them.
pub fn busy_workers(tree: Tree) -> List<Size> {
  claim every at in result { is_busy_worker(tree, at) }
  claim every at in 0..tree.size {
    if is_busy_worker(tree, at) { result.has(at) }
  }

  var workers = List<Size>()
  for i, children in busy_children(tree) {
    if tree[i].competing > 0 and children == 0 { workers.push(i) }
  }

  workers
}

pub fn lineages_of(tree: Tree) -> List<Lineage> {
  claim result.size == tree.size and result[0] == whole_job
  claim every at in 1..tree.size {
    result[at].parent == result[tree[at].parent].id and result[at].depth > 0
  }

  var lineages: List<Lineage> = [whole_job]
  for member in tree[1..] {
    above = lineages[member.parent]
    id = fnv.hash_64(member.name, fnv.hash_64(above.id.le_bytes()))
    lineages.push(Lineage { id, parent: above.id, depth: above.depth + 1 })
  }

  lineages
}

pub fn instances_of(tree: Tree) -> List<Instance> {
  claim result.size == tree.size
    and every at, instance in result { instance.lineage == lineages_of(tree)[at] }

  lineages = lineages_of(tree)
  List.filled_by(tree.size, at => Instance { process: tree[at].process, lineage: lineages[at] })
}

// Returns each place once, and after the one above it.
pub fn places_of(tree: Tree) -> List<Place> {
  widths = fan_outs(tree)
  levels = levels_of(tree)
  pipings = pipes.pipings_of(tree)
  var has_a_layer = widths.map(width => width > 1)
  for i in reverse 1..tree.size {
    if has_a_layer[i] { has_a_layer[tree[i].parent] = true }
  }

  lineages = lineages_of(tree)
  var places = Set<Place>()
  for i in 1..tree.size {
    if widths[i] == 0 { continue }
    parent = tree[i].parent
    is_member = if widths[parent] > 1 {
      pipings[levels[parent]] is not :whole or has_a_layer[i]
    } else {
      pipings.is_empty() and tree[i].competing > 0
    }

    places.add(Place { lineage: lineages[i], level: max(levels[i], Int(is_member)), is_member })
  }

  places.keys()
}

spec fn is_busy_worker(tree: Tree, at: Int) -> Bool {
  busy(tree, at) == 1 and branches(tree, at) == 0
}

spec fn depth_of(tree: Tree, at: Int) -> Int {
  decreases at

  if at < 1 or at >= tree.size { 0 } else { depth_of(tree, tree[at].parent) + 1 }
}
