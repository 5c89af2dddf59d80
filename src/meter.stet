// Measures what a job holds, and how much it may hold.
import error
import io
import unix { Machine }
import ./cgroups
import ./effort { Effort }
import ./forks
import ./holdings { Measurement }
import ./inspect
import ./layers { Member, Tree }
import ./mappings { RamDisks }
import ./orphans { Orphans }
import ./procfs { Footprint }

pub type Meter { ram_disks: RamDisks, orphans: Orphans = Orphans.new(), next_check: MonotonicTime }

pub fn Meter.new(mountinfo: Str, first_check: MonotonicTime) -> Meter {
  Meter { ram_disks: RamDisks.parse(mountinfo), next_check: first_check }
}

// Moves on to a new sample, which came `span` after the one before. It has to see each one, whether
// or not it's measured, to know whose helper an orphan was.
pub fn Meter.advance(edit self, tree: Tree, span: Duration) { @orphans.advance(tree, span) }

// Measuring costs far more than the rest of a sample, so it has a pace of its own.
pub fn Meter.is_due(self, now: MonotonicTime) -> Bool { now >= @next_check }

// The job may use what it holds now and what's still free. All of that is read together, since each
// process's part of the shared memory changes whenever another forks or exits.
//
// `groups` are the job's control groups, and `asked` is the user's limit.
// Returns none if the busy workers have all exited, which leaves nothing to size a worker by.
pub fn Meter.measure(edit self, tree: Tree, groups: [Text], asked: Size?) -> Measurement? {
  claim if succeeds and result is some(memory) and asked is some(bytes) { memory.budget <= bytes }
  claim if succeeds and result is some(memory) {
    last with_footprints(seen, _) returned some(members)
      and seen == tree
      and last mappings.charge_job(read, _, _) returned charged
      and read == members
      and last forks.allow_for_exits(uncorrected, _) returned corrected
      and uncorrected == charged
      and last forks.settle(unsettled) returned settled
      and unsettled == corrected
      and last Orphans.put_back(_, given) returned placed
      and given == settled
      and last Measurement.of(measured, _) returned found
      and measured == placed
      and memory == found
  }

  effort = Effort.begin()
  :ok(machine) = Machine.memory() else fail error.other("the size of a page isn't known")
  mapped = tree.map(member => @ram_disks.mappings_in(inspect.read_maps(member)))
  found = with_footprints(tree, machine.page)
  var gone = Set<Size>()
  for at, member in tree {
    if inspect.has_left_its_script(member) { gone.add(at) }
  }

  meminfo = io.read("/proc/meminfo")
  available = procfs.parse_available_memory(meminfo)
    else fail error.other("/proc/meminfo has no MemAvailable")
  shared = procfs.parse_shared_memory(meminfo) else fail error.other("/proc/meminfo has no Shmem")
  room = cgroups.memory_room(groups)
  memory = found.map(members => {
    charged = mappings.charge_job(members, mapped, shared)
    corrected = forks.allow_for_exits(charged, gone)
    placed = @orphans.put_back(forks.settle(corrected))
    Measurement.of(placed, budget_of(placed, available, room, asked))
  })

  @next_check = Clock.monotonic() + effort.rest()
  memory
}

// Returns none if the busy workers have all exited.
fn with_footprints(tree: Tree, page_size: Int) -> Tree? {
  claim if succeeds and result is some(measured) {
    measured.size == tree.size and every at, member in tree {
      any inspect.read_footprint(asked, _) returned found {
        asked == member and measured[at] == Member { ..member, footprint: found else Footprint {} }
      }
    }
  }

  var members = copy tree[..], exited = Set<Size>()
  for at, member in tree {
    footprint = inspect.read_footprint(member, page_size)
    if footprint is none { exited.add(at) }
    members[at].footprint = footprint else Footprint {}
  }

  workers = layers.busy_workers(tree)
  if not workers.is_empty() and workers.all(at => exited.has(at)) { none } else { members }
}

// `available` is what's free on the machine, and `room` what's left under a control group's limit.
fn budget_of(tree: Tree, available: Size, room: Int?, asked: Size?) -> Size {
  claim result <= in_ram(tree) + available
  claim if room is some(bytes) { result == 0 or result <= in_ram(tree) + bytes }
  claim if asked is some(bytes) { result <= bytes }
  claim result == in_ram(tree) + available
    or (room is some(left) and result == max(in_ram(tree) + left, 0))
    or asked == result

  resident = tree.sum(member => member.footprint.charged + member.footprint.shared)
  var budget = resident + available
  if room is some(bytes) { budget = min(budget, max(resident + bytes, 0)) }
  if asked is some(bytes) { budget = min(budget, bytes) }
  budget
}

spec fn in_ram(tree: Tree) -> Int {
  tree.sum(member => member.footprint.charged) + tree.sum(member => member.footprint.shared)
}
