// Tells a launcher's helpers from its members, by how long they slept while the others were busy.
//
// That depends on the width of the launcher's layer, which isn't known until the stage ends. So the
// times are kept apart by how many branches were busy.
import ./division { Width }
import ./layers { Instance, ProcessId, Role, Tree }
import ./suspects { Suspects }

const least_busy_time = 1s
pub const least_sleep = least_busy_time * 3 / 4

pub type Doing =
  | sleeping  // Nothing competes in it or below it.
  | alone     // It competes, and has no children.
  | working

pub data Sighting { process: ProcessId, doing: Doing }

// One launcher's children at one sample, and how many of them weren't asleep.
pub data Roll { launcher: Instance, busy: Size, children: List<Sighting> }

pub fn rolls_of(tree: Tree) -> List<Roll> {
  busy = layers.busy_children(tree)
  var rolls = List<Roll>()
  for at, launcher in layers.instances_of(tree) {
    rolls.push(Roll { launcher, busy: busy[at], children: [] })
  }

  for at in reverse 1..tree.size {
    is_busy = tree[at].competing > 0 or busy[at] > 0
    doing: Doing = if not is_busy {
      :sleeping
    } else if rolls[at].children.is_empty() {
      :alone
    } else {
      :working
    }

    rolls[tree[at].parent].children.push(Sighting { process: tree[at].process, doing })
  }

  // An only child has no members beside it. Otherwise a store that's loading before its pool starts
  // would pass for half of a pool of two.
  rolls.retain(roll => roll.busy > 0 and roll.children.size > 1)
  rolls
}

data Presence { there: Duration = 0s, asleep: Duration = 0s, alone: Duration = 0s }

// Some of the time under one launcher, and how each of its children spent that.
data Shift { lasted: Duration = 0s, children: Map<ProcessId, Presence> = Map() }

fn Shift.add(edit self, other: Shift) {
  @lasted += other.lasted
  for child, presence in other.children {
    edit own = @children.get_or_insert(child, Presence {})
    own.there += presence.there
    own.asleep += presence.asleep
    own.alone += presence.alone
  }
}

// Where the members are scripts that wait for their workers, one that's busy alone is still
// loading. That's left out, since it's slow when the job is crowded and can run well into the
// workers' time.
fn Shift.is_slept_through(self, presence: Presence, members_wait: Bool) -> Bool {
  time = if members_wait { @lasted - presence.alone } else { @lasted }
  @lasted >= least_busy_time
    and presence.there == @lasted
    and presence.asleep >= max(time * 3 / 4, least_sleep)
}

// Each shift is found by its launcher and the number of busy branches that it had.
pub type Attendance { shifts: Map<(Instance, Size), Shift> = Map() }

// One sample, which stands for the time `span`.
pub fn Attendance.of(rolls: [Roll], span: Duration) -> Attendance {
  shifts = Map.of(rolls, roll => {
    children = Map.of(roll.children, child => {
      asleep = span * Int(child.doing is :sleeping)
      (child.process, Presence { there: span, asleep, alone: span * Int(child.doing is :alone) })
    })

    ((roll.launcher, roll.busy), Shift { lasted: span, children })
  })

  Attendance { shifts }
}

pub fn Attendance.add(edit self, other: Attendance) {
  for key, shift in other.shifts { @shifts.get_or_insert(key, Shift {}).add(shift) }
}

pub fn Attendance.keep_only(edit self, suspects: Suspects) {
  @shifts.retain((key, _) => suspects.may_have_helpers(key.0.process))
  for _, edit shift in @shifts {
    shift.children.retain((child, _) => suspects.may_be_helper(child))
  }
}

// `widths` has the seen width of the layer under each launcher, by the id of its lineage. `roles`
// are those that were seen to compete.
pub fn Attendance.helpers(self, widths: Map<u64, Width>, roles: [Role]) -> Set<ProcessId> {
  var half_busy = Map<Instance, Shift>()
  for (launcher, busy), shift in @shifts {
    width = widths.get(launcher.lineage.id) else continue
    if busy * 2 >= width { half_busy.get_or_insert(launcher, Shift {}).add(shift) }
  }

  var helpers = Set<ProcessId>()
  for launcher, shift in half_busy {
    members_wait = not roles.any(role => role.depth == launcher.lineage.depth + 1)
    for child, presence in shift.children {
      if shift.is_slept_through(presence, members_wait) { helpers.add(child) }
    }
  }

  helpers
}
