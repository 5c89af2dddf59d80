// Tells a launcher's helpers from its members, by how long they slept while the others were busy.
//
// That depends on the width of the launcher's layer, which isn't known until the stage ends. So the
// times are kept apart by how many branches were busy.
import ./division { Width }
import ./layers { Instance, ProcessId, Tree }
import ./suspects { Suspects }

const least_busy_time = 1s
pub const least_sleep = least_busy_time * 3 / 4

// A process is asleep if nothing competes in it or below it.
pub data Sighting { process: ProcessId, is_asleep: Bool }

// One launcher's children at one sample, and how many of them weren't asleep.
pub data Roll { launcher: Instance, busy: Size, children: List<Sighting> }

pub fn rolls_of(tree: Tree) -> List<Roll> {
  busy = layers.busy_children(tree)
  var rolls = List<Roll>()
  for at, launcher in layers.instances_of(tree) {
    rolls.push(Roll { launcher, busy: busy[at], children: [] })
  }

  for at in 1..tree.size {
    is_asleep = tree[at].competing == 0 and busy[at] == 0
    rolls[tree[at].parent].children.push(Sighting { process: tree[at].process, is_asleep })
  }

  // An only child has no members beside it. Otherwise a store that's loading before its pool starts
  // would pass for half of a pool of two.
  rolls.retain(roll => roll.busy > 0 and roll.children.size > 1)
  rolls
}

data Presence { there: Duration = 0s, asleep: Duration = 0s }

// Some of the time under one launcher, and how each of its children spent that.
data Shift { lasted: Duration = 0s, children: Map<ProcessId, Presence> = Map() }

fn Shift.add(edit self, other: Shift) {
  @lasted += other.lasted
  for child, presence in other.children {
    edit own = @children.get_or_insert(child, Presence {})
    own.there += presence.there
    own.asleep += presence.asleep
  }
}

fn Shift.is_slept_through(self, presence: Presence) -> Bool {
  @lasted >= least_busy_time and presence.there == @lasted and presence.asleep * 4 >= @lasted * 3
}

// Each shift is found by its launcher and the number of busy branches that it had.
pub type Attendance { shifts: Map<(Instance, Size), Shift> = Map() }

// One sample, which stands for the time `span`.
pub fn Attendance.of(rolls: [Roll], span: Duration) -> Attendance {
  shifts = Map.of(rolls, roll => {
    children = Map.of(roll.children, child => {
      (child.process, Presence { there: span, asleep: span * Int(child.is_asleep) })
    })

    ((roll.launcher, roll.busy), Shift { lasted: span, children })
  })

  Attendance { shifts }
}

pub fn Attendance.add(edit self, other: Attendance) {
  for key, shift in other.shifts { @shifts.get_or_insert(key, Shift {}).add(shift) }
}

pub fn Attendance.keep_only(edit self, suspects: Suspects) {
  @shifts.retain((key, _) => suspects.may_have_helpers(key.0.process))
  for _, edit shift in @shifts {
    shift.children.retain((child, _) => suspects.may_be_helper(child))
  }
}

// `widths` has the seen width of the layer under each launcher, by the id of its lineage.
pub fn Attendance.helpers(self, widths: Map<u64, Width>) -> Set<ProcessId> {
  var half_busy = Map<Instance, Shift>()
  for (launcher, busy), shift in @shifts {
    width = widths.get(launcher.lineage.id) else continue
    if busy * 2 >= width { half_busy.get_or_insert(launcher, Shift {}).add(shift) }
  }

  var helpers = Set<ProcessId>()
  for _, shift in half_busy {
    for child, presence in shift.children {
      if shift.is_slept_through(presence) { helpers.add(child) }
    }
  }

  helpers
}
