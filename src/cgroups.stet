// Finds the CPU quota and the memory limit that control groups, of either version, put on a job.
import io
import ./division { Width }
import ./procfs

pub type Controller = cpu | memory

// A mount under /sys/fs/cgroup. `root` is the group at its top, and `folder` is where it's mounted,
// as "" or "cpu/". `controllers` is none for version 2, which has them all.
data Mount { root: Text, folder: Text, controllers: List<Text>? }

pub type Mounts { mounts: List<Mount> }

pub fn Mounts.parse(mountinfo: Str) -> Mounts {
  Mounts { mounts: mountinfo.lines().filter_map(parse_mount) }
}

fn parse_mount(line: Str) -> Mount? {
  (place, some(system)) = line.cut_text(" - ") else return none
  [_, _, _, root, point, ..] = place.words().list() else return none
  [kind, _, options, ..] = system.words().list() else return none
  if kind != "cgroup" and kind != "cgroup2" { return none }
  mounted_at = "{point}/"
  Mount {
    root: root.replace(`\040`, " ").replace(`\134`, `\`).trim_suffix("/"),
    folder: try mounted_at.strip_prefix("/sys/fs/cgroup/"),
    controllers: if kind == "cgroup" { options.split(',').map(name => copy name) } else { none },
  }
}

// Returns the folders of a process's group and of those above it, given its /proc/PID/cgroup.
pub fn Mounts.groups(self, controller: Controller, membership: Str) -> List<Text> {
  (path, is_version_1) = group_path(controller, membership) else return []
  for mount in @mounts {
    matches = match mount.controllers {
      some(names) => is_version_1 and names.has(controller.name)
      none => not is_version_1
    }

    group = "{path}/"
    if not matches { continue }
    below = group.strip_prefix("{mount.root}/") else continue
    var folders: List<Text> = [mount.folder]
    for name in below.split('/') {
      // The group is outside this program's namespace, so its limits can't be seen.
      if name == ".." { return [] }
      if not name.is_empty() { folders.push("{folders[folders.size - 1]}{name}/") }
    }

    return folders
  }

  []
}

// The same for the groups that all of some processes are in. There has to be at least one.
pub fn Mounts.shared_groups(self, controller: Controller, memberships: [Text]) -> List<Text> {
  var groups = @groups(controller, memberships[0])
  for membership in memberships {
    if membership == memberships[0] { continue }
    others = @groups(controller, membership)
    groups.retain(group => others.has(group))
  }

  groups
}

// A controller is in version 2 unless a version 1 hierarchy has it.
fn group_path(controller: Controller, membership: Str) -> (Text, Bool)? {
  var unified: (Text, Bool)? = none
  for line in membership.lines() {
    (_, some(rest)) = line.cut(':') else continue
    (controllers, some(path)) = rest.cut(':') else continue
    if controllers.split(',').has(controller.name) { return (path, true) }
    if controllers.is_empty() { unified = (path, false) }
  }

  unified
}

// Returns the whole processors that the tightest quota allows, but at least one.
pub fn processor_quota(groups: [Text]) -> Width? {
  claim if succeeds {
    every group in groups { read_quota(group) returned _ }
  }

  claim if succeeds {
    every read_quota(_) returned found {
      if found is some((quota, period)) {
        result is some(count) and (count == 1 or count * period <= quota)
      }
    }
  }

  var quotas = List<Width>()
  for group in groups {
    invariant every read_quota(_) returned found {
      if found is some((quota, period)) { quotas.has(max(quota / period, 1)) }
    }

    (quota, period) = read_quota(group) else continue
    quotas.push(max(quota / period, 1))
  }

  quotas.min()
}

fn read_quota(group: Str) -> (Size, Width)? {
  if read(group, "cpu.max") is some(text) {
    (quota, period) = text.cut(' ')
    return (try parse_limit(quota), try Width.of(try parse_limit(try period)))
  }

  quota = try parse_limit(try read(group, "cpu.cfs_quota_us"))
  (quota, try Width.of(try parse_limit(try read(group, "cpu.cfs_period_us"))))
}

table MemoryLimit | limit_file: Str         | usage_file: Str         | stat_prefix: Str {
  hard            | "memory.max"            | "memory.current"        | ""
  throttled       | "memory.high"           | "memory.current"        | ""
  version_1       | "memory.limit_in_bytes" | "memory.usage_in_bytes" | "total_"
}

// Returns how many more bytes the tightest limit allows, which is negative if it has been passed.
// Cached files count as free, since the system drops them to make room.
pub fn memory_room(groups: [Text]) -> Int? {
  claim if succeeds {
    every room_under(_, _) returned found {
      if found is some(room) { result is some(least) and least <= room }
    }
  }

  var rooms = List<Int>()
  for group in groups {
    invariant every room_under(_, _) returned found {
      if found is some(left) { rooms.has(left) }
    }

    for kind in MemoryLimit.all {
      if room_under(group, kind) is some(room) { rooms.push(room) }
    }
  }

  rooms.min()
}

fn room_under(group: Str, kind: MemoryLimit) -> Int? {
  limit = try parse_limit(try read(group, kind.limit_file))
  var room = limit - try procfs.parse_size(try read(group, kind.usage_file))
  stat = try read(group, "memory.stat")
  for list in ["active_file", "inactive_file"] {
    room += try procfs.parse_size(try procfs.field(stat, "{kind.stat_prefix}{list} "))
  }

  room
}

// No limit is written as "max", as -1, or as a number near 2^63, none of which is a Size.
fn parse_limit(text: Str) -> Size? { procfs.parse_size(text) }

// Returns none if the group doesn't have the file, or has just been removed.
fn read(group: Str, name: Str) -> Text? {
  top: Path = "/sys/fs/cgroup"
  path = top.inside("{group}{name}") else panic("a group's folder is made of plain names")
  text = io.read_text(path) catch io.Error { reason: :missing | :other, .. } { return none }
  text.trim()
}
