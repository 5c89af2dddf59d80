// Counts a job's shared memory. Its pages stay for as long as anything has it, even once the worker
// that wrote them has exited, and then no process shows them. So it's counted by what's mapped.
import ./layers { Tree }

// The devices of the file systems that keep their files in RAM, as /proc/PID/maps writes them.
pub type RamDisks { devices: Set<Text> }

pub fn RamDisks.parse(mountinfo: Str) -> RamDisks {
  RamDisks { devices: Set.of(mountinfo.lines().filter_map(ram_disk_in)) }
}

// In a container, /dev is one too, but what's mapped from it is hardware.
fn ram_disk_in(line: Str) -> Text? {
  if not line.contains(" - tmpfs ") { return none }
  [_, _, device, _, point, ..] = line.words().list() else return none
  (major, some(minor)) = device.cut(':') else return none
  if point == "/dev" { return none }
  "{(try major.to_int()).hex(2)}:{(try minor.to_int()).hex(2)}"
}

// How Linux names shared memory that has no file, and a container's own /dev/shm.
const shared_names: List<Text> = [
  "/dev/zero (deleted)",
  "[anon_shmem:",
  "/memfd:",
  "/SYSV",
  "/dev/shm/",
]

// One piece of shared memory. System V numbers its own, so they may have another's inode.
pub data Segment { device: Text, inode: u64, is_system_v: Bool }

// The bytes that a process maps of a segment.
pub data Mapping { segment: Segment, offset: Size, size: Size }

// Returns the shared memory that's in a process's /proc/PID/maps.
pub fn RamDisks.mappings_in(self, maps: [u8]) -> List<Mapping> {
  maps.split('\n').filter_map(line => @mapping_in(line))
}

fn RamDisks.mapping_in(self, line: [u8]) -> Mapping? {
  path = line[try line.find_in(path_start)..]
  [range, _, offset, device, inode, ..] = line.words().list() else return none
  if not shared_names.any(name => path.starts_with(name)) and not @devices.has(try device.utf8()) {
    return none
  }

  (start, some(end)) = range.cut('-') else return none
  Mapping {
    segment: Segment {
      device: device.utf8_lossy(),
      inode: try inode.to_u64(),
      is_system_v: path.starts_with("/SYSV"),
    },
    offset: try parse_hex(offset),
    size: try Size.of(try parse_hex(end) - try parse_hex(start)),
  }
}

const path_start = ascii_set("/[")

fn parse_hex(digits: [u8]) -> Size? { Size.of(try digits.parse_digits(16)) }

// Charges the whole job for its shared memory, since samples can't tell that any would go away with
// a worker. It isn't added to `shared`, since that may cover what a loading script holds.
// `mappings` are each member's.
//
// A segment counts once, from its start to the furthest byte that's mapped. Much of that may never
// have been written, so the total is no more than `on_machine`, which is all that there is.
pub fn charge_job(measured: Tree, mappings: [List<Mapping>], on_machine: Size) -> Tree {
  require measured.size == mappings.size

  // It never lowers the count of anything else.
  claim result.size == measured.size and every at in 1..result.size { result[at] == measured[at] }
  claim result[0].footprint.charged >= measured[0].footprint.charged
  claim result[0].footprint.shared == measured[0].footprint.shared

  var ends = Map<Segment, Int>(), unlisted = 0
  for at, of_process in mappings {
    for mapping in of_process {
      edit end = ends.get_or_insert(mapping.segment, 0)
      end = max(end, mapping.offset + mapping.size)
    }

    // Its mappings may be hidden, or be of a file system that this program can't see.
    listed = of_process.sum(mapping => mapping.size)
    unlisted += max(measured[at].footprint.mapped - listed, 0)
  }

  var members = copy measured[..]
  members[0].footprint.charged += Size(min(ends.values().sum() + unlisted, on_machine))
  members
}
