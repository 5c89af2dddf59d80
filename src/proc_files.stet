// Reads files in /proc, where any process may exit at any moment. procfs.stet parses their text.
import io
import ./procfs { Stat }

// Reads the stat in a process's or a thread's folder.
pub fn read_stat(folder: Path) -> Stat? { procfs.parse_stat(try read_if_there("{folder}/stat")) }

// Reads a file of a process's. Returns none if it has exited, or is hidden from this user.
pub fn read_if_there(path: Path) -> List<u8>? {
  io.read(path) catch e {
    if is_out_of_reach(e) { return none }
    fail e
  }
}

// Returns the pids in /proc, or the thread ids in a process's task folder.
pub fn list_ids(folder: Path) -> List<Size> {
  names = io.list_names(folder) catch e {
    if is_out_of_reach(e) { return [] }
    fail e
  }

  names.filter_map(name => procfs.parse_size(name))
}

// `:other` is how ESRCH arrives, when a process exits between the open and the read.
fn is_out_of_reach(error: io.Error) -> Bool {
  error.reason is :missing | :other | :changed | :denied
}
