// Reads what a job's processes are doing, without stopping or tracing them.
import system
import unix { Machine }
import ./activity { Reading }
import ./knobs { Library }
import ./layers { Member, Tree }
import ./pipes { Streams }
import ./proc_files { list_ids, read_if_there, read_stat }
import ./procfs { CpuRange, Footprint }

// Returns each member's threads.
//
// Reading them all takes time, in which one stage may end and the next begin. So a thread only
// counts as runnable if it is in each of two passes, which puts it at the moment between the two.
pub fn read_threads(tree: Tree) -> List<List<Reading>> {
  online = read_online_cpus()
  first_pass = tree.map(read_states)
  List.filled_by(tree.size, at => {
    threads = first_pass[at].filter_map(
      ((id, was_runnable)) => read_thread(tree[at].process.pid, id, was_runnable, online)
    )

    activity.without_wakers(threads)
  })
}

// Returns each thread's id, and whether it's runnable.
fn read_states(member: Member) -> List<(Size, Bool)> {
  folder = folder_of(member) else return []
  list_ids("{folder}/task").map(id => (id, read_stat("{folder}/task/{id}")?.is_runnable == true))
}

fn read_thread(pid: Size, id: Size, was_runnable: Bool, online: [CpuRange]) -> Reading? {
  folder: Path = "/proc/{pid}/task/{id}"
  usage = try procfs.parse_schedstat(try read_if_there("{folder}/schedstat"))
  if not was_runnable { return Reading { id, is_runnable: false, usage } }
  status = try procfs.parse_status(try read_if_there("{folder}/status"))
  cpus = usable(status.cpus, online)
  Reading { id, is_runnable: status.is_runnable, usage, cpus, sleeps: status.sleeps }
}

fn read_online_cpus() -> List<CpuRange> {
  procfs.parse_cpus(read_if_there("/sys/devices/system/cpu/online") else return []) else []
}

// An affinity may list processors that are offline, or that a virtual machine has yet to be given.
// If none of them is said to be online, as in a container that hides or renumbers them, all count.
fn usable(affinity: [CpuRange], online: [CpuRange]) -> List<CpuRange> {
  var both = List<CpuRange>()
  for allowed in affinity {
    for there in online {
      range = CpuRange {
        first: max(allowed.first, there.first),
        last: min(allowed.last, there.last),
      }

      if range.first <= range.last { both.push(range) }
    }
  }

  if both.is_empty() { copy affinity } else { both }
}

// Returns the name of a process's program, with its script if it's an interpreter. The program's
// file is preferred to the name that the process gives itself, which often differs for each worker.
pub fn read_name(member: Member) -> Text {
  pid = member.process.pid
  program = if pid > 0 and Machine.process(pid) is :ok(info) { info.name } else { member.name }
  if not is_interpreter(program) { return program }
  command_line = read_if_there("/proc/{pid}/cmdline") else return program
  match script_in(command_line) {
    some(script) => "{program} {script}"
    none => program
  }
}

const interpreters: List<Text> = [
  "bash", "dash", "julia", "node", "perl", "python", "R", "ruby", "sh", "zsh",
]

fn is_interpreter(program: Str) -> Bool { interpreters.has(program.trim_chars(version_characters)) }

const version_characters = ascii_set("0123456789.")

// Only a name that's surely the script is returned. Code and data that follow an option would make
// each worker look like a different program.
fn script_in(command_line: [u8]) -> Text? {
  words = command_line.split(0).list()
  script = match words.find_where(word => word.starts_with("--file=")) {
    some(at) if words[0].ends_with("/R") => words[at]["--file=".size..]  // as Rscript starts R
    else => try words.get(1)
  }

  if script.is_empty() or script.starts_with("-") { return none }
  (script.split('/').last() else script).utf8_lossy()
}

pub fn read_libraries(member: Member) -> List<Library> { knobs.libraries_in(read_maps(member)) }

// It's empty if the process has exited, or is another user's.
pub fn read_maps(member: Member) -> List<u8> {
  folder = living_folder(member) else return []
  read_if_there("{folder}/maps") else []
}

// Returns the streams of each member that's wanted, or none if its input can't be read. An output
// is only read if a sibling's input is a pipe.
pub fn read_streams(tree: Tree, is_wanted: [Bool]) -> List<Streams?> {
  var streams = List<Streams?>(), has_reader = Set<Size>()
  for at, member in tree {
    if not is_wanted[at] {
      streams.push(Streams {})
      continue
    }

    own = read_descriptor(member, 0).map(text => Streams { input: procfs.parse_pipe(text) })
    if own?.input is not none { has_reader.add(member.parent) }
    streams.push(own)
  }

  for at, member in tree {
    if not is_wanted[at] or not has_reader.has(member.parent) { continue }
    output = procfs.parse_pipe(read_descriptor(member, 1) else continue) else continue
    streams[at] = Streams { input: streams[at]?.input, output }
  }

  streams
}

// The links in fd/ would say more, but they lead out of /proc, so the limits keep that folder
// closed.
fn read_descriptor(member: Member, number: Int) -> List<u8>? {
  read_if_there("{try living_folder(member)}/fdinfo/{number}")
}

// Returns the list of a process's control groups, or none if it has begun to exit. Version 1 shows
// it in the top group from then on, so that's checked after the list is read.
pub fn read_membership(member: Member) -> Text? {
  folder = try living_folder(member)
  text = try read_if_there("{folder}/cgroup")
  if (try read_stat(folder)).is_exiting { none } else { system.decode_file_name(text) }
}

// Returns none if the process has exited, or has begun to and given up its memory.
//
// This walks the process's page tables, so it takes some 10 ms for each GiB.
pub fn read_footprint(member: Member, page_size: Int) -> Footprint? {
  folder = try living_folder(member)
  if read_pages(folder) is some(footprint) { return footprint }

  // Another user's process only shows its resident size, with no word on who shares it. That's read
  // again, or a worker that has just exited would be charged for all that it shared with its
  // parent.
  mapped = procfs.parse_resident_shared(read_if_there("{folder}/status") else []) else 0
  stat = try read_stat(folder)
  if stat.resident_pages == 0 { return none }
  Footprint { charged: max(stat.resident_pages * page_size - mapped, 0), mapped }
}

// `smaps` takes a second walk and is far longer, so it's only read if the rollup won't do.
fn read_pages(folder: Path) -> Footprint? {
  rollup = try read_if_there("{folder}/smaps_rollup")
  if not procfs.needs_smaps(rollup) { return procfs.parse_smaps_rollup(rollup) }
  private = try procfs.parse_private(try read_if_there("{folder}/smaps"))
  procfs.parse_smaps_rollup(rollup, private)
}

// Whether a process that was a fork at the scan has since begun to exit, or started another
// program.
pub fn has_left_its_script(member: Member) -> Bool {
  if not member.stat.is_forked { return false }
  stat = read_stat(living_folder(member) else return true) else return true
  stat.is_exiting or not stat.is_forked
}

// Once a process's first thread has exited, only the others show its memory and its groups.
fn living_folder(member: Member) -> Path? {
  folder = try folder_of(member)
  if not member.stat.has_exited { return folder }
  id = try list_ids("{folder}/task").first_where(id => id != member.process.pid)
  thread: Path = "{folder}/task/{id}"
  thread
}

// The member that stands for the whole job has none, so nothing is ever read of it.
fn folder_of(member: Member) -> Path? {
  if member.process.pid == 0 { return none }
  folder: Path = "/proc/{member.process.pid}"
  folder
}
