// Parses the text of files in /proc. Each function returns none if the text isn't in the form that
// proc(5) describes.

// The fields that are used from a process's or a thread's `stat`. The defaults are for a member of
// a Tree that isn't a living process.
pub data Stat {
  name: Text = "",
  is_runnable: Bool = false,  // It's on a processor, or queueing for one.
  is_stopped: Bool = false,   // by a signal, as after Ctrl-Z
  is_exiting: Bool = false,   // It has begun to, and may have finished.
  has_exited: Bool = false,
  is_forked: Bool = false,  // It's a copy of its parent, and hasn't started another program.
  // It's forked, isn't asleep, and has run for under a hundredth of a second.
  is_starting: Bool = false,
  parent: Size = 0,
  group: Int = 0,  // its process group, or -1 if it's being reaped
  session: Int = 0,
  // Its processor time, with that of the threads and the children that it has outlived.
  ticks: Size = 0,
  thread_count: Size = 0,
  started: Size = 0,  // With the pid, this names one process even after the pid is reused.
  resident_pages: Size = 0,
}

const exiting_flag = 0x4  // Linux's PF_EXITING
const forked_flag = 0x40  // Linux's PF_FORKNOEXEC

pub fn parse_stat(text: [u8]) -> Stat? {
  // A program can put anything in its name, including spaces and parentheses.
  (head, some(tail)) = text.cut_last(')') else return none
  (_, some(name)) = head.cut('(') else return none
  fields = tail.words().list()
  if fields.size < 22 { return none }
  flags = try parse_size(fields[6])
  is_forked = (flags & forked_flag) != 0
  own_ticks = try parse_sum(fields[11], fields[12])
  has_run = own_ticks > 0
  Stat {
    name: name.utf8_lossy(),
    is_runnable: fields[0] == "R".bytes,
    is_stopped: fields[0] == "T".bytes,
    is_exiting: (flags & exiting_flag) != 0,
    has_exited: fields[0] == "Z".bytes or fields[0] == "X".bytes,
    is_forked,
    is_starting: is_forked and not has_run and (fields[0] == "R".bytes or fields[0] == "D".bytes),
    parent: try parse_size(fields[1]),
    group: try fields[2].to_int(),
    session: try fields[3].to_int(),
    ticks: try Size.of(own_ticks + try parse_sum(fields[13], fields[14])),
    thread_count: try parse_size(fields[17]),
    started: try parse_size(fields[19]),
    resident_pages: try parse_size(fields[21]),
  }
}

fn parse_sum(a: [u8], b: [u8]) -> Size? { Size.of(try parse_size(a) + try parse_size(b)) }

pub type Elapsed = Duration where it >= 0s

// The time that threads have spent on a processor, and ready to run but queueing for one.
pub data Usage { ran: Elapsed = 0s, queued: Elapsed = 0s }

pub fn Usage.plus(self, other: Usage) -> Usage {
  Usage { ran: @ran + other.ran, queued: @queued + other.queued }
}

// The time for which the threads wanted a processor.
pub fn Usage.demand(self) -> Duration { @ran + @queued }

pub fn parse_schedstat(text: [u8]) -> Usage? {
  [ran, queued, ..] = text.words().list() else return none
  Usage { ran: try parse_nanoseconds(ran), queued: try parse_nanoseconds(queued) }
}

fn parse_nanoseconds(digits: [u8]) -> Duration? {
  Duration.checked_from_micros(Int(try digits.to_u64() / 1000))
}

// The fields that are used from a thread's `status`.
pub data Status { is_runnable: Bool, cpus: List<CpuRange>, sleeps: Size = 0 }
pub data CpuRange { first: u16, last: u16 }

pub fn parse_status(text: [u8]) -> Status? {
  cpus = try parse_cpus(try field(text, "Cpus_allowed_list:"))
  sleeps = if field(text, "voluntary_ctxt_switches:") is some(count) {
    try parse_size(count)
  } else {
    0
  }

  Status { is_runnable: (try field(text, "State:")).starts_with("R"), cpus, sleeps }
}

// Reads a list such as "0-3,8".
pub fn parse_cpus(text: [u8]) -> List<CpuRange>? {
  var cpus = List<CpuRange>()
  for range in text.trim().split(',') {
    (low, high) = range.cut('-')
    first = try u16.of(try parse_size(low))
    last = try u16.of(try parse_size(high else low))
    if last < first { return none }
    cpus.push(CpuRange { first, last })
  }

  cpus
}

// A process's memory, in bytes. It leaves out cached files, which the system can drop.
//
// As it's read, a process is `charged` for the pages that it shares with no other. Later, a script
// is also charged for what it shares with its forks (forks.stet), and the whole job for its shared
// mappings (mappings.stet).
pub data Footprint {
  charged: Size = 0,  // in RAM, and counted for as long as this one stays
  shared: Size = 0,  // its part of what's in RAM and shared, such as a parent's data after a fork
  inherited: Size = 0,  // how much of `shared` only a fork could have shared
  inherited_in_full: Size = 0,  // the whole size of the pages that `inherited` is its part of
  swapped: Size = 0,
  mapped: Size = 0,  // its part of the shared memory, which mappings.stet counts for the whole job
} where inherited <= shared

pub fn Footprint.set_inherited(edit self, bytes: Size) {
  self = Footprint { ..self, shared: @shared - @inherited + bytes, inherited: bytes }
}

// `private` is what `parse_private` found, if the rollup needs that.
pub fn parse_smaps_rollup(text: [u8], private: Size? = none) -> Footprint? {
  // Linux only gives these two from 5.3 on. Before that, cached files count too.
  cached = kilobytes(text, "Pss_File:") else 0
  mapped = kilobytes(text, "Pss_Shmem:") else 0
  resident = try Size.of(try kilobytes(text, "Pss:") - cached - mapped)
  own = min(private else try kilobytes(text, "Private_Dirty:"), resident)
  inherited = (kilobytes(text, "Pss_Anon:") else 0).clamp(own, resident) - own
  Footprint {
    charged: own,
    shared: resident - own,
    inherited,
    inherited_in_full: max((kilobytes(text, "Anonymous:") else 0) - own, 0),
    swapped: try kilobytes(text, "SwapPss:"),
    mapped,
  }
}

// Private_Dirty includes the pages of files and shared memory that no other process has touched. A
// rollup only says how much of it is the process's own if none of those are dirty, or if it shares
// nothing through a fork.
pub fn needs_smaps(rollup: [u8]) -> Bool {
  anonymous = kilobytes(rollup, "Pss_Anon:") else return true
  if kilobytes(rollup, "Anonymous:") == anonymous { return false }
  dirty = kilobytes(rollup, "Pss_Dirty:") else return true
  (dirty - anonymous).abs() > few_pages
}

// Most pools have dirtied a few pages of shared memory, for their locks.
const few_pages = 64 << 10

// Returns the bytes that a process has to itself, and that aren't a file's or shared memory.
pub fn parse_private(smaps: [u8]) -> Size? {
  var total: Size? = none, dirty: Size = 0
  for line in smaps.split('\n') {
    if line.starts_with("Private_Dirty:") {
      dirty = try kilobytes(line, "Private_Dirty:")
    } else if line.starts_with("Anonymous:") {
      total = try Size.of((total else 0) + min(dirty, try kilobytes(line, "Anonymous:")))
    }
  }

  total
}

// Returns the shared memory that a process has touched, given its `status`.
pub fn parse_resident_shared(status: [u8]) -> Size? { kilobytes(status, "RssShmem:") }

const read_write_flag = 0o2  // Linux's O_RDWR, which sockets have

// O_LARGEFILE is one of these, by the kind of processor. Linux adds it to all that's opened by
// name.
const opened_flags = 0o700000

// Returns the inode in a descriptor's `fdinfo`, if it's one end of a pipe that has no name. Linux
// only gives that from 5.14 on.
pub fn parse_pipe(text: [u8]) -> Size? {
  flags = try (try field(text, "flags:")).parse_digits(8)
  if (flags & (read_write_flag | opened_flags)) != 0 { return none }
  parse_size(try field(text, "ino:"))
}

pub fn parse_available_memory(meminfo: [u8]) -> Size? { kilobytes(meminfo, "MemAvailable:") }
pub fn parse_shared_memory(meminfo: [u8]) -> Size? { kilobytes(meminfo, "Shmem:") }

// Returns the rest of the line that starts with `label`.
pub fn field(text: [u8], label: Str) -> [u8]? {
  for line in text.split('\n') {
    if line.strip_prefix(label) is some(value) { return value.trim() }
  }

  none
}

// Returns the bytes in a line such as "Pss:   12 kB".
fn kilobytes(text: [u8], label: Str) -> Size? {
  count = try parse_size(try (try field(text, label)).strip_suffix(" kB"))
  Size.of(try count.checked_mul(1024))
}

pub fn parse_size(digits: [u8]) -> Size? { Size.of(try digits.parse_digits(10)) }
