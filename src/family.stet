// Finds the processes that belong to a job.
import io
import ./layers { Member, ProcessId, Tree, processes_in }
import ./procfs { Stat }
import ./proc_files { list_ids, read_stat }

pub type Family {
  watcher: Size,  // this program, which is never part of the job
  has_watchers_children: Bool,
  origin: Member? = none,    // the process that was attached to, as it was then
  groups: Set<Int> = Set(),  // the process groups of the latest scan's members
  // When each member started. A member stays one even if its parent exits.
  members: Map<Size, Size> = Map(),
  // The same for the children that the watcher began with, and all that came from them.
  inherited: Map<Size, Size> = Map(),
  // For how many scans in a row each other pid has been outside the job.
  strangers: Map<Size, Size> = Map(),
}

// A process whose parent exits during a scan can look like a stranger, so once isn't enough.
const scans_to_be_sure = 2

// Its pid may pass to one of the job's processes between two scans, so it's still read now and
// then.
const scans_between_checks = 10

// The job is all that this program starts from now on. It may have children already, since a shell
// that execs its last command leaves it those that it had.
pub fn Family.below(watcher: Size) -> Family {
  var family = Family { watcher, has_watchers_children: true }
  _ = family.scan()
  family.inherited = replace(edit family.members, Map())
  family
}

// The job is one process and all that it starts.
pub fn Family.of(pid: Size, watcher: Size) -> Family {
  var family = Family { watcher, has_watchers_children: false }
  stat = read_stat("/proc/{pid}") else return family
  family.members[pid] = stat.started
  family.origin = member_of(pid, stat, parent: 0)
  family
}

// Returns the job's living processes.
pub fn Family.scan(edit self) -> Tree {
  var stats = Map<Size, Stat>(), strangers = Map<Size, Size>()
  for pid in list_ids("/proc") {
    scans = @strangers.get(pid) else 0
    if scans >= scans_to_be_sure and (scans + pid) % scans_between_checks != 0 {
      strangers[pid] = scans + 1
    } else if pid != @watcher and read_stat("/proc/{pid}") is some(stat) {
      // A process whose first thread has exited looks dead while its others run on.
      if not stat.has_exited or stat.thread_count > 1 { stats[pid] = stat }
    }
  }

  @inherited = starts_of(relatives_among(stats, @inherited, none))
  stats.retain((pid, _) => not @inherited.has(pid))
  tree = @find_members(stats)
  for pid, _ in stats {
    if not @members.has(pid) { strangers[pid] = (@strangers.get(pid) else 0) + 1 }
  }

  @strangers = strangers
  tree
}

// Each process that was left behind may lead to other groups, so the search is repeated.
fn Family.find_members(edit self, stats: Map<Size, Stat>) -> Tree {
  adopter: Size? = if @has_watchers_children { @watcher } else { none }
  earlier_groups = replace(edit @groups, Set())
  loop {
    tree = relatives_among(stats, @members, adopter)
    @members = starts_of(tree)
    @groups = Set.of(processes_in(tree).map(member => member.stat.group))
    for pid, stat in stats {
      is_in_group = @groups.has(stat.group) or earlier_groups.has(stat.group)
      if is_in_group and not @members.has(pid) and @was_left_behind(pid, stat) {
        @members[pid] = stat.started
      }
    }

    if @members.size == processes_in(tree).size { return tree }
  }
}

// Whether a process in one of an attached job's groups started after the job, and lost its parent
// before a scan saw whose it was. Under `run`, the watcher adopts those itself.
fn Family.was_left_behind(self, pid: Size, stat: Stat) -> Bool {
  origin = @origin else return false
  is_younger = (stat.started, pid) > (origin.stat.started, origin.process.pid)
  is_stranger = (@strangers.get(pid) else 0) >= scans_to_be_sure
  if not is_younger or is_stranger or stat.group == pid { return false }

  // Whatever adopts orphans is outside their group. So is a shell with job control, which may have
  // put this in a pipeline with the job.
  parent = read_stat("/proc/{stat.parent}") else return true
  stat.parent == 1
    or parent.session != stat.session
    or (parent.group != stat.group and stat.parent != origin.stat.parent)
}

fn starts_of(tree: Tree) -> Map<Size, Size> {
  Map.of(processes_in(tree), member => (member.process.pid, member.process.started))
}

fn member_of(pid: Size, stat: Stat, parent: Size) -> Member {
  Member { parent, name: stat.name, process: ProcessId { pid, started: stat.started }, stat }
}

// Returns the living members, the children of `adopter`, and all that's below them.
fn relatives_among(stats: Map<Size, Stat>, members: Map<Size, Size>, adopter: Size?) -> Tree {
  var children = Map<Size, List<Size>>(), known = Set<Size>()
  for pid, stat in stats {
    children.get_or_insert(stat.parent, []).push(pid)
    if adopter == stat.parent or members.get(pid) == stat.started { known.add(pid) }
  }

  var tree: List<Member> = [layers.the_job], at = 1
  for pid in known {
    stat = stats[pid]
    if not known.has(stat.parent) { tree.push(member_of(pid, stat, parent: 0)) }
  }

  while at < tree.size {
    pid = tree[at].process.pid
    for child in children.swap_remove(pid) else [] {
      if known.has(child) and not known.has(pid) { continue }  // It's at the top already.
      tree.push(member_of(child, stats[child], parent: at))
    }

    at += 1
  }

  tree
}
