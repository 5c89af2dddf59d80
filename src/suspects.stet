// Knows which processes may yet turn out to be helpers. What's kept about any other can be merged
// with its like, so that a long stream of tasks doesn't fill the watcher's memory.
import ./attendance { Roll, least_sleep }
import ./layers { ProcessId, Tree }

// Forgetting visits all that's kept, so it waits for at least this many processes to exit.
const least_batch = 1000

pub type Suspects {
  living: Map<ProcessId, Duration> = Map(),  // how long each has slept beside something busy
  sleepers: Set<ProcessId> = Set(),          // those that have slept as long as a helper has to
  launchers: Set<ProcessId> = Set(),         // the sleepers' parents
  exits: Size = 0,                           // since the last batch
}

pub fn Suspects.new() -> Suspects { Suspects {} }

pub fn Suspects.may_be_helper(self, process: ProcessId) -> Bool {
  @living.has(process) or @sleepers.has(process)
}

pub fn Suspects.may_have_helpers(self, process: ProcessId) -> Bool {
  @living.has(process) or @launchers.has(process)
}

// Moves on to a new sample. Returns whether enough processes have exited to be worth forgetting.
pub fn Suspects.advance(edit self, tree: Tree, rolls: [Roll], span: Duration) -> Bool {
  living = Map.of(tree, member => (member.process, @living.get(member.process) else 0s))
  @exits += @living.count((process, _) => not living.has(process))
  @living = living
  for roll in rolls {
    for child in roll.children {
      if child.doing is :sleeping { @living[child.process] += span }
      if @living[child.process] < least_sleep { continue }
      @sleepers.add(child.process)
      @launchers.add(roll.launcher.process)
    }
  }

  if @exits < least_batch + @living.size + @sleepers.size { return false }
  @exits = 0
  true
}
