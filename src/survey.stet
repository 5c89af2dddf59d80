// Samples a job again and again, and keeps what the report needs.
import error
import io
import system
import ./activity { Reading, Tally, Tracker }
import ./attendance
import ./cgroups { Mounts }
import ./cpu_limits
import ./division { Width }
import ./effort { Effort }
import ./family { Family }
import ./history { History }
import ./holdings { Measurement }
import ./inspect
import ./knobs
import ./layers { Tree }
import ./meter { Meter }
import ./pauses { Stopwatch }
import ./pipes { Pipelines }
import ./procfs { Elapsed, Usage }
import ./report { Findings }
import ./samples { Processors, Scene }
import ./strain { Strain }
import ./suspects { Suspects }
import ./turnover { Turnover }
import ./proc_files

// What the user asked for. The two limits can only lower what the system allows.
pub data Options {
  interval: Duration,
  processors: Width? = none,
  memory: Size? = none,
  min_threads: Width = 1,    // to keep in each worker
  is_for_try: Bool = false,  // which needs every process's libraries, and a sleeping job's memory
}

spec fn Options.allow(self, scene: Scene, budget: Int) -> Bool {
  (if @processors is some(count) { scene.processors.count <= count })
    and (if @memory is some(bytes) { budget <= bytes })
}

pub spec fn Options.are_kept_by(self, findings: Findings) -> Bool {
  findings.min_threads == @min_threads
    and every stage in findings.stages { @allow(stage.scene, stage.totals.memory.budget) }
}

pub type Survey {
  pub readonly options: Options,
  family: Family,
  mounts: Mounts,
  meter: Meter,
  tracker: Tracker,
  stopwatch: Stopwatch,
  pipelines: Pipelines = Pipelines.new(),
  suspects: Suspects = Suspects.new(),
  history: History,
  turnover: Turnover = Turnover.new(),  // up to the latest sample
  latest_is_recorded: Bool = false,
  began: MonotonicTime,
  last_sample: MonotonicTime,
  youngest_worker: (Size, Size) = (0, 0),  // its start and its pid, of all that have competed
  samples: Size = 0,
  used: Usage = Usage {},
  strain: Strain = Strain {},
  libraries: Set<knobs.Library> = Set(),
  pub readonly process_count: Size,
  pub readonly last_busy: MonotonicTime,
  pub readonly busy_until: MonotonicTime,  // the sample after that one, once there is one
  pub readonly quiet_for: Elapsed = 0s,    // since that one, unless the watcher was suspended
  pub readonly rest: Duration,             // how long to wait for the next sample
}
  claim every sample in @history.recorded { @options.allow(sample.scene, sample.memory.budget) }

// Takes the first look, which later samples are compared with.
pub fn Survey.begin(take job: Family, options: Options) -> Survey {
  claim if succeeds { result.options == options }

  if proc_files.read_if_there("/proc/self/schedstat") is none {
    fail error.other("this kernel doesn't report queueing: there's no /proc/self/schedstat")
  }

  mountinfo = system.decode_file_name(io.read("/proc/self/mountinfo"))
  tree = job.scan()
  tracker = Tracker.new(flatten(inspect.read_threads(tree)))
  now = Clock.monotonic()
  Survey {
    options,
    family: job,
    mounts: Mounts.parse(mountinfo),
    meter: Meter.new(mountinfo, now),
    tracker,
    stopwatch: Stopwatch.new(tree),
    history: History.new(),
    began: now,
    last_sample: now,
    process_count: layers.processes_in(tree).size,
    last_busy: now,
    busy_until: now,
    rest: options.interval,
  }
}

pub fn Survey.sample(edit self) {
  claim @options == old @options

  // A sample's processors are the fewest that its competitors' affinity, the quota that was just
  // read and `--cores` allow.
  claim before History.record(_, seen, _, _, _, _, _, _) {
    last add_up(_) returned total
      and last cgroups.processor_quota(_) returned quota
      and cpu_limits.is_fewest(
        seen.processors.count,
        activity.cpus_below(total.cpus, activity.cpu_numbers),
        quota,
        old @options.processors,
      )
  }

  // Its competitors and its times are those that the tracker counted, apart from any feeders'.
  claim before History.record(_, seen, _, _, used, _, _, _) {
    last add_up(_) returned total
      and seen.shape.competitors == total.competing
      and used == total.used_by_competitors
  }

  // Memory that was measured is recorded as it is.
  claim before History.record(_, _, _, _, _, measured, _, _) {
    (last Survey.measure_memory returned found and found == measured)
      or (measured is none and not Survey.measure_memory called)
  }

  effort = Effort.begin()
  scanned = @family.scan()
  threads = inspect.read_threads(scanned)
  now = Clock.monotonic()
  clock = activity.Span.of(now - @last_sample) else return
  readings = flatten(threads)

  // Its threads would all seem to be sleeping helpers. The next sample has what they've used.
  if pauses.is_suspended(scanned, readings) {
    @stopwatch.note_pause()
    @end_sample(now, min(clock, @rest), scanned, is_busy: false)
    @rest_after(effort)
    return
  }

  lap = @stopwatch.lap(scanned, clock, @tracker.longest_demand(readings))
  span = lap.span(readings, @rest)
  exited = @tracker.advance(readings, span)
  @count_missed(exited)
  with_feeders = threads.map(of_process => @tracker.tally(of_process))
  joined = with_joints(with_competitors(scanned, with_feeders), edit @pipelines)
  tallies = without_feeders(joined, with_feeders)
  total = add_up(tallies)
  tree = with_competitors(with_names(joined), tallies)
  @meter.advance(tree, span)
  rolls = attendance.rolls_of(tree)
  if @suspects.advance(tree, rolls, span) { @forget_exited() }
  memberships = read_memberships(tree)
  given = cpu_limits.given_processors(total.cpus, @mounts, memberships)
  scene = if given is some(processors) { @scene_of(tree, total, processors) } else { none }

  if @options.is_for_try { @libraries.extend(read_new_libraries(tree, with_feeders)) }

  @rest_after(effort)

  @latest_is_recorded = false
  if scene is some(seen) {
    @strain.add_scene(seen, span)
    is_due = @meter.is_due(now) or @history.needs_memory(seen)
    memory = if is_due { @measure_memory(tree, memberships) } else { none }
    if memory is not none or not @history.needs_memory(seen) {
      prove if @options.processors is some(count) { seen.processors.count <= count }
      has_new_workers = @meet_workers(tree)
      began = @last_sample - @began
      @history.record(seen, began, span, total.used_by_competitors, memory, has_new_workers, rolls)
      @latest_is_recorded = true
    }
  } else if @options.is_for_try and @meter.is_due(now) {
    of_sleepers = tree.filter_map(inspect.read_membership)
    if not of_sleepers.is_empty() { _ = @measure_memory(tree, of_sleepers) }
  }

  // A feeder takes its turn on the processors like any other thread.
  everything = add_up(with_feeders)
  @turnover = if given is some(processors) {
    Turnover.of(everything, exited.size, processors.count, lap)
  } else {
    Turnover.new()
  }

  @count_missed(Set())
  @used = @used.plus(total.used)
  @end_sample(now, span, tree, is_busy: everything.competing > 0)
}

fn Survey.rest_after(edit self, effort: Effort) { @rest = max(@options.interval, effort.rest()) }

fn Survey.end_sample(edit self, now: MonotonicTime, span: Elapsed, tree: Tree, is_busy: Bool) {
  if is_busy or @last_busy == @last_sample { @busy_until = now }
  if is_busy { @last_busy = now }
  @quiet_for = if is_busy { 0s } else { @quiet_for + span }
  @samples += 1
  @last_sample = now
  @process_count = layers.processes_in(tree).size
}

// Adds what was missed in the time that led up to the latest sample. That's done at once, in case
// it's the last, and again when the next one shows which of its competitors were brief.
fn Survey.count_missed(edit self, brief: Set<Size>) {
  claim @options == old @options

  missed = @turnover.take_missed(brief)
  @used = @used.plus(missed)
  if @latest_is_recorded { @history.add_to_latest(missed) }
}

pub fn Survey.forget_exited(edit self) {
  claim @options == old @options

  @history.keep_only(@suspects)
}

pub fn Survey.findings(self) -> Findings {
  claim @options.are_kept_by(result)

  Findings {
    watched: @last_sample - @began,
    samples: @samples,
    used: @used,
    stages: @history.stages(),
    strain: @strain,
    libraries: knobs.Library.all.filter(library => @libraries.has(library)),
    min_threads: @options.min_threads,
  }
}

// Returns whether all of the busy workers started after those of every earlier sample. Linux gives
// a start in hundredths of a second, so the pid breaks ties.
fn Survey.meet_workers(edit self, tree: Tree) -> Bool {
  births = layers.busy_workers(tree).map(at => (tree[at].process.started, tree[at].process.pid))
  are_new = births.all(birth => birth > @youngest_worker)
  for birth in births {
    if birth > @youngest_worker { @youngest_worker = birth }
  }

  are_new
}

fn flatten(threads: [List<Reading>]) -> List<Reading> { threads.flat_map(of_process => of_process) }

fn add_up(tallies: [Tally]) -> Tally {
  claim result.competing == tallies.sum(tally => tally.competing)
  claim result.cpus == tallies.flat_map(tally => tally.cpus)

  var total = Tally {}
  for tally in tallies {
    total.competing += tally.competing
    total.blocked += tally.blocked
    total.asleep += tally.asleep
    total.used = total.used.plus(tally.used)
    total.used_by_competitors = total.used_by_competitors.plus(tally.used_by_competitors)
    total.cpus.extend(tally.cpus)
    total.newcomers.extend(tally.newcomers)
  }

  total
}

fn without_feeders(tree: Tree, tallies: [Tally]) -> List<Tally> {
  feeds = pipes.feeders(tree, tallies.map(tally => tally.competing + tally.blocked))
  List.filled_by(tallies.size, at => if feeds[at] { tallies[at].set_aside() } else { tallies[at] })
}

fn with_competitors(take tree: Tree, tallies: [Tally]) -> Tree {
  require tallies.size == tree.size
  claim result.sum(member => member.competing) == tallies.sum(tally => tally.competing)

  for at, edit member in tree { member.competing = tallies[at].competing }
  tree
}

fn with_joints(take tree: Tree, edit pipelines: Pipelines) -> Tree {
  joints = pipelines.advance(tree, inspect.read_streams(tree, pipes.may_be_piped(tree)))
  for at, edit member in tree { member.joint = joints[at] }
  tree
}

fn with_names(take tree: Tree) -> Tree {
  for edit member in tree { member.name = inspect.read_name(member) }
  tree
}

// A process can only have loaded a library since the sample before if it has run.
fn read_new_libraries(tree: Tree, tallies: [Tally]) -> List<knobs.Library> {
  var libraries = List<knobs.Library>()
  for at, member in tree {
    if tallies[at].used.ran > 0s { libraries.append(inspect.read_libraries(member)) }
  }

  libraries
}

// Returns the /proc/PID/cgroup of each busy process that hasn't begun to exit.
fn read_memberships(tree: Tree) -> List<Text> {
  tree.filter_map(member => if member.competing > 0 {
    inspect.read_membership(member)
  } else {
    none
  })
}

// Returns none if nothing was competing.
fn Survey.scene_of(self, tree: Tree, total: Tally, given: Processors) -> Scene? {
  shape = try layers.shape_of(tree)
  processors = given.at_most(@options.processors, :option)
  Scene { shape, processors, asleep: total.asleep, libraries: read_workers_libraries(tree) }
}

// A launcher that has one busy thread may only be starting its workers, so it isn't one of them.
fn read_workers_libraries(tree: Tree) -> List<knobs.Library> {
  var loaded = Set<knobs.Library>()
  for at, busy_children in layers.busy_children(tree) {
    if tree[at].competing > Int(busy_children > 0) {
      loaded.extend(inspect.read_libraries(tree[at]))
    }
  }

  knobs.Library.all.filter(library => loaded.has(library))
}

// `memberships` are those of the processes whose control groups limit the job.
fn Survey.measure_memory(edit self, tree: Tree, memberships: [Text]) -> Measurement? {
  claim if succeeds { last Meter.measure returned found and found == result }

  memory = @meter.measure(tree, @mounts.shared_groups(:memory, memberships), @options.memory)
  if memory is some(measured) { @strain.add_memory(measured) }
  memory
}
