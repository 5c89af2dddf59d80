// Samples a job again and again, and keeps what the report needs.
import error
import io
import system
import ./activity { Reading, Span, Tracker }
import ./attendance { Roll }
import ./cgroups { Mounts }
import ./cpu_limits
import ./division { Width }
import ./effort { Effort }
import ./family { Family }
import ./history { History }
import ./holdings { Measurement }
import ./inspect
import ./knobs
import ./layers { Tree }
import ./meter { Meter }
import ./pauses { Lap, Stopwatch }
import ./pipes { Pipelines }
import ./proc_files
import ./procfs { Elapsed, Usage }
import ./report { Findings }
import ./samples { Processors }
import ./snapshot { Snapshot }
import ./stages { Stage }
import ./strain { Strain }
import ./suspects { Suspects }
import ./turnover { Turnover }

// What the user asked for. The two limits can only lower what the system allows.
pub data Options {
  interval: Duration,
  processors: Width? = none,
  memory: Size? = none,
  min_threads: Width = 1,  // to keep in each worker
}

// What a survey has to find out.
pub type Scope =
  | stages     // what the report needs
  | whole_run  // every process's libraries too, and the job's memory even while it sleeps

spec fn Options.allow(self, processors: Processors, budget: Int) -> Bool {
  (if @processors is some(count) { processors.count <= count })
    and (if @memory is some(bytes) { budget <= bytes })
}

pub spec fn Options.are_kept_by(self, findings: Findings) -> Bool {
  every stage in findings.stages {
    @allow(stage.processors, stage.totals.memory.budget) and stage.min_threads == @min_threads
  }
}

pub type Survey {
  pub readonly options: Options,
  scope: Scope,
  family: Family,
  mounts: Mounts,
  meter: Meter,
  tracker: Tracker,
  stopwatch: Stopwatch,
  pipelines: Pipelines = Pipelines.new(),
  suspects: Suspects = Suspects.new(),
  history: History,
  turnover: Turnover = Turnover.new(),  // up to the latest sample
  latest_is_recorded: Bool = false,
  began: MonotonicTime,
  last_sample: MonotonicTime,
  youngest_worker: (Size, Size) = (0, 0),  // its start and its pid, of all that have competed
  samples: Size = 0,
  used: Usage = Usage {},
  strain: Strain = Strain {},
  libraries: Set<knobs.Library> = Set(),
  pub readonly process_count: Size,
  pub readonly last_busy: MonotonicTime,
  pub readonly busy_until: MonotonicTime,  // the sample after that one, once there is one
  pub readonly quiet_for: Elapsed = 0s,    // since that one, unless the watcher was suspended
  pub readonly rest: Duration,             // how long to wait for the next sample
}
  claim every sample in @history.recorded {
    @options.allow(sample.scene.processors, sample.memory.budget)
  }

// Takes the first look, which later samples are compared with.
pub fn Survey.begin(take job: Family, options: Options, scope: Scope = :stages) -> Survey {
  claim if succeeds { result.options == options }

  if proc_files.read_if_there("/proc/self/schedstat") is none {
    fail error.other("this kernel doesn't report queueing: there's no /proc/self/schedstat")
  }

  mountinfo = system.decode_file_name(io.read("/proc/self/mountinfo"))
  tree = job.scan()
  tracker = Tracker.new(flatten(inspect.read_threads(tree)))
  now = Clock.monotonic()
  Survey {
    options,
    scope,
    family: job,
    mounts: Mounts.parse(mountinfo),
    meter: Meter.new(mountinfo, now),
    tracker,
    stopwatch: Stopwatch.new(tree),
    history: History.new(),
    began: now,
    last_sample: now,
    process_count: layers.processes_in(tree).size,
    last_busy: now,
    busy_until: now,
    rest: options.interval,
  }
}

pub fn Survey.sample(edit self) {
  claim @options == old @options

  // A sample's processors are the fewest that its competitors' affinity, the quota that was just
  // read and `--cores` allow.
  claim before History.record(_, seen, _, _, _, _, _, _) {
    last snapshot.add_up(_) returned total
      and last cgroups.processor_quota(_) returned quota
      and cpu_limits.is_fewest(
        seen.processors.count,
        activity.cpus_below(total.cpus, activity.cpu_numbers),
        quota,
        old @options.processors,
      )
  }

  // Its competitors and its times are those that the tracker counted, apart from any feeders'.
  claim before History.record(_, seen, _, _, used, _, _, _) {
    last snapshot.add_up(_) returned total
      and seen.shape.competitors == total.competing
      and used == total.used_by_competitors
  }

  // Memory that was measured is recorded as it is.
  claim before History.record(_, _, _, _, _, measured, _, _) {
    (last Survey.measure_memory returned found and found == measured)
      or (measured is none and not Survey.measure_memory called)
  }

  // The threads are read first, so that they're as nearly of one moment as they can be.
  effort = Effort.begin()
  scanned = @family.scan()
  threads = inspect.read_threads(scanned)
  now = Clock.monotonic()
  clock = Span.of(now - @last_sample) else return
  readings = flatten(threads)
  if pauses.is_suspended(scanned, readings) {
    @skip_pause(scanned, now, clock, effort)
    return
  }

  // The lap is timed against the sample before, so that comes before the tracker moves on. The
  // threads that have exited since then complete that sample's estimate, while it's still the
  // latest.
  lap = @stopwatch.lap(scanned, clock, @tracker.longest_demand(readings))
  span = lap.span(readings, @rest)
  exited = @tracker.advance(readings, span)
  @count_missed(exited)

  counted = threads.map(of_process => @tracker.tally(of_process))
  seen = Snapshot.of(scanned, counted, edit @pipelines, @mounts, @options.processors)
  rolls = @follow_helpers(seen.tree, span)

  // The rest is set before any memory is measured, since the meter rests for its own work.
  @rest_after(effort)
  if @scope is :whole_run { @audit(seen, now, effort) }

  // The sample is recorded before its estimate is made, so that its stage gets that too.
  @latest_is_recorded = @record(seen, rolls, now, span)
  @add_times(seen, exited.size, lap)
  @end_sample(now, span, seen.tree, is_busy: seen.with_feeders.competing > 0)
}

// A suspended job's threads would all seem to be sleeping helpers, so they aren't counted. The next
// sample has what they've used.
fn Survey.skip_pause(edit self, tree: Tree, now: MonotonicTime, clock: Span, effort: Effort) {
  @stopwatch.note_pause()
  @end_sample(now, min(clock, @rest), tree, is_busy: false)
  @rest_after(effort)
}

// Keeps track of which processes may be helpers, and whose. Returns who slept beside whom.
fn Survey.follow_helpers(edit self, tree: Tree, span: Span) -> List<Roll> {
  claim @options == old @options

  @meter.advance(tree, span)
  rolls = attendance.rolls_of(tree)
  if @suspects.advance(tree, rolls, span) { @forget_exited() }
  rolls
}

// Reads what the stages leave out. The libraries are read at every sample, so they add to the rest.
fn Survey.audit(edit self, seen: Snapshot, now: MonotonicTime, effort: Effort) {
  claim @options == old @options
  claim if seen.scene is not none { Survey.measure_memory never called }

  @libraries.extend(seen.read_new_libraries())
  @rest_after(effort)
  if seen.scene is not none or not @meter.is_due(now) { return }
  of_sleepers = seen.tree.filter_map(inspect.read_membership)
  if not of_sleepers.is_empty() { _ = @measure_memory(seen.tree, of_sleepers) }
}

// Adds a sample to the history. Returns false if nothing was competing, or if it has no memory to
// go by, since its workers exited before the first of their kind were measured.
fn Survey.record(
  edit self,
  seen: Snapshot,
  rolls: List<Roll>,
  now: MonotonicTime,
  span: Span,
) -> Bool {
  proved require if seen.scene is some(own) and @options.processors is some(count) {
    own.processors.count <= count
  }

  claim @options == old @options

  scene = seen.scene else return false
  @strain.add_scene(scene, span)
  is_needed = @history.needs_memory(scene)
  memory = if is_needed or @meter.is_due(now) {
    @measure_memory(seen.tree, seen.memberships)
  } else {
    none
  }

  if is_needed and memory is none { return false }

  has_new_workers = @meet_workers(seen.tree)
  began = @last_sample - @began
  @history.record(
    scene, began, span, seen.total.used_by_competitors, memory, has_new_workers, rolls,
  )
  true
}

// Adds the times that were read, and an estimate of those that were missed. `exits` is how many of
// the last sample's competitors have exited.
fn Survey.add_times(edit self, seen: Snapshot, exits: Size, lap: Lap) {
  claim @options == old @options

  // A feeder takes its turn on the processors like any other thread.
  @turnover = if seen.given is some(processors) {
    Turnover.of(seen.with_feeders, exits, processors.count, lap)
  } else {
    Turnover.new()
  }

  @count_missed(Set())
  @used = @used.plus(seen.total.used)
}

fn Survey.rest_after(edit self, effort: Effort) { @rest = max(@options.interval, effort.rest()) }

fn Survey.end_sample(edit self, now: MonotonicTime, span: Elapsed, tree: Tree, is_busy: Bool) {
  if is_busy or @last_busy == @last_sample { @busy_until = now }
  if is_busy { @last_busy = now }
  @quiet_for = if is_busy { 0s } else { @quiet_for + span }
  @samples += 1
  @last_sample = now
  @process_count = layers.processes_in(tree).size
}

// Adds what was missed in the time that led up to the latest sample. That's done at once, in case
// it's the last, and again when the next one shows which of its competitors were brief.
fn Survey.count_missed(edit self, brief: Set<Size>) {
  claim @options == old @options

  missed = @turnover.take_missed(brief)
  @used = @used.plus(missed)
  if @latest_is_recorded { @history.add_to_latest(missed) }
}

pub fn Survey.forget_exited(edit self) {
  claim @options == old @options

  @history.keep_only(@suspects)
}

pub fn Survey.findings(self) -> Findings {
  claim @options.are_kept_by(result)

  var stages = List<Stage>()
  for stage in take @history.stages() { stages.push(stage.keeping(@options.min_threads)) }
  Findings {
    watched: @last_sample - @began,
    samples: @samples,
    used: @used,
    stages,
    strain: @strain,
    libraries: knobs.Library.all.filter(library => @libraries.has(library)),
  }
}

// Returns whether all of the busy workers started after those of every earlier sample. Linux gives
// a start in hundredths of a second, so the pid breaks ties.
fn Survey.meet_workers(edit self, tree: Tree) -> Bool {
  births = layers.busy_workers(tree).map(at => (tree[at].process.started, tree[at].process.pid))
  are_new = births.all(birth => birth > @youngest_worker)
  for birth in births {
    if birth > @youngest_worker { @youngest_worker = birth }
  }

  are_new
}

// `memberships` are those of the processes whose control groups limit the job.
fn Survey.measure_memory(edit self, tree: Tree, memberships: [Text]) -> Measurement? {
  claim if succeeds {
    last Meter.measure(_, seen, _, _) returned found and seen == tree and found == result
  }

  claim if succeeds and result is some(memory) and @options.memory is some(bytes) {
    memory.budget <= bytes
  }

  memory = @meter.measure(tree, @mounts.shared_groups(:memory, memberships), @options.memory)
  if memory is some(measured) { @strain.add_memory(measured) }
  memory
}

fn flatten(threads: [List<Reading>]) -> List<Reading> { threads.flat_map(of_process => of_process) }
