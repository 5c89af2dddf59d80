// Starts a job, and watches it to its end.
import error
import exec
import io
import sockets
import system
import tasks
import unix { Process, SignalKind }
import ./family { Family }
import ./procfs { Elapsed }
import ./report { Findings }
import ./survey { Options, Scope, Survey }

pub type Ending = exited(u8) | killed(signal: Int)

// The exit code that a shell would give.
pub fn Ending.code(self) -> u8 {
  match self {
    :exited(code) => code
    :killed(number) => u8(128 + number)
  }
}

// `findings` is none if the sampling failed, which has been logged.
pub data Outcome { ending: Ending, findings: Findings? }

pub type NotStarted = not_found | not_runnable(Text)

// Logs it, and returns the exit code that a shell would give.
pub fn NotStarted.report(self, program: Str) -> u8 {
  match self {
    :not_found => io.report(127, "threadfit: {program}: there's no such program")
    :not_runnable(cause) => io.report(126, "threadfit: {program}: {system.unquoted_line(cause)}")
  }
}

// Once the command has ended, what it left behind is watched until it has been quiet for this long.
const quiet_time = 1s

// The signals that would end the watcher, and that it can catch.
pub const caught: List<SignalKind> = SignalKind.all.filter(kind => {
  kind.can_be_received and kind is not :winch | :chld | :cont | :tstp
})

pub fn watch(command: Command, options: Options) -> Outcome {
  claim if succeeds and result.findings is some(findings) { options.are_kept_by(findings) }

  // The job is started once, and only gets a signal that the watcher has just had.
  claim exec.start_detached.calls.size <= 1
  claim before exec.start_detached(started, how) {
    identical(started, command) and how.input is :inherit and how.env.is_empty()
  }

  claim before Exec.signal(_, kind, to_group) {
    not to_group
      and kind is not :int | :quit | :xcpu
      and last sockets.SignalQueue.next returned some(kind)
  }

  claim never uses programs except [
    exec.start_detached,
    exec.wait_for_end,
    Exec.signal,
    Exec.adopt_orphans,
    Exec.reap,
  ]

  // However the sampling goes, it ends as the job did.
  claim if succeeds {
    last exec.wait_for_end returned end and match result.ending {
      :exited(code) => end == :exited(code)
      :killed(number) => end == :killed(number)
    }
  }

  sockets.receive_signals(caught, signals => {
    var follower = Follower.prepare(options, :stages)
    ending = follower.follow_command(start(command, :inherit, []), signals)
    follower.follow_leftovers(signals, cut_short_by: caught)
    Outcome { ending, findings: follower.survey.map(watching => watching.findings()) }
  })
}

// If the run left work behind, that ended between two samples, so its time has two bounds. `stop`
// is the first signal that asked the watcher to stop.
pub data Timed { outcome: Outcome, at_least: Elapsed, at_most: Elapsed, stop: SignalKind? }

pub data Stopped { signal: SignalKind }

// Watches one of several runs, with an empty input. They share the queue, so that a signal between
// two of them isn't lost. Fails with Stopped, and starts nothing, if one has asked to stop.
pub fn time(
  command: Command,
  variables: List<exec.Variable>,
  options: Options,
  signals: sockets.SignalQueue,
) -> Timed {
  claim if succeeds and result.outcome.findings is some(findings) { options.are_kept_by(findings) }
  claim exec.start_detached.calls.size <= 1
  claim before exec.start_detached(_, _) { last pending_stop(_) returned none }

  // The job is never cut short, except by a signal that the watcher has just had.
  claim before Exec.signal(_, kind, to_group) {
    not to_group
      and kind is not :int | :quit | :xcpu
      and last sockets.SignalQueue.next returned some(kind)
  }

  claim never uses programs except [
    exec.start_detached,
    exec.wait_for_end,
    Exec.signal,
    Exec.adopt_orphans,
    Exec.reap,
  ]

  claim if succeeds {
    last exec.wait_for_end returned end and match result.outcome.ending {
      :exited(code) => end == :exited(code)
      :killed(number) => end == :killed(number)
    }
  }

  var follower = Follower.prepare(options, :whole_run)
  if pending_stop(signals) is some(signal) { fail Stopped { signal } }
  began = Clock.monotonic()
  ending = follower.follow_command(start(command, :discard, variables), signals)

  // It waits on after any other signal, or the next run would start beside this one's work.
  follower.follow_leftovers(signals, cut_short_by: stop_signals)

  (earliest, latest) = if follower.survey is some(watching)
      and watching.last_busy > follower.last_waited {
    (watching.last_busy, watching.busy_until)
  } else {
    (follower.last_waited, follower.last_waited)
  }

  outcome = Outcome { ending, findings: follower.survey.map(watching => watching.findings()) }
  stop = follower.stop else pending_stop(signals)
  Timed { outcome, at_least: earliest - began, at_most: latest - began, stop }
}

// The signals that ask the watcher to stop.
const stop_signals: List<SignalKind> = [:int, :quit, :term, :hup]

// No command is running, so there's nothing to pass the other signals on to.
fn pending_stop(signals: sockets.SignalQueue) -> SignalKind? {
  while signals.next(wait: 0s) is some(signal) {
    if stop_signals.has(signal) { return signal }
  }

  none
}

// The job gets what a shell would give it. It's detached so that it outlives a watcher that dies.
fn start(command: Command, input: exec.Stdio, env: List<exec.Variable>) -> exec.ChildId {
  options = exec.Start {
    input,
    output: :inherit,
    error: :inherit,
    group: :inherit,
    passes_inherited_fds: true,
    env,
  }

  match exec.start_detached(command, options) {
    :started(child) => child
    :failed(:missing) => fail NotStarted.not_found
    :failed(cause) => fail NotStarted.not_runnable("{cause}")
    :not_runnable => fail NotStarted.not_runnable("it isn't a program, and has no #! line")
  }
}

// Follows one run of the job: its command first, and then what that left behind.
type Follower {
  survey: Survey?,
  options: Options,
  last_waited: MonotonicTime,  // for the command, so in the end it's when that ended
  stop: SignalKind? = none,
}
  claim if @survey is some(watching) { watching.options == @options }

fn Follower.prepare(options: Options, scope: Scope) -> Follower {
  // Otherwise a worker would be lost if its launcher exited before the first sample saw it.
  if Exec.adopt_orphans() is :failed(cause) { fail error.other("can't adopt orphans: {cause}") }
  survey = Survey.begin(Family.below(Process.pid()), options, scope)
  Follower { survey, options, last_waited: Clock.monotonic() }
}

fn Follower.note(edit self, signal: SignalKind?) {
  if @stop is none and signal is some(kind) and stop_signals.has(kind) { @stop = kind }
}

fn Follower.follow_command(edit self, child: exec.ChildId, signals: sockets.SignalQueue) -> Ending {
  loop {
    rest = @survey?.rest else @options.interval
    (end, signal) = tasks.race(() => exec.wait_for_end(child), () => signals.next(wait: rest))
    @last_waited = Clock.monotonic()
    @note(signal)

    // The terminal sends Ctrl-C and Ctrl-\ to the job itself, and SIGXCPU may be about the
    // watcher's own time. A scheduler may send any other to this process alone. Sending only fails
    // if the job has ended, or has become another user's.
    if signal is some(kind) and kind is not :int | :quit | :xcpu {
      _ = Exec.signal(child, kind, false)
    }

    @sample()
    match end {
      :exited(code) => return :exited(u8(code))
      :killed(number) => return :killed(number)
      :timed_out => {}
      :gone => panic("only this loop waits for the job")
    }
  }
}

fn Follower.follow_leftovers(edit self, signals: sockets.SignalQueue, cut_short_by: [SignalKind]) {
  command_ended = Clock.monotonic()
  while @stop is none {
    watching = @survey else return

    // The clock alone would also count a slow sample, or a pause.
    quiet_for = min(watching.quiet_for, Clock.monotonic() - command_ended)
    if watching.process_count == 0 or quiet_for >= quiet_time { return }
    signal = signals.next(wait: watching.rest)
    @note(signal)
    @sample()
    if signal is some(kind) and cut_short_by.has(kind) { return }
  }
}

// A failure ends the sampling, but the job goes on.
fn Follower.sample(edit self) {
  while Exec.reap() is :exited(_, _) | :killed(_, _) {}
  edit watching = @survey else return
  watching.sample() catch e {
    Log.line("threadfit: stopped watching the job: {e}")
    @survey = none
  }
}
