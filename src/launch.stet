// Starts a job, and watches it to its end.
import error
import exec
import sockets
import tasks
import unix { Process, SignalKind }
import ./family { Family }
import ./report { Findings }
import ./survey { Options, Survey }

pub type Ending = exited(u8) | killed(signal: Int)

// `findings` is none if the sampling failed, which has been logged.
pub data Outcome { ending: Ending, findings: Findings? }

pub type NotStarted = not_found | not_runnable(Text)

// Once the command has ended, what it left behind is watched until it has been quiet for this long.
const quiet_time = 1s

// The signals that would end the watcher, and that it can catch.
const caught: List<SignalKind> = SignalKind.all.filter(kind => {
  kind.can_be_received and kind is not :winch | :chld | :cont | :tstp
})

pub fn watch(command: Command, options: Options) -> Outcome {
  claim if succeeds and result.findings is some(findings) { options.are_kept_by(findings) }

  // The job is started once, and only gets a signal that the watcher has just had.
  claim exec.start_detached.calls.size <= 1
  claim before Exec.signal(_, kind, to_group) {
    not to_group
      and kind is not :int | :quit | :xcpu
      and last sockets.SignalQueue.next returned some(kind)
  }

  claim never uses programs except [
    exec.start_detached,
    exec.wait_for_end,
    Exec.signal,
    Exec.adopt_orphans,
    Exec.reap,
  ]

  // However the sampling goes, it ends as the job did.
  claim if succeeds {
    last exec.wait_for_end returned end and match result.ending {
      :exited(code) => end == :exited(code)
      :killed(number) => end == :killed(number)
    }
  }

  sockets.receive_signals(caught, signals => {
    // Otherwise a worker would be lost if its launcher exited before the first sample saw it.
    if Exec.adopt_orphans() is :failed(cause) { fail error.other("can't adopt orphans: {cause}") }
    var run = Run { survey: Survey.begin(Family.below(Process.pid()), options), options }
    ending = run.follow_command(start(command), signals)
    run.follow_leftovers(signals)
    Outcome { ending, findings: run.survey.map(watching => watching.findings()) }
  })
}

// The job gets what a shell would give it. It's detached so that it outlives a watcher that dies.
fn start(command: Command) -> exec.ChildId {
  options = exec.Start {
    input: :inherit,
    output: :inherit,
    error: :inherit,
    group: :inherit,
    passes_inherited_fds: true,
  }

  match exec.start_detached(command, options) {
    :started(child) => child
    :failed(:missing) => fail NotStarted.not_found
    :failed(cause) => fail NotStarted.not_runnable("{cause}")
    :not_runnable => fail NotStarted.not_runnable("it isn't a program, and has no #! line")
  }
}

type Run { survey: Survey?, options: Options, was_signaled: Bool = false }
  claim if @survey is some(watching) { watching.options == @options }

fn Run.follow_command(edit self, child: exec.ChildId, signals: sockets.SignalQueue) -> Ending {
  loop {
    pause = @survey?.pause else @options.interval
    (end, signal) = tasks.race(() => exec.wait_for_end(child), () => signals.next(wait: pause))
    if signal is some(:int | :quit | :term | :hup) { @was_signaled = true }

    // The terminal sends Ctrl-C and Ctrl-\ to the job itself, and SIGXCPU may be about the
    // watcher's own time. A scheduler may send any other to this process alone. Sending only fails
    // if the job has ended, or has become another user's.
    if signal is some(kind) and kind is not :int | :quit | :xcpu {
      _ = Exec.signal(child, kind, false)
    }

    @sample()
    match end {
      :exited(code) => return :exited(u8(code))
      :killed(number) => return :killed(number)
      :timed_out => {}
      :gone => panic("only this loop waits for the job")
    }
  }
}

fn Run.follow_leftovers(edit self, signals: sockets.SignalQueue) {
  command_ended = Clock.monotonic()
  while not @was_signaled {
    watching = @survey else return
    quiet_for = Clock.monotonic() - max(watching.last_busy, command_ended)
    if watching.process_count == 0 or quiet_for >= quiet_time { return }
    @was_signaled = signals.next(wait: watching.pause) is not none
    @sample()
  }
}

// A failure ends the sampling, but the job goes on.
fn Run.sample(edit self) {
  while Exec.reap() is :exited(_, _) | :killed(_, _) {}
  edit watching = @survey else return
  watching.sample() catch e {
    Log.line("threadfit: stopped watching the job: {e}")
    @survey = none
  }
}
