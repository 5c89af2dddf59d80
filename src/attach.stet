// Watches a job that's already running.
import error
import sockets
import unix { Process }
import ./family { Family }
import ./report { Findings }
import ./survey { Options, Survey }

// Watches until the time is up, the job ends or the user interrupts.
pub fn watch(pid: Size, time: Duration, options: Options) -> Findings {
  // The job belongs to someone else, and is only looked at.
  claim never uses programs
  claim if succeeds { options.are_kept_by(result) }

  sockets.receive_signals([:int, :term], signals => {
    var watching = Survey.begin(Family.of(pid, Process.pid()), options)
    if watching.process_count == 0 { fail error.other("there's no process {pid}") }
    deadline = Clock.monotonic() + time
    while watching.process_count > 0 {
      left = deadline - Clock.monotonic()
      if signals.next(wait: left.clamp(0s, watching.rest)) is not none { break }
      watching.sample()
      if Clock.monotonic() >= deadline { break }
    }

    watching.findings()
  })
}
