// Runs a job as it is and then with each setting that fits, and reports which was best.
import exec
import io
import sockets { SignalQueue }
import ./contest { Run }
import ./knobs { Library }
import ./launch { Ending, NotStarted, Stopped }
import ./plan { Plan, Setting }
import ./recipe { Recipe }
import ./report { Findings }
import ./scoreboard { Conclusion, Scoreboard }
import ./survey { Options }

// The sampling failed, which has been logged, and the job then ended like this.
pub data Unwatched { ending: Ending }

// Returns the exit code. `command_with` makes the job's command from its arguments.
pub fn compare(
  recipe: Recipe,
  today: Setting,
  options: Options,
  command_with: pure fn([Text]) -> Command,
) -> u8 {
  sockets.receive_signals(launch.caught, signals => {
    var series = Series { board: Scoreboard { recipe }, options }
    conclusion = series.run_all(today, command_with, signals) catch e {
      match e {
        Stopped { signal } => Conclusion.interrupted(signal)
        NotStarted(why) => return why.report(recipe.program)
        else => fail e
      }
    }

    io.print_error("\n{series.board.render(conclusion)}")
    exit_code(conclusion)
  })
}

fn exit_code(conclusion: Conclusion) -> u8 {
  match conclusion {
    :first_failed(code) => code
    :interrupted(signal) => u8(128 + signal.number)
    :nothing_proposed | :nothing_to_set | :nothing_fits | :judged(_) => 0
  }
}

// `libraries` are those that the first run loaded.
type Series { board: Scoreboard, options: Options, libraries: List<Library> = [] }

fn Series.run_all(
  edit self,
  today: Setting,
  command_with: pure fn([Text]) -> Command,
  signals: SignalQueue,
) -> Conclusion {
  // Each trial's setting fits every stage that was shown for the job as it is.
  claim before Series.run(_, setting, is_trial, _, _) {
    if is_trial {
      any Series.run(_, _, was_trial, _, _) returned found {
        not was_trial and every stage in found.1.shown_stages() { plan.has_room(stage, setting) }
      }
    } else {
      setting == today
    }
  }

  // No trial cuts the threads that were to be kept.
  claim before Series.run(_, setting, is_trial, _, _) {
    if is_trial {
      any Series.run(_, _, was_trial, _, _) returned found {
        not was_trial
          and (old @options).are_kept_by(found.1)
          and plan.keeps_threads(
            setting,
            found.1,
            today,
            not found.1.libraries.is_empty(),
            old @options.min_threads,
          )
      }
    }
  }

  // A winner was really run, succeeded and fitted.
  claim if succeeds and result is :judged(:faster(winner) | :within_limits(winner)) {
    contest.may_win(winner.run) and any Series.run returned found { found.0 == winner.run }
  }

  (first, findings) = @run(today, false, command_with, signals)
  if first.code != 0 { return :first_failed(first.code) }
  @libraries = findings.libraries
  settings = match Plan.of(
    findings,
    today,
    not findings.libraries.is_empty(),
    @options.min_threads,
  ) {
    :nothing_proposed => return :nothing_proposed
    :nothing_to_set => return :nothing_to_set
    :nothing_fits => return :nothing_fits
    :trials(settings) => settings
  }

  var trials = List<Run>()
  for setting in settings {
    invariant every trial in trials {
      trial.code != 0 or any Series.run returned found { found.0 == trial }
    }

    trials.push(@run_later(setting, true, command_with, signals))
  }

  was_over_limits = contest.is_over_limits(findings, @options)
  verdict = contest.judge(first, trials, none, was_over_limits)
  if verdict is not :unconfirmed { return :judged(verdict) }
  again = @run_later(today, false, command_with, signals)
  :judged(contest.judge(first, trials, again, was_over_limits))
}

// After the first run, one that can't be started has only failed.
fn Series.run_later(
  edit self,
  setting: Setting,
  is_trial: Bool,
  command_with: pure fn([Text]) -> Command,
  signals: SignalQueue,
) -> Run {
  claim if succeeds and result.code == 0 { last Series.run returned found and found.0 == result }

  @run(setting, is_trial, command_with, signals).0 catch NotStarted(why) {
    run = Run { setting, is_trial, code: why.report(@board.recipe.program), time: 0s }
    @board.runs.push(run)
    run
  }
}

// Runs the job once, and adds that to the table.
fn Series.run(
  edit self,
  setting: Setting,
  is_trial: Bool,
  command_with: pure fn([Text]) -> Command,
  signals: SignalQueue,
) -> (Run, Findings) {
  // What it records is what was seen. It never returns once a signal has asked to stop.
  claim if succeeds {
    last launch.time returned timed
      and timed.stop is none
      and timed.outcome.findings is some(seen)
      and result.0.strain == seen.strain
      and result.0.code == timed.outcome.ending.code()
      and result.0.time == (if is_trial { timed.at_most } else { timed.at_least })
      and result.0.setting == setting
  }

  claim if succeeds { (old @options).are_kept_by(result.1) }

  // A library's variable reaches the whole job, so none is set below the threads to keep.
  claim before launch.time(_, variables, _, _) {
    every variable in variables {
      setting.threads is some(threads)
        and threads >= old @options.min_threads
        and variable.value == "{threads}"
    }
  }

  variables: List<exec.Variable> = if is_trial and setting.threads is some(threads) {
    knobs.variables(@libraries, threads, @options.min_threads)
  } else {
    []
  }

  command = command_with(@board.recipe.arguments_for(setting))
  timed = launch.time(command, variables, @options, signals)
  findings = timed.outcome.findings else {
    if timed.stop is some(signal) { fail Stopped { signal } }
    fail Unwatched { ending: timed.outcome.ending }
  }

  if @board.runs.is_empty() {
    io.print_error("\n{report.render(findings).trim_end()}")
    @board.seen = plan.most_seen(findings)
  }

  // Any doubt goes against the trial, so that it's only called faster if it was.
  time = if is_trial { timed.at_most } else { timed.at_least }
  code = timed.outcome.ending.code()
  run = Run {
    setting,
    is_trial,
    variables,
    code,
    time,
    used: findings.used,
    strain: findings.strain,
  }

  @board.runs.push(run)
  if timed.stop is some(signal) { fail Stopped { signal } }
  (run, findings)
}
