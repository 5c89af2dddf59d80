import cli
import exec
import io
import settings
import sockets { Signals }
import system
import unix
import ./attach
import ./launch
import ./report
import ./survey

// Finds nested parallelism in a job, and proposes a width for each layer that fits.
data Threadfit {
  cores: Cores?,               // plan for at most this many processors
  memory: MemorySize?,         // plan for at most this much memory, such as 16G
  interval: Positive = 100ms,  // the least time between samples
  action: Action,
}

type Action =
  | run(program: cli.Setting, arguments: cli.Rest)  // start a job, and watch it to its end
  | attach(pid: Pid, Attach)  // watch a running process and all that it starts

data Attach {
  time: Positive = 10s,  // how long to watch
}

Threadfit is cli.Cli {
  cores as "--cores N"
  memory as "--memory SIZE"
  interval as "--interval DURATION"
  action as "COMMAND"
}

Attach is cli.Cli { time as "--for DURATION" }

type Cores = Int where 1 <= it
type Pid = Int where 1 <= it <= 1 << 22  // Linux's PID_MAX_LIMIT
type Positive = Duration where it > 0s, "has to be more than 0s"
type MemorySize = Text where parse_memory(it) is not none, "has to be a size, such as 500M or 16G"

fn parse_memory(text: Str) -> Size? { Size.of(try settings.SizeBase.binary.parse_size(text)) }

// The watcher's own failures have the code that `env` and `timeout` use, which a job seldom does.
const watcher_failed: u8 = 125

fn main() -> u8 {
  // No stage is planned for more than `--cores` and `--memory` allow.
  claim before report.render(findings) {
    any cli.read<Threadfit>(_, _, _, _, _) returned given {
      every stage in findings.stages {
        (if given.cores is some(count) { stage.scene.processors.count <= count })
          and (if given.memory is some(text) {
            parse_memory(text) is some(bytes) and stage.totals.memory.budget <= bytes
          })
      }
    }
  }

  given = cli.read<Threadfit>("threadfit") catch e { return cli.report(e) }
  options = survey.Options {
    interval: given.interval,
    processors: given.cores,
    memory: if given.memory is some(text) { parse_memory(text) } else { none },
  }

  perform(given.action, options) catch e { io.report(watcher_failed, "threadfit: {e}") }
}

fn perform(action: Action, options: survey.Options) -> u8 {
  match action {
    :run(program, arguments) => run_job(program, arguments, options)
    :attach(pid, how) => {
      io.write_stdout(report.render(attach.watch(pid, how.time, options)))
      0
    }
  }
}

// The report goes to standard error, since standard output is the job's.
fn run_job(program: cli.Setting, arguments: cli.Rest, options: survey.Options) -> u8 {
  claim if succeeds {
    every launch.watch(_, _) returned outcome {
      match outcome.ending {
        :exited(code) => result == code
        :killed(number) => result == 128 + number
      }
    }
  }

  command = exec.any_program(program.setting(), arguments.texts())
  outcome = launch.watch(command, options) catch launch.NotStarted(why) {
    return match why {
      :not_found => io.report(127, "threadfit: {program.text()}: there's no such program")
      :not_runnable(cause) =>
        io.report(126, "threadfit: {program.text()}: {system.unquoted_line(cause)}")
    }
  }

  if outcome.findings is some(findings) { io.print_error("\n{report.render(findings).trim_end()}") }
  match outcome.ending {
    :exited(code) => code
    :killed(number) => {
      // A shell only stops its script at Ctrl-C if the command ended by that signal.
      if number == unix.SignalKind.int.number { Signals.exit_with_signal(:int) }
      u8(128 + number)
    }
  }
}
