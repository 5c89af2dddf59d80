import cli
import exec
import io
import settings
import sockets { Signals }
import unix
import ./attach
import ./launch
import ./plan
import ./recipe { Recipe }
import ./report
import ./survey
import ./trials

// Finds nested parallelism in a job, and proposes a width for each layer that fits.
data Threadfit {
  cores: Count?,               // plan for at most this many processors
  min_threads: Count = 1,      // the fewest threads to keep in each worker
  memory: MemorySize?,         // plan for at most this much memory, such as 16G
  interval: Positive = 100ms,  // the least time between samples
  action: Action,
}

type Action =
  | run(program: cli.Setting, arguments: cli.Rest)  // start a job, and watch it to its end
  // run a job with each setting that fits, and time it
  | try_(program: cli.Setting, arguments: cli.Rest, Today)
  | attach(pid: Pid, Attach)  // watch a running process and all that it starts

data Today {
  workers: Count?,  // today's number of workers, which replaces {workers} in the arguments
  threads: Count?,  // today's number of threads, which replaces {threads}
}

data Attach {
  time: Positive = 10s,  // how long to watch
}

Threadfit is cli.Cli {
  cores as "--cores N"
  min_threads as "--min-threads N"
  memory as "--memory SIZE"
  interval as "--interval DURATION"
  action as "COMMAND"
}

Action is cli.Cli { try_ as "try" }
Today is cli.Cli { workers as "--workers N", threads as "--threads N" }
Attach is cli.Cli { time as "--for DURATION" }

type Count = Int where 1 <= it
type Pid = Int where 1 <= it <= 1 << 22  // Linux's PID_MAX_LIMIT
type Positive = Duration where it > 0s, "has to be more than 0s"
type MemorySize = Text where parse_memory(it) is not none, "has to be a size, such as 500M or 16G"

fn parse_memory(text: Str) -> Size? { Size.of(try settings.SizeBase.binary.parse_size(text)) }

// The watcher's own failures have the code that `env` and `timeout` use, which a job seldom does.
const watcher_failed: u8 = 125

fn main() -> u8 {
  // No stage is planned for more than `--cores` and `--memory` allow.
  claim before report.render(findings) {
    any cli.read<Threadfit>(_, _, _, _, _) returned given {
      every stage in findings.stages {
        (if given.cores is some(count) { stage.processors.count <= count })
          and (if given.memory is some(text) {
            parse_memory(text) is some(bytes) and stage.totals.memory.budget <= bytes
          })
      }
    }
  }

  // Each report is for the threads that `--min-threads` asks to keep.
  claim before report.render(findings) {
    any cli.read<Threadfit>(_, _, _, _, _) returned given {
      every stage in findings.stages { stage.min_threads == given.min_threads }
    }
  }

  given = cli.read<Threadfit>("threadfit") catch e { return cli.report(e) }
  options = survey.Options {
    interval: given.interval,
    processors: given.cores,
    memory: if given.memory is some(text) { parse_memory(text) } else { none },
    min_threads: given.min_threads,
  }

  perform(given.action, options) catch e { io.report(watcher_failed, "threadfit: {e}") }
}

fn perform(action: Action, options: survey.Options) -> u8 {
  match action {
    :run(program, arguments) => run_job(program, arguments, options)
    :try_(program, arguments, today) => try_job(program, arguments, today, options)
    :attach(pid, how) => {
      io.write_stdout(report.render(attach.watch(pid, how.time, options)))
      0
    }
  }
}

// The report goes to standard error, since standard output is the job's.
fn run_job(program: cli.Setting, arguments: cli.Rest, options: survey.Options) -> u8 {
  claim if succeeds {
    every launch.watch(_, _) returned outcome {
      match outcome.ending {
        :exited(code) => result == code
        :killed(number) => result == 128 + number
      }
    }
  }

  command = exec.any_program(program.setting(), arguments.texts())
  outcome = launch.watch(command, options) catch launch.NotStarted(why) {
    return why.report(program.text())
  }

  if outcome.findings is some(findings) { io.print_error("\n{report.render(findings).trim_end()}") }
  end_like(outcome.ending)
}

fn end_like(ending: launch.Ending) -> u8 {
  // A shell only stops its script at Ctrl-C if the command ended by that signal.
  if ending == :killed(unix.SignalKind.int.number) { Signals.exit_with_signal(:int) }
  ending.code()
}

fn try_job(program: cli.Setting, arguments: cli.Rest, given: Today, options: survey.Options) -> u8 {
  job = Recipe { program: program.text(), arguments: arguments.texts() }
  today = plan.Setting { workers: given.workers, threads: given.threads }
  if job.mismatch(today) is some(wrong) {
    return cli.report(cli.invalid("threadfit", wrong.message))
  }

  trials.compare(
    job,
    today,
    options,
    words => exec.any_program(program.setting(), words),
  ) catch trials.Unwatched { ending } {
    end_like(ending)
  }
}
