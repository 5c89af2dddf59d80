import cli
import io
import settings
import ./attach
import ./report
import ./survey

// Finds nested parallelism in a job, and proposes a width for each layer that fits.
data Threadfit {
  cores: Cores?,               // plan for at most this many processors
  memory: MemorySize?,         // plan for at most this much memory, such as 16G
  interval: Positive = 100ms,  // the least time between samples
  action: Action,
}

type Action =
  | attach(pid: Pid, Attach)  // watch a running process and all that it starts

data Attach {
  time: Positive = 10s,  // how long to watch
}

Threadfit is cli.Cli {
  cores as "--cores N"
  memory as "--memory SIZE"
  interval as "--interval DURATION"
  action as "COMMAND"
}

Attach is cli.Cli { time as "--for DURATION" }

type Cores = Int where 1 <= it
type Pid = Int where 1 <= it <= 1 << 22  // Linux's PID_MAX_LIMIT
type Positive = Duration where it > 0s, "has to be more than 0s"
type MemorySize = Text where parse_memory(it) is not none, "has to be a size, such as 500M or 16G"

fn parse_memory(text: Str) -> Size? { Size.of(try settings.SizeBase.binary.parse_size(text)) }

// The watcher's own failures have the code that `env` and `timeout` use, which a job seldom does.
const watcher_failed: u8 = 125

fn main() -> u8 {
  given = cli.read<Threadfit>("threadfit") catch e { return cli.report(e) }
  options = survey.Options {
    interval: given.interval,
    processors: given.cores,
    memory: if given.memory is some(text) { parse_memory(text) } else { none },
  }

  perform(given.action, options) catch e { io.report(watcher_failed, "threadfit: {e}") }
}

fn perform(action: Action, options: survey.Options) -> u8 {
  match action {
    :attach(pid, how) => {
      io.write_stdout(report.render(attach.watch(pid, how.time, options)))
      0
    }
  }
}
