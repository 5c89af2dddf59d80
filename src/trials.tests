// Tries jobs on a pretend /proc, which shows each run's workers while they last.
import exec { FakeExec, FakeStreams, Script, Scripts }
import sim
import sockets { FakeSignals, Signals }
import system { FakeDisk, FakeLog }
import tasks
import unix { FakeMachine, FakeProcess, FakeStderr, SignalKind }
import ./fake_job { end_all_but_the_shell, put, put_all, put_task, usual }
import ./fake_proc { FakeTask, FakeThread }

with Fs, Disk, FileInfo, FileControl = FakeDisk.new(),
  Process = FakeProcess.new(),
  Machine = FakeMachine.new(),
  Exec, Scripts = FakeExec.new(),
  Net = FakeStreams.new(),
  Signals = FakeSignals.new(),
  Stderr = FakeStderr.new(),
  Log = FakeLog.new()

// What one run does. Its command exits after `time`, and its workers `lingers` later.
data Act {
  workers: Int,
  threads: Int,
  time: Duration,
  code: Int = 0,
  lingers: Duration = 0s,
  mebibytes: Int = 1,
  library: Text = "libc",
  breaks_proc: Bool = false,
}

fn act(workers: Int, threads: Int, time: Duration) -> Act { Act { workers, threads, time } }

fn put_workers(run: Act, age: Duration, first_pid: Int) {
  ran = age * 4 / max(run.workers * run.threads, 4)
  threads = List.filled(run.threads, FakeThread { state: "R", ran, queued: age - ran })
  for i in 0..run.workers {
    pid = first_pid + 10 * i
    put_task(FakeTask { pid, parent: Process.own_pid, mebibytes: run.mebibytes, threads })
    put("/proc/{pid}/maps", "7f00-7f01 r-xp 0 fe:00 12 /usr/lib/{run.library}.so.1\n")
  }

  if run.breaks_proc { put("/proc/2/stat/in_a_folder", "") }
}

// Keeps /proc up to date with the latest run that has started, halfway between the samples. Workers
// are gone by the sample at their end, and outlive a command that's killed.
fn play(acts: [Act]) {
  var started = 0, began = Clock.monotonic(), wait = 50ms
  while tasks.sleep(wait) is :woke {
    wait = 100ms
    if Exec.calls.size > started { began = Clock.monotonic() - 50ms }
    age = Clock.monotonic() - began
    started = Exec.calls.size
    end_all_but_the_shell()
    if acts.get(started - 1) is some(run) and age + 50ms < run.time + run.lingers {
      put_workers(run, age, 20_000 + 100 * started)
    }
  }
}

// Tries a job whose runs go as in `acts`, and whose argument has a placeholder for each of today's
// numbers. Returns the exit code.
fn try_job(today: Setting, acts: [Act], options: Options = usual) -> u8 {
  sim.set_max_delay(0ms)
  put_all(fake_proc.machine_files())
  for run in acts {
    Exec.register_once("pool", Script { code: run.code, steps: [:sleep(run.time)] })
  }

  workers = if today.workers is none { "4" } else { `{workers}` }
  threads = if today.threads is none { "" } else { `x{threads}` }
  job = Recipe { program: "pool", arguments: ["{workers}{threads}"] }
  tasks.cancel_when(
    () => compare(job, today, options, words => exec.any_program("pool", words)),
    () => play(acts),
  )
}

// Each run's variables and argument.
fn started() -> List<Text> {
  List.filled_by(Exec.calls.size, i => {
    Exec.start_settings[i].env.map(set => "{set.name}={set.value} ").join("") + Exec.calls[i][1]
  })
}

fn says(text: Str) -> Bool { Stderr.bytes.contains(text) }

// The rows of the table of runs, without their queueing.
fn table() -> List<Text> {
  after = Stderr.bytes.utf8_lossy().split_text("Queueing\n").list()[1]
  after.cut_text("\n\n").0.lines().map(row => {
    row.words().filter(word => not word.ends_with("%")).join(" ")
  })
}

const four_by_two = Setting { workers: 4, threads: 2 }
const four_by_four = Setting { workers: 4, threads: 4 }
const won_by_one_thread: List<Act> = [act(4, 2, 2s), act(4, 1, 1s), act(2, 2, 4s), act(4, 2, 2s)]

test "one long task wins with one worker, whose threads are set by a variable" {
  first = Act { ..act(4, 4, 3.6s), library: "libgomp" }
  acts = [first, act(4, 1, 5s), act(2, 2, 3s), act(1, 4, 1.9s), first]
  expect try_job(Setting { workers: 4 }, acts) == 0
  expect started()
    == ["4", "OMP_NUM_THREADS=1 4", "OMP_NUM_THREADS=2 2", "OMP_NUM_THREADS=4 1", "4"]
  expect table() == ["4 4 3.6s unchanged", "4 1 5.0s", "2 2 3.0s", "1 4 1.9s", "4 4 3.6s unchanged"]
  expect says("The winner is 1 x 4. It saves 1.7s")
    and Stderr.bytes.ends_with("\nOMP_NUM_THREADS=4 pool 1\n")
  expect Stderr.bytes.utf8_lossy().count("Watched for") == 1
  expect Exec.start_settings.all(start => start.input is :discard and start.output is :inherit)
}

test "with two threads to keep, neither the report nor a trial has one" {
  first = Act { ..act(4, 4, 3.6s), library: "libgomp" }
  acts = [first, act(2, 2, 3s), act(1, 4, 1.9s), first]
  expect try_job(Setting { workers: 4 }, acts, Options { ..usual, min_threads: 2 }) == 0
  expect started() == ["4", "OMP_NUM_THREADS=2 2", "OMP_NUM_THREADS=4 1", "4"]
  expect says("2  OMP_NUM_THREADS=2\n") and says("The winner is 1 x 4.")
}

test "with more threads to keep than today's, only the workers change" {
  acts = [act(4, 2, 1s), act(2, 2, 2s)]
  expect try_job(four_by_two, acts, Options { ..usual, min_threads: 3 }) == 0
  expect started() == ["4x2", "2x2"] and says("leave the job as it is")
}

test "a variable that would be below the threads to keep is left as it is" {
  first = Act { ..act(8, 1, 3s), library: "libgomp" }
  acts = [first, act(4, 1, 1s), first]
  expect try_job(Setting { workers: 8 }, acts, Options { ..usual, min_threads: 2 }) == 0
  expect started() == ["8", "4", "8"] and not says("OMP_NUM_THREADS")
  expect says("The winner is 4 x 1.") and Stderr.bytes.ends_with("\npool 4\n")
}

test "if its workers can't be set, it's left as it is" {
  expect try_job(Setting {}, [Act { ..act(4, 4, 3.6s), library: "libgomp" }, act(4, 1, 5s)]) == 0
  expect table() == ["4 4 3.6s unchanged", "4 1 5.0s"] and says("leave the job as it is")
}

test "both numbers are put into the arguments" {
  expect try_job(four_by_two, won_by_one_thread) == 0
  expect started() == ["4x2", "4x1", "2x2", "4x2"]
  expect says("The winner is 4 x 1. It saves 1.0s") and Stderr.bytes.ends_with("\npool 4x1\n")
}

test "four workers of three threads are also tried as one of three" {
  acts = [act(4, 3, 1s), act(4, 1, 1s), act(2, 2, 2s), act(1, 3, 4s)]
  expect try_job(Setting { workers: 4, threads: 3 }, acts) == 0
  expect started() == ["4x3", "4x1", "2x2", "1x3"] and says("leave the job as it is")
}

test "a trial that fails can't win, and the trials go on" {
  expect try_job(four_by_two, [act(4, 2, 2s), Act { ..act(4, 1, 1s), code: 3 }, act(2, 2, 4s)]) == 0
  expect table() == ["4 2 2.0s unchanged", "4 1 1.0s failed with 3", "2 2 4.0s"]
  expect says("leave the job as it is")
}

test "a trial that can't be started has failed" {
  Exec.only_scripts = true
  expect try_job(four_by_two, [act(4, 2, 2s)]) == 0
  expect table()[1..] == ["4 1 0.0s failed with 127", "2 2 0.0s failed with 127"]
}

test "if the first run fails, it stops with that code" {
  expect try_job(four_by_two, [Act { ..act(4, 2, 2s), code: 7 }]) == 7
  expect started() == ["4x2"] and says("Proposed")
}

fn holding_100(workers: Int, threads: Int, time: Duration) -> Act {
  Act { workers, threads, time, mebibytes: 100 }
}

test "a job that held more than --memory gets a slower winner, with no second run" {
  acts = [holding_100(4, 4, 1s), holding_100(2, 2, 2s), holding_100(1, 4, 4s)]
  expect try_job(four_by_four, acts, Options { ..usual, memory: 250 << 20 }) == 0
  expect started() == ["4x4", "2x2", "1x4"] and says("The winner is 2 x 2. It costs 1.0s")
}

test "so does one that had more processors than --cores" {
  acts = [act(4, 2, 1s), act(2, 1, 3s), act(1, 2, 2s)]
  expect try_job(four_by_two, acts, Options { ..usual, processors: 2 }) == 0
  expect started() == ["4x2", "2x1", "1x2"] and says("The winner is 1 x 2. It costs 1.0s")
}

test "there's no winner if each trial holds too much" {
  acts = [holding_100(4, 4, 1s), holding_100(3, 1, 1s), Act { ..act(1, 4, 1s), mebibytes: 251 }]
  expect try_job(four_by_four, acts, Options { ..usual, memory: 250 << 20 }) == 0
  expect table()[1..] == ["2 2 1.0s didn't fit", "1 4 1.0s didn't fit"]
  expect says("no trial succeeded and fitted") and not says("leave the job")
}

test "a trial that's still crowded didn't fit" {
  expect try_job(Setting { threads: 3 }, [act(4, 3, 3s), act(4, 3, 1s)]) == 0
  expect table() == ["4 3 3.0s unchanged", "4 1 1.0s didn't fit"] and says("leave the job as it is")
}

test "it says why nothing was tried" {
  (today, only, reason) = each<(Setting, Act, Text)>(
    (four_by_four, holding_100(4, 4, 1s), "No setting fits"),
    (Setting {}, act(4, 3, 3s), "Nothing can be set"),
    (Setting { threads: 4 }, act(1, 4, 1s), "The report proposes nothing"),
  )

  expect try_job(today, [only], Options { ..usual, memory: 50 << 20 }) == 0
  expect started().size == 1 and says(reason)
}

test "a saving has to be confirmed by a second run that succeeds" {
  again = each(act(0, 0, 0s), Act { ..act(4, 4, 2s), code: 1 })
  expect try_job(Setting { threads: 4 }, [act(4, 4, 2s), act(0, 0, 0s), again]) == 0
  expect started() == ["4x4", "4x1", "4x4"] and says("no winner")
}

test "work that's left behind counts, and another signal doesn't cut it short" {
  if each(false, true) { Signals.after(3s, :usr1) }
  expect try_job(Setting { threads: 4 }, [act(4, 4, 2s), Act { ..act(4, 1, 200ms), lingers: 3s }])
    == 0
  expect table() == ["4 4 2.0s unchanged", "4 1 3.2s"] and says("no winner")
}

// The trial works for 3.5 seconds, and the last sample to see that is at 2.1.
test "a trial isn't called faster because the samples missed the end of its work" {
  acts = [act(4, 4, 3s), Act { ..act(4, 1, 100ms), lingers: 3.4s }, act(4, 4, 3s)]
  expect try_job(Setting { threads: 4 }, acts, Options { interval: 2s }) == 0
  expect table() == ["4 4 3.0s unchanged", "4 1 4.1s"]
}

// Measuring a hundred GiB takes over a second. The last sample to find the job busy is at 9.6s.
data SlowMachine {}

SlowMachine is Machine {
  forward system, process, stay_awake

  fn memory(self) -> Machine.memory {
    Sim.delay(1500)
    Machine.memory()
  }
}

test "a slow sample isn't taken for a quiet second" {
  with Machine = SlowMachine {} {
    expect try_job(Setting {}, [Act { ..act(1, 4, 1s), lingers: 9s }]) == 0
  }

  expect table() == ["1 4 9.6s unchanged"]
}

test "after a signal to stop, no other run starts and there's no winner" {
  signal = each<SignalKind>(:int, :quit, :term, :hup)
  (at, runs) = each<(Duration, Int)>((1.01s, 1), (2.51s, 2), (6.99s, 3), (8.99s, 4))
  Signals.after(at, signal)
  expect try_job(four_by_two, won_by_one_thread) == 128 + signal.number
  expect started().size == runs and table().size == runs and says("with no winner")
  expect Exec.signals == if signal is :term | :hup { [signal] } else { [] }
}

test "a signal that comes just as a run ends isn't lost" {
  (at, runs) = each<(Duration, Int)>((0s, 0), (2s, 1), (3s, 2), (9s, 4))
  Signals.after(at, :int)
  expect try_job(four_by_two, won_by_one_thread) == 130 and started().size == runs
}

test "any other signal only reaches the job" {
  Signals.after(2.51s, :usr1)
  expect try_job(four_by_two, won_by_one_thread) == 0 and Exec.signals == [:usr1]
  expect table()[1] == "4 1 1.0s failed with 138" and started().size == 3
}

test "if the sampling fails, that run goes to its end, and there's no table" {
  acts = [act(4, 2, 2s), Act { ..act(4, 1, 1s), code: 5, breaks_proc: true }]
  expect try_job(four_by_two, acts) fails Unwatched { ending: :exited(5) }
  expect started().size == 2 and not says("Queueing\n")
}
