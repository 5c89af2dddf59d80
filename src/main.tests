// These tests run the real main on a simulated machine. The scripts in test/ use real jobs.
// The simulated disk makes a sample take some 150 ms, so the times in a report aren't round.
import exec { Script }
import server/scenarios { CommandResult, run_command, start_command, wait, write_file }
import ./fake_proc { FakeTask }

fn with_tool(scene: fn()) {
  scenarios.run(main, autostart: false, () => {
    for (path, text) in fake_proc.machine_files() { write_file(path, text) }
    scene()
  })
}

fn write_job(age: Duration, cpus: Str = "0-3") {
  worker = FakeTask { pid: 100, parent: 10, name: "fare", cpus }
  for (path, text) in fake_proc.nested_job(worker, age).flat_map(fake_proc.files_of) {
    write_file(path, text)
  }
}

fn without_times(text: Str) -> Text {
  text.lines()[1..]
    .map(line => if line.starts_with("Stage") { line.cut(',').0 } else { line })
    .join("\n")
}

test "attach reports on a running job" with scenarios {
  with_tool(() => {
    write_job(1h)
    watcher = start_command("attach 10 --for 2s --interval 1s --memory 30M")
    wait(450ms)
    write_job(1h + 2s)
    expect watcher.wait_for_exit(1m) == 0
    expect without_times(watcher.stdout()) == """
      The job's threads ran for 8.0s and queued for 24.0s, which is 75% of the time that they wanted a processor.

      Stage 1: fare
        16 busy threads at once on 4 processors (CPU affinity), queueing 75% of the time.
        Sleeping threads, which aren't counted: 5.

        Layer    Where         Seen  Proposed  How
        workers  under xargs      4         2  xargs -P 2
        threads  in each fare     4         2  OPENBLAS_NUM_THREADS=2
        in all                   16         4

        That needs about 30.0 MiB of the 30.0 MiB of memory that it may use, at 10.0 MiB for each worker.
      """
  })
}

// What `attach` says of four workers of four threads, below its first line.
fn attach_with(options: Str) -> Text {
  write_job(1h)
  watcher = start_command("attach 10 --for 2s --interval 1s {options}")
  wait(450ms)
  write_job(1h + 2s)
  expect watcher.wait_for_exit(1m) == 0
  without_times(watcher.stdout())
}

test "--min-threads narrows the workers instead, and How and the memory follow" with scenarios {
  (asked, workers, threads) = each((1, 4, 1), (2, 2, 2), (3, 1, 4))
  with_tool(() => {
    text = attach_with("--min-threads {asked}")
    expect text.contains("workers  under xargs      4         {workers}  xargs -P {workers}\n")
    expect text.contains("4         {threads}  OPENBLAS_NUM_THREADS={threads}\n")
    expect text.contains("That needs about {10 + 10 * workers}.0 MiB")
  })
}

test "--min-threads 1 is the same as leaving it out" with scenarios {
  with_tool(() => { expect attach_with("--min-threads 1") == attach_with("") })
}

test "--min-threads has to be a whole number, at least 1" with scenarios {
  (command, operand) = each(("run", "true"), ("try", "true"), ("attach", "1"))
  number = each("0", "two", "-1", "1.5")
  with_tool(() => {
    expect run_command("{command} --min-threads {number} {operand}").exit_code == 2
    expect Exec.calls.is_empty()
    expect run_command("{command} --help").stdout.contains("--min-threads N")
  })
}

// A virtual machine that could be given more processors lists them all in each thread's affinity.
test "processors that aren't online aren't counted" with scenarios {
  with_tool(() => {
    write_file("/sys/devices/system/cpu/online", "0-3\n")
    write_job(1h, cpus: "0-127")
    watcher = start_command("attach 10 --for 2s --interval 1s")
    wait(450ms)
    write_job(1h + 2s, cpus: "0-127")
    expect watcher.wait_for_exit(1m) == 0
    expect watcher.stdout().contains("16 busy threads at once on 4 processors")
  })
}

test "Ctrl-C ends the watching early, with a report" with scenarios {
  with_tool(() => {
    write_job(0s)
    watcher = start_command("attach 10 --for 1h --interval 1s")
    wait(2.5s)
    watcher.signal(:int)
    expect watcher.wait_for_exit(1s) == 0
    expect watcher.stdout().lines()[0].ends_with(", in 2 samples.")
  })
}

test "a process that doesn't exist" with scenarios {
  with_tool(() => {
    expect run_command("attach 77")
      == CommandResult { exit_code: 125, stderr: "threadfit: there's no process 77\n" }
  })
}

test "a wrong command line" with scenarios {
  arguments = each(
    "",
    "attach",
    "attach 0",
    "attach 1 --for 0s",
    "attach 1 --cores 0",
    "attach 1 --memory lots",
    "attach 1 --interval 0s",
  )
  with_tool(() => { expect run_command(arguments).exit_code == 2 })
}

test "run passes on the job's arguments, output and exit code, and reports on standard error"
    with scenarios {
  with_tool(() => {
    Exec.register("fare", Script { code: 7, steps: [:stdout("42\n"), :sleep(1s)] })
    result = run_command("--cores 2 run fare --cores 9 -x")
    expect Exec.calls == [["fare", "--cores", "9", "-x"]]
    expect result.exit_code == 7 and result.stdout == "42\n"
    expect result.stderr.starts_with("\nWatched for ")
  })
}

test "a job that can't be started" with scenarios {
  command = each("run", "try")
  with_tool(() => {
    Exec.only_scripts = true
    Exec.register("notes", Script { runnable: false })
    expect run_command("{command} fare")
      == CommandResult { exit_code: 127, stderr: "threadfit: fare: there's no such program\n" }
    expect run_command("{command} notes").exit_code == 126
  })
}

test "SIGTERM is passed on to the job, and there's still a report" with scenarios {
  with_tool(() => {
    Exec.register("fare", Script { steps: [:sleep(1h)] })
    watcher = start_command("run fare")
    wait(1s)
    watcher.signal(:term)
    expect watcher.wait_for_exit(5s) == 143
    expect Exec.signals == [:term] and watcher.stderr().contains("Watched for ")
  })
}

test "SIGHUP is passed on too, but the terminal sends its own signals to the job" with scenarios {
  signal = each<unix.SignalKind>(:hup, :int, :quit)
  passed = signal is :hup
  with_tool(() => {
    Exec.register("fare", Script { code: 4, steps: [:sleep(3s)] })
    watcher = start_command("run fare")
    wait(1s)
    watcher.signal(signal)
    expect watcher.wait_for_exit(1m) == if passed { 129 } else { 4 }
    expect Exec.signals == if passed { [signal] } else { [] }
  })
}

// SIGTSTP is left out, since it suspends the watcher and the job alike.
test "whatever signal the watcher gets, it reports, and ends as the job does" with scenarios {
  signal = each(unix.SignalKind.all.filter(kind => kind.can_be_received and kind is not :tstp))
  is_passed = signal is not :int | :quit | :xcpu | :winch | :chld | :cont
  with_tool(() => {
    Exec.register("fare", Script { code: 4, steps: [:sleep(3s)], ignores_signals: true })
    watcher = start_command("run fare")
    wait(1s)
    watcher.signal(signal)
    expect watcher.wait_for_exit(1m) == 4 and watcher.stderr().contains("Watched for ")
    expect Exec.signals == if is_passed { [signal] } else { [] }
  })
}

test "the job runs to its end if the sampling fails" with scenarios {
  command = each("run", "try")
  with_tool(() => {
    Exec.register("fare", Script { code: 3, steps: [:sleep(10s), :stdout("done")] })
    watcher = start_command("{command} fare")
    wait(1s)
    write_file("/proc/5/stat/in_a_folder", "")
    expect watcher.wait_for_exit(1m) == 3 and watcher.stdout() == "done"
    expect watcher.stderr().starts_with("threadfit: stopped watching the job: ")
  })
}

test "try runs nothing if a placeholder and its option don't go together" with scenarios {
  arguments = each(
    "try",
    `try sh -c {workers}`,
    `try --workers 4 sh -c {workers}{threads}`,
    "try --workers 4 true",
    "try --threads 4 true",
    `try --threads 0 echo {threads}`,
    `try --workers 0 echo {workers}`,
  )
  with_tool(() => {
    expect run_command(arguments).exit_code == 2 and Exec.calls.is_empty()
  })
}

test "only try replaces a placeholder" with scenarios {
  with_tool(() => {
    Exec.register("echo", Script { code: 7, steps: [:stdout("out")] })
    expect run_command(`run echo {workers}`).exit_code == 7
    result = run_command(`try --cores 2 --workers 3 echo {workers} --threads`)
    expect result.exit_code == 7 and result.stdout == "out"
    expect Exec.calls == [["echo", `{workers}`], ["echo", "3", "--threads"]]
  })
}
