const stat_tail = "2073 2073 1523 0 -1 4194304 100 0 0 0 0 0 0 0 20 0 3 0 5844 3133440 359 184 0\n"

test "a stat line" {
  expect parse_stat("2077 (cat) R {stat_tail}") == Stat {
    name: "cat",
    is_runnable: true,
    is_stopped: false,
    is_exiting: false,
    has_exited: false,
    is_forked: false,
    is_starting: false,
    parent: 2073,
    group: 2073,
    session: 1523,
    ticks: 0,
    thread_count: 3,
    started: 5844,
    resident_pages: 359,
  }

  expect parse_stat("2077 (cat) Z {stat_tail}")?.has_exited == true
  expect parse_stat("2077 (cat) T {stat_tail}")?.is_stopped == true
  expect parse_stat("2077 (cat) D {stat_tail}")?.is_runnable == false
  expect parse_stat("2077 (cat) R 1 2") is none
}

test "a forked process is starting until it sleeps or has run for a tick" {
  forked = stat_tail.replace("4194304", "4194368")
  expect parse_stat("7 (R) {each("R", "D")} {forked}")?.is_starting == true
  expect parse_stat("7 (R) S {forked}") is some(Stat { is_forked: true, is_starting: false, .. })
  ran = forked.replace("100 0 0 0 0 0", "100 0 0 0 {each("1 0", "0 1")}")
  expect parse_stat("7 (R) R {ran}") is some(Stat { is_forked: true, is_starting: false, .. })
}

test "a process's time includes that of the children that it has waited for" {
  expect parse_stat("7 (R) S {stat_tail.replace("0 0 0 0 20", "1 2 4 8 20")}")?.ticks == 15
}

test "a name can't pose as the state" {
  stat = parse_stat("7 (a) R (1\n) S {stat_tail}") else panic("it's valid")
  expect stat.name == "a) R (1\n" and not stat.is_runnable and stat.parent == 2073
}

test "schedstat is in nanoseconds" {
  expect parse_schedstat("1500000000 2000000 149\n") == Usage { ran: 1.5s, queued: 2ms }
  expect parse_schedstat("15\n") is none
}

test "a thread's state and processors" {
  status = "Name:\tState: R\nState:\tS (sleeping)\nCpus_allowed:\tf\nCpus_allowed_list:\t0-3,8\n"
  cpus: List<CpuRange> = [CpuRange { first: 0, last: 3 }, CpuRange { first: 8, last: 8 }]
  expect parse_status(status) == Status { is_runnable: false, cpus }
  switches = "nonvoluntary_ctxt_switches:\t9\nvoluntary_ctxt_switches:\t4\n"
  expect parse_status(status + switches)?.sleeps == 4
  expect parse_status("State:\tR (running)\nCpus_allowed_list:\t3-1\n") is none
  expect parse_status("State:\tR (running)\nCpus_allowed_list:\t\n") is none
}

test "a footprint leaves out cached files" {
  rollup = "Rss: 900 kB\nPss: 500 kB\nPss_File: 100 kB\nPrivate_Dirty: 300 kB\nSwapPss: 7 kB\n"
  expect parse_smaps_rollup(rollup)
    == Footprint { charged: 300 << 10, shared: 100 << 10, swapped: 7168 }
  expect parse_smaps_rollup(rollup.replace("Pss_File", "Other"))?.shared == 200 << 10
  expect parse_smaps_rollup(rollup.replace("300", "450"))?.charged == 400 << 10
  expect parse_smaps_rollup(rollup + "Pss_Anon: 360 kB\n")?.inherited == 60 << 10
  expect parse_smaps_rollup(rollup + "Anonymous: 540 kB\n")?.inherited_in_full == 240 << 10
}

test "smaps is only needed for a fork that may have written more than a few mapped pages" {
  rollup = "Pss_Dirty: 324 kB\nPss_Anon: 300 kB\nAnonymous: 900 kB\n"
  expect not needs_smaps(rollup) and needs_smaps(rollup.replace("324", "400"))
  expect needs_smaps(rollup.replace(each("Pss_Dirty", "Pss_Anon"), "Other"))
  expect not needs_smaps(rollup.replace("324", "400").replace("900", "300"))
}

test "a pipe is told from a socket or a file" {
  info = "pos:\t0\nflags:\t00\nmnt_id:\t20\nino:\t1234\n"
  expect parse_pipe(info.replace("00", each("00", "01", "04001"))) == 1234
  expect parse_pipe(info.replace("00", each("02", "0100000", "0400001"))) is none
  expect parse_pipe(info.replace("ino", "other")) is none
}

test "available memory" {
  expect parse_available_memory("MemTotal: 9 kB\nMemAvailable:   2 kB\n") == 2048
  expect parse_available_memory("MemTotal: 9 kB\n") is none
}

test "no text makes a parser panic" (text: List<u8>) {
  _ = (parse_stat(text), parse_schedstat(text), parse_status(text), parse_smaps_rollup(text))
  _ = parse_private(text)
}
