// Follows each thread from one sample to the next, and tells busy threads from sleeping helpers.
import ./procfs { CpuRange, Elapsed, Usage }

// What one sample saw of a thread. `usage` is its total since it started, and so is `sleeps`.
// That and `cpus` are only read if it's runnable.
pub data Reading {
  id: Size,
  is_runnable: Bool,
  usage: Usage,
  cpus: List<CpuRange> = [],
  sleeps: Size = 0,
}

// A helper may run for this long just to start. It's also a few turns on a crowded processor.
const start_up = 10ms

// Takes one process's threads, and puts back to sleep any helper that was caught waking. A young
// one has no samples behind it to show what it is, and it queues whenever it wakes.
//
// It has slept more than once and has hardly run, while a thread that started after it ran four
// times as much. An older thread had a head start, so that only tells against one that did nothing.
pub fn without_wakers(threads: [Reading]) -> List<Reading> {
  busiest = threads.map(thread => thread.usage.ran).max() else return []
  var readings = threads.sorted_by(thread => thread.id), busiest_younger = 0s
  for i in reverse 0..readings.size {
    ran = readings[i].usage.ran
    rival = if ran < start_up / 10 { busiest } else { busiest_younger }
    if readings[i].sleeps > 1 and ran < start_up and rival >= max(ran * 4, start_up) {
      readings[i].is_runnable = false
    }

    busiest_younger = max(busiest_younger, ran)
  }

  readings
}

type Activity =
  | competing  // It's busy, and wants a processor right now.
  | blocked    // It's busy, but blocked right now, as at a barrier.
  | asleep     // It has slept, apart from brief wake-ups.

data Track {
  is_runnable: Bool,
  usage: Usage,
  used: Usage,      // since the sample before
  is_new: Bool,     // The sample before didn't see it.
  was_awake: Bool,  // for a fair part of the time since the sample before
  has_slept: Bool,  // at any sample
  share: F64,       // a moving average of the part of one processor that it got
}

fn Track.first(now: Reading, used: Usage, span: Span) -> Track {
  Track {
    is_runnable: now.is_runnable,
    usage: now.usage,
    used,
    is_new: true,
    was_awake: now.is_runnable or is_fair_part(used, span),
    has_slept: not now.is_runnable,
    share: share_of(used, span),
  }
}

fn Track.next(self, now: Reading, span: Span) -> Track {
  // A thread that slept through the time between two samples isn't awake, even if it has just
  // woken.
  claim if not @is_runnable and now.usage == @usage { not result.was_awake }
  claim result.is_runnable == now.is_runnable

  // A total that has gone down belongs to a new thread with an old one's id.
  if now.usage.ran < @usage.ran or now.usage.queued < @usage.queued {
    return Track.first(now, now.usage, span)
  }

  used = Usage { ran: now.usage.ran - @usage.ran, queued: now.usage.queued - @usage.queued }
  Track {
    is_runnable: now.is_runnable,
    usage: now.usage,
    used,
    is_new: false,
    // Linux adds up a wait when it ends, so a thread that's still in the queue shows no new usage.
    was_awake: (@is_runnable and now.is_runnable) or is_fair_part(used, span),
    has_slept: @has_slept or not now.is_runnable,
    share: (3.0 * @share + share_of(used, span)) / 4.0,
  }
}

// The time between two samples.
pub type Span = Duration where it > 0s

fn is_fair_part(used: Usage, span: Span) -> Bool { used.demand() * 10 >= span }
fn share_of(used: Usage, span: Span) -> F64 { used.ran.float_seconds() / span.float_seconds() }

fn Track.activity(self, typical_share: F64) -> Activity {
  claim if not @was_awake { result is :asleep }
  claim if not @is_runnable { result is not :competing }
  claim if @is_runnable and @was_awake and not @has_slept { result is :competing }

  // On a crowded machine, a helper that wakes for microseconds can queue for most of its life. What
  // gives it away is that it runs far less than the threads beside it.
  is_helper = @has_slept and @share * 10.0 < typical_share
  if is_helper or not @was_awake { :asleep } else if @is_runnable { :competing } else { :blocked }
}

// The threads of a job, as of the latest sample.
pub type Tracker { tracks: Map<Size, Track> = Map(), typical_share: F64 = 0.0 }

// Starts from threads that may have been running for a while. Their past usage isn't counted.
pub fn Tracker.new(threads: [Reading]) -> Tracker {
  claim every thread in threads { result.tracks.has(thread.id) }
  claim every id, track in result.tracks {
    any thread in threads {
      thread.id == id and track.is_runnable == thread.is_runnable and track.usage == thread.usage
    }
  }

  Tracker { tracks: Map.of(threads, thread => (thread.id, Track.first(thread, Usage {}, 1s))) }
}

// The longest that one of a new sample's threads has wanted a processor for, since the last.
pub fn Tracker.longest_demand(self, threads: [Reading]) -> Elapsed {
  var longest: Elapsed = 0s
  for thread in threads {
    before = @tracks.get(thread.id)?.usage else Usage {}
    longest = max(longest, thread.usage.demand() - before.demand())
  }

  longest
}

// Whether a track is true to a thread's reading, and to its track from the sample before.
spec fn follows(track: Track, now: Reading, earlier: Track?) -> Bool {
  if track.is_runnable != now.is_runnable or track.usage != now.usage { return false }
  before = earlier else return track.used == now.usage
  if now.usage.ran < before.usage.ran or now.usage.queued < before.usage.queued {
    return track.used == now.usage
  }

  // No time is lost or counted twice, a sleeper isn't awake, and a thread that never slept is.
  before.usage.ran + track.used.ran == now.usage.ran
    and before.usage.queued + track.used.queued == now.usage.queued
    and (if not before.is_runnable and now.usage == before.usage { not track.was_awake })
    and if before.is_runnable and now.is_runnable and not before.has_slept {
      track.was_awake and not track.has_slept
    }
}

// Moves on to a new sample, which has all of the job's threads. Returns the ids of the last
// sample's competitors that have exited since.
pub fn Tracker.advance(edit self, threads: [Reading], span: Span) -> Set<Size> {
  claim every thread in threads { @tracks.has(thread.id) }
  claim every id, track in @tracks {
    any thread in threads {
      thread.id == id and follows(track, thread, (old @tracks).get(id))
    }
  }

  var tracks = Map<Size, Track>(), runnable = 0.0, total_share = 0.0
  for thread in threads {
    track = if @tracks.get(thread.id) is some(before) {
      before.next(thread, span)
    } else {
      Track.first(thread, thread.usage, span)
    }

    if track.is_runnable {
      runnable += 1.0
      total_share += track.share
    }

    tracks[thread.id] = track
  }

  var exited = Set<Size>()
  for id, track in @tracks {
    if track.activity(@typical_share) is :competing and tracks.get(id)?.is_new != false {
      exited.add(id)
    }
  }

  @tracks = tracks
  @typical_share = if runnable > 0.0 { total_share / runnable } else { 0.0 }
  exited
}

// A thread that the sample before didn't see, and the time for which it has wanted a processor.
pub data Newcomer { id: Size, is_competing: Bool, demand: Duration }

// What some threads were doing at one sample, and what they've used since the one before.
pub data Tally {
  competing: Size = 0,
  blocked: Size = 0,
  asleep: Size = 0,
  used: Usage = Usage {},
  used_by_competitors: Usage = Usage {},
  cpus: List<CpuRange> = [],  // where the competitors may run
  newcomers: List<Newcomer> = [],
}

// The same threads, if none of them is taken to compete.
pub fn Tally.set_aside(self) -> Tally { Tally { asleep: @asleep, used: @used } }

// Counts some of the threads that were last passed to `advance`.
pub fn Tracker.tally(self, threads: [Reading]) -> Tally {
  claim result.competing == threads.count(thread => {
    @tracks.get(thread.id) is some(track) and track.activity(@typical_share) is :competing
  })

  claim result.cpus
    == threads
      .filter(thread => {
        @tracks.get(thread.id) is some(track) and track.activity(@typical_share) is :competing
      })
      .flat_map(thread => thread.cpus)

  // No sleeping thread is among them.
  claim result.competing <= threads.count(thread => {
    @tracks.get(thread.id) is some(track) and track.is_runnable and track.was_awake
  })

  var tally = Tally {}
  for thread in threads {
    track = @tracks.get(thread.id) else panic("the thread is in the latest sample")
    tally.used = tally.used.plus(track.used)
    activity = track.activity(@typical_share)
    if track.is_new {
      is_competing = activity is :competing
      tally.newcomers.push(Newcomer { id: thread.id, is_competing, demand: track.used.demand() })
    }

    match activity {
      :competing => {
        tally.competing += 1
        tally.used_by_competitors = tally.used_by_competitors.plus(track.used)
        tally.cpus.extend(thread.cpus)
      }
      :asleep => tally.asleep += 1
      :blocked => tally.blocked += 1
    }
  }

  tally
}

// Counts the processors that are in any of the ranges.
pub fn count_cpus(ranges: [CpuRange]) -> Int {
  claim result == cpus_below(ranges, cpu_numbers)

  sorted = ranges.sorted_by(range => range.first)
  var count = 0, next_uncounted = 0
  for i, range in sorted {
    invariant count == cpus_below(sorted[..i], cpu_numbers)
    invariant every done in sorted[..i] { done.last < next_uncounted }

    proof one_more_range(sorted[..i], range, next_uncounted, cpu_numbers)
    end = Int(range.last) + 1
    count += max(end - max(Int(range.first), next_uncounted), 0)
    next_uncounted = max(next_uncounted, end)
  }

  proof order_is_ignored(sorted, ranges, cpu_numbers)
  count
}

pub const cpu_numbers = 1 << 16

pub spec fn cpus_below(ranges: [CpuRange], end: Int) -> Int {
  if end <= 0 { return 0 }
  cpus_below(ranges, end - 1) + Int(any range in ranges { range.first <= end - 1 <= range.last })
}

proof fn one_more_range(done: [CpuRange], next: CpuRange, uncounted: Int, end: Int) {
  require every range in done { range.first <= next.first and range.last < uncounted }
  require uncounted == 0 or any range in done { range.last + 1 == uncounted }
  claim cpus_below(done + [next], end)
    == cpus_below(done, end) + max(min(next.last + 1, end) - max(Int(next.first), uncounted), 0)

  if end > 0 { one_more_range(done, next, uncounted, end - 1) }
}

proof fn order_is_ignored(a: [CpuRange], b: [CpuRange], end: Int) {
  require is_permutation(a, b)
  claim cpus_below(a, end) == cpus_below(b, end)

  if end > 0 { order_is_ignored(a, b, end - 1) }
}
