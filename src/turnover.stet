// Estimates the time that's missed when threads come and go between samples. A thread's times can
// only be read while it lives, so whatever ran in a new one's place, before it, has left no record.
import ./activity { Tally }
import ./division { Width }
import ./pauses { Lap }
import ./procfs { Elapsed, Usage }

// What may have been missed in the time that led up to one sample.
pub type Turnover {
  // What its competitors would have used if they had all been there throughout, beyond what has
  // been counted. As many run as there are processors, and the rest queue.
  uncounted: Usage = Usage {},
  gaps: Map<Size, Duration> = Map(),  // for each new competitor, the time that isn't its own
  filled: Duration = 0s,              // how much of the gaps has been counted
  vacancies: Size = 0,                // how many competitors exited in that time
}

pub fn Turnover.new() -> Turnover { Turnover {} }

// `processors` are those that Linux gave the competitors, whatever the user is planning for.
pub fn Turnover.of(total: Tally, vacancies: Size, processors: Width, lap: Lap) -> Turnover {
  // No queueing is made up for competitors that fit, and no processor's time is counted twice.
  claim if total.competing <= processors { result.uncounted.queued == 0s }
  claim result.uncounted.ran == 0s
    or result.uncounted.ran.micros() + total.used_by_competitors.ran.micros()
      <= processors * lap.clock.micros()

  // After a pause, it adds no more running time than Linux says that the job had, or than one of
  // its threads shows it to have been awake for.
  claim if lap.saw_a_pause or lap.clock > 250ms {
    result.uncounted.ran.micros() <= max(lap.ran.micros(), processors * lap.longest.micros())
  }

  running = min(total.competing, processors)
  span = lap.awake(max(running, 1))
  counted = total.used_by_competitors
  uncounted = Usage {
    ran: max(span * running - counted.ran, 0s),
    queued: max(span * (total.competing - running) - counted.queued, 0s),
  }

  // A new thread that's already waiting, as a script does for its solver, had some of the gaps.
  var gaps = Map<Size, Duration>(), filled = 0s
  for thread in total.newcomers {
    if thread.is_competing {
      gaps[thread.id] = max(span - thread.demand, 0s)
    } else {
      filled += thread.demand
    }
  }

  Turnover { uncounted, gaps, filled, vacancies }
}

// Returns what was missed, apart from what earlier calls have returned. `brief` are the competitors
// that are known to have exited before the next sample.
//
// A gap counts if its thread was brief, and so stands for others like it that no sample saw, or if
// its thread took the place of one that exited. Otherwise that thread has just started.
pub fn Turnover.take_missed(edit self, brief: Set<Size>) -> Usage {
  claim result.ran.micros() + @uncounted.ran.micros() == (old @uncounted).ran.micros()
  claim result.queued.micros() + @uncounted.queued.micros() == (old @uncounted).queued.micros()
  claim if @vacancies == 0 and brief.is_empty() { result == Usage {} }

  if @vacancies == 0 and brief.is_empty() { return Usage {} }
  var of_brief = 0s, of_others = 0s, others = 0
  for id, gap in @gaps {
    if brief.has(id) {
      of_brief += gap
    } else {
      of_others += gap
      others += 1
    }
  }

  of_successors = if others > @vacancies { of_others / others * @vacancies } else { of_others }
  missed = part_of(@uncounted, max(of_brief + of_successors - @filled, 0s))
  @uncounted = Usage { ran: @uncounted.ran - missed.ran, queued: @uncounted.queued - missed.queued }
  @filled += missed.demand()
  missed
}

// Returns up to this much of `whole`, with the same ratio of running to queueing.
fn part_of(whole: Usage, time: Elapsed) -> Usage {
  claim result.ran <= whole.ran and result.queued <= whole.queued

  if time >= whole.demand() { return whole }
  Usage {
    ran: scaled(whole.ran, time, whole.demand()),
    queued: scaled(whole.queued, time, whole.demand()),
  }
}

fn scaled(time: Elapsed, part: Elapsed, whole: Duration) -> Elapsed {
  require part < whole
  claim result <= time

  Int(i128(time.micros()) * part.micros() / whole.micros()) * 1us
}
