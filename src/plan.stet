// Chooses the settings that are worth trying, from the stages of the first run.
import ./advice
import ./division { Width, Widths, product }
import ./layers { Shape }
import ./report { Findings }
import ./stages { Stage }

// One number of workers and one of threads, for the whole job. One that's none stays as it was
// seen.
pub data Setting { workers: Width? = none, threads: Width? = none }

pub type Plan = nothing_proposed | nothing_to_set | nothing_fits | trials(List<Setting>)

// `today` has the user's numbers, and no setting takes the threads below `min_threads`. A job that
// loaded a library can have its threads set without one.
pub fn Plan.of(first: Findings, today: Setting, has_libraries: Bool, min_threads: Width) -> Plan {
  claim if result is :trials(settings) {
    every setting in settings {
      is_within(setting.workers, today.workers)
        and is_within(setting.threads, today.threads)
        and every stage in first.shown_stages() { has_room(stage, setting) }
    }
  }

  claim if result is :trials(settings) {
    every setting in settings {
      keeps_threads(setting, first, today, has_libraries, min_threads)
    }
  }

  stages = first.shown_stages()
  advised = stages.map(stage => advice.advise(first.used, stage))
  if advised.all(given => given is :calm | :already_fits) { return :nothing_proposed }

  // A thread that slept wasn't seen, so today's number says best how many there are to keep.
  seen = most_seen(first)
  kept = at_most(min_threads, today.threads else seen.threads)
  most = Setting {
    workers: today.workers.map(workers => at_most(workers, seen.workers)),
    threads: match today.threads {
      some(threads) => max(at_most(threads, seen.threads), kept)
      none => if has_libraries { seen.threads } else { none }
    },
  }

  if most == Setting {} { return :nothing_to_set }

  // Today's number doesn't hold a library's threads, and no variable may be set that low.
  would_cut = has_libraries and kept < at_most(min_threads, seen.threads)
  if would_cut or advised.has(:short_of_processors) { return :nothing_fits }
  settings = settings_up_to(most, kept, stages)
  if settings.is_empty() { :nothing_fits } else { :trials(settings) }
}

spec fn is_within(number: Width?, most: Width?) -> Bool {
  if most is some(limit) { number is some(own) and own <= limit } else { true }
}

// A setting only has fewer threads than were asked for if that takes none away: neither from
// today's number, nor from a stage whose threads may be a library's.
pub spec fn keeps_threads(
  setting: Setting,
  first: Findings,
  today: Setting,
  has_libraries: Bool,
  min_threads: Width,
) -> Bool {
  if setting.threads is some(threads) and threads < min_threads {
    (if today.threads is some(had) { threads >= had })
      and if has_libraries {
        every stage in first.shown_stages() { threads >= stage.shape.threads }
      }
  }
}

// Both numbers are none if there's no stage.
pub fn most_seen(first: Findings) -> Setting {
  stages = first.shown_stages()
  Setting {
    workers: stages.map(stage => workers_in(stage.shape)).max(),
    threads: stages.map(stage => stage.shape.threads).max(),
  }
}

fn workers_in(shape: Shape) -> Width { shape.layers[workers_layer(shape) else return 1].width }

// The workers are taken to be the outermost layer that isn't a pipeline.
fn workers_layer(shape: Shape) -> Size? {
  shape.layers.find_where(layer => not layer.is_pipeline())
}

// There's a round for `kept` threads, twice that and so on, and one at the most threads. More
// threads never leave room for more workers, so those with most workers come first.
fn settings_up_to(most: Setting, kept: Width, stages: [Stage]) -> List<Setting> {
  claim every setting in result {
    is_within(setting.workers, most.workers)
      and is_within(setting.threads, most.threads)
      and (if setting.threads is some(count) { count >= kept })
      and every stage in stages { has_room(stage, setting) }
  }

  var settings = List<Setting>()
  for threads in counting_down(most.threads, kept).reversed() {
    if threads != most.threads and threads is some(count) and not is_doubled(kept, count) {
      continue
    }

    with_most_workers = first_that_fits(
      counting_down(most.workers).map(workers => Setting { workers, threads }),
      stages,
    ) else break

    filled = first_that_fits(
      counting_down(most.threads, kept).map(more => Setting { ..with_most_workers, threads: more }),
      stages,
    ) else panic("it fits with the threads that it has")
    settings.push_unique(filled)
  }

  settings
}

// Whether `count` is `start` times a power of two.
fn is_doubled(start: Width, count: Width) -> Bool {
  times = count / start
  count % start == 0 and (times & (times - 1)) == 0
}

// A number that can't be set has one choice, which is to leave it.
fn counting_down(most: Width?, least: Width = 1) -> List<Width?> {
  claim every number in result { is_within(number, most) }
  claim every number in result {
    if number is some(count) { count >= least }
  }

  top = most else return [none]
  List<Width?>.filled_by(top - least + 1, i => top - i)
}

fn first_that_fits(settings: [Setting], stages: [Stage]) -> Setting? {
  claim if result is some(setting) {
    settings.has(setting) and every stage in stages { has_room(stage, setting) }
  }

  settings.first_where(setting => stages.all(stage => fits(stage, setting)))
}

fn fits(stage: Stage, setting: Setting) -> Bool {
  claim result == has_room(stage, setting)

  widths = widths_under(stage.shape, setting)
  widths.workers() * widths.threads <= stage.processors.count
    and stage.needed_by(widths) <= stage.totals.memory.budget
}

// It's the count that a proposal has to meet.
pub spec fn has_room(stage: Stage, setting: Setting) -> Bool {
  widths = widths_under(stage.shape, setting)
  product(widths.processes) * widths.threads <= stage.processors.count
    and stage.needed_by(widths) <= stage.totals.memory.budget
}

fn widths_under(shape: Shape, setting: Setting) -> Widths {
  // Only the workers and the threads are narrowed, so a pipeline stays whole. Nothing is widened.
  claim result.threads == min(shape.threads, setting.threads else shape.threads)
  claim result.processes.size == shape.layers.size and every i, layer in shape.layers {
    are_workers = layer.piping is not :whole
      and every k in 0..i { shape.layers[k].piping is :whole }
    result.processes[i]
      == if are_workers { min(layer.width, setting.workers else layer.width) } else { layer.width }
  }

  var processes = shape.widths().processes
  if workers_layer(shape) is some(at) { processes[at] = at_most(processes[at], setting.workers) }
  Widths { processes, threads: at_most(shape.threads, setting.threads) }
}

fn at_most(number: Width, limit: Width?) -> Width { min(number, limit else number) }
