// Decides what to do about each stage.
import ./division { Memory, Width, Widths, product }
import ./layers { Shape }
import ./procfs { Usage }
import ./stages { Stage }

pub type Advice =
  | calm                 // There was little queueing.
  | already_fits         // It queued, but not because it's too wide.
  | short_of_processors  // Its pipelines and the threads to keep need more processors than it has.
  | short_of_memory      // It doesn't fit with one member in each layer that isn't a pipeline.
  | narrow(Widths)

pub fn Advice.proposal(self) -> Widths? {
  if self is :narrow(widths) { widths } else { none }
}

// Queueing is little if it's under a tenth of the time for which the threads wanted a processor.
pub fn has_little_queueing(used: Usage) -> Bool {
  claim result == hardly_queued(used)

  used.queued <= 0s or used.queued.micros() * 9 < used.ran.micros()
}

spec fn hardly_queued(used: Usage) -> Bool {
  used.queued.micros() <= 0 or 10 * used.queued.micros() < used.queued.micros() + used.ran.micros()
}

// `job` is what all of the job's threads used, over all of its stages.
pub fn advise(job: Usage, stage: Stage) -> Advice {
  claim (result is :calm) == (hardly_queued(job) or hardly_queued(stage.totals.used))

  // A stage that has a processor for each competitor is never slowed down.
  claim if stage.shape.competitors <= stage.processors.count { result is :calm | :already_fits }

  claim if result is :already_fits { stage.shape.competitors <= stage.processors.count }

  claim if result is :short_of_processors {
    product(stage.shape.least_widths()) * min(stage.min_threads, stage.shape.threads)
      > stage.processors.count
  }

  claim if result is :short_of_memory {
    stage.planned_memory().least_needed() > stage.totals.memory.budget
  }

  claim if result is :narrow(widths) {
    product(widths.processes) * widths.threads <= stage.processors.count
  }

  claim if result is :narrow(widths) { stage.needed_by(widths) <= stage.totals.memory.budget }

  // A worker in any of the stage's samples keeps the threads that were asked for, or all that it
  // had.
  claim if result is :narrow(widths) {
    every sample in stage.totals.samples {
      widths.threads >= min(stage.min_threads, sample.scene.shape.threads)
    }
  }

  // A pipeline is never narrowed.
  claim if result is :narrow(widths) {
    every i, layer in stage.shape.layers {
      if layer.piping is :whole { widths.processes[i] == layer.width }
    }
  }

  // No layer is widened, and threads are only taken away when one more in each wouldn't fit.
  claim if result is :narrow(widths) {
    widths.threads <= stage.shape.threads
      and widths.processes.size == stage.shape.layers.size
      and every i, width in widths.processes { width <= stage.shape.layers[i].width }
  }

  claim if result is :narrow(widths) {
    widths.threads == stage.shape.threads
      or product(widths.processes) * (widths.threads + 1) > stage.processors.count
  }

  if has_little_queueing(job) or has_little_queueing(stage.totals.used) { return :calm }
  if not stage.is_crowded() { return :already_fits }
  processors = stage.processors.count
  if stage.least_processors() > processors { return :short_of_processors }
  kept = stage.kept_threads()
  match divide_around_pipelines(stage.shape, processors, stage.planned_memory(), kept) {
    some(widths) => :narrow(widths)
    none => :short_of_memory
  }
}

// The other layers are divided as if each pipeline were one program, on that many fewer processors.
fn divide_around_pipelines(
  shape: Shape,
  processors: Width,
  memory: Memory,
  kept: Width,
) -> Widths? {
  require kept <= shape.threads and shape.least_processors(kept) <= processors
  claim (result is none) == (memory.least_needed() > memory.budget)
  claim if result is some(widths) {
    widths.processes.size == shape.layers.size
      and memory.need(shape.without_pipelines(widths).processes) <= memory.budget
      and product(widths.processes) * widths.threads <= processors
      and kept <= widths.threads <= shape.threads
      and (widths.threads == shape.threads
        or product(widths.processes) * (widths.threads + 1) > processors)
      and every i, layer in shape.layers {
        if layer.is_pipeline() {
          widths.processes[i] == layer.width
        } else {
          widths.processes[i] <= layer.width
        }
      }
  }

  least = shape.least_widths()
  observed = shape.without_pipelines(shape.widths())
  others = try division.divide(observed, processors / division.product_of(least), memory, kept)
  widths = Widths { ..others, processes: division.times(others.processes, least) }
  prove shape.without_pipelines(widths).processes == others.processes
  widths
}
