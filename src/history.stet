// Cuts a job's samples into passages, each of which is all of one step. A sample waits until the
// second after it has been seen, which shows whether it began a new step or was only flicker.
import ./attendance { Roll }
import ./forms { Form }
import ./holdings { Measurement }
import ./procfs { Elapsed, Usage }
import ./samples { Sample, Scene }
import ./stages { Kind, Pile, Stage, count_in, kind_of }
import ./steps { Steps }
import ./suspects { Suspects }

// A form has to be kept for this long to be a step of its own.
const least_step_time = 1s

data Arrival { sample: Sample, has_new_workers: Bool }

fn Arrival.form(self) -> Form { Form.of(@sample.scene.shape) }

// Counts are grouped by powers of two, so opposite forms are never in the same class, and flicker
// only reaches a few.
data MemoryClass { kind: Kind, workers: Int, threads: Int }

fn class_of(scene: Scene) -> MemoryClass {
  MemoryClass {
    kind: kind_of(scene),
    workers: scene.shape.busy_processes.bit_width(),
    threads: scene.shape.threads.bit_width(),
  }
}

pub type History {
  waiting: List<Arrival> = [],
  passage: Passage = Passage {},
  steps: Steps = Steps.new(),
  last_measured: Map<MemoryClass, Measurement> = Map(),
  pub readonly recorded: ProofOnly<List<Sample>> = proof_only([]),
}
  claim every sample: Sample {
    @recorded.count_of(sample)
      == @waiting.count(arrival => arrival.sample == sample)
        + @passage.count_of(sample)
        + @steps.count_of(sample)
  }
  claim if @waiting.last() is some(latest) { @recorded.last() == latest.sample }
  claim every _, memory in @last_measured {
    any sample in @recorded { sample.memory == memory }
  }

pub fn History.new() -> History {
  claim result.recorded.is_empty()

  History {}
}

// Memory is costly to measure, so `record` only insists on it for a new class of scene.
pub fn History.needs_memory(self, scene: Scene) -> Bool { not @last_measured.has(class_of(scene)) }

// Adds a sample, which stands for the time `span` from `began`. It has new workers if all of them
// started after those of every earlier sample.
pub fn History.record(
  edit self,
  scene: Scene,
  began: Duration,
  span: Elapsed,
  used: Usage,
  measured: Measurement?,
  has_new_workers: Bool = false,
  rolls: List<Roll> = [],
) {
  require measured is not none or not @needs_memory(scene)
  claim @recorded.size == (old @recorded).size + 1 and (old @recorded).is_prefix_of(@recorded)
  claim @recorded.last() is some(sample)
    and sample.scene == scene
    and (sample.began, sample.lasted, sample.used) == (began, span, used)
    and sample.memory_is_borrowed == (measured is none)
    and match measured {
      some(memory) => sample.memory == memory
      none => any earlier in old @recorded { sample.memory == earlier.memory }
    }

  class = class_of(scene)
  if measured is some(memory) { @last_measured[class] = memory }
  memory = @last_measured[class]
  sample = Sample {
    scene,
    began,
    lasted: span,
    used,
    memory,
    memory_is_borrowed: measured is none,
    rolls,
  }

  @recorded = proof_only(@recorded + [sample])
  @waiting.push(Arrival { sample, has_new_workers })
  while is_long_enough(@waiting) {
    @place_oldest(forms.kept_through(@waiting.map(arrival => arrival.form())))
  }
}

// Adds time to the latest sample, which is still waiting.
pub fn History.add_to_latest(edit self, missed: Usage) {
  claim (old @recorded).size == @recorded.size
  claim every i, sample in old @recorded {
    is_latest = i + 1 == @recorded.size
    @recorded[i]
      == if is_latest { Sample { ..sample, used: sample.used.plus(missed) } } else { sample }
  }

  edit latest = @waiting[@waiting.size - 1].sample
  latest.used = latest.used.plus(missed)
  @recorded = proof_only(@recorded[..@recorded.size - 1] + [latest])
}

// A step goes on until some time before the next sample, so the last span counts twice.
fn is_long_enough(waiting: [Arrival]) -> Bool {
  [_, .., last] = waiting else return false
  waiting.sum(arrival => arrival.sample.lasted.micros()) + last.sample.lasted.micros()
    >= least_step_time.micros()
}

// `kept` is the form that the waiting samples kept, if they're long enough.
fn History.place_oldest(edit self, kept: Form?) {
  arrival = @waiting[0]
  if not @passage.may_lead_into(arrival) { @passage.keep_lead_in() }
  if @passage.ends_before(arrival, @waiting[1..], kept) { @end_passage() }
  @passage.add(@waiting.remove(0), kept)
}

// The next passage begins with this one's lead-in.
fn History.end_passage(edit self) {
  ended = replace(edit @passage, Passage { body: @passage.lead_in })
  form = ended.form() else return
  if ended.kept is none {
    @steps.add_brief(form, ended.body)
  } else {
    @steps.add_kept(form, ended.body)
  }
}

// Forgets which process was which, apart from the suspects. No stage's figures change.
pub fn History.keep_only(edit self, suspects: Suspects) {
  claim identical(@recorded, old @recorded)

  @passage.body.keep_only(suspects)
  @passage.lead_in.keep_only(suspects)
  @steps.keep_only(suspects)
}

// Returns the stages in the order that they began.
pub fn History.stages(self) -> List<Stage> {
  // Each sample is counted in exactly one stage.
  claim every sample: Sample { count_in(result, sample) == @recorded.count_of(sample) }
  claim every stage in result {
    every sample in stage.totals.samples { @recorded.has(sample) }
  }

  var finished = copy self
  while not finished.waiting.is_empty() { finished.place_oldest(none) }
  finished.passage.keep_lead_in()
  finished.end_passage()
  finished.steps.stages()
}

type Passage {
  body: Pile = Pile.new(),
  lead_in: Pile = Pile.new(),  // the latest samples, if they may be the next step starting up
  kept: Form? = none,          // the largest form that it has kept
  last: Form? = none,          // of the latest sample
}

spec fn Passage.count_of(self, sample: Sample) -> Int {
  @body.count_of(sample) + @lead_in.count_of(sample)
}

// Its middle may flicker, or be brief. That still counts, or a long start and a long tail would
// look like opposite steps.
fn Passage.form(self) -> Form? {
  var candidates = @body.main_scenes().map(scene => Form.of(scene.shape))
  if @kept is some(form) { candidates.insert(0, form) }
  candidates.max_by(form => form.size())
}

// `waiting` are the samples after this one.
fn Passage.ends_before(self, arrival: Arrival, waiting: [Arrival], kept: Form?) -> Bool {
  if @last is some(last) and not last.shares_a_program(arrival.form()) { return true }
  if not arrival.has_new_workers { return kept is some(form) and @is_ended_by(form) }

  // Workers that last have their own passage, so their start stays with them however it looks. A
  // stream of short ones is a single passage, unless its form changes.
  replaced_at = waiting.find_where(later => later.has_new_workers) else return true
  var largest = arrival.form()
  for later in waiting[..replaced_at] {
    if later.form().size() > largest.size() { largest = later.form() }
  }

  @is_ended_by(kept else largest)
}

fn Passage.is_ended_by(self, next: Form) -> Bool {
  @form() is some(own) and (own.is_opposite(next) or not own.shares_a_program(next))
}

// Samples that are followed by other workers, or by fewer, were this step's tail after all.
fn Passage.may_lead_into(self, arrival: Arrival) -> Bool {
  next = arrival.form()
  not arrival.has_new_workers
    and @last is some(last)
    and last.shares_a_program(next)
    and last.workers <= next.workers
}

fn Passage.add(edit self, arrival: Arrival, kept: Form?) {
  seen = arrival.form()
  @last = seen
  if kept is some(form) and form.size() > (@kept?.size() else 0) { @kept = form }

  // A step's own start has its workers, and its own tail has its threads.
  if @kept is some(own)
      and not forms.are_near(seen.workers, own.workers)
      and seen.threads != own.threads {
    @lead_in.add(arrival.sample)
  } else {
    @keep_lead_in()
    @body.add(arrival.sample)
  }
}

fn Passage.keep_lead_in(edit self) { @body.absorb(replace(edit @lead_in, Pile.new())) }
