// Words the report.
import printf
import unicode
import ./advice { Advice }
import ./division { Memory, Widths, product }
import ./knobs { Library }
import ./layers { Layer, Shape }
import ./procfs { Usage }
import ./stages { Stage }
import ./strain { Strain }

pub data Findings {
  watched: Duration,
  samples: Size,
  used: Usage,
  stages: List<Stage>,
  strain: Strain = Strain {},
  libraries: List<Library> = [],  // of all of its processes, which are only read for `try`
}

// Leaves out those with under 1% of the largest one's work.
pub fn Findings.shown_stages(self) -> List<Stage> {
  heaviest = @stages.map(stage => stage.totals.used.demand()).max() else return []
  @stages.filter(stage => stage.totals.used.demand() * 100 >= heaviest)
}

pub fn render(findings: Findings) -> Text {
  claim before describe(_, job, stage) { job == findings.used and findings.stages.has(stage) }

  claim if not findings.stages.is_empty() and advice.has_little_queueing(findings.used) {
    result.ends_with("leave the job as it is.\n")
  }

  used = findings.used
  var text = "Watched for {seconds(findings.watched)}, in {findings.samples.with_noun("sample", "samples")}.\n"
  text.add("The job's threads ran for {seconds(used.ran)} and queued for {seconds(used.queued)},")
  text.add(" which is {queued_percent(used)}% of the time that they wanted a processor.\n")

  if findings.stages.is_empty() {
    return text + "\nNo sample caught a busy thread, so there's nothing to propose.\n"
  }

  shown = findings.shown_stages()
  for i, stage in shown { text.add("\n{describe(i + 1, used, stage)}") }

  if shown.size < findings.stages.size {
    left_out = (findings.stages.size - shown.size).with_noun("stage", "stages")
    text.add("\nNot shown: {left_out} with under 1% of the largest one's work.\n")
  }

  if advice.has_little_queueing(used) {
    text.add("\nThere's little queueing, so leave the job as it is.\n")
  }

  text
}

// `job` is what all of the job's threads used.
fn describe(number: Int, job: Usage, stage: Stage) -> Text {
  // The table and the conclusion give this stage's advice, and nothing else.
  claim before unicode.format_table(rows, _) {
    shows(rows, stage, advice.advise(job, stage).proposal())
  }

  // A library's variable reaches threads that weren't seen, so none is below those to keep.
  claim before unicode.format_table(rows, _) {
    if advice.advise(job, stage) is :narrow(widths) and widths.threads < stage.min_threads {
      rows.get(stage.shape.layers.size + 1) is some([.., how]) and how.is_empty()
    }
  }

  claim before conclusion(given, about) { given == advice.advise(job, stage) and about == stage }

  given = advice.advise(job, stage)
  totals = stage.totals
  competitors = stage.shape.competitors.with_noun("busy thread", "busy threads")
  processors = stage.processors.count.with_noun("processor", "processors")
  lines: List<Text> = [
    "{competitors} at once on {processors} ({stage.processors.limit.description}), queueing {queued_percent(totals.used)}% of the time.",
    "Sleeping threads, which aren't counted: {stage.asleep}.",
    "",
    layer_table(stage, given.proposal()),
    conclusion(given, stage),
  ]

  heading = "Stage {number}: {programs(stage.shape)}, for {seconds(totals.lasted)} from {seconds(totals.began)}"
  "{printf.replace_control_chars(heading)}\n{indent(lines.join("\n"))}"
}

fn conclusion(given: Advice, stage: Stage) -> Text {
  claim if given is :narrow(widths) {
    result.starts_with(
      "That needs about {size(stage.needed_by(widths))} of the {size(stage.totals.memory.budget)} "
    )
  }

  claim if given is :short_of_processors | :short_of_memory {
    result.starts_with("No division fits.")
  }

  claim if given is :calm | :already_fits { result.starts_with("Leave this stage as it is") }

  match given {
    :calm => "Leave this stage as it is."
    :already_fits =>
      "Leave this stage as it is: it fits. It queued behind other programs, or because of a\n"
        + "quota, or because some of its threads are pinned to the same processor."
    :short_of_processors | :short_of_memory => "No division fits. {shortages(stage).join("\n")}"
    :narrow(widths) =>
      "That needs about {size(stage.needed_by(widths))} of the {size(stage.totals.memory.budget)} "
        + "of memory that it may use, {member_sizes(stage.shape, stage.memory())}."
  }
}

// Returns a sentence for each thing that the stage has too little of, even at its narrowest.
fn shortages(stage: Stage) -> List<Text> {
  shape = stage.shape
  processors = stage.processors
  has_pipeline = shape.layers.any(layer => layer.is_pipeline())
  narrowest = if has_pipeline { "With its pipeline whole" } else { "With one worker" }
  var sentences = List<Text>()
  kept = stage.kept_threads()
  least = stage.least_processors()
  if least > processors.count {
    sentences.push("{narrowest} it needs {least} processors, and it may use {processors.count}.")
    if kept > 1 {
      sentences.push("That's with {kept} threads in each worker, for --min-threads.")
    }
  }

  memory = stage.planned_memory()
  if memory.least_needed() > memory.budget {
    sentences.push(
      "{narrowest} it needs {size(memory.least_needed())} of memory,"
        + " and it may use {size(memory.budget)}."
    )
  }

  sentences
}

fn member_sizes(shape: Shape, memory: Memory) -> Text {
  ends_in_pipeline = shape.sized_layers().size < shape.layers.size
  if ends_in_pipeline and shape.sized_layers().is_empty() { return "for the whole pipeline" }
  innermost = if ends_in_pipeline { "pipeline" } else { "worker" }
  "at {launcher_sizes(memory.per_launcher)}{size(memory.per_worker)} for each {innermost}"
}

// Layers are numbered by their rows in the table, if more than one has launchers.
fn launcher_sizes(sizes: [Size]) -> Text {
  var phrases = List<Text>()
  for i, bytes in sizes {
    layer = if sizes.size > 1 { " in layer {i + 1}" } else { "" }
    if bytes > 0 { phrases.push("{size(bytes)} for each launcher{layer}") }
  }

  if phrases.is_empty() { "" } else { "{phrases.join(", ")} and " }
}

fn layer_table(stage: Stage, proposed: Widths?) -> Text {
  shape = stage.shape
  var rows: List<List<Text>> = [["Layer", "Where", "Seen"]]
  if proposed is not none { rows[0].append(["Proposed", "How"]) }
  for i in 0..shape.layers.size {
    invariant rows.size == i + 1
    invariant every k in 0..i { shows_layer(rows[k + 1], shape.layers, k, proposed) }

    rows.push(layer_row(shape.layers, i, proposed))
  }

  rows.push(threads_row(stage, proposed))
  if proposed is some(widths) {
    rows.push(["in all", "", "{shape.competitors}", "{widths.workers() * widths.threads}"])
  }

  unicode.format_table(rows, [:left, :left, :right, :right])
}

fn layer_row(layers: [Layer], at: Size, proposed: Widths?) -> List<Text> {
  claim shows_layer(result, layers, at, proposed)

  layer = layers[at]
  var row: List<Text> = [title_of(layers, at), origin(layer), "{layer.width}"]
  if proposed is some(widths) {
    width = widths.processes[at]
    row.append(["{width}", knobs.for_launcher(layer.launcher, width)])
  }

  row
}

fn threads_row(stage: Stage, proposed: Widths?) -> List<Text> {
  claim shows_threads(result, stage, proposed)

  shape = stage.shape
  place = "in {if shape.layers.is_empty() { "" } else { "each " }}{shape.worker}"
  var row: List<Text> = ["threads", place, "{shape.threads}"]
  if proposed is some(widths) {
    how = knobs.for_threads(stage.totals.libraries, widths.threads, stage.min_threads)
    row.append(["{widths.threads}", how])
  }

  row
}

// Below its heading, a table has a row for each layer, one for the threads, and any proposal's
// total.
spec fn shows(rows: [List<Text>], stage: Stage, proposed: Widths?) -> Bool {
  layers = stage.shape.layers
  rows.size == layers.size + (if proposed is none { 2 } else { 3 })
    and (every at in 0..layers.size { shows_layer(rows[at + 1], layers, at, proposed) })
    and shows_threads(rows[layers.size + 1], stage, proposed)
    and if proposed is some(widths) { shows_total(rows[layers.size + 2], stage.shape, widths) }
}

// A row's third cell is what was seen. With a proposal, its width and how to set that follow.
spec fn shows_layer(row: [Text], layers: [Layer], at: Int, proposed: Widths?) -> Bool {
  layer = layers.get(at) else return false
  widths = proposed else return row.size == 3 and is_number(row[2], layer.width)
  width = widths.processes.get(at) else return false
  row.size == 5
    and is_number(row[2], layer.width)
    and is_number(row[3], width)
    and row[4] == knobs.for_launcher(layer.launcher, width)
}

spec fn shows_threads(row: [Text], stage: Stage, proposed: Widths?) -> Bool {
  seen = stage.shape.threads
  widths = proposed else return row.size == 3 and is_number(row[2], seen)
  row.size == 5
    and is_number(row[2], seen)
    and is_number(row[3], widths.threads)
    and row[4] == knobs.for_threads(stage.totals.libraries, widths.threads, stage.min_threads)
}

spec fn shows_total(row: [Text], shape: Shape, widths: Widths) -> Bool {
  row.size == 4
    and is_number(row[2], shape.competitors)
    and is_number(row[3], product(widths.processes) * widths.threads)
}

spec fn is_number(cell: Str, number: Int) -> Bool { cell.bytes == signed_decimal(number) }

fn title_of(layers: [Layer], at: Size) -> Str {
  if layers[at].is_pipeline() { return "pipeline" }
  if at + 1 == layers.size { "workers" } else { "launchers" }
}

fn origin(layer: Layer) -> Text {
  if layer.launcher_is_busy {
    "{layer.launcher} and its children"
  } else {
    "under {layer.launcher}"
  }
}

const max_programs_named = 4

fn programs(shape: Shape) -> Text {
  names = Set.of(shape.roles.map(role => role.name)).keys()
  named = names.first_items(max_programs_named).join(", ")
  if names.size > max_programs_named {
    "{named} and {names.size - max_programs_named} more"
  } else {
    named
  }
}

// Rounds down, so that what counts as little queueing never shows as 10%.
pub fn queued_percent(used: Usage) -> Int {
  if used.demand() <= 0s {
    0
  } else {
    Int(i128(used.queued.micros()) * 100 / used.demand().micros())
  }
}

pub fn seconds(time: Duration) -> Text { "{time.float_seconds().to_fixed(1)}s" }
fn size(bytes: Int) -> Text { printf.format_size(bytes, :binary) }

fn indent(text: Str) -> Text {
  text.lines().map(line => if line.is_empty() { "\n" } else { "  {line}\n" }).join("")
}
