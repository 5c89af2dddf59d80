// Words the report.
import printf
import unicode
import ./advice { Advice }
import ./division { Memory, Widths }
import ./knobs
import ./layers { Layer, Shape }
import ./procfs { Usage }
import ./stages { Scene, Stage }

pub data Findings { watched: Duration, samples: Size, used: Usage, stages: List<Stage> }

pub fn render(findings: Findings) -> Text {
  used = findings.used
  var text = "Watched for {seconds(findings.watched)}, in {findings.samples.with_noun("sample", "samples")}.\n"
  text.add("The job's threads ran for {seconds(used.ran)} and queued for {seconds(used.queued)},")
  text.add(" which is {queued_percent(used)}% of the time that they wanted a processor.\n")

  heaviest = findings.stages.map(stage => stage.totals.used.demand()).max()
    else return text + "\nNo sample caught a busy thread, so there's nothing to propose.\n"

  shown = findings.stages.filter(stage => stage.totals.used.demand() * 100 >= heaviest)
  for i, stage in shown {
    text.add("\n{describe(i + 1, stage, advice.advise(used, stage))}")
  }

  if shown.size < findings.stages.size {
    left_out = (findings.stages.size - shown.size).with_noun("stage", "stages")
    text.add("\nNot shown: {left_out} with under 1% of the largest one's work.\n")
  }

  if advice.has_little_queueing(used) {
    text.add("\nThere's little queueing, so leave the job as it is.\n")
  }

  text
}

fn describe(number: Int, stage: Stage, given: Advice) -> Text {
  scene = stage.scene
  totals = stage.totals
  competitors = scene.shape.competitors.with_noun("busy thread", "busy threads")
  processors = scene.processors.count.with_noun("processor", "processors")
  lines: List<Text> = [
    "{competitors} at once on {processors} ({scene.processors.limit.description}), queueing {queued_percent(totals.used)}% of the time.",
    "Sleeping threads, which aren't counted: {scene.asleep}.",
    "",
    layer_table(scene, if given is :narrow(widths) { widths } else { none }),
    conclusion(given, totals.memory),
  ]

  heading = "Stage {number}: {programs(scene.shape)}, for {seconds(totals.lasted)} from {seconds(totals.began)}"
  "{printf.replace_control_chars(heading)}\n{indent(lines.join("\n"))}"
}

fn conclusion(given: Advice, memory: Memory) -> Text {
  match given {
    :calm => "Leave this stage as it is."
    :already_fits =>
      "Leave this stage as it is: it fits. It queued behind other programs, or because of a\n"
        + "quota, or because some of its threads are pinned to the same processor."
    :short_of_memory => "No division fits. With one worker it needs {size(memory.fixed + memory.per_worker)} of memory,"
      + " and it may use {size(memory.budget)}."
    :narrow(widths) => {
      needed = memory.fixed + workers_of(widths) * memory.per_worker
      "That needs about {size(needed)} of the {size(memory.budget)} of memory that it may use,"
        + " at {size(memory.per_worker)} for each worker."
    }
  }
}

fn layer_table(scene: Scene, proposed: Widths?) -> Text {
  shape = scene.shape
  var rows: List<List<Text>> = [["Layer", "Where", "Seen"]]
  for i, layer in shape.layers {
    rows.push([
      if i + 1 == shape.layers.size { "workers" } else { "launchers" },
      origin(layer),
      "{layer.width}",
    ])
  }

  rows.push([
    "threads",
    "in {if shape.layers.is_empty() { "" } else { "each " }}{shape.worker}",
    "{shape.threads}",
  ])
  if proposed is some(widths) {
    rows[0].append(["Proposed", "How"])
    for i, width in widths.processes {
      rows[i + 1].append(["{width}", knobs.for_launcher(shape.layers[i].launcher, width)])
    }

    threads_knob = knobs.for_threads(scene.libraries, widths.threads)
    rows[shape.layers.size + 1].append(["{widths.threads}", threads_knob])
    rows.push(["in all", "", "{shape.competitors}", "{workers_of(widths) * widths.threads}"])
  }

  unicode.format_table(rows, [:left, :left, :right, :right])
}

fn origin(layer: Layer) -> Text {
  if layer.launcher_is_busy {
    "{layer.launcher} and its children"
  } else {
    "under {layer.launcher}"
  }
}

fn workers_of(widths: Widths) -> Int {
  var workers = 1
  for width in widths.processes { workers *= width }
  workers
}

const max_programs_named = 4

fn programs(shape: Shape) -> Text {
  names = Set.of(shape.roles.map(role => role.name)).keys()
  named = names.first_items(max_programs_named).join(", ")
  if names.size > max_programs_named {
    "{named} and {names.size - max_programs_named} more"
  } else {
    named
  }
}

// Rounds down, so that what counts as little queueing never shows as 10%.
fn queued_percent(used: Usage) -> Int {
  if used.demand() <= 0s {
    0
  } else {
    Int(i128(used.queued.micros()) * 100 / used.demand().micros())
  }
}

fn seconds(time: Duration) -> Text { "{time.float_seconds().to_fixed(1)}s" }
fn size(bytes: Int) -> Text { printf.format_size(bytes, :binary) }

fn indent(text: Str) -> Text {
  text.lines().map(line => if line.is_empty() { "\n" } else { "  {line}\n" }).join("")
}
