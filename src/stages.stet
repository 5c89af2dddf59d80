// Sorts samples into stages. Times are added up, but widths never are: a stage is described by one
// of its samples. Only its threads may be another's, when the user asks to keep some.
//
// This is how a sample gets into a stage:
// - Its Shape (layers.stet) is the layers and the threads that were competing.
// - Its Scene (samples.stet) is that Shape, with the processors that it had.
// - Its Form (forms.stet) is the Shape cut down to its programs, its workers and their threads. Two
//   Forms are opposite if one has twice the workers, and the other twice the threads.
// - A Passage (history.stet) is some samples in a row. It ends when other programs or workers take
//   over, or an opposite Form does.
// - A Step (steps.stet) gathers Passages, however far apart, so that opposite Forms never meet.
// - A Pile (below) is how a Passage or a Step keeps its samples. It adds up those of each Kind,
//   which are the Scenes that have the same programs, layers and processors, and are as crowded.
// - A Stage is one Kind in a Step's Pile, with the lighter Kinds that were only its start, its tail
//   or its flicker. So one Step may have several Stages.
import ./division { Memory, Width, Widths }
import ./layers { Role, Shape }
import ./samples { Processors, Sample, Scene, Totals }
import ./sizing { Layout }
import ./suspects { Suspects }

// It's shown and planned with `shape`, and the user asked to keep `min_threads` in each worker.
pub type Stage {
  pub readonly shape: Shape,
  pub readonly processors: Processors,
  pub readonly asleep: Size,
  pub readonly totals: Totals,
  pub readonly min_threads: Width = 1,
}
  // Its widths and its processors are those of one of its own samples.
  claim any sample in @totals.samples {
    (sample.scene.processors, sample.scene.asleep) == (@processors, @asleep)
      and Shape { ..sample.scene.shape, threads: @shape.threads } == @shape
      and (@min_threads > 1 or sample.scene.shape.threads == @shape.threads)
  }

  // With threads to keep, it has the most that any of them had.
  claim any sample in @totals.samples { sample.scene.shape.threads == @shape.threads }
  claim @min_threads == 1
    or every sample in @totals.samples { sample.scene.shape.threads <= @shape.threads }

  claim fits_no_better(@shape.competitors, @processors.count, @totals.samples)

// A sample that was short of processors isn't left as it is for fitting, and isn't given widths
// that were made for more processors than it had.
spec fn fits_no_better(competitors: Int, processors: Int, samples: [Sample]) -> Bool {
  every sample in samples {
    had = sample.scene.processors.count
    sample.scene.shape.competitors <= had or (processors <= had and processors < competitors)
  }
}

pub fn Stage.of(sample: Sample) -> Stage {
  Draft { scene: sample.scene, totals: Totals.of(sample) }.finish()
}

// The same stage, for a user who asks to keep some threads in each worker. Its workers then count
// as having the most that any sample caught, however briefly.
pub fn Stage.keeping(take self, min_threads: Width) -> Stage {
  require @min_threads == 1
  claim result.min_threads == min_threads
  claim result.processors == @processors and identical(result.totals, @totals)
  claim result.shape == Shape { ..@shape, threads: result.shape.threads }

  if min_threads == 1 { return self }
  shape = Shape { ..@shape, threads: @totals.most_threads }
  Stage { ..self, shape, min_threads }
}

pub fn Stage.is_crowded(self) -> Bool { @shape.competitors > @processors.count }

// The fewest threads that each worker can be left.
pub fn Stage.kept_threads(self) -> Width { min(@min_threads, @shape.threads) }

// The processors that it needs at its narrowest.
pub fn Stage.least_processors(self) -> Width { @shape.least_processors(@kept_threads()) }

fn Stage.layout(self) -> Layout { Layout.of(@shape, @totals.habits, @totals.attendance) }

pub fn Stage.memory(self) -> Memory {
  // The count covers all that each of its samples found, with as many members as were there.
  claim every sample in @totals.samples {
    if sample.memory_is_borrowed == @totals.memory_is_borrowed
        and @layout().remembers_its_helpers(@totals.memory) {
      @layout().covers(sample.memory, result)
    }
  }

  @layout().memory(@totals.memory)
}

// The sizes to plan by, in which a pipeline is one member that has all of its programs.
pub fn Stage.planned_memory(self) -> Memory { @memory().with_copies(@shape.copies()) }

// The bytes that the job would hold with these widths.
pub fn Stage.needed_by(self, widths: Widths) -> Int {
  spec others = @shape.without_pipelines(widths).processes
  spec members = division.times(others, @shape.copies())
  claim result == @memory().need(members) by {
    division.copies_are_counted(@memory(), @shape.copies(), @planned_memory(), others, members)
  }

  @planned_memory().needed_by(@shape.without_pipelines(widths))
}

// How many times a sample is counted, in all of the stages.
pub spec fn count_in(stages: [Stage], sample: Sample) -> Int {
  stages.sum(stage => stage.totals.samples.count_of(sample))
}

// In one pile, samples of the same kind are always in the same stage.
pub data Kind {
  roles: List<Role>,
  launchers: List<Text>,
  pipelines: List<Bool>,  // whether each of those layers is one
  is_threaded: Bool,
  is_crowded: Bool,
  processors: Int,
}

pub fn kind_of(scene: Scene) -> Kind {
  Kind {
    roles: scene.shape.roles,
    launchers: scene.shape.layers.map(layer => layer.launcher),
    pipelines: scene.shape.layers.map(layer => layer.is_pipeline()),
    is_threaded: scene.shape.threads > 1,
    is_crowded: scene.is_crowded(),
    processors: scene.processors.count,
  }
}

// The latest scene that had some number of competitors, and the demand of all that had as many.
data Level { scene: Scene, demand: Duration }

// `levels` has one entry for each number of competitors, so it doesn't grow as the job goes on.
type Group { totals: Totals, levels: List<Level> }
  claim every level in @levels {
    any sample in @totals.samples { sample.scene == level.scene }
  }

fn Group.of(sample: Sample) -> Group {
  level = Level { scene: sample.scene, demand: sample.used.demand() }
  Group { totals: Totals.of(sample), levels: [level] }
}

fn Group.add(edit self, sample: Sample) {
  claim @totals.samples == old @totals.samples + [sample]

  @totals.add(Totals.of(sample))
  scene = sample.scene
  demand = sample.used.demand()
  match @levels.find_where(level => level.scene.shape.competitors == scene.shape.competitors) {
    some(at) => @levels[at] = Level { scene, demand: @levels[at].demand + demand }
    none => @levels.push(Level { scene, demand })
  }
}

// Where both have a level, the scene that stands for more demand is kept.
fn Group.absorb(edit self, other: Group) {
  claim @totals.samples == old @totals.samples + other.totals.samples

  @totals.add(other.totals)
  for level in other.levels {
    competitors = level.scene.shape.competitors
    if edit @levels.first_where(own => own.scene.shape.competitors == competitors) is some(own) {
      if level.demand > own.demand { own.scene = level.scene }
      own.demand += level.demand
    } else {
      @levels.push(level)
    }
  }
}

// The most crowded scene that was more than a blip: a quarter of the demand was at least as
// crowded.
fn Group.typical_scene(self) -> Scene {
  claim any level in @levels { level.scene == result }

  total = @levels.sum(level => level.demand.micros())
  var so_far = 0
  for level in @levels.sorted_by(level => -level.scene.shape.competitors) {
    so_far += level.demand.micros()
    if so_far * 4 >= total { return level.scene }
  }

  panic("a group has a scene")
}

// Samples that may be sorted into stages together.
pub type Pile { groups: Map<Kind, Group> = Map() }
  claim every kind, group in @groups {
    every sample in group.totals.samples {
      sample.scene.processors.count == kind.processors
        and sample.scene.is_crowded() == kind.is_crowded
    }
  }

// How many times a sample is in the pile.
pub spec fn Pile.count_of(self, sample: Sample) -> Int {
  @groups.values().sum(group => group.totals.samples.count_of(sample))
}

pub fn Pile.new() -> Pile { Pile {} }

pub fn Pile.add(edit self, sample: Sample) {
  claim every other: Sample {
    @count_of(other) == (old self).count_of(other) + Int(other == sample)
  }

  kind = kind_of(sample.scene)
  if edit @groups.get(kind) is some(group) {
    group.add(sample)
  } else {
    @groups[kind] = Group.of(sample)
  }
}

pub fn Pile.absorb(edit self, other: Pile) {
  claim every sample: Sample {
    @count_of(sample) == (old self).count_of(sample) + other.count_of(sample)
  }

  for kind, group in other.groups {
    invariant every sample: Sample {
      @count_of(sample) + _rest.entry_list().sum(left => left.value.totals.samples.count_of(sample))
        == (old self).count_of(sample) + other.count_of(sample)
    }

    if edit @groups.get(kind) is some(own) { own.absorb(group) } else { @groups[kind] = group }
  }
}

pub fn Pile.keep_only(edit self, suspects: Suspects) {
  claim every sample: Sample { @count_of(sample) == (old self).count_of(sample) }

  for _, edit group in @groups { group.totals.keep_only(suspects) }
}

// The typical scene of each kind that has at least a quarter of the heaviest one's demand.
pub fn Pile.main_scenes(self) -> List<Scene> {
  claim if result.is_empty() {
    every sample: Sample { @count_of(sample) == 0 }
  }

  heaviest = @groups.map((_, group) => group.totals.used.demand()).max() else return []
  @groups.filter_map((_, group) => {
    if group.totals.used.demand() * 4 >= heaviest { group.typical_scene() } else { none }
  })
}

// Returns the stages in the order that they began.
pub fn Pile.stages(self) -> List<Stage> {
  claim every sample: Sample { count_in(result, sample) == @count_of(sample) }

  var candidates = List<Draft>()
  for _, group in @groups {
    invariant every sample: Sample {
      count_in_drafts(candidates, sample)
          + _rest.entry_list().sum(left => left.value.totals.samples.count_of(sample))
        == @count_of(sample)
    }

    candidates.push(Draft { scene: group.typical_scene(), totals: group.totals })
  }

  candidates.sort_by(draft => (-draft.totals.used.demand().micros(), draft.totals.began))
  var drafts = List<Draft>()
  for i, candidate in candidates {
    invariant every sample: Sample {
      count_in_drafts(drafts, sample) == count_in_drafts(candidates[..i], sample)
    }

    match drafts.find_where(draft => is_part_of(candidate, draft)) {
      some(at) => drafts[at].absorb(candidate)
      none => drafts.push(candidate)
    }
  }

  drafts.sort_by(draft => draft.totals.began)
  var stages = List<Stage>()
  spec merged = drafts
  for i, draft in take drafts {
    invariant every sample: Sample {
      count_in(stages, sample) == count_in_drafts(merged[..i], sample)
    }

    stages.push(draft.finish())
  }

  stages
}

// A stage that's still taking in lighter ones. `scene` is the one that shows it so far.
type Draft { scene: Scene, totals: Totals }
  claim any sample in @totals.samples { sample.scene == @scene }
  claim fits_no_better(@scene.shape.competitors, @scene.processors.count, @totals.samples)

spec fn count_in_drafts(drafts: [Draft], sample: Sample) -> Int {
  drafts.sum(draft => draft.totals.samples.count_of(sample))
}

fn Draft.finish(take self) -> Stage {
  Stage {
    shape: @scene.shape,
    processors: @scene.processors,
    asleep: @scene.asleep,
    totals: @totals,
  }
}

// Whether the lighter stage is only the heavier one starting up, tailing off or flickering.
fn is_part_of(lighter: Draft, heavier: Draft) -> Bool {
  small = lighter.scene
  large = heavier.scene

  // A crowded stage needs a proposal, and can't share one that was made for more processors.
  if small.is_crowded()
      and (not large.is_crowded() or small.processors.count < large.processors.count) {
    return false
  }

  if not small.shape.roles.any(role => large.shape.roles.has(role)) { return false }
  if is_blip(lighter, heavier) { return true }
  if is_piped_unlike(small.shape, large.shape) { return false }

  has_same_programs = small.shape.worker == large.shape.worker
    or small.shape.roles.all(role => large.shape.roles.has(role))
  has_same_programs
    and small.shape.busy_processes <= large.shape.busy_processes + slack(large)
    and small.shape.threads <= large.shape.threads
}

// Whether a pipeline would pass for a pool that has no pipes, and be narrowed with it.
fn is_piped_unlike(small: Shape, large: Shape) -> Bool {
  small.layers.any(
    own => own.is_pipeline() and large.layers.any(other => other.launcher == own.launcher)
  ) and large.layers.all(layer => layer.piping is :apart)
}

fn is_blip(lighter: Draft, heavier: Draft) -> Bool {
  lighter.totals.used.demand() * 10 < heavier.totals.used.demand()
}

// When workers are short, samples also catch the launcher at work, and a few workers more or less.
fn slack(scene: Scene) -> Int { 1 + scene.shape.busy_processes / 4 }

// A proposal only narrows the layers that are shown. So if a lighter part has one more, as a pool
// does beside a long tail of one worker, it shows the stage.
fn Draft.absorb(edit self, lighter: Draft) {
  require is_part_of(lighter, self)
  claim @totals.samples == old @totals.samples + lighter.totals.samples

  shows_the_stage = adds_a_layer(lighter, self)
  @totals.add(lighter.totals)
  if shows_the_stage { @scene = lighter.scene }
}

// A few more processes of one thread each, such as a launcher at work, don't make a layer.
fn adds_a_layer(lighter: Draft, heavier: Draft) -> Bool {
  small = lighter.scene
  large = heavier.scene
  not is_blip(lighter, heavier)
    and small.is_crowded()
    and small.processors.count == large.processors.count
    and small.shape.layers.size > large.shape.layers.size
    and small.shape.competitors > large.shape.busy_processes * small.shape.threads + slack(large)
}
