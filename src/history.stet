// Keeps a job's samples until its stages are asked for.
import ./division { Memory }
import ./procfs { Usage }
import ./stages { Kind, Pile, Scene, Stage, Totals, kind_of }

pub type History {
  pile: Pile = Pile.new(),
  last_measured: Map<Kind, Memory> = Map(),
  pub readonly recorded: ProofOnly<List<Scene>> = proof_only([]),
}
  claim every scene in @pile.scenes { @recorded.has(scene) }

pub fn History.new() -> History { History {} }

// Memory is costly to measure, so `record` only insists on it for a new kind of scene.
pub fn History.needs_memory(self, scene: Scene) -> Bool { not @last_measured.has(kind_of(scene)) }

// Adds a sample, which stands for the time `span` from `began`.
pub fn History.record(
  edit self,
  scene: Scene,
  began: Duration,
  span: Duration,
  used: Usage,
  measured: Memory?,
) {
  require measured is not none or not @needs_memory(scene)
  claim @recorded == old @recorded + [scene]

  @recorded = proof_only(@recorded + [scene])
  kind = kind_of(scene)
  if measured is some(memory) { @last_measured[kind] = memory }
  @pile.add(scene, Totals { began, lasted: span, used, memory: @last_measured[kind] })
}

// Returns the stages in the order that they began.
pub fn History.stages(self) -> List<Stage> {
  claim every stage in result { @recorded.has(stage.scene) }

  @pile.stages()
}
