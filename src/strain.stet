// Keeps how far a whole run went beyond its processors and its memory.
import ./holdings { Measurement }
import ./procfs { Elapsed }
import ./samples { Scene }

pub data Strain {
  crowded: Elapsed = 0s,  // the time for which it had more competitors than processors
  most_held: Size = 0,
  was_over_budget: Bool = false,  // It once held more memory than it could use at that time.
}

pub fn Strain.add_scene(edit self, scene: Scene, span: Elapsed) {
  if scene.is_crowded() { @crowded += span }
}

pub fn Strain.add_memory(edit self, measured: Measurement) {
  held = measured.branches[0].held
  @most_held = max(@most_held, held)
  if held > measured.budget { @was_over_budget = true }
}
