// Values that the tests of several modules share.
import ./division { Memory, Width }
import ./layers { Layer, Role, Shape }
import ./procfs { Usage }
import ./samples { Processors, Sample, Scene }
import ./stages { Stage }

pub const plenty = Memory { budget: 8 << 30, fixed: 1 << 20, per_worker: 10 << 20 }

// xargs runs some copies of a program, which each have some competing threads.
pub fn scene(program: Str, workers: Width, threads: Width, processors: Width = 4) -> Scene {
  Scene {
    shape: Shape {
      layers: if workers > 1 { [Layer { launcher: "xargs", width: workers }] } else { [] },
      threads,
      worker: program,
      busy_processes: workers,
      competitors: workers * threads,
      roles: [Role { depth: 2, name: program }],
    },
    processors: Processors { count: processors, limit: :affinity },
    asleep: 1,
  }
}

// Ten seconds, in which each competitor had an equal share of the processors.
pub fn sample(seen: Scene, memory: Memory = plenty, began: Duration = 0s) -> Sample {
  running = min(seen.shape.competitors, seen.processors.count)
  used = Usage { ran: 10s * running, queued: 10s * (seen.shape.competitors - running) }
  Sample { scene: seen, began, lasted: 10s, used, memory }
}

pub fn stage(seen: Scene, memory: Memory = plenty, began: Duration = 0s) -> Stage {
  Stage.of(sample(seen, memory, began))
}

// A stage that queued for half of the time, however few its competitors.
pub fn squeezed(seen: Scene) -> Stage {
  used = Usage { ran: 20s, queued: 20s }
  Stage.of(Sample { ..sample(seen), used })
}
