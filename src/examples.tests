// Values that the tests of several modules share.
import ./division { Memory, Width }
import ./layers { Layer, Role, Shape }
import ./stages { Processors, Scene }

pub const plenty = Memory { budget: 8 << 30, fixed: 1 << 20, per_worker: 10 << 20 }

// xargs runs some copies of a program, which each have some competing threads.
pub fn scene(program: Str, workers: Width, threads: Width, processors: Width = 4) -> Scene {
  Scene {
    shape: Shape {
      layers: if workers > 1 { [Layer { launcher: "xargs", width: workers }] } else { [] },
      threads,
      worker: program,
      busy_processes: workers,
      competitors: workers * threads,
      roles: [Role { depth: 2, name: program }],
    },
    processors: Processors { count: processors, limit: :affinity },
    asleep: 1,
  }
}
