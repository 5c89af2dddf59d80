// Values that the tests of several modules share.
import ./division { Memory, Width }
import ./holdings { Measurement }
import ./layers { Layer, Member, Role, Shape, Tree }
import ./procfs { Footprint, Usage }
import ./samples { Processors, Sample, Scene }
import ./stages { Pile, Stage }

pub const plenty = Memory { budget: 8 << 30, fixed: 1 << 20, per_worker: 10 << 20 }

// xargs runs some copies of a program, which each have some competing threads.
pub fn scene(program: Str, workers: Width, threads: Width, processors: Width = 4) -> Scene {
  Scene {
    shape: Shape {
      layers: if workers > 1 { [Layer { launcher: "xargs", width: workers }] } else { [] },
      threads,
      worker: program,
      busy_processes: workers,
      competitors: workers * threads,
      roles: [Role { depth: 2, name: program }],
      places: layers.places_of(tree_of([min(workers, 2)], plenty)),
    },
    processors: Processors { count: processors, limit: :affinity },
    asleep: 1,
  }
}

// A job whose layers have these widths, and whose members have the sizes in `memory`.
pub fn tree_of(widths: [Int], memory: Memory) -> Tree {
  var members: List<Member> = [
    Member { parent: 0, name: "the job" },
    Member { parent: 0, name: "xargs", footprint: Footprint { charged: memory.fixed } },
  ]

  var first_launcher = 1
  for layer, width in widths {
    are_workers = layer + 1 == widths.size
    own = if are_workers { memory.per_worker } else { memory.per_launcher.get(layer) else 0 }
    member = Member {
      parent: 0,
      name: "p",
      competing: Int(are_workers),
      footprint: Footprint { charged: own },
    }

    first = members.size
    for parent in first_launcher..first { members.grow_by(width, Member { ..member, parent }) }
    first_launcher = first
  }

  members
}

// What would be measured in a scene whose members have the sizes in `memory`.
pub fn measurement(seen: Scene, memory: Memory = plenty) -> Measurement {
  var widths = seen.shape.layers.map(layer => Int(layer.width))
  if widths.is_empty() { widths.push(1) }
  Measurement.of(tree_of(widths, memory), memory.budget)
}

// Ten seconds, in which each competitor had an equal share of the processors.
pub fn sample(seen: Scene, memory: Memory = plenty, began: Duration = 0s) -> Sample {
  running = min(seen.shape.competitors, seen.processors.count)
  used = Usage { ran: 10s * running, queued: 10s * (seen.shape.competitors - running) }
  Sample { scene: seen, began, lasted: 10s, used, memory: measurement(seen, memory) }
}

pub fn stage(seen: Scene, memory: Memory = plenty, began: Duration = 0s) -> Stage {
  Stage.of(sample(seen, memory, began))
}

// One stage, which is nearly all the first of these scenes, and has one brief sample of each other.
pub fn stage_of(scenes: [Scene]) -> Stage {
  var pile = Pile.new()
  pile.add(sample(scenes[0]))
  for seen in scenes[1..] {
    pile.add(Sample { ..sample(seen), lasted: 1ms, used: Usage { ran: 1ms } })
  }

  [only] = pile.stages() else panic("they're one stage")
  only
}

// A stage that queued for half of the time, however few its competitors.
pub fn squeezed(seen: Scene) -> Stage {
  used = Usage { ran: 20s, queued: 20s }
  Stage.of(Sample { ..sample(seen), used })
}
