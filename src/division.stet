// Divides the processors and the memory among a job's layers.

pub type Width = Int where 1 <= it

// How wide each layer is. `processes` starts with the outermost layer, and says how many processes
// each member of the layer above runs at once. `threads` is for each of the innermost processes.
pub data Widths { processes: List<Width>, threads: Width }

// In bytes: what the job may hold, what it holds however few workers it has, and what each adds.
pub data Memory { budget: Size, fixed: Size, per_worker: Size }

pub spec fn product(widths: [Int]) -> Int {
  last = widths.last() else return 1
  product(widths[..widths.size - 1]) * last
}

// How many of the innermost processes run at once.
pub fn Widths.workers(self) -> Width {
  claim result == product(@processes)

  var workers: Width = 1
  for width in @processes { workers *= width }

  workers
}

// The bytes that the job would hold with some number of workers.
pub fn Memory.needed_by(self, workers: Width) -> Int {
  claim result == @fixed + workers * @per_worker

  @fixed + workers * @per_worker
}

// Returns widths that fit, or none if there isn't enough memory for even one worker.
pub fn divide(observed: Widths, processors: Width, memory: Memory) -> Widths? {
  claim (result is none) == (memory.fixed + memory.per_worker > memory.budget)
  claim if result is some(proposed) { product(proposed.processes) * proposed.threads <= processors }

  claim if result is some(proposed) {
    memory.fixed + product(proposed.processes) * memory.per_worker <= memory.budget
  }

  // No layer is dropped or widened.
  claim if result is some(proposed) {
    proposed.processes.size == observed.processes.size
      and proposed.threads <= observed.threads
      and every i in 0..observed.processes.size { proposed.processes[i] <= observed.processes[i] }
  }

  // Threads are only taken away when one more in each worker wouldn't fit.
  claim if result is some(proposed) {
    proposed.threads == observed.threads
      or product(proposed.processes) * (proposed.threads + 1) > processors
  }

  max_workers = try workers_that_fit(memory, processors)
  var processes = List<Width>(), workers: Width = 1
  for layer in 0..observed.processes.size {
    invariant processes.size == layer and workers == product(processes) and workers <= max_workers

    width = choose_width(observed, layer, workers, Room { processors, max_workers })
    processes.push(width)
    workers *= width
  }

  Widths { processes, threads: min(observed.threads, processors / workers) }
}

fn workers_that_fit(memory: Memory, processors: Width) -> Width? {
  spare = memory.budget - memory.fixed
  if spare < memory.per_worker { return none }
  if memory.per_worker == 0 { processors } else { min(processors, spare / memory.per_worker) }
}

data Room { processors: Width, max_workers: Width }

// Chooses the width of one layer, given how many workers the layers above it multiply to.
//
// Separate processes usually scale better than one library's threads, so this is the widest choice
// that keeps three quarters of the processors busy. If none does, it's the one that keeps most
// busy.
fn choose_width(observed: Widths, layer: Size, workers: Width, room: Room) -> Width {
  require layer < observed.processes.size and workers <= room.max_workers
  claim result <= observed.processes[layer] and workers * result <= room.max_workers

  widest = min(observed.processes[layer], room.max_workers / workers)
  var best: Width = widest, most_busy = 0
  for width in reverse 1..=widest {
    busy = busy_if_filled(observed, layer + 1, workers * width, room)
    if busy * 4 >= room.processors * 3 { return width }
    if busy > most_busy {
      best = width
      most_busy = busy
    }
  }

  best
}

// How many processors would be busy if each layer from `first` on were as wide as there's room for.
fn busy_if_filled(observed: Widths, first: Size, outer_workers: Width, room: Room) -> Int {
  var workers = outer_workers
  for width in observed.processes[first..] { workers *= min(width, room.max_workers / workers) }
  workers * min(observed.threads, room.processors / workers)
}
