// Divides the processors and the memory among a job's layers.

pub type Width = Int where 1 <= it

// How wide each layer is. `processes` starts with the outermost layer, and says how many processes
// each member of the layer above runs at once. `threads` is for each of the innermost processes.
pub data Widths { processes: List<Width>, threads: Width }

// In bytes: what the job may hold, what it holds outside every layer, and what each member of a
// layer adds, apart from the layers below it. `per_launcher` starts with the outermost layer.
pub data Memory { budget: Size, fixed: Size, per_launcher: List<Size> = [], per_worker: Size }

pub spec fn product(widths: [Int]) -> Int {
  last = widths.last() else return 1
  product(widths[..widths.size - 1]) * last
}

// How many of the innermost processes run at once.
pub fn Widths.workers(self) -> Width {
  claim result == product(@processes)

  product_of(@processes)
}

pub fn product_of(widths: [Width]) -> Width {
  claim result == product(widths)

  var all: Width = 1
  for width in widths { all *= width }

  all
}

// For each layer, the members that would run in all, times the size of one.
pub spec fn held_by(sizes: [Int], widths: [Int]) -> Int {
  if widths.size == 0 { return 0 }
  last = widths.size - 1
  held_by(sizes, widths[..last]) + product(widths) * (sizes.get(last) else 0)
}

pub spec fn Memory.need(self, widths: [Int]) -> Int {
  @fixed + held_by(@per_launcher, widths) + product(widths) * @per_worker
}

pub spec fn Memory.size_in(self, layer: Int) -> Size { @per_launcher.get(layer) else @per_worker }

// The count for a job that has so many members in each layer, in all.
pub spec fn Memory.count(self, members: [Int]) -> Int { @fixed + @in_members(members) }

pub spec fn Memory.in_members(self, members: [Int]) -> Int {
  if members.size == 0 { return 0 }
  last = members.size - 1
  @in_members(members[..last]) + members[last] * @size_in(last)
}

// It's the same count that a proposal is said to need.
pub proof fn need_is_the_count(memory: Memory, widths: [Int], members: [Int]) {
  require widths.size == members.size and widths.size <= memory.per_launcher.size + 1
  require every layer, count in members { count == product(widths[..layer + 1]) }
  claim if widths.size > memory.per_launcher.size {
    memory.need(widths) == memory.count(members)
  } else {
    held_by(memory.per_launcher, widths) == memory.in_members(members)
  }

  if widths.size > 0 {
    need_is_the_count(memory, widths[..widths.size - 1], members[..members.size - 1])
  }
}

// The bytes that the job would hold with these widths.
pub fn Memory.needed_by(self, widths: Widths) -> Int {
  claim result == @need(widths.processes)

  var needed = @fixed, members = 1
  for layer, width in widths.processes {
    invariant members == product(widths.processes[..layer])

    members *= width
    if @per_launcher.get(layer) is some(size) { needed += members * size }
  }

  needed + members * @per_worker
}

// The bytes that the job would hold with one member in each layer.
pub fn Memory.least_needed(self) -> Int { @fixed + @per_launcher.sum() + @per_worker }

// Each layer's width in `a` times its width in `b`.
pub fn times(a: [Width], b: [Width]) -> List<Width> {
  require a.size == b.size
  claim result.size == a.size and every i, width in result { width == a[i] * b[i] }
  claim product(result) == product(a) * product(b) by { products_multiply(a, b, result) }

  List<Width>.filled_by(a.size, i => a[i] * b[i])
}

proof fn products_multiply(a: [Int], b: [Int], both: [Int]) {
  require a.size == both.size and b.size == both.size
  require every i, width in both { width == a[i] * b[i] }
  claim product(both) == product(a) * product(b)

  last = both.size - 1
  if last >= 0 { products_multiply(a[..last], b[..last], both[..last]) }
}

// The sizes of a job that has so many copies of each layer's members, for each of its width.
pub fn Memory.with_copies(self, copies: [Width]) -> Memory {
  require @per_launcher.size <= copies.size
  claim result.budget == @budget and result.per_launcher.size == @per_launcher.size
  claim result.is_scaled(self, copies)

  per_launcher = List<Size>.filled_by(@per_launcher.size, i => {
    @per_launcher[i] * product_of(copies[..i + 1])
  })

  Memory { ..self, per_launcher, per_worker: @per_worker * product_of(copies) }
}

pub spec fn Memory.is_scaled(self, single: Memory, copies: [Int]) -> Bool {
  @fixed == single.fixed
    and @per_worker == single.per_worker * product(copies)
    and @per_launcher.size == single.per_launcher.size <= copies.size
    and every i, size in @per_launcher { size == single.per_launcher[i] * product(copies[..i + 1]) }
}

// It's the count for all of the copies.
pub proof fn copies_are_counted(
  single: Memory,
  copies: [Int],
  scaled: Memory,
  widths: [Int],
  both: [Int],
) {
  require scaled.is_scaled(single, copies) and widths.size == both.size <= copies.size
  require every i, width in both { width == widths[i] * copies[i] }
  claim held_by(scaled.per_launcher, widths) == held_by(single.per_launcher, both)
  claim if widths.size == copies.size { scaled.need(widths) == single.need(both) }

  products_multiply(widths, copies[..both.size], both)
  last = both.size - 1
  if last >= 0 {
    copies_are_counted(single, copies, scaled, widths[..last], both[..last])
  }
}

// Returns widths that fit and leave each worker `kept` threads or more, or none if there isn't
// enough memory for one member in each layer.
pub fn divide(observed: Widths, processors: Width, memory: Memory, kept: Width = 1) -> Widths? {
  require memory.per_launcher.size <= observed.processes.size
  require kept <= observed.threads and kept <= processors
  claim (result is none)
    == (memory.fixed + memory.per_launcher.sum() + memory.per_worker > memory.budget)
  claim if result is some(proposed) { product(proposed.processes) * proposed.threads <= processors }
  claim if result is some(proposed) { memory.need(proposed.processes) <= memory.budget }
  claim if result is some(proposed) { proposed.threads >= kept }

  // No layer is dropped or widened.
  claim if result is some(proposed) {
    proposed.processes.size == observed.processes.size
      and proposed.threads <= observed.threads
      and every i in 0..observed.processes.size { proposed.processes[i] <= observed.processes[i] }
  }

  // Threads are only taken away when one more in each worker wouldn't fit.
  claim if result is some(proposed) {
    proposed.threads == observed.threads
      or product(proposed.processes) * (proposed.threads + 1) > processors
  }

  if memory.least_needed() > memory.budget { return none }
  var room = Room {
    processors,
    most_workers: processors / kept,
    members: 1,
    spare: memory.budget - memory.least_needed(),
    each_needs: memory.least_needed() - memory.fixed,
  }

  var processes = List<Width>()
  for layer in 0..observed.processes.size {
    invariant processes.size == layer and room.members == product(processes)
    invariant room.most_workers == processors / kept and room.members <= room.most_workers
    invariant room.each_needs + memory.per_launcher.first_items(layer).sum()
      == memory.per_launcher.sum() + memory.per_worker
    invariant memory.budget
      == memory.fixed
        + held_by(memory.per_launcher, processes)
        + room.members * room.each_needs
        + room.spare

    width = choose_width(observed, memory, layer, room)
    spec above = processes
    processes.push(width)
    prove held_by(memory.per_launcher, processes)
      == held_by(memory.per_launcher, above)
        + room.members * width * (memory.per_launcher.get(layer) else 0)
    room = room.below(memory, layer, width)
  }

  Widths { processes, threads: min(observed.threads, processors / room.members) }
}

// What's left for a layer, once those above it have their widths and `members` in all. `spare` is
// the memory that's free if every other layer is one wide, and `each_needs` is what one more member
// of this layer would take, with one member of each layer below it. `most_workers` is how many
// the processors have room for, with the threads that each has to keep.
data Room { processors: Width, most_workers: Width, members: Width, spare: Size, each_needs: Size }

fn Room.widest(self) -> Int {
  by_processors = @most_workers / @members
  if @each_needs == 0 { return by_processors }
  min(by_processors, 1 + @spare / @each_needs / @members)
}

fn Room.below(self, memory: Memory, layer: Size, width: Width) -> Room {
  Room {
    ..self,
    members: @members * width,
    spare: @spare - @members * (width - 1) * @each_needs,
    each_needs: @each_needs - (memory.per_launcher.get(layer) else 0),
  }
}

// Separate processes usually scale better than one library's threads, so this is the widest choice
// that keeps three quarters of the processors busy. If none does, it's the one that keeps most
// busy.
fn choose_width(observed: Widths, memory: Memory, layer: Size, room: Room) -> Width {
  require layer < observed.processes.size and room.members <= room.most_workers
  claim result <= observed.processes[layer] and result <= room.widest()

  widest = min(observed.processes[layer], room.widest())
  var best: Width = widest, most_busy = 0
  for width in reverse 1..=widest {
    busy = busy_if_filled(observed, memory, layer + 1, room.below(memory, layer, width))
    if busy * 4 >= room.processors * 3 { return width }
    if busy > most_busy {
      best = width
      most_busy = busy
    }
  }

  best
}

// How many processors would be busy if each layer from `first` on were as wide as there's room for.
fn busy_if_filled(observed: Widths, memory: Memory, first: Size, above: Room) -> Int {
  var room = above
  for layer in first..observed.processes.size {
    room = room.below(memory, layer, min(observed.processes[layer], room.widest()))
  }

  room.members * min(observed.threads, room.processors / room.members)
}
