// Why a shape's widths cover all that was competing, however uneven the tree is.
part of layers

// How many of a member's children, from position `from` on, are busy or have something busy below.
spec fn branches_from(tree: Tree, at: Int, from: Int) -> Int {
  decreases tree.size - from
  claim result >= 0

  if from < 1 or from >= tree.size { return 0 }
  is_branch = tree[from].parent == at
    and (tree[from].competing > 0 or branches_from(tree, from, from + 1) > 0)
  branches_from(tree, at, from + 1) + Int(is_branch)
}

spec fn branches(tree: Tree, at: Int) -> Int { branches_from(tree, at, at + 1) }
spec fn busy(tree: Tree, at: Int) -> Int { Int(0 <= at < tree.size and tree[at].competing > 0) }
spec fn fan_out(tree: Tree, at: Int) -> Int { branches(tree, at) + busy(tree, at) }

spec fn layers_above(tree: Tree, at: Int) -> Int {
  decreases at
  claim result >= 0

  if at < 1 or at >= tree.size { return 0 }
  parent = tree[at].parent
  layers_above(tree, parent) + Int(fan_out(tree, parent) > 1)
}

// Wherever the tree fans out, the layer at that level is at least as wide.
spec fn covers(layers: [Layer], tree: Tree, at: Int) -> Bool {
  level = layers_above(tree, at)
  fan_out(tree, at) <= 1 or (level < layers.size and fan_out(tree, at) <= layers[level].width)
}

// How many processes the layers from `level` on have room for.
spec fn room_from(layers: [Layer], level: Int) -> Int {
  decreases layers.size - level
  claim result >= 1

  if level < 0 or level >= layers.size { return 1 }
  layers[level].width * room_from(layers, level + 1)
}

proof fn room_is_the_product(layers: [Layer], level: Int) {
  require 0 <= level <= layers.size
  decreases layers.size - level
  claim product(layers.map(layer => layer.width)[..level]) * room_from(layers, level)
    == product(layers.map(layer => layer.width))

  if level < layers.size { room_is_the_product(layers, level + 1) }
}

// Each member has a load, and gives a share to each of its branches. If every branch can pay for
// its load and its own branches out of what it's given, then the top of the tree pays for all the
// loads.
proof fn top_pays_for_all(tree: Tree, loads: [Int], shares: [Int], end: Int) {
  require loads.size == tree.size and shares.size == tree.size and 1 <= end <= tree.size
  require every i in 1..tree.size {
    loads[i] + branches(tree, i) * shares[i]
      <= if fan_out(tree, i) > 0 { shares[tree[i].parent] } else { 0 }
  }

  decreases end
  claim loads[..end].sum() + range_list(0, end).sum(i => branches_from(tree, i, end) * shares[i])
    <= loads[0] + branches(tree, 0) * shares[0]

  if end > 1 {
    last = end - 1
    parent = tree[last].parent
    top_pays_for_all(tree, loads, shares, last)
    sum_differs_at(
      range_list(0, last),
      parent,
      i => branches_from(tree, i, last) * shares[i],
      i => branches_from(tree, i, end) * shares[i],
    )
  }
}

proof fn layers_have_room(layers: [Layer], tree: Tree) {
  require every at in 0..tree.size { covers(layers, tree, at) }
  claim tree.count(member => member.competing > 0) <= product(layers.map(layer => layer.width))

  loads = tree.map(member => Int(member.competing > 0))
  shares = range_list(0, tree.size)
    .map(at => room_from(layers, layers_above(tree, at) + Int(fan_out(tree, at) > 1)))
  prove every at in 0..tree.size {
    loads[at] + branches(tree, at) * shares[at]
      <= if fan_out(tree, at) > 0 { room_from(layers, layers_above(tree, at)) } else { 0 }
  }

  top_pays_for_all(tree, loads, shares, tree.size)
  room_is_the_product(layers, 0)
}

proof fn at_most_the_widest(members: [Member], threads: Int) {
  require every member in members { member.competing <= threads }
  claim members.sum(member => member.competing)
    <= members.count(member => member.competing > 0) * threads

  if members.size > 0 { at_most_the_widest(members[..members.size - 1], threads) }
}
