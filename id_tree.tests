import sim

test "ids are numbered as in a list, even if they share their low bits" (draws: List<u8>) {
  (shift, low) = (Sim.below(57), u64(Sim.below(4)))
  var tree = IdTree.new(), ids = List<u64>()
  for draw in draws {
    id = (u64(draw) << shift) ^ low
    expect tree.find(id) == ids.find(id)
    if tree.find(id) is none {
      tree.add(id)
      ids.push(id)
    }
  }

  for number, id in ids { expect tree.find(id) == some(number) }
}
