// Numbers a trace's table ids in the order that they come, and finds them again. A Map would need
// random bytes for its hash, and a system may refuse those. Here each two bits of an id choose a
// branch, so a search takes at most 33 steps, even if the ids were forged.

part proofs/id_tree

// A node's position is its id's number. The first is the root, so a child of 0 is none.
pub type IdTree { nodes: List<Node> = [] }
  claim are_linked(@nodes)

type Node { id: u64, children: [Size; 4] = [0; 4] }

pub spec fn IdTree.count(self) -> Int { @nodes.size }

pub fn IdTree.new() -> IdTree {
  claim result.count() == 0, every id: u64 { result.number(id) is none }

  IdTree {}
}

pub fn IdTree.find(self, id: u64) -> Size? {
  claim result == @number(id)

  if @nodes.is_empty() { return none }
  (at, _) = search(@nodes, id)
  if @nodes[at].id == id { at } else { none }
}

// Gives a new id the next number.
pub fn IdTree.add(edit self, id: u64) {
  proved require @number(id) is none

  claim @count() == (old self).count() + 1
  claim every any_id: u64 {
    @number(any_id)
      == if any_id == id { some((old self).count()) } else { (old self).number(any_id) }
  }

  if @nodes.is_empty() {
    @nodes.push(Node { id })
    return
  }

  (parent, branch) = search(@nodes, id)
  @nodes.push(Node { id })
  @nodes[parent].children[branch] = @nodes.size - 1
  prove every any_id: u64 {
    is_extended(old @nodes, @nodes, parent, branch, any_id, 0, any_id)
  } by {
    searches_are_extended(old @nodes, @nodes, parent, branch, any_id, 0, any_id)
  }
}

// Returns the node that has this id, or else the one whose empty branch it belongs in.
fn search(nodes: [Node], id: u64) -> (Size, Size) {
  proved require nodes.size > 0, are_linked(nodes)

  claim result == search_from(nodes, id, 0, id)

  var at: Size = 0, path = id
  while nodes[at].id != id and nodes[at].children[path % 4] != 0 {
    decreases nodes.size - at

    (at, path) = (nodes[at].children[path % 4], path / 4)
  }

  (at, Int(path % 4))
}
