// Words and a lemma for the proof that adding an id changes no other's number.

part of id_tree

// A child comes after its parent, so a search ends.
spec fn are_linked(nodes: [Node]) -> Bool {
  every at in 0..nodes.size {
    every branch in 0..4 {
      nodes[at].children[branch] == 0 or at < nodes[at].children[branch] < nodes.size
    }
  }
}

pub spec fn IdTree.number(self, id: u64) -> Int? {
  claim if result is some(at) { 0 <= at < @count() }

  if @nodes.size == 0 { return none }
  (at, _) = search_from(@nodes, id, 0, id)
  if @nodes[at].id == id { at } else { none }
}

spec fn search_from(nodes: [Node], id: u64, at: Int, path: u64) -> (Int, Int) {
  require 0 <= at < nodes.size, are_linked(nodes)
  decreases nodes.size - at

  claim 0 <= result.0 < nodes.size, 0 <= result.1 < 4
  claim nodes[result.0].id == id or nodes[result.0].children[result.1] == 0

  child = nodes[at].children[path % 4]
  if nodes[at].id == id or child == 0 { return (at, Int(path % 4)) }
  search_from(nodes, id, child, path / 4)
}

// A search that ended at the empty branch goes on to the new node, and any other ends where it did.
spec fn is_extended(
  before: [Node],
  after: [Node],
  parent: Int,
  branch: Int,
  id: u64,
  at: Int,
  path: u64,
) -> Bool {
  require 0 <= at < before.size < after.size, are_linked(before), are_linked(after)

  end = search_from(before, id, at, path)
  goes_on = end == (parent, branch) and before[end.0].id != id
  search_from(after, id, at, path).0 == if goes_on { before.size } else { end.0 }
}

proof fn searches_are_extended(
  before: [Node],
  after: [Node],
  parent: Int,
  branch: Int,
  id: u64,
  at: Int,
  path: u64,
) {
  require 0 <= at < before.size,
    after.size == before.size + 1,
    are_linked(before),
    are_linked(after)
  require 0 <= parent < before.size, 0 <= branch < 4, before[parent].children[branch] == 0
  require every i in 0..before.size {
    after[i].id == before[i].id and every b in 0..4 {
      after[i].children[b]
        == if i == parent and b == branch { before.size } else { before[i].children[b] }
    }
  }

  decreases before.size - at

  claim is_extended(before, after, parent, branch, id, at, path)

  child = before[at].children[path % 4]
  if child != 0 {
    searches_are_extended(before, after, parent, branch, id, child, path / 4)
  }
}
