// Which entries are the parents that a call made. Ids are given out in order, so a claim can name
// them by counting from the next id of the tree as it was before the call.
part of tree

// Whether this id goes to one of the next `count` entries that are added.
pub spec fn Tree.is_next(self, id: Int, count: Int) -> Bool { @next_id <= id < @next_id + count }

// The last of the next `count` folders that are added, or with none, the one that they'd go in.
pub spec fn Tree.innermost(self, folder: Id, count: Int) -> Id {
  if count == 0 { folder } else { Id.of(@next_id + count - 1) else root }
}

// The ids of the next entries that are added.
pub spec fn Tree.next_ids(self, count: Int) -> [Id] {
  range_list(0, count).map(i => @innermost(root, i + 1))
}

// Whether the first entries added since `before` are folders with these names, each inside the one
// before, from `folder` down.
pub spec fn Tree.has_parents(self, before: Tree<T>, folder: Id, names: [Text]) -> Bool {
  every i, name in names {
    Id.of(before.next_id + i) is some(id)
      and @nodes.get(id) is some(node)
      and node.entry is :folder
      and node.name == name
      and node.parent == before.innermost(folder, i)
  }
}

// Whether any entries added since `before` are among the first `count` that it would add.
pub spec fn Tree.adds_only(self, before: Tree<T>, count: Int) -> Bool {
  every id, _ in @nodes { before.nodes.has(id) or before.is_next(id, count) }
}
