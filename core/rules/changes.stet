// What a change may do to the stored entries.
part of tree

// Whether an entry is still in the same folder, under the same name, and is the same thing.
pub spec fn Tree.keeps(self, before: Tree<T>, id: Id) -> Bool {
  @nodes.get(id) is some(now)
    and before.nodes.get(id) is some(was)
    and now.parent == was.parent
    and now.name == was.name
    and identical(now.entry, was.entry)
}

pub spec fn Tree.keeps_all_but(self, before: Tree<T>, changed: Id) -> Bool {
  every id, _ in before.nodes { id == changed or @keeps(before, id) }
}

pub spec fn Tree.adds_nothing(self, before: Tree<T>) -> Bool {
  every id, _ in @nodes { before.nodes.has(id) }
}

// Whether this entry has gone, and any other has only gone with its own folder.
pub spec fn Tree.has_removed(self, before: Tree<T>, top: Id) -> Bool {
  not @nodes.has(top) and every id, node in before.nodes {
    id == top
      or @keeps(before, id)
      or (before.is_folder(node.parent) and not @nodes.has(node.parent))
  }
}
