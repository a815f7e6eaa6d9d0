// What follows from the way that entries are stored.
part of tree

pub proof fn only_folders_have_entries<T: Owned>(tree: Tree<T>, id: Id) {
  require tree.nodes.has(id)

  children = tree.nodes[id].children
  claim children.is_empty() or tree.is_folder(id)

  if not children.is_empty() {
    prove tree.nodes[children.entry_list()[0].value].parent == id
  }
}

proof fn entries_are_distinct<T: Owned>(tree: Tree<T>, folder: Id) {
  require tree.nodes.has(folder)

  ids = tree.nodes[folder].children.values()
  claim ids.all_distinct(id => id)
  claim every id in ids {
    tree.nodes.has(id)
      and id != root
      and tree.nodes[id].parent == folder
      and tree.rank_floor(id) > tree.rank_floor(folder)
  }
}

spec fn holds_folder<T: Owned>(nodes: Nodes<T>, id: Id) -> Bool {
  nodes.get(id) is some(node) and node.entry is :folder
}

spec fn Tree.is_subtree(self, ids: [Id], top: Id) -> Bool {
  ids.has(top)
    and (every id in ids { @nodes.has(id) and (id == top or id != root) })
    and every id, node in @nodes {
      id == top or id == root or ids.has(id) == ids.has(node.parent)
    }
}
