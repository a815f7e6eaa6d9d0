// What follows from a tree's own claims.
part of tree

pub proof fn only_folders_have_entries<T: Owned>(tree: Tree<T>, id: Id) {
  require tree.nodes.has(id)

  children = tree.nodes[id].children
  claim children.is_empty() or tree.is_folder(id)

  if not children.is_empty() {
    prove tree.nodes[children.entry_list()[0].value].parent == id
  }
}
