// What follows when one folder encloses another.
part of tree

proof fn encloses_by<T: Owned>(tree: Tree<T>, way: Route, outer: Id, inner: Id) {
  require tree.is_way_down(way.ids, outer, inner)
  claim tree.encloses(outer, inner)
}

proof fn encloses_itself<T: Owned>(tree: Tree<T>, id: Id) {
  claim tree.encloses(id, id)

  encloses_by(tree, Route { ids: [id] }, id, id)
}

proof fn holder_encloses<T: Owned>(tree: Tree<T>, holder: Id, outer: Id, inner: Id) {
  require tree.directly_holds(holder, outer) and tree.encloses(outer, inner)
  claim tree.encloses(holder, inner)

  prove every way: Route {
    if tree.is_way_down(way.ids, outer, inner) { tree.encloses(holder, inner) }
  } by {
    encloses_by(tree, Route { ids: [holder] + way.ids }, holder, inner)
  }
}

proof fn root_encloses<T: Owned>(tree: Tree<T>, inner: Id) {
  require tree.nodes.has(inner)
  claim tree.encloses(root, inner)

  encloses_itself(tree, inner)
  root_encloses_from(tree, inner, inner)
}

proof fn root_encloses_from<T: Owned>(tree: Tree<T>, outer: Id, inner: Id) {
  require tree.nodes.has(outer) and tree.encloses(outer, inner)
  decreases tree.rank_floor(outer)
  claim tree.encloses(root, inner)

  if outer != root {
    holder_encloses(tree, tree.nodes[outer].parent, outer, inner)
    root_encloses_from(tree, tree.nodes[outer].parent, inner)
  }
}

proof fn held_outranks_holder<T: Owned>(tree: Tree<T>, outer: Id, inner: Id) {
  require tree.directly_holds(outer, inner)
  claim outranks(tree.ranks, inner, outer)
}

proof fn way_down_raises_rank<T: Owned>(tree: Tree<T>, way_down: [Id], end: Int) {
  require 1 <= end < way_down.size
  require every i in 1..way_down.size { tree.directly_holds(way_down[i - 1], way_down[i]) }
  claim outranks(tree.ranks, way_down[end], way_down[0])

  held_outranks_holder(tree, way_down[end - 1], way_down[end])

  if end > 1 { way_down_raises_rank(tree, way_down, end - 1) }
}
