// What's known of the entries on a route.
part of tree

// What's known of one entry on a route.
pub proof fn on_route<T: Owned>(tree: Tree<T>, route: [Id], at: Int) {
  require tree.is_route(route) and 0 <= at < route.size

  (id, above) = (route[at], route[..at])
  claim tree.nodes.has(id) and id != root and is_name(tree.nodes[id].name)
  claim tree.is_route(above) and tree.finds(tree.layers_at(above), id)
  claim tree.is_folder(tree.layers_at(above).top)

  unfold tree.is_route(route)
  if at < route.size - 1 { on_route(tree, route[..route.size - 1], at) }
}

// A route goes on to any entry that's found at its end.
pub proof fn route_goes_on<T: Owned>(tree: Tree<T>, route: [Id], id: Id) {
  claim tree.is_route(route + [id])
    == (tree.is_route(route) and tree.finds(tree.layers_at(route), id))
  claim tree.layers_at(route + [id]) == tree.layers_inside(tree.layers_at(route), id)
}

pub proof fn route_spells_path<T: Owned>(tree: Tree<T>, route: Route, id: Id) {
  require tree.is_route(route.ids) and route.ids.last() == id
  claim tree.is_path_to(id, tree.path_of(route.ids))
}

pub proof fn on_top_route<T: Owned>(tree: Tree<T>, route: [Id], at: Int) {
  require tree.is_top_route(route) and 0 <= at < route.size

  id = route[at]
  claim tree.nodes.has(id) and id != root
  claim tree.nodes[id].parent == tree.shown_at(if at == 0 { root } else { route[at - 1] })
}

pub proof fn top_route_goes_on<T: Owned>(tree: Tree<T>, route: [Id], id: Id) {
  require tree.is_top_route(route) and tree.nodes.has(id) and id != root
  require tree.nodes[id].parent == tree.shown_at(route.last() else root)
  claim tree.is_top_route(route + [id])
  claim tree.names_of(route + [id]) == tree.names_of(route) + [tree.nodes[id].name]
}

pub proof fn top_route_is_route<T: Owned>(tree: Tree<T>, route: [Id]) {
  require tree.is_top_route(route)
  claim tree.is_route(route)

  if route.last() is some(last) {
    above = route[..route.size - 1]
    top_route_is_route(tree, above)
  }
}

proof fn route_raises_floor<T: Owned>(tree: Tree<T>, route: [Id], upper: Int, lower: Int) {
  require tree.is_top_route(route) and 0 <= upper < lower < route.size
  claim tree.rank_floor(route[upper]) < tree.rank_floor(route[lower])

  on_top_route(tree, route, lower)
  step_raises_floor(tree, route[lower - 1], route[lower])
  if upper < lower - 1 { route_raises_floor(tree, route, upper, lower - 1) }
}

pub proof fn route_has_no_repeats<T: Owned>(tree: Tree<T>, route: [Id], at: Int) {
  require tree.is_top_route(route) and 0 <= at < route.size
  claim every i in 0..route.size { i == at or route[i] != route[at] }

  prove every i in 0..route.size { i == at or route[i] != route[at] } by {
    if i != at { route_raises_floor(tree, route, min(i, at), max(i, at)) }
  }
}
