// Why a stored path leads back to its entry.
part of tree

// Whether these parts go from the root down this route to an entry, and cross no mount.
spec fn Tree.leads_down(self, parts: [Part], route: [Id], id: Id) -> Bool {
  parts.size == route.size + 1
    and parts[0] is :root
    and (route.last() else root) == id
    and every i, next in route {
      parts[i + 1] is :name(name) and @child(if i == 0 { root } else { route[i - 1] }, name) == next
    }
}

proof fn stored_route_goes_down<T: Owned>(tree: Tree<T>, id: Id) {
  require tree.nodes.has(id)
  decreases tree.rank_floor(id)

  route = tree.stored_route(id)
  claim (route.last() else root) == id
  claim every i, next in route {
    next != root
      and tree.nodes.get(next) is some(node)
      and node.parent == if i == 0 { root } else { route[i - 1] }
  }

  if id != root { stored_route_goes_down(tree, tree.nodes[id].parent) }
}

proof fn stored_path_reads_back<T: Owned>(tree: Tree<T>, id: Id) {
  require tree.nodes.has(id)

  route = tree.stored_route(id)
  claim tree.leads_down(parts_of(tree.path_of(route)), route, id)

  stored_route_goes_down(tree, id)
  parts = lookups.name_parts(tree, route)
  prove every i, next in route {
    parts[i] is :name(name) and tree.child(if i == 0 { root } else { route[i - 1] }, name) == next
  }

  spelling_reads_back(tree.names_of(route), parts)
}
