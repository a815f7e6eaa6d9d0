// Why a search by endings misses no route, and ends.
part of tree

pub proof fn route_is_reached<T: Owned>(tree: Tree<T>, route: [Id], at: Int, entrances: Entrances) {
  require tree.has_entrances(entrances) and tree.is_route(route) and 0 <= at < route.size
  claim tree.is_reached(route[at], entrances)
  claim at == 0 or entrances[tree.nodes[route[at]].parent].has(route[at - 1])

  on_route(tree, route, at)
  if at > 0 {
    route_is_reached(tree, route, at - 1, entrances)
    prove tree.is_entered_by(route[at - 1], entrances)
  }
}

proof fn fork_is_ending<T: Owned>(
  tree: Tree<T>,
  route: [Id],
  at: Int,
  low: Int,
  other: Id,
  entrances: Entrances,
) {
  require tree.is_route(route) and 0 <= at <= low < route.size
  require tree.is_reached(other, entrances)
    and tree.nodes.get(route[at]) is some(node)
    and tree.shown_at(other) == node.parent
  claim tree.forks_from([other] + route[at..], route, low, entrances)

  shown_is_deeper(tree, other, route[at])
  if at < low { route_gets_deeper(tree, route, at, low) }
  prove tree.goes_down(route[at..])
}

proof fn goes_down_from<T: Owned>(tree: Tree<T>, id: Id, ids: [Id]) {
  require tree.goes_down(ids) and not ids.is_empty() and tree.nodes.has(id) and id != root
  require tree.nodes[ids[0]].parent == tree.shown_at(id)
  claim tree.goes_down([id] + ids)
}

// A route that shares another's ending gets to it by one of the entrances above it.
proof fn comes_by_an_entrance<T: Owned>(
  tree: Tree<T>,
  route: [Id],
  at: Int,
  other: [Id],
  entrances: Entrances,
) {
  require tree.has_entrances(entrances) and tree.is_route(route) and 0 < at < route.size
  require tree.is_route(other) and ends_with(other, route[at..])

  start = other.size - (route.size - at)
  claim start > 0 and ends_with(other, [other[start - 1]] + route[at..])
  claim tree.nodes.get(route[at]) is some(node)
    and entrances.get(node.parent) is some(ids)
    and ids.has(other[start - 1])

  on_route(tree, other, start)
  route_starts_once(tree, route, at)
  route_is_reached(tree, other, start, entrances)
}

spec fn cost_at(rank: Int) -> Int {
  claim result >= 1

  if rank <= 0 { 1 } else { (1 << 57) * cost_at(rank - 1) }
}

proof fn cost_grows(lower: Int, higher: Int) {
  require lower <= higher
  claim cost_at(lower) <= cost_at(higher)
}

proof fn forks_cost_less<T: Owned>(tree: Tree<T>, forks: [List<Id>], ending: [Id]) {
  require forks.size <= 1 << 56 and not ending.is_empty()
  require every fork in forks {
    not fork.is_empty() and tree.rank(fork[0]) < tree.rank(ending[0])
  }

  claim forks.sum(fork => tree.search_cost(fork)) < tree.search_cost(ending)

  each = cost_at(tree.rank(ending[0]) - 1)
  prove every fork in forks { tree.search_cost(fork) <= each } by {
    cost_grows(tree.rank(fork[0]), tree.rank(ending[0]) - 1)
  }

  prove forks.sum(fork => tree.search_cost(fork)) <= forks.size * each
}

pub proof fn route_spells_path<T: Owned>(tree: Tree<T>, route: Route, id: Id) {
  require tree.is_route(route.ids) and route.ids.last() == id
  claim tree.is_path_to(id, tree.path_of(route.ids))
}

pub proof fn hidden_has_no_path<T: Owned>(tree: Tree<T>, id: Id, entrances: Entrances) {
  require tree.has_entrances(entrances) and id != root and not tree.is_reached(id, entrances)
  claim every path: Text { not tree.is_path_to(id, path) }

  prove every route: Route {
    if tree.is_route(route.ids) { route.ids.last() != id }
  } by {
    if not route.ids.is_empty() {
      route_is_reached(tree, route.ids, route.ids.size - 1, entrances)
    }
  }
}
