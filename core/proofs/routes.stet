// Why a search by endings misses no route, and ends.
part of tree

// The depth of the shallowest of these layers.
spec fn Tree.least_depth(self, top: Id, lower: [Id]) -> Int {
  claim result >= 0 and @are_deeper([top] + lower, result - 1)
  claim any id in [top] + lower { @depth(id) == result }

  last = lower.last() else return @depth(top)
  min(@least_depth(top, lower[..lower.size - 1]), @depth(last))
}

// This grows along every trail.
pub spec fn Tree.level(self, folder: Layers) -> Int { @least_depth(folder.top, folder.lower) }

proof fn inside_is_deeper<T: Owned>(tree: Tree<T>, seen: Sighting) {
  require tree.finds(seen.folder, seen.id)
  claim tree.level(seen.folder) < tree.level(tree.leads_into(seen))

  inside_is_deeper_than(tree, seen.folder, seen.id, tree.level(seen.folder) - 1)
}

proof fn trail_gets_deeper<T: Owned>(tree: Tree<T>, trail: [Sighting], upper: Int, lower: Int) {
  require tree.goes_down(trail) and 0 <= upper < lower < trail.size
  claim tree.level(trail[upper].folder) < tree.level(trail[lower].folder)

  inside_is_deeper(tree, trail[lower - 1])
  if upper < lower - 1 { trail_gets_deeper(tree, trail, upper, lower - 1) }
}

// Only a trail's first entry is found in the folder that's shown at the root.
pub proof fn trail_starts_once<T: Owned>(tree: Tree<T>, trail: [Sighting], at: Int) {
  require tree.is_trail(trail) and 0 <= at < trail.size
  claim (trail[at].folder == tree.layers_at([])) == (at == 0)

  if at > 0 { trail_gets_deeper(tree, trail, 0, at) }
}

proof fn only_folders_lead_on<T: Owned>(tree: Tree<T>, seen: Sighting, inner: Id) {
  require tree.finds(tree.leads_into(seen), inner)
  claim tree.is_folder(seen.id)
}

pub proof fn trail_is_reached<T: Owned>(
  tree: Tree<T>,
  trail: [Sighting],
  at: Int,
  entrances: Entrances,
) {
  require tree.has_entrances(entrances) and tree.is_trail(trail) and 0 <= at < trail.size
  claim tree.is_reached(trail[at], entrances)
  claim at == 0 or entrances[trail[at].folder].has(trail[at - 1])

  if at > 0 {
    trail_is_reached(tree, trail, at - 1, entrances)
    (above, seen) = (trail[at - 1], trail[at])
    prove tree.is_explored(above.folder, entrances) and tree.nodes.has(above.id)
    prove tree.is_entered_by(above, entrances)
    only_folders_lead_on(tree, above, seen.id)
  }
}

proof fn fork_is_ending<T: Owned>(
  tree: Tree<T>,
  trail: [Sighting],
  at: Int,
  low: Int,
  other: Sighting,
  entrances: Entrances,
) {
  require tree.is_trail(trail) and 0 <= at <= low < trail.size
  require tree.is_reached(other, entrances) and tree.leads_into(other) == trail[at].folder
  claim tree.forks_from([other] + trail[at..], trail, low, entrances)

  inside_is_deeper(tree, other)
  if at < low { trail_gets_deeper(tree, trail, at, low) }
}

proof fn goes_down_from<T: Owned>(tree: Tree<T>, seen: Sighting, trail: [Sighting]) {
  require tree.goes_down(trail) and not trail.is_empty() and tree.finds(seen.folder, seen.id)
  require trail[0].folder == tree.leads_into(seen)
  claim tree.goes_down([seen] + trail)
}

// A trail that shares another's ending gets to it by one of the entrances above it.
proof fn comes_by_an_entrance<T: Owned>(
  tree: Tree<T>,
  trail: [Sighting],
  at: Int,
  other: [Sighting],
  entrances: Entrances,
) {
  require tree.has_entrances(entrances) and tree.is_trail(trail) and 0 < at < trail.size
  require tree.is_trail(other) and ends_with(other, trail[at..])

  start = other.size - (trail.size - at)
  claim start > 0 and ends_with(other, [other[start - 1]] + trail[at..])
  claim entrances.get(trail[at].folder) is some(ways) and ways.has(other[start - 1])

  trail_starts_once(tree, trail, at)
  trail_is_reached(tree, other, start, entrances)
}

spec fn cost_at(rank: Int) -> Int {
  claim result >= 1

  if rank <= 0 { 1 } else { (1 << 57) * cost_at(rank - 1) }
}

proof fn cost_grows(lower: Int, higher: Int) {
  require lower <= higher
  claim cost_at(lower) <= cost_at(higher)
}

// A bound on how many folders a survey visits from this one. Each visit swaps it for deeper ones.
spec fn Tree.survey_cost(self, folder: Layers) -> Int {
  opaque

  claim result >= 1

  cost_at(@depths.sum(depth => depth.value) - @level(folder))
}

proof fn inside_costs_less<T: Owned>(tree: Tree<T>, seen: Sighting) {
  require tree.finds(seen.folder, seen.id)
  claim (1 << 57) * tree.survey_cost(tree.leads_into(seen)) <= tree.survey_cost(seen.folder)

  (total, inside) = (tree.depths.sum(depth => depth.value), tree.leads_into(seen))
  inside_is_deeper(tree, seen)
  cost_grows(total - tree.level(inside), total - tree.level(seen.folder) - 1)
}

proof fn forks_cost_less<T: Owned>(tree: Tree<T>, forks: [List<Sighting>], ending: [Sighting]) {
  require forks.size <= 1 << 56 and not ending.is_empty()
  require every fork in forks {
    not fork.is_empty() and tree.level(fork[0].folder) < tree.level(ending[0].folder)
  }

  claim forks.sum(fork => tree.search_cost(fork)) < tree.search_cost(ending)

  each = cost_at(tree.level(ending[0].folder))
  prove every fork in forks { tree.search_cost(fork) <= each } by {
    cost_grows(tree.level(fork[0].folder) + 1, tree.level(ending[0].folder))
  }

  prove forks.sum(fork => tree.search_cost(fork)) <= forks.size * each
}

pub proof fn route_spells_path<T: Owned>(tree: Tree<T>, route: Route, id: Id) {
  require tree.is_route(route.ids) and route.ids.last() == id
  claim tree.is_path_to(id, tree.path_of(route.ids))
}

// A trail's entries are a route, and each is found in the folder that's seen partway down that.
pub proof fn trail_is_route<T: Owned>(tree: Tree<T>, trail: [Sighting], at: Int) {
  require tree.is_trail(trail) and 0 <= at < trail.size
  claim tree.is_route(ids_of(trail)) and trail[at].folder == tree.layers_at(ids_of(trail)[..at])

  trail_starts_route(tree, trail, trail.size - 1)
}

proof fn trail_starts_route<T: Owned>(tree: Tree<T>, trail: [Sighting], at: Int) {
  require tree.is_trail(trail) and 0 <= at < trail.size

  route = ids_of(trail)
  claim trail[at].folder == tree.layers_at(route[..at]) and tree.is_route(route[..at + 1])

  if at > 0 {
    trail_starts_route(tree, trail, at - 1)
    prove route[..at] == route[..at - 1] + [route[at - 1]]
    route_goes_on(tree, route[..at - 1], route[at - 1])
  } else {
    prove route[..at] == []
    unfold tree.is_route(route[..at])
  }

  prove route[..at + 1] == route[..at] + [route[at]]
  route_goes_on(tree, route[..at], route[at])
}

pub spec fn Tree.trail_of(self, route: [Id]) -> [Sighting] {
  opaque

  claim ids_of(result) == route

  last = route.last() else return []
  above = route[..route.size - 1]
  @trail_of(above) + [Sighting { folder: @layers_at(above), id: last }]
}

pub proof fn route_has_trail<T: Owned>(tree: Tree<T>, route: [Id]) {
  require tree.is_route(route)

  trail = tree.trail_of(route)
  claim tree.is_trail(trail)
  claim if trail.last() is some(last) { tree.leads_into(last) == tree.layers_at(route) }

  if route.last() is some(last) {
    above = route[..route.size - 1]
    route_has_trail(tree, above)
  }
}
