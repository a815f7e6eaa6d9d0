// Which routes a move keeps, and how its new parents carry one on.
part of tree

// Whether these parents can be added to a folder, and this name to the innermost.
pub spec fn Tree.has_room(self, folder: Id, parents: [Text], name: Text) -> Bool {
  @is_folder(folder)
    and @child(folder, parents.first() else name) is none
    and is_name(name)
    and every parent in parents { is_name(parent) }
}

// Whether nothing has changed but this entry's folder and name.
pub spec fn Tree.has_moved(self, before: Tree<T>, id: Id) -> Bool {
  @nodes.has(id) and id != root and @keeps_all_but(before, id) and identical(@mounts, before.mounts)
}

pub proof fn change_spares_route<T: Owned>(before: Tree<T>, after: Tree<T>, id: Id, route: [Id]) {
  require after.keeps_all_but(before, id) and identical(after.mounts, before.mounts)
  require before.is_top_route(route) and not route.has(id)
  claim after.is_top_route(route) and after.names_of(route) == before.names_of(route)

  if route.last() is some(last) {
    above = route[..route.size - 1]
    change_spares_route(before, after, id, above)
    on_top_route(before, route, route.size - 1)
    prove after.keeps(before, last) and route == above + [last]
  }
}

// New parents carry on a route, and are what's shown there, since nothing is mounted over them.
pub proof fn parents_extend_route<T: Owned>(
  before: Tree<T>,
  after: Tree<T>,
  route: [Id],
  parents: [Text],
  count: Int,
) {
  folder = before.shown_at(route.last() else root)

  require after.is_top_route(route) and identical(after.mounts, before.mounts)
  require after.has_parents(before, folder, parents) and 0 <= count <= parents.size

  longer = route + before.next_ids(count)
  claim after.is_top_route(longer)
  claim after.names_of(longer) == after.names_of(route) + parents[..count]
  claim after.shown_at(longer.last() else root) == before.innermost(folder, count)

  if count > 0 {
    parents_extend_route(before, after, route, parents, count - 1)
    last = before.innermost(folder, count)
    on_parents(before, after, folder, parents, count)
    top_route_goes_on(after, route + before.next_ids(count - 1), last)
    prove longer == route + before.next_ids(count - 1) + [last]
  }
}

// What's known of the last of the first `count` new parents.
proof fn on_parents<T: Owned>(
  before: Tree<T>,
  after: Tree<T>,
  folder: Id,
  parents: [Text],
  count: Int,
) {
  require after.has_parents(before, folder, parents) and 0 < count <= parents.size
  decreases count

  id = before.innermost(folder, count)
  claim after.nodes.has(id) and not before.nodes.has(id) and before.mounts.covers_on(id).is_empty()
  claim after.nodes[id].name == parents[count - 1]
  claim after.nodes[id].parent == before.innermost(folder, count - 1)
  claim after.rank(id) > after.rank(folder)

  if count > 1 { on_parents(before, after, folder, parents, count - 1) }
}

// If it were on that route, it would now be inside itself.
pub proof fn moved_is_off_route<T: Owned>(
  before: Tree<T>,
  after: Tree<T>,
  id: Id,
  route: [Id],
  parents: [Text],
) {
  folder = before.shown_at(route.last() else root)

  require after.has_moved(before, id) and before.is_top_route(route)
  require after.has_parents(before, folder, parents)
  require after.nodes[id].parent == before.innermost(folder, parents.size)

  claim not route.has(id)

  if not parents.is_empty() { on_parents(before, after, folder, parents, parents.size) }
  prove every at in 0..route.size { route[at] != id } by {
    route_has_lesser_floors(before, after, id, route, at)
  }
}

proof fn route_has_lesser_floors<T: Owned>(
  before: Tree<T>,
  after: Tree<T>,
  id: Id,
  route: [Id],
  at: Int,
) {
  require after.has_moved(before, id) and before.is_top_route(route) and 0 <= at < route.size
  require after.rank_floor(id) > after.rank(before.shown_at(route[route.size - 1]))
  decreases route.size - at
  claim after.rank_floor(route[at]) < after.rank_floor(id)

  on_top_route(before, route, at)

  if at == route.size - 1 {
    own_layers_outrank_parent(after, route[at])
  } else {
    route_has_lesser_floors(before, after, id, route, at + 1)
    on_top_route(before, route, at + 1)
    prove after.keeps(before, route[at + 1])
  }
}
