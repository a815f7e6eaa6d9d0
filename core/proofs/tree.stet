// What follows from a tree's own claims.
part of tree

pub proof fn only_folders_have_entries<T: Owned>(tree: Tree<T>, id: Id) {
  require tree.nodes.has(id)

  children = tree.nodes[id].children
  claim children.is_empty() or tree.is_folder(id)

  if not children.is_empty() {
    prove tree.nodes[children.entry_list()[0].value].parent == id
  }
}

spec fn Tree.depth(self, id: Id) -> Int {
  claim result >= 0

  @depths.get(id)?.value else 0
}

// This grows along every way down, since an entry and its mounts are deeper than its parent.
pub spec fn Tree.rank(self, id: Id) -> Int {
  claim result >= 0

  if id != root and @nodes.get(id) is some(node) { @depths[node.parent].value + 1 } else { 0 }
}

proof fn shown_is_deeper<T: Owned>(tree: Tree<T>, outer: Id, inner: Id) {
  require tree.nodes.has(outer) and tree.nodes.has(inner) and inner != root
  require tree.nodes[inner].parent == tree.shown_at(outer)
  claim tree.rank(outer) < tree.rank(inner)
}

// Whether nothing has changed but this entry's folder and name.
pub spec fn Tree.has_moved(self, before: Tree<T>, id: Id) -> Bool {
  @nodes.has(id) and id != root and @keeps_all_but(before, id) and identical(@mounts, before.mounts)
}

pub proof fn change_spares_route<T: Owned>(before: Tree<T>, after: Tree<T>, id: Id, route: [Id]) {
  require after.keeps_all_but(before, id) and identical(after.mounts, before.mounts)
  require before.is_top_route(route) and not route.has(id)
  claim after.is_top_route(route) and after.names_of(route) == before.names_of(route)

  if route.last() is some(last) {
    above = route[..route.size - 1]
    change_spares_route(before, after, id, above)
    on_top_route(before, route, route.size - 1)
    prove after.keeps(before, last) and route == above + [last]
  }
}

// New parents carry on a route, and are what's shown there, since nothing is mounted over them.
pub proof fn parents_extend_route<T: Owned>(
  before: Tree<T>,
  after: Tree<T>,
  route: [Id],
  parents: [Text],
  count: Int,
) {
  folder = before.shown_at(route.last() else root)

  require after.is_top_route(route) and identical(after.mounts, before.mounts)
  require after.has_parents(before, folder, parents) and 0 <= count <= parents.size

  longer = route + before.next_ids(count)
  claim after.is_top_route(longer)
  claim after.names_of(longer) == after.names_of(route) + parents[..count]
  claim after.shown_at(longer.last() else root) == before.innermost(folder, count)

  if count > 0 {
    parents_extend_route(before, after, route, parents, count - 1)
    last = before.innermost(folder, count)
    on_parents(before, after, folder, parents, count)
    top_route_goes_on(after, route + before.next_ids(count - 1), last)
    prove longer == route + before.next_ids(count - 1) + [last]
  }
}

// What's known of the last of the first `count` new parents.
proof fn on_parents<T: Owned>(
  before: Tree<T>,
  after: Tree<T>,
  folder: Id,
  parents: [Text],
  count: Int,
) {
  require after.has_parents(before, folder, parents) and 0 < count <= parents.size
  decreases count

  id = before.innermost(folder, count)
  claim after.nodes.has(id) and not before.nodes.has(id) and before.mounts.covers_on(id).is_empty()
  claim after.nodes[id].name == parents[count - 1]
  claim after.nodes[id].parent == before.innermost(folder, count - 1)
  claim after.depth(id) > after.depth(folder)

  if count > 1 { on_parents(before, after, folder, parents, count - 1) }
}

// If it were on that route, it would now be inside itself.
pub proof fn moved_is_off_route<T: Owned>(
  before: Tree<T>,
  after: Tree<T>,
  id: Id,
  route: [Id],
  parents: [Text],
) {
  folder = before.shown_at(route.last() else root)

  require after.has_moved(before, id) and before.is_top_route(route)
  require after.has_parents(before, folder, parents)
  require after.nodes[id].parent == before.innermost(folder, parents.size)

  claim not route.has(id)

  if not parents.is_empty() { on_parents(before, after, folder, parents, parents.size) }
  prove every at in 0..route.size { route[at] != id } by {
    route_ranks_above(before, after, id, route, at)
  }
}

proof fn route_ranks_above<T: Owned>(
  before: Tree<T>,
  after: Tree<T>,
  id: Id,
  route: [Id],
  at: Int,
) {
  require after.has_moved(before, id) and before.is_top_route(route) and 0 <= at < route.size
  require after.rank(id) > after.depth(before.shown_at(route[route.size - 1]))
  decreases route.size - at
  claim after.rank(route[at]) < after.rank(id)

  on_top_route(before, route, at)

  if at == route.size - 1 {
    own_layers_are_deeper(after, route[at])
  } else {
    route_ranks_above(before, after, id, route, at + 1)
    on_top_route(before, route, at + 1)
    prove after.keeps(before, route[at + 1])
  }
}

proof fn entries_are_distinct<T: Owned>(tree: Tree<T>, folder: Id) {
  require tree.nodes.has(folder)

  ids = tree.nodes[folder].children.values()
  claim ids.all_distinct(id => id)
  claim every id in ids {
    tree.nodes.has(id)
      and id != root
      and tree.nodes[id].parent == folder
      and tree.rank(id) > tree.rank(folder)
  }
}

spec fn holds_folder<T: Owned>(nodes: Nodes<T>, id: Id) -> Bool {
  nodes.get(id) is some(node) and node.entry is :folder
}

spec fn Tree.is_subtree(self, ids: [Id], top: Id) -> Bool {
  ids.has(top)
    and (every id in ids { @nodes.has(id) and (id == top or id != root) })
    and every id, node in @nodes {
      id == top or id == root or ids.has(id) == ids.has(node.parent)
    }
}
