// Which paths still name their entries after a removal or a move.
part of tree

// Whether a path names the last entry on a route, by way of that route.
pub spec fn reaches<T: Owned>(tree: Tree<T>, path: [u8], route: [Id]) -> Bool {
  opaque
  every link_limit: Size {
    Position { parts: parts_of(path), keeps_last: true }.found(tree, link_limit) == route
  }
}

// Whether every path that didn't go through this entry still names what it did.
pub spec fn keeps_other_paths<T: Owned>(before: Tree<T>, after: Tree<T>, id: Id) -> Bool {
  every route: List<Id> {
    if before.is_route(route) and not route.has(id) { reaches(after, before.path_of(route), route) }
  }
}

// The same, but just for the paths that didn't fall through to a lower layer.
pub spec fn keeps_top_paths<T: Owned>(before: Tree<T>, after: Tree<T>, id: Id) -> Bool {
  every route: List<Id> {
    if before.is_top_route(route) and not route.has(id) {
      reaches(after, before.path_of(route), route)
    }
  }
}

// Whether an entry is now under this name, in the new parents at the end of the route `existing`,
// and all that was seen in the top layers inside it is still seen there, by the same names.
pub spec fn has_new_path<T: Owned>(
  before: Tree<T>,
  after: Tree<T>,
  id: Id,
  existing: [Id],
  parents: [Text],
  name: Text,
) -> Bool {
  folder = existing + before.next_ids(parents.size)
  names = before.names_of(existing) + parents + [name]
  reaches(after, spelled(names), folder + [id]) and every route: List<Id> {
    every at in 0..route.size {
      if before.is_top_route(route) and route[at] == id {
        reaches(after, spelled(names + before.names_of(route[at + 1..])), folder + route[at..])
      }
    }
  }
}
