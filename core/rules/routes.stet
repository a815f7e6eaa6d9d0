// What a route to an entry is, and how it gives a canonical path or a stored path.
part of tree

pub spec fn Tree.is_link(self, id: Id) -> Bool {
  @nodes.get(id) is some(node) and node.entry is :link(_)
}

// Whether these entries are a way down from the root, so that each one's name finds it. Where the
// way crosses a mount it has the point, and where folders merge it has the first.
pub spec fn Tree.is_route(self, route: [Id]) -> Bool {
  opaque

  claim if result {
    every id in route {
      id != root and @nodes.get(id) is some(node) and is_name(node.name)
    }
  }

  last = route.last() else return true
  above = route[..route.size - 1]
  @is_route(above) and @finds(@layers_at(above), last)
}

// Whether this is a route that stays in the top layers, as every route does without overlays.
pub spec fn Tree.is_top_route(self, route: [Id]) -> Bool {
  every i, id in route {
    @nodes.get(id) is some(node)
      and @child(@shown_at(if i == 0 { root } else { route[i - 1] }), node.name) == id
  }
}

pub spec fn Tree.names_of(self, ids: [Id]) -> [Text] {
  ids.map(id => if @nodes.get(id) is some(node) { node.name } else { "" })
}

pub spec fn Tree.path_of(self, route: [Id]) -> [u8] { spelled(@names_of(route)) }

pub spec data Route { ids: List<Id> }

// Whether this is a canonical path that names the entry.
pub spec fn Tree.is_path_to(self, id: Id, path: [u8]) -> Bool {
  opaque
  any route: Route {
    @is_route(route.ids) and (route.ids.last() else root) == id and path == @path_of(route.ids)
  }
}

// The way down from the root to an entry, by the folders that it's stored in.
spec fn Tree.stored_route(self, id: Id) -> [Id] {
  opaque

  decreases @rank_floor(id)

  if id != root and @nodes.get(id) is some(node) { @stored_route(node.parent) + [id] } else { [] }
}

pub spec fn Tree.is_stored_at(self, id: Id, path: [u8]) -> Bool {
  @nodes.has(id) and path == @path_of(@stored_route(id))
}
