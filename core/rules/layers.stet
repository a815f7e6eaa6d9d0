// What a folder's layers are, which folders merge, and what's read-only.
part of tree

pub spec fn Layers.all(self) -> [Id] { [@top] + @lower }

pub spec fn Tree.is_stored_in(self, layers: [Id], id: Id) -> Bool {
  id != root and @nodes.get(id) is some(node) and layers.has(node.parent)
}

// A point's sources, latest first, and then the folder itself. An ordinary mount's source is last.
spec fn stacked(covers: [Cover], folder: Id) -> [Id] {
  claim result.first() == (covers.last()?.source else folder)
  claim every id in result {
    id == folder or any cover in covers { cover.source == id }
  }

  claim result.has(folder) or any cover in covers { not cover.is_overlay }

  latest = covers.last() else return [folder]
  [latest.source] + if latest.is_overlay { stacked(covers[..covers.size - 1], folder) } else { [] }
}

spec fn Tree.own_layers(self, folder: Id) -> [Id] {
  claim if @is_folder(folder) {
    every id in result { @is_folder(id) }
  }

  stacked(@mounts.covers_on(folder), folder)
}

// Whether an ordinary mount hides this folder, and all that it would merge with.
pub spec fn Tree.is_sealed(self, folder: Id) -> Bool {
  any cover in @mounts.covers_on(folder) { not cover.is_overlay }
}

// A name finds its entry in the first layer that has it.
pub spec fn Tree.first_named(self, layers: [Id], name: Text) -> Id? {
  claim if result is some(id) { @is_stored_in(layers, id) and @nodes[id].name == name }
  claim (result is none) == every layer in layers { @child(layer, name) is none }

  first = layers.first() else return none
  @child(first, name) else @first_named(layers[1..], name)
}

// The folders of one name each add their own layers. That stops before a value or a link, and after
// an ordinary mount's source.
spec fn Tree.merged_layers(self, layers: [Id], name: Text) -> [Id] {
  claim every id in result { @is_folder(id) }

  first = layers.first() else return []
  id = @child(first, name) else return @merged_layers(layers[1..], name)
  if not @is_folder(id) { return [] }
  @own_layers(id) + if @is_sealed(id) { [] } else { @merged_layers(layers[1..], name) }
}

// The folders that those layers come from, top first.
spec fn Tree.merging_folders(self, layers: [Id], name: Text) -> [Id] {
  claim if @first_named(layers, name) is some(id) and @is_folder(id) {
    result.first() == id
  } else {
    result.is_empty()
  }

  first = layers.first() else return []
  id = @child(first, name) else return @merging_folders(layers[1..], name)
  if not @is_folder(id) { return [] }
  [id] + if @is_sealed(id) { [] } else { @merging_folders(layers[1..], name) }
}

// A layer that comes twice counts only the first time.
spec fn beneath(top: Id, ids: [Id]) -> [Id] {
  claim every id: Id { result.has(id) == (id != top and ids.has(id)) }
  claim result.all_distinct(id => id)

  last = ids.last() else return []
  above = beneath(top, ids[..ids.size - 1])
  if last == top or above.has(last) { above } else { above + [last] }
}

// Since none comes twice, there are no more layers than entries, and they fit in a list.
spec fn Tree.layers_of(self, top: Id, ids: [Id]) -> Layers {
  require every id in ids { @nodes.has(id) }

  proof pigeonhole(beneath(top, ids), id => id, @nodes.keys())

  Layers { top, lower: beneath(top, ids) }
}

// Whether these are folders, or else just one entry.
spec fn Tree.are_folders(self, layers: Layers) -> Bool {
  (layers.lower.is_empty() or @is_folder(layers.top))
    and every id in layers.lower { @is_folder(id) }
}

// The layers of an entry that's found in this folder. A value or a link is its own only layer.
pub spec fn Tree.layers_inside(self, folder: Layers, id: Id) -> Layers {
  opaque

  claim result.top == @shown_at(id) and @are_folders(result)

  if not @is_folder(id) { return Layers { top: id } }
  @layers_of(@shown_at(id), @merged_layers(folder.all(), @nodes[id].name))
}

// The layers that are seen at the end of a route.
pub spec fn Tree.layers_at(self, route: [Id]) -> Layers {
  opaque

  claim result.top == @shown_at(route.last() else root) and @are_folders(result)

  last = route.last() else return @layers_of(@shown_at(root), @own_layers(root))
  @layers_inside(@layers_at(route[..route.size - 1]), last)
}

// The entry that a name finds at the end of a route.
pub spec fn Tree.entry_at(self, route: [Id], name: Text) -> Id? {
  @first_named(@layers_at(route).all(), name)
}

// The folders that merge at the end of a route, top first.
pub spec fn Tree.merging_folders_at(self, route: [Id]) -> [Id] {
  claim if @is_route(route) and @is_folder(route.last() else root) {
    result.first() == (route.last() else root)
  }

  last = route.last() else return [root]
  node = @nodes.get(last) else return []
  @merging_folders(@layers_at(route[..route.size - 1]).all(), node.name)
}

// The first of these folders that has a mount.
pub spec fn Tree.first_mounted(self, folders: [Id]) -> Id? {
  claim (result is none) == every id in folders { @mounts.covers_on(id).is_empty() }
  claim if result is some(id) { folders.has(id) and not @mounts.covers_on(id).is_empty() }

  first = folders.first() else return none
  if @mounts.covers_on(first).is_empty() { @first_mounted(folders[1..]) } else { first }
}

// Whether each layer at the end of a route is there under its own name, and has nothing over it.
pub spec fn Tree.shows_no_mount(self, route: [Id]) -> Bool {
  every layer in @layers_at(route).all() {
    @mounts.covers_on(layer).is_empty()
      and if route.is_empty() {
        layer == root
      } else {
        @is_stored_in(@layers_at(route[..route.size - 1]).all(), layer)
          and @names_of([layer]) == @names_of(route[route.size - 1..])
      }
  }
}

// Whether this entry's own name finds it in a folder.
pub spec fn Tree.finds(self, folder: Layers, id: Id) -> Bool {
  @nodes.get(id) is some(node) and @first_named(folder.all(), node.name) == id
}

// Whether this entry on a route is found below the top layer.
pub spec fn Tree.falls_through(self, route: [Id], at: Int) -> Bool {
  0 <= at < route.size
    and @nodes.get(route[at]) is some(node)
    and node.parent != @shown_at(if at == 0 { root } else { route[at - 1] })
}

// Whether what's shown at the end of a route is read-only: the route falls through to a lower
// layer, and crosses no mount after that.
pub spec fn Tree.shows_read_only(self, route: [Id]) -> Bool {
  any at in 0..route.size {
    @falls_through(route, at)
      and every later in at..route.size { @mounts.covers_on(route[later]).is_empty() }
  }
}

// Whether this is a folder that merges with a lower one of its name.
pub spec fn Tree.merges_with_lower(self, folder: Layers, id: Id) -> Bool {
  @is_folder(id)
    and not @is_sealed(id)
    and @first_named(folder.lower, @nodes[id].name) is some(lower)
    and @is_folder(lower)
}

// Whether the last entry on a route is a layer of a folder that's higher up on it.
pub spec fn Tree.ends_in_higher_layer(self, route: [Id]) -> Bool {
  any at in 0..route.size { @layers_at(route[..at]).all().has(route[route.size - 1]) }
}
