// What a folder's layers are, for claims to use. None of this is built.
part of tree

pub spec fn Layers.all(self) -> [Id] { [@top] + @lower }

pub spec fn Tree.has_layers(self, folder: Layers) -> Bool {
  every layer in folder.all() { @nodes.has(layer) }
}

pub spec fn Tree.is_stored_in(self, layers: [Id], id: Id) -> Bool {
  id != root and @nodes.get(id) is some(node) and layers.has(node.parent)
}

// A point's sources, latest first, and then the folder itself. An ordinary mount's source is last.
spec fn stacked(covers: [Cover], folder: Id) -> [Id] {
  latest = covers.last() else return [folder]
  [latest.source] + if latest.is_overlay { stacked(covers[..covers.size - 1], folder) } else { [] }
}

spec fn Tree.own_layers(self, folder: Id) -> [Id] { stacked(@mounts.covers_on(folder), folder) }

// Whether an ordinary mount hides this folder, and all that it would merge with.
pub spec fn Tree.is_sealed(self, folder: Id) -> Bool {
  any cover in @mounts.covers_on(folder) { not cover.is_overlay }
}

// A name finds its entry in the first layer that has it.
pub spec fn Tree.first_named(self, layers: [Id], name: Text) -> Id? {
  first = layers.first() else return none
  @child(first, name) else @first_named(layers[1..], name)
}

// The folders of one name each add their own layers. That stops before a value or a link, and after
// an ordinary mount's source.
spec fn Tree.merged(self, layers: [Id], name: Text) -> [Id] {
  first = layers.first() else return []
  id = @child(first, name) else return @merged(layers[1..], name)
  if not @is_folder(id) { return [] }
  @own_layers(id) + if @is_sealed(id) { [] } else { @merged(layers[1..], name) }
}

// A layer that comes twice counts only the first time.
spec fn beneath(top: Id, ids: [Id]) -> [Id] {
  last = ids.last() else return []
  above = beneath(top, ids[..ids.size - 1])
  if last == top or above.has(last) { above } else { above + [last] }
}

// The layers of an entry that's found in this folder. A value or a link is its own only layer.
pub spec fn Tree.layers_inside(self, folder: Layers, id: Id) -> Layers {
  opaque
  if not @is_folder(id) { return Layers { top: id } }
  top = @shown_at(id)
  Layers { top, lower: beneath(top, @merged(folder.all(), @nodes[id].name)) }
}

// The layers that are seen at the end of a route.
pub spec fn Tree.layers_at(self, route: [Id]) -> Layers {
  opaque
  if route.last() is some(last) {
    @layers_inside(@layers_at(route[..route.size - 1]), last)
  } else {
    Layers { top: @shown_at(root), lower: beneath(@shown_at(root), @own_layers(root)) }
  }
}

// The entry that a name finds at the end of a route.
pub spec fn Tree.entry_at(self, route: [Id], name: Text) -> Id? {
  @first_named(@layers_at(route).all(), name)
}

// Whether this entry's own name finds it in a folder.
pub spec fn Tree.finds(self, folder: Layers, id: Id) -> Bool {
  @nodes.get(id) is some(node) and @first_named(folder.all(), node.name) == id
}

// Whether this entry on a route is found below the top layer.
pub spec fn Tree.falls_through(self, route: [Id], at: Int) -> Bool {
  0 <= at < route.size
    and @nodes.get(route[at]) is some(node)
    and node.parent != @shown_at(if at == 0 { root } else { route[at - 1] })
}

// Whether what's shown at the end of a route is read-only: the route falls through to a lower
// layer, and crosses no mount after that.
pub spec fn Tree.shows_read_only(self, route: [Id]) -> Bool {
  any at in 0..route.size {
    @falls_through(route, at)
      and every later in at..route.size { @mounts.covers_on(route[later]).is_empty() }
  }
}

// Whether this is a folder that merges with a lower one of its name.
pub spec fn Tree.is_merged(self, folder: Layers, id: Id) -> Bool {
  @is_folder(id)
    and not @is_sealed(id)
    and @first_named(folder.lower, @nodes[id].name) is some(lower)
    and @is_folder(lower)
}

// Whether the last entry on a route is a layer of a folder that's higher up on it.
pub spec fn Tree.ends_in_higher_layer(self, route: [Id]) -> Bool {
  any at in 0..route.size { @layers_at(route[..at]).all().has(route[route.size - 1]) }
}
