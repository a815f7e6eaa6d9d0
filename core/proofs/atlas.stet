// What an atlas knows of its tree, and why its index changes no answer.
part of tree

pub spec fn Atlas.has(self, view: View) -> Bool {
  if view is :numbered(number) { number < @folders.size } else { true }
}

pub spec fn Atlas.shows(self, view: View, layers: Layers) -> Bool {
  match view {
    :listed(listed) => listed == layers
    :numbered(number) => @folders.keys().get(number) == layers
  }
}

// Whether every view still stands for what it did.
pub spec fn Atlas.extends(self, before: Atlas) -> Bool {
  before.folders.keys().is_prefix_of(@folders.keys())
}

// Whether all that it remembers is true of this tree.
pub spec fn Atlas.is_of<T: Owned>(self, tree: Tree<T>) -> Bool {
  opaque

  claim result or not @folders.is_empty() or not @insides.is_empty()

  (every folder, index in @folders {
    tree.has_layers(folder)
      and if index is :built(by_name) { tree.is_name_index(by_name, folder) } else { true }
  })
    and every seen, inside in @insides {
      @has(seen.folder) and @shows(inside, tree.layers_inside(@layers(seen.folder), seen.id))
    }
}

// The layers that have an entry with this name.
spec fn Tree.layers_having(self, layers: [Id], name: Text) -> [Id] {
  layers.filter(layer => @child(layer, name) is not none)
}

spec fn Tree.is_name_index(self, by_name: Map<Text, Layers>, folder: Layers) -> Bool {
  opaque
  every name: Text {
    listed_for(by_name, name) == @layers_having(folder.all(), name)
  }
}

spec fn listed_for(by_name: Map<Text, Layers>, name: Text) -> [Id] {
  if by_name.get(name) is some(layers) { layers.all() } else { [] }
}

// The layers that don't have a name make no difference to what it finds.
proof fn only_layers_with_name_matter<T: Owned>(tree: Tree<T>, layers: [Id], name: Text) {
  narrowed = tree.layers_having(layers, name)
  claim tree.first_named(narrowed, name) == tree.first_named(layers, name)
  claim tree.merged_layers(narrowed, name) == tree.merged_layers(layers, name)

  if layers.first() is some(first) {
    only_layers_with_name_matter(tree, layers[1..], name)
    prove layers == [first] + layers[1..]
    filter_join([first], layers[1..], layer => tree.child(layer, name) is not none)
  }
}

proof fn same_merging_gives_same_inside<T: Owned>(
  tree: Tree<T>,
  one: Layers,
  other: Layers,
  id: Id,
) {
  require tree.finds(one, id)

  name = tree.nodes[id].name

  require tree.merged_layers(other.all(), name) == tree.merged_layers(one.all(), name)

  claim tree.layers_inside(other, id) == tree.layers_inside(one, id)
  claim tree.has_layers(tree.layers_inside(one, id))
}
