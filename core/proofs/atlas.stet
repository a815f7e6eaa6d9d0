// What an atlas knows of its tree, and why its index changes no answer.
part of tree

pub spec fn Atlas.has(self, view: View) -> Bool {
  if view is :numbered(number) { number < @folders.size } else { true }
}

pub spec fn Atlas.shows(self, view: View, layers: Layers) -> Bool {
  match view {
    :listed(listed) => listed == layers
    :numbered(number) => @folders.keys().get(number) == layers
  }
}

// Whether every view still stands for what it did.
pub spec fn Atlas.extends(self, before: Atlas) -> Bool {
  before.folders.keys().is_prefix_of(@folders.keys())
}

// Whether all that it remembers is true of this tree.
pub spec fn Atlas.is_of<T: Owned>(self, tree: Tree<T>) -> Bool {
  opaque

  claim result or not @folders.is_empty() or not @insides.is_empty()

  (every folder, index in @folders {
    tree.has_layers(folder)
      and if index is :built(holders) { tree.are_holders(holders, folder) } else { true }
  })
    and every seen, inside in @insides {
      @has(seen.folder) and @shows(inside, tree.layers_inside(@layers(seen.folder), seen.id))
    }
}

// The layers that have an entry with this name.
spec fn Tree.holding(self, layers: [Id], name: Text) -> [Id] {
  layers.filter(layer => @child(layer, name) is not none)
}

spec fn Tree.are_holders(self, holders: Map<Text, Layers>, folder: Layers) -> Bool {
  opaque
  every name: Text { listed_for(holders, name) == @holding(folder.all(), name) }
}

spec fn listed_for(holders: Map<Text, Layers>, name: Text) -> [Id] {
  if holders.get(name) is some(layers) { layers.all() } else { [] }
}

// The layers that don't have a name make no difference to what it finds.
proof fn only_holders_matter<T: Owned>(tree: Tree<T>, layers: [Id], name: Text) {
  holders = tree.holding(layers, name)
  claim tree.first_named(holders, name) == tree.first_named(layers, name)
  claim tree.merged(holders, name) == tree.merged(layers, name)

  if layers.first() is some(first) {
    only_holders_matter(tree, layers[1..], name)
    prove layers == [first] + layers[1..]
    filter_join([first], layers[1..], layer => tree.child(layer, name) is not none)
  }
}

proof fn same_merging_gives_same_inside<T: Owned>(
  tree: Tree<T>,
  one: Layers,
  other: Layers,
  id: Id,
) {
  require tree.finds(one, id)

  name = tree.nodes[id].name

  require tree.merged(other.all(), name) == tree.merged(one.all(), name)

  claim tree.layers_inside(other, id) == tree.layers_inside(one, id)
  claim tree.has_layers(tree.layers_inside(one, id))
}
