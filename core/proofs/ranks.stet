// The numbers that show that no way down comes back to where it started.
part of tree

// Only proofs use this. It needn't be the real depth, but it grows on every way down.
spec data Depth { value: Int }

spec fn is_deeper(depths: [Depth], inner: Id, outer: Id) -> Bool {
  inner < depths.size and outer < depths.size and depths[inner].value > depths[outer].value
}

// Makes every entry deeper than `folder` by more than `gap`, apart from those that enclose it.
spec fn sunk_below(depths: [Depth], folder: Id, enclosing: Set<Id>, gap: Size) -> [Depth] {
  drop = (depths.get(folder)?.value else 0) + gap + 1
  range_list(0, depths.size).map(id => Depth {
    value: depths[id].value + if enclosing.any(other => other == id) { 0 } else { drop },
  })
}

spec fn Tree.depth(self, id: Id) -> Int {
  claim result >= 0

  @depths.get(id)?.value else 0
}

// This grows along every way down, since an entry and its mounts are deeper than its parent.
pub spec fn Tree.rank(self, id: Id) -> Int {
  claim result >= 0

  if id != root and @nodes.get(id) is some(node) { @depths[node.parent].value + 1 } else { 0 }
}

spec fn Tree.are_deeper(self, ids: [Id], depth: Int) -> Bool {
  every id in ids { @depth(id) > depth }
}

// The depth of the shallowest of these layers.
spec fn Tree.least_depth(self, top: Id, lower: [Id]) -> Int {
  claim result >= 0 and @are_deeper([top] + lower, result - 1)
  claim any id in [top] + lower { @depth(id) == result }

  last = lower.last() else return @depth(top)
  min(@least_depth(top, lower[..lower.size - 1]), @depth(last))
}

// This grows along every trail.
pub spec fn Tree.level(self, folder: Layers) -> Int { @least_depth(folder.top, folder.lower) }

// No folder's level is more than this.
pub spec fn Tree.total_depth(self) -> Int { @depths.sum(depth => depth.value) }

proof fn shown_is_deeper<T: Owned>(tree: Tree<T>, outer: Id, inner: Id) {
  require tree.nodes.has(outer) and tree.nodes.has(inner) and inner != root
  require tree.nodes[inner].parent == tree.shown_at(outer)
  claim tree.rank(outer) < tree.rank(inner)
}

proof fn own_layers_are_deeper<T: Owned>(tree: Tree<T>, id: Id) {
  require tree.nodes.has(id) and id != root
  claim tree.are_deeper(tree.own_layers(id), tree.depth(tree.nodes[id].parent))
  claim tree.depth(tree.shown_at(id)) > tree.depth(tree.nodes[id].parent)
}

proof fn merged_are_deeper<T: Owned>(tree: Tree<T>, layers: [Id], name: Text, depth: Int) {
  require tree.are_deeper(layers, depth)
  claim tree.are_deeper(tree.merged_layers(layers, name), depth + 1)

  if layers.first() is some(first) {
    merged_are_deeper(tree, layers[1..], name, depth)
    if tree.child(first, name) is some(id) { own_layers_are_deeper(tree, id) }
  }
}

proof fn inside_is_deeper_than<T: Owned>(tree: Tree<T>, folder: Layers, id: Id, depth: Int) {
  require tree.finds(folder, id) and tree.are_deeper(folder.all(), depth)
  claim tree.are_deeper(tree.layers_inside(folder, id).all(), depth + 1)

  inside_is_merged(tree, folder, id)
  merged_are_deeper(tree, folder.all(), tree.nodes[id].name, depth)
  own_layers_are_deeper(tree, id)
}

pub proof fn inside_is_deeper<T: Owned>(tree: Tree<T>, folder: Layers, id: Id) {
  require tree.finds(folder, id)
  claim tree.level(folder) < tree.level(tree.layers_inside(folder, id))

  inside_is_deeper_than(tree, folder, id, tree.level(folder) - 1)
}
