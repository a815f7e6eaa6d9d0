// Each entry has a rank, which grows on every way down, even across a mount. That's why no folder
// is inside itself, and why a search that only goes up, or only down, ends. A rank isn't a depth,
// which is the size of a route, since mounts can show one entry at many depths.
part of tree

spec data Rank { value: Int }

spec fn outranks(ranks: [Rank], inner: Id, outer: Id) -> Bool {
  inner < ranks.size and outer < ranks.size and ranks[inner].value > ranks[outer].value
}

// Makes every entry outrank `folder` by more than `gap`, apart from those that enclose it.
spec fn raised_past(ranks: [Rank], folder: Id, enclosing: Set<Id>, gap: Size) -> [Rank] {
  drop = (ranks.get(folder)?.value else 0) + gap + 1
  range_list(0, ranks.size).map(id => Rank {
    value: ranks[id].value + if enclosing.any(other => other == id) { 0 } else { drop },
  })
}

spec fn Tree.rank(self, id: Id) -> Int {
  claim result >= 0

  @ranks.get(id)?.value else 0
}

// The least rank that an entry, or anything that's mounted over it, could have.
pub spec fn Tree.rank_floor(self, id: Id) -> Int {
  claim result >= 0

  if id != root and @nodes.get(id) is some(node) { @ranks[node.parent].value + 1 } else { 0 }
}

spec fn Tree.all_outrank(self, ids: [Id], rank: Int) -> Bool {
  every id in ids { @rank(id) > rank }
}

spec fn Tree.least_rank_among(self, top: Id, lower: [Id]) -> Int {
  claim result >= 0 and @all_outrank([top] + lower, result - 1)
  claim any id in [top] + lower { @rank(id) == result }

  last = lower.last() else return @rank(top)
  min(@least_rank_among(top, lower[..lower.size - 1]), @rank(last))
}

// The least rank of a folder's layers, which grows along every route.
pub spec fn Tree.least_rank(self, folder: Layers) -> Int {
  @least_rank_among(folder.top, folder.lower)
}

// No rank is more than this.
pub spec fn Tree.total_rank(self) -> Int { @ranks.sum(rank => rank.value) }

proof fn step_raises_floor<T: Owned>(tree: Tree<T>, outer: Id, inner: Id) {
  require tree.nodes.has(outer) and tree.nodes.has(inner) and inner != root
  require tree.nodes[inner].parent == tree.shown_at(outer)
  claim tree.rank_floor(outer) < tree.rank_floor(inner)
}

proof fn own_layers_outrank_parent<T: Owned>(tree: Tree<T>, id: Id) {
  require tree.nodes.has(id) and id != root
  claim tree.all_outrank(tree.own_layers(id), tree.rank(tree.nodes[id].parent))
  claim tree.rank(tree.shown_at(id)) > tree.rank(tree.nodes[id].parent)
}

proof fn merged_layers_outrank<T: Owned>(tree: Tree<T>, layers: [Id], name: Text, rank: Int) {
  require tree.all_outrank(layers, rank)
  claim tree.all_outrank(tree.merged_layers(layers, name), rank + 1)

  if layers.first() is some(first) {
    merged_layers_outrank(tree, layers[1..], name, rank)
    if tree.child(first, name) is some(id) { own_layers_outrank_parent(tree, id) }
  }
}

proof fn inside_outranks<T: Owned>(tree: Tree<T>, folder: Layers, id: Id, rank: Int) {
  require tree.finds(folder, id) and tree.all_outrank(folder.all(), rank)
  claim tree.all_outrank(tree.layers_inside(folder, id).all(), rank + 1)

  inside_is_merged(tree, folder, id)
  merged_layers_outrank(tree, folder.all(), tree.nodes[id].name, rank)
  own_layers_outrank_parent(tree, id)
}

pub proof fn entering_raises_rank<T: Owned>(tree: Tree<T>, folder: Layers, id: Id) {
  require tree.finds(folder, id)
  claim tree.least_rank(folder) < tree.least_rank(tree.layers_inside(folder, id))

  inside_outranks(tree, folder, id, tree.least_rank(folder) - 1)
}
