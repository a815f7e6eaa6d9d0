// What it means for one folder to be inside another, by way of entries or mounts.
part of tree

// Whether `inner` is an entry of `outer`, or is mounted over one, even if it's hidden.
pub spec fn Tree.directly_holds(self, outer: Id, inner: Id) -> Bool {
  @nodes.get(outer) is some(node)
    and any _, child in node.children { child == inner or @mounts.is_over(inner, child) }
}

// Whether the two are the same, or some way down from `outer` gets to `inner`.
pub spec fn Tree.encloses(self, outer: Id, inner: Id) -> Bool {
  opaque
  any way: Route { @is_way_down(way.ids, outer, inner) }
}

spec fn Tree.is_way_down(self, way: [Id], outer: Id, inner: Id) -> Bool {
  way.first() == outer
    and way.last() == inner
    and every i in 1..way.size { @directly_holds(way[i - 1], way[i]) }
}

pub spec fn Tree.is_inside(self, inner: Id, outer: Id) -> Bool {
  inner != root and @nodes.get(inner) is some(node) and @encloses(outer, node.parent)
}

// Whether this folder is within an entry, or within something that's mounted over that entry.
pub spec fn Tree.would_enclose_itself(self, id: Id, folder: Id) -> Bool {
  @encloses(id, folder) or any cover in @mounts.covers_on(id) { @encloses(cover.source, folder) }
}
