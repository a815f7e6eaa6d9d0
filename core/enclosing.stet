// Finds the folders that a folder is inside, so that no move or mount puts one inside itself.
part of tree

// Returns a folder and every folder that it's inside.
fn Tree.enclosing(self, folder: Id) -> Set<Id> {
  proved require @nodes.has(folder)
  claim result.has(folder)
  claim every id in result { @encloses(id, folder) }
  claim every id, node in @nodes {
    if result.has(id) { result.has(node.parent) }
  }

  claim every id, node in @nodes {
    every cover in @mounts.covers_on(id) {
      if result.has(cover.source) { result.has(node.parent) }
    }
  }

  proof encloses_itself(self, folder)
  proof root_encloses(self, folder)
  var found = Set<Id>(), pending: List<Id> = [folder]
  while pending.pop() is some(inner) {
    invariant every id in pending { @nodes.has(id) }
    invariant found.has(folder) or pending.has(folder)
    invariant every id, node in @nodes {
      if found.has(id) { found.has(node.parent) or pending.has(node.parent) }
    }

    invariant every id, node in @nodes {
      every cover in @mounts.covers_on(id) {
        if found.has(cover.source) { found.has(node.parent) or pending.has(node.parent) }
      }
    }

    invariant every id in found { id < @next_id }
    invariant (every id in found { @encloses(id, folder) })
      and every id in pending { @encloses(id, folder) }
    decreases (@next_id - found.size, pending.size)

    if not found.add(inner) { continue }
    proof pigeonhole_in_range(found.keys(), id => id, 0, @next_id)
    holders = @direct_holders(inner)
    prove every id in holders { @encloses(id, folder) } by {
      if id != root { holder_encloses(self, id, inner, folder) }
    }

    pending.append(holders)
  }

  found
}

// Returns an entry's parent, and the parent of each folder that it's mounted over. Covered mounts
// count too, since an unmount can reveal them.
fn Tree.direct_holders(self, inner: Id) -> List<Id> {
  proved require @nodes.has(inner)
  claim every id in result { @nodes.has(id) }
  claim every id in result { id == root or @directly_holds(id, inner) }
  claim result.has(@nodes[inner].parent)
  claim every id, node in @nodes {
    if @mounts.is_over(inner, id) { result.has(node.parent) }
  }

  var holders: List<Id> = [@node(inner).parent]
  points = @mounts.points_of(inner)
  for at, point in points {
    invariant every id, node in @nodes {
      if points[..at].has(id) { holders.has(node.parent) }
    }

    // For importers (AGENTS.md).
    prove @mounts.is_over(inner, point)
    holders.push(@node(point).parent)
  }

  holders
}
