// Removes an entry from a tree, with all that's stored below it.
part of tree

// Removes an entry with all that's stored below it, and returns the entry.
pub fn Tree.remove(edit self, top: Id) -> Entry<T> fails Problem {
  proved require @nodes.has(top) and top != root
  claim @adds_nothing(old self)
  claim if fails { identical(self, old self) }
  claim if fails :in_use(mount) { (old self).has_mount(mount) }
  claim if succeeds {
    not @nodes.has(top) and identical(result, (old @nodes)[top].entry)
  }

  // An entry only goes if it's the one that was named, or its folder goes.
  claim every id, node in old @nodes {
    if @nodes.has(id) { @keeps(old self, id) } else { id == top or not @nodes.has(node.parent) }
  }

  claim if (old @nodes)[top].children.is_empty() or not (old self).is_folder(top) {
    @keeps_all_but(old self, top)
  }

  claim if not (old self).is_folder(top)
      or ((old @nodes)[top].children.is_empty() and (old self).is_unused(top)) {
    succeeds
  }

  proof only_folders_have_entries(self, top)
  doomed = @subtree(top)
  for at, id in doomed {
    invariant every checked in doomed[..at] { @is_unused(checked) }

    @check_not_in_use(id)
  }

  @delete(top, doomed)
}

// Like `remove`, but it first undoes the mounts that need any of those entries, and returns them.
pub fn Tree.unload(edit self, top: Id) -> List<Mount> {
  proved require @nodes.has(top) and top != root
  claim @adds_nothing(old self) and @has_removed(old self, top)
  claim @keeps_other_mounts(old self)

  doomed = @subtree(top)
  var undone = List<Mount>()
  for (cover, point) in @mounts.release(doomed) { undone.push(@describe_mount(cover, point)) }
  _ = @delete(top, doomed)
  undone
}

// Returns an entry and all that's stored below it. It follows no link, and crosses no mount.
fn Tree.subtree(self, top: Id) -> List<Id> {
  proved require @nodes.has(top)
  claim @is_subtree(result, top)
  claim if @nodes[top].children.is_empty() { result == [top] }

  var found: List<Id> = [top], done = 0
  while done < found.size {
    invariant found.has(top) and done <= found.size
    invariant every id in found {
      @nodes.get(id) is some(node) and (id == top or (id != root and found.has(node.parent)))
    }

    invariant every id, node in @nodes {
      if id != root and found[..done].has(node.parent) { found.has(id) }
    }

    invariant if @nodes[top].children.is_empty() { found == [top] }

    // Nothing is found twice, so there are only so many passes.
    invariant found.all_distinct(id => id)
    invariant every id in found {
      id == top or (@rank_floor(id) > @rank_floor(top) and found[..done].has(@nodes[id].parent))
    }

    decreases @next_id - done

    proof pigeonhole_in_range(found, id => id, 0, @next_id)
    proof entries_are_distinct(self, found[done])
    found.append(@node(found[done]).children.values())
    done += 1
  }

  found
}

fn Tree.delete(edit self, top: Id, doomed: [Id]) -> Entry<T> {
  proved require top != root and @is_subtree(doomed, top)
  proved require every id in doomed { @is_unused(id) }
  claim identical(result, (old @nodes)[top].entry)
  claim every id: Id {
    @nodes.has(id) == ((old @nodes).has(id) and not doomed.has(id))
  }

  claim every id, _ in @nodes { @keeps(old self, id) }

  spec was = @nodes
  entry = delete_subtree(edit @nodes, top, doomed)

  // For importers (AGENTS.md).
  proof {
    prove every id, node in was { id == top or @nodes.has(id) == @nodes.has(node.parent) }
    prove every _, node in @nodes { holds_folder(@nodes, node.parent) }
    prove every id, node in @nodes {
      id == root or @nodes[node.parent].children.get(node.name) == id
    }

    prove every id, node in @nodes {
      every name, child in node.children { was[id].children.get(name) == child and child != top }
    }

    prove every id, node in @nodes {
      every name, child in node.children {
        was.get(child) is some(inner) and inner.parent == id and inner.name == name
      }
    }

    prove every _, node in @nodes {
      every _, child in node.children { @nodes.has(child) }
    }
  }

  entry
}

fn delete_subtree<T: Owned>(edit nodes: Nodes<T>, top: Id, doomed: [Id]) -> Entry<T> {
  proved require doomed.has(top)
    and nodes.get(top) is some(node)
    and node.parent != top
    and nodes.has(node.parent)
  spec was = old nodes
  spec folder = was[top].parent

  claim identical(result, was[top].entry)
  claim every id: Id { nodes.has(id) == (was.has(id) and not doomed.has(id)) }
  claim every id, node in nodes {
    node.parent == was[id].parent
      and node.name == was[id].name
      and identical(node.entry, was[id].entry)
  }

  claim every id, node in nodes {
    every name: Text {
      node.children.get(name)
        == if id == folder and name == was[top].name { none } else { was[id].children.get(name) }
    }
  }

  removed = nodes.swap_remove(top) else panic("the entry exists")
  node_in(edit nodes, removed.parent).children.swap_remove(removed.name)
  spec unlisted = nodes
  for at, id in doomed {
    invariant every other: Id {
      if doomed[..at].has(other) {
        not nodes.has(other)
      } else {
        identical(nodes.get(other), unlisted.get(other))
      }
    }

    _ = nodes.swap_remove(id)
  }

  removed.entry
}
