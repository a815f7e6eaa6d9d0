// Spells out an entry's path, and finds an entry by its stored path.
part of tree

// Spells out the path that goes down from the root through each of these entries.
pub fn Tree.path_through(self, ids: [Id]) -> Text {
  proved require every id in ids { @nodes.has(id) }
  claim result == @path_of(ids)

  if ids.is_empty() { return "/" }

  var path = ""
  for at, id in ids {
    invariant path == slashed(@names_of(ids[..at]))

    prove @names_of(ids[..at + 1]) == @names_of(ids[..at]) + [@nodes[id].name]
    path.add("/{@node(id).name}")
  }

  path
}

// Returns the path that an entry would have if nothing were mounted.
pub fn Tree.stored_path(self, id: Id) -> Text {
  proved require @nodes.has(id)
  claim @is_stored_at(id, result)

  var ids = List<Id>(), at = id
  while at != root {
    invariant @stored_route(id) == @stored_route(at) + ids.reversed()
    decreases @ranks[at].value

    ids.push(at)
    at = @node(at).parent
  }

  ids.reverse()
  @path_through(ids)
}

// Returns the entry that has this stored path, if it's spelled just as `stored_path` spells it.
fn Tree.stored_at(self, path: Str) -> Id? {
  claim if result is some(id) { @is_stored_at(id, path) }
  claim every id: Id {
    if @is_stored_at(id, path) { result == id }
  }

  prove every id: Id {
    if @is_stored_at(id, path) { @leads_down(parts_of(path), @stored_route(id), id) }
  } by {
    stored_path_reads_back(self, id)
  }

  parts = parse(path) catch _ { return none }
  var id = root
  for at, part in parts {
    invariant @nodes.has(id)
    invariant every goal: Id {
      if @is_stored_at(goal, path) {
        id == if at < 2 { root } else { @stored_route(goal)[at - 2] }
      }
    }

    if part is :name(name) { id = try @child(id, name) }
  }

  if @stored_path(id) == path { id } else { none }
}
