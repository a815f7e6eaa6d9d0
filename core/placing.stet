// Puts an entry in a folder, by adding it or by moving it, and makes any parents that it needs.
part of tree

pub fn Tree.add(edit self, folder: Id, name: Str, take entry: Entry<T>) {
  proved require @is_folder(folder) and @child(folder, name) is none and is_name(name)
  proved require if entry is :link(target) { not target.is_empty() }
  claim @child(folder, name) is some(id)
    and not (old @nodes).has(id)
    and identical(@nodes[id].entry, old entry)
    and every other, _ in @nodes { other == id or (old @nodes).has(other) }
  claim every id, _ in old @nodes { @keeps(old self, id) }
  claim @child(folder, name) == old @next_id and @next_id == old @next_id + 1
  claim @nodes[old @next_id].children.is_empty()
  claim @ranks == old @ranks + [Rank { value: (old @ranks)[folder].value + 1 }]

  node_in(edit @nodes, folder).children[name] = @next_id
  @nodes[@next_id] = Node { parent: folder, name, entry }
  @next_id = Id.of(@next_id + 1) else ids_ran_out()
  @ranks = proof_only(@ranks + [Rank { value: @ranks[folder].value + 1 }])
}

pub fn ids_ran_out() -> never { panic("fewer than 2^56 entries are ever created") }

// Adds a folder for each name, each inside the one before. Returns the innermost, which is `folder`
// itself if there are no names.
pub fn Tree.add_parents(edit self, folder: Id, names: [Text]) -> Id {
  proved require @is_folder(folder) and every name in names { is_name(name) }
  proved require if names.first() is some(first) { @child(folder, first) is none }
  claim result == (old self).innermost(folder, names.size) and @is_folder(result)
  claim @has_parents(old self, folder, names) and @adds_only(old self, names.size)
  claim every id, _ in old @nodes { @keeps(old self, id) }
  claim if names.is_empty() {
    identical(self, old self)
  } else {
    @nodes[result].children.is_empty()
  }

  claim (old @ranks).is_prefix_of(@ranks) and @rank(result) == @rank(folder) + names.size

  var inner = folder
  for at, name in names {
    invariant @next_id == old @next_id + at
    invariant inner == (old self).innermost(folder, at) and @is_folder(inner)
    invariant @has_parents(old self, folder, names[..at]) and @adds_only(old self, at)
    invariant every id, _ in old @nodes { @keeps(old self, id) }
    invariant if at == 0 { identical(self, old self) } else { @nodes[inner].children.is_empty() }
    invariant (old @ranks).is_prefix_of(@ranks) and @rank(inner) == @rank(folder) + at

    id = @next_id
    @add(inner, name, :folder)
    inner = id
  }

  inner
}

// Adds `parents` to `folder`, and moves the entry into the innermost. Returns false, and changes
// nothing, if that would put a folder inside itself.
pub fn Tree.move(edit self, id: Id, folder: Id, parents: [Text], name: Str) -> Bool {
  proved require @nodes.has(id) and id != root
  proved require @has_room(folder, parents, name)
  claim if not result { identical(self, old self) }
  claim result or (old self).would_enclose_itself(id, folder)
  claim if result { @has_parents(old self, folder, parents) }
  claim if result {
    @child((old self).innermost(folder, parents.size), name) == id
  }

  claim @nodes.has(id) and identical(@nodes[id].entry, (old @nodes)[id].entry)
  claim @keeps_all_but(old self, id) and @adds_only(old self, parents.size)

  // Whatever is mounted over the entry goes with it.
  enclosing = @enclosing(folder)
  if enclosing.has(id) or @mounts.covers_on(id).any(cover => enclosing.has(cover.source)) {
    return false
  }

  @ranks = proof_only(raised_past(@ranks, folder, enclosing, parents.size))
  new_folder = @add_parents(folder, parents)
  @relist(id, new_folder, name)
  true
}

// Takes an entry out of its folder, and lists it in this one. It's kept apart from `move` for
// importers (AGENTS.md).
fn Tree.relist(edit self, id: Id, folder: Id, name: Str) {
  proved require @nodes.has(id) and id != root
  proved require @is_folder(folder) and @child(folder, name) is none and is_name(name)
  proved require outranks(@ranks, id, folder)
  proved require every cover in @mounts.covers_on(id) { outranks(@ranks, cover.source, folder) }
  claim @child(folder, name) == id
  claim @nodes.has(id) and identical(@nodes[id].entry, (old @nodes)[id].entry)
  claim @keeps_all_but(old self, id) and @adds_nothing(old self)

  old_folder = replace(edit node_in(edit @nodes, id).parent, folder)
  old_name = replace(edit node_in(edit @nodes, id).name, name)
  node_in(edit @nodes, old_folder).children.swap_remove(old_name)
  node_in(edit @nodes, folder).children[name] = id
}
