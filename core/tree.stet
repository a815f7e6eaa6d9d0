// The entries as they're stored, by id. Nothing here follows a link.
part atlas, enclosing, layers, merging, mounting, removing, stored_paths
part rules/changes, rules/enclosing, rules/mounting, rules/routes
part proofs/enclosing, proofs/layers, proofs/mounting, proofs/promises, proofs/routes
part proofs/stored_paths, proofs/tree

import ./laws
import ./mount_table { Cover, MountTable }
import ./paths { Part, is_name, parse, parts_of, slashed, spelled, spelling_reads_back }
import ./problem { Mount, Problem }

// An id is never used twice in one tree.
pub type Id = Size

pub const root: Id = 0

pub type Entry<T: Owned> = folder | value(T) | link(Text)

// The root is its own parent, and its name is empty.
pub data Node<T: Owned> { parent: Id, name: Text, entry: Entry<T>, children: Map<Text, Id> = Map() }

type Nodes<T: Owned> = Map<Id, Node<T>>

// Only proofs use this. It needn't be the real depth, but it grows on every way down.
spec data Depth { value: Int }

pub type Tree<T: Owned> {
  pub readonly nodes: Nodes<T>,
  pub readonly mounts: MountTable,
  next_id: Id,
  depths: ProofOnly<List<Depth>>,  // By id.
}
  claim holds_folder(@nodes, root) and @nodes[root].parent == root
  claim @depths.size == @next_id and every id, _ in @nodes { id < @next_id }

  // Each entry is listed in its parent, and a folder lists nothing else.
  claim every id, node in @nodes {
    holds_folder(@nodes, node.parent)
      and (id == root or @nodes[node.parent].children.get(node.name) == id)
  }

  claim every id, node in @nodes {
    every name, child in node.children {
      child != root
        and @nodes.get(child) is some(inner)
        and inner.parent == id
        and inner.name == name
    }
  }

  // A path can spell every name, and can follow every link.
  claim every id, node in @nodes { id == root or is_name(node.name) }
  claim every _, node in @nodes {
    if node.entry is :link(target) { not target.is_empty() }
  }

  // A mount never loses either of its folders.
  claim every point: Id {
    every cover in @mounts.covers_on(point) {
      holds_folder(@nodes, point) and holds_folder(@nodes, cover.source)
    }
  }

  // No folder is inside itself, since an entry and all that's mounted over it are deeper than the
  // entry's parent.
  claim every depth in @depths { depth.value >= 0 }
  claim every id, node in @nodes { id == root or is_deeper(@depths, id, node.parent) }
  claim every id, node in @nodes {
    id == root
      or every cover in @mounts.covers_on(id) { is_deeper(@depths, cover.source, node.parent) }
  }

spec fn is_deeper(depths: [Depth], inner: Id, outer: Id) -> Bool {
  inner < depths.size and outer < depths.size and depths[inner].value > depths[outer].value
}

// Makes every entry deeper than `folder` by more than `gap`, apart from those that enclose it.
spec fn sunk_below(depths: [Depth], folder: Id, enclosing: Set<Id>, gap: Size) -> [Depth] {
  drop = (depths.get(folder)?.value else 0) + gap + 1
  range_list(0, depths.size).map(id => Depth {
    value: depths[id].value + if enclosing.any(other => other == id) { 0 } else { drop },
  })
}

pub fn Tree.new() -> Tree<T> {
  var nodes = Nodes<T>()
  nodes[root] = Node { parent: root, name: "", entry: :folder }
  Tree {
    nodes,
    mounts: MountTable.new(),
    next_id: root + 1,
    depths: proof_only([Depth { value: 0 }]),
  }
}

pub fn Tree.node(self, id: Id) -> read Node<T> {
  proved require @nodes.has(id)

  node_in(@nodes, id)
}

// Code uses this in place of `nodes[id]`. An importer's release checks generic code again without
// the claims that show the entry exists, and would refuse the plain index.
fn node_in<T: Owned>(nodes: Nodes<T>, id: Id) -> edit Node<T> {
  nodes.get(id) else panic("the entry exists")
}

pub fn Tree.is_folder(self, id: Id) -> Bool {
  @nodes.get(id) is some(node) and node.entry is :folder
}

pub fn Tree.child(self, folder: Id, name: Str) -> Id? {
  (try @nodes.get(folder)).children.get(name)
}

// Returns the entry that a path finds in place of this one, which is its top layer. A source shows
// its own entries even if it has been covered in turn, so this never takes more than one hop.
pub fn Tree.shown_at(self, id: Id) -> Id { @mounts.covers_on(id).last()?.source else id }

pub fn Tree.add(edit self, folder: Id, name: Str, take entry: Entry<T>) {
  proved require @is_folder(folder) and @child(folder, name) is none and is_name(name)
  proved require if entry is :link(target) { not target.is_empty() }
  claim @child(folder, name) is some(id)
    and not (old @nodes).has(id)
    and identical(@nodes[id].entry, old entry)
    and every other, _ in @nodes { other == id or (old @nodes).has(other) }
  claim every id, _ in old @nodes { @keeps(old self, id) }
  claim @child(folder, name) == old @next_id and @next_id == old @next_id + 1
  claim @nodes[old @next_id].children.is_empty()
  claim @depths == old @depths + [Depth { value: (old @depths)[folder].value + 1 }]

  node_in(edit @nodes, folder).children[name] = @next_id
  @nodes[@next_id] = Node { parent: folder, name, entry }
  @next_id = Id.of(@next_id + 1) else ids_ran_out()
  @depths = proof_only(@depths + [Depth { value: @depths[folder].value + 1 }])
}

// Adds a folder for each name, each inside the one before. Returns the innermost, which is `folder`
// itself if there are no names.
pub fn Tree.add_parents(edit self, folder: Id, names: [Text]) -> Id {
  proved require @is_folder(folder) and every name in names { is_name(name) }
  proved require if names.first() is some(first) { @child(folder, first) is none }
  claim result == (old self).innermost(folder, names.size) and @is_folder(result)
  claim @has_parents(old self, folder, names) and @adds_only(old self, names.size)
  claim every id, _ in old @nodes { @keeps(old self, id) }
  claim if names.is_empty() {
    identical(self, old self)
  } else {
    @nodes[result].children.is_empty()
  }

  claim (old @depths).is_prefix_of(@depths) and @depth(result) == @depth(folder) + names.size

  var inner = folder
  for at, name in names {
    invariant @next_id == old @next_id + at
    invariant inner == (old self).innermost(folder, at) and @is_folder(inner)
    invariant @has_parents(old self, folder, names[..at]) and @adds_only(old self, at)
    invariant every id, _ in old @nodes { @keeps(old self, id) }
    invariant if at == 0 { identical(self, old self) } else { @nodes[inner].children.is_empty() }
    invariant (old @depths).is_prefix_of(@depths) and @depth(inner) == @depth(folder) + at

    id = @next_id
    @add(inner, name, :folder)
    inner = id
  }

  inner
}

// Whether these parents can be added to a folder, and this name to the innermost.
pub spec fn Tree.has_room(self, folder: Id, parents: [Text], name: Text) -> Bool {
  @is_folder(folder)
    and @child(folder, parents.first() else name) is none
    and is_name(name)
    and every parent in parents { is_name(parent) }
}

// The ids of the next entries that are added.
pub spec fn Tree.next_ids(self, count: Int) -> [Id] {
  range_list(0, count).map(i => @innermost(root, i + 1))
}

// Whether this id goes to one of the next `count` entries that are added.
pub spec fn Tree.is_next(self, id: Int, count: Int) -> Bool { @next_id <= id < @next_id + count }

// The last of the next `count` folders that are added, or with none, the one that they'd go in.
pub spec fn Tree.innermost(self, folder: Id, count: Int) -> Id {
  if count == 0 { folder } else { Id.of(@next_id + count - 1) else root }
}

// Whether the first entries added since `before` are folders with these names, each inside the one
// before, from `folder` down.
pub spec fn Tree.has_parents(self, before: Tree<T>, folder: Id, names: [Text]) -> Bool {
  every i, name in names {
    Id.of(before.next_id + i) is some(id)
      and @nodes.get(id) is some(node)
      and node.entry is :folder
      and node.name == name
      and node.parent == before.innermost(folder, i)
  }
}

pub fn ids_ran_out() -> never { panic("fewer than 2^56 entries are ever created") }

// Returns the value that was there.
pub fn Tree.replace_value(edit self, id: Id, take value: T) -> T {
  proved require @nodes.has(id) and @node(id).entry is :value(_)
  claim @keeps_all_but(old self, id) and @adds_nothing(old self)
  claim identical((old @nodes)[id].entry, :value(result))
  claim @nodes.get(id) is some(now)
    and identical(now, Node { ..(old @nodes)[id], entry: :value(value) })

  :value(previous) =
    replace(edit node_in(edit @nodes, id).entry, :value(value)) else panic("it holds a value")
  previous
}

// Whether any entries added since `before` are among the first `count` that it would add.
pub spec fn Tree.adds_only(self, before: Tree<T>, count: Int) -> Bool {
  every id, _ in @nodes { before.nodes.has(id) or before.is_next(id, count) }
}

// Adds `parents` to `folder`, and moves the entry into the innermost. Returns false, and changes
// nothing, if that would put a folder inside itself.
pub fn Tree.move(edit self, id: Id, folder: Id, parents: [Text], name: Str) -> Bool {
  proved require @nodes.has(id) and id != root
  proved require @has_room(folder, parents, name)
  claim if not result { identical(self, old self) }
  claim result or (old self).would_enclose_itself(id, folder)
  claim if result { @has_parents(old self, folder, parents) }
  claim if result {
    @child((old self).innermost(folder, parents.size), name) == id
  }

  claim @nodes.has(id) and identical(@nodes[id].entry, (old @nodes)[id].entry)
  claim @keeps_all_but(old self, id) and @adds_only(old self, parents.size)

  // Whatever is mounted over the entry goes with it.
  enclosing = @enclosing(folder)
  if enclosing.has(id) or @mounts.covers_on(id).any(cover => enclosing.has(cover.source)) {
    return false
  }

  @depths = proof_only(sunk_below(@depths, folder, enclosing, parents.size))
  new_folder = @add_parents(folder, parents)
  @relist(id, new_folder, name)
  true
}

// Takes an entry out of its folder, and lists it in this one. As a part of `move`, this is too long
// a proof for some importers' types.
fn Tree.relist(edit self, id: Id, folder: Id, name: Str) {
  proved require @nodes.has(id) and id != root
  proved require @is_folder(folder) and @child(folder, name) is none and is_name(name)
  proved require is_deeper(@depths, id, folder)
  proved require every cover in @mounts.covers_on(id) { is_deeper(@depths, cover.source, folder) }
  claim @child(folder, name) == id
  claim @nodes.has(id) and identical(@nodes[id].entry, (old @nodes)[id].entry)
  claim @keeps_all_but(old self, id) and @adds_nothing(old self)

  old_folder = replace(edit node_in(edit @nodes, id).parent, folder)
  old_name = replace(edit node_in(edit @nodes, id).name, name)
  node_in(edit @nodes, old_folder).children.swap_remove(old_name)
  node_in(edit @nodes, folder).children[name] = id
}
