// The entries as they're stored, by id. Nothing here follows a link.
part atlas, enclosing, layers, mounting, placing, removing, stored_paths
part rules/changes, rules/enclosing, rules/kept_paths, rules/layers, rules/mounting, rules/parents
part rules/routes
part proofs/atlas, proofs/enclosing, proofs/kept_paths, proofs/layers, proofs/mounting
part proofs/placing, proofs/promises, proofs/ranks, proofs/removing, proofs/routes
part proofs/stored_paths, proofs/tree

import ./mount_table { Cover, MountTable }
import ./paths { Part, is_name, parse, parts_of, slashed, spelled, spelling_reads_back }
import ./problem { Mount, Problem }
import ./proofs/lookups
import ./rules/plain { Position, shown }

// An id is never used twice in one tree.
pub type Id = Size

pub const root: Id = 0

pub type Entry<T: Owned> = folder | value(T) | link(Text)

// The root is its own parent, and its name is empty.
pub data Node<T: Owned> { parent: Id, name: Text, entry: Entry<T>, children: Map<Text, Id> = Map() }

type Nodes<T: Owned> = Map<Id, Node<T>>

pub type Tree<T: Owned> {
  pub readonly nodes: Nodes<T>,
  pub readonly mounts: MountTable,
  next_id: Id,
  ranks: ProofOnly<List<Rank>>,  // By id.
}
  claim holds_folder(@nodes, root) and @nodes[root].parent == root
  claim @ranks.size == @next_id and every id, _ in @nodes { id < @next_id }

  // Each entry is listed in its parent, and a folder lists nothing else.
  claim every id, node in @nodes {
    holds_folder(@nodes, node.parent)
      and (id == root or @nodes[node.parent].children.get(node.name) == id)
  }

  claim every id, node in @nodes {
    every name, child in node.children {
      child != root
        and @nodes.get(child) is some(inner)
        and inner.parent == id
        and inner.name == name
    }
  }

  // A path can spell every name, and can follow every link.
  claim every id, node in @nodes { id == root or is_name(node.name) }
  claim every _, node in @nodes {
    if node.entry is :link(target) { not target.is_empty() }
  }

  // A mount never loses either of its folders.
  claim every point: Id {
    every cover in @mounts.covers_on(point) {
      holds_folder(@nodes, point) and holds_folder(@nodes, cover.source)
    }
  }

  // No folder is inside itself, since an entry and all that's mounted over it outrank its parent.
  claim every rank in @ranks { rank.value >= 0 }
  claim every id, node in @nodes { id == root or outranks(@ranks, id, node.parent) }
  claim every id, node in @nodes {
    id == root
      or every cover in @mounts.covers_on(id) { outranks(@ranks, cover.source, node.parent) }
  }

pub fn Tree.new() -> Tree<T> {
  var nodes = Nodes<T>()
  nodes[root] = Node { parent: root, name: "", entry: :folder }
  Tree {
    nodes,
    mounts: MountTable.new(),
    next_id: root + 1,
    ranks: proof_only([Rank { value: 0 }]),
  }
}

pub fn Tree.node(self, id: Id) -> read Node<T> {
  proved require @nodes.has(id)

  node_in(@nodes, id)
}

// Code uses this in place of `nodes[id]`, for importers (AGENTS.md).
fn node_in<T: Owned>(nodes: Nodes<T>, id: Id) -> edit Node<T> {
  nodes.get(id) else panic("the entry exists")
}

pub fn Tree.is_folder(self, id: Id) -> Bool {
  @nodes.get(id) is some(node) and node.entry is :folder
}

pub fn Tree.child(self, folder: Id, name: Str) -> Id? {
  (try @nodes.get(folder)).children.get(name)
}

// Returns the entry that a path finds in place of this one, which is its top layer. A source shows
// its own entries even if it has been covered in turn, so this never takes more than one hop.
pub fn Tree.shown_at(self, id: Id) -> Id { @mounts.covers_on(id).last()?.source else id }

// Returns the value that was there.
pub fn Tree.replace_value(edit self, id: Id, take value: T) -> T {
  proved require @nodes.has(id) and @node(id).entry is :value(_)
  claim @keeps_all_but(old self, id) and @adds_nothing(old self)
  claim identical((old @nodes)[id].entry, :value(result))
  claim @nodes.get(id) is some(now)
    and identical(now, Node { ..(old @nodes)[id], entry: :value(value) })

  :value(previous) =
    replace(edit node_in(edit @nodes, id).entry, :value(value)) else panic("it holds a value")
  previous
}
