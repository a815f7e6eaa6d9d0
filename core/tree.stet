// The entries as they're stored, by id. Nothing here follows a path.
import ./mounts { MountTable }

// An id is never used twice in one tree.
pub type Id = Size

pub const root: Id = 0

pub type Entry<T: Owned> = folder | value(T) | link(Text)

// The root is its own parent, and its name is empty.
pub data Node<T: Owned> { parent: Id, name: Text, entry: Entry<T>, children: Map<Text, Id> = Map() }

pub type Tree<T: Owned> {
  pub readonly nodes: Map<Id, Node<T>>,
  pub readonly mounts: MountTable,
  next_id: Id,
}

pub fn Tree.new() -> Tree<T> {
  var nodes = Map<Id, Node<T>>()
  nodes[root] = Node { parent: root, name: "", entry: :folder }
  Tree { nodes, mounts: MountTable.new(), next_id: root + 1 }
}

pub fn Tree.node(self, id: Id) -> read Node<T> { @nodes[id] }

pub fn Tree.is_folder(self, id: Id) -> Bool {
  @nodes.get(id) is some(node) and node.entry is :folder
}

pub fn Tree.child(self, folder: Id, name: Str) -> Id? { @node(folder).children.get(name) }

// Returns the entry that a path finds in place of this one. A source shows its own entries even if
// it has been covered in turn, so this never takes more than one hop.
pub fn Tree.shown_at(self, id: Id) -> Id { @mounts.sources_on(id).last() else id }

// Spells out the path that goes down from the root through each of these entries.
pub fn Tree.path_through(self, ids: [Id]) -> Text {
  if ids.is_empty() { return "/" }

  var path = ""
  for id in ids { path.add("/{@node(id).name}") }
  path
}

// Returns the path that an entry would have if nothing were mounted.
pub fn Tree.stored_path(self, id: Id) -> Text {
  var ids = List<Id>(), at = id
  while at != root {
    ids.push(at)
    at = @node(at).parent
  }

  ids.reverse()
  @path_through(ids)
}

// Returns every canonical path that names this entry. Mounts can give it several, or hide it.
pub fn Tree.paths_to(self, id: Id) -> List<Text> {
  // Each pending entry is paired with the rest of the path, from there down.
  var found = List<Text>(), pending: List<(Id, Text)> = [(id, "")]
  while pending.pop() is some((named, rest)) {
    if named == root {
      found.push(if rest.is_empty() { "/" } else { rest })
      continue
    }

    node = @node(named)
    for place in @places_showing(node.parent) { pending.push((place, "/{node.name}{rest}")) }
  }

  found
}

// The reverse of `shown_at`.
fn Tree.places_showing(self, folder: Id) -> List<Id> {
  var places = @mounts.points_of(folder)
  places.push_unique(folder)
  places.retain(place => @shown_at(place) == folder)
  places
}

// Returns the source and the point of some mount that has this entry as either.
pub fn Tree.mount_using(self, id: Id) -> (Id, Id)? {
  if @mounts.sources_on(id).last() is some(source) { return (source, id) }
  (id, try @mounts.points_of(id).first())
}

// Returns an entry and all that's stored below it, with each folder before its entries.
pub fn Tree.subtree(self, top: Id) -> List<Id> {
  var found: List<Id> = [top], done = 0
  while done < found.size {
    for _, child in @node(found[done]).children { found.push(child) }
    done += 1
  }

  found
}

// Returns a folder and every folder that it's inside. A source is inside the folder that holds its
// point. Covered folders and mounts count too, since an unmount can reveal them.
fn Tree.enclosing(self, folder: Id) -> Set<Id> {
  var found = Set<Id>(), pending: List<Id> = [folder]
  while pending.pop() is some(inner) {
    if not found.add(inner) { continue }
    pending.push(@node(inner).parent)
    for point in @mounts.points_of(inner) { pending.push(@node(point).parent) }
  }

  found
}

pub fn Tree.add(edit self, folder: Id, name: Str, take entry: Entry<T>) {
  require @is_folder(folder) and @child(folder, name) is none

  @nodes[folder].children[name] = @next_id
  @nodes[@next_id] = Node { parent: folder, name, entry }
  @next_id += 1
}

// Returns the value that was there.
pub fn Tree.replace_value(edit self, id: Id, take value: T) -> T {
  require @node(id).entry is :value(_)

  :value(previous) = replace(edit @nodes[id].entry, :value(value)) else panic("it holds a value")
  previous
}

// Removes one entry that has no others in it, and returns it.
pub fn Tree.remove(edit self, id: Id) -> Entry<T> {
  require id != root and @node(id).children.is_empty() and @mount_using(id) is none

  node = @nodes.swap_remove(id) else panic("the entry exists")
  @nodes[node.parent].children.swap_remove(node.name)
  node.entry
}

// Returns false, and changes nothing, if that would put a folder inside itself.
pub fn Tree.move(edit self, id: Id, folder: Id, name: Str) -> Bool {
  require @is_folder(folder) and @child(folder, name) is none

  // Whatever is mounted over the entry goes with it.
  enclosing = @enclosing(folder)
  if enclosing.has(id) or @mounts.sources_on(id).any(source => enclosing.has(source)) {
    return false
  }

  old_folder = @nodes[id].parent
  old_name = replace(edit @nodes[id].name, name)
  @nodes[id].parent = folder
  @nodes[old_folder].children.swap_remove(old_name)
  @nodes[folder].children[name] = id
  true
}

// Returns false, and changes nothing, if that would put a folder inside itself.
pub fn Tree.mount(edit self, source: Id, point: Id) -> Bool {
  require @is_folder(source) and @is_folder(point)

  if point != root and @enclosing(@node(point).parent).has(source) { return false }
  @mounts.push(point, source)
  true
}

// Undoes the point's latest mount, and returns false if it has none.
pub fn Tree.unmount(edit self, point: Id) -> Bool { @mounts.pop(point) }
