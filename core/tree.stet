// The entries as they're stored, by id. Nothing here follows a path.

// An id is never used twice in one tree.
pub type Id = Size

pub const root: Id = 0

pub type Entry<T: Owned> = folder | value(T) | link(Text)

// The root is its own parent, and its name is empty.
pub data Node<T: Owned> { parent: Id, name: Text, entry: Entry<T>, children: Map<Text, Id> = Map() }

pub type Tree<T: Owned> { pub readonly nodes: Map<Id, Node<T>>, next_id: Id }

pub fn Tree.new() -> Tree<T> {
  var nodes = Map<Id, Node<T>>()
  nodes[root] = Node { parent: root, name: "", entry: :folder }
  Tree { nodes, next_id: root + 1 }
}

pub fn Tree.node(self, id: Id) -> read Node<T> { @nodes[id] }

pub fn Tree.is_folder(self, id: Id) -> Bool {
  @nodes.get(id) is some(node) and node.entry is :folder
}

pub fn Tree.child(self, folder: Id, name: Str) -> Id? { @node(folder).children.get(name) }

// Spells out the path that goes down from the root through each of these entries.
pub fn Tree.path_through(self, ids: [Id]) -> Text {
  if ids.is_empty() { return "/" }

  var path = ""
  for id in ids { path.add("/{@node(id).name}") }
  path
}

// Returns an entry and all that's stored below it, with each folder before its entries.
pub fn Tree.subtree(self, top: Id) -> List<Id> {
  var found: List<Id> = [top], done = 0
  while done < found.size {
    for _, child in @node(found[done]).children { found.push(child) }
    done += 1
  }

  found
}

// Returns a folder and every folder that it's inside.
fn Tree.enclosing(self, folder: Id) -> Set<Id> {
  var found = Set<Id>(), at = folder
  while found.add(at) { at = @node(at).parent }
  found
}

pub fn Tree.add(edit self, folder: Id, name: Str, take entry: Entry<T>) {
  require @is_folder(folder) and @child(folder, name) is none

  @nodes[folder].children[name] = @next_id
  @nodes[@next_id] = Node { parent: folder, name, entry }
  @next_id += 1
}

// Returns the value that was there.
pub fn Tree.replace_value(edit self, id: Id, take value: T) -> T {
  require @node(id).entry is :value(_)

  :value(previous) = replace(edit @nodes[id].entry, :value(value)) else panic("it holds a value")
  previous
}

// Removes one entry that has no others in it, and returns it.
pub fn Tree.remove(edit self, id: Id) -> Entry<T> {
  require id != root and @node(id).children.is_empty()

  node = @nodes.swap_remove(id) else panic("the entry exists")
  @nodes[node.parent].children.swap_remove(node.name)
  node.entry
}

// Returns false, and changes nothing, if that would put a folder inside itself.
pub fn Tree.move(edit self, id: Id, folder: Id, name: Str) -> Bool {
  require @is_folder(folder) and @child(folder, name) is none

  if @enclosing(folder).has(id) { return false }

  old_folder = @nodes[id].parent
  old_name = replace(edit @nodes[id].name, name)
  @nodes[id].parent = folder
  @nodes[old_folder].children.swap_remove(old_name)
  @nodes[folder].children[name] = id
  true
}
