// Remembers how folders merge and which layers have a name, for a job that makes many lookups in a
// tree that doesn't change.
part of tree

// A folder as it's seen. An atlas can stand a number in for its layers, however many they are.
pub type View = listed(Layers) | numbered(Size)

// An entry, as it's found in a folder. What's seen inside it depends on both.
pub data Sighting { folder: View, id: Id }

// Which of a folder's layers have each name. It's only built once the searches that it would have
// saved have cost as much, since most folders are seldom searched. The count of those searches
// comes from a sum of sizes, which the prover can't show to fit in an Int, so it's an i128.
type Index = due_after(i128) | built(Box<Map<Text, Layers>>)

// Counting its memory, indexing an entry costs about as much as searching this many layers.
const entry_cost = 32

pub type Atlas {
  // A single lookup has no use for this, so its atlas stays empty.
  remembers: Bool,

  // Folders with several layers, each numbered by its position.
  folders: Map<Layers, Index> = Map(),

  // What's seen inside a folder, where that or the folder it's found in has several layers.
  insides: Map<Sighting, View> = Map(),
}

pub fn Atlas.new(remembers: Bool) -> Atlas { Atlas { remembers } }

pub fn Atlas.layers(self, view: View) -> read Layers {
  proved require @has(view)
  claim @shows(view, result)

  match view {
    :listed(layers) => layers
    :numbered(number) => @folders.key_at(@checked_number(number))
  }
}

// A bounds check for importers (AGENTS.md).
fn Atlas.checked_number(self, number: Size) -> Size {
  proved require number < @folders.size

  if number < @folders.size { number } else { panic("it has numbered the folder") }
}

pub fn Atlas.view_of<T: Owned>(edit self, tree: Tree<T>, take folder: Layers) -> View {
  proved require @is_of(tree) and tree.has_layers(folder)
  claim @is_of(tree) and @extends(old self) and @shows(result, folder)

  if not @remembers or folder.lower.is_empty() { return :listed(folder) }
  if @folders.position(folder) is some(number) { return :numbered(number) }

  var entries = i128(tree.node(folder.top).children.size)
  for layer in folder.lower { entries += tree.node(layer).children.size }
  number = @folders.size
  @folders.put(folder, :due_after(entries * entry_cost / folder.lower.size))
  :numbered(number)
}

// Like `Tree.find`.
pub fn Atlas.find<T: Owned>(edit self, tree: Tree<T>, folder: View, name: Str) -> Id? {
  proved require @is_of(tree) and @has(folder)
  claim @is_of(tree) and @extends(old self)
  claim result == tree.first_named(@layers(folder).all(), name)

  if folder is :numbered(number) { @count_search(tree, number) }
  tree.find(try @layers_with(tree, folder, name), name)
}

// Whether a higher layer has this entry's name.
pub fn Atlas.hides<T: Owned>(edit self, tree: Tree<T>, folder: View, id: Id) -> Bool {
  proved require @is_of(tree) and @has(folder) and tree.is_stored_in(@layers(folder).all(), id)
  claim @is_of(tree) and @extends(old self)
  claim result == not tree.finds(@layers(folder), id)

  not @layers(folder).lower.is_empty() and @find(tree, folder, tree.node(id).name) != id
}

// Like `Tree.enter`.
pub fn Atlas.enter<T: Owned>(edit self, tree: Tree<T>, folder: View, id: Id) -> View {
  proved require @is_of(tree) and @has(folder) and tree.finds(@layers(folder), id)
  claim @is_of(tree) and @extends(old self)
  claim @shows(result, tree.layers_inside((old self).layers(folder), id))

  if not @remembers { return :listed(tree.enter(@layers(folder), id)) }
  if not tree.is_folder(id) { return :listed(Layers { top: id }) }
  seen = Sighting { folder, id }
  if @insides.get(seen) is some(known) { return known }

  inside = @enter_once(tree, folder, id)
  if folder is :numbered(_) or inside is :numbered(_) { @insides[seen] = inside }
  inside
}

// The same, for a caller that won't come this way again.
pub fn Atlas.enter_once<T: Owned>(edit self, tree: Tree<T>, folder: View, id: Id) -> View {
  proved require @is_of(tree) and @has(folder) and tree.finds(@layers(folder), id)
  claim @is_of(tree) and @extends(old self)
  claim @shows(result, tree.layers_inside((old self).layers(folder), id))

  narrowed = @layers_with(tree, folder, tree.node(id).name) else panic("a layer has the entry")
  proof same_merging_gives_same_inside(tree, @layers(folder), narrowed, id)
  @view_of(tree, tree.enter(narrowed, id))
}

fn Atlas.count_search<T: Owned>(edit self, tree: Tree<T>, number: Size) {
  proved require @is_of(tree) and number < @folders.size
  claim @is_of(tree) and @folders.keys() == (old @folders).keys()

  at = @checked_number(number)
  :due_after(searches) = @folders.value_at(at) else return
  @folders.value_at(at) = if searches > 0 {
    :due_after(searches - 1)
  } else {
    :built(Box.of(tree.index_names(@folders.key_at(at))))
  }
}

// Returns the folder's layers, less any that are known not to have this name. That may leave none.
fn Atlas.layers_with<T: Owned>(self, tree: Tree<T>, folder: View, name: Str) -> read Layers? {
  from self, folder
  proved require @is_of(tree) and @has(folder)
  spec all = @layers(folder).all()

  claim if result is some(layers) {
    tree.first_named(layers.all(), name) == tree.first_named(all, name)
      and tree.merged_layers(layers.all(), name) == tree.merged_layers(all, name)
  } else {
    tree.first_named(all, name) is none
  }

  proof only_layers_with_name_matter(tree, all, name)
  if folder is :numbered(number) and @folders.value_at(@checked_number(number)) is :built(by_name) {
    return by_name.get(name)
  }

  @layers(folder)
}

fn Tree.index_names(self, folder: Layers) -> Map<Text, Layers> {
  proved require @has_layers(folder)
  claim @is_name_index(result, folder)

  var by_name = Map<Text, Layers>()
  layers = folder.list()
  for at, layer in layers {
    invariant every name: Text {
      listed_for(by_name, name) == @layers_having(layers[..at], name)
    }

    prove layers[..at + 1] == layers[..at] + [layer]
    index_layer(edit by_name, layer, @node(layer).children)
  }

  by_name
}

fn index_layer(edit by_name: Map<Text, Layers>, layer: Id, children: Map<Text, Id>) {
  claim every name: Text {
    listed_for(by_name, name)
      == listed_for(old by_name, name) + if children.has(name) { [layer] } else { [] }
  }

  for name, _ in children {
    invariant every other: Text {
      listed_for(by_name, other)
        == listed_for(old by_name, other)
          + if children.has(other) and not _rest.has(other) { [layer] } else { [] }
    }

    if edit by_name.get(name) is some(above) {
      above.lower.push(layer)
    } else {
      by_name[name] = Layers { top: layer }
    }
  }
}
