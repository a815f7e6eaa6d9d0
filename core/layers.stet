// Reads a folder as it's seen, which overlays can make out of several stored ones.
part of tree

// The stored folders that are seen as one, top first. Without overlays, there's only the top one.
pub data Layers { top: Id, lower: List<Id> = [] }

pub fn Layers.has(self, id: Id) -> Bool { id == @top or @lower.has(id) }

fn Layers.count(self) -> Size { 1 + @lower.size }

// Puts these beneath the top layer, leaving out any that comes again.
fn Layers.of(top: Id, ids: [Id]) -> Layers {
  claim result.top == top and result.lower == beneath(top, ids)

  var lower = Set<Id>()
  lower.reserve(ids.size)  // Growing it would cost a tenth of a lookup through 50 layers.
  for at, id in ids {
    invariant lower.keys() == beneath(top, ids[..at])

    if id != top { lower.add(id) }
  }

  Layers { top, lower: lower.keys() }
}

pub fn Tree.root_layers(self) -> Layers {
  claim result == @layers_at([])

  if @only_layer(root) is some(top) { return Layers { top } }

  var ids = List<Id>()
  add_own_layers(root, @mounts.covers_on(root), edit ids)
  Layers.of(@shown_at(root), ids)
}

// One of the folders that merge under a name, with its mounts. The search for the next one starts
// at the layer numbered `resume_at`.
data MergingFolder { id: Id, covers: [Cover], resume_at: Size }

// Returns the next of the folders that merge under this name, from the layer numbered `start` down.
// The top layer is number 0. No other code decides where merging stops. It's inline because a
// lookup may call it for every layer.
inline fn Tree.next_merging(self, folder: Layers, name: Str, start: Size) -> MergingFolder? {
  from self
  proved require start <= folder.count()
  spec layers = folder.all()[start..]

  claim if result is some(next) {
    start < next.resume_at <= folder.count()
      and next.covers == @mounts.covers_on(next.id)
      and @merging_folders(layers, name)
        == [next.id] + @merging_folders(folder.all()[next.resume_at..], name)
      and @merged_layers(layers, name)
        == @own_layers(next.id) + @merged_layers(folder.all()[next.resume_at..], name)
  } else {
    @merging_folders(layers, name).is_empty() and @merged_layers(layers, name).is_empty()
  }

  claim if result is some(next) and @child(layers[0], name) is not none {
    next.resume_at == if @is_sealed(next.id) { folder.count() } else { start + 1 }
  }

  for at in start..folder.count() {
    invariant at == start or @child(layers[0], name) is none
    invariant @merging_folders(layers, name) == @merging_folders(folder.all()[at..], name)
    invariant @merged_layers(layers, name) == @merged_layers(folder.all()[at..], name)

    layer = if at == 0 { folder.top } else { folder.lower[at - 1] }
    id = @child(layer, name) else continue
    if not @is_folder(id) { return none }
    covers = @mounts.covers_on(id)
    is_sealed = covers.last_where(cover => not cover.is_overlay) is not none
    return MergingFolder { id, covers, resume_at: if is_sealed { folder.count() } else { at + 1 } }
  }

  none
}

// Returns the layers of an entry that `find` gave.
pub fn Tree.enter(self, folder: Layers, id: Id) -> Layers {
  proved require @finds(folder, id)
  claim result == @layers_inside(folder, id)

  if folder.lower.is_empty() and @only_layer(id) is some(top) { return Layers { top } }

  name = @node(id).name
  var ids = List<Id>()
  proof inside_is_merged(self, folder, id)
  var start: Size = 0
  while @next_merging(folder, name, start) is some(next) {
    invariant start <= folder.count()
    invariant @merged_layers(folder.all(), name)
      == ids + @merged_layers(folder.all()[start..], name)
    decreases folder.count() - start

    add_own_layers(next.id, next.covers, edit ids)
    start = next.resume_at
  }

  Layers.of(@shown_at(id), ids)
}

fn Layers.list(self) -> List<Id> { [@top] + @lower }

// Returns what's shown in place of an entry, unless that's an overlay.
fn Tree.only_layer(self, id: Id) -> Id? {
  latest = @mounts.covers_on(id).last() else return id
  if latest.is_overlay { none } else { latest.source }
}

// Adds the sources of a folder's mounts, latest first, and then the folder unless one of them hides
// it.
inline fn add_own_layers(folder: Id, covers: [Cover], edit ids: List<Id>) {
  claim ids == old ids + stacked(covers, folder)

  for cover in reverse covers {
    ids.push(cover.source)
    if not cover.is_overlay { return }
  }

  ids.push(folder)
}

// It's inline because a lookup calls it for every name.
pub inline fn Tree.find(self, folder: Layers, name: Str) -> Id? {
  claim result == @first_named(folder.all(), name)

  @child(folder.top, name) else @find_among(folder.lower, name)
}

fn Tree.find_among(self, layers: [Id], name: Str) -> Id? {
  claim result == @first_named(layers, name)

  for at, layer in layers {
    invariant @first_named(layers, name) == @first_named(layers[at..], name)

    if @child(layer, name) is some(id) { return id }
  }

  none
}

// Of the folders that merge under this name, returns the first that has a mount.
pub fn Tree.find_mounted(self, folder: Layers, name: Str) -> Id? {
  claim result == @first_mounted(@merging_folders(folder.all(), name))

  var start: Size = 0
  while @next_merging(folder, name, start) is some(next) {
    invariant @first_mounted(@merging_folders(folder.all(), name))
      == @first_mounted(@merging_folders(folder.all()[start..], name))
    decreases folder.count() - start

    if not next.covers.is_empty() { return next.id }
    start = next.resume_at
  }

  none
}

// Returns every layer's names once, in byte order.
pub fn Tree.names_in(self, folder: Layers) -> List<Text> {
  proved require @has_layers(folder)
  claim result.is_sorted()
  claim every name: Text {
    result.has(name) == (@first_named(folder.all(), name) is not none)
  }

  var names = @node(folder.top).children.keys()
  for at, layer in folder.lower {
    invariant every name: Text {
      names.has(name)
        == (@child(folder.top, name) is not none
          or any above in folder.lower[..at] { @child(above, name) is not none })
    }

    names.append(@node(layer).children.keys())
  }

  names.sort()
  if not folder.lower.is_empty() { names.dedup() }
  names
}

// Returns every layer's entries, including any that a higher layer hides.
pub fn Tree.stored_in(self, folder: Layers) -> List<Id> {
  proved require @has_layers(folder)
  claim every id: Id { result.has(id) == @is_stored_in(folder.all(), id) }

  var ids = @node(folder.top).children.values()
  proof entries_are_distinct(self, folder.top)
  for at, layer in folder.lower {
    invariant every id: Id {
      ids.has(id) == @is_stored_in([folder.top] + folder.lower[..at], id)
    }

    proof entries_are_distinct(self, layer)
    ids.append(@node(layer).children.values())
  }

  ids
}

// Whether what's shown at the end of this route came from a lower layer, with no mount since.
pub fn Tree.is_read_only(self, route: [Id]) -> Bool {
  proved require every id in route { @nodes.has(id) }
  claim result == @shows_read_only(route)

  for at, id in reverse route {
    invariant every later in at..route.size {
      @mounts.covers_on(route[later]).is_empty() and not @falls_through(route, later)
    }

    if not @mounts.covers_on(id).is_empty() { return false }
    if @node(id).parent != @shown_at(route[..at].last() else root) { return true }
  }

  false
}

// Whether this entry of a folder is wholly in its top layer, so that it can be taken out of that.
pub fn Tree.is_only_on_top(self, folder: Layers, id: Id) -> Bool {
  proved require @finds(folder, id)
  claim result == (@nodes[id].parent == folder.top and not @merges_with_lower(folder, id))

  if @node(id).parent != folder.top { return false }
  name = @node(id).name

  // For importers (AGENTS.md).
  prove @child(folder.top, name) == id
    and folder.all()[1..] == folder.lower
    and folder.all()[0..] == folder.all()

  // It only merges if a lower layer has a folder of its name, and merging doesn't stop with this
  // one.
  if @next_merging(folder, name, 1) is none { return true }
  own = @next_merging(folder, name, 0) else return true
  own.resume_at == folder.count()
}
