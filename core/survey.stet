// The audit's survey of a tree: each folder that a path reaches, the ways into it, and the links in
// it.
//
// The audit finds the routes to a link by going up from it. Mounts within mounts can give it more
// routes than could ever be listed, so they're handled in groups that share an ending. A trail is a
// route that also has the folder that each entry is found in.
part proofs/survey

import ./tree {
  Atlas, Id, Layers, Sighting, Tree, View, inside_is_deeper, on_route, root, route_goes_on,
}

// A folder that some path reaches.
type Reached {
  entrances: List<Sighting>,  // The entries that such a path can name to get there.
  facts: ProofOnly<Facts>,
}

spec data Facts { layers: Layers, level: Int }

spec fn facts_of<T: Owned>(tree: Tree<T>, layers: Layers) -> Facts {
  Facts { layers, level: tree.level(layers) }
}

pub type Survey {
  top: View,  // The folder that's shown at the root.
  folders: Map<View, Reached>,
  pub readonly links: List<Sighting> = [],
}
  // Going up by entrances ends, and only at the top.
  claim @folders.has(@top) and @folders[@top].facts.level >= 0
  claim every view, folder in @folders {
    folder.entrances.is_empty() == (view == @top)
      and folder.facts.level >= @folders[@top].facts.level
  }

  claim every _, folder in @folders {
    every way in folder.entrances {
      @folders.get(way.folder) is some(above) and above.facts.level < folder.facts.level
    }
  }

// A route, with the folder that each of its entries is found in.
pub spec data Trail { sightings: List<Sighting> }

pub spec fn ids_of(trail: [Sighting]) -> [Id] { trail.map(seen => seen.id) }

spec fn Survey.layers(self, folder: View) -> Layers {
  if @folders.get(folder) is some(reached) { reached.facts.layers } else { Layers { top: root } }
}

spec fn Survey.level(self, folder: View) -> Int {
  if @folders.get(folder) is some(reached) { reached.facts.level } else { 0 }
}

spec fn Survey.is_below(self, inner: View, outer: View) -> Bool {
  @folders.has(inner) and @level(inner) > @level(outer)
}

spec fn Survey.leads_into(self, seen: Sighting, folder: View) -> Bool {
  @folders.get(folder) is some(reached) and reached.entrances.has(seen)
}

// Whether each of these entries is found in the folder that the one before it leads into.
pub spec fn Survey.goes_down(self, trail: [Sighting]) -> Bool {
  every i, seen in trail {
    @folders.has(seen.folder) and (i == 0 or @leads_into(trail[i - 1], seen.folder))
  }
}

pub spec fn Survey.is_trail(self, trail: [Sighting]) -> Bool {
  @goes_down(trail) and (trail.is_empty() or trail[0].folder == @top)
}

pub spec fn Survey.is_ending(self, ending: [Sighting]) -> Bool {
  not ending.is_empty() and @goes_down(ending)
}

pub spec fn ends_with(trail: [Sighting], ending: [Sighting]) -> Bool {
  ending.size <= trail.size and trail[trail.size - ending.size..] == ending
}

// Whether it's true of this tree, and leaves out nothing that a path reaches.
pub spec fn Survey.is_complete<T: Owned>(self, tree: Tree<T>) -> Bool {
  opaque
  @is_true_of(tree) and every folder, _ in @folders { @has_explored(tree, folder) }
}

// Whether this tree has each folder, entrance and link that's been noted so far.
spec fn Survey.is_true_of<T: Owned>(self, tree: Tree<T>) -> Bool {
  @layers(@top) == tree.layers_at([])
    and (every _, folder in @folders {
      tree.has_layers(folder.facts.layers)
        and folder.facts.level == tree.level(folder.facts.layers)
        and every way in folder.entrances {
          @sees(tree, way)
            and tree.layers_inside(@layers(way.folder), way.id) == folder.facts.layers
        }
    })
    and every seen in @links { tree.is_link(seen.id) and @sees(tree, seen) }
}

// Whether it has reached this folder, and the entry is found there.
pub spec fn Survey.sees<T: Owned>(self, tree: Tree<T>, seen: Sighting) -> Bool {
  @folders.has(seen.folder) and tree.finds(@layers(seen.folder), seen.id)
}

spec fn Survey.has_explored<T: Owned>(self, tree: Tree<T>, folder: View) -> Bool {
  every id, _ in tree.nodes { @has_noted(tree, Sighting { folder, id }) }
}

// Whether, if this entry is found there, it's listed as a link or as a way into a folder.
spec fn Survey.has_noted<T: Owned>(self, tree: Tree<T>, seen: Sighting) -> Bool {
  not @sees(tree, seen)
    or ((not tree.is_link(seen.id) or @links.has(seen))
      and (not tree.is_folder(seen.id) or @is_entrance(seen)))
}

spec fn Survey.is_entrance(self, seen: Sighting) -> Bool {
  any _, folder in @folders { folder.entrances.has(seen) }
}

// Whether it's true of the tree so far, and the atlas gives its folders the same layers.
spec fn Survey.agrees_with<T: Owned>(self, tree: Tree<T>, atlas: Atlas) -> Bool {
  @is_true_of(tree)
    and atlas.is_of(tree)
    and every view, folder in @folders { atlas.shows(view, folder.facts.layers) }
}

spec fn Survey.extends(self, before: Survey) -> Bool {
  (every view, was in before.folders { @folders.get(view) is some(now) and now.facts == was.facts })
    and (every seen in before.links { @links.has(seen) })
    and every seen: Sighting { not before.is_entrance(seen) or @is_entrance(seen) }
}

// Visits each folder that a path reaches, and notes the ways into them and the links in them.
pub fn Survey.of<T: Owned>(tree: Tree<T>, edit atlas: Atlas) -> Survey {
  proved require atlas.is_of(tree)
  claim atlas.is_of(tree) and result.is_complete(tree)

  top = atlas.view_of(tree, tree.root_layers())
  var folders = Map<View, Reached>()
  folders[top] = Reached { entrances: [], facts: proof_only(facts_of(tree, tree.layers_at([]))) }
  var survey = Survey { top, folders }, pending: List<View> = [top]
  while pending.pop() is some(folder) {
    invariant survey.agrees_with(tree, atlas) and every next in pending { survey.folders.has(next) }
    invariant every other, _ in survey.folders {
      pending.has(other) or survey.has_explored(tree, other)
    }

    decreases pending_cost(tree, pending, survey)

    spec before = survey
    found = survey.explore(tree, folder, edit atlas)
    proof exploring_costs_less(tree, before, survey, pending, folder, found)
    proof explored_stays_so(tree, before, survey)
    pending.append(found)
  }

  survey
}

// Notes each entry of a folder, and returns the folders that they're the first ways into.
fn Survey.explore<T: Owned>(
  edit self,
  tree: Tree<T>,
  folder: View,
  edit atlas: Atlas,
) -> List<View> {
  proved require @agrees_with(tree, atlas) and @folders.has(folder)
  claim @agrees_with(tree, atlas) and @extends(old self) and @has_explored(tree, folder)
  claim every view, _ in @folders { (old self).folders.has(view) or result.has(view) }
  claim every view in result { @is_below(view, folder) }

  var found = List<View>()
  ids = tree.stored_in(atlas.layers(folder))
  for at, id in ids {
    invariant @agrees_with(tree, atlas) and @extends(old self)
    invariant every view in found { @is_below(view, folder) }
    invariant every done in ids[..at] { @has_noted(tree, Sighting { folder, id: done }) }

    if tree.node(id).entry is :value(_) { continue }
    if @note(tree, Sighting { folder: copy folder, id }, edit atlas) is some(inside) {
      found.push(inside)
    }
  }

  found
}

// Notes a link or a folder, unless it's hidden. Returns what it leads into, if that's new.
fn Survey.note<T: Owned>(edit self, tree: Tree<T>, seen: Sighting, edit atlas: Atlas) -> View? {
  proved require @agrees_with(tree, atlas) and @folders.has(seen.folder)
  proved require tree.is_stored_in(@layers(seen.folder).all(), seen.id)
  claim @agrees_with(tree, atlas) and @extends(old self) and @has_noted(tree, seen)
  claim every view, _ in @folders { (old self).folders.has(view) or result == view }
  claim if result is some(view) { @is_below(view, seen.folder) }

  if atlas.hides(tree, seen.folder, seen.id) { return none }
  if tree.node(seen.id).entry is :link(_) {
    @links.push(seen)
    return none
  }

  spec outer = @layers(seen.folder)
  proof inside_is_deeper(tree, outer, seen.id)
  inside = atlas.enter_once(tree, seen.folder, seen.id)
  spec facts = facts_of(tree, tree.layers_inside(outer, seen.id))
  is_new = @add_entrance(seen, inside, proof_only(facts))
  proof entrance_is_true(tree, old self, self, seen, inside)
  if is_new { inside } else { none }
}

// Whether this folder has one more entrance, and all else is as it was.
spec fn Survey.has_added(self, before: Survey, seen: Sighting, folder: View) -> Bool {
  @top == before.top
    and @links == before.links
    and @folders.get(folder) is some(reached)
    and (every way in reached.entrances { way == seen or before.leads_into(way, folder) })
    and every other: View {
      other == folder or identical(@folders.get(other), before.folders.get(other))
    }
}

// Returns whether it's the folder's first.
fn Survey.add_entrance(edit self, seen: Sighting, folder: View, facts: ProofOnly<Facts>) -> Bool {
  proved require @folders.has(seen.folder) and @level(seen.folder) < facts.level
  proved require if @folders.get(folder) is some(reached) { reached.facts == facts }
  claim result == not (old @folders).has(folder) and @extends(old self) and @is_entrance(seen)
  claim @has_added(old self, seen, folder) and @folders[folder].facts == facts

  if edit @folders.get(folder) is some(reached) {
    reached.entrances.push(seen)
    return false
  }

  @folders[folder] = Reached { entrances: [seen], facts }
  true
}

// Returns the ways into the folder that this entry is found in.
fn Survey.entrances_above(self, seen: Sighting) -> [Sighting] {
  from self
  proved require @folders.has(seen.folder)

  (@folders.get(seen.folder) else panic("a path reaches the entry")).entrances
}

// Returns one of the trails that end with these entries.
pub fn Survey.trail_ending_with(self, ending: [Sighting]) -> List<Sighting> {
  proved require @is_ending(ending)
  claim @is_trail(result) and ends_with(result, ending)

  var above = List<Sighting>()
  first = ending.first() else panic("an ending has an entry")
  spec var highest = first
  var ways = @entrances_above(first)
  while ways.first() is some(entrance) {
    invariant @folders.has(highest.folder) and highest == (above.last() else ending[0])
    invariant ways == @folders[highest.folder].entrances
    invariant @goes_down(above.reversed() + ending)
    decreases @level(highest.folder)

    proof goes_down_from(self, entrance, above.reversed() + ending)
    above.push(entrance)
    spec highest = entrance
    ways = @entrances_above(entrance)
  }

  above.reverse()
  above.extend(ending)
  above
}

// Whether this leads to the same entry as the trail, and starts higher up than `trail[low]`.
pub spec fn Survey.forks_from(self, ending: [Sighting], trail: [Sighting], low: Int) -> Bool {
  0 <= low < trail.size
    and @is_ending(ending)
    and ending.last() == trail.last()
    and @level(ending[0].folder) < @level(trail[low].folder)
}

// A bound on how many trails are tried for an ending. Each try swaps it for others that start
// higher up, and no list has this many items.
pub spec fn Survey.search_cost(self, ending: [Sighting]) -> Int {
  claim result >= 1

  if ending.first() is some(highest) { cost_at(@level(highest.folder) + 1) } else { 1 }
}

// Of the trails that end with `trail[low..]`, some don't end with `trail[high..]`. This returns
// their endings, each of which starts where it last differs from this trail.
pub fn Survey.other_endings(self, trail: [Sighting], high: Size, low: Int) -> List<List<Sighting>> {
  proved require high < trail.size and 0 <= low < trail.size and @is_trail(trail)
  claim every ending in result { @forks_from(ending, trail, low) }
  claim result.sum(ending => @search_cost(ending)) < @search_cost(trail[low..])
  claim every other: Trail {
    if @is_trail(other.sightings) and ends_with(other.sightings, trail[low..]) {
      ends_with(other.sightings, trail[min(high, low)..])
        or any ending in result { ends_with(other.sightings, ending) }
    }
  }

  // An importer's release needs this test, for the same reason as `node_in`.
  if low >= trail.size { panic("an ending has an entry") }

  var endings = List<List<Sighting>>()
  for at in high..low {
    // Each trail that's left this one so far has an ending in the list.
    invariant every other: Trail {
      if @is_trail(other.sightings) and ends_with(other.sightings, trail[max(at, high)..]) {
        ends_with(other.sightings, trail[high..])
          or any ending in endings { ends_with(other.sightings, ending) }
      }
    }

    spec earlier = endings
    others = @entrances_above(trail[at + 1])
    for done, other in others {
      invariant earlier.is_prefix_of(endings)
        and every ending in endings { @forks_from(ending, trail, low) }
      invariant every tried in others[..done] {
        tried == trail[at] or any ending in endings { ending == [tried] + trail[at + 1..] }
      }

      proof fork_is_ending(self, trail, at + 1, low, other)
      if other != trail[at] { endings.push([other] + trail[at + 1..]) }
    }

    prove every other: Trail {
      if @is_trail(other.sightings) and ends_with(other.sightings, trail[at + 1..]) {
        ends_with(other.sightings, trail[at..])
          or any ending in endings { ends_with(other.sightings, ending) }
      }
    } by {
      comes_by_an_entrance(self, trail, at + 1, other.sightings)
    }
  }

  proof forks_cost_less(self, endings, trail[low..])
  endings
}
