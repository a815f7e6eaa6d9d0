// The audit's survey of a tree: each folder that a path reaches, the ways into it, and the links in
// it.
//
// The audit finds the routes to a link by going up from it. Mounts within mounts can give it more
// routes than could ever be listed, so they're handled in groups that share an ending. A trail is a
// route that also has the folder that each entry is found in.
part proofs/survey, proofs/survey_terms

import ./tree {
  Atlas, Id, Layers, Sighting, Tree, View, entering_raises_rank, on_route, root, route_goes_on,
}

// A folder that some path reaches.
type Reached {
  entrances: List<Sighting>,  // The entries that such a path can name to get there.
  facts: ProofOnly<Facts>,
}

pub type Survey {
  top: View,  // The folder that's shown at the root.
  folders: Map<View, Reached>,
  pub readonly links: List<Sighting> = [],
}
  // Going up by entrances ends, and only at the top.
  claim @folders.has(@top) and @folders[@top].facts.rank >= 0
  claim every view, folder in @folders {
    folder.entrances.is_empty() == (view == @top) and folder.facts.rank >= @folders[@top].facts.rank
  }

  claim every _, folder in @folders {
    every way in folder.entrances {
      @folders.get(way.folder) is some(above) and above.facts.rank < folder.facts.rank
    }
  }

// Visits each folder that a path reaches, and notes the ways into them and the links in them.
pub fn Survey.of<T: Owned>(tree: Tree<T>, edit atlas: Atlas) -> Survey {
  proved require atlas.is_of(tree)
  claim atlas.is_of(tree) and result.is_complete(tree)

  top = atlas.view_of(tree, tree.root_layers())
  var folders = Map<View, Reached>()
  folders[top] = Reached { entrances: [], facts: proof_only(facts_of(tree, tree.layers_at([]))) }
  var survey = Survey { top, folders }, pending: List<View> = [top]
  while pending.pop() is some(folder) {
    invariant survey.agrees_with(tree, atlas) and every next in pending { survey.folders.has(next) }
    invariant every other, _ in survey.folders {
      pending.has(other) or survey.has_explored(tree, other)
    }

    decreases pending_cost(tree, pending, survey)

    spec before = survey
    found = survey.explore(tree, folder, edit atlas)
    proof exploring_costs_less(tree, before, survey, pending, folder, found)
    proof explored_stays_so(tree, before, survey)
    pending.append(found)
  }

  survey
}

// Notes each entry of a folder, and returns the folders that they're the first ways into.
fn Survey.explore<T: Owned>(
  edit self,
  tree: Tree<T>,
  folder: View,
  edit atlas: Atlas,
) -> List<View> {
  proved require @agrees_with(tree, atlas) and @folders.has(folder)
  claim @agrees_with(tree, atlas) and @extends(old self) and @has_explored(tree, folder)
  claim every view, _ in @folders { (old self).folders.has(view) or result.has(view) }
  claim every view in result { @is_below(view, folder) }

  var found = List<View>()
  ids = tree.stored_in(atlas.layers(folder))
  for at, id in ids {
    invariant @agrees_with(tree, atlas) and @extends(old self)
    invariant every view in found { @is_below(view, folder) }
    invariant every done in ids[..at] { @has_noted(tree, Sighting { folder, id: done }) }

    if tree.node(id).entry is :value(_) { continue }
    if @note(tree, Sighting { folder: copy folder, id }, edit atlas) is some(inside) {
      found.push(inside)
    }
  }

  found
}

// Notes a link or a folder, unless it's hidden. Returns what it leads into, if that's new.
fn Survey.note<T: Owned>(edit self, tree: Tree<T>, seen: Sighting, edit atlas: Atlas) -> View? {
  proved require @agrees_with(tree, atlas) and @folders.has(seen.folder)
  proved require tree.is_stored_in(@layers(seen.folder).all(), seen.id)
  claim @agrees_with(tree, atlas) and @extends(old self) and @has_noted(tree, seen)
  claim every view, _ in @folders { (old self).folders.has(view) or result == view }
  claim if result is some(view) { @is_below(view, seen.folder) }

  if atlas.hides(tree, seen.folder, seen.id) { return none }
  if tree.node(seen.id).entry is :link(_) {
    @links.push(seen)
    return none
  }

  spec outer = @layers(seen.folder)
  proof entering_raises_rank(tree, outer, seen.id)
  inside = atlas.enter_once(tree, seen.folder, seen.id)
  spec facts = facts_of(tree, tree.layers_inside(outer, seen.id))
  is_new = @add_entrance(seen, inside, proof_only(facts))
  proof entrance_is_true(tree, old self, self, seen, inside)
  if is_new { inside } else { none }
}

// Returns whether it's the folder's first.
fn Survey.add_entrance(edit self, seen: Sighting, folder: View, facts: ProofOnly<Facts>) -> Bool {
  proved require @folders.has(seen.folder) and @rank(seen.folder) < facts.rank
  proved require if @folders.get(folder) is some(reached) { reached.facts == facts }
  claim result == not (old @folders).has(folder) and @extends(old self) and @is_entrance(seen)
  claim @has_added(old self, seen, folder) and @folders[folder].facts == facts

  if edit @folders.get(folder) is some(reached) {
    reached.entrances.push(seen)
    return false
  }

  @folders[folder] = Reached { entrances: [seen], facts }
  true
}

// Returns the ways into the folder that this entry is found in.
fn Survey.entrances_above(self, seen: Sighting) -> [Sighting] {
  from self
  proved require @folders.has(seen.folder)

  (@folders.get(seen.folder) else panic("a path reaches the entry")).entrances
}

// Returns one of the trails that end with these entries.
pub fn Survey.trail_ending_with(self, ending: [Sighting]) -> List<Sighting> {
  proved require @is_ending(ending)
  claim @is_trail(result) and ends_with(result, ending)

  var above = List<Sighting>()
  first = ending.first() else panic("an ending has an entry")
  spec var highest = first
  var ways = @entrances_above(first)
  while ways.first() is some(entrance) {
    invariant @folders.has(highest.folder) and highest == (above.last() else ending[0])
    invariant ways == @folders[highest.folder].entrances
    invariant @goes_down(above.reversed() + ending)
    decreases @rank(highest.folder)

    proof goes_down_from(self, entrance, above.reversed() + ending)
    above.push(entrance)
    spec highest = entrance
    ways = @entrances_above(entrance)
  }

  above.reverse()
  above.extend(ending)
  above
}

// Of the trails that end with `trail[low..]`, some don't end with `trail[high..]`. This returns
// their endings, each of which starts where it last differs from this trail.
pub fn Survey.other_endings(self, trail: [Sighting], high: Size, low: Int) -> List<List<Sighting>> {
  proved require high < trail.size and 0 <= low < trail.size and @is_trail(trail)
  claim every ending in result { @forks_from(ending, trail, low) }
  claim result.sum(ending => @search_cost(ending)) < @search_cost(trail[low..])
  claim every other: Trail {
    if @is_trail(other.sightings) and ends_with(other.sightings, trail[low..]) {
      ends_with(other.sightings, trail[min(high, low)..])
        or any ending in result { ends_with(other.sightings, ending) }
    }
  }

  // A bounds check for importers (AGENTS.md).
  if low >= trail.size { panic("an ending has an entry") }

  var endings = List<List<Sighting>>()
  for at in high..low {
    // Each trail that's left this one so far has an ending in the list.
    invariant every other: Trail {
      if @is_trail(other.sightings) and ends_with(other.sightings, trail[max(at, high)..]) {
        ends_with(other.sightings, trail[high..])
          or any ending in endings { ends_with(other.sightings, ending) }
      }
    }

    spec earlier = endings
    others = @entrances_above(trail[at + 1])
    for done, other in others {
      invariant earlier.is_prefix_of(endings)
        and every ending in endings { @forks_from(ending, trail, low) }
      invariant every tried in others[..done] {
        tried == trail[at] or any ending in endings { ending == [tried] + trail[at + 1..] }
      }

      proof fork_is_ending(self, trail, at + 1, low, other)
      if other != trail[at] { endings.push([other] + trail[at + 1..]) }
    }

    prove every other: Trail {
      if @is_trail(other.sightings) and ends_with(other.sightings, trail[at + 1..]) {
        ends_with(other.sightings, trail[at..])
          or any ending in endings { ends_with(other.sightings, ending) }
      }
    } by {
      comes_by_an_entrance(self, trail, at + 1, other.sightings)
    }
  }

  proof forks_cost_less(self, endings, trail[low..])
  endings
}
