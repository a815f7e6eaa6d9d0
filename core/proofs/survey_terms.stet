// What a survey knows of its tree, in the terms that its own claims and the audit's helpers use.
part of survey

spec data Facts { layers: Layers, rank: Int }

spec fn facts_of<T: Owned>(tree: Tree<T>, layers: Layers) -> Facts {
  Facts { layers, rank: tree.least_rank(layers) }
}

// A route, with the folder that each of its entries is found in.
pub spec data Trail { sightings: List<Sighting> }

pub spec fn ids_of(trail: [Sighting]) -> [Id] { trail.map(seen => seen.id) }

spec fn Survey.layers(self, folder: View) -> Layers {
  if @folders.get(folder) is some(reached) { reached.facts.layers } else { Layers { top: root } }
}

spec fn Survey.rank(self, folder: View) -> Int {
  if @folders.get(folder) is some(reached) { reached.facts.rank } else { 0 }
}

spec fn Survey.is_below(self, inner: View, outer: View) -> Bool {
  @folders.has(inner) and @rank(inner) > @rank(outer)
}

spec fn Survey.leads_into(self, seen: Sighting, folder: View) -> Bool {
  @folders.get(folder) is some(reached) and reached.entrances.has(seen)
}

// Whether each of these entries is found in the folder that the one before it leads into.
pub spec fn Survey.goes_down(self, trail: [Sighting]) -> Bool {
  every i, seen in trail {
    @folders.has(seen.folder) and (i == 0 or @leads_into(trail[i - 1], seen.folder))
  }
}

pub spec fn Survey.is_trail(self, trail: [Sighting]) -> Bool {
  @goes_down(trail) and (trail.is_empty() or trail[0].folder == @top)
}

pub spec fn Survey.is_ending(self, ending: [Sighting]) -> Bool {
  not ending.is_empty() and @goes_down(ending)
}

pub spec fn ends_with(trail: [Sighting], ending: [Sighting]) -> Bool {
  ending.size <= trail.size and trail[trail.size - ending.size..] == ending
}

// Whether it's true of this tree, and leaves out nothing that a path reaches.
pub spec fn Survey.is_complete<T: Owned>(self, tree: Tree<T>) -> Bool {
  opaque
  @is_true_of(tree) and every folder, _ in @folders { @has_explored(tree, folder) }
}

// Whether this tree has each folder, entrance and link that's been noted so far.
spec fn Survey.is_true_of<T: Owned>(self, tree: Tree<T>) -> Bool {
  @layers(@top) == tree.layers_at([])
    and (every _, folder in @folders {
      tree.has_layers(folder.facts.layers)
        and folder.facts.rank == tree.least_rank(folder.facts.layers)
        and every way in folder.entrances {
          @sees(tree, way)
            and tree.layers_inside(@layers(way.folder), way.id) == folder.facts.layers
        }
    })
    and every seen in @links { tree.is_link(seen.id) and @sees(tree, seen) }
}

// Whether it has reached this folder, and the entry is found there.
pub spec fn Survey.sees<T: Owned>(self, tree: Tree<T>, seen: Sighting) -> Bool {
  @folders.has(seen.folder) and tree.finds(@layers(seen.folder), seen.id)
}

spec fn Survey.has_explored<T: Owned>(self, tree: Tree<T>, folder: View) -> Bool {
  every id, _ in tree.nodes { @has_noted(tree, Sighting { folder, id }) }
}

// Whether, if this entry is found there, it's listed as a link or as a way into a folder.
spec fn Survey.has_noted<T: Owned>(self, tree: Tree<T>, seen: Sighting) -> Bool {
  not @sees(tree, seen)
    or ((not tree.is_link(seen.id) or @links.has(seen))
      and (not tree.is_folder(seen.id) or @is_entrance(seen)))
}

spec fn Survey.is_entrance(self, seen: Sighting) -> Bool {
  any _, folder in @folders { folder.entrances.has(seen) }
}

// Whether it's true of the tree so far, and the atlas gives its folders the same layers.
spec fn Survey.agrees_with<T: Owned>(self, tree: Tree<T>, atlas: Atlas) -> Bool {
  @is_true_of(tree)
    and atlas.is_of(tree)
    and every view, folder in @folders { atlas.shows(view, folder.facts.layers) }
}

spec fn Survey.extends(self, before: Survey) -> Bool {
  (every view, was in before.folders { @folders.get(view) is some(now) and now.facts == was.facts })
    and (every seen in before.links { @links.has(seen) })
    and every seen: Sighting { not before.is_entrance(seen) or @is_entrance(seen) }
}

// Whether this folder has one more entrance, and all else is as it was.
spec fn Survey.has_added(self, before: Survey, seen: Sighting, folder: View) -> Bool {
  @top == before.top
    and @links == before.links
    and @folders.get(folder) is some(reached)
    and (every way in reached.entrances { way == seen or before.leads_into(way, folder) })
    and every other: View {
      other == folder or identical(@folders.get(other), before.folders.get(other))
    }
}

// Whether this leads to the same entry as the trail, and starts higher up than `trail[low]`.
pub spec fn Survey.forks_from(self, ending: [Sighting], trail: [Sighting], low: Int) -> Bool {
  0 <= low < trail.size
    and @is_ending(ending)
    and ending.last() == trail.last()
    and @rank(ending[0].folder) < @rank(trail[low].folder)
}

// A bound on how many trails are tried for an ending. Each try swaps it for others that start
// higher up, and no list has this many items.
pub spec fn Survey.search_cost(self, ending: [Sighting]) -> Int {
  claim result >= 1

  if ending.first() is some(highest) { cost_at(@rank(highest.folder) + 1) } else { 1 }
}
