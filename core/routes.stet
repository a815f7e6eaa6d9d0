// Finds the routes to an entry by going up from it. Mounts within mounts can give it more routes
// than could ever be listed, so they're handled in groups that share an ending.
part of tree

// An entry, as it's found in a folder with these layers. What's seen inside it depends on both.
pub data Sighting { folder: Layers, id: Id }

// For each folder that some path reaches, the entries that such a path can name to get there. The
// folder that's shown at the root has none.
pub type Entrances = Map<Layers, List<Sighting>>

// A route, with the folder that each of its entries is found in.
pub spec data Trail { sightings: List<Sighting> }

pub spec fn ids_of(trail: [Sighting]) -> [Id] { trail.map(seen => seen.id) }

spec fn Tree.leads_into(self, seen: Sighting) -> Layers { @layers_inside(seen.folder, seen.id) }

pub spec fn Tree.has_entrances(self, entrances: Entrances) -> Bool {
  @has_only(entrances) and every folder, _ in entrances { @is_explored(folder, entrances) }
}

// Whether each folder has a way in, and each of those is real.
spec fn Tree.has_only(self, entrances: Entrances) -> Bool {
  entrances.has(@layers_at([]))
    and (every folder, ways in entrances {
      @has_layers(folder) and (folder == @layers_at([]) or not ways.is_empty())
    })
    and every folder, ways in entrances {
      every way in ways { @is_reached(way, entrances) and @leads_into(way) == folder }
    }
}

spec fn Tree.is_explored(self, folder: Layers, entrances: Entrances) -> Bool {
  every id, _ in @nodes { @is_entered_by(Sighting { folder, id }, entrances) }
}

// Whether, if this is a folder that's found there, it's listed as a way into what it shows.
spec fn Tree.is_entered_by(self, seen: Sighting, entrances: Entrances) -> Bool {
  if @is_folder(seen.id) and @finds(seen.folder, seen.id) {
    entrances.get(@leads_into(seen)) is some(ways) and ways.has(seen)
  } else {
    true
  }
}

pub spec fn Tree.is_reached(self, seen: Sighting, entrances: Entrances) -> Bool {
  @finds(seen.folder, seen.id) and entrances.has(seen.folder)
}

// Whether each of these entries is found in the folder that the one before it shows.
spec fn Tree.goes_down(self, trail: [Sighting]) -> Bool {
  every i, seen in trail {
    @finds(seen.folder, seen.id) and (i == 0 or seen.folder == @leads_into(trail[i - 1]))
  }
}

pub spec fn Tree.is_trail(self, trail: [Sighting]) -> Bool {
  @goes_down(trail) and (trail.is_empty() or trail[0].folder == @layers_at([]))
}

pub spec fn Tree.is_ending(self, ending: [Sighting], entrances: Entrances) -> Bool {
  not ending.is_empty() and @is_reached(ending[0], entrances) and @goes_down(ending)
}

pub spec fn ends_with(trail: [Sighting], ending: [Sighting]) -> Bool {
  ending.size <= trail.size and trail[trail.size - ending.size..] == ending
}

// Whether the list has each link that's found in this folder.
pub spec fn Tree.lists_links(self, folder: Layers, links: [Sighting]) -> Bool {
  every id, _ in @nodes {
    if @is_link(id) and @finds(folder, id) { links.has(Sighting { folder, id }) }
  }
}

// Visits each folder that a path reaches. It returns the ways into them, and the links in them.
pub fn Tree.survey(self) -> (Entrances, List<Sighting>) {
  claim @has_entrances(result.0)
  claim every seen in result.1 { @is_link(seen.id) and @is_reached(seen, result.0) }
  claim every folder, _ in result.0 { @lists_links(folder, result.1) }

  var entrances = Entrances(), links = List<Sighting>(), pending: List<Layers> = [@root_layers()]
  entrances[@root_layers()] = []
  while pending.pop() is some(folder) {
    invariant @has_only(entrances) and every next in pending { entrances.has(next) }
    invariant every seen in links { @is_link(seen.id) and @is_reached(seen, entrances) }
    invariant every other, _ in entrances {
      pending.has(other) or (@is_explored(other, entrances) and @lists_links(other, links))
    }

    decreases pending.sum(next => @survey_cost(next))

    spec later = pending.sum(next => @survey_cost(next))
    ids = @stored_in(folder)
    for at, id in ids {
      invariant @has_only(entrances)
        and entrances.has(folder)
        and every next in pending { entrances.has(next) }
      invariant (1 << 57) * (pending.sum(next => @survey_cost(next)) - later)
        <= at * @survey_cost(folder)
      invariant every seen in links { @is_link(seen.id) and @is_reached(seen, entrances) }
      invariant every other, _ in entrances {
        other == folder
          or pending.has(other)
          or (@is_explored(other, entrances) and @lists_links(other, links))
      }

      invariant every earlier in ids[..at] {
        @is_entered_by(Sighting { folder, id: earlier }, entrances)
          and if @is_link(earlier) and @finds(folder, earlier) {
            links.has(Sighting { folder, id: earlier })
          }
      }

      entry = @node(id).entry
      if entry is :value(_) or @is_hidden(folder, id) { continue }
      seen = Sighting { folder: copy folder, id }
      if entry is :link(_) {
        links.push(seen)
        continue
      }

      inside = @enter(folder, id)
      proof inside_costs_less(self, seen)
      if edit entrances.get(inside) is some(ways) {
        ways.push(seen)
      } else {
        entrances[inside] = [seen]
        pending.push(inside)
      }
    }

    prove ids.size * @survey_cost(folder) <= (1 << 56) * @survey_cost(folder)
    prove pending.sum(next => @survey_cost(next)) < later + @survey_cost(folder)
  }

  (entrances, links)
}

// Returns the ways into the folder that this entry is found in.
fn entrances_above(seen: Sighting, entrances: Entrances) -> [Sighting] {
  from entrances
  proved require entrances.has(seen.folder)

  entrances.get(seen.folder) else panic("a path reaches the entry")
}

// Returns one of the trails that end with these entries.
pub fn Tree.trail_ending_with(self, ending: [Sighting], entrances: Entrances) -> List<Sighting> {
  proved require @has_entrances(entrances) and @is_ending(ending, entrances)
  claim @is_trail(result) and ends_with(result, ending)

  var above = List<Sighting>()
  first = ending.first() else panic("an ending has an entry")
  spec var highest = first
  var ways = entrances_above(first, entrances)
  while ways.first() is some(entrance) {
    invariant @is_reached(highest, entrances) and highest == (above.last() else ending[0])
    invariant ways == entrances[highest.folder]
    invariant @goes_down(above.reversed() + ending)
    decreases @level(highest.folder)

    proof inside_is_deeper(self, entrance)
    proof goes_down_from(self, entrance, above.reversed() + ending)
    above.push(entrance)
    spec highest = entrance
    ways = entrances_above(entrance, entrances)
  }

  above.reverse()
  above.extend(ending)
  above
}

// Whether this leads to the same entry as the trail, and starts higher up than `trail[low]`.
pub spec fn Tree.forks_from(
  self,
  ending: [Sighting],
  trail: [Sighting],
  low: Int,
  entrances: Entrances,
) -> Bool {
  0 <= low < trail.size
    and @is_ending(ending, entrances)
    and ending.last() == trail.last()
    and @level(ending[0].folder) < @level(trail[low].folder)
}

// A bound on how many trails are tried for an ending. Each try swaps it for others that start
// higher up, and no list has this many items.
pub spec fn Tree.search_cost(self, ending: [Sighting]) -> Int {
  claim result >= 1

  if ending.first() is some(highest) { cost_at(@level(highest.folder) + 1) } else { 1 }
}

// Of the trails that end with `trail[low..]`, some don't end with `trail[high..]`. This returns
// their endings, each of which starts where it last differs from this trail.
pub fn Tree.other_endings(
  self,
  trail: [Sighting],
  high: Size,
  low: Int,
  entrances: Entrances,
) -> List<List<Sighting>> {
  proved require high < trail.size and 0 <= low < trail.size
  proved require @has_entrances(entrances) and @is_trail(trail)
  claim every ending in result { @forks_from(ending, trail, low, entrances) }
  claim result.sum(ending => @search_cost(ending)) < @search_cost(trail[low..])
  claim every other: Trail {
    if @is_trail(other.sightings) and ends_with(other.sightings, trail[low..]) {
      ends_with(other.sightings, trail[min(high, low)..])
        or any ending in result { ends_with(other.sightings, ending) }
    }
  }

  // An importer's release needs this test, for the same reason as `node_in`.
  if low >= trail.size { panic("an ending has an entry") }

  var endings = List<List<Sighting>>()
  for at in high..low {
    // Each trail that's left this one so far has an ending in the list.
    invariant every other: Trail {
      if @is_trail(other.sightings) and ends_with(other.sightings, trail[max(at, high)..]) {
        ends_with(other.sightings, trail[high..])
          or any ending in endings { ends_with(other.sightings, ending) }
      }
    }

    proof trail_is_reached(self, trail, at + 1, entrances)
    spec earlier = endings
    others = entrances_above(trail[at + 1], entrances)
    for done, other in others {
      invariant earlier.is_prefix_of(endings)
        and every ending in endings { @forks_from(ending, trail, low, entrances) }
      invariant every tried in others[..done] {
        tried == trail[at] or any ending in endings { ending == [tried] + trail[at + 1..] }
      }

      proof fork_is_ending(self, trail, at + 1, low, other, entrances)
      if other != trail[at] { endings.push([other] + trail[at + 1..]) }
    }

    prove every other: Trail {
      if @is_trail(other.sightings) and ends_with(other.sightings, trail[at + 1..]) {
        ends_with(other.sightings, trail[at..])
          or any ending in endings { ends_with(other.sightings, ending) }
      }
    } by {
      comes_by_an_entrance(self, trail, at + 1, other.sightings, entrances)
    }
  }

  proof forks_cost_less(self, endings, trail[low..])
  endings
}
