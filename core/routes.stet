// Finds the routes to an entry by going up from it. Mounts within mounts can give it more routes
// than could ever be listed, so they're handled in groups that share an ending.
part of tree

// For each folder that some path reaches, the entries that such a path can name to get there. The
// folder that's shown at the root has none.
pub type Entrances = Map<Id, List<Id>>

pub spec fn Tree.has_entrances(self, entrances: Entrances) -> Bool {
  @has_only(entrances) and every id, node in @nodes {
    if entrances.has(node.parent) { @is_entered_by(id, entrances) }
  }
}

// Whether each folder has a way in, and each of those is real.
spec fn Tree.has_only(self, entrances: Entrances) -> Bool {
  entrances.has(@shown_at(root))
    and (every folder, ids in entrances {
      @nodes.has(folder) and (folder == @shown_at(root) or not ids.is_empty())
    })
    and every folder, ids in entrances {
      every id in ids { @is_reached(id, entrances) and @shown_at(id) == folder }
    }
}

// Whether, if this entry is a folder, it's listed as a way into what it shows.
spec fn Tree.is_entered_by(self, id: Id, entrances: Entrances) -> Bool {
  id == root or not @is_folder(id) or (entrances.get(@shown_at(id)) is some(ids) and ids.has(id))
}

pub spec fn Tree.is_reached(self, id: Id, entrances: Entrances) -> Bool {
  id != root and @nodes.get(id) is some(node) and entrances.has(node.parent)
}

// Whether each of these entries is in the folder that the one before it shows.
spec fn Tree.goes_down(self, ids: [Id]) -> Bool {
  every i, id in ids {
    id != root and @nodes.get(id) is some(node) and (i == 0 or node.parent == @shown_at(ids[i - 1]))
  }
}

pub spec fn Tree.is_ending(self, ids: [Id], entrances: Entrances) -> Bool {
  not ids.is_empty() and @is_reached(ids[0], entrances) and @goes_down(ids)
}

pub spec fn ends_with(route: [Id], ending: [Id]) -> Bool {
  ending.size <= route.size and route[route.size - ending.size..] == ending
}

pub fn Tree.entrances(self) -> Entrances {
  claim @has_entrances(result)

  var entrances = Entrances(), pending: List<Id> = [@shown_at(root)]
  entrances[@shown_at(root)] = []
  while pending.pop() is some(folder) {
    invariant @has_only(entrances) and every next in pending { entrances.has(next) }
    invariant every id, node in @nodes {
      if entrances.has(node.parent) { pending.has(node.parent) or @is_entered_by(id, entrances) }
    }

    decreases @next_id - entrances.size + pending.size

    proof pigeonhole_in_range(entrances.keys(), id => id, 0, @next_id)
    spec done = entrances.size - pending.size
    inside = @node(folder).children.values()
    proof entries_are_distinct(self, folder)
    for at, id in inside {
      invariant @has_only(entrances)
        and entrances.has(folder)
        and every next in pending { entrances.has(next) }
      invariant entrances.size - pending.size == done
      invariant every other, node in @nodes {
        if entrances.has(node.parent) {
          pending.has(node.parent) or @is_entered_by(other, entrances) or inside[at..].has(other)
        }
      }

      if not @is_folder(id) { continue }
      if not entrances.has(@shown_at(id)) { pending.push(@shown_at(id)) }
      entrances.get_or_insert(@shown_at(id), []).push(id)
    }
  }

  entrances
}

// Returns the ways into the folder that this entry is in.
fn Tree.entrances_above(self, id: Id, entrances: Entrances) -> [Id] {
  from entrances
  proved require @is_reached(id, entrances)

  entrances.get(@node(id).parent) else panic("a path reaches the entry")
}

// Returns one of the routes that end with these entries.
pub fn Tree.route_ending_with(self, ending: [Id], entrances: Entrances) -> List<Id> {
  proved require @has_entrances(entrances) and @is_ending(ending, entrances)
  claim @is_route(result) and ends_with(result, ending)

  var above = List<Id>(), highest = ending.first() else panic("an ending has an entry")
  while @entrances_above(highest, entrances).first() is some(entrance) {
    invariant @is_reached(highest, entrances) and highest == (above.last() else ending[0])
    invariant @goes_down(above.reversed() + ending)
    decreases @rank(highest)

    proof shown_is_deeper(self, entrance, highest)
    proof goes_down_from(self, entrance, above.reversed() + ending)
    above.push(entrance)
    highest = entrance
  }

  above.reversed() + ending
}

// Whether this leads to the same entry as the route, and starts higher up than `route[low]`.
pub spec fn Tree.forks_from(
  self,
  ending: [Id],
  route: [Id],
  low: Int,
  entrances: Entrances,
) -> Bool {
  0 <= low < route.size
    and @is_ending(ending, entrances)
    and ending.last() == route.last()
    and @rank(ending[0]) < @rank(route[low])
}

// A bound on how many routes are tried for an ending. Each try swaps it for others that start
// higher up, and no list has this many items.
pub spec fn Tree.search_cost(self, ending: [Id]) -> Int {
  claim result >= 1

  cost_at(@rank(ending.first() else root))
}

// Of the routes that end with `route[low..]`, some don't end with `route[high..]`. This returns
// their endings, each of which starts where it last differs from this route.
pub fn Tree.other_endings(
  self,
  route: [Id],
  high: Size,
  low: Int,
  entrances: Entrances,
) -> List<List<Id>> {
  proved require high < route.size and 0 <= low < route.size
  proved require @has_entrances(entrances) and @is_route(route)
  claim every ending in result { @forks_from(ending, route, low, entrances) }
  claim result.sum(ending => @search_cost(ending)) < @search_cost(route[low..])
  claim every other: Route {
    if @is_route(other.ids) and ends_with(other.ids, route[low..]) {
      ends_with(other.ids, route[min(high, low)..])
        or any ending in result { ends_with(other.ids, ending) }
    }
  }

  // An importer's release needs this test, for the same reason as `node_in`.
  if low >= route.size { panic("an ending has an entry") }

  var endings = List<List<Id>>()
  for at in high..low {
    // Each route that's left this one so far has an ending in the list.
    invariant every other: Route {
      if @is_route(other.ids) and ends_with(other.ids, route[max(at, high)..]) {
        ends_with(other.ids, route[high..])
          or any ending in endings { ends_with(other.ids, ending) }
      }
    }

    proof route_is_reached(self, route, at + 1, entrances)
    spec earlier = endings
    others = @entrances_above(route[at + 1], entrances)
    for done, other in others {
      invariant earlier.is_prefix_of(endings)
        and every ending in endings { @forks_from(ending, route, low, entrances) }
      invariant every tried in others[..done] {
        tried == route[at] or any ending in endings { ending == [tried] + route[at + 1..] }
      }

      proof fork_is_ending(self, route, at + 1, low, other, entrances)
      if other != route[at] { endings.push([other] + route[at + 1..]) }
    }

    prove every other: Route {
      if @is_route(other.ids) and ends_with(other.ids, route[at + 1..]) {
        ends_with(other.ids, route[at..]) or any ending in endings { ends_with(other.ids, ending) }
      }
    } by {
      comes_by_an_entrance(self, route, at + 1, other.ids, entrances)
    }
  }

  proof forks_cost_less(self, endings, route[low..])
  endings
}
