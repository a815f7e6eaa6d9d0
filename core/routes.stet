// Finds the routes to an entry by going up from it. Mounts within mounts can give it more routes
// than could ever be listed, so they're handled in groups that share an ending.
part of tree

// For each folder that some path reaches, the entries that such a path can name to get there. The
// folder that's shown at the root has none.
pub type Entrances = Map<Id, List<Id>>

pub fn Tree.entrances(self) -> Entrances {
  var entrances = Entrances(), pending: List<Id> = [@shown_at(root)]
  entrances[@shown_at(root)] = []
  while pending.pop() is some(folder) {
    for _, id in @node(folder).children {
      if not @is_folder(id) { continue }
      if not entrances.has(@shown_at(id)) { pending.push(@shown_at(id)) }
      entrances.get_or_insert(@shown_at(id), []).push(id)
    }
  }

  entrances
}

// Returns the ways into the folder that this entry is in.
fn Tree.entrances_above(self, id: Id, entrances: Entrances) -> [Id] {
  from entrances

  entrances.get(@node(id).parent) else panic("a path reaches the entry")
}

// Returns one of the routes that end with these entries.
pub fn Tree.route_ending_with(self, ending: [Id], entrances: Entrances) -> List<Id> {
  var above = List<Id>(), highest = ending.first() else panic("an ending has an entry")
  while @entrances_above(highest, entrances).first() is some(entrance) {
    above.push(entrance)
    highest = entrance
  }

  above.reversed() + ending
}

// Of the routes that end with `route[low..]`, some don't end with `route[high..]`. This returns
// their endings, each of which starts where it last differs from this route.
pub fn Tree.other_endings(
  self,
  route: [Id],
  high: Size,
  low: Size,
  entrances: Entrances,
) -> List<List<Id>> {
  require low < route.size

  var endings = List<List<Id>>()
  for at in high..low {
    for other in @entrances_above(route[at + 1], entrances) {
      if other != route[at] { endings.push([other] + route[at + 1..]) }
    }
  }

  endings
}
