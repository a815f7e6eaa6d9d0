// What follows from the plain lookup.
import ../paths { Part, is_name, parts_of, spelling_reads_back }
import ../rules/loops
import ../rules/plain { Position, first_missing, is_missing, point_of, shown }
import ../tree { Id, Tree, on_route, same_layers_go_on }

// The size of a lookup's shortest route from here on, until it goes back to the root by a slash.
pub spec fn least_depth<T: Owned>(tree: Tree<T>, here: Position, links_left: Int) -> Int {
  opaque

  decreases (max(0, links_left), here.parts.size)
  claim 0 <= result <= here.route.size

  if not here.can_go_on(tree) or here.parts[0] is :root { return here.route.size }
  if not here.is_at_link(tree) {
    return min(here.route.size, least_depth(tree, here.next(tree), links_left))
  }

  if links_left <= 0 { here.route.size } else { least_depth(tree, here.next(tree), links_left - 1) }
}

// How many of its last `own` parts a lookup still hasn't taken when it stops.
pub spec fn untaken<T: Owned>(tree: Tree<T>, here: Position, links_left: Int, own: Int) -> Int {
  opaque

  decreases (max(0, links_left), here.parts.size)
  claim result <= own

  if not here.can_go_on(tree) { return own }
  fewer = min(own, here.parts.size - 1)
  if not here.is_at_link(tree) { return untaken(tree, here.next(tree), links_left, fewer) }
  if links_left <= 0 { own } else { untaken(tree, here.next(tree), links_left - 1, fewer) }
}

// The parts that name these entries.
pub spec fn name_parts<T: Owned>(tree: Tree<T>, ids: [Id]) -> [Part] {
  ids.map(id => if tree.nodes.get(id) is some(node) { Part.name(node.name) } else { :here })
}

// A route's path has only names, and goes straight down that route. It follows no link before its
// last name.
pub proof fn path_goes_straight<T: Owned>(
  tree: Tree<T>,
  route: [Id],
  keeps_last: Bool,
  links_left: Int,
) {
  require tree.is_route(route)

  start = Position { parts: parts_of(tree.path_of(route)), keeps_last }
  claim start.parts == [Part.root] + name_parts(tree, route)
  claim if keeps_last or not tree.is_link(point_of(route)) {
    start.end(tree, links_left) == Position { route, parts: [], keeps_last }
      and start.links(tree, links_left).is_empty()
  }

  claim if not route.is_empty() {
    start.end(tree, links_left)
        == partway(tree, route, route.size - 1, keeps_last).end(tree, links_left)
      and start.links(tree, links_left)
        == partway(tree, route, route.size - 1, keeps_last).links(tree, links_left)
  }

  // No name on a route is a dot or has a slash.
  prove every i in 0..route.size {
    tree.nodes.get(route[i]) is some(node) and is_name(node.name)
  }

  spelling_reads_back(tree.names_of(route), name_parts(tree, route))
  unfold start.end(tree, links_left)
  unfold start.links(tree, links_left)
  if not route.is_empty() {
    goes_partway(tree, route, route.size - 1, keeps_last, links_left)
  }

  if keeps_last or not tree.is_link(point_of(route)) {
    goes_partway(tree, route, route.size, keeps_last, links_left)
  }
}

pub spec fn partway<T: Owned>(tree: Tree<T>, route: [Id], done: Int, keeps_last: Bool) -> Position {
  require 0 <= done <= route.size

  Position { route: route[..done], parts: name_parts(tree, route)[done..], keeps_last }
}

proof fn goes_partway<T: Owned>(
  tree: Tree<T>,
  route: [Id],
  done: Int,
  keeps_last: Bool,
  links_left: Int,
) {
  require tree.is_route(route) and 0 <= done <= route.size
  require done < route.size or keeps_last or not tree.is_link(point_of(route))

  top = partway(tree, route, 0, keeps_last)
  there = partway(tree, route, done, keeps_last)
  claim top.end(tree, links_left) == there.end(tree, links_left)
  claim top.links(tree, links_left) == there.links(tree, links_left)

  if done > 0 {
    goes_partway(tree, route, done - 1, keeps_last, links_left)
    above = partway(tree, route, done - 1, keeps_last)

    // The next name finds the next entry, which is no link if the route goes on.
    on_route(tree, route, done - 1)
    prove above.entry_ahead(tree) == route[done - 1]
    prove above.can_go_on(tree)
    prove done == route.size or tree.is_folder(tree.shown_at(route[done - 1])) by {
      if done < route.size { on_route(tree, route, done) }
    }

    prove not above.is_at_link(tree)
    prove above.next(tree) == there
    unfold above.end(tree, links_left)
    unfold above.links(tree, links_left)
  }
}

// Where the lookup of a route's path stands, with just its last name left.
pub spec fn before_last<T: Owned>(tree: Tree<T>, route: [Id]) -> Position {
  partway(tree, route, max(0, route.size - 1), false)
}

// A lookup that starts there passes no link to get there, and ends just as the whole path's does.
pub proof fn path_leads_to_last<T: Owned>(tree: Tree<T>, route: [Id], limit: Int) {
  require tree.is_route(route) and not route.is_empty()

  (start, there) = (Position { parts: parts_of(tree.path_of(route)) }, before_last(tree, route))
  claim not tree.path_of(route).is_empty()
  claim tree.is_route(there.route) and every id in there.route { tree.is_folder(id) }
  claim start.end(tree, limit) == there.end(tree, limit)
  claim start.links(tree, limit) == there.links(tree, limit)
  claim loops.is_hopeless(tree, start) == loops.is_hopeless(tree, there)

  path_goes_straight(tree, route, false, limit)
  prove every at in 0..route.size - 1 { tree.is_folder(route[at]) } by {
    on_route(tree, route, at + 1)
  }

  prove every other: Size { start.end(tree, other) == there.end(tree, other) } by {
    path_goes_straight(tree, route, false, other)
  }
}

// If a path's ".." steps don't take it above its route's last few entries, then it works just as
// well by any other route that ends with those, in a folder with the same layers.
pub proof fn ending_decides<T: Owned>(
  tree: Tree<T>,
  route: [Id],
  other: [Id],
  high: Int,
  limit: Int,
) {
  other_high = other.size - (route.size - high)

  require tree.is_route(route) and tree.is_route(other) and 0 <= high < route.size
  require other_high >= 0 and other[other_high..] == route[high..]
  require tree.layers_at(other[..other_high]) == tree.layers_at(route[..high])
  require if high == 0 {
    other_high == 0
  } else {
    least_depth(tree, before_last(tree, route), limit) >= high
  }

  claim if Position { parts: parts_of(tree.path_of(route)) }.found(tree, limit) is not none {
    Position { parts: parts_of(tree.path_of(other)) }.found(tree, limit) is not none
  }

  if high > 0 {
    path_goes_straight(tree, route, false, limit)
    path_goes_straight(tree, other, false, limit)
    here = Position {
      route: route[high..route.size - 1],
      parts: name_parts(tree, route)[route.size - 1..],
    }

    prove partway(tree, route, route.size - 1, false) == below(route[..high], here)
    prove name_parts(tree, other)[other.size - 1..] == here.parts
    prove other[..other.size - 1] == other[..other_high] + here.route
    top_is_unseen(tree, route[..high], other[..other_high], here, limit)
  }
}

spec fn below(top: [Id], here: Position) -> Position {
  Position { ..here, route: top + here.route }
}

proof fn top_is_unseen<T: Owned>(
  tree: Tree<T>,
  top: [Id],
  other_top: [Id],
  here: Position,
  links_left: Int,
) {
  require tree.layers_at(top) == tree.layers_at(other_top)
  require 0 < top.size <= least_depth(tree, below(top, here), links_left)
  decreases (max(0, links_left), here.parts.size)

  (one, other) = (below(top, here), below(other_top, here))
  claim one.end(tree, links_left).parts == other.end(tree, links_left).parts

  same_layers_go_on(tree, top, other_top, here.route)
  prove shown(tree, one.route) == shown(tree, other.route)
  prove one.entry_ahead(tree) == other.entry_ahead(tree)
  prove one.can_go_on(tree) == other.can_go_on(tree)
  prove one.target_ahead(tree) == other.target_ahead(tree)
  unfold least_depth(tree, one, links_left)
  if one.is_at_link(tree) {
    if links_left > 0 {
      later = Position { ..here, parts: one.next(tree).parts }
      top_is_unseen(tree, top, other_top, later, links_left - 1)
    }
  } else if one.can_go_on(tree) and here.parts[0] is not :root {
    // After a step to the root the two are the same, so that case needs nothing.
    later = Position { ..one.next(tree), route: one.next(tree).route[top.size..] }
    prove other.next(tree) == below(other_top, later)
    top_is_unseen(tree, top, other_top, later, links_left)
  }
}

pub spec fn extended(here: Position, rest: [Part], keeps_last: Bool) -> Position {
  Position { route: here.route, parts: here.parts + rest, keeps_last }
}

// The parts that come later make no difference until they're reached.
pub proof fn step_ignores_rest<T: Owned>(
  tree: Tree<T>,
  here: Position,
  rest: [Part],
  keeps_last: Bool,
) {
  require not here.keeps_last
    and not here.parts.is_empty()
    and (not rest.is_empty() or not keeps_last)

  longer = extended(here, rest, keeps_last)
  claim longer.can_go_on(tree) == here.can_go_on(tree)
  claim longer.target_ahead(tree) == here.target_ahead(tree)
  claim longer.path_ahead(tree) == here.path_ahead(tree)
  claim longer.next(tree) == extended(here.next(tree), rest, keeps_last)
}

// A lookup that keeps its last name finds that name's folder, and then just steps down.
pub proof fn last_name_is_kept<T: Owned>(
  tree: Tree<T>,
  start: Position,
  name: Text,
  links_left: Int,
) {
  require not start.keeps_last
  decreases (max(0, links_left), start.parts.size)

  whole = extended(start, [Part.name(name)], true)
  claim if start.found(tree, links_left) is some(folder)
      and tree.is_folder(shown(tree, folder))
      and tree.entry_at(folder, name) is some(id) {
    whole.found(tree, links_left) == folder + [id]
  } else {
    whole.found(tree, links_left) is none
  }

  if not start.parts.is_empty() {
    step_ignores_rest(tree, start, [Part.name(name)], true)
    if start.is_at_link(tree) {
      if links_left > 0 {
        last_name_is_kept(tree, start.next(tree), name, links_left - 1)
      }
    } else if start.can_go_on(tree) {
      last_name_is_kept(tree, start.next(tree), name, links_left)
    }
  }
}

// A lookup stops with just `rest` left, and none of it taken, if the parts before it are found and
// it can't be started. It stops that way only if they're found.
proof fn rest_is_untaken<T: Owned>(
  tree: Tree<T>,
  start: Position,
  rest: [Part],
  links_left: Int,
  own: Int,
) {
  require not start.keeps_last and 0 < rest.size <= own <= start.parts.size + rest.size
  decreases (max(0, links_left), start.parts.size)

  whole = extended(start, rest, false)
  (end, untaken) = (whole.end(tree, links_left), untaken(tree, whole, links_left, own))
  claim if start.found(tree, links_left) is some(route)
      and not Position { route, parts: rest }.can_go_on(tree) {
    end == Position { route, parts: rest } and untaken == rest.size
  }

  claim if untaken == rest.size and end.parts.size == rest.size {
    start.found(tree, links_left) == end.route and end.parts == rest
  }

  if not start.parts.is_empty() {
    step_ignores_rest(tree, start, rest, false)
    fewer = min(own, whole.parts.size - 1)
    if start.is_at_link(tree) {
      if links_left > 0 {
        rest_is_untaken(tree, start.next(tree), rest, links_left - 1, fewer)
      }
    } else if start.can_go_on(tree) {
      rest_is_untaken(tree, start.next(tree), rest, links_left, fewer)
    }
  }
}

// A path has a missing name just when its lookup stops at one, with only its own parts left.
pub proof fn missing_name_stops_lookup<T: Owned>(tree: Tree<T>, parts: [Part], limit: Int) {
  start = Position { parts }
  end = start.end(tree, limit)
  claim if end.is_at_missing(tree) and untaken(tree, start, limit, parts.size) == end.parts.size {
    at = parts.size - end.parts.size
    first_missing(tree, parts, limit) == at
      and Position { parts: parts[..at] }.found(tree, limit) == end.route
  } else {
    first_missing(tree, parts, limit) is none
  }

  prove every at in 0..parts.size {
    is_missing(tree, parts, at, limit)
        == (end.is_at_missing(tree)
          and untaken(tree, start, limit, parts.size) == end.parts.size
          and at == parts.size - end.parts.size)
      and (not is_missing(tree, parts, at, limit)
        or Position { parts: parts[..at] }.found(tree, limit) == end.route)
  } by {
    rest_is_untaken(tree, Position { parts: parts[..at] }, parts[at..], limit, parts.size)
  }
}
