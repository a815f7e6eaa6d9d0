// What follows from the plain lookup. None of this is built.
import ./paths { Part, is_name, parts_of, spelling_reads_back }
import ./plain { Position, shown }
import ./tree { Id, Tree, root }

// The parts that name these entries.
pub spec fn name_parts<T: Owned>(tree: Tree<T>, ids: [Id]) -> [Part] {
  tree.names_of(ids).map(name => Part.name(name))
}

// A route's path has only names, and goes straight down that route. It follows no link before its
// last name.
pub proof fn path_goes_straight<T: Owned>(
  tree: Tree<T>,
  route: [Id],
  keeps_last: Bool,
  links_left: Int,
) {
  require tree.is_route(route)

  start = Position { parts: parts_of(tree.path_of(route)), keeps_last }
  claim start.parts == [Part.root] + name_parts(tree, route)
  claim if keeps_last or not tree.is_link(route.last() else root) {
    start.end(tree, links_left) == Position { route, parts: [], keeps_last }
      and start.links(tree, links_left).is_empty()
  }

  claim if not route.is_empty() {
    start.end(tree, links_left)
      == partway(tree, route, route.size - 1, keeps_last).end(tree, links_left)
  }

  spelling_reads_back(tree.names_of(route))
  unfold start.end(tree, links_left)
  unfold start.links(tree, links_left)
  prove start.next(tree) == partway(tree, route, 0, keeps_last)
  if not route.is_empty() {
    goes_partway(tree, route, route.size - 1, keeps_last, links_left)
  }

  if keeps_last or not tree.is_link(route.last() else root) {
    goes_partway(tree, route, route.size, keeps_last, links_left)
    unfold partway(tree, route, route.size, keeps_last).end(tree, links_left)
    unfold partway(tree, route, route.size, keeps_last).links(tree, links_left)
  }
}

pub spec fn partway<T: Owned>(tree: Tree<T>, route: [Id], done: Int, keeps_last: Bool) -> Position {
  require 0 <= done <= route.size

  Position { route: route[..done], parts: name_parts(tree, route)[done..], keeps_last }
}

proof fn goes_partway<T: Owned>(
  tree: Tree<T>,
  route: [Id],
  done: Int,
  keeps_last: Bool,
  links_left: Int,
) {
  require tree.is_route(route) and 0 <= done <= route.size
  require done < route.size or keeps_last or not tree.is_link(route.last() else root)

  top = partway(tree, route, 0, keeps_last)
  there = partway(tree, route, done, keeps_last)
  claim top.end(tree, links_left) == there.end(tree, links_left)
  claim top.links(tree, links_left) == there.links(tree, links_left)

  if done > 0 {
    goes_partway(tree, route, done - 1, keeps_last, links_left)
    above = partway(tree, route, done - 1, keeps_last)
    prove above.entry_ahead(tree) == route[done - 1]
    prove above.can_go_on(tree)
    prove done == route.size or tree.is_folder(tree.shown_at(route[done - 1])) by {
      if done < route.size {
        prove tree.child(tree.shown_at(route[done - 1]), tree.nodes[route[done]].name)
          == route[done]
      }
    }

    prove not above.is_at_link(tree)
    prove above.next(tree) == there
    unfold above.end(tree, links_left)
    unfold above.links(tree, links_left)
  }
}

pub spec fn extended(here: Position, rest: [Part], keeps_last: Bool) -> Position {
  Position { route: here.route, parts: here.parts + rest, keeps_last }
}

// The parts that come later make no difference until they're reached.
pub proof fn step_ignores_rest<T: Owned>(
  tree: Tree<T>,
  here: Position,
  rest: [Part],
  keeps_last: Bool,
) {
  require not here.keeps_last
    and not here.parts.is_empty()
    and (not rest.is_empty() or not keeps_last)

  longer = extended(here, rest, keeps_last)
  claim longer.can_go_on(tree) == here.can_go_on(tree)
  claim longer.target_ahead(tree) == here.target_ahead(tree)
  claim longer.path_ahead(tree) == here.path_ahead(tree)
  claim longer.next(tree) == extended(here.next(tree), rest, keeps_last)
}

// A lookup that keeps its last name finds that name's folder, and then just steps down.
pub proof fn last_name_is_kept<T: Owned>(
  tree: Tree<T>,
  start: Position,
  name: Text,
  links_left: Int,
) {
  require not start.keeps_last
  decreases (max(0, links_left), start.parts.size)

  whole = extended(start, [Part.name(name)], true)
  claim if start.found(tree, links_left) is some(folder)
      and tree.is_folder(shown(tree, folder))
      and tree.child(shown(tree, folder), name) is some(id) {
    whole.found(tree, links_left) == folder + [id]
  } else {
    whole.found(tree, links_left) is none
  }

  unfold start.end(tree, links_left)
  unfold whole.end(tree, links_left)
  if start.parts.is_empty() {
    unfold whole.next(tree).end(tree, links_left)
  } else {
    step_ignores_rest(tree, start, [Part.name(name)], true)
    if start.is_at_link(tree) {
      if links_left > 0 {
        last_name_is_kept(tree, start.next(tree), name, links_left - 1)
      }
    } else if start.can_go_on(tree) {
      last_name_is_kept(tree, start.next(tree), name, links_left)
    }
  }
}
