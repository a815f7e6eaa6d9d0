// What a path means. This is the textbook lookup, which puts a link's target in place of its name
// and goes on until it has no links left to spend. It has no notion of a loop.
import ../paths { Part, parts_of, spelled }
import ../problem { Problem }
import ../tree { Id, Tree, root }
import ./loops

// Where a lookup stands, and what's left of its path.
pub spec data Position {
  route: List<Id> = [],
  parts: List<Part>,
  keeps_last: Bool = false,  // Whether a link that's the very last part is left as it is.
}

// The entry that a route names, which a mount may cover.
pub spec fn point_of(route: [Id]) -> Id { route.last() else root }

// The entry that's shown at the end of a route. For a folder, that's its top layer.
pub spec fn shown<T: Owned>(tree: Tree<T>, route: [Id]) -> Id { tree.shown_at(point_of(route)) }

// The entry that the next part names.
pub spec fn Position.entry_ahead<T: Owned>(self, tree: Tree<T>) -> Id? {
  if @parts.first() is some(:name(name)) { tree.entry_at(@route, name) } else { none }
}

// The canonical path of the next part, whether or not it exists.
pub spec fn Position.path_ahead<T: Owned>(self, tree: Tree<T>) -> [u8] {
  if @parts.first() is some(:name(name)) { spelled(tree.names_of(@route) + [name]) } else { [] }
}

// What's stored in the link that has to be followed next.
pub spec fn Position.target_ahead<T: Owned>(self, tree: Tree<T>) -> Text? {
  if @keeps_last and @parts.size == 1 { return none }
  id = @entry_ahead(tree) else return none
  if tree.nodes.get(id) is some(node) and node.entry is :link(target) { target } else { none }
}

pub spec fn Position.is_at_link<T: Owned>(self, tree: Tree<T>) -> Bool {
  @can_go_on(tree) and @target_ahead(tree) is not none
}

pub spec fn Position.can_go_on<T: Owned>(self, tree: Tree<T>) -> Bool {
  @parts.first() is some(part)
    and tree.is_folder(shown(tree, @route))
    and (part is not :name(_) or @entry_ahead(tree) is not none)
}

pub spec fn Position.next<T: Owned>(self, tree: Tree<T>) -> Position {
  if not @can_go_on(tree) { return self }

  rest = @parts[1..]
  if @target_ahead(tree) is some(target) {
    return Position { ..self, parts: parts_of(target) + rest }
  }

  route = match @parts[0] {
    :root => []
    :here => @route
    :up => @route[..max(0, @route.size - 1)]
    :name(_) => @route + [@entry_ahead(tree) else root]
  }

  Position { ..self, route, parts: rest }
}

// Where the lookup stops: with no parts left, at a dead end, or at one link too many.
pub spec fn Position.end<T: Owned>(self, tree: Tree<T>, links_left: Int) -> Position {
  opaque

  decreases (max(0, links_left), @parts.size)

  if not @can_go_on(tree) { return self }
  if not @is_at_link(tree) { return @next(tree).end(tree, links_left) }
  if links_left <= 0 { self } else { @next(tree).end(tree, links_left - 1) }
}

// The links that it meets on the way there, in order, with the one that's too many.
pub spec fn Position.links<T: Owned>(self, tree: Tree<T>, links_left: Int) -> [[u8]] {
  opaque

  decreases (max(0, links_left), @parts.size)

  if not @can_go_on(tree) { return [] }
  if not @is_at_link(tree) { return @next(tree).links(tree, links_left) }
  [@path_ahead(tree)] + if links_left <= 0 { [] } else { @next(tree).links(tree, links_left - 1) }
}

// The route to the entry that the lookup finds.
pub spec fn Position.found<T: Owned>(self, tree: Tree<T>, link_limit: Int) -> List<Id>? {
  end = @end(tree, link_limit)
  if end.parts.is_empty() { end.route } else { none }
}

// Whether the parts before this one lead to a folder, and this one is a name that it doesn't have.
pub spec fn is_missing<T: Owned>(tree: Tree<T>, parts: [Part], at: Int, link_limit: Int) -> Bool {
  0 <= at < parts.size
    and Position { parts: parts[..at] }.found(tree, link_limit) is some(route)
    and Position { route, parts: parts[at..] }.is_at_missing(tree)
}

pub spec fn Position.is_at_missing<T: Owned>(self, tree: Tree<T>) -> Bool {
  @parts.first() is some(:name(_))
    and tree.is_folder(shown(tree, @route))
    and @entry_ahead(tree) is none
}

pub spec fn first_missing<T: Owned>(tree: Tree<T>, parts: [Part], link_limit: Int) -> Int? {
  opaque

  claim if result is some(at) {
    is_missing(tree, parts, at, link_limit)
  } else {
    every at in 0..parts.size { not is_missing(tree, parts, at, link_limit) }
  }

  range_list(0, parts.size).find_where(at => is_missing(tree, parts, at, link_limit))
}

// Whether this is the reason why the lookup finds nothing.
pub spec fn Position.fails_with<T: Owned>(
  self,
  tree: Tree<T>,
  link_limit: Int,
  problem: Problem,
) -> Bool {
  end = @end(tree, link_limit)
  match problem {
    :too_many_links(links) => end.is_at_link(tree) and as_bytes(links) == @links(tree, link_limit)
    :link_loop(links) => loops.is_loop(tree, links)
      and loops.is_hopeless(tree, self)
      and every link in links { @links(tree, link_limit).has(link) }
    else => end.is_dead_end(tree, problem)
  }
}

pub spec fn Position.is_dead_end<T: Owned>(self, tree: Tree<T>, problem: Problem) -> Bool {
  if @parts.is_empty() or @can_go_on(tree) { return false }

  if tree.is_folder(shown(tree, @route)) {
    problem is :missing(path) and path == @path_ahead(tree)
  } else {
    problem is :not_a_folder(path) and path == tree.path_of(@route)
  }
}

pub spec fn as_bytes(texts: [Text]) -> [[u8]] { texts.map(text => text.bytes) }
