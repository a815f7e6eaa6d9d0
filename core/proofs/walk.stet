// How a walk's tasks and open links stand for a position of the plain lookup.
part of walk

pub spec fn Walk.is_in<T: Owned>(self, tree: Tree<T>) -> Bool {
  are_along(tree, @route, @views, @atlas)
}

// Whether it has followed no path since it was put where it stands.
pub spec fn Walk.is_fresh(self) -> Bool {
  @tasks.is_empty() and @open_links.is_empty() and @followed_links.is_empty() and not @has_restarted
}

pub spec fn Walk.avoids_links<T: Owned>(self, tree: Tree<T>) -> Bool {
  every id in @route {
    tree.nodes.get(id) is some(node) and node.entry is not :link(_)
  }
}

// Whether this is a route, and these are the views of the root and of each entry on it.
spec fn are_along<T: Owned>(tree: Tree<T>, route: [Id], views: [View], atlas: Atlas) -> Bool {
  opaque

  claim if result { tree.is_route(route) }

  tree.is_route(route)
    and atlas.is_of(tree)
    and views.size == route.size + 1
    and every i, view in views { atlas.shows(view, tree.layers_at(route[..i])) }
}

proof fn view_along<T: Owned>(tree: Tree<T>, route: [Id], views: [View], atlas: Atlas, depth: Int) {
  require are_along(tree, route, views, atlas) and 0 <= depth <= route.size
  claim atlas.is_of(tree) and views.size == route.size + 1
  claim atlas.shows(views[depth], tree.layers_at(route[..depth]))
}

proof fn go_back_along<T: Owned>(
  tree: Tree<T>,
  route: [Id],
  views: [View],
  atlas: Atlas,
  kept: Int,
) {
  require are_along(tree, route, views, atlas) and 0 <= kept <= route.size
  claim are_along(tree, route[..kept], views[..kept + 1], atlas)

  if kept < route.size { on_route(tree, route, kept) }
}

// What a walk's `least_depth` will be when it stops. It's -1 if the walk is higher than that now.
spec fn final_depth<T: Owned>(
  tree: Tree<T>,
  here: Position,
  links_left: Int,
  least: Int,
  has_restarted: Bool,
) -> Int {
  opaque

  claim if here.parts.is_empty() { result == least or result == -1 }
  claim if not has_restarted and least == here.route.size {
    result == least_depth(tree, here, links_left)
  }

  if has_restarted { return least }
  if least > here.route.size { -1 } else { min(least, least_depth(tree, here, links_left)) }
}

// What it is after the next part.
spec fn depth_after(here: Position, least: Int, has_restarted: Bool) -> Int {
  opaque
  if here.parts.first() is some(:up) and not has_restarted {
    min(least, max(0, here.route.size - 1))
  } else {
    least
  }
}

proof fn depth_goes_on<T: Owned>(
  tree: Tree<T>,
  here: Position,
  links_left: Int,
  least: Int,
  has_restarted: Bool,
) {
  require final_depth(tree, here, links_left, least, has_restarted) >= 0

  left = if here.is_at_link(tree) { links_left - 1 } else { links_left }
  claim if here.can_go_on(tree) and left >= 0 {
    final_depth(tree, here, links_left, least, has_restarted) == final_depth(
      tree,
      here.next(tree),
      left,
      depth_after(here, least, has_restarted),
      has_restarted or here.parts[0] is :root,
    )
  }
}

spec fn parts_in(tasks: [Task]) -> [Part] {
  claim if tasks.first() is some(:part(_)) { not result.is_empty() }

  last = tasks.last() else return []
  (if last is :part(part) { [part] } else { [] }) + parts_in(tasks[..tasks.size - 1])
}

// How many tasks are the path's own parts. A link's target goes after the task that closes it.
spec fn own_in(tasks: [Task]) -> Int {
  tasks.find_where(task => task is :close_link(_)) else tasks.size
}

proof fn own_tasks_are_parts(tasks: [Task]) {
  claim own_in(tasks) <= parts_in(tasks).size
  claim if own_in(tasks) == tasks.size { parts_in(tasks).size == tasks.size }

  if not tasks.is_empty() { own_tasks_are_parts(tasks[..tasks.size - 1]) }
}

// Where the plain lookup would be at this point.
spec fn Walk.as_plain(self, last_link: LastLink) -> Position {
  Position { route: @route, parts: parts_in(@tasks), keeps_last: last_link is :keep }
}

spec fn Walk.plain_with(self, next: Part, last_link: LastLink) -> Position {
  Position { ..@as_plain(last_link), parts: [next] + parts_in(@tasks) }
}

// A link is only kept if it's the last task, so that has to be the path's own last part.
spec fn Walk.ends_in_part(self) -> Bool { @tasks.first() is not some(:close_link(_)) }

spec fn is_tail(tail: [Text], links: [Text]) -> Bool {
  0 < tail.size <= links.size and tail == links[links.size - tail.size..]
}

spec fn adds_parts(before: [Task], after: [Task]) -> Bool {
  before.is_prefix_of(after) and every i in before.size..after.size { after[i] is :part(_) }
}

// Whether these are the links that the tasks will close, and the lookup is following each of them.
// `own` is as in `is_following`, for the innermost.
spec fn are_open<T: Owned>(
  tree: Tree<T>,
  here: Position,
  tasks: [Task],
  links: [Text],
  own: Int,
) -> Bool {
  last = tasks.last() else return links.is_empty()
  below = tasks[..tasks.size - 1]
  :close_link(link) = last else return are_open(tree, here, below, links, own)

  later = parts_in(below).size
  links.last() == link
    and looping.is_following(tree, here, link, later, own)
    and are_open(tree, here, below, links[..links.size - 1], later)
}

proof fn parts_open_nothing<T: Owned>(
  tree: Tree<T>,
  here: Position,
  before: [Task],
  after: [Task],
  links: [Text],
  own: Int,
) {
  require adds_parts(before, after) and are_open(tree, here, before, links, own)
  claim are_open(tree, here, after, links, own)

  if before.size < after.size {
    parts_open_nothing(tree, here, before, after[..after.size - 1], links, own)
  }
}

proof fn stay_open<T: Owned>(
  tree: Tree<T>,
  here: Position,
  tasks: [Task],
  links: [Text],
  own: Int,
  fewer: Int,
) {
  require are_open(tree, here, tasks, links, own)
  require parts_in(tasks).size <= fewer <= own and fewer < here.parts.size
  claim are_open(tree, here.next(tree), tasks, links, fewer)
  claim if here.is_at_link(tree) and own == here.parts.size and links.last() is some(innermost) {
    loops.needs(tree, innermost, here.path_ahead(tree))
  }

  if tasks.last() is some(last) {
    below = tasks[..tasks.size - 1]
    if last is :close_link(link) {
      later = parts_in(below).size
      looping.keeps_following(tree, here, link, later, own, fewer)
      stay_open(tree, here, below, links[..links.size - 1], later, later)
    } else {
      stay_open(tree, here, below, links, own, fewer)
    }
  }
}

proof fn reopening_is_hopeless<T: Owned>(
  tree: Tree<T>,
  start: Position,
  here: Position,
  tasks: [Task],
  links: [Text],
  own: Int,
) {
  require loops.leads_to(tree, start, here, 0)
    and tree.is_route(here.route)
    and here.is_at_link(tree)
  require are_open(tree, here, tasks, links, own) and parts_in(tasks).size < here.parts.size
  claim every link in links {
    if link == here.path_ahead(tree) { loops.is_hopeless(tree, start) }
  }

  if tasks.last() is some(last) {
    below = tasks[..tasks.size - 1]
    if last is :close_link(link) {
      later = parts_in(below).size
      if link == here.path_ahead(tree) { looping.loop_is_hopeless(tree, start, here, later, own) }
      reopening_is_hopeless(tree, start, here, below, links[..links.size - 1], later)
    } else {
      reopening_is_hopeless(tree, start, here, below, links, own)
    }
  }
}
