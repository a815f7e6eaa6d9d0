// The terms that the public calls' claims are written in.
part of namespace

// The route to the entry that a path leads to, by the plain lookup.
spec fn Namespace.route_to(self, path: [u8], last_link: LastLink) -> List<Id>? {
  if path.is_empty() { return none }
  Position { parts: parts_of(path), keeps_last: last_link is :keep }.found(@tree, @link_limit)
}

// The entry that a path's last name is, which is the one that `inspect` gets to.
spec fn Namespace.named_by(self, path: [u8]) -> Id? {
  if parts_of(path).last() is not some(:name(_)) { return none }
  route = @route_to(path, :keep) else return none
  route.last()
}

// The route to the last of these parts that exists, and the names after it that may be made.
spec fn Namespace.way_for(self, parts: [Part], make_parents: Bool) -> (List<Id>, List<Text>)? {
  if Position { parts }.found(@tree, @link_limit) is some(route) { return (route, []) }
  if not make_parents { return none }
  at = plain.first_missing(@tree, parts, @link_limit) else return none
  if parts[at..].has(:up) { return none }
  route = Position { parts: parts[..at] }.found(@tree, @link_limit) else return none
  (route, paths.names_among(parts[at..]))
}

// The route to the last folder on a path that exists, the missing ones after it, and the last name.
spec data Site { route: List<Id>, parents: List<Text>, name: Text }

// The folder that gets the last name, once the parents have been made in this tree.
spec fn Site.folder<T: Owned>(self, tree: Tree<T>) -> Id {
  tree.innermost(shown(tree, @route), @parents.size)
}

spec fn Namespace.site_for(self, path: [u8], make_parents: Bool) -> Site? {
  parts = parts_of(path)
  some(:name(name)) = parts.last() else return none
  (route, parents) = @way_for(parts[..parts.size - 1], make_parents) else return none
  if @tree.is_folder(shown(@tree, route)) { Site { route, parents, name } } else { none }
}

// Whether this is the reason why a path leads nowhere.
spec fn Namespace.is_reason(self, problem: Problem, path: [u8], last_link: LastLink) -> Bool {
  if path.is_empty() { return problem is :empty_path }
  Position { parts: parts_of(path), keeps_last: last_link is :keep }.fails_with(
    @tree, @link_limit, problem,
  )
}

// Whether a path has only names, passes no link, and leads just where `given` does.
spec fn Namespace.is_canonical(self, path: [u8], given: [u8], last_link: LastLink) -> Bool {
  start = Position { parts: parts_of(path), keeps_last: last_link is :keep }
  start.parts.first() is some(:root)
    and (every part in start.parts[1..] { part is :name(_) })
    and start.links(@tree, @link_limit).is_empty()
    and @route_to(path, last_link) == @route_to(given, last_link)
}

// Whether this has the entry at the end of a route, and the route's own path.
spec fn Namespace.is_resolution(self, found: Resolution<T>, route: [Id]) -> Bool {
  @tree.is_route(route)
    and found.path == @tree.path_of(route)
    and @tree.nodes.get(shown(@tree, route)) is some(node)
    and identical(found.entry, node.entry)
}

// Whether two namespaces have the same entries, and the same mounts over every folder.
pub spec fn Namespace.shows_same_as(self, other: Namespace<T>) -> Bool {
  identical(@tree.nodes, other.tree.nodes) and every point: Id {
    @tree.mounts.covers_on(point) == other.tree.mounts.covers_on(point)
  }
}

pub spec fn Namespace.has_overlays(self) -> Bool { @tree.mounts.has_overlays() }

// Whether one of the path's own names, before its last, is missing.
pub spec fn Namespace.lacks_parent(self, path: [u8]) -> Bool {
  parts = parts_of(path)
  plain.first_missing(@tree, parts[..max(0, parts.size - 1)], @link_limit) is not none
}

// Whether the path's missing folders were made, its last name now has this entry, nothing else was
// added, and all the others are as they were.
spec fn Namespace.has_created(
  self,
  before: Namespace<T>,
  path: [u8],
  entry: Entry<T>,
  make_parents: Bool,
) -> Bool {
  before.site_for(path, make_parents) is some(site)
    and @tree.has_parents(before.tree, shown(before.tree, site.route), site.parents)
    and @tree.child(site.folder(before.tree), site.name) is some(id)
    and not before.tree.nodes.has(id)
    and @tree.nodes.get(id) is some(node)
    and identical(node.entry, entry)
    and (every other, _ in @tree.nodes {
      other == id or before.tree.nodes.has(other) or before.tree.is_next(other, site.parents.size)
    })
    and every other, _ in before.tree.nodes { @tree.keeps(before.tree, other) }
}

// Whether no layer has the first name that the path would add, and an entry there wouldn't be
// read-only.
spec fn Namespace.is_free(self, path: [u8], make_parents: Bool) -> Bool {
  @site_for(path, make_parents) is some(site)
    and @tree.entry_at(site.route, site.parents.first() else site.name) is none
    and not @tree.shows_read_only(site.route)
}

// Whether the path names an entry that isn't read-only, and doesn't merge with a lower folder.
spec fn Namespace.can_take(self, path: [u8]) -> Bool {
  @site_for(path, make_parents: false) is some(site)
    and @tree.child(shown(@tree, site.route), site.name) is some(id)
    and not @tree.shows_read_only(site.route)
    and not @tree.merges_with_lower(@tree.layers_at(site.route), id)
}

// Whether the point has one more mount, which shows the source on top, and nothing else has
// changed.
spec fn Namespace.has_mounted(
  self,
  before: Namespace<T>,
  source: [u8],
  point: [u8],
  is_overlay: Bool,
) -> Bool {
  before.route_to(source, :follow) is some(from)
    and before.route_to(point, :follow) is some(to)
    and @tree.differs_only_over(before.tree, point_of(to))
    and @tree.mounts.covers_on(point_of(to))
      == before.tree.mounts.covers_on(point_of(to))
        + [Cover { source: shown(before.tree, from), is_overlay }]
    and shown(@tree, to) == shown(before.tree, from)
    and before.tree.layers_at(from).lower.is_empty()
    and not before.tree.ends_in_higher_layer(to)
}

// Whether these are two folders, the source has one layer, and the point is neither inside the
// source nor a layer higher up its own path.
spec fn Namespace.can_mount(self, source: [u8], point: [u8]) -> Bool {
  @route_to(source, :follow) is some(from)
    and @route_to(point, :follow) is some(to)
    and @tree.is_folder(shown(@tree, from))
    and @tree.is_folder(shown(@tree, to))
    and @tree.layers_at(from).lower.is_empty()
    and not @tree.ends_in_higher_layer(to)
    and not @tree.is_inside(point_of(to), shown(@tree, from))
}

// Whether a link with this target is seen at this path, and leads nowhere for this reason.
spec fn Namespace.is_broken(self, link: BrokenLink) -> Bool {
  @route_to(link.path, :follow) is none
    and @is_reason(link.problem, link.path, :follow)
    and any id, node in @tree.nodes {
      node.entry is :link(target) and target == link.target and @tree.is_path_to(id, link.path)
    }
}

// Whether, if this entry is a link, the list has each of its paths that leads nowhere.
spec fn Namespace.lists_if_broken(self, links: [BrokenLink], id: Id) -> Bool {
  every path: Text {
    if @tree.is_link(id) and @tree.is_path_to(id, path) and @route_to(path, :follow) is none {
      any link in links { link.path == path }
    }
  }
}
