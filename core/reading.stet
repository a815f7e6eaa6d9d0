// Reads a call's path, and makes the checks on it. Nothing here changes the namespace.
part of namespace

// A free name, under the `parents` that have to be made for it, from `folder` down.
data Opening { folder: Id, parents: List<Text>, name: Text }

fn Namespace.resolution<T: Owned + Copy>(self, path: Str, last_link: LastLink) -> Resolution<T>
    fails Problem {
  claim succeeds == (@route_to(path, last_link) is not none)
  claim if succeeds and last_link is :follow { result.entry is not :link(_) }
  claim if fails :too_many_links(links) { links.size == @link_limit + 1 }
  claim if succeeds {
    @route_to(path, last_link) is some(route) and @is_resolution(result, route)
  }

  claim if fails problem { @is_reason(problem, path, last_link) }
  claim if succeeds { @is_canonical(result.path, path, last_link) }

  var walk = Walk.new(@tree, @link_limit, is_traced: true)
  walk.follow(@tree, paths.parse(path), last_link)
  proof lookups.path_goes_straight(@tree, walk.route, last_link is :keep, @link_limit)
  id = walk.shown(@tree)
  Resolution {
    entry: @tree.node(id).entry,
    path: walk.path(@tree),
    stored_path: @tree.stored_path(id),
    steps: walk.steps,
  }
}

fn Namespace.walk(self, parts: [Part]) -> Walk fails Problem {
  claim if succeeds { result.is_in(@tree) and result.avoids_links(@tree) }
  claim if succeeds { Position { parts }.found(@tree, @link_limit) == result.route }
  claim if fails problem { Position { parts }.fails_with(@tree, @link_limit, problem) }

  var walk = Walk.new(@tree, @link_limit)
  walk.follow(@tree, parts)
  walk
}

// Makes every check on a path that's to get an entry, so that no parent is made for a refused call.
fn Namespace.opening(self, path: Str, make_parents: Bool) -> Opening fails Problem {
  claim succeeds == @is_free(path, make_parents)
  claim if succeeds {
    @site_for(path, make_parents) is some(site)
      and result.folder == shown(@tree, site.route)
      and result.parents == site.parents
      and result.name == site.name
  }

  claim if succeeds { @tree.has_room(result.folder, result.parents, result.name) }

  (parts, name) = paths.split_name(path)
  (walk, parents) = @walk_to_missing(parts, make_parents)
  folder = walk.folder(@tree)
  first = parents.first() else name
  if @tree.find(walk.layers(@tree), first) is not none {
    fail :already_exists(paths.join(walk.path(@tree), first))
  }

  if @tree.is_read_only(walk.route) { fail :read_only(paths.join(walk.path(@tree), first)) }
  Opening { folder, parents, name }
}

// Like `walk`, but with `make_parents` it stops at a missing name that's one of these parts, and
// also returns the names from there on.
fn Namespace.walk_to_missing(self, parts: [Part], make_parents: Bool) -> (Walk, List<Text>)
    fails Problem {
  claim succeeds == (@way_for(parts, make_parents) is not none)
  claim if succeeds {
    result.0.is_in(@tree) and @way_for(parts, make_parents) == (result.0.route, result.1)
  }

  claim if succeeds {
    every name in result.1 { parts.has(:name(name)) }
  }

  proof lookups.missing_name_stops_lookup(@tree, parts, @link_limit)
  var walk = Walk.new(@tree, @link_limit)
  walk.follow(@tree, parts) catch problem {
    if not make_parents or problem is not :missing(_) { fail problem }
    left = walk.own_parts_left() else fail problem
    missing = parts.last_items(left + 1)
    if missing.has(:up) { fail problem }
    return (walk, paths.names_in(missing))
  }

  (walk, [])
}

// Returns the entry to move or remove, and its canonical path. If it's a link, it isn't followed.
fn Namespace.entry_to_take(self, path: Str) -> (Id, Text) fails Problem {
  claim succeeds == @can_take(path)
  claim if succeeds { @named_by(path) == result.0 }
  claim if succeeds { @tree.nodes.has(result.0) and result.0 != tree.root }
  claim if @named_by(path) is not none and fails { fails :read_only(_) and @has_overlays() }
  claim never fails :in_use(_)

  spec parts = parts_of(path)
  proof if parts.last() is some(:name(name)) {
    folder = Position { parts: parts[..parts.size - 1] }
    lookups.last_name_is_kept(@tree, folder, name, @link_limit)
    prove lookups.extended(folder, [Part.name(name)], true) == Position { parts, keeps_last: true }
  }

  (folder_parts, name) = paths.split_name(path)
  walk = @walk(folder_parts)
  _ = walk.folder(@tree)
  proof if not @has_overlays() { tree.only_overlays_merge(@tree, walk.route) }

  // For importers (AGENTS.md).
  prove @site_for(path, make_parents: false) == Site { route: walk.route, parents: [], name }
  entry_path = paths.join(walk.path(@tree), name)
  id = @tree.find(walk.layers(@tree), name) else fail :missing(entry_path)

  // For importers (AGENTS.md).
  proof tree.top_layer_comes_first(@tree, walk.layers(@tree), name, id)
  if @tree.is_read_only(walk.route) or not @tree.is_only_on_top(walk.layers(@tree), id) {
    fail :read_only(entry_path)
  }

  (id, entry_path)
}
