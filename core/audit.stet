// Finds the links that lead nowhere. A survey lists every link that a path reaches, and the ways
// into its folder. Each link is then followed by one of its paths, and only by others that could
// end differently.
part of namespace

fn Namespace.find_broken_links(self) -> List<BrokenLink> {
  claim every link in result { @is_broken(link) }
  claim every id, _ in @tree.nodes { @lists_if_broken(result, id) }

  var atlas = Atlas.new(remembers: true)
  survey = Survey.of(@tree, edit atlas)
  var walk = Walk.new(@tree, @link_limit, atlas: atlas), broken = List<BrokenLink>()
  for at, seen in survey.links {
    invariant walk.is_in(@tree) and walk.link_limit == @link_limit
    invariant every link in broken { @is_broken(link) }
    invariant every done in survey.links[..at] { @is_audited(survey, done, broken) }

    :link(target) = @tree.node(seen.id).entry else panic("it's a link")
    broken.append(@audit_link(edit walk, survey, seen, target))
  }

  prove every id, _ in @tree.nodes { @lists_if_broken(broken, id) } by {
    audit_misses_no_path(self, survey, broken, id)
  }

  broken
}

// Returns each path that finds this link in this folder, and from which it leads nowhere. It tries
// one trail for each ending that's still in doubt.
fn Namespace.audit_link(
  self,
  edit walk: Walk,
  survey: Survey,
  seen: Sighting,
  target: Str,
) -> List<BrokenLink> {
  proved require walk.is_in(@tree) and walk.link_limit == @link_limit
  proved require survey.is_complete(@tree) and survey.sees(@tree, seen)
  proved require @tree.nodes[seen.id].entry is :link(stored) and stored == target
  claim walk.is_in(@tree) and walk.link_limit == @link_limit
  claim every link in result { @is_broken(link) }
  claim @is_audited(survey, seen, result)

  var broken = List<BrokenLink>(), endings: List<List<Sighting>> = [[seen]]
  while endings.pop() is some(ending) {
    invariant walk.is_in(@tree) and walk.link_limit == @link_limit
    invariant every next in endings { survey.is_ending(next) and next.last() == seen }
    invariant every link in broken { @is_broken(link) }
    invariant every other: Trail {
      if survey.is_trail(other.sightings) and other.sightings.last() == seen {
        @is_settled(other.sightings, broken)
          or any next in endings { ends_with(other.sightings, next) }
      }
    }

    decreases endings.sum(next => survey.search_cost(next))

    trail = survey.trail_ending_with(ending)
    route = trail.map(step => step.id)
    prove route == ids_of(trail)
    proof trail_is_route(@tree, survey, trail, trail.size - 1)
    proof tree.route_spells_path(@tree, Route { ids: route }, seen.id)

    // If the link works here, it works by every trail that's the same from `highest` down.
    highest = @follow_link(edit walk, route) catch problem {
      broken.push(BrokenLink { path: @tree.path_through(route), target, problem })
      0
    }

    prove every other: Trail {
      if survey.is_trail(other.sightings) and ends_with(other.sightings, trail[highest..]) {
        @is_settled(other.sightings, broken)
      }
    } by {
      endings_start_alike(@tree, survey, trail, other.sightings, highest)
      lookups.ending_decides(@tree, route, ids_of(other.sightings), highest, @link_limit)
      prove not @tree.path_of(ids_of(other.sightings)).is_empty()
    }

    endings.append(survey.other_endings(trail, highest, trail.size - ending.size))
  }

  broken
}

// Follows the link that ends a route, from its own folder. Returns how many of the route's entries
// lead to the highest folder that its ".." steps get to.
fn Namespace.follow_link(self, edit walk: Walk, route: [Id]) -> Size fails Problem {
  proved require walk.is_in(@tree) and walk.link_limit == @link_limit
  proved require @tree.is_route(route) and not route.is_empty()
  spec path = @tree.path_of(route)

  claim walk.is_in(@tree) and walk.link_limit == @link_limit
  claim succeeds == (@route_to(path, :follow) is not none)
  claim if fails problem { @is_reason(problem, path, :follow) }
  claim if succeeds {
    result == lookups.least_depth(@tree, lookups.before_last(@tree, route), @link_limit)
  }

  proof lookups.path_leads_to_last(@tree, route, @link_limit)
  link = route.last() else panic("it ends at a link")
  walk.start_at(@tree, route.first_items(route.size - 1))
  walk.follow(@tree, [Part.name(@tree.node(link).name)])
  walk.least_depth
}
