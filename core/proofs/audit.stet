// Why an audit that settles every trail of the survey has missed no path.
part of namespace

// Whether a trail's path leads somewhere, or else is in the list.
spec fn Namespace.is_settled(self, trail: [Sighting], links: [BrokenLink]) -> Bool {
  path = @tree.path_of(ids_of(trail))
  @route_to(path, :follow) is not none or any link in links { link.path == path }
}

// Whether that's so of every trail that ends here.
spec fn Namespace.is_audited(self, survey: Survey, seen: Sighting, links: [BrokenLink]) -> Bool {
  every trail: Trail {
    if survey.is_trail(trail.sightings) and trail.sightings.last() == seen {
      @is_settled(trail.sightings, links)
    }
  }
}

proof fn audit_misses_no_path<T: Owned>(
  space: Namespace<T>,
  survey: Survey,
  broken: [BrokenLink],
  id: Id,
) {
  require survey.is_complete(space.tree)
  require every seen in survey.links { space.is_audited(survey, seen, broken) }
  claim space.lists_if_broken(broken, id)

  prove every route: Route {
    if space.tree.is_link(id) and space.tree.is_route(route.ids) and route.ids.last() == id {
      path = space.tree.path_of(route.ids)
      space.route_to(path, :follow) is not none or any link in broken { link.path == path }
    }
  } by {
    trail = Trail { sightings: survey.trail_of(route.ids) }
    route_has_trail(space.tree, survey, route.ids)

    // The survey noted the link in the folder where that trail finds it.
    prove survey.links.has(trail.sightings[route.ids.size - 1])
  }
}
