// Why a search by endings misses no route, and ends.
part of tree

// The depth of the shallowest of these layers.
spec fn Tree.least_depth(self, top: Id, lower: [Id]) -> Int {
  claim result >= 0 and @are_deeper([top] + lower, result - 1)
  claim any id in [top] + lower { @depth(id) == result }

  last = lower.last() else return @depth(top)
  min(@least_depth(top, lower[..lower.size - 1]), @depth(last))
}

// This grows along every trail.
pub spec fn Tree.level(self, folder: Layers) -> Int { @least_depth(folder.top, folder.lower) }

proof fn inside_is_deeper<T: Owned>(tree: Tree<T>, folder: Layers, id: Id) {
  require tree.finds(folder, id)
  claim tree.level(folder) < tree.level(tree.layers_inside(folder, id))

  inside_is_deeper_than(tree, folder, id, tree.level(folder) - 1)
}

proof fn trail_gets_deeper(survey: Survey, trail: [Sighting], upper: Int, lower: Int) {
  require survey.goes_down(trail) and 0 <= upper < lower < trail.size
  claim survey.level(trail[upper].folder) < survey.level(trail[lower].folder)

  if upper < lower - 1 { trail_gets_deeper(survey, trail, upper, lower - 1) }
}

proof fn only_folders_lead_on<T: Owned>(tree: Tree<T>, folder: Layers, id: Id, inner: Id) {
  require tree.finds(tree.layers_inside(folder, id), inner)
  claim tree.is_folder(id)
}

proof fn fork_is_ending(survey: Survey, trail: [Sighting], at: Int, low: Int, other: Sighting) {
  require survey.is_trail(trail) and 0 <= at <= low < trail.size
  require survey.leads_into(other, trail[at].folder)
  claim survey.forks_from([other] + trail[at..], trail, low)

  if at < low { trail_gets_deeper(survey, trail, at, low) }
}

proof fn goes_down_from(survey: Survey, seen: Sighting, trail: [Sighting]) {
  require survey.is_ending(trail) and survey.leads_into(seen, trail[0].folder)
  claim survey.goes_down([seen] + trail)
}

// A trail that shares another's ending gets to it by one of the entrances above it.
proof fn comes_by_an_entrance(survey: Survey, trail: [Sighting], at: Int, other: [Sighting]) {
  require survey.is_trail(trail) and 0 < at < trail.size
  require survey.is_trail(other) and ends_with(other, trail[at..])

  start = other.size - (trail.size - at)
  claim start > 0 and ends_with(other, [other[start - 1]] + trail[at..])
  claim survey.leads_into(other[start - 1], trail[at].folder)
}

spec fn cost_at(rank: Int) -> Int {
  claim result >= 1

  if rank <= 0 { 1 } else { (1 << 57) * cost_at(rank - 1) }
}

proof fn cost_grows(lower: Int, higher: Int) {
  require lower <= higher
  claim cost_at(lower) <= cost_at(higher)
}

// A bound on how many folders a survey visits from this level. Each visit swaps one for deeper
// ones.
spec fn Tree.survey_cost(self, level: Int) -> Int {
  opaque

  claim result >= 1

  cost_at(@depths.sum(depth => depth.value) - level)
}

spec fn Tree.pending_cost(self, pending: [View], survey: Survey) -> Int {
  claim result >= 0

  pending.sum(next => @survey_cost(survey.level(next)))
}

proof fn deeper_costs_less<T: Owned>(tree: Tree<T>, level: Int, inside: Layers) {
  require level < tree.level(inside)
  claim (1 << 57) * tree.survey_cost(tree.level(inside)) <= tree.survey_cost(level)

  total = tree.depths.sum(depth => depth.value)
  cost_grows(total - tree.level(inside), total - level - 1)
}

proof fn exploring_costs_less<T: Owned>(
  tree: Tree<T>,
  before: Survey,
  after: Survey,
  pending: [View],
  folder: View,
  found: [View],
) {
  require tree.is_true(after) and after.extends(before) and before.folders.has(folder)
  require every next in pending { before.folders.has(next) }
  require found.size <= 1 << 56 and every view in found { after.is_below(view, folder) }
  claim tree.pending_cost(pending + found, after) < tree.pending_cost(pending + [folder], before)

  whole = tree.survey_cost(after.level(folder))
  prove every view in found { tree.survey_cost(after.level(view)) <= whole / (1 << 57) } by {
    deeper_costs_less(tree, after.level(folder), after.layers(view))
  }

  prove tree.pending_cost(found, after) <= found.size * (whole / (1 << 57))
  prove found.size * (whole / (1 << 57)) <= (1 << 56) * (whole / (1 << 57))
  prove tree.pending_cost(pending, after) == tree.pending_cost(pending, before)
}

proof fn entrance_is_true<T: Owned>(
  tree: Tree<T>,
  before: Survey,
  after: Survey,
  seen: Sighting,
  folder: View,
) {
  require tree.is_true(before) and tree.is_seen(seen, before)
  require after.extends(before) and after.has_added(before, seen, folder)

  inside = tree.layers_inside(before.layers(seen.folder), seen.id)

  require after.folders[folder].facts == tree.facts_of(inside)

  claim tree.is_true(after)

  prove tree.has_layers(inside)
  prove every view: View {
    not before.folders.has(view) or after.layers(view) == before.layers(view)
  }

  prove every other: Sighting {
    not tree.is_seen(other, before) or tree.is_seen(other, after)
  }
}

proof fn explored_stays_so<T: Owned>(tree: Tree<T>, before: Survey, after: Survey) {
  require after.extends(before)
  claim every folder, _ in before.folders {
    not tree.is_explored(folder, before) or tree.is_explored(folder, after)
  }
}

proof fn forks_cost_less(survey: Survey, forks: [List<Sighting>], ending: [Sighting]) {
  require forks.size <= 1 << 56 and not ending.is_empty()
  require every fork in forks {
    not fork.is_empty() and survey.level(fork[0].folder) < survey.level(ending[0].folder)
  }

  claim forks.sum(fork => survey.search_cost(fork)) < survey.search_cost(ending)

  each = cost_at(survey.level(ending[0].folder))
  prove every fork in forks { survey.search_cost(fork) <= each } by {
    cost_grows(survey.level(fork[0].folder) + 1, survey.level(ending[0].folder))
  }

  prove forks.sum(fork => survey.search_cost(fork)) <= forks.size * each
}

pub proof fn route_spells_path<T: Owned>(tree: Tree<T>, route: Route, id: Id) {
  require tree.is_route(route.ids) and route.ids.last() == id
  claim tree.is_path_to(id, tree.path_of(route.ids))
}

// A trail's entries are a route, and each is found in the folder that's seen partway down that.
pub proof fn trail_is_route<T: Owned>(tree: Tree<T>, survey: Survey, trail: [Sighting], at: Int) {
  require tree.is_true(survey) and survey.is_trail(trail) and 0 <= at < trail.size
  require tree.is_seen(trail[trail.size - 1], survey)

  route = ids_of(trail)
  claim survey.layers(trail[at].folder) == tree.layers_at(route[..at])
  claim tree.is_route(route[..at + 1])

  if at > 0 {
    trail_is_route(tree, survey, trail, at - 1)
    prove route[..at] == route[..at - 1] + [route[at - 1]]
    route_goes_on(tree, route[..at - 1], route[at - 1])
  } else {
    prove route[..at] == []
    unfold tree.is_route(route[..at])
  }

  if at < trail.size - 1 { prove survey.leads_into(trail[at], trail[at + 1].folder) }
  prove route[..at + 1] == route[..at] + [route[at]]
  route_goes_on(tree, route[..at], route[at])
}

// Two trails that end alike get to that ending's folder by routes that show the same layers.
pub proof fn endings_start_alike<T: Owned>(
  tree: Tree<T>,
  survey: Survey,
  trail: [Sighting],
  other: [Sighting],
  high: Int,
) {
  require tree.is_surveyed(survey) and survey.is_trail(trail) and survey.is_trail(other)
  require 0 <= high < trail.size and ends_with(other, trail[high..])
  require tree.is_seen(trail[trail.size - 1], survey)

  other_high = other.size - (trail.size - high)
  claim tree.is_route(ids_of(other)) and ids_of(other)[other_high..] == ids_of(trail)[high..]
  claim tree.layers_at(ids_of(other)[..other_high]) == tree.layers_at(ids_of(trail)[..high])
  claim high > 0 or other_high == 0

  trail_is_route(tree, survey, trail, high)
  trail_is_route(tree, survey, other, other_high)
  trail_is_route(tree, survey, other, other.size - 1)
}

// The folder that an entrance leads into.
spec fn Survey.inside(self, seen: Sighting) -> View {
  opaque

  claim if @is_entrance(seen) { @leads_into(seen, result) }

  @folders.keys().first_where(folder => @leads_into(seen, folder)) else @top
}

pub spec fn Survey.trail_of(self, route: [Id]) -> [Sighting] {
  opaque

  claim ids_of(result) == route

  id = route.last() else return []
  above = @trail_of(route[..route.size - 1])
  above + [Sighting { folder: if above.last() is some(seen) { @inside(seen) } else { @top }, id }]
}

pub proof fn route_has_trail<T: Owned>(tree: Tree<T>, survey: Survey, route: [Id]) {
  require tree.is_surveyed(survey) and tree.is_route(route) and not route.is_empty()

  (trail, above) = (survey.trail_of(route), route[..route.size - 1])
  last = trail[route.size - 1]
  claim survey.is_trail(trail) and survey.layers(last.folder) == tree.layers_at(above)
  claim tree.is_seen(last, survey) and tree.is_noted(last, survey)

  on_route(tree, route, route.size - 1)
  unfold survey.trail_of(route)
  if above.last() is some(id) {
    route_has_trail(tree, survey, above)
    higher = above[..above.size - 1]
    prove above == higher + [id]
    route_goes_on(tree, higher, id)
    only_folders_lead_on(tree, tree.layers_at(higher), id, last.id)
    prove survey.leads_into(trail[route.size - 2], last.folder)
  }

  prove tree.is_explored(last.folder, survey) and tree.nodes.has(last.id)
}
