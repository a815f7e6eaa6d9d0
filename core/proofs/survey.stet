// Why a survey ends, and why a search by endings ends and misses no route.
part of survey

proof fn trail_raises_rank(survey: Survey, trail: [Sighting], upper: Int, lower: Int) {
  require survey.goes_down(trail) and 0 <= upper < lower < trail.size
  claim survey.rank(trail[upper].folder) < survey.rank(trail[lower].folder)

  if upper < lower - 1 { trail_raises_rank(survey, trail, upper, lower - 1) }
}

proof fn only_folders_lead_on<T: Owned>(tree: Tree<T>, folder: Layers, id: Id, inner: Id) {
  require tree.finds(tree.layers_inside(folder, id), inner)
  claim tree.is_folder(id)
}

proof fn fork_is_ending(survey: Survey, trail: [Sighting], at: Int, low: Int, other: Sighting) {
  require survey.is_trail(trail) and 0 <= at <= low < trail.size
  require survey.leads_into(other, trail[at].folder)
  claim survey.forks_from([other] + trail[at..], trail, low)

  if at < low { trail_raises_rank(survey, trail, at, low) }
}

proof fn goes_down_from(survey: Survey, seen: Sighting, trail: [Sighting]) {
  require survey.is_ending(trail) and survey.leads_into(seen, trail[0].folder)
  claim survey.goes_down([seen] + trail)
}

// A trail that shares another's ending gets to it by one of the entrances above it.
proof fn comes_by_an_entrance(survey: Survey, trail: [Sighting], at: Int, other: [Sighting]) {
  require survey.is_trail(trail) and 0 < at < trail.size
  require survey.is_trail(other) and ends_with(other, trail[at..])

  start = other.size - (trail.size - at)
  claim start > 0 and ends_with(other, [other[start - 1]] + trail[at..])
  claim survey.leads_into(other[start - 1], trail[at].folder)
}

spec fn cost_at(rank: Int) -> Int {
  claim result >= 1

  if rank <= 0 { 1 } else { (1 << 57) * cost_at(rank - 1) }
}

proof fn cost_grows(lower: Int, higher: Int) {
  require lower <= higher
  claim cost_at(lower) <= cost_at(higher)
}

// A bound on how many folders a survey visits from this rank. Each visit swaps one for others
// that outrank it.
spec fn survey_cost<T: Owned>(tree: Tree<T>, rank: Int) -> Int {
  opaque

  claim result >= 1

  cost_at(tree.total_rank() - rank)
}

spec fn pending_cost<T: Owned>(tree: Tree<T>, pending: [View], survey: Survey) -> Int {
  claim result >= 0

  pending.sum(next => survey_cost(tree, survey.rank(next)))
}

proof fn greater_rank_costs_less<T: Owned>(tree: Tree<T>, rank: Int, inside: Layers) {
  require rank < tree.least_rank(inside)
  claim (1 << 57) * survey_cost(tree, tree.least_rank(inside)) <= survey_cost(tree, rank)

  total = tree.total_rank()
  cost_grows(total - tree.least_rank(inside), total - rank - 1)
}

proof fn exploring_costs_less<T: Owned>(
  tree: Tree<T>,
  before: Survey,
  after: Survey,
  pending: [View],
  folder: View,
  found: [View],
) {
  require after.is_true_of(tree) and after.extends(before) and before.folders.has(folder)
  require every next in pending { before.folders.has(next) }
  require found.size <= 1 << 56 and every view in found { after.is_below(view, folder) }
  claim pending_cost(tree, pending + found, after) < pending_cost(tree, pending + [folder], before)

  whole = survey_cost(tree, after.rank(folder))
  prove every view in found { survey_cost(tree, after.rank(view)) <= whole / (1 << 57) } by {
    greater_rank_costs_less(tree, after.rank(folder), after.layers(view))
  }

  prove pending_cost(tree, found, after) <= found.size * (whole / (1 << 57))
  prove found.size * (whole / (1 << 57)) <= (1 << 56) * (whole / (1 << 57))
  prove pending_cost(tree, pending, after) == pending_cost(tree, pending, before)
}

proof fn entrance_is_true<T: Owned>(
  tree: Tree<T>,
  before: Survey,
  after: Survey,
  seen: Sighting,
  folder: View,
) {
  require before.is_true_of(tree) and before.sees(tree, seen)
  require after.extends(before) and after.has_added(before, seen, folder)

  inside = tree.layers_inside(before.layers(seen.folder), seen.id)

  require after.folders[folder].facts == facts_of(tree, inside)

  claim after.is_true_of(tree)

  prove tree.has_layers(inside)
  prove every view: View {
    not before.folders.has(view) or after.layers(view) == before.layers(view)
  }

  prove every other: Sighting { not before.sees(tree, other) or after.sees(tree, other) }
}

proof fn explored_stays_so<T: Owned>(tree: Tree<T>, before: Survey, after: Survey) {
  require after.extends(before)
  claim every folder, _ in before.folders {
    not before.has_explored(tree, folder) or after.has_explored(tree, folder)
  }
}

proof fn forks_cost_less(survey: Survey, forks: [List<Sighting>], ending: [Sighting]) {
  require forks.size <= 1 << 56 and not ending.is_empty()
  require every fork in forks {
    not fork.is_empty() and survey.rank(fork[0].folder) < survey.rank(ending[0].folder)
  }

  claim forks.sum(fork => survey.search_cost(fork)) < survey.search_cost(ending)

  each = cost_at(survey.rank(ending[0].folder))
  prove every fork in forks { survey.search_cost(fork) <= each } by {
    cost_grows(survey.rank(fork[0].folder) + 1, survey.rank(ending[0].folder))
  }

  prove forks.sum(fork => survey.search_cost(fork)) <= forks.size * each
}

// A trail's entries are a route, and each is found in the folder that's seen partway down that.
pub proof fn trail_is_route<T: Owned>(tree: Tree<T>, survey: Survey, trail: [Sighting], at: Int) {
  require survey.is_true_of(tree) and survey.is_trail(trail) and 0 <= at < trail.size
  require survey.sees(tree, trail[trail.size - 1])

  route = ids_of(trail)
  claim survey.layers(trail[at].folder) == tree.layers_at(route[..at])
  claim tree.is_route(route[..at + 1])

  if at > 0 {
    trail_is_route(tree, survey, trail, at - 1)
    prove route[..at] == route[..at - 1] + [route[at - 1]]
    route_goes_on(tree, route[..at - 1], route[at - 1])
  } else {
    prove route[..at] == []
    unfold tree.is_route(route[..at])
  }

  if at < trail.size - 1 { prove survey.leads_into(trail[at], trail[at + 1].folder) }
  prove route[..at + 1] == route[..at] + [route[at]]
  route_goes_on(tree, route[..at], route[at])
}

// Two trails that end alike get to that ending's folder by routes that show the same layers.
pub proof fn endings_start_alike<T: Owned>(
  tree: Tree<T>,
  survey: Survey,
  trail: [Sighting],
  other: [Sighting],
  high: Int,
) {
  require survey.is_complete(tree) and survey.is_trail(trail) and survey.is_trail(other)
  require 0 <= high < trail.size and ends_with(other, trail[high..])
  require survey.sees(tree, trail[trail.size - 1])

  other_high = other.size - (trail.size - high)
  claim tree.is_route(ids_of(other)) and ids_of(other)[other_high..] == ids_of(trail)[high..]
  claim tree.layers_at(ids_of(other)[..other_high]) == tree.layers_at(ids_of(trail)[..high])
  claim high > 0 or other_high == 0

  trail_is_route(tree, survey, trail, high)
  trail_is_route(tree, survey, other, other_high)
  trail_is_route(tree, survey, other, other.size - 1)
}

// The folder that an entrance leads into.
spec fn Survey.inside(self, seen: Sighting) -> View {
  opaque

  claim if @is_entrance(seen) { @leads_into(seen, result) }

  @folders.keys().first_where(folder => @leads_into(seen, folder)) else @top
}

pub spec fn Survey.trail_of(self, route: [Id]) -> [Sighting] {
  opaque

  claim ids_of(result) == route

  id = route.last() else return []
  above = @trail_of(route[..route.size - 1])
  above + [Sighting { folder: if above.last() is some(seen) { @inside(seen) } else { @top }, id }]
}

pub proof fn route_has_trail<T: Owned>(tree: Tree<T>, survey: Survey, route: [Id]) {
  require survey.is_complete(tree) and tree.is_route(route) and not route.is_empty()

  (trail, above) = (survey.trail_of(route), route[..route.size - 1])
  last = trail[route.size - 1]
  claim survey.is_trail(trail) and survey.layers(last.folder) == tree.layers_at(above)
  claim survey.sees(tree, last) and survey.has_noted(tree, last)

  on_route(tree, route, route.size - 1)
  unfold survey.trail_of(route)
  if above.last() is some(id) {
    route_has_trail(tree, survey, above)
    higher = above[..above.size - 1]
    prove above == higher + [id]
    route_goes_on(tree, higher, id)
    only_folders_lead_on(tree, tree.layers_at(higher), id, last.id)
    prove survey.leads_into(trail[route.size - 2], last.folder)
  }

  prove survey.has_explored(tree, last.folder) and tree.nodes.has(last.id)
}
