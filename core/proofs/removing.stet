// Why removing an entry leaves every route that didn't pass through it.
part of tree

// Whether just this entry has gone.
pub spec fn Tree.has_lost(self, before: Tree<T>, gone: Id) -> Bool {
  not @nodes.has(gone)
    and @keeps_all_but(before, gone)
    and @adds_nothing(before)
    and identical(@mounts, before.mounts)
}

// Whether the layers that were seen, apart from one, are still the first that are seen.
spec fn starts_without(now: [Id], was: [Id], gone: Id) -> Bool {
  was.filter(id => id != gone).is_prefix_of(now)
}

proof fn removal_spares_children<T: Owned>(
  before: Tree<T>,
  after: Tree<T>,
  gone: Id,
  folder: Id,
  name: Text,
) {
  require after.has_lost(before, gone)
  claim after.child(folder, name)
    == if before.child(folder, name) == gone { none } else { before.child(folder, name) }
  claim before.child(gone, name) is none

  if before.child(folder, name) is some(id) and id != gone { prove after.keeps(before, id) }
  if after.child(folder, name) is some(id) { prove after.keeps(before, id) }
  if before.child(gone, name) is some(id) { prove after.keeps(before, id) }
}

proof fn removal_spares_names<T: Owned>(
  before: Tree<T>,
  after: Tree<T>,
  gone: Id,
  was: [Id],
  now: [Id],
  name: Text,
) {
  require after.has_lost(before, gone) and starts_without(now, was, gone)
  claim if before.first_named(was, name) is some(id) and id != gone {
    after.first_named(now, name) == id
  }

  claim starts_without(after.merged_layers(now, name), before.merged_layers(was, name), gone)

  if was.first() is some(first) {
    removal_spares_children(before, after, gone, first, name)
    filter_join([first], was[1..], id => id != gone)
    prove was == [first] + was[1..]
    if first == gone {
      removal_spares_names(before, after, gone, was[1..], now, name)
    } else {
      prove now.first() == first and starts_without(now[1..], was[1..], gone)
      removal_spares_names(before, after, gone, was[1..], now[1..], name)
      if before.child(first, name) is some(inner) and before.is_folder(inner) {
        (own, rest) = (before.own_layers(inner), before.merged_layers(was[1..], name))
        filter_join(own, rest, id => id != gone)
        if inner == gone {
          prove before.mounts.covers_on(gone).is_empty() and own == [gone]
        } else {
          prove after.keeps(before, inner) and after.own_layers(inner) == own
          filter_all(own, id => id != gone)
        }
      }
    }
  }
}

proof fn beneath_keeps_filter(top: Id, ids: [Id], gone: Id) {
  claim beneath(top, ids.filter(id => id != gone)) == beneath(top, ids).filter(id => id != gone)

  if ids.last() is some(last) {
    above = ids[..ids.size - 1]
    beneath_keeps_filter(top, above, gone)
    prove ids == above + [last]
    filter_join(above, [last], id => id != gone)
    filter_join(beneath(top, above), [last], id => id != gone)
  }
}

// Removing an entry can only reveal more, below the layers that were seen.
pub proof fn removal_spares_route<T: Owned>(
  before: Tree<T>,
  after: Tree<T>,
  gone: Id,
  route: [Id],
) {
  require after.has_lost(before, gone) and before.is_route(route) and not route.has(gone)
  claim after.is_route(route) and after.names_of(route) == before.names_of(route)
  claim starts_without(after.layers_at(route).all(), before.layers_at(route).all(), gone)

  if route.last() is some(last) {
    above = route[..route.size - 1]
    on_route(before, route, route.size - 1)
    removal_spares_route(before, after, gone, above)
    (was, now, name) = (before.layers_at(above), after.layers_at(above), before.nodes[last].name)
    prove after.keeps(before, last) and route == above + [last]
    removal_spares_names(before, after, gone, was.all(), now.all(), name)
    prove after.finds(now, last)
    route_goes_on(before, above, last)
    route_goes_on(after, above, last)
    inside_is_merged(before, was, last)
    inside_is_merged(after, now, last)
    (top, merged) = (after.shown_at(last), before.merged_layers(was.all(), name))
    prove top != gone
    beneath_keeps_filter(top, merged, gone)
    beneath_keeps_prefix(top, merged.filter(id => id != gone), after.merged_layers(now.all(), name))
    filter_join([top], beneath(top, merged), id => id != gone)
  } else {
    unfold before.layers_at(route)
    unfold after.layers_at(route)
    unfold after.is_route(route)
    prove before.layers_at(route) == after.layers_at(route)
    filter_all(before.layers_at(route).all(), id => id != gone)
  }
}
