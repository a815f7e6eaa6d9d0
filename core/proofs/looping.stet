// Why a path that runs into a loop can't be resolved with any limit.
import ../paths { Part }
import ../rules/loops { Steps, after, first_link, is_hopeless, leads_to, names_link, needs, takes }
import ../rules/plain { Position }
import ../tree { Tree }
import ./lookups { extended, step_ignores_rest }

// Whether it would go on forever if it had no limit.
spec fn is_endless<T: Owned>(tree: Tree<T>, start: Position) -> Bool {
  opaque
  every steps: Steps { after(tree, start, steps.count).can_go_on(tree) }
}

// Whether a lookup is partway through this link's target. Its last `later` parts come after the
// target, and any before its last `own` came from other links that the target named.
pub spec fn is_following<T: Owned>(
  tree: Tree<T>,
  here: Position,
  link: [u8],
  later: Int,
  own: Int,
) -> Bool {
  opaque
  0 <= later <= here.parts.size
    and (later > 0 or not here.keeps_last)
    and leads_to(tree, first_link(tree, link).next(tree), cut(here, later), own - later)
}

spec fn cut(here: Position, later: Int) -> Position {
  require 0 <= later <= here.parts.size

  Position { route: here.route, parts: here.parts[..here.parts.size - later] }
}

pub proof fn leads_to_itself<T: Owned>(tree: Tree<T>, start: Position, spare: Int) {
  claim leads_to(tree, start, start, spare)
}

proof fn leads_in<T: Owned>(
  tree: Tree<T>,
  start: Position,
  end: Position,
  spare: Int,
  steps: Steps,
) {
  require takes(tree, start, end, spare, steps.count)
  claim leads_to(tree, start, end, spare)
}

pub proof fn leads_on<T: Owned>(
  tree: Tree<T>,
  start: Position,
  here: Position,
  spare: Int,
  fewer: Int,
) {
  require leads_to(tree, start, here, spare) and fewer <= spare and fewer < here.parts.size
  claim leads_to(tree, start, here.next(tree), fewer)

  prove every steps: Steps {
    if takes(tree, start, here, spare, steps.count) {
      leads_to(tree, start, here.next(tree), fewer)
    }
  } by {
    leads_in(tree, start, here.next(tree), fewer, Steps { count: steps.count + 1 })
  }
}

proof fn steps_add_up<T: Owned>(tree: Tree<T>, start: Position, first: Int, second: Int) {
  require first >= 0 and second >= 0
  claim after(tree, start, first + second) == after(tree, after(tree, start, first), second)

  if second > 0 { steps_add_up(tree, start, first, second - 1) }
}

proof fn stays_stopped<T: Owned>(tree: Tree<T>, start: Position, earlier: Int, later: Int) {
  require earlier <= later and 0 <= later and after(tree, start, later).can_go_on(tree)
  claim after(tree, start, earlier).can_go_on(tree)

  if earlier < later and later > 0 { stays_stopped(tree, start, earlier, later - 1) }
}

proof fn steps_ignore_rest<T: Owned>(
  tree: Tree<T>,
  start: Position,
  rest: [Part],
  keeps_last: Bool,
  steps: Int,
) {
  require not start.keeps_last and (not rest.is_empty() or not keeps_last)
  require steps >= 0 and after(tree, start, steps).can_go_on(tree)
  claim after(tree, extended(start, rest, keeps_last), steps)
    == extended(after(tree, start, steps), rest, keeps_last)

  if steps > 0 {
    steps_ignore_rest(tree, start, rest, keeps_last, steps - 1)
    step_ignores_rest(tree, after(tree, start, steps - 1), rest, keeps_last)
  }
}

// A link's canonical path leads to it from just the place where it was met.
proof fn link_has_one_place<T: Owned>(tree: Tree<T>, here: Position) {
  require tree.is_route(here.route) and here.is_at_link(tree)
  claim first_link(tree, here.path_ahead(tree))
    == Position { route: here.route, parts: here.parts[..1] }

  if here.entry_ahead(tree) is some(id) {
    route = here.route + [id]
    prove tree.path_of(route) == here.path_ahead(tree)
    lookups.path_goes_straight(tree, route, false, 0)
    there = Position { route: here.route, parts: here.parts[..1] }
    prove lookups.partway(tree, route, route.size - 1, false) == there
    prove there.is_at_link(tree)
  }
}

pub proof fn starts_following<T: Owned>(tree: Tree<T>, here: Position) {
  require tree.is_route(here.route) and here.is_at_link(tree)

  link = here.path_ahead(tree)
  claim names_link(tree, link)
  claim is_following(tree, here.next(tree), link, here.parts.size - 1, here.next(tree).parts.size)

  link_has_one_place(tree, here)
  there = first_link(tree, link)
  leads_to_itself(tree, there.next(tree), there.next(tree).parts.size)
}

pub proof fn keeps_following<T: Owned>(
  tree: Tree<T>,
  here: Position,
  link: [u8],
  later: Int,
  own: Int,
  fewer: Int,
) {
  require is_following(tree, here, link, later, own)
  require later <= fewer <= own and fewer < here.parts.size
  claim is_following(tree, here.next(tree), link, later, fewer)
  claim if here.is_at_link(tree) and own == here.parts.size {
    needs(tree, link, here.path_ahead(tree))
  }

  (inner, rest) = (cut(here, later), here.parts[here.parts.size - later..])
  start = first_link(tree, link).next(tree)
  prove extended(inner, rest, here.keeps_last) == here
  leads_on(tree, start, inner, own - later, fewer - later)
}

// Meeting a link inside its own target would happen again and again.
pub proof fn loop_is_hopeless<T: Owned>(
  tree: Tree<T>,
  start: Position,
  here: Position,
  later: Int,
  own: Int,
) {
  require leads_to(tree, start, here, 0) and tree.is_route(here.route) and here.is_at_link(tree)
  require is_following(tree, here, here.path_ahead(tree), later, own) and later < here.parts.size
  claim is_hopeless(tree, start)

  link = first_link(tree, here.path_ahead(tree))
  inner = cut(here, later)
  link_has_one_place(tree, here)
  unfold is_following(tree, here, here.path_ahead(tree), later, own)
  prove every lap: Steps {
    if lap.count >= 0 and after(tree, link.next(tree), lap.count) == inner {
      is_endless(tree, here)
    }
  } by {
    steps_add_up(tree, link, 1, lap.count)
    prove every steps: Steps { after(tree, here, steps.count).can_go_on(tree) } by {
      goes_round(
        tree,
        link,
        inner.parts[1..],
        lap.count + 1,
        here.parts[1..],
        here.keeps_last,
        steps.count,
      )
    }
  }

  endless_from_earlier(tree, start, here)
  prove every link_limit: Size { start.end(tree, link_limit).can_go_on(tree) } by {
    end_can_go_on(tree, start, 0, link_limit)
  }
}

proof fn goes_round<T: Owned>(
  tree: Tree<T>,
  link: Position,
  more: [Part],
  lap: Int,
  rest: [Part],
  keeps_last: Bool,
  steps: Int,
) {
  require not link.keeps_last and (not rest.is_empty() or not keeps_last)
  require lap > 0 and after(tree, link, lap) == extended(link, more, false)
  require after(tree, link, lap).can_go_on(tree)
  decreases max(0, steps)
  claim after(tree, extended(link, rest, keeps_last), steps).can_go_on(tree)

  start = extended(link, rest, keeps_last)
  steps_ignore_rest(tree, link, rest, keeps_last, lap)
  if steps <= lap {
    stays_stopped(tree, start, steps, lap)
  } else {
    steps_add_up(tree, start, lap, steps - lap)
    goes_round(tree, link, more, lap, more + rest, keeps_last, steps - lap)
  }
}

proof fn endless_from_earlier<T: Owned>(tree: Tree<T>, start: Position, here: Position) {
  require leads_to(tree, start, here, 0) and is_endless(tree, here)
  claim is_endless(tree, start)

  prove every way: Steps {
    if way.count >= 0 and after(tree, start, way.count) == here { is_endless(tree, start) }
  } by {
    prove every steps: Steps { after(tree, start, steps.count).can_go_on(tree) } by {
      more = max(0, steps.count)
      steps_add_up(tree, start, way.count, more)
      stays_stopped(tree, start, steps.count, way.count + more)
    }
  }
}

proof fn end_can_go_on<T: Owned>(tree: Tree<T>, start: Position, steps: Int, links_left: Int) {
  require is_endless(tree, start) and steps >= 0
  decreases (max(0, links_left), after(tree, start, steps).parts.size)
  claim after(tree, start, steps).end(tree, links_left).can_go_on(tree)

  here = after(tree, start, steps)
  if not here.is_at_link(tree) {
    end_can_go_on(tree, start, steps + 1, links_left)
  } else if links_left > 0 {
    end_can_go_on(tree, start, steps + 1, links_left - 1)
  }
}
