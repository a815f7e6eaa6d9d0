// What it means for links to form a loop.
import ../paths { parts_of }
import ../tree { Tree }
import ./plain { Position }

pub spec data Steps { count: Int }

pub spec fn after<T: Owned>(tree: Tree<T>, start: Position, steps: Int) -> Position {
  claim result.keeps_last == start.keeps_last

  if steps <= 0 { start } else { after(tree, start, steps - 1).next(tree) }
}

// Whether the lookup gets from `start` to `end`, and has more than `spare` parts left until then.
pub spec fn leads_to<T: Owned>(tree: Tree<T>, start: Position, end: Position, spare: Int) -> Bool {
  opaque
  any steps: Steps { takes(tree, start, end, spare, steps.count) }
}

pub spec fn takes<T: Owned>(
  tree: Tree<T>,
  start: Position,
  end: Position,
  spare: Int,
  steps: Int,
) -> Bool {
  steps >= 0
    and after(tree, start, steps) == end
    and every earlier in 0..steps { after(tree, start, earlier).parts.size > spare }
}

// Whether the lookup runs out of links, however many it may follow.
pub spec fn is_hopeless<T: Owned>(tree: Tree<T>, start: Position) -> Bool {
  every link_limit: Size { start.end(tree, link_limit).can_go_on(tree) }
}

// Where a lookup of this path meets its first link.
pub spec fn first_link<T: Owned>(tree: Tree<T>, path: [u8]) -> Position {
  Position { parts: parts_of(path) }.end(tree, 0)
}

// Whether this is the canonical path of a link.
pub spec fn names_link<T: Owned>(tree: Tree<T>, path: [u8]) -> Bool {
  opaque
  there = first_link(tree, path)
  there.is_at_link(tree) and there.parts.size == 1 and there.path_ahead(tree) == path
}

// Whether a name in one link's own target is the other link. A name that only came from some third
// link doesn't count, since there were no more parts left than now when that one was met.
pub spec fn needs<T: Owned>(tree: Tree<T>, link: [u8], other: [u8]) -> Bool {
  opaque
  any there: Position {
    leads_to(tree, first_link(tree, link).next(tree), there, there.parts.size)
      and there.is_at_link(tree)
      and there.path_ahead(tree) == other
  }
}

// Each is a link that needs the next, and none is there twice.
pub spec fn is_chain<T: Owned>(tree: Tree<T>, links: [Text]) -> Bool {
  (every link in links { names_link(tree, link) })
    and (every i in 1..links.size { needs(tree, links[i - 1], links[i]) })
    and every j in 0..links.size {
      every i in 0..j { links[i] != links[j] }
    }
}

pub spec fn is_loop<T: Owned>(tree: Tree<T>, links: [Text]) -> Bool {
  not links.is_empty() and is_chain(tree, links) and needs(tree, links[links.size - 1], links[0])
}
