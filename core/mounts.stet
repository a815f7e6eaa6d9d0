// Which folders are mounted over which. A point is a covered folder, and a source is a folder
// that's shown in its place.
import ./tree { Id }

pub type MountTable {
  // Each point's sources, with the one that's shown last.
  pub readonly stacks: Map<Id, List<Id>> = Map(),

  // Each source's points, so that a search can go upward without reading every mount.
  points: Map<Id, Set<Id>> = Map(),
}
  claim every _, stack in @stacks { not stack.is_empty() }
  claim every point, stack in @stacks {
    every source in stack { @points.get(source) is some(points) and points.has(point) }
  }

  claim every source, points in @points {
    every point in points { @stacks.get(point) is some(stack) and stack.has(source) }
  }

pub fn MountTable.new() -> MountTable {
  claim every point: Id { result.sources_on(point).is_empty() }

  MountTable {}
}

pub fn MountTable.sources_on(self, point: Id) -> [Id] {
  if @stacks.get(point) is some(stack) { stack } else { [] }
}

pub fn MountTable.points_of(self, source: Id) -> List<Id> {
  claim every point: Id { result.has(point) == @sources_on(point).has(source) }

  if @points.get(source) is some(points) { points.keys() } else { [] }
}

pub fn MountTable.push(edit self, point: Id, source: Id) {
  claim @sources_on(point) == (old self).sources_on(point) + [source]
  claim every other: Id {
    other == point or @sources_on(other) == (old self).sources_on(other)
  }

  @stacks.get_or_insert(point, []).push(source)
  @points.get_or_insert(source, Set()).add(point)
}

// Undoes the latest mount of this source over this point, and returns false if there is none.
pub fn MountTable.remove(edit self, point: Id, source: Id) -> Bool {
  spec before = (old self).sources_on(point)

  claim result == before.has(source)
  claim if before.find_last(source) is some(at) {
    @sources_on(point) == before[..at] + before[at + 1..]
  } else {
    identical(self, old self)
  }

  claim every other: Id {
    other == point or @sources_on(other) == (old self).sources_on(other)
  }

  edit stack = @stacks.get(point) else return false
  at = stack.find_last(source) else return false
  stack.remove(at)
  if not stack.has(source) {
    @points[source].swap_remove(point)
    if @points[source].is_empty() { @points.swap_remove(source) }
  }

  if stack.is_empty() { @stacks.swap_remove(point) }
  true
}
