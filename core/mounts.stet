// Which folders are mounted over which. A point is a covered folder, and a source is a folder
// that's shown in its place.
import ./tree { Id }

pub type MountTable {
  // Each point's sources, with the one that's shown last.
  pub readonly stacks: Map<Id, List<Id>> = Map(),

  // Each source's points, so that a search can go upward without reading every mount.
  points: Map<Id, Set<Id>> = Map(),
}

pub fn MountTable.new() -> MountTable { MountTable {} }

pub fn MountTable.sources_on(self, point: Id) -> [Id] {
  if @stacks.get(point) is some(stack) { stack } else { [] }
}

pub fn MountTable.points_of(self, source: Id) -> List<Id> {
  if @points.get(source) is some(points) { points.keys() } else { [] }
}

pub fn MountTable.push(edit self, point: Id, source: Id) {
  @stacks.get_or_insert(point, []).push(source)
  @points.get_or_insert(source, Set()).add(point)
}

// Undoes the point's latest mount, and returns false if it has none.
pub fn MountTable.pop(edit self, point: Id) -> Bool {
  edit stack = @stacks.get(point) else return false
  source = stack.pop() else return false
  if not stack.has(source) {
    @points[source].swap_remove(point)
    if @points[source].is_empty() { @points.swap_remove(source) }
  }

  if stack.is_empty() { @stacks.swap_remove(point) }
  true
}
