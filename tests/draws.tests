// Draws the calls and paths for random play. `known` has the path of every entry that can be seen.
import namespace { Mount }
import random
import ./helpers { over, pick }

pub type Change =
  | folder
  | value
  | link
  | replace
  | move
  | remove
  | remove_all
  | mount
  | unmount
  | undo_mount
  | overlay
  | undo_overlay

// `other` is a link's target, a move's new path or a mount's point.
pub data Call {
  change: Change,
  path: Text,
  other: Text,
  value: Int = 0,
  make_parents: Bool = false,
}

pub fn Call.is_removal(self) -> Bool { @change is :remove | :remove_all }

// Creating is likelier than removing, so that the tree grows.
const with_overlays: List<Change> =
  Change.all + [:folder, :folder, :value, :link, :replace, :move, :overlay, :overlay]

pub const without_overlays: List<Change> = Change.all.filter(
  change => change is not :overlay | :undo_overlay
) + [:folder, :folder, :link, :link, :move, :mount]

// Most paths start at an entry that exists, or nearly every call would be refused.
fn random_path(edit rng: random.Rng, known: [Text]) -> Text {
  var path = if rng.below(4) == 0 { "" } else { pick(edit rng, known) }
  for _ in 0..rng.below(3) {
    if path != "" { path.add("/") }
    path.add(pick(edit rng, ["a", "b", "ab", "a", "b", "..", "..", ".", ""]))
  }

  path
}

// Goes on from one known path by way of others, so that links and dots come in the middle too.
pub fn winding_path(edit rng: random.Rng, known: [Text]) -> Text {
  start = pick(edit rng, known)
  "{start}{"/..".repeat(rng.below(4))}{"/.".repeat(rng.below(2))}/{random_path(edit rng, known)}"
}

// A few more parts for the end of a path, which are likely to be missing.
fn random_tail(edit rng: random.Rng) -> Text {
  var tail = ""
  for _ in 0..rng.below(4) {
    tail.add(pick(edit rng, ["/a", "/b", "/ab", "/a", "/b", "/.", "/..", "/"]))
  }

  tail
}

// Each path is usually one that a listed mount has, and otherwise any path at all.
fn random_mount(edit rng: random.Rng, known: [Text], listed: [Mount]) -> (Text, Text) {
  mount = rng.choice(listed) else over("/", "/")
  source = if rng.below(4) == 0 { random_path(edit rng, known) } else { mount.source }
  point = if rng.below(4) == 0 { random_path(edit rng, known) } else { mount.point }
  (source, point)
}

// Paths that suit the change. Overlays only get interesting once several changes have been
// accepted.
fn aimed_paths(edit rng: random.Rng, known: [Text], change: Change) -> (Text, Text) {
  (one, other) = (pick(edit rng, known), pick(edit rng, known))
  name = pick(edit rng, ["a", "b", "ab"])
  match change {
    :folder | :value => ("{one}/{name}", "")
    :link => ("{one}/{name}", pick(edit rng, [other, "a", "b/a", "../b", "../a/ab", "../../b"]))
    :move => (one, "{other}/{name}")
    else => (one, other)
  }
}

fn unaimed_call(edit rng: random.Rng, change: Change, known: [Text], listed: [Mount]) -> Call {
  (path, other) = if change is :undo_mount | :undo_overlay {
    random_mount(edit rng, known, listed)
  } else {
    (random_path(edit rng, known), random_path(edit rng, known))
  }

  Call { change, path, other }
}

pub fn call_without_overlays(edit rng: random.Rng, known: [Text], listed: [Mount]) -> Call {
  change = pick(edit rng, without_overlays)
  unaimed_call(edit rng, change, known, listed)
}

pub fn call_with_overlays(edit rng: random.Rng, known: [Text], listed: [Mount]) -> Call {
  change = pick(edit rng, with_overlays)
  if change is :undo_mount | :undo_overlay or rng.below(5) == 0 {
    return unaimed_call(edit rng, change, known, listed)
  }

  (path, other) = aimed_paths(edit rng, known, change)
  Call { change, path, other }
}

// Lengthens the path that's to get an entry, and usually asks for its parents.
pub fn with_parents(edit rng: random.Rng, take call: Call) -> Call {
  call.make_parents = rng.below(5) > 0
  if call.change is :folder | :value | :link { call.path.add(random_tail(edit rng)) }
  if call.change is :move { call.other.add(random_tail(edit rng)) }
  call
}
