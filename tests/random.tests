// Makes random changes to a namespace and to the model, and compares all that they show.
import namespace { BrokenLink, Entry, Mount, Namespace, Problem, Resolution, Step }
import random
import ./helpers { over, pick }
import ./model { Model, Spot }

type Change =
  | folder
  | value
  | link
  | replace
  | move
  | remove
  | remove_all
  | mount
  | unmount
  | undo_mount
  | overlay
  | undo_overlay

// Creating is likelier than removing, so that the tree grows.
const with_overlays: List<Change> =
  Change.all + [:folder, :folder, :value, :link, :replace, :move, :overlay, :overlay]

const without_overlays: List<Change> = Change.all.filter(
  change => change is not :overlay | :undo_overlay
) + [:folder, :folder, :link, :link, :move, :mount]

// Most paths start at an entry that exists, or nearly every call would be refused.
fn random_path(edit rng: random.Rng, known: [Text]) -> Text {
  var path = if rng.below(4) == 0 { "" } else { pick(edit rng, known) }
  for _ in 0..rng.below(3) {
    if path != "" { path.add("/") }
    path.add(pick(edit rng, ["a", "b", "ab", "a", "b", "..", "..", ".", ""]))
  }

  path
}

// Goes on from one known path by way of others, so that links and dots come in the middle too.
fn winding_path(edit rng: random.Rng, known: [Text]) -> Text {
  start = pick(edit rng, known)
  "{start}{"/..".repeat(rng.below(4))}{"/.".repeat(rng.below(2))}/{random_path(edit rng, known)}"
}

// A few more parts for the end of a path, which are likely to be missing.
fn random_tail(edit rng: random.Rng) -> Text {
  var tail = ""
  for _ in 0..rng.below(4) {
    tail.add(pick(edit rng, ["/a", "/b", "/ab", "/a", "/b", "/.", "/..", "/"]))
  }

  tail
}

// Each path is usually one that a listed mount has, and otherwise any path at all.
fn random_mount(edit rng: random.Rng, known: [Text], listed: [Mount]) -> (Text, Text) {
  mount = rng.choice(listed) else over("/", "/")
  source = if rng.below(4) == 0 { random_path(edit rng, known) } else { mount.source }
  point = if rng.below(4) == 0 { random_path(edit rng, known) } else { mount.point }
  (source, point)
}

// Paths that suit the change. Overlays only get interesting once several changes have been
// accepted.
fn aimed_paths(edit rng: random.Rng, known: [Text], change: Change) -> (Text, Text) {
  (one, other) = (pick(edit rng, known), pick(edit rng, known))
  name = pick(edit rng, ["a", "b", "ab"])
  match change {
    :folder | :value => ("{one}/{name}", "")
    :link => ("{one}/{name}", pick(edit rng, [other, "a", "b/a", "../b", "../a/ab", "../../b"]))
    :move => (one, "{other}/{name}")
    else => (one, other)
  }
}

type Answer<T> = given(T) | refused(Problem)

fn answer_of<T: Owned>(call: fn() -> T fails Problem) -> Answer<T> {
  :given(call() catch problem { return :refused(problem) })
}

// What a change returns.
type Returned = nothing | entry(Entry<Int>) | path(Text)

fn apply(
  edit space: Namespace<Int>,
  change: Change,
  path: Str,
  other: Str,
  value: Int,
  make_parents: Bool,
) -> Returned {
  match change {
    :folder => space.create_folder(path, make_parents)
    :value => space.create_value(path, value, make_parents)
    :link => space.create_link(path, other, make_parents)
    :replace => return :entry(:value(space.replace(path, value)))
    :move => space.move(path, other, make_parents)
    :remove => return :entry(space.remove(path))
    :remove_all => space.remove_all(path)
    :mount => return :path(space.mount(path, other))
    :unmount => space.unmount(path)
    :undo_mount => space.undo_mount(Mount { source: path, point: other })
    :overlay => return :path(space.overlay(path, other))
    :undo_overlay => space.undo_mount(Mount { source: path, point: other, is_overlay: true })
  }

  :nothing
}

fn apply_to_model(
  edit model: Model,
  change: Change,
  path: Str,
  other: Str,
  value: Int,
  make_parents: Bool,
) -> Returned {
  match change {
    :folder => model.create(path, :folder, make_parents)
    :value => model.create(path, :value(value), make_parents)
    :link => model.create(path, :link(other), make_parents)
    :replace => return :entry(:value(model.replace(path, value)))
    :move => model.move(path, other, make_parents)
    :remove => return :entry(model.remove(path, is_recursive: false))
    :remove_all => _ = model.remove(path, is_recursive: true)
    :mount => return :path(model.mount(path, other, is_overlay: false))
    :unmount => model.unmount(path)
    :undo_mount => model.undo_mount(Mount { source: path, point: other })
    :overlay => return :path(model.mount(path, other, is_overlay: true))
    :undo_overlay => model.undo_mount(Mount { source: path, point: other, is_overlay: true })
  }

  :nothing
}

fn resolution(model: Model, found: (Spot, List<Step>)) -> Resolution<Int> {
  (spot, steps) = found
  Resolution { entry: model.entries[spot.shown], path: spot.path, stored_path: spot.shown, steps }
}

fn expect_same_lookup(space: Namespace<Int>, model: Model, path: Str) {
  steps = model.trace(path)
  resolved = answer_of(() => space.resolve(path))
  expect resolved == answer_of(() => resolution(model, (model.find(path), steps)))
  expect space.explain(path) == steps
  expect answer_of(() => space.inspect(path))
    == answer_of(() => resolution(model, model.inspect(path)))
  expect answer_of(() => copy space.get(path)) == answer_of(() => model.get(path))
  expect answer_of(() => space.list(path)) == answer_of(() => model.list(path))

  // The canonical path leads straight to the same entry.
  :given(found) = resolved else return
  again = space.resolve(found.path)
  expect again.path == found.path and again.stored_path == found.stored_path
  expect not again.steps.any(step => step is :link(_, _) | :up(_))
}

fn expect_same_view(space: Namespace<Int>, model: Model) {
  var broken = List<BrokenLink>()
  for spot in model.visible() {
    entry = model.entries[spot.shown]
    expect space.inspect(spot.path).entry == entry
    expect_same_lookup(space, model, spot.path)
    if entry is :link(target) and answer_of(() => model.find(spot.path)) is :refused(problem) {
      broken.push(BrokenLink { path: spot.path, target, problem })
    }
  }

  expect space.audit() == broken.sorted_by(link => link.path[..])
  expect space.mounts() == model.mounts.sorted_by(mount => mount.point[..])
}

// Each listed mount can be undone, and the others stay in their order.
fn expect_each_can_be_undone(space: Namespace<Int>) {
  listed = space.mounts()
  for mount in listed {
    var after = copy space
    after.undo_mount(mount)
    at = listed.find_last(mount) else panic("it's listed")
    expect after.mounts() == listed[..at] + listed[at + 1..]
  }
}

// Unmounting at any path where folders merge does what the model does.
fn expect_same_unmounts(space: Namespace<Int>, model: Model, edit coverage: Coverage) {
  for spot in model.visible().filter(spot => spot.merging.size > 1) {
    var after = copy space, expected = copy model
    is_undone = answer_of(() => after.unmount(spot.path)) is :given(_)
    expect is_undone == (answer_of(() => expected.unmount(spot.path)) is :given(_))
    expect after.mounts() == expected.mounts.sorted_by(mount => mount.point[..])
    if is_undone and not model.mounts.any(mount => mount.point == spot.named) {
      coverage.has_unmounted_below = true
    }
  }
}

fn in_order(mounts: [Mount]) -> List<Mount> {
  mounts.sorted_by(mount => (mount.point[..], mount.source[..], mount.is_overlay))
}

// Unloading takes too much to be a change in the play, so it's tried on copies.
fn expect_same_unload(space: Namespace<Int>, model: Model, path: Str, edit coverage: Coverage) {
  var after = copy space, expected = copy model
  undone = answer_of(() => in_order(after.unload(path)))
  expect undone == answer_of(() => in_order(expected.unload(path)))
  if undone is :given([_, ..]) {
    expect_same_view(after, expected)
    coverage.has_unloaded = true
  }
}

data Coverage {
  changes: List<(Change, Problem?)> = [],  // Each that was tried, with its problem if it had one.
  inspected: List<Resolution<Int>> = [],
  with_parents: List<Change> = [],    // Each that added several entries at once.
  has_unmounted_below: Bool = false,  // Whether a mount came off a merging folder but the first.
  has_unloaded: Bool = false,         // Whether an unload undid a mount.
}

// Folders with the same names at each level, so that an overlay has something to merge.
const twin_folders: List<Text> = [
  "/a", "/b", "/ab", "/a/a", "/a/b", "/b/a", "/b/b", "/ab/a", "/a/a/a", "/b/a/a", "/b/a/b",
]

fn play(
  seed: u64,
  link_limit: Size,
  has_overlays: Bool,
  edit coverage: Coverage,
  has_parents: Bool = false,
) {
  var rng = random.new(seed)
  var space = Namespace<Int>.new(link_limit), model = Model { link_limit }
  if has_overlays {
    for folder in twin_folders {
      space.create_folder(folder)
      model.create(folder, :folder, make_parents: false)
    }
  }

  // Parents make the tree grow much faster.
  for turn in 0..if has_parents { 30 } else { 100 } {
    known = model.visible().map(spot => spot.path)
    change = pick(edit rng, if has_overlays { with_overlays } else { without_overlays })
    var (path, other) = if change is :undo_mount | :undo_overlay {
      random_mount(edit rng, known, model.mounts)
    } else if has_overlays and rng.below(5) > 0 {
      aimed_paths(edit rng, known, change)
    } else {
      (random_path(edit rng, known), random_path(edit rng, known))
    }

    make_parents = has_parents and rng.below(5) > 0
    if has_parents and change is :folder | :value | :link { path.add(random_tail(edit rng)) }
    if has_parents and change is :move { other.add(random_tail(edit rng)) }

    winding = winding_path(edit rng, known)
    expect_same_lookup(space, model, path)
    expect_same_lookup(space, model, winding)
    if answer_of(() => space.inspect(winding)) is :given(found) { coverage.inspected.push(found) }

    if change is :remove | :remove_all { expect_same_unload(space, model, path, edit coverage) }

    listed = space.mounts()
    entry_count = model.entries.size
    actual = answer_of(() => apply(edit space, change, path, other, turn, make_parents))
    expected = answer_of(() => apply_to_model(edit model, change, path, other, turn, make_parents))
    if actual is :refused(:in_use(mount)) and expected is :refused(:in_use(_)) {
      expect model.mounts_within(path).has(mount)  // Any mount that's in the way will do.
    } else {
      expect actual == expected
    }

    // Whatever was just mounted can be unmounted by the path that was returned.
    if actual is :given(:path(point)) {
      var undone = copy space
      undone.unmount(point)
      expect undone.mounts() == listed
    }

    expect_same_view(space, model)
    expect_each_can_be_undone(space)
    expect_same_unmounts(space, model, edit coverage)
    if model.entries.size > entry_count + 1 { coverage.with_parents.push(change) }
    coverage.changes.push((change, if actual is :refused(problem) { problem } else { none }))
  }
}

type SmallLimit = Int where 0 <= it <= 6

test "it agrees with the model" (seed: u64, link_limit: SmallLimit) {
  var coverage = Coverage {}
  play(seed, link_limit, has_overlays: false, edit coverage)
}

test "it agrees with the model when there are overlays" (seed: u64, link_limit: SmallLimit) {
  set_time_limit(120s)
  var coverage = Coverage {}
  play(seed, link_limit, has_overlays: true, edit coverage)
}

test "it agrees with the model when parents are made" (
  seed: u64,
  link_limit: SmallLimit,
  has_overlays: Bool,
) {
  set_time_limit(120s)
  var coverage = Coverage {}
  play(seed, link_limit, has_overlays, edit coverage, has_parents: true)
}

test "random play makes every change, and meets the rare refusals and routes" {
  var coverage = Coverage {}
  for seed in 0..30 {
    play(u64(seed), 1 + seed % 3, has_overlays: false, edit coverage)
  }

  outcomes = coverage.changes
  for change in without_overlays { expect outcomes.has((change, none)) }
  expect outcomes.any(outcome => outcome is (:move, some(:inside_itself(_))))
  expect outcomes.any(outcome => outcome is (:mount, some(:inside_itself(_))))
  expect outcomes.any(outcome => outcome is (:remove_all, some(:in_use(_))))
  expect outcomes.any(outcome => outcome is (:undo_mount, some(:no_such_mount(_))))
  expect outcomes.any(outcome => outcome is (_, some(:link_loop([_, _, ..]))))
  expect outcomes.any(outcome => outcome is (_, some(:too_many_links(_))))

  // One inspection gets to a link by way of another link, a parent step and a mount.
  expect coverage.inspected.any(
    found => found.entry is :link(_)
      and found.steps.any(step => step is :link(_, _))
      and found.steps.any(step => step is :up(_))
      and found.steps.any(step => step is :mount(_, _))
  )
}

test "random play with overlays meets each of their refusals, and falls through twice on a path" {
  var coverage = Coverage {}
  for seed in 0..30 {
    play(u64(seed), 1 + seed % 3, has_overlays: true, edit coverage)
  }

  outcomes = coverage.changes
  for change in Change.all { expect outcomes.has((change, none)) }
  for change in [Change.folder, :value, :link, :replace, :move, :remove, :remove_all] {
    expect outcomes.any(outcome => outcome.0 == change and outcome.1 is some(:read_only(_)))
  }

  expect outcomes.any(outcome => outcome is (:mount, some(:several_layers(_))))
  expect outcomes.any(outcome => outcome is (:overlay, some(:inside_itself(_))))
  expect outcomes.any(outcome => outcome is (:undo_overlay, some(:no_such_mount(_))))
  expect coverage.inspected.any(found => found.steps.count(step => step is :fall_through(_)) > 1)
  expect coverage.has_unmounted_below and coverage.has_unloaded
}

test "random play makes parents in each call that can, and meets their refusals" {
  var coverage = Coverage {}
  for seed in 0..60 {
    play(u64(seed), 1 + seed % 3, has_overlays: true, edit coverage, has_parents: true)
  }

  for change in [Change.folder, :value, :link, :move] {
    expect coverage.with_parents.has(change)
    expect coverage.changes.any(outcome => outcome.0 == change and outcome.1 is some(:read_only(_)))
    expect coverage.changes.any(outcome => outcome.0 == change and outcome.1 is some(:missing(_)))
  }

  expect coverage.changes.any(outcome => outcome is (:move, some(:inside_itself(_))))
}
