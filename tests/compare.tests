// Makes the same call on a namespace and on the model, and compares all that they show.
import namespace { BrokenLink, Entry, Mount, Namespace, Problem, Resolution, Step }
import ./draws { Call }
import ./helpers { over, overlaid }
import ./model { Model, Spot }

type Answer<T> = given(T) | refused(Problem)

fn answer_of<T: Owned>(call: fn() -> T fails Problem) -> Answer<T> {
  :given(call() catch problem { return :refused(problem) })
}

// What a change returns.
type Returned = nothing | entry(Entry<Int>) | path(Text)

fn apply(edit space: Namespace<Int>, call: Call) -> Returned {
  Call { change, path, other, value, make_parents } = call
  match change {
    :folder => space.create_folder(path, make_parents)
    :value => space.create_value(path, value, make_parents)
    :link => space.create_link(path, other, make_parents)
    :replace => return :entry(:value(space.replace(path, value)))
    :move => space.move(path, other, make_parents)
    :remove => return :entry(space.remove(path))
    :remove_all => space.remove_all(path)
    :mount => return :path(space.mount(path, other))
    :unmount => space.unmount(path)
    :undo_mount => space.undo_mount(over(path, other))
    :overlay => return :path(space.overlay(path, other))
    :undo_overlay => space.undo_mount(overlaid(path, other))
  }

  :nothing
}

fn apply_to_model(edit model: Model, call: Call) -> Returned {
  Call { change, path, other, value, make_parents } = call
  match change {
    :folder => model.create(path, :folder, make_parents)
    :value => model.create(path, :value(value), make_parents)
    :link => model.create(path, :link(other), make_parents)
    :replace => return :entry(:value(model.replace(path, value)))
    :move => model.move(path, other, make_parents)
    :remove => return :entry(model.remove(path, is_recursive: false))
    :remove_all => _ = model.remove(path, is_recursive: true)
    :mount => return :path(model.mount(path, other, is_overlay: false))
    :unmount => model.unmount(path)
    :undo_mount => model.undo_mount(over(path, other))
    :overlay => return :path(model.mount(path, other, is_overlay: true))
    :undo_overlay => model.undo_mount(overlaid(path, other))
  }

  :nothing
}

fn resolution(model: Model, found: (Spot, List<Step>)) -> Resolution<Int> {
  (spot, steps) = found
  Resolution { entry: model.entries[spot.shown], path: spot.path, stored_path: spot.shown, steps }
}

pub fn expect_same_lookup(space: Namespace<Int>, model: Model, path: Str) {
  steps = model.trace(path)
  resolved = answer_of(() => space.resolve(path))
  expect resolved == answer_of(() => resolution(model, (model.find(path), steps)))
  expect space.explain(path) == steps
  expect answer_of(() => space.inspect(path))
    == answer_of(() => resolution(model, model.inspect(path)))
  expect answer_of(() => copy space.get(path)) == answer_of(() => model.get(path))
  expect answer_of(() => space.list(path)) == answer_of(() => model.list(path))

  // The canonical path leads straight to the same entry.
  :given(found) = resolved else return
  again = space.resolve(found.path)
  expect again.path == found.path and again.stored_path == found.stored_path
  expect not again.steps.any(step => step is :link(_, _) | :up(_))
}

fn expect_same_view(space: Namespace<Int>, model: Model) {
  var broken = List<BrokenLink>()
  for spot in model.visible() {
    entry = model.entries[spot.shown]
    expect space.inspect(spot.path).entry == entry
    expect_same_lookup(space, model, spot.path)
    if entry is :link(target) and answer_of(() => model.find(spot.path)) is :refused(problem) {
      broken.push(BrokenLink { path: spot.path, target, problem })
    }
  }

  expect space.audit() == broken.sorted_by(link => link.path[..])
  expect space.mounts() == model.mounts.sorted_by(mount => mount.point[..])
}

// Each listed mount can be undone, and the others stay in their order.
fn expect_each_can_be_undone(space: Namespace<Int>) {
  listed = space.mounts()
  for mount in listed {
    var after = copy space
    after.undo_mount(mount)
    at = listed.find_last(mount) else panic("it's listed")
    expect after.mounts() == listed[..at] + listed[at + 1..]
  }
}

// Unmounting at any path where folders merge does what the model does.
fn expect_same_unmounts(space: Namespace<Int>, model: Model) {
  for spot in model.visible().filter(spot => spot.merging.size > 1) {
    var after = copy space, expected = copy model
    is_undone = answer_of(() => after.unmount(spot.path)) is :given(_)
    expect is_undone == (answer_of(() => expected.unmount(spot.path)) is :given(_))
    expect after.mounts() == expected.mounts.sorted_by(mount => mount.point[..])
  }
}

fn in_order(mounts: [Mount]) -> List<Mount> {
  mounts.sorted_by(mount => (mount.point[..], mount.source[..], mount.is_overlay))
}

// Unloading takes too much to be a change in the play, so it's tried on copies.
fn expect_same_unload(space: Namespace<Int>, model: Model, path: Str) {
  var after = copy space, expected = copy model
  undone = answer_of(() => in_order(after.unload(path)))
  expect undone == answer_of(() => in_order(expected.unload(path)))
  if undone is :given([_, ..]) { expect_same_view(after, expected) }
}

// Makes a call on both, and checks them before and after it. Returns its problem, if it had one.
pub fn expect_same_change(edit space: Namespace<Int>, edit model: Model, call: Call) -> Problem? {
  expect_same_lookup(space, model, call.path)
  if call.is_removal() { expect_same_unload(space, model, call.path) }

  listed = space.mounts()
  actual = answer_of(() => apply(edit space, call))
  expected = answer_of(() => apply_to_model(edit model, call))
  if actual is :refused(:in_use(mount)) and expected is :refused(:in_use(_)) {
    expect model.mounts_within(call.path).has(mount)  // Any mount that's in the way will do.
  } else {
    expect actual == expected
  }

  // Whatever was just mounted can be unmounted by the path that was returned.
  if actual is :given(:path(point)) {
    var undone = copy space
    undone.unmount(point)
    expect undone.mounts() == listed
  }

  expect_same_view(space, model)
  expect_each_can_be_undone(space)
  expect_same_unmounts(space, model)
  if actual is :refused(problem) { problem } else { none }
}
