// Makes random changes to a namespace and to the model, and compares all that they show.
import namespace { BrokenLink, Namespace, Problem }
import random
import ./model { Model }

type Change = folder | value | link | replace | move | remove | remove_all | mount | unmount

// Creating is likelier than removing, so that the tree grows.
const changes: List<Change> = Change.all + [:folder, :folder, :link, :link, :move]

// Most paths start at an entry that exists, or nearly every call would be refused.
fn random_path(edit rng: random.Rng, known: [Text]) -> Text {
  var path = if rng.below(4) == 0 { "" } else { rng.choice(known) else panic("there's a root") }
  for _ in 0..rng.below(3) {
    if path != "" { path.add("/") }
    path.add(rng.choice(["a", "b", "ab", "a", "b", "..", "..", ".", ""]) else panic("not empty"))
  }

  path
}

fn problem_of(call: fn() fails Problem) -> Problem? {
  call() catch problem { return problem }
  none
}

fn apply(edit space: Namespace<Int>, change: Change, path: Str, other: Str, value: Int) {
  match change {
    :folder => space.create_folder(path)
    :value => space.create_value(path, value)
    :link => space.create_link(path, other)
    :replace => space.replace(path, value)
    :move => space.move(path, other)
    :remove => space.remove(path)
    :remove_all => space.remove_all(path)
    :mount => space.mount(path, other)
    :unmount => space.unmount(path)
  }
}

fn apply_to_model(edit model: Model, change: Change, path: Str, other: Str, value: Int) {
  match change {
    :folder => model.create(path, :folder)
    :value => model.create(path, :value(value))
    :link => model.create(path, :link(other))
    :replace => model.replace(path, value)
    :move => model.move(path, other)
    :remove => model.remove(path, is_recursive: false)
    :remove_all => model.remove(path, is_recursive: true)
    :mount => model.mount(path, other)
    :unmount => model.unmount(path)
  }
}

fn expect_same_lookup(space: Namespace<Int>, model: Model, path: Str) {
  spot = model.find(path) catch problem {
    expect space.resolve(path) fails actual and actual == problem
    return
  }

  found = space.resolve(path)
  expect (found.entry, found.path, found.stored_path)
    == (model.entries[spot.shown], spot.path, spot.shown)
  expect space.explain(path) == found.steps

  // The canonical path leads straight to the same entry.
  again = space.resolve(found.path)
  expect again.path == found.path and again.stored_path == found.stored_path
  expect not again.steps.any(step => step is :link(_, _) | :up(_))
}

fn expect_same_view(space: Namespace<Int>, model: Model) {
  var broken = List<BrokenLink>()
  for spot in model.visible() {
    entry = model.entries[spot.shown]
    expect space.inspect(spot.path).entry == entry
    expect_same_lookup(space, model, spot.path)
    if entry is :folder { expect space.list(spot.path) == model.names_in(spot.shown) }
    if entry is :link(target) and problem_of(() => { _ = model.find(spot.path) }) is some(problem) {
      broken.push(BrokenLink { path: spot.path, target, problem })
    }
  }

  expect space.audit() == broken.sorted_by(link => link.path[..])
  expect space.mounts() == model.mounts.sorted_by(mount => mount.point[..])
}

// Returns each change that was tried, with its problem if it was refused.
fn play(seed: u64, link_limit: Size) -> List<(Change, Problem?)> {
  var rng = random.new(seed), outcomes = List<(Change, Problem?)>()
  var space = Namespace<Int>.new(link_limit), model = Model { link_limit }
  for turn in 0..100 {
    known = model.visible().map(spot => spot.path)
    change = rng.choice(changes) else panic("not empty")
    (path, other) = (random_path(edit rng, known), random_path(edit rng, known))
    expect_same_lookup(space, model, path)

    actual = problem_of(() => apply(edit space, change, path, other, turn))
    expected = problem_of(() => apply_to_model(edit model, change, path, other, turn))
    if actual is some(:in_use(mount)) and expected is some(:in_use(_)) {
      expect model.mounts_within(path).has(mount)  // Any mount that's in the way will do.
    } else {
      expect actual == expected
    }

    expect_same_view(space, model)
    outcomes.push((change, actual))
  }

  outcomes
}

type SmallLimit = Int where 0 <= it <= 6

test "it agrees with the model" (seed: u64, link_limit: SmallLimit) { _ = play(seed, link_limit) }

test "random play makes every change, and meets the rare refusals" {
  outcomes = List.filled_by(30, seed => play(u64(seed), 1 + seed % 3)).flat_map(played => played)
  for change in Change.all { expect outcomes.has((change, none)) }
  expect outcomes.any(outcome => outcome is (:move, some(:inside_itself(_))))
  expect outcomes.any(outcome => outcome is (:mount, some(:inside_itself(_))))
  expect outcomes.any(outcome => outcome is (:remove_all, some(:in_use(_))))
  expect outcomes.any(outcome => outcome is (_, some(:link_loop([_, _, ..]))))
  expect outcomes.any(outcome => outcome is (_, some(:too_many_links(_))))
}
